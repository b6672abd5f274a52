// A model of the app with several lists. It searches all of them for a note, and knows a note's age
// only by its place in one row of ids.
import ./exports { Row }
import ./model { Model }
import ./sessions { Edit }

pub data ListsModel { lists: Map<Text, Model>, oldest_first: List<Text> }

pub fn ListsModel.new(rows: [Row]) -> ListsModel {
  var lists = Map<Text, Model>()
  for row in rows {
    lists[row.list] = Model.new(rows.filter(other => other.list == row.list))
  }

  ListsModel { lists, oldest_first: rows.map(row => row.id) }
}

fn ListsModel.list_of(self, id: Str) -> Text? {
  @lists.keys().first_where(name => @lists[name].meant.has(id))
}

// Returns false if the edit names the wrong notes, or adds one without saying where.
pub fn ListsModel.apply(edit self, change: Edit) -> Bool {
  from = @list_of(change.id)
  if (from is none) != (change.action is :add(_)) { return false }
  (:add(spot) | :move(spot)) = change.action else {
    @oldest_first.retain(id => id != change.id)
    return @lists[from else panic("the note exists")].apply(change)
  }

  to = match spot {
    :first(list) | :last(list) => list else from else return false
    :after(anchor) | :before(anchor) => {
      if anchor == change.id { return false }
      @list_of(anchor) else return false
    }
  }

  @oldest_first.push_unique(change.id)
  var made = change
  if from is some(former) and former != to {
    _ = @lists[former].apply(Edit { ..change, action: :remove })
    made.action = :add(spot)
  }

  @lists.get_or_insert(to, Model.new([])).apply(made, ages: @oldest_first)
}
