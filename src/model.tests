// A model of the old app, which sorts a table of notes after each edit, and doesn't call Rust.
import ./old_board { Row }
import ./sessions { Edit }

pub data ModelNote { id: Text, position: F64 }

pub data Model {
  oldest_first: List<ModelNote>,
  meant: List<Text> = [],
  collision_lines: List<Int> = [],
  wrong_line: Int? = none,
}

pub fn Model.new(rows: [Row]) -> Model {
  var model = Model {
    oldest_first: rows.map(row => ModelNote { id: row.id, position: row.position }),
  }

  model.meant = model.shown()
  model
}

pub fn Model.shown(self) -> List<Text> {
  @oldest_first.sorted_by(note => note.position).map(note => note.id)
}

fn Model.position_at(self, at: Int) -> F64? {
  id = try @meant.get(at)
  @oldest_first.first_where(note => note.id == id)?.position
}

// Returns false if the edit names the wrong notes.
pub fn Model.apply(edit self, change: Edit) -> Bool {
  if @meant.has(change.id) == (change.action is :add(_)) { return false }
  others = @meant.filter(id => id != change.id)
  (:add(spot) | :move(spot)) = change.action else {
    @meant = others
    @oldest_first.retain(note => note.id != change.id)
    return true
  }

  at = match spot {
    :first => 0
    :last => others.size
    :after(anchor) => (others.find(anchor) else return false) + 1
    :before(anchor) => others.find(anchor) else return false
  }

  @meant = others
  @meant.insert(at, change.id)
  if @wrong_line is none { @give_position(at, change) }
  true
}

fn Model.give_position(edit self, at: Int, change: Edit) {
  (position, has_room) = match (@position_at(at - 1), @position_at(at + 1)) {
    (some(low), some(high)) => ((low + high) / 2.0, low < (low + high) / 2.0 < high)
    (some(low), none) => (low + 1024.0, low + 1024.0 > low)
    (none, some(high)) => (high - 1024.0, high - 1024.0 < high)
    (none, none) => (1024.0, true)
  }

  if change.action is :add(_) { @oldest_first.push(ModelNote { id: change.id, position }) }
  for edit note in @oldest_first {
    if note.id == change.id { note.position = position }
  }

  if not has_room { @collision_lines.push(change.line) }
  if @shown() != @meant { @wrong_line = change.line }
}
