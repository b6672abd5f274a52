// A model of the old app, which sorts a table of notes after each edit, and doesn't call Rust.
import ./exports { Row }
import ./sessions { Edit }

// An edit that dropped a note between two others, which were `gap` apart.
pub data Split { change: Edit, gap: F64 }

// `line` is the edit that placed the note, and `splits` are those that narrowed the gap after it.
pub data ModelNote { id: Text, position: F64, line: Int? = none, splits: List<Split> = [] }

pub data ModelCollision { line: Int, causes: List<Split> }

pub data Model {
  oldest_first: List<ModelNote>,
  meant: List<Text> = [],
  collisions: List<ModelCollision> = [],
  wrong_line: Int? = none,
}

pub fn Model.new(rows: [Row]) -> Model {
  var model = Model {
    oldest_first: rows.map(row => ModelNote { id: row.id, position: row.position }),
  }

  model.meant = model.shown()
  model
}

pub fn Model.shown(self) -> List<Text> {
  @oldest_first.sorted_by(note => note.position).map(note => note.id)
}

fn Model.note_at(self, at: Int) -> ModelNote? {
  id = try @meant.get(at)
  @oldest_first.first_where(note => note.id == id)
}

// Returns false if the edit names the wrong notes. An added note is the youngest, unless `ages` has
// the ids of all lists, oldest first.
pub fn Model.apply(edit self, change: Edit, ages: [Text] = []) -> Bool {
  if @meant.has(change.id) == (change.action is :add(_)) { return false }
  others = @meant.filter(id => id != change.id)
  (:add(spot) | :move(spot)) = change.action else {
    @join_gaps_around(change.id)
    @meant = others
    @oldest_first.retain(note => note.id != change.id)
    return true
  }

  at = match spot {
    :first(_) => 0
    :last(_) => others.size
    :after(anchor) => (others.find(anchor) else return false) + 1
    :before(anchor) => others.find(anchor) else return false
  }

  @join_gaps_around(change.id)
  @meant = others
  @meant.insert(at, change.id)
  if @wrong_line is none { @give_position(at, change, ages) }
  true
}

fn Model.set_splits(edit self, id: Str, splits: [Split]) {
  for edit note in @oldest_first {
    if note.id == id { note.splits = copy splits }
  }
}

fn Model.join_gaps_around(edit self, id: Str) {
  at = @meant.find(id) else return
  low = @note_at(at - 1) else return
  var best = List<Split>()
  if @note_at(at) is some(note) and @note_at(at + 1) is some(high) {
    for side in [low, note] {
      splits = side.splits.filter(split => split.gap > high.position - low.position)
      if rank(splits) > rank(best) { best = splits }
    }
  }

  @set_splits(low.id, best)
}

// The splits that began with the wider gap win, and then those that went on later.
fn rank(splits: [Split]) -> (F64, Int) {
  (splits.first()?.gap else 0.0, splits.last()?.change.line else 0)
}

fn Model.give_position(edit self, at: Int, change: Edit, ages: [Text]) {
  previous = @note_at(at - 1)
  next = @note_at(at + 1)
  (position, has_room) = match (previous?.position, next?.position) {
    (some(low), some(high)) => ((low + high) / 2.0, low < (low + high) / 2.0 < high)
    (some(low), none) => (low + 1024.0, low + 1024.0 > low)
    (none, some(high)) => (high - 1024.0, high - 1024.0 < high)
    (none, none) => (1024.0, true)
  }

  var causes = List<Split>(), placed = ModelNote { id: change.id, position, line: change.line }
  if previous is some(low) and next is some(high) and position.is_finite() {
    gap = high.position - low.position
    causes = low.splits.filter(split => split.gap > gap)
    placed.splits = causes + [Split { change, gap }]
    @set_splits(low.id, placed.splits)
  }

  if change.action is :add(_) { @oldest_first.push(placed) }
  if not ages.is_empty() {
    @oldest_first.sort_by(note => ages.find(note.id) else panic("every note has an age"))
  }

  for edit note in @oldest_first {
    if note.id == change.id { note = copy placed }
  }

  if not has_room {
    @collisions.push(ModelCollision { line: change.line, causes })
  }

  if @shown() != @meant { @wrong_line = change.line }
}
