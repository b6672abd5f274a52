// Edits for a test to generate. They choose among few notes and lists, so that they often meet.
import ./crowded { Verb }
import ./sessions { Action, Edit, Spot }

pub type Pick = Int where 0 <= it < 6
pub type ListPick = Int where 0 <= it < 3
pub type Side = first | last | after | before

// `list` is for the ends. A replay of one list ignores it.
pub data Gesture { verb: Verb, note: Pick, side: Side, anchor: Pick, list: ListPick? }

pub fn Gesture.as_edit(self, line: Int) -> Edit {
  list = @list.map(pick => "{pick}")
  spot: Spot = match @side {
    :first => :first(list)
    :last => :last(list)
    :after => :after("{@anchor}")
    :before => :before("{@anchor}")
  }

  action: Action = match @verb {
    :add => :add(spot)
    :move => :move(spot)
    :remove => :remove
  }

  Edit { line, id: "{@note}", action }
}
