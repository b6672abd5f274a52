// An edit whose notes have been looked up, so that both versions can make it in the same way.

// The note is taken out at `from`, unless it's new, and then put in at `to`, unless it's removed.
pub data Step { id: Text, from: Size?, to: Size? }

pub fn Step.fits(self, note_count: Size) -> Bool {
  left = if @from is none { note_count } else { note_count - 1 }
  (@from else -1) < note_count and (@to else 0) <= left
}

// The order that the user means to see after the step.
pub spec fn stepped(ids: [Text], step: Step) -> [Text] {
  others = if step.from is some(from) and from < ids.size { ids.without(from) } else { ids }
  if step.to is some(to) and to <= others.size {
    others[..to] + [step.id] + others[to..]
  } else {
    others
  }
}
