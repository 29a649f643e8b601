// What a run of events means.

part of event

// What's in force after an event, if the absent corrections had never been made.
pub spec fn Event.leaves(self, in_force: [Correction], absent: [CorrectionId]) -> [Correction] {
  match self {
    :made(entry) if absent.has(entry.correction.id) => in_force
    :made(entry) => in_force.filter(held => entry.spares(held)) + [entry.correction]
    :copied(copies) => copies
        .filter(
          entry => not entry.goes_with(absent) and every held in in_force { entry.spares(held) }
        )
        .map(entry => entry.correction)
      + in_force
    :removed(ids) => in_force.filter(held => not ids.has(held.id))
  }
}

pub spec fn after(start: [Correction], events: [Event], absent: [CorrectionId]) -> [Correction] {
  last = events.last() else return start
  last.leaves(after(start, events[..events.size - 1], absent), absent)
}
