// What can happen to a context's corrections, and what that leaves in force.

part event_laws

import json { Json }
import ./correction { Correction, CorrectionId, have_distinct_ids }

pub type Event = made(Entry) | removed(List<CorrectionId>)

pub Event is Json

// A correction, and the earlier ones that only the tolerance sets against it. That's decided once,
// when it's made, since a load may bring other options.
pub data Entry { correction: Correction, too_close: List<CorrectionId> }

// Whether it can be in force along with an earlier one.
pub fn Entry.spares(self, earlier: Correction) -> Bool {
  @correction.can_stand_with(earlier) and not @too_close.has(earlier.id)
}

// What's in force after some events, if the absent corrections had never been made.
pub fn replay(
  take in_force: List<Correction>,
  events: [Event],
  absent: [CorrectionId],
) -> List<Correction> {
  claim result == after(old in_force, events, absent)

  for event in events { event.apply(edit in_force, absent) }
  in_force
}

pub fn Event.apply(self, edit in_force: List<Correction>, absent: [CorrectionId]) {
  claim in_force == @leaves(old in_force, absent)

  match self {
    :made(entry) => {
      if absent.has(entry.correction.id) { return }
      in_force.retain(held => entry.spares(held))
      in_force.push(entry.correction)
    }
    :removed(ids) => {
      gone = Set.of(ids)
      in_force.retain(held => not gone.has(held.id))
    }
  }
}

// The corrections that these events bring in, whether or not they're still in force.
pub fn corrections_in(events: [Event]) -> List<Correction> {
  events.filter_map(event => if event is :made(entry) { entry.correction } else { none })
}

// Drops these corrections, as if they had never been made.
pub fn forget(edit events: List<Event>, ids: [CorrectionId]) {
  events.retain(event => not (event is :made(entry) and ids.has(entry.correction.id)))
}
