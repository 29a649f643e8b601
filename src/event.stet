// What can happen to a context's corrections, and what that leaves in force.

part event_laws

import json { Json }
import ./correction { Correction, CorrectionId, can_stand_together }

pub type Event = made(Entry) | copied(List<Entry>) | removed(List<CorrectionId>)

pub Event is Json

pub data Entry {
  correction: Correction,

  // The earlier ones that only the tolerance sets against it. That's decided once, when it's made
  // or copied, since a load may bring other options.
  too_close: List<CorrectionId>,

  // For a copy, the listed corrections that it's a copy of. It goes if one of them is taken back.
  originals: List<CorrectionId> = [],
}

pub fn Entry.goes_with(self, ids: [CorrectionId]) -> Bool { @originals.any(id => ids.has(id)) }

// Whether it can be in force along with an earlier one.
pub fn Entry.spares(self, earlier: Correction) -> Bool {
  @correction.can_stand_with(earlier) and not @too_close.has(earlier.id)
}

// What's in force after some events, if the absent corrections had never been made.
pub fn replay(
  take in_force: List<Correction>,
  events: [Event],
  absent: [CorrectionId],
) -> List<Correction> {
  claim result == after(old in_force, events, absent)

  for event in events { event.apply(edit in_force, absent) }
  in_force
}

pub fn Event.apply(self, edit in_force: List<Correction>, absent: [CorrectionId]) {
  claim in_force == @leaves(old in_force, absent)

  match self {
    :made(entry) => {
      if absent.has(entry.correction.id) { return }
      in_force.retain(held => entry.spares(held))
      in_force.push(entry.correction)
    }
    :copied(copies) => in_force = let_in(copies, in_force, absent) + in_force
    :removed(ids) => {
      gone = Set.of(ids)
      in_force.retain(held => not gone.has(held.id))
    }
  }
}

// The copies that contradict nothing in force. They aren't judged against each other, since they
// may date from other options.
pub fn let_in(copies: [Entry], in_force: [Correction], absent: [CorrectionId]) -> List<Correction> {
  copies
    .filter(entry => not entry.goes_with(absent) and in_force.all(held => entry.spares(held)))
    .map(entry => entry.correction)
}

pub fn Event.corrections(self) -> List<Correction> {
  match self {
    :made(entry) => [entry.correction]
    :copied(copies) => copies.map(entry => entry.correction)
    :removed(_) => []
  }
}

// The corrections that these events bring, whether or not they're in force.
pub fn corrections_in(events: [Event]) -> List<Correction> {
  events.flat_map(event => event.corrections())
}

// Just the copies among those.
pub fn copies_in(events: [Event]) -> List<Correction> {
  corrections_in(events.filter(event => event is :copied(_)))
}

// Just the others.
pub fn made_in(events: [Event]) -> List<Correction> {
  events.filter_map(event => if event is :made(entry) { entry.correction } else { none })
}

pub fn removed_in(events: [Event]) -> List<CorrectionId> {
  events.flat_map(event => if event is :removed(ids) { ids } else { [] })
}

// Whether taking back one of these corrections would change what the event does.
pub fn Event.involves(self, ids: [CorrectionId]) -> Bool {
  match self {
    :made(entry) => ids.has(entry.correction.id)
    :copied(copies) => copies.any(entry => entry.goes_with(ids))
    :removed(_) => false
  }
}

// Drops these corrections and their copies, as if they had never been made. Other copies may then
// be sure to stay out, so each is added afresh.
pub fn forget(
  edit events: List<Event>,
  earlier: [Correction],
  is_certain: Bool,
  ids: [CorrectionId],
) {
  if ids.is_empty() { return }
  for event in replace(edit events, []) {
    match event {
      :copied(copies) => add_copies(
        edit events,
        earlier,
        is_certain,
        copies.filter(entry => not entry.goes_with(ids)),
      )
      else => if not event.involves(ids) { events.push(event) }
    }
  }
}

// Adds a copying, without the copies that could never be in force. `earlier` has all that could be
// in force before the first event, and `is_certain` says that all of those are.
pub fn add_copies(
  edit events: List<Event>,
  earlier: [Correction],
  is_certain: Bool,
  copies: [Entry],
) {
  left = copies.filter(entry => not entry.is_shut_out(earlier, is_certain, events))
  if not left.is_empty() { events.push(:copied(left)) }
}

// Whether a copy contradicts something that's in force after these events, whatever is taken back,
// unless that takes the copy too.
fn Entry.is_shut_out(self, earlier: [Correction], is_certain: Bool, events: [Event]) -> Bool {
  var rivals = earlier.filter(held => not @spares(held))
  var is_out = is_certain and not rivals.is_empty()
  for event in events {
    match event {
      :made(entry) => {
        is_out = is_out and rivals.all(held => entry.spares(held))
        if @spares(entry.correction) { continue }
        is_out = is_out or @originals.has(entry.correction.id)
        rivals.push(entry.correction)
      }
      :copied(copies) => for entry in copies {
        if @spares(entry.correction) { continue }
        is_out = is_out or entry.stands_in_for(self)
        rivals.push(entry.correction)
      }
      :removed(ids) => is_out = is_out and not rivals.any(held => ids.has(held.id))
    }
  }

  is_out
}

// Whether this copy keeps a later one out if it gets in, and whatever keeps it out would keep that
// one out too.
fn Entry.stands_in_for(self, later: Entry) -> Bool {
  @correction.is_same_choice(later.correction)
    and @too_close.all(id => later.too_close.has(id))
    and @originals.all(id => later.originals.has(id))
}

// Removes corrections that aren't listed, along with what they retired. The removal moves back
// through the events, and only has to be kept if it meets a copying in which one of them had a say.
// This returns the ids that are left to remove from `earlier`, which has all that could be in force
// before the first event.
pub fn remove(
  edit events: List<Event>,
  earlier: [Correction],
  listed: [CorrectionId],
  take ids: Set<CorrectionId>,
) -> Set<CorrectionId> {
  if ids.is_empty() { return ids }
  var before = earlier + corrections_in(events), later = List<Event>()
  while events.pop() is some(event) {
    before.truncate(before.size - event.corrections().size)
    match event {
      :made(entry) if ids.has(entry.correction.id) => {
        retired = before.filter(held => not entry.spares(held)).map(held => held.id)
        if retired.any(id => listed.has(id)) {
          events.push(event)
          break
        }

        ids.extend(retired)
      }
      :made(_) => later.push(event)
      :copied(copies) => {
        left = copies.filter(entry => not ids.has(entry.correction.id))
        if before.any(held => ids.has(held.id) and not left.all(entry => entry.spares(held))) {
          events.push(:copied(left))
          break
        }

        if not left.is_empty() { later.push(:copied(left)) }
      }
      :removed(more) => ids.extend(more)
    }
  }

  is_through = events.is_empty()
  if not is_through {
    events.push(
      :removed((earlier + corrections_in(events)).map(held => held.id).filter(id => ids.has(id)))
    )
  }

  events.extend(later.reversed())
  if is_through { ids } else { Set() }
}

// Whether events that come from outside remove none of these, and each copying fits one curve.
pub fn are_usable(events: [Event], listed: [CorrectionId]) -> Bool {
  events.all(event => match event {
    :removed(ids) => not ids.any(id => listed.has(id))
    else => can_stand_together(event.corrections())
  })
}
