// What can happen to a context's corrections, and what that leaves in force.

part event_laws, thinning_laws

import json { Json }
import ./correction {
  Correction, CorrectionId, are_told_apart, can_stand_together, is_among, stand_together,
}
import ./lists { filter_then_map, filter_twice, filters_swap }

pub type Event = made(Entry) | copied(List<Entry>) | removed(List<CorrectionId>)

pub Event is Json

pub data Entry {
  correction: Correction,

  // Earlier ones that it contradicts. That's decided once, when it's made or copied, since a load
  // may bring other options. It has all that only the tolerance sets against it. Those that would
  // make the curve fall needn't be here, and only are in an entry that's from an old save.
  too_close: List<CorrectionId>,

  // For a copy, the listed corrections that it belongs to. See copies.stet.
  originals: List<CorrectionId> = [],
}

pub fn Entry.id(self) -> CorrectionId { @correction.id }

pub fn Entry.goes_with(self, ids: [CorrectionId]) -> Bool { @originals.any(id => ids.has(id)) }

// Whether it can be in force along with an earlier one.
pub fn Entry.spares(self, earlier: Correction) -> Bool {
  @correction.can_stand_with(earlier) and not @too_close.has(earlier.id)
}

// What's in force after some events, if those that are taken back had never been made.
pub fn replay(
  take in_force: List<Correction>,
  events: [Event],
  taken_back: [CorrectionId],
) -> List<Correction> {
  claim result == replay_spec(old in_force, events, taken_back)

  for event in events { event.apply(edit in_force, taken_back) }

  in_force
}

fn Event.apply(self, edit in_force: List<Correction>, taken_back: [CorrectionId]) {
  claim in_force == @apply_spec(old in_force, taken_back)

  match self {
    :made(entry) => {
      if taken_back.has(entry.id()) { return }
      in_force.retain(held => entry.spares(held))
      in_force.push(entry.correction)
    }
    :copied(copies) => in_force = let_in(copies, in_force, taken_back) + in_force
    :removed(ids) => {
      gone = Set.of(ids)
      in_force.retain(held => not gone.has(held.id))
    }
  }
}

// The copies that contradict nothing in force. They aren't judged against each other, since they
// may date from other options.
pub fn let_in(
  copies: [Entry],
  in_force: [Correction],
  taken_back: [CorrectionId],
) -> List<Correction> {
  claim result == let_in_spec(copies, in_force, taken_back)

  copies
    .filter(entry => not entry.goes_with(taken_back) and in_force.all(held => entry.spares(held)))
    .map(entry => entry.correction)
}

fn Event.corrections(self) -> List<Correction> {
  claim result == @corrections_spec()

  match self {
    :made(entry) => [entry.correction]
    :copied(copies) => copies.map(entry => entry.correction)
    :removed(_) => []
  }
}

// The corrections that these events bring, whether or not they're in force.
pub fn corrections_in(events: [Event]) -> List<Correction> {
  claim result == corrections_in_spec(events)

  var corrections = List<Correction>()
  for event in events { corrections.append(event.corrections()) }

  corrections
}

// Just the copies among those.
pub fn copies_in(events: [Event]) -> List<Correction> {
  claim every held: Correction { result.has(held) == is_copied(events, held) }

  var copies = List<Correction>()
  for event in events {
    if event is :copied(_) { copies.append(event.corrections()) }
  }

  copies
}

// Just the others.
pub fn made_in(events: [Event]) -> List<Correction> {
  claim result == made_in_spec(events)

  var corrections = List<Correction>()
  for event in events {
    if event is :made(entry) { corrections.push(entry.correction) }
  }

  corrections
}

// Those of the earlier ones, and of those that the events bring, that haven't been removed.
pub fn unremoved(take earlier: List<Correction>, events: [Event]) -> List<Correction> {
  claim every held: Correction {
    result.has(held) == is_unremoved((old earlier).has(held), events, held)
  }

  for event in events {
    if event is :removed(_) {
      event.apply(edit earlier, [])
    } else {
      earlier.append(event.corrections())
    }
  }

  earlier
}

// Whether taking back one of these corrections would change what the event does.
pub fn Event.involves(self, ids: [CorrectionId]) -> Bool {
  match self {
    :made(entry) => ids.has(entry.id())
    :copied(copies) => copies.any(entry => entry.goes_with(ids))
    :removed(_) => false
  }
}

// The functions that change a run of events are given `earlier`, which has all the corrections that
// could be in force before its first event. This says whether they all are, or only some may be.
pub type Certainty = all_in_force | some_in_force

// Drops these corrections and their copies, as if they had never been made. Other copies may then
// be sure to stay out, so each is added afresh.
pub fn take_back(
  edit events: List<Event>,
  earlier: [Correction],
  certainty: Certainty,
  ids: [CorrectionId],
) {
  spec was = old events
  claim is_thinned(events, was, earlier) and lacks_made(events, was, ids)
  claim if was.is_empty() { events.is_empty() }
  claim every case: Case {
    if case.fits(earlier, certainty) {
      replay_spec(case.start, events, case.taken_back)
        == replay_spec(case.start, was, case.taken_back + ids)
    }
  }

  if ids.is_empty() { return }

  all = replace(edit events, [])
  for at, event in all {
    spec done = events
    left = event.without(ids)
    if left is some(rest) { add(edit events, earlier, certainty, rest) }
    proof taking_back_goes_on(events, done, all[..at], event, left, earlier, certainty, ids)
  }
}

fn Event.without(self, ids: [CorrectionId]) -> Event? {
  claim @is_left_as(result, ids)

  :copied(copies) = self else return if @involves(ids) { none } else { self }
  left = copies.filter(entry => not entry.goes_with(ids))
  proof some_copies_are_fewer(copies, entry => not entry.goes_with(ids))
  prove every case: Case {
    let_in_spec(left, case.start, case.taken_back)
      == let_in_spec(copies, case.start, case.taken_back + ids)
  } by {
    filter_twice(
      copies,
      entry => not entry.goes_with(ids),
      entry => entry.gets_in(case.start, case.taken_back),
      entry => entry.gets_in(case.start, case.taken_back + ids),
    )
  }

  :copied(left)
}

// Adds an event, without any copies that could never be in force.
pub fn add(edit events: List<Event>, earlier: [Correction], certainty: Certainty, event: Event) {
  spec was = old events
  claim is_thinned(events, was + [event], earlier) and lacks_made(events, was + [event], [])
  claim every case: Case {
    if case.fits(earlier, certainty) {
      replay_spec(case.start, events, case.taken_back)
        == event.apply_spec(replay_spec(case.start, was, case.taken_back), case.taken_back)
    }
  }

  proof filter_all(made_in_spec(was + [event]), held => true)
  :copied(copies) = event else return events.push(event)
  left = copies.filter(entry => not entry.is_shut_out(earlier, certainty, events))
  proof some_copies_are_fewer(copies, entry => not entry.is_shut_out(earlier, certainty, events))
  prove every case: Case {
    if case.fits(earlier, certainty) {
      let_in_spec(left, replay_spec(case.start, was, case.taken_back), case.taken_back)
        == let_in_spec(copies, replay_spec(case.start, was, case.taken_back), case.taken_back)
    }
  } by {
    in_force = replay_spec(case.start, was, case.taken_back)
    filter_twice(
      copies,
      entry => not entry.is_shut_out(earlier, certainty, events),
      entry => entry.gets_in(in_force, case.taken_back),
      entry => entry.gets_in(in_force, case.taken_back),
    )
  }

  if not left.is_empty() { events.push(:copied(left)) }
}

// Whether a copy contradicts something that's in force after these events, whatever is taken back,
// unless that takes the copy too.
fn Entry.is_shut_out(self, earlier: [Correction], certainty: Certainty, events: [Event]) -> Bool {
  claim every case: Case {
    if result and case.fits(earlier, certainty) {
      not @gets_in(replay_spec(case.start, events, case.taken_back), case.taken_back)
    }
  }

  var rivals = earlier.filter(held => not @spares(held))
  var is_out = certainty is :all_in_force and not rivals.is_empty()
  prove if is_out { rivals.has(rivals[0]) }
  for at, event in events {
    invariant every case: Case {
      if case.fits(earlier, certainty) {
        (every held in replay_spec(case.start, events[..at], case.taken_back) {
          @spares(held) or rivals.has(held)
        })
          and if is_out {
            not @gets_in(replay_spec(case.start, events[..at], case.taken_back), case.taken_back)
          }
      }
    }

    is_out = @is_out_after(event, is_out, rivals)
    @add_rivals(edit rivals, event)
    prove every case: Case {
      replay_spec(case.start, events[..at + 1], case.taken_back)
        == event.apply_spec(replay_spec(case.start, events[..at], case.taken_back), case.taken_back)
    }
  }

  is_out
}

// `rivals` has all that it contradicts, and that could be in force before the event.
fn Entry.is_out_after(self, event: Event, was_out: Bool, rivals: [Correction]) -> Bool {
  claim every case: Case {
    if result
        and (every held in case.start { @spares(held) or rivals.has(held) })
        and (if was_out { not @gets_in(case.start, case.taken_back) }) {
      not @gets_in(event.apply_spec(case.start, case.taken_back), case.taken_back)
    }
  }

  match event {
    :made(entry) if @originals.has(entry.id()) and not @spares(entry.correction) => true
    :made(entry) => was_out and rivals.all(held => entry.spares(held))
    :copied(copies) => was_out or copies.any(entry => entry.stands_in_for(self))
    :removed(ids) => was_out and not rivals.any(held => ids.has(held.id))
  }
}

fn Entry.add_rivals(self, edit rivals: List<Correction>, event: Event) {
  claim every held in old rivals { rivals.has(held) }
  claim every held in event.corrections_spec() { @spares(held) or rivals.has(held) }

  match event {
    :made(entry) => if not @spares(entry.correction) { rivals.push(entry.correction) }
    :copied(copies) => for entry in copies {
      if not @spares(entry.correction) { rivals.push(entry.correction) }
    }
    :removed(_) => {}
  }
}

// Whether this copy keeps a later one out if it gets in, and whatever keeps it out would keep that
// one out too.
fn Entry.stands_in_for(self, later: Entry) -> Bool {
  @correction.is_same_choice(later.correction)
    and @too_close.all(id => later.too_close.has(id))
    and @originals.all(id => later.originals.has(id))
}

// Removes corrections that aren't listed, along with what they retired. The removal moves back
// through the events, and only has to be kept if it meets a copying in which one of them had a say.
// This returns the ids that are left to remove from `earlier`.
pub fn remove(
  edit events: List<Event>,
  earlier: [Correction],
  listed: [CorrectionId],
  take ids: List<CorrectionId>,
) -> List<CorrectionId> {
  proved require are_told_apart(earlier + corrections_in_spec(events))
  spec plain = old events + [Event.removed(old ids)]
  claim can_replace([Event.removed(result)] + events, plain, earlier, listed)
  claim if (old events).is_empty() { result == old ids and events.is_empty() }

  var before = earlier + corrections_in(events), later = List<Event>()
  while events.pop() is some(event) {
    invariant can_replace(events + [Event.removed(ids)] + later, plain, earlier, listed)
    invariant before == earlier + corrections_in_spec(events) and are_told_apart(before)
    invariant if (old events).is_empty() {
      events.is_empty() and later.is_empty() and ids == old ids
    }

    before.truncate(before.size - event.corrections().size)
    spec met = [event, Event.removed(ids)]
    fate = event.meet(before, listed, edit ids)
    proof a_part_replaces(events, fate.around(ids), met, later, plain, earlier, listed)
    match take fate {
      :stops(rest) => {
        events += [rest, :removed(ids)] + later
        proof nothing_is_left_to_remove(events, plain, earlier, listed)
        return []
      }
      :passes(rest) => later.insert(0, rest)
      :absorbs => {}
    }
  }

  events = later
  ids
}

// What a removal does to the event before it. Two cases have what's left of that event.
type Fate = stops(Event) | passes(Event) | absorbs

// `before` has all that could be in force before the event.
fn Event.meet(
  self,
  before: [Correction],
  listed: [CorrectionId],
  edit ids: List<CorrectionId>,
) -> Fate {
  proved require are_told_apart(before)
  claim can_replace(result.around(ids), [self, Event.removed(old ids)], before, listed)

  gone = Set.of(ids)
  match self {
    :made(entry) if not gone.has(entry.id()) => {
      proof a_removal_passes_a_correction(entry, ids, before, listed)
      :passes(self)
    }
    :made(entry) if listed.has(entry.id()) => :stops(self)
    :made(entry) => {
      ids.extend(before.filter(held => not entry.spares(held)).map(held => held.id))
      proof a_removal_absorbs_a_correction(entry, old ids, ids, before, listed)
      :absorbs
    }
    :copied(copies) => {
      left = copies.filter(entry => not gone.has(entry.id()))
      proof filter_same(copies, entry => not gone.has(entry.id()), entry => not ids.has(entry.id()))
      earlier = before.filter(held => gone.has(held.id))
      if earlier.all(held => left.all(entry => entry.spares(held))) {
        proof a_removal_passes_copies(copies, left, ids, before, listed)
        return if left.is_empty() { :absorbs } else { :passes(:copied(left)) }
      }

      ids = earlier.map(held => held.id)
      proof a_removal_stops_at_copies(copies, left, old ids, ids, before, listed)
      :stops(:copied(left))
    }
    :removed(more) => {
      ids.extend(more)
      proof a_removal_absorbs_another(more, old ids, ids, before, listed)
      :absorbs
    }
  }
}

// Whether events that come from outside each bring corrections that fit one curve.
pub fn are_usable(events: [Event]) -> Bool {
  claim result == each_fits(events)

  events.all(event => can_stand_together(event.corrections()))
}
