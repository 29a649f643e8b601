// What a run of events means.

part of event

// What's in force after an event, if those that are taken back had never been made.
pub spec fn Event.apply_spec(
  self,
  in_force: [Correction],
  taken_back: [CorrectionId],
) -> [Correction] {
  match self {
    :made(entry) if taken_back.has(entry.id()) => in_force
    :made(entry) => in_force.filter(held => entry.spares(held)) + [entry.correction]
    :copied(copies) => let_in_spec(copies, in_force, taken_back) + in_force
    :removed(ids) => all_but(in_force, ids)
  }
}

pub spec fn all_but(corrections: [Correction], ids: [CorrectionId]) -> [Correction] {
  corrections.filter(held => not ids.has(held.id))
}

pub spec fn let_in_spec(
  copies: [Entry],
  in_force: [Correction],
  taken_back: [CorrectionId],
) -> [Correction] {
  copies.filter(entry => entry.gets_in(in_force, taken_back)).map(entry => entry.correction)
}

pub spec fn Entry.gets_in(self, in_force: [Correction], taken_back: [CorrectionId]) -> Bool {
  (every id in @originals { not taken_back.has(id) }) and every held in in_force { @spares(held) }
}

pub spec fn replay_spec(
  start: [Correction],
  events: [Event],
  taken_back: [CorrectionId],
) -> [Correction] {
  last = events.last() else return start
  last.apply_spec(replay_spec(start, events[..events.size - 1], taken_back), taken_back)
}

pub spec fn Event.corrections_spec(self) -> [Correction] {
  match self {
    :made(entry) => [entry.correction]
    :copied(copies) => copies.map(entry => entry.correction)
    :removed(_) => []
  }
}

pub spec fn corrections_in_spec(events: [Event]) -> [Correction] {
  last = events.last() else return []
  corrections_in_spec(events[..events.size - 1]) + last.corrections_spec()
}

pub spec fn made_in_spec(events: [Event]) -> [Correction] {
  last = events.last() else return []
  made_in_spec(events[..events.size - 1])
    + if last is :made(entry) { [entry.correction] } else { [] }
}

pub spec fn is_copied(events: [Event], held: Correction) -> Bool {
  any event in events { event is :copied(_) and event.corrections_spec().has(held) }
}

// Whether a correction was there at the start or has been brought, and hasn't been removed since.
pub spec fn is_unremoved(was_there: Bool, events: [Event], held: Correction) -> Bool {
  last = events.last() else return was_there
  last.corrections_spec().has(held)
    or (is_unremoved(was_there, events[..events.size - 1], held)
      and not (last is :removed(ids) and ids.has(held.id)))
}

pub spec fn each_fits(events: [Event]) -> Bool {
  every event in events { stand_together(event.corrections_spec()) }
}

// Whether they could happen while this correction is the latest, and is in force.
pub spec fn can_come_after(events: [Event], id: CorrectionId) -> Bool {
  every event in events {
    event is not :made(_) and not (event is :removed(ids) and ids.has(id))
  }
}

// What a run of events might start from, and which corrections might be taken back.
pub spec data Case { start: List<Correction>, taken_back: List<CorrectionId> }

pub spec fn Case.fits(self, earlier: [Correction], certainty: Certainty) -> Bool {
  (every held in @start { earlier.has(held) })
    and if certainty is :all_in_force {
      every held in earlier { @start.has(held) }
    }
}

pub proof fn what_is_brought(events: [Event]) {
  claim every held: Correction {
    corrections_in_spec(events).has(held)
      == any event in events { event.corrections_spec().has(held) }
  }

  claim every held: Correction {
    made_in_spec(events).has(held)
      == any event in events { event is :made(entry) and entry.correction == held }
  }

  claim every held: Correction {
    corrections_in_spec(events).has(held)
      == (made_in_spec(events).has(held) or is_copied(events, held))
  }

  if events.size > 0 { what_is_brought(events[..events.size - 1]) }
}

pub proof fn what_is_made_is_no_copy(events: [Event], held: Correction) {
  claim made_in_spec(events).count_of(held) + Int(is_copied(events, held))
    <= corrections_in_spec(events).count_of(held)

  if events.last() is some(last) { what_is_made_is_no_copy(events[..events.size - 1], held) }
}

pub proof fn runs_join(first: [Event], then: [Event]) {
  claim corrections_in_spec(first + then) == corrections_in_spec(first) + corrections_in_spec(then)
  claim made_in_spec(first + then) == made_in_spec(first) + made_in_spec(then)

  if then.size > 0 { runs_join(first, then[..then.size - 1]) }
}

pub proof fn replays_join(
  start: [Correction],
  first: [Event],
  then: [Event],
  taken_back: [CorrectionId],
) {
  claim replay_spec(start, first + then, taken_back)
    == replay_spec(replay_spec(start, first, taken_back), then, taken_back)

  if then.size > 0 {
    replays_join(start, first, then[..then.size - 1], taken_back)
  }
}

pub proof fn unremoved_joins(was_there: Bool, first: [Event], then: [Event], held: Correction) {
  claim is_unremoved(was_there, first + then, held)
    == is_unremoved(is_unremoved(was_there, first, held), then, held)

  if then.size > 0 {
    unremoved_joins(was_there, first, then[..then.size - 1], held)
  }
}

pub proof fn what_is_unremoved(events: [Event], held: Correction) {
  claim if is_unremoved(false, events, held) {
    is_unremoved(true, events, held) and corrections_in_spec(events).has(held)
  }

  if events.size > 0 { what_is_unremoved(events[..events.size - 1], held) }
}

pub proof fn what_is_in_force_is_unremoved(
  start: [Correction],
  events: [Event],
  taken_back: [CorrectionId],
) {
  claim every held in replay_spec(start, events, taken_back) {
    is_unremoved(start.has(held), events, held)
      and (start.has(held) or corrections_in_spec(events).has(held))
  }

  if events.size > 0 {
    what_is_in_force_is_unremoved(start, events[..events.size - 1], taken_back)
  }
}

proof fn some_copies_are_fewer(copies: [Entry], keeps: fn(Entry) -> Bool) {
  claim is_among(
    copies.filter(keeps).map(entry => entry.correction),
    copies.map(entry => entry.correction),
  )

  if copies.size > 0 { some_copies_are_fewer(copies[..copies.size - 1], keeps) }
}

// Whichever are taken back, those in force fit one curve, and none is there twice.
pub proof fn what_is_in_force_fits(
  start: [Correction],
  events: [Event],
  taken_back: [CorrectionId],
) {
  claim is_among(replay_spec(start, events, taken_back), start + corrections_in_spec(events))
  claim if stand_together(start) and each_fits(events) {
    stand_together(replay_spec(start, events, taken_back))
  }

  if events.last() is some(last) {
    what_is_in_force_fits(start, events[..events.size - 1], taken_back)
    an_event_leaves_what_fits(
      last,
      replay_spec(start, events[..events.size - 1], taken_back),
      taken_back,
    )
  }
}

proof fn an_event_leaves_what_fits(event: Event, start: [Correction], taken_back: [CorrectionId]) {
  claim is_among(event.apply_spec(start, taken_back), start + event.corrections_spec())
  claim if stand_together(start) and stand_together(event.corrections_spec()) {
    stand_together(event.apply_spec(start, taken_back))
  }

  if event is :copied(copies) {
    some_copies_are_fewer(copies, entry => entry.gets_in(start, taken_back))
  }
}

pub spec fn Event.treats_alike(self, one: [CorrectionId], other: [CorrectionId]) -> Bool {
  match self {
    :made(entry) => one.has(entry.id()) == other.has(entry.id())
    :copied(copies) => every entry in copies {
      every id in entry.originals { one.has(id) == other.has(id) }
    }
    :removed(_) => true
  }
}

// Taking back only makes a difference through the events that involve those corrections.
pub proof fn only_the_involved_matter(
  start: [Correction],
  events: [Event],
  one: [CorrectionId],
  other: [CorrectionId],
) {
  require every event in events { event.treats_alike(one, other) }
  claim replay_spec(start, events, one) == replay_spec(start, events, other)

  if events.last() is some(last) {
    only_the_involved_matter(start, events[..events.size - 1], one, other)
    in_force = replay_spec(start, events[..events.size - 1], one)
    if last is :copied(copies) {
      filter_same(
        copies,
        entry => entry.gets_in(in_force, one),
        entry => entry.gets_in(in_force, other),
      )
    }
  }
}

// Taking more back only puts those, or a copy, out of force.
pub proof fn only_a_copy_is_put_out(
  start: [Correction],
  other_start: [Correction],
  events: [Event],
  fewer: [CorrectionId],
  more: [CorrectionId],
  held: Correction,
) {
  require every id in fewer { more.has(id) }
  require not more.has(held.id),
    not is_copied(events, held),
    if start.has(held) { other_start.has(held) }
  claim if replay_spec(start, events, fewer).has(held) {
    replay_spec(other_start, events, more).has(held)
  }

  if events.size > 0 {
    only_a_copy_is_put_out(start, other_start, events[..events.size - 1], fewer, more, held)
  }
}

pub proof fn the_latest_stays(
  start: [Correction],
  events: [Event],
  taken_back: [CorrectionId],
  held: Correction,
) {
  require start.has(held), can_come_after(events, held.id)
  claim replay_spec(start, events, taken_back).has(held)

  if events.size > 0 {
    the_latest_stays(start, events[..events.size - 1], taken_back, held)
  }
}
