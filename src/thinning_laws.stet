// Why events can be dropped, cut down and reordered without changing what they leave in force.

part of event

// Whether the new events bring nothing that the old ones didn't, and undo no removal.
pub spec fn is_thinned(new: [Event], old_run: [Event], earlier: [Correction]) -> Bool {
  is_among(corrections_in_spec(new), corrections_in_spec(old_run))
    and (if each_fits(old_run) { each_fits(new) })
    and (every event in new { event is not :made(_) or old_run.has(event) })
    and (every held: Correction {
      if is_copied(new, held) { is_copied(old_run, held) }
    })
    and (every id: CorrectionId {
      if can_come_after(old_run, id) { can_come_after(new, id) }
    })
    and every held: Correction {
      (if is_unremoved(false, new, held) { is_unremoved(false, old_run, held) })
        and if earlier.has(held) and is_unremoved(true, new, held) {
          is_unremoved(true, old_run, held)
        }
    }
}

// Whether the new events make the same corrections as the old ones, but for these.
pub spec fn lacks_made(new: [Event], old_run: [Event], ids: [CorrectionId]) -> Bool {
  made_in_spec(new) == all_but(made_in_spec(old_run), ids) and every event in old_run {
    if event is :made(entry) and not ids.has(entry.id()) { new.has(event) }
  }
}

pub spec fn listed_in(events: [Event], listed: [CorrectionId]) -> [Correction] {
  made_in_spec(events).filter(held => listed.has(held.id))
}

// Whether the new events list the same, and leave the same whichever listed ones are taken back.
pub spec fn can_replace(
  new: [Event],
  old_run: [Event],
  earlier: [Correction],
  listed: [CorrectionId],
) -> Bool {
  opaque

  is_thinned(new, old_run, earlier)
    and listed_in(new, listed) == listed_in(old_run, listed)
    and (every event in old_run {
      if event is :made(entry) and listed.has(entry.id()) { new.has(event) }
    })
    and every case: Case {
      if case.fits(earlier, :some_in_force) and are_listed(case.taken_back, old_run, listed) {
        replay_spec(case.start, new, case.taken_back)
          == replay_spec(case.start, old_run, case.taken_back)
      }
    }
}

// Whether these ids leave out every correction that the events make and that's final.
pub spec fn are_listed(ids: [CorrectionId], events: [Event], listed: [CorrectionId]) -> Bool {
  every event in events {
    if event is :made(entry) and ids.has(entry.id()) { listed.has(entry.id()) }
  }
}

// Whether that's what's left of the event once these corrections are taken back.
spec fn Event.is_left_as(self, left: Event?, ids: [CorrectionId]) -> Bool {
  rest = left else return self is :made(entry) and ids.has(entry.id())
  is_thinned([rest], [self], [])
    and (self is :copied(_) and rest is :copied(_) or rest == self and not @involves(ids))
    and every case: Case {
      rest.apply_spec(case.start, case.taken_back) == @apply_spec(case.start, case.taken_back + ids)
    }
}

proof fn taking_back_goes_on(
  events: [Event],
  done: [Event],
  old_run: [Event],
  event: Event,
  left: Event?,
  earlier: [Correction],
  certainty: Certainty,
  ids: [CorrectionId],
) {
  require is_thinned(done, old_run, earlier),
    lacks_made(done, old_run, ids),
    event.is_left_as(left, ids)
  require if left is some(rest) {
    is_thinned(events, done + [rest], earlier) and lacks_made(events, done + [rest], [])
  } else {
    events == done
  }

  claim is_thinned(events, old_run + [event], earlier)
  claim lacks_made(events, old_run + [event], ids)

  runs_join(old_run, [event])
  if left is some(rest) {
    runs_join(done, [rest])
    filter_all(made_in_spec(done + [rest]), held => true)
    prove is_thinned(done + [rest], old_run + [event], earlier)
  }
}

proof fn thinning_a_part_thins_all(
  first: [Event],
  new: [Event],
  old_run: [Event],
  then: [Event],
  earlier: [Correction],
) {
  require is_thinned(new, old_run, earlier + corrections_in_spec(first))
  claim is_thinned(first + new + then, first + old_run + then, earlier)

  runs_join(first, new)
  runs_join(first + new, then)
  runs_join(first, old_run)
  runs_join(first + old_run, then)
  prove every held: Correction {
    every was_there: Bool {
      if (not was_there or earlier.has(held))
          and is_unremoved(was_there, first + new + then, held) {
        is_unremoved(was_there, first + old_run + then, held)
      }
    }
  } by {
    unremoved_joins(was_there, first, new, held)
    unremoved_joins(was_there, first + new, then, held)
    unremoved_joins(was_there, first, old_run, held)
    unremoved_joins(was_there, first + old_run, then, held)
    what_is_unremoved(first, held)
    what_is_unremoved(then, held)
  }
}

proof fn a_part_replaces(
  first: [Event],
  new: [Event],
  old_run: [Event],
  then: [Event],
  plain: [Event],
  earlier: [Correction],
  listed: [CorrectionId],
) {
  require can_replace(first + old_run + then, plain, earlier, listed)
  require can_replace(new, old_run, earlier + corrections_in_spec(first), listed)
  claim can_replace(first + new + then, plain, earlier, listed)

  thinning_a_part_thins_all(first, new, old_run, then, earlier)
  runs_join(first, new)
  runs_join(first + new, then)
  runs_join(first, old_run)
  runs_join(first + old_run, then)
  prove listed_in(first + new + then, listed) == listed_in(first + old_run + then, listed)
  prove every case: Case {
    if case.fits(earlier, :some_in_force)
        and are_listed(case.taken_back, first + old_run + then, listed) {
      replay_spec(case.start, first + new + then, case.taken_back)
        == replay_spec(case.start, first + old_run + then, case.taken_back)
    }
  } by {
    replays_join(case.start, first, new, case.taken_back)
    replays_join(case.start, first, old_run, case.taken_back)
    what_is_in_force_is_unremoved(case.start, first, case.taken_back)
    there = Case {
      start: replay_spec(case.start, first, case.taken_back),
      taken_back: case.taken_back,
    }

    prove there.fits(earlier + corrections_in_spec(first), :some_in_force)
      and are_listed(there.taken_back, old_run, listed)
  }

  replacing_twice(first + new + then, first + old_run + then, plain, earlier, listed)
}

proof fn replacing_twice(
  new: [Event],
  between: [Event],
  old_run: [Event],
  earlier: [Correction],
  listed: [CorrectionId],
) {
  require can_replace(new, between, earlier, listed), can_replace(between, old_run, earlier, listed)
  claim can_replace(new, old_run, earlier, listed)
}

proof fn nothing_is_left_to_remove(
  events: [Event],
  plain: [Event],
  earlier: [Correction],
  listed: [CorrectionId],
) {
  require can_replace(events, plain, earlier, listed)
  claim can_replace([Event.removed([])] + events, plain, earlier, listed)

  a_part_replaces([], [Event.removed([])], [], events, plain, earlier, listed)
}

// The events that take the place of an event and the removal after it.
spec fn Fate.around(self, ids: List<CorrectionId>) -> [Event] {
  match self {
    :stops(rest) => [rest, Event.removed(ids)]
    :passes(rest) => [Event.removed(ids), rest]
    :absorbs => [Event.removed(ids)]
  }
}

// All that a short run does, in terms of its events.
pub proof fn what_one_event_does(event: Event) {
  claim corrections_in_spec([event]) == event.corrections_spec()
  claim made_in_spec([event]) == if event is :made(entry) { [entry.correction] } else { [] }
  claim every case: Case {
    replay_spec(case.start, [event], case.taken_back)
      == event.apply_spec(case.start, case.taken_back)
  }

  claim every held: Correction {
    is_unremoved(false, [event], held) == event.corrections_spec().has(held)
      and is_unremoved(true, [event], held)
        == (event.corrections_spec().has(held) or not (event is :removed(ids) and ids.has(held.id)))
  }
}

proof fn what_two_events_do(one: Event, other: Event) {
  claim corrections_in_spec([one, other]) == one.corrections_spec() + other.corrections_spec()
  claim made_in_spec([one, other]) == made_in_spec([one]) + made_in_spec([other])
  claim every case: Case {
    replay_spec(case.start, [one, other], case.taken_back)
      == other.apply_spec(one.apply_spec(case.start, case.taken_back), case.taken_back)
  }

  claim every held: Correction {
    is_unremoved(false, [one, other], held)
        == is_unremoved(is_unremoved(false, [one], held), [other], held)
      and is_unremoved(true, [one, other], held)
        == is_unremoved(is_unremoved(true, [one], held), [other], held)
  }
}

proof fn a_removal_passes_a_correction(
  entry: Entry,
  ids: List<CorrectionId>,
  before: [Correction],
  listed: [CorrectionId],
) {
  spec event = Event.made(entry)
  spec removal = Event.removed(ids)

  require not ids.has(entry.id())

  claim can_replace([removal, event], [event, removal], before, listed)

  prove every case: Case {
    event.apply_spec(all_but(case.start, ids), case.taken_back)
      == all_but(event.apply_spec(case.start, case.taken_back), ids)
  } by {
    filters_swap(case.start, held => entry.spares(held), held => not ids.has(held.id))
  }
}

proof fn a_removal_absorbs_a_correction(
  entry: Entry,
  ids: List<CorrectionId>,
  more: List<CorrectionId>,
  before: [Correction],
  listed: [CorrectionId],
) {
  spec event = Event.made(entry)

  require ids.has(entry.id()), not listed.has(entry.id())
  require every held in before {
    more.has(held.id) == (ids.has(held.id) or not entry.spares(held))
  }

  claim can_replace([Event.removed(more)], [event, Event.removed(ids)], before, listed)

  prove every case: Case {
    if case.fits(before, :some_in_force) and not case.taken_back.has(entry.id()) {
      all_but(case.start, more) == all_but(event.apply_spec(case.start, case.taken_back), ids)
    }
  } by {
    filter_twice(
      case.start,
      held => entry.spares(held),
      held => not ids.has(held.id),
      held => not more.has(held.id),
    )
  }
}

proof fn a_removal_absorbs_another(
  earlier: List<CorrectionId>,
  ids: List<CorrectionId>,
  both: List<CorrectionId>,
  before: [Correction],
  listed: [CorrectionId],
) {
  require both == ids + earlier
  claim can_replace(
    [Event.removed(both)],
    [Event.removed(earlier), Event.removed(ids)],
    before,
    listed,
  )

  prove every case: Case {
    all_but(case.start, both) == all_but(all_but(case.start, earlier), ids)
  } by {
    filter_twice(
      case.start,
      held => not earlier.has(held.id),
      held => not ids.has(held.id),
      held => not both.has(held.id),
    )
  }
}

proof fn removed_copies_need_not_come(
  copies: [Entry],
  left: [Entry],
  ids: [CorrectionId],
  case: Case,
) {
  require left == copies.filter(entry => not ids.has(entry.id()))
  claim let_in_spec(left, case.start, case.taken_back)
    == all_but(let_in_spec(copies, case.start, case.taken_back), ids)

  filters_swap(
    copies,
    entry => not ids.has(entry.id()),
    entry => entry.gets_in(case.start, case.taken_back),
  )
  filter_then_map(
    copies.filter(entry => entry.gets_in(case.start, case.taken_back)),
    entry => not ids.has(entry.id()),
    entry => entry.correction,
    held => not ids.has(held.id),
  )
}

proof fn a_removal_passes_copies(
  copies: List<Entry>,
  left: List<Entry>,
  ids: List<CorrectionId>,
  before: [Correction],
  listed: [CorrectionId],
) {
  spec removal = Event.removed(ids)

  require left == copies.filter(entry => not ids.has(entry.id()))
  require every held in before {
    not ids.has(held.id) or every entry in left { entry.spares(held) }
  }

  claim can_replace([removal, Event.copied(left)], [Event.copied(copies), removal], before, listed)
  claim if left.is_empty() {
    can_replace([removal], [Event.copied(copies), removal], before, listed)
  }

  some_copies_are_fewer(copies, entry => not ids.has(entry.id()))
  what_two_events_do(Event.copied(copies), removal)
  what_two_events_do(removal, Event.copied(left))
  what_one_event_does(Event.copied(copies))
  what_one_event_does(Event.copied(left))
  what_one_event_does(removal)
  prove every case: Case {
    if case.fits(before, :some_in_force) {
      Event.copied(left).apply_spec(all_but(case.start, ids), case.taken_back)
        == all_but(Event.copied(copies).apply_spec(case.start, case.taken_back), ids)
    }
  } by {
    removed_copies_need_not_come(copies, left, ids, case)
    filter_same(
      left,
      entry => entry.gets_in(all_but(case.start, ids), case.taken_back),
      entry => entry.gets_in(case.start, case.taken_back),
    )
  }
}

proof fn a_removal_stops_at_copies(
  copies: List<Entry>,
  left: List<Entry>,
  ids: List<CorrectionId>,
  fewer: List<CorrectionId>,
  before: [Correction],
  listed: [CorrectionId],
) {
  require left == copies.filter(entry => not ids.has(entry.id()))
  require every id in fewer { ids.has(id) }
  require every held in before { fewer.has(held.id) == ids.has(held.id) }
  claim can_replace(
    [Event.copied(left), Event.removed(fewer)],
    [Event.copied(copies), Event.removed(ids)],
    before,
    listed,
  )

  some_copies_are_fewer(copies, entry => not ids.has(entry.id()))
  what_two_events_do(Event.copied(copies), Event.removed(ids))
  what_two_events_do(Event.copied(left), Event.removed(fewer))
  what_one_event_does(Event.copied(copies))
  what_one_event_does(Event.copied(left))
  what_one_event_does(Event.removed(ids))
  what_one_event_does(Event.removed(fewer))
  prove every case: Case {
    if case.fits(before, :some_in_force) {
      all_but(Event.copied(left).apply_spec(case.start, case.taken_back), fewer)
        == all_but(Event.copied(copies).apply_spec(case.start, case.taken_back), ids)
    }
  } by {
    removed_copies_need_not_come(copies, left, ids, case)
    filter_all(let_in_spec(left, case.start, case.taken_back), held => not fewer.has(held.id))
    filter_same(case.start, held => not fewer.has(held.id), held => not ids.has(held.id))
  }
}
