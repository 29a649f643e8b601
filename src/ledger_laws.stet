// What a ledger means, and why each change keeps it sound.

part of ledger

// Unlike a claim about every List, one about every one of these covers two lists that are joined.
pub spec data AnyIds { ids: List<CorrectionId> }

pub spec fn Ledger.stored_spec(self) -> [Correction] { @settled + corrections_in_spec(@events) }

pub spec fn Ledger.listed_spec(self, taken_back: [CorrectionId]) -> [Correction] {
  made_in_spec(@events).filter(held => @is_listed(held.id) and not taken_back.has(held.id))
}

pub spec fn Ledger.lists(self, ids: [CorrectionId]) -> Bool {
  every id in ids { @is_listed(id) }
}

pub spec fn Ledger.in_force_spec(self, taken_back: [CorrectionId]) -> [Correction] {
  replay_spec(@settled, @events, taken_back)
}

pub spec fn Ledger.stores_id(self, id: CorrectionId) -> Bool {
  any held in @stored_spec() { held.id == id }
}

// Whether it has this correction, and not just for the sake of a copying that came before its
// removal.
pub spec fn Ledger.has_unremoved(self, held: Correction) -> Bool {
  is_unremoved(@settled.has(held), @events, held)
}

pub spec fn Ledger.is_copy_of(self, held: Correction, original: Correction) -> Bool {
  held.is_same_choice(original)
    and (is_copied(@events, held) or (@settled.has(held) and @copy_ids.has(held.id)))
}

pub spec fn Ledger.are_copies_of(self, ids: [CorrectionId], original: Correction) -> Bool {
  every id: CorrectionId {
    ids.has(id) == any held in @stored_spec() { held.id == id and @is_copy_of(held, original) }
  }
}

pub spec fn Ledger.has_copies(self) -> Bool {
  @copy_ids.size > 0 or any held: Correction { is_copied(@events, held) }
}

pub spec fn Ledger.is_sound(self) -> Bool {
  have_distinct_ids(@stored_spec())
    and stand_together(@settled)
    and each_fits(@events)
    and @listed_ids.all_distinct(id => id)
    and every id in @listed_ids {
      any held in made_in_spec(@events) { held.id == id }
    }
}

pub spec fn Ledger.can_add(self, events: [Event]) -> Bool {
  have_distinct_ids(@stored_spec() + corrections_in_spec(events)) and each_fits(events)
}

// Whether it has nothing that the other didn't, and each listed correction is as it was judged.
pub spec fn Ledger.is_thinned_from(self, before: Ledger) -> Bool {
  is_among(@stored_spec(), before.stored_spec())
    and (every held: Correction {
      if @has_unremoved(held) { before.has_unremoved(held) }
    })
    and (every held: Correction {
      if is_copied(@events, held) { is_copied(before.events, held) }
    })
    and (if @copy_ids.size > 0 { before.has_copies() })
    and every event: Event {
      if event is :made(entry) and @is_listed(entry.id()) {
        @events.has(event) == before.events.has(event)
      }
    }
}

// Whether it's that ledger, but for corrections that have become final.
pub spec fn Ledger.stands_for(self, before: Ledger) -> Bool {
  @is_thinned_from(before) and before.lists(@listed_ids) and every gone: AnyIds {
    if @lists(gone.ids) { @in_force_spec(gone.ids) == before.in_force_spec(gone.ids) }
  }
}

// Whether it's that ledger with these corrections off the list.
pub spec fn Ledger.unlists(self, before: Ledger, ids: [CorrectionId]) -> Bool {
  @is_sound()
    and @is_thinned_from(before)
    and @listed_spec([]) == all_but(before.listed_spec([]), ids)
    and every id: CorrectionId { @is_listed(id) == (before.is_listed(id) and not ids.has(id)) }
}

// Whether it's that ledger as if these corrections had never been made.
pub spec fn Ledger.has_taken_back(self, before: Ledger, ids: [CorrectionId]) -> Bool {
  @unlists(before, ids) and (every id in ids { not @stores_id(id) }) and every gone: AnyIds {
    if @lists(gone.ids) {
      @in_force_spec(gone.ids) == before.in_force_spec(gone.ids + ids)
    }
  }
}

// Whether it stands for that ledger followed by these events.
pub spec fn Ledger.adds(self, before: Ledger, events: [Event]) -> Bool {
  opaque

  @is_sound()
    and is_among(@stored_spec(), before.stored_spec() + corrections_in_spec(events))
    and @listed_spec([]) == before.listed_spec([]) + made_in_spec(events)
    and (every id: CorrectionId {
      @is_listed(id) == (before.is_listed(id) or made_in_spec(events).any(held => held.id == id))
    })
    and (every held: Correction {
      if @has_unremoved(held) { is_unremoved(before.has_unremoved(held), events, held) }
    })
    and (every held: Correction {
      if is_copied(@events, held) { is_copied(before.events, held) or is_copied(events, held) }
    })
    and (if @copy_ids.size > 0 { before.copy_ids.size > 0 })
    and (every event in @events {
      event is not :made(_) or before.events.has(event) or events.has(event)
    })
    and (every event in events { event is not :made(_) or @events.has(event) })
    and (every event in before.events {
      if event is :made(entry) and before.is_listed(entry.id()) { @events.has(event) }
    })
    and every gone: AnyIds {
      if are_listed(gone.ids, before.events, before.listed_ids) {
        @in_force_spec(gone.ids) == replay_spec(before.in_force_spec(gone.ids), events, gone.ids)
      }
    }
}

// Whether it's that ledger with the copies of this correction out of force for good.
pub spec fn Ledger.has_dropped_copies(self, before: Ledger, original: Correction) -> Bool {
  any ids: List<CorrectionId> {
    before.are_copies_of(ids, original) and @adds(before, [Event.removed(ids)])
  }
}

// What follows from its having no id twice.
pub proof fn an_id_stands_for_one(ledger: Ledger) {
  require ledger.is_sound()
  claim are_told_apart(ledger.stored_spec())
  claim every held in made_in_spec(ledger.events) {
    ledger.stored_spec().has(held)
      and not ledger.settled.has(held)
      and not is_copied(ledger.events, held)
  } by {
    what_is_made_is_no_copy(ledger.events, held)
    count_of_positive(made_in_spec(ledger.events), held)
    count_of_positive(ledger.settled, held)
    prove ledger.stored_spec().count_of(held) <= 1
  }

  claim have_distinct_ids(made_in_spec(ledger.events)) by {
    prove every held: Correction {
      made_in_spec(ledger.events).count_of(held) <= ledger.stored_spec().count_of(held)
    } by {
      what_is_made_is_no_copy(ledger.events, held)
    }

    fewer_have_distinct_ids(made_in_spec(ledger.events), ledger.stored_spec())
  }
}

pub proof fn what_a_ledger_lists(ledger: Ledger, taken_back: [CorrectionId]) {
  require ledger.is_sound()
  claim ledger.listed_spec(taken_back) == all_but(ledger.listed_spec([]), taken_back)
  claim have_distinct_ids(ledger.listed_spec(taken_back))
  claim every held in ledger.listed_spec(taken_back) { ledger.stored_spec().has(held) }
  claim every id: CorrectionId {
    ledger.is_listed(id) == ledger.listed_spec([]).any(held => held.id == id)
  }

  an_id_stands_for_one(ledger)
  filter_keeps_order(
    made_in_spec(ledger.events),
    held => ledger.is_listed(held.id) and not taken_back.has(held.id),
    (a, b) => a.id != b.id,
  )
  filter_twice(
    made_in_spec(ledger.events),
    held => ledger.is_listed(held.id),
    held => not taken_back.has(held.id),
    held => ledger.is_listed(held.id) and not taken_back.has(held.id),
  )
}

proof fn corrections_are_added(before: Ledger, ledger: Ledger, next: Event) {
  spec events = before.events + [next]

  require before.is_sound(), before.can_add([next]), next is not :removed(_)
  require ledger.settled == before.settled, ledger.copy_ids == before.copy_ids
  require ledger.listed_ids == before.listed_ids + made_in_spec([next]).map(held => held.id)
  require is_thinned(ledger.events, events, before.settled), lacks_made(ledger.events, events, [])
  require every gone: AnyIds {
    ledger.in_force_spec(gone.ids) == next.apply_spec(before.in_force_spec(gone.ids), gone.ids)
  }

  claim ledger.adds(before, [next])

  what_one_event_does(next)
  runs_join(before.events, [next])
  an_id_stands_for_one(before)
  prove every held in next.corrections_spec() { not before.stores_id(held.id) }
  prove made_in_spec(ledger.events) == made_in_spec(before.events) + made_in_spec([next])
  prove is_among(ledger.stored_spec(), before.stored_spec() + corrections_in_spec([next]))
  fewer_have_distinct_ids(ledger.stored_spec(), before.stored_spec() + corrections_in_spec([next]))
  prove ledger.is_sound()
  filter_same(
    made_in_spec(before.events),
    held => before.is_listed(held.id),
    held => ledger.is_listed(held.id),
  )
  prove ledger.listed_spec([]) == before.listed_spec([]) + made_in_spec([next])
  what_is_brought(before.events)
}

proof fn a_removal_is_added(
  before: Ledger,
  ledger: Ledger,
  ids: List<CorrectionId>,
  left: List<CorrectionId>,
) {
  spec (new, plain) = ([Event.removed(left)] + ledger.events, before.events + [Event.removed(ids)])

  require before.is_sound(), can_replace(new, plain, before.settled, before.listed_ids)
  require ledger.settled == all_but(before.settled, left), ledger.listed_ids == before.listed_ids
  require ledger.copy_ids.size <= before.copy_ids.size

  claim ledger.adds(before, [Event.removed(ids)])

  what_one_event_does(Event.removed(ids))
  what_one_event_does(Event.removed(left))
  runs_join([Event.removed(left)], ledger.events)
  runs_join(before.events, [Event.removed(ids)])
  prove is_thinned(new, plain, before.settled)
  prove is_among(ledger.stored_spec(), before.stored_spec())
  fewer_have_distinct_ids(ledger.stored_spec(), before.stored_spec())
  prove listed_in(new, before.listed_ids) == listed_in(plain, before.listed_ids)
  prove ledger.listed_spec([]) == before.listed_spec([])
  what_a_ledger_lists(before, [])
  prove ledger.is_sound()
  prove every held: Correction {
    if ledger.has_unremoved(held) { before.has_unremoved(held) and not ids.has(held.id) }
  } by {
    unremoved_joins(before.settled.has(held), [Event.removed(left)], ledger.events, held)
  }

  prove every gone: AnyIds {
    if are_listed(gone.ids, before.events, before.listed_ids) {
      ledger.in_force_spec(gone.ids) == all_but(before.in_force_spec(gone.ids), ids)
    }
  } by {
    case = Case { start: before.settled, taken_back: gone.ids }
    prove replay_spec(case.start, new, case.taken_back)
      == replay_spec(case.start, plain, case.taken_back)
    replays_join(case.start, [Event.removed(left)], ledger.events, case.taken_back)
  }
}

proof fn the_next_can_be_added(before: Ledger, ledger: Ledger, events: [Event], at: Int) {
  require 0 <= at < events.size, before.can_add(events), ledger.adds(before, events[..at])
  claim ledger.is_sound() and ledger.can_add([events[at]])
  claim if before.keeps_its_list_through(events) { ledger.keeps_its_list_through([events[at]]) }

  runs_join(events[..at] + [events[at]], events[at + 1..])
  fewer_have_distinct_ids(
    ledger.stored_spec() + corrections_in_spec([events[at]]),
    before.stored_spec() + corrections_in_spec(events),
  )
}

pub proof fn adding_goes_on(
  first: Ledger,
  before: Ledger,
  ledger: Ledger,
  events: [Event],
  more: [Event],
) {
  require before.adds(first, events), ledger.adds(before, more)
  claim ledger.adds(first, events + more)

  runs_join(events, more)
  what_is_brought(events)
  prove every held: Correction {
    if ledger.has_unremoved(held) { is_unremoved(first.has_unremoved(held), events + more, held) }
  } by {
    unremoved_joins(first.has_unremoved(held), events, more, held)
    what_is_unremoved(more, held)
  }

  prove every gone: AnyIds {
    if are_listed(gone.ids, first.events, first.listed_ids) {
      ledger.in_force_spec(gone.ids)
        == replay_spec(first.in_force_spec(gone.ids), events + more, gone.ids)
    }
  } by {
    prove are_listed(gone.ids, before.events, before.listed_ids)
    replays_join(first.in_force_spec(gone.ids), events, more, gone.ids)
  }
}

proof fn taking_back_unlists(before: Ledger, ledger: Ledger, ids: [CorrectionId]) {
  require before.is_sound(), before.lists(ids)
  require ledger.settled == before.settled, ledger.copy_ids == before.copy_ids
  require ledger.listed_ids == before.listed_ids.filter(id => not ids.has(id))
  require is_thinned(ledger.events, before.events, before.settled),
    lacks_made(ledger.events, before.events, ids)
  claim ledger.unlists(before, ids)
  claim every held in ledger.stored_spec() { not ids.has(held.id) } by {
    prove before.stored_spec().has(held)
    prove if ids.has(held.id) { made_in_spec(before.events).has(held) }
  }

  fewer_have_distinct_ids(ledger.stored_spec(), before.stored_spec())
  an_id_stands_for_one(before)
  what_is_brought(ledger.events)
  filter_keeps_order(before.listed_ids, id => not ids.has(id), (a, b) => a != b)
  filter_twice(
    made_in_spec(before.events),
    held => not ids.has(held.id),
    held => ledger.is_listed(held.id),
    held => ledger.is_listed(held.id),
  )
  filter_twice(
    made_in_spec(before.events),
    held => before.is_listed(held.id),
    held => not ids.has(held.id),
    held => ledger.is_listed(held.id),
  )
}

proof fn settling_changes_nothing(before: Ledger, ledger: Ledger, past: [Event]) {
  require before.is_sound(), before.events == past + ledger.events
  require every event in past { not event.involves(before.listed_ids) }
  require ledger.settled == replay_spec(before.settled, past, []),
    ledger.listed_ids == before.listed_ids
  require if ledger.copy_ids.size > 0 { before.has_copies() }
  claim ledger.is_sound()
  claim ledger.is_thinned_from(before)
  claim ledger.listed_spec([]) == before.listed_spec([])
  claim every gone: AnyIds {
    if ledger.lists(gone.ids) {
      ledger.in_force_spec(gone.ids) == before.in_force_spec(gone.ids)
    }
  } by {
    replays_join(before.settled, past, ledger.events, gone.ids)
    prove if ledger.lists(gone.ids) {
      replay_spec(before.settled, past, gone.ids) == ledger.settled
    } by {
      only_the_involved_matter(before.settled, past, gone.ids, [])
    }
  }

  runs_join(past, ledger.events)
  what_is_brought(past)
  what_is_in_force_fits(before.settled, past, [])
  what_is_in_force_is_unremoved(before.settled, past, [])
  fewer_have_distinct_ids(ledger.stored_spec(), before.stored_spec())
  prove every held in made_in_spec(past) { not before.is_listed(held.id) }
  filter_none(made_in_spec(past), held => before.is_listed(held.id))
  filter_join(made_in_spec(past), made_in_spec(ledger.events), held => before.is_listed(held.id))
  prove every held: Correction {
    if ledger.has_unremoved(held) { before.has_unremoved(held) }
  } by {
    unremoved_joins(before.settled.has(held), past, ledger.events, held)
    what_is_unremoved(ledger.events, held)
  }
}
