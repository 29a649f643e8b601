// Why a ledger that has nothing in force has nothing at all, unless it comes from an edited save.

part of ledger

// What every call keeps true, though a load doesn't check it.
pub spec fn Ledger.is_tidy(self) -> Bool { @shields_the_listed() and @marks_only_the_settled() }

// Whether only other listed corrections can keep a listed one out of force.
spec fn Ledger.shields_the_listed(self) -> Bool {
  opaque

  every held in @listed_spec([]) { @in_force_spec(@others_than(held)).has(held) }
}

spec fn Ledger.others_than(self, held: Correction) -> [CorrectionId] {
  @listed_ids.filter(id => id != held.id)
}

spec fn Ledger.marks_only_the_settled(self) -> Bool {
  every id in @copy_ids { @settled.any(held => held.id == id) }
}

// Whether it keeps events only while something is listed.
pub spec fn Ledger.is_settled(self) -> Bool { @listed_ids.size > 0 or @events.size == 0 }

// Whether these events remove nothing that it lists, or that they make.
pub spec fn Ledger.keeps_its_list_through(self, events: [Event]) -> Bool {
  every event in events {
    if event is :removed(ids) {
      every id in ids {
        not @is_listed(id) and not made_in_spec(events).any(held => held.id == id)
      }
    }
  }
}

// Whether none of these contradicts an older one that would stay listed.
pub spec fn Ledger.can_make_final(self, ids: [CorrectionId]) -> Bool {
  opaque

  every older in @listed_spec([]) {
    every newer in @listed_spec([]) {
      if precedes(@listed_spec([]), older, newer) and ids.has(newer.id) and not ids.has(older.id) {
        not @was_judged_to_contradict(newer.id, older)
      }
    }
  }
}

// A correction stays in force when fewer are taken back, if those that return spare it.
proof fn what_is_spared_stays(
  start: [Correction],
  events: [Event],
  more: [CorrectionId],
  fewer: [CorrectionId],
  held: Correction,
) {
  require not start.has(held), not is_copied(events, held), not fewer.has(held.id)
  require every event in events {
    if event is :made(entry)
        and more.has(entry.id())
        and not fewer.has(entry.id())
        and precedes(made_in_spec(events), held, entry.correction) {
      entry.spares(held)
    }
  }

  claim if replay_spec(start, events, more).has(held) {
    replay_spec(start, events, fewer).has(held) and made_in_spec(events).has(held)
  }

  if events.size > 0 {
    what_is_spared_stays(start, events[..events.size - 1], more, fewer, held)
  }
}

// A listed correction is in force once those that come later and contradict it are taken back.
proof fn a_listed_one_is_in_force(ledger: Ledger, held: Correction, taken_back: [CorrectionId]) {
  spec listed = ledger.listed_spec([])

  require ledger.is_sound(), ledger.shields_the_listed(), listed.has(held)
  require not taken_back.has(held.id)
  require every newer in listed {
    if newer.id != held.id and not taken_back.has(newer.id) and precedes(listed, held, newer) {
      not ledger.was_judged_to_contradict(newer.id, held)
    }
  }

  claim ledger.in_force_spec(taken_back).has(held)

  an_id_stands_for_one(ledger)
  what_is_brought(ledger.events)
  prove every newer in made_in_spec(ledger.events) {
    if ledger.is_listed(newer.id) and precedes(made_in_spec(ledger.events), held, newer) {
      listed.has(newer) and precedes(listed, held, newer)
    }
  } by {
    a_filter_keeps_what_precedes(
      made_in_spec(ledger.events),
      own => ledger.is_listed(own.id),
      held,
      newer,
    )
  }

  prove ledger.in_force_spec(ledger.others_than(held)).has(held)
  what_is_spared_stays(ledger.settled, ledger.events, ledger.others_than(held), taken_back, held)
}

proof fn adding_shields_the_listed(before: Ledger, ledger: Ledger, next: Event) {
  require before.is_sound(), before.can_add([next]), ledger.adds(before, [next])
  claim if before.shields_the_listed() and before.keeps_its_list_through([next]) {
    ledger.shields_the_listed()
  }

  if not (before.shields_the_listed() and before.keeps_its_list_through([next])) { return }
  what_one_event_does(next)
  what_is_brought(before.events)
  what_a_ledger_lists(before, [])
  prove every held in next.corrections_spec() { not before.stores_id(held.id) }
  prove ledger.listed_spec([]) == before.listed_spec([]) + made_in_spec([next])
  prove every id: CorrectionId {
    ledger.is_listed(id) == (before.is_listed(id) or next is :made(entry) and entry.id() == id)
  }

  prove every held in ledger.listed_spec([]) {
    ledger.in_force_spec(ledger.others_than(held)).has(held)
  } by {
    others = AnyIds { ids: ledger.others_than(held) }.ids
    prove are_listed(others, before.events, before.listed_ids)
    prove ledger.in_force_spec(others) == replay_spec(before.in_force_spec(others), [next], others)
    prove ledger.in_force_spec(others) == next.apply_spec(before.in_force_spec(others), others)
    if before.listed_spec([]).has(held) { a_listed_one_is_in_force(before, held, others) }
  }
}

proof fn taking_back_shields_the_listed(before: Ledger, ledger: Ledger, ids: [CorrectionId]) {
  require before.is_sound(), ledger.has_taken_back(before, ids)
  claim if before.shields_the_listed() { ledger.shields_the_listed() }

  if not before.shields_the_listed() { return }
  prove every held in ledger.listed_spec([]) {
    ledger.in_force_spec(ledger.others_than(held)).has(held)
  } by {
    others = AnyIds { ids: ledger.others_than(held) }.ids
    prove ledger.in_force_spec(others) == before.in_force_spec(others + ids)
    a_listed_one_is_in_force(before, held, others + ids)
  }
}

proof fn finality_shields_the_listed(before: Ledger, ledger: Ledger, ids: [CorrectionId]) {
  require before.is_sound(), ledger.unlists(before, ids), ledger.stands_for(before)
  claim if before.shields_the_listed() and before.can_make_final(ids) {
    ledger.shields_the_listed()
  }

  if not (before.shields_the_listed() and before.can_make_final(ids)) { return }
  prove every held in ledger.listed_spec([]) {
    ledger.in_force_spec(ledger.others_than(held)).has(held)
  } by {
    others = AnyIds { ids: ledger.others_than(held) }.ids
    prove ledger.in_force_spec(others) == before.in_force_spec(others)
    a_listed_one_is_in_force(before, held, others)
  }
}

proof fn standing_for_shields_the_listed(before: Ledger, ledger: Ledger) {
  require ledger.stands_for(before), ledger.listed_ids == before.listed_ids
  require ledger.listed_spec([]) == before.listed_spec([])
  claim if before.shields_the_listed() { ledger.shields_the_listed() }
}

proof fn the_oldest_can_be_made_final(ledger: Ledger, oldest: [CorrectionId]) {
  spec listed = ledger.listed_spec([])

  require ledger.is_sound(), listed.size > 0, oldest == [listed[0].id]

  claim ledger.can_make_final(oldest)

  what_a_ledger_lists(ledger, [])
  prove every older in listed {
    every newer in listed {
      not (precedes(listed, older, newer) and oldest.has(newer.id))
    }
  } by {
    where_one_precedes(listed, older, newer)
  }
}

// The newest that's listed is in force. If none is listed, only those in force are stored.
pub proof fn a_tidy_ledger_keeps_nothing_in_vain(ledger: Ledger) {
  spec listed = ledger.listed_spec([])

  require ledger.is_sound(),
    ledger.is_tidy(),
    ledger.is_settled(),
    ledger.in_force_spec([]).is_empty()

  claim ledger == Ledger([])

  what_a_ledger_lists(ledger, [])
  if listed.last() is some(newest) {
    prove every newer in listed { not precedes(listed, newest, newer) } by {
      where_one_precedes(listed, newest, newer)
    }

    a_listed_one_is_in_force(ledger, newest, [])
  }

  prove if ledger.listed_ids.size > 0 { ledger.is_listed(ledger.listed_ids[0]) }
}

// Whether the events just make corrections, and none that's final contradicts a listed one.
pub spec fn finals_spare_the_listed(events: [Event], listed: [CorrectionId]) -> Bool {
  every j, event in events {
    event is :made(newer) and every i in 0..j {
      if events[i] is :made(older) and listed.has(older.id()) and not listed.has(newer.id()) {
        newer.spares(older.correction)
      }
    }
  }
}

proof fn a_listed_one_outlasts_the_finals(
  start: [Correction],
  events: [Event],
  listed: [CorrectionId],
  taken_back: [CorrectionId],
  held: Correction,
) {
  require finals_spare_the_listed(events, listed), listed.has(held.id), not taken_back.has(held.id)
  require every id in listed { id == held.id or taken_back.has(id) }
  require every event in events {
    if event is :made(entry) and entry.id() == held.id { entry.correction == held }
  }

  claim if made_in_spec(events).has(held) { replay_spec(start, events, taken_back).has(held) }

  if events.size > 0 {
    what_is_brought(events[..events.size - 1])
    a_listed_one_outlasts_the_finals(start, events[..events.size - 1], listed, taken_back, held)
  }
}

// That's all that a ledger from an old save has.
pub proof fn a_plain_ledger_is_tidy(ledger: Ledger) {
  require ledger == Ledger(ledger.settled, ledger.events, ledger.listed_ids)
  require ledger.is_sound(), finals_spare_the_listed(ledger.events, ledger.listed_ids)
  claim ledger.is_tidy()

  an_id_stands_for_one(ledger)
  what_is_brought(ledger.events)
  prove every held in ledger.listed_spec([]) {
    ledger.in_force_spec(ledger.others_than(held)).has(held)
  } by {
    a_listed_one_outlasts_the_finals(
      ledger.settled,
      ledger.events,
      ledger.listed_ids,
      ledger.others_than(held),
      held,
    )
  }
}
