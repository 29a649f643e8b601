// Why a flurry's end changes nothing.

part of history

// Whether this ledger is the history with its flurry entered.
pub spec fn History.ends_as(self, ledger: Ledger) -> Bool {
  @passes_to(ledger)
    and (every id in @taken_back() { not ledger.stores_id(id) })
    and ledger.listed_spec([]) == @listed_spec()
    and ledger.in_force_spec([]) == @corrections
    and every gone: AnyIds {
      if ledger.lists(gone.ids) { ledger.in_force_spec(gone.ids) == @in_force_spec(gone.ids) }
    }
}

// Whether the ledger is sound and has nothing new, and what it lists is as it was judged.
spec fn History.passes_to(self, ledger: Ledger) -> Bool {
  ledger.is_sound()
    and (every held in ledger.stored_spec() { @stored_spec().has(held) })
    and (every held: Correction {
      if ledger.has_unremoved(held) { @is_live(held) }
    })
    and (if ledger.has_copies() { @ledger.has_copies() or @since().size > 0 })
    and every event: Event {
      if event is :made(entry) and ledger.is_listed(entry.id()) {
        ledger.events.has(event) == (@ledger.events.has(event) or @flurry?.entry == entry)
      }
    }
}

proof fn a_flurry_can_be_entered(history: History, flurry: Flurry, dropped: Ledger) {
  require history.is_coherent(), history.flurry == flurry
  require dropped.has_dropped_copies(history.ledger, flurry.correction())
  claim dropped.is_sound() and dropped.can_add(flurry.events_spec())

  prove dropped.is_sound() and is_among(dropped.stored_spec(), history.ledger.stored_spec())

  fewer_have_distinct_ids(
    dropped.stored_spec() + corrections_in_spec(flurry.events_spec()),
    history.stored_spec(),
  )
}

proof fn a_flurry_makes_one_correction(
  history: History,
  flurry: Flurry,
  copies: List<CorrectionId>,
) {
  spec events = [Event.removed(copies)] + flurry.events_spec()

  require history.is_coherent(), history.flurry == flurry

  claim corrections_in_spec(events) == corrections_in_spec(flurry.events_spec())
    and made_in_spec(events) == [flurry.correction()]

  runs_join([Event.removed(copies)], flurry.events_spec())
  runs_join([Event.made(flurry.entry)], flurry.since)
  what_is_brought(flurry.since)
  prove if made_in_spec(flurry.since).size > 0 {
    made_in_spec(flurry.since).has(made_in_spec(flurry.since)[0])
  }
}

// Dropping its copies first makes no difference, unless the flurry is taken back.
proof fn a_flurry_retires_its_copies(
  history: History,
  flurry: Flurry,
  copies: List<CorrectionId>,
  taken_back: [CorrectionId],
) {
  spec (ledger, latest) = (history.ledger, flurry.correction())
  spec start = ledger.in_force_spec(taken_back)

  require ledger.is_sound(), history.flurry == flurry
  require ledger.are_copies_of(copies, latest)

  claim replay_spec(start, [Event.removed(copies)] + flurry.events_spec(), taken_back)
    == replay_spec(history.start(flurry, taken_back), flurry.events_spec(), taken_back)

  what_is_in_force_is_unremoved(ledger.settled, ledger.events, taken_back)
  prove every held in start { copies.has(held.id) == ledger.is_copy_of(held, latest) }
  replays_join(start, [Event.removed(copies)], flurry.events_spec(), taken_back)
  if not taken_back.has(latest.id) {
    filter_twice(
      start,
      held => not copies.has(held.id),
      held => flurry.entry.spares(held),
      held => flurry.entry.spares(held),
    )
    replays_join(start, [Event.made(flurry.entry)], flurry.since, taken_back)
    replays_join(all_but(start, copies), [Event.made(flurry.entry)], flurry.since, taken_back)
  }
}

// Whether the ledger has the flurry's events, but hasn't yet dropped what that has taken back.
spec fn History.is_entered_in(self, flurry: Flurry, ledger: Ledger) -> Bool {
  @passes_to(ledger)
    and ledger.lists(flurry.taken_back)
    and not flurry.taken_back.has(flurry.id())
    and ledger.listed_spec([]) == @ledger.listed_spec([]) + [flurry.correction()]
    and every gone: AnyIds {
      if ledger.lists(gone.ids) {
        ledger.in_force_spec(gone.ids + flurry.taken_back) == @in_force_spec(gone.ids)
      }
    }
}

proof fn what_entering_does(history: History, flurry: Flurry, dropped: Ledger, entered: Ledger) {
  spec (ledger, latest) = (history.ledger, flurry.correction())

  require history.is_coherent(), history.flurry == flurry
  require dropped.has_dropped_copies(ledger, latest), entered.adds(dropped, flurry.events_spec())

  claim history.is_entered_in(flurry, entered)

  prove every copies: List<CorrectionId> {
    if ledger.are_copies_of(copies, latest) and dropped.adds(ledger, [Event.removed(copies)]) {
      history.is_entered_in(flurry, entered)
    }
  } by {
    adding_goes_on(ledger, dropped, entered, [Event.removed(copies)], flurry.events_spec())
    what_its_events_add(history, flurry, copies, entered)
  }
}

proof fn what_its_events_add(
  history: History,
  flurry: Flurry,
  copies: List<CorrectionId>,
  entered: Ledger,
) {
  spec (ledger, latest) = (history.ledger, flurry.correction())
  spec events = [Event.removed(copies)] + flurry.events_spec()

  require history.is_coherent(), history.flurry == flurry, entered.adds(ledger, events)
  require ledger.are_copies_of(copies, latest)

  claim history.is_entered_in(flurry, entered)

  a_flurry_makes_one_correction(history, flurry, copies)
  a_flurry_has_its_own_ids(history, flurry)
  what_is_brought(ledger.events)
  prove every id: CorrectionId {
    entered.is_listed(id) == (ledger.is_listed(id) or id == latest.id)
  }

  prove every held in entered.stored_spec() { history.stored_spec().has(held) } by {
    fewer_have_distinct_ids(entered.stored_spec(), history.stored_spec())
  }

  prove every held: Correction {
    if entered.has_unremoved(held) { history.is_live(held) }
  } by {
    unremoved_joins(
      is_unremoved(ledger.has_unremoved(held), [Event.removed(copies)], held),
      [Event.made(flurry.entry)],
      flurry.since,
      held,
    )
    what_is_unremoved(flurry.since, held)
  }

  prove every event: Event {
    if event is :made(entry) { events.has(event) == (entry == flurry.entry) }
  }

  prove if entered.has_copies() { ledger.has_copies() or flurry.since.size > 0 }
  prove history.passes_to(entered)
  prove every gone: AnyIds {
    if entered.lists(gone.ids) {
      entered.in_force_spec(gone.ids + flurry.taken_back) == history.in_force_spec(gone.ids)
    }
  } by {
    taken_back = AnyIds { ids: gone.ids + flurry.taken_back }.ids
    prove are_listed(taken_back, ledger.events, ledger.listed_ids)
    a_flurry_retires_its_copies(history, flurry, copies, taken_back)
  }
}

// Whether the ledger is the history with its flurry entered, but may still list one too many.
spec fn History.fills(self, flurry: Flurry, ledger: Ledger) -> Bool {
  @passes_to(ledger)
    and (every id in flurry.taken_back { not ledger.stores_id(id) })
    and ledger.listed_spec([]) == @earlier_listed_spec() + [flurry.correction()]
    and every gone: AnyIds {
      if ledger.lists(gone.ids) { ledger.in_force_spec(gone.ids) == @in_force_spec(gone.ids) }
    }
}

proof fn thinning_passes_on(history: History, before: Ledger, ledger: Ledger) {
  require history.passes_to(before),
    ledger.is_sound(),
    ledger.is_thinned_from(before),
    before.lists(ledger.listed_ids)
  claim history.passes_to(ledger)
    and every held in ledger.stored_spec() { before.stored_spec().has(held) }

  fewer_have_distinct_ids(ledger.stored_spec(), before.stored_spec())
}

proof fn what_ending_does(history: History, flurry: Flurry, entered: Ledger, ledger: Ledger) {
  require history.is_coherent(), history.flurry == flurry, history.is_entered_in(flurry, entered)
  require ledger.has_taken_back(entered, flurry.taken_back)
  claim history.fills(flurry, ledger)

  thinning_passes_on(history, entered, ledger)
  what_a_ledger_lists(history.ledger, flurry.taken_back)
  filter_join(
    history.ledger.listed_spec([]),
    [flurry.correction()],
    held => not flurry.taken_back.has(held.id),
  )
}

proof fn a_full_list_ends_as_it_stands(
  history: History,
  flurry: Flurry,
  full: Ledger,
  ledger: Ledger,
) {
  require history.holds_together(), history.flurry == flurry, history.fills(flurry, full)
  require if flurry.overfills {
    ledger.is_sound()
      and ledger.stands_for(full)
      and ledger.listed_spec([]) == full.listed_spec([])[1..]
  } else {
    identical(ledger, full)
  }

  claim history.ends_as(ledger)

  if flurry.overfills { thinning_passes_on(history, full, ledger) }
  nothing = AnyIds { ids: [] }
  prove ledger.in_force_spec(nothing.ids) == history.in_force_spec(nothing.ids)
}

proof fn what_an_ending_keeps(before: History, ended: History) {
  require before.holds_together(),
    before.ends_as(ended.ledger),
    ended.flurry is none,
    ended.corrections == before.corrections
  claim ended.holds_together() and ended.keeps_only_from(before)

  what_a_history_lists(before)
}

// Whether it gives and lists what that history did, and its flurry has no more say about these.
spec fn History.is_ready_for(self, before: History, ids: [CorrectionId]) -> Bool {
  @holds_together()
    and @keeps_only_from(before)
    and @corrections == before.corrections
    and @listed_spec() == before.listed_spec()
    and not @has_flurry_among(ids)
    and (every held in @earlier_listed_spec() { not (@overfills() and ids.has(held.id)) })
    and (every held in before.listed_spec() {
      if ids.has(held.id) {
        @ledger.is_listed(held.id) and not @taken_back().has(held.id)
      }
    })
    and if before.has_flurry_among(ids) {
      @flurry is none and before.ends_as(@ledger)
    } else {
      @goes_on_from(before)
        and @taken_back() == before.taken_back()
        and @since() == before.since()
        and @ledger.stands_for(before.ledger)
        and every held in @ledger.listed_spec([]) { before.ledger.listed_spec([]).has(held) }
    }
}

proof fn what_committing_does(before: History, history: History, ids: [CorrectionId]) {
  require before.holds_together(), history.corrections == before.corrections
  require if before.has_flurry_among(ids) {
    history.holds_together()
      and history.keeps_only_from(before)
      and history.flurry is none
      and before.ends_as(history.ledger)
  } else if before.overfills() and any id in ids { before.ledger.is_listed(id) } {
    history.flurry?.entry == before.flurry?.entry
      and history.taken_back() == before.taken_back()
      and history.since() == before.since()
      and not history.overfills()
      and history.ledger.is_sound()
      and history.ledger.stands_for(before.ledger)
      and before.ledger.listed_spec([]).size > 0
      and history.ledger.listed_spec([]) == before.ledger.listed_spec([])[1..]
  } else {
    identical(history, before)
  }

  claim history.is_ready_for(before, ids)

  what_a_history_lists(before)
  if before.overfills() and not before.has_flurry_among(ids) and not history.overfills() {
    finality_changes_no_view(before, history, [])
    prove history.listed_spec() == before.listed_spec()
  }

  prove history.holds_together()
  what_a_history_lists(history)
}
