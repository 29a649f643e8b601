// Why a flurry's end changes nothing.

part of history

// Whether this ledger is the history with its flurry entered.
pub spec fn History.ends_as(self, ledger: Ledger) -> Bool {
  @passes_to(ledger)
    and (every id in @taken_back() { not ledger.stores_id(id) })
    and ledger.listing([]) == @on_list()
    and ledger.without([]) == @corrections
    and every gone: AnyIds {
      if ledger.lists(gone.ids) { ledger.without(gone.ids) == @without(gone.ids) }
    }
}

// Whether the ledger is sound and has nothing new, and what it lists is as it was judged.
spec fn History.passes_to(self, ledger: Ledger) -> Bool {
  ledger.is_sound()
    and (every held in ledger.all() { @all().has(held) })
    and (every held: Correction {
      if ledger.has_unremoved(held) { @is_live(held) }
    })
    and (if ledger.has_copies() { @ledger.has_copies() or @since().size > 0 })
    and every event: Event {
      if event is :made(entry) and ledger.is_listed(entry.correction.id) {
        ledger.events.has(event) == (@ledger.events.has(event) or @flurry?.entry == entry)
      }
    }
}

proof fn no_flurry_ends_as_it_is(history: History) {
  require history.holds_together(), history.flurry is none
  claim history.ends_as(history.ledger)
}

proof fn a_flurry_can_be_entered(history: History, flurry: Flurry, copies: List<CorrectionId>) {
  spec events = [Event.removed(copies)] + flurry.run()

  require history.is_coherent(), history.flurry == flurry

  claim history.ledger.can_add(events)
  claim brought(events) == brought(flurry.run()) and made(events) == [flurry.entry.correction]

  runs_join([Event.removed(copies)], flurry.run())
  runs_join([Event.made(flurry.entry)], flurry.since)
  what_is_brought(flurry.since)
  prove if made(flurry.since).size > 0 { made(flurry.since).has(made(flurry.since)[0]) }
}

// Retiring its copies first makes no difference, unless the flurry is taken back.
proof fn a_flurry_retires_its_copies(
  history: History,
  flurry: Flurry,
  copies: List<CorrectionId>,
  taken_back: [CorrectionId],
) {
  spec (ledger, latest) = (history.ledger, flurry.entry.correction)
  spec start = ledger.without(taken_back)

  require ledger.is_sound(), history.flurry == flurry
  require every id: CorrectionId {
    copies.has(id) == any held in ledger.all() { held.id == id and ledger.is_copy_of(held, latest) }
  }

  claim after(start, [Event.removed(copies)] + flurry.run(), taken_back)
    == after(history.start(flurry, taken_back), flurry.run(), taken_back)

  what_is_in_force_is_unremoved(ledger.settled, ledger.events, taken_back)
  prove every held in start { copies.has(held.id) == ledger.is_copy_of(held, latest) }
  replays_join(start, [Event.removed(copies)], flurry.run(), taken_back)
  if not taken_back.has(latest.id) {
    filter_twice(
      start,
      held => not copies.has(held.id),
      held => flurry.entry.spares(held),
      held => flurry.entry.spares(held),
    )
    replays_join(start, [Event.made(flurry.entry)], flurry.since, taken_back)
    replays_join(all_but(start, copies), [Event.made(flurry.entry)], flurry.since, taken_back)
  }
}

// Whether the ledger has the flurry's events, but hasn't yet dropped what that has taken back.
spec fn History.is_entered_in(self, flurry: Flurry, ledger: Ledger) -> Bool {
  @passes_to(ledger)
    and ledger.lists(flurry.taken_back)
    and not flurry.taken_back.has(flurry.entry.correction.id)
    and ledger.listing([]) == @ledger.listing([]) + [flurry.entry.correction]
    and every gone: AnyIds {
      if ledger.lists(gone.ids) {
        ledger.without(gone.ids + flurry.taken_back) == @without(gone.ids)
      }
    }
}

proof fn what_entering_does(
  history: History,
  flurry: Flurry,
  copies: List<CorrectionId>,
  entered: Ledger,
) {
  spec (ledger, latest) = (history.ledger, flurry.entry.correction)
  spec events = [Event.removed(copies)] + flurry.run()

  require history.is_coherent(), history.flurry == flurry, entered.adds(ledger, events)
  require every id: CorrectionId {
    copies.has(id) == any held in ledger.all() { held.id == id and ledger.is_copy_of(held, latest) }
  }

  claim history.is_entered_in(flurry, entered)

  a_flurry_can_be_entered(history, flurry, copies)
  a_flurry_has_its_own_ids(history, flurry)
  what_is_brought(ledger.events)
  prove every id: CorrectionId {
    entered.is_listed(id) == (ledger.is_listed(id) or id == latest.id)
  }

  prove every held in entered.all() { history.all().has(held) } by {
    fewer_have_distinct_ids(entered.all(), history.all())
  }

  prove every held: Correction {
    if entered.has_unremoved(held) { history.is_live(held) }
  } by {
    unremoved_joins(
      is_unremoved(ledger.has_unremoved(held), [Event.removed(copies)], held),
      [Event.made(flurry.entry)],
      flurry.since,
      held,
    )
    what_is_unremoved(flurry.since, held)
  }

  prove every event: Event {
    if event is :made(entry) { events.has(event) == (entry == flurry.entry) }
  }

  prove if entered.has_copies() { ledger.has_copies() or flurry.since.size > 0 }
  prove history.passes_to(entered)
  prove every gone: AnyIds {
    if entered.lists(gone.ids) {
      entered.without(gone.ids + flurry.taken_back) == history.without(gone.ids)
    }
  } by {
    taken_back = AnyIds { ids: gone.ids + flurry.taken_back }.ids
    prove are_listed(taken_back, ledger.events, ledger.listed_ids)
    a_flurry_retires_its_copies(history, flurry, copies, taken_back)
  }
}

// Whether the ledger is the history with its flurry entered, but may still list one too many.
spec fn History.fills(self, flurry: Flurry, ledger: Ledger) -> Bool {
  @passes_to(ledger)
    and (every id in flurry.taken_back { not ledger.stores_id(id) })
    and ledger.listing([]) == @opened() + [flurry.entry.correction]
    and every gone: AnyIds {
      if ledger.lists(gone.ids) { ledger.without(gone.ids) == @without(gone.ids) }
    }
}

proof fn thinning_passes_on(history: History, before: Ledger, ledger: Ledger) {
  require history.passes_to(before),
    ledger.is_sound(),
    ledger.is_thinned_from(before),
    before.lists(ledger.listed_ids)
  claim history.passes_to(ledger) and every held in ledger.all() { before.all().has(held) }

  fewer_have_distinct_ids(ledger.all(), before.all())
}

proof fn what_ending_does(history: History, flurry: Flurry, entered: Ledger, ledger: Ledger) {
  require history.is_coherent(), history.flurry == flurry, history.is_entered_in(flurry, entered)
  require ledger.has_taken_back(entered, flurry.taken_back)
  claim history.fills(flurry, ledger)

  thinning_passes_on(history, entered, ledger)
  what_a_ledger_lists(history.ledger, flurry.taken_back)
  filter_join(
    history.ledger.listing([]),
    [flurry.entry.correction],
    held => not flurry.taken_back.has(held.id),
  )
}

proof fn a_full_list_ends_as_it_stands(
  history: History,
  flurry: Flurry,
  full: Ledger,
  ledger: Ledger,
) {
  require history.holds_together(), history.flurry == flurry, history.fills(flurry, full)
  require if flurry.overfills {
    ledger.is_sound() and ledger.stands_for(full) and ledger.listing([]) == full.listing([])[1..]
  } else {
    identical(ledger, full)
  }

  claim history.ends_as(ledger)

  if flurry.overfills { thinning_passes_on(history, full, ledger) }
  nothing = AnyIds { ids: [] }
  prove ledger.without(nothing.ids) == history.without(nothing.ids)
}

proof fn what_an_ending_keeps(before: History, ended: History) {
  require before.holds_together(),
    before.ends_as(ended.ledger),
    ended.flurry is none,
    ended.corrections == before.corrections
  claim ended.holds_together() and ended.keeps_only_from(before)

  what_a_history_lists(before)
}
