// What an adjustment does, and why a flurry's end changes nothing.

part of history

// Whether an outcome, and what's then in force and listed, are what the rules make of its
// correction.
pub spec fn History.follows_from(self, outcome: Outcome, curve: Curve, options: Options) -> Bool {
  flurry = @flurry else return false
  (latest, before) = (outcome.correction, @ledger.without([]))
  flurry.entry.correction == latest
    and @is_left_by_the_rules(curve, options)
    and flurry.taken_back == outcome.taken_back.map(held => held.id)
    and outcome.taken_back == rules.taken_back_by(curve, options, @ledger.listing([]), latest)
    and outcome.came_back
      == @corrections.filter(held => held != latest and not flurry.counts(before, held))
    and (every held: Correction {
      outcome.retired.has(held) == (flurry.counts(before, held) and not @corrections.has(held))
    })
    and (if flurry.since.is_empty() {
      outcome.retired == before.filter(held => not @corrections.has(held))
    })
    and @retires_by_the_rules(flurry, curve, options)
}

// Whether what's in force and listed are what the rules make of the flurry's correction.
pub spec fn History.is_left_by_the_rules(self, curve: Curve, options: Options) -> Bool {
  flurry = @flurry else return false
  (latest, gone) = (flurry.entry.correction, flurry.taken_back)
  counted = @ledger.listing(gone) + [latest]
  gone == rules.taken_back_by(curve, options, @ledger.listing([]), latest).map(held => held.id)
    and @corrections
      == after(rules.left_by(curve, options, @ledger.without(gone), latest), flurry.since, gone)
    and @on_list() == counted[max(counted.size - 20, 0)..]
}

// Whether it retires just those that its correction contradicts, and copies that are put out.
pub spec fn History.retires_by_the_rules(
  self,
  flurry: Flurry,
  curve: Curve,
  options: Options,
) -> Bool {
  before = @ledger.without([])
  (every held in before {
    if rules.clash(curve, options, held, flurry.entry.correction) { not @corrections.has(held) }
  })
    and every held: Correction {
      if flurry.counts(before, held) and not @corrections.has(held) {
        rules.clash(curve, options, held, flurry.entry.correction)
          or (@is_undecided(held) and flurry.taken_back.size + flurry.since.size > 0)
      }
    }
}

// Whether an outcome counts this correction as having been in force before the flurry.
pub spec fn Flurry.counts(self, before: [Correction], held: Correction) -> Bool {
  after(before, @since, []).has(held) or (brought(@since).has(held) and @gained.has(held.id))
}

// Whether this is that history after an adjustment, which goes on with its flurry or starts one.
pub spec fn History.is_adjusted_from(
  self,
  before: History,
  curve: Curve,
  options: Options,
) -> Bool {
  @is_judged_by(curve, options)
    and @flurry is some(flurry)
    and if before.flurry?.entry.correction.id == flurry.entry.correction.id {
      identical(@ledger, before.ledger)
        and are_rejudged(
          flurry.since,
          before.since(),
          curve,
          options,
          flurry.entry.correction,
          @ledger.listing([]),
        )
    } else {
      before.ends_as(@ledger) and flurry.since.is_empty()
    }
}

// Whether the flurry contradicts just what the rule says, which a load may change.
pub spec fn History.is_judged_by(self, curve: Curve, options: Options) -> Bool {
  flurry = @flurry else return true
  is_judged(flurry.entry, curve, options, @ledger.all())
}

spec fn History.can_aim(self, correction: Correction, since: [Event]) -> Bool {
  have_distinct_ids(@ledger.all() + [correction] + brought(since))
    and each_fits(since)
    and can_come_after(since, correction.id)
}

proof fn a_flurry_can_move(
  history: History,
  curve: Curve,
  options: Options,
  moved: Correction,
  since: [Event],
) {
  require history.holds_together(), history.flurry?.entry.correction.id == moved.id
  require are_rejudged(since, history.since(), curve, options, moved, history.ledger.listing([]))
  claim history.can_aim(moved, since)
  claim every held in history.ledger.all() + brought(since) { history.all().has(held) }
  claim every held: Correction {
    if held != moved and lasts(history.ledger.holds(held), since, held) { history.remembers(held) }
  } by {
    what_lasts(history.since(), held)
  }

  rejudging_brings_the_same(
    since,
    history.since(),
    curve,
    options,
    moved,
    history.ledger.listing([]),
  )
  if history.flurry is some(flurry) { a_flurry_has_its_own_ids(history, flurry) }
}

proof fn a_flurry_can_start(before: History, ended: History, correction: Correction) {
  require ended.holds_together(),
    ended.flurry is none,
    ended.keeps_only_from(before),
    not before.has_id(correction.id)
  claim ended.can_aim(correction, [])
}

// The flurry is what `aim` makes of a correction.
proof fn a_flurry_fits(
  history: History,
  flurry: Flurry,
  curve: Curve,
  options: Options,
  taken_back: [Correction],
) {
  spec ledger = history.ledger
  spec newer = flurry.entry.correction

  require history.flurry == flurry,
    history.is_judged_by(curve, options),
    history.can_aim(newer, flurry.since)
  require ledger.is_sound(), ledger.listing([]).size <= most_listed
  require taken_back == rules.taken_back_by(curve, options, ledger.listing([]), newer)
  require flurry.taken_back == taken_back.map(held => held.id)
  require flurry.overfills == (taken_back.size == 0 and ledger.listing([]).size == most_listed)
  require history.corrections
    == after(ledger.without(flurry.taken_back), flurry.run(), flurry.taken_back)

  claim history.is_coherent()
  claim history.fits_the_list()
  claim history.corrections == history.without([]) by { a_flurry_has_its_own_ids(history, flurry) }

  spec counted = ledger.listing(flurry.taken_back) + [newer]
  claim history.on_list() == counted[max(counted.size - 20, 0)..]

  what_a_flurry_brings(flurry)
  what_a_ledger_lists(ledger, flurry.taken_back)
  what_a_ledger_lists(ledger, [])
  if taken_back.size > 0 {
    prove ledger.listing([]).has(taken_back[0]) and flurry.taken_back.has(taken_back[0].id)
  }
}

proof fn a_flurry_leaves_by_the_rules(
  history: History,
  flurry: Flurry,
  curve: Curve,
  options: Options,
  absent: [CorrectionId],
) {
  require history.flurry == flurry,
    history.is_judged_by(curve, options),
    not absent.has(flurry.entry.correction.id)
  claim history.midway(flurry, absent)
    == rules.left_by(curve, options, history.ledger.without(absent), flurry.entry.correction)

  what_is_in_force_lasts(history.ledger.settled, history.ledger.events, absent)
  filter_same(
    history.ledger.without(absent),
    held => flurry.entry.spares(held),
    held => not rules.clash(curve, options, held, flurry.entry.correction),
  )
}

proof fn what_a_flurry_retires(history: History, flurry: Flurry, curve: Curve, options: Options) {
  spec (ledger, gone, latest) = (history.ledger, flurry.taken_back, flurry.entry.correction)
  spec before = ledger.without([])

  require history.holds_together(), history.flurry == flurry, history.is_judged_by(curve, options)

  claim history.corrections
    == after(rules.left_by(curve, options, ledger.without(gone), latest), flurry.since, gone)
  claim are_told_apart(before + brought(flurry.since))
  claim every held: Correction {
    if flurry.counts(before, held) { history.all().has(held) }
  }

  claim history.retires_by_the_rules(flurry, curve, options)

  what_a_history_has(history)
  what_a_ledger_lists(ledger, [])
  a_flurry_has_its_own_ids(history, flurry)
  a_flurry_comes_midway(history, flurry, [])
  a_flurry_leaves_by_the_rules(history, flurry, curve, options, gone)
  what_is_brought(flurry.since)
  what_is_in_force_lasts(ledger.settled, ledger.events, [])
  what_is_in_force_lasts(before, flurry.since, [])
  what_is_in_force_lasts(history.midway(flurry, gone), flurry.since, gone)
  prove every held in before {
    if rules.clash(curve, options, held, latest) { not history.corrections.has(held) }
  }

  prove every held in after(before, flurry.since, []) {
    if not rules.clash(curve, options, held, latest) and not history.is_undecided(held) {
      history.corrections.has(held)
    }
  } by {
    prove before.has(held) and not gone.has(held.id)
    only_a_copy_is_put_out(ledger.settled, ledger.settled, ledger.events, [], gone, held)
    only_a_copy_is_put_out(before, history.midway(flurry, gone), flurry.since, [], gone, held)
  }
}

// Whether this ledger is the history with its flurry entered.
pub spec fn History.ends_as(self, ledger: Ledger) -> Bool {
  @passes_to(ledger)
    and (every id in @set_aside() { not ledger.has_id(id) })
    and ledger.listing([]) == @on_list()
    and ledger.without([]) == @corrections
    and every gone: AnyIds {
      if ledger.lists(gone.ids) { ledger.without(gone.ids) == @without(gone.ids) }
    }
}

// Whether the ledger is sound and has nothing new, and what it lists is as it was judged.
spec fn History.passes_to(self, ledger: Ledger) -> Bool {
  ledger.is_sound()
    and (every held in ledger.all() { @all().has(held) })
    and (every held: Correction {
      if ledger.holds(held) { @remembers(held) }
    })
    and (if ledger.has_copies() { @ledger.has_copies() or @since().size > 0 })
    and every event: Event {
      if event is :made(entry) and ledger.is_listed(entry.correction.id) {
        ledger.events.has(event) == (@ledger.events.has(event) or @flurry?.entry == entry)
      }
    }
}

proof fn no_flurry_ends_as_it_is(history: History) {
  require history.holds_together(), history.flurry is none
  claim history.ends_as(history.ledger)
}

proof fn a_flurry_can_be_entered(history: History, flurry: Flurry, copies: List<CorrectionId>) {
  spec events = [Event.removed(copies)] + flurry.run()

  require history.is_coherent(), history.flurry == flurry

  claim history.ledger.can_add(events)
  claim brought(events) == brought(flurry.run()) and made(events) == [flurry.entry.correction]

  runs_join([Event.removed(copies)], flurry.run())
  runs_join([Event.made(flurry.entry)], flurry.since)
  what_is_brought(flurry.since)
  prove if made(flurry.since).size > 0 { made(flurry.since).has(made(flurry.since)[0]) }
}

// Retiring its copies first makes no difference, unless the flurry is taken back.
proof fn a_flurry_retires_its_copies(
  history: History,
  flurry: Flurry,
  copies: List<CorrectionId>,
  absent: [CorrectionId],
) {
  spec (ledger, latest) = (history.ledger, flurry.entry.correction)
  spec start = ledger.without(absent)

  require ledger.is_sound(), history.flurry == flurry
  require every id: CorrectionId {
    copies.has(id) == any held in ledger.all() { held.id == id and ledger.is_copy_of(held, latest) }
  }

  claim after(start, [Event.removed(copies)] + flurry.run(), absent)
    == after(history.start(flurry, absent), flurry.run(), absent)

  what_is_in_force_lasts(ledger.settled, ledger.events, absent)
  prove every held in start { copies.has(held.id) == ledger.is_copy_of(held, latest) }
  replays_join(start, [Event.removed(copies)], flurry.run(), absent)
  if not absent.has(latest.id) {
    filter_twice(
      start,
      held => not copies.has(held.id),
      held => flurry.entry.spares(held),
      held => flurry.entry.spares(held),
    )
    replays_join(start, [Event.made(flurry.entry)], flurry.since, absent)
    replays_join(all_but(start, copies), [Event.made(flurry.entry)], flurry.since, absent)
  }
}

// Whether the ledger has the flurry's events, but hasn't yet dropped what that has taken back.
spec fn History.is_entered_in(self, flurry: Flurry, ledger: Ledger) -> Bool {
  @passes_to(ledger)
    and ledger.lists(flurry.taken_back)
    and not flurry.taken_back.has(flurry.entry.correction.id)
    and ledger.listing([]) == @ledger.listing([]) + [flurry.entry.correction]
    and every gone: AnyIds {
      if ledger.lists(gone.ids) {
        ledger.without(gone.ids + flurry.taken_back) == @without(gone.ids)
      }
    }
}

proof fn what_entering_does(
  history: History,
  flurry: Flurry,
  copies: List<CorrectionId>,
  entered: Ledger,
) {
  spec (ledger, latest) = (history.ledger, flurry.entry.correction)
  spec events = [Event.removed(copies)] + flurry.run()

  require history.is_coherent(), history.flurry == flurry, entered.adds(ledger, events)
  require every id: CorrectionId {
    copies.has(id) == any held in ledger.all() { held.id == id and ledger.is_copy_of(held, latest) }
  }

  claim history.is_entered_in(flurry, entered)

  a_flurry_can_be_entered(history, flurry, copies)
  a_flurry_has_its_own_ids(history, flurry)
  what_is_brought(ledger.events)
  prove every id: CorrectionId {
    entered.is_listed(id) == (ledger.is_listed(id) or id == latest.id)
  }

  prove every held in entered.all() { history.all().has(held) } by {
    fewer_have_distinct_ids(entered.all(), history.all())
  }

  prove every held: Correction {
    if entered.holds(held) { history.remembers(held) }
  } by {
    lasting_joins(
      lasts(ledger.holds(held), [Event.removed(copies)], held),
      [Event.made(flurry.entry)],
      flurry.since,
      held,
    )
    what_lasts(flurry.since, held)
  }

  prove every event: Event {
    if event is :made(entry) { events.has(event) == (entry == flurry.entry) }
  }

  prove if entered.has_copies() { ledger.has_copies() or flurry.since.size > 0 }
  prove history.passes_to(entered)
  prove every gone: AnyIds {
    if entered.lists(gone.ids) {
      entered.without(gone.ids + flurry.taken_back) == history.without(gone.ids)
    }
  } by {
    absent = AnyIds { ids: gone.ids + flurry.taken_back }.ids
    prove are_listed(absent, ledger.events, ledger.listed_ids)
    a_flurry_retires_its_copies(history, flurry, copies, absent)
  }
}

// Whether the ledger is the history with its flurry entered, but may still list one too many.
spec fn History.fills(self, flurry: Flurry, ledger: Ledger) -> Bool {
  @passes_to(ledger)
    and (every id in flurry.taken_back { not ledger.has_id(id) })
    and ledger.listing([]) == @opened() + [flurry.entry.correction]
    and every gone: AnyIds {
      if ledger.lists(gone.ids) { ledger.without(gone.ids) == @without(gone.ids) }
    }
}

proof fn thinning_passes_on(history: History, before: Ledger, ledger: Ledger) {
  require history.passes_to(before),
    ledger.is_sound(),
    ledger.is_thinned_from(before),
    before.lists(ledger.listed_ids)
  claim history.passes_to(ledger) and every held in ledger.all() { before.all().has(held) }

  fewer_have_distinct_ids(ledger.all(), before.all())
}

proof fn what_ending_does(history: History, flurry: Flurry, entered: Ledger, ledger: Ledger) {
  require history.is_coherent(), history.flurry == flurry, history.is_entered_in(flurry, entered)
  require ledger.forgets(entered, flurry.taken_back)
  claim history.fills(flurry, ledger)

  thinning_passes_on(history, entered, ledger)
  what_a_ledger_lists(history.ledger, flurry.taken_back)
  filter_join(
    history.ledger.listing([]),
    [flurry.entry.correction],
    held => not flurry.taken_back.has(held.id),
  )
}

proof fn a_full_list_ends_as_it_stands(
  history: History,
  flurry: Flurry,
  full: Ledger,
  ledger: Ledger,
) {
  require history.holds_together(), history.flurry == flurry, history.fills(flurry, full)
  require if flurry.overfills {
    ledger.is_sound() and ledger.stands_for(full) and ledger.listing([]) == full.listing([])[1..]
  } else {
    identical(ledger, full)
  }

  claim history.ends_as(ledger)

  if flurry.overfills { thinning_passes_on(history, full, ledger) }
  nothing = AnyIds { ids: [] }
  prove ledger.without(nothing.ids) == history.without(nothing.ids)
}

proof fn what_an_ending_keeps(before: History, ended: History) {
  require before.holds_together(),
    before.ends_as(ended.ledger),
    ended.flurry is none,
    ended.corrections == before.corrections
  claim ended.holds_together() and ended.keeps_only_from(before)

  what_a_history_lists(before)
}

// What a flurry does depends only on what `ends_as` says of the ledger that it starts from.
proof fn either_ending_will_do(
  history: History,
  one: Ledger,
  other: Ledger,
  curve: Curve,
  options: Options,
  newer: Correction,
) {
  require identical(one, other) or (history.ends_as(one) and history.ends_as(other))

  spec gone = rules.taken_back_by(curve, options, one.listing([]), newer).map(held => held.id)
  claim one.listing([]) == other.listing([])
  claim one.without(gone) == other.without(gone) and one.listing(gone) == other.listing(gone)

  if not identical(one, other) {
    // The same goes for both, and so their lists are the same without those that are gone.
    what_a_ledger_lists(one, gone)
    what_a_ledger_lists(other, gone)
    taken = AnyIds { ids: gone }
    prove one.lists(taken.ids) and other.lists(taken.ids)
  }
}

// Two histories start alike, and each gets two adjustments of one flurry, which end alike.
pub proof fn both_ways_end_alike(
  first: History,
  strayed: History,
  one: History,
  straight: History,
  other: History,
  curve: Curve,
  options: Options,
) {
  spec id = one.flurry?.entry.correction.id

  require strayed.is_adjusted_from(first, curve, options),
    one.is_adjusted_from(strayed, curve, options)
  require straight.is_adjusted_from(first, curve, options),
    other.is_adjusted_from(straight, curve, options)
  require strayed.flurry?.entry.correction.id == id, straight.flurry?.entry.correction.id == id
  require other.flurry?.entry.correction == one.flurry?.entry.correction
  require one.is_left_by_the_rules(curve, options), other.is_left_by_the_rules(curve, options)

  claim one.corrections == other.corrections and one.on_list() == other.on_list()

  if one.flurry is some(flurry)
      and strayed.flurry is some(detour)
      and straight.flurry is some(direct) {
    (latest, listed) = (flurry.entry.correction, one.ledger.listing([]))
    either_ending_will_do(first, one.ledger, other.ledger, curve, options, latest)
    if first.flurry?.entry.correction.id == id {
      rejudging_twice(
        first.since(),
        detour.since,
        one.since(),
        curve,
        options,
        detour.entry.correction,
        latest,
        listed,
      )
      rejudging_twice(
        first.since(),
        direct.since,
        other.since(),
        curve,
        options,
        direct.entry.correction,
        latest,
        listed,
      )
      start = rules.left_by(curve, options, one.ledger.without(flurry.taken_back), latest)
      either_rejudging_will_do(
        first.since(),
        one.since(),
        other.since(),
        curve,
        options,
        latest,
        listed,
        Case { start, absent: flurry.taken_back },
      )
    }
  }
}
