// What an adjustment does, and why only a flurry's last one counts.

part of history

// Whether an outcome, and what's then in force and listed, are what the rules make of its
// correction.
pub spec fn History.follows_from(self, outcome: Outcome, curve: Curve, options: Options) -> Bool {
  flurry = @flurry else return false
  (latest, before) = (outcome.correction, @ledger.in_force_spec([]))
  flurry.correction() == latest
    and @is_left_by_the_rules(curve, options)
    and flurry.taken_back == outcome.taken_back.map(held => held.id)
    and outcome.taken_back == rules.taken_back_by(curve, options, @ledger.listed_spec([]), latest)
    and outcome.came_back
      == @corrections.filter(held => held != latest and not flurry.counts(before, held))
    and (every held: Correction {
      outcome.retired.has(held) == (flurry.counts(before, held) and not @corrections.has(held))
    })
    and (if flurry.since.is_empty() {
      outcome.retired == before.filter(held => not @corrections.has(held))
    })
    and @retires_by_the_rules(flurry, curve, options)
}

// Whether what's in force and listed are what the rules make of the flurry's correction.
pub spec fn History.is_left_by_the_rules(self, curve: Curve, options: Options) -> Bool {
  flurry = @flurry else return false
  (latest, gone) = (flurry.correction(), flurry.taken_back)
  counted = @ledger.listed_spec(gone) + [latest]
  gone == rules.taken_back_by(curve, options, @ledger.listed_spec([]), latest).map(held => held.id)
    and @corrections == replay_spec(
      rules.left_by(curve, options, @ledger.in_force_spec(gone), latest),
      flurry.since,
      gone,
    )
    and @listed_spec() == counted[max(counted.size - 20, 0)..]
}

// Whether it retires just those that its correction contradicts, and copies that are put out.
pub spec fn History.retires_by_the_rules(
  self,
  flurry: Flurry,
  curve: Curve,
  options: Options,
) -> Bool {
  before = @ledger.in_force_spec([])
  (every held in before {
    if rules.clash(curve, options, held, flurry.correction()) { not @corrections.has(held) }
  })
    and every held: Correction {
      if flurry.counts(before, held) and not @corrections.has(held) {
        rules.clash(curve, options, held, flurry.correction())
          or (@is_undecided(held) and flurry.taken_back.size + flurry.since.size > 0)
      }
    }
}

// Whether an outcome counts this correction as having been in force before the flurry.
pub spec fn Flurry.counts(self, before: [Correction], held: Correction) -> Bool {
  replay_spec(before, @since, []).has(held)
    or (corrections_in_spec(@since).has(held) and @gained.has(held.id))
}

// Whether this is that history after an adjustment, which goes on with its flurry or starts one.
pub spec fn History.is_adjusted_from(
  self,
  before: History,
  curve: Curve,
  options: Options,
) -> Bool {
  @is_judged_by(curve, options)
    and @flurry is some(flurry)
    and if before.flurry?.id() == flurry.id() {
      identical(@ledger, before.ledger)
        and are_rejudged(
          flurry.since,
          before.since(),
          curve,
          options,
          flurry.correction(),
          @ledger.listed_spec([]),
        )
    } else {
      before.ends_as(@ledger) and flurry.since.is_empty()
    }
}

// Whether the flurry contradicts just what the rule says, which a load may change.
pub spec fn History.is_judged_by(self, curve: Curve, options: Options) -> Bool {
  flurry = @flurry else return true
  is_judged(flurry.entry, curve, options, @ledger.stored_spec())
}

spec fn History.can_set_flurry(self, correction: Correction, since: [Event]) -> Bool {
  have_distinct_ids(@ledger.stored_spec() + [correction] + corrections_in_spec(since))
    and each_fits(since)
    and can_come_after(since, correction.id)
}

proof fn a_flurry_can_move(
  history: History,
  curve: Curve,
  options: Options,
  moved: Correction,
  since: [Event],
) {
  require history.holds_together(), history.flurry?.id() == moved.id
  require are_rejudged(
    since,
    history.since(),
    curve,
    options,
    moved,
    history.ledger.listed_spec([]),
  )
  claim history.can_set_flurry(moved, since)
  claim every held in history.ledger.stored_spec() + corrections_in_spec(since) {
    history.stored_spec().has(held)
  }

  claim every held: Correction {
    if held != moved and is_unremoved(history.ledger.has_unremoved(held), since, held) {
      history.is_live(held)
    }
  } by {
    what_is_unremoved(history.since(), held)
  }

  rejudging_brings_the_same(
    since,
    history.since(),
    curve,
    options,
    moved,
    history.ledger.listed_spec([]),
  )
  if history.flurry is some(flurry) { a_flurry_has_its_own_ids(history, flurry) }
}

proof fn a_flurry_can_start(before: History, ended: History, correction: Correction) {
  require ended.holds_together(),
    ended.flurry is none,
    ended.keeps_only_from(before),
    not before.stores_id(correction.id)
  claim ended.can_set_flurry(correction, [])
}

// The flurry is what `set_flurry` makes of a correction.
proof fn a_flurry_fits(
  history: History,
  flurry: Flurry,
  curve: Curve,
  options: Options,
  taken_back: [Correction],
) {
  spec ledger = history.ledger
  spec newer = flurry.correction()

  require history.flurry == flurry,
    history.is_judged_by(curve, options),
    history.can_set_flurry(newer, flurry.since)
  require ledger.is_sound(), ledger.listed_spec([]).size <= most_listed
  require taken_back == rules.taken_back_by(curve, options, ledger.listed_spec([]), newer)
  require flurry.taken_back == taken_back.map(held => held.id)
  require flurry.overfills == (taken_back.size == 0 and ledger.listed_spec([]).size == most_listed)
  require history.corrections
    == replay_spec(ledger.in_force_spec(flurry.taken_back), flurry.events_spec(), flurry.taken_back)

  claim history.is_coherent()
  claim history.fits_the_list()
  claim history.corrections == history.in_force_spec([]) by {
    a_flurry_has_its_own_ids(history, flurry)
  }

  spec counted = ledger.listed_spec(flurry.taken_back) + [newer]
  claim history.listed_spec() == counted[max(counted.size - 20, 0)..]

  what_a_flurry_brings(flurry)
  what_a_ledger_lists(ledger, flurry.taken_back)
  what_a_ledger_lists(ledger, [])
  if taken_back.size > 0 {
    prove ledger.listed_spec([]).has(taken_back[0]) and flurry.taken_back.has(taken_back[0].id)
  }
}

proof fn a_flurry_leaves_by_the_rules(
  history: History,
  flurry: Flurry,
  curve: Curve,
  options: Options,
  taken_back: [CorrectionId],
) {
  require history.flurry == flurry,
    history.is_judged_by(curve, options),
    not taken_back.has(flurry.id())
  claim history.midway(flurry, taken_back)
    == rules.left_by(curve, options, history.ledger.in_force_spec(taken_back), flurry.correction())

  what_is_in_force_is_unremoved(history.ledger.settled, history.ledger.events, taken_back)
  filter_same(
    history.ledger.in_force_spec(taken_back),
    held => flurry.entry.spares(held),
    held => not rules.clash(curve, options, held, flurry.correction()),
  )
}

proof fn what_a_flurry_retires(history: History, flurry: Flurry, curve: Curve, options: Options) {
  spec (ledger, gone, latest) = (history.ledger, flurry.taken_back, flurry.correction())
  spec before = ledger.in_force_spec([])

  require history.holds_together(), history.flurry == flurry, history.is_judged_by(curve, options)

  claim history.corrections == replay_spec(
    rules.left_by(curve, options, ledger.in_force_spec(gone), latest),
    flurry.since,
    gone,
  )
  claim are_told_apart(before + corrections_in_spec(flurry.since))
  claim every held: Correction {
    if flurry.counts(before, held) { history.stored_spec().has(held) }
  }

  claim history.retires_by_the_rules(flurry, curve, options)

  what_a_history_has(history)
  what_a_ledger_lists(ledger, [])
  a_flurry_has_its_own_ids(history, flurry)
  a_flurry_comes_midway(history, flurry, [])
  a_flurry_leaves_by_the_rules(history, flurry, curve, options, gone)
  what_is_brought(flurry.since)
  what_is_in_force_is_unremoved(ledger.settled, ledger.events, [])
  what_is_in_force_is_unremoved(before, flurry.since, [])
  what_is_in_force_is_unremoved(history.midway(flurry, gone), flurry.since, gone)
  prove every held in before {
    if rules.clash(curve, options, held, latest) { not history.corrections.has(held) }
  }

  prove every held in replay_spec(before, flurry.since, []) {
    if not rules.clash(curve, options, held, latest) and not history.is_undecided(held) {
      history.corrections.has(held)
    }
  } by {
    prove before.has(held) and not gone.has(held.id)
    only_a_copy_is_put_out(ledger.settled, ledger.settled, ledger.events, [], gone, held)
    only_a_copy_is_put_out(before, history.midway(flurry, gone), flurry.since, [], gone, held)
  }
}

// What a flurry does depends only on what `ends_as` says of the ledger that it starts from.
proof fn either_ending_will_do(
  history: History,
  one: Ledger,
  other: Ledger,
  curve: Curve,
  options: Options,
  newer: Correction,
) {
  require identical(one, other) or (history.ends_as(one) and history.ends_as(other))

  spec gone = rules.taken_back_by(curve, options, one.listed_spec([]), newer).map(held => held.id)
  claim one.listed_spec([]) == other.listed_spec([])
  claim one.in_force_spec(gone) == other.in_force_spec(gone)
    and one.listed_spec(gone) == other.listed_spec(gone)

  if not identical(one, other) {
    // The same goes for both, and so their lists are the same without those that are gone.
    what_a_ledger_lists(one, gone)
    what_a_ledger_lists(other, gone)
    taken = AnyIds { ids: gone }
    prove one.lists(taken.ids) and other.lists(taken.ids)
  }
}

// Two histories start alike, and each gets two adjustments of one flurry, which end alike.
pub proof fn both_ways_end_alike(
  first: History,
  strayed: History,
  one: History,
  straight: History,
  other: History,
  curve: Curve,
  options: Options,
) {
  spec id = one.flurry?.id()

  require strayed.is_adjusted_from(first, curve, options),
    one.is_adjusted_from(strayed, curve, options)
  require straight.is_adjusted_from(first, curve, options),
    other.is_adjusted_from(straight, curve, options)
  require strayed.flurry?.id() == id, straight.flurry?.id() == id
  require other.flurry?.correction() == one.flurry?.correction()
  require one.is_left_by_the_rules(curve, options), other.is_left_by_the_rules(curve, options)

  claim one.corrections == other.corrections and one.listed_spec() == other.listed_spec()

  if one.flurry is some(flurry)
      and strayed.flurry is some(detour)
      and straight.flurry is some(direct) {
    (latest, listed) = (flurry.correction(), one.ledger.listed_spec([]))
    either_ending_will_do(first, one.ledger, other.ledger, curve, options, latest)
    if first.flurry?.id() == id {
      rejudging_twice(
        first.since(),
        detour.since,
        one.since(),
        curve,
        options,
        detour.correction(),
        latest,
        listed,
      )
      rejudging_twice(
        first.since(),
        direct.since,
        other.since(),
        curve,
        options,
        direct.correction(),
        latest,
        listed,
      )
      start = rules.left_by(curve, options, one.ledger.in_force_spec(flurry.taken_back), latest)
      either_rejudging_will_do(
        first.since(),
        one.since(),
        other.since(),
        curve,
        options,
        latest,
        listed,
        Case { start, taken_back: flurry.taken_back },
      )
    }
  }
}
