// What an adjustment does, and why only a flurry's last one counts.

part of history

// Whether an outcome, and what's then in force and listed, are what the rules make of its
// correction.
pub spec fn History.follows_from(self, outcome: Outcome, curve: Curve, options: Options) -> Bool {
  flurry = @flurry else return false
  flurry.reports(outcome, @ledger.in_force_spec([]), @corrections)
    and @is_left_by_the_rules(curve, options)
    and flurry.taken_back == outcome.taken_back.map(held => held.id)
    and outcome.taken_back
      == rules.taken_back_by(curve, options, @ledger.listed_spec([]), outcome.correction)
    and @retires_by_the_rules(flurry, curve, options)
}

// Whether an outcome has just those that the flurry has put in and out of force.
spec fn Flurry.reports(self, outcome: Outcome, before: [Correction], now: [Correction]) -> Bool {
  outcome.correction == @correction()
    and outcome.came_back == now.filter(held => held != @correction() and not @counts(before, held))
    and (every held: Correction {
      outcome.retired.has(held) == (@counts(before, held) and not now.has(held))
    })
    and if @since.is_empty() { outcome.retired == before.filter(held => not now.has(held)) }
}

// The id that an adjustment's correction gets, which is its flurry's if it goes on with that.
pub spec fn History.id_for(self, curve: Curve, options: Options, next: Correction) -> CorrectionId {
  previous = @flurry?.correction() else return next.id
  if rules.are_close(curve, options, (previous.condition, previous.at), (next.condition, next.at)) {
    previous.id
  } else {
    next.id
  }
}

// Whether it has nothing that the other didn't but the outcome's correction. If that has the new
// id, the earlier flurry is over, and all that's put out of force is reported.
pub spec fn History.adds_just_the_outcome(
  self,
  before: History,
  outcome: Outcome,
  new_id: CorrectionId,
  limits: Limits,
) -> Bool {
  @adds_only(before, [outcome.correction])
    and (outcome.correction.id == new_id or before.stores_id(outcome.correction.id))
    and (if before.is_sound(limits) and limits.has(outcome.correction.setting) {
      @is_sound(limits)
    })
    and (every id: CorrectionId {
      (if @stores_id(id) { before.stores_id(id) or id == new_id })
        and if @has_live_id(id) { before.has_live_id(id) or id == new_id }
    })
    and if outcome.correction.id == new_id {
      (every id in before.taken_back() { not @stores_id(id) })
        and every held in before.corrections { @corrections.has(held) or outcome.retired.has(held) }
    } else {
      before.corrections.any(held => held.id == outcome.correction.id)
    }
}

// Whether what's in force and listed are what the rules make of the flurry's correction.
pub spec fn History.is_left_by_the_rules(self, curve: Curve, options: Options) -> Bool {
  flurry = @flurry else return false
  (latest, gone) = (flurry.correction(), flurry.taken_back)
  counted = @ledger.listed_spec(gone) + [latest]
  gone == rules.taken_back_by(curve, options, @ledger.listed_spec([]), latest).map(held => held.id)
    and @corrections == replay_spec(
      rules.left_by(curve, options, @ledger.in_force_spec(gone), latest),
      flurry.since,
      gone,
    )
    and @listed_spec() == counted[max(counted.size - 20, 0)..]
}

// Whether it retires just those that its correction contradicts, and copies that are put out.
pub spec fn History.retires_by_the_rules(
  self,
  flurry: Flurry,
  curve: Curve,
  options: Options,
) -> Bool {
  before = @ledger.in_force_spec([])
  (every held in before {
    if rules.clash(curve, options, held, flurry.correction()) { not @corrections.has(held) }
  })
    and every held: Correction {
      if flurry.counts(before, held) and not @corrections.has(held) {
        rules.clash(curve, options, held, flurry.correction())
          or (@is_undecided(held) and flurry.taken_back.size + flurry.since.size > 0)
      }
    }
}

// Whether an outcome counts this correction as having been in force before the flurry.
pub spec fn Flurry.counts(self, before: [Correction], held: Correction) -> Bool {
  replay_spec(before, @since, []).has(held)
    or (corrections_in_spec(@since).has(held) and @gained.has(held.id))
}

// Whether this is that history after an adjustment, which goes on with its flurry or starts one.
pub spec fn History.is_adjusted_from(
  self,
  before: History,
  curve: Curve,
  options: Options,
) -> Bool {
  @is_judged_by(curve, options)
    and @flurry is some(flurry)
    and if before.flurry?.id() == flurry.id() {
      identical(@ledger, before.ledger)
        and are_rejudged(
          flurry.since,
          before.since(),
          curve,
          options,
          flurry.correction(),
          @ledger.listed_spec([]),
        )
    } else {
      before.ends_as(@ledger) and flurry.since.is_empty()
    }
}

// Whether the flurry contradicts just what the rule says, which a load may change.
pub spec fn History.is_judged_by(self, curve: Curve, options: Options) -> Bool {
  flurry = @flurry else return true
  is_judged(flurry.entry, curve, options, @ledger.stored_spec())
}

spec fn History.can_set_flurry(self, correction: Correction, since: [Event]) -> Bool {
  have_distinct_ids(@ledger.stored_spec() + [correction] + corrections_in_spec(since))
    and each_fits(since)
    and can_come_after(since, correction.id)
}

proof fn a_flurry_can_move(
  history: History,
  curve: Curve,
  options: Options,
  moved: Correction,
  since: [Event],
) {
  require history.holds_together(), history.flurry?.id() == moved.id
  require are_rejudged(
    since,
    history.since(),
    curve,
    options,
    moved,
    history.ledger.listed_spec([]),
  )
  claim history.can_set_flurry(moved, since)
  claim every held in history.ledger.stored_spec() + corrections_in_spec(since) {
    history.stored_spec().has(held)
  }

  claim every held: Correction {
    if held != moved and is_unremoved(history.ledger.has_unremoved(held), since, held) {
      history.is_live(held)
    }
  } by {
    what_is_unremoved(history.since(), held)
  }

  rejudging_brings_the_same(
    since,
    history.since(),
    curve,
    options,
    moved,
    history.ledger.listed_spec([]),
  )
  if history.flurry is some(flurry) { a_flurry_has_its_own_ids(history, flurry) }
}

// `history` is the other one as it was if the flurry goes on, and otherwise with its flurry ended.
proof fn a_flurry_can_be_set(
  before: History,
  history: History,
  curve: Curve,
  options: Options,
  correction: Correction,
  since: [Event],
) {
  require history.holds_together()
  require if history.flurry is some(flurry) {
    flurry.id() == correction.id
      and are_rejudged(
        since,
        flurry.since,
        curve,
        options,
        correction,
        history.ledger.listed_spec([]),
      )
  } else {
    since.is_empty() and history.keeps_only_from(before) and not before.stores_id(correction.id)
  }

  claim history.can_set_flurry(correction, since)
  claim every id: CorrectionId {
    if can_come_after(history.since(), id) { can_come_after(since, id) }
  }

  claim if before.holds_together() and before.flurry is some(flurry) {
    before.stores_id(flurry.id())
  } by {
    what_a_history_has(before)
  }

  if history.flurry is not none {
    a_flurry_can_move(history, curve, options, correction, since)
  }
}

proof fn what_recording_does(
  before: History,
  history: History,
  outcome: Outcome,
  curve: Curve,
  options: Options,
  new_id: CorrectionId,
) {
  spec latest = outcome.correction

  require before.holds_together(), history.holds_together(), not before.stores_id(new_id)
  require history.is_adjusted_from(before, curve, options),
    history.follows_from(outcome, curve, options)
  require latest.id == new_id or before.flurry?.id() == latest.id

  claim history.adds_just_the_outcome(before, outcome, new_id, curve.limits)

  what_a_history_has(before)
  what_a_history_lists(before)
  prove every id in before.taken_back() { before.stores_id(id) }
  prove before.flurry?.id() != new_id
  if history.flurry is some(flurry) { what_a_flurry_brings(flurry) }
  if latest.id != new_id {
    a_flurry_can_move(before, curve, options, latest, history.since())
  }

  prove history.adds_only(before, [latest])
  prove every id: CorrectionId {
    if history.has_live_id(id) { before.has_live_id(id) or id == new_id }
  }
}

// Whether its flurry, and what's in force, are what `set_flurry` makes of a correction.
spec fn History.is_set_to(
  self,
  flurry: Flurry,
  curve: Curve,
  options: Options,
  taken_back: [Correction],
) -> Bool {
  listed = @ledger.listed_spec([])
  @flurry == flurry
    and @is_judged_by(curve, options)
    and @can_set_flurry(flurry.correction(), flurry.since)
    and @ledger.is_sound()
    and listed.size <= most_listed
    and taken_back == rules.taken_back_by(curve, options, listed, flurry.correction())
    and flurry.taken_back == taken_back.map(held => held.id)
    and flurry.overfills == (taken_back.size == 0 and listed.size == most_listed)
    and @corrections == replay_spec(
      @ledger.in_force_spec(flurry.taken_back),
      flurry.events_spec(),
      flurry.taken_back,
    )
}

proof fn a_flurry_fits(
  history: History,
  flurry: Flurry,
  curve: Curve,
  options: Options,
  taken_back: [Correction],
) {
  spec ledger = history.ledger
  spec newer = flurry.correction()

  require history.is_set_to(flurry, curve, options, taken_back)

  claim history.is_coherent()
  claim history.fits_the_list()
  claim history.corrections == history.in_force_spec([]) by {
    a_flurry_has_its_own_ids(history, flurry)
  }

  spec counted = ledger.listed_spec(flurry.taken_back) + [newer]
  claim history.listed_spec() == counted[max(counted.size - 20, 0)..]

  what_a_flurry_brings(flurry)
  what_a_ledger_lists(ledger, flurry.taken_back)
  what_a_ledger_lists(ledger, [])
  if taken_back.size > 0 {
    prove ledger.listed_spec([]).has(taken_back[0]) and flurry.taken_back.has(taken_back[0].id)
  }
}

proof fn a_flurry_leaves_by_the_rules(
  history: History,
  flurry: Flurry,
  curve: Curve,
  options: Options,
  taken_back: [CorrectionId],
) {
  require history.flurry == flurry,
    history.is_judged_by(curve, options),
    not taken_back.has(flurry.id())
  claim history.midway(flurry, taken_back)
    == rules.left_by(curve, options, history.ledger.in_force_spec(taken_back), flurry.correction())

  what_is_in_force_is_unremoved(history.ledger.settled, history.ledger.events, taken_back)
  filter_same(
    history.ledger.in_force_spec(taken_back),
    held => flurry.entry.spares(held),
    held => not rules.clash(curve, options, held, flurry.correction()),
  )
}

proof fn what_a_flurry_retires(history: History, flurry: Flurry, curve: Curve, options: Options) {
  spec (ledger, gone, latest) = (history.ledger, flurry.taken_back, flurry.correction())
  spec before = ledger.in_force_spec([])

  require history.holds_together(), history.flurry == flurry, history.is_judged_by(curve, options)

  claim history.corrections == replay_spec(
    rules.left_by(curve, options, ledger.in_force_spec(gone), latest),
    flurry.since,
    gone,
  )
  claim are_told_apart(before + corrections_in_spec(flurry.since))
  claim every held: Correction {
    if flurry.counts(before, held) { history.stored_spec().has(held) }
  }

  claim history.retires_by_the_rules(flurry, curve, options)

  what_a_history_has(history)
  what_a_ledger_lists(ledger, [])
  a_flurry_has_its_own_ids(history, flurry)
  a_flurry_comes_midway(history, flurry, [])
  a_flurry_leaves_by_the_rules(history, flurry, curve, options, gone)
  what_is_brought(flurry.since)
  what_is_in_force_is_unremoved(ledger.settled, ledger.events, [])
  what_is_in_force_is_unremoved(before, flurry.since, [])
  what_is_in_force_is_unremoved(history.midway(flurry, gone), flurry.since, gone)
  prove every held in before {
    if rules.clash(curve, options, held, latest) { not history.corrections.has(held) }
  }

  prove every held in replay_spec(before, flurry.since, []) {
    if not rules.clash(curve, options, held, latest) and not history.is_undecided(held) {
      history.corrections.has(held)
    }
  } by {
    prove before.has(held) and not gone.has(held.id)
    only_a_copy_is_put_out(ledger.settled, ledger.settled, ledger.events, [], gone, held)
    only_a_copy_is_put_out(before, history.midway(flurry, gone), flurry.since, [], gone, held)
  }
}

proof fn what_setting_a_flurry_does(
  history: History,
  flurry: Flurry,
  curve: Curve,
  options: Options,
  taken_back: [Correction],
) {
  spec (ledger, latest) = (history.ledger, flurry.correction())

  require history.is_set_to(flurry, curve, options, taken_back)

  claim history.holds_together() and history.corrections.has(latest)
  claim history.is_left_by_the_rules(curve, options)
    and history.retires_by_the_rules(flurry, curve, options)
  claim are_told_apart(
    ledger.in_force_spec([]) + corrections_in_spec(flurry.since) + history.corrections + [latest]
  )

  a_flurry_fits(history, flurry, curve, options, taken_back)
  what_a_flurry_retires(history, flurry, curve, options)
  what_a_history_has(history)
  a_flurry_has_its_own_ids(history, flurry)
  what_is_in_force_is_unremoved(ledger.settled, ledger.events, [])
  prove every held in ledger.in_force_spec([])
      + corrections_in_spec(flurry.since)
      + history.corrections
      + [latest] {
    history.stored_spec().has(held)
  }
}

proof fn what_a_baseline_tells(
  flurry: Flurry,
  earlier: [Correction],
  now: [Correction],
  baseline: [Correction],
) {
  spec latest = flurry.correction()

  require every held: Correction { baseline.has(held) == flurry.counts(earlier, held) }

  claim every held in baseline { (earlier + corrections_in_spec(flurry.since)).has(held) }
  claim now.filter(held => not (baseline + [latest]).has(held))
    == now.filter(held => held != latest and not flurry.counts(earlier, held))

  what_is_in_force_is_unremoved(earlier, flurry.since, [])
}

// What a flurry does depends only on what `ends_as` says of the ledger that it starts from.
proof fn either_ending_will_do(
  history: History,
  one: Ledger,
  other: Ledger,
  curve: Curve,
  options: Options,
  newer: Correction,
) {
  require identical(one, other) or (history.ends_as(one) and history.ends_as(other))

  spec gone = rules.taken_back_by(curve, options, one.listed_spec([]), newer).map(held => held.id)
  claim one.listed_spec([]) == other.listed_spec([])
  claim one.in_force_spec(gone) == other.in_force_spec(gone)
    and one.listed_spec(gone) == other.listed_spec(gone)

  if not identical(one, other) {
    // The same goes for both, and so their lists are the same without those that are gone.
    what_a_ledger_lists(one, gone)
    what_a_ledger_lists(other, gone)
    taken = AnyIds { ids: gone }
    prove one.lists(taken.ids) and other.lists(taken.ids)
  }
}

// Two histories start alike, and each gets two adjustments of one flurry, which end alike.
pub proof fn both_ways_end_alike(
  first: History,
  strayed: History,
  one: History,
  straight: History,
  other: History,
  curve: Curve,
  options: Options,
) {
  spec id = one.flurry?.id()

  require strayed.is_adjusted_from(first, curve, options),
    one.is_adjusted_from(strayed, curve, options)
  require straight.is_adjusted_from(first, curve, options),
    other.is_adjusted_from(straight, curve, options)
  require strayed.flurry?.id() == id, straight.flurry?.id() == id
  require other.flurry?.correction() == one.flurry?.correction()
  require one.is_left_by_the_rules(curve, options), other.is_left_by_the_rules(curve, options)

  claim one.corrections == other.corrections and one.listed_spec() == other.listed_spec()

  if one.flurry is some(flurry)
      and strayed.flurry is some(detour)
      and straight.flurry is some(direct) {
    (latest, listed) = (flurry.correction(), one.ledger.listed_spec([]))
    either_ending_will_do(first, one.ledger, other.ledger, curve, options, latest)
    if first.flurry?.id() == id {
      rejudging_twice(
        first.since(),
        detour.since,
        one.since(),
        curve,
        options,
        detour.correction(),
        latest,
        listed,
      )
      rejudging_twice(
        first.since(),
        direct.since,
        other.since(),
        curve,
        options,
        direct.correction(),
        latest,
        listed,
      )
      start = rules.left_by(curve, options, one.ledger.in_force_spec(flurry.taken_back), latest)
      either_rejudging_will_do(
        first.since(),
        one.since(),
        other.since(),
        curve,
        options,
        latest,
        listed,
        Case { start, taken_back: flurry.taken_back },
      )
    }
  }
}
