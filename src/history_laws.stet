// What a history means, and why each change keeps it sound.

part of history

// What `kept` returns.
pub spec fn History.all(self) -> [Correction] {
  if @flurry is some(flurry) { @ledger.kept + [flurry.correction] } else { @ledger.kept }
}

pub spec fn History.has_id(self, id: CorrectionId) -> Bool {
  @ledger.has_id(id) or @flurry?.correction.id == id
}

pub spec fn History.has_distinct_ids(self) -> Bool { have_distinct_ids(@all()) }

pub spec fn History.keeps_only_from(self, before: History) -> Bool {
  (every held in @all() { before.all().has(held) }) and every id: CorrectionId {
    if @has_id(id) { before.has_id(id) }
  }
}

// Whether, if that history's flurry has ended, what it took back is gone.
pub spec fn History.is_done_with(self, before: History) -> Bool {
  @flurry is not none or every id in before.set_aside() { not @has_id(id) }
}

// Those that the flurry has taken back so far.
pub spec fn History.set_aside(self) -> [CorrectionId] {
  if @flurry is some(flurry) { flurry.taken_back } else { [] }
}

spec fn History.overfills(self) -> Bool { @flurry is some(flurry) and flurry.overfills }

// What `open` returns.
pub spec fn History.opened(self) -> [Correction] { @ledger.listing(@set_aside()) }

// What `listed` returns.
pub spec fn History.on_list(self) -> [Correction] {
  flurry = @flurry else return @opened()
  (@opened() + [flurry.correction])[Int(flurry.overfills)..]
}

pub spec fn History.retires(self, newer: CorrectionId, older: CorrectionId) -> Bool {
  @ledger.retires(newer, older)
    or (@flurry is some(flurry)
      and newer == flurry.correction.id
      and flurry.contradicted.has(older))
}

// Those that would be in force if the ones with these ids were taken back.
pub spec fn History.without(self, gone: [CorrectionId]) -> [Correction] {
  @all().filter(held => @stands(held.id, gone))
}

spec fn History.stands(self, id: CorrectionId, gone: [CorrectionId]) -> Bool {
  not gone.has(id) and not @set_aside().has(id) and every newer: CorrectionId {
    gone.has(newer) or @set_aside().has(newer) or not @retires(newer, id)
  }
}

// Whether these ids leave out every correction that's final, or that the flurry has pushed off the
// list.
pub spec fn History.could_take_back(self, gone: [CorrectionId]) -> Bool {
  every id in gone {
    not @has_id(id) or @set_aside().has(id) or @on_list().any(held => held.id == id)
  }
}

// Whether this ledger is the history with its flurry entered.
pub spec fn History.ends_as(self, ledger: Ledger) -> Bool {
  (every id in @set_aside() { not ledger.has_id(id) })
    and (every held in ledger.kept { @all().has(held) })
    and ledger.listing([]) == @on_list()
    and ledger.without([]) == @corrections
    and every gone: AnyIds {
      if @could_take_back(gone.ids) { ledger.without(gone.ids) == @without(gone.ids) }
    }
}

// Whether an outcome, and what's then in force and listed, are what the rules make of its
// correction.
pub spec fn follows_from(
  outcome: Outcome,
  curve: Curve,
  options: Options,
  before: Ledger,
  in_force: [Correction],
  listed: [Correction],
) -> Bool {
  gone = outcome.taken_back.map(held => held.id)
  counted = before.listing(gone) + [outcome.correction]
  outcome.taken_back == rules.taken_back_by(curve, options, before.listing([]), outcome.correction)
    and outcome.retired == rules.retired_by(curve, options, before.without([]), outcome.correction)
    and in_force == rules.left_by(curve, options, before.without(gone), outcome.correction)
    and outcome.came_back
      == in_force.filter(held => not (before.without([]) + [outcome.correction]).has(held))
    and listed == counted[max(counted.size - 20, 0)..]
}

pub spec fn History.is_sound(self, limits: Limits) -> Bool {
  claim if result { are_consistent(@corrections, limits) and @has_distinct_ids() }

  @holds_together() and every held in @all() { limits.has(held.setting) }
}

pub spec fn History.is_narrowed_from(self, before: History, limits: Limits) -> Bool {
  @is_sound(limits)
    and @keeps_only_from(before)
    and @corrections == before.corrections
    and @flurry?.correction == before.flurry?.correction
    and if before.is_sound(limits) { identical(self, before) }
}

// What's true of every history, whatever its range.
pub spec fn History.holds_together(self) -> Bool {
  @is_coherent() and @fits_the_list() and @corrections == @without([])
}

// Whether its flurry could be entered in its ledger.
spec fn History.is_coherent(self) -> Bool {
  @ledger.is_sound()
    and if @flurry is some(flurry) {
      @ledger.can_add(flurry.correction, flurry.contradicted)
        and every id in flurry.taken_back { @ledger.is_listed(id) and flurry.contradicted.has(id) }
    }
}

// Only an old save's flurry overfills a list that's empty.
spec fn History.fits_the_list(self) -> Bool {
  size = @ledger.listing([]).size
  size <= most_listed
    and @on_list().size <= most_listed
    and if @overfills() {
      @set_aside().size == 0 and (size == 0 or size == most_listed)
    }
}

spec fn History.finalizes(self, before: History, finals: [Correction]) -> Bool {
  @ledger.finalizes(before.ledger, finals)
    and @flurry?.correction == before.flurry?.correction
    and (every id: CorrectionId {
      @set_aside().has(id) == (before.set_aside().has(id) and not before.ledger.loses(id, finals))
    })
    and if @flurry is some(now) and before.flurry is some(earlier) {
      every id: CorrectionId {
        now.contradicted.has(id)
          == (earlier.contradicted.has(id) and not before.ledger.loses(id, finals))
      }
    }
}

// Whether it has the same flurry, which contradicts the same ones of those that are left.
pub spec fn History.goes_on_from(self, before: History) -> Bool {
  flurry = @flurry else return before.flurry is none
  before.flurry is some(earlier)
    and flurry.correction == earlier.correction
    and (every held in @ledger.kept {
      before.ledger.kept.has(held)
        and flurry.contradicted.has(held.id) == earlier.contradicted.has(held.id)
    })
    and every id in flurry.taken_back { earlier.taken_back.has(id) }
}

// Whether it's the same but for corrections that it has dropped.
spec fn History.forgets(self, before: History, gone: Set<CorrectionId>) -> Bool {
  @flurry?.correction == before.flurry?.correction
    and @overfills() == before.overfills()
    and @ledger.kept == before.ledger.kept.filter(held => not gone.has(held.id))
    and @all() == before.all().filter(held => not gone.has(held.id))
    and @opened() == before.opened().filter(held => not gone.has(held.id))
    and @ledger.listing([]) == before.ledger.listing([]).filter(held => not gone.has(held.id))
    and (every id: CorrectionId {
      @set_aside().has(id) == (before.set_aside().has(id) and not gone.has(id))
    })
    and every a: CorrectionId {
      every b: CorrectionId {
        @retires(a, b) == (before.retires(a, b) and not gone.has(a) and not gone.has(b))
      }
    }
}

// Whether the flurry contradicts just what the rule says, which a load may change.
pub spec fn History.is_judged_by(self, curve: Curve, options: Options) -> Bool {
  flurry = @flurry else return true
  every older in @ledger.kept {
    flurry.contradicted.has(older.id) == rules.clash(curve, options, older, flurry.correction)
  }
}

// `absent` is the ids in `gone` and those that the flurry has taken back.
proof fn the_flurry_comes_last(history: History, gone: [CorrectionId], absent: [CorrectionId]) {
  require history.is_coherent()
  require every id: CorrectionId {
    absent.has(id) == (gone.has(id) or history.set_aside().has(id))
  }

  spec rest = history.ledger.without(absent)
  claim history.without(gone)
    == if history.flurry is some(flurry) and not gone.has(flurry.correction.id) {
      rest.filter(held => not flurry.contradicted.has(held.id)) + [flurry.correction]
    } else {
      rest
    }

  kept = history.ledger.kept
  if history.flurry is some(flurry) {
    prove history.stands(flurry.correction.id, gone) == not gone.has(flurry.correction.id)
  }

  if history.flurry is some(flurry) and not gone.has(flurry.correction.id) {
    filter_twice(
      kept,
      held => history.ledger.stands(held.id, absent),
      held => not flurry.contradicted.has(held.id),
      held => history.stands(held.id, gone),
    )
  } else {
    filter_same(
      kept,
      held => history.ledger.stands(held.id, absent),
      held => history.stands(held.id, gone),
    )
  }
}

proof fn entering_changes_no_view(before: History, after: History) {
  require before.is_coherent(), after.flurry is none
  require after.ledger.kept == before.all().filter(held => not before.set_aside().has(held.id))
  require every id: CorrectionId {
    after.ledger.is_listed(id)
      == ((before.ledger.is_listed(id) or before.flurry?.correction.id == id)
        and not before.set_aside().has(id))
  }

  require every a: CorrectionId {
    every b: CorrectionId {
      after.retires(a, b)
        == (before.retires(a, b)
          and not before.set_aside().has(a)
          and not before.set_aside().has(b))
    }
  }

  claim if before.flurry is some(flurry) {
    after.opened() == before.opened() + [flurry.correction]
  } by {
    if before.flurry is some(flurry) {
      filter_twice(
        before.all(),
        held => not before.set_aside().has(held.id),
        held => after.ledger.is_listed(held.id) and not after.set_aside().has(held.id),
        held => after.ledger.is_listed(held.id),
      )
      filter_join(before.ledger.kept, [flurry.correction], held => after.ledger.is_listed(held.id))
    }
  }

  claim every gone: AnyIds { after.without(gone.ids) == before.without(gone.ids) } by {
    filter_twice(
      before.all(),
      held => not before.set_aside().has(held.id),
      held => after.stands(held.id, gone.ids),
      held => before.stands(held.id, gone.ids),
    )
  }
}

proof fn thinning_thins_the_list(
  before: History,
  after: History,
  keeps: fn(CorrectionId) -> Bool,
  stays_listed: fn(CorrectionId) -> Bool,
) {
  require after.ledger.kept == before.ledger.kept.filter(held => keeps(held.id))
  require every id: CorrectionId {
    after.ledger.is_listed(id) == (before.ledger.is_listed(id) and stays_listed(id))
      and (if after.ledger.is_listed(id) {
        keeps(id) and after.set_aside().has(id) == before.set_aside().has(id)
      })
  }

  claim after.opened() == before.opened().filter(held => stays_listed(held.id)) by {
    thinning_thins_a_list(
      before.ledger,
      after.ledger,
      keeps,
      stays_listed,
      before.set_aside(),
      after.set_aside(),
    )
  }

  claim after.ledger.listing([])
      == before.ledger.listing([]).filter(held => stays_listed(held.id)) by {
    thinning_thins_a_list(before.ledger, after.ledger, keeps, stays_listed, [], [])
  }
}

proof fn thinning_thins_a_list(
  before: Ledger,
  after: Ledger,
  keeps: fn(CorrectionId) -> Bool,
  stays_listed: fn(CorrectionId) -> Bool,
  was_absent: [CorrectionId],
  absent: [CorrectionId],
) {
  require after.kept == before.kept.filter(held => keeps(held.id))
  require every id: CorrectionId {
    after.is_listed(id) == (before.is_listed(id) and stays_listed(id))
      and (if after.is_listed(id) { keeps(id) and absent.has(id) == was_absent.has(id) })
  }

  claim after.listing(absent) == before.listing(was_absent).filter(held => stays_listed(held.id))

  filter_twice(
    before.kept,
    held => keeps(held.id),
    held => after.is_listed(held.id) and not absent.has(held.id),
    held => after.is_listed(held.id) and not absent.has(held.id),
  )
  filter_twice(
    before.kept,
    held => before.is_listed(held.id) and not was_absent.has(held.id),
    held => stays_listed(held.id),
    held => after.is_listed(held.id) and not absent.has(held.id),
  )
}

proof fn what_finality_leaves(before: History, after: History, count: Int, finals: [Correction]) {
  require before.is_coherent(), 0 <= count <= before.opened().size
  require finals == before.opened()[..count], after.finalizes(before, finals)
  claim after.opened() == before.opened()[count..] by {
    filter_cuts(before.opened(), count, held => after.ledger.is_listed(held.id))
  }

  claim after.ledger.listing([]).size <= before.ledger.listing([]).size
  claim every id: CorrectionId {
    if before.ledger.is_listed(id) and not after.ledger.is_listed(id) {
      before.set_aside().has(id) or finals.any(held => held.id == id)
    }
  }

  the_oldest_retire_none_later(before.ledger, before.set_aside(), count)
  thinning_thins_the_list(
    before,
    after,
    id => not before.ledger.loses(id, finals),
    id => after.ledger.is_listed(id),
  )
}

// What's dropped was retired for good, and retired nothing that would be in force without it.
proof fn finality_changes_no_view(
  before: History,
  after: History,
  finals: [Correction],
  gone: [CorrectionId],
) {
  require after.finalizes(before, finals),
    every held in finals {
      not gone.has(held.id) and not before.set_aside().has(held.id)
    }

  require every id: CorrectionId {
    if before.ledger.is_listed(id) and not after.ledger.is_listed(id) {
      before.set_aside().has(id) or finals.any(held => held.id == id)
    }
  }

  require after.all() == before.all().filter(held => not before.ledger.loses(held.id, finals))
  require if before.flurry is some(flurry) { not before.ledger.loses(flurry.correction.id, finals) }

  claim after.without(gone) == before.without(gone) by {
    filter_twice(
      before.all(),
      held => not before.ledger.loses(held.id, finals),
      held => after.stands(held.id, gone),
      held => before.stands(held.id, gone),
    )
  }

  claim if every id in before.set_aside() { gone.has(id) } {
    after.ledger.without(gone) == before.ledger.without(gone)
  } by {
    filter_twice(
      before.ledger.kept,
      held => not before.ledger.loses(held.id, finals),
      held => after.ledger.stands(held.id, gone),
      held => before.ledger.stands(held.id, gone),
    )
  }
}

proof fn a_flurry_changes_no_earlier_view(history: History) {
  require history.flurry is none
  claim every gone: AnyIds {
    history.without(gone.ids) == history.ledger.without(gone.ids)
  } by {
    filter_same(
      history.ledger.kept,
      held => history.stands(held.id, gone.ids),
      held => history.ledger.stands(held.id, gone.ids),
    )
  }
}

proof fn an_id_stands_for_one(history: History) {
  require history.is_coherent()
  claim every a in history.all() {
    every b in history.all() { a.id != b.id or a == b }
  }
}

// The flurry is what `record` makes of a correction.
proof fn a_flurry_fits(
  history: History,
  curve: Curve,
  options: Options,
  newer: Correction,
  taken_back: [Correction],
) {
  spec ledger = history.ledger
  spec gone = taken_back.map(held => held.id)

  require ledger.is_sound(), ledger.listing([]).size <= most_listed, not ledger.has_id(newer.id)
  require taken_back == rules.taken_back_by(curve, options, ledger.listing([]), newer)
  require history.flurry is some(flurry)
    and flurry.correction == newer
    and flurry.taken_back == gone
    and flurry.overfills == (taken_back.size == 0 and ledger.listing([]).size == most_listed)
    and every id: CorrectionId {
      flurry.contradicted.has(id)
        == any older in ledger.kept { older.id == id and rules.clash(curve, options, older, newer) }
    }

  claim history.is_coherent() by {
    prove every older in ledger.kept {
      newer.can_stand_with(older) or rules.clash(curve, options, older, newer)
    } by {
      what_cannot_stand_clashes(curve, options, older, newer)
    }
  }

  claim history.fits_the_list() and history.is_judged_by(curve, options)

  spec counted = ledger.listing(gone) + [newer]
  claim history.on_list() == counted[max(counted.size - 20, 0)..]

  absent_ones_leave_the_list(ledger, gone)
  if taken_back.size > 0 {
    prove ledger.listing([]).has(taken_back[0]) and gone.has(taken_back[0].id)
  }
}

proof fn a_flurry_retires_by_the_rules(
  history: History,
  curve: Curve,
  options: Options,
  gone: [CorrectionId],
  absent: [CorrectionId],
) {
  require history.is_coherent(), history.is_judged_by(curve, options)
  require every id: CorrectionId {
    absent.has(id) == (gone.has(id) or history.set_aside().has(id))
  }

  spec rest = history.ledger.without(absent)
  claim history.without(gone)
    == if history.flurry is some(flurry) and not gone.has(flurry.correction.id) {
      rules.left_by(curve, options, rest, flurry.correction)
    } else {
      rest
    }

  the_flurry_comes_last(history, gone, absent)
  if history.flurry is some(flurry) {
    filter_same(
      rest,
      held => not flurry.contradicted.has(held.id),
      held => not rules.clash(curve, options, held, flurry.correction),
    )
  }
}

proof fn the_pushed_off_is_not_listed(history: History) {
  require history.is_coherent(), history.overfills()

  claim if history.flurry is some(flurry) {
    oldest = (history.opened().first() else flurry.correction).id
    history.has_id(oldest)
      and not history.set_aside().has(oldest)
      and every held in history.on_list() { held.id != oldest }
  }
}

proof fn forgetting_takes_back(
  before: History,
  after: History,
  gone: Set<CorrectionId>,
  id: CorrectionId,
) {
  require after.forgets(before, gone), before.fits_the_list(), not before.overfills()
  require before.flurry?.correction.id != id,
    every other: CorrectionId { gone.has(other) == (other == id) }
  claim after.without([]) == before.without([id]) by {
    filter_twice(
      before.all(),
      held => not gone.has(held.id),
      held => after.stands(held.id, []),
      held => before.stands(held.id, [id]),
    )
  }

  claim after.on_list() == before.on_list().filter(held => held.id != id) by {
    filter_same(before.opened(), held => not gone.has(held.id), held => held.id != id)
    if before.flurry is some(flurry) {
      filter_join(before.opened(), [flurry.correction], held => held.id != id)
    }
  }

  claim after.fits_the_list() and not after.has_id(id)
}

proof fn forgetting_removes(before: History, after: History, gone: Set<CorrectionId>) {
  require after.forgets(before, gone), before.is_coherent(), before.fits_the_list()
  require if before.flurry is some(flurry) { not gone.has(flurry.correction.id) }
  require every held in before.opened() { not gone.has(held.id) }
  claim after.without([]) == before.without([]).filter(held => not gone.has(held.id)) by {
    prove every id in gone {
      not before.ledger.is_listed(id) or before.set_aside().has(id)
    }

    filter_twice(
      before.all(),
      held => not gone.has(held.id),
      held => after.stands(held.id, []),
      held => not gone.has(held.id) and before.stands(held.id, []),
    )
    filter_twice(
      before.all(),
      held => before.stands(held.id, []),
      held => not gone.has(held.id),
      held => not gone.has(held.id) and before.stands(held.id, []),
    )
  }

  claim after.on_list() == before.on_list()
  claim after.fits_the_list() by {
    if before.overfills() {
      prove before.opened() == before.ledger.listing([])
      prove after.ledger.listing([]) == before.ledger.listing([])
      prove if after.set_aside().size > 0 { before.set_aside().has(after.set_aside()[0]) }
    }
  }

  claim every id in gone { not after.has_id(id) }

  filter_all(before.opened(), held => not gone.has(held.id))
}

proof fn what_cannot_stand_clashes(
  curve: Curve,
  options: Options,
  older: Correction,
  newer: Correction,
) {
  claim newer.can_stand_with(older) or rules.clash(curve, options, older, newer)
}

// The list of those in force plays no part in working out what it should be.
proof fn the_cache_changes_no_view(one: History, other: History) {
  require identical(one.ledger, other.ledger), identical(one.flurry, other.flurry)
  claim one.without([]) == other.without([]) and one.on_list() == other.on_list()
  claim one.is_coherent() == other.is_coherent() and one.fits_the_list() == other.fits_the_list()

  filter_same(one.all(), held => one.stands(held.id, []), held => other.stands(held.id, []))
}

// Nothing contradicts the newest that's listed, so a context with none in force has nothing at all.
pub proof fn none_in_force_means_none_kept(history: History) {
  require history.holds_together()
  claim if history.corrections.is_empty() { identical(history, History()) }

  the_flurry_comes_last(history, [], history.set_aside())
  if history.flurry is none and history.ledger.kept.last() is some(last) {
    prove history.ledger.stands(last.id, [])
  }

  none_kept_means_none_listed(history.ledger)
}

proof fn taking_back_retires_nothing(history: History, id: CorrectionId) {
  claim every held in history.without([]) { held.id == id or history.without([id]).has(held) }
}

// What a flurry does depends only on what `ends_as` says of the ledger that it starts from.
pub proof fn either_ending_will_do(
  history: History,
  one: Ledger,
  other: Ledger,
  curve: Curve,
  options: Options,
  newer: Correction,
) {
  require identical(one, other) or (history.ends_as(one) and history.ends_as(other))

  spec gone = rules.taken_back_by(curve, options, one.listing([]), newer).map(held => held.id)
  claim one.listing([]) == other.listing([])
  claim one.without(gone) == other.without(gone) and one.listing(gone) == other.listing(gone)

  if not identical(one, other) {
    prove history.could_take_back(gone)

    // The same goes for both, and so their lists are the same without those that are gone.
    absent_ones_leave_the_list(one, gone)
    absent_ones_leave_the_list(other, gone)
  }
}
