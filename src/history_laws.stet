// What a history means, and why each change keeps it sound.

part of history

// What `kept` returns.
pub spec fn History.all(self) -> [Correction] {
  if @flurry is some(flurry) {
    @ledger.kept() + corrections_in(flurry.events())
  } else {
    @ledger.kept()
  }
}

pub spec fn History.has_id(self, id: CorrectionId) -> Bool {
  @ledger.has_id(id) or @flurry?.entry.correction.id == id
}

pub spec fn History.has_distinct_ids(self) -> Bool { have_distinct_ids(@all()) }

pub spec fn History.keeps_only_from(self, before: History) -> Bool {
  (every held in @all() { before.all().has(held) }) and every id: CorrectionId {
    if @has_id(id) { before.has_id(id) }
  }
}

// Whether, if that history's flurry has ended, what it took back is gone.
pub spec fn History.is_done_with(self, before: History) -> Bool {
  @flurry is not none or every id in before.set_aside() { not @has_id(id) }
}

// Those that the flurry has taken back so far.
pub spec fn History.set_aside(self) -> [CorrectionId] {
  if @flurry is some(flurry) { flurry.taken_back } else { [] }
}

spec fn History.overfills(self) -> Bool { @flurry is some(flurry) and flurry.overfills }

// What `open` returns.
pub spec fn History.opened(self) -> [Correction] { @ledger.listing(@set_aside()) }

// What `listed` returns.
pub spec fn History.on_list(self) -> [Correction] {
  flurry = @flurry else return @opened()
  (@opened() + [flurry.entry.correction])[Int(flurry.overfills)..]
}

// Whether a listed correction contradicts an older one, as that was judged when it was made.
pub spec fn History.retires(self, newer: CorrectionId, older: Correction) -> Bool {
  @ledger.contradicts(newer, older)
    or (@flurry is some(flurry)
      and newer == flurry.entry.correction.id
      and not flurry.entry.spares(older))
}

// Those that would be in force if the ones with these ids were taken back.
pub spec fn History.without(self, gone: [CorrectionId]) -> [Correction] {
  flurry = @flurry else return @ledger.without(gone)
  absent = gone + flurry.taken_back
  copies = @ledger.copies_of(flurry.entry.correction)
  event.after(
    @ledger.without(absent).filter(held => not copies.has(held.id)),
    flurry.events(),
    absent,
  )
}

// Whether these ids leave out every correction that's final, or that the flurry has pushed off the
// list.
pub spec fn History.could_take_back(self, gone: [CorrectionId]) -> Bool {
  every id in gone {
    not @has_id(id) or @set_aside().has(id) or @on_list().any(held => held.id == id)
  }
}

// Whether this ledger is the history with its flurry entered.
pub spec fn History.ends_as(self, ledger: Ledger) -> Bool {
  (every id in @set_aside() { not ledger.has_id(id) })
    and (every held in ledger.kept() { @all().has(held) })
    and ledger.listing([]) == @on_list()
    and ledger.without([]) == @corrections
    and every gone: AnyIds {
      if @could_take_back(gone.ids) { ledger.without(gone.ids) == @without(gone.ids) }
    }
}

// Whether an outcome, and what's then in force and listed, are what the rules make of its
// correction.
pub spec fn follows_from(
  outcome: Outcome,
  curve: Curve,
  options: Options,
  before: Ledger,
  in_force: [Correction],
  listed: [Correction],
) -> Bool {
  gone = outcome.taken_back.map(held => held.id)
  counted = before.listing(gone) + [outcome.correction]
  outcome.taken_back == rules.taken_back_by(curve, options, before.listing([]), outcome.correction)
    and outcome.retired == rules.retired_by(curve, options, before.without([]), outcome.correction)
    and in_force == rules.left_by(curve, options, before.without(gone), outcome.correction)
    and outcome.came_back
      == in_force.filter(held => not (before.without([]) + [outcome.correction]).has(held))
    and listed == counted[max(counted.size - 20, 0)..]
}

pub spec fn History.is_sound(self, limits: Limits) -> Bool {
  claim if result { are_consistent(@corrections, limits) and @has_distinct_ids() }

  @holds_together() and every held in @all() { limits.has(held.setting) }
}

pub spec fn History.is_narrowed_from(self, before: History, limits: Limits) -> Bool {
  @is_sound(limits)
    and @keeps_only_from(before)
    and @corrections == before.corrections
    and @flurry?.entry.correction == before.flurry?.entry.correction
    and if before.is_sound(limits) { identical(self, before) }
}

// What's true of every history, whatever its range.
pub spec fn History.holds_together(self) -> Bool {
  @is_coherent() and @fits_the_list() and @corrections == @without([])
}

// Whether its flurry could be entered in its ledger.
spec fn History.is_coherent(self) -> Bool {
  @ledger.is_sound()
    and if @flurry is some(flurry) {
      not @ledger.has_id(flurry.entry.correction.id) and flurry.can_follow(@ledger)
    }
}

// Only an old save's flurry overfills a list that's empty.
spec fn History.fits_the_list(self) -> Bool {
  size = @ledger.listing([]).size
  size <= most_listed
    and @on_list().size <= most_listed
    and if @overfills() {
      @set_aside().size == 0 and (size == 0 or size == most_listed)
    }
}

// Whether it has the same flurry, which has taken back no more.
pub spec fn History.goes_on_from(self, before: History) -> Bool {
  flurry = @flurry else return before.flurry is none
  before.flurry is some(earlier)
    and flurry.entry == earlier.entry
    and every id in flurry.taken_back { earlier.taken_back.has(id) }
}

// Whether the flurry contradicts just what the rule says, which a load may change.
pub spec fn History.is_judged_by(self, curve: Curve, options: Options) -> Bool {
  flurry = @flurry else return true
  every older in @ledger.kept() {
    flurry.entry.spares(older) != rules.clash(curve, options, older, flurry.entry.correction)
  }
}

proof fn a_flurry_retires_by_the_rules(
  history: History,
  curve: Curve,
  options: Options,
  gone: [CorrectionId],
  absent: [CorrectionId],
) {
  require history.is_coherent(), history.is_judged_by(curve, options)
  require every id: CorrectionId {
    absent.has(id) == (gone.has(id) or history.set_aside().has(id))
  }

  spec rest = history.ledger.without(absent)
  claim history.without(gone)
    == if history.flurry is some(flurry) and not gone.has(flurry.entry.correction.id) {
      rules.left_by(curve, options, rest, flurry.entry.correction)
    } else {
      rest
    }
}

proof fn what_cannot_stand_clashes(
  curve: Curve,
  options: Options,
  older: Correction,
  newer: Correction,
) {
  claim newer.can_stand_with(older) or rules.clash(curve, options, older, newer)
}

// Nothing contradicts the newest that's listed, so a context with none in force has nothing at all.
pub proof fn none_in_force_means_none_kept(history: History) {
  require history.holds_together()
  claim if history.corrections.is_empty() { identical(history, History()) }
}

// What a flurry does depends only on what `ends_as` says of the ledger that it starts from.
pub proof fn either_ending_will_do(
  history: History,
  one: Ledger,
  other: Ledger,
  curve: Curve,
  options: Options,
  newer: Correction,
) {
  require identical(one, other) or (history.ends_as(one) and history.ends_as(other))

  spec gone = rules.taken_back_by(curve, options, one.listing([]), newer).map(held => held.id)
  claim one.listing([]) == other.listing([])
  claim one.without(gone) == other.without(gone) and one.listing(gone) == other.listing(gone)

  if not identical(one, other) {
    prove history.could_take_back(gone)

    // The same goes for both, and so their lists are the same without those that are gone.
    absent_ones_leave_the_list(one, gone)
    absent_ones_leave_the_list(other, gone)
  }
}
