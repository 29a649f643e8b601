// What a history means.

part of history

spec fn Flurry.events_spec(self) -> [Event] { [Event.made(@entry)] + @since }

pub spec fn History.stored_spec(self) -> [Correction] {
  if @flurry is some(flurry) {
    @ledger.stored_spec() + corrections_in_spec(flurry.events_spec())
  } else {
    @ledger.stored_spec()
  }
}

// Whether it has a correction with this id at all, live or not.
pub spec fn History.stores_id(self, id: CorrectionId) -> Bool {
  any held in @stored_spec() { held.id == id }
}

pub spec fn History.has_distinct_ids(self) -> Bool { have_distinct_ids(@stored_spec()) }

// Whether it's in force, is listed or may yet return. One that's been removed is none of those,
// even while it's kept for the sake of an earlier copying.
pub spec fn History.is_live(self, held: Correction) -> Bool {
  @ledger.listed_spec([]).has(held)
    or is_unremoved(@ledger.has_unremoved(held) or @flurry?.correction() == held, @since(), held)
}

pub spec fn History.has_live_id(self, id: CorrectionId) -> Bool {
  opaque

  any held in @stored_spec() { held.id == id and @is_live(held) }
}

// Whether it's a copy whose copying could yet turn out otherwise.
pub spec fn History.is_undecided(self, held: Correction) -> Bool {
  is_copied(@ledger.events, held) or is_copied(@since(), held)
}

pub spec fn History.keeps_only_from(self, before: History) -> Bool { @adds_only(before, []) }

pub spec fn History.adds_only(self, before: History, added: [Correction]) -> Bool {
  (every held in @stored_spec() { before.stored_spec().has(held) or added.has(held) })
    and every held: Correction {
      if @is_live(held) { before.is_live(held) or added.has(held) }
    }
}

// Whether, if that history's flurry has ended, what it took back is gone.
pub spec fn History.is_done_with(self, before: History) -> Bool {
  @flurry is not none or every id in before.taken_back() { not @stores_id(id) }
}

// Whether all that's live was live before, and what a flurry took back only while that goes on.
pub spec fn History.revives_nothing_of(self, before: History) -> Bool {
  every id: CorrectionId {
    (if @stores_id(id) { before.stores_id(id) })
      and if @has_live_id(id) {
        before.has_live_id(id)
          and if before.taken_back().has(id) { @flurry?.id() == before.flurry?.id() }
      }
  }
}

proof fn keeping_less_revives_nothing(before: History, history: History) {
  require history.keeps_only_from(before), history.is_done_with(before)
  require history.flurry is none or history.flurry?.id() == before.flurry?.id()
  claim history.revives_nothing_of(before)
}

// Those that the flurry has taken back so far.
pub spec fn History.taken_back(self) -> [CorrectionId] {
  if @flurry is some(flurry) { flurry.taken_back } else { [] }
}

pub spec fn History.since(self) -> [Event] {
  if @flurry is some(flurry) { flurry.since } else { [] }
}

spec fn History.overfills(self) -> Bool { @flurry is some(flurry) and flurry.overfills }

spec fn History.has_flurry_among(self, ids: [CorrectionId]) -> Bool {
  @flurry is some(flurry) and ids.has(flurry.id())
}

pub spec fn History.earlier_listed_spec(self) -> [Correction] { @ledger.listed_spec(@taken_back()) }

pub spec fn History.listed_spec(self) -> [Correction] {
  flurry = @flurry else return @earlier_listed_spec()
  (@earlier_listed_spec() + [flurry.correction()])[Int(flurry.overfills)..]
}

// Whether a listed correction contradicts an older one, as that was judged when it was made.
pub spec fn History.was_judged_to_contradict(self, newer: CorrectionId, older: Correction) -> Bool {
  if @flurry is some(flurry) and newer == flurry.id() {
    not flurry.entry.spares(older)
  } else {
    @ledger.was_judged_to_contradict(newer, older)
  }
}

// Those that would be in force if the ones with these ids were taken back.
pub spec fn History.in_force_spec(self, gone: [CorrectionId]) -> [Correction] {
  flurry = @flurry else return @ledger.in_force_spec(gone)
  taken_back = gone + flurry.taken_back
  replay_spec(@start(flurry, taken_back), flurry.events_spec(), taken_back)
}

// What the flurry starts from. If it's taken back, its copies go too.
spec fn History.start(self, flurry: Flurry, taken_back: [CorrectionId]) -> [Correction] {
  if not taken_back.has(flurry.id()) { return @ledger.in_force_spec(taken_back) }
  @ledger.in_force_spec(taken_back)
    .filter(held => not @ledger.is_copy_of(held, flurry.correction()))
}

pub spec fn History.could_take_back(self, gone: [CorrectionId]) -> Bool {
  every id in gone { @listed_spec().any(held => held.id == id) }
}

pub spec fn History.is_sound(self, limits: Limits) -> Bool {
  claim if result {
    @has_distinct_ids() and have_distinct_ids(@corrections) and are_consistent(@corrections, limits)
  } by {
    what_a_history_has(self)
  }

  claim if result {
    every held in @corrections + @listed_spec() { @stored_spec().has(held) and @is_live(held) }
  } by {
    what_a_history_has(self)
  }

  @holds_together() and every held: Correction {
    if @is_live(held) { limits.has(held.setting) }
  }
}

pub spec fn History.is_narrowed_from(self, before: History, limits: Limits) -> Bool {
  @is_sound(limits)
    and @keeps_only_from(before)
    and @corrections == before.corrections
    and @flurry?.correction() == before.flurry?.correction()
    and @stays_tidy(before)
    and if before.is_sound(limits) { identical(self, before) }
}

// What's true of every history, whatever its range.
pub spec fn History.holds_together(self) -> Bool {
  @is_coherent() and @fits_the_list() and @corrections == @in_force_spec([])
}

// Whether its flurry could be entered in its ledger.
spec fn History.is_coherent(self) -> Bool {
  @ledger.is_sound() and @has_distinct_ids() and if @flurry is some(flurry) { flurry.fits(@ledger) }
}

spec fn Flurry.fits(self, ledger: Ledger) -> Bool {
  each_fits(@since) and can_come_after(@since, @id()) and every id in @taken_back {
    any held in ledger.listed_spec([]) { held.id == id and not @entry.spares(held) }
  }
}

spec fn History.fits_the_list(self) -> Bool {
  @ledger.listed_spec([]).size <= most_listed
    and @listed_spec().size <= most_listed
    and if @flurry is some(flurry) { flurry.overfills_rightly(@ledger) }
}

// Whether it only pushes one off a list that has no room for it.
spec fn Flurry.overfills_rightly(self, ledger: Ledger) -> Bool {
  if @overfills {
    @taken_back.size == 0
      and (ledger.listed_spec([]).size == most_listed or @predates_the_list_spec(ledger))
  }
}

// Whether it has the same flurry, which has taken back no more.
pub spec fn History.goes_on_from(self, before: History) -> Bool {
  flurry = @flurry else return before.flurry is none
  before.flurry is some(earlier)
    and flurry.entry == earlier.entry
    and (if earlier.since.is_empty() { flurry.since.is_empty() })
    and every id in flurry.taken_back { earlier.taken_back.has(id) }
}

// Whether it has the same list and flurry.
pub spec fn History.lists_as(self, before: History) -> Bool {
  @listed_spec() == before.listed_spec()
    and @ledger.listed_spec([]) == before.ledger.listed_spec([])
    and @flurry?.entry == before.flurry?.entry
    and @taken_back() == before.taken_back()
}

proof fn what_a_flurry_brings(flurry: Flurry) {
  claim corrections_in_spec(flurry.events_spec())
    == [flurry.correction()] + corrections_in_spec(flurry.since)
  claim every case: Case {
    replay_spec(case.start, flurry.events_spec(), case.taken_back) == replay_spec(
      Event.made(flurry.entry).apply_spec(case.start, case.taken_back),
      flurry.since,
      case.taken_back,
    )
  } by {
    replays_join(case.start, [Event.made(flurry.entry)], flurry.since, case.taken_back)
  }
}

// What's in force when the flurry's correction has been made, and before any copying after it.
spec fn History.midway(self, flurry: Flurry, taken_back: [CorrectionId]) -> [Correction] {
  Event.made(flurry.entry).apply_spec(@start(flurry, taken_back), taken_back)
}

proof fn a_flurry_comes_midway(history: History, flurry: Flurry, gone: [CorrectionId]) {
  spec taken_back = gone + flurry.taken_back

  require history.flurry == flurry

  claim history.in_force_spec(gone)
    == replay_spec(history.midway(flurry, taken_back), flurry.since, taken_back)
  claim every held in history.midway(flurry, taken_back) {
    held == flurry.correction()
      or (history.ledger.has_unremoved(held) and history.ledger.stored_spec().has(held))
  }

  what_is_in_force_is_unremoved(history.ledger.settled, history.ledger.events, taken_back)
}

// How the parts of a history that has a flurry add up.
proof fn a_flurry_has_its_own_ids(history: History, flurry: Flurry) {
  spec latest = flurry.correction()

  require history.is_coherent(), history.flurry == flurry

  claim history.stored_spec()
    == history.ledger.stored_spec() + [latest] + corrections_in_spec(flurry.since)
  claim not history.ledger.stores_id(latest.id)
  claim every held in corrections_in_spec(flurry.since) {
    held.id != latest.id and not history.ledger.stores_id(held.id)
  }

  claim history.ledger.lists(flurry.taken_back) and not history.ledger.is_listed(latest.id)

  what_a_flurry_brings(flurry)
  what_a_ledger_lists(history.ledger, [])
}

proof fn what_would_be_in_force(history: History, gone: [CorrectionId]) {
  require history.is_coherent()
  claim every held in history.in_force_spec(gone) {
    history.stored_spec().has(held) and history.is_live(held)
  }

  if history.flurry is some(flurry) {
    taken_back = gone + flurry.taken_back
    a_flurry_comes_midway(history, flurry, gone)
    what_a_flurry_brings(flurry)
    what_is_in_force_is_unremoved(history.midway(flurry, taken_back), flurry.since, taken_back)
    prove every held in history.in_force_spec(gone) { history.is_live(held) } by {
      what_is_unremoved(flurry.since, held)
    }
  }
}

proof fn what_is_in_force_is_in_order(history: History) {
  spec ledger = history.ledger

  require history.is_coherent()

  claim stand_together(history.in_force_spec([])) and have_distinct_ids(history.in_force_spec([]))
  claim if history.flurry is some(flurry) { history.in_force_spec([]).has(flurry.correction()) }

  what_is_in_force_fits(ledger.settled, ledger.events, history.taken_back())
  if history.flurry is some(flurry) {
    a_flurry_has_its_own_ids(history, flurry)
    what_is_in_force_fits(
      ledger.in_force_spec(flurry.taken_back),
      flurry.events_spec(),
      flurry.taken_back,
    )
    a_flurry_comes_midway(history, flurry, [])
    the_latest_stays(
      history.midway(flurry, flurry.taken_back),
      flurry.since,
      flurry.taken_back,
      flurry.correction(),
    )
  }

  fewer_have_distinct_ids(history.in_force_spec([]), history.stored_spec())
}

proof fn what_a_history_lists(history: History) {
  require history.is_coherent()
  claim every held in history.listed_spec() {
    history.stored_spec().has(held) and history.is_live(held)
  }

  claim history.earlier_listed_spec()
    == all_but(history.ledger.listed_spec([]), history.taken_back())
  claim every held in history.ledger.listed_spec([]) { history.stored_spec().has(held) }
  claim every id: CorrectionId {
    history.ledger.is_listed(id) == history.ledger.listed_spec([]).any(held => held.id == id)
  }

  claim history.ledger.lists(history.taken_back())
    and not history.has_flurry_among(history.ledger.listed_ids)

  what_a_ledger_lists(history.ledger, history.taken_back())
  what_a_ledger_lists(history.ledger, [])
  if history.flurry is some(flurry) {
    a_flurry_has_its_own_ids(history, flurry)
    what_is_in_force_is_in_order(history)
    what_would_be_in_force(history, [])
  }
}

pub proof fn what_a_history_has(history: History) {
  require history.holds_together()
  claim are_told_apart(history.stored_spec())
  claim stand_together(history.corrections) and have_distinct_ids(history.corrections)
  claim every held in history.corrections {
    history.stored_spec().has(held) and history.is_live(held)
  }

  claim every held in history.listed_spec() {
    history.stored_spec().has(held) and history.is_live(held)
  }

  claim if history.flurry is some(flurry) { history.corrections.has(flurry.correction()) }
  claim every held: Correction {
    if history.is_live(held) { history.stored_spec().has(held) }
  } by {
    what_is_unremoved(history.since(), held)
    what_is_unremoved(history.ledger.events, held)
    if history.flurry is some(flurry) { what_a_flurry_brings(flurry) }
  }

  what_is_in_force_is_in_order(history)
  what_would_be_in_force(history, [])
  what_a_history_lists(history)
}

proof fn the_listed_are_no_copies(history: History) {
  require history.is_coherent()
  claim every own in history.listed_spec() {
    (every held in corrections_in_spec(history.since()) { held.id != own.id })
      and every held in history.ledger.stored_spec() {
        held.id != own.id
          or not (history.ledger.settled.has(held) or is_copied(history.ledger.events, held))
      }
  }

  claim every held in history.ledger.stored_spec() + corrections_in_spec(history.since()) {
    history.stored_spec().has(held)
  }

  an_id_stands_for_one(history.ledger)
  if history.flurry is some(flurry) { a_flurry_has_its_own_ids(history, flurry) }
}
