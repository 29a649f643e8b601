// What it means to copy into a history, and why that costs it no correction.

part of history

// Whether these fit one curve, and have ids of their own.
spec fn History.can_copy_in(self, copies: [Correction]) -> Bool {
  (every held in copies { not @stores_id(held.id) })
    and have_distinct_ids(copies)
    and stand_together(copies)
}

// The copies that nothing contradicts of what would be in force without those that are gone, and
// that aren't the same choice as one of those.
pub spec fn History.copies_let_in(
  self,
  curve: Curve,
  options: Options,
  copies: [Correction],
  gone: [CorrectionId],
) -> [Correction] {
  copies.filter(held => @lets_in(curve, options, held, gone))
}

spec fn History.lets_in(
  self,
  curve: Curve,
  options: Options,
  held: Correction,
  gone: [CorrectionId],
) -> Bool {
  (every own in @in_force_spec(gone) { not rules.clash(curve, options, own, held) })
    and every own in @listed_spec() { not (gone.has(own.id) and own.is_same_choice(held)) }
}

// Whether whichever of its own are taken back, it has the rest after the copies that they let in.
pub spec fn History.is_copied_into(
  self,
  before: History,
  curve: Curve,
  options: Options,
  copies: [Correction],
) -> Bool {
  every gone: AnyIds {
    if before.could_take_back(gone.ids) {
      @in_force_spec(gone.ids)
        == before.copies_let_in(curve, options, copies, gone.ids) + before.in_force_spec(gone.ids)
    }
  }
}

// Whether it has all that was in force, or would be after any taking back, and any flurry starts
// from what it did.
pub spec fn History.loses_nothing_of(self, before: History) -> Bool {
  (if @flurry is not none { identical(@ledger, before.ledger) }) and every gone: AnyIds {
    if before.could_take_back(gone.ids) {
      every held in before.in_force_spec(gone.ids) { @in_force_spec(gone.ids).has(held) }
    }
  }
}

spec fn History.judges(
  self,
  entries: [Entry],
  curve: Curve,
  options: Options,
  copies: [Correction],
) -> Bool {
  entries.map(entry => entry.correction) == copies and every entry in entries {
    is_judged(entry, curve, options, @stored_spec()) and has_originals(entry, @listed_spec())
  }
}

// Whether it's that history and then this event, whichever listed ones are taken back.
spec fn History.is_followed_by(self, before: History, event: Event) -> Bool {
  (if @flurry is not none { identical(@ledger, before.ledger) }) and every gone: AnyIds {
    if before.could_take_back(gone.ids) {
      @in_force_spec(gone.ids)
        == event.apply_spec(before.in_force_spec(gone.ids), gone.ids + before.taken_back())
    }
  }
}

proof fn copies_join_a_flurry(before: History, history: History, copying: Event) {
  require before.is_coherent(), before.fits_the_list(), copying is :copied(_)
  require have_distinct_ids(before.stored_spec() + copying.corrections_spec()),
    stand_together(copying.corrections_spec())
  require identical(history.ledger, before.ledger), history.flurry?.entry == before.flurry?.entry
  require history.taken_back() == before.taken_back(), history.overfills() == before.overfills()
  require before.flurry is some(flurry)
    and is_thinned(
      history.since(),
      flurry.since + [copying],
      before.ledger.stored_spec() + [flurry.correction()],
    )
    and every case: Case {
      if case.fits(before.ledger.stored_spec() + [flurry.correction()], :some_in_force) {
        replay_spec(case.start, history.since(), case.taken_back) == copying.apply_spec(
          replay_spec(case.start, flurry.since, case.taken_back),
          case.taken_back,
        )
      }
    }

  claim history.is_coherent() and history.fits_the_list() and history.lists_as(before)
  claim history.adds_only(before, copying.corrections_spec())
  claim history.is_followed_by(before, copying)

  if before.flurry is some(earlier) and history.flurry is some(flurry) {
    what_a_flurry_brings(earlier)
    what_a_flurry_brings(flurry)
    prove is_among(history.stored_spec(), before.stored_spec() + copying.corrections_spec())
    fewer_have_distinct_ids(
      history.stored_spec(),
      before.stored_spec() + copying.corrections_spec(),
    )
    prove every held: Correction {
      if history.is_live(held) { before.is_live(held) or copying.corrections_spec().has(held) }
    } by {
      what_is_unremoved(before.ledger.events, held)
    }

    prove every gone: AnyIds {
      history.in_force_spec(gone.ids)
        == copying.apply_spec(before.in_force_spec(gone.ids), gone.ids + before.taken_back())
    } by {
      a_flurry_comes_midway(before, earlier, gone.ids)
      a_flurry_comes_midway(history, flurry, gone.ids)
      case = Case {
        start: before.midway(earlier, gone.ids + earlier.taken_back),
        taken_back: gone.ids + earlier.taken_back,
      }

      prove history.midway(flurry, case.taken_back) == case.start
      prove replay_spec(case.start, flurry.since, case.taken_back) == copying.apply_spec(
        replay_spec(case.start, earlier.since, case.taken_back),
        case.taken_back,
      )
    }
  }
}

proof fn copies_join_a_ledger(before: History, history: History, added: Ledger, copying: Event) {
  spec ledger = history.ledger

  require before.is_coherent(),
    before.fits_the_list(),
    before.flurry is none,
    history.flurry is none
  require copying is :copied(_), added.adds(before.ledger, [copying])
  require ledger.is_sound(),
    ledger.stands_for(added),
    ledger.listed_ids == added.listed_ids,
    ledger.listed_spec([]) == added.listed_spec([])

  claim history.is_coherent() and history.fits_the_list() and history.lists_as(before)
  claim history.adds_only(before, copying.corrections_spec())
  claim history.is_followed_by(before, copying)

  what_one_event_does(copying)
  fewer_have_distinct_ids(ledger.stored_spec(), before.stored_spec() + copying.corrections_spec())
  prove every gone: AnyIds {
    if before.could_take_back(gone.ids) {
      ledger.in_force_spec(gone.ids) == copying.apply_spec(before.in_force_spec(gone.ids), gone.ids)
    }
  } by {
    prove before.ledger.lists(gone.ids) and ledger.lists(gone.ids)
    prove added.in_force_spec(gone.ids)
      == replay_spec(before.ledger.in_force_spec(gone.ids), [copying], gone.ids)
  }
}

proof fn judged_copies_get_in_by_the_rules(
  history: History,
  curve: Curve,
  options: Options,
  copies: [Correction],
  entries: [Entry],
  gone: [CorrectionId],
) {
  spec taken_back = gone + history.taken_back()

  require history.is_coherent(), history.judges(entries, curve, options, copies)

  claim let_in_spec(entries, history.in_force_spec(gone), taken_back)
    == history.copies_let_in(curve, options, copies, gone)
  claim let_in_spec(entries, history.in_force_spec(gone), gone)
    == history.copies_let_in(curve, options, copies, gone)

  what_would_be_in_force(history, gone)
  what_a_history_lists(history)
  prove every own in history.listed_spec() { not history.taken_back().has(own.id) }
  prove every entry in entries {
    entry.gets_in(history.in_force_spec(gone), gone)
      == history.lets_in(curve, options, entry.correction, gone)
  } by {
    prove every own in history.listed_spec() {
      if own.is_same_choice(entry.correction) { entry.originals.has(own.id) }
    }
  }

  filter_same(
    entries,
    entry => entry.gets_in(history.in_force_spec(gone), taken_back),
    entry => entry.gets_in(history.in_force_spec(gone), gone),
  )
  filter_then_map(
    entries,
    entry => entry.gets_in(history.in_force_spec(gone), gone),
    entry => entry.correction,
    held => history.lets_in(curve, options, held, gone),
  )
}

proof fn judged_copies_are_let_in(
  before: History,
  history: History,
  curve: Curve,
  options: Options,
  copies: [Correction],
  entries: List<Entry>,
) {
  require before.holds_together(), before.judges(entries, curve, options, copies)
  require history.is_followed_by(before, Event.copied(entries))
  claim history.is_copied_into(before, curve, options, copies) and history.loses_nothing_of(before)
  claim let_in_spec(entries, before.corrections, [])
    == before.copies_let_in(curve, options, copies, [])
  claim history.in_force_spec([])
    == before.copies_let_in(curve, options, copies, []) + before.corrections

  prove every gone: AnyIds {
    if before.could_take_back(gone.ids) {
      history.in_force_spec(gone.ids)
        == before.copies_let_in(curve, options, copies, gone.ids) + before.in_force_spec(gone.ids)
    }
  } by {
    judged_copies_get_in_by_the_rules(before, curve, options, copies, entries, gone.ids)
  }
}
