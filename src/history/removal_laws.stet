// What a removal does to a history.

part of history

// Whether this is that history with these corrections removed.
spec fn History.has_removed(self, before: History, gone: [CorrectionId]) -> Bool {
  @holds_together()
    and @keeps_only_from(before)
    and @is_done_with(before)
    and (every held: Correction {
      if @is_live(held) { not gone.has(held.id) }
    })
    and @corrections == all_but(before.corrections, gone)
    and @is_listed_after(before, gone)
    and if before.has_flurry_among(gone) {
      @flurry is none
    } else {
      @goes_on_from(before) and @has_the_base_of(before, gone)
    }
}

// The same for one correction, which takes its copies with it if it's in force.
pub spec fn History.has_removed_one(self, before: History, id: CorrectionId) -> Bool {
  @holds_together()
    and @keeps_only_from(before)
    and @is_done_with(before)
    and not @has_live_id(id)
    and @corrections == before.corrections.filter(held => held.id != id)
    and @corrections.size
      == before.corrections.size - Int(before.corrections.any(held => held.id == id))
    and @listed_spec() == rules.listed_after(
      before.listed_spec(),
      id,
      older => before.was_judged_to_contradict(id, older),
    )
    and if before.flurry?.id() == id {
      @flurry is none
    } else {
      @goes_on_from(before) and any gone: List<CorrectionId> {
        before.are_the_same_choice(gone, id) and @has_the_base_of(before, gone)
      }
    }
}

// Whether each of these is that id, or stands for the same choice as the one in force with that id.
pub spec fn History.are_the_same_choice(self, ids: [CorrectionId], id: CorrectionId) -> Bool {
  every other in ids {
    other == id or any held in @corrections {
      held.id == id
        and any twin in @stored_spec() { twin.id == other and twin.is_same_choice(held) }
    }
  }
}

spec fn History.is_unlisted_twin(self, id: CorrectionId, original: Correction) -> Bool {
  not @listed_spec().any(held => held.id == id)
    and @flurry?.id() != id
    and any held in @stored_spec() { held.id == id and held.is_same_choice(original) }
}

proof fn a_copy_is_an_unlisted_twin(history: History, original: Correction, id: CorrectionId) {
  require history.is_coherent()
  claim every held: Correction {
    if held.id == id
        and held.is_same_choice(original)
        and (is_copied(history.since(), held)
          or (history.ledger.stored_spec().has(held)
            and history.ledger.is_copy_of(held, original))) {
      history.is_unlisted_twin(id, original)
    }
  }

  the_listed_are_no_copies(history)
  what_is_brought(history.since())
  if history.flurry is some(flurry) { a_flurry_has_its_own_ids(history, flurry) }
}

proof fn what_removing_one_does(
  before: History,
  history: History,
  id: CorrectionId,
  gone: List<CorrectionId>,
) {
  require before.holds_together(), history.has_removed(before, gone), gone.has(id)
  require every other in gone {
    other == id
      or any held in before.corrections { held.id == id and before.is_unlisted_twin(other, held) }
  }

  claim history.has_removed_one(before, id)

  what_a_history_has(before)
  correction.an_id_picks_out_one(before.corrections, id)
  prove before.are_the_same_choice(gone, id)
  filter_same(before.corrections, held => not gone.has(held.id), held => held.id != id)
}

// Whether its list is what the rule makes of that history's, if just one that was on it is removed.
pub spec fn History.is_listed_after(self, before: History, gone: [CorrectionId]) -> Bool {
  every id in gone {
    if every held in before.listed_spec() { held.id == id or not gone.has(held.id) } {
      @listed_spec() == rules.listed_after(
        before.listed_spec(),
        id,
        older => before.was_judged_to_contradict(id, older),
      )
    }
  }
}

// Whether each that's listed contradicts the same older ones in both.
spec fn History.judges_as(self, before: History) -> Bool {
  every held in @listed_spec() {
    every older: Correction {
      @was_judged_to_contradict(held.id, older) == before.was_judged_to_contradict(held.id, older)
    }
  }
}

// Whether a flurry with no copying during it starts from what it did, but for those that are gone.
// If it moves off what it has taken back, it loses no other either, except for a copy.
pub spec fn History.has_the_base_of(self, before: History, gone: [CorrectionId]) -> Bool {
  if before.flurry is not none and before.since().is_empty() {
    @ledger.in_force_spec(@taken_back())
        == all_but(before.ledger.in_force_spec(before.taken_back()), gone)
      and every held in before.ledger.in_force_spec([]) {
        gone.has(held.id)
          or before.taken_back().has(held.id)
          or before.is_undecided(held)
          or @ledger.in_force_spec([]).has(held)
      }
  }
}

proof fn an_ending_judges_alike(before: History, history: History) {
  require before.is_coherent(), before.ends_as(history.ledger), history.flurry is none
  claim history.judges_as(before)

  if before.flurry is some(flurry) { a_flurry_has_its_own_ids(before, flurry) }
  what_is_brought(before.ledger.events)
  prove every event in before.ledger.events {
    if event is :made(entry) {
      before.ledger.stored_spec().has(entry.correction) and before.flurry?.id() != entry.id()
    }
  }

  prove if before.flurry is some(flurry) and history.ledger.is_listed(flurry.id()) {
    history.ledger.events.has(Event.made(flurry.entry))
  }
}

proof fn finality_judges_alike(before: History, history: History) {
  require history.flurry?.entry == before.flurry?.entry
  require identical(history.ledger, before.ledger) or history.ledger.is_thinned_from(before.ledger)
  claim history.judges_as(before)
}

spec fn History.is_lost(self, listed: [Correction], at: Int, gone: [CorrectionId]) -> Bool {
  0 <= at < listed.size and not gone.has(listed[at].id) and any later in listed[at + 1..] {
    gone.has(later.id) and @ledger.was_judged_to_contradict(later.id, listed[at])
  }
}

spec fn History.is_cut_at(self, listed: [Correction], gone: [CorrectionId], count: Int) -> Bool {
  0 <= count <= listed.size
    and (count == 0 or @is_lost(listed, count - 1, gone))
    and every at in count..listed.size { not @is_lost(listed, at, gone) }
}

// Whether these are taken back by the flurry, and include each such one among the first few listed
// that's gone, or that a later one contradicts which becomes final.
spec fn History.gives_up(
  self,
  given_up: [CorrectionId],
  gone: [CorrectionId],
  finals: [CorrectionId],
  count: Int,
) -> Bool {
  listed = @ledger.listed_spec([])
  (every id in given_up { @taken_back().has(id) }) and every at, held in listed {
    if at < count and @taken_back().has(held.id) and not given_up.has(held.id) {
      not gone.has(held.id) and every later in listed[at + 1..] {
        not (finals.has(later.id) and @ledger.was_judged_to_contradict(later.id, held))
      }
    }
  }
}

// Whether this is that history with these corrections off its list, as the rule has it.
spec fn History.has_taken_off_list(self, before: History, gone: [CorrectionId]) -> Bool {
  @holds_together()
    and @keeps_only_from(before)
    and @goes_on_from(before)
    and @corrections == before.corrections
    and @is_listed_after(before, gone)
    and (every id in gone { not @ledger.is_listed(id) })
    and @has_the_base_of(before, [])
    and @ledger.is_thinned_from(before.ledger)
}

// `thinned` is the history once those that are given up are taken back.
proof fn what_taking_off_the_list_does(
  before: History,
  thinned: History,
  history: History,
  gone: [CorrectionId],
  count: Int,
  finals: [CorrectionId],
  given_up: [CorrectionId],
) {
  spec earlier_listed = before.earlier_listed_spec()

  require before.holds_together(), not before.has_flurry_among(gone)
  require every held in earlier_listed { not (before.overfills() and gone.has(held.id)) }
  require before.is_cut_at(earlier_listed, gone, count)
  require finals
    == (earlier_listed[..count] + earlier_listed.filter(held => gone.has(held.id))).map(
      held => held.id
    )
  require before.gives_up(given_up, gone, finals, before.ledger.listed_spec([]).size)
  require thinned.has_taken_back(before, given_up)
  require history.corrections == thinned.corrections, history.flurry == thinned.flurry
  require history.ledger.unlists(thinned.ledger, finals), history.ledger.stands_for(thinned.ledger)

  claim history.has_taken_off_list(before, gone)

  what_a_history_lists(before)
  prove every id: CorrectionId {
    finals.has(id)
      == (earlier_listed[..count].any(held => held.id == id)
        or (gone.has(id) and earlier_listed.any(held => held.id == id)))
  }

  prove if before.overfills() { given_up.is_empty() and finals.is_empty() }
  giving_up_changes_no_view(before, thinned, given_up)
  finality_unlists(thinned, history, finals)
  the_list_is_cut(before, history, gone, finals, count)
  unlisting_keeps_the_base(before, thinned, history, given_up)
  prove every id in gone { not history.ledger.is_listed(id) }
  prove history.ledger.is_thinned_from(before.ledger)
}

proof fn giving_up_changes_no_view(before: History, history: History, ids: [CorrectionId]) {
  require before.holds_together(),
    history.has_taken_back(before, ids),
    every id in ids { before.taken_back().has(id) }
  require if before.overfills() { ids.is_empty() }
  claim history.holds_together() and history.earlier_listed_spec() == before.earlier_listed_spec()
  claim history.ledger.in_force_spec(history.taken_back())
    == before.ledger.in_force_spec(before.taken_back())

  what_a_history_lists(before)
  what_a_history_lists(history)
  filter_all(before.earlier_listed_spec(), held => not ids.has(held.id))

  left = AnyIds { ids: history.taken_back() }.ids
  only_the_involved_matter(
    before.ledger.settled,
    before.ledger.events,
    left + ids,
    before.taken_back(),
  )
  only_the_involved_matter(
    before.ledger.settled,
    before.ledger.events,
    ids + before.taken_back(),
    before.taken_back(),
  )
  if before.flurry is some(flurry) {
    only_the_involved_matter(
      before.ledger.in_force_spec(before.taken_back()),
      flurry.events_spec(),
      ids + before.taken_back(),
      before.taken_back(),
    )
  }

  prove before.in_force_spec(ids) == before.in_force_spec([])
}

proof fn finality_unlists(before: History, history: History, finals: [CorrectionId]) {
  require before.holds_together(),
    history.corrections == before.corrections,
    history.flurry == before.flurry
  require history.ledger.unlists(before.ledger, finals), history.ledger.stands_for(before.ledger)
  require every id in finals { not before.taken_back().has(id) and not before.overfills() }
  claim history.holds_together() and history.keeps_only_from(before)
  claim history.earlier_listed_spec() == all_but(before.earlier_listed_spec(), finals)

  what_a_history_lists(before)
  finality_changes_no_view(before, history, [])
  what_a_history_lists(history)
  listed = before.ledger.listed_spec([])
  filters_swap(
    listed,
    held => not finals.has(held.id),
    held => not before.taken_back().has(held.id),
  )
  if before.overfills() { filter_all(listed, held => not finals.has(held.id)) }
}

proof fn the_list_is_cut(
  before: History,
  history: History,
  gone: [CorrectionId],
  finals: [CorrectionId],
  count: Int,
) {
  spec earlier_listed = before.earlier_listed_spec()

  require before.is_coherent(),
    before.is_cut_at(earlier_listed, gone, count),
    not before.has_flurry_among(gone)
  require history.flurry?.entry == before.flurry?.entry, history.overfills() == before.overfills()
  require if before.overfills() {
    every held in earlier_listed { not gone.has(held.id) }
  }

  require history.earlier_listed_spec() == all_but(earlier_listed, finals)
  require every held in earlier_listed {
    finals.has(held.id)
      == (gone.has(held.id) or earlier_listed[..count].any(older => older.id == held.id))
  }

  claim history.is_listed_after(before, gone)

  what_a_ledger_lists(before.ledger, before.taken_back())
  prove all_but(earlier_listed, finals) == all_but(earlier_listed[count..], gone) by {
    filter_none(earlier_listed[..count], held => not finals.has(held.id))
    filter_same(
      earlier_listed[count..],
      held => not finals.has(held.id),
      held => not gone.has(held.id),
    )
  }

  prove every id in gone {
    if every held in before.listed_spec() { held.id == id or not gone.has(held.id) } {
      history.listed_spec() == rules.listed_after(
        before.listed_spec(),
        id,
        older => before.was_judged_to_contradict(id, older),
      )
    }
  } by {
    one_removal_cuts_the_list(before, history, gone, id, count)
  }
}

proof fn one_removal_cuts_the_list(
  before: History,
  history: History,
  gone: [CorrectionId],
  id: CorrectionId,
  count: Int,
) {
  spec (earlier_listed, listed) = (before.earlier_listed_spec(), before.listed_spec())

  require have_distinct_ids(earlier_listed),
    before.is_cut_at(earlier_listed, gone, count),
    not before.has_flurry_among(gone)
  require history.flurry?.entry == before.flurry?.entry, history.overfills() == before.overfills()
  require if before.overfills() {
    every held in earlier_listed { not gone.has(held.id) }
  }

  require history.earlier_listed_spec() == all_but(earlier_listed[count..], gone)
  require gone.has(id), every held in listed { held.id == id or not gone.has(held.id) }

  claim history.listed_spec()
    == rules.listed_after(listed, id, older => before.was_judged_to_contradict(id, older))

  prove every held in earlier_listed { gone.has(held.id) == (held.id == id) }
  if earlier_listed.find_where(held => held.id == id) is some(at) {
    prove (listed[..at].find_last_where(older => before.was_judged_to_contradict(id, older))
        else -1)
      == count - 1
    filter_same(earlier_listed[count..], held => not gone.has(held.id), held => held.id != id)
  }
}

proof fn unlisting_keeps_the_base(
  before: History,
  thinned: History,
  history: History,
  given_up: [CorrectionId],
) {
  require history.is_coherent(),
    thinned.ledger.has_taken_back(before.ledger, given_up),
    history.ledger.stands_for(thinned.ledger)
  require history.taken_back() == thinned.taken_back(),
    every id in given_up { before.taken_back().has(id) }
  require thinned.ledger.in_force_spec(thinned.taken_back())
    == before.ledger.in_force_spec(before.taken_back())
  claim history.has_the_base_of(before, [])

  (so_far, nothing) = (AnyIds { ids: history.taken_back() }, AnyIds { ids: [] })
  prove history.ledger.in_force_spec(so_far.ids) == thinned.ledger.in_force_spec(so_far.ids)
  prove every held in before.ledger.in_force_spec([]) {
    if not before.taken_back().has(held.id) and not before.is_undecided(held) {
      history.ledger.in_force_spec([]).has(held)
    }
  } by {
    only_a_copy_is_put_out(
      before.ledger.settled,
      before.ledger.settled,
      before.ledger.events,
      [],
      given_up,
      held,
    )
  }
}

proof fn a_removal_takes_just_those(
  before: Ledger,
  ledger: Ledger,
  ids: List<CorrectionId>,
  taken_back: [CorrectionId],
) {
  require ledger.adds(before, [Event.removed(ids)]), before.lists(taken_back)
  claim ledger.in_force_spec(taken_back) == all_but(before.in_force_spec(taken_back), ids)
}

spec fn History.has_removed_unlisted(self, before: History, gone: [CorrectionId]) -> Bool {
  @holds_together()
    and @keeps_only_from(before)
    and @goes_on_from(before)
    and @lists_as(before)
    and @corrections == all_but(before.corrections, gone)
    and @has_the_base_of(before, gone)
    and every held: Correction {
      if @is_live(held) { not gone.has(held.id) }
    }
}

proof fn what_removing_the_unlisted_does(
  before: History,
  history: History,
  gone: List<CorrectionId>,
  left: List<CorrectionId>,
) {
  spec (new, plain) =
    ([Event.removed(left)] + history.since(), before.since() + [Event.removed(gone)])

  require before.holds_together(),
    not before.has_flurry_among(gone),
    every id in gone { not before.ledger.is_listed(id) }
  require history.ledger.adds(before.ledger, [Event.removed(left)]),
    history.corrections == all_but(before.corrections, gone)
  require history.flurry?.entry == before.flurry?.entry,
    history.taken_back() == before.taken_back(),
    history.overfills() == before.overfills()
  require if before.since().is_empty() { left == gone and history.since().is_empty() }
  require if before.flurry is some(flurry) {
    can_replace(
      new,
      plain,
      before.ledger.stored_spec() + [flurry.correction()],
      before.ledger.listed_ids,
    )
  }

  claim history.is_coherent() and history.keeps_only_from(before) and history.lists_as(before)
  claim history.holds_together()
  claim history.has_the_base_of(before, gone)
  claim every held: Correction {
    if history.is_live(held) { not gone.has(held.id) }
  }

  what_a_history_lists(before)
  what_one_event_does(Event.removed(left))
  prove history.ledger.is_sound()
    and history.ledger.listed_spec([]) == before.ledger.listed_spec([])
  prove is_among(history.ledger.stored_spec(), before.ledger.stored_spec())
  prove every held: Correction {
    if history.ledger.has_unremoved(held) {
      before.ledger.has_unremoved(held) and not left.has(held.id)
    }
  }

  a_removal_takes_just_those(before.ledger, history.ledger, left, before.taken_back())
  a_removal_takes_just_those(before.ledger, history.ledger, left, [])
  what_a_ledger_lists(history.ledger, before.taken_back())
  if before.flurry is some(earlier) and history.flurry is some(flurry) {
    removal_in_a_flurry_keeps_less(before, history, earlier, flurry, gone, left)
    removal_in_a_flurry_takes_just_those(before, history, earlier, flurry, gone, left)
  } else {
    fewer_have_distinct_ids(history.ledger.stored_spec(), before.ledger.stored_spec())
  }
}

proof fn removal_in_a_flurry_keeps_less(
  before: History,
  history: History,
  earlier: Flurry,
  flurry: Flurry,
  gone: List<CorrectionId>,
  left: List<CorrectionId>,
) {
  spec (new, plain) = ([Event.removed(left)] + flurry.since, earlier.since + [Event.removed(gone)])
  spec latest = flurry.correction()

  require before.is_coherent(),
    before.flurry == earlier,
    history.flurry == flurry,
    not gone.has(latest.id)
  require flurry.entry == earlier.entry, flurry.taken_back == earlier.taken_back
  require history.ledger.is_sound(),
    history.ledger.listed_spec([]) == before.ledger.listed_spec([]),
    is_among(history.ledger.stored_spec(), before.ledger.stored_spec())
  require every held: Correction {
    if history.ledger.has_unremoved(held) {
      before.ledger.has_unremoved(held) and not left.has(held.id)
    }
  }

  require is_thinned(new, plain, before.ledger.stored_spec() + [latest])

  claim history.is_coherent() and not left.has(latest.id)
  claim every held in history.stored_spec() { before.stored_spec().has(held) }
  claim every held: Correction {
    if history.is_live(held) and not before.ledger.listed_spec([]).has(held) {
      before.is_live(held) and not gone.has(held.id)
    }
  } by {
    was_there = before.ledger.has_unremoved(held) or held == latest
    what_is_unremoved(before.ledger.events, held)
    what_is_unremoved(flurry.since, held)
    unremoved_joins(was_there, [Event.removed(left)], flurry.since, held)
    prove if history.is_live(held) and not before.ledger.listed_spec([]).has(held) {
      is_unremoved(was_there, new, held)
    }
  }

  what_one_event_does(Event.removed(left))
  what_a_flurry_brings(earlier)
  what_a_flurry_brings(flurry)
  runs_join([Event.removed(left)], flurry.since)
  prove can_come_after(plain, latest.id)
    and can_come_after(new, latest.id)
    and new[0] == Event.removed(left)
  prove is_among(history.stored_spec(), before.stored_spec())
  fewer_have_distinct_ids(history.stored_spec(), before.stored_spec())
}

proof fn removal_in_a_flurry_takes_just_those(
  before: History,
  history: History,
  earlier: Flurry,
  flurry: Flurry,
  gone: List<CorrectionId>,
  left: List<CorrectionId>,
) {
  spec (new, plain) = ([Event.removed(left)] + flurry.since, earlier.since + [Event.removed(gone)])
  spec (latest, taken_back) = (flurry.correction(), flurry.taken_back)

  require before.is_coherent(),
    before.flurry == earlier,
    history.flurry == flurry,
    not left.has(latest.id)
  require flurry.entry == earlier.entry, flurry.taken_back == earlier.taken_back
  require history.ledger.in_force_spec(taken_back)
    == all_but(before.ledger.in_force_spec(taken_back), left)
  require can_replace(new, plain, before.ledger.stored_spec() + [latest], before.ledger.listed_ids)

  claim history.in_force_spec([]) == all_but(before.in_force_spec([]), gone)

  a_flurry_has_its_own_ids(before, earlier)
  a_flurry_comes_midway(before, earlier, [])
  a_flurry_comes_midway(history, flurry, [])
  case = Case { start: before.midway(earlier, taken_back), taken_back }
  prove history.midway(flurry, taken_back) == all_but(case.start, left) by {
    start = before.ledger.in_force_spec(taken_back)
    filters_swap(start, held => not left.has(held.id), held => flurry.entry.spares(held))
  }

  prove case.fits(before.ledger.stored_spec() + [latest], :some_in_force)
    and are_listed(case.taken_back, plain, before.ledger.listed_ids)
  prove replay_spec(case.start, new, case.taken_back)
      == replay_spec(case.start, plain, case.taken_back) by {
    unfold can_replace(new, plain, before.ledger.stored_spec() + [latest], before.ledger.listed_ids)
  }

  replays_join(case.start, [Event.removed(left)], flurry.since, taken_back)
  prove replay_spec(case.start, [Event.removed(left)], taken_back) == all_but(case.start, left)
}

proof fn removing_keeps_the_base(
  before: History,
  ready: History,
  unlisted: History,
  history: History,
  gone: [CorrectionId],
) {
  require ready.is_coherent(),
    ready.ledger.stands_for(before.ledger),
    ready.goes_on_from(before),
    ready.taken_back() == before.taken_back()
  require unlisted.goes_on_from(ready),
    unlisted.has_the_base_of(ready, []),
    history.has_the_base_of(unlisted, gone)
  require unlisted.ledger.is_thinned_from(ready.ledger)
  claim history.has_the_base_of(before, gone)
}

proof fn what_removing_does(
  before: History,
  ready: History,
  unlisted: History,
  history: History,
  gone: [CorrectionId],
) {
  require before.holds_together(), ready.is_ready_for(before, gone)
  require unlisted.has_taken_off_list(ready, gone), history.has_removed_unlisted(unlisted, gone)
  claim history.has_removed(before, gone)

  if before.has_flurry_among(gone) {
    an_ending_judges_alike(before, ready)
  } else {
    what_a_history_lists(ready)
    finality_judges_alike(before, ready)
    removing_keeps_the_base(before, ready, unlisted, history, gone)
  }

  prove ready.judges_as(before)
  prove history.is_listed_after(before, gone)
  prove history.keeps_only_from(ready)
}
