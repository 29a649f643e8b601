// What taking back does to a history.

part of history

// Whether it's that history without some listed corrections and their copies, though its list of
// those in force may be out of date.
spec fn History.has_taken_back(self, before: History, ids: [CorrectionId]) -> Bool {
  @is_coherent()
    and @keeps_only_from(before)
    and @goes_on_from(before)
    and @overfills() == before.overfills()
    and @corrections == before.corrections
    and @taken_back() == before.taken_back().filter(id => not ids.has(id))
    and @earlier_listed_spec() == all_but(before.earlier_listed_spec(), ids)
    and @in_force_spec([]) == before.in_force_spec(ids)
    and (every id in ids { not @stores_id(id) })
    and @ledger.has_taken_back(before.ledger, ids)
}

// Whether its ledger and what has come during its flurry have nothing that the other's didn't.
spec fn History.is_thinned_from(self, before: History) -> Bool {
  @ledger.is_sound()
    and @ledger.is_thinned_from(before.ledger)
    and @flurry?.entry == before.flurry?.entry
    and (every held in @ledger.listed_spec([]) { before.ledger.listed_spec([]).has(held) })
    and (every id in @taken_back() { before.taken_back().has(id) and @ledger.is_listed(id) })
    and if @flurry is some(flurry) {
      is_thinned(flurry.since, before.since(), @ledger.stored_spec() + [flurry.correction()])
    }
}

proof fn thinning_keeps_it_coherent(before: History, history: History) {
  require before.is_coherent(), history.is_thinned_from(before)
  claim history.is_coherent()
  claim history.keeps_only_from(before)

  if before.flurry is some(earlier) and history.flurry is some(flurry) {
    what_a_flurry_brings(earlier)
    what_a_flurry_brings(flurry)
    what_a_ledger_lists(history.ledger, [])
    what_a_ledger_lists(before.ledger, [])
    distinct_ids_count_once(before.ledger.listed_spec([]))
    prove flurry.fits(history.ledger)
  }

  prove is_among(history.stored_spec(), before.stored_spec())
  fewer_have_distinct_ids(history.stored_spec(), before.stored_spec())
  prove every held: Correction {
    if history.is_live(held) { before.is_live(held) }
  } by {
    what_is_unremoved(history.ledger.events, held)
    what_is_unremoved(before.since(), held)
  }
}

proof fn what_taking_back_does(before: History, history: History, ids: [CorrectionId]) {
  require before.is_coherent(),
    before.ledger.lists(ids),
    history.ledger.has_taken_back(before.ledger, ids)
  require history.corrections == before.corrections, history.flurry?.entry == before.flurry?.entry
  require history.overfills() == before.overfills(),
    history.taken_back() == before.taken_back().filter(id => not ids.has(id))
  require if history.flurry is some(flurry) {
    earlier = history.ledger.stored_spec() + [flurry.correction()]
    is_thinned(flurry.since, before.since(), earlier)
      and (if before.since().is_empty() { flurry.since.is_empty() })
      and every case: Case {
        if case.fits(earlier, :some_in_force) {
          replay_spec(case.start, flurry.since, case.taken_back)
            == replay_spec(case.start, before.since(), case.taken_back + ids)
        }
      }
  }

  claim history.has_taken_back(before, ids)

  what_a_history_lists(before)
  thinning_keeps_it_coherent(before, history)
  what_a_history_lists(history)
  prove history.earlier_listed_spec() == all_but(before.earlier_listed_spec(), ids) by {
    listed = before.ledger.listed_spec([])
    filter_same(
      all_but(listed, ids),
      held => not history.taken_back().has(held.id),
      held => not before.taken_back().has(held.id),
    )
    filters_swap(listed, held => not ids.has(held.id), held => not before.taken_back().has(held.id))
  }

  left = AnyIds { ids: history.taken_back() }.ids
  prove history.ledger.in_force_spec(left) == before.ledger.in_force_spec(left + ids)
  if before.flurry is some(earlier) and history.flurry is some(flurry) {
    a_flurry_has_its_own_ids(before, earlier)
    a_flurry_has_its_own_ids(history, flurry)
    fewer_have_distinct_ids(corrections_in_spec(flurry.since), corrections_in_spec(earlier.since))
    what_a_ledger_lists(before.ledger, [])
    prove every id in ids { before.ledger.stores_id(id) }
    prove every id in ids { not history.stores_id(id) }
    a_flurry_comes_midway(before, earlier, ids)
    a_flurry_comes_midway(history, flurry, [])
    taken_back = ids + earlier.taken_back
    only_the_involved_matter(before.ledger.settled, before.ledger.events, left + ids, taken_back)
    case = Case { start: history.midway(flurry, left), taken_back: left }
    prove case.start == before.midway(earlier, taken_back)
    prove replay_spec(case.start, flurry.since, case.taken_back)
      == replay_spec(case.start, earlier.since, case.taken_back + ids)
    only_the_involved_matter(case.start, earlier.since, left + ids, taken_back)
  }

  prove history.in_force_spec([]) == before.in_force_spec(ids)
}

proof fn finality_changes_no_view(before: History, history: History, gone: [CorrectionId]) {
  require before.is_coherent(), history.ledger.is_sound(), history.ledger.stands_for(before.ledger)
  require history.flurry?.entry == before.flurry?.entry,
    history.since() == before.since(),
    history.taken_back() == before.taken_back()
  require history.ledger.lists(gone + history.taken_back())
  require every held in history.ledger.listed_spec([]) { before.ledger.listed_spec([]).has(held) }
  claim history.is_coherent() and history.keeps_only_from(before)
  claim history.in_force_spec(gone) == before.in_force_spec(gone)

  thinning_keeps_it_coherent(before, history)
  what_a_history_lists(history)
  taken_back = AnyIds { ids: gone + history.taken_back() }.ids
  prove history.ledger.in_force_spec(taken_back) == before.ledger.in_force_spec(taken_back)
}

// Whether it has and lists what that history did, but for a listed correction that's taken back.
pub spec fn History.has_taken_back_one(self, before: History, id: CorrectionId) -> Bool {
  @keeps_only_from(before)
    and not @stores_id(id)
    and @is_done_with(before)
    and @listed_spec() == before.listed_spec().filter(held => held.id != id)
    and @flurry?.correction()
      == (if before.flurry?.id() == id { none } else { before.flurry?.correction() })
    and @is_withdrawn_from(before, id)
}

// Whether this is that history with a listed correction taken back.
pub spec fn History.is_withdrawn_from(self, before: History, id: CorrectionId) -> Bool {
  if before.flurry?.id() == id {
    @flurry is none
      and any ended: Ledger { before.ends_as(ended) and lacks_only(@ledger, ended, id) }
  } else {
    @goes_on_from(before)
      and @taken_back() == before.taken_back()
      and lacks_only(@ledger, before.ledger, id)
  }
}

spec fn lacks_only(ledger: Ledger, before: Ledger, id: CorrectionId) -> Bool {
  opaque

  before.is_listed(id)
    and (every held in ledger.stored_spec() { before.stored_spec().has(held) and held.id != id })
    and before.lists(ledger.listed_ids)
    and (if ledger.has_copies() { before.has_copies() })
    and every gone: AnyIds {
      if ledger.lists(gone.ids) {
        ledger.in_force_spec(gone.ids) == before.in_force_spec(gone.ids + [id])
      }
    }
}

// `ready` is the history once any that the flurry has pushed off the list is final.
proof fn taking_back_withdraws(
  before: History,
  ready: History,
  history: History,
  id: CorrectionId,
) {
  require ready.holds_together(),
    not ready.overfills(),
    ready.ledger.is_listed(id),
    not ready.taken_back().has(id)
  require ready.ledger.stands_for(before.ledger), history.has_taken_back(ready, [id])
  claim lacks_only(history.ledger, before.ledger, id)
  claim history.taken_back() == ready.taken_back()
  claim history.listed_spec() == ready.listed_spec().filter(held => held.id != id)
  claim history.fits_the_list()

  what_a_history_lists(ready)
  filter_all(ready.taken_back(), other => not [id].has(other))
  filter_same(ready.earlier_listed_spec(), held => not [id].has(held.id), held => held.id != id)
  if ready.flurry is some(flurry) {
    filter_join(ready.earlier_listed_spec(), [flurry.correction()], held => held.id != id)
  }

  fewer_have_distinct_ids(history.ledger.stored_spec(), before.ledger.stored_spec())
  prove every gone: AnyIds {
    if history.ledger.lists(gone.ids) {
      history.ledger.in_force_spec(gone.ids) == before.ledger.in_force_spec(gone.ids + [id])
    }
  } by {
    more = AnyIds { ids: gone.ids + [id] }.ids
    prove ready.ledger.in_force_spec(more) == before.ledger.in_force_spec(more)
  }
}

proof fn what_taking_one_back_does(
  before: History,
  ready: History,
  history: History,
  id: CorrectionId,
) {
  require before.holds_together(), before.listed_spec().any(held => held.id == id)
  require ready.is_ready_for(before, [id]), history.has_taken_back(ready, [id])
  claim history.fits_the_list() and history.in_force_spec([]) == before.in_force_spec([id])
  claim every a in history.corrections {
    every b in history.stored_spec() { a.id != b.id or a == b }
  }

  claim history.has_taken_back_one(before, id)

  what_a_history_has(before)
  what_a_history_lists(ready)
  prove ready.ledger.is_listed(id) and not ready.taken_back().has(id) and not ready.overfills()
  if before.flurry?.id() == id {
    one = AnyIds { ids: [id] }.ids
    prove ready.ledger.in_force_spec(one) == before.in_force_spec(one)
    taking_back_withdraws(ready, ready, history, id)
  } else {
    finality_changes_no_view(before, ready, [id])
    taking_back_withdraws(before, ready, history, id)
  }

  prove history.is_withdrawn_from(before, id)
  prove history.keeps_only_from(before)
  prove every held in history.corrections + history.stored_spec() { before.stored_spec().has(held) }
  prove history.is_done_with(before) and not history.stores_id(id)
}

proof fn taking_back_only_costs_copies(history: History, id: CorrectionId) {
  require history.holds_together()
  claim every held in history.corrections {
    if held.id != id and not history.is_undecided(held) { history.in_force_spec([id]).has(held) }
  } by {
    taking_back_keeps(history, id, held)
  }
}

proof fn taking_back_keeps(history: History, id: CorrectionId, held: Correction) {
  spec (ledger, fewer, more) = (history.ledger, history.taken_back(), [id] + history.taken_back())

  require history.is_coherent(),
    history.in_force_spec([]).has(held),
    held.id != id,
    not history.is_undecided(held)

  claim history.in_force_spec([id]).has(held)

  if history.flurry is some(flurry) {
    a_flurry_has_its_own_ids(history, flurry)
    a_flurry_comes_midway(history, flurry, [])
    a_flurry_comes_midway(history, flurry, [id])
    what_is_brought(flurry.since)
    what_is_in_force_is_unremoved(history.midway(flurry, fewer), flurry.since, fewer)
    prove history.midway(flurry, fewer).has(held)
    prove not fewer.has(held.id) by {
      what_a_ledger_lists(ledger, [])
      an_id_stands_for_one(ledger)
    }

    only_a_copy_is_put_out(ledger.settled, ledger.settled, ledger.events, fewer, more, held)
    prove history.midway(flurry, more).has(held)
    only_a_copy_is_put_out(
      history.midway(flurry, fewer),
      history.midway(flurry, more),
      flurry.since,
      fewer,
      more,
      held,
    )
  } else {
    only_a_copy_is_put_out(ledger.settled, ledger.settled, ledger.events, [], [id], held)
  }
}
