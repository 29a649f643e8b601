// Why a history that has nothing in force is blank, unless it comes from an edited save.

part of history

// What every call keeps true, though a load doesn't check it.
pub spec fn History.is_tidy(self) -> Bool {
  opaque

  @ledger.is_tidy()
    and @ledger.is_settled()
    and every id in @ledger.listed_ids { can_come_after(@since(), id) }
}

pub spec fn History.stays_tidy(self, before: History) -> Bool {
  if before.is_tidy() { @is_tidy() }
}

pub proof fn a_blank_history_is_tidy() { claim History().is_tidy() }

pub proof fn a_tidy_history_keeps_nothing_in_vain(history: History) {
  require history.holds_together(), history.is_tidy(), history.corrections.is_empty()
  claim history.is_blank()

  what_a_history_has(history)
  a_tidy_ledger_keeps_nothing_in_vain(history.ledger)
}

proof fn a_tidy_flurry_removes_nothing_listed(history: History, flurry: Flurry, dropped: Ledger) {
  require history.is_coherent(), history.flurry == flurry
  require dropped.has_dropped_copies(history.ledger, flurry.correction())
  claim if history.is_tidy() { dropped.keeps_its_list_through(flurry.events_spec()) }

  a_flurry_makes_one_correction(history, flurry, [])
  runs_join([Event.removed([])], flurry.events_spec())
  prove made_in_spec(flurry.events_spec()) == [flurry.correction()]
  prove every id: CorrectionId { dropped.is_listed(id) == history.ledger.is_listed(id) }
}

// What a removal leaves among the flurry's events, and passes on to the ledger, isn't listed.
proof fn a_removal_passes_on_nothing_listed(
  before: History,
  since: [Event],
  gone: List<CorrectionId>,
  left: List<CorrectionId>,
) {
  spec (new, plain) = ([Event.removed(left)] + since, before.since() + [Event.removed(gone)])

  require every id in gone { not before.ledger.is_listed(id) }
  require if before.flurry is some(flurry) {
    can_replace(
      new,
      plain,
      before.ledger.stored_spec() + [flurry.correction()],
      before.ledger.listed_ids,
    )
  } else {
    left == gone and since.is_empty()
  }

  claim every id in before.ledger.listed_ids {
    if before.is_tidy() { not left.has(id) and can_come_after(since, id) }
  }
}

// A removal makes final all that it contradicts, so the listed ones that are left don't suffer.
proof fn a_removal_spares_what_stays_listed(
  before: History,
  gone: [CorrectionId],
  count: Int,
  finals: [CorrectionId],
  given_up: [CorrectionId],
  older: Correction,
  newer: Correction,
) {
  spec (listed, earlier_listed) = (before.ledger.listed_spec([]), before.earlier_listed_spec())

  require before.is_coherent(), before.is_cut_at(earlier_listed, gone, count)
  require finals
    == (earlier_listed[..count] + earlier_listed.filter(held => gone.has(held.id))).map(
      held => held.id
    )
  require before.gives_up(given_up, gone, finals, listed.size)
  require precedes(listed, older, newer), finals.has(newer.id)
  require not finals.has(older.id), not given_up.has(older.id)

  claim not before.ledger.was_judged_to_contradict(newer.id, older)

  what_a_history_lists(before)
  what_a_ledger_lists(before.ledger, before.taken_back())
  if before.taken_back().has(older.id) {
    where_one_precedes(listed, older, newer)
  } else {
    prove earlier_listed.any(held => held.id == newer.id)
    a_filter_keeps_what_precedes(listed, held => not before.taken_back().has(held.id), older, newer)
    where_one_precedes(earlier_listed, older, newer)
    prove every j in 0..earlier_listed.size {
      every i in 0..j {
        if earlier_listed[i] == older and earlier_listed[j] == newer {
          not before.ledger.was_judged_to_contradict(newer.id, older)
        }
      }
    } by {
      prove if earlier_listed[i] == older and earlier_listed[j] == newer {
        i >= count
          and not gone.has(older.id)
          and gone.has(newer.id)
          and not before.is_lost(earlier_listed, i, gone)
      }
    }
  }
}

// `thinned` is the history once those that are given up are taken back.
proof fn a_removal_can_make_them_final(
  before: History,
  thinned: History,
  gone: [CorrectionId],
  count: Int,
  finals: [CorrectionId],
  given_up: [CorrectionId],
) {
  spec (listed, earlier_listed) = (before.ledger.listed_spec([]), before.earlier_listed_spec())
  spec left = thinned.ledger.listed_spec([])

  require before.is_coherent(), before.is_cut_at(earlier_listed, gone, count)
  require finals
    == (earlier_listed[..count] + earlier_listed.filter(held => gone.has(held.id))).map(
      held => held.id
    )
  require before.gives_up(given_up, gone, finals, listed.size)
  require thinned.ledger.unlists(before.ledger, given_up)

  claim thinned.ledger.can_make_final(finals)

  prove every older in left {
    every newer in left {
      if precedes(left, older, newer) and finals.has(newer.id) and not finals.has(older.id) {
        not thinned.ledger.was_judged_to_contradict(newer.id, older)
      }
    }
  } by {
    a_filter_keeps_what_precedes(listed, held => not given_up.has(held.id), older, newer)
    if precedes(left, older, newer) and finals.has(newer.id) and not finals.has(older.id) {
      a_removal_spares_what_stays_listed(before, gone, count, finals, given_up, older, newer)
      prove thinned.ledger.is_listed(newer.id)
      prove every event in thinned.ledger.events {
        if event is :made(entry) and entry.id() == newer.id { before.ledger.events.has(event) }
      }
    }
  }
}

// Version 2 dropped all that a final correction contradicts, and refused a save that hadn't.
spec fn LedgerV2.is_as_written(self) -> Bool {
  every j in 0..@kept.size {
    every i in 0..j { @could_keep(@kept[i], @kept[j]) }
  }
}

spec fn LedgerV2.could_keep(self, older: Correction, newer: Correction) -> Bool {
  not @listings.any(listing => listing.id == older.id)
    or @listings.any(listing => listing.id == newer.id)
    or newer.can_stand_with(older)
}

proof fn an_upgraded_ledger_is_tidy(
  saved: LedgerV2,
  keeps: fn(Correction) -> Bool,
  first: Int,
  ledger: Ledger,
) {
  spec kept = saved.kept.filter(keeps)

  require ledger == Ledger(ledger.settled, ledger.events, ledger.listed_ids)
  require ledger.listed_ids == saved.listings.map(listing => listing.id)
  require 0 <= first, first + ledger.events.size == kept.size
  require every at, event in ledger.events {
    event is :made(entry)
      and entry.correction == kept[first + at]
      and (ledger.is_listed(entry.id()) or entry.too_close.is_empty())
  }

  claim if saved.is_as_written() and ledger.is_sound() { ledger.is_tidy() }

  if saved.is_as_written() and ledger.is_sound() {
    filter_keeps_order(saved.kept, keeps, (older, newer) => saved.could_keep(older, newer))

    a_plain_ledger_is_tidy(ledger)
  }
}
