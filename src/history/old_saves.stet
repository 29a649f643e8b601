// How earlier versions saved a history.
//
// An upgrade leaves two marks that no other call makes. Today's saves keep them, and so today's
// code has to accept them: see `Flurry.predates_the_list` and `upgraded_entry`.

part of history

pub History is Json {
  version = 3

  fn upgrade(take saved: HistoryV2) -> History {
    claim if (old saved).ledger.is_as_written() and result.holds_together() { result.is_tidy() }

    HistoryV2 { corrections, ledger, flurry } = take saved
    History {
      corrections,
      ledger: ledger.as_events(flurry?.correction, corrections),
      flurry: flurry.map(under_way => Flurry {
        entry: upgraded_entry(under_way.correction, under_way.contradicted),
        taken_back: under_way.taken_back,
        overfills: under_way.overfills,
      }),
    }
  }
}

// Version 2 saved all that a correction contradicts, and not just those that the tolerance sets
// against it. The others do no harm in `too_close`, since the entry couldn't spare them anyway.
fn upgraded_entry(correction: Correction, take contradicted: List<CorrectionId>) -> Entry {
  Entry { correction, too_close: contradicted }
}

fn LedgerV2.as_events(self, latest: Correction?, in_force: [Correction]) -> Ledger {
  claim result.is_settled() and if @is_as_written() and result.is_sound() { result.is_tidy() }

  listed_ids = @listings.map(listing => listing.id)
  var listed = @kept.filter(held => listed_ids.has(held.id))
  if latest is some(correction) { listed.push(correction) }
  kept = @kept.filter(held => could_return(held, listed, in_force))
  first = kept.find_where(held => listed_ids.has(held.id)) else kept.size
  events = kept[first..].map(held => Event.made(upgraded_entry(held, @contradicted_by(held.id))))
  ledger = Ledger(kept[..first], events, listed_ids)
  proof an_upgraded_ledger_is_tidy(
    self,
    held => could_return(held, listed, in_force),
    first,
    ledger,
  )
  ledger
}

// A copy that its own listed original keeps out could never return. Those saves don't say which are
// copies, but a copy has the higher id.
fn could_return(held: Correction, listed: [Correction], in_force: [Correction]) -> Bool {
  not listed.any(own => own.is_same_choice(held) and Int(own.id) < Int(held.id))
    or listed.has(held)
    or in_force.has(held)
}

fn LedgerV2.contradicted_by(self, id: CorrectionId) -> List<CorrectionId> {
  @listings.first_where(listing => listing.id == id)?.contradicted else []
}

// What was saved before a ledger kept events.
data HistoryV2 { corrections: List<Correction>, ledger: LedgerV2, flurry: FlurryV2? }

data LedgerV2 { kept: List<Correction>, listings: List<ListingV2> }
data ListingV2 { id: CorrectionId, contradicted: List<CorrectionId> }

data FlurryV2 {
  correction: Correction,
  contradicted: List<CorrectionId>,
  taken_back: List<CorrectionId>,
  overfills: Bool,
}

pub HistoryV2 is Json {
  version = 2

  // A flurry goes on, as one that predates the list.
  fn upgrade(take old: HistoryV1) -> HistoryV2 {
    claim result.ledger.is_as_written()

    HistoryV1 { corrections, before_flurry } = take old
    if before_flurry is some(earlier) and corrections.last() is some(correction) {
      in_force = ids_of(corrections)
      contradicted = earlier.map(held => held.id).filter(id => not in_force.has(id))
      flurry = FlurryV2 { correction, contradicted, taken_back: [], overfills: true }
      return HistoryV2 { corrections, ledger: LedgerV2 { kept: earlier, listings: [] }, flurry }
    }

    HistoryV2 { corrections, ledger: LedgerV2 { kept: corrections, listings: [] }, flurry: none }
  }
}

// Version 1 had no list, so a flurry from it isn't listed until its next adjustment. A save has no
// field for that. Instead the flurry overfills a list that's empty, and so pushes itself off it.
fn Flurry.predates_the_list(self, ledger: Ledger) -> Bool {
  claim result == @predates_the_list_spec(ledger)

  @overfills and ledger.listed().is_empty()
}

spec fn Flurry.predates_the_list_spec(self, ledger: Ledger) -> Bool {
  @overfills and ledger.listed_spec([]).size == 0
}

// What was saved before corrections were listed.
data HistoryV1 { corrections: List<Correction>, before_flurry: List<Correction>? }

pub HistoryV1 is Json
