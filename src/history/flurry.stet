// The correction that can still be adjusted, and what happens when it ends.

part of history

// The correction that can still be adjusted, and what it will do to the ledger if it isn't.
pub data Flurry {
  entry: Entry,
  taken_back: List<CorrectionId>,

  // Whether it pushes the oldest off the list. That one is only final once the flurry ends, since a
  // later adjustment may make room by taking another back.
  overfills: Bool,

  // The copyings and removals since it began, if there's been a copying. They come after its
  // correction, wherever that ends up.
  since: List<Event> = [],

  // Those that other calls have put in force meanwhile. A copy among them is reported if it's lost.
  gained: List<CorrectionId> = [],
}

// Where it has got to.
pub fn Flurry.correction(self) -> Correction { @entry.correction }

pub fn Flurry.id(self) -> CorrectionId { @entry.id() }

fn Flurry.events(self) -> List<Event> {
  claim result == @events_spec()

  [Event.made(@entry)] + @since
}

// Enters the flurry in the ledger. That changes neither what's in force nor what's listed.
fn History.end_flurry(edit self) {
  proved require @holds_together()
  spec was = old self
  claim @holds_together() and @flurry is none and @corrections == was.corrections
  claim was.ends_as(@ledger) and @keeps_only_from(was)

  proof if @flurry is none { no_flurry_ends_as_it_is(self) }
  flurry = @flurry.take() else return
  @ledger.drop_copies_of(flurry.correction())
  spec dropped = @ledger
  proof a_flurry_can_be_entered(was, flurry, dropped)

  @ledger.add_all(flurry.events())
  spec entered = @ledger
  proof what_entering_does(was, flurry, dropped, entered)

  @ledger.take_back(flurry.taken_back)
  spec full = @ledger
  proof what_ending_does(was, flurry, entered, full)

  if flurry.overfills { @ledger.make_oldest_final() }
  proof a_full_list_ends_as_it_stands(was, flurry, full, @ledger)
  proof what_an_ending_keeps(was, self)
}

fn History.make_pushed_off_final(edit self) {
  proved require @holds_together() and not @earlier_listed_spec().is_empty()
  spec was = old self
  claim @holds_together() and @keeps_only_from(was) and @goes_on_from(was) and not @overfills()
  claim @corrections == was.corrections
    and @listed_spec() == was.listed_spec()
    and @taken_back() == was.taken_back()
  claim @ledger.stands_for(was.ledger) and @since() == was.since()

  edit flurry = @flurry else return
  if not flurry.overfills { return }
  flurry.overfills = false
  @ledger.make_oldest_final()
  proof finality_changes_no_view(was, self, [])
}
