// A flurry that's under way, and how it ends.

part of history

// The correction that can still be adjusted, and what it will do to the ledger if it isn't.
pub data Flurry {
  entry: Entry,
  taken_back: List<CorrectionId>,

  // Whether it pushes the oldest off the list. That one is only final once the flurry ends, since a
  // later adjustment may make room by taking another back. See also `predates_the_list`.
  overfills: Bool,

  // The copyings and removals since it began, if there's been a copying. They come after its
  // correction, wherever that ends up.
  since: List<Event> = [],

  // Those that other calls have put in force meanwhile. A copy among them is reported if it's lost.
  gained: List<CorrectionId> = [],
}

// Where it has got to.
pub fn Flurry.correction(self) -> Correction { @entry.correction }

pub fn Flurry.id(self) -> CorrectionId { @entry.id() }

fn Flurry.events(self) -> List<Event> {
  claim result == @events_spec()

  [Event.made(@entry)] + @since
}

// Enters the flurry in the ledger. That changes neither what's in force nor what's listed.
fn History.end_flurry(edit self) {
  proved require @holds_together()
  spec was = old self
  claim @holds_together() and @flurry is none and @corrections == was.corrections
  claim was.ends_as(@ledger) and @keeps_only_from(was)
  claim @stays_tidy(was)

  flurry = @flurry.take() else return
  @ledger.drop_copies_of(flurry.correction())
  spec dropped = @ledger
  proof a_flurry_can_be_entered(was, flurry, dropped)
  proof a_tidy_flurry_removes_nothing_listed(was, flurry, dropped)

  @ledger.add_all(flurry.events())
  spec entered = @ledger
  proof what_entering_does(was, flurry, dropped, entered)

  @ledger.take_back(flurry.taken_back)
  spec full = @ledger
  proof what_ending_does(was, flurry, entered, full)

  if flurry.overfills { @ledger.make_oldest_final() }
  proof a_full_list_ends_as_it_stands(was, flurry, full, @ledger)
  proof what_an_ending_keeps(was, self)
}

// Commits as much of the flurry as it has to, before these corrections are taken back or removed.
fn History.commit_flurry_for(edit self, ids: [CorrectionId]) {
  proved require @holds_together()
  spec was = old self
  claim @is_ready_for(was, ids) by { what_committing_does(was, self, ids) }
  claim @stays_tidy(was)

  edit flurry = @flurry else return
  if ids.has(flurry.id()) { return @end_flurry() }

  // Their going makes room on the list, but not for one that has left it.
  if flurry.overfills and ids.any(id => @ledger.is_listed(id)) {
    proof what_a_history_lists(was)
    flurry.overfills = false
    @ledger.make_oldest_final()
  }
}
