// The calls that have to reach a history's events, wherever those are.
//
// The events are one run, but they're kept and saved as two lists: `Ledger.events`, and then
// `Flurry.since`. The flurry's correction comes between them, and may yet move. So the ledger knows
// just what its list starts from, and can settle its oldest events, while the flurry only knows
// what its list could start from. Only these functions change both, and `end_flurry` joins them.

part of history

// All that could be in force before the first copying of this flurry.
fn Flurry.earlier(self, ledger: Ledger) -> List<Correction> {
  claim result == ledger.stored_spec() + [@correction()]

  ledger.stored() + [@correction()]
}

// The copies that are the same choice as this correction.
fn History.copies_of(self, original: Correction) -> List<CorrectionId> {
  proved require @holds_together()
  claim every id in result { @is_unlisted_twin(id, original) } by {
    a_copy_is_an_unlisted_twin(self, original, id)
  }

  flurry = @flurry else return @ledger.copies_of(original)
  @ledger.copies_of(original) + unsettled_copies_of(original, flurry.since)
}

// Adds a copying, which has put those that are gained in force.
fn History.add_copies(edit self, take entries: List<Entry>, gained: [Correction]) {
  spec was = old self
  spec copying = Event.copied(old entries)
  proved require @holds_together() and @can_copy_in(copying.corrections_spec())
  proved require gained == let_in_spec(entries, @corrections, [])
  claim @is_coherent()
    and @fits_the_list()
    and @lists_as(was)
    and @adds_only(was, copying.corrections_spec())
  claim @stays_tidy(was)
  claim @corrections == gained + was.corrections and @is_followed_by(was, copying)

  @corrections = gained + @corrections
  if edit @flurry is some(flurry) {
    event.add(edit flurry.since, flurry.earlier(@ledger), :some_in_force, :copied(entries))
    flurry.gained.extend(gained.map(held => held.id))
    proof copies_join_a_flurry(was, self, copying)
  } else {
    @ledger.add(:copied(entries))
    spec added = @ledger
    @ledger.settle()
    proof copies_join_a_ledger(was, self, added, copying)
  }
}

// Drops corrections that the ledger lists, along with their copies.
fn History.take_back_for_good(edit self, ids: [CorrectionId]) {
  proved require @is_coherent() and @ledger.lists(ids)
  spec was = old self
  claim @has_taken_back(was, ids)
  claim @stays_tidy(was)

  @ledger.take_back(ids)
  if edit @flurry is some(flurry) {
    flurry.taken_back.retain(id => not ids.has(id))
    event.take_back(edit flurry.since, flurry.earlier(@ledger), :some_in_force, ids)
  }

  proof what_taking_back_does(was, self, ids)
}

// Removes corrections that aren't listed.
fn History.remove_unlisted(edit self, gone: [CorrectionId]) {
  proved require @holds_together()
    and not @has_flurry_among(gone)
    and every id in gone { not @ledger.is_listed(id) }
  spec was = old self
  claim @has_removed_unlisted(was, gone)
  claim @stays_tidy(was)

  var left: List<CorrectionId> = gone
  if edit @flurry is some(flurry) {
    proof what_a_flurry_brings(flurry)
    left = event.remove(edit flurry.since, flurry.earlier(@ledger), @ledger.listed_ids, gone)
    flurry.gained.retain(id => not gone.has(id))
  }

  proof a_removal_passes_on_nothing_listed(was, @since(), gone, left)
  @ledger.remove(left)
  @corrections.retain(held => not gone.has(held.id))
  proof what_removing_the_unlisted_does(was, self, gone, left)
}
