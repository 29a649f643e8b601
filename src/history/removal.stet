// Removing corrections. Unlike taking back, that leaves retired what they retired.

part of history

// Removes a correction, and returns whether it was in force.
pub fn History.remove(edit self, id: CorrectionId) -> Bool {
  proved require @holds_together()
  spec was = old self
  claim result == was.corrections.any(held => held.id == id)
  claim @has_removed_one(was, id)

  removed = @corrections.first_where(held => held.id == id)
  was_in_force = removed is not none
  var gone: List<CorrectionId> = [id]

  // Taking another back could otherwise put a copy of it in force.
  if removed is some(held) { gone.extend(@copies_of(held)) }
  @remove_all(gone)
  proof what_removing_one_does(was, self, id, gone)
  was_in_force
}

// Removes corrections for good, even if they're retired. Nothing takes their place.
fn History.remove_all(edit self, gone: [CorrectionId]) {
  proved require @holds_together()
  spec was = old self
  claim @has_removed(was, gone)

  if @flurry is some(flurry) and gone.has(flurry.id()) { @end_flurry() }
  spec ended = self
  if @earlier_listed().any(held => gone.has(held.id)) { @make_pushed_off_final() }
  spec settled = self
  proof what_a_history_has(self)
  prove @listed_spec() == was.listed_spec()
  proof if was.has_flurry_among(gone) { an_ending_judges_alike(was, ended) }
  proof finality_judges_alike(ended, self)
  prove @judges_as(was)
  @take_off_list(gone)
  spec unlisted = self
  @remove_unlisted(gone)
  prove @keeps_only_from(ended)
  proof if ended.flurry is not none { removing_keeps_the_base(was, settled, unlisted, self, gone) }
}

// Takes these off the list, along with those up to the last older one that they contradict.
fn History.take_off_list(edit self, gone: [CorrectionId]) {
  proved require @holds_together() and not @has_flurry_among(gone)
  proved require if @overfills() {
    every held in @earlier_listed_spec() { not gone.has(held.id) }
  }

  spec was = old self
  claim @holds_together()
    and @keeps_only_from(was)
    and @goes_on_from(was)
    and @corrections == was.corrections
  claim @is_listed_after(was, gone) and every id in gone { not @ledger.is_listed(id) }
  claim @has_the_base_of(was, []) and @ledger.is_thinned_from(was.ledger)

  proof what_a_history_lists(self)
  open = @earlier_listed()
  count = @count_made_final(open, gone)
  finals = (open[..count] + open.filter(held => gone.has(held.id))).map(held => held.id)
  prove every id: CorrectionId {
    finals.has(id)
      == (open[..count].any(held => held.id == id)
        or (gone.has(id) and open.any(held => held.id == id)))
  }

  // One that the flurry has taken back stays so, if it could never return.
  listed = @ledger.listed()
  var given_up = List<CorrectionId>()
  for at, held in listed {
    invariant every id in given_up { @taken_back().has(id) }
    invariant every done in listed[..at] {
      if @taken_back().has(done.id) and gone.has(done.id) { given_up.has(done.id) }
    }

    if open.has(held) { continue }
    if gone.has(held.id) or @is_contradicted(listed, at, finals) { given_up.push(held.id) }
  }

  prove if @overfills() { given_up.is_empty() and finals.is_empty() }

  @take_back_for_good(given_up)
  proof giving_up_changes_no_view(was, self, given_up)
  spec thinned = self
  @ledger.make_final(finals)
  proof finality_unlists(thinned, self, finals)
  proof the_list_is_cut(was, self, gone, finals, count)
  prove @has_the_base_of(was, []) by { unlisting_keeps_the_base(was, thinned, self, given_up) }
}

// How many of the oldest become final when these are removed.
fn History.count_made_final(self, listed: [Correction], gone: [CorrectionId]) -> Int {
  claim @is_cut_at(listed, gone, result)

  for at, held in reverse listed {
    if not gone.has(held.id) and @is_contradicted(listed, at, gone) { return at + 1 }
  }

  0
}

// Whether one that's listed later, and has one of these ids, contradicts the one at this place.
fn History.is_contradicted(self, listed: [Correction], at: Int, ids: [CorrectionId]) -> Bool {
  require 0 <= at < listed.size

  listed[at + 1..].any(
    later => ids.has(later.id) and @ledger.was_judged_to_contradict(later.id, listed[at])
  )
}
