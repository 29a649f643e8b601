// Removing corrections. Unlike taking back, that leaves retired what they retired.

part of history

// Removes a correction, and returns whether it was in force.
pub fn History.remove(edit self, id: CorrectionId) -> Bool {
  proved require @holds_together()
  spec was = old self
  claim result == was.corrections.any(held => held.id == id)
  claim @has_removed_one(was, id)
  claim @revives_nothing_of(was) by { keeping_less_revives_nothing(was, self) }
  claim @stays_tidy(was)

  removed = @corrections.first_where(held => held.id == id)
  was_in_force = removed is not none
  var gone: List<CorrectionId> = [id]

  // Taking another back could otherwise put a copy of it in force.
  if removed is some(held) { gone.extend(@copies_of(held)) }
  @remove_all(gone)
  proof what_removing_one_does(was, self, id, gone)
  was_in_force
}

// Removes corrections for good, even if they're retired. Nothing takes their place.
fn History.remove_all(edit self, gone: [CorrectionId]) {
  proved require @holds_together()
  spec was = old self
  claim @has_removed(was, gone)
  claim @stays_tidy(was)

  @commit_flurry_for(gone)
  spec ready = self
  @take_off_list(gone)
  spec unlisted = self
  @remove_unlisted(gone)
  proof what_removing_does(was, ready, unlisted, self, gone)
}

// Takes these off the list, along with those up to the last older one that they contradict.
fn History.take_off_list(edit self, gone: [CorrectionId]) {
  proved require @holds_together() and not @has_flurry_among(gone)
  proved require every held in @earlier_listed_spec() { not (@overfills() and gone.has(held.id)) }
  spec was = old self
  claim @has_taken_off_list(was, gone)
  claim @stays_tidy(was)

  earlier_listed = @earlier_listed()
  count = @count_made_final(earlier_listed, gone)
  finals = (earlier_listed[..count] + earlier_listed.filter(held => gone.has(held.id))).map(
    held => held.id
  )
  given_up = @never_to_return(earlier_listed, gone, finals)
  proof what_a_history_lists(self)
  @take_back_for_good(given_up)
  spec thinned = self
  proof a_removal_can_make_them_final(was, thinned, gone, count, finals, given_up)
  @ledger.make_final(finals)
  proof what_taking_off_the_list_does(was, thinned, self, gone, count, finals, given_up)
}

// Those that the flurry has taken back, and that have to stay so wherever it moves.
fn History.never_to_return(
  self,
  earlier_listed: [Correction],
  gone: [CorrectionId],
  finals: [CorrectionId],
) -> List<CorrectionId> {
  proved require earlier_listed == @earlier_listed_spec()
  claim @gives_up(result, gone, finals, @ledger.listed_spec([]).size)

  listed = @ledger.listed()
  var given_up = List<CorrectionId>()
  for at, held in listed {
    invariant @gives_up(given_up, gone, finals, at)

    if earlier_listed.has(held) { continue }
    if gone.has(held.id) or @is_contradicted(listed, at, finals) { given_up.push(held.id) }
  }

  given_up
}

// How many of the oldest become final when these are removed.
fn History.count_made_final(self, listed: [Correction], gone: [CorrectionId]) -> Int {
  claim @is_cut_at(listed, gone, result)

  for at, held in reverse listed {
    if not gone.has(held.id) and @is_contradicted(listed, at, gone) { return at + 1 }
  }

  0
}

// Whether one that's listed later, and has one of these ids, contradicts the one at this place.
fn History.is_contradicted(self, listed: [Correction], at: Int, ids: [CorrectionId]) -> Bool {
  require 0 <= at < listed.size

  listed[at + 1..].any(
    later => ids.has(later.id) and @ledger.was_judged_to_contradict(later.id, listed[at])
  )
}
