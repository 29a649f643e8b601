// Taking a correction back, which leaves things as if it had never been made.

part of history

// Drops a listed correction as if it had never been made, and returns those that come back.
pub fn History.take_back(edit self, id: CorrectionId) -> List<Correction> {
  proved require @holds_together() and @listed_spec().any(held => held.id == id)
  spec was = old self
  claim @holds_together()
    and @has_taken_back_one(was, id)
    and @corrections == was.in_force_spec([id])
  claim @stays_tidy(was)
  claim result == @corrections.filter(held => not was.corrections.has(held))
  claim @revives_nothing_of(was) by { keeping_less_revives_nothing(was, self) }
  claim every held in was.corrections {
    held.id == id or was.is_undecided(held) or @corrections.has(held)
  } by {
    taking_back_only_costs_copies(was, id)
  }

  @commit_flurry_for([id])
  spec ready = self
  @take_back_for_good([id])
  proof what_taking_one_back_does(was, ready, self, id)
  @refresh()
}

// Works out afresh which are in force, and returns those that weren't.
fn History.refresh(edit self) -> List<Correction> {
  proved require @is_coherent() and @fits_the_list()
  proved require every a in @corrections {
    every b in @stored_spec() { a.id != b.id or a == b }
  }

  spec was = old self
  claim @holds_together()
    and @corrections == was.in_force_spec([])
    and @listed_spec() == was.listed_spec()
  claim @stays_tidy(was)
  claim identical(@ledger, was.ledger) and @flurry?.entry == was.flurry?.entry
  claim @since() == was.since()
    and @taken_back() == was.taken_back()
    and @stored_spec() == was.stored_spec()
  claim result == @corrections.filter(held => not was.corrections.has(held))

  proof what_would_be_in_force(self, [])
  before = replace(edit @corrections, @in_force())
  came_back = lacking(@corrections, before)
  if edit @flurry is some(flurry) and not flurry.since.is_empty() {
    lost = ids_of(lacking(before, @corrections))
    flurry.gained.retain(id => not lost.has(id))
    flurry.gained.extend(came_back.map(held => held.id))
  }

  came_back
}
