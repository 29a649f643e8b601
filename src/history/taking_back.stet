// Taking a correction back, which leaves things as if it had never been made.

part of history

// Drops a listed correction as if it had never been made, and returns those that come back.
pub fn History.take_back(edit self, id: CorrectionId) -> List<Correction> {
  proved require @holds_together() and @listed_spec().any(held => held.id == id)

  spec was = old self
  claim @holds_together() and @keeps_only_from(was) and not @stores_id(id)
  claim @corrections == was.in_force_spec([id]) and @is_done_with(was)
  claim every held in was.corrections {
    held.id == id or was.is_undecided(held) or @corrections.has(held)
  }

  claim result == @corrections.filter(held => not was.corrections.has(held))
  claim @listed_spec() == was.listed_spec().filter(held => held.id != id)
  claim @flurry?.correction()
    == if was.flurry?.id() == id { none } else { was.flurry?.correction() }

  claim @is_withdrawn_from(was, id)

  proof what_a_history_has(self)
  proof taking_back_only_costs_copies(self, id)
  if @flurry?.id() == id { @end_flurry() }
  spec ended = self
  proof what_a_ledger_lists(@ledger, [])
  prove @listed_spec() == was.listed_spec() and @could_take_back([id])
  prove @in_force_spec([id]) == was.in_force_spec([id])

  // Taking one back makes room on the list, but not for one that has left it.
  @make_pushed_off_final()
  spec settled = self
  proof what_a_history_has(self)
  prove @ledger.is_listed(id)
    and not @taken_back().has(id)
    and @in_force_spec([id]) == was.in_force_spec([id])
  @take_back_for_good([id])
  proof taking_back_withdraws(ended, settled, self, id)
  prove @is_withdrawn_from(was, id)
  prove @keeps_only_from(ended)
  prove @keeps_only_from(was)
  prove @is_done_with(was) and not @stores_id(id)
  @refresh()
}

// Works out afresh which are in force, and returns those that weren't.
fn History.refresh(edit self) -> List<Correction> {
  proved require @is_coherent() and @fits_the_list()
  proved require every a in @corrections {
    every b in @stored_spec() { a.id != b.id or a == b }
  }

  spec was = old self
  claim @holds_together()
    and @corrections == was.in_force_spec([])
    and @listed_spec() == was.listed_spec()
  claim identical(@ledger, was.ledger) and @flurry?.entry == was.flurry?.entry
  claim @since() == was.since()
    and @taken_back() == was.taken_back()
    and @stored_spec() == was.stored_spec()
  claim result == @corrections.filter(held => not was.corrections.has(held))

  proof what_would_be_in_force(self, [])
  before = replace(edit @corrections, @in_force())
  came_back = lacking(@corrections, before)
  if edit @flurry is some(flurry) and not flurry.since.is_empty() {
    lost = ids_of(lacking(before, @corrections))
    flurry.gained.retain(id => not lost.has(id))
    flurry.gained.extend(came_back.map(held => held.id))
  }

  came_back
}
