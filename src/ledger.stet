// The corrections that a context still has a use for, and which of them contradict which.

part ledger_laws

import json { Json }
import ./correction { Correction, CorrectionId, have_distinct_ids, ids_of }
import ./lists { filter_keeps_order, filter_twice }

// A correction is in force while no listed one contradicts it. What a final one contradicts could
// never return, so that isn't kept.
pub type Ledger {
  // In force or retired, oldest first.
  pub readonly kept: List<Correction>,

  // Stet's claims on JSON don't cover a Map or a Set in a type that has a version, so it has none.
  listings: List<Listing>,
}

// A listed correction, and all the older ones that it contradicts, even if they were retired
// already. That's decided once, when it's made, since a load may bring other options.
data Listing { id: CorrectionId, contradicted: List<CorrectionId> }

pub Ledger is Json

// Starts from corrections that are all in force, and final.
pub fn Ledger.new(take kept: List<Correction>) -> Ledger { Ledger { kept, listings: [] } }

pub fn Ledger.is_listed(self, id: CorrectionId) -> Bool {
  @listings.any(listing => listing.id == id)
}

pub fn Ledger.contradicts(self, newer: CorrectionId, older: CorrectionId) -> Bool {
  @listings.any(listing => listing.id == newer and listing.contradicted.has(older))
}

// The ids of all that the chosen corrections contradict.
fn Ledger.retired_by(self, is_chosen: pure fn(CorrectionId) -> Bool) -> Set<CorrectionId> {
  claim every id: CorrectionId {
    result.has(id) == any newer: CorrectionId { is_chosen(newer) and @retires(newer, id) }
  }

  var ids = Set<CorrectionId>()
  for at, listing in @listings {
    invariant every id: CorrectionId {
      ids.has(id)
        == any done in @listings[..at] { is_chosen(done.id) and done.contradicted.has(id) }
    }

    if is_chosen(listing.id) { ids.extend(listing.contradicted) }
  }

  prove every listing in @listings {
    every id in listing.contradicted { @retires(listing.id, id) }
  }

  ids
}

// Those that are listed, or would be without the absent ones.
pub fn Ledger.listed(self, absent: [CorrectionId] = []) -> List<Correction> {
  claim result == @listing(absent)

  @kept.filter(held => @is_listed(held.id) and not absent.has(held.id))
}

// Those that can't be taken back, in force or retired.
pub fn Ledger.finals(self) -> List<Correction> { @kept.filter(held => not @is_listed(held.id)) }

// Those that are in force, or would be without the absent ones.
pub fn Ledger.in_force(self, absent: [CorrectionId] = []) -> List<Correction> {
  claim result == @without(absent)

  retired = @retired_by(id => not absent.has(id))
  proof filter_same(
    @kept,
    held => not absent.has(held.id) and not retired.has(held.id),
    held => @stands(held.id, absent),
  )
  @kept.filter(held => not absent.has(held.id) and not retired.has(held.id))
}

// Lists a new correction, which contradicts those with these ids.
pub fn Ledger.add(edit self, correction: Correction, take older: List<CorrectionId>) {
  proved require @is_sound() and @can_add(correction, older)
  claim @is_sound() and @kept == old @kept + [correction]
  claim every id: CorrectionId {
    @is_listed(id) == ((old self).is_listed(id) or id == correction.id)
  }

  claim every a: CorrectionId {
    every b: CorrectionId {
      @retires(a, b)
        == if a == correction.id { (old older).has(b) } else { (old self).retires(a, b) }
    }
  }

  @kept.push(correction)
  @listings.push(Listing { id: correction.id, contradicted: older })
}

// Puts final corrections before all the others. `contradicted_by` gives the ids of those among them
// that a listed one contradicts.
pub fn Ledger.put_first(
  edit self,
  older: [Correction],
  contradicted_by: pure fn(Correction) -> List<CorrectionId>,
) {
  proved require @is_sound()
  spec before = old self
  claim @kept == older + before.kept and @lists_each_once()
  claim every id: CorrectionId { @is_listed(id) == before.is_listed(id) }
  claim every a: CorrectionId {
    every b: CorrectionId {
      @retires(a, b)
        == (before.retires(a, b)
          or (before.is_listed(a)
            and any newer in before.kept { newer.id == a and contradicted_by(newer).has(b) }))
    }
  }

  for edit listing in @listings {
    newer = @kept.first_where(held => held.id == listing.id) else panic("what's listed is kept")
    listing.contradicted.extend(contradicted_by(newer))
  }

  prove @listings.size == before.listings.size and every at, listing in @listings {
    listing.id == before.listings[at].id and every id: CorrectionId {
      listing.contradicted.has(id)
        == (before.listings[at].contradicted.has(id)
          or any newer in @kept { newer.id == listing.id and contradicted_by(newer).has(id) })
    }
  }

  @kept = older + @kept
}

// Drops these corrections, as if they had never been made.
pub fn Ledger.forget(edit self, gone: Set<CorrectionId>) {
  claim @kept == (old @kept).filter(held => not gone.has(held.id))
  claim every id: CorrectionId {
    @is_listed(id) == ((old self).is_listed(id) and not gone.has(id))
  }

  claim every a: CorrectionId {
    every b: CorrectionId {
      @retires(a, b) == ((old self).retires(a, b) and not gone.has(a) and not gone.has(b))
    }
  }

  claim if (old self).lists_each_once() { @lists_each_once() }
  claim if (old self).is_sound() { @is_sound() } by {
    thinning_is_sound(old self, self, id => not gone.has(id))
  }

  claim @is_left_of(old self, gone) by { what_forgetting_leaves(old self, self, gone) }

  if gone.is_empty() { return }
  @kept.retain(held => not gone.has(held.id))
  @unlist(gone)
  @strike_out(gone)
}

fn Ledger.unlist(edit self, ids: Set<CorrectionId>) {
  spec before = old self
  claim @kept == before.kept and if before.lists_each_once() { @lists_each_once() }
  claim every id: CorrectionId { @is_listed(id) == (before.is_listed(id) and not ids.has(id)) }
  claim every a: CorrectionId {
    every b: CorrectionId { @retires(a, b) == (before.retires(a, b) and not ids.has(a)) }
  }

  @listings.retain(listing => not ids.has(listing.id))
}

// Takes these ids out of what each listed correction contradicts.
fn Ledger.strike_out(edit self, ids: Set<CorrectionId>) {
  spec before = old self
  claim @kept == before.kept and if before.lists_each_once() { @lists_each_once() }
  claim every id: CorrectionId { @is_listed(id) == before.is_listed(id) }
  claim every a: CorrectionId {
    every b: CorrectionId { @retires(a, b) == (before.retires(a, b) and not ids.has(b)) }
  }

  for edit listing in @listings { listing.contradicted.retain(id => not ids.has(id)) }
  prove @listings.size == before.listings.size and every at, listing in @listings {
    listing.id == before.listings[at].id and every id: CorrectionId {
      listing.contradicted.has(id) == (before.listings[at].contradicted.has(id) and not ids.has(id))
    }
  }
}

// Takes these corrections off the list, and drops all that they contradict.
pub fn Ledger.make_final(edit self, finals: [Correction]) {
  spec before = old self
  claim @finalizes(before, finals)
  claim every held in before.without([]) { @without([]).has(held) }
  claim if before.is_sound() { @is_sound() } by {
    thinning_is_sound(before, self, id => not before.loses(id, finals))
  }

  ids = ids_of(finals)
  lost = @retired_by(id => ids.has(id))
  prove every id: CorrectionId { lost.has(id) == before.loses(id, finals) }
  @unlist(ids)
  proof filter_same(@kept, held => not lost.has(held.id), held => not before.loses(held.id, finals))
  @forget(lost)
}

// The same test, for a ledger that comes from outside.
pub fn Ledger.is_usable(self) -> Bool {
  proved require have_distinct_ids(@kept)
  claim result == @is_sound()

  ids = ids_of(@kept)
  for at, listing in @listings {
    if not ids.has(listing.id) or not listing.contradicted.all(id => ids.has(id)) { return false }
    if @listings[..at].any(earlier => earlier.id == listing.id) { return false }
  }

  for at, held in @kept {
    retired = @retired_by(id => id == held.id)
    if not @kept[..at].all(older => held.can_stand_with(older) or retired.has(older.id)) {
      return false
    }

    if @is_listed(held.id) and @kept[at..].any(later => retired.has(later.id)) { return false }
  }

  true
}
