// The corrections that a context still has a use for, and which of them contradict which.

import json { Json }
import ./correction { Correction, CorrectionId, ids_of }

// A correction is in force while no listed one contradicts it. What a final one contradicts could
// never return, so that isn't kept.
pub type Ledger {
  // In force or retired, oldest first.
  pub readonly kept: List<Correction>,

  // For each that's listed, all the older ones that it contradicts, even if they were retired
  // already. It's decided once, when the correction is made, since a load may bring other options.
  contradicted: Map<CorrectionId, Set<CorrectionId>>,
}

pub Ledger is Json

// Starts from corrections that are all in force, and final.
pub fn Ledger.new(take kept: List<Correction>) -> Ledger { Ledger { kept, contradicted: Map() } }

pub fn Ledger.is_listed(self, id: CorrectionId) -> Bool { @contradicted.has(id) }

pub fn Ledger.retires(self, newer: CorrectionId, older: CorrectionId) -> Bool {
  @contradicted.get(newer) is some(ids) and ids.has(older)
}

// Those that are listed, or would be without the absent ones.
pub fn Ledger.listed(self, absent: Set<CorrectionId> = Set()) -> List<Correction> {
  @kept.filter(held => @is_listed(held.id) and not absent.has(held.id))
}

// Those that are in force, or would be without the absent ones.
pub fn Ledger.in_force(self, absent: Set<CorrectionId> = Set()) -> List<Correction> {
  var out = copy absent
  for newer, older in @contradicted {
    if not absent.has(newer) { out.add_all(older) }
  }

  @kept.filter(held => not out.has(held.id))
}

// Lists a new correction, which contradicts those with these ids.
pub fn Ledger.add(edit self, correction: Correction, take older: Set<CorrectionId>) {
  @kept.push(correction)
  @contradicted[correction.id] = older
}

// Drops these corrections, as if they had never been made.
pub fn Ledger.forget(edit self, gone: Set<CorrectionId>) {
  if gone.is_empty() { return }
  @kept.retain(held => not gone.has(held.id))
  @contradicted.retain((newer, _) => not gone.has(newer))
  for _, edit older in @contradicted { older.remove_all(gone) }
}

// Takes these corrections off the list, and drops all that they contradict.
pub fn Ledger.make_final(edit self, corrections: [Correction]) {
  var lost = Set<CorrectionId>()
  for held in corrections {
    if @contradicted.swap_remove(held.id) is some(older) { lost.add_all(older) }
  }

  @forget(lost)
}

// Whether a ledger that comes from outside is one that these methods could have made.
pub fn Ledger.is_usable(self) -> Bool {
  ids = ids_of(@kept)
  if not @contradicted.all((newer, older) => ids.has(newer) and ids.has_all(older)) { return false }
  for at, held in @kept {
    if not @kept[..at].all(older => held.can_stand_with(older) or @retires(held.id, older.id)) {
      return false
    }

    if @is_listed(held.id) and @kept[at..].any(later => @retires(held.id, later.id)) {
      return false
    }
  }

  true
}
