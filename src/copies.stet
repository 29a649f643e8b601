// How a copy is recognized. It belongs to each correction in its context that's the same choice,
// and goes when that one is taken back.
//
// A person's own correction can be the same choice as another too, so a context has to know which
// are copies. Saves have that in two shapes. While a copy is among the events, its event shows it.
// Once it's settled there's no event, so its id is kept in `Ledger.copy_ids`.
//
// A replay is only told the ids that are taken back, and not their choices. So a copy among the
// events also has the ids of those that it belongs to, in `Entry.originals`.

import ./correction { Correction, CorrectionId, ids_of }
import ./event { Event, copies_in, is_copied }

// The copies of a correction that are among these events.
pub fn unsettled_copies_of(original: Correction, events: [Event]) -> List<CorrectionId> {
  claim every id: CorrectionId {
    result.has(id) == any held: Correction {
      held.id == id and held.is_same_choice(original) and is_copied(events, held)
    }
  }

  same_choices(copies_in(events), original)
}

// Its copies that are among a ledger's settled corrections.
pub fn settled_copies_of(
  original: Correction,
  settled: [Correction],
  copy_ids: [CorrectionId],
) -> List<CorrectionId> {
  claim every id: CorrectionId {
    result.has(id)
      == (copy_ids.has(id)
        and any held in settled { held.id == id and held.is_same_choice(original) })
  }

  same_choices(settled, original).filter(id => copy_ids.has(id))
}

// What a ledger's `copy_ids` becomes once these events are settled, and have left these
// corrections.
pub fn copy_ids_after(
  copy_ids: [CorrectionId],
  events: [Event],
  settled: [Correction],
) -> List<CorrectionId> {
  claim every id in result {
    settled.any(held => held.id == id)
      and (copy_ids.size > 0 or any held: Correction { is_copied(events, held) })
  }

  left = ids_of(settled)
  (copy_ids + copies_in(events).map(held => held.id)).filter(id => left.has(id))
}

// The listed corrections that a copy belongs to.
pub fn originals_of(copied: Correction, listed: [Correction]) -> List<CorrectionId> {
  claim every id: CorrectionId {
    result.has(id) == any own in listed { own.id == id and own.is_same_choice(copied) }
  }

  same_choices(listed, copied)
}

fn same_choices(corrections: [Correction], other: Correction) -> List<CorrectionId> {
  claim every id: CorrectionId {
    result.has(id) == any held in corrections { held.id == id and held.is_same_choice(other) }
  }

  corrections.filter(held => held.is_same_choice(other)).map(held => held.id)
}
