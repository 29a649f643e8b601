// What a person chose, and what it takes for several such choices to lie on one rising curve.

import json { Json }
import ./curve { Limits, Setting }

pub type CorrectionId = distinct Int

// A setting that the person chose for a condition, and when they last adjusted it.
pub data Correction is Json { id: CorrectionId, condition: Int, setting: Setting, at: Moment }

// Whether one rising curve within the limits can pass through all of these corrections.
pub spec fn are_consistent(corrections: [Correction], limits: Limits) -> Bool {
  (every correction in corrections { limits.lowest <= correction.setting <= limits.highest })
    and every a in corrections {
      every b in corrections {
        (if a.condition < b.condition { a.setting <= b.setting })
          and (if a.condition == b.condition { a == b })
      }
    }
}

// Whether the two are at different conditions, and one rising curve can pass through both.
pub fn Correction.can_stand_with(self, other: Correction) -> Bool {
  (@condition < other.condition and @setting <= other.setting)
    or (@condition > other.condition and @setting >= other.setting)
}

pub spec fn stand_together(corrections: [Correction]) -> Bool {
  every a in corrections {
    every b in corrections { a == b or a.can_stand_with(b) }
  }
}

// The same test, for corrections that come from outside.
pub fn can_stand_together(corrections: [Correction]) -> Bool {
  claim result == stand_together(corrections)

  for at, held in corrections {
    if not corrections[..at].all(older => held == older or held.can_stand_with(older)) {
      return false
    }
  }

  true
}

// Whether the two have the same condition, setting and time, as a copy and its original do.
pub fn Correction.is_same_choice(self, other: Correction) -> Bool {
  @condition == other.condition and @setting == other.setting and @at == other.at
}

pub fn ids_of(corrections: [Correction]) -> Set<CorrectionId> {
  claim every id: CorrectionId { result.has(id) == corrections.any(held => held.id == id) }

  Set.of(corrections.map(held => held.id))
}

// The same corrections, with ids that count on from last_id.
pub fn renumbered(take corrections: List<Correction>, edit last_id: Int) -> List<Correction> {
  spec originals = old corrections
  claim result.size == originals.size and last_id == old last_id + result.size
  claim every at, held in result {
    held == Correction { ..originals[at], id: held.id } and Int(held.id) == old last_id + at + 1
  }

  for edit held in corrections {
    last_id += 1
    held.id = CorrectionId(last_id)
  }

  corrections
}

pub spec fn have_distinct_ids(corrections: [Correction]) -> Bool {
  corrections.all_distinct(held => held.id)
}

// The same test, for corrections that come from outside.
pub fn repeat_an_id(corrections: [Correction]) -> Bool {
  claim result == not have_distinct_ids(corrections)

  for at, held in corrections {
    if corrections[..at].any(earlier => earlier.id == held.id) { return true }
  }

  false
}

pub proof fn an_id_picks_out_one(corrections: [Correction], id: CorrectionId) {
  require have_distinct_ids(corrections)
  claim corrections.filter(held => held.id != id).size
    == corrections.size - Int(corrections.any(held => held.id == id))

  if corrections.size > 0 { an_id_picks_out_one(corrections[..corrections.size - 1], id) }
}

// Whether it has no correction more often than the others do.
pub spec fn is_among(some_of: [Correction], others: [Correction]) -> Bool {
  every held: Correction { some_of.count_of(held) <= others.count_of(held) }
}

pub spec fn are_told_apart(corrections: [Correction]) -> Bool {
  every a in corrections {
    every b in corrections { a.id != b.id or a == b }
  }
}

pub proof fn distinct_ids_count_once(corrections: [Correction]) {
  claim have_distinct_ids(corrections)
    == (are_told_apart(corrections) and every held: Correction { corrections.count_of(held) <= 1 })

  if corrections.last() is some(last) {
    rest = corrections[..corrections.size - 1]
    distinct_ids_count_once(rest)
  }
}

pub proof fn fewer_have_distinct_ids(some_of: [Correction], others: [Correction]) {
  require is_among(some_of, others)
  claim every held in some_of { others.has(held) }

  claim if have_distinct_ids(others) { have_distinct_ids(some_of) }
}

// Whether the first is somewhere before the second.
pub spec fn precedes(corrections: [Correction], first: Correction, second: Correction) -> Bool {
  last = corrections.last() else return false
  rest = corrections[..corrections.size - 1]
  precedes(rest, first, second) or (last == second and rest.has(first))
}

pub proof fn where_one_precedes(corrections: [Correction], first: Correction, second: Correction) {
  claim if precedes(corrections, first, second) {
    any j in 0..corrections.size {
      corrections[j] == second and any i in 0..j { corrections[i] == first }
    }
  }

  if corrections.size > 0 {
    where_one_precedes(corrections[..corrections.size - 1], first, second)
  }
}

pub proof fn a_filter_keeps_what_precedes(
  corrections: [Correction],
  keeps: fn(Correction) -> Bool,
  first: Correction,
  second: Correction,
) {
  claim precedes(corrections.filter(keeps), first, second)
    == (precedes(corrections, first, second) and keeps(first) and keeps(second))

  if corrections.size > 0 {
    a_filter_keeps_what_precedes(corrections[..corrections.size - 1], keeps, first, second)
  }
}
