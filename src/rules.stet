// The rules for merging, retiring, second thoughts, copying and reaching, as README.md words them.
// The claims hold the code to these, so keep the two apart.

import ./correction { Correction, CorrectionId }
import ./curve { Curve }
import ./options { Options }

// Whether keeping both would make the curve fall, or they're at the same condition.
pub spec fn clash(curve: Curve, options: Options, older: Correction, newer: Correction) -> Bool {
  opaque

  apart = older.condition - newer.condition
  larger = max(older.condition.abs(), newer.condition.abs())
  apart * (older.setting - newer.setting) < 0
    or (apart.abs() * 100 <= larger * options.tolerance_percent
      and curve.climbs_at_most(options.tolerance_percent, older.condition, newer.condition))
}

// Whether two adjustments, each given by its condition and time, are close enough for one flurry.
pub spec fn are_close(
  curve: Curve,
  options: Options,
  one: (Int, Moment),
  next: (Int, Moment),
) -> Bool {
  next.1 - one.1 <= options.flurry_gap
    and one.1 - next.1 <= options.flurry_gap
    and curve.climbs_at_most(options.reach_percent, one.0, next.0)
}

// The listed corrections about which a new one is a second thought.
pub spec fn taken_back_by(
  curve: Curve,
  options: Options,
  listed: [Correction],
  newer: Correction,
) -> [Correction] {
  listed.filter(
    older => clash(curve, options, older, newer)
      and options.grace_period is some(grace)
      and newer.at - older.at <= grace
      and older.at - newer.at <= grace
  )
}

pub spec fn left_by(
  curve: Curve,
  options: Options,
  before: [Correction],
  newer: Correction,
) -> [Correction] {
  before.filter(older => not clash(curve, options, older, newer)) + [newer]
}

// What's in force after just these corrections, if none is taken back.
pub spec fn replayed(curve: Curve, options: Options, made: [Correction]) -> [Correction] {
  last = made.last() else return []
  left_by(curve, options, replayed(curve, options, made[..made.size - 1]), last)
}

// Whether each is its original but for an id that's above those given so far.
pub spec fn are_copies(copies: [Correction], originals: [Correction], last_id: Int) -> Bool {
  copies.size == originals.size and every at, held in copies {
    held == Correction { ..originals[at], id: held.id } and Int(held.id) > last_id
  }
}

// What's still listed once one is removed: the others after the last older one that it contradicts.
pub spec fn listed_after(
  listed: [Correction],
  removed: CorrectionId,
  contradicts: fn(Correction) -> Bool,
) -> [Correction] {
  at = listed.find_where(held => held.id == removed) else return listed
  last = listed[..at].find_last_where(contradicts) else -1
  listed[last + 1..].filter(held => held.id != removed)
}

// Whether the default's exact setting for a condition is between those that the person moved
// between, or within the reach of either.
pub spec fn reaches(curve: Curve, reach_percent: Int, held: Correction, condition: Int) -> Bool {
  hundredths =
    (curve.points[curve.points.size - 1].setting - curve.points[0].setting) * reach_percent
  (from, to, here) =
    (curve.on_the_line(held.condition), (Int(held.setting), 1), curve.on_the_line(condition))
  (exceeds_by_at_most(from, here, hundredths) or exceeds_by_at_most(to, here, hundredths))
    and (exceeds_by_at_most(here, from, hundredths) or exceeds_by_at_most(here, to, hundredths))
}

// Each fraction is given by its top and bottom.
pub spec fn exceeds_by_at_most(a: (Int, Int), b: (Int, Int), hundredths: Int) -> Bool {
  (a.0 * b.1 - b.0 * a.1) * 100 <= hundredths * a.1 * b.1
}
