// The rules for merging and retiring, as README.md words them. The claims hold the code in
// history.stet to these, so keep the two apart.

import ./correction { Correction }
import ./curve { Curve }
import ./options { Options }

// Whether keeping both would make the curve fall, or they're at the same condition.
pub spec fn clash(curve: Curve, options: Options, older: Correction, newer: Correction) -> Bool {
  opaque

  apart = older.condition - newer.condition
  larger = max(older.condition.abs(), newer.condition.abs())
  apart * (older.setting - newer.setting) < 0
    or (apart.abs() * 100 <= larger * options.tolerance_percent
      and curve.climbs_at_most(options.tolerance_percent, older.condition, newer.condition))
}

// Whether two adjustments, each given by its condition and time, are close enough for one flurry.
pub spec fn are_close(
  curve: Curve,
  options: Options,
  one: (Int, Moment),
  next: (Int, Moment),
) -> Bool {
  next.1 - one.1 <= options.flurry_gap
    and one.1 - next.1 <= options.flurry_gap
    and curve.climbs_at_most(options.reach_percent, one.0, next.0)
}

pub spec fn retired_by(
  curve: Curve,
  options: Options,
  before: [Correction],
  newer: Correction,
) -> [Correction] {
  before.filter(older => clash(curve, options, older, newer))
}

pub spec fn left_by(
  curve: Curve,
  options: Options,
  before: [Correction],
  newer: Correction,
) -> [Correction] {
  before.filter(older => not clash(curve, options, older, newer)) + [newer]
}
