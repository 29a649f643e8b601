// One context's corrections, and the rules for which of them are kept.

import ./correction { Correction, are_consistent }
import ./curve { Curve, Limits, Percent }
import ./options { Options }

// What an adjustment did: the correction that it left, and the older ones that this retires.
pub data Outcome { correction: Correction, retired: List<Correction> }

// The corrections are those in force, oldest first.
pub type History { pub readonly corrections: List<Correction> }

pub fn History.new() -> History { History { corrections: [] } }

pub spec fn History.is_sound(self, limits: Limits) -> Bool { are_consistent(@corrections, limits) }

pub fn History.record(
  edit self,
  curve: Curve,
  options: Options,
  correction: Correction,
) -> Outcome {
  proved require @is_sound(curve.limits) and curve.limits.has(correction.setting)
  claim @is_sound(curve.limits) and @corrections.has(correction)

  tolerance = options.tolerance_percent
  retired = @corrections.filter(older => contradicts(curve, tolerance, older, correction))
  @corrections.retain(older => not contradicts(curve, tolerance, older, correction))
  @corrections.push(correction)
  Outcome { correction, retired }
}

// Keeping both would make the curve fall, or jump between readings that a sensor can't tell apart.
fn contradicts(curve: Curve, tolerance: Percent, older: Correction, newer: Correction) -> Bool {
  (older.condition < newer.condition and older.setting > newer.setting)
    or (older.condition > newer.condition and older.setting < newer.setting)
    or is_same_condition(curve, tolerance, older.condition, newer.condition)
}

fn is_same_condition(curve: Curve, tolerance: Percent, a: Int, b: Int) -> Bool {
  claim if a == b { result }
  claim if result { (a - b).abs() * 100 <= max(a.abs(), b.abs()) * tolerance }

  (low, high) = (i128(min(a, b)), i128(max(a, b)))
  (high - low) * 100 <= max(high, -low) * i128(tolerance) and curve.is_within(tolerance, a, b)
}
