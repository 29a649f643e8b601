// The learned curve between two neighboring corrections whose reaches overlap. Each keeps its own
// bump as far as the other's reach, and a bridge crosses the part that both reach.

part overlap_laws

import ./bump { Bump, fades_never_fall }
import ./curve { Curve, Level, default_never_falls }
import ./line

// One end of a bridge: a condition, the default's level there, and its own bump's level there.
pub data Pier { condition: Int, base: Level, level: Level }

// The learned level at a condition between the two, where the default's is `base`.
pub fn level(curve: Curve, from: Bump, to: Bump, condition: Int, base: Level) -> SafeInt {
  proved require are_overlapping(curve, from, to) and base == curve.level(condition)
  proved require from.correction.condition < condition < to.correction.condition
  claim never panics
  claim from.chosen <= result <= to.chosen

  proof default_never_falls(curve, from.correction.condition, condition)
  proof default_never_falls(curve, condition, to.correction.condition)
  (first, last) = (first_pier(curve, from, to), last_pier(curve, from, to))
  proof default_never_falls(curve, min(first.condition, condition), max(first.condition, condition))
  proof default_never_falls(curve, min(last.condition, condition), max(last.condition, condition))

  // If the bridge would fall, the curve is level at this height until it meets each bump. Otherwise
  // the bumps are already on their own sides of it.
  halfway = (first.level + last.level).floor_div(2).clamp(from.chosen, to.chosen)
  if condition <= first.condition { return min(from.fade_out(base), halfway) }
  if condition >= last.condition { return max(to.fade_in(base), halfway) }
  if first.level > last.level { halfway } else { bridge(first, last, condition, base) }
}

// Where the upper bump begins, or the lower correction if it reaches that.
pub fn first_pier(curve: Curve, from: Bump, to: Bump) -> Pier {
  proved require are_overlapping(curve, from, to)
  claim never panics
  claim terminates
  claim result.base == curve.level(result.condition)
  claim from.correction.condition <= result.condition < to.correction.condition
  claim from.base <= result.base < from.end and result.level == from.fade_out(result.base)
  claim result.condition == from.correction.condition or result.base <= to.start
  claim if not to.reaches(from.base) { result.condition == curve.first_at_level(to.start + 1) - 1 }

  proof default_never_falls(curve, from.correction.condition, to.correction.condition)
  if to.reaches(from.base) { return Pier.at_peak(from) }
  condition = curve.first_at_level(to.start + 1) - 1
  base = curve.level(condition)
  proof default_never_falls(curve, from.correction.condition, condition)
  Pier { condition, base, level: from.fade_out(base) }
}

// Where the lower bump ends, or the upper correction if it reaches that.
pub fn last_pier(curve: Curve, from: Bump, to: Bump) -> Pier {
  proved require are_overlapping(curve, from, to)
  claim never panics
  claim terminates
  claim result.base == curve.level(result.condition)
  claim from.correction.condition < result.condition <= to.correction.condition
  claim to.start < result.base <= to.base and result.level == to.fade_in(result.base)
  claim result.condition == to.correction.condition or result.base >= from.end
  claim if not from.reaches(to.base) { result.condition == curve.first_at_level(from.end) }

  proof default_never_falls(curve, from.correction.condition, to.correction.condition)
  if from.reaches(to.base) { return Pier.at_peak(to) }
  condition = curve.first_at_level(from.end)
  base = curve.level(condition)
  proof default_never_falls(curve, condition, to.correction.condition)
  Pier { condition, base, level: to.fade_in(base) }
}

fn Pier.at_peak(bump: Bump) -> Pier {
  Pier { condition: bump.correction.condition, base: bump.base, level: bump.chosen }
}

// It follows the default's shape for as much as the default rises. Any more is spread evenly over
// the conditions, so that it doesn't come as a cliff where the default is mostly level.
fn bridge(from: Pier, to: Pier, condition: Int, base: Level) -> SafeInt {
  require from.condition < condition < to.condition
  require from.base <= base <= to.base, from.level <= to.level
  claim from.level <= result <= to.level

  rise = to.level - from.level
  shared_rise = min(rise, to.base - from.base)
  shaped = if shared_rise == 0 { 0 } else { line.height(from.base, 0, to.base, shared_rise, base) }
  spread = line.height(from.condition, 0, to.condition, rise - shared_rise, condition)
  from.level + shaped + spread
}

pub spec fn are_overlapping(curve: Curve, from: Bump, to: Bump) -> Bool {
  from.is_on(curve)
    and to.is_on(curve)
    and from.correction.condition < to.correction.condition
    and from.chosen <= to.chosen
    and from.end > to.start
}
