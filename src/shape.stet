// Puts the learned curve together from the default and one context's corrections.

part direction_laws, explanation_laws, reach_laws, shape_laws

import ./bump { Bump, ReachPercent, fades_never_fall }
import ./correction { Correction, are_consistent }
import ./curve {
  Curve, Setting, default_follows_its_lines, default_never_falls, nearest_setting, to_level,
}
import ./overlap
import ./rules

// A setting, and where it came from.
pub data Answer {
  setting: Setting,
  default_setting: Setting,

  // At most the nearest correction on each side, in order of condition.
  shaped_by: List<Correction>,
}

// The part of the learned curve that a condition is on.
type Piece = unbent | exact(Bump) | fade_in(Bump) | fade_out(Bump) | overlap(Bump, Bump)

pub fn setting(
  curve: Curve,
  reach: ReachPercent,
  corrections: [Correction],
  condition: Int,
) -> Setting {
  proved require are_consistent(corrections, curve.limits)
  claim curve.limits.lowest <= result <= curve.limits.highest
  claim every correction in corrections {
    if correction.condition == condition { result == correction.setting }
  }

  nearest_setting(level(curve, reach, corrections, condition))
}

pub fn explain(
  curve: Curve,
  reach: ReachPercent,
  corrections: [Correction],
  condition: Int,
) -> Answer {
  proved require are_consistent(corrections, curve.limits)
  claim never panics
  claim every named in result.shaped_by { corrections.has(named) }

  learned = setting(curve, reach, corrections, condition)
  gap = Gap.around(corrections, condition)
  base = curve.level(condition)

  // A bump that ends just here counts, since at a limit it can shield that from a farther bump.
  near = gap.ends().filter(held => Bump(curve, reach, held).reaches(base))

  // Beyond its reach, a neighbor only matters if the curve gives way to it, or would give way to a
  // farther correction without it.
  shaped_by = match (gap.piece(curve, reach, condition), near) {
    (:exact(bump), _) => [bump.correction]
    (:overlap(_, _), [only]) if not settles(curve, reach, corrections, only, condition, learned) =>
      gap.ends()
    else => near
  }

  Answer { setting: learned, default_setting: curve.setting(condition), shaped_by }
}

// Whether `near` gives this setting both alone and beside any one of the others.
fn settles(
  curve: Curve,
  reach: ReachPercent,
  corrections: [Correction],
  near: Correction,
  condition: Int,
  learned: Setting,
) -> Bool {
  proved require are_consistent(corrections, curve.limits) and corrections.has(near)
  claim result
    == every other in corrections { setting(curve, reach, [near, other], condition) == learned }

  corrections.all(other => setting(curve, reach, [near, other], condition) == learned)
}

fn level(curve: Curve, reach: ReachPercent, corrections: [Correction], condition: Int) -> SafeInt {
  proved require are_consistent(corrections, curve.limits)
  claim to_level(curve.limits.lowest) <= result <= to_level(curve.limits.highest)

  Gap.around(corrections, condition).level(curve, reach, condition)
}

// The conditions from one correction up to the next. The first and last gaps are open at one end.
type Gap { below: Correction?, above: Correction? }

fn Gap.around(corrections: [Correction], condition: Int) -> Gap {
  claim result.is_around(corrections, condition)

  var gap = Gap { below: none, above: none }
  for other in corrections {
    if other.condition <= condition {
      if gap.below is some(nearest) and nearest.condition >= other.condition { continue }
      gap.below = other
    } else {
      if gap.above is some(nearest) and nearest.condition <= other.condition { continue }
      gap.above = other
    }
  }

  gap
}

fn Gap.ends(self) -> List<Correction> {
  match (@below, @above) {
    (some(below), some(above)) => [below, above]
    (some(only), none) | (none, some(only)) => [only]
    (none, none) => []
  }
}

fn Gap.piece(self, curve: Curve, reach: ReachPercent, condition: Int) -> Piece {
  base = curve.level(condition)
  below = @below.map(correction => Bump(curve, reach, correction))
  above = @above.map(correction => Bump(curve, reach, correction))

  match (below, above) {
    (some(from), _) if from.correction.condition == condition => :exact(from)
    (some(from), some(to)) if from.end > to.start => :overlap(from, to)
    (some(from), _) if base <= from.end => :fade_out(from)
    (_, some(to)) if base >= to.start => :fade_in(to)
    else => :unbent
  }
}

fn Gap.level(self, curve: Curve, reach: ReachPercent, condition: Int) -> SafeInt {
  proved require @fits(curve) and @has(condition)
  claim never panics
  claim to_level(@below?.setting else curve.limits.lowest) <= result
  claim result <= to_level(@above?.setting else curve.limits.highest)

  proof default_never_falls(curve, @below?.condition else condition, condition)
  proof default_never_falls(curve, condition, @above?.condition else condition)
  base = curve.level(condition)
  match @piece(curve, reach, condition) {
    :unbent => base
    :exact(bump) => bump.chosen
    :fade_in(bump) => bump.fade_in(base)
    :fade_out(bump) => bump.fade_out(base)
    :overlap(from, to) => overlap.level(curve, from, to, condition, base)
  }
}

spec fn Gap.has(self, condition: Int) -> Bool {
  (if @below is some(below) { below.condition <= condition })
    and (if @above is some(above) { condition < above.condition })
}

spec fn Gap.fits(self, curve: Curve) -> Bool {
  (lowest, highest) = (curve.limits.lowest, curve.limits.highest)
  lowest <= (@below?.setting else lowest) <= (@above?.setting else highest) <= highest
}

// Whether its ends are the nearest of these corrections on each side of the condition.
spec fn Gap.is_around(self, corrections: [Correction], condition: Int) -> Bool {
  @has(condition)
    and (if @below is some(below) { corrections.has(below) })
    and (if @above is some(above) { corrections.has(above) })
    and every other in corrections {
      if other.condition <= condition {
        @below is some(below) and other.condition <= below.condition
      } else {
        @above is some(above) and above.condition <= other.condition
      }
    }
}
