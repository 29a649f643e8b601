// Why corrections that all go one way never move a setting the other way.

part of shape

pub proof fn bends_the_way_it_was_turned(
  curve: Curve,
  reach: ReachPercent,
  corrections: [Correction],
  condition: Int,
) {
  require are_consistent(corrections, curve.limits)

  spec learned = setting(curve, reach, corrections, condition)
  claim if every held in corrections { held.setting > curve.setting(held.condition) } {
    learned >= curve.setting(condition)
  }

  claim if every held in corrections { held.setting < curve.setting(held.condition) } {
    learned <= curve.setting(condition)
  }

  gap = Gap.around(corrections, condition)
  gap_follows_its_ends(gap, curve, reach, condition)
}

proof fn gap_follows_its_ends(gap: Gap, curve: Curve, reach: ReachPercent, condition: Int) {
  require gap.fits(curve), gap.has(condition)

  spec moved = gap.level(curve, reach, condition) - curve.level(condition)
  claim if lift(curve, gap.below) >= 0 and lift(curve, gap.above) >= 0 { moved >= 0 }
  claim if lift(curve, gap.below) <= 0 and lift(curve, gap.above) <= 0 { moved <= 0 }

  if gap.piece(curve, reach, condition) is :overlap(from, to) {
    overlap.follows_its_bumps(curve, from, to, condition)
  }
}

// By how many levels a correction raises the default.
spec fn lift(curve: Curve, end: Correction?) -> Int {
  held = end else return 0
  to_level(held.setting) - curve.level(held.condition)
}
