// Laws that compare several answers, or an answer with the default.

part of shape

proof fn gap_never_falls(gap: Gap, curve: Curve, reach: ReachPercent, low: Int, high: Int) {
  require gap.fits(curve), gap.has(low), gap.has(high), low <= high
  claim gap.level(curve, reach, low) <= gap.level(curve, reach, high)

  default_never_falls(curve, gap.below?.condition else low, low)
  default_never_falls(curve, low, high)
  default_never_falls(curve, high, gap.above?.condition else high)
  match gap.piece(curve, reach, low) {
    :unbent | :exact(_) => {}
    :fade_in(bump) | :fade_out(bump) => fades_never_fall(bump, curve.level(low), curve.level(high))
    :bridge(from, to) =>
      bridge_never_falls(from, to, low, curve.level(low), high, curve.level(high))
  }
}

pub proof fn never_falls(
  curve: Curve,
  reach: ReachPercent,
  corrections: [Correction],
  low: Int,
  high: Int,
) {
  require are_consistent(corrections, curve.limits), low <= high
  claim setting(curve, reach, corrections, low) <= setting(curve, reach, corrections, high)

  gap = Gap.around(corrections, low)
  if gap.has(high) { gap_never_falls(gap, curve, reach, low, high) }
}

// By how many levels the default at a condition is past a correction's reach. The reach is counted
// outward from the settings that the person moved between.
spec fn past_reach(
  curve: Curve,
  reach: ReachPercent,
  correction: Correction,
  condition: Int,
) -> Int {
  rise = to_level(curve.points[curve.points.size - 1].setting) - to_level(curve.points[0].setting)
  (from, to, here) =
    (curve.level(correction.condition), to_level(correction.setting), curve.level(condition))
  max(min(from, to) - here, here - max(from, to)) - rise * reach / 100
}

pub spec fn is_distant(
  curve: Curve,
  reach: ReachPercent,
  correction: Correction,
  condition: Int,
) -> Bool {
  past_reach(curve, reach, correction, condition) > 0
}

pub proof fn stays_local(
  curve: Curve,
  reach: ReachPercent,
  corrections: [Correction],
  condition: Int,
) {
  require are_consistent(corrections, curve.limits)
  require every correction in corrections { is_distant(curve, reach, correction, condition) }
  claim setting(curve, reach, corrections, condition) == curve.setting(condition)
}

// Whether a condition gives way to a distant correction, and no further than order needs. The curve
// is level from there to `own`, where that correction alone would ask for at least as much. And
// `own` is its own condition, or one where the corrections that give way have faded out.
pub spec fn gives_way(
  curve: Curve,
  reach: ReachPercent,
  corrections: [Correction],
  condition: Int,
  cause: Correction,
  own: Int,
) -> Bool {
  if not (are_consistent(corrections, curve.limits) and corrections.has(cause)) { return false }
  (given, asked) = (setting(curve, reach, corrections, own), setting(curve, reach, [cause], own))
  is_distant(curve, reach, cause, condition)
    and not is_distant(curve, reach, cause, own)
    and setting(curve, reach, corrections, condition) == given
    and (if own < condition { given <= asked } else { given >= asked })
    and (own == cause.condition or every other in corrections {
      is_distant(curve, reach, other, condition) or past_reach(curve, reach, other, own) >= 0
    })
}

// Leaving out any corrections that an answer doesn't name gives the same setting.
pub proof fn only_the_named_matter(
  curve: Curve,
  reach: ReachPercent,
  corrections: [Correction],
  fewer: [Correction],
  condition: Int,
) {
  require are_consistent(corrections, curve.limits)
  require every kept in fewer { corrections.has(kept) }
  claim if explain(curve, reach, corrections, condition).shaped_by.all(named => fewer.has(named)) {
    setting(curve, reach, fewer, condition) == setting(curve, reach, corrections, condition)
  }

  widening_changes_nothing(
    Gap.around(corrections, condition),
    Gap.around(fewer, condition),
    curve,
    reach,
    condition,
  )
}

// Moving a gap's ends outward leaves a piece as it was, if the piece doesn't use those ends.
proof fn widening_changes_nothing(
  gap: Gap,
  wide: Gap,
  curve: Curve,
  reach: ReachPercent,
  condition: Int,
) {
  require gap.fits(curve), gap.has(condition), wide.fits(curve)
  require if wide.below is some(far) {
    gap.below is some(near) and far.condition <= near.condition and far.setting <= near.setting
  }

  require if wide.above is some(far) {
    gap.above is some(near) and far.condition >= near.condition and far.setting >= near.setting
  }

  spec keeps_its_ends = match gap.piece(curve, reach, condition) {
    :unbent => true
    :exact(_) | :fade_out(_) => wide.below == gap.below
    :fade_in(_) => wide.above == gap.above
    :bridge(_, _) => wide == gap
  }

  claim if keeps_its_ends {
    wide.piece(curve, reach, condition) == gap.piece(curve, reach, condition)
  }

  if wide.below is some(far) and gap.below is some(near) {
    default_never_falls(curve, far.condition, near.condition)
  }

  if wide.above is some(far) and gap.above is some(near) {
    default_never_falls(curve, near.condition, far.condition)
  }
}
