// Why the learned curve never falls, why an explanation is complete, and why ids don't shape it.

part of shape

proof fn gap_never_falls(gap: Gap, curve: Curve, reach: ReachPercent, low: Int, high: Int) {
  require gap.fits(curve), gap.has(low), gap.has(high), low <= high
  claim gap.level(curve, reach, low) <= gap.level(curve, reach, high)

  default_never_falls(curve, low, high)
  match gap.piece(curve, reach, low) {
    :unbent | :exact(_) => {}
    :fade_in(bump) | :fade_out(bump) => fades_never_fall(bump, curve.level(low), curve.level(high))
    :overlap(from, to) => overlap.never_falls(curve, from, to, low, high)
  }
}

pub proof fn never_falls(
  curve: Curve,
  reach: ReachPercent,
  corrections: [Correction],
  low: Int,
  high: Int,
) {
  require are_consistent(corrections, curve.limits), low <= high
  claim setting(curve, reach, corrections, low) <= setting(curve, reach, corrections, high)

  gap = Gap.around(corrections, low)
  if gap.has(high) { gap_never_falls(gap, curve, reach, low, high) }
}

// Leaving out any corrections that an answer doesn't name gives the same setting.
pub proof fn only_the_named_matter(
  curve: Curve,
  reach: ReachPercent,
  corrections: [Correction],
  fewer: [Correction],
  condition: Int,
) {
  require are_consistent(corrections, curve.limits)
  require every kept in fewer { corrections.has(kept) }
  claim if explain(curve, reach, corrections, condition).shaped_by.all(named => fewer.has(named)) {
    setting(curve, reach, fewer, condition) == setting(curve, reach, corrections, condition)
  }

  (gap, wide) = (Gap.around(corrections, condition), Gap.around(fewer, condition))
  named = explain(curve, reach, corrections, condition).shaped_by
  widening_changes_nothing(gap, wide, curve, reach, condition)
  prove match gap.piece(curve, reach, condition) {
    :unbent => true
    :exact(only) | :fade_in(only) | :fade_out(only) => named.has(only.correction)
    :overlap(from, to) => named.size == 1 or named == [from.correction, to.correction]
  } by {
    default_never_falls(curve, gap.below?.condition else condition, condition)
    default_never_falls(curve, condition, gap.above?.condition else condition)
  }

  // If just one end is named, `explain` has tried it with whatever the other end becomes.
  if gap.piece(curve, reach, condition) is :overlap(_, _) and named is [near] {
    prove settles(
      curve,
      reach,
      corrections,
      near,
      condition,
      setting(curve, reach, corrections, condition),
    )
    if fewer.has(near) {
      other = (if gap.below == near { wide.above } else { wide.below }) else near
      prove corrections.has(other)
      prove Gap.around([near, other], condition) == wide
      prove setting(curve, reach, [near, other], condition)
        == setting(curve, reach, fewer, condition)
      prove setting(curve, reach, [near, other], condition)
        == setting(curve, reach, corrections, condition)
    }
  }
}

// Moving a gap's ends outward leaves a piece as it was, if the piece doesn't use those ends.
proof fn widening_changes_nothing(
  gap: Gap,
  wide: Gap,
  curve: Curve,
  reach: ReachPercent,
  condition: Int,
) {
  require gap.fits(curve), gap.has(condition), wide.fits(curve)
  require if wide.below is some(far) {
    gap.below is some(near) and far.condition <= near.condition and far.setting <= near.setting
  }

  require if wide.above is some(far) {
    gap.above is some(near) and far.condition >= near.condition and far.setting >= near.setting
  }

  spec keeps_its_ends = match gap.piece(curve, reach, condition) {
    :unbent => true
    :exact(_) | :fade_out(_) => wide.below == gap.below
    :fade_in(_) => wide.above == gap.above
    :overlap(_, _) => wide == gap
  }

  claim if keeps_its_ends {
    wide.piece(curve, reach, condition) == gap.piece(curve, reach, condition)
  }

  if wide.below is some(far) and gap.below is some(near) {
    default_never_falls(curve, far.condition, near.condition)
  }

  if wide.above is some(far) and gap.above is some(near) {
    default_never_falls(curve, near.condition, far.condition)
  }
}

pub proof fn ids_make_no_difference(
  curve: Curve,
  reach: ReachPercent,
  copies: [Correction],
  originals: [Correction],
  condition: Int,
) {
  require are_consistent(copies, curve.limits), are_consistent(originals, curve.limits)
  require rules.are_copies(copies, originals, 0)
  claim setting(curve, reach, copies, condition) == setting(curve, reach, originals, condition)

  (one, other) = (Gap.around(copies, condition), Gap.around(originals, condition))
  prove every at, held in originals {
    copies.has(copies[at]) and copies[at].condition == held.condition
  }

  prove one.below?.condition == other.below?.condition
    and one.below?.setting == other.below?.setting
  prove one.above?.condition == other.above?.condition
    and one.above?.setting == other.above?.setting
  prove one.level(curve, reach, condition) == other.level(curve, reach, condition)
}
