// Which corrections an explanation names. That it names enough is in shape_laws.stet.

part of shape

// Whether no other correction lies between this one and the condition, or at the condition.
pub spec fn is_nearest(corrections: [Correction], held: Correction, condition: Int) -> Bool {
  every other in corrections {
    not (held.condition < other.condition <= condition
      or condition <= other.condition < held.condition)
  }
}

// Whether the setting changes when `far` is left out, along with some that aren't named. What's
// left is a named one that reaches the condition, and `other`, which may be that same one.
pub spec fn is_needed(
  curve: Curve,
  reach: ReachPercent,
  corrections: [Correction],
  condition: Int,
  named: [Correction],
  far: Correction,
) -> Bool {
  are_consistent(corrections, curve.limits) and any near in corrections {
    named.has(near) and not is_distant(curve, reach, near, condition) and any other in corrections {
      other != far
        and setting(curve, reach, [near, other], condition)
          != setting(curve, reach, corrections, condition)
    }
  }
}

pub proof fn the_nearest_in_reach_are_named(
  curve: Curve,
  reach: ReachPercent,
  corrections: [Correction],
  condition: Int,
) {
  require are_consistent(corrections, curve.limits)

  spec named = explain(curve, reach, corrections, condition).shaped_by
  claim every held in named { is_nearest(corrections, held, condition) }
  claim every held in corrections {
    if is_nearest(corrections, held, condition) and not is_distant(curve, reach, held, condition) {
      named.has(held)
    }
  }

  reach_is_the_bump(Gap.around(corrections, condition), curve, reach, condition)
}

pub proof fn none_is_named_needlessly(
  curve: Curve,
  reach: ReachPercent,
  corrections: [Correction],
  condition: Int,
  far: Correction,
) {
  require are_consistent(corrections, curve.limits), is_distant(curve, reach, far, condition)

  spec named = explain(curve, reach, corrections, condition).shaped_by
  claim if named.has(far) { is_needed(curve, reach, corrections, condition, named, far) }

  gap = Gap.around(corrections, condition)
  learned = setting(curve, reach, corrections, condition)
  reach_is_the_bump(gap, curve, reach, condition)
  if named.has(far) {
    if gap.within_reach(curve, reach, condition).ends() is [near] {
      prove corrections.has(near)
        and named.has(near)
        and not is_distant(curve, reach, near, condition)
      prove not settles(curve, reach, corrections, near, condition, learned)
      prove Gap.around([near, far], condition) == gap
      prove setting(curve, reach, [near, far], condition) == learned
    }
  }
}
