// What a correction may do beyond its reach: nothing, unless the curve has to give way for order.

part of shape

// By how many levels the default at a condition is past a correction's reach. The reach is counted
// outward from the settings that the person moved between, and rounded down to a whole level.
spec fn past_reach(
  curve: Curve,
  reach: ReachPercent,
  correction: Correction,
  condition: Int,
) -> Int {
  (from, to, here) =
    (curve.level(correction.condition), to_level(correction.setting), curve.level(condition))
  max(min(from, to) - here, here - max(from, to)) - rise_of(curve) * reach / 100
}

spec fn rise_of(curve: Curve) -> Int {
  to_level(curve.points[curve.points.size - 1].setting) - to_level(curve.points[0].setting)
}

// Whether a condition is past the reach even when that's rounded up.
pub spec fn is_distant(
  curve: Curve,
  reach: ReachPercent,
  correction: Correction,
  condition: Int,
) -> Bool {
  past_reach(curve, reach, correction, condition) > Int(rise_of(curve) * reach % 100 > 0)
}

// The gap without those of its ends that don't reach the condition.
spec fn Gap.within_reach(self, curve: Curve, reach: ReachPercent, condition: Int) -> Gap {
  Gap {
    below: if @below is some(below) and is_distant(curve, reach, below, condition) {
      none
    } else {
      @below
    },
    above: if @above is some(above) and is_distant(curve, reach, above, condition) {
      none
    } else {
      @above
    },
  }
}

proof fn reach_is_the_bump(gap: Gap, curve: Curve, reach: ReachPercent, condition: Int) {
  require gap.fits(curve), gap.has(condition)
  claim if gap.below is some(below) {
    is_distant(curve, reach, below, condition)
      == not Bump(curve, reach, below).reaches(curve.level(condition))
  }

  claim if gap.above is some(above) {
    is_distant(curve, reach, above, condition)
      == not Bump(curve, reach, above).reaches(curve.level(condition))
  }

  default_never_falls(curve, condition, gap.above?.condition else condition)
}

pub proof fn rounding_cuts_no_reach_short(
  curve: Curve,
  reach: ReachPercent,
  held: Correction,
  condition: Int,
) {
  require rules.reaches(curve, reach, held, condition)
  claim not is_distant(curve, reach, held, condition)

  default_follows_its_lines(curve, condition)
  default_follows_its_lines(curve, held.condition)
  hundredths = (curve.points[curve.points.size - 1].setting - curve.points[0].setting) * reach
  (here, from) = (curve.on_the_line(condition), curve.on_the_line(held.condition))
  to = (Int(held.setting), 1)
  levels_are_as_close(here, curve.level(condition), from, curve.level(held.condition), hundredths)
  levels_are_as_close(here, curve.level(condition), to, to_level(held.setting), hundredths)
}

// Rounding two fractions down to levels adds less than one level to the distance between them.
proof fn levels_are_as_close(
  a: (Int, Int),
  a_level: Int,
  b: (Int, Int),
  b_level: Int,
  hundredths: Int,
) {
  require 0 <= a.0 * 65_536 - a_level * a.1 < a.1, 0 <= b.0 * 65_536 - b_level * b.1 < b.1
  claim if rules.exceeds_by_at_most(a, b, hundredths) {
    (a_level - b_level - 1) * 100 < hundredths * 65_536
  }

  claim if rules.exceeds_by_at_most(b, a, hundredths) {
    (b_level - a_level - 1) * 100 < hundredths * 65_536
  }
}

// Nor does it carry a bump past its exact ends. At worst, a condition beyond them is just where the
// bump has faded out.
proof fn rounding_stretches_no_bump(
  curve: Curve,
  reach: ReachPercent,
  held: Correction,
  condition: Int,
) {
  require not rules.reaches(curve, reach, held, condition)
  claim past_reach(curve, reach, held, condition) >= 0

  default_follows_its_lines(curve, condition)
  default_follows_its_lines(curve, held.condition)
  hundredths = (curve.points[curve.points.size - 1].setting - curve.points[0].setting) * reach
  (here, from) = (curve.on_the_line(condition), curve.on_the_line(held.condition))
  to = (Int(held.setting), 1)
  levels_are_as_far(here, curve.level(condition), from, curve.level(held.condition), hundredths)
  levels_are_as_far(here, curve.level(condition), to, to_level(held.setting), hundredths)
}

// Rounding two fractions down to levels takes less than one level off the distance between them.
proof fn levels_are_as_far(
  a: (Int, Int),
  a_level: Int,
  b: (Int, Int),
  b_level: Int,
  hundredths: Int,
) {
  require 0 <= a.0 * 65_536 - a_level * a.1 < a.1, 0 <= b.0 * 65_536 - b_level * b.1 < b.1
  claim rules.exceeds_by_at_most(a, b, hundredths)
    or (a_level - b_level + 1) * 100 > hundredths * 65_536
  claim rules.exceeds_by_at_most(b, a, hundredths)
    or (b_level - a_level + 1) * 100 > hundredths * 65_536
}

pub proof fn stays_local(
  curve: Curve,
  reach: ReachPercent,
  corrections: [Correction],
  condition: Int,
) {
  require are_consistent(corrections, curve.limits)
  require every correction in corrections { not rules.reaches(curve, reach, correction, condition) }
  claim setting(curve, reach, corrections, condition) == curve.setting(condition)

  gap = Gap.around(corrections, condition)
  if gap.below is some(below) { rounding_stretches_no_bump(curve, reach, below, condition) }
  if gap.above is some(above) { rounding_stretches_no_bump(curve, reach, above, condition) }
  default_never_falls(curve, gap.below?.condition else condition, condition)
  default_never_falls(curve, condition, gap.above?.condition else condition)
}

// Whether a condition gives way to a distant correction, and no further than order needs. The curve
// is level from there to `own`, where that correction alone would ask for at least as much. And
// `own` is its own condition, or one where the corrections that give way have faded out.
pub spec fn gives_way(
  curve: Curve,
  reach: ReachPercent,
  corrections: [Correction],
  condition: Int,
  cause: Correction,
  own: Int,
) -> Bool {
  if not (are_consistent(corrections, curve.limits) and corrections.has(cause)) { return false }
  (given, asked) = (setting(curve, reach, corrections, own), setting(curve, reach, [cause], own))
  is_distant(curve, reach, cause, condition)
    and not is_distant(curve, reach, cause, own)
    and setting(curve, reach, corrections, condition) == given
    and (if own < condition { given <= asked } else { given >= asked })
    and (own == cause.condition or every other in corrections {
      is_distant(curve, reach, other, condition) or past_reach(curve, reach, other, own) >= 0
    })
}

pub spec fn is_held_up(
  curve: Curve,
  reach: ReachPercent,
  corrections: [Correction],
  condition: Int,
) -> Bool {
  any cause: Correction {
    any own: Int {
      own < condition and gives_way(curve, reach, corrections, condition, cause, own)
    }
  }
}

pub spec fn is_held_down(
  curve: Curve,
  reach: ReachPercent,
  corrections: [Correction],
  condition: Int,
) -> Bool {
  any cause: Correction {
    any own: Int {
      own > condition and gives_way(curve, reach, corrections, condition, cause, own)
    }
  }
}

// The setting is the one that the nearest corrections within reach would give, unless it gives way.
proof fn gap_only_gives_way(
  curve: Curve,
  reach: ReachPercent,
  corrections: [Correction],
  condition: Int,
) {
  require are_consistent(corrections, curve.limits)

  spec gap = Gap.around(corrections, condition)
  spec given = gap.level(curve, reach, condition)
  spec wanted = gap.within_reach(curve, reach, condition).level(curve, reach, condition)
  claim if given > wanted { is_held_up(curve, reach, corrections, condition) }
  claim if given < wanted { is_held_down(curve, reach, corrections, condition) }

  reach_is_the_bump(gap, curve, reach, condition)
  default_never_falls(curve, gap.below?.condition else condition, condition)
  default_never_falls(curve, condition, gap.above?.condition else condition)
  base = curve.level(condition)
  match gap.piece(curve, reach, condition) {
    :overlap(from, to) if not to.reaches(base) => {
      overlap.lower_is_kept_or_leveled(curve, from, to, condition)
      prove wanted == from.fade_out(base)
      prove given == overlap.level(curve, from, to, condition, base)
      if given < wanted {
        own = overlap.last_pier(curve, from, to)
        a_lone_curve_is_its_bump(curve, reach, to.correction, own.condition)
        prove to == Bump(curve, reach, to.correction)
        level_to_a_pier_gives_way(
          curve, reach, corrections, condition, to.correction, from.correction, own.condition,
        )
      }
    }
    :overlap(from, to) if not from.reaches(base) => {
      overlap.upper_is_kept_or_leveled(curve, from, to, condition)
      prove wanted == to.fade_in(base)
      prove given == overlap.level(curve, from, to, condition, base)
      if given > wanted {
        own = overlap.first_pier(curve, from, to)
        a_lone_curve_is_its_bump(curve, reach, from.correction, own.condition)
        prove from == Bump(curve, reach, from.correction)
        level_to_a_pier_gives_way(
          curve, reach, corrections, condition, from.correction, to.correction, own.condition,
        )
      }
    }
    else => {}
  }
}

spec fn Gap.of_lone(only: Correction, condition: Int) -> Gap {
  if only.condition <= condition {
    Gap { below: only, above: none }
  } else {
    Gap { below: none, above: only }
  }
}

proof fn a_lone_curve_is_its_bump(
  curve: Curve,
  reach: ReachPercent,
  only: Correction,
  condition: Int,
) {
  require curve.limits.has(only.setting)

  spec bump = Bump(curve, reach, only)
  spec base = curve.level(condition)
  spec given = Gap.of_lone(only, condition).level(curve, reach, condition)
  claim if condition <= only.condition and bump.start <= base <= bump.base {
    given == bump.fade_in(base)
  }

  claim if condition >= only.condition and bump.base <= base <= bump.end {
    given == bump.fade_out(base)
  }
}

// What `gives_way` says of all the corrections follows from the same facts about the nearest two.
proof fn level_to_a_pier_gives_way(
  curve: Curve,
  reach: ReachPercent,
  corrections: [Correction],
  condition: Int,
  cause: Correction,
  near: Correction,
  own: Int,
) {
  require are_consistent(corrections, curve.limits)

  spec gap = Gap.around(corrections, condition)

  require if own < condition {
    gap == Gap { below: cause, above: near }
  } else {
    gap == Gap { below: near, above: cause }
  }

  require is_distant(curve, reach, cause, condition), not is_distant(curve, reach, cause, own)

  spec given = gap.level(curve, reach, condition)
  spec asked = Gap.of_lone(cause, own).level(curve, reach, own)

  require if own < condition { given <= asked } else { given >= asked }
  require if own == cause.condition {
    given == to_level(cause.setting)
  } else {
    gap.has(own)
      and given == gap.level(curve, reach, own)
      and past_reach(curve, reach, near, own) >= 0
  }

  claim gives_way(curve, reach, corrections, condition, cause, own)

  prove Gap.around([cause], own) == Gap.of_lone(cause, own)
  prove setting(curve, reach, [cause], own) == nearest_setting(asked)
  if own != cause.condition {
    prove Gap.around(corrections, own) == gap
    the_nearest_reach_farthest(curve, reach, corrections, condition)
    the_nearest_reach_farthest(curve, reach, corrections, own)
    prove every other in corrections {
      is_distant(curve, reach, other, condition) or past_reach(curve, reach, other, own) >= 0
    }
  }

  prove setting(curve, reach, corrections, own) == nearest_setting(given)
}

proof fn the_nearest_reach_farthest(
  curve: Curve,
  reach: ReachPercent,
  corrections: [Correction],
  condition: Int,
) {
  require are_consistent(corrections, curve.limits)

  spec gap = Gap.around(corrections, condition)
  claim every other in corrections {
    nearest = (if other.condition <= condition { gap.below } else { gap.above }) else other
    past = past_reach(curve, reach, nearest, condition)
    past < 0 or past <= past_reach(curve, reach, other, condition)
  } by {
    if other.condition <= condition and gap.below is some(below) {
      default_never_falls(curve, other.condition, below.condition)
      default_never_falls(curve, below.condition, condition)
    }

    if other.condition > condition and gap.above is some(above) {
      default_never_falls(curve, condition, above.condition)
      default_never_falls(curve, above.condition, other.condition)
    }
  }
}

pub proof fn distant_corrections_only_keep_order(
  curve: Curve,
  reach: ReachPercent,
  these: [Correction],
  those: [Correction],
  condition: Int,
) {
  require are_consistent(these, curve.limits), are_consistent(those, curve.limits)
  require every held in these { those.has(held) or is_distant(curve, reach, held, condition) }
  require every held in those { these.has(held) or is_distant(curve, reach, held, condition) }
  claim if setting(curve, reach, these, condition) > setting(curve, reach, those, condition) {
    is_held_up(curve, reach, these, condition) or is_held_down(curve, reach, those, condition)
  }

  the_nearest_reach_farthest(curve, reach, these, condition)
  the_nearest_reach_farthest(curve, reach, those, condition)
  prove Gap.around(these, condition).within_reach(curve, reach, condition)
    == Gap.around(those, condition).within_reach(curve, reach, condition)
  gap_only_gives_way(curve, reach, these, condition)
  gap_only_gives_way(curve, reach, those, condition)
}
