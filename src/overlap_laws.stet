// Why the curve across an overlap never falls, and only leaves a bump to keep that so.

part of overlap

proof fn piers_are_in_order(curve: Curve, from: Bump, to: Bump) {
  require are_overlapping(curve, from, to)

  spec first = first_pier(curve, from, to).condition
  spec last = last_pier(curve, from, to).condition
  claim first < last

  if last <= first { default_never_falls(curve, last, first) }
}

pub proof fn never_falls(curve: Curve, from: Bump, to: Bump, low: Int, high: Int) {
  require are_overlapping(curve, from, to)
  require from.correction.condition < low <= high < to.correction.condition
  claim level(curve, from, to, low, curve.level(low))
    <= level(curve, from, to, high, curve.level(high))

  (first, last) = (first_pier(curve, from, to), last_pier(curve, from, to))
  default_never_falls(curve, low, high)
  fades_never_fall(from, curve.level(low), curve.level(high))
  fades_never_fall(to, curve.level(low), curve.level(high))
  if low <= first.condition {
    default_never_falls(curve, low, first.condition)
    fades_never_fall(from, curve.level(low), first.base)
  }

  if high >= last.condition {
    default_never_falls(curve, last.condition, high)
    fades_never_fall(to, last.base, curve.level(high))
  }

  if first.condition < low and high < last.condition and first.level <= last.level {
    default_never_falls(curve, first.condition, low)
    default_never_falls(curve, high, last.condition)
    bridge_never_falls(first, last, low, curve.level(low), high, curve.level(high))
  }
}

proof fn bridge_never_falls(
  from: Pier,
  to: Pier,
  low: Int,
  low_base: Level,
  high: Int,
  high_base: Level,
) {
  require from.condition < low <= high < to.condition
  require from.base <= low_base <= high_base <= to.base, from.level <= to.level
  claim bridge(from, to, low, low_base) <= bridge(from, to, high, high_base)
}

// Before the upper reach begins, the curve is the lower bump, or else level as far as the last
// pier.
pub proof fn lower_is_kept_or_leveled(curve: Curve, from: Bump, to: Bump, condition: Int) {
  require are_overlapping(curve, from, to), curve.level(condition) < to.start - to.margin
  require from.correction.condition < condition < to.correction.condition
  require from.base <= curve.level(condition)

  spec base = curve.level(condition)
  spec given = level(curve, from, to, condition, base)
  spec last = last_pier(curve, from, to)
  claim given <= from.fade_out(base)
  claim if given < from.fade_out(base) {
    given >= last.level
      and given
        == if last.condition == to.correction.condition {
          to.chosen
        } else {
          level(curve, from, to, last.condition, last.base)
        }
  }

  first = first_pier(curve, from, to)
  piers_are_in_order(curve, from, to)
  default_never_falls(curve, condition, first.condition)
  fades_never_fall(from, base, first.base)
}

// And likewise after the lower reach ends.
pub proof fn upper_is_kept_or_leveled(curve: Curve, from: Bump, to: Bump, condition: Int) {
  require are_overlapping(curve, from, to), curve.level(condition) > from.end + from.margin
  require from.correction.condition < condition < to.correction.condition
  require curve.level(condition) <= to.base

  spec base = curve.level(condition)
  spec given = level(curve, from, to, condition, base)
  spec first = first_pier(curve, from, to)
  claim given >= to.fade_in(base)
  claim if given > to.fade_in(base) {
    given <= first.level
      and given
        == if first.condition == from.correction.condition {
          from.chosen
        } else {
          level(curve, from, to, first.condition, first.base)
        }
  }

  last = last_pier(curve, from, to)
  default_never_falls(curve, last.condition, condition)
  fades_never_fall(to, last.base, base)
}

// Between two bumps that are on the same side of the default, the curve stays on that side.
pub proof fn follows_its_bumps(curve: Curve, from: Bump, to: Bump, condition: Int) {
  require are_overlapping(curve, from, to)
  require from.correction.condition < condition < to.correction.condition

  spec base = curve.level(condition)
  spec given = level(curve, from, to, condition, base)
  claim if from.chosen >= from.base and to.chosen >= to.base { given >= base }
  claim if from.chosen <= from.base and to.chosen <= to.base { given <= base }

  (first, last) = (first_pier(curve, from, to), last_pier(curve, from, to))
  default_never_falls(curve, min(first.condition, condition), max(first.condition, condition))
  default_never_falls(curve, min(last.condition, condition), max(last.condition, condition))
  if first.condition < condition < last.condition and first.level <= last.level {
    bridge_follows_its_piers(first, last, condition, base)
  }
}

proof fn bridge_follows_its_piers(from: Pier, to: Pier, condition: Int, base: Level) {
  require from.condition < condition < to.condition
  require from.base <= base <= to.base, from.level <= to.level

  spec given = bridge(from, to, condition, base)
  claim if from.level >= from.base and to.level >= to.base { given >= base }
  claim if from.level <= from.base and to.level <= to.base { given <= base }
}
