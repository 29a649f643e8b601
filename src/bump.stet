// The shape of the learned curve around one correction, and between two.
//
// A bump stretches and squeezes the default's own levels. It therefore keeps the default's shape,
// and needs no scale for conditions, which may be as uneven as lux or as even as decibels.

import ./correction { Correction }
import ./curve { Curve, Level, to_level }
import ./line

pub type ReachPercent = Int where 1 <= it <= 100

// The correction moves the default's level at its condition from `base` to `chosen`. The move fades
// out where the default's level is `start`, and where it's `end`.
pub data Bump { correction: Correction, base: Level, chosen: Level, start: SafeInt, end: SafeInt }

pub fn Bump.new(curve: Curve, reach_percent: ReachPercent, correction: Correction) -> Bump {
  base = curve.level(correction.condition)
  chosen = to_level(correction.setting)
  reach = curve.percent_of_rise(reach_percent)

  // Toward the chosen level, the bump has to last until the default has caught up with it, or the
  // curve would fall. It stops at the limit, or the curve would leave the range.
  Bump {
    correction,
    base,
    chosen,
    start: if chosen < base {
      max(chosen - reach, to_level(curve.limits.lowest))
    } else {
      base - reach
    },
    end: if chosen > base {
      min(chosen + reach, to_level(curve.limits.highest))
    } else {
      base + reach
    },
  }
}

// The learned level below the correction's condition, where the default's is `base`.
pub fn Bump.fade_in(self, base: Level) -> SafeInt {
  require @start <= base <= @base, @start < @base, @start <= @chosen
  claim @start <= result <= @chosen
  claim if @chosen >= @base { result >= base } else { result <= base }

  line.height(@start, @start, @base, @chosen, base)
}

// The learned level above the correction's condition, where the default's is `base`.
pub fn Bump.fade_out(self, base: Level) -> SafeInt {
  require @base <= base <= @end, @base < @end, @chosen <= @end
  claim @chosen <= result <= @end
  claim if @chosen >= @base { result >= base } else { result <= base }

  line.height(@base, @chosen, @end, @end, base)
}

// The learned level between two corrections that are joined directly. It follows the default's
// shape for as much as the default rises. Any more is spread evenly over the conditions, so that it
// doesn't come as a cliff where the default is mostly level.
pub fn bridge(from: Bump, to: Bump, condition: Int, base: Level) -> SafeInt {
  require from.correction.condition < condition < to.correction.condition
  require from.base <= base <= to.base, from.chosen <= to.chosen
  claim from.chosen <= result <= to.chosen

  rise = to.chosen - from.chosen
  shared_rise = min(rise, to.base - from.base)
  shaped = if shared_rise == 0 { 0 } else { line.height(from.base, 0, to.base, shared_rise, base) }
  spread = line.height(
    from.correction.condition,
    0,
    to.correction.condition,
    rise - shared_rise,
    condition,
  )
  from.chosen + shaped + spread
}

pub proof fn fades_never_fall(bump: Bump, low: Level, high: Level) {
  require low <= high, bump.start < bump.base < bump.end, bump.start <= bump.chosen <= bump.end
  claim if bump.start <= low and high <= bump.base { bump.fade_in(low) <= bump.fade_in(high) }
  claim if bump.base <= low and high <= bump.end { bump.fade_out(low) <= bump.fade_out(high) }
}

pub proof fn bridge_never_falls(
  from: Bump,
  to: Bump,
  low: Int,
  low_base: Level,
  high: Int,
  high_base: Level,
) {
  require from.correction.condition < low <= high < to.correction.condition
  require from.base <= low_base <= high_base <= to.base, from.chosen <= to.chosen
  claim bridge(from, to, low, low_base) <= bridge(from, to, high, high_base)
}
