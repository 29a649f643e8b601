// The shape of the learned curve around one correction.
//
// A bump stretches and squeezes the default's own levels. It therefore keeps the default's shape,
// and needs no scale for conditions, which may be as uneven as lux or as even as decibels.

import ./correction { Correction }
import ./curve { Curve, Level, to_level }
import ./line

pub type ReachPercent = Int where 1 <= it <= 100

// The correction moves the default's level at its condition from `base` to `chosen`. The move fades
// out where the default's level is `start`, and where it's `end`.
pub data Bump {
  correction: Correction,
  base: Level,
  chosen: Level,
  start: SafeInt,
  end: SafeInt,

  // 1 if the reach had to be rounded down, so that its true ends may be a level farther out.
  margin: Margin,
}

pub type Margin = Int where 0 <= it <= 1

pub fn Bump.new(curve: Curve, reach_percent: ReachPercent, correction: Correction) -> Bump {
  base = curve.level(correction.condition)
  chosen = to_level(correction.setting)
  hundredths = curve.percent_of_rise(reach_percent)
  reach = hundredths / 100

  // Toward the chosen level, the bump has to last until the default has caught up with it, or the
  // curve would fall. It stops at the limit, or the curve would leave the range.
  Bump {
    correction,
    base,
    chosen,
    start: if chosen < base {
      max(chosen - reach, to_level(curve.limits.lowest))
    } else {
      base - reach
    },
    end: if chosen > base {
      min(chosen + reach, to_level(curve.limits.highest))
    } else {
      base + reach
    },
    margin: Int(hundredths % 100 > 0),
  }
}

// Whether it reaches a condition where the default's level is `base`. That includes its two ends.
pub fn Bump.reaches(self, base: Level) -> Bool { @start - @margin <= base <= @end + @margin }

// The learned level below the correction's condition, where the default's is `base`.
pub fn Bump.fade_in(self, base: Level) -> SafeInt {
  require @start <= base <= @base, @start < @base, @start <= @chosen
  claim @start <= result <= @chosen
  claim if @chosen >= @base { result >= base }
  claim if @chosen <= @base { result <= base }

  line.height(@start, @start, @base, @chosen, base)
}

// The learned level above the correction's condition, where the default's is `base`.
pub fn Bump.fade_out(self, base: Level) -> SafeInt {
  require @base <= base <= @end, @base < @end, @chosen <= @end
  claim @chosen <= result <= @end
  claim if @chosen >= @base { result >= base }
  claim if @chosen <= @base { result <= base }

  line.height(@base, @chosen, @end, @end, base)
}

// What's true of any bump on this curve, whatever its reach.
pub spec fn Bump.is_on(self, curve: Curve) -> Bool {
  @base == curve.level(@correction.condition)
    and @start < @base < @end
    and @start <= @chosen <= @end
    and (if @chosen < @base { @start >= to_level(curve.limits.lowest) })
    and (if @chosen > @base { @end <= to_level(curve.limits.highest) })
}

pub proof fn fades_never_fall(bump: Bump, low: Level, high: Level) {
  require low <= high, bump.start < bump.base < bump.end, bump.start <= bump.chosen <= bump.end
  claim if bump.start <= low and high <= bump.base { bump.fade_in(low) <= bump.fade_in(high) }
  claim if bump.base <= low and high <= bump.end { bump.fade_out(low) <= bump.fade_out(high) }
}
