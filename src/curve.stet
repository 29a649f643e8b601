// The default curve, which says what to choose before anything has been learned.

import ./fraction { Fraction }
import ./line

// A brightness, a volume or the like, in the device's own steps. It's limited to 32 bits so that
// interpolating between any two conditions is exact.
pub type Setting = Int where -(1 << 31) <= it < 1 << 31

// Curves are worked out in levels, which are fractions of a step, and rounded once at the end.
// Stretching a curve that was already rounded would skip steps of a coarse control.
pub type Level = Int where -(1 << 47) <= it <= (1 << 47) - levels_per_step

pub const levels_per_step = 1 << 16

pub fn to_level(setting: Setting) -> Level { setting * levels_per_step }

pub fn nearest_setting(level: Level) -> Setting {
  (level + levels_per_step / 2).floor_div(levels_per_step)
}

pub type Percent = Int where 0 <= it <= 100

pub data Point { condition: Int, setting: Setting }

// The settings that the device has, including both ends.
pub data Limits { lowest: Setting, highest: Setting }

pub fn Limits.has(self, setting: Int) -> Bool { @lowest <= setting <= @highest }

// Why some points don't make a curve. A number is the index of the first point with that fault.
pub type CurveError = out_of_range(Int) | out_of_order(Int) | falls(Int) | never_rises

pub CurveError is Shown {
  fn text(self) -> Text {
    match self {
      :out_of_range(at) => "the setting of points[{at}] is outside the range"
      :out_of_order(at) => "the condition of points[{at}] isn't above the one before it"
      :falls(at) => "the setting of points[{at}] is below the one before it"
      :never_rises => "a curve needs a last point that's higher than its first"
    }
  }
}

// Straight lines join the points, and the curve is level before the first and after the last.
pub type Curve { pub readonly points: List<Point>, pub readonly limits: Limits }
  claim @points.size >= 2 and @points[0].setting < @points[@points.size - 1].setting
  claim every point in @points { @limits.has(point.setting) }
  claim every at in 1..@points.size {
    @points[at - 1].condition < @points[at].condition
      and @points[at - 1].setting <= @points[at].setting
  }

// Makes a curve from (condition, setting) pairs, for a device whose settings run from lowest to
// highest.
pub fn Curve.new(pairs: [(Int, Int)], lowest: Setting, highest: Setting) -> Curve fails CurveError {
  claim succeeds == (rises(pairs) and every pair in pairs { lowest <= pair.1 <= highest })
  claim if succeeds {
    result.limits == Limits { lowest, highest }
      and result.points.size == pairs.size
      and every at, point in result.points { (point.condition, point.setting) == pairs[at] }
  }

  limits = Limits { lowest, highest }
  if pairs.find_where(pair => not limits.has(pair.1)) is some(at) { fail :out_of_range(at) }
  points = pairs.map(((condition, setting)) => Point { condition, setting })
  for at in 1..points.size {
    if points[at].condition <= points[at - 1].condition { fail :out_of_order(at) }
    if points[at].setting < points[at - 1].setting { fail :falls(at) }
  }

  // Nearness is measured along the rise, so without one no correction could stay local.
  if points.is_empty() or points[0].setting >= points[points.size - 1].setting { fail :never_rises }
  Curve { points, limits }
}

spec fn rises(pairs: [(Int, Int)]) -> Bool {
  pairs.size >= 2 and pairs[0].1 < pairs[pairs.size - 1].1 and every at in 1..pairs.size {
    pairs[at - 1].0 < pairs[at].0 and pairs[at - 1].1 <= pairs[at].1
  }
}

// The default setting for a condition, to the nearest step.
pub fn Curve.setting(self, condition: Int) -> Setting {
  claim every point in @points {
    if point.condition == condition { result == point.setting }
  }

  nearest_setting(@level(condition))
}

internal fn Curve.level(self, condition: Int) -> Level {
  claim to_level(@limits.lowest) <= result <= to_level(@limits.highest)

  next = @first_beyond(condition)
  if next == 0 { return to_level(@points[0].setting) }
  from = @points[next - 1]
  if next == @points.size { return to_level(from.setting) }
  to = @points[next]
  line.height(from.condition, to_level(from.setting), to.condition, to_level(to.setting), condition)
}

// The condition at which the default first climbs to a level.
internal fn Curve.first_at_level(self, level: SafeInt) -> Int {
  proved require to_level(@points[0].setting) < level <= to_level(@points[@points.size - 1].setting)
  claim never panics
  claim result > Int.min_value() and @level(result - 1) < level <= @level(result)
  claim every condition: Int { (condition < result) == (@level(condition) < level) } by {
    if condition < result {
      default_never_falls(self, condition, result - 1)
    } else {
      default_never_falls(self, result, condition)
    }
  }

  next = @points.find_where(point => to_level(point.setting) >= level)
    else panic("the last point is high enough")
  (from, to) = (@points[next - 1], @points[next])
  line.first_at_height(
    from.condition,
    to_level(from.setting),
    to.condition,
    to_level(to.setting),
    level,
  )
}

// A share of the rise from the first point to the last, in hundredths of a level.
internal fn Curve.percent_of_rise(self, percent: Percent) -> Int {
  claim percent * levels_per_step <= result <= 100 << 48

  (to_level(@points[@points.size - 1].setting) - to_level(@points[0].setting)) * percent
}

// Whether the curve climbs by at most this share of its rise between two conditions.
internal fn Curve.is_within(self, percent: Percent, a: Int, b: Int) -> Bool {
  claim result == @climbs_at_most(percent, a, b)

  rise = @points[@points.size - 1].setting - @points[0].setting
  fraction.are_within(@unrounded(a), @unrounded(b), rise * percent)
}

fn Curve.unrounded(self, condition: Int) -> Fraction {
  claim result.top == @on_the_line(condition).0 and result.bottom == @on_the_line(condition).1

  next = @first_beyond(condition)
  if next == 0 { return Fraction { top: @points[0].setting, bottom: 1 } }
  from = @points[next - 1]
  if next == @points.size { return Fraction { top: from.setting, bottom: 1 } }
  to = @points[next]
  width = i128(to.condition) - i128(from.condition)
  climb = i128(to.setting - from.setting) * (i128(condition) - i128(from.condition))
  Fraction { top: i128(from.setting) * width + climb, bottom: width }
}

// What the default means: the height of the straight line between the points on either side, as a
// fraction's top and bottom.
internal spec fn Curve.on_the_line(self, condition: Int) -> (Int, Int) {
  at = @points.find_where(point => condition < point.condition)
    else return (@points[@points.size - 1].setting, 1)
  if at == 0 { return (@points[0].setting, 1) }
  (left, right) = (@points[at - 1], @points[at])
  (
    left.setting * (right.condition - condition) + right.setting * (condition - left.condition),
    right.condition - left.condition,
  )
}

internal spec fn Curve.climbs_at_most(self, percent: Int, a: Int, b: Int) -> Bool {
  opaque

  (a_top, a_bottom) = @on_the_line(a)
  (b_top, b_bottom) = @on_the_line(b)
  rise = @points[@points.size - 1].setting - @points[0].setting
  (a_top * b_bottom - b_top * a_bottom).abs() * 100 <= rise * percent * a_bottom * b_bottom
}

fn Curve.first_beyond(self, condition: Int) -> Size {
  @points.find_where(point => point.condition > condition) else @points.size
}

pub proof fn default_never_falls(curve: Curve, low: Int, high: Int) {
  require low <= high
  claim curve.level(low) <= curve.level(high)
}

// A level is the line's height rounded down, and a setting is its nearest step, with a half going
// up.
pub proof fn default_follows_its_lines(curve: Curve, condition: Int) {
  spec top = curve.on_the_line(condition).0
  spec bottom = curve.on_the_line(condition).1
  claim 0 <= top * 65_536 - curve.level(condition) * bottom < bottom
  claim -bottom <= (top - curve.setting(condition) * bottom) * 2 < bottom
}
