// Defaults and options for tests to draw. They're small, so that corrections often meet and tie.

import bend { Curve, Options, Percent, ReachPercent }

pub type Seconds = Int where 0 <= it <= 15

// How far along a default a condition is. Its points run from 0 to 96.
pub type Place = Int where -8 <= it <= 104

type Offset = Int where -30 <= it <= 300
type Room = Int where 0 <= it <= 20
type Width = Int where 1 <= it <= 40
type Climb = Int where 0 <= it <= 40
type Legs = List<(Width, Climb)> where 1 <= it.size <= 5

// Any of these makes a default, which may be bent, level in places, and short of its limits.
pub data Sketch { first: (Offset, Offset), legs: Legs, room_below: Room, room_above: Room }

// Each condition is multiplied by `stretch`.
pub fn Sketch.curve(self, stretch: Int = 1) -> Curve {
  var condition: Int = @first.0, setting: Int = @first.1
  var points: List<(Int, Int)> = [(condition * stretch, setting)]
  is_level = @legs.all(leg => leg.1 == 0)
  for (width, climb) in @legs {
    condition += width
    setting += if is_level { 1 } else { climb }
    points.push((condition * stretch, setting))
  }

  Curve(points, @first.1 - @room_below, setting + @room_above)
}

pub data Tuning {
  reach_percent: ReachPercent,
  tolerance_percent: Percent,
  gap: Seconds,
  grace: Seconds?,
}

pub fn Tuning.options(self) -> Options {
  Options {
    reach_percent: @reach_percent,
    tolerance_percent: @tolerance_percent,
    flurry_gap: 1s * @gap,
    grace_period: @grace.map(seconds => 2s * seconds),
  }
}

pub fn condition_at(curve: Curve, place: Int) -> Int {
  (first, last) = (curve.points[0].condition, curve.points[curve.points.size - 1].condition)
  first + ((last - first) * place).floor_div(96)
}

// The setting that's this far up the range.
pub fn setting_at(curve: Curve, percent: Percent) -> Int {
  curve.limits.lowest + ((curve.limits.highest - curve.limits.lowest) * percent + 50) / 100
}

// Every condition from a little before the first place to a little after the last.
pub fn probes(curve: Curve) -> List<Int> {
  (first, last) = (condition_at(curve, -8) - 6, condition_at(curve, 104) + 6)
  List.filled_by(last - first + 1, step => first + step)
}

pub fn rise(curve: Curve) -> Int {
  curve.points[curve.points.size - 1].setting - curve.points[0].setting
}

// The default's exact setting, as a fraction's top and bottom. It reads only the curve's points.
pub fn exact_default(curve: Curve, condition: Int) -> (Int, Int) {
  left = curve.points.last_where(point => point.condition < condition)
    else return (curve.points[0].setting, 1)
  right =
    curve.points.first_where(point => point.condition >= condition) else return (left.setting, 1)
  (before, after) = (condition - left.condition, right.condition - condition)
  (left.setting * after + right.setting * before, before + after)
}
