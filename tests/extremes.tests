// Tries the rules on curves of any scale, and with any options.

import bend { Curve, Learner, Options, Setting }

fn curve_through(points: [(Int, Setting)]) -> Curve {
  (lowest, highest) = (-(1 << 31), (1 << 31) - 1)
  var conditions = points.map(point => point.0).sorted()
  conditions.dedup()
  settings = points.map(point => Int(point.1)).sorted()
  Curve(
    List.filled_by(conditions.size, at => (conditions[at], settings[at])),
    lowest,
    highest,
  ) catch :never_rises {
    Curve([(Int.min_value(), lowest), (Int.max_value(), highest)], lowest, highest)
  }
}

test "someone who only turns it one way is never moved the other way" (
  points: List<(Int, Setting)>,
  options: Options,
  adjustments: List<(Int, Setting, Moment)>,
  turns_up: Bool,
  probes: List<Int>,
) {
  curve = curve_through(points)
  direction = if turns_up { 1 } else { -1 }
  var learner = Learner(curve, options)
  for (condition, chosen, at) in adjustments {
    if (chosen - curve.setting(condition)).sign() != direction { continue }
    _ = learner.adjust("", condition, chosen, at)
    expect learner.setting("", condition) == chosen
  }

  for probe in probes + points.map(point => point.0) {
    expect (learner.setting("", probe) - curve.setting(probe)).sign() != -direction
  }
}
