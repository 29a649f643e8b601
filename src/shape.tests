import ./correction { CorrectionId }
import ../tests/helpers { identity }

fn corrected(pairs: [(Int, Int)]) -> List<Correction> {
  pairs.map(((condition, chosen)) => Correction {
    id: CorrectionId(condition),
    condition,
    setting: chosen,
    at: Moment.epoch(),
  })
}

fn settings(curve: Curve, pairs: [(Int, Int)], conditions: [Int]) -> List<Int> {
  conditions.map(condition => Int(setting(curve, 20, corrected(pairs), condition)))
}

test "a correction fades out on both sides" {
  expect settings(identity(), [(40, 50)], [0, 20, 30, 40, 55, 70, 100])
    == [0, 20, 35, 50, 60, 70, 100]
  expect settings(identity(), [(60, 50)], [0, 30, 45, 60, 70, 80, 100])
    == [0, 30, 40, 50, 65, 80, 100]
}

test "near a limit, the curve is squeezed and not cut off" {
  expect settings(identity(), [(80, 96)], [80, 85, 90, 95, 100, 999]) == [96, 97, 98, 99, 100, 100]
  expect settings(identity(), [(20, 4)], [-999, 0, 5, 10, 15, 20]) == [0, 0, 1, 2, 3, 4]
}

test "a correction at the end of the default holds beyond it" {
  expect settings(identity(), [(100, 70)], [50, 75, 100, 999]) == [50, 60, 70, 70]
}

test "close corrections are joined, and distant ones return to the default in between" {
  expect settings(identity(), [(30, 40), (50, 60)], [35, 45]) == [45, 55]
  expect settings(identity(), [(30, 40), (60, 70)], [40, 50]) == [47, 58]
  expect settings(identity(), [(10, 20), (80, 90)], [40, 50, 60]) == [40, 50, 60]
}

test "corrections that pull toward each other level the curve" {
  expect settings(identity(), [(0, 50), (100, 50)], [1, 30, 70, 99]) == [50, 50, 50, 50]
}

test "there's no cliff between corrections where the default is mostly level" {
  curve = Curve.new([(0, 10), (59, 10), (149, 100)], 0, 100)
  expect settings(curve, [(0, 10), (60, 41)], [20, 40, 58, 60]) == [20, 30, 39, 41]
}

test "a coarse control goes through every step" {
  curve = Curve.new([(0, 0), (100, 10)], 0, 10)
  var steps = settings(curve, [(50, 8)], List.filled_by(101, noise => noise))
  steps.dedup()
  expect steps == [0, 1, 2, 3, 4, 5, 6, 7, 8, 9, 10]
}

test "an answer names just the corrections that shaped it" {
  corrections = corrected([(50, 55), (30, 40)])
  (condition, named) =
    each((5, "[]"), (20, "[30]"), (30, "[30]"), (40, "[30, 50]"), (60, "[50]"), (76, "[]"))
  answer = explain(identity(), 20, corrections, condition)
  expect "{answer.shaped_by.map(correction => correction.condition)}" == named
  expect answer.default_setting == condition
}

test "a correction that shields the top of the range from another is named there" {
  expect settings(identity(), [(90, 60)], [100]) == [85]
  answer = explain(identity(), 20, corrected([(90, 60), (95, 98)]), 100)
  expect answer.setting == 100 and answer.shaped_by == corrected([(95, 98)])
}
