test "a curve joins its points, and is level beyond its ends" {
  curve = Curve.new([(0, 10), (100, 50), (200, 50), (1000, 90)], 0, 100)
  expect [-5, 0, 50, 100, 150, 600, 1000, 9999].map(lux => curve.setting(lux))
    == [10, 10, 30, 50, 50, 70, 90, 90]
}

test "a setting is rounded to the nearest step, and a half goes up" {
  curve = Curve.new([(0, -1), (8, 1)], -1, 1)
  expect [1, 2, 5, 6].map(noise => curve.setting(noise)) == [-1, 0, 0, 1]
}

test "points that don't make a rising curve are refused" {
  expect Curve.new([], 0, 9) fails :never_rises
  expect Curve.new([(0, 1)], 0, 9) fails :never_rises
  expect Curve.new([(0, 1), (5, 1)], 0, 9) fails :never_rises
  expect Curve.new([(0, 1), (0, 2)], 0, 9) fails :out_of_order(1)
  expect Curve.new([(0, 1), (5, 4), (6, 3)], 0, 9) fails :falls(2)
  expect Curve.new([(0, 1), (5, 10)], 0, 9) fails :out_of_range(1)
  expect Curve.new([(0, 1), (5, 2)], 9, 0) fails :out_of_range(0)
}

test "the widest curve doesn't overflow" {
  (lowest, highest) = (-(1 << 31), (1 << 31) - 1)
  curve = Curve.new([(Int.min_value(), lowest), (Int.max_value(), highest)], lowest, highest)
  expect [Int.min_value(), 0, Int.max_value()].map(at => curve.setting(at)) == [lowest, 0, highest]
}
