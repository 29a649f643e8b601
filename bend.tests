fn diagonal(options: Options = Options {}) -> Learner {
  Learner(Curve([(0, 0), (1000, 100)], 0, 100), options)
}

fn after(time: Duration) -> Moment { Moment.epoch() + time }

fn choices(corrections: [Correction]) -> List<(Int, Int)> {
  corrections.map(choice => (choice.condition, Int(choice.setting)))
}

test "a correction bends its own context nearby, and nothing else" {
  var learner = diagonal()
  outcome = learner.adjust("reading", 400, 50, after(0s))
  expect [250, 310, 400, 650].map(lux => learner.setting("reading", lux)) == [25, 35, 50, 65]
  expect learner.setting("video", 400) == 40
  expect learner.explain("reading", 310)
    == Answer { setting: 35, default_setting: 31, shaped_by: [outcome.correction] }
  expect learner.contexts() == ["reading"]
}

test "a setting outside the range is refused, and changes nothing" {
  var learner = diagonal()
  expect learner.adjust("", 400, each(-1, 101, Int.max_value()), after(0s)) fails OutOfRange { .. }
  expect learner == diagonal()
}

test "a correction retires those that would make the curve fall, and keeps a tie" {
  var learner = diagonal()
  _ = learner.adjust("", 200, 30, after(0h))
  _ = learner.adjust("", 400, 40, after(1h))
  _ = learner.adjust("", 800, 60, after(2h))
  expect choices(learner.adjust("", 600, 30, after(3h)).retired) == [(400, 40)]
  expect choices(learner.adjust("", 100, 60, after(4h)).retired) == [(200, 30), (600, 30)]
  expect choices(learner.corrections("")) == [(800, 60), (100, 60)]
}

test "a correction replaces one at much the same condition" {
  (tolerance_percent, lux, count) = each((5, 380, 1), (5, 379, 2), (0, 400, 1), (0, 399, 2))
  var learner = diagonal(Options { tolerance_percent })
  _ = learner.adjust("", 400, 80, after(0h))
  _ = learner.adjust("", lux, 20, after(1h))
  expect learner.corrections("").size == count
}

test "close conditions aren't the same if the default tells them apart" {
  var learner = Learner(Curve([(1000, 0), (1040, 100)], 0, 100))
  _ = learner.adjust("", 1010, 30, after(0h))
  expect learner.adjust("", 1030, 70, after(1h)).retired.is_empty()
}

test "the correction that's reported last wins, whatever the clock says" {
  var learner = diagonal()
  _ = learner.adjust("", 400, 80, after(9000h))
  _ = learner.adjust("", 500, 20, after(0h))
  expect choices(learner.corrections("")) == [(500, 20)]
}
