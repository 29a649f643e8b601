import ./tests/helpers { after, choices_of, diagonal, taught }

test "a correction bends its own context nearby, and nothing else" {
  var learner = Learner(diagonal())
  outcome = learner.adjust("reading", 400, 50, after(0s))
  expect [250, 310, 400, 650].map(lux => learner.setting("reading", lux)) == [25, 35, 50, 65]
  expect learner.setting("video", 400) == 40
  expect learner.explain("reading", 310)
    == Answer { setting: 35, default_setting: 31, shaped_by: [outcome.correction] }
  expect learner.contexts() == ["reading"]
}

test "a setting outside the range is refused, and changes nothing" {
  var learner = Learner(diagonal())
  expect learner.adjust("", 400, each(-1, 101, Int.max_value()), after(0s)) fails OutOfRange { .. }
  expect learner == Learner(diagonal())
}

test "a correction retires those that would make the curve fall, and keeps a tie" {
  var learner = Learner(diagonal())
  _ = learner.adjust("", 200, 30, after(0h))
  _ = learner.adjust("", 400, 40, after(1h))
  _ = learner.adjust("", 800, 60, after(2h))
  expect choices_of(learner.adjust("", 600, 30, after(3h)).retired) == [(400, 40)]
  expect choices_of(learner.adjust("", 100, 60, after(4h)).retired) == [(200, 30), (600, 30)]
  expect choices_of(learner.corrections("")) == [(800, 60), (100, 60)]
}

test "a correction replaces one at much the same condition" {
  (tolerance_percent, lux, count) = each((5, 380, 1), (5, 379, 2), (0, 400, 1), (0, 399, 2))
  var learner = Learner(diagonal(), Options { tolerance_percent })
  _ = learner.adjust("", 400, 80, after(0h))
  _ = learner.adjust("", lux, 20, after(1h))
  expect learner.corrections("").size == count
}

// Road noise in decibels, which are negative.
fn volume() -> Curve { Curve([(-80, 0), (0, 40)], 0, 40) }

test "the tolerance is a share of the condition that's farther from zero" {
  (noise, count, setting) = each((-57, 1, 12), (-56, 2, 10))
  learner = taught(volume(), [(-60, 10), (noise, 14)])
  expect learner.corrections("").size == count and learner.setting("", -60) == setting
}

test "close conditions aren't the same if the default tells them apart" {
  var learner = Learner(Curve([(1000, 0), (1040, 100)], 0, 100))
  _ = learner.adjust("", 1010, 30, after(0h))
  expect learner.adjust("", 1030, 70, after(1h)).retired.is_empty()
}

test "the correction that's reported last wins, whatever the clock says" {
  var learner = Learner(diagonal())
  _ = learner.adjust("", 400, 80, after(9000h))
  _ = learner.adjust("", 500, 20, after(0h))
  expect choices_of(learner.corrections("")) == [(500, 20)]
}

test "a flurry is one correction, however long it goes on" {
  var learner = Learner(diagonal())
  first = learner.adjust("", 400, 41, after(0s)).correction
  for press in 1..=20 {
    _ = learner.adjust("", 400 + press % 3 * 50, 41 + press, after(10s * press))
  }

  expect learner.corrections("")
    == [Correction { id: first.id, condition: 500, setting: 61, at: after(200s) }]
}

test "overshooting during a flurry loses no older correction" {
  var learner = Learner(diagonal())
  _ = learner.adjust("", 700, 65, after(0s))
  expect choices_of(learner.adjust("", 400, 100, after(1h)).retired) == [(700, 65)]
  expect learner.setting("", 700) == 100
  expect learner.adjust("", 400, 50, after(1h + 1s)).retired.is_empty()
  expect choices_of(learner.corrections("")) == [(700, 65), (400, 50)]
}

test "once a flurry is over, what it retired stays retired" {
  var learner = Learner(diagonal())
  _ = learner.adjust("", 700, 65, after(0h))
  _ = learner.adjust("", 400, 100, after(1h))
  _ = learner.adjust("", 400, 50, after(2h))
  expect choices_of(learner.corrections("")) == [(400, 50)]
}

test "a pause or a sudden change of condition ends a flurry" {
  (lux, pause, count) =
    each((550, 10s, 1), (550, -10s, 1), (551, 0s, 2), (550, 10s + 1us, 2), (550, -11s, 2))
  var learner = Learner(diagonal())
  _ = learner.adjust("", 400, 45, after(0s))
  _ = learner.adjust("", lux, 60, after(pause))
  expect learner.corrections("").size == count
}

test "the reach and the tolerance include their ends, whatever the default's fractions" {
  curve = Curve([(1000, 0), (1100, each(7, 16, 100))], 0, 100)
  (apart, pause, count) = each((15, 1s, 1), (16, 1s, 2), (5, 1h, 1), (6, 1h, 2))
  for noise in 1000..=1080 {
    var learner = Learner(curve)
    _ = learner.adjust("", noise, 5, after(0s))
    _ = learner.adjust("", noise + apart, 6, after(pause))
    expect learner.corrections("").size == count
  }
}

test "each context has its own flurry" {
  var learner = Learner(diagonal())
  _ = learner.adjust("music", 400, 45, after(0s))
  _ = learner.adjust("directions", 400, 70, after(1s))
  _ = learner.adjust("music", 500, 55, after(2s))
  expect choices_of(learner.corrections("music")) == [(500, 55)]
  expect choices_of(learner.corrections("directions")) == [(400, 70)]
}

test "removing each listed correction restores the default, even during a flurry" {
  var learner = Learner(diagonal())
  _ = learner.adjust("", 100, 5, after(0h))
  _ = learner.adjust("", 700, 65, after(1h))
  _ = learner.adjust("", 400, 100, after(2h))
  for listed in copy learner.corrections("") {
    expect learner.remove("", listed.id)
    expect not learner.remove("", listed.id)
  }

  expect learner.contexts().is_empty()
  for lux in 0..=1000 { expect learner.setting("", lux) == (lux + 5) / 10 }
}

test "a correction that's removed during a flurry doesn't come back" {
  var learner = Learner(diagonal())
  older = learner.adjust("", 700, 65, after(0s)).correction
  first_try = each(45, 100)
  _ = learner.adjust("", 400, first_try, after(1h))
  expect learner.remove("", older.id) == (first_try == 45)
  _ = learner.adjust("", 500, 55, after(1h + 1s))
  expect choices_of(learner.corrections("")) == [(500, 55)]
}

test "a reset covers one context or all, and ids aren't reused after it" {
  var learner = Learner(diagonal())
  stale = learner.adjust("reading", 400, 60, after(0h)).correction.id
  _ = learner.adjust("video", 400, 70, after(1h))
  expect not learner.remove("video", stale)
  learner.reset_context("reading")
  expect learner.setting("reading", 400) == 40 and learner.setting("video", 400) == 70
  learner.reset()
  expect learner.setting("video", 400) == 40
  _ = learner.adjust("reading", 400, 60, after(2h))
  expect not learner.remove("reading", stale)
}

test "a refusal says what's wrong" {
  limits = Limits { lowest: 1, highest: 100 }
  expect "{OutOfRange { setting: 0, limits }}" == "the setting 0 isn't from 1 to 100"
  expect "{NotListed { id: CorrectionId(7) }}" == "correction 7 isn't one that can be taken back"
  expect "{CurveError.out_of_range(1)}" == "the setting of points[1] is outside the range"
  expect "{CurveError.out_of_order(2)}"
    == "the condition of points[2] isn't above the one before it"
  expect "{CurveError.falls(3)}" == "the setting of points[3] is below the one before it"
  expect "{CurveError.never_rises}" == "a curve needs a last point that's higher than its first"
  expect "{LoadError.malformed("why")}" == "these aren't saved corrections: why"
  expect "{LoadError.unusable("video")}"
    == `the corrections for "video" are out of range or out of order`
}
