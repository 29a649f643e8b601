import ./tests/helpers { after, choices_of, diagonal }

test "a correction bends its own context nearby, and nothing else" {
  var learner = Learner(diagonal())
  outcome = learner.adjust("reading", 400, 50, after(0s))
  expect [250, 310, 400, 650].map(lux => learner.setting("reading", lux)) == [25, 35, 50, 65]
  expect learner.setting("video", 400) == 40
  expect learner.explain("reading", 310)
    == Answer { setting: 35, default_setting: 31, shaped_by: [outcome.correction] }
  expect learner.contexts() == ["reading"]
}

test "a setting outside the range is refused, and changes nothing" {
  var learner = Learner(diagonal())
  expect learner.adjust("", 400, each(-1, 101, Int.max_value()), after(0s)) fails OutOfRange { .. }
  expect learner == Learner(diagonal())
}

test "a correction retires those that would make the curve fall, and keeps a tie" {
  var learner = Learner(diagonal())
  _ = learner.adjust("", 200, 30, after(0h))
  _ = learner.adjust("", 400, 40, after(1h))
  _ = learner.adjust("", 800, 60, after(2h))
  expect choices_of(learner.adjust("", 600, 30, after(3h)).retired) == [(400, 40)]
  expect choices_of(learner.adjust("", 100, 60, after(4h)).retired) == [(200, 30), (600, 30)]
  expect choices_of(learner.corrections("")) == [(800, 60), (100, 60)]
}

test "a correction replaces one at much the same condition" {
  (tolerance_percent, lux, count) = each((5, 380, 1), (5, 379, 2), (0, 400, 1), (0, 399, 2))
  var learner = Learner(diagonal(), Options { tolerance_percent })
  _ = learner.adjust("", 400, 80, after(0h))
  _ = learner.adjust("", lux, 20, after(1h))
  expect learner.corrections("").size == count
}

test "close conditions aren't the same if the default tells them apart" {
  var learner = Learner(Curve([(1000, 0), (1040, 100)], 0, 100))
  _ = learner.adjust("", 1010, 30, after(0h))
  expect learner.adjust("", 1030, 70, after(1h)).retired.is_empty()
}

test "the correction that's reported last wins, whatever the clock says" {
  var learner = Learner(diagonal())
  _ = learner.adjust("", 400, 80, after(9000h))
  _ = learner.adjust("", 500, 20, after(0h))
  expect choices_of(learner.corrections("")) == [(500, 20)]
}

test "a flurry is one correction, however long it goes on" {
  var learner = Learner(diagonal())
  first = learner.adjust("", 400, 41, after(0s)).correction
  for press in 1..=20 {
    _ = learner.adjust("", 400 + press % 3 * 50, 41 + press, after(10s * press))
  }

  expect learner.corrections("")
    == [Correction { id: first.id, condition: 500, setting: 61, at: after(200s) }]
}

test "overshooting during a flurry loses no older correction" {
  var learner = Learner(diagonal())
  _ = learner.adjust("", 700, 65, after(0s))
  expect choices_of(learner.adjust("", 400, 100, after(1h)).retired) == [(700, 65)]
  expect learner.setting("", 700) == 100
  expect learner.adjust("", 400, 50, after(1h + 1s)).retired.is_empty()
  expect choices_of(learner.corrections("")) == [(700, 65), (400, 50)]
}

test "once a flurry is over, what it retired stays retired" {
  var learner = Learner(diagonal())
  _ = learner.adjust("", 700, 65, after(0h))
  _ = learner.adjust("", 400, 100, after(1h))
  _ = learner.adjust("", 400, 50, after(2h))
  expect choices_of(learner.corrections("")) == [(400, 50)]
}

test "a pause or a sudden change of condition ends a flurry" {
  (lux, pause, count) =
    each((550, 10s, 1), (550, -10s, 1), (551, 0s, 2), (550, 10s + 1us, 2), (550, -11s, 2))
  var learner = Learner(diagonal())
  _ = learner.adjust("", 400, 45, after(0s))
  _ = learner.adjust("", lux, 60, after(pause))
  expect learner.corrections("").size == count
}

test "the reach and the tolerance include their ends, whatever the default's fractions" {
  curve = Curve([(1000, 0), (1100, each(7, 16, 100))], 0, 100)
  (apart, pause, count) = each((15, 1s, 1), (16, 1s, 2), (5, 1h, 1), (6, 1h, 2))
  for noise in 1000..=1080 {
    var learner = Learner(curve)
    _ = learner.adjust("", noise, 5, after(0s))
    _ = learner.adjust("", noise + apart, 6, after(pause))
    expect learner.corrections("").size == count
  }
}

test "each context has its own flurry" {
  var learner = Learner(diagonal())
  _ = learner.adjust("music", 400, 45, after(0s))
  _ = learner.adjust("directions", 400, 70, after(1s))
  _ = learner.adjust("music", 500, 55, after(2s))
  expect choices_of(learner.corrections("music")) == [(500, 55)]
  expect choices_of(learner.corrections("directions")) == [(400, 70)]
}

test "removing each listed correction restores the default, even during a flurry" {
  var learner = Learner(diagonal())
  _ = learner.adjust("", 100, 5, after(0h))
  _ = learner.adjust("", 700, 65, after(1h))
  _ = learner.adjust("", 400, 100, after(2h))
  for listed in copy learner.corrections("") {
    expect learner.remove("", listed.id)
    expect not learner.remove("", listed.id)
  }

  expect learner.contexts().is_empty()
  for lux in 0..=1000 { expect learner.setting("", lux) == (lux + 5) / 10 }
}

test "a correction that's removed during a flurry doesn't come back" {
  var learner = Learner(diagonal())
  older = learner.adjust("", 700, 65, after(0s)).correction
  first_try = each(45, 100)
  _ = learner.adjust("", 400, first_try, after(1h))
  expect learner.remove("", older.id) == (first_try == 45)
  _ = learner.adjust("", 500, 55, after(1h + 1s))
  expect choices_of(learner.corrections("")) == [(500, 55)]
}

test "a reset covers one context or all, and ids aren't reused after it" {
  var learner = Learner(diagonal())
  stale = learner.adjust("reading", 400, 60, after(0h)).correction.id
  _ = learner.adjust("video", 400, 70, after(1h))
  expect not learner.remove("video", stale)
  learner.reset_context("reading")
  expect learner.setting("reading", 400) == 40 and learner.setting("video", 400) == 70
  learner.reset()
  expect learner.setting("video", 400) == 40
  _ = learner.adjust("reading", 400, 60, after(2h))
  expect not learner.remove("reading", stale)
}

test "a learner that's loaded is the one that was saved" (
  adjustments: List<(Text, Int, Percent, Moment)>,
) {
  var learner = Learner(diagonal()), loaded = Learner(diagonal())
  for (context, lux, chosen, at) in adjustments { _ = learner.adjust(context, lux, chosen, at) }
  loaded.load(learner.save())
  expect loaded == learner
}

const saved_sample = `{"last_id":2,"contexts":{"reading":{"corrections":[`
  + `{"id":1,"condition":200,"setting":30,"at":"2027-01-08T07:00:00.000Z"},`
  + `{"id":2,"condition":400,"setting":50,"at":"2027-01-08T08:00:00.000Z"}]}}}`

test "saved corrections still hold on a new default" {
  var learner = Learner(Curve([(0, 40), (300, 90)], 0, 100))
  learner.load(saved_sample)
  expect learner.setting("reading", 200) == 30 and learner.setting("reading", 400) == 50
}

test "a retired correction doesn't stop a load onto a narrower range" {
  var learner = Learner(diagonal()), narrower = Learner(Curve([(0, 20), (1000, 80)], 20, 80))
  _ = learner.adjust("video", 100, 20, after(0h))
  _ = learner.adjust("", 400, each(10, 90), after(0h))
  _ = learner.adjust("", 400, 50, after(1h))
  narrower.load(learner.save())
  expect choices_of(narrower.corrections("")) == [(400, 50)]
  expect choices_of(narrower.corrections("video")) == [(100, 20)]
}

test "a flurry goes on in a narrower range, and only brings back what's within it" {
  var learner = Learner(diagonal()), narrower = Learner(Curve([(0, 0), (1000, 80)], 0, 80))
  _ = learner.adjust("", 700, 65, after(0h))
  _ = learner.adjust("", 900, 90, after(1h))
  _ = learner.adjust("", 950, 30, after(2h))
  narrower.load(learner.save())
  expect choices_of(narrower.corrections("")) == [(950, 30)]
  _ = narrower.adjust("", 850, 70, after(2h + 1s))
  expect choices_of(narrower.corrections("")) == [(700, 65), (850, 70)]
}

test "saved corrections that would break a rule are refused" {
  (good, bad) = each((":50", ":101"), (":50", ":29"), (":400", ":200"))
  var learner = Learner(diagonal())
  expect learner.load(saved_sample.replace(good, bad)) fails :unusable("reading")
  expect learner == Learner(diagonal())
}

test "damaged text is refused" {
  (good, bad) = each(
    ("]}}}", ""),
    ("contexts", "other"),
    (`_id":2`, `_id":1`),
    (`_id":2`, `_id":9223372036854775807`),
  )
  var learner = Learner(diagonal())
  expect learner.load(saved_sample.replace(good, bad)) fails :malformed(_)
}

test "a saved context with no corrections is refused" {
  var learner = Learner(diagonal())
  text = saved_sample.replace(`"reading"`, `"video":{"corrections":[]},"reading"`)
  expect learner.load(text) fails :malformed("a context has no corrections")
  expect learner.contexts().is_empty()
}

// A list of saved corrections, from (id, condition) pairs.
fn saved_list(pairs: [(Int, Int)]) -> Text {
  json.encode(pairs.map(((id, condition)) => Correction {
    id: CorrectionId(id),
    condition,
    setting: 50,
    at: after(0s),
  }))
}

test "saved corrections that share an id are refused" {
  first = (1, 200)
  twin = (1, 400)
  second = (2, 600)
  (in_force, before_flurry, elsewhere) = each(
    (saved_list([first, twin]), "null", saved_list([second])),
    (saved_list([first, first]), "null", saved_list([second])),
    (saved_list([first]), "null", saved_list([twin])),

    // In these, it would take one more adjustment to put both in force.
    (saved_list([first]), saved_list([twin]), saved_list([second])),
    (saved_list([first]), saved_list([first]), saved_list([second])),
    (saved_list([second]), saved_list([first, twin]), saved_list([(3, 800)])),
    (saved_list([second]), saved_list([first]), saved_list([twin])),
  )
  text = `{"last_id":3,"contexts":{"reading":{"corrections":`
    + in_force
    + `,"before_flurry":`
    + before_flurry
    + `},"video":{"corrections":`
    + elsewhere
    + "}}}"
  var learner = Learner(diagonal())
  expect learner.load(text) fails :malformed("two corrections have the same id")
  expect learner == Learner(diagonal())
}

test "saved ids may be in any order, and new ones are above them and the learner's own" {
  (made, next_id) = each((0, 4), (5, 6))
  var learner = Learner(diagonal())
  for hour in 0..made { _ = learner.adjust("", 400, 50, after(1h * hour)) }
  learner.load(
    `{"last_id":3,"contexts":{"":{"corrections":` + saved_list([(3, 200), (1, 400)]) + "}}}"
  )
  expect learner.adjust("", 800, 80, after(9h)).correction.id == CorrectionId(next_id)
}

test "the finest and farthest times are saved exactly" {
  var learner = Learner(diagonal()), loaded = Learner(diagonal())
  _ = learner.adjust("", Int.min_value(), 50, after(1us * each(1, 1 << 59, -(1 << 59))))
  loaded.load(learner.save())
  expect loaded == learner
}

test "a saved count of ids can be up to 2^62" {
  var learner = Learner(diagonal())
  learner.load(saved_sample.replace(`_id":2`, `_id":` + "{1 << 62}"))
  too_far = saved_sample.replace(`_id":2`, `_id":` + "{each(-1, (1 << 62) + 1)}")
  expect learner.load(too_far) fails :malformed("last_id is out of range")
}

test "a refusal says what's wrong" {
  limits = Limits { lowest: 1, highest: 100 }
  expect "{OutOfRange { setting: 0, limits }}" == "the setting 0 isn't from 1 to 100"
  expect "{NotListed { id: CorrectionId(7) }}" == "correction 7 isn't one that can be taken back"
  expect "{CurveError.out_of_range(1)}" == "the setting of points[1] is outside the range"
  expect "{CurveError.out_of_order(2)}"
    == "the condition of points[2] isn't above the one before it"
  expect "{CurveError.falls(3)}" == "the setting of points[3] is below the one before it"
  expect "{CurveError.never_rises}" == "a curve needs a last point that's higher than its first"
  expect "{LoadError.malformed("why")}" == "these aren't saved corrections: why"
  expect "{LoadError.unusable("video")}"
    == `the corrections for "video" are out of range or out of order`
}
