// Saving and loading: what a save keeps, loads onto other defaults and options, and damaged texts.

import bend { Correction, CorrectionId, Curve, Learner, Options, Percent }
import json
import ./helpers {
  after, are_copies, choices_of, choose, count_saved, diagonal, dim_phone, phone, repeat_hourly,
  teach, teach_four,
}

test "a learner that's loaded is the one that was saved" (
  adjustments: List<(Text, Int, Percent, Moment)>,
) {
  var learner = Learner(diagonal()), loaded = Learner(diagonal())
  for (context, lux, chosen, at) in adjustments { _ = learner.adjust(context, lux, chosen, at) }
  loaded.load(learner.save())
  expect loaded == learner
}

test "a save's text is just this, for a flurry with a copying and a removal after it" {
  var learner = Learner(phone())
  _ = choose(edit learner, "reading", 30, 100, 0s)
  _ = learner.copy_context("reading", "video")
  x = choose(edit learner, "video", 100, 5, 1h)
  _ = choose(edit learner, "video", 31, 102, 2h)
  _ = choose(edit learner, "reading", 8, 5, 3h)
  _ = learner.copy_context("reading", "video")
  _ = learner.remove("video", x.id)
  learner.reset_context("reading")
  expect learner.save()
    == `{"last_id":7,"contexts":{"video":{"stet_version":3,"corrections":[`
      + `{"id":7,"condition":5,"setting":8,"at":"1970-01-01T03:00:00.000Z"},`
      + `{"id":4,"condition":102,"setting":31,"at":"1970-01-01T02:00:00.000Z"}],"ledger":{`
      + `"settled":[{"id":3,"condition":5,"setting":100,"at":"1970-01-01T01:00:00.000Z"}],`
      + `"events":[],"listed_ids":[],"copy_ids":[]},"flurry":{"entry":{"correction":`
      + `{"id":4,"condition":102,"setting":31,"at":"1970-01-01T02:00:00.000Z"},`
      + `"too_close":[2],"originals":[]},"taken_back":[],"overfills":false,"since":[{"copied":[`
      + `{"correction":{"id":6,"condition":100,"setting":30,"at":"1970-01-01T00:00:00.000Z"},`
      + `"too_close":[4],"originals":[]},`
      + `{"correction":{"id":7,"condition":5,"setting":8,"at":"1970-01-01T03:00:00.000Z"},`
      + `"too_close":[],"originals":[]}]},{"removed":[3]}],"gained":[7]}}}}`
}

test "the finest and farthest times are saved exactly" {
  var learner = Learner(diagonal()), loaded = Learner(diagonal())
  _ = learner.adjust("", Int.min_value(), 50, after(1us * each(1, 1 << 59, -(1 << 59))))
  loaded.load(learner.save())
  expect loaded == learner
}

const saved_sample = `{"last_id":2,"contexts":{"reading":{"corrections":[`
  + `{"id":1,"condition":200,"setting":30,"at":"2027-01-08T07:00:00.000Z"},`
  + `{"id":2,"condition":400,"setting":50,"at":"2027-01-08T08:00:00.000Z"}]}}}`

test "saved corrections still hold on a new default" {
  var learner = Learner(Curve([(0, 40), (300, 90)], 0, 100))
  learner.load(saved_sample)
  expect learner.setting("reading", 200) == 30 and learner.setting("reading", 400) == 50
}

test "what contradicts what stays as it was judged, after a load with other options" {
  (made_with, loaded_with) = each((0, 5), (5, 0))
  var learner = Learner(phone(), Options { tolerance_percent: made_with })
  var loaded = Learner(phone(), Options { tolerance_percent: loaded_with })
  older = choose(edit learner, "reading", 30, 100, -1h)
  x = choose(edit learner, "reading", 100, 5, 0s)
  _ = choose(edit learner, "reading", 31, 102, 1h)
  loaded.load(learner.save())
  expect loaded.take_back("reading", x.id).has(older) == (made_with == 0)
}

test "copies aren't judged against each other, after a load with another tolerance" {
  var exact = Learner(phone(), Options { tolerance_percent: 0 }), learner = Learner(phone())
  close = [choose(edit exact, "reading", 30, 100, 0h), choose(edit exact, "reading", 50, 102, 1h)]
  learner.load(exact.save())
  expect are_copies(learner.copy_context("reading", "video"), close)
  for lux in 0..=1000 {
    expect learner.setting("video", lux) == learner.setting("reading", lux)
  }
}

test "a retired correction doesn't stop a load onto a narrower range" {
  var learner = Learner(diagonal()), narrower = Learner(Curve([(0, 20), (1000, 80)], 20, 80))
  _ = learner.adjust("video", 100, 20, after(0h))
  _ = learner.adjust("", 400, each(10, 90), after(0h))
  _ = learner.adjust("", 400, 50, after(1h))
  narrower.load(learner.save())
  expect choices_of(narrower.corrections("")) == [(400, 50)]
  expect choices_of(narrower.corrections("video")) == [(100, 20)]
}

test "a flurry goes on in a narrower range, and only brings back what's within it" {
  var learner = Learner(diagonal()), narrower = Learner(Curve([(0, 0), (1000, 80)], 0, 80))
  _ = learner.adjust("", 700, 65, after(0h))
  _ = learner.adjust("", 900, 90, after(1h))
  _ = learner.adjust("", 950, 30, after(2h))
  narrower.load(learner.save())
  expect choices_of(narrower.corrections("")) == [(950, 30)]
  _ = narrower.adjust("", 850, 70, after(2h + 1s))
  expect choices_of(narrower.corrections("")) == [(700, 65), (850, 70)]
}

test "a load onto a narrower range removes the retired corrections outside it" {
  var learner = Learner(phone()), loaded = Learner(dim_phone())
  (a, b, c, _) = teach_four(edit learner)
  x = choose(edit learner, "reading", 20, 8000, 0s)
  loaded.load(learner.save())
  expect loaded.recent("reading") == [a, b, c, x]
  expect loaded.take_back("reading", x.id) == [b, c] and loaded.setting("reading", 1000) == 60
}

test "a narrower range removes several retired corrections, and leaves the others listed" {
  var learner = Learner(phone()), loaded = Learner(dim_phone())
  (a, b, c) = teach(edit learner)
  _ = choose(edit learner, "reading", 95, 8000, 1h)
  _ = choose(edit learner, "reading", 90, 8000, 2h)
  r = choose(edit learner, "reading", 75, 8000, 3h)
  loaded.load(learner.save())
  expect loaded.recent("reading") == [a, b, c, r]
  expect loaded.take_back("reading", r.id).is_empty() and loaded.corrections("reading") == [a, b, c]
}

test "a narrower range removes what a flurry has taken back, so that it can't return" {
  var learner = Learner(phone()), loaded = Learner(dim_phone())
  a = choose(edit learner, "reading", 8, 5, -2h)
  b = choose(edit learner, "reading", 30, 100, -1h)
  _ = choose(edit learner, "reading", 100, 5, 0s)
  y = choose(edit learner, "reading", 20, 6, 1m)
  loaded.load(learner.save())
  expect loaded.recent("reading") == [a, b, y] and loaded.corrections("reading") == [a, b, y]
  moved = choose(edit loaded, "reading", 25, 6, 1m + 1s)
  expect loaded.recent("reading") == [a, b, moved]
    and loaded.corrections("reading") == [a, b, moved]
}

test "what could never return isn't kept" {
  var learner = Learner(phone())
  _ = teach_four(edit learner)
  _ = repeat_hourly(edit learner, 200)
  expect not learner.save().contains(`"condition":8000`)

  // The newest is there twice. Beside the 20 that are listed, there's the one that the flurry has
  // pushed off, and the one that this retired, since the flurry could yet make room.
  expect count_saved(learner) == 23
}

// Copies into a context that keeps one copy out, and then does something once an hour.
fn expect_no_growth(hourly: fn(edit Learner, Int)) {
  var learner = Learner(phone()), sizes = List<Int>()
  _ = teach(edit learner)
  _ = choose(edit learner, "video", 20, 300, 1h)
  _ = learner.copy_context("reading", "video")
  for hour in 2..30 {
    hourly(edit learner, hour)
    sizes.push(count_saved(learner))
  }

  expect sizes.all(size => size == sizes[0])
}

test "a copy that's removed and copied again leaves nothing more in the save" {
  expect_no_growth((edit learner, hour) => {
    copies = learner.corrections("video")[..2]
    expect learner.remove("video", copies[hour % 2].id)
    expect learner.copy_context("reading", "video").size == 1
  })
}

test "a correction that's taken back after a copying leaves nothing more in the save" {
  expect_no_growth((edit learner, hour) => {
    own = choose(edit learner, "video", 61, 1000, 1h * hour)
    _ = learner.copy_context("reading", "video")
    _ = learner.take_back("video", own.id)
  })
}

test "a correction that's removed after a copying leaves nothing more in the save" {
  expect_no_growth((edit learner, hour) => {
    own = choose(edit learner, "video", 61, 5000, 1h * hour)
    _ = learner.copy_context("reading", "video")
    _ = learner.remove("video", own.id)
  })
}

test "saved corrections that would break a rule are refused" {
  (good, bad) = each((":50", ":101"), (":50", ":29"), (":400", ":200"))
  var learner = Learner(diagonal())
  expect learner.load(saved_sample.replace(good, bad)) fails :unusable("reading")
  expect learner == Learner(diagonal())
}

test "damaged text is refused" {
  (good, bad) = each(
    ("]}}}", ""),
    ("contexts", "other"),
    (`_id":2`, `_id":1`),
    (`_id":2`, `_id":9223372036854775807`),
  )
  var learner = Learner(diagonal())
  expect learner.load(saved_sample.replace(good, bad)) fails :malformed(_)
}

test "a saved context with nothing in it is refused" {
  var learner = Learner(diagonal())
  text = saved_sample.replace(`"reading"`, `"video":{"corrections":[]},"reading"`)
  expect learner.load(text) fails :malformed("a context has no corrections")
  expect learner.contexts().is_empty()
}

test "an edited context that has events, but nothing in force, loads" {
  var learner = Learner(phone())
  learner.load(
    `{"last_id":1,"contexts":{"video":{"stet_version":3,"corrections":[],"ledger":{"settled":[],`
      + `"events":[{"made":{"correction":`
      + `{"id":1,"condition":5,"setting":8,"at":"1970-01-01T00:00:00.000Z"},"too_close":[]}},`
      + `{"removed":[1]}],"listed_ids":[1]}}}}`
  )
  expect learner.contexts().is_empty() and learner.setting("video", 5) == 13
  expect choices_of(learner.recent("video")) == [(5, 8)]
}

// A list of saved corrections, from (id, condition) pairs.
fn saved_list(pairs: [(Int, Int)]) -> Text {
  json.encode(pairs.map(((id, condition)) => Correction {
    id: CorrectionId(id),
    condition,
    setting: 50,
    at: after(0s),
  }))
}

test "saved corrections that share an id are refused" {
  first = (1, 200)
  twin = (1, 400)
  second = (2, 600)
  (in_force, before_flurry, elsewhere) = each(
    (saved_list([first, twin]), "null", saved_list([second])),
    (saved_list([first, first]), "null", saved_list([second])),
    (saved_list([first]), "null", saved_list([twin])),

    // In these, it would take one more adjustment to put both in force.
    (saved_list([first]), saved_list([twin]), saved_list([second])),
    (saved_list([first]), saved_list([first]), saved_list([second])),
    (saved_list([second]), saved_list([first, twin]), saved_list([(3, 800)])),
    (saved_list([second]), saved_list([first]), saved_list([twin])),
  )
  text = `{"last_id":3,"contexts":{"reading":{"corrections":`
    + in_force
    + `,"before_flurry":`
    + before_flurry
    + `},"video":{"corrections":`
    + elsewhere
    + "}}}"
  var learner = Learner(diagonal())
  expect learner.load(text) fails :malformed("two corrections have the same id")
  expect learner == Learner(diagonal())
}

test "saved ids may be in any order, and new ones are above them and the learner's own" {
  (made, next_id) = each((0, 4), (5, 6))
  var learner = Learner(diagonal())
  for hour in 0..made { _ = learner.adjust("", 400, 50, after(1h * hour)) }
  learner.load(
    `{"last_id":3,"contexts":{"":{"corrections":` + saved_list([(3, 200), (1, 400)]) + "}}}"
  )
  expect learner.adjust("", 800, 80, after(9h)).correction.id == CorrectionId(next_id)
}

test "loading an empty save leaves no context, and gives no id out again" {
  var learner = Learner(phone())
  (a, b, c) = teach(edit learner)
  learner.load(Learner(phone()).save())
  expect learner.contexts().is_empty()
  next = choose(edit learner, "reading", 50, 100, 1h)
  expect not [a.id, b.id, c.id].has(next.id)
}

test "a saved count of ids can be up to 2^62" {
  var learner = Learner(diagonal())
  learner.load(saved_sample.replace(`_id":2`, `_id":` + "{1 << 62}"))
  too_far = saved_sample.replace(`_id":2`, `_id":` + "{each(-1, (1 << 62) + 1)}")
  expect learner.load(too_far) fails :malformed("last_id is out of range")
}

test "a damaged list is refused" {
  var learner = Learner(phone()), loaded = Learner(phone())
  _ = teach_four(edit learner)
  _ = choose(edit learner, "reading", 100, 5, 0s)
  _ = choose(edit learner, "reading", 100, 6, 1h)
  (good, bad) = each(
    // A stranger is listed, or one is listed twice, or the flurry is wrong about what it does.
    (`"listed_ids":[1,`, `"listed_ids":[9,`),
    (`"listed_ids":[1,`, `"listed_ids":[2,`),
    (`"overfills":false`, `"overfills":true`),
    (`"taken_back":[]`, `"taken_back":[1]`),
    (`"taken_back":[]`, `"taken_back":[9]`),
    (`[],"originals":[]},"taken_back"`, `[5],"originals":[]},"taken_back"`),

    // X no longer retires A, or it's retired itself.
    (`"condition":5,"setting":8`, `"condition":4,"setting":8`),
    (`}}],"listed_ids"`, `}},{"removed":[5]}],"listed_ids"`),
  )
  expect learner.save().contains(good)
  expect loaded.load(learner.save().replace(good, bad)) fails :unusable("reading")
}

test "a saved list of more than 20 is refused" {
  var learner = Learner(phone()), loaded = Learner(phone())
  _ = repeat_hourly(edit learner, 21)
  text = learner.save().replace(`"overfills":true`, `"overfills":false`)
  expect loaded.load(text) fails :unusable("reading")
}
