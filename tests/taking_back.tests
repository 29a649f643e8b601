// Listing recent corrections, and taking them back.

import bend { Correction, Curve, Learner, NotListed, Options, Outcome }

fn phone(options: Options = Options {}) -> Learner {
  Learner(Curve([(0, 5), (10, 20), (100, 40), (1000, 70), (10_000, 100)], 1, 100), options)
}

fn narrower() -> Learner { Learner(Curve([(0, 5), (10_000, 80)], 1, 80)) }

// The time since X, which is the one-off in these tests.
fn after(time: Duration) -> Moment { Moment.epoch() + time }

fn Learner.choose(edit self, setting: Int, lux: Int, time: Duration) -> Correction {
  @adjust("", lux, setting, after(time)).correction
}

fn Learner.teach_three(edit self) -> (Correction, Correction, Correction) {
  (@choose(8, 5, -4h), @choose(30, 100, -3h), @choose(60, 1000, -2h))
}

// Makes the four corrections that most of these tests start with, an hour apart.
fn Learner.teach(edit self) -> (Correction, Correction, Correction, Correction) {
  (a, b, c) = @teach_three()
  d = @choose(85, 8000, -1h)
  expect @setting("", 100) == 30 and @setting("", 300) == 41
  (a, b, c, d)
}

// Chooses 100 at 5 lux once an hour.
fn Learner.repeat_hourly(edit self, times: Size) -> List<Correction> {
  List.filled_by(times, hour => @choose(100, 5, 1h * hour))
}

test "the list has retired corrections too, and a flurry counts as one" {
  var learner = phone()
  (a, b, c, d) = learner.teach()
  _ = learner.choose(50, 5, -1s)
  x = learner.choose(100, 5, 0s)
  expect learner.corrections("") == [x] and learner.recent("") == [a, b, c, d, x]
  expect learner.recent("video").is_empty()
}

test "taking back a one-off brings back all that it retired" {
  var learner = phone()
  (a, b, c, d) = learner.teach()
  x = learner.choose(100, 5, 0s)
  expect learner.setting("", 300) == 100
  expect learner.take_back("", x.id) == [a, b, c, d]
  expect learner.setting("", 300) == 41 and learner.recent("") == [a, b, c, d]
  expect learner.take_back("", x.id) fails NotListed { .. }
}

test "an id that isn't listed in that context is refused, and changes nothing" {
  var learner = phone()
  _ = learner.teach()
  elsewhere = learner.adjust("video", 5, 100, after(0s)).correction
  before = copy learner
  expect learner.take_back(each("", "music"), elsewhere.id) fails NotListed { .. }
  expect learner == before
}

test "taking back a context's only correction restores the default" {
  var learner = phone()
  x = learner.choose(100, 5, 0s)
  expect learner.take_back("", x.id).is_empty()
  expect learner.contexts().is_empty() and learner.setting("", 100) == 40
}

test "a correction stays retired while any later one contradicts it" {
  var learner = phone()
  (a, b, c, d) = learner.teach()
  repeats = learner.repeat_hourly(20)
  expect learner.recent("") == repeats
  expect learner.take_back("", d.id) fails NotListed { .. }
  for repeat in repeats[..19] { expect learner.take_back("", repeat.id).is_empty() }
  expect learner.take_back("", repeats[19].id) == [a, b, c, d]
  expect learner.recent("").is_empty() and learner.setting("", 300) == 41
}

test "a later correction that's itself retired keeps one from coming back" {
  var learner = phone()
  (a, b, c, d) = learner.teach()
  x = learner.choose(100, 5, 0s)
  y = learner.choose(50, 50, 1h)
  z = learner.choose(25, 50, 2h)
  expect learner.take_back("", x.id) == [a, c, d]
  expect learner.take_back("", y.id) == [b]
  expect learner.corrections("") == [a, b, c, d, z]
}

test "what contradicts what stays as it was judged, after a load with other options" {
  (made_with, loaded_with) = each((0, 5), (5, 0))
  var learner = phone(Options { tolerance_percent: made_with })
  var loaded = phone(Options { tolerance_percent: loaded_with })
  older = learner.choose(30, 100, -1h)
  x = learner.choose(100, 5, 0s)
  _ = learner.choose(31, 102, 1h)
  loaded.load(learner.save())
  expect loaded.take_back("", x.id).has(older) == (made_with == 0)
}

test "taking back a flurry's correction ends it, and reopens no earlier one" {
  var learner = phone()
  first = learner.choose(8, 5, 0s)
  second = learner.choose(90, 8000, 1s)
  _ = learner.take_back("", second.id)
  (setting, lux) = each((12, 6), (91, 8000))
  third = learner.choose(setting, lux, 2s)
  expect learner.corrections("") == [first, third] and third.id != second.id
}

test "taking back any other leaves the flurry going, and never lets that one return" {
  var learner = phone()
  (a, b, c, d) = learner.teach()
  x = learner.choose(100, 5, 0s)
  y = learner.choose(100, 6, 1h)
  expect learner.take_back("", x.id) == [a]
  expect learner.take_back("", c.id).is_empty()
  moved = learner.choose(9, 6, 1h + 1s)
  expect moved.id == y.id and learner.corrections("") == [a, b, d, moved]
}

test "taking one back makes no room for a correction that has left the list" {
  var learner = phone()
  repeats = learner.repeat_hourly(21)
  taken = repeats[each(10, 20)]
  _ = learner.take_back("", taken.id)
  expect learner.recent("") == repeats[1..].filter(held => held != taken)
  _ = learner.choose(99, 5, 20h + 1s)
  expect learner.take_back("", repeats[0].id) fails NotListed { .. }
}

test "a second thought takes back a one-off, up to ten minutes either way" {
  var learner = phone()
  (a, b, c, d) = learner.teach()
  x = learner.choose(100, 5, 0s)
  outcome = learner.adjust("", 5, 9, after(each(10m, -10m)))
  y = outcome.correction
  expect outcome == Outcome { correction: y, retired: [x], taken_back: [x], came_back: [b, c, d] }
  expect learner.corrections("") == [b, c, d, y] and learner.setting("", 100) == 30
  expect learner.take_back("", y.id) == [a]
  expect learner.corrections("") == [a, b, c, d] and learner.recent("") == [a, b, c, d]
}

test "after the grace period, or without one, only the app can take it back" {
  (options, time) =
    each((Options {}, 10m + 1ms), (Options {}, -10m - 1ms), (Options { grace_period: none }, 10m))
  var learner = phone(options)
  (_, b, c, d) = learner.teach()
  x = learner.choose(100, 5, 0s)
  y = learner.choose(9, 5, time)
  expect learner.corrections("") == [y] and learner.setting("", 100) == 40
  expect learner.take_back("", x.id) == [b, c, d] and learner.setting("", 100) == 30
}

test "a second thought reaches past a correction that it doesn't contradict" {
  var learner = phone()
  (a, b, c, d) = learner.teach()
  x = learner.choose(100, 6, 0s)
  expect learner.corrections("") == [a, x]
  y = learner.choose(8, 5, 1m)
  expect learner.corrections("") == [x, y]
  outcome = learner.adjust("", 6, 9, after(2m))
  expect outcome.taken_back == [x]
  expect learner.corrections("") == [b, c, d, y, outcome.correction]
  expect learner.setting("", 300) == 41
}

test "a second thought takes back a retired correction too" {
  var learner = phone()
  (_, b, c, d) = learner.teach()
  x = learner.choose(100, 5, 0s)
  again = learner.choose(99, 5, 11m)

  // The clock has been set back, to within the grace period of both.
  outcome = learner.adjust("", 5, 9, after(5m))
  expect outcome.retired == [again] and outcome.taken_back == [x, again]
  expect outcome.came_back == [b, c, d]
}

test "straying during a flurry takes nothing back for good, even across a save" {
  var learner = phone()
  (a, b, c, d) = learner.teach()
  x = learner.choose(100, 5, 0s)
  strayed = learner.choose(50, 6, 1m)
  expect learner.corrections("") == [a, c, d, strayed]
  expect learner.take_back("", x.id) fails NotListed { .. }
  if each(false, true) { learner.load(learner.save()) }
  outcome = learner.adjust("", 6, 100, after(1m + 2s))
  y = outcome.correction
  expect outcome == Outcome { correction: y, retired: [], taken_back: [], came_back: [] }
  expect learner.corrections("") == [x, y] and learner.recent("") == [a, b, c, d, x, y]
}

test "only where a flurry ends decides whether it overfills the list" {
  var learner = phone()
  repeats = learner.repeat_hourly(20)
  (strayed, ended) = each((100, 50), (50, 100))
  _ = learner.choose(strayed, 6, 19h + 1m)
  y = learner.choose(ended, 6, 19h + 1m + 1s)
  expect learner.recent("") == (if ended == 50 { repeats[..19] } else { repeats[1..] }) + [y]
}

test "removing what a flurry has taken back changes nothing, except that it can't return" {
  var learner = phone(), loaded = narrower()
  a = learner.choose(8, 5, -2h)
  b = learner.choose(30, 100, -1h)
  x = learner.choose(100, 5, 0s)
  y = learner.choose(20, 6, 1m)
  loaded.load(learner.save())
  expect not learner.remove("", x.id)
  var left = each(learner, loaded)
  expect left.recent("") == [a, b, y] and left.corrections("") == [a, b, y]
  moved = left.choose(25, 6, 1m + 1s)
  expect left.recent("") == [a, b, moved] and left.corrections("") == [a, b, moved]
}

test "removing another during a second thought loses nothing, wherever the flurry ends" {
  var learner = phone()
  (_, b, c, d) = learner.teach()
  x = learner.choose(100, 6, 0s)
  y = learner.choose(8, 5, 1m)
  _ = learner.choose(9, 7, 2m)
  expect learner.remove("", y.id)
  z = learner.choose(each(10, 100), 7, 2m + 1s)
  expect learner.corrections("") == if z.setting == 10 { [b, c, d, z] } else { [x, z] }
}

test "the oldest leaves a full list, and stays in force" {
  var learner = phone()
  oldest = learner.choose(3, 0, -1h)
  repeats = learner.repeat_hourly(20)
  expect learner.recent("") == repeats and learner.corrections("") == [oldest, repeats[19]]
}

test "what could never return isn't kept" {
  var learner = phone()
  _ = learner.teach()
  _ = learner.repeat_hourly(200)
  expect not learner.save().contains(`"condition":8000`)

  // The newest is there twice. Beside the 20 that are listed, there's the one that the flurry has
  // pushed off, and the one that this retired, since the flurry could yet make room.
  expect learner.save().count(`"condition"`) == 23
}

test "removing a retired correction leaves the others listed" {
  var learner = phone()
  (a, b, c, d) = learner.teach()
  x = learner.choose(100, 5, 0s)
  expect not learner.remove("", c.id)
  expect learner.recent("") == [a, b, d, x]
  expect learner.take_back("", x.id) == [a, b, d]
}

test "a one-off can still be taken back once an unrelated correction is removed" {
  var learner = phone()
  (a, b, c) = learner.teach_three()
  x = learner.choose(100, 5, 0s)
  r = learner.choose(100, 20_000, 1h)
  if each(false, true) {
    expect learner.remove("", r.id) and learner.recent("") == [a, b, c, x]
    expect learner.take_back("", x.id) == [a, b, c]
  } else {
    expect not learner.remove("", c.id) and learner.recent("") == [a, b, x, r]
    expect learner.take_back("", x.id) == [a, b]
  }

  expect learner.setting("", 100) == 30
}

test "a removal makes final those that it contradicts, and those listed before them" {
  var learner = phone()
  (a, _, c) = learner.teach_three()
  x = learner.choose(100, 500, 0s)
  r = learner.choose(28, 100, 1h)
  expect learner.remove("", r.id) and learner.recent("") == [c, x]
  expect learner.take_back("", x.id) == [c]
  expect learner.corrections("") == [a, c] and learner.setting("", 100) == 40
}

test "removing a one-off brings nothing back, and leaves nothing listed" {
  var learner = phone()
  _ = learner.teach()
  x = learner.choose(100, 5, 0s)
  expect learner.remove("", x.id)
  expect learner.recent("").is_empty() and learner.setting("", 100) == 40
}

test "removing a final correction leaves the list alone" {
  var learner = phone()
  oldest = learner.choose(3, 0, -1h)
  listed = learner.repeat_hourly(each(20, 21)).last_items(20)
  expect learner.remove("", oldest.id)
  expect learner.recent("") == listed
}

test "a reset leaves nothing listed" {
  var learner = phone()
  (_, _, _, d) = learner.teach()
  if each(true, false) { learner.reset() } else { learner.reset_context("") }
  expect learner.recent("").is_empty()
  expect learner.take_back("", d.id) fails NotListed { .. }
}

test "a load onto a narrower range removes the retired corrections outside it" {
  var learner = phone(), loaded = narrower()
  (a, b, c, _) = learner.teach()
  x = learner.choose(20, 8000, 0s)
  loaded.load(learner.save())
  expect loaded.recent("") == [a, b, c, x]
  expect loaded.take_back("", x.id) == [b, c] and loaded.setting("", 1000) == 60
}

// What the package wrote before it listed corrections, once it had been taught and given X.
const old_save = `{"last_id":5,"contexts":{"":{"corrections":[`
  + `{"id":5,"condition":5,"setting":100,"at":"1970-01-01T00:00:00.000Z"}],"before_flurry":[`
  + `{"id":1,"condition":5,"setting":8,"at":"1969-12-31T20:00:00.000Z"},`
  + `{"id":2,"condition":100,"setting":30,"at":"1969-12-31T21:00:00.000Z"},`
  + `{"id":3,"condition":1000,"setting":60,"at":"1969-12-31T22:00:00.000Z"},`
  + `{"id":4,"condition":8000,"setting":85,"at":"1969-12-31T23:00:00.000Z"}]}}}`

test "an old save lists nothing until the next adjustment" {
  var learner = phone(), again = phone()
  learner.load(old_save)
  again.load(learner.save())
  expect again == learner
  expect learner.recent("").is_empty() and learner.setting("", 300) == 100
  x = learner.corrections("")[0]
  expect learner.take_back("", x.id) fails NotListed { .. }
  y = learner.choose(9, 5, 1m)
  expect learner.recent("") == [y] and learner.corrections("") == [y]
  expect learner.take_back("", y.id) == [x]
}

test "an old save's flurry goes on" {
  var learner = phone()
  (a, b, c, d) = learner.teach()
  learner.load(old_save)
  x = learner.choose(9, 5, 1s)
  expect learner.recent("") == [x] and learner.corrections("") == [b, c, d, x]
  expect learner.take_back("", x.id) == [a]
}

test "a damaged list is refused" {
  var learner = phone(), loaded = phone()
  _ = learner.teach()
  _ = learner.choose(100, 5, 0s)
  _ = learner.choose(100, 6, 1h)
  (good, bad) = each(
    // A stranger is listed, or one is listed twice, or the flurry is wrong about what it does.
    (`"listed_ids":[1,`, `"listed_ids":[9,`),
    (`"listed_ids":[1,`, `"listed_ids":[2,`),
    (`"overfills":false`, `"overfills":true`),
    (`"taken_back":[]`, `"taken_back":[1]`),
    (`"taken_back":[]`, `"taken_back":[9]`),
    (`[],"originals":[]},"taken_back"`, `[5],"originals":[]},"taken_back"`),

    // X no longer retires A, or it's retired itself.
    (`"condition":5,"setting":8`, `"condition":4,"setting":8`),
    (`}}],"listed_ids"`, `}},{"removed":[5]}],"listed_ids"`),
  )
  expect learner.save().contains(good)
  expect loaded.load(learner.save().replace(good, bad)) fails :unusable("")
}

test "a saved list of more than 20 is refused" {
  var learner = phone(), loaded = phone()
  _ = learner.repeat_hourly(21)
  text = learner.save().replace(`"overfills":true`, `"overfills":false`)
  expect loaded.load(text) fails :unusable("")
}

type Lux = Int where 0 <= it <= 40
type Brightness = Int where 1 <= it <= 100
type Seconds = Int where -700 <= it <= 700

// A choice is made some time after the previous one, and may be followed by taking one back.
type Act = (Lux, Brightness, Seconds, u8?)

test "once corrections are taken back, it's as if only the others had been made" (acts: List<Act>) {
  var learner = phone(), made = List<Correction>(), time = 0s
  var second_thoughts = List<Correction>(), taken = List<Correction>()
  for (step, chosen, pause, pick) in acts {
    time += 1s * pause
    outcome = learner.adjust("", step * step * step / 6, chosen, after(time))
    if made.last()?.id == outcome.correction.id { _ = made.pop() } else { taken += second_thoughts }
    made.push(outcome.correction)
    second_thoughts = outcome.taken_back
    if pick is some(number) {
      listed = learner.recent("")
      target = listed[Int(number) % listed.size]
      _ = learner.take_back("", target.id)
      taken.push(target)
    }
  }

  // The twin's corrections are an hour apart, so that it neither merges them nor takes any back.
  var twin = phone()
  for hour, held in made.filter(held => not (taken + second_thoughts).has(held)) {
    _ = twin.choose(held.setting, held.condition, 1h * hour)
  }

  for step in 0..=120 {
    lux = step * step * step / 160
    (got, wanted) = (learner.explain("", lux), twin.explain("", lux))
    expect got.setting == wanted.setting
    expect got.shaped_by.map(held => (held.condition, held.setting))
      == wanted.shaped_by.map(held => (held.condition, held.setting))
  }
}
