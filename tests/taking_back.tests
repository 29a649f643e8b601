// Listing recent corrections, and taking them back.

import bend { Correction, Curve, Learner, Options }

fn phone(options: Options = Options {}) -> Learner {
  Learner(Curve([(0, 5), (10, 20), (100, 40), (1000, 70), (10_000, 100)], 1, 100), options)
}

fn narrower() -> Learner { Learner(Curve([(0, 5), (10_000, 80)], 1, 80)) }

// The time since X, which is the one-off in these tests.
fn after(time: Duration) -> Moment { Moment.epoch() + time }

fn Learner.choose(edit self, setting: Int, lux: Int, time: Duration) -> Correction {
  @adjust("", lux, setting, after(time)).correction
}

// Makes the four corrections that most of these tests start with, an hour apart.
fn Learner.teach(edit self) -> (Correction, Correction, Correction, Correction) {
  a = @choose(8, 5, -4h)
  b = @choose(30, 100, -3h)
  c = @choose(60, 1000, -2h)
  d = @choose(85, 8000, -1h)
  expect @setting("", 100) == 30 and @setting("", 300) == 41
  (a, b, c, d)
}

// Chooses 100 at 5 lux once an hour.
fn Learner.repeat_hourly(edit self, times: Size) -> List<Correction> {
  List.filled_by(times, hour => @choose(100, 5, 1h * hour))
}

test "the list has retired corrections too, and a flurry counts as one" {
  var learner = phone()
  (a, b, c, d) = learner.teach()
  _ = learner.choose(50, 5, -1s)
  x = learner.choose(100, 5, 0s)
  expect learner.corrections("") == [x] and learner.recent("") == [a, b, c, d, x]
  expect learner.recent("video").is_empty()
}

test "the oldest leaves a full list, and stays in force" {
  var learner = phone()
  oldest = learner.choose(3, 0, -1h)
  repeats = learner.repeat_hourly(20)
  expect learner.recent("") == repeats and learner.corrections("") == [oldest, repeats[19]]
}

test "what could never return isn't kept" {
  var learner = phone()
  _ = learner.teach()
  _ = learner.repeat_hourly(200)
  expect not learner.save().contains(`"condition":8000`)

  // The newest is there twice. Beside the 20 that are listed, there's the one that the flurry has
  // pushed off, and the one that this retired, since the flurry could yet make room.
  expect learner.save().count(`"condition"`) == 23
}

test "removing a listed correction makes it and all before it final" {
  var learner = phone()
  (_, _, c, d) = learner.teach()
  x = learner.choose(100, 5, 0s)
  expect not learner.remove("", c.id)
  expect learner.recent("") == [d, x]
  expect learner.remove("", x.id)
  expect learner.recent("").is_empty() and learner.setting("", 100) == 40
}

test "removing a final correction leaves the list alone" {
  var learner = phone()
  oldest = learner.choose(3, 0, -1h)
  listed = learner.repeat_hourly(each(20, 21)).last_items(20)
  expect learner.remove("", oldest.id)
  expect learner.recent("") == listed
}

test "a reset leaves nothing listed" {
  var learner = phone()
  _ = learner.teach()
  if each(true, false) { learner.reset() } else { learner.reset_context("") }
  expect learner.recent("").is_empty()
}

test "a load onto a narrower range removes the retired corrections outside it" {
  var learner = phone(), loaded = narrower()
  _ = learner.teach()
  x = learner.choose(20, 8000, 0s)
  loaded.load(learner.save())
  expect loaded.recent("") == [x]
}

// What the package wrote before it listed corrections, once it had been taught and given X.
const old_save = `{"last_id":5,"contexts":{"":{"corrections":[`
  + `{"id":5,"condition":5,"setting":100,"at":"1970-01-01T00:00:00.000Z"}],"before_flurry":[`
  + `{"id":1,"condition":5,"setting":8,"at":"1969-12-31T20:00:00.000Z"},`
  + `{"id":2,"condition":100,"setting":30,"at":"1969-12-31T21:00:00.000Z"},`
  + `{"id":3,"condition":1000,"setting":60,"at":"1969-12-31T22:00:00.000Z"},`
  + `{"id":4,"condition":8000,"setting":85,"at":"1969-12-31T23:00:00.000Z"}]}}}`

test "an old save lists nothing until the next adjustment" {
  var learner = phone(), again = phone()
  learner.load(old_save)
  again.load(learner.save())
  expect again == learner
  expect learner.recent("").is_empty() and learner.setting("", 300) == 100
  y = learner.choose(9, 5, 1m)
  expect learner.recent("") == [y] and learner.corrections("") == [y]
}

test "an old save's flurry goes on" {
  var learner = phone()
  (a, b, c, d) = learner.teach()
  learner.load(old_save)
  x = learner.choose(9, 6, 1s)
  expect learner.recent("") == [x] and learner.corrections("") == [a, b, c, d, x]
}

test "a damaged list is refused" {
  var learner = phone(), loaded = phone()
  _ = learner.teach()
  _ = learner.choose(100, 5, 0s)
  _ = learner.choose(100, 6, 1h)
  (good, bad) = each(
    // X no longer retires what it contradicts, or retires itself, a later one or a stranger.
    (`[5,[1,2,3,4]]`, `[5,[1,3,4]]`),
    (`[5,[1,2,3,4]]`, `[5,[1,2,3,4,5]]`),
    (`[1,[]]`, `[1,[2]]`),
    (`[5,[1,2,3,4]]`, `[5,[1,2,3,4,9]]`),

    // A stranger is listed, or the flurry is wrong about what it does.
    (`[1,[]]`, `[9,[]]`),
    (`"overfills":false`, `"overfills":true`),
    (`"contradicted":[2,3,4]`, `"contradicted":[2,3]`),
    (`"contradicted":[2,3,4]`, `"contradicted":[2,3,4,5]`),
    (`"contradicted":[2,3,4]`, `"contradicted":[2,3,4,9]`),
  )
  expect learner.save().contains(good)
  expect loaded.load(learner.save().replace(good, bad)) fails :unusable("")
}

test "a saved list of more than 20 is refused" {
  var learner = phone(), loaded = phone()
  _ = learner.repeat_hourly(21)
  text = learner.save().replace(`"overfills":true`, `"overfills":false`)
  expect loaded.load(text) fails :unusable("")
}
