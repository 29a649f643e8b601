// Listing recent corrections, and taking them back. Times are counted from X, the one-off in these
// tests, which is 100 at 5 lux unless a test says otherwise.

import bend { Correction, Curve, Learner, NotListed, Options, OutOfRange, Outcome }
import ./helpers { after, choose, phone, repeat_hourly, teach, teach_four, with_and_without_a_load }

test "the list has retired corrections too, and a flurry counts as one" {
  var learner = Learner(phone())
  (a, b, c, d) = teach_four(edit learner)
  _ = choose(edit learner, "reading", 50, 5, -1s)
  x = choose(edit learner, "reading", 100, 5, 0s)
  expect learner.corrections("reading") == [x] and learner.recent("reading") == [a, b, c, d, x]
  expect learner.recent("video").is_empty()
}

test "taking back a one-off brings back all that it retired" {
  var learner = Learner(phone())
  (a, b, c, d) = teach_four(edit learner)
  x = choose(edit learner, "reading", 100, 5, 0s)
  expect learner.setting("reading", 300) == 100
  expect learner.take_back("reading", x.id) == [a, b, c, d]
  expect learner.setting("reading", 300) == 41 and learner.recent("reading") == [a, b, c, d]
  expect learner.take_back("reading", x.id) fails NotListed { .. }
}

test "an id that isn't listed in that context is refused, and changes nothing" {
  var learner = Learner(phone())
  _ = teach_four(edit learner)
  elsewhere = learner.adjust("video", 5, 100, after(0s)).correction
  before = copy learner
  expect learner.take_back(each("reading", "music"), elsewhere.id) fails NotListed { .. }
  expect learner == before
}

test "taking back a context's only correction restores the default" {
  var learner = Learner(phone())
  x = choose(edit learner, "reading", 100, 5, 0s)
  expect learner.take_back("reading", x.id).is_empty()
  expect learner.contexts().is_empty() and learner.setting("reading", 100) == 40
}

test "a correction stays retired while any later one contradicts it" {
  var learner = Learner(phone())
  (a, b, c, d) = teach_four(edit learner)
  repeats = repeat_hourly(edit learner, 20)
  expect learner.recent("reading") == repeats
  expect learner.take_back("reading", d.id) fails NotListed { .. }
  for repeat in repeats[..19] { expect learner.take_back("reading", repeat.id).is_empty() }
  expect learner.take_back("reading", repeats[19].id) == [a, b, c, d]
  expect learner.recent("reading").is_empty() and learner.setting("reading", 300) == 41
}

test "a later correction that's itself retired keeps one from coming back" {
  var learner = Learner(phone())
  (a, b, c, d) = teach_four(edit learner)
  x = choose(edit learner, "reading", 100, 5, 0s)
  y = choose(edit learner, "reading", 50, 50, 1h)
  z = choose(edit learner, "reading", 25, 50, 2h)
  expect learner.take_back("reading", x.id) == [a, c, d]
  expect learner.take_back("reading", y.id) == [b]
  expect learner.corrections("reading") == [a, b, c, d, z]
}

test "taking back a flurry's correction ends it, and reopens no earlier one" {
  var learner = Learner(phone())
  first = choose(edit learner, "reading", 8, 5, 0s)
  second = choose(edit learner, "reading", 90, 8000, 1s)
  _ = learner.take_back("reading", second.id)
  (setting, lux) = each((12, 6), (91, 8000))
  third = choose(edit learner, "reading", setting, lux, 2s)
  expect learner.corrections("reading") == [first, third] and third.id != second.id
}

test "taking back any other leaves the flurry going, and never lets that one return" {
  var learner = Learner(phone())
  (a, b, c, d) = teach_four(edit learner)
  x = choose(edit learner, "reading", 100, 5, 0s)
  y = choose(edit learner, "reading", 100, 6, 1h)
  expect learner.take_back("reading", x.id) == [a]
  expect learner.take_back("reading", c.id).is_empty()
  moved = choose(edit learner, "reading", 9, 6, 1h + 1s)
  expect moved.id == y.id and learner.corrections("reading") == [a, b, d, moved]
}

test "taking one back makes no room for a correction that has left the list" {
  var learner = Learner(phone())
  repeats = repeat_hourly(edit learner, 21)
  taken = repeats[each(10, 20)]
  _ = learner.take_back("reading", taken.id)
  expect learner.recent("reading") == repeats[1..].filter(held => held != taken)
  _ = choose(edit learner, "reading", 99, 5, 20h + 1s)
  expect learner.take_back("reading", repeats[0].id) fails NotListed { .. }
}

test "a second thought takes back a one-off, up to ten minutes either way" {
  var learner = Learner(phone())
  (a, b, c, d) = teach_four(edit learner)
  x = choose(edit learner, "reading", 100, 5, 0s)
  outcome = learner.adjust("reading", 5, 9, after(each(10m, -10m)))
  y = outcome.correction
  expect outcome == Outcome { correction: y, retired: [x], taken_back: [x], came_back: [b, c, d] }
  expect learner.corrections("reading") == [b, c, d, y] and learner.setting("reading", 100) == 30
  expect learner.take_back("reading", y.id) == [a]
  expect learner.corrections("reading") == [a, b, c, d]
    and learner.recent("reading") == [a, b, c, d]
}

test "a refused adjustment doesn't keep a flurry going, so the next is a second thought" {
  var learner = Learner(phone())
  (a, b, c) = teach(edit learner)
  expect learner.adjust("reading", 1000, 0, c.at + 8s) fails OutOfRange { .. }
  outcome = learner.adjust("reading", 1000, 62, c.at + 16s)
  d = outcome.correction
  expect d.id != c.id and outcome.retired == [c] and outcome.taken_back == [c]
  expect learner.recent("reading") == [a, b, d]
}

test "after the grace period, or without one, only the app can take it back" {
  (options, time) =
    each((Options {}, 10m + 1ms), (Options {}, -10m - 1ms), (Options { grace_period: none }, 10m))
  var learner = Learner(phone(), options)
  (_, b, c, d) = teach_four(edit learner)
  x = choose(edit learner, "reading", 100, 5, 0s)
  y = choose(edit learner, "reading", 9, 5, time)
  expect learner.corrections("reading") == [y] and learner.setting("reading", 100) == 40
  expect learner.take_back("reading", x.id) == [b, c, d] and learner.setting("reading", 100) == 30
}

test "a second thought reaches past a correction that it doesn't contradict" {
  var learner = Learner(phone())
  (a, b, c, d) = teach_four(edit learner)
  x = choose(edit learner, "reading", 100, 6, 0s)
  expect learner.corrections("reading") == [a, x]
  y = choose(edit learner, "reading", 8, 5, 1m)
  expect learner.corrections("reading") == [x, y]
  outcome = learner.adjust("reading", 6, 9, after(2m))
  expect outcome.taken_back == [x]
  expect learner.corrections("reading") == [b, c, d, y, outcome.correction]
  expect learner.setting("reading", 300) == 41
}

test "a second thought takes back a retired correction too" {
  var learner = Learner(phone())
  (_, b, c, d) = teach_four(edit learner)
  x = choose(edit learner, "reading", 100, 5, 0s)
  again = choose(edit learner, "reading", 99, 5, 11m)

  // The clock has been set back, to within the grace period of both.
  outcome = learner.adjust("reading", 5, 9, after(5m))
  expect outcome.retired == [again] and outcome.taken_back == [x, again]
  expect outcome.came_back == [b, c, d]
}

test "straying during a flurry takes nothing back for good, even across a save" {
  var learner = Learner(phone())
  (a, b, c, d) = teach_four(edit learner)
  x = choose(edit learner, "reading", 100, 5, 0s)
  strayed = choose(edit learner, "reading", 50, 6, 1m)
  expect learner.corrections("reading") == [a, c, d, strayed]
  expect learner.take_back("reading", x.id) fails NotListed { .. }
  with_and_without_a_load(edit learner)
  outcome = learner.adjust("reading", 6, 100, after(1m + 2s))
  y = outcome.correction
  expect outcome == Outcome { correction: y, retired: [], taken_back: [], came_back: [] }
  expect learner.corrections("reading") == [x, y]
    and learner.recent("reading") == [a, b, c, d, x, y]
}

test "a flurry that ends in a second thought pushes nothing off a full list" {
  var learner = Learner(phone())
  repeats = repeat_hourly(edit learner, 20)
  _ = choose(edit learner, "reading", 100, 6, 19h + 1m)
  y = choose(edit learner, "reading", 50, 6, 19h + 1m + 1s)
  expect learner.recent("reading") == repeats[..19] + [y]
}

test "a flurry that only strays into a second thought still overfills the list" {
  var learner = Learner(phone())
  repeats = repeat_hourly(edit learner, 20)
  _ = choose(edit learner, "reading", 50, 6, 19h + 1m)
  y = choose(edit learner, "reading", 100, 6, 19h + 1m + 1s)
  expect learner.recent("reading") == repeats[1..] + [y]
}

test "removing what a flurry has taken back changes nothing, except that it can't return" {
  var learner = Learner(phone())
  a = choose(edit learner, "reading", 8, 5, -2h)
  b = choose(edit learner, "reading", 30, 100, -1h)
  x = choose(edit learner, "reading", 100, 5, 0s)
  y = choose(edit learner, "reading", 20, 6, 1m)
  expect not learner.remove("reading", x.id)
  expect learner.recent("reading") == [a, b, y] and learner.corrections("reading") == [a, b, y]
  moved = choose(edit learner, "reading", 25, 6, 1m + 1s)
  expect learner.recent("reading") == [a, b, moved]
    and learner.corrections("reading") == [a, b, moved]
}

test "removing another during a second thought loses nothing that it brought back" {
  var learner = Learner(phone())
  (_, b, c, d) = teach_four(edit learner)
  _ = choose(edit learner, "reading", 100, 6, 0s)
  y = choose(edit learner, "reading", 8, 5, 1m)
  _ = choose(edit learner, "reading", 9, 7, 2m)
  expect learner.remove("reading", y.id)
  z = choose(edit learner, "reading", 10, 7, 2m + 1s)
  expect learner.corrections("reading") == [b, c, d, z]
}

test "removing another during a second thought still lets the flurry move off it" {
  var learner = Learner(phone())
  _ = teach_four(edit learner)
  x = choose(edit learner, "reading", 100, 6, 0s)
  y = choose(edit learner, "reading", 8, 5, 1m)
  _ = choose(edit learner, "reading", 9, 7, 2m)
  expect learner.remove("reading", y.id)
  z = choose(edit learner, "reading", 100, 7, 2m + 1s)
  expect learner.corrections("reading") == [x, z]
}

test "the oldest leaves a full list, and stays in force" {
  var learner = Learner(phone())
  oldest = choose(edit learner, "reading", 3, 0, -1h)
  repeats = repeat_hourly(edit learner, 20)
  expect learner.recent("reading") == repeats
    and learner.corrections("reading") == [oldest, repeats[19]]
}

test "removing a retired correction leaves the others listed" {
  var learner = Learner(phone())
  (a, b, c, d) = teach_four(edit learner)
  x = choose(edit learner, "reading", 100, 5, 0s)
  expect not learner.remove("reading", c.id)
  expect learner.recent("reading") == [a, b, d, x]
  expect learner.take_back("reading", x.id) == [a, b, d]
}

test "a one-off can still be taken back once an unrelated correction is removed" {
  var learner = Learner(phone())
  (a, b, c) = teach(edit learner, time_of_c: -2h)
  x = choose(edit learner, "reading", 100, 5, 0s)
  r = choose(edit learner, "reading", 100, 20_000, 1h)
  expect learner.remove("reading", r.id) and learner.recent("reading") == [a, b, c, x]
  expect learner.take_back("reading", x.id) == [a, b, c]
  expect learner.setting("reading", 100) == 30
}

test "a one-off can still be taken back once one that it retired is removed" {
  var learner = Learner(phone())
  (a, b, c) = teach(edit learner, time_of_c: -2h)
  x = choose(edit learner, "reading", 100, 5, 0s)
  r = choose(edit learner, "reading", 100, 20_000, 1h)
  expect not learner.remove("reading", c.id) and learner.recent("reading") == [a, b, x, r]
  expect learner.take_back("reading", x.id) == [a, b]
  expect learner.setting("reading", 100) == 30
}

test "a removal makes final those that it contradicts, and those listed before them" {
  var learner = Learner(phone())
  (a, _, c) = teach(edit learner, time_of_c: -2h)
  x = choose(edit learner, "reading", 100, 500, 0s)
  r = choose(edit learner, "reading", 28, 100, 1h)
  expect learner.remove("reading", r.id) and learner.recent("reading") == [c, x]
  expect learner.take_back("reading", x.id) == [c]
  expect learner.corrections("reading") == [a, c] and learner.setting("reading", 100) == 40
}

test "removing a one-off brings nothing back, and leaves nothing listed" {
  var learner = Learner(phone())
  _ = teach_four(edit learner)
  x = choose(edit learner, "reading", 100, 5, 0s)
  expect learner.remove("reading", x.id)
  expect learner.recent("reading").is_empty() and learner.setting("reading", 100) == 40
}

test "removing a final correction leaves the list alone" {
  var learner = Learner(phone())
  oldest = choose(edit learner, "reading", 3, 0, -1h)
  listed = repeat_hourly(edit learner, each(20, 21)).last_items(20)
  expect learner.remove("reading", oldest.id)
  expect learner.recent("reading") == listed
}

test "a reset leaves nothing listed" {
  var learner = Learner(phone())
  (_, _, _, d) = teach_four(edit learner)
  learner.reset()
  expect learner.recent("reading").is_empty()
  expect learner.take_back("reading", d.id) fails NotListed { .. }
}

test "resetting one context leaves nothing listed there" {
  var learner = Learner(phone())
  (_, _, _, d) = teach_four(edit learner)
  learner.reset_context("reading")
  expect learner.recent("reading").is_empty()
  expect learner.take_back("reading", d.id) fails NotListed { .. }
}

type Lux = Int where 0 <= it <= 40
type Brightness = Int where 1 <= it <= 100
type Seconds = Int where -700 <= it <= 700

// A choice is made some time after the previous one, and may be followed by taking one back.
type Act = (Lux, Brightness, Seconds, u8?)

test "once corrections are taken back, it's as if only the others had been made" (acts: List<Act>) {
  var learner = Learner(phone()), made = List<Correction>(), time = 0s
  var second_thoughts = List<Correction>(), taken = List<Correction>()
  for (step, chosen, pause, pick) in acts {
    time += 1s * pause
    outcome = learner.adjust("reading", step * step * step / 6, chosen, after(time))
    if made.last()?.id == outcome.correction.id { _ = made.pop() } else { taken += second_thoughts }
    made.push(outcome.correction)
    second_thoughts = outcome.taken_back
    if pick is some(number) {
      listed = learner.recent("reading")
      target = listed[Int(number) % listed.size]
      _ = learner.take_back("reading", target.id)
      taken.push(target)
    }
  }

  // The twin's corrections are an hour apart, so that it neither merges them nor takes any back.
  var twin = Learner(phone())
  for hour, held in made.filter(held => not (taken + second_thoughts).has(held)) {
    _ = choose(edit twin, "reading", held.setting, held.condition, 1h * hour)
  }

  for step in 0..=120 {
    lux = step * step * step / 160
    (got, wanted) = (learner.explain("reading", lux), twin.explain("reading", lux))
    expect got.setting == wanted.setting
    expect got.shaped_by.map(held => (held.condition, held.setting))
      == wanted.shaped_by.map(held => (held.condition, held.setting))
  }
}
