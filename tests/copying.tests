// Copying what one context has learned to another. Times are counted from C, the last correction
// that `teach` makes.

import bend { Correction, Curve, Learner, NotListed, Options }
import ./helpers { after, are_copies, choose, copy_all_three, count_saved, phone, teach }

test "copies have new ids, shape the curve, and are final" {
  var learner = Learner(phone())
  (a, b, c) = teach(edit learner)
  (a2, b2, c2) = copy_all_three(edit learner)
  expect are_copies([a2, b2, c2], [a, b, c])
  expect learner.setting("video", 100) == 30 and learner.setting("video", 300) == 41
  expect learner.explain("video", 300).shaped_by == [b2, c2]
  expect learner.recent("video").is_empty() and learner.recent("reading") == [a, b, c]
  expect learner.take_back("video", c2.id) fails NotListed { .. }
}

test "copies come before the destination's own, and are saved" {
  var learner = Learner(phone()), loaded = Learner(phone())
  _ = teach(edit learner)
  v = choose(edit learner, "video", 85, 8000, 1h)
  expect learner.setting("video", 3000) == 74
  (a2, b2, c2) = copy_all_three(edit learner)
  loaded.load(learner.save())
  expect loaded.corrections("video") == [a2, b2, c2, v] and loaded.recent("video") == [v]
  expect loaded.setting("video", 3000) == 69
  expect loaded.take_back("video", v.id).is_empty() and loaded.setting("video", 3000) == 71
}

test "removing in one context leaves the other alone" {
  var learner = Learner(phone())
  _ = teach(edit learner)
  (a2, b2, c2) = copy_all_three(edit learner)
  expect learner.remove("video", b2.id)
  expect learner.setting("video", 100) == 40 and learner.setting("reading", 100) == 30
  learner.reset_context("reading")
  expect learner.setting("video", 1000) == 60
  expect learner.remove("video", a2.id) and learner.remove("video", c2.id)
  expect learner.setting("video", 1000) == 70 and learner.contexts().is_empty()
}

test "retired corrections aren't copied, and taking back an original leaves its copy" {
  var learner = Learner(phone())
  (a, b, c) = teach(edit learner)
  x = choose(edit learner, "reading", 100, 5, 1h)
  expect are_copies(learner.copy_context("reading", "video"), [x])
  expect learner.take_back("reading", x.id) == [a, b, c]
  expect learner.setting("reading", 300) == 41 and learner.setting("video", 300) == 100
}

test "a copy can be retired and come back, but no second thought takes it back" {
  var learner = Learner(phone())
  _ = teach(edit learner)
  (a2, b2, c2) = copy_all_three(edit learner)
  outcome = learner.adjust("video", 5, 100, after(1m))
  expect outcome.retired == [a2, b2, c2] and outcome.taken_back.is_empty()
  expect learner.take_back("video", outcome.correction.id) == [a2, b2, c2]
  expect learner.setting("video", 300) == 41
}

test "the source's flurry goes on without its copy" {
  var learner = Learner(phone())
  (_, _, c) = teach(edit learner)
  _ = copy_all_three(edit learner)
  expect choose(edit learner, "reading", 62, 1000, 2s).id == c.id
  expect learner.setting("reading", 1000) == 62 and learner.setting("video", 1000) == 60
}

test "the destination's flurry goes on" {
  var learner = Learner(phone())
  _ = teach(edit learner)
  v = choose(edit learner, "video", 85, 8000, 1h)
  (a2, b2, c2) = copy_all_three(edit learner)
  outcome = learner.adjust("video", 8000, 88, v.at + 2s)
  expect outcome.correction.id == v.id and outcome.retired.is_empty()
  expect learner.corrections("video") == [a2, b2, c2, outcome.correction]
  expect learner.setting("video", 5000) == 80
}

test "copying a context to itself, or one that has no corrections, changes nothing" {
  var learner = Learner(phone())
  _ = teach(edit learner)
  before = learner.save()
  (source, destination) = each(("reading", "reading"), ("games", "reading"), ("games", "video"))
  expect learner.copy_context(source, destination).is_empty()
  expect learner.save() == before and learner.contexts() == ["reading"]
}

test "a copy gives way to the destination's own, until that's taken back" {
  var learner = Learner(phone())
  (a, b, c) = teach(edit learner)

  // It would make the curve fall, or it's at much the same condition. It may be older than B.
  (setting, lux) = each((50, 50), (20, 300), (30, 100), (31, 102))
  v = choose(edit learner, "video", setting, lux, each(1h, -9h))
  is_flurry_over = each(false, true)
  if is_flurry_over { _ = choose(edit learner, "video", 85, 8000, 2h) }
  own = copy learner.corrections("video")
  copies = learner.copy_context("reading", "video")
  expect are_copies(copies, [a, c]) and learner.corrections("video") == copies + own
  if each(false, true) { learner.load(learner.save()) }
  expect are_copies(learner.take_back("video", v.id), [b])
  expect learner.setting("video", 300) == 41
}

test "a flurry only costs a copy if it ends up contradicting it" {
  var learner = Learner(phone())
  (a, b, c) = teach(edit learner)
  _ = choose(edit learner, "video", 100, 50, 1h)
  expect are_copies(learner.copy_context("reading", "video"), [a])
  outcome = learner.adjust("video", 50, 50, after(1h + 1s))
  expect are_copies(outcome.retired, [b]) and outcome.came_back.is_empty()
  expect are_copies(learner.corrections("video")[..2], [a, c])
}

test "a retired correction only keeps a copy out if it comes back" {
  var learner = Learner(phone())
  (a, b, c) = teach(edit learner)
  v = choose(edit learner, "video", 50, 50, 1h)
  w = choose(edit learner, "video", 25, 50, 2h)
  (a2, b2, c2) = copy_all_three(edit learner)
  expect are_copies([a2, b2, c2], [a, b, c])
  if each(false, true) {
    expect learner.take_back("video", w.id) == [v] and learner.corrections("video") == [a2, c2, v]
    expect learner.take_back("video", v.id) == [b2]
  } else {
    expect learner.take_back("video", v.id).is_empty()
    expect learner.corrections("video") == [a2, b2, c2, w]
  }
}

// Makes a one-off in "video", and puts it right an hour later.
fn Learner.put_right(edit self) -> (Correction, Correction) {
  (choose(edit self, "video", 100, 5, 1h), choose(edit self, "video", 9, 5, 2h))
}

test "a one-off that's been put right keeps no copy out, unless that's taken back" {
  var learner = Learner(phone()), loaded = Learner(phone())
  (a, b, c) = teach(edit learner)
  (x, y) = learner.put_right()
  expect are_copies(learner.copy_context("reading", "video"), [b, c])
  expect learner.recent("video") == [x, y]
  expect [5, 100, 1000].map(lux => learner.setting("video", lux)) == [9, 30, 60]
  loaded.load(learner.save())
  expect loaded.take_back("video", y.id) == [x] and loaded.corrections("video") == [x]
  expect loaded.setting("video", 100) == 100
  expect are_copies(loaded.take_back("video", x.id), [a, b, c])
  expect loaded.setting("video", 300) == 41
}

test "a second thought reports the copies that it puts out as retired" {
  var learner = Learner(phone())
  _ = teach(edit learner)
  (x, y) = learner.put_right()
  copies = learner.copy_context("reading", "video")
  outcome = learner.adjust("video", 4, 12, y.at + 1m)
  expect outcome.retired == copies + [y] and copies.size == 2
  expect outcome.taken_back == [y] and outcome.came_back == [x]
  expect learner.corrections("video") == [x, outcome.correction]
}

test "a flurry that moves off a one-off puts copies out, and reports them until it moves back" {
  var learner = Learner(phone())
  (_, b, c) = teach(edit learner)
  (x, y) = learner.put_right()
  copies = learner.copy_context("reading", "video")
  expect are_copies(copies, [b, c])
  for setting in [7, 6] {
    moved = learner.adjust("video", 4, setting, y.at + 1s)
    expect moved.retired == copies and learner.corrections("video") == [x, moved.correction]
    learner.load(learner.save())
  }

  back = learner.adjust("video", 5, 10, y.at + 2s)
  expect back.retired == [x] and back.came_back.is_empty()
  expect learner.corrections("video") == copies + [back.correction]
}

test "a flurry that moves onto a correction brings in the copies that it kept out" {
  var learner = Learner(phone())
  (_, b, c) = teach(edit learner)
  x = choose(edit learner, "video", 100, 5, 1h)
  y = choose(edit learner, "video", 7, 4, 2h)
  expect learner.copy_context("reading", "video").is_empty()
  outcome = learner.adjust("video", 5, 9, y.at + 1s)
  expect outcome.retired == [x] and are_copies(outcome.came_back, [b, c])
}

test "a correction that's taken back from a full list doesn't decide what's copied" {
  var learner = Learner(phone())
  (_, b, c) = teach(edit learner)
  _ = learner.put_right()
  for hour in 3..22 { _ = choose(edit learner, "video", 100, 20_000, 1h * hour) }
  (is_made, is_taken_back_first) = each((false, false), (true, true), (true, false))
  if is_made { _ = choose(edit learner, "video", 100, 20_000, 22h) }
  last = learner.recent("video")[19]
  if is_taken_back_first { _ = learner.take_back("video", last.id) }
  expect are_copies(learner.copy_context("reading", "video"), [b, c])
  if is_made and not is_taken_back_first { _ = learner.take_back("video", last.id) }
  expect learner.setting("video", 100) == 30
}

test "an earlier copy that isn't in force keeps no copy out" {
  var learner = Learner(phone())
  (a, b, c) = teach(edit learner)
  v = choose(edit learner, "video", 20, 300, 1h)
  expect are_copies(learner.copy_context("reading", "video"), [a, c])
  lower = choose(edit learner, "reading", 15, 100, 2h)
  expect are_copies(learner.copy_context("reading", "video"), [lower])
  expect learner.setting("video", 100) == 15
  saved = count_saved(learner)
  for _ in 0..100 { expect learner.copy_context("reading", "video").is_empty() }
  expect count_saved(learner) == saved
  expect are_copies(learner.take_back("video", v.id), [b])
  expect learner.setting("video", 100) == 30
}

test "a removal brings in no copy, and doesn't change what was in force at a copying" {
  var learner = Learner(phone())
  (a, b, c) = teach(edit learner)
  (x, y) = learner.put_right()
  copies = learner.copy_context("reading", "video")
  if each(false, true) {
    expect learner.remove("video", y.id) and learner.corrections("video") == copies
    expect are_copies(learner.copy_context("reading", "video"), [a])
  } else {
    expect not learner.remove("video", x.id) and are_copies(copies, [b, c])
    expect learner.take_back("video", y.id).is_empty() and learner.contexts() == ["reading"]
  }
}

test "what a second thought has taken back only keeps a copy out if the flurry moves off it" {
  var learner = Learner(phone())
  _ = teach(edit learner)
  x = choose(edit learner, "video", 100, 6, 1h)
  _ = choose(edit learner, "video", 20, 7, 1h + 1m)
  (a2, b2, c2) = copy_all_three(edit learner)
  y = choose(edit learner, "video", each(21, 100), 7, 1h + 1m + 1s)
  expect learner.corrections("video") == if y.setting == 21 { [a2, b2, c2, y] } else { [a2, x, y] }
}

test "copying again updates no earlier copy, but replaces one that was removed" {
  var learner = Learner(phone())
  (_, b, _) = teach(edit learner)
  (a2, b2, c2) = copy_all_three(edit learner)
  _ = choose(edit learner, "reading", 62, 1000, 1h)
  expect learner.copy_context("reading", "video").is_empty()

  // The copy that could never return isn't kept. A flurry's correction is saved twice.
  expect learner.save().count(`"setting":62`) == 2
  _ = learner.remove("video", b2.id)
  again = learner.copy_context("reading", "video")
  expect are_copies(again, [b]) and are_copies(again, [b2])
  expect learner.corrections("video") == again + [a2, c2]
}

test "what's taken back doesn't come back as a copy, until it's copied in again" {
  var learner = Learner(phone())
  (_, _, c) = teach(edit learner)
  _ = copy_all_three(edit learner)
  expect learner.copy_context("video", "reading").is_empty()
  if each(false, true) { learner.load(learner.save()) }
  expect learner.take_back("reading", c.id).is_empty()
  expect learner.setting("reading", 1000) == 70 and learner.setting("video", 1000) == 60
  expect are_copies(learner.copy_context("video", "reading"), [c])
  expect learner.setting("reading", 1000) == 60
}

test "taking back a retired correction takes its copy that's in force" {
  var learner = Learner(phone())
  (_, b, c) = teach(edit learner)
  _ = copy_all_three(edit learner)
  _ = choose(edit learner, "reading", 100, 5, 1h)
  y = choose(edit learner, "reading", 9, 5, 2h)
  copies = learner.copy_context("video", "reading")
  expect are_copies(copies, [b, c])
  expect learner.take_back("reading", c.id).is_empty()
  expect learner.corrections("reading") == [copies[0], y] and learner.setting("reading", 1000) == 70
}

test "a second thought takes the copies too, but not one that's copied in after it" {
  var learner = Learner(phone())
  (_, _, c) = teach(edit learner)
  _ = copy_all_three(edit learner)
  is_copied_first = each(true, false)
  if is_copied_first { expect learner.copy_context("video", "reading").is_empty() }
  outcome = learner.adjust("reading", 1000, 65, c.at + 1m)
  expect outcome.taken_back == [c]
  if not is_copied_first { expect learner.copy_context("video", "reading").is_empty() }
  came_back = learner.take_back("reading", outcome.correction.id)
  expect are_copies(came_back, if is_copied_first { [] } else { [c] })
}

test "a copy that was there before the same choice was made goes with it too" {
  var learner = Learner(phone())
  (_, _, c) = teach(edit learner)
  (a2, b2, _) = copy_all_three(edit learner)
  same = choose(edit learner, "video", 60, 1000, 0s)
  expect are_copies([same], [c]) and learner.take_back("video", same.id).is_empty()
  expect learner.corrections("video") == [a2, b2]
}

test "what's removed doesn't come back as an earlier copy of the same choice" {
  var learner = Learner(phone())
  (a, b, c) = teach(edit learner)
  v = choose(edit learner, "video", 50, 50, 1h)
  expect are_copies(learner.copy_context("reading", "video"), [a, c])
  _ = choose(edit learner, "video", 25, 50, 2h)
  again = learner.copy_context("reading", "video")
  expect are_copies(again, [b]) and learner.remove("video", again[0].id)
  expect learner.take_back("video", v.id).is_empty()
}

type Step = Int where 0 <= it <= 40
type Brightness = Int where 1 <= it <= 100
type Seconds = Int where 0 <= it <= 700

// A choice is made some time after the previous one.
type Choices = List<(Step, Brightness, Seconds)>

fn Learner.choose_each(edit self, context: Str, choices: Choices) {
  var time = 0s
  for (step, chosen, pause) in choices {
    time += 1s * pause
    _ = choose(edit self, context, chosen, step * step * step / 6, time)
  }
}

test "copying costs no correction, and it's all one whether taking back comes before or after" (
  theirs: Choices,
  own: Choices,
  repeats: Step,
  picks: List<u8>,
) {
  var learner = Learner(phone())
  learner.choose_each("reading", theirs)
  learner.choose_each("video", own)

  // These contradict none of the others, and may push them off the list.
  for hour in 0..repeats {
    _ = choose(edit learner, "video", 100, 20_000, 100h + 1h * hour)
  }

  var twin = copy learner, taken = List<Correction>()
  _ = learner.copy_context("reading", "video")
  for pick in picks {
    listed = twin.recent("video")
    if listed.is_empty() { break }
    target = listed[Int(pick) % listed.size]
    _ = learner.take_back("video", target.id)
    _ = twin.take_back("video", target.id)
    taken.push(target)
  }

  // Only the later copying brings a choice that's just the same as one that was taken back.
  left = copy twin.corrections("video")
  copies = twin.copy_context("reading", "video")
    .filter(held => not taken.any(gone => are_copies([held], [gone])))
  expect learner.corrections("video") == copies + left
  expect learner.recent("video") == twin.recent("video")
}
