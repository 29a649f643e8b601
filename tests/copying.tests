// Copying what one context has learned to another. Times are counted from C, the last correction
// that `teach` makes.

import bend { Correction, Curve, Learner, NotListed, Options }
import ./helpers {
  after, are_copies, choose, copy_all_three, count_saved, phone, teach, with_and_without_a_load,
}

test "copies have new ids, shape the curve, and are final" {
  var learner = Learner(phone())
  (a, b, c) = teach(edit learner)
  (a2, b2, c2) = copy_all_three(edit learner)
  expect are_copies([a2, b2, c2], [a, b, c])
  expect learner.setting("video", 100) == 30 and learner.setting("video", 300) == 41
  expect learner.explain("video", 300).shaped_by == [b2, c2]
  expect learner.recent("video").is_empty() and learner.recent("reading") == [a, b, c]
  expect learner.take_back("video", c2.id) fails NotListed { .. }
}

test "copies come before the destination's own, and are saved" {
  var learner = Learner(phone()), loaded = Learner(phone())
  _ = teach(edit learner)
  v = choose(edit learner, "video", 85, 8000, 1h)
  expect learner.setting("video", 3000) == 74
  (a2, b2, c2) = copy_all_three(edit learner)
  loaded.load(learner.save())
  expect loaded.corrections("video") == [a2, b2, c2, v] and loaded.recent("video") == [v]
  expect loaded.setting("video", 3000) == 69
  expect loaded.take_back("video", v.id).is_empty() and loaded.setting("video", 3000) == 71
}

test "removing in one context leaves the other alone" {
  var learner = Learner(phone())
  _ = teach(edit learner)
  (a2, b2, c2) = copy_all_three(edit learner)
  expect learner.remove("video", b2.id)
  expect learner.setting("video", 100) == 40 and learner.setting("reading", 100) == 30
  learner.reset_context("reading")
  expect learner.setting("video", 1000) == 60
  expect learner.remove("video", a2.id) and learner.remove("video", c2.id)
  expect learner.setting("video", 1000) == 70 and learner.contexts().is_empty()
}

test "retired corrections aren't copied, and taking back an original leaves its copy" {
  var learner = Learner(phone())
  (a, b, c) = teach(edit learner)
  x = choose(edit learner, "reading", 100, 5, 1h)
  expect are_copies(learner.copy_context("reading", "video"), [x])
  expect learner.take_back("reading", x.id) == [a, b, c]
  expect learner.setting("reading", 300) == 41 and learner.setting("video", 300) == 100
}

test "a copy can be retired and come back, but no second thought takes it back" {
  var learner = Learner(phone())
  _ = teach(edit learner)
  (a2, b2, c2) = copy_all_three(edit learner)
  outcome = learner.adjust("video", 5, 100, after(1m))
  expect outcome.retired == [a2, b2, c2] and outcome.taken_back.is_empty()
  expect learner.take_back("video", outcome.correction.id) == [a2, b2, c2]
  expect learner.setting("video", 300) == 41
}

test "the source's flurry goes on without its copy" {
  var learner = Learner(phone())
  (_, _, c) = teach(edit learner)
  _ = copy_all_three(edit learner)
  expect choose(edit learner, "reading", 62, 1000, 2s).id == c.id
  expect learner.setting("reading", 1000) == 62 and learner.setting("video", 1000) == 60
}

test "the destination's flurry goes on" {
  var learner = Learner(phone())
  _ = teach(edit learner)
  v = choose(edit learner, "video", 85, 8000, 1h)
  (a2, b2, c2) = copy_all_three(edit learner)
  outcome = learner.adjust("video", 8000, 88, v.at + 2s)
  expect outcome.correction.id == v.id and outcome.retired.is_empty()
  expect learner.corrections("video") == [a2, b2, c2, outcome.correction]
  expect learner.setting("video", 5000) == 80
}

test "copying a context to itself, or one that has no corrections, changes nothing" {
  var learner = Learner(phone())
  _ = teach(edit learner)
  before = learner.save()
  (source, destination) = each(("reading", "reading"), ("games", "reading"), ("games", "video"))
  expect learner.copy_context(source, destination).is_empty()
  expect learner.save() == before and learner.contexts() == ["reading"]
}

// Makes each correction in "video" that contradicts B alone. It would make the curve fall, or it's
// at much the same condition. It may be older than B.
fn contradict_b(edit learner: Learner) -> Correction {
  (setting, lux) = each((50, 50), (20, 300), (30, 100), (31, 102))
  choose(edit learner, "video", setting, lux, each(1h, -9h))
}

fn expect_b_to_give_way(edit learner: Learner, rival: Correction) {
  [a, b, c] = copy learner.corrections("reading") else panic("it should have A, B and C")
  own = copy learner.corrections("video")
  copies = learner.copy_context("reading", "video")
  expect are_copies(copies, [a, c]) and learner.corrections("video") == copies + own
  with_and_without_a_load(edit learner)
  expect are_copies(learner.take_back("video", rival.id), [b])
  expect learner.setting("video", 300) == 41
}

test "a copy gives way to the destination's flurry, until that's taken back" {
  var learner = Learner(phone())
  _ = teach(edit learner)
  v = contradict_b(edit learner)
  expect_b_to_give_way(edit learner, v)
}

test "a copy gives way to a correction whose flurry is over, until that's taken back" {
  var learner = Learner(phone())
  _ = teach(edit learner)
  v = contradict_b(edit learner)
  _ = choose(edit learner, "video", 85, 8000, 2h)
  expect_b_to_give_way(edit learner, v)
}

test "a flurry only costs a copy if it ends up contradicting it" {
  var learner = Learner(phone())
  (a, b, c) = teach(edit learner)
  _ = choose(edit learner, "video", 100, 50, 1h)
  expect are_copies(learner.copy_context("reading", "video"), [a])
  outcome = learner.adjust("video", 50, 50, after(1h + 1s))
  expect are_copies(outcome.retired, [b]) and outcome.came_back.is_empty()
  expect are_copies(learner.corrections("video")[..2], [a, c])
}

// Makes a correction in "video" that contradicts B, and retires it with one that doesn't.
fn retire_a_rival(edit learner: Learner) -> (Correction, Correction) {
  (choose(edit learner, "video", 50, 50, 1h), choose(edit learner, "video", 25, 50, 2h))
}

test "a retired correction keeps no copy out, and taking it back changes nothing" {
  var learner = Learner(phone())
  (a, b, c) = teach(edit learner)
  (v, w) = retire_a_rival(edit learner)
  (a2, b2, c2) = copy_all_three(edit learner)
  expect are_copies([a2, b2, c2], [a, b, c])
  expect learner.take_back("video", v.id).is_empty()
  expect learner.corrections("video") == [a2, b2, c2, w]
}

test "a retired correction that comes back puts a copy out, until it's taken back" {
  var learner = Learner(phone())
  _ = teach(edit learner)
  (v, w) = retire_a_rival(edit learner)
  (a2, b2, c2) = copy_all_three(edit learner)
  expect learner.take_back("video", w.id) == [v] and learner.corrections("video") == [a2, c2, v]
  expect learner.take_back("video", v.id) == [b2]
}

// Makes a one-off in "video", and puts it right an hour later.
fn put_right(edit learner: Learner) -> (Correction, Correction) {
  (choose(edit learner, "video", 100, 5, 1h), choose(edit learner, "video", 9, 5, 2h))
}

test "a one-off that's been put right keeps no copy out, unless that's taken back" {
  var learner = Learner(phone()), loaded = Learner(phone())
  (a, b, c) = teach(edit learner)
  (x, y) = put_right(edit learner)
  expect are_copies(learner.copy_context("reading", "video"), [b, c])
  expect learner.recent("video") == [x, y]
  expect [5, 100, 1000].map(lux => learner.setting("video", lux)) == [9, 30, 60]
  loaded.load(learner.save())
  expect loaded.take_back("video", y.id) == [x] and loaded.corrections("video") == [x]
  expect loaded.setting("video", 100) == 100
  expect are_copies(loaded.take_back("video", x.id), [a, b, c])
  expect loaded.setting("video", 300) == 41
}

test "a second thought reports the copies that it puts out as retired" {
  var learner = Learner(phone())
  _ = teach(edit learner)
  (x, y) = put_right(edit learner)
  copies = learner.copy_context("reading", "video")
  outcome = learner.adjust("video", 4, 12, y.at + 1m)
  expect outcome.retired == copies + [y] and copies.size == 2
  expect outcome.taken_back == [y] and outcome.came_back == [x]
  expect learner.corrections("video") == [x, outcome.correction]
}

test "a flurry that moves off a one-off puts copies out, and reports them until it moves back" {
  var learner = Learner(phone())
  (_, b, c) = teach(edit learner)
  (x, y) = put_right(edit learner)
  copies = learner.copy_context("reading", "video")
  expect are_copies(copies, [b, c])
  for setting in [7, 6] {
    moved = learner.adjust("video", 4, setting, y.at + 1s)
    expect moved.retired == copies and learner.corrections("video") == [x, moved.correction]
    learner.load(learner.save())
  }

  back = learner.adjust("video", 5, 10, y.at + 2s)
  expect back.retired == [x] and back.came_back.is_empty()
  expect learner.corrections("video") == copies + [back.correction]
}

test "a flurry that moves onto a correction brings in the copies that it kept out" {
  var learner = Learner(phone())
  (_, b, c) = teach(edit learner)
  x = choose(edit learner, "video", 100, 5, 1h)
  y = choose(edit learner, "video", 7, 4, 2h)
  expect learner.copy_context("reading", "video").is_empty()
  outcome = learner.adjust("video", 5, 9, y.at + 1s)
  expect outcome.retired == [x] and are_copies(outcome.came_back, [b, c])
}

test "a flurry that moves onto a removed correction brings in the copies that it kept out" {
  var learner = Learner(phone())
  (_, b, c) = teach(edit learner)
  x = choose(edit learner, "video", 100, 5, 1h)
  y = choose(edit learner, "video", 7, 4, 2h)
  expect learner.copy_context("reading", "video").is_empty()
  expect learner.remove("video", x.id) and learner.corrections("video") == [y]
  outcome = learner.adjust("video", 5, 9, y.at + 1s)
  expect outcome.retired.is_empty() and are_copies(outcome.came_back, [b, c])
  expect learner.setting("video", 100) == 30
}

// Fills the list in "video", so that the one-off is pushed off it.
fn bury_a_one_off(edit learner: Learner) {
  _ = put_right(edit learner)
  for hour in 3..22 { _ = choose(edit learner, "video", 100, 20_000, 1h * hour) }
}

test "a one-off that has left the list keeps no copy out" {
  var learner = Learner(phone())
  (_, b, c) = teach(edit learner)
  bury_a_one_off(edit learner)
  expect are_copies(learner.copy_context("reading", "video"), [b, c])
  expect learner.setting("video", 100) == 30
}

test "taking back from a full list doesn't decide what's copied next" {
  var learner = Learner(phone())
  (_, b, c) = teach(edit learner)
  bury_a_one_off(edit learner)
  last = choose(edit learner, "video", 100, 20_000, 22h)
  _ = learner.take_back("video", last.id)
  expect are_copies(learner.copy_context("reading", "video"), [b, c])
  expect learner.setting("video", 100) == 30
}

test "taking back from a full list doesn't change what was copied" {
  var learner = Learner(phone())
  (_, b, c) = teach(edit learner)
  bury_a_one_off(edit learner)
  last = choose(edit learner, "video", 100, 20_000, 22h)
  expect are_copies(learner.copy_context("reading", "video"), [b, c])
  _ = learner.take_back("video", last.id)
  expect learner.setting("video", 100) == 30
}

test "an earlier copy that isn't in force keeps no copy out" {
  var learner = Learner(phone())
  (a, b, c) = teach(edit learner)
  v = choose(edit learner, "video", 20, 300, 1h)
  expect are_copies(learner.copy_context("reading", "video"), [a, c])
  lower = choose(edit learner, "reading", 15, 100, 2h)
  expect are_copies(learner.copy_context("reading", "video"), [lower])
  expect learner.setting("video", 100) == 15
  saved = count_saved(learner)
  for _ in 0..100 { expect learner.copy_context("reading", "video").is_empty() }
  expect count_saved(learner) == saved
  expect are_copies(learner.take_back("video", v.id), [b])
  expect learner.setting("video", 100) == 30
}

test "a removal brings in no copy" {
  var learner = Learner(phone())
  (a, _, _) = teach(edit learner)
  (_, y) = put_right(edit learner)
  copies = learner.copy_context("reading", "video")
  expect learner.remove("video", y.id) and learner.corrections("video") == copies
  expect are_copies(learner.copy_context("reading", "video"), [a])
}

test "a correction that's removed after a copying keeps its say in it" {
  var learner = Learner(phone())
  (_, b, c) = teach(edit learner)
  (x, y) = put_right(edit learner)
  copies = learner.copy_context("reading", "video")
  expect not learner.remove("video", x.id) and are_copies(copies, [b, c])
  expect learner.take_back("video", y.id).is_empty() and learner.contexts() == ["reading"]
}

test "what a second thought has taken back keeps no copy out" {
  var learner = Learner(phone())
  _ = teach(edit learner)
  _ = choose(edit learner, "video", 100, 6, 1h)
  _ = choose(edit learner, "video", 20, 7, 1h + 1m)
  (a2, b2, c2) = copy_all_three(edit learner)
  y = choose(edit learner, "video", 21, 7, 1h + 1m + 1s)
  expect learner.corrections("video") == [a2, b2, c2, y]
}

test "what a second thought has taken back keeps copies out once the flurry moves off it" {
  var learner = Learner(phone())
  _ = teach(edit learner)
  x = choose(edit learner, "video", 100, 6, 1h)
  _ = choose(edit learner, "video", 20, 7, 1h + 1m)
  (a2, _, _) = copy_all_three(edit learner)
  y = choose(edit learner, "video", 100, 7, 1h + 1m + 1s)
  expect learner.corrections("video") == [a2, x, y]
}

test "copying again updates no earlier copy, but replaces one that was removed" {
  var learner = Learner(phone())
  (_, b, _) = teach(edit learner)
  (a2, b2, c2) = copy_all_three(edit learner)
  _ = choose(edit learner, "reading", 62, 1000, 1h)
  expect learner.copy_context("reading", "video").is_empty()

  // The copy that could never return isn't kept. A flurry's correction is saved twice.
  expect learner.save().count(`"setting":62`) == 2
  _ = learner.remove("video", b2.id)
  again = learner.copy_context("reading", "video")
  expect are_copies(again, [b]) and are_copies(again, [b2])
  expect learner.corrections("video") == again + [a2, c2]
}

test "copies from a second source come before the first's, and give way to them" {
  var learner = Learner(phone())
  _ = teach(edit learner)
  (a2, b2, c2) = copy_all_three(edit learner)
  _ = choose(edit learner, "games", 50, 100, 1h)
  h = choose(edit learner, "games", 90, 8000, 2h)
  copies = learner.copy_context("games", "video")
  expect are_copies(copies, [h]) and learner.corrections("video") == copies + [a2, b2, c2]
  expect learner.setting("video", 100) == 30
  expect learner.remove("video", b2.id) and learner.setting("video", 100) == 40
}

test "what's taken back doesn't come back as a copy, until it's copied in again" {
  var learner = Learner(phone())
  (_, _, c) = teach(edit learner)
  _ = copy_all_three(edit learner)
  expect learner.copy_context("video", "reading").is_empty()
  with_and_without_a_load(edit learner)
  expect learner.take_back("reading", c.id).is_empty()
  expect learner.setting("reading", 1000) == 70 and learner.setting("video", 1000) == 60
  expect are_copies(learner.copy_context("video", "reading"), [c])
  expect learner.setting("reading", 1000) == 60
}

test "a copy of where a flurry was before it moved doesn't go with it" {
  var learner = Learner(phone())
  (a, b, c) = teach(edit learner)
  (_, _, c2) = copy_all_three(edit learner)
  expect choose(edit learner, "reading", 62, 1000, 2s).id == c.id
  expect learner.copy_context("video", "reading").is_empty()
  expect are_copies(learner.take_back("reading", c.id), [c2])
  expect learner.setting("reading", 1000) == 60 and learner.recent("reading") == [a, b]
}

test "taking back a retired correction takes its copy that's in force" {
  var learner = Learner(phone())
  (_, b, c) = teach(edit learner)
  _ = copy_all_three(edit learner)
  _ = choose(edit learner, "reading", 100, 5, 1h)
  y = choose(edit learner, "reading", 9, 5, 2h)
  copies = learner.copy_context("video", "reading")
  expect are_copies(copies, [b, c])
  expect learner.take_back("reading", c.id).is_empty()
  expect learner.corrections("reading") == [copies[0], y] and learner.setting("reading", 1000) == 70
}

test "a second thought takes the copies too" {
  var learner = Learner(phone())
  (_, _, c) = teach(edit learner)
  _ = copy_all_three(edit learner)
  expect learner.copy_context("video", "reading").is_empty()
  outcome = learner.adjust("reading", 1000, 65, c.at + 1m)
  expect outcome.taken_back == [c]
  expect learner.take_back("reading", outcome.correction.id).is_empty()
}

test "a second thought doesn't take a copy that's copied in after it" {
  var learner = Learner(phone())
  (_, _, c) = teach(edit learner)
  _ = copy_all_three(edit learner)
  outcome = learner.adjust("reading", 1000, 65, c.at + 1m)
  expect outcome.taken_back == [c]
  expect learner.copy_context("video", "reading").is_empty()
  expect are_copies(learner.take_back("reading", outcome.correction.id), [c])
}

test "a copy that was there before the same choice was made goes with it too" {
  var learner = Learner(phone())
  (_, _, c) = teach(edit learner)
  (a2, b2, _) = copy_all_three(edit learner)
  same = choose(edit learner, "video", 60, 1000, 0s)
  expect are_copies([same], [c]) and learner.take_back("video", same.id).is_empty()
  expect learner.corrections("video") == [a2, b2]
}

test "what's removed doesn't come back as an earlier copy of the same choice" {
  var learner = Learner(phone())
  (a, b, c) = teach(edit learner)
  v = choose(edit learner, "video", 50, 50, 1h)
  expect are_copies(learner.copy_context("reading", "video"), [a, c])
  _ = choose(edit learner, "video", 25, 50, 2h)
  again = learner.copy_context("reading", "video")
  expect are_copies(again, [b]) and learner.remove("video", again[0].id)
  expect learner.take_back("video", v.id).is_empty()
}

type Step = Int where 0 <= it <= 40
type Brightness = Int where 1 <= it <= 100
type Seconds = Int where 0 <= it <= 700

// A choice is made some time after the previous one.
type Choices = List<(Step, Brightness, Seconds)>

fn choose_each(edit learner: Learner, context: Str, choices: Choices) {
  var time = 0s
  for (step, chosen, pause) in choices {
    time += 1s * pause
    _ = choose(edit learner, context, chosen, step * step * step / 6, time)
  }
}

test "copying costs no correction, and it's all one whether taking back comes before or after" (
  theirs: Choices,
  own: Choices,
  repeats: Step,
  picks: List<u8>,
) {
  var learner = Learner(phone())
  choose_each(edit learner, "reading", theirs)
  choose_each(edit learner, "video", own)

  // These contradict none of the others, and may push them off the list.
  for hour in 0..repeats {
    _ = choose(edit learner, "video", 100, 20_000, 100h + 1h * hour)
  }

  var twin = copy learner, taken = List<Correction>()
  _ = learner.copy_context("reading", "video")
  for pick in picks {
    listed = twin.recent("video")
    if listed.is_empty() { break }
    target = listed[Int(pick) % listed.size]
    _ = learner.take_back("video", target.id)
    _ = twin.take_back("video", target.id)
    taken.push(target)
  }

  // Only the later copying brings a choice that's just the same as one that was taken back.
  left = copy twin.corrections("video")
  copies = twin.copy_context("reading", "video")
    .filter(held => not taken.any(gone => are_copies([held], [gone])))
  expect learner.corrections("video") == copies + left
  expect learner.recent("video") == twin.recent("video")
}
