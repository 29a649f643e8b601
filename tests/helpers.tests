// The defaults, times and corrections that several files of tests start from.

import bend { Correction, Curve, Learner, Options }

// A phone's brightness, from 1 to 100, for each light in lux.
pub fn phone() -> Curve {
  Curve([(0, 5), (10, 20), (100, 40), (1000, 70), (10_000, 100)], 1, 100)
}

// A phone whose brightness only goes up to 80.
pub fn dim_phone() -> Curve { Curve([(0, 5), (10_000, 80)], 1, 80) }

// Each setting is a tenth of its condition.
pub fn diagonal() -> Curve { Curve([(0, 0), (1000, 100)], 0, 100) }

// Each condition is its own setting.
pub fn identity() -> Curve { Curve([(0, 0), (100, 100)], 0, 100) }

pub fn after(time: Duration) -> Moment { Moment.epoch() + time }

// The arguments are in the order of "in video, 100 at 5 lux, after an hour".
pub fn choose(
  edit learner: Learner,
  context: Str,
  setting: Int,
  lux: Int,
  time: Duration,
) -> Correction {
  learner.adjust(context, lux, setting, after(time)).correction
}

// Makes A, B and C in "reading", an hour apart. They're 8 at 5, 30 at 100 and 60 at 1000.
pub fn teach(
  edit learner: Learner,
  time_of_c: Duration = 0s,
) -> (Correction, Correction, Correction) {
  (
    choose(edit learner, "reading", 8, 5, time_of_c - 2h),
    choose(edit learner, "reading", 30, 100, time_of_c - 1h),
    choose(edit learner, "reading", 60, 1000, time_of_c),
  )
}

// Makes A, B and C, and then D, which is 85 at 8000. The next hour's time is 0.
pub fn teach_four(edit learner: Learner) -> (Correction, Correction, Correction, Correction) {
  (a, b, c) = teach(edit learner, time_of_c: -2h)
  d = choose(edit learner, "reading", 85, 8000, -1h)
  expect learner.setting("reading", 100) == 30 and learner.setting("reading", 300) == 41
  (a, b, c, d)
}

// Chooses 100 at 5 lux in "reading", once an hour.
pub fn repeat_hourly(edit learner: Learner, times: Size) -> List<Correction> {
  List.filled_by(times, hour => choose(edit learner, "reading", 100, 5, 1h * hour))
}

// Copies A, B and C to "video".
pub fn copy_all_three(edit learner: Learner) -> (Correction, Correction, Correction) {
  [a2, b2, c2] = learner.copy_context("reading", "video") else panic("there should be three copies")
  (a2, b2, c2)
}

// A learner that's been given these (lux, setting) choices in the context "", an hour apart.
pub fn taught(curve: Curve, choices: [(Int, Int)], options: Options = Options {}) -> Learner {
  var learner = Learner(curve, options)
  for hour, (lux, chosen) in choices { _ = choose(edit learner, "", chosen, lux, 1h * hour) }

  learner
}

// Each correction's (lux, setting).
pub fn choices_of(corrections: [Correction]) -> List<(Int, Int)> {
  corrections.map(held => (held.condition, Int(held.setting)))
}

// Whether they're the same choices, in the same order, with ids of their own.
pub fn are_copies(copies: [Correction], originals: [Correction]) -> Bool {
  copies.map(held => (held.condition, held.setting, held.at))
      == originals.map(held => (held.condition, held.setting, held.at))
    and Set.of((copies + originals).map(held => held.id)).size == 2 * copies.size
}

// How many corrections its save spells out. One that's in force is there twice.
pub fn count_saved(learner: Learner) -> Int { learner.save().count(`"condition"`) }

// Runs the rest of the test twice, once with a save and a load here.
pub fn with_and_without_a_load(edit learner: Learner) {
  if each(false, true) { learner.load(learner.save()) }
}
