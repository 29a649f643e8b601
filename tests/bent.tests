// Explanations and jumps, on defaults that are bent or level in places, and with any options.

import bend { Correction, Curve, Learner, Options, Percent }
import ./drawn { Place, Sketch, Tuning }
import ./helpers { taught }

// Few choices leave gaps that are wide enough to have a part that only one of them reaches.
type Choices = List<(Place, Percent)> where 2 <= it.size <= 6

// Turns places and percentages into the curve's own conditions and settings.
fn drawn_learner(curve: Curve, tuning: Tuning?, choices: Choices) -> Learner {
  scaled = choices.map(
    ((place, percent)) => (drawn.condition_at(curve, place), drawn.setting_at(curve, percent))
  )
  taught(curve, scaled, tuning?.options() else Options {})
}

// The default's setting in 65,536ths of a step, which is how a bend's ends are measured.
fn fine_default(curve: Curve, condition: Int) -> Int {
  (top, bottom) = drawn.exact_default(curve, condition)
  (top * 65_536).floor_div(bottom)
}

fn reaches(learner: Learner, held: Correction, condition: Int) -> Bool {
  curve = learner.default_curve
  reach = (drawn.rise(curve) * 65_536 * learner.options.reach_percent).ceil_div(100)
  (from, to) = (fine_default(curve, held.condition), held.setting * 65_536)
  min(from, to) - reach <= fine_default(curve, condition) <= max(from, to) + reach
}

fn setting_with_only(take learner: Learner, kept: [Correction], condition: Int) -> Int {
  for held in copy learner.corrections("") {
    if not kept.has(held) { _ = learner.remove("", held.id) }
  }

  learner.setting("", condition)
}

test "an explanation names the nearest in reach, and another only if the setting depends on it" (
  sketch: Sketch,
  tuning: Tuning?,
  choices: Choices,
) {
  learner = drawn_learner(sketch.curve(), tuning, choices)
  in_force = learner.corrections("").sorted_by(held => held.condition)
  for probe in drawn.probes(learner.default_curve) {
    answer = learner.explain("", probe)
    below = in_force.last_where(held => held.condition <= probe)
    above = in_force.first_where(held => held.condition >= probe)
    near =
      in_force.filter(held => (held == below or held == above) and reaches(learner, held, probe))
    expect answer.shaped_by.filter(held => reaches(learner, held, probe)) == near
    expect setting_with_only(learner, answer.shaped_by, probe) == answer.setting
    for far in answer.shaped_by.filter(held => not near.has(held)) {
      expect in_force.any(
        other => other != far
          and setting_with_only(learner, near + [other], probe) != answer.setting
      )
    }
  }
}

// Halves the stretch between two conditions until its ends are at most a step apart.
fn has_jump(learner: Learner, low: Int, high: Int) -> Bool {
  if learner.setting("", high) - learner.setting("", low) <= 1 { return false }
  middle = low + (high - low) / 2
  middle == low or has_jump(learner, low, middle) or has_jump(learner, middle, high)
}

// No drawn bend climbs more than 8,000 steps in one of the sketch's conditions. So once those are
// stretched, any step that's skipped is a jump, and not just a steep slope.
test "the curve skips no step, where conditions are fine enough to tell" (
  sketch: Sketch,
  tuning: Tuning?,
  choices: Choices,
) {
  curve = sketch.curve(stretch: 100_000)
  learner = drawn_learner(curve, tuning, choices)
  expect not has_jump(learner, drawn.condition_at(curve, -16), drawn.condition_at(curve, 112))
}

type Rise = Int where 1 <= it <= 20
type Reach = Int where 1 <= it <= 15
type Lux = Int where 0 <= it <= 100_000

// How far a lone bend is from its exact height at a condition, and how far README.md allows.
fn miss(rise: Rise, reach_percent: Reach, lux: Lux, chosen: u16, probe: Lux) -> (F64, F64) {
  curve = Curve([(0, 30_000), (100_000, 30_000 + rise)], 0, 65_535)
  var learner = Learner(curve, Options { reach_percent })
  _ = learner.adjust("", lux, chosen, Moment.epoch())
  [from, here] = [lux, probe].map(at => 30_000.0 + F64(rise * at) / 100_000.0) else panic("two")
  (to, reach) = (F64(chosen), F64(rise * reach_percent) / 100.0)
  edge = if here < from {
    max(min(from, to) - reach, 0.0)
  } else {
    min(max(from, to) + reach, 65_535.0)
  }

  exact = here + (to - from) * max(0.0, (edge - here) / (edge - from))
  (
    (F64(learner.setting("", probe)) - exact).abs(),
    0.5 + ((to - from).abs() / reach + 3.0) / 32_000.0,
  )
}

test "a steep bend on a default that hardly rises misses the nearest step" {
  (missed, allowed) = miss(10, 1, 99_866, 0, 100_000)
  expect missed.to_fixed(2) == "3.65" and allowed.to_fixed(1) == "9.9"
}

test "a bend misses by no more than README.md says" (
  rise: Rise,
  reach: Reach,
  lux: Lux,
  chosen: u16,
  offset: i16,
) {
  (missed, allowed) = miss(rise, reach, lux, chosen, (lux + offset * reach / 30).clamp(0, 100_000))
  expect missed <= allowed
}
