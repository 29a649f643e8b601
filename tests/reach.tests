// What a correction may do beyond its own reach, when that overlaps another's.

import bend { Curve, Learner, Options }
import ./helpers { after, choices_of, diagonal, identity, phone, taught }

fn settings(learner: Learner, conditions: [Int]) -> List<Int> {
  conditions.map(lux => Int(learner.setting("", lux)))
}

// The conditions of the corrections that an explanation names.
fn named(learner: Learner, lux: Int) -> List<Int> {
  learner.explain("", lux).shaped_by.map(correction => correction.condition)
}

test "a small correction leaves another's bend alone, whichever came first" {
  learner = taught(diagonal(), each([(400, 20), (690, 70)], [(690, 70), (400, 20)]))
  expect settings(learner, [450, 500, 530, 600]) == [32, 43, 50, 60]
  expect named(learner, 500) == [400] and named(learner, 600) == [690]
}

test "choosing what's already given, and removing that, moves nothing distant" {
  var learner = taught(diagonal(), [(200, 60)])
  expect settings(learner, [400, 600, 700, 890]) == [65, 71, 74, 89]
  second = learner.adjust("", 890, 89, after(1h)).correction
  expect settings(learner, [400, 600, 700]) == [65, 71, 74]
  expect learner.remove("", second.id)
  expect settings(learner, [400, 600, 700]) == [65, 71, 74]
}

test "a correction below a long bend leaves the rest of it alone" {
  expect settings(taught(diagonal(), [(800, 40)]), [300, 400, 600]) == [26, 29, 35]
  expect settings(taught(diagonal(), [(800, 40), (110, 11)]), [300, 400, 600]) == [26, 29, 35]
}

test "a second correction the same way adds nothing before its reach begins" {
  expect taught(diagonal(), [(300, 40)]).setting("", 400) == 46
  expect taught(diagonal(), [(300, 40), (600, 70)]).setting("", 400) == 46
}

test "a correction keeps to its reach on an uneven default" {
  expect settings(taught(phone(), [(250, 25)]), [400, 550]) == [37, 49]
  expect settings(taught(phone(), [(250, 25), (3250, 72)]), [400, 550]) == [37, 49]
}

test "a bend gives way to a distant correction for order, and names it" {
  expect settings(taught(diagonal(), [(100, 90)]), [500, 700]) == [94, 97]
  learner = taught(diagonal(), [(100, 90), (950, 90)])
  expect settings(learner, [500, 700]) == [90, 90]
  expect named(learner, 500) == [100, 950] and named(learner, 700) == [100, 950]
}

test "bends that pull toward each other are kept where order allows" {
  expect settings(taught(diagonal(), [(200, 45)]), [300, 490]) == [49, 56]
  expect settings(taught(diagonal(), [(900, 65)]), [610, 800]) == [54, 61]
  learner = taught(diagonal(), [(200, 45), (900, 65)])
  expect settings(learner, [200, 300, 800, 900]) == [45, 49, 61, 65]
  expect settings(learner, List.filled_by(1001, lux => lux)).is_sorted()
}

test "corrections that reach each other are joined directly" {
  learner = taught(diagonal(), [(400, 45), (500, 55)])
  expect learner.setting("", 450) == 50 and named(learner, 450) == [400, 500]
}

// The reach is 2.4 steps, which is 15 conditions.
fn volume() -> Curve { Curve([(0, 0), (100, 16)], 0, 16) }

test "corrections that only just reach each other are joined directly too" {
  learner = taught(volume(), [(85, 10), (1000, 16)])
  expect settings(learner, [100, 200, 500, 900]) == [12, 13, 14, 16]
  expect named(learner, 500) == [85, 1000]
}

test "a correction is named at the very ends of its reach" {
  expect [25, 26].map(noise => named(taught(volume(), [(41, 12)]), noise)) == [[], [41]]
  expect [100, 9999].map(noise => named(taught(volume(), [(85, 10)]), noise)) == [[85], [85]]
}

// Here a condition is less than a 65,536th of a step, and the reach ends at a half, 14.5.
test "the default takes over as soon as the exact reach ends" {
  curve = Curve([(0, 0), (17_000_000, 17)], 0, 17)
  learner = taught(curve, [(11_950_000, 3)])
  for noise in 14_500_001..14_500_100 { expect learner.setting("", noise) == 15 }
  for noise in 449_900..450_000 { expect learner.setting("", noise) == 0 }
}

test "bends that can't both be kept meet halfway, whichever came first" {
  learner = taught(diagonal(), each([(200, 45), (900, 65)], [(900, 65), (200, 45)]))
  expect settings(learner, [440, 490, 550, 610, 660]) == [54, 55, 55, 55, 56]
  expect [440, 490, 610, 660].map(lux => named(learner, lux))
    == [[200], [200, 900], [200, 900], [900]]
}

test "bends don't give way if they only clash between two whole conditions" {
  curve = Curve([(0, 0), (1, 30), (2, 90), (3, 100)], 0, 100)
  expect taught(curve, [(0, 35)]).setting("", 1) == 44
  expect taught(curve, [(3, 50)]).setting("", 2) == 48
  expect settings(taught(curve, [(0, 35), (3, 50)]), [1, 2]) == [44, 48]
}

test "a correction that spares a bend from giving way is named there" {
  learner = taught(diagonal(), [(200, 45), (900, 65), (440, 45)])
  expect learner.setting("", 610) == 54 and named(learner, 610) == [440, 900]
  expect learner.setting("", 660) == 56 and named(learner, 660) == [900]
}

test "where one reach ends and the next begins, both corrections are named" {
  learner = taught(diagonal(), [(100, 20), (600, 50)])
  expect settings(learner, [349, 350, 351]) == [35, 35, 35]
  expect [349, 350, 351].map(lux => named(learner, lux)) == [[100], [100, 600], [600]]
}

type Light = Int where 0 <= it <= 100
type Brightness = Int where 0 <= it <= 100

// Few choices leave gaps that are wide enough to have a part that only one of them reaches.
type Choices = List<(Light, Brightness)> where it.size <= 6

// On the identity, the reach is 15 conditions.
fn reaches(choice: (Int, Int), lux: Int) -> Bool {
  min(choice.0, choice.1) - 15 <= lux <= max(choice.0, choice.1) + 15
}

fn in_force(learner: Learner) -> List<(Int, Int)> { choices_of(learner.corrections("")).sorted() }

test "a correction is only named beyond its reach if the setting depends on it" (choices: Choices) {
  learner = taught(identity(), choices.map(((lux, chosen)) => (Int(lux), Int(chosen))))
  held = in_force(learner)
  for lux in 0..=100 {
    near = held.filter(choice => reaches(choice, lux))
    for far in held {
      if near.has(far) or not named(learner, lux).has(far.0) { continue }

      // Without it, either nothing or one of the others takes its place.
      rivals = [near] + held.filter(other => other != far).map(other => near + [other])
      expect rivals.any(
        rival => taught(identity(), rival).setting("", lux) != learner.setting("", lux)
      )
    }
  }
}

// No lone bend on this default climbs a whole step in one lux.
test "the curve skips no step, unless two choices are too close to fit them all" (
  choices: Choices,
) {
  learner = taught(diagonal(), choices.map(((lux, chosen)) => (lux * 10, Int(chosen))))
  held = in_force(learner)
  for at in 1..held.size {
    (from, to) = (held[at - 1], held[at])
    steepest = (to.1 - from.1).ceil_div(to.0 - from.0)
    for lux in from.0..to.0 {
      expect learner.setting("", lux + 1) - learner.setting("", lux) <= steepest
    }
  }
}

type Rise = Int where 1 <= it <= 40
type Reach = Int where 1 <= it <= 99

// This default is level at each end, and climbs a hundredth of its rise for each condition between.
// So two corrections that are the reach apart are exactly at each other's ends.
test "between corrections that reach each other, a longer reach makes no difference" (
  rise: Rise,
  reach_percent: Reach,
  percents: (Brightness, Brightness),
) {
  curve = Curve([(0, 0), (100, rise)], 0, rise)
  (low, high) = each((-200, reach_percent), (100 - reach_percent, 300))
  (lower, upper) = (min(percents.0, percents.1), max(percents.0, percents.1))
  choices: List<(Int, Int)> = [(low, rise * lower / 100), (high, rise * upper / 100)]
  between = List.filled_by(high - low, step => low + step)
  expect settings(taught(curve, choices, Options { reach_percent }), between)
    == settings(taught(curve, choices, Options { reach_percent: 100 }), between)
}
