// Judges which corrections contradict which, by the learner's present default and options. An Entry
// keeps the verdict, so the other modules only recall it.

part contradiction_laws

import ./copies { originals_of }
import ./correction { Correction, CorrectionId, are_told_apart }
import ./curve { Curve, Percent }
import ./event {
  Case, Entry, Event, can_come_after, corrections_in_spec, each_fits, is_unremoved, let_in_spec,
  replay_spec,
}
import ./options { Options }
import ./rules

// Keeping both would make the curve fall, or jump between readings that a sensor can't tell apart.
fn contradicts(curve: Curve, options: Options, older: Correction, newer: Correction) -> Bool {
  claim result == rules.clash(curve, options, older, newer)

  (older.condition < newer.condition and older.setting > newer.setting)
    or (older.condition > newer.condition and older.setting < newer.setting)
    or is_same_condition(curve, options.tolerance_percent, older.condition, newer.condition)
}

fn is_same_condition(curve: Curve, tolerance: Percent, a: Int, b: Int) -> Bool {
  claim if a == b { result }
  claim if result { (a - b).abs() * 100 <= max(a.abs(), b.abs()) * tolerance }

  (low, high) = (i128(min(a, b)), i128(max(a, b)))
  (high - low) * 100 <= max(high, -low) * i128(tolerance) and curve.is_within(tolerance, a, b)
}

// The listed corrections that a new one takes back.
pub fn second_thoughts(
  curve: Curve,
  options: Options,
  listed: [Correction],
  newer: Correction,
) -> List<Correction> {
  claim result == rules.taken_back_by(curve, options, listed, newer)

  grace = options.grace_period else return []
  listed.filter(
    older => (newer.at - older.at).abs() <= grace and contradicts(curve, options, older, newer)
  )
}

// Makes a correction's entry, which records the verdict on each earlier one. For a copy, `listed`
// has the corrections that it could be a copy of.
pub fn judged(
  curve: Curve,
  options: Options,
  earlier: [Correction],
  correction: Correction,
  listed: [Correction] = [],
) -> Entry {
  proved require are_told_apart(earlier)
  claim result.correction == correction
    and is_judged(result, curve, options, earlier)
    and has_originals(result, listed)

  too_close = earlier.filter(held => is_too_close(curve, options, held, correction))
  prove every held in earlier {
    correction.can_stand_with(held) or rules.clash(curve, options, held, correction)
  }

  Entry {
    correction,
    too_close: too_close.map(held => held.id),
    originals: originals_of(correction, listed),
  }
}

// Judges the copies that have come during a flurry against where it has moved to.
pub fn rejudged(
  curve: Curve,
  options: Options,
  moved: Correction,
  listed: [Correction],
  since: [Event],
) -> List<Event> {
  claim are_rejudged(result, since, curve, options, moved, listed)

  since.map(event => match event {
    :copied(copies) =>
      Event.copied(copies.map(entry => rejudged_copy(curve, options, moved, listed, entry)))
    else => event
  })
}

fn rejudged_copy(
  curve: Curve,
  options: Options,
  moved: Correction,
  listed: [Correction],
  entry: Entry,
) -> Entry {
  claim is_rejudged(result, entry, curve, options, moved, listed)

  var too_close = entry.too_close.filter(id => id != moved.id)
  if is_too_close(curve, options, moved, entry.correction) { too_close.push(moved.id) }
  Entry {
    correction: entry.correction,
    too_close,
    originals: originals_of(entry.correction, listed + [moved]),
  }
}

fn is_too_close(curve: Curve, options: Options, older: Correction, newer: Correction) -> Bool {
  claim result == (newer.can_stand_with(older) and rules.clash(curve, options, older, newer))

  newer.can_stand_with(older) and contradicts(curve, options, older, newer)
}
