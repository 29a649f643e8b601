// One context's corrections, and the rules for which of them are kept.

import json { Json }
import ./correction {
  Correction, CorrectionId, are_consistent, fit_one_curve, have_distinct_ids, repeat_an_id,
}
import ./curve { Curve, Limits, Percent }
import ./options { Options }
import ./rules

// What a flurry of adjustments has done so far: the correction that it leaves, and the older ones
// that this retires. A later adjustment of the same flurry has the same correction id, and its
// outcome replaces this one.
pub data Outcome { correction: Correction, retired: List<Correction> }

pub type History {
  // Those in force, oldest first.
  pub readonly corrections: List<Correction>,

  // While the newest correction can still be adjusted, those that were in force before it. Each
  // adjustment starts again from these, so that overshooting on the way retires nothing for good.
  before_flurry: List<Correction>?,
}

pub History is Json

pub fn History.new() -> History { History { corrections: [], before_flurry: none } }

pub spec fn History.is_sound(self, limits: Limits) -> Bool {
  are_consistent(@corrections, limits)
    and if @before_flurry is some(earlier) {
      are_consistent(earlier, limits)
        and every kept in @corrections { earlier.has(kept) or @corrections.last() == kept }
    }
}

// The same test, for a history that comes from outside.
pub fn History.is_usable(self, limits: Limits) -> Bool {
  claim result == @is_sound(limits)

  if not fit_one_curve(@corrections, limits) { return false }
  earlier = @before_flurry else return true
  fit_one_curve(earlier, limits)
    and @corrections.all(kept => earlier.has(kept) or @corrections.last() == kept)
}

// Leaves out the retired corrections that are outside these limits, so that a flurry can't bring
// them back.
pub fn History.narrowed(self, limits: Limits) -> History {
  claim result.corrections == @corrections
  claim if @is_sound(limits) { result == self }
  claim every wider: Limits {
    if @is_sound(wider) and every held in @corrections { limits.has(held.setting) } {
      result.is_sound(limits)
    }
  }

  claim if @has_distinct_ids() { result.has_distinct_ids() }
  claim every id: CorrectionId {
    if result.has_id(id) { @has_id(id) }
  }

  before_flurry = @before_flurry.map(earlier => earlier.filter(held => limits.has(held.setting)))
  History { ..copy self, before_flurry }
}

// Whether a correction has this id, counting those that a flurry has only set aside.
pub spec fn History.has_id(self, id: CorrectionId) -> Bool {
  (any held in @corrections { held.id == id })
    or (@before_flurry is some(earlier) and any held in earlier { held.id == id })
}

pub fn History.ids(self) -> List<CorrectionId> {
  claim every id: CorrectionId { result.has(id) == @has_id(id) }

  in_force = @corrections.map(held => held.id)
  earlier = @before_flurry else return in_force
  in_force + earlier.map(held => held.id)
}

// No two corrections in force have one id, and that stays so whichever ones the flurry brings back.
pub spec fn History.has_distinct_ids(self) -> Bool {
  have_distinct_ids(@corrections)
    and if @before_flurry is some(earlier) {
      have_distinct_ids(earlier) and every held in earlier { @corrections.last()?.id != held.id }
    }
}

// The same test, for a history that comes from outside.
pub fn History.repeats_an_id(self) -> Bool {
  claim result == not @has_distinct_ids()

  if repeat_an_id(@corrections) { return true }
  earlier = @before_flurry else return false
  repeat_an_id(earlier) or earlier.any(held => @corrections.last()?.id == held.id)
}

// The correction that can still be adjusted, and those that were in force before it.
pub spec data Flurry { correction: Correction, before: List<Correction> }

pub spec fn History.flurry(self) -> Flurry? {
  Flurry { correction: try @corrections.last(), before: try @before_flurry }
}

// Adds an adjustment. If it continues a flurry, it takes that correction's place and id.
pub fn History.record(
  edit self,
  curve: Curve,
  options: Options,
  adjustment: Correction,
) -> Outcome {
  proved require @is_sound(curve.limits) and curve.limits.has(adjustment.setting)
  proved require @has_distinct_ids() and not @has_id(adjustment.id)
  claim @is_sound(curve.limits) and @corrections.has(result.correction)
  claim @has_distinct_ids()
  claim every id: CorrectionId {
    if @has_id(id) { (old self).has_id(id) or id == adjustment.id }
  }

  claim result.correction == Correction { ..adjustment, id: result.correction.id }
  claim @flurry() is some(flurry)
    and flurry.correction == result.correction
    and @corrections == rules.left_by(curve, options, flurry.before, result.correction)
    and result.retired == rules.retired_by(curve, options, flurry.before, result.correction)

  var correction = adjustment
  if @before_flurry is some(earlier)
      and @corrections.last() is some(previous)
      and continues_flurry(curve, options, previous, adjustment) {
    correction.id = previous.id
    @corrections = earlier
  }

  @before_flurry = @corrections

  // The code's test picks out the same corrections as the rule does.
  proof filter_same(
    @corrections,
    older => not contradicts(curve, options, older, correction),
    older => not rules.clash(curve, options, older, correction),
  )
  retired = @corrections.filter(older => contradicts(curve, options, older, correction))
  @corrections.retain(older => not contradicts(curve, options, older, correction))
  prove have_distinct_ids(@corrections)
  prove every kept in @corrections {
    kept.id != correction.id and kept.condition != correction.condition
  }

  prove every kept in @corrections {
    if kept.condition < correction.condition {
      kept.setting <= correction.setting
    } else {
      kept.setting >= correction.setting
    }
  }

  @corrections.push(correction)
  Outcome { correction, retired }
}

// Removes a correction for good, even if a flurry has only set it aside. Nothing takes its place.
pub fn History.remove(edit self, id: CorrectionId) {
  claim every limits: Limits {
    if (old self).is_sound(limits) { @is_sound(limits) }
  }

  claim @corrections == (old @corrections).filter(correction => correction.id != id)
  claim if (old self).has_distinct_ids() { @has_distinct_ids() }
  claim every left: CorrectionId {
    if @has_id(left) { (old self).has_id(left) and left != id }
  }

  if @corrections.last()?.id == id { @before_flurry = none }
  if edit @before_flurry is some(earlier) { earlier.retain(correction => correction.id != id) }
  @corrections.retain(correction => correction.id != id)
}

// A sudden change of condition, as in a tunnel, starts a new correction. The pause is measured in
// either direction, since a clock can be set back.
fn continues_flurry(
  curve: Curve,
  options: Options,
  previous: Correction,
  next: Correction,
) -> Bool {
  claim result
    == rules.are_close(curve, options, (previous.condition, previous.at), (next.condition, next.at))

  (next.at - previous.at).abs() <= options.flurry_gap
    and curve.is_within(options.reach_percent, previous.condition, next.condition)
}

// Keeping both would make the curve fall, or jump between readings that a sensor can't tell apart.
fn contradicts(curve: Curve, options: Options, older: Correction, newer: Correction) -> Bool {
  claim result == rules.clash(curve, options, older, newer)

  (older.condition < newer.condition and older.setting > newer.setting)
    or (older.condition > newer.condition and older.setting < newer.setting)
    or is_same_condition(curve, options.tolerance_percent, older.condition, newer.condition)
}

fn is_same_condition(curve: Curve, tolerance: Percent, a: Int, b: Int) -> Bool {
  claim if a == b { result }
  claim if result { (a - b).abs() * 100 <= max(a.abs(), b.abs()) * tolerance }

  (low, high) = (i128(min(a, b)), i128(max(a, b)))
  (high - low) * 100 <= max(high, -low) * i128(tolerance) and curve.is_within(tolerance, a, b)
}
