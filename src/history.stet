// One context's corrections, and the rules for which of them are kept.

import json { Json }
import ./correction {
  Correction, CorrectionId, are_consistent, have_distinct_ids, ids_of, repeat_an_id,
}
import ./curve { Curve, Limits, Percent }
import ./ledger { Ledger }
import ./options { Options }
import ./rules

// How many recent corrections a context lists.
pub const most_listed = 20

// What a flurry of adjustments has done so far. A later adjustment of the same flurry has the same
// correction id, and its outcome replaces this one. Each list is oldest first.
pub data Outcome {
  correction: Correction,

  // Those that were in force before the flurry, and that its correction contradicts.
  retired: List<Correction>,

  // The recent ones that it takes back as a second thought. One that was in force is retired too.
  taken_back: List<Correction>,

  // Those that this brings back, and that its correction doesn't contradict.
  came_back: List<Correction>,
}

pub type History {
  // Those in force, oldest first. They follow from the other fields, and are kept for lookups.
  pub readonly corrections: List<Correction>,

  // All but the flurry that's under way. Each adjustment starts again from this, so that straying
  // on the way does nothing for good.
  pub readonly ledger: Ledger,
  pub readonly flurry: Flurry?,
}

// The correction that can still be adjusted, and what it will do to the ledger if it isn't.
pub data Flurry {
  correction: Correction,
  contradicted: Set<CorrectionId>,
  taken_back: Set<CorrectionId>,

  // Whether it pushes the oldest off the list.
  overfills: Bool,
}

pub History is Json {
  version = 2

  // A flurry goes on. Its correction is the only one on the list, and is pushed off it.
  fn upgrade(take old: HistoryV1) -> History {
    HistoryV1 { corrections, before_flurry } = take old
    if before_flurry is some(earlier) and corrections.last() is some(correction) {
      in_force = ids_of(corrections)
      contradicted = ids_of(earlier.filter(held => not in_force.has(held.id)))
      flurry = Flurry { correction, contradicted, taken_back: Set(), overfills: true }
      return History { corrections, ledger: Ledger(earlier), flurry }
    }

    History { corrections, ledger: Ledger(corrections), flurry: none }
  }
}

// What was saved before corrections were listed.
data HistoryV1 { corrections: List<Correction>, before_flurry: List<Correction>? }

pub HistoryV1 is Json

pub fn History.new() -> History {
  History { corrections: [], ledger: Ledger([]), flurry: none }
}

// The recent corrections, in force or retired, oldest first.
pub fn History.listed(self) -> List<Correction> {
  flurry = @flurry else return @ledger.listed()
  var listed = @ledger.listed(flurry.taken_back)
  listed.push(flurry.correction)
  if flurry.overfills { _ = listed.remove(0) }
  listed
}

fn History.in_force(self) -> List<Correction> {
  flurry = @flurry else return @ledger.in_force()
  var in_force = @ledger.in_force(flurry.taken_back)
  in_force.retain(held => not flurry.contradicted.has(held.id))
  in_force.push(flurry.correction)
  in_force
}

// Every correction that's in force, is listed or could return, oldest first.
pub fn History.kept(self) -> List<Correction> {
  flurry = @flurry else return @ledger.kept
  @ledger.kept + [flurry.correction]
}

pub spec fn History.is_sound(self, limits: Limits) -> Bool {
  @is_usable() and every held in @kept() { limits.has(held.setting) }
}

// Whether a history that comes from outside is one that these methods could have made.
pub fn History.is_usable(self) -> Bool {
  @ledger.is_usable()
    and @corrections == @in_force()
    and @ledger.listed().size <= most_listed
    and @listed().size <= most_listed
    and if @flurry is some(flurry) { flurry.can_follow(@ledger) } else { true }
}

fn Flurry.can_follow(self, ledger: Ledger) -> Bool {
  ids_of(ledger.kept).has_all(@contradicted)
    and @taken_back.all(id => ledger.is_listed(id) and @contradicted.has(id))
    and (not @overfills or (@taken_back.is_empty() and [0, most_listed].has(ledger.listed().size)))
    and ledger.kept.all(held => @correction.can_stand_with(held) or @contradicted.has(held.id))
}

// Removes the corrections that are outside these limits.
pub fn History.narrowed(take self, limits: Limits) -> History {
  outside = ids_of(@kept().filter(held => not limits.has(held.setting)))
  if not outside.is_empty() { @remove(outside) }
  self
}

pub spec fn History.has_id(self, id: CorrectionId) -> Bool {
  any held in @kept() { held.id == id }
}

pub fn History.ids(self) -> List<CorrectionId> {
  claim every id: CorrectionId { result.has(id) == @has_id(id) }

  @kept().map(held => held.id)
}

pub spec fn History.has_distinct_ids(self) -> Bool { have_distinct_ids(@kept()) }

// The same test, for a history that comes from outside.
pub fn History.repeats_an_id(self) -> Bool {
  claim result == not @has_distinct_ids()

  repeat_an_id(@kept())
}

// Adds an adjustment. If it continues a flurry, it takes that correction's place and id.
pub fn History.record(
  edit self,
  curve: Curve,
  options: Options,
  adjustment: Correction,
) -> Outcome {
  proved require @is_sound(curve.limits) and curve.limits.has(adjustment.setting)
  proved require @has_distinct_ids() and not @has_id(adjustment.id)
  claim @is_sound(curve.limits) and @corrections.has(result.correction)
  claim @has_distinct_ids()
  claim every id: CorrectionId {
    if @has_id(id) { (old self).has_id(id) or id == adjustment.id }
  }

  claim result.correction == Correction { ..adjustment, id: result.correction.id }
  claim @flurry?.correction == result.correction
    and result.taken_back
      == rules.taken_back_by(curve, options, @ledger.listed(), result.correction)
    and @corrections == rules.left_by(
      curve,
      options,
      @ledger.in_force(ids_of(result.taken_back)),
      result.correction,
    )
    and result.retired == rules.retired_by(curve, options, @ledger.in_force(), result.correction)

  var correction = adjustment
  if @flurry is some(flurry) and continues_flurry(curve, options, flurry.correction, adjustment) {
    correction.id = flurry.correction.id
  } else {
    @end_flurry()
  }

  contradicted =
    ids_of(@ledger.kept.filter(older => contradicts(curve, options, older, correction)))
  listed = @ledger.listed()
  taken_back =
    listed.filter(older => contradicted.has(older.id) and is_in_grace(options, older, correction))
  overfills = taken_back.is_empty() and listed.size == most_listed
  @flurry = Flurry { correction, contradicted, taken_back: ids_of(taken_back), overfills }
  @corrections = @in_force()

  before = @ledger.in_force()
  retired = before.filter(older => contradicted.has(older.id))
  came_back = added(before, @corrections[..@corrections.size - 1])
  Outcome { correction, retired, taken_back, came_back }
}

// Those that are in force after a change, and weren't before it.
fn added(before: [Correction], after: [Correction]) -> List<Correction> {
  known = ids_of(before)
  after.filter(held => not known.has(held.id))
}

// Enters the flurry in the ledger. That changes neither what's in force nor what's listed.
fn History.end_flurry(edit self) {
  flurry = @flurry.take() else return
  @ledger.add(flurry.correction, flurry.contradicted)
  @ledger.forget(flurry.taken_back)
  if flurry.overfills { @make_oldest_final(1) }
}

// Drops a listed correction as if it had never been made, and returns those that come back.
pub fn History.take_back(edit self, id: CorrectionId) -> List<Correction> {
  if @flurry?.correction.id == id { @end_flurry() }

  // This makes room on the list, but not for one that has left it.
  if @flurry?.overfills == true { @make_oldest_final(1) }
  @forget(Set.of([id]))
  before = replace(edit @corrections, @in_force())
  added(before, @corrections)
}

// Removes corrections for good, even if they're retired. Nothing takes their place.
pub fn History.remove(edit self, gone: Set<CorrectionId>) {
  claim every limits: Limits {
    if (old self).is_sound(limits) { @is_sound(limits) }
  }

  claim @corrections == (old @corrections).filter(held => not gone.has(held.id))
  claim if (old self).has_distinct_ids() { @has_distinct_ids() }
  claim every left: CorrectionId {
    if @has_id(left) { (old self).has_id(left) and not gone.has(left) }
  }

  if @flurry is some(flurry) and gone.has(flurry.correction.id) { @end_flurry() }
  if @open().find_last_where(held => gone.has(held.id)) is some(last) {
    @make_oldest_final(last + 1)
  }

  @forget(gone)
  @corrections.retain(held => not gone.has(held.id))
}

// The ledger's listed corrections, without those that the flurry has taken back. Those don't become
// final, or what they had retired would be lost again, though it's in force.
fn History.open(self) -> List<Correction> {
  if @flurry is some(flurry) { @ledger.listed(flurry.taken_back) } else { @ledger.listed() }
}

// That includes any that the flurry has pushed off the list.
fn History.make_oldest_final(edit self, count: Int) {
  @ledger.make_final(@open().first_items(count))
  if edit @flurry is some(flurry) { flurry.overfills = false }
}

fn History.forget(edit self, gone: Set<CorrectionId>) {
  @ledger.forget(gone)
  edit flurry = @flurry else return
  left = ids_of(@ledger.kept)
  flurry.contradicted.retain_all(left)
  flurry.taken_back.retain_all(left)
}

// A sudden change of condition, as in a tunnel, starts a new correction. The pause is measured in
// either direction, since a clock can be set back.
fn continues_flurry(
  curve: Curve,
  options: Options,
  previous: Correction,
  next: Correction,
) -> Bool {
  claim result
    == rules.are_close(curve, options, (previous.condition, previous.at), (next.condition, next.at))

  (next.at - previous.at).abs() <= options.flurry_gap
    and curve.is_within(options.reach_percent, previous.condition, next.condition)
}

fn is_in_grace(options: Options, older: Correction, newer: Correction) -> Bool {
  options.grace_period is some(grace) and (newer.at - older.at).abs() <= grace
}

// Keeping both would make the curve fall, or jump between readings that a sensor can't tell apart.
fn contradicts(curve: Curve, options: Options, older: Correction, newer: Correction) -> Bool {
  claim result == rules.clash(curve, options, older, newer)

  (older.condition < newer.condition and older.setting > newer.setting)
    or (older.condition > newer.condition and older.setting < newer.setting)
    or is_same_condition(curve, options.tolerance_percent, older.condition, newer.condition)
}

fn is_same_condition(curve: Curve, tolerance: Percent, a: Int, b: Int) -> Bool {
  claim if a == b { result }
  claim if result { (a - b).abs() * 100 <= max(a.abs(), b.abs()) * tolerance }

  (low, high) = (i128(min(a, b)), i128(max(a, b)))
  (high - low) * 100 <= max(high, -low) * i128(tolerance) and curve.is_within(tolerance, a, b)
}
