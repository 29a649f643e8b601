// One context's corrections, and the rules for which of them are kept.

part copy_laws, history_laws, replay_laws

import json { Json }
import ./correction {
  Correction, CorrectionId, are_consistent, have_distinct_ids, ids_of, repeat_an_id,
}
import ./curve { Curve, Limits, Percent }
import ./ledger {
  AnyIds, Ledger, absent_ones_leave_the_list, following_changes_no_list, following_is_sound,
  none_kept_means_none_listed, the_oldest_retire_none_later,
}
import ./lists { filter_cuts, filter_keeps_order, filter_twice }
import ./options { Options }
import ./rules

// How many recent corrections a context lists.
pub const most_listed = 20

// What a flurry of adjustments has done so far. A later adjustment of the same flurry has the same
// correction id, and its outcome replaces this one. Each list is oldest first.
pub data Outcome {
  correction: Correction,

  // Those that were in force before the flurry, and that its correction contradicts.
  retired: List<Correction>,

  // The recent ones that it takes back as a second thought. One that was in force is retired too.
  taken_back: List<Correction>,

  // Those that this brings back, and that its correction doesn't contradict.
  came_back: List<Correction>,
}

pub type History {
  // Those in force, oldest first. They follow from the other fields, and are kept for lookups.
  pub readonly corrections: List<Correction>,

  // All but the flurry that's under way. Each adjustment starts again from this, so that straying
  // on the way does nothing for good.
  pub readonly ledger: Ledger,
  pub readonly flurry: Flurry?,
}

// The correction that can still be adjusted, and what it will do to the ledger if it isn't.
pub data Flurry {
  correction: Correction,
  contradicted: List<CorrectionId>,
  taken_back: List<CorrectionId>,

  // Whether it pushes the oldest off the list. That one is only final once the flurry ends, since a
  // later adjustment may make room by taking another back.
  overfills: Bool,
}

pub History is Json {
  version = 2

  // A flurry goes on. Its correction is the only one on the list, and is pushed off it.
  fn upgrade(take old: HistoryV1) -> History {
    HistoryV1 { corrections, before_flurry } = take old
    if before_flurry is some(earlier) and corrections.last() is some(correction) {
      in_force = ids_of(corrections)
      contradicted = earlier.map(held => held.id).filter(id => not in_force.has(id))
      flurry = Flurry { correction, contradicted, taken_back: [], overfills: true }
      return History { corrections, ledger: Ledger(earlier), flurry }
    }

    History { corrections, ledger: Ledger(corrections), flurry: none }
  }
}

// What was saved before corrections were listed.
data HistoryV1 { corrections: List<Correction>, before_flurry: List<Correction>? }

pub HistoryV1 is Json

pub fn History.new() -> History {
  History { corrections: [], ledger: Ledger([]), flurry: none }
}

// The recent corrections, in force or retired, oldest first.
pub fn History.listed(self) -> List<Correction> {
  claim result == @on_list()

  var listed = @open()
  flurry = @flurry else return listed
  listed.push(flurry.correction)
  if flurry.overfills { _ = listed.remove(0) }
  listed
}

// The ledger's listed corrections, without those that the flurry has taken back.
fn History.open(self) -> List<Correction> {
  claim result == @opened()

  if @flurry is some(flurry) { @ledger.listed(flurry.taken_back) } else { @ledger.listed() }
}

fn History.in_force(self) -> List<Correction> {
  proved require @is_coherent()
  claim result == @without([])

  proof the_flurry_comes_last(self, [], @set_aside())
  flurry = @flurry else return @ledger.in_force()
  var in_force = @ledger.in_force(flurry.taken_back)
  contradicted = Set.of(flurry.contradicted)
  proof filter_same(
    in_force,
    held => not contradicted.has(held.id),
    held => not flurry.contradicted.has(held.id),
  )
  in_force.retain(held => not contradicted.has(held.id))
  in_force.push(flurry.correction)
  in_force
}

// Every correction that's in force, is listed or could return, oldest first.
pub fn History.kept(self) -> List<Correction> {
  claim result == @all()

  flurry = @flurry else return @ledger.kept
  @ledger.kept + [flurry.correction]
}

pub fn History.ids(self) -> List<CorrectionId> {
  claim every id: CorrectionId { result.has(id) == @has_id(id) }

  @kept().map(held => held.id)
}

pub fn History.repeats_an_id(self) -> Bool {
  claim result == not @has_distinct_ids()

  repeat_an_id(@kept())
}

// Whether a history that comes from outside is one that these methods could have made.
pub fn History.is_usable(self) -> Bool {
  proved require @has_distinct_ids()
  claim result == @holds_together()

  if not @ledger.is_usable() { return false }
  if @flurry is some(flurry) and not flurry.can_follow(@ledger) { return false }
  @ledger.listed().size <= most_listed
    and @listed().size <= most_listed
    and @corrections == @in_force()
}

fn Flurry.can_follow(self, ledger: Ledger) -> Bool {
  contradicted = Set.of(@contradicted)
  ids_of(ledger.kept).has_all(contradicted)
    and @taken_back.all(id => ledger.is_listed(id) and contradicted.has(id))
    and (not @overfills or (@taken_back.is_empty() and [0, most_listed].has(ledger.listed().size)))
    and ledger.kept.all(held => @correction.can_stand_with(held) or contradicted.has(held.id))
}

// Removes the corrections that are outside these limits.
pub fn History.narrowed(take self, limits: Limits) -> History {
  proved require @holds_together()
  proved require every held in @corrections { limits.has(held.setting) }
  claim result.is_narrowed_from(old self, limits)

  outside = ids_of(@kept().filter(held => not limits.has(held.setting)))
  proof filter_all(@corrections, held => not outside.has(held.id))
  prove every held in @all() { limits.has(held.setting) or outside.has(held.id) }
  prove if @flurry is some(flurry) { @corrections.has(flurry.correction) } by {
    the_flurry_comes_last(self, [], @set_aside())
  }

  prove if @is_sound(limits) { outside.is_empty() }

  if not outside.is_empty() { @remove(outside) }
  prove every held in @all() { @has_id(held.id) and not outside.has(held.id) }
  prove @is_sound(limits)
  self
}

// Adds an adjustment. If it continues a flurry, it takes that correction's place and id.
pub fn History.record(
  edit self,
  curve: Curve,
  options: Options,
  adjustment: Correction,
) -> Outcome {
  proved require @holds_together() and not @has_id(adjustment.id)
  spec was = old self
  claim @holds_together() and @corrections.has(result.correction)
  claim every held in @all() { was.all().has(held) or held == result.correction }
  claim every id: CorrectionId {
    if @has_id(id) { was.has_id(id) or id == adjustment.id }
  }

  claim every held in @ledger.without([]) { @corrections.has(held) or result.retired.has(held) }
  claim result.correction == Correction { ..adjustment, id: result.correction.id }
  claim @flurry?.correction == result.correction
  claim if was.flurry is some(flurry)
      and rules.are_close(
        curve,
        options,
        (flurry.correction.condition, flurry.correction.at),
        (adjustment.condition, adjustment.at),
      ) {
    identical(@ledger, was.ledger) and result.correction.id == flurry.correction.id
  } else {
    was.ends_as(@ledger) and result.correction.id == adjustment.id
  }

  claim follows_from(result, curve, options, @ledger, @corrections, @on_list())
  claim @is_judged_by(curve, options) and @set_aside() == result.taken_back.map(held => held.id)

  var correction = adjustment
  if @flurry is some(flurry) and continues_flurry(curve, options, flurry.correction, adjustment) {
    correction.id = flurry.correction.id
  } else {
    @end_flurry()
  }

  listed = @ledger.listed()
  taken_back = second_thoughts(curve, options, listed, correction)
  contradicted = contradicted_ids(curve, options, @ledger.kept, correction)
  overfills = taken_back.is_empty() and listed.size == most_listed
  @flurry = Flurry {
    correction,
    contradicted,
    taken_back: taken_back.map(held => held.id),
    overfills,
  }

  proof a_flurry_fits(self, curve, options, correction, taken_back)
  spec stale = self
  @corrections = @in_force()
  proof the_cache_changes_no_view(stale, self)
  proof a_flurry_retires_by_the_rules(self, curve, options, [], @set_aside())
  proof an_id_stands_for_one(self)
  before = @ledger.in_force()
  prove every older in before { @ledger.kept.has(older) }
  proof filter_same(
    before,
    older => contradicts(curve, options, older, correction),
    older => rules.clash(curve, options, older, correction),
  )
  retired = before.filter(older => contradicts(curve, options, older, correction))
  prove retired == rules.retired_by(curve, options, before, correction)
  prove every held in before {
    rules.clash(curve, options, held, correction) or @ledger.without(@set_aside()).has(held)
  }

  came_back = added(before + [correction], @corrections)
  Outcome { correction, retired, taken_back, came_back }
}

// Those that are in force after a change, and weren't before it.
fn added(before: [Correction], after: [Correction]) -> List<Correction> {
  proved require every a in before {
    every b in after { a.id != b.id or a == b }
  }

  claim result == after.filter(held => not before.has(held))

  known = ids_of(before)
  proof filter_same(after, held => not known.has(held.id), held => not before.has(held))
  after.filter(held => not known.has(held.id))
}

// Enters the flurry in the ledger. That changes neither what's in force nor what's listed.
fn History.end_flurry(edit self) {
  proved require @holds_together()
  spec was = old self
  claim @holds_together() and @flurry is none and @corrections == was.corrections
  claim was.ends_as(@ledger) and @keeps_only_from(was)

  proof if @flurry is none { a_flurry_changes_no_earlier_view(self) }
  flurry = @flurry.take() else return
  @ledger.add(flurry.correction, flurry.contradicted)
  @ledger.forget(Set.of(flurry.taken_back))
  proof entering_changes_no_view(was, self)
  proof if was.overfills() { the_pushed_off_is_not_listed(was) }
  if flurry.overfills { @make_oldest_final(1) }
  proof a_flurry_changes_no_earlier_view(self)
}

// Adds final corrections as if they had come before all the others, and returns those that are then
// in force. They aren't judged against each other, since they may date from other options.
pub fn History.put_first(
  edit self,
  curve: Curve,
  options: Options,
  copies: [Correction],
) -> List<Correction> {
  proved require @holds_together() and @can_put_first(copies)
  spec was = old self
  claim @holds_together() and @lists_as(was) and @loses_nothing_of(was)
  claim @is_copied_into(was, curve, options, copies)
  claim result == was.spares(curve, options, copies, [])
    and @corrections == result + was.corrections
  claim every held in @all() { was.all().has(held) or copies.has(held) }
  claim every id: CorrectionId {
    if @has_id(id) { was.has_id(id) or copies.any(held => held.id == id) }
  }

  // What a final one contradicts could never return.
  finals = @ledger.finals()
  older = copies.filter(held => not finals.any(newer => contradicts(curve, options, held, newer)))
  proof filter_same(
    copies,
    held => not finals.any(newer => contradicts(curve, options, held, newer)),
    held => not was.rules_out(curve, options, held),
  )
  prove was.can_put_first(older)
  @ledger.put_first(older, newer => contradicted_ids(curve, options, older, newer))
  if edit @flurry is some(flurry) {
    flurry.contradicted.extend(contradicted_ids(curve, options, older, flurry.correction))
  }

  prove @starts_with(older, was, curve, options)
  proof putting_first_is_coherent(was, self, curve, options, older)
  spec stale = self
  before = replace(edit @corrections, @in_force())
  proof the_cache_changes_no_view(stale, self)
  proof putting_first_loses_nothing(was, self, curve, options, older)
  prove every gone: AnyIds {
    if every id in gone.ids { was.on_list().any(held => held.id == id) } {
      @without(gone.ids) == was.spares(curve, options, copies, gone.ids) + was.without(gone.ids)
    }
  } by {
    what_putting_first_leaves(was, self, curve, options, copies, older, gone.ids)
  }

  @corrections[..@corrections.size - before.size]
}

// Drops a listed correction as if it had never been made, and returns those that come back.
pub fn History.take_back(edit self, id: CorrectionId) -> List<Correction> {
  proved require @holds_together() and @on_list().any(held => held.id == id)

  spec was = old self
  claim @holds_together() and @keeps_only_from(was) and not @has_id(id)
  claim @corrections == was.without([id]) and @is_done_with(was)
  claim every held in was.corrections { held.id == id or @corrections.has(held) }
  claim result == @corrections.filter(held => not was.corrections.has(held))
  claim @on_list() == was.on_list().filter(held => held.id != id)
  claim @flurry?.correction
    == if was.flurry?.correction.id == id { none } else { was.flurry?.correction }

  claim @is_withdrawn_from(was, id)

  if @flurry?.correction.id == id { @end_flurry() }
  prove @on_list() == was.on_list() and @without([id]) == was.without([id]) by {
    if @flurry is none { a_flurry_changes_no_earlier_view(self) }
  }

  spec ended = self

  // Taking one back makes room on the list, but not for one that has left it.
  @make_pushed_off_final()
  prove @without([id]) == was.without([id]) and @ledger.is_listed(id)
  spec settled = self
  gone = Set.of([id])
  @forget(gone)
  proof forgetting_takes_back(settled, self, gone, id)
  proof forgetting_lacks_only(ended, settled, self, gone, id)
  prove @goes_on_from(ended) and @set_aside() == ended.set_aside()
  spec stale = self
  before = replace(edit @corrections, @in_force())
  proof the_cache_changes_no_view(stale, self)
  proof an_id_stands_for_one(was)
  prove every held in @corrections { was.all().has(held) }
  prove every held in before { was.all().has(held) }
  prove every held in was.corrections { held.id == id or was.without([id]).has(held) } by {
    taking_back_retires_nothing(was, id)
  }

  added(before, @corrections)
}

fn History.make_pushed_off_final(edit self) {
  proved require @holds_together() and not @opened().is_empty()
  spec was = old self
  claim @holds_together() and @keeps_only_from(was) and @goes_on_from(was) and not @overfills()
  claim @corrections == was.corrections
    and @on_list() == was.on_list()
    and @set_aside() == was.set_aside()
  claim every gone: AnyIds {
    if was.could_take_back(gone.ids) { @without(gone.ids) == was.without(gone.ids) }
  }

  claim every id: CorrectionId {
    if @ledger.is_listed(id) { was.ledger.is_listed(id) }
  }

  claim every gone: AnyIds {
    if every held in was.ledger.kept { not gone.ids.has(held.id) or @ledger.is_listed(held.id) } {
      @ledger.without(gone.ids) == was.ledger.without(gone.ids)
    }
  }

  if @flurry?.overfills == true {
    proof the_pushed_off_is_not_listed(self)
    @make_oldest_final(1)
  }
}

// Removes corrections for good, even if they're retired. Nothing takes their place.
pub fn History.remove(edit self, gone: Set<CorrectionId>) {
  proved require @holds_together()
  spec was = old self
  claim @holds_together() and @keeps_only_from(was) and every id in gone { not @has_id(id) }
  claim @corrections == was.corrections.filter(held => not gone.has(held.id)) and @is_done_with(was)
  claim if was.flurry is some(flurry) and gone.has(flurry.correction.id) {
    @flurry is none
  } else {
    @goes_on_from(was)
      and (every held in was.ledger.without([]) {
        gone.has(held.id) or @ledger.without([]).has(held)
      })
      and @ledger.without(was.set_aside())
        == was.ledger.without(was.set_aside()).filter(held => not gone.has(held.id))
  }

  if @flurry is some(flurry) and gone.has(flurry.correction.id) { @end_flurry() }
  spec ended = self
  for held in @open() {
    if gone.has(held.id) { @unlist_removed(held) }
  }

  spec settled = self
  @forget(gone)
  proof forgetting_removes(settled, self, gone)
  spec stale = self
  prove @corrections == was.corrections
    and @without([]) == was.corrections.filter(held => not gone.has(held.id))
  prove @goes_on_from(ended)
  prove @ledger.without(ended.set_aside())
    == ended.ledger.without(ended.set_aside()).filter(held => not gone.has(held.id))
  prove every held in ended.ledger.without([]) {
    gone.has(held.id) or @ledger.without([]).has(held)
  }

  @corrections.retain(held => not gone.has(held.id))
  proof the_cache_changes_no_view(stale, self)
  prove @corrections == @without([])
}

// Makes a removed correction final, along with the listed ones up to the last that it contradicts.
fn History.unlist_removed(edit self, removed: Correction) {
  @make_pushed_off_final()
  if @open().find_last_where(older => @ledger.contradicts(removed.id, older.id)) is some(last) {
    @make_oldest_final(last + 1)
  }

  @ledger.make_final([removed])
  if edit @flurry is some(flurry) { flurry.keep_to(@ledger) }
}

// This counts any that the flurry has pushed off the list. It skips those that the flurry has taken
// back, or what they had retired would be lost, though it's in force.
fn History.make_oldest_final(edit self, count: Int) {
  proved require @is_coherent() and 1 <= count <= @opened().size
  spec was = old self
  claim @is_coherent() and @keeps_only_from(was) and @corrections == was.corrections
  claim @goes_on_from(was) and not @overfills()
  claim every id: CorrectionId {
    if @ledger.is_listed(id) {
      was.ledger.is_listed(id) and not was.opened()[..count].any(held => held.id == id)
    }
  }

  claim every held in was.ledger.without([]) { @ledger.without([]).has(held) }
  claim every absent: AnyIds {
    if (every id in was.set_aside() { absent.ids.has(id) })
        and not was.opened()[..count].any(held => absent.ids.has(held.id)) {
      @ledger.without(absent.ids) == was.ledger.without(absent.ids)
    }
  }

  claim @opened() == was.opened()[count..]
    and @ledger.listing([]).size <= was.ledger.listing([]).size
  claim every gone: AnyIds {
    if not was.opened()[..count].any(held => gone.ids.has(held.id)) {
      @without(gone.ids) == was.without(gone.ids)
    }
  }

  @ledger.make_final(@open()[..count])
  if edit @flurry is some(flurry) {
    flurry.overfills = false
    flurry.keep_to(@ledger)
  }

  spec finals = was.opened()[..count]
  prove @finalizes(was, finals)
  proof what_finality_leaves(was, self, count, finals)
  prove @all() == was.all().filter(held => not was.ledger.loses(held.id, finals))
  prove every gone: AnyIds {
    if not finals.any(held => gone.ids.has(held.id)) {
      @without(gone.ids) == was.without(gone.ids)
        and if every id in was.set_aside() { gone.ids.has(id) } {
          @ledger.without(gone.ids) == was.ledger.without(gone.ids)
        }
    }
  } by {
    finality_changes_no_view(was, self, finals, gone.ids)
  }
}

fn History.forget(edit self, gone: Set<CorrectionId>) {
  proved require @is_coherent()
    and if @flurry is some(flurry) { not gone.has(flurry.correction.id) }
  spec was = old self
  claim @goes_on_from(was) and @ledger.is_left_of(was.ledger, gone)
  claim every id: CorrectionId {
    if @ledger.is_listed(id) { was.ledger.is_listed(id) }
  }

  claim if every id in was.set_aside() { not gone.has(id) } { @set_aside() == was.set_aside() }
  claim @is_coherent()
    and @forgets(was, gone)
    and @keeps_only_from(was)
    and @corrections == was.corrections

  @ledger.forget(gone)
  if edit @flurry is some(flurry) { flurry.keep_to(@ledger) }
  proof thinning_thins_the_list(was, self, id => not gone.has(id), id => not gone.has(id))
}

// Drops the ids of corrections that the ledger no longer has.
fn Flurry.keep_to(edit self, ledger: Ledger) {
  claim @correction == old @correction and @overfills == old @overfills
  claim if every id in old @taken_back { ledger.has_id(id) } { @taken_back == old @taken_back }
  claim every id: CorrectionId {
    @contradicted.has(id) == ((old @contradicted).has(id) and ledger.has_id(id))
      and @taken_back.has(id) == ((old @taken_back).has(id) and ledger.has_id(id))
  }

  left = ids_of(ledger.kept)
  @contradicted.retain(id => left.has(id))
  @taken_back.retain(id => left.has(id))
}

// A sudden change of condition, as in a tunnel, starts a new correction. The pause is measured in
// either direction, since a clock can be set back.
fn continues_flurry(
  curve: Curve,
  options: Options,
  previous: Correction,
  next: Correction,
) -> Bool {
  claim result
    == rules.are_close(curve, options, (previous.condition, previous.at), (next.condition, next.at))

  (next.at - previous.at).abs() <= options.flurry_gap
    and curve.is_within(options.reach_percent, previous.condition, next.condition)
}

// The listed corrections that a new one takes back.
fn second_thoughts(
  curve: Curve,
  options: Options,
  listed: [Correction],
  newer: Correction,
) -> List<Correction> {
  claim result == rules.taken_back_by(curve, options, listed, newer)

  grace = options.grace_period else return []
  listed.filter(
    older => (newer.at - older.at).abs() <= grace and contradicts(curve, options, older, newer)
  )
}

fn contradicted_ids(
  curve: Curve,
  options: Options,
  kept: [Correction],
  newer: Correction,
) -> List<CorrectionId> {
  claim every id: CorrectionId {
    result.has(id)
      == any older in kept { older.id == id and rules.clash(curve, options, older, newer) }
  }

  kept.filter(older => contradicts(curve, options, older, newer)).map(older => older.id)
}

// Keeping both would make the curve fall, or jump between readings that a sensor can't tell apart.
fn contradicts(curve: Curve, options: Options, older: Correction, newer: Correction) -> Bool {
  claim result == rules.clash(curve, options, older, newer)

  (older.condition < newer.condition and older.setting > newer.setting)
    or (older.condition > newer.condition and older.setting < newer.setting)
    or is_same_condition(curve, options.tolerance_percent, older.condition, newer.condition)
}

fn is_same_condition(curve: Curve, tolerance: Percent, a: Int, b: Int) -> Bool {
  claim if a == b { result }
  claim if result { (a - b).abs() * 100 <= max(a.abs(), b.abs()) * tolerance }

  (low, high) = (i128(min(a, b)), i128(max(a, b)))
  (high - low) * 100 <= max(high, -low) * i128(tolerance) and curve.is_within(tolerance, a, b)
}
