// One context's corrections, and the rules for which of them are kept.

part copy_laws, history_laws, old_saves, replay_laws

import json { Json }
import ./correction {
  Correction, CorrectionId, are_consistent, have_distinct_ids, ids_of, repeat_an_id, same_choices,
}
import ./curve { Curve, Limits, Percent }
import ./event { Entry, Event, corrections_in, let_in, made_in, replay }
import ./ledger { AnyIds, Ledger, absent_ones_leave_the_list }
import ./lists { filter_twice }
import ./options { Options }
import ./rules

// How many recent corrections a context lists.
pub const most_listed = 20

// What a flurry of adjustments has done so far. A later adjustment of the same flurry has the same
// correction id, and its outcome replaces this one. Each list is oldest first.
pub data Outcome {
  correction: Correction,

  // Those that were in force before the flurry, and aren't now. Its correction contradicts each,
  // unless that's a copy which has been put out.
  retired: List<Correction>,

  // The recent ones that it takes back as a second thought. One that was in force is retired too.
  taken_back: List<Correction>,

  // Those that this brings back, and that its correction doesn't contradict.
  came_back: List<Correction>,
}

pub type History {
  // Those in force, oldest first. They follow from the other fields, and are kept for lookups.
  pub readonly corrections: List<Correction>,

  // All but the flurry that's under way. Each adjustment starts again from this, so that straying
  // on the way does nothing for good.
  pub readonly ledger: Ledger,
  pub readonly flurry: Flurry?,
}

// The correction that can still be adjusted, and what it will do to the ledger if it isn't.
pub data Flurry {
  entry: Entry,
  taken_back: List<CorrectionId>,

  // Whether it pushes the oldest off the list. That one is only final once the flurry ends, since a
  // later adjustment may make room by taking another back.
  overfills: Bool,

  // The copyings and removals since it began, if there's been a copying. They come after its
  // correction, wherever that ends up.
  since: List<Event> = [],

  // Those that other calls have put in force meanwhile. A copy among them is reported if it's lost.
  gained: List<CorrectionId> = [],
}

pub fn History.new() -> History {
  History { corrections: [], ledger: Ledger([]), flurry: none }
}

// The recent corrections, in force or retired, oldest first.
pub fn History.listed(self) -> List<Correction> {
  claim result == @on_list()

  var listed = @open()
  flurry = @flurry else return listed
  listed.push(flurry.entry.correction)
  if flurry.overfills { _ = listed.remove(0) }
  listed
}

// The ledger's listed corrections, without those that the flurry has taken back.
fn History.open(self) -> List<Correction> {
  claim result == @opened()

  if @flurry is some(flurry) { @ledger.listed(flurry.taken_back) } else { @ledger.listed() }
}

fn History.in_force(self) -> List<Correction> {
  proved require @is_coherent()
  claim result == @without([])

  flurry = @flurry else return @ledger.in_force()
  replay(@ledger.in_force(flurry.taken_back), flurry.events(), flurry.taken_back)
}

fn Flurry.events(self) -> List<Event> { [Event.made(@entry)] + @since }

// What an adjustment's outcome compares with: those in force before the flurry, and the copies that
// have come since, if they'd be in force without it or have been put in force during it.
fn Flurry.baseline(self, earlier: [Correction]) -> List<Correction> {
  without_it = replay(earlier, @since, [])
  if @since.is_empty() { return without_it }
  copies = corrections_in(@since.reversed())
  (copy_ids, counted) = (ids_of(copies), ids_of(without_it).union(Set.of(@gained)))
  copies.filter(held => counted.has(held.id)) + without_it.filter(held => not copy_ids.has(held.id))
}

// Every correction that it has, in force or not.
pub fn History.kept(self) -> List<Correction> {
  claim result == @all()

  flurry = @flurry else return @ledger.kept()
  @ledger.kept() + corrections_in(flurry.events())
}

// The copies that are the same choice as this correction.
pub fn History.copies_of(self, original: Correction) -> List<CorrectionId> {
  flurry = @flurry else return @ledger.copies_of(original)
  @ledger.copies_of(original) + same_choices(corrections_in(flurry.since), original)
}

pub fn History.ids(self) -> List<CorrectionId> {
  claim every id: CorrectionId { result.has(id) == @has_id(id) }

  @kept().map(held => held.id)
}

pub fn History.repeats_an_id(self) -> Bool {
  claim result == not @has_distinct_ids()

  repeat_an_id(@kept())
}

// Whether a history that comes from outside is one that these methods could have made.
pub fn History.is_usable(self) -> Bool {
  proved require @has_distinct_ids()
  claim result == @holds_together()

  if not @ledger.is_usable() { return false }
  if @flurry is some(flurry) and not flurry.can_follow(@ledger) { return false }
  @ledger.listed().size <= most_listed
    and @listed().size <= most_listed
    and @corrections == @in_force()
}

fn Flurry.can_follow(self, ledger: Ledger) -> Bool {
  listed = ledger.listed()
  made_in(@since).is_empty()
    and event.are_usable(@since, ledger.listed_ids + [@entry.correction.id])
    and @taken_back.all(id => listed.any(held => held.id == id and not @entry.spares(held)))
    and (not @overfills or (@taken_back.is_empty() and [0, most_listed].has(listed.size)))
}

// Removes the corrections that are outside these limits.
pub fn History.narrowed(take self, limits: Limits) -> History {
  proved require @holds_together()
  proved require every held in @corrections { limits.has(held.setting) }
  claim result.is_narrowed_from(old self, limits)

  removed = event.removed_in(@ledger.events + (@flurry?.since else []))
  outside = ids_of(@kept().filter(held => not limits.has(held.setting))).difference(Set.of(removed))
  if not outside.is_empty() { @remove(outside) }
  self
}

// Adds an adjustment. If it continues a flurry, it takes that correction's place and id.
pub fn History.record(
  edit self,
  curve: Curve,
  options: Options,
  adjustment: Correction,
) -> Outcome {
  proved require @holds_together() and not @has_id(adjustment.id)
  spec was = old self
  claim @holds_together() and @corrections.has(result.correction)
  claim every held in @all() { was.all().has(held) or held == result.correction }
  claim every id: CorrectionId {
    if @has_id(id) { was.has_id(id) or id == adjustment.id }
  }

  claim every held in @ledger.without([]) { @corrections.has(held) or result.retired.has(held) }
  claim result.correction == Correction { ..adjustment, id: result.correction.id }
  claim @flurry?.entry.correction == result.correction
  claim if was.flurry is some(flurry)
      and rules.are_close(
        curve,
        options,
        (flurry.entry.correction.condition, flurry.entry.correction.at),
        (adjustment.condition, adjustment.at),
      ) {
    identical(@ledger, was.ledger) and result.correction.id == flurry.entry.correction.id
  } else {
    was.ends_as(@ledger) and result.correction.id == adjustment.id
  }

  claim follows_from(result, curve, options, @ledger, @corrections, @on_list())
  claim @is_judged_by(curve, options) and @set_aside() == result.taken_back.map(held => held.id)

  var correction = adjustment, since = List<Event>(), gained = List<CorrectionId>()
  if @flurry is some(flurry)
      and continues_flurry(curve, options, flurry.entry.correction, adjustment) {
    correction.id = flurry.entry.correction.id
    listed = @ledger.listed() + [correction]
    since = flurry.since.map(event => rejudged(curve, options, correction, listed, event))
    gained = flurry.gained
  } else {
    @end_flurry()
  }

  listed = @ledger.listed()
  taken_back = second_thoughts(curve, options, listed, correction)
  flurry = Flurry {
    entry: judged(curve, options, @ledger.kept(), correction),
    taken_back: taken_back.map(held => held.id),
    overfills: taken_back.is_empty() and listed.size == most_listed,
    since,
    gained,
  }

  // Most of the time goes on replaying the ledger, so that's only done where it has to be.
  earlier = if @flurry is none { @corrections } else { @ledger.in_force() }
  left = if taken_back.is_empty() { earlier } else { @ledger.in_force(flurry.taken_back) }
  before = flurry.baseline(earlier)
  @corrections = replay(left, flurry.events(), flurry.taken_back)
  @flurry = flurry
  retired = lacking(before, @corrections)
  came_back = lacking(@corrections, before + [correction])
  Outcome { correction, retired, taken_back, came_back }
}

// Those of the corrections that the others lack.
fn lacking(corrections: [Correction], others: [Correction]) -> List<Correction> {
  proved require every a in others {
    every b in corrections { a.id != b.id or a == b }
  }

  claim result == corrections.filter(held => not others.has(held))

  known = ids_of(others)
  proof filter_same(corrections, held => not known.has(held.id), held => not others.has(held))
  corrections.filter(held => not known.has(held.id))
}

// Enters the flurry in the ledger. That changes neither what's in force nor what's listed.
fn History.end_flurry(edit self) {
  proved require @holds_together()
  spec was = old self
  claim @holds_together() and @flurry is none and @corrections == was.corrections
  claim was.ends_as(@ledger) and @keeps_only_from(was)

  flurry = @flurry.take() else return

  // It retires any copy that's the same choice, and taking it back would take that too.
  @ledger.add(:removed(@ledger.copies_of(flurry.entry.correction)))
  for event in flurry.events() { @ledger.add(event) }
  @ledger.forget(flurry.taken_back)
  if flurry.overfills { @make_oldest_final(1) }
}

// Adds copies, and returns those that nothing in force keeps out. They come before all the others.
pub fn History.put_first(
  edit self,
  curve: Curve,
  options: Options,
  copies: [Correction],
) -> List<Correction> {
  proved require @holds_together() and @can_put_first(copies)
  spec was = old self
  claim @holds_together() and @lists_as(was) and @loses_nothing_of(was)
  claim @is_copied_into(was, curve, options, copies)
  claim result == was.spares(curve, options, copies, [])
    and @corrections == result + was.corrections
  claim every held in @all() { was.all().has(held) or copies.has(held) }
  claim every id: CorrectionId {
    if @has_id(id) { was.has_id(id) or copies.any(held => held.id == id) }
  }

  (kept, listed) = (@kept(), @listed())
  entries = copies.map(held => Entry {
    ..judged(curve, options, kept, held),
    originals: same_choices(listed, held),
  })

  gained = let_in(entries, @corrections, [])
  if edit @flurry is some(flurry) {
    // The flurry may yet move onto any of the earlier ones.
    event.add_copies(edit flurry.since, @ledger.kept() + [flurry.entry.correction], false, entries)
    flurry.gained.extend(gained.map(held => held.id))
  } else {
    @ledger.add(:copied(entries))
    @ledger.settle()
  }

  @corrections = gained + @corrections
  gained
}

// Drops a listed correction as if it had never been made, and returns those that come back.
pub fn History.take_back(edit self, id: CorrectionId) -> List<Correction> {
  proved require @holds_together() and @on_list().any(held => held.id == id)

  spec was = old self
  claim @holds_together() and @keeps_only_from(was) and not @has_id(id)
  claim @corrections == was.without([id]) and @is_done_with(was)
  claim every held in was.corrections { held.id == id or @corrections.has(held) }
  claim result == @corrections.filter(held => not was.corrections.has(held))
  claim @on_list() == was.on_list().filter(held => held.id != id)
  claim @flurry?.entry.correction
    == if was.flurry?.entry.correction.id == id { none } else { was.flurry?.entry.correction }

  claim @is_withdrawn_from(was, id)

  if @flurry?.entry.correction.id == id { @end_flurry() }

  // Taking one back makes room on the list, but not for one that has left it.
  @make_pushed_off_final()
  @forget([id])
  before = replace(edit @corrections, @in_force())
  came_back = lacking(@corrections, before)
  if edit @flurry is some(flurry) and not flurry.since.is_empty() {
    lost = ids_of(lacking(before, @corrections))
    flurry.gained.retain(other => not lost.has(other))
    flurry.gained.extend(came_back.map(held => held.id))
  }

  came_back
}

fn History.make_pushed_off_final(edit self) {
  if @flurry?.overfills == true { @make_oldest_final(1) }
}

// Removes corrections for good, even if they're retired. Nothing takes their place.
pub fn History.remove(edit self, gone: Set<CorrectionId>) {
  proved require @holds_together()
  spec was = old self
  claim @holds_together() and @keeps_only_from(was) and every id in gone { not @has_id(id) }
  claim @corrections == was.corrections.filter(held => not gone.has(held.id)) and @is_done_with(was)

  if @flurry is some(flurry) and gone.has(flurry.entry.correction.id) { @end_flurry() }
  for held in @open() {
    if gone.has(held.id) { @unlist_removed(held) }
  }

  @give_up(held => gone.has(held.id))
  var left = gone
  if edit @flurry is some(flurry) {
    earlier = @ledger.kept() + [flurry.entry.correction]
    left = event.remove(edit flurry.since, earlier, @ledger.listed_ids, gone)
    flurry.gained.retain(id => not gone.has(id))
  }

  @ledger.add(:removed(left.keys()))
  @corrections.retain(held => not gone.has(held.id))
}

// Makes a removed correction final, along with the listed ones up to the last that it contradicts.
fn History.unlist_removed(edit self, removed: Correction) {
  @make_pushed_off_final()
  open = @open()
  at = open.find(removed) else return
  last = open[..at].find_last_where(older => @ledger.contradicts(removed.id, older)) else -1
  for held in open[..last + 1] { @make_final(held) }
  @make_final(removed)
}

// This counts any that the flurry has pushed off the list.
fn History.make_oldest_final(edit self, count: Int) {
  for held in @open()[..count] { @make_final(held) }
  if edit @flurry is some(flurry) { flurry.overfills = false }
}

// If it contradicts an older one that the flurry has taken back, that one could never return.
fn History.make_final(edit self, final: Correction) {
  listed = @ledger.listed()
  older = listed[..listed.find(final) else 0].filter(held => @ledger.contradicts(final.id, held))
  @give_up(held => older.has(held))
  @ledger.make_final([final.id])
}

// Of those that the flurry has taken back, the chosen ones stay so, wherever it ends up.
fn History.give_up(edit self, is_chosen: pure fn(Correction) -> Bool) {
  flurry = @flurry else return
  ids = @ledger.listed()
    .filter(is_chosen)
    .map(held => held.id)
    .filter(id => flurry.taken_back.has(id))
  @forget(ids)
}

fn History.forget(edit self, ids: [CorrectionId]) {
  @ledger.forget(ids)
  edit flurry = @flurry else return
  flurry.taken_back.retain(id => not ids.has(id))
  event.forget(edit flurry.since, @ledger.kept() + [flurry.entry.correction], false, ids)
}

// A sudden change of condition, as in a tunnel, starts a new correction. The pause is measured in
// either direction, since a clock can be set back.
fn continues_flurry(
  curve: Curve,
  options: Options,
  previous: Correction,
  next: Correction,
) -> Bool {
  claim result
    == rules.are_close(curve, options, (previous.condition, previous.at), (next.condition, next.at))

  (next.at - previous.at).abs() <= options.flurry_gap
    and curve.is_within(options.reach_percent, previous.condition, next.condition)
}

// The listed corrections that a new one takes back.
fn second_thoughts(
  curve: Curve,
  options: Options,
  listed: [Correction],
  newer: Correction,
) -> List<Correction> {
  claim result == rules.taken_back_by(curve, options, listed, newer)

  grace = options.grace_period else return []
  listed.filter(
    older => (newer.at - older.at).abs() <= grace and contradicts(curve, options, older, newer)
  )
}

fn judged(curve: Curve, options: Options, earlier: [Correction], correction: Correction) -> Entry {
  claim result.correction == correction

  too_close = earlier.filter(held => is_too_close(curve, options, held, correction))
  Entry { correction, too_close: too_close.map(held => held.id) }
}

// Judges the copies that have come during a flurry against where it has moved to.
fn rejudged(
  curve: Curve,
  options: Options,
  moved: Correction,
  listed: [Correction],
  event: Event,
) -> Event {
  :copied(copies) = event else return event
  :copied(copies.map(entry => Entry {
    correction: entry.correction,
    originals: same_choices(listed, entry.correction),
    too_close: entry.too_close.filter(id => id != moved.id)
      + judged(curve, options, [moved], entry.correction).too_close,
  }))
}

fn is_too_close(curve: Curve, options: Options, older: Correction, newer: Correction) -> Bool {
  newer.can_stand_with(older)
    and is_same_condition(curve, options.tolerance_percent, older.condition, newer.condition)
}

// Keeping both would make the curve fall, or jump between readings that a sensor can't tell apart.
fn contradicts(curve: Curve, options: Options, older: Correction, newer: Correction) -> Bool {
  claim result == rules.clash(curve, options, older, newer)

  (older.condition < newer.condition and older.setting > newer.setting)
    or (older.condition > newer.condition and older.setting < newer.setting)
    or is_same_condition(curve, options.tolerance_percent, older.condition, newer.condition)
}

fn is_same_condition(curve: Curve, tolerance: Percent, a: Int, b: Int) -> Bool {
  claim if a == b { result }
  claim if result { (a - b).abs() * 100 <= max(a.abs(), b.abs()) * tolerance }

  (low, high) = (i128(min(a, b)), i128(max(a, b)))
  (high - low) * 100 <= max(high, -low) * i128(tolerance) and curve.is_within(tolerance, a, b)
}
