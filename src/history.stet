// One context's corrections, and the rules for which of them are kept.

part copy_laws, flurry_laws, history_laws, old_saves, replay_laws, undoing_laws

import json { Json }
import ./contradiction {
  are_rejudged, either_rejudging_will_do, has_originals, is_judged, judged, rejudged,
  rejudging_brings_the_same, rejudging_twice, second_thoughts,
}
import ./correction {
  Correction, CorrectionId, are_consistent, are_told_apart, distinct_ids_count_once,
  fewer_have_distinct_ids, have_distinct_ids, ids_of, is_among, repeat_an_id, same_choices,
  stand_together,
}
import ./curve { Curve, Limits, Percent }
import ./event {
  Case, Entry, Event, admitted, after, all_but, are_listed, brought, can_come_after, can_replace,
  corrections_in, each_fits, is_copied, is_thinned, lasting_joins, lasts, let_in, made,
  only_a_copy_is_put_out, only_the_involved_matter, replay, replays_join, runs_join,
  the_latest_stays, unremoved, what_is_brought, what_is_in_force_fits, what_is_in_force_lasts,
  what_lasts, what_one_event_does,
}
import ./ledger { AnyIds, Ledger, an_id_stands_for_one, what_a_ledger_lists }
import ./lists { filter_then_map, filter_twice, filters_swap }
import ./options { Options }
import ./rules

// How many recent corrections a context lists.
pub const most_listed = 20

// What a flurry of adjustments has done so far. A later adjustment of the same flurry has the same
// correction id, and its outcome replaces this one. Each list is oldest first.
pub data Outcome {
  correction: Correction,

  // Those that were in force before the flurry, and aren't now. Its correction contradicts each,
  // unless that's a copy which has been put out.
  retired: List<Correction>,

  // The recent ones that it takes back as a second thought. One that was in force is retired too.
  taken_back: List<Correction>,

  // Those that this brings back, and that its correction doesn't contradict.
  came_back: List<Correction>,
}

pub type History {
  // Those in force, oldest first. They follow from the other fields, and are kept for lookups.
  pub readonly corrections: List<Correction>,

  // All but the flurry that's under way. Each adjustment starts again from this, so that straying
  // on the way does nothing for good.
  pub readonly ledger: Ledger,
  pub readonly flurry: Flurry?,
}

// The correction that can still be adjusted, and what it will do to the ledger if it isn't.
pub data Flurry {
  entry: Entry,
  taken_back: List<CorrectionId>,

  // Whether it pushes the oldest off the list. That one is only final once the flurry ends, since a
  // later adjustment may make room by taking another back.
  overfills: Bool,

  // The copyings and removals since it began, if there's been a copying. They come after its
  // correction, wherever that ends up.
  since: List<Event> = [],

  // Those that other calls have put in force meanwhile. A copy among them is reported if it's lost.
  gained: List<CorrectionId> = [],
}

pub fn History.new() -> History {
  History { corrections: [], ledger: Ledger([]), flurry: none }
}

// Whether it has nothing at all, as it does once its last correction in force has gone.
pub fn History.is_blank(self) -> Bool { self == History() }

// The recent corrections, in force or retired, oldest first.
pub fn History.listed(self) -> List<Correction> {
  claim result == @on_list()

  var listed = @open()
  flurry = @flurry else return listed
  listed.push(flurry.entry.correction)
  if flurry.overfills { _ = listed.remove(0) }
  listed
}

// The ledger's listed corrections, without those that the flurry has taken back.
fn History.open(self) -> List<Correction> {
  claim result == @opened()

  if @flurry is some(flurry) { @ledger.listed(flurry.taken_back) } else { @ledger.listed() }
}

fn History.in_force(self) -> List<Correction> {
  proved require @is_coherent()
  claim result == @without([])

  flurry = @flurry else return @ledger.in_force()
  proof a_flurry_has_its_own_ids(self, flurry)
  replay(@ledger.in_force(flurry.taken_back), flurry.events(), flurry.taken_back)
}

fn Flurry.events(self) -> List<Event> {
  claim result == @run()

  [Event.made(@entry)] + @since
}

// Every correction that it has, in force or not.
fn History.kept(self) -> List<Correction> {
  claim result == @all()

  flurry = @flurry else return @ledger.kept()
  @ledger.kept() + corrections_in(flurry.events())
}

// All that could be in force before the first copying of this flurry.
fn Flurry.earlier(self, ledger: Ledger) -> List<Correction> {
  claim result == ledger.all() + [@entry.correction]

  ledger.kept() + [@entry.correction]
}

// The copies that are the same choice as this correction.
pub fn History.copies_of(self, original: Correction) -> List<CorrectionId> {
  proved require @holds_together()
  claim every id in result {
    not @on_list().any(held => held.id == id)
      and any held in @all() { held.id == id and held.is_same_choice(original) }
  }

  proof the_listed_are_no_copies(self)
  flurry = @flurry else return @ledger.copies_of(original)
  @ledger.copies_of(original) + same_choices(corrections_in(flurry.since), original)
}

pub fn History.ids(self) -> List<CorrectionId> {
  claim every id: CorrectionId { result.has(id) == @has_id(id) }

  @kept().map(held => held.id)
}

pub fn History.repeats_an_id(self) -> Bool {
  claim result == not @has_distinct_ids()

  repeat_an_id(@kept())
}

// Whether a history that comes from outside is one that these methods could have made.
pub fn History.is_usable(self) -> Bool {
  proved require @has_distinct_ids()
  claim result == @holds_together()

  if not @ledger.is_usable() { return false }
  if @flurry is some(flurry) and not flurry.can_follow(@ledger) { return false }
  @ledger.listed().size <= most_listed
    and @listed().size <= most_listed
    and @corrections == @in_force()
}

fn Flurry.can_follow(self, ledger: Ledger) -> Bool {
  claim result
    == (@fits(ledger)
      and if @overfills {
        @taken_back.is_empty() and [0, most_listed].has(ledger.listing([]).size)
      })

  listed = ledger.listed()
  event.are_usable(@since)
    and @since.all(event => match event {
      :made(_) => false
      :copied(_) => true
      :removed(ids) => not ids.has(@entry.correction.id)
    })
    and @taken_back.all(id => listed.any(held => held.id == id and not @entry.spares(held)))
    and (not @overfills or (@taken_back.is_empty() and [0, most_listed].has(listed.size)))
}

// Removes the corrections that are outside these limits.
pub fn History.narrowed(take self, limits: Limits) -> History {
  proved require @holds_together()
  proved require every held in @corrections { limits.has(held.setting) }
  claim result.is_narrowed_from(old self, limits)

  outside = @remembered().filter(held => not limits.has(held.setting)).map(held => held.id)
  proof what_a_history_has(self)
  proof filter_all(@corrections, held => not outside.has(held.id))
  prove every held: Correction {
    if @remembers(held) { limits.has(held.setting) or outside.has(held.id) }
  }

  prove if @is_sound(limits) { outside.is_empty() }

  if not outside.is_empty() { @remove(outside) }
  self
}

// Those that are in force, are listed or may yet return.
fn History.remembered(self) -> List<Correction> {
  claim every held: Correction { result.has(held) == @remembers(held) }

  var held = unremoved(@ledger.settled, @ledger.events)
  if @flurry is some(flurry) {
    held = unremoved(held + [flurry.entry.correction], flurry.since)
  }

  held + @ledger.listed()
}

// Adds an adjustment. If it continues a flurry, it takes that correction's place and id.
pub fn History.record(
  edit self,
  curve: Curve,
  options: Options,
  adjustment: Correction,
) -> Outcome {
  proved require @holds_together() and not @has_id(adjustment.id)
  spec was = old self
  claim @holds_together() and @corrections.has(result.correction)
  claim @adds_only(was, [result.correction])
  claim if was.is_sound(curve.limits) and curve.limits.has(adjustment.setting) {
    @is_sound(curve.limits)
  }

  claim every id: CorrectionId {
    (if @has_id(id) { was.has_id(id) or id == adjustment.id })
      and if @remembers_id(id) { was.remembers_id(id) or id == adjustment.id }
  }

  claim if result.correction.id == adjustment.id {
    (every id in was.set_aside() { not @has_id(id) })
      and every held in was.corrections { @corrections.has(held) or result.retired.has(held) }
  } else {
    was.corrections.any(held => held.id == result.correction.id)
  }

  claim result.correction == Correction { ..adjustment, id: result.correction.id }
  claim if was.flurry is some(flurry)
      and rules.are_close(
        curve,
        options,
        (flurry.entry.correction.condition, flurry.entry.correction.at),
        (adjustment.condition, adjustment.at),
      ) {
    result.correction.id == flurry.entry.correction.id
  } else {
    result.correction.id == adjustment.id
  }

  claim @is_adjusted_from(was, curve, options) and @follows_from(result, curve, options)

  var correction = adjustment, since = List<Event>(), gained = List<CorrectionId>()
  if @flurry is some(flurry)
      and continues_flurry(curve, options, flurry.entry.correction, adjustment) {
    correction.id = flurry.entry.correction.id
    since = rejudged(curve, options, correction, @ledger.listed(), flurry.since)
    gained = flurry.gained
    proof a_flurry_can_move(self, curve, options, correction, since)
  } else {
    @end_flurry()
    proof a_flurry_can_start(was, self, correction)
  }

  spec later = since
  prove every held: Correction {
    if held != correction
        and (@ledger.listing([]).has(held) or lasts(@ledger.holds(held), later, held)) {
      was.remembers(held)
    }
  }

  proof what_a_history_has(was)
  proof what_a_history_lists(was)
  prove every id in was.set_aside() { was.has_id(id) }
  prove was.flurry?.entry.correction.id != adjustment.id
  outcome = @aim(curve, options, correction, since, gained)
  proof if @flurry is some(flurry) { what_a_flurry_brings(flurry) }
  outcome
}

// Makes this correction the flurry's, in place of any that it had.
fn History.aim(
  edit self,
  curve: Curve,
  options: Options,
  correction: Correction,
  take since: List<Event>,
  take gained: List<CorrectionId>,
) -> Outcome {
  proved require @holds_together() and @can_aim(correction, since)
  claim @holds_together() and @corrections.has(correction) and result.correction == correction
  claim identical(@ledger, old @ledger) and @since() == old since
  claim @is_judged_by(curve, options) and @follows_from(result, curve, options)

  listed = @ledger.listed()
  taken_back = second_thoughts(curve, options, listed, correction)
  flurry = Flurry {
    entry: judged(curve, options, @ledger.kept(), correction),
    taken_back: taken_back.map(held => held.id),
    overfills: taken_back.is_empty() and listed.size == most_listed,
    since,
    gained,
  }

  // Most of the time goes on replaying the ledger, so that's only done where it has to be.
  earlier = if @flurry is none { @corrections } else { @ledger.in_force() }
  left = if taken_back.is_empty() { earlier } else { @ledger.in_force(flurry.taken_back) }
  prove earlier == @ledger.without([]) and left == @ledger.without(flurry.taken_back)
  @corrections = replay(left, flurry.events(), flurry.taken_back)
  @flurry = flurry
  proof a_flurry_fits(self, flurry, curve, options, taken_back)
  proof what_a_flurry_retires(self, flurry, curve, options)
  before = flurry.baseline(earlier)
  proof what_a_history_has(self)
  prove every held in before { flurry.counts(earlier, held) and @all().has(held) }
  retired = lacking(before, @corrections)
  proof filter_same(
    @corrections,
    held => not (before + [correction]).has(held),
    held => held != correction and not flurry.counts(earlier, held),
  )
  came_back = lacking(@corrections, before + [correction])
  Outcome { correction, retired, taken_back, came_back }
}

// What an adjustment's outcome compares with: those in force before the flurry, and the copies that
// have come since, if they'd be in force without it or have been put in force during it.
fn Flurry.baseline(self, earlier: [Correction]) -> List<Correction> {
  proved require are_told_apart(earlier + brought(@since))
  claim every held: Correction { result.has(held) == @counts(earlier, held) }
  claim if @since.is_empty() { result == earlier }

  without_it = replay(earlier, @since, [])
  if @since.is_empty() { return without_it }
  copies = corrections_in(@since.reversed())
  proof what_is_brought(@since.reversed())
  proof what_is_brought(@since)
  proof what_is_in_force_lasts(earlier, @since, [])
  prove every held: Correction { copies.has(held) == brought(@since).has(held) }
  prove every held in without_it + copies { (earlier + brought(@since)).has(held) }
  (copy_ids, ids) = (ids_of(copies), ids_of(without_it))
  prove every held in copies { ids.has(held.id) == without_it.has(held) }
  prove every held in without_it { copy_ids.has(held.id) == copies.has(held) }
  gained = Set.of(@gained)
  copies.filter(held => ids.has(held.id) or gained.has(held.id))
    + without_it.filter(held => not copy_ids.has(held.id))
}

// Those of the corrections that the others lack.
fn lacking(corrections: [Correction], others: [Correction]) -> List<Correction> {
  proved require every a in others {
    every b in corrections { a.id != b.id or a == b }
  }

  claim result == corrections.filter(held => not others.has(held))

  known = ids_of(others)
  proof filter_same(corrections, held => not known.has(held.id), held => not others.has(held))
  corrections.filter(held => not known.has(held.id))
}

// Enters the flurry in the ledger. That changes neither what's in force nor what's listed.
fn History.end_flurry(edit self) {
  proved require @holds_together()
  spec was = old self
  claim @holds_together() and @flurry is none and @corrections == was.corrections
  claim was.ends_as(@ledger) and @keeps_only_from(was)

  proof if @flurry is none { no_flurry_ends_as_it_is(self) }
  flurry = @flurry.take() else return

  // It retires any copy that's the same choice, and taking it back would take that too.
  copies = @ledger.copies_of(flurry.entry.correction)
  spec ids = copies
  proof a_flurry_can_be_entered(was, flurry, ids)
  @ledger.add_all([Event.removed(copies)] + flurry.events())
  spec entered = @ledger
  proof what_entering_does(was, flurry, ids, entered)
  @ledger.forget(flurry.taken_back)
  proof what_ending_does(was, flurry, entered, @ledger)
  spec full = @ledger
  if flurry.overfills { @ledger.make_oldest_final() }
  prove was.ends_as(@ledger) by { a_full_list_ends_as_it_stands(was, flurry, full, @ledger) }
  proof what_an_ending_keeps(was, self)
}

// Adds copies, and returns those that nothing in force keeps out. They come before all the others.
pub fn History.put_first(
  edit self,
  curve: Curve,
  options: Options,
  copies: [Correction],
) -> List<Correction> {
  proved require @holds_together() and @can_put_first(copies)
  spec was = old self
  claim @holds_together() and @lists_as(was) and @adds_only(was, copies)
  claim every id: CorrectionId {
    copies.any(held => held.id == id)
      or ((if @has_id(id) { was.has_id(id) }) and if @remembers_id(id) { was.remembers_id(id) })
  }

  claim if was.is_sound(curve.limits) and every held in copies { curve.limits.has(held.setting) } {
    @is_sound(curve.limits)
  }

  claim @is_copied_into(was, curve, options, copies) and @loses_nothing_of(was)
  claim result == was.spares(curve, options, copies, [])
    and @corrections == result + was.corrections
  claim copies.is_empty() or not @corrections.is_empty() by {
    if was.corrections.is_empty() {
      filter_all(copies, held => was.lets_in(curve, options, held, []))
    }
  }

  proof what_a_history_has(self)
  (kept, listed) = (@kept(), @listed())
  entries = copies.map(held => judged(curve, options, kept, held, listed))
  prove was.judges(entries, curve, options, copies)
  gained = let_in(entries, @corrections, [])
  spec added = entries
  @add_copies(entries, gained)
  proof judged_copies_are_spared(was, self, curve, options, copies, added)
  gained
}

fn History.add_copies(edit self, take entries: List<Entry>, gained: [Correction]) {
  spec was = old self
  spec copying = Event.copied(old entries)
  proved require @holds_together() and @can_put_first(copying.brings())
  proved require gained == admitted(entries, @corrections, [])
  claim @is_coherent() and @fits_the_list() and @lists_as(was) and @adds_only(was, copying.brings())
  claim @corrections == gained + was.corrections and @is_followed_by(was, copying)

  @corrections = gained + @corrections
  if edit @flurry is some(flurry) {
    // The flurry may yet move onto any of the earlier ones.
    event.add(edit flurry.since, flurry.earlier(@ledger), false, :copied(entries))
    flurry.gained.extend(gained.map(held => held.id))
    proof copies_join_a_flurry(was, self, copying)
  } else {
    @ledger.add(:copied(entries))
    spec added = @ledger
    @ledger.settle()
    proof copies_join_a_ledger(was, self, added, copying)
  }
}

// Drops a listed correction as if it had never been made, and returns those that come back.
pub fn History.take_back(edit self, id: CorrectionId) -> List<Correction> {
  proved require @holds_together() and @on_list().any(held => held.id == id)

  spec was = old self
  claim @holds_together() and @keeps_only_from(was) and not @has_id(id)
  claim @corrections == was.without([id]) and @is_done_with(was)
  claim every held in was.corrections {
    held.id == id or was.is_undecided(held) or @corrections.has(held)
  }

  claim result == @corrections.filter(held => not was.corrections.has(held))
  claim @on_list() == was.on_list().filter(held => held.id != id)
  claim @flurry?.entry.correction
    == if was.flurry?.entry.correction.id == id { none } else { was.flurry?.entry.correction }

  claim @is_withdrawn_from(was, id)

  proof what_a_history_has(self)
  proof taking_back_only_costs_copies(self, id)
  if @flurry?.entry.correction.id == id { @end_flurry() }
  spec ended = self
  proof what_a_ledger_lists(@ledger, [])
  prove @on_list() == was.on_list() and @could_take_back([id])
  prove @without([id]) == was.without([id])

  // Taking one back makes room on the list, but not for one that has left it.
  @make_pushed_off_final()
  spec settled = self
  proof what_a_history_has(self)
  prove @ledger.is_listed(id) and not @set_aside().has(id) and @without([id]) == was.without([id])
  @forget([id])
  proof forgetting_withdraws(ended, settled, self, id)
  prove @is_withdrawn_from(was, id)
  prove @keeps_only_from(ended)
  prove @keeps_only_from(was)
  prove @is_done_with(was) and not @has_id(id)
  @refresh()
}

// Works out afresh which are in force, and returns those that weren't.
fn History.refresh(edit self) -> List<Correction> {
  proved require @is_coherent() and @fits_the_list()
  proved require every a in @corrections {
    every b in @all() { a.id != b.id or a == b }
  }

  spec was = old self
  claim @holds_together() and @corrections == was.without([]) and @on_list() == was.on_list()
  claim identical(@ledger, was.ledger) and @flurry?.entry == was.flurry?.entry
  claim @since() == was.since() and @set_aside() == was.set_aside() and @all() == was.all()
  claim result == @corrections.filter(held => not was.corrections.has(held))

  proof what_would_be_in_force(self, [])
  before = replace(edit @corrections, @in_force())
  came_back = lacking(@corrections, before)
  if edit @flurry is some(flurry) and not flurry.since.is_empty() {
    lost = ids_of(lacking(before, @corrections))
    flurry.gained.retain(id => not lost.has(id))
    flurry.gained.extend(came_back.map(held => held.id))
  }

  came_back
}

fn History.make_pushed_off_final(edit self) {
  proved require @holds_together() and not @opened().is_empty()
  spec was = old self
  claim @holds_together() and @keeps_only_from(was) and @goes_on_from(was) and not @overfills()
  claim @corrections == was.corrections
    and @on_list() == was.on_list()
    and @set_aside() == was.set_aside()
  claim @ledger.stands_for(was.ledger) and @since() == was.since()

  edit flurry = @flurry else return
  if not flurry.overfills { return }
  flurry.overfills = false
  @ledger.make_oldest_final()
  proof finality_changes_no_view(was, self, [])
}

// Removes corrections for good, even if they're retired. Nothing takes their place.
pub fn History.remove(edit self, gone: [CorrectionId]) {
  proved require @holds_together()
  spec was = old self
  claim @holds_together() and @keeps_only_from(was) and @is_done_with(was)
  claim every held: Correction {
    if @remembers(held) { not gone.has(held.id) }
  }

  claim @corrections == all_but(was.corrections, gone)
  claim @is_listed_after(was, gone)
  claim if was.flurry is some(flurry) and gone.has(flurry.entry.correction.id) {
    @flurry is none
  } else {
    @goes_on_from(was) and @has_the_base_of(was, gone)
  }

  if @flurry is some(flurry) and gone.has(flurry.entry.correction.id) { @end_flurry() }
  spec ended = self
  if @open().any(held => gone.has(held.id)) { @make_pushed_off_final() }
  spec settled = self
  proof what_a_history_has(self)
  prove @on_list() == was.on_list()
  proof if was.has_flurry_among(gone) { an_ending_judges_alike(was, ended) }
  proof finality_judges_alike(ended, self)
  prove @judges_as(was)
  @unlist(gone)
  spec unlisted = self
  @strike(gone)
  prove @keeps_only_from(ended)
  proof if ended.flurry is not none { removing_keeps_the_base(was, settled, unlisted, self, gone) }
}

// Takes these off the list, along with those up to the last older one that they contradict.
fn History.unlist(edit self, gone: [CorrectionId]) {
  proved require @holds_together() and not @has_flurry_among(gone)
  proved require if @overfills() {
    every held in @opened() { not gone.has(held.id) }
  }

  spec was = old self
  claim @holds_together()
    and @keeps_only_from(was)
    and @goes_on_from(was)
    and @corrections == was.corrections
  claim @is_listed_after(was, gone) and every id in gone { not @ledger.is_listed(id) }
  claim @has_the_base_of(was, []) and @ledger.is_thinned_from(was.ledger)

  proof what_a_history_lists(self)
  open = @open()
  count = @count_made_final(open, gone)
  finals = (open[..count] + open.filter(held => gone.has(held.id))).map(held => held.id)
  prove every id: CorrectionId {
    finals.has(id)
      == (open[..count].any(held => held.id == id)
        or (gone.has(id) and open.any(held => held.id == id)))
  }

  // One that the flurry has taken back stays so, if it could never return.
  listed = @ledger.listed()
  var given_up = List<CorrectionId>()
  for at, held in listed {
    invariant every id in given_up { @set_aside().has(id) }
    invariant every done in listed[..at] {
      if @set_aside().has(done.id) and gone.has(done.id) { given_up.has(done.id) }
    }

    if open.has(held) { continue }
    if gone.has(held.id) or @is_contradicted(listed, at, finals) { given_up.push(held.id) }
  }

  prove if @overfills() { given_up.is_empty() and finals.is_empty() }

  @forget(given_up)
  proof giving_up_changes_no_view(was, self, given_up)
  spec thinned = self
  @ledger.make_final(finals)
  proof finality_unlists(thinned, self, finals)
  proof the_list_is_cut(was, self, gone, finals, count)
  prove @has_the_base_of(was, []) by { unlisting_keeps_the_base(was, thinned, self, given_up) }
}

// How many of the oldest become final when these are removed.
fn History.count_made_final(self, listed: [Correction], gone: [CorrectionId]) -> Int {
  claim @is_cut_at(listed, gone, result)

  for at, held in reverse listed {
    if not gone.has(held.id) and @is_contradicted(listed, at, gone) { return at + 1 }
  }

  0
}

// Whether one that's listed later, and has one of these ids, contradicts the one at this place.
fn History.is_contradicted(self, listed: [Correction], at: Int, ids: [CorrectionId]) -> Bool {
  require 0 <= at < listed.size

  listed[at + 1..].any(later => ids.has(later.id) and @ledger.contradicts(later.id, listed[at]))
}

// Removes corrections that aren't listed.
fn History.strike(edit self, gone: [CorrectionId]) {
  proved require @holds_together()
    and not @has_flurry_among(gone)
    and every id in gone { not @ledger.is_listed(id) }
  spec was = old self
  claim @holds_together() and @keeps_only_from(was) and @goes_on_from(was) and @lists_as(was)
  claim @corrections == all_but(was.corrections, gone) and @has_the_base_of(was, gone)
  claim every held: Correction {
    if @remembers(held) { not gone.has(held.id) }
  }

  var left: List<CorrectionId> = gone
  if edit @flurry is some(flurry) {
    proof what_a_flurry_brings(flurry)
    left = event.remove(edit flurry.since, flurry.earlier(@ledger), @ledger.listed_ids, gone)
    flurry.gained.retain(id => not gone.has(id))
  }

  spec ids = left
  @ledger.add(:removed(left))
  @corrections.retain(held => not gone.has(held.id))
  proof striking_removes(was, self, gone, ids)
}

// Drops corrections that the ledger lists, along with their copies.
fn History.forget(edit self, ids: [CorrectionId]) {
  proved require @is_coherent() and @ledger.lists(ids)
  spec was = old self
  claim @forgets(was, ids)

  @ledger.forget(ids)
  if edit @flurry is some(flurry) {
    flurry.taken_back.retain(id => not ids.has(id))
    event.forget(edit flurry.since, flurry.earlier(@ledger), false, ids)
  }

  proof what_forgetting_does(was, self, ids)
}

// A sudden change of condition, as in a tunnel, starts a new correction. The pause is measured in
// either direction, since a clock can be set back.
fn continues_flurry(
  curve: Curve,
  options: Options,
  previous: Correction,
  next: Correction,
) -> Bool {
  claim result
    == rules.are_close(curve, options, (previous.condition, previous.at), (next.condition, next.at))

  (next.at - previous.at).abs() <= options.flurry_gap
    and curve.is_within(options.reach_percent, previous.condition, next.condition)
}
