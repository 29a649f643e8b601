// All that one context has learned. README.md explains the words that are used here.
//
// Taking a correction back has to leave things as if it had never been made. So a context keeps
// what has happened, and works out what's in force by replaying it:
//
//     settled corrections -> the ledger's events -> the flurry's entry -> the events since then
//     '------------------ Ledger ---------------'   '----------------- Flurry ----------------'
//
// - An Event (event.stet) is a correction that was made, a copying or a removal. It holds each of
//   its corrections as an Entry, with the verdict on the earlier ones (contradiction.stet).
// - The Ledger (ledger.stet) has the events that are over. Those before the oldest listed
//   correction can't be changed any more, so it settles them, and keeps just their result.
// - The Flurry (history/flurry.stet) is the latest correction, which the next adjustment may still
//   move. Its events stay out of the ledger until it ends, so that straying does nothing for good.
// - A History is a ledger, any flurry, and the result of replaying the two.
//
// A history *stores* every correction that any of those mention. One is *live* if it's in force, is
// listed or may yet return. A removed one isn't, though it stays stored while it has a say in an
// earlier copying.
//
// Each job has a part in history/. The files that end in _laws only have proofs, and the terms that
// claims use. A spec function named NAME_spec says what NAME should give. Keep the two apart,
// however alike they look, or one slip would change both.

part history/adjusting, history/copying, history/events, history/flurry, history/loading
part history/old_saves, history/removal, history/taking_back
part history/adjusting_laws, history/copying_laws, history/flurry_laws, history/history_laws
part history/removal_laws, history/replay_laws, history/taking_back_laws, history/tidiness_laws

import json { Json }
import ./contradiction {
  are_rejudged, either_rejudging_will_do, has_originals, is_judged, judged, rejudged,
  rejudging_brings_the_same, rejudging_twice, second_thoughts,
}
import ./copies { unsettled_copies_of }
import ./correction {
  Correction, CorrectionId, a_filter_keeps_what_precedes, are_consistent, are_told_apart,
  distinct_ids_count_once, fewer_have_distinct_ids, have_distinct_ids, ids_of, is_among, precedes,
  repeat_an_id, stand_together, where_one_precedes,
}
import ./curve { Curve, Limits, Percent }
import ./event {
  Case, Entry, Event, all_but, are_listed, can_come_after, can_replace, corrections_in,
  corrections_in_spec, each_fits, is_copied, is_thinned, is_unremoved, let_in, let_in_spec,
  made_in_spec, only_a_copy_is_put_out, only_the_involved_matter, replay, replay_spec, replays_join,
  runs_join, the_latest_stays, unremoved, unremoved_joins, what_is_brought, what_is_in_force_fits,
  what_is_in_force_is_unremoved, what_is_unremoved, what_one_event_does,
}
import ./ledger {
  AnyIds, Ledger, a_plain_ledger_is_tidy, a_tidy_ledger_keeps_nothing_in_vain, adding_goes_on,
  an_id_stands_for_one, finals_spare_the_listed, what_a_ledger_lists,
}
import ./lists { filter_keeps_order, filter_then_map, filter_twice, filters_swap }
import ./options { Options }
import ./rules

// How many recent corrections a context lists.
pub const most_listed = 20

pub type History {
  // Those in force, oldest first. They follow from the other fields, and are kept for lookups.
  pub readonly corrections: List<Correction>,

  // All but the flurry that's under way. Each adjustment starts again from this, so that straying
  // on the way does nothing for good.
  pub readonly ledger: Ledger,
  pub readonly flurry: Flurry?,
}

pub fn History.new() -> History {
  History { corrections: [], ledger: Ledger([]), flurry: none }
}

// Whether it has nothing at all, as it does once its last correction in force has gone.
pub fn History.is_blank(self) -> Bool { self == History() }

// The recent corrections, in force or retired, oldest first.
pub fn History.listed(self) -> List<Correction> {
  claim result == @listed_spec()

  var listed = @earlier_listed()
  flurry = @flurry else return listed
  listed.push(flurry.correction())
  if flurry.overfills { _ = listed.remove(0) }
  listed
}

// The ledger's listed corrections, without those that the flurry has taken back.
fn History.earlier_listed(self) -> List<Correction> {
  claim result == @earlier_listed_spec()

  if @flurry is some(flurry) { @ledger.listed(flurry.taken_back) } else { @ledger.listed() }
}

fn History.in_force(self) -> List<Correction> {
  proved require @is_coherent()
  claim result == @in_force_spec([])

  flurry = @flurry else return @ledger.in_force()
  proof a_flurry_has_its_own_ids(self, flurry)
  replay(@ledger.in_force(flurry.taken_back), flurry.events(), flurry.taken_back)
}

// Every correction that it has, in force or not.
fn History.stored(self) -> List<Correction> {
  claim result == @stored_spec()

  flurry = @flurry else return @ledger.stored()
  @ledger.stored() + corrections_in(flurry.events())
}
