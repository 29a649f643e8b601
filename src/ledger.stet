// What has happened in a context, as far back as taking a correction back could change it.

part ledger_laws, tidiness_laws

import json { Json }
import ./copies { copy_ids_after, settled_copies_of, unsettled_copies_of }
import ./correction {
  Correction, CorrectionId, a_filter_keeps_what_precedes, are_told_apart, can_stand_together,
  fewer_have_distinct_ids, have_distinct_ids, ids_of, is_among, precedes, stand_together,
  where_one_precedes,
}
import ./event {
  Case, Event, all_but, are_listed, can_replace, corrections_in, corrections_in_spec, each_fits,
  is_copied, is_thinned, is_unremoved, lacks_made, listed_in, made_in, made_in_spec,
  only_the_involved_matter, replay, replay_spec, replays_join, runs_join, unremoved_joins,
  what_is_brought, what_is_in_force_fits, what_is_in_force_is_unremoved, what_is_made_is_no_copy,
  what_is_unremoved, what_one_event_does,
}
import ./lists { filter_cuts, filter_keeps_order, filter_twice }

pub type Ledger {
  // Those that were in force before the first event, oldest first.
  pub readonly settled: List<Correction>,
  pub readonly events: List<Event>,

  // The corrections among the events that can still be taken back.
  pub readonly listed_ids: List<CorrectionId>,

  // The copies among those that are settled. See copies.stet.
  copy_ids: List<CorrectionId> = [],
}

pub Ledger is Json

pub fn Ledger.new(
  take settled: List<Correction>,
  take events: List<Event> = [],
  take listed_ids: List<CorrectionId> = [],
) -> Ledger {
  Ledger { settled, events, listed_ids }
}

pub fn Ledger.is_listed(self, id: CorrectionId) -> Bool { @listed_ids.has(id) }

// Every correction that it has, in force or not.
pub fn Ledger.stored(self) -> List<Correction> {
  claim result == @stored_spec()

  @settled + corrections_in(@events)
}

// Those that are listed, or would be if these were taken back.
pub fn Ledger.listed(self, taken_back: [CorrectionId] = []) -> List<Correction> {
  claim result == @listed_spec(taken_back)

  made_in(@events).filter(held => @is_listed(held.id) and not taken_back.has(held.id))
}

// Those that are in force, or would be if these were taken back.
pub fn Ledger.in_force(self, taken_back: [CorrectionId] = []) -> List<Correction> {
  claim result == @in_force_spec(taken_back)

  replay(@settled, @events, taken_back)
}

// The copies that are the same choice as this correction.
pub fn Ledger.copies_of(self, original: Correction) -> List<CorrectionId> {
  claim @are_copies_of(result, original)

  proof what_is_brought(@events)
  settled_copies_of(original, @settled, @copy_ids) + unsettled_copies_of(original, @events)
}

// Whether the correction that was made with this id contradicts an earlier one, as judged then.
pub fn Ledger.was_judged_to_contradict(self, newer: CorrectionId, older: Correction) -> Bool {
  @events.any(event => event is :made(entry) and entry.id() == newer and not entry.spares(older))
}

// Adds what has happened next. A correction that's made is listed.
pub fn Ledger.add(edit self, next: Event) {
  proved require @is_sound() and @can_add([next])
  spec was = old self
  claim @adds(was, [next])
  claim if was.is_tidy() and was.keeps_its_list_through([next]) { @is_tidy() } by {
    adding_shields_the_listed(was, self, next)
  }

  if next is :removed(ids) { return @remove(ids) }
  if next is :made(entry) { @listed_ids.push(entry.id()) }
  event.add(edit @events, @settled, :all_in_force, next)
  proof corrections_are_added(was, self, next)
}

pub fn Ledger.add_all(edit self, events: [Event]) {
  proved require @is_sound() and @can_add(events)
  spec was = old self
  claim @adds(was, events)
  claim if was.is_tidy() and was.keeps_its_list_through(events) { @is_tidy() }

  for at, next in events {
    // No event removes a listed correction, so the ledger is tidy after each.
    invariant if was.is_tidy() and was.keeps_its_list_through(events) { @is_tidy() }

    spec before = self
    proof the_next_can_be_added(was, self, events, at)
    @add(next)
    proof adding_goes_on(was, before, self, events[..at], [next])
  }
}

// Removes corrections that aren't listed. What they retired stays retired.
pub fn Ledger.remove(edit self, ids: List<CorrectionId>) {
  proved require @is_sound()
  spec was = old self
  claim @adds(was, [Event.removed(ids)])
  claim if was.is_settled() { @is_settled() }
  claim if was.is_tidy() and not ids.any(id => was.is_listed(id)) { @is_tidy() } by {
    adding_shields_the_listed(was, self, Event.removed(ids))
  }

  if ids.is_empty() { return }
  left = event.remove(edit @events, @settled, @listed_ids, ids)
  @settled = replay(@settled, [:removed(left)], [])
  gone = Set.of(left)
  @copy_ids.retain(id => not gone.has(id))
  proof a_removal_is_added(was, self, ids, left)
}

// Drops the copies of a correction that's about to be added. It would retire them, and they have to
// go if it's taken back, but they came first, so they don't have it among their originals.
//
// One that had a say in a copying has to keep it. A save can only spell that as a `removed` event,
// so these go the way of a removal, though the person made none.
pub fn Ledger.drop_copies_of(edit self, original: Correction) {
  proved require @is_sound()
  claim @has_dropped_copies(old self, original)
  claim if (old self).is_tidy() { @is_tidy() } by { an_id_stands_for_one(old self) }

  @remove(@copies_of(original))
}

// Drops listed corrections and their copies, as if they had never been made.
pub fn Ledger.take_back(edit self, ids: [CorrectionId]) {
  proved require @is_sound() and every id in ids { @is_listed(id) }
  spec was = old self
  claim @has_taken_back(was, ids)
  claim @is_settled()
  claim if was.is_tidy() { @is_tidy() } by { taking_back_shields_the_listed(was, self, ids) }

  event.take_back(edit @events, @settled, :all_in_force, ids)
  @listed_ids.retain(id => not ids.has(id))
  proof taking_back_unlists(was, self, ids)
  prove every gone: AnyIds {
    @in_force_spec(gone.ids) == was.in_force_spec(gone.ids + ids)
  }

  @settle()
}

// Takes corrections off the list.
pub fn Ledger.make_final(edit self, ids: [CorrectionId]) {
  proved require @is_sound()
  spec was = old self
  claim @unlists(was, ids) and @stands_for(was)
  claim @is_settled()
  claim if was.is_tidy() and was.can_make_final(ids) { @is_tidy() } by {
    finality_shields_the_listed(was, self, ids)
  }

  @listed_ids.retain(id => not ids.has(id))
  proof filter_keeps_order(was.listed_ids, id => not ids.has(id), (a, b) => a != b)
  proof filter_twice(
    made_in_spec(@events),
    held => was.is_listed(held.id),
    held => not ids.has(held.id),
    held => @is_listed(held.id),
  )
  prove @unlists(was, ids)
  @settle()
}

pub fn Ledger.make_oldest_final(edit self) {
  proved require @is_sound() and @listed_spec([]).size > 0
  spec was = old self
  claim @is_sound() and @stands_for(was) and @listed_spec([]) == was.listed_spec([])[1..]
  claim @is_settled() and if was.is_tidy() { @is_tidy() }

  oldest = [@listed()[0].id]
  proof what_a_ledger_lists(self, [])
  proof filter_cuts(@listed_spec([]), 1, held => not oldest.has(held.id))
  proof the_oldest_can_be_made_final(self, oldest)
  @make_final(oldest)
}

// Nothing can change what happened before the first listed correction, so only its result is kept.
pub fn Ledger.settle(edit self) {
  proved require @is_sound()
  spec was = old self
  claim @is_sound()
    and @stands_for(was)
    and @listed_ids == was.listed_ids
    and @listed_spec([]) == was.listed_spec([])
  claim @is_settled() and if was.marks_only_the_settled() { @marks_only_the_settled() }
  claim if was.is_tidy() { @is_tidy() } by { standing_for_shields_the_listed(was, self) }

  count = @events.find_where(event => event.involves(@listed_ids)) else @events.size
  if count == 0 { return }
  @settled = replay(@settled, @events[..count], [])
  @copy_ids = copy_ids_after(@copy_ids, @events[..count], @settled)
  prove if @copy_ids.size > 0 { @copy_ids.has(@copy_ids[0]) and was.has_copies() }
  @events.remove_range(0, count)
  proof settling_changes_nothing(was, self, was.events[..count])
}

// Whether a ledger that comes from outside is one that these methods could have made.
pub fn Ledger.is_usable(self) -> Bool {
  proved require have_distinct_ids(@stored_spec())
  claim result == @is_sound()

  for at, id in @listed_ids {
    if @listed_ids[..at].has(id) { return false }
  }

  can_stand_together(@settled)
    and event.are_usable(@events)
    and ids_of(made_in(@events)).has_all(Set.of(@listed_ids))
}
