// What has happened in a context, as far back as taking a correction back could change it.

part ledger_laws

import json { Json }
import ./correction {
  Correction, CorrectionId, can_stand_together, have_distinct_ids, ids_of, same_choices,
}
import ./event { Entry, Event, after, copies_in, corrections_in, made_in, replay }

pub type Ledger {
  // Those that were in force before the first event, oldest first.
  pub readonly settled: List<Correction>,
  pub readonly events: List<Event>,

  // The corrections among the events that can still be taken back.
  pub readonly listed_ids: List<CorrectionId>,

  // The copies among those that are settled.
  copy_ids: List<CorrectionId> = [],
}

pub Ledger is Json

pub fn Ledger.new(
  take settled: List<Correction>,
  take events: List<Event> = [],
  take listed_ids: List<CorrectionId> = [],
) -> Ledger {
  Ledger { settled, events, listed_ids }
}

pub fn Ledger.is_listed(self, id: CorrectionId) -> Bool { @listed_ids.has(id) }

// Every correction that it has, in force or not.
pub fn Ledger.kept(self) -> List<Correction> { @settled + corrections_in(@events) }

// Those that are listed, or would be without the absent ones.
pub fn Ledger.listed(self, absent: [CorrectionId] = []) -> List<Correction> {
  claim result == @listing(absent)

  made_in(@events).filter(held => @is_listed(held.id) and not absent.has(held.id))
}

// Those that are in force, or would be without the absent ones.
pub fn Ledger.in_force(self, absent: [CorrectionId] = []) -> List<Correction> {
  claim result == @without(absent)

  replay(@settled, @events, absent)
}

// The copies that are the same choice as this correction.
pub fn Ledger.copies_of(self, original: Correction) -> List<CorrectionId> {
  same_choices(@settled, original).filter(id => @copy_ids.has(id))
    + same_choices(copies_in(@events), original)
}

// Whether the correction that was made with this id contradicts an earlier one.
pub fn Ledger.contradicts(self, newer: CorrectionId, older: Correction) -> Bool {
  @events.any(
    event => event is :made(entry) and entry.correction.id == newer and not entry.spares(older)
  )
}

// Adds what has happened next. A correction that's made is listed, and one that's removed isn't.
pub fn Ledger.add(edit self, next: Event) {
  match next {
    :made(entry) => {
      @listed_ids.push(entry.correction.id)
      @events.push(next)
    }
    :copied(copies) => event.add_copies(edit @events, @settled, true, copies)
    :removed(ids) => {
      left = event.remove(edit @events, @settled, @listed_ids, Set.of(ids))
      @settled.retain(held => not left.has(held.id))
    }
  }
}

// Drops listed corrections and their copies, as if they had never been made.
pub fn Ledger.forget(edit self, ids: [CorrectionId]) {
  event.forget(edit @events, @settled, true, ids)
  @make_final(ids)
}

// Takes corrections off the list.
pub fn Ledger.make_final(edit self, ids: [CorrectionId]) {
  @listed_ids.retain(id => not ids.has(id))
  @settle()
}

// Nothing can change what happened before the first listed correction, so only its result is kept.
pub fn Ledger.settle(edit self) {
  count = @events.find_where(event => event.involves(@listed_ids)) else @events.size
  if count == 0 { return }
  @settled = replay(@settled, @events[..count], [])
  left = ids_of(@settled)
  @copy_ids =
    (@copy_ids + copies_in(@events[..count]).map(held => held.id)).filter(id => left.has(id))
  @events.remove_range(0, count)
}

// Whether a ledger that comes from outside is one that these methods could have made.
pub fn Ledger.is_usable(self) -> Bool {
  can_stand_together(@settled)
    and event.are_usable(@events, @listed_ids)
    and @listed().size == @listed_ids.size
}
