// What a ledger means, and why each change keeps it sound.

part of ledger

// Unlike a claim about every List, one about every one of these covers two lists that are joined.
pub spec data AnyIds { ids: List<CorrectionId> }

pub spec fn Ledger.retires(self, newer: CorrectionId, older: CorrectionId) -> Bool {
  any listing in @listings { listing.id == newer and listing.contradicted.has(older) }
}

pub spec fn Ledger.listing(self, absent: [CorrectionId]) -> [Correction] {
  @kept.filter(held => @is_listed(held.id) and not absent.has(held.id))
}

pub spec fn Ledger.without(self, absent: [CorrectionId]) -> [Correction] {
  @kept.filter(held => @stands(held.id, absent))
}

pub spec fn Ledger.stands(self, id: CorrectionId, absent: [CorrectionId]) -> Bool {
  not absent.has(id) and every newer: CorrectionId { absent.has(newer) or not @retires(newer, id) }
}

pub spec fn Ledger.can_add(self, correction: Correction, older: [CorrectionId]) -> Bool {
  not @has_id(correction.id)
    and (every id in older { @has_id(id) })
    and every held in @kept { correction.can_stand_with(held) or older.has(held.id) }
}

// Whether dropping these changes nothing else that would be in force, as long as they retire none.
pub spec fn Ledger.is_left_of(self, before: Ledger, gone: Set<CorrectionId>) -> Bool {
  (every held in before.without([]) { gone.has(held.id) or @without([]).has(held) })
    and every absent: AnyIds {
      if every id in gone { absent.ids.has(id) or not before.is_listed(id) } {
        @without(absent.ids) == before.without(absent.ids).filter(held => not gone.has(held.id))
      }
    }
}

pub spec fn Ledger.finalizes(self, before: Ledger, finals: [Correction]) -> Bool {
  @kept == before.kept.filter(held => not before.loses(held.id, finals))
    and (every id: CorrectionId {
      @is_listed(id)
        == (before.is_listed(id)
          and not before.loses(id, finals)
          and not finals.any(held => held.id == id))
    })
    and every a: CorrectionId {
      every b: CorrectionId {
        @retires(a, b) == (before.retires(a, b) and @is_listed(a) and not before.loses(b, finals))
      }
    }
}

pub spec fn Ledger.loses(self, id: CorrectionId, finals: [Correction]) -> Bool {
  any held in finals { @retires(held.id, id) }
}

spec fn Ledger.lists_each_once(self) -> Bool { @listings.all_distinct(listing => listing.id) }

pub spec fn Ledger.has_id(self, id: CorrectionId) -> Bool {
  any held in @kept { held.id == id }
}

// A correction only retires older ones, and retires all that it can't share a curve with. So those
// in force fit one curve, whichever are taken back.
pub spec fn Ledger.is_sound(self) -> Bool {
  have_distinct_ids(@kept)
    and @lists_each_once()
    and (every id: CorrectionId {
      if @is_listed(id) { @has_id(id) }
    })
    and (every a: CorrectionId {
      every b: CorrectionId {
        if @retires(a, b) { @has_id(b) }
      }
    })
    and every i, a in @kept {
      every j, b in @kept {
        if j < i { a.can_stand_with(b) or @retires(a.id, b.id) } else { not @retires(a.id, b.id) }
      }
    }
}

// Dropping corrections keeps a ledger sound, if those that are left retire what they did.
proof fn thinning_is_sound(before: Ledger, after: Ledger, keeps: fn(CorrectionId) -> Bool) {
  require before.is_sound(),
    after.lists_each_once(),
    after.kept == before.kept.filter(held => keeps(held.id))
  require every id: CorrectionId {
    if after.is_listed(id) { before.is_listed(id) and keeps(id) }
  }

  require every a: CorrectionId {
    every b: CorrectionId {
      after.retires(a, b) == (before.retires(a, b) and keeps(a) and keeps(b))
    }
  }

  claim after.is_sound()

  filter_keeps_order(before.kept, held => keeps(held.id), (b, a) => before.can_precede(b, a))
}

spec fn Ledger.can_precede(self, older: Correction, newer: Correction) -> Bool {
  older.id != newer.id
    and not @retires(older.id, newer.id)
    and (newer.can_stand_with(older) or @retires(newer.id, older.id))
}

// Making the oldest final cuts them off the list, and drops none that's still on it.
pub proof fn the_oldest_retire_none_later(ledger: Ledger, absent: [CorrectionId], count: Int) {
  spec listed = ledger.listing(absent)

  require ledger.is_sound(), 0 <= count <= listed.size

  claim have_distinct_ids(listed)
  claim every at in count..listed.size { not ledger.loses(listed[at].id, listed[..count]) }
}

proof fn what_forgetting_leaves(before: Ledger, after: Ledger, gone: Set<CorrectionId>) {
  require after.kept == before.kept.filter(held => not gone.has(held.id))
  require every a: CorrectionId {
    every b: CorrectionId {
      after.retires(a, b) == (before.retires(a, b) and not gone.has(a) and not gone.has(b))
    }
  }

  claim after.is_left_of(before, gone)

  prove every absent: AnyIds {
    if every id in gone { absent.ids.has(id) or not before.is_listed(id) } {
      after.without(absent.ids) == before.without(absent.ids).filter(held => not gone.has(held.id))
    }
  } by {
    filter_twice(
      before.kept,
      held => not gone.has(held.id),
      held => after.stands(held.id, absent.ids),
      held => not gone.has(held.id) and before.stands(held.id, absent.ids),
    )
    filter_twice(
      before.kept,
      held => before.stands(held.id, absent.ids),
      held => not gone.has(held.id),
      held => not gone.has(held.id) and before.stands(held.id, absent.ids),
    )
  }
}

pub proof fn absent_ones_leave_the_list(ledger: Ledger, absent: [CorrectionId]) {
  claim ledger.listing(absent) == ledger.listing([]).filter(held => not absent.has(held.id))

  filter_twice(
    ledger.kept,
    held => ledger.is_listed(held.id),
    held => not absent.has(held.id),
    held => ledger.is_listed(held.id) and not absent.has(held.id),
  )
}

pub proof fn none_kept_means_none_listed(ledger: Ledger) {
  require ledger.is_sound()
  claim if ledger.kept.is_empty() { identical(ledger, Ledger([])) }

  if ledger.listings.first() is some(listing) { prove ledger.is_listed(listing.id) }
}

// Whether it's that ledger after some final corrections, with nothing else changed but which of
// those are retired.
pub spec fn Ledger.follows(self, older: [Correction], before: Ledger) -> Bool {
  @kept == older + before.kept
    and @lists_each_once()
    and (every id: CorrectionId { @is_listed(id) == before.is_listed(id) })
    and every a: CorrectionId {
      every b: CorrectionId {
        older.any(held => held.id == b) or @retires(a, b) == before.retires(a, b)
      }
    }
}

pub proof fn following_is_sound(before: Ledger, after: Ledger, older: [Correction]) {
  require before.is_sound(), after.follows(older, before)
  require every i, a in older {
    every j in 0..i { a.id != older[j].id and a.can_stand_with(older[j]) }
  }

  require every held in older {
    not before.has_id(held.id)
      and every own in before.kept { own.can_stand_with(held) or after.retires(own.id, held.id) }
  }

  claim after.is_sound()
}

pub proof fn following_changes_no_list(
  before: Ledger,
  after: Ledger,
  older: [Correction],
  absent: [CorrectionId],
) {
  require after.follows(older, before), every held in older { not before.is_listed(held.id) }
  claim after.listing(absent) == before.listing(absent)

  filter_same(
    before.kept,
    held => after.is_listed(held.id) and not absent.has(held.id),
    held => before.is_listed(held.id) and not absent.has(held.id),
  )
}
