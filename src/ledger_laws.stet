// What a ledger means, and why each change keeps it sound.

part of ledger

// Unlike a claim about every List, one about every one of these covers two lists that are joined.
pub spec data AnyIds { ids: List<CorrectionId> }

pub spec fn Ledger.listing(self, absent: [CorrectionId]) -> [Correction] {
  made_in(@events).filter(held => @is_listed(held.id) and not absent.has(held.id))
}

pub spec fn Ledger.without(self, absent: [CorrectionId]) -> [Correction] {
  after(@settled, @events, absent)
}

pub spec fn Ledger.has_id(self, id: CorrectionId) -> Bool {
  any held in @kept() { held.id == id }
}

pub spec fn Ledger.is_sound(self) -> Bool { have_distinct_ids(@kept()) and @is_usable() }

pub proof fn absent_ones_leave_the_list(ledger: Ledger, absent: [CorrectionId]) {
  claim ledger.listing(absent) == ledger.listing([]).filter(held => not absent.has(held.id))
}
