// What it means to put copies before a history's corrections, and why that costs it none.

part of history

// Whether these fit one curve, and have ids of their own.
spec fn History.can_put_first(self, copies: [Correction]) -> Bool {
  (every held in copies { not @has_id(held.id) }) and every i, a in copies {
    every j in 0..i { a.id != copies[j].id and a.can_stand_with(copies[j]) }
  }
}

// The copies that none of its corrections contradicts, in force or retired. Those that are gone, or
// that the flurry has taken back, don't count.
pub spec fn History.spares(
  self,
  curve: Curve,
  options: Options,
  copies: [Correction],
  gone: [CorrectionId],
) -> [Correction] {
  copies.filter(held => every own in @all() {
    gone.has(own.id) or @set_aside().has(own.id) or not rules.clash(curve, options, held, own)
  })
}

// Whether it has all that was in force, or would be after any taking back, with or without the
// flurry.
pub spec fn History.loses_nothing_of(self, before: History) -> Bool {
  every gone: AnyIds {
    (every held in before.without(gone.ids) { @without(gone.ids).has(held) })
      and every held in before.ledger.without(gone.ids) { @ledger.without(gone.ids).has(held) }
  }
}

// Whether it has the same list and flurry.
pub spec fn History.lists_as(self, before: History) -> Bool {
  @on_list() == before.on_list()
    and @ledger.listing([]) == before.ledger.listing([])
    and @flurry?.entry.correction == before.flurry?.entry.correction
    and @set_aside() == before.set_aside()
}

// Whether whichever of its own are taken back, it has the rest after the copies that they spare.
pub spec fn History.is_copied_into(
  self,
  before: History,
  curve: Curve,
  options: Options,
  copies: [Correction],
) -> Bool {
  every gone: AnyIds {
    if every id in gone.ids { before.on_list().any(held => held.id == id) } {
      @without(gone.ids)
        == before.spares(curve, options, copies, gone.ids) + before.without(gone.ids)
    }
  }
}

pub proof fn those_in_force_can_stand_together(history: History) {
  require history.holds_together()
  claim every i, a in history.corrections {
    every j in 0..i { a.can_stand_with(history.corrections[j]) }
  }
}
