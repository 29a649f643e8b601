// What it means to put copies before a history's corrections, and why that costs it none.

part of history

// Whether these fit one curve, and have ids of their own.
spec fn History.can_put_first(self, copies: [Correction]) -> Bool {
  (every held in copies { not @has_id(held.id) }) and every i, a in copies {
    every j in 0..i { a.id != copies[j].id and a.can_stand_with(copies[j]) }
  }
}

// The copies that none of its corrections contradicts, in force or retired. Those that are gone, or
// that the flurry has taken back, don't count.
pub spec fn History.spares(
  self,
  curve: Curve,
  options: Options,
  copies: [Correction],
  gone: [CorrectionId],
) -> [Correction] {
  copies.filter(held => every own in @all() {
    gone.has(own.id) or @set_aside().has(own.id) or not rules.clash(curve, options, held, own)
  })
}

// Whether it has all that was in force, or would be after any taking back, with or without the
// flurry.
pub spec fn History.loses_nothing_of(self, before: History) -> Bool {
  every gone: AnyIds {
    (every held in before.without(gone.ids) { @without(gone.ids).has(held) })
      and every held in before.ledger.without(gone.ids) { @ledger.without(gone.ids).has(held) }
  }
}

// Whether it has the same list and flurry.
pub spec fn History.lists_as(self, before: History) -> Bool {
  @on_list() == before.on_list()
    and @ledger.listing([]) == before.ledger.listing([])
    and @flurry?.correction == before.flurry?.correction
    and @set_aside() == before.set_aside()
}

// Whether whichever of its own are taken back, it has the rest after the copies that they spare.
pub spec fn History.is_copied_into(
  self,
  before: History,
  curve: Curve,
  options: Options,
  copies: [Correction],
) -> Bool {
  every gone: AnyIds {
    if every id in gone.ids { before.on_list().any(held => held.id == id) } {
      @without(gone.ids)
        == before.spares(curve, options, copies, gone.ids) + before.without(gone.ids)
    }
  }
}

// Whether it's that history after `older`, each of which is retired by all that contradict it.
spec fn History.starts_with(
  self,
  older: [Correction],
  before: History,
  curve: Curve,
  options: Options,
) -> Bool {
  @ledger.kept == older + before.ledger.kept
    and @flurry?.correction == before.flurry?.correction
    and @set_aside() == before.set_aside()
    and @overfills() == before.overfills()
    and @ledger.follows(older, before.ledger)
    and (every held in older {
      every own in before.ledger.kept {
        @ledger.retires(own.id, held.id) == rules.clash(curve, options, held, own)
      }
    })
    and if @flurry is some(now) and before.flurry is some(earlier) {
      every id: CorrectionId {
        now.contradicted.has(id)
          == (earlier.contradicted.has(id) or any held in older {
            held.id == id and rules.clash(curve, options, held, now.correction)
          })
      }
    }
}

proof fn putting_first_is_coherent(
  before: History,
  after: History,
  curve: Curve,
  options: Options,
  older: [Correction],
) {
  require before.is_coherent(), before.fits_the_list(), before.can_put_first(older)
  require after.starts_with(older, before, curve, options)
  claim after.is_coherent()
  claim after.lists_as(before) and after.fits_the_list()
  claim after.all() == older + before.all()

  prove every held in older {
    every own in before.all() {
      own.can_stand_with(held) or rules.clash(curve, options, held, own)
    }
  } by {
    what_cannot_stand_clashes(curve, options, held, own)
  }

  following_is_sound(before.ledger, after.ledger, older)
  following_changes_no_list(before.ledger, after.ledger, older, [])
  following_changes_no_list(before.ledger, after.ledger, older, before.set_aside())
}

proof fn putting_first_loses_nothing(
  before: History,
  after: History,
  curve: Curve,
  options: Options,
  older: [Correction],
) {
  require before.is_coherent(), before.can_put_first(older)
  require after.starts_with(older, before, curve, options), after.all() == older + before.all()
  claim after.loses_nothing_of(before)
}

// `older` is the copies that no final one contradicts.
proof fn what_putting_first_leaves(
  before: History,
  after: History,
  curve: Curve,
  options: Options,
  copies: [Correction],
  older: [Correction],
  gone: [CorrectionId],
) {
  require before.is_coherent(), before.can_put_first(older)
  require older == copies.filter(held => not before.rules_out(curve, options, held))
  require after.starts_with(older, before, curve, options), after.all() == older + before.all()
  require every id in gone { before.on_list().any(held => held.id == id) }
  claim after.without(gone) == before.spares(curve, options, copies, gone) + before.without(gone)

  prove every id in gone + before.set_aside() {
    before.ledger.is_listed(id) or before.flurry?.correction.id == id
  }

  prove every held in older {
    after.stands(held.id, gone) == every own in before.all() {
      gone.has(own.id)
        or before.set_aside().has(own.id)
        or not rules.clash(curve, options, held, own)
    }
  }

  filter_join(older, before.all(), held => after.stands(held.id, gone))
  filter_same(
    before.all(),
    held => after.stands(held.id, gone),
    held => before.stands(held.id, gone),
  )
  filter_twice(
    copies,
    held => not before.rules_out(curve, options, held),
    held => after.stands(held.id, gone),
    held => every own in before.all() {
      gone.has(own.id)
        or before.set_aside().has(own.id)
        or not rules.clash(curve, options, held, own)
    },
  )
}

// Whether a final correction contradicts this copy.
spec fn History.rules_out(self, curve: Curve, options: Options, held: Correction) -> Bool {
  any own in @ledger.kept {
    not @ledger.is_listed(own.id) and rules.clash(curve, options, held, own)
  }
}

pub proof fn those_in_force_can_stand_together(history: History) {
  require history.holds_together()
  claim every i, a in history.corrections {
    every j in 0..i { a.can_stand_with(history.corrections[j]) }
  }

  filter_keeps_order(
    history.all(),
    held => history.stands(held.id, []),
    (b, a) => a.can_stand_with(b) or history.retires(a.id, b.id),
  )
}
