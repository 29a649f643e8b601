// Why taking corrections back leaves what the others alone would have.

part of history

// Whether this history stands for the corrections that were `made` before its flurry, and haven't
// been taken back. Whichever listed ones go next, what's left in force is what the rest would give.
pub spec fn History.replays(self, curve: Curve, options: Options, made: [Correction]) -> Bool {
  @is_judged_by(curve, options)
    and (every held in made { @flurry?.entry.correction.id != held.id })
    and ledger_replays(@ledger, curve, options, made)
}

spec fn ledger_replays(ledger: Ledger, curve: Curve, options: Options, made: [Correction]) -> Bool {
  opaque

  (every held in ledger.kept() { made.has(held) }) and every gone: AnyIds {
    if every held in made { not gone.ids.has(held.id) or ledger.is_listed(held.id) } {
      ledger.without(gone.ids)
        == rules.replayed(curve, options, made.filter(held => not gone.ids.has(held.id)))
    }
  }
}

// Those that were made, once the flurry has ended.
pub spec fn History.made_by_its_end(self, made: [Correction]) -> [Correction] {
  flurry = @flurry else return made
  made.filter(held => not flurry.taken_back.has(held.id)) + [flurry.entry.correction]
}

proof fn a_flurry_replays(
  history: History,
  curve: Curve,
  options: Options,
  made: [Correction],
  gone: [CorrectionId],
) {
  spec all = history.made_by_its_end(made)

  require history.holds_together(), history.replays(curve, options, made)
  require every held in all {
    not gone.has(held.id) or history.on_list().any(listed => listed.id == held.id)
  }

  claim history.could_take_back(gone)
  claim history.without(gone)
    == rules.replayed(curve, options, all.filter(held => not gone.has(held.id)))

  absent = AnyIds { ids: gone + history.set_aside() }.ids
  rest = made.filter(held => not absent.has(held.id))
  prove every held in history.all() { history.set_aside().has(held.id) or all.has(held) }
  prove every id in gone {
    not history.has_id(id) or history.all().any(held => held.id == id)
  }

  prove every held in made { not absent.has(held.id) or history.ledger.is_listed(held.id) }
  prove history.ledger.without(absent) == rules.replayed(curve, options, rest)
  a_flurry_retires_by_the_rules(history, curve, options, gone, absent)
  if history.flurry is some(flurry) {
    filter_twice(
      made,
      held => not flurry.taken_back.has(held.id),
      held => not gone.has(held.id),
      held => not absent.has(held.id),
    )
    filter_join(
      made.filter(held => not flurry.taken_back.has(held.id)),
      [flurry.entry.correction],
      held => not gone.has(held.id),
    )
    prove all.filter(held => not gone.has(held.id))
      == if gone.has(flurry.entry.correction.id) { rest } else { rest + [flurry.entry.correction] }
    prove (rest + [flurry.entry.correction])[..rest.size] == rest
  }
}

pub proof fn what_is_in_force_replays(
  history: History,
  curve: Curve,
  options: Options,
  made: [Correction],
) {
  require history.holds_together(), history.replays(curve, options, made)
  claim history.corrections == rules.replayed(curve, options, history.made_by_its_end(made))

  a_flurry_replays(history, curve, options, made, [])
}

proof fn an_ended_flurry_replays(
  history: History,
  ended: Ledger,
  curve: Curve,
  options: Options,
  made: [Correction],
) {
  spec all = history.made_by_its_end(made)

  require history.holds_together(),
    history.replays(curve, options, made),
    history.ends_as(ended),
    ended.is_sound()

  claim ledger_replays(ended, curve, options, all)

  prove every held in ended.kept() { all.has(held) }
  prove every id: CorrectionId {
    if ended.is_listed(id) { history.on_list().any(listed => listed.id == id) }
  }

  prove every gone: AnyIds {
    if every held in all { not gone.ids.has(held.id) or ended.is_listed(held.id) } {
      ended.without(gone.ids)
        == rules.replayed(curve, options, all.filter(held => not gone.ids.has(held.id)))
    }
  } by {
    a_flurry_replays(history, curve, options, made, gone.ids)
  }
}

// Whether this is that history after an adjustment, which goes on with its flurry or starts one.
pub spec fn History.is_adjusted_from(
  self,
  before: History,
  curve: Curve,
  options: Options,
) -> Bool {
  @is_judged_by(curve, options)
    and @flurry is some(flurry)
    and if before.flurry?.entry.correction.id == flurry.entry.correction.id {
      identical(@ledger, before.ledger)
    } else {
      before.ends_as(@ledger)
    }
}

pub proof fn an_adjustment_replays(
  before: History,
  after: History,
  curve: Curve,
  options: Options,
  made: [Correction],
) {
  spec is_same_flurry = before.flurry?.entry.correction.id == after.flurry?.entry.correction.id

  require before.holds_together(), after.holds_together(), before.replays(curve, options, made)
  require after.is_adjusted_from(before, curve, options)
  require every held in made { after.flurry?.entry.correction.id != held.id }

  claim after.replays(
    curve,
    options,
    if is_same_flurry { made } else { before.made_by_its_end(made) },
  )

  if not is_same_flurry {
    an_ended_flurry_replays(before, after.ledger, curve, options, made)
  }
}

// Whether this is that history with a listed correction taken back.
pub spec fn History.is_withdrawn_from(self, before: History, id: CorrectionId) -> Bool {
  if before.flurry?.entry.correction.id == id {
    @flurry is none and any ended: Ledger {
      before.ends_as(ended) and ended.is_sound() and lacks_only(@ledger, ended, id)
    }
  } else {
    @goes_on_from(before)
      and @set_aside() == before.set_aside()
      and lacks_only(@ledger, before.ledger, id)
  }
}

spec fn lacks_only(after: Ledger, before: Ledger, id: CorrectionId) -> Bool {
  opaque

  before.is_listed(id)
    and (every held in after.kept() { before.kept().has(held) and held.id != id })
    and (every other: CorrectionId {
      if after.is_listed(other) { before.is_listed(other) }
    })
    and every gone: AnyIds {
      if every held in before.kept() {
        held.id == id or not gone.ids.has(held.id) or after.is_listed(held.id)
      } {
        after.without(gone.ids) == before.without(gone.ids + [id])
      }
    }
}

pub proof fn taking_back_replays(
  before: History,
  after: History,
  curve: Curve,
  options: Options,
  made: [Correction],
  id: CorrectionId,
) {
  spec all = if before.flurry?.entry.correction.id == id {
    before.made_by_its_end(made)
  } else {
    made
  }

  require before.holds_together(),
    before.replays(curve, options, made),
    after.is_withdrawn_from(before, id)

  claim after.replays(curve, options, all.filter(held => held.id != id))

  if before.flurry?.entry.correction.id == id {
    prove every ended: Ledger {
      if before.ends_as(ended) and ended.is_sound() and lacks_only(after.ledger, ended, id) {
        ledger_replays(after.ledger, curve, options, all.filter(held => held.id != id))
      }
    } by {
      an_ended_flurry_replays(before, ended, curve, options, made)
      what_lacks_one_replays(ended, after.ledger, curve, options, all, id)
    }
  } else {
    what_lacks_one_replays(before.ledger, after.ledger, curve, options, made, id)
  }
}

proof fn what_lacks_one_replays(
  before: Ledger,
  after: Ledger,
  curve: Curve,
  options: Options,
  made: [Correction],
  id: CorrectionId,
) {
  spec others = made.filter(held => held.id != id)

  require ledger_replays(before, curve, options, made), lacks_only(after, before, id)

  claim ledger_replays(after, curve, options, others)

  prove every gone: AnyIds {
    if every held in others { not gone.ids.has(held.id) or after.is_listed(held.id) } {
      after.without(gone.ids)
        == rules.replayed(curve, options, others.filter(held => not gone.ids.has(held.id)))
    }
  } by {
    more = AnyIds { ids: gone.ids + [id] }.ids
    prove after.without(gone.ids) == before.without(more)
    filter_twice(
      made,
      held => held.id != id,
      held => not gone.ids.has(held.id),
      held => not more.has(held.id),
    )
  }
}
