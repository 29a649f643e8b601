// Why taking corrections back leaves what the others alone would have.

part of history

// Whether this history has no copies, and stands for the choices that were made before its flurry
// and haven't been taken back. Whichever listed ones go next, what's left in force is what the rest
// would give.
pub spec fn History.replays(self, curve: Curve, options: Options, choices: [Correction]) -> Bool {
  @is_judged_by(curve, options)
    and @since().is_empty()
    and not @ledger.has_copies()
    and (every held in choices { @flurry?.id() != held.id })
    and ledger_replays(@ledger, curve, options, choices)
}

spec fn ledger_replays(
  ledger: Ledger,
  curve: Curve,
  options: Options,
  choices: [Correction],
) -> Bool {
  opaque

  (every held in ledger.stored_spec() { choices.has(held) }) and every gone: AnyIds {
    if ledger.lists(gone.ids) {
      ledger.in_force_spec(gone.ids)
        == rules.replayed(curve, options, choices.filter(held => not gone.ids.has(held.id)))
    }
  }
}

// Those that were made, once the flurry has ended.
pub spec fn History.made_by_its_end(self, choices: [Correction]) -> [Correction] {
  flurry = @flurry else return choices
  choices.filter(held => not flurry.taken_back.has(held.id)) + [flurry.correction()]
}

proof fn a_flurry_replays(
  history: History,
  curve: Curve,
  options: Options,
  choices: [Correction],
  gone: [CorrectionId],
) {
  spec all = history.made_by_its_end(choices)

  require history.holds_together(), history.replays(curve, options, choices)
  require history.could_take_back(gone)

  claim history.in_force_spec(gone)
    == rules.replayed(curve, options, all.filter(held => not gone.has(held.id)))

  (ledger, taken_back) = (history.ledger, gone + history.taken_back())
  listed = AnyIds { ids: taken_back.filter(id => history.flurry?.id() != id) }.ids
  rest = choices.filter(held => not taken_back.has(held.id))
  what_a_history_lists(history)
  filter_same(choices, held => not taken_back.has(held.id), held => not listed.has(held.id))
  prove ledger.lists(listed)
    and ledger.in_force_spec(listed) == rules.replayed(curve, options, rest)
  what_is_brought(ledger.events)
  prove every event in ledger.events { event.treats_alike(taken_back, listed) } by {
    prove every held in event.corrections_spec() {
      ledger.stored_spec().has(held) and not is_copied(ledger.events, held)
    }

    if event is :copied(copies) and copies.size > 0 {
      prove event.corrections_spec().has(copies[0].correction)
    }

    if history.flurry is some(flurry) { a_flurry_has_its_own_ids(history, flurry) }
  }

  only_the_involved_matter(ledger.settled, ledger.events, taken_back, listed)
  if history.flurry is some(flurry) {
    a_flurry_has_its_own_ids(history, flurry)
    a_flurry_comes_midway(history, flurry, gone)
    if gone.has(flurry.id()) {
      filter_all(
        ledger.in_force_spec(taken_back),
        held => not ledger.is_copy_of(held, flurry.correction()),
      )
    } else {
      a_flurry_leaves_by_the_rules(history, flurry, curve, options, taken_back)
    }

    filter_twice(
      choices,
      held => not flurry.taken_back.has(held.id),
      held => not gone.has(held.id),
      held => not taken_back.has(held.id),
    )
    filter_join(
      choices.filter(held => not flurry.taken_back.has(held.id)),
      [flurry.correction()],
      held => not gone.has(held.id),
    )
    prove all.filter(held => not gone.has(held.id))
      == if gone.has(flurry.id()) { rest } else { rest + [flurry.correction()] }
    prove (rest + [flurry.correction()])[..rest.size] == rest
  }
}

pub proof fn what_is_in_force_replays(
  history: History,
  curve: Curve,
  options: Options,
  choices: [Correction],
) {
  require history.holds_together(), history.replays(curve, options, choices)
  claim history.corrections == rules.replayed(curve, options, history.made_by_its_end(choices))

  a_flurry_replays(history, curve, options, choices, [])
}

proof fn an_ended_flurry_replays(
  history: History,
  ended: Ledger,
  curve: Curve,
  options: Options,
  choices: [Correction],
) {
  spec all = history.made_by_its_end(choices)

  require history.holds_together(), history.replays(curve, options, choices), history.ends_as(ended)

  claim ledger_replays(ended, curve, options, all)

  if history.flurry is some(flurry) { what_a_flurry_brings(flurry) }

  prove every held in ended.stored_spec() {
    not history.taken_back().has(held.id)
      and (choices.has(held) or history.flurry?.correction() == held)
  }

  what_a_ledger_lists(ended, [])
  prove every gone: AnyIds {
    if ended.lists(gone.ids) {
      ended.in_force_spec(gone.ids)
        == rules.replayed(curve, options, all.filter(held => not gone.ids.has(held.id)))
    }
  } by {
    a_flurry_replays(history, curve, options, choices, gone.ids)
  }
}

pub proof fn an_adjustment_replays(
  before: History,
  now: History,
  curve: Curve,
  options: Options,
  choices: [Correction],
) {
  spec is_same_flurry = before.flurry?.id() == now.flurry?.id()

  require before.holds_together(), now.holds_together(), before.replays(curve, options, choices)
  require now.is_adjusted_from(before, curve, options)
  require every held in choices { now.flurry?.id() != held.id }

  claim now.replays(
    curve,
    options,
    if is_same_flurry { choices } else { before.made_by_its_end(choices) },
  )

  if not is_same_flurry {
    an_ended_flurry_replays(before, now.ledger, curve, options, choices)
  }
}

pub proof fn taking_back_replays(
  before: History,
  now: History,
  curve: Curve,
  options: Options,
  choices: [Correction],
  id: CorrectionId,
) {
  spec all = if before.flurry?.id() == id { before.made_by_its_end(choices) } else { choices }

  require before.holds_together(),
    before.replays(curve, options, choices),
    now.is_withdrawn_from(before, id)

  claim now.replays(curve, options, all.filter(held => held.id != id))

  if before.flurry?.id() == id {
    prove every ended: Ledger {
      if before.ends_as(ended) and lacks_only(now.ledger, ended, id) {
        ledger_replays(now.ledger, curve, options, all.filter(held => held.id != id))
      }
    } by {
      an_ended_flurry_replays(before, ended, curve, options, choices)
      what_lacks_one_replays(ended, now.ledger, curve, options, all, id)
    }
  } else {
    what_lacks_one_replays(before.ledger, now.ledger, curve, options, choices, id)
  }
}

proof fn what_lacks_one_replays(
  before: Ledger,
  now: Ledger,
  curve: Curve,
  options: Options,
  choices: [Correction],
  id: CorrectionId,
) {
  spec others = choices.filter(held => held.id != id)

  require ledger_replays(before, curve, options, choices), lacks_only(now, before, id)

  claim ledger_replays(now, curve, options, others)

  prove every gone: AnyIds {
    if now.lists(gone.ids) {
      now.in_force_spec(gone.ids)
        == rules.replayed(curve, options, others.filter(held => not gone.ids.has(held.id)))
    }
  } by {
    more = AnyIds { ids: gone.ids + [id] }.ids
    filter_twice(
      choices,
      held => held.id != id,
      held => not gone.ids.has(held.id),
      held => not more.has(held.id),
    )
  }
}
