// What it means for an entry to be judged, and why judging it again leaves no trace.

part of contradiction

pub spec fn is_judged(entry: Entry, curve: Curve, options: Options, earlier: [Correction]) -> Bool {
  every older in earlier {
    entry.spares(older) != rules.clash(curve, options, older, entry.correction)
  }
}

pub spec fn has_originals(entry: Entry, listed: [Correction]) -> Bool {
  every id: CorrectionId {
    entry.originals.has(id)
      == any own in listed { own.id == id and own.is_same_choice(entry.correction) }
  }
}

spec fn is_rejudged(
  entry: Entry,
  before: Entry,
  curve: Curve,
  options: Options,
  moved: Correction,
  listed: [Correction],
) -> Bool {
  entry.correction == before.correction
    and has_originals(entry, listed + [moved])
    and every id: CorrectionId {
      entry.too_close.has(id)
        == if id == moved.id {
          entry.correction.can_stand_with(moved)
            and rules.clash(curve, options, moved, entry.correction)
        } else {
          before.too_close.has(id)
        }
    }
}

// Whether they're the same events, with each copy judged against where the flurry has moved to.
pub spec fn are_rejudged(
  events: [Event],
  before: [Event],
  curve: Curve,
  options: Options,
  moved: Correction,
  listed: [Correction],
) -> Bool {
  events.size == before.size and every at, event in events {
    match (event, before[at]) {
      (:copied(copies), :copied(earlier)) => copies.size == earlier.size
        and every i, entry in copies {
          is_rejudged(entry, earlier[i], curve, options, moved, listed)
        }
      else => event == before[at]
    }
  }
}

pub proof fn rejudging_brings_the_same(
  events: [Event],
  before: [Event],
  curve: Curve,
  options: Options,
  moved: Correction,
  listed: [Correction],
) {
  require are_rejudged(events, before, curve, options, moved, listed)
  claim corrections_in_spec(events) == corrections_in_spec(before)
  claim if each_fits(before) { each_fits(events) }
  claim every id: CorrectionId {
    if can_come_after(before, id) { can_come_after(events, id) }
  }

  claim every held: Correction {
    is_unremoved(true, events, held) == is_unremoved(true, before, held)
      and is_unremoved(false, events, held) == is_unremoved(false, before, held)
  }

  if events.last() is some(last) {
    rejudging_brings_the_same(
      events[..events.size - 1],
      before[..before.size - 1],
      curve,
      options,
      moved,
      listed,
    )
    prove last.corrections_spec() == before[before.size - 1].corrections_spec()
  }
}

// How copies were judged against where a flurry strayed leaves no trace.
pub proof fn rejudging_twice(
  first: [Event],
  strayed: [Event],
  events: [Event],
  curve: Curve,
  options: Options,
  detour: Correction,
  moved: Correction,
  listed: [Correction],
) {
  require detour.id == moved.id, are_rejudged(strayed, first, curve, options, detour, listed)
  require are_rejudged(events, strayed, curve, options, moved, listed)
  claim are_rejudged(events, first, curve, options, moved, listed)
}

pub proof fn either_rejudging_will_do(
  first: [Event],
  one: [Event],
  other: [Event],
  curve: Curve,
  options: Options,
  moved: Correction,
  listed: [Correction],
  case: Case,
) {
  require are_rejudged(one, first, curve, options, moved, listed),
    are_rejudged(other, first, curve, options, moved, listed)
  claim replay_spec(case.start, one, case.taken_back)
    == replay_spec(case.start, other, case.taken_back)

  if first.size > 0 {
    last = first.size - 1
    either_rejudging_will_do(
      first[..last],
      one[..last],
      other[..last],
      curve,
      options,
      moved,
      listed,
      case,
    )
    in_force = replay_spec(case.start, one[..last], case.taken_back)
    if one[last] is :copied(these) and other[last] is :copied(those) {
      prove every at, entry in these {
        (every id: CorrectionId { entry.originals.has(id) == those[at].originals.has(id) })
          and every held in in_force { entry.spares(held) == those[at].spares(held) }
      }

      like_copies_are_admitted_alike(these, those, in_force, case.taken_back)
    }
  }
}

proof fn like_copies_are_admitted_alike(
  these: [Entry],
  those: [Entry],
  in_force: [Correction],
  taken_back: [CorrectionId],
) {
  require these.size == those.size and every at, entry in these {
    entry.correction == those[at].correction
      and entry.gets_in(in_force, taken_back) == those[at].gets_in(in_force, taken_back)
  }

  claim let_in_spec(these, in_force, taken_back) == let_in_spec(those, in_force, taken_back)

  if these.size > 0 {
    like_copies_are_admitted_alike(
      these[..these.size - 1],
      those[..these.size - 1],
      in_force,
      taken_back,
    )
  }
}
