// Recording an adjustment, which moves the flurry or starts a new one.

part of history

// What a flurry of adjustments has done so far. A later adjustment of the same flurry has the same
// correction id, and its outcome replaces this one. Each list is oldest first.
pub data Outcome {
  correction: Correction,

  // Those that were in force before the flurry, and aren't now. Its correction contradicts each,
  // unless that's a copy which has been put out.
  retired: List<Correction>,

  // The recent ones that it takes back as a second thought. One that was in force is retired too.
  taken_back: List<Correction>,

  // Those that this brings back, and that its correction doesn't contradict.
  came_back: List<Correction>,
}

// Adds an adjustment. If it continues a flurry, it takes that correction's place and id.
pub fn History.record(
  edit self,
  curve: Curve,
  options: Options,
  adjustment: Correction,
) -> Outcome {
  proved require @holds_together() and not @stores_id(adjustment.id)
  spec was = old self
  claim @holds_together() and @corrections.has(result.correction)
  claim @adds_only(was, [result.correction])
  claim if was.is_sound(curve.limits) and curve.limits.has(adjustment.setting) {
    @is_sound(curve.limits)
  }

  claim every id: CorrectionId {
    (if @stores_id(id) { was.stores_id(id) or id == adjustment.id })
      and if @has_live_id(id) { was.has_live_id(id) or id == adjustment.id }
  }

  claim if result.correction.id == adjustment.id {
    (every id in was.taken_back() { not @stores_id(id) })
      and every held in was.corrections { @corrections.has(held) or result.retired.has(held) }
  } else {
    was.corrections.any(held => held.id == result.correction.id)
  }

  claim result.correction == Correction { ..adjustment, id: result.correction.id }
  claim if was.flurry is some(flurry)
      and rules.are_close(
        curve,
        options,
        (flurry.correction().condition, flurry.correction().at),
        (adjustment.condition, adjustment.at),
      ) {
    result.correction.id == flurry.id()
  } else {
    result.correction.id == adjustment.id
  }

  claim @is_adjusted_from(was, curve, options) and @follows_from(result, curve, options)

  var correction = adjustment, since = List<Event>(), gained = List<CorrectionId>()
  if @flurry is some(flurry) and continues_flurry(curve, options, flurry.correction(), adjustment) {
    correction.id = flurry.id()
    since = rejudged(curve, options, correction, @ledger.listed(), flurry.since)
    gained = flurry.gained
    proof a_flurry_can_move(self, curve, options, correction, since)
  } else {
    @end_flurry()
    proof a_flurry_can_start(was, self, correction)
  }

  spec later = since
  prove every held: Correction {
    if held != correction
        and (@ledger.listed_spec([]).has(held)
          or is_unremoved(@ledger.has_unremoved(held), later, held)) {
      was.is_live(held)
    }
  }

  proof what_a_history_has(was)
  proof what_a_history_lists(was)
  prove every id in was.taken_back() { was.stores_id(id) }
  prove was.flurry?.id() != adjustment.id
  outcome = @set_flurry(curve, options, correction, since, gained)
  proof if @flurry is some(flurry) { what_a_flurry_brings(flurry) }
  outcome
}

// A sudden change of condition, as in a tunnel, starts a new correction. The pause is measured in
// either direction, since a clock can be set back.
fn continues_flurry(
  curve: Curve,
  options: Options,
  previous: Correction,
  next: Correction,
) -> Bool {
  claim result
    == rules.are_close(curve, options, (previous.condition, previous.at), (next.condition, next.at))

  (next.at - previous.at).abs() <= options.flurry_gap
    and curve.is_within(options.reach_percent, previous.condition, next.condition)
}

// Makes this correction the flurry's, in place of any that it had.
fn History.set_flurry(
  edit self,
  curve: Curve,
  options: Options,
  correction: Correction,
  take since: List<Event>,
  take gained: List<CorrectionId>,
) -> Outcome {
  proved require @holds_together() and @can_set_flurry(correction, since)
  claim @holds_together() and @corrections.has(correction) and result.correction == correction
  claim identical(@ledger, old @ledger) and @since() == old since
  claim @is_judged_by(curve, options) and @follows_from(result, curve, options)

  listed = @ledger.listed()
  taken_back = second_thoughts(curve, options, listed, correction)
  flurry = Flurry {
    entry: judged(curve, options, @ledger.stored(), correction),
    taken_back: taken_back.map(held => held.id),
    overfills: taken_back.is_empty() and listed.size == most_listed,
    since,
    gained,
  }

  // Most of the time goes on replaying the ledger, so that's only done where it has to be.
  earlier = if @flurry is none { @corrections } else { @ledger.in_force() }
  left = if taken_back.is_empty() { earlier } else { @ledger.in_force(flurry.taken_back) }
  prove earlier == @ledger.in_force_spec([]) and left == @ledger.in_force_spec(flurry.taken_back)
  @corrections = replay(left, flurry.events(), flurry.taken_back)
  @flurry = flurry
  proof a_flurry_fits(self, flurry, curve, options, taken_back)
  proof what_a_flurry_retires(self, flurry, curve, options)
  before = flurry.baseline(earlier)
  proof what_a_history_has(self)
  prove every held in before { flurry.counts(earlier, held) and @stored_spec().has(held) }
  retired = lacking(before, @corrections)
  proof filter_same(
    @corrections,
    held => not (before + [correction]).has(held),
    held => held != correction and not flurry.counts(earlier, held),
  )
  came_back = lacking(@corrections, before + [correction])
  Outcome { correction, retired, taken_back, came_back }
}

// What an adjustment's outcome compares with: those in force before the flurry, and the copies that
// have come since, if they'd be in force without it or have been put in force during it.
fn Flurry.baseline(self, earlier: [Correction]) -> List<Correction> {
  proved require are_told_apart(earlier + corrections_in_spec(@since))
  claim every held: Correction { result.has(held) == @counts(earlier, held) }
  claim if @since.is_empty() { result == earlier }

  without_it = replay(earlier, @since, [])
  if @since.is_empty() { return without_it }
  copies = corrections_in(@since.reversed())
  proof what_is_brought(@since.reversed())
  proof what_is_brought(@since)
  proof what_is_in_force_is_unremoved(earlier, @since, [])
  prove every held: Correction { copies.has(held) == corrections_in_spec(@since).has(held) }
  prove every held in without_it + copies { (earlier + corrections_in_spec(@since)).has(held) }
  (copy_ids, ids) = (ids_of(copies), ids_of(without_it))
  prove every held in copies { ids.has(held.id) == without_it.has(held) }
  prove every held in without_it { copy_ids.has(held.id) == copies.has(held) }
  gained = Set.of(@gained)
  copies.filter(held => ids.has(held.id) or gained.has(held.id))
    + without_it.filter(held => not copy_ids.has(held.id))
}

// Those of the corrections that the others lack.
fn lacking(corrections: [Correction], others: [Correction]) -> List<Correction> {
  proved require every a in others {
    every b in corrections { a.id != b.id or a == b }
  }

  claim result == corrections.filter(held => not others.has(held))

  known = ids_of(others)
  proof filter_same(corrections, held => not known.has(held.id), held => not others.has(held))
  corrections.filter(held => not known.has(held.id))
}
