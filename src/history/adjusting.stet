// Recording an adjustment, which moves the flurry or starts a new one.

part of history

// What a flurry of adjustments has done so far. A later adjustment of the same flurry has the same
// correction id, and its outcome replaces this one. Each list is oldest first.
pub data Outcome {
  correction: Correction,

  // Those that were in force before the flurry, and aren't now. Its correction contradicts each,
  // unless that's a copy which has been put out.
  retired: List<Correction>,

  // The recent ones that it takes back as a second thought. One that was in force is retired too.
  taken_back: List<Correction>,

  // Those that this brings back, and that its correction doesn't contradict.
  came_back: List<Correction>,
}

// Adds an adjustment. If it continues a flurry, it takes that correction's place and id.
pub fn History.record(
  edit self,
  curve: Curve,
  options: Options,
  adjustment: Correction,
) -> Outcome {
  proved require @holds_together() and not @stores_id(adjustment.id)
  spec was = old self
  claim @holds_together() and @corrections.has(result.correction) and not @is_blank()
  claim result.correction == Correction { ..adjustment, id: was.id_for(curve, options, adjustment) }
  claim @is_adjusted_from(was, curve, options) and @follows_from(result, curve, options)
  claim @stays_tidy(was)
  claim @adds_just_the_outcome(was, result, adjustment.id, curve.limits) by {
    what_recording_does(was, self, result, curve, options, adjustment.id)
  }

  var correction = adjustment, since = List<Event>(), gained = List<CorrectionId>()
  if @flurry is some(flurry) and continues_flurry(curve, options, flurry.correction(), adjustment) {
    correction.id = flurry.id()
    since = rejudged(curve, options, correction, @ledger.listed(), flurry.since)
    gained = flurry.gained
  } else {
    @end_flurry()
  }

  proof a_flurry_can_be_set(was, self, curve, options, correction, since)
  @set_flurry(curve, options, correction, since, gained)
}

// A sudden change of condition, as in a tunnel, starts a new correction. The pause is measured in
// either direction, since a clock can be set back.
fn continues_flurry(
  curve: Curve,
  options: Options,
  previous: Correction,
  next: Correction,
) -> Bool {
  claim result
    == rules.are_close(curve, options, (previous.condition, previous.at), (next.condition, next.at))

  (next.at - previous.at).abs() <= options.flurry_gap
    and curve.is_within(options.reach_percent, previous.condition, next.condition)
}

// Makes this correction the flurry's, in place of any that it had.
fn History.set_flurry(
  edit self,
  curve: Curve,
  options: Options,
  correction: Correction,
  take since: List<Event>,
  take gained: List<CorrectionId>,
) -> Outcome {
  proved require @holds_together() and @can_set_flurry(correction, since)
  claim @holds_together() and @corrections.has(correction) and result.correction == correction
  claim identical(@ledger, old @ledger) and @since() == old since
  claim @is_judged_by(curve, options) and @follows_from(result, curve, options)

  listed = @ledger.listed()
  taken_back = second_thoughts(curve, options, listed, correction)
  flurry = Flurry {
    entry: judged(curve, options, @ledger.stored(), correction),
    taken_back: taken_back.map(held => held.id),
    overfills: taken_back.is_empty() and listed.size == most_listed,
    since,
    gained,
  }

  // Most of the time goes on replaying the ledger, so that's only done where it has to be.
  earlier = if @flurry is none { @corrections } else { @ledger.in_force() }
  left = if taken_back.is_empty() { earlier } else { @ledger.in_force(flurry.taken_back) }
  @corrections = replay(left, flurry.events(), flurry.taken_back)
  @flurry = flurry
  proof what_setting_a_flurry_does(self, flurry, curve, options, taken_back)
  flurry.outcome(earlier, @corrections, taken_back)
}

// Compares those that are in force now with those that were before the flurry.
fn Flurry.outcome(
  self,
  earlier: [Correction],
  now: [Correction],
  take taken_back: List<Correction>,
) -> Outcome {
  proved require are_told_apart(earlier + corrections_in_spec(@since) + now + [@correction()])
  claim result.taken_back == old taken_back and @reports(result, earlier, now)

  (correction, before) = (@correction(), @baseline(earlier))
  proof what_a_baseline_tells(self, earlier, now, before)
  retired = lacking(before, now)
  came_back = lacking(now, before + [correction])
  Outcome { correction, retired, taken_back, came_back }
}

// What an adjustment's outcome compares with: those in force before the flurry, and the copies that
// have come since, if they'd be in force without it or have been put in force during it.
fn Flurry.baseline(self, earlier: [Correction]) -> List<Correction> {
  proved require are_told_apart(earlier + corrections_in_spec(@since))
  claim every held: Correction { result.has(held) == @counts(earlier, held) }
  claim if @since.is_empty() { result == earlier }

  without_it = replay(earlier, @since, [])
  if @since.is_empty() { return without_it }
  copies = corrections_in(@since.reversed())
  proof what_is_brought(@since.reversed())
  proof what_is_brought(@since)
  proof what_is_in_force_is_unremoved(earlier, @since, [])
  prove every held: Correction { copies.has(held) == corrections_in_spec(@since).has(held) }
  prove every held in without_it + copies { (earlier + corrections_in_spec(@since)).has(held) }
  (copy_ids, ids) = (ids_of(copies), ids_of(without_it))
  prove every held in copies { ids.has(held.id) == without_it.has(held) }
  prove every held in without_it { copy_ids.has(held.id) == copies.has(held) }
  gained = Set.of(@gained)
  copies.filter(held => ids.has(held.id) or gained.has(held.id))
    + without_it.filter(held => not copy_ids.has(held.id))
}

// Those of the corrections that the others lack.
fn lacking(corrections: [Correction], others: [Correction]) -> List<Correction> {
  proved require every a in others {
    every b in corrections { a.id != b.id or a == b }
  }

  claim result == corrections.filter(held => not others.has(held))

  known = ids_of(others)
  proof filter_same(corrections, held => not known.has(held.id), held => not others.has(held))
  corrections.filter(held => not known.has(held.id))
}
