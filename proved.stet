// Laws about several calls, stated through the package's own interface. Users can't import this.

import ./bend { Correction, CorrectionId, Learner, Outcome }
import ./src/history {
  a_tidy_history_keeps_nothing_in_vain, an_adjustment_replays, both_ways_end_alike,
  taking_back_replays, what_a_history_has, what_is_in_force_replays,
}
import ./src/rules
import ./src/shape

pub proof fn never_slopes_the_wrong_way(learner: Learner, context: Text, low: Int, high: Int) {
  require low <= high
  claim learner.setting(context, low) <= learner.setting(context, high)

  shape.never_falls(
    learner.default_curve,
    learner.options.reach_percent,
    learner.corrections(context),
    low,
    high,
  )
}

pub proof fn never_goes_against_the_person(learner: Learner, context: Text, condition: Int) {
  spec curve = learner.default_curve
  spec in_force = learner.corrections(context)
  claim if every held in in_force { held.setting > curve.setting(held.condition) } {
    learner.setting(context, condition) >= curve.setting(condition)
  }

  claim if every held in in_force { held.setting < curve.setting(held.condition) } {
    learner.setting(context, condition) <= curve.setting(condition)
  }

  shape.bends_the_way_it_was_turned(curve, learner.options.reach_percent, in_force, condition)
}

pub proof fn distant_conditions_get_the_default(learner: Learner, context: Text, condition: Int) {
  require every correction in learner.corrections(context) {
    not rules.reaches(learner.default_curve, learner.options.reach_percent, correction, condition)
  }

  claim learner.setting(context, condition) == learner.default_curve.setting(condition)

  shape.stays_local(
    learner.default_curve,
    learner.options.reach_percent,
    learner.corrections(context),
    condition,
  )
}

// Two learners have the same corrections within reach of a condition, and any others beyond it, as
// before and after a distant correction is made or removed. One gives more than the other only if
// order holds it up, or holds the other down.
pub proof fn distant_corrections_only_keep_order(
  one: Learner,
  other: Learner,
  context: Text,
  condition: Int,
) {
  spec curve = one.default_curve
  spec reach = one.options.reach_percent
  spec these = one.corrections(context)
  spec those = other.corrections(context)

  require other.default_curve == curve, other.options == one.options
  require every held in these {
    those.has(held) or shape.is_distant(curve, reach, held, condition)
  }

  require every held in those {
    these.has(held) or shape.is_distant(curve, reach, held, condition)
  }

  claim if one.setting(context, condition) > other.setting(context, condition) {
    shape.is_held_up(curve, reach, these, condition)
      or shape.is_held_down(curve, reach, those, condition)
  }

  shape.distant_corrections_only_keep_order(curve, reach, these, those, condition)
}

// A learner that has lost any of the corrections that an answer doesn't name gives the same
// setting.
pub proof fn an_explanation_is_complete(
  learner: Learner,
  lesser: Learner,
  context: Text,
  condition: Int,
) {
  require lesser.default_curve == learner.default_curve, lesser.options == learner.options
  require every kept in lesser.corrections(context) { learner.corrections(context).has(kept) }
  claim if learner.explain(context, condition).shaped_by
      .all(named => lesser.corrections(context).has(named)) {
    lesser.setting(context, condition) == learner.setting(context, condition)
  }

  shape.only_the_named_matter(
    learner.default_curve,
    learner.options.reach_percent,
    learner.corrections(context),
    lesser.corrections(context),
    condition,
  )
}

pub proof fn an_explanation_names_the_nearest_in_reach(
  learner: Learner,
  context: Text,
  condition: Int,
) {
  spec curve = learner.default_curve
  spec reach = learner.options.reach_percent
  spec in_force = learner.corrections(context)
  spec named = learner.explain(context, condition).shaped_by
  claim every held in named { shape.is_nearest(in_force, held, condition) }
  claim every held in in_force {
    if shape.is_nearest(in_force, held, condition)
        and not shape.is_distant(curve, reach, held, condition) {
      named.has(held)
    }
  }

  shape.the_nearest_in_reach_are_named(curve, reach, in_force, condition)
}

// The laws that say `is_distant` measure in fractions of a step. That never cuts a reach short.
pub proof fn a_reach_includes_its_ends(learner: Learner, held: Correction, condition: Int) {
  spec curve = learner.default_curve
  spec reach = learner.options.reach_percent

  require rules.reaches(curve, reach, held, condition)

  claim not shape.is_distant(curve, reach, held, condition)

  shape.rounding_cuts_no_reach_short(curve, reach, held, condition)
}

pub proof fn an_explanation_names_nothing_needless(
  learner: Learner,
  context: Text,
  condition: Int,
  far: Correction,
) {
  spec curve = learner.default_curve
  spec reach = learner.options.reach_percent

  require shape.is_distant(curve, reach, far, condition)

  spec in_force = learner.corrections(context)
  spec named = learner.explain(context, condition).shaped_by
  claim if named.has(far) {
    shape.is_needed(curve, reach, in_force, condition, named, far)
  }

  shape.none_is_named_needlessly(curve, reach, in_force, condition, far)
}

pub proof fn no_two_corrections_share_an_id(learner: Learner, one: Text, other: Text) {
  claim every i, a in learner.corrections(one) {
    every j, b in learner.corrections(other) {
      if a.id == b.id { one == other and i == j }
    }
  }

  prove every a in learner.corrections(one) { learner.history(one).stores_id(a.id) } by {
    what_a_history_has(learner.history(one))
  }
}

// A new learner is tidy, and bend.stet claims that every call but `load` keeps it so. For that one,
// see `an_unedited_save_is_tidy`.
pub proof fn nothing_in_force_keeps_nothing(learner: Learner, context: Text) {
  require learner.is_tidy()
  require learner.corrections(context).is_empty()
  claim learner.recent(context).is_empty() and learner.history(context).is_blank()
  claim not learner.as_saved().contexts.has(context)

  if learner.as_saved().contexts.get(context) is some(history) {
    a_tidy_history_keeps_nothing_in_vain(history)
  }
}

pub fn removing_each_restores_the_default(edit learner: Learner, context: Str) {
  claim every condition: Int {
    learner.setting(context, condition) == (old learner).default_curve.setting(condition)
  }

  listed = copy learner.corrections(context)
  for at, correction in listed {
    invariant every left in learner.corrections(context) { listed[at..].has(left) }

    _ = learner.remove(context, correction.id)
  }
}

pub data Move { condition: Int, setting: Int, at: Moment }

// However long a flurry is, and wherever it strays, only its last move counts. This returns the
// first move's outcome and the last one's.
pub fn a_flurry_is_one_correction(
  edit learner: Learner,
  context: Str,
  moves: [Move],
) -> (Outcome, Outcome) {
  spec curve = (old learner).default_curve
  spec options = (old learner).options
  spec before = (old learner).history(context)

  require moves.size > 0
  require every move in moves { learner.default_curve.limits.has(move.setting) }
  proved require learner.flurry_to_join(context, moves[0].condition, moves[0].at) is none
  proved require every i in 1..moves.size {
    rules.are_close(
      learner.default_curve,
      learner.options,
      (moves[i - 1].condition, moves[i - 1].at),
      (moves[i].condition, moves[i].at),
    )
  }

  claim succeeds
    and result.1.correction.id == result.0.correction.id
    and moves[moves.size - 1].made(result.1.correction)
    and before.ends_as(learner.history(context).ledger)
    and learner.history(context).since().is_empty()
    and learner.history(context).follows_from(result.1, curve, options)

  first = learner.adjust(context, moves[0].condition, moves[0].setting, moves[0].at)
  var last = first
  for i in 1..moves.size {
    invariant before.ends_as(learner.history(context).ledger)
      and learner.history(context).since().is_empty()
      and learner.history(context).follows_from(last, curve, options)
    invariant moves[i - 1].made(last.correction) and last.correction.id == first.correction.id

    last = learner.adjust(context, moves[i].condition, moves[i].setting, moves[i].at)
  }

  (first, last)
}

spec fn Move.made(self, correction: Correction) -> Bool {
  @condition == correction.condition and @setting == correction.setting and @at == correction.at
}

// Two people move a slider to the same setting at the same condition, one of them by a detour.
pub fn a_detour_leaves_no_trace(
  learner: Learner,
  context: Str,
  condition: Int,
  detour: Int,
  chosen: Int,
  start: Moment,
  end: Moment,
) -> Bool {
  require learner.default_curve.limits.has(detour), learner.default_curve.limits.has(chosen)
  require 0s <= end - start <= learner.options.flurry_gap
  claim succeeds and result

  var wanderer = copy learner, direct = copy learner
  first = wanderer.adjust(context, condition, detour, start)
  _ = direct.adjust(context, condition, chosen, start)

  // The second move joins the flurry that each of them has under way.
  prove rules.are_close(
    learner.default_curve,
    learner.options,
    (condition, start),
    (condition, end),
  )
  spec (strayed, straight) = (wanderer.history(context), direct.history(context))
  last = wanderer.adjust(context, condition, chosen, end)
  _ = direct.adjust(context, condition, chosen, end)
  proof both_ways_end_alike(
    learner.history(context),
    strayed,
    wanderer.history(context),
    straight,
    direct.history(context),
    learner.default_curve,
    learner.options,
  )
  prove wanderer.corrections(context) == direct.corrections(context)
  prove wanderer.recent_spec(context) == direct.recent_spec(context)
  last.correction.id == first.correction.id
    and wanderer.corrections(context) == direct.corrections(context)
    and wanderer.recent(context) == direct.recent(context)
}

pub type Act = adjust(Move) | take_back(CorrectionId)

// After any adjustments and taking back, in any order, what's in force is what the other
// corrections alone would have left. Settings and explanations depend on nothing else. This returns
// those others, going only by what each call reported.
pub fn the_others_alone_give_the_same(
  edit learner: Learner,
  context: Str,
  acts: [Act],
) -> List<Correction> {
  spec curve = (old learner).default_curve
  spec options = (old learner).options
  proved require learner.history(context).is_blank()
  claim if succeeds {
    learner.corrections(context) == rules.replayed(curve, options, result)
  }

  var made = List<Correction>(), flurry: Outcome? = none
  for act in acts {
    invariant learner.default_curve == curve and learner.options == options
    invariant learner.history(context).replays(curve, options, made)
    invariant learner.history(context).flurry?.correction() == flurry?.correction
    invariant if flurry is some(latest) {
      learner.history(context).taken_back() == latest.taken_back.map(held => held.id)
        and learner.has_given(latest.correction.id)
    }

    invariant every held in made { learner.has_given(held.id) }

    spec before = learner.history(context)
    match act {
      :adjust(move) => {
        outcome = learner.adjust(context, move.condition, move.setting, move.at)
        proof an_adjustment_replays(before, learner.history(context), curve, options, made)
        if flurry?.correction.id != outcome.correction.id { made = once_ended(made, flurry) }
        flurry = outcome
      }
      :take_back(id) => {
        _ = learner.take_back(context, id)
        proof taking_back_replays(before, learner.history(context), curve, options, made, id)
        if flurry?.correction.id == id { made = once_ended(made, flurry.take()) }
        made.retain(held => held.id != id)
      }
    }
  }

  proof what_is_in_force_replays(learner.history(context), curve, options, made)
  once_ended(made, flurry)
}

fn once_ended(made: [Correction], flurry: Outcome?) -> List<Correction> {
  latest = flurry else return made
  gone = latest.taken_back.map(held => held.id)
  made.filter(held => not gone.has(held.id)) + [latest.correction]
}

// A context that had no corrections gets a copy of each, and then gives the source's settings.
pub fn a_copy_gives_the_same_settings(
  edit learner: Learner,
  source: Str,
  destination: Str,
) -> List<Correction> {
  require learner.corrections(destination).is_empty()
  claim rules.are_copies(result, learner.corrections(source), 0)
  claim every condition: Int {
    learner.setting(destination, condition) == learner.setting(source, condition)
  } by {
    shape.ids_make_no_difference(
      learner.default_curve,
      learner.options.reach_percent,
      learner.corrections(destination),
      learner.corrections(source),
      condition,
    )
  }

  learner.copy_context(source, destination)
}

// The two may have different defaults and options, and the loader may have corrections of its own.
pub fn what_is_saved_loads_back(saver: Learner, edit loader: Learner) {
  proved require not saver.has_run_out_of_ids()
  require loader.default_curve.limits.lowest <= saver.default_curve.limits.lowest
  require loader.default_curve.limits.highest >= saver.default_curve.limits.highest
  claim succeeds
  claim every context: Text {
    loader.corrections(context) == saver.corrections(context) and loader.agrees_with(saver, context)
  }

  claim if loader.default_curve == saver.default_curve and loader.options == saver.options {
    every context: Text {
      every condition: Int {
        loader.setting(context, condition) == saver.setting(context, condition)
      }
    }
  }

  loader.load(saver.save())
}

// Only the corrections in force decide whether a learner with another range can load them.
pub fn what_is_in_range_loads(saver: Learner, edit loader: Learner) {
  spec limits = (old loader).default_curve.limits

  proved require not saver.has_run_out_of_ids()
  claim succeeds == every context: Text {
    every held in saver.corrections(context) { limits.has(held.setting) }
  }

  claim if succeeds {
    every context: Text { loader.corrections(context) == saver.corrections(context) }
  }

  spec written = saver.as_saved()
  prove written.fits(saver.default_curve.limits)
  prove written.is_in_range(limits) == every context: Text {
    every held in saver.corrections(context) { limits.has(held.setting) }
  }

  loader.load(saver.save())
}

// The loader may have any default, range and options.
pub fn an_unedited_save_is_tidy(saver: Learner, edit loader: Learner) {
  proved require saver.is_tidy()
  claim if succeeds { loader.is_tidy() } else { identical(loader, old loader) }

  loader.load(saver.save())
}
