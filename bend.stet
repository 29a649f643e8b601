// Learns a person's preferred setting for each condition from their manual corrections, by bending
// a default curve near each one while keeping it in order.
//
// A condition is a reading such as the room's light, and a setting is what follows it, such as the
// screen's brightness. A context is any name, such as "reading", and each has its own curve.

pub module

must only panic explicitly

import json
import ./src/bump
import ./src/correction
import ./src/curve
import ./src/history { Flurry, History, a_blank_history_is_tidy, what_a_history_has }
import ./src/ids
import ./src/options
import ./src/rules
import ./src/saved { Saved }
import ./src/shape

pub type Percent = curve.Percent

pub type ReachPercent = bump.ReachPercent

pub type Answer = shape.Answer
pub type Correction = correction.Correction
pub type CorrectionId = correction.CorrectionId
pub type Curve = curve.Curve
pub type CurveError = curve.CurveError
pub type Limits = curve.Limits
pub type LoadError = saved.LoadError
pub type Options = options.Options
pub type Outcome = history.Outcome
pub type Pause = options.Pause
pub type Point = curve.Point
pub type Setting = curve.Setting

// The person is said to have chosen a setting that the device doesn't have.
pub data OutOfRange { setting: Int, limits: Limits }

pub OutOfRange is Shown {
  fn text(self) -> Text {
    "the setting {@setting} isn't from {@limits.lowest} to {@limits.highest}"
  }
}

// The correction to take back isn't among that context's recent ones.
pub data NotListed { id: CorrectionId }

pub NotListed is Shown {
  fn text(self) -> Text { "correction {Int(@id)} isn't one that can be taken back" }
}

// One person's curves. It reads no clock and no file.
pub type Learner {
  pub readonly default_curve: Curve,
  pub readonly options: Options,
  histories: Map<Text, History>,
  last_id: Int,
}
  claim every _, history in @histories { history.is_sound(@default_curve.limits) }
  claim every _, history in @histories { not history.is_blank() }
  claim @last_id >= 0 and ids.are_unique(@histories) and ids.are_up_to(@histories, @last_id)
  // Only a load can bring back a correction that's been dropped.
  claim every method except [load] { @revives_nothing_since(old self) }
  claim every method except [load] {
    if (old self).is_tidy() { @is_tidy() }
  }
  claim every method {
    @default_curve == old @default_curve and @options == old @options and @last_id >= old @last_id
  }

pub fn Learner.new(take default_curve: Curve, options: Options = Options {}) -> Learner {
  claim result.default_curve == old default_curve and result.options == options
  claim result.is_tidy()
  claim every context: Text { result.corrections(context).is_empty() }

  Learner { default_curve, options, histories: Map(), last_id: 0 }
}

// The setting to use for a condition.
pub fn Learner.setting(self, context: Str, condition: Int) -> Setting {
  claim @default_curve.limits.lowest <= result <= @default_curve.limits.highest
  claim if @corrections(context).is_empty() { result == @default_curve.setting(condition) }
  claim every correction in @corrections(context) {
    if correction.condition == condition { result == correction.setting }
  }

  shape.setting(@default_curve, @options.reach_percent, @corrections(context), condition)
}

// The setting to use for a condition, with the default's and the corrections that shaped it.
pub fn Learner.explain(self, context: Str, condition: Int) -> Answer {
  claim result.setting == @setting(context, condition)
  claim result.default_setting == @default_curve.setting(condition)
  claim result.shaped_by.size <= 2
  claim if result.shaped_by is [lower, upper] { lower.condition < condition < upper.condition }
  claim every named in result.shaped_by { @corrections(context).has(named) }

  shape.explain(@default_curve, @options.reach_percent, @corrections(context), condition)
}

// Reports a manual change, which takes effect at once. Call it for every move of a slider or press
// of a button: those that come close together, in time and in condition, make one correction. It
// takes back any recent one that it contradicts within the grace period, as a second thought.
pub fn Learner.adjust(edit self, context: Str, condition: Int, setting: Int, at: Moment) -> Outcome
    fails OutOfRange {
  claim succeeds == (@default_curve.limits.lowest <= setting <= @default_curve.limits.highest)
  claim if succeeds { @setting(context, condition) == setting } else { identical(self, old self) }
  claim @differs_only_in(context, old self) and if succeeds { @has_given(result.correction.id) }

  // No other correction is lost unless it's reported, or was only back because the flurry strayed.
  // None is retired without cause, which for a copy may be that it's been put out.
  claim if succeeds {
    every older in (old self).corrections(context) {
      @corrections(context).has(older)
        or result.retired.has(older)
        or older.id == result.correction.id
        or ((old self).flurry_to_join(context, condition, at) is not none
          and @flurry(context) is some(now)
          and not now.counts(@history(context).ledger.in_force_spec([]), older))
    }
  }

  claim if succeeds {
    every older in result.retired {
      rules.clash(@default_curve, @options, older, result.correction)
        or @history(context).is_undecided(older)
    }
  }

  // It either goes on with the flurry that's under way, or starts one with an id that's new.
  claim if succeeds {
    result.correction == Correction { id: result.correction.id, condition, setting, at }
      and if (old self).flurry_to_join(context, condition, at) is some(joined) {
        result.correction.id == joined.id()
      } else {
        Int(result.correction.id) == old @last_id + 1
      }
  }

  // What's kept depends only on what came before the flurry, on any copying since, and on where it
  // has got to.
  claim if succeeds {
    @history(context).is_adjusted_from((old self).history(context), @default_curve, @options)
      and @history(context).follows_from(result, @default_curve, @options)
  }

  limits = @default_curve.limits
  if not limits.has(setting) { fail OutOfRange { setting, limits } }

  @last_id += 1
  adjustment = Correction { id: CorrectionId(@last_id), condition, setting, at }
  proof a_blank_history_is_tidy()
  @histories.get_or_insert(context, History()).record(@default_curve, @options, adjustment)
}

// A context's corrections that are in force, oldest first.
pub fn Learner.corrections(self, context: Str) -> [Correction] {
  claim every held in result { @has_live_id(context, held.id) }

  if @histories.get(context) is some(history) { history.corrections } else { [] }
}

// A context's latest corrections, in force or retired, oldest first. There are at most 20.
pub fn Learner.recent(self, context: Str) -> List<Correction> {
  claim result == @recent_spec(context) and result.size <= 20
  claim every held in result { @has_live_id(context, held.id) }

  if @histories.get(context) is some(history) { history.listed() } else { [] }
}

// The contexts that have corrections, sorted by name.
pub fn Learner.contexts(self) -> List<Text> {
  claim every context: Text { result.has(context) == not @corrections(context).is_empty() }

  @histories.keys().filter(context => not @corrections(context).is_empty()).sorted()
}

// Takes back one of a context's recent corrections for good, along with any copy of it there. That
// leaves what the others and the copyings alone would have. It returns those that this puts in
// force, oldest first.
pub fn Learner.take_back(edit self, context: Str, id: CorrectionId) -> List<Correction>
    fails NotListed {
  claim succeeds == (old self).recent_spec(context).any(held => held.id == id)
  claim if succeeds { not @has_live_id(context, id) } else { identical(self, old self) }
  claim @differs_only_in(context, old self)
  claim if succeeds {
    @history(context).is_withdrawn_from((old self).history(context), id)
      and @corrections(context) == (old self).history(context).in_force_spec([id])
      and result
        == @corrections(context).filter(held => not (old self).corrections(context).has(held))
      and @recent_spec(context) == (old self).recent_spec(context).filter(held => held.id != id)
  }

  // It costs nothing but a copy, and ends no flurry but its own.
  claim every held in (old self).corrections(context) {
    held.id == id
      or @corrections(context).has(held)
      or (old self).history(context).is_undecided(held)
  }

  claim if succeeds {
    previous = (old self).flurry(context)?.correction()
    @flurry(context)?.correction() == if previous?.id == id { none } else { previous }
  }

  edit history = @histories.get(context) else fail NotListed { id }
  if not history.listed().any(held => held.id == id) { fail NotListed { id } }
  came_back = history.take_back(id)
  if history.is_blank() { _ = @histories.swap_remove(context) }
  came_back
}

// Removes a correction, and returns whether it was in force. Those that it retired stay retired.
// If it was listed, the older listed ones that it contradicts become final, as do all before them.
pub fn Learner.remove(edit self, context: Str, id: CorrectionId) -> Bool {
  claim result == (old self).corrections(context).any(held => held.id == id)
  claim @corrections(context) == (old self).corrections(context).filter(held => held.id != id)
  claim @corrections(context).size == (old self).corrections(context).size - Int(result)
  claim if (old self).flurry(context)?.id() == id { @flurry(context) is none }
  claim if (old self).flurry(context) is some(flurry) and flurry.id() != id {
    @history(context).goes_on_from((old self).history(context)) and any gone: List<CorrectionId> {
      (old self).history(context).are_the_same_choice(gone, id)
        and @history(context).has_the_base_of((old self).history(context), gone)
    }
  }

  claim @recent_spec(context) == rules.listed_after(
    (old self).recent_spec(context),
    id,
    older => (old self).history(context).was_judged_to_contradict(id, older),
  )
  claim not @has_live_id(context, id) and @differs_only_in(context, old self)

  edit history = @histories.get(context) else return false
  was_in_force = history.remove(id)
  if history.is_blank() { _ = @histories.swap_remove(context) }
  was_in_force
}

// Gives the destination copies of the corrections in force in the source, and returns those that
// this puts in force, oldest first. Copies are final, and come before all that the destination had.
// One is kept out if it contradicts a correction that's in force there.
pub fn Learner.copy_context(edit self, source: Str, destination: Str) -> List<Correction> {
  spec was = (old self).history(destination)
  spec originals = (old self).corrections(source)
  claim @differs_only_in(destination, old self)
  claim @corrections(destination) == result + (old self).corrections(destination)
  claim @history(destination).loses_nothing_of(was) and @history(destination).lists_as(was)
  claim if source == destination or originals.is_empty() {
    result.is_empty() and identical(self, old self)
  } else {
    any made: List<Correction> {
      rules.are_copies(made, originals, old @last_id)
        and result == was.copies_let_in(@default_curve, @options, made, [])
        and @history(destination).is_copied_into(was, @default_curve, @options, made)
    }
  }

  if source == destination or @corrections(source).is_empty() { return [] }
  copies = correction.renumbered(@corrections(source), edit @last_id)
  proof what_a_history_has(@history(source))
  prove not copies.is_empty() and every held in copies {
    @default_curve.limits.has(held.setting) and Int(held.id) > old @last_id
  }

  proof a_blank_history_is_tidy()
  @histories.get_or_insert(destination, History()).copy_in(@default_curve, @options, copies)
}

// Removes all of one context's corrections.
pub fn Learner.reset_context(edit self, context: Str) {
  claim @corrections(context).is_empty()
    and @recent_spec(context).is_empty()
    and @differs_only_in(context, old self)

  _ = @histories.swap_remove(context)
}

// Removes every correction.
pub fn Learner.reset(edit self) {
  claim every context: Text {
    @corrections(context).is_empty() and @recent_spec(context).is_empty()
  }

  @histories.clear()
}

// All that has been learned, as JSON for `load`.
pub fn Learner.save(self) -> Text { json.encode(@as_saved()) }

internal fn Learner.as_saved(self) -> Saved { Saved { last_id: @last_id, contexts: @histories } }

// Replaces every correction with those that `save` wrote. They bend this learner's default, which
// needn't be the one that they were made on.
pub fn Learner.load(edit self, text: [u8]) fails LoadError {
  claim if fails { identical(self, old self) }
  claim every written: Saved {
    if succeeds and json.spells(text, written) and written.is_tidy() { @is_tidy() }
  }

  loaded = saved.read(text, @default_curve.limits)
  @last_id = max(@last_id, loaded.last_id)
  @histories = loaded.contexts
}

internal spec fn Learner.history(self, context: Str) -> History {
  @histories.get(context) else History()
}

internal spec fn Learner.recent_spec(self, context: Str) -> [Correction] {
  @history(context).listed_spec()
}

internal spec fn Learner.flurry(self, context: Str) -> Flurry? { @history(context).flurry }

// The flurry that an adjustment at this condition and time would be part of.
internal spec fn Learner.flurry_to_join(self, context: Str, condition: Int, at: Moment) -> Flurry? {
  flurry = try @flurry(context)
  previous = (flurry.correction().condition, flurry.correction().at)
  if rules.are_close(@default_curve, @options, previous, (condition, at)) { flurry } else { none }
}

// Whether a correction is in force, is listed or could return.
spec fn Learner.has_live_id(self, context: Str, id: CorrectionId) -> Bool {
  @history(context).has_live_id(id)
}

// Whether all that's live is new or was live before, and isn't among those that a flurry had taken
// back when it ended.
spec fn Learner.revives_nothing_since(self, before: Learner) -> Bool {
  every context: Text {
    every id: CorrectionId {
      if @has_live_id(context, id) and Int(id) <= before.last_id {
        before.has_live_id(context, id)
          and if before.flurry(context) is some(flurry) and flurry.taken_back.has(id) {
            @flurry(context)?.id() == flurry.id()
          }
      }
    }
  }
}

// True of a new learner, and kept true by every call but a load of a text that has been edited.
internal spec fn Learner.is_tidy(self) -> Bool {
  every _, history in @histories { history.is_tidy() }
}

spec fn Learner.differs_only_in(self, context: Str, before: Learner) -> Bool {
  every other: Text { other == context or @agrees_with(before, other) }
}

// Whether a context has the same corrections in both, in force or retired, and the same list and
// flurry.
internal spec fn Learner.agrees_with(self, other: Learner, context: Str) -> Bool {
  @histories.get(context) == other.histories.get(context)
}

internal spec fn Learner.has_given(self, id: CorrectionId) -> Bool { Int(id) <= @last_id }

internal spec fn Learner.has_run_out_of_ids(self) -> Bool { @last_id > saved.highest_id }
