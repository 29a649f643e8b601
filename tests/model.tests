// Compares a Learner with a plain model that shares none of its code. The model keeps every flurry,
// copying and removal that there's ever been, and draws its curve in floats.

import bend { Correction, CorrectionId, Curve, Learner, NotListed, Options, Percent, Setting }
import ./drawn { Place, Seconds, Sketch, Tuning }
import ./helpers { count_saved }

type Context = reading | video
type Nudge = Int where -3 <= it <= 3
type Minutes = Int where 0 <= it <= 12

type Step =
  | adjust(Context, Percent, Seconds)
  | move(Place)
  | nudge(Nudge)
  | set_clock_back(Seconds)
  | wait(Minutes)
  | remove(Context, u8)
  | remove_stale(Context, u8)
  | take_back(Context, u8)
  | take_back_any(Context, u8)
  | copy_context(Context, Context)
  | restart

  // Loads the save onto a range that ends this far up, and then loads that learner's save back.
  | narrow(Percent)

// Drawn steps alone seldom leave several corrections in one context, so a run begins with these.
type Start = List<(Place, Percent, Seconds)> where it.size <= 8

fn steps_of(start: Start, context: Context = :reading) -> List<Step> {
  var steps = List<Step>()
  for (place, percent, pause) in start {
    steps.extend([:move(place), :adjust(context, percent, pause)])
  }

  steps
}

// The model reads the curve's points and limits, and calls none of its methods.
data Model { curve: Curve, options: Options }

// Whether the default's exact settings differ by at most this share of its rise.
fn Model.is_within(self, percent: Int, a: Int, b: Int) -> Bool {
  (a_top, a_bottom) = drawn.exact_default(@curve, a)
  (b_top, b_bottom) = drawn.exact_default(@curve, b)
  (a_top * b_bottom - b_top * a_bottom).abs() * 100
    <= drawn.rise(@curve) * percent * a_bottom * b_bottom
}

// A bend starts from the default and the reach in 65,536ths of a step, rounded down.
fn on_grid(top: Int, bottom: Int) -> F64 { F64((top * 65_536).floor_div(bottom)) / 65_536.0 }

fn Model.default_at(self, light: Int) -> F64 {
  (top, bottom) = drawn.exact_default(@curve, light)
  on_grid(top, bottom)
}

data Entry { id: CorrectionId, light: Int, chosen: Int, second: Int }

type Event = made(Entry) | copied(List<Entry>) | removed(Entry)

// All that has happened in one context, apart from the entries that are taken back for good.
data Log {
  events: List<Event> = [],
  finals: List<Entry> = [],

  // The flurry that's under way, and those that it has taken back or pushed off the list so far.
  flurry: Entry? = none,
  doubted: List<Entry> = [],
  doubted_copies: List<Entry> = [],
  pushed_off: List<Entry> = [],

  // The copies that have arrived during the flurry, and those that other calls have put in force.
  arrived: List<Entry> = [],
  gained: List<Entry> = [],
}

// Copies come first.
fn Log.entries(self) -> List<Entry> {
  var entries = List<Entry>()
  for event in @events {
    if event is :made(entry) { entries.push(entry) }
    if event is :copied(copies) { entries = copies + entries }
  }

  entries
}

fn Log.listed(self) -> List<Entry> {
  unlisted = @doubted + @finals + @pushed_off
  @entries().filter(entry => not unlisted.has(entry))
}

// The copies that have the same light, setting and time as one of these.
fn Log.copies_of(self, originals: [Entry]) -> List<Entry> {
  @events
    .flat_map(event => if event is :copied(copies) { copies } else { [] })
    .filter(entry => originals.any(original => Entry { ..original, id: entry.id } == entry))
}

// The events that are left once some entries and their copies are taken back. A copy that was there
// before the entry was made had its say until then.
fn Log.events_without(self, gone: [Entry], copies: [Entry]) -> List<Event> {
  var left = Log {}, lost = List<Entry>()
  for event in @events {
    match event {
      :made(entry) if gone.has(entry) => {
        left.events.extend(left.copies_of([entry]).map(earlier => Event.removed(earlier)))
        lost.extend(@copies_of([entry]).filter(later => copies.has(later)))
      }
      :copied(entries) => left.events.push(:copied(entries.filter(entry => not lost.has(entry))))
      else => left.events.push(event)
    }
  }

  left.events
}

fn Log.end_flurry(edit self) {
  self = Log { events: @events_without(@doubted, @doubted_copies), finals: @finals + @pushed_off }
}

fn Log.take_back(edit self, target: Entry) {
  if @flurry == target { @end_flurry() }
  @finals.extend(@pushed_off)
  @events = @events_without([target], @copies_of([target]))
}

fn entries_of(corrections: [Correction]) -> List<Entry> {
  corrections.map(held => Entry {
    id: held.id,
    light: held.condition,
    chosen: held.setting,
    second: held.at.seconds(),
  })
}

// The learner chooses the entry's id, which has to be its flurry's, or else a new one. This returns
// those that it retires, those that it takes back and those that come back.
fn Model.record(
  self,
  edit log: Log,
  edit used: Set<CorrectionId>,
  entry: Entry,
) -> (List<Entry>, List<Entry>, List<Entry>) {
  var at = log.events.size
  if log.flurry is some(last)
      and (entry.second - last.second).abs() <= @options.flurry_gap.seconds()
      and @is_within(@options.reach_percent, entry.light, last.light) {
    expect entry.id == last.id
    at = log.events.find(:made(last)) else panic("a flurry is among the events")
    _ = log.events.remove(at)
    log.doubted.clear()
    log.pushed_off.clear()
  } else {
    expect used.add(entry.id)
    log.end_flurry()
    at = log.events.size
  }

  without_it = @in_force(log)
  before = log.entries()
    .filter(held => without_it.has(held) or (log.arrived.has(held) and log.gained.has(held)))
  log.doubted = log.listed().filter(
    older => @clash(older, entry)
      and @options.grace_period is some(grace)
      and (entry.second - older.second).abs() <= grace.seconds()
  )
  log.doubted_copies = log.copies_of(log.doubted)
  log.events.insert(at, :made(entry))
  log.flurry = entry
  if log.listed().size > 20 { log.pushed_off = [log.listed()[0]] }
  now = @in_force(log)
  (
    before.filter(held => not now.has(held)),
    log.doubted,
    now.filter(held => held != entry and not before.has(held)),
  )
}

fn Model.remove(self, edit log: Log, target: Entry) {
  if log.flurry == target { log.end_flurry() }
  listed = log.listed()
  if listed.find(target) is some(at) {
    last = listed[..at].find_last_where(older => @clash(older, target))
    log.finals.extend(log.pushed_off + listed[..(last else -1) + 1])
  }

  log.finals.push(target)
  gone = [target] + if @in_force(log).has(target) { log.copies_of([target]) } else { [] }
  log.events.extend(gone.map(entry => Event.removed(entry)))
  log.gained.retain(held => not gone.has(held))

  // If the flurry has taken one back that now can't return, it stays taken back.
  for doubted in copy log.doubted {
    entries = log.entries()
    at = entries.find(doubted) else continue
    if doubted == target
        or entries[at + 1..].any(later => log.finals.has(later) and @clash(doubted, later)) {
      log.events = log.events_without([doubted], log.doubted_copies)
    }
  }
}

fn Model.clash(self, a: Entry, b: Entry) -> Bool {
  tolerance = @options.tolerance_percent
  (a.light - b.light) * (a.chosen - b.chosen) < 0
    or ((a.light - b.light).abs() * 100 <= max(a.light.abs(), b.light.abs()) * tolerance
      and @is_within(tolerance, a.light, b.light))
}

// What the corrections and copyings that haven't been taken back would have left by themselves.
fn Model.in_force(self, log: Log) -> List<Entry> {
  var held = List<Entry>()
  for event in log.events_without(log.doubted, log.doubted_copies) {
    match event {
      :made(entry) => held = held.filter(older => not @clash(older, entry)) + [entry]
      :copied(copies) =>
        held = copies.filter(entry => not held.any(own => @clash(own, entry))) + held
      :removed(entry) => held.retain(other => other != entry)
    }
  }

  held
}

// The default's settings between which an entry has an effect.
fn Model.window(self, entry: Entry) -> (F64, F64) {
  (from, to) = (@default_at(entry.light), F64(entry.chosen))
  reach = on_grid(drawn.rise(@curve) * @options.reach_percent, 100)
  (
    if to < from { max(to - reach, F64(@curve.limits.lowest)) } else { from - reach },
    if to > from { min(to + reach, F64(@curve.limits.highest)) } else { from + reach },
  )
}

// Whether an entry reaches a light. For that, the reach is rounded up.
fn Model.reaches(self, entry: Entry, light: Int) -> Bool {
  (from, to) = (@default_at(entry.light), F64(entry.chosen))
  reach = -on_grid(-drawn.rise(@curve) * @options.reach_percent, 100)
  min(from, to) - reach <= @default_at(light) <= max(from, to) + reach
}

// What a lone entry adds to the default: a tent that peaks at the entry.
fn Model.offset(self, entry: Entry, light: Int) -> F64 {
  (here, peak) = (@default_at(light), @default_at(entry.light))
  edge = if here < peak { @window(entry).0 } else { @window(entry).1 }
  (F64(entry.chosen) - peak) * max(0.0, (edge - here) / (edge - peak))
}

fn Model.alone(self, entry: Entry, light: Int) -> F64 { @default_at(light) + @offset(entry, light) }

// Between neighbors whose windows overlap, a has its way up to `left`, and b from `right` on.
fn Model.between(self, a: Entry, b: Entry, light: Int) -> F64 {
  lights = List.filled_by(b.light - a.light + 1, step => a.light + step)
  (a_end, b_start) = (@window(a).1, @window(b).0)
  left = if @reaches(b, a.light) {
    a.light
  } else {
    lights.last_where(at => @default_at(at) <= b_start) else panic("a's light is one")
  }

  right = if @reaches(a, b.light) {
    b.light
  } else {
    lights.first_where(at => @default_at(at) >= a_end) else panic("b's light is one")
  }

  start = @alone(a, left)
  (wanted, given) = (@alone(b, right) - start, @default_at(right) - @default_at(left))
  if wanted < 0.0 {
    flat = (start + wanted / 2.0).clamp(F64(a.chosen), F64(b.chosen))
    if light <= left { return min(@alone(a, light), flat) }
    return if light >= right { max(@alone(b, light), flat) } else { flat }
  }

  if light <= left { return @alone(a, light) }
  if light >= right { return @alone(b, light) }
  climbed = @default_at(light) - @default_at(left)
  if wanted < given { return start + climbed * wanted / given }
  start + climbed + (wanted - given) * F64(light - left) / F64(right - left)
}

fn Model.learned_at(self, entries: [Entry], light: Int) -> F64 {
  below = entries.filter(entry => entry.light <= light).sorted_by(entry => -entry.light)
  above = entries.filter(entry => entry.light > light).sorted_by(entry => entry.light)
  if below.first() is some(a) and above.first() is some(b) and @window(a).1 > @window(b).0 {
    return @between(a, b, light)
  }

  @default_at(light)
    + (below.first().map(a => @offset(a, light)) else 0.0)
    + (above.first().map(b => @offset(b, light)) else 0.0)
}

// A learner and the model's logs, which go through the same steps.
type Trial {
  model: Model,
  learner: Learner,
  logs: List<Log> = [Log {}, Log {}],
  used: Set<CorrectionId> = Set(),
  light: Int,
  second: Int = 0,

  // The learner doesn't report a copy that's retired from the start, so its id has to be foreseen.
  // Each adjustment and each copy counts one on.
  last_id: Int = 0,
}

fn Model.compare(self, steps: [Step]) {
  var trial = Trial {
    model: self,
    learner: Learner(@curve, @options),
    light: drawn.condition_at(@curve, 40),
  }

  for step in steps {
    trial.take_step(step)
    for context in Context.all { trial.compare_lists(context) }
  }

  expect trial.learner.contexts().is_sorted()
  for context in Context.all { trial.compare_settings(context) }
}

fn Trial.take_step(edit self, step: Step) {
  match step {
    :move(place) => @light = drawn.condition_at(@model.curve, place)
    :nudge(change) => @light += change
    :set_clock_back(seconds) => @second -= seconds
    :wait(minutes) => @second += 60 * minutes
    :adjust(context, percent, pause) => @adjust(context, percent, pause)
    :remove(context, pick) => @remove(context, @in_force(context), pick)
    :remove_stale(context, pick) => @remove(context, @out_of_force(context), pick)
    :take_back(context, pick) => @take_back(context, @logs[Int(context)].listed(), pick)
    :take_back_any(context, pick) =>
      @take_back(context, @logs[Int(context)].entries().reversed(), pick)
    :copy_context(source, destination) => @copy_context(source, destination)
    :narrow(percent) => @narrow(percent)
    :restart => @restart()
  }
}

fn Trial.in_force(self, context: Context) -> List<Entry> { @model.in_force(@logs[Int(context)]) }

fn Trial.out_of_force(self, context: Context) -> List<Entry> {
  held = @in_force(context)
  @logs[Int(context)].entries().filter(entry => not held.has(entry))
}

fn Trial.adjust(edit self, context: Context, percent: Percent, pause: Seconds) {
  @second += pause
  @last_id += 1
  chosen = drawn.setting_at(@model.curve, percent)
  outcome = @learner.adjust(context.name, @light, chosen, Moment.from_seconds(@second))
  entry = Entry { id: outcome.correction.id, light: @light, chosen, second: @second }
  expect @model.record(edit @logs[Int(context)], edit @used, entry)
    == (entries_of(outcome.retired), entries_of(outcome.taken_back), entries_of(outcome.came_back))
}

fn Trial.remove(edit self, context: Context, targets: [Entry], pick: u8) {
  if targets.is_empty() { return }
  target = targets[Int(pick) % targets.size]
  expect @learner.remove(context.name, target.id) == @in_force(context).has(target)
  @model.remove(edit @logs[Int(context)], target)
}

fn Trial.take_back(edit self, context: Context, targets: [Entry], pick: u8) {
  if targets.is_empty() { return }
  target = targets[Int(pick) % targets.size]
  edit log = @logs[Int(context)]
  if not log.listed().has(target) {
    expect @learner.take_back(context.name, target.id) fails NotListed { .. }
    return
  }

  before = @model.in_force(log)
  log.take_back(target)
  now = @model.in_force(log)
  came_back = now.filter(held => not before.has(held))
  expect entries_of(@learner.take_back(context.name, target.id)) == came_back
  log.gained = log.gained.filter(held => now.has(held) or not before.has(held)) + came_back
}

fn Trial.copy_context(edit self, source: Context, destination: Context) {
  var copies = List<Entry>()
  if source != destination {
    for original in @in_force(source) {
      @last_id += 1
      expect @used.add(CorrectionId(@last_id))
      copies.push(Entry { ..original, id: CorrectionId(@last_id) })
    }
  }

  edit log = @logs[Int(destination)]
  log.events.push(:copied(copies))
  log.finals.extend(copies)
  log.arrived.extend(copies)
  let_in = @model.in_force(log).filter(held => copies.has(held))
  expect entries_of(@learner.copy_context(source.name, destination.name)) == let_in
  log.gained.extend(let_in)

  // Copying again at once brings nothing, and keeps no more.
  var again = copy @learner
  expect again.copy_context(source.name, destination.name).is_empty()
  expect count_saved(again) == count_saved(@learner)
}

fn Trial.narrow(edit self, percent: Percent) {
  (lowest, highest) = (@model.curve.limits.lowest, Setting(drawn.setting_at(@model.curve, percent)))
  if highest == lowest { return }
  var narrower = Learner(Curve([(0, lowest), (1, highest)], lowest, highest))
  if Context.all.any(context => @in_force(context).any(held => held.chosen > highest)) {
    expect narrower.load(@learner.save()) fails :unusable(_)
    return
  }

  narrower.load(@learner.save())
  @learner.load(narrower.save())
  for edit log in @logs {
    for outside in log.entries().filter(entry => entry.chosen > highest) {
      @model.remove(edit log, outside)
    }
  }
}

fn Trial.restart(edit self) {
  text = @learner.save()
  @learner = Learner(@model.curve, @model.options)
  @learner.load(text)
}

fn Trial.compare_lists(self, context: Context) {
  held = @in_force(context)
  expect entries_of(@learner.corrections(context.name)) == held
  expect entries_of(@learner.recent(context.name)) == @logs[Int(context)].listed()
  expect @learner.contexts().has(context.name) == not held.is_empty()
  if held.is_empty() { expect not @learner.save().contains(context.name) }
}

fn Trial.compare_settings(self, context: Context) {
  entries = @in_force(context)
  for probe in drawn.probes(@model.curve) {
    // Half a step is for rounding, and the rest for the learner's own fractions of a step.
    expect (F64(@learner.setting(context.name, probe)) - @model.learned_at(entries, probe)).abs()
      <= 0.5001
  }
}

// The default options, and a default that's steep, then level, and then gentle.
fn usual_model() -> Model {
  Model { curve: Curve([(0, 10), (16, 42), (32, 42), (96, 90)], 0, 100), options: Options {} }
}

test "a learner agrees with the model" (start: Start, steps: List<Step>) {
  usual_model().compare(steps_of(start) + steps)
}

test "it agrees on any default, and with any options" (
  sketch: Sketch,
  tuning: Tuning?,
  start: Start,
  steps: List<Step>,
) {
  Model { curve: sketch.curve(), options: tuning?.options() else Options {} }.compare(
    steps_of(start) + steps
  )
}

type Backlog = [(Place, Percent); 21]

fn filling(backlog: Backlog) -> List<Step> {
  var steps = List<Step>()
  for (place, percent) in backlog {
    steps.extend([:wait(11), :move(place), :adjust(:reading, percent, 0)])
  }

  steps
}

test "it agrees when the list is full" (backlog: Backlog, start: Start, steps: List<Step>) {
  usual_model().compare(filling(backlog) + steps_of(start) + steps)
}

test "it agrees after a copy into a context that has its own corrections" (
  source: Start,
  backlog: Backlog?,
  start: Start,
  steps: List<Step>,
) {
  var opening = steps_of(source, :video) + (backlog.map(filling) else []) + steps_of(start)
  opening.push(:copy_context(:video, :reading))
  usual_model().compare(opening + steps)
}

// With so few choices, most corrections contradict each other, and many are just the same.
type Choice = Int where 0 <= it <= 3
type Timing = at_once | soon | later

type Act =
  | adjust(Context, Choice, Choice, Timing)
  | copy_from(Context)
  | take_back(Context, u8)
  | remove(Context, u8)
  | remove_stale(Context, u8)

test "it agrees when copyings are mixed with flurries, second thoughts and taking back" (
  backlog: Backlog?,
  acts: [Act; 30],
) {
  var steps = backlog.map(filling) else []
  for act in acts {
    steps.extend(match act {
      :adjust(context, place, level, timing) => [
        :wait([0, 1, 11][Int(timing)]),
        :move(50 + 10 * place),
        :adjust(context, 30 + 20 * level, 0),
      ]
      :copy_from(:reading) => [:copy_context(:reading, :video)]
      :copy_from(:video) => [:copy_context(:video, :reading), :restart]
      :take_back(context, pick) => [:take_back(context, pick)]
      :remove(context, pick) => [:remove(context, pick)]
      :remove_stale(context, pick) => [:remove_stale(context, pick)]
    })
  }

  usual_model().compare(steps)
}
