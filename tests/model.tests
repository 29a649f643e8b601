// Compares a Learner with a plain model that shares none of its code. The model keeps one entry for
// every flurry that there's ever been, and draws its curve in floats.

import bend { Correction, CorrectionId, Curve, Learner, Options }

type Context = reading | video
type Light = Int where -8 <= it <= 104
type Brightness = Int where 0 <= it <= 100
type Seconds = Int where 0 <= it <= 15
type Nudge = Int where -3 <= it <= 3

type Step =
  | adjust(Context, Brightness, Seconds)
  | move(Light)
  | nudge(Nudge)
  | remove(Context, u8)
  | restart

// Widths that are powers of two keep the default exact in floats. It rises by 80, so the reach is
// 12 and the tolerance 4.
fn new_learner() -> Learner {
  Learner(Curve([(0, 10), (16, 42), (32, 42), (96, 90)], 0, 100), Options {})
}

fn default_at(light: Int) -> F64 {
  10.0 + 2.0 * F64(light.clamp(0, 16)) + 0.75 * F64(light.clamp(32, 96) - 32)
}

data Entry { light: Int, chosen: Int, second: Int, is_removed: Bool = false }

fn record(edit log: List<Entry>, entry: Entry) {
  if log.last() is some(last)
      and not last.is_removed
      and entry.second - last.second <= 10
      and (default_at(entry.light) - default_at(last.light)).abs() <= 12.0 {
    _ = log.pop()
  }

  log.push(entry)
}

fn clash(a: Entry, b: Entry) -> Bool {
  (a.light - b.light) * (a.chosen - b.chosen) < 0
    or ((a.light - b.light).abs() * 20 <= max(a.light.abs(), b.light.abs())
      and (default_at(a.light) - default_at(b.light)).abs() <= 4.0)
}

// The positions of the entries that are in force.
fn in_force(log: [Entry]) -> List<Int> {
  List
    .filled_by(log.size, at => at)
    .filter(at => not log[at].is_removed and not log[at + 1..].any(later => clash(log[at], later)))
}

// The default's settings between which an entry has an effect.
fn Entry.window(self) -> (F64, F64) {
  (from, to) = (default_at(@light), F64(@chosen))
  (
    if to < from { max(to - 12.0, 0.0) } else { from - 12.0 },
    if to > from { min(to + 12.0, 100.0) } else { from + 12.0 },
  )
}

// What a lone entry adds to the default: a tent that peaks at the entry.
fn Entry.offset(self, light: Int) -> F64 {
  (here, peak) = (default_at(light), default_at(@light))
  edge = if here < peak { @window().0 } else { @window().1 }
  (F64(@chosen) - peak) * max(0.0, (edge - here) / (edge - peak))
}

fn Entry.alone(self, light: Int) -> F64 { default_at(light) + @offset(light) }

// Between neighbors whose windows overlap, a has its way up to `left`, and b from `right` on.
fn between(a: Entry, b: Entry, light: Int) -> F64 {
  lights = List.filled_by(b.light - a.light + 1, step => a.light + step)
  left = if default_at(a.light) >= b.window().0 {
    a.light
  } else {
    lights.last_where(at => default_at(at) <= b.window().0) else panic("a's light is one")
  }

  right = if default_at(b.light) <= a.window().1 {
    b.light
  } else {
    lights.first_where(at => default_at(at) >= a.window().1) else panic("b's light is one")
  }

  (wanted, given) = (b.alone(right) - a.alone(left), default_at(right) - default_at(left))
  if wanted < 0.0 {
    flat = (a.alone(left) + wanted / 2.0).clamp(F64(a.chosen), F64(b.chosen))
    if light <= left { return min(a.alone(light), flat) }
    return if light >= right { max(b.alone(light), flat) } else { flat }
  }

  if light <= left { return a.alone(light) }
  if light >= right { return b.alone(light) }
  climbed = default_at(light) - default_at(left)
  if wanted < given { return a.alone(left) + climbed * wanted / given }
  a.alone(left) + climbed + (wanted - given) * F64(light - left) / F64(right - left)
}

fn learned_at(entries: [Entry], light: Int) -> F64 {
  below = entries.filter(entry => entry.light <= light).sorted_by(entry => -entry.light)
  above = entries.filter(entry => entry.light > light).sorted_by(entry => entry.light)
  if below.first() is some(a) and above.first() is some(b) and a.window().1 > b.window().0 {
    return between(a, b, light)
  }

  default_at(light)
    + (below.first()?.offset(light) else 0.0)
    + (above.first()?.offset(light) else 0.0)
}

test "a learner agrees with the model" (steps: List<Step>) {
  var learner = new_learner(), logs = Context.all.map(_ => List<Entry>()), light = 40, second = 0
  for step in steps {
    match step {
      :move(to) => light = to
      :nudge(change) => light += change
      :adjust(context, chosen, pause) => {
        second += pause
        _ = learner.adjust(context.name, light, chosen, Moment.from_seconds(second))
        record(edit logs[Int(context)], Entry { light, chosen, second })
      }
      :remove(context, pick) => {
        edit log = logs[Int(context)]
        positions = in_force(log)
        if positions.is_empty() { continue }
        nth = Int(pick) % positions.size
        log[positions[nth]].is_removed = true
        expect learner.remove(context.name, learner.corrections(context.name)[nth].id)
      }
      :restart => {
        text = learner.save()
        learner = new_learner()
        learner.load(text)
      }
    }

    for context in Context.all {
      log = logs[Int(context)]
      expect learner.corrections(context.name).map(held => Entry {
        light: held.condition,
        chosen: held.setting,
        second: held.at.seconds(),
      }) == in_force(log).map(at => log[at])
    }
  }

  for context in Context.all {
    log = logs[Int(context)]
    entries = in_force(log).map(at => log[at])
    for probe in -10..=110 {
      // Half a step is for rounding, and the rest for the learner's own fractions of a step.
      expect (F64(learner.setting(context.name, probe)) - learned_at(entries, probe)).abs()
        <= 0.5001
    }
  }
}
