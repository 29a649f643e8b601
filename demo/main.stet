// A phone learns how bright its owner likes the screen while reading.

import bend { Curve, Learner }

const columns = [0, 5, 20, 50, 100, 300, 1000, 3000, 10_000]

fn print_row(label: Str, cell: fn(Int) -> Int) {
  Console.print(label.pad_end(34) + columns.map(lux => "{cell(lux)}".pad_start(6)).join(""))
}

fn print_curve(label: Str, learner: Learner, context: Str = "reading") {
  print_row(label, lux => learner.setting(context, lux))
}

fn main() {
  var learner = Learner(Curve([(0, 5), (10, 20), (100, 40), (1000, 70), (10_000, 100)], 1, 100))
  print_row("Lux", lux => lux)
  print_curve("The default", learner)

  now = Clock.now()
  _ = learner.adjust("reading", 1000, 60, now)
  print_curve("Dimmed to 60 at 1000 lux", learner)

  // The slider overshoots. Only where it stops counts, so the first correction survives.
  for second, brightness in [50, 80, 35] {
    _ = learner.adjust("reading", 20, brightness, now + 1h + 1s * second)
  }

  print_curve("Slid to 50, 80, 35 at 20 lux", learner)

  outcome = learner.adjust("reading", 300, 65, now + 2h)
  print_curve("Raised to 65 at 300 lux", learner)
  for older in outcome.retired {
    Console.print("  That retires {older.setting} at {older.condition} lux.")
  }

  answer = learner.explain("reading", 100)
  reasons =
    answer.shaped_by.map(choice => "{choice.setting} at {choice.condition} lux").join(" and ")
  Console.print("  100 lux gives {answer.setting}, not {answer.default_setting}, for {reasons}.")

  print_curve("Watching video", learner, "video")
  learner.reset()
  print_curve("After a reset", learner)
}
