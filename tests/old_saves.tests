// Texts that earlier versions of the package wrote.

import bend { Learner, NotListed }
import ./helpers { are_copies, choose, phone, teach_four }

// What the package wrote before it listed corrections, after A, B, C, D and then 100 at 5.
const old_save = `{"last_id":5,"contexts":{"reading":{"corrections":[`
  + `{"id":5,"condition":5,"setting":100,"at":"1970-01-01T00:00:00.000Z"}],"before_flurry":[`
  + `{"id":1,"condition":5,"setting":8,"at":"1969-12-31T20:00:00.000Z"},`
  + `{"id":2,"condition":100,"setting":30,"at":"1969-12-31T21:00:00.000Z"},`
  + `{"id":3,"condition":1000,"setting":60,"at":"1969-12-31T22:00:00.000Z"},`
  + `{"id":4,"condition":8000,"setting":85,"at":"1969-12-31T23:00:00.000Z"}]}}}`

test "an old save lists nothing until the next adjustment" {
  var learner = Learner(phone()), again = Learner(phone())
  learner.load(old_save)
  again.load(learner.save())
  expect again == learner
  expect learner.recent("reading").is_empty() and learner.setting("reading", 300) == 100
  x = learner.corrections("reading")[0]
  expect learner.take_back("reading", x.id) fails NotListed { .. }
  y = choose(edit learner, "reading", 9, 5, 1m)
  expect learner.recent("reading") == [y] and learner.corrections("reading") == [y]
  expect learner.take_back("reading", y.id) == [x]
}

test "an old save's flurry goes on" {
  var learner = Learner(phone())
  (a, b, c, d) = teach_four(edit learner)
  learner.load(old_save)
  x = choose(edit learner, "reading", 9, 5, 1s)
  expect learner.recent("reading") == [x] and learner.corrections("reading") == [b, c, d, x]
  expect learner.take_back("reading", x.id) == [a]
}

// What the package wrote before it could copy: B and C in "reading", and 50 at 50 in "video".
const earlier_save = `{"last_id":3,"contexts":{"reading":{"stet_version":2,"corrections":[`
  + `{"id":1,"condition":100,"setting":30,"at":"1969-12-31T23:00:00.000Z"},`
  + `{"id":2,"condition":1000,"setting":60,"at":"1970-01-01T00:00:00.000Z"}],"ledger":{"kept":[`
  + `{"id":1,"condition":100,"setting":30,"at":"1969-12-31T23:00:00.000Z"}],`
  + `"listings":[{"id":1,"contradicted":[]}]},"flurry":{"correction":`
  + `{"id":2,"condition":1000,"setting":60,"at":"1970-01-01T00:00:00.000Z"},`
  + `"contradicted":[],"taken_back":[],"overfills":false}},`
  + `"video":{"stet_version":2,"corrections":[`
  + `{"id":3,"condition":50,"setting":50,"at":"1970-01-01T01:00:00.000Z"}],`
  + `"ledger":{"kept":[],"listings":[]},"flurry":{"correction":`
  + `{"id":3,"condition":50,"setting":50,"at":"1970-01-01T01:00:00.000Z"},`
  + `"contradicted":[],"taken_back":[],"overfills":false}}}}`

test "an earlier save loads, and its contexts can be copied" {
  var learner = Learner(phone())
  learner.load(earlier_save)
  [b, c] = copy learner.corrections("reading") else panic("it should have B and C")
  expect are_copies(learner.copy_context("reading", "video"), [c])
  expect are_copies(learner.take_back("video", learner.recent("video")[0].id), [b])
}

// What the package wrote before it kept copyings, once B and C had been copied to "video" and back,
// and "video" had been reset.
const round_trip_save = `{"last_id":6,"contexts":{"reading":{"stet_version":2,"corrections":[`
  + `{"id":1,"condition":100,"setting":30,"at":"1969-12-31T23:00:00.000Z"},`
  + `{"id":2,"condition":1000,"setting":60,"at":"1970-01-01T00:00:00.000Z"}],"ledger":{"kept":[`
  + `{"id":5,"condition":100,"setting":30,"at":"1969-12-31T23:00:00.000Z"},`
  + `{"id":6,"condition":1000,"setting":60,"at":"1970-01-01T00:00:00.000Z"},`
  + `{"id":1,"condition":100,"setting":30,"at":"1969-12-31T23:00:00.000Z"}],`
  + `"listings":[{"id":1,"contradicted":[5]}]},"flurry":{"correction":`
  + `{"id":2,"condition":1000,"setting":60,"at":"1970-01-01T00:00:00.000Z"},`
  + `"contradicted":[6],"taken_back":[],"overfills":false}}}}`

test "in an earlier save too, what's taken back doesn't come back as a copy" {
  var learner = Learner(phone())
  learner.load(round_trip_save)
  [b, c] = learner.recent("reading") else panic("it should list B and C")
  expect learner.corrections("reading") == [b, c]
  expect learner.take_back("reading", each(b, c).id).is_empty()
  expect learner.corrections("reading").size == 1
}

test "an old save keeps nothing once all in force is removed" {
  var learner = Learner(phone())
  learner.load(each(old_save, earlier_save, round_trip_save))
  for context in learner.contexts() {
    for held in copy learner.corrections(context) { expect learner.remove(context, held.id) }
    expect learner.recent(context).is_empty() and not learner.save().contains(context)
  }
}
