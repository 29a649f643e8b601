# bend
A Stet package that learns a person's preferred setting for each condition from their manual corrections: screen brightness for room light, say, or volume for road noise. You give it a rising default curve and report each manual change. It bends the curve near each correction, and keeps it in order.

Add it to your program with `stet add PATH/TO/THIS/FOLDER local/bend`.

```stet
import local/bend { Curve, Learner }

fn main() {
  // (lux, brightness) points, for a screen whose brightness runs from 1 to 100.
  var learner = Learner(Curve([(0, 5), (10, 20), (100, 40), (1000, 70), (10_000, 100)], 1, 100))

  // The person drags the slider too far, and comes back. That's one correction.
  _ = learner.adjust("reading", 100, 80, Clock.now())
  correction = learner.adjust("reading", 100, 50, Clock.now()).correction

  Console.print("{learner.setting("reading", 100)}")  // 50, as chosen
  Console.print("{learner.setting("reading", 300)}")  // 54, up from 47
  Console.print("{learner.setting("reading", 1000)}")  // 70, the default
  Console.print("{learner.explain("reading", 300).shaped_by == [correction]}")  // true

  // An hour later, full brightness for a photo retires that correction, until it's taken back.
  photo = learner.adjust("reading", 5, 100, Clock.now() + 1h).correction
  Console.print("{learner.take_back("reading", photo.id) == [correction]}")  // true

  // "Use my reading brightness here too." The two aren't linked afterwards.
  copies = learner.copy_context("reading", "video")
  Console.print("{learner.explain("video", 300).shaped_by == copies}")  // true

  _ = learner.remove("reading", correction.id)
  Console.print("{learner.setting("reading", 100)}")  // 40, the default
  Console.print("{learner.setting("video", 100)}")  // 50
}
```

demo/main.stet is a longer example. Build it with `stet build demo/main.stet -o tmp/demo`, and run tmp/demo.

## Calls
| Call | What it does |
|-|-|
| `Curve(points, lowest, highest)` | Joins the points with straight lines, and stays level beyond them. It fails if they're out of order or range, fall, or never rise. |
| `Learner(curve, options)` | Starts with no corrections. The options can be left out. |
| `adjust(context, condition, setting, at)` | Reports a manual change, and returns its correction, those that it retires, those that it takes back and those that come back. It fails if the setting is out of range. |
| `setting(context, condition)` | Returns the setting to use. |
| `explain(context, condition)` | Returns that, the default's setting, and the corrections that shaped it, of which there are at most two. |
| `corrections(context)`, `contexts()` | List what's in force. |
| `recent(context)` | Lists the latest corrections, in force or retired, oldest first. There are at most 20. |
| `take_back(context, id)` | Drops a listed correction for good, and returns those that come back. It fails if the id isn't listed there. |
| `copy_context(source, destination)` | Gives the destination copies of the corrections in force in the source, and returns those that it puts in force, oldest first. The destination's own stay in force. It never fails. |
| `remove(context, id)`, `reset_context(context)`, `reset()` | Remove one correction, one context's, or all. That brings nothing back. |
| `save()`, `load(text)` | Write what's been learned as JSON, and read it back, even onto a new default. `load` fails if a correction in force is out of range or the text is damaged, as when two corrections share an id or a context has none. Saves from before corrections were listed still load, with nothing listed, but that older version can't load this one's. |

Numbers are whole, so that "exactly" means exactly. A condition is any Int, and a setting fits in 32 bits. For fractions, use a smaller unit, such as millilux. A context is any text, and each has its own curve. The package reads no clock and no file.

## How it learns
The default's *rise* is its last setting minus its first. To change a number below, pass something like `Options { flurry_gap: 3s }`.

- **Merging.** An adjustment replaces the context's previous one if it comes within `flurry_gap` (10s) of it, and the default's settings for their conditions differ by no more than the reach.
- **Bending.** A correction fades out over its reach, which is `reach_percent` (15) of the rise. With a rise of 100, turning 40 up to 50 affects the conditions for which the default gives 25 to 65. Beyond that it has no say, except to keep order.
- **Overlapping.** Where two neighbors' reaches overlap, the curve passes from one bend to the other across just the conditions that both reach. Two that each reach the other's condition are joined directly.
- **Giving way.** Two bends can't both be kept if the lower one enters their overlap higher than the upper one leaves it. Then they meet halfway between those two heights, or as near to that as the two chosen settings allow. The curve is level at that height until it rejoins each bend, and it doesn't matter which correction came first.
- **Explaining.** An explanation names the nearest correction on each side, if it reaches the condition. One that doesn't is only named if the setting gives way to it, or would give way to a farther correction without it. At a correction's own condition, it names just that one.
- **Retiring.** A correction retires the older ones that would make the curve fall, and those at the same condition. Since sensors wobble, two conditions are the same if they're within `tolerance_percent` (5) of the larger, and the default's settings for them are within that share of the rise.
- **Taking back.** Each correction that it had retired comes back, with its id, time and place, unless a later one, in force or retired, contradicts that too. A correction is final, and can't be taken back, once a new one pushes it off the list. Removing a listed correction makes final the older listed ones that it contradicts, and those listed before them. A load onto a narrower range removes the retired corrections that are outside it.
- **Second thoughts.** A new correction first takes back each listed one that it contradicts within `grace_period` (10m) of its own time, before or after. Pass `none` to turn that off. Only a flurry's latest adjustment counts.
- **Copying.** A copy has its original's condition, setting and time, and a new id. Copies are final, and come before all that the destination had. So if one of those contradicts a copy, even one that's retired but is listed or could return, the copy is retired from the start, and the call doesn't return it. It can come back like any other. That also means that copying again doesn't update earlier copies. To replace what a context has learned, call `reset_context` first.

**A second thought is only a guess that the earlier choice was a mistake.** If both choices were meant, the earlier one is still gone for good, and what it had retired returns. And if the later one was the mistake, as when someone shows a photo five minutes after a real correction, taking it back doesn't revive the earlier one. If that won't do for your app, turn the grace period off and offer `take_back`.

**A very steep bend can miss the nearest step.** Bends are worked out in 65,536ths of a step, and a steep one magnifies that rounding. If a correction moves the setting by n times its reach, its bend may be off by (n + 3) / 32,000 of a step before it's rounded to a step. That takes a default that hardly rises: with (0, 30000) and (100000, 30010) and a reach of 1%, choosing 0 at 99,866 makes n about 300,000, and 100,000 gives 4,025 where the nearest step is 4,021. Where two bends overlap, the rounding may also move an end of the overlap past a condition whose default is within 1/32,768 of a step of that end. The miss can then be larger, but the setting stays between the two that were chosen. A correction's own condition is always exact.

**A save has no checksum.** If a value in it is edited, and the result still makes sense, it loads unnoticed. If it's a retired correction's, that only shows when the correction returns.

A lookup or an adjustment takes time in proportion to the context's corrections, which for an adjustment includes the retired ones that could return, and the tolerance keeps those few. In one trial, 20,000 corrections between 0 and 100,000 lux left 84, and a lookup took 0.2 µs. In another, an adjustment among 99 took 10 µs. Both also slow in proportion to the default's points: with 65,536 of them, a lookup took 0.1 ms, and an explanation up to 10 ms. A load takes time in proportion to the square of that number: with no tolerance, 20,000 in one context took 0.2 s. Copying takes time in proportion to the two contexts' numbers multiplied: 100 into 100 took 0.1 ms, and 20,000 into 20,000 took 4 s.

## What's proved
For every default and all options, even after a `load`. The claims are in bend.stet and proved.stet, and those about the default are in src/curve.stet.

**Settings**
- Any setting in the range is accepted, and the same condition and context then give exactly that setting. So does each correction for as long as it's in force.
- A higher condition never gives a lower setting, and no setting is outside the range.
- Removing every correction, one by one or by a reset, restores the default exactly. The default passes through the points that you gave, and follows the straight lines between them to the nearest step.
- If a context's corrections are all above the default, no setting is below it, and likewise the other way. That compares with the default, and not with the curve before the latest correction, so turning it up can lower a nearby setting.
- A condition that's beyond every correction's exact reach gets the default. Adjusting, taking back or removing in one context changes no other, and doesn't interrupt its flurry.
- As long as the same corrections reach a condition, making or removing others only changes its setting to keep the curve in order. Where the curve gives way to a distant correction, it stays level into that correction's reach, and goes no further than that correction alone would take it.

**Flurries and retiring**
- An adjustment joins the flurry that's under way exactly when it's within the gap and the reach of the previous one. Removing or taking back a flurry's correction ends it, and doing that to any other doesn't.
- A flurry of any length makes one correction, with its first adjustment's id and its last one's condition, setting and time. Where it strayed on the way leaves no trace, in what's in force or on the list, unless a correction is removed, taken back or copied meanwhile.
- Of the corrections in force before a flurry, it retires and reports exactly those that would make the curve fall, or are at the same condition by both halves of the tolerance rule. It keeps all the others, in their order.

**Taking back**
- After any adjustments and taking back in a context that starts empty, the corrections in force are exactly those that the other corrections alone would have left, in the same order. One that a second thought took back isn't among those others, even if the second thought is then taken back too. Settings and explanations are worked out from those in force alone. The same across removals, copying and loads is only tested.
- An id is accepted exactly when it's listed. The call retires nothing, returns exactly those that came back, and takes just that one off the list.
- An adjustment takes back and reports exactly the listed corrections that it contradicts within the grace period, and reports exactly those that come back and stay. The list is then the last 20 of those that are left and the new one.
- Removing a listed correction leaves listed just those after the last older one that it contradicts, or all the others if there's none. Removing any other leaves the list alone. A reset leaves nothing listed.
- A correction that's been removed or taken back never returns, except by a `load`. For a second thought, that holds from when its flurry ends. A copy counts as another correction, so the same choice can return as a copy. If you copy "reading" to "video" and back, taking back a correction in "reading" can put its copy in force there, and leave the setting as it was.

**Copying**
- A context that had no corrections gets a copy of each that's in force in the source, and then gives exactly the source's setting for every condition.
- The call puts in force, and returns, exactly the copies that none of the destination's corrections contradicts. They keep their order, and all that was in force there stays in force, after them.
- Retired corrections that the destination still keeps count for that too, including earlier copies that were never in force. One that a flurry has taken back doesn't.
- If you take back one of the destination's corrections right afterwards, its own come back just as they would have without the copying. So does each copy that only that correction kept out.
- Copying changes no context but the destination, which keeps its list and its flurry. If the source has no corrections, or is the destination, it changes nothing.
- The two aren't linked, since a call on one context changes no other.

**Explanations**
- An explanation gives the same setting as `setting`, and leaving out any of the corrections that it doesn't name wouldn't change that setting.
- It names the nearest correction on each side if that reaches the condition, and never a farther one. At a correction's own condition, it names just that one.
- It only names one that doesn't reach if the setting depends on it: leaving it out, alone or along with some that aren't named, would change the setting.

**Ids, saving and loading**
- No two of a learner's corrections have the same id, even in different contexts, and a new correction gets one that the learner has never had. That a removed one's id isn't given out again after a restart is only tested. A removal takes just that one correction, and no flurry brings it back.
- `contexts()` lists exactly the contexts that have corrections.
- What's saved loads into a learner exactly when every correction in force is within its range, and gives it those same corrections. If its range includes the saver's, it has the same lists, retired corrections and flurries too. With the same default and options, it gives the same settings. All that holds until a learner's ids pass 2^62, and takes Stet's own claims about its JSON library as given.
- A refused adjustment, taking back or load changes nothing.

The claims on flurries and retiring use the default's exact settings, and so does the one on which conditions get the default. The others on how far a bend reaches measure in 65,536ths of a step, as the code does. That's proved never to cut a reach short, but it can lengthen one by up to two of those. No claim covers a call that runs out of memory, or a count of ids that overflows 64 bits. `copy_context` checks an assumption of its own as it runs, and that this never panics is only tested.

## What's only tested
All but the last four of these are tried on drawn defaults, which may be bent or level in places, with drawn ranges and options. Those defaults are small, with at most six points and a rise of 200.
- The exact shape of a bend and of an overlap, and that bends that clash meet halfway. These are compared with a plain model in tests/model.tests.
- How far a lone bend can miss the nearest step.
- The curve makes no jump, within a bend or across an overlap.
- `contexts()` is sorted.
- Taking back still gives what the others alone would have after removals, copying and loads, and a load onto a narrower range treats the retired corrections outside it as removed. These are compared with the model too. NOTES.md has one exception, for a copy into a context whose list has overflowed.
- A flurry that goes on after copying retires just the copies that it contradicts where it ends up.
- Old saves load, and their flurries go on.
- What's retired and could never return isn't kept, unless it's listed.
- A load with another tolerance doesn't change which corrections contradict which.
- Which error a bad curve or a damaged text gets, and how it's worded.

The ranges of the options, and of `lowest` and `highest`, are in their types. A value outside them is caught in your own code, when it's built or else when it runs.
