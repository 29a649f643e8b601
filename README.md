# bend
A Stet package that learns a person's preferred setting for each condition from their manual corrections: screen brightness for room light, say, or volume for road noise. You give it a rising default curve and report each manual change. It bends the curve near each correction, and keeps it in order.

Add it to your program with `stet add PATH/TO/THIS/FOLDER local/bend`.

```stet
import local/bend { Curve, Learner }

fn main() {
  // (lux, brightness) points, for a screen whose brightness runs from 1 to 100.
  var learner = Learner(Curve([(0, 5), (10, 20), (100, 40), (1000, 70), (10_000, 100)], 1, 100))

  // The person drags the slider too far, and comes back. That's one correction.
  _ = learner.adjust("reading", 100, 80, Clock.now())
  correction = learner.adjust("reading", 100, 50, Clock.now()).correction

  Console.print("{learner.setting("reading", 100)}")  // 50, as chosen
  Console.print("{learner.setting("reading", 300)}")  // 54, up from 47
  Console.print("{learner.setting("reading", 1000)}")  // 70, the default
  Console.print("{learner.explain("reading", 300).shaped_by == [correction]}")  // true

  // An hour later, full brightness for a photo retires that correction, until it's taken back.
  photo = learner.adjust("reading", 5, 100, Clock.now() + 1h).correction
  Console.print("{learner.take_back("reading", photo.id) == [correction]}")  // true

  // "Use my reading brightness here too." The two aren't linked afterwards.
  copies = learner.copy_context("reading", "video")
  Console.print("{learner.explain("video", 300).shaped_by == copies}")  // true

  _ = learner.remove("reading", correction.id)
  Console.print("{learner.setting("reading", 100)}")  // 40, the default
  Console.print("{learner.setting("video", 100)}")  // 50
}
```

demo/main.stet is a longer example. Build it with `stet build demo/main.stet -o tmp/demo`, and run tmp/demo.

## Calls
| Call | What it does |
|-|-|
| `Curve(points, lowest, highest)` | Joins the points with straight lines, and stays level beyond them. It fails if they're out of order or range, fall, or never rise. |
| `Learner(curve, options)` | Starts with no corrections. The options can be left out. |
| `adjust(context, condition, setting, at)` | Reports a manual change, and returns its correction, those that it retires, those that it takes back and those that come back. It fails if the setting is out of range. |
| `setting(context, condition)` | Returns the setting to use. |
| `explain(context, condition)` | Returns that, the default's setting, and the corrections that shaped it, of which there are at most two. |
| `corrections(context)`, `contexts()` | List what's in force. |
| `recent(context)` | Lists the latest corrections, in force or retired, oldest first. There are at most 20. |
| `take_back(context, id)` | Drops a listed correction for good, along with any copy of it in that context, and returns those that this puts in force. It fails if the id isn't listed there. |
| `copy_context(source, destination)` | Gives the destination copies of the corrections in force in the source, and returns those that it puts in force, oldest first. The destination's own stay in force. It never fails. |
| `remove(context, id)`, `reset_context(context)`, `reset()` | Remove one correction, one context's, or all. That brings nothing back. |
| `save()`, `load(text)` | Write what's been learned as JSON, and read it back, even onto a new default. `load` fails if a correction in force is out of range or the text is damaged, as when two corrections share an id or a context has none. Saves from earlier versions still load, though a copy that they keep out may stay out, and those from before corrections were listed list nothing. Earlier versions can't load this one's. |

Numbers are whole, so that "exactly" means exactly. A condition is any Int, and a setting fits in 32 bits. For fractions, use a smaller unit, such as millilux. A context is any text, and each has its own curve. The package reads no clock and no file.

## How it learns
The default's *rise* is its last setting minus its first. To change a number below, pass something like `Options { flurry_gap: 3s }`.

- **Merging.** An adjustment replaces the context's previous one if it comes within `flurry_gap` (10s) of it, and the default's settings for their conditions differ by no more than the reach.
- **Bending.** A correction fades out over its reach, which is `reach_percent` (15) of the rise. With a rise of 100, turning 40 up to 50 affects the conditions for which the default gives 25 to 65. Beyond that it has no say, except to keep order.
- **Overlapping.** Where two neighbors' reaches overlap, the curve passes from one bend to the other across just the conditions that both reach. Two that each reach the other's condition are joined directly.
- **Giving way.** Two bends can't both be kept if the lower one enters their overlap higher than the upper one leaves it. Then they meet halfway between those two heights, or as near to that as the two chosen settings allow. The curve is level at that height until it rejoins each bend, and it doesn't matter which correction came first.
- **Explaining.** An explanation names the nearest correction on each side, if it reaches the condition. One that doesn't is only named if the setting gives way to it, or would give way to a farther correction without it. At a correction's own condition, it names just that one.
- **Retiring.** A correction retires the older ones that would make the curve fall, and those at the same condition. Since sensors wobble, two conditions are the same if they're within `tolerance_percent` (5) of the larger, and the default's settings for them are within that share of the rise.
- **Taking back.** Each correction that it had retired comes back, with its id, time and place, unless a later one, in force or retired, contradicts that too. Any copy of it in that context goes for good, which is one with the same condition, setting and time. Other contexts keep theirs, and a later copying may bring it afresh. A correction is final, and can't be taken back, once a new one pushes it off the list. Removing a listed correction makes final the older listed ones that it contradicts, and those listed before them. The rest stay listed. A load onto a narrower range removes the retired corrections that are outside it, in the same way.
- **Second thoughts.** A new correction first takes back each listed one that it contradicts within `grace_period` (10m) of its own time, before or after. Pass `none` to turn that off. Only a flurry's latest adjustment counts.
- **Copying.** A copy has its original's condition, setting and time, and a new id. Copies are final, and come before all that the destination had. One is kept out, and the call doesn't return it, if it contradicts a correction that's in force there at the copying. That may be an earlier copy, so copying again doesn't update one that's in force. To replace what a context has learned, call `reset_context` first.
- **Taking back after copying.** The copies are left as they'd have been without that correction, and a flurry that was under way counts where it ends up. That may bring a copy in. It may also put one out, if a correction that contradicts it would then have been in force at the copying, even one that's been removed since. An adjustment reports such a copy as retired. `take_back` doesn't report it, so read `corrections` again if you show them.

**A second thought is only a guess that the earlier choice was a mistake.** If both choices were meant, the earlier one is still gone for good, and what it had retired returns. And if the later one was the mistake, as when someone shows a photo five minutes after a real correction, taking it back doesn't revive the earlier one. If that won't do for your app, turn the grace period off and offer `take_back`.

**A very steep bend can miss the nearest step.** Bends are worked out in 65,536ths of a step, and a steep one magnifies that rounding. If a correction moves the setting by n times its reach, its bend may be off by (n + 3) / 32,000 of a step before it's rounded to a step. That takes a default that hardly rises: with (0, 30000) and (100000, 30010) and a reach of 1%, choosing 0 at 99,866 makes n about 300,000, and 100,000 gives 4,025 where the nearest step is 4,021. Where two bends overlap, the rounding may also move an end of the overlap past a condition whose default is within 1/32,768 of a step of that end. The miss can then be larger, but the setting stays between the two that were chosen. A correction's own condition is always exact.

**A save has no checksum.** If a value in it is edited, and the result still makes sense, it loads unnoticed. If it's a retired correction's, that only shows when the correction returns.

A lookup or an adjustment takes time in proportion to the context's corrections, which for an adjustment includes the retired ones that could return, and the tolerance keeps those few. In one trial, 20,000 corrections between 0 and 100,000 lux left 84, and a lookup took 0.2 µs. In another, an adjustment among 106 took 15 µs. Both also slow in proportion to the default's points: with 65,536 of them, a lookup took 0.1 ms, and an explanation up to 10 ms. A load takes time in proportion to the square of that number: with no tolerance, 20,000 in one context took 0.2 s. Copying takes time in proportion to the two contexts' numbers multiplied: 100 into 100 took 0.2 ms, and 20,000 into 20,000 took 6 s.

A copying stays open until the destination has no flurry or listed correction from before it. Until then, an adjustment or a taking back may have to go over it again, which for those 20,000 took 1 to 2 s. The destination also keeps each copy that might yet get in, and any removed correction that had a say in the copying. Copying again with nothing changed keeps no more. But if you copy after every change to the source, into a context that has a correction of its own and is never adjusted again, each new choice is kept: after 2,000 of them, the save was 380 KB, and a copying had taken 4 ms on average.

## What's proved
For every default and all options, even after a `load`. The claims are in bend.stet and proved.stet, and those about the default are in src/curve.stet.

**Settings**
- Any setting in the range is accepted, and the same condition and context then give exactly that setting. So does each correction for as long as it's in force.
- A higher condition never gives a lower setting, and no setting is outside the range.
- Removing every correction, one by one or by a reset, restores the default exactly. The default passes through the points that you gave, and follows the straight lines between them to the nearest step.
- If a context's corrections are all above the default, no setting is below it, and likewise the other way. That compares with the default, and not with the curve before the latest correction, so turning it up can lower a nearby setting.
- A condition that's beyond every correction's exact reach gets the default. Adjusting, taking back or removing in one context changes no other, and doesn't interrupt its flurry.
- As long as the same corrections reach a condition, making or removing others only changes its setting to keep the curve in order. Where the curve gives way to a distant correction, it stays level into that correction's reach, and goes no further than that correction alone would take it.

**Flurries and retiring**
- An adjustment joins the flurry that's under way exactly when it's within the gap and the reach of the previous one. Removing or taking back a flurry's correction ends it, and doing that to any other doesn't.
- A flurry of any length makes one correction, with its first adjustment's id and its last one's condition, setting and time. Where it strayed on the way leaves no trace, in what's in force or on the list, unless a correction is removed, taken back or copied meanwhile.
- Of the corrections in force before a flurry, it retires and reports exactly those that would make the curve fall, or are at the same condition by both halves of the tolerance rule. It keeps all the others, in their order. The one exception is a copy whose copying is still open, which a second thought or a flurry from before the copying may put out, and then reports too.

**Taking back**
- After any adjustments and taking back in a context that starts with nothing, the corrections in force are exactly those that the other corrections alone would have left, in the same order. One that a second thought took back isn't among those others, even if the second thought is then taken back too. Settings and explanations are worked out from those in force alone. The same across removals, copying and loads is only tested.
- An id is accepted exactly when it's listed. The call costs no other correction, except a copy whose copying is still open. It returns exactly those that it puts in force, and takes just that one off the list.
- An adjustment takes back and reports exactly the listed corrections that it contradicts within the grace period, and reports exactly those that come back and stay. The list is then the last 20 of those that are left and the new one.
- Removing a listed correction leaves listed just those after the last older one that it contradicts, or all the others if there's none. Removing any other leaves the list alone. A reset leaves nothing listed.
- A correction that's been removed or taken back never returns, except by a `load`. For a second thought, that holds from when its flurry ends. That goes by its id. That it doesn't return as a copy either is proved for taking back right after the copying, and otherwise only tested.

**Copying**
- A context that had no corrections gets a copy of each that's in force in the source, and then gives exactly the source's setting for every condition.
- The call puts in force, and returns, exactly the copies that no correction in force in the destination contradicts. They keep their order, and all that was in force there stays in force, after them.
- If you take back one of the destination's corrections right afterwards, you get what taking it back first would have given, however full the list is, except that a copy of that very correction goes with it.
- Copying changes no context but the destination, which keeps its list and its flurry. If the source has no corrections, or is the destination, it changes nothing.
- The two aren't linked, since a call on one context changes no other.

**Explanations**
- An explanation gives the same setting as `setting`, and leaving out any of the corrections that it doesn't name wouldn't change that setting.
- It names the nearest correction on each side if that reaches the condition, and never a farther one. At a correction's own condition, it names just that one.
- It only names one that doesn't reach if the setting depends on it: leaving it out, alone or along with some that aren't named, would change the setting.

**Ids, saving and loading**
- No two of a learner's corrections have the same id, even in different contexts, and a new correction gets one that the learner has never had. That a removed one's id isn't given out again after a restart is only tested. A removal takes just that one correction out of force, and no flurry brings it back.
- `contexts()` lists exactly the contexts that have corrections.
- What's saved loads into a learner exactly when every correction in force is within its range, and gives it those same corrections. If its range includes the saver's, it has the same lists, retired corrections and flurries too. With the same default and options, it gives the same settings. All that holds until a learner's ids pass 2^62, and takes Stet's own claims about its JSON library as given.
- A refused adjustment, taking back or load changes nothing.

The claims on flurries and retiring use the default's exact settings, and so does the one on which conditions get the default. The others on how far a bend reaches measure in 65,536ths of a step, as the code does. That's proved never to cut a reach short, but it can lengthen one by up to two of those. No claim covers a call that runs out of memory, or a count of ids that overflows 64 bits.

## What's only tested
All but the last five of these are tried on drawn defaults, which may be bent or level in places, with drawn ranges and options. Those defaults are small, with at most six points and a rise of 200.
- The exact shape of a bend and of an overlap, and that bends that clash meet halfway. These are compared with a plain model in tests/model.tests.
- The curve makes no jump, within a bend or across an overlap.
- `contexts()` is sorted.
- Taking back still gives what the other corrections and copyings alone would have, after any removals, copying and loads, and takes its copies with it. A load onto a narrower range treats the retired corrections outside it as removed. These are compared with the model too.
- A flurry that goes on after a copying leaves the copies as if it had ended up there before it, and a removal during a flurry costs nothing else, wherever that ends up.
- Copying again with nothing changed keeps no more, and a context with nothing in force isn't kept.
- How far a lone bend can miss the nearest step, which is tried on drawn defaults that hardly rise.
- Old saves load, and their flurries go on.
- What's retired and could never return isn't kept, unless it's listed or a copying is still open.
- A load with another tolerance doesn't change which corrections contradict which.
- Which error a bad curve or a damaged text gets, and how it's worded.

The ranges of the options, and of `lowest` and `highest`, are in their types. A value outside them is caught in your own code, when it's built or else when it runs.
