# bend
This Stet package learns a person's preferred setting for each condition from their manual changes. A phone might use it to learn the screen's brightness for the room's light, and a car to learn the volume for the road's noise. You give it a rising default curve and report each change. It bends the curve near each one, and keeps it rising.

## The words that it uses
- A **condition** is a reading, such as the light in lux, and a **setting** is what follows it, such as the brightness.
- A **context** is any name, such as "reading". Each has its own curve.
- An **adjustment** is one manual change. Adjustments that come close together, as when someone drags a slider, are a **flurry**. A flurry makes one **correction**, which is where it ended up.
- A correction is **in force** while it shapes the curve. A newer one **contradicts** it if the two would make the curve fall, or are at much the same condition. The older one is then **retired**, and has no effect.
- A context's 20 latest corrections are **listed**, even if they're retired. You can **take back** a listed one, as if it had never been made, so that what it retired returns. One that isn't listed is **final**.
- You can also **remove** any correction, which brings nothing back.
- A **second thought** is a correction that contradicts one from a few minutes before, and so takes it back.

## Using it
Make a program, and add the package to it:

```sh
stet new my_app tool empty
cd my_app
stet add PATH/TO/THIS/FOLDER local/bend
```

Put this in src/main.stet, and run it with `stet run src/main.stet`.

```stet
import local/bend { Curve, Learner }

fn main() {
  // These are (lux, brightness) points, for a screen whose brightness runs from 1 to 100.
  var learner = Learner(Curve([(0, 5), (10, 20), (100, 40), (1000, 70), (10_000, 100)], 1, 100))

  // At 100 lux, the person drags the slider too far, and comes back. That's one correction.
  _ = learner.adjust("reading", 100, 80, Clock.now())
  correction = learner.adjust("reading", 100, 50, Clock.now()).correction

  Console.print("{learner.setting("reading", 100)}")  // 50, as chosen
  Console.print("{learner.setting("reading", 300)}")  // 54, up from 47
  Console.print("{learner.setting("reading", 1000)}")  // 70, the default
  Console.print("{learner.explain("reading", 300).shaped_by == [correction]}")  // true

  // An hour later, full brightness for a photo retires that correction, until it's taken back.
  photo = learner.adjust("reading", 5, 100, Clock.now() + 1h).correction
  Console.print("{learner.take_back("reading", photo.id) == [correction]}")  // true

  // The person wants the same brightness for video. The two aren't linked afterwards.
  _ = learner.copy_context("reading", "video")
  _ = learner.remove("reading", correction.id)
  Console.print("{learner.setting("reading", 100)}")  // 40, the default
  Console.print("{learner.setting("video", 100)}")  // 50
}
```

For a longer example, run `stet run demo/main.stet` in this folder.

| Call | What it does |
|-|-|
| `Curve(points, lowest, highest)` | It joins the points with straight lines, and stays level beyond them. It fails if they're out of order or range, fall, or never rise. |
| `Learner(curve, options)` | It starts with no corrections. You can leave out the options. |
| `adjust(context, condition, setting, at)` | It records an adjustment. It returns the correction, and those that it retires, takes back and brings back. It fails if the setting is out of range. |
| `setting(context, condition)` | It returns the setting to use. |
| `explain(context, condition)` | It returns that setting, the default's, and up to two corrections that shaped it. |
| `corrections(context)`, `contexts()` | They return the corrections in force, and the contexts that have any. |
| `recent(context)` | It returns the listed corrections, oldest first. |
| `take_back(context, id)` | It takes a correction back for good, and returns those that this puts in force. It fails if the id isn't listed there. |
| `copy_context(source, destination)` | It copies the corrections that are in force in the source, and returns the copies that get in, oldest first. The destination's own stay in force. |
| `remove(context, id)`, `reset_context(context)`, `reset()` | They remove one correction, one context's, or all. |
| `save()`, `load(text)` | They write what's been learned as JSON, and read it back, even onto a new default. `load` fails if the text is damaged, or a correction in force is out of range. |

Numbers are whole, so for fractions, use a smaller unit, such as millilux. A condition is any Int, and a setting fits in 32 bits. The package reads no clock and no file.

To change an option, pass something like `Options { flurry_gap: 3s }`. Two of them are shares of the default's **rise**, which is its last setting minus its first.

| Option | Default | What it means |
|-|-|-|
| `reach_percent` | 15 | A correction fades out over this share of the rise, which is its **reach**. With a rise of 100, turning 40 up to 50 affects the conditions for which the default gives 25 to 65. |
| `flurry_gap` | 10s | An adjustment joins the context's previous one if it comes within this time, and the default's settings for their conditions differ by no more than the reach. |
| `tolerance_percent` | 5 | Sensors wobble, so two conditions count as the same if they're within this share of the larger, and the default's settings for them are within this share of the rise. |
| `grace_period` | 10m | A new correction first takes back each listed one that it contradicts within this time of its own. Pass `none` to turn second thoughts off. |

## What's proved
Stet proves these for every default and all options, even after a `load`. The claims are in bend.stet and proved.stet, and those about the default are in src/curve.stet.

**Settings**
- Any setting in the range is accepted. The same condition and context then give exactly that setting, for as long as the correction is in force.
- A higher condition never gives a lower setting, and no setting is outside the range.
- Removing every correction restores the default exactly. The default follows the straight lines between your points, to the nearest step.
- If a context's corrections are all above the default, no setting is below it, and likewise the other way.
- A condition that's beyond every correction's reach gets the default. As long as the same corrections reach a condition, making or removing others only changes its setting to keep the curve in order. The curve then stays level into the distant correction's reach, and goes no further than that one alone would take it.
- An explanation gives the same setting as `setting`, and leaving out corrections that it doesn't name wouldn't change that. It names the nearest on each side if that reaches the condition, and never a farther one. It only names one that doesn't reach if the setting depends on it. At a correction's own condition, it names just that one.

**Adjusting**
- An adjustment joins a flurry exactly when `flurry_gap` says so. Removing or taking back a flurry's correction ends it, and doing that to any other doesn't.
- A flurry of any length makes one correction, with its first adjustment's id and its last one's condition, setting and time. Where it strayed leaves no trace, unless a correction is removed, taken back or copied meanwhile.
- A flurry retires and reports exactly the corrections in force that it contradicts, and keeps the others in their order. The one exception is that it may put out a copy, as "Copies" below explains, and it reports that too.
- An adjustment takes back exactly those that `grace_period` says, and reports them and those that come back. The list is then the last 20 of those that are left and the new one.

**Taking back and removing**
- After any adjustments and taking back in a context that starts with nothing, those in force are exactly what the other corrections alone would have left, in the same order.
- `take_back` accepts exactly the listed ids, and takes just that one off the list. It costs no other correction, except that it may put out a copy. It returns exactly those that it puts in force.
- A removal takes just that one correction out of force. If it was listed, the older listed ones that it contradicts become final, and so do those listed before them. The rest stay listed.
- A correction that's been removed or taken back never returns under its id, except by a `load`. For a second thought, that holds from when its flurry ends.
- A context with nothing in force lists nothing and keeps nothing, in memory or in a save. That holds for any learner that has loaded no edited text. For a save from an earlier version, the proof covers the step that upgrades it, and takes as given that it passed that version's own checks.

**Copying**
- The call puts in force, and returns, exactly the copies that no correction in force in the destination contradicts. All that was in force there stays, and so do its list and its flurry.
- A context that had no corrections then gives exactly the source's setting for every condition.
- If you take back one of the destination's corrections right afterwards, you get what taking it back first would have given, except that a copy of that very correction goes with it.
- If the source has no corrections, or is the destination, the call changes nothing.

**Contexts, ids and saves**
- A call on one context changes no other, and a copying only changes its destination. A refused call changes nothing.
- `contexts()` has exactly the contexts that have corrections in force.
- No two of a learner's corrections have the same id, and a new one gets an id that the learner has never had.
- A save loads exactly when every correction in force is within the loader's range, and gives it those same corrections. If that range includes the saver's, the lists, retired corrections and flurries are the same too. With the same default and options, so are the settings. This holds until ids pass 2^62, and takes Stet's claims about its JSON library as given.

Merging, retiring and which conditions get the default are proved with the default's exact settings. The other claims about a reach measure in 65,536ths of a step, as the code does, which can lengthen a reach by two of those but never shortens one. No claim covers a call that runs out of memory, or a count of ids that overflows 64 bits.

## What's only tested
These are tried on generated defaults, ranges and options, mostly against the plain model in tests/model.tests. Those defaults have at most six points and a rise of 200.
- Bends and their overlaps have exactly the shape that's described below, and the curve makes no jump.
- Taking back still gives what the other corrections and copyings alone would have, after any mix of removals, copyings and loads. What's removed or taken back doesn't return as a copy.
- A flurry that goes on after a copying leaves the copies as if it had ended up there before it. A removal during a flurry costs nothing else, wherever that ends up.
- A load onto a narrower range treats the retired corrections outside it as removed.
- Copying again with nothing changed keeps no more.
- `contexts()` is sorted, and a removed correction's id isn't given out again after a restart.

These have tests of their own, on other defaults.
- A lone bend misses the nearest step by no more than the bound below.
- Saves from earlier versions load, and their flurries go on.
- A retired correction that could never return isn't kept, unless it's listed or has a say in a copying.
- A load with another tolerance doesn't change which corrections contradict which.
- A bad curve or a damaged text gets the right error, in the right words.

## Corner cases
### The curve
A correction bends the default, and not the curve that's been learned so far, so turning it up can lower a nearby setting.

Where two neighbors' reaches overlap, the curve passes from one bend to the other across just the conditions that both reach. Two that each reach the other's condition are joined directly. If the lower bend enters the overlap higher than the upper one leaves it, they meet halfway between those heights, or as near to that as the two chosen settings allow. The curve is level there until it rejoins each bend, whichever came first. An explanation names a correction beyond its reach if the setting gives way to it like that, or would give way to a farther one without it.

**A very steep bend can miss the nearest step.** If a correction moves the setting by n times its reach, its bend may be off by (n + 3) / 32,000 of a step before it's rounded. That takes a default that hardly rises. With (0, 30000) and (100000, 30010) and a reach of 1%, choosing 0 at 99,866 makes 100,000 give 4,025, where the nearest step is 4,021. Rounding may also move an overlap's end past a condition whose default is within 1/32,768 of a step of it. The miss can then be larger, but the setting stays between the two that were chosen.

### Taking back
A retired correction comes back with its id, time and place, unless a later one, in force or retired, contradicts it too.

**A second thought is only a guess that the earlier choice was a mistake.** Once its flurry ends, the earlier one is gone for good, even if both were meant. If someone shows a photo five minutes after a real correction, taking the photo back doesn't revive that correction. If that won't do for your app, turn the grace period off and offer `take_back`.

### Copies
A copy has its original's condition, setting and time, and a new id. Copies are final, and come before all that the destination had. One is kept out if it contradicts a correction that's in force there at the copying. That may be an earlier copy, so copying again doesn't update one. To replace what a context has learned, call `reset_context` first.

Taking a correction back also takes any copy in that context with the same condition, setting and time. Other contexts keep theirs, and a later copying may bring it afresh.

A copying stays **open** while the destination has a flurry or a listed correction from before it. If that correction is taken back, the copies are left as they'd have been without it, and that flurry counts where it ends up. That may bring a copy in. It may also put one out, if a correction that contradicts it would then have been in force at the copying, even one that's been removed since. An adjustment reports such a copy as retired. `take_back` doesn't, so read `corrections` again if you show them.

**A save can grow while a copying is open,** since the destination keeps each copy that might yet get in, and any removed correction that had a say. A flurry doesn't expire. So if you copy after every change, into a context that has a correction of its own and is never adjusted again, each new choice is kept. After 2,000 of them, the save was 380 KB, and a copying took 4 ms on average.

### Saves
A text is refused if it isn't a save, or if it's inconsistent, as when two corrections share an id or a context has nothing in it at all. A context with no corrections in force does load if it still has `events`, which are its record of what happened. Only an edit can make one like that.

**A save has no checksum.** If a value in it is edited, and the result still makes sense, it loads unnoticed. If it's a retired correction's, that only shows when the correction returns.

Saves from earlier versions load, though a copy that they keep out may stay out, and those from before corrections were listed list nothing. Those versions can't load today's saves.

### Limits and speed
The ranges of the options, and of `lowest` and `highest`, are in their types. A value outside them is caught in your own code, when it's built or else when it runs.

- A lookup or an adjustment takes time in proportion to the context's corrections, which for an adjustment includes the retired ones that could return. The tolerance keeps those few. In one trial, 20,000 corrections left 84, and a lookup took 0.2 µs. In another, an adjustment among 106 took 15 µs.
- Both also slow in proportion to the default's points. With 65,536 of them, a lookup took 0.1 ms, and an explanation up to 10 ms.
- A load takes time in proportion to the square of the number of corrections in a context. With no tolerance, 20,000 took 0.2 s.
- A copying takes time in proportion to the source's corrections times the destination's. Copying 100 into 100 took 0.2 ms, and 20,000 into 20,000 took 6 s. While that one was open, an adjustment or a taking back took up to 2 s.
