# Notes

## Open questions
- **May turning it up lower a nearby setting?** A correction bends the default, and not the curve that's been learned so far. On a default from (0, 0) to (1000, 100), choose 20 at 400, and later turn 39 up to 40 at 480. Then 550 goes down from 55 to 51, since 40 is still below the default. It stays within the new correction's reach, but after an extreme first choice it can be 20 steps. Bending the learned curve instead would make answers depend on the order of corrections.
- **May a correction that spares a bend from giving way be named beyond its reach?** On a default from (0, 0) to (1000, 100), 45 at 200 and 65 at 900 clash, so 610 gives 55 and not 54. Adding 45 at 440, which only reaches to 600, ends the clash. Since the curve gives way no further than order needs, 610 goes back to 54. That answer depends on the correction at 440, so by rule 7 it's named there.
- **Should an exact half always go up within a bend?** On that default, after 50 at 400, condition 253 is exactly 25.5 and gives 25, while 265 is 27.5 and gives 28. Exact halves would change some of a lone correction's answers by one step, and those were asked to stay as they are.

## Rules that must always hold
1. Right after I correct it, and while that correction is in force, the same condition and context give exactly what I chose.
2. A higher condition never gives me a lower setting.
3. I never get a setting outside the range.
4. Once all my corrections are removed, I get exactly the default.
5. Beyond its own reach, my correction changes a setting only by retiring another, or to keep the curve in order. It leaves other contexts alone.
6. A flurry counts as one correction, and I lose an older one only if it contradicts where I ended up.
7. The corrections that are named for an answer are all that it depends on.

## Other rules
- "Newer" means reported later. Times only decide what belongs to a flurry, and a pause is measured in either direction.
- A flurry has no greatest length. Its correction keeps the first adjustment's id, and takes the last one's condition, setting and time.
- A flurry goes on across adjustments in other contexts, and across a save and a load. Removing its correction ends it. After a load onto a narrower range, it can't bring back a correction that's outside that range.
- Choosing the setting that the curve already gives is still a correction, and holds the curve there.
- Corrections don't expire with age.
- The curve may be level, so equal settings at different conditions don't contradict each other.
- Settings are rounded to the nearest step. A half goes up in the default, but may go either way within a bend.
- A reach, the tolerance and the gap include their two ends. Merging and retiring compare the default's exact settings, before rounding. A correction may also reach a condition whose default is less than 1/32,768 of a step beyond its ends.
- An explanation names the nearest corrections that reach the condition, even where the setting comes out equal to the default.
- A load keeps the saved ids, which may be in any order. An id from before the load may then stand for one of the loaded corrections.
