# Notes

## Open questions
- **What is "nearby"?** Light spans five orders of magnitude and road noise a few dozen decibels, so no distance in conditions suits both. Here, two conditions are near when the default gives them similar settings. So where the default is level, a lone correction moves that whole stretch.
- **Should contexts learn from each other?** Here they don't. Each one starts from the default.
- **Should removing a correction bring back those that it retired?** Here it doesn't, or removing every listed correction wouldn't restore the default.

## Rules that must always hold
1. Right after I correct it, the same condition and context give exactly what I chose.
2. A higher condition never gives me a lower setting.
3. I never get a setting outside the range.
4. Once all my corrections are removed, I get exactly the default.
5. My correction leaves distant conditions and other contexts alone.
6. A flurry counts as one correction, and I lose an older one only if it contradicts where I ended up.
7. The corrections that are named for an answer are all that it depends on.

## Other rules
- "Newer" means reported later. Times only decide what belongs to a flurry, and a pause is measured in either direction.
- A flurry has no greatest length. Its correction keeps the first adjustment's id, and takes the last one's condition, setting and time.
- A flurry goes on across adjustments in other contexts, and across a save and a load. Removing its correction ends it.
- Choosing the setting that the curve already gives is still a correction, and holds the curve there.
- Corrections don't expire with age.
- The curve may be level, so equal settings at different conditions don't contradict each other.
- Settings are rounded to the nearest step, and a half goes up.
- An explanation names the nearest corrections that reach the condition, even where the setting comes out equal to the default.
