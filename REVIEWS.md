# Reviews

## 2027-01-08, of a6b3ea5
**No bug found.** Some documented rules could hurt a user, and are listed below for the owner.

### What I tried
I read the code and its claims, and ran README.md's example and the demo. The rest went through a separate program that imports the package.
- 3,000 seeds, for runs of 300 steps over three contexts, mixing adjustments, taking back, removals, copying, resets and loads with other options. Conditions took up to 64 bits, and settings up to 32. A twin that was loaded from a save at each step always agreed. Nothing panicked, fell, returned by its id or touched another context.
- 60,000 saves from each of the two earlier versions (ac27b01 and 9359ce2), most of them during a flurry. All loaded, could be copied, and took the next adjustment as that version did.
- Odd context names (empty, `stet_version`, NUL, quotes, emoji, 2 MB) and the farthest times load back exactly. A save that's cut at any byte, is doubled, repeats a context or has the wrong version is refused.
- With 20,000 corrections and no tolerance, making them took 18 s in all, copying them again 1.5 s, a save and load 0.9 s, and removing them one by one 8 s. Saving and loading 50,000 contexts took 0.4 s. Copying both ways after each of 20,000 adjustments left a save of 10 KB.

### For the owner to decide
I saw each of these, and they're in order of harm. The default, the options and A, B and C in "reading" are those of TICKET.md: 8 at 5, 30 at 100 and 60 at 1000. Corrections are an hour apart unless it says otherwise.

1. **After copying there and back, taking a correction back doesn't undo it.** In an empty learner, X is 100 at 5 in "reading". Copy to "video", and from "video" to "reading". The second call returns nothing. Reset "video", and take back X. That returns a copy of X's copy, and 5 and 300 still give 100, where the default gives 13 and 47. The copy is final, so only `remove` or a reset drops it. With A, B and C, taking back C likewise leaves 1000 at 60. The copy has a new id, and README.md says that such a copy can come back, so I don't count it as a bug. But to the person it breaks "nothing that I took back ever returns". Should a copy be kept when the destination has that very correction?
2. **A one-off that's already been corrected can keep every copy out.** In "video", X is 100 at 5, and then Y is 9 at 5, which retires X. Copy. It returns nothing, and 100 and 1000 still give the default's 40 and 70, though Y, the only one in force, contradicts neither B nor C. Nothing tells the app that X is why. Taking back X brings both in. This is NOTES.md's first open question.
3. **Copying again keeps old tastes, even ones that were never in force there.** Copy, choose 50 at 1000 in "reading", and copy again. It returns nothing, and "video" gives 60. Or start with V, 20 at 300, in "video", so that B's copy is retired from the start. Choose 15 at 100 in "reading", and copy again. It returns nothing, though nothing in force or listed in "video" contradicts 15 at 100. Taking back V then brings in the outdated 30 at 100. README.md's way out, `reset_context`, also loses the destination's own.
4. **A correction that's been taken back can decide what's copied.** In "video", choose 100 at 5, then 9 at 5, and then 100 at 20,000 nineteen times. Copying returns nothing, and 100 gives 40. Make one more at 20,000 and take it back before copying, and it returns copies of B and C, and 100 gives 30. That's an exception to a must-hold (rule 8), and NOTES.md's second open question.
5. **One correction that's out of range stops a whole load.** Save 30 at 100 in "reading" and 85 at 8000 in "video", and load onto a range of 1 to 80. It's refused, and "reading" isn't loaded either. An app that then carries on and saves has lost it all.
6. **A photo soon after a real correction costs that correction.** Choose 30 at 100, and five minutes later 100 at 5. Take back the second, and 100 gives 40. An earlier ticket asked for this, and README.md warns of it.
7. **An id from before a load can remove a different correction.** Choose 60 at 1000, load another learner's save that has 30 at 100, and remove by the first id. It returns true, and 30 at 100 is gone. NOTES.md gives this rule.
