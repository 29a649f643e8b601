# Reviews

## 2027-01-08, of a6b3ea5
**No bug found.** Some documented rules could hurt a user, and are listed below for the owner.

### What I tried
I read the code and its claims, and ran README.md's example and the demo. The rest went through a separate program that imports the package.
- 3,000 seeds, for runs of 300 steps over three contexts, mixing adjustments, taking back, removals, copying, resets and loads with other options. Conditions took up to 64 bits, and settings up to 32. A twin that was loaded from a save at each step always agreed. Nothing panicked, fell, returned by its id or touched another context.
- 60,000 saves from each of the two earlier versions (ac27b01 and 9359ce2), most of them during a flurry. All loaded, could be copied, and took the next adjustment as that version did.
- Odd context names (empty, `stet_version`, NUL, quotes, emoji, 2 MB) and the farthest times load back exactly. A save that's cut at any byte, is doubled, repeats a context or has the wrong version is refused.
- With 20,000 corrections and no tolerance, making them took 18 s in all, copying them again 1.5 s, a save and load 0.9 s, and removing them one by one 8 s. Saving and loading 50,000 contexts took 0.4 s. Copying both ways after each of 20,000 adjustments left a save of 10 KB.

### For the owner to decide
I saw each of these, and they're in order of harm. The default, the options and A, B and C in "reading" are those of TICKET.md: 8 at 5, 30 at 100 and 60 at 1000. Corrections are an hour apart unless it says otherwise.

1. **After copying there and back, taking a correction back doesn't undo it.** In an empty learner, X is 100 at 5 in "reading". Copy to "video", and from "video" to "reading". The second call returns nothing. Reset "video", and take back X. That returns a copy of X's copy, and 5 and 300 still give 100, where the default gives 13 and 47. The copy is final, so only `remove` or a reset drops it. With A, B and C, taking back C likewise leaves 1000 at 60. The copy has a new id, and README.md says that such a copy can come back, so I don't count it as a bug. But to the person it breaks "nothing that I took back ever returns". Should a copy be kept when the destination has that very correction?
2. **A one-off that's already been corrected can keep every copy out.** In "video", X is 100 at 5, and then Y is 9 at 5, which retires X. Copy. It returns nothing, and 100 and 1000 still give the default's 40 and 70, though Y, the only one in force, contradicts neither B nor C. Nothing tells the app that X is why. Taking back X brings both in. This is NOTES.md's first open question.
3. **Copying again keeps old tastes, even ones that were never in force there.** Copy, choose 50 at 1000 in "reading", and copy again. It returns nothing, and "video" gives 60. Or start with V, 20 at 300, in "video", so that B's copy is retired from the start. Choose 15 at 100 in "reading", and copy again. It returns nothing, though nothing in force or listed in "video" contradicts 15 at 100. Taking back V then brings in the outdated 30 at 100. README.md's way out, `reset_context`, also loses the destination's own.
4. **A correction that's been taken back can decide what's copied.** In "video", choose 100 at 5, then 9 at 5, and then 100 at 20,000 nineteen times. Copying returns nothing, and 100 gives 40. Make one more at 20,000 and take it back before copying, and it returns copies of B and C, and 100 gives 30. That's an exception to a must-hold (rule 8), and NOTES.md's second open question.
5. **One correction that's out of range stops a whole load.** Save 30 at 100 in "reading" and 85 at 8000 in "video", and load onto a range of 1 to 80. It's refused, and "reading" isn't loaded either. An app that then carries on and saves has lost it all.
6. **A photo soon after a real correction costs that correction.** Choose 30 at 100, and five minutes later 100 at 5. Take back the second, and 100 gives 40. An earlier ticket asked for this, and README.md warns of it.
7. **An id from before a load can remove a different correction.** Choose 60 at 1000, load another learner's save that has 30 at 100, and remove by the first id. It returns true, and 30 at 100 is gone. NOTES.md gives this rule.

## 2027-01-08, a second review, of fe287f4
**No bug found.** I looked where the review above didn't. Its seven points still stand, and six more are below.

### What I tried
`stet release` passes. The rest went through a separate program that added the package with `stet add`, as README.md says to.
- **The curve's shape,** against a model in exact fractions, at 175,000 conditions on ten defaults. They included millilux, 16-bit brightness, negative decibels, a four-step fan, stairs, 64 points and the widest numbers allowed. Nine always gave the nearest step, to within a hundredth. Point 6 is about the tenth.
- **What each call returns, and what's then in force and listed,** against a model that I wrote from the rules, for 2,500 runs of 250 steps over three contexts. They kept going after loads onto other defaults, ranges and options, and thousands of the removals, copies and loads came during a second thought or on an overfull list. They always agreed.
- **Saves that another tool has rewritten.** Reordered keys, indenting with CR LF, a byte order mark and dropped nulls all load unchanged. Missing, unknown or repeated fields, fractions and deep nesting are refused. Of 94,625 saves with values or lists altered at random, 7,190 loaded (point 5). After further calls, none of those panicked, fell, left the range or failed to load again.
- **Large defaults, and many busy contexts.** A lookup also takes time in proportion to the default's points, which README.md doesn't say. With 65,536 of them it took 0.1 ms, and an explanation up to 10 ms. A million adjustments over 100,000 contexts took 1.4 s, and so did a save and load.

### For the owner to decide
I saw each of these, and they're in order of harm. The default, the options, and A, B and C are as above. X is a photo, 100 at 5, that comes after them and retires all three. Corrections are an hour apart unless it says otherwise.

1. **Removing an unrelated correction makes a one-off permanent.** After X, choose 100 at 20,000, and remove that one. Taking back X is now refused, and 100 gives 100. Removing X too leaves the default, so A, B and C are lost. The ticket on taking back asked for this, but `remove` only returns true, so an app with a "delete" button gives no warning. Should it just drop a listed correction that retired nothing?
2. **A load onto a narrower range loses corrections that are within it.** After X, choose 9 at 5. Taking back X would return B and C. Load onto a range of 1 to 80 first, and X is removed, so B and C are gone for good, even back on the wider range: 100 and 1000 give 40 and 70. The load succeeds and reports nothing. That ticket asked for this too. Should X count as taken back, and not as removed?
3. **A flurry can swallow a choice that it doesn't contradict.** Choose 25 at 100, and 8 seconds later 65 at 500. Only the second is kept or listed, and 100 gives 41. It can drift far beyond one reach: 3 at 5, 30 at 40, 45 at 100 and 60 at 500, each 8 seconds apart, leave only the last. A flurry also outlives a save, so on a device whose clock starts again at each boot, choices from different days can merge.
4. **The tolerance doesn't cover a sensor's wobble in the dark.** Choose 5 at 2, and 40 at 3. Both stay in force, so a reading that flickers by one lux moves the screen by 35 steps. At 100 and 101 the later one replaces the earlier. Below 19, no two whole conditions are within 5%. Should there be a least tolerance too?
5. **Damage to a retired correction can go unnoticed.** Save after X, and change B's 30 to 39 in the text. It loads, and once X is taken back, 100 gives 39. README.md says that damaged text is refused, but a save has no checksum, so that only holds for damage that no learner could have written.
6. **A bend can miss the nearest step if the default hardly rises.** With a default from (0, 30000) to (100000, 30010), a range of 0 to 65,535 and a reach of 1%, choose 0 at 99,866. Then 100,000 gives 4,025, where the exact bend is at 4,021.35. NOTES.md promises the nearest step, but that correction is 300,000 times its reach, which I don't expect of a real user, so I don't count it as a bug.
