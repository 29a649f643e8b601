# Notes

## Open questions
- **What does a removal do to a second thought whose flurry is still under way?** The flurry has taken X back, but could still move off it. A removal goes by the list as it stands, so X doesn't become final, and is listed again if the flurry moves off. But if X itself is removed, or a later one that contradicts it is made final, X stays taken back, and what it had retired stays back. Treating X as listed would lose those at the flurry's next move, though nothing that's left contradicts them.
- **Which options decide whether a later correction "contradicts it too"?** Those from when that later one was made. That only matters after a load onto another default or tolerance, which retires nothing and revives nothing. Judging afresh would break rule 8.

## Rules that must always hold
1. Right after I correct it, and while that correction is in force, the same condition and context give exactly what I chose.
2. A higher condition never gives me a lower setting.
3. I never get a setting outside the range.
4. Once every correction in force is removed, I get exactly the default.
5. Beyond its own reach, my correction changes a setting only by retiring or taking back another, or to keep the curve in order. It leaves other contexts alone.
6. A flurry counts as one correction, and I lose an older one only if it contradicts where I ended up.
7. The corrections that are named for an answer are all that it depends on.
8. Once corrections are taken back, I get exactly the settings and explanations that my other corrections alone would have given me.
9. Nothing that I removed or took back ever returns, and other contexts are left alone.

## Other rules
- "Newer" means reported later. Times only decide what belongs to a flurry and what's a second thought, and both are measured in either direction.
- A flurry has no greatest length. Its correction keeps the first adjustment's id, and takes the last one's condition, setting and time.
- A flurry goes on across adjustments in other contexts, and across a save and a load. Removing or taking back its correction ends it, and reopens no earlier one.
- A context lists its 20 latest corrections, in force or retired, and only those can be taken back. One that leaves the list is final. Removing a listed one makes it and all listed before it final.
- Taking one back brings back each that it had retired, unless a later one, in force or retired, contradicts that too.
- A new correction first takes back each listed one that it contradicts within the grace period, which is ten minutes unless it's changed or turned off. Taking the new one back doesn't revive those.
- Each adjustment of a flurry decides afresh what it takes back and whether it overfills the list. So until the flurry ends, a correction that it took back or pushed off the list can be listed again, and is still saved, along with what that one retired. When the app takes one back, the one that was pushed off stays off.
- An adjustment's report compares with how things stood before its flurry. A correction that comes back and is retired at once isn't reported.
- A load onto a narrower range removes the retired corrections that are outside it. A save from before corrections could be taken back lists nothing, but its flurry goes on, and is listed from its next adjustment.
- Choosing the setting that the curve already gives is still a correction, and holds the curve there.
- Corrections don't expire with age.
- The curve may be level, so equal settings at different conditions don't contradict each other.
- A correction bends the default, and not the curve that's been learned so far, so turning it up may lower a nearby setting.
- Settings are rounded to the nearest step. A half goes up in the default, but may go either way within a bend.
- A reach, the tolerance and the gap include their two ends. Merging and retiring compare the default's exact settings, before rounding. A correction may also reach a condition whose default is less than 1/32,768 of a step beyond its ends, but a condition beyond every exact reach gets the default.
- An explanation names the nearest corrections that reach the condition, even where the setting comes out equal to the default. One that spares a bend from giving way is named beyond its reach.
- A load keeps the saved ids, which may be in any order. An id from before the load may then stand for one of the loaded corrections.
