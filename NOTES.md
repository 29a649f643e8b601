# Notes
No question about the spec is open. README.md explains the words that these rules use.

## Rules that must always hold
1. Right after I correct it, and while that correction is in force, the same condition and context give exactly what I chose.
2. A higher condition never gives me a lower setting.
3. I never get a setting outside the range.
4. Once every correction in force is removed, I get exactly the default.
5. Beyond its own reach, my correction changes a setting only by retiring or taking back another, or to keep the curve in order.
6. A flurry counts as one correction, and I lose an older one only if it contradicts where I ended up, or is a copy that rule 8 puts out.
7. The corrections that are named for an answer are all that it depends on.
8. Once corrections are taken back, I get exactly the settings and explanations that my other corrections and copyings alone would have given me.
9. Nothing that I removed or took back returns, unless I copy it in again.
10. Copying never costs me a correction. Right after I copy into a context that had none, it gives exactly the source's setting for every condition.
11. What I do in one context never changes another, even if one was copied from the other. A copying changes only its destination.

## Other rules
**Time and order**
- "Newer" means reported later, whatever the clock says. Times only decide what belongs to a flurry and what's a second thought, and both are measured in either direction.
- Nothing expires with age, neither a correction nor a flurry.

**The curve**
- Choosing the setting that the curve already gives is still a correction, and holds the curve there.
- The curve may be level, so equal settings at different conditions don't contradict each other.
- The default is rounded to the nearest step, and a half goes up. Within a bend, a half may go either way.
- A reach, the tolerance and the gap include their two ends.
- An explanation names the nearest corrections that reach the condition, even where the setting comes out equal to the default.

**Flurries**
- Removing or taking back a flurry's correction reopens no earlier flurry.
- Each adjustment of a flurry decides afresh what it takes back and whether it overfills the list. So until the flurry ends, a correction that it took back or pushed off the list can be listed again, and is still saved, along with what that one retired. When the app takes one back, the one that was pushed off stays off.
- A removal during a second thought's flurry goes by the list as it stands, so what the flurry has taken back doesn't become final. If that one is itself removed, or a later one that contradicts it is made final, it stays taken back, and what it had retired stays back.
- An adjustment's report compares with how things stood before its flurry, as if any copies had been there already. Those include each that a copying or a taking back has put in force during the flurry. A correction that comes back and is retired at once isn't reported.

**Copies**
- Whether one correction contradicts another is judged once, when the later one is made or the copy arrives, and again when a flurry moves. Copies that arrive together aren't judged against each other.
- A correction keeps its say in a copying when it's later retired or removed, so a copy that it kept out stays out. That copy only comes in if the correction turns out not to have been in force at the copying, as when a flurry from before the copying moves onto it.
- Taking back takes even a copy that was there before the correction was made, unless it came from a save of an earlier version. A second thought takes the copies that are there at its flurry's latest adjustment. A copy of where a flurry was before it moved isn't the same choice, and stays.
- Removing a correction that's in force also removes that context's other copies of the same choice, none of which is in force. Copying again then brings its original afresh, as a new correction.

**Loading**
- A load keeps the saved ids, which may be in any order. An id from before the load may then stand for one of the loaded corrections.
- A load onto a narrower range goes through the retired corrections that it removes oldest first.
- The flurry in a save from before corrections were listed is listed from its next adjustment.
