# Notes

## Open questions
- **Should a correction that's removed after a copying still have its say in it?** It does, since it may have been in force then, and rule 8 has no exception. Say X is put right by Y, copies come in, and X is removed. Taking back Y then puts out the copies that X contradicts, though X doesn't return. Likewise a copy that a removed correction kept out comes in if that one turns out not to have been in force at the copying, as when a flurry from before the copying moves onto it.
- **Should a flurry stop counting at some point, so that copies can be settled?** It doesn't, since only the next adjustment ends it, and times may be in any order. So a context that has a correction of its own, and is copied into but never adjusted, keeps every different copy that it's offered.

## Rules that must always hold
1. Right after I correct it, and while that correction is in force, the same condition and context give exactly what I chose.
2. A higher condition never gives me a lower setting.
3. I never get a setting outside the range.
4. Once every correction in force is removed, I get exactly the default.
5. Beyond its own reach, my correction changes a setting only by retiring or taking back another, or to keep the curve in order. It leaves other contexts alone.
6. A flurry counts as one correction, and I lose an older one only if it contradicts where I ended up, or is a copy that rule 8 puts out.
7. The corrections that are named for an answer are all that it depends on.
8. Once corrections are taken back, I get exactly the settings and explanations that my other corrections and copyings alone would have given me.
9. Nothing that I removed or took back returns, unless I copy it in again, and other contexts are left alone.
10. Right after I copy into a context that had no corrections, it gives exactly the source's setting for every condition.
11. Copying never costs me a correction, and changes no context but the destination.
12. The two aren't linked afterwards: what I do in one never changes the other.

## Other rules
- "Newer" means reported later, except that copies come before all that their destination had, including earlier copies. Times only decide what belongs to a flurry and what's a second thought, and both are measured in either direction.
- A flurry has no greatest length. Its correction keeps the first adjustment's id, and takes the last one's condition, setting and time.
- A flurry goes on across adjustments in other contexts, across copying, and across a save and a load. Removing or taking back its correction ends it, and reopens no earlier one.
- A context lists its 20 latest corrections, in force or retired, and only those can be taken back. One that leaves the list is final. Removing a listed one makes final the older listed ones that it contradicts, and those listed before them.
- Taking one back brings back each that it had retired, unless a later one, in force or retired, contradicts that too.
- A new correction first takes back each listed one that it contradicts within the grace period, which is ten minutes unless it's changed or turned off. Taking the new one back doesn't revive those.
- Each adjustment of a flurry decides afresh what it takes back and whether it overfills the list. So until the flurry ends, a correction that it took back or pushed off the list can be listed again, and is still saved, along with what that one retired. When the app takes one back, the one that was pushed off stays off.
- A removal during a second thought's flurry goes by the list as it stands, so what the flurry has taken back doesn't become final. If that one is itself removed, or a later one that contradicts it is made final, it stays taken back, and what it had retired stays back.
- Whether one correction contradicts another is judged once, when the later one is made or the copy arrives, and again when a flurry moves. A load with another default or other options judges nothing afresh, and copies that arrive together aren't judged against each other.
- Copying gives the destination a copy of each correction in force in the source, with the same condition, setting and time, and a new id. Copies are final, and both contexts keep their lists.
- Copying again only adds what those in force leave room for, so it doesn't update a copy that's in force. If one was removed, its original is copied afresh, as a new correction.
- Taking back takes each copy in that context with the same condition, setting and time, even one that was there before the correction was made, unless it came from a save of an earlier version. A second thought takes those that are there at its flurry's latest adjustment. A copy of where a flurry was before it moved isn't the same choice, and stays.
- Removing a correction that's in force also removes that context's other copies of the same choice, none of which is in force.
- A flurry that's under way at a copying comes before it, wherever it ends up. A copy that's kept out stays out when what kept it out is later retired or removed.
- An adjustment's report compares with how things stood before its flurry, as if any copies had been there already. Those include each that a copying or a taking back has put in force during the flurry. A correction that comes back and is retired at once isn't reported.
- A load onto a narrower range removes the retired corrections that are outside it, oldest first. A save from before corrections could be taken back lists nothing, but its flurry goes on, and is listed from its next adjustment.
- Choosing the setting that the curve already gives is still a correction, and holds the curve there.
- Corrections don't expire with age.
- The curve may be level, so equal settings at different conditions don't contradict each other.
- A correction bends the default, and not the curve that's been learned so far, so turning it up may lower a nearby setting.
- The default is rounded to the nearest step, and a half goes up. Within a bend, a half may go either way.
- A reach, the tolerance and the gap include their two ends. Merging and retiring compare the default's exact settings, before rounding. A correction may also reach a condition whose default is less than 1/32,768 of a step beyond its ends, but a condition beyond every exact reach gets the default.
- An explanation names the nearest corrections that reach the condition, even where the setting comes out equal to the default. One that spares a bend from giving way is named beyond its reach.
- A load keeps the saved ids, which may be in any order. An id from before the load may then stand for one of the loaded corrections.
