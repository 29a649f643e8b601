# Notes

## Open questions
- **What is "nearby"?** Light spans five orders of magnitude and road noise a few dozen decibels, so no distance in conditions suits both. Here, two conditions are near when the default gives them similar settings. So where the default is level, a lone correction moves that whole stretch.
- **Should contexts learn from each other?** Here they don't. Each one starts from the default.
- **Should removing a correction bring back those that it retired?** Here it doesn't, or removing every listed correction wouldn't restore the default.

## Rules that must always hold
1. Right after I correct it, the same condition and context give exactly what I chose.
2. A higher condition never gives me a lower setting.
3. I never get a setting outside the range.
4. Once all my corrections are removed, I get exactly the default.
5. My correction leaves distant conditions and other contexts alone.
6. A flurry counts as one correction, and I lose an older one only if it contradicts where I ended up.
7. The corrections that are named for an answer are all that it depends on.
