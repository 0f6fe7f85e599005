# Notes

## Open questions
- **Is a route through a landing area refused?** SPEC.md has the engineer bend routes around them, so a new, straight cable has to be allowed through one. It's listed as a problem until it's moved, and doesn't stop an export.
- **Which is laid later, of two cables on one voyage?** Each voyage has a laying order, which the engineer can change.
- **How gentle is a gentle loop?** No tighter than a radius of 2 m. The bends that the engineer places are plain corners.
- **Do cables that only touch count as crossing?** Yes, since a recovery list that's too long is safer than one that's too short. Two cables that just leave the same box don't.

## Rules that must always hold
1. **Every cable reaches.** Its route runs from its box to its anchor, and with all its loops is never longer than the cable.
2. **No socket takes two cables,** and every cable is in a socket that exists.
3. **At every crossing, the cable laid later is on top,** and no crossing is missed.
4. **A recovery list has every cable that pins this one down,** directly or through others, uppermost first. Whoever follows it never pulls on a cable that has another lying on it.
5. **My work isn't lost.** A refused edit changes nothing, a saved plan comes back as it was, and a file that can't be read is never overwritten.
