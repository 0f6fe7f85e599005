# Notes

## Open questions
None.

## Rules that must always hold
1. **Every cable reaches.** Its route runs from its box to its anchor, and with all its loops is never longer than the cable.
2. **No socket takes two cables,** and every cable is in a socket that exists.
3. **At every crossing, the cable laid later is on top,** so no planned cable is ever beneath a laid one. No crossing is missed.
4. **Nobody is told to pull on a cable that has another lying on it.** A recovery list has every cable that pins this one down, directly or through others, uppermost first. A cable is said to lift straight out only if no later cable crosses it or nearly misses it, and is never recorded as recovered while a laid cable lies on it.
5. **While a cable stays laid, its waypoints, socket, length and voyage never change,** nor which of two laid cables is on top.
6. **A command changes only what it's about.** A cable keeps its bends and loops when its box or anchor moves, and when it gets a new socket or length. A refused edit changes nothing. Exporting never changes the plan, and is never a step for undo. Resizing the window never moves the cursor or what's held.
7. **The engineer's work isn't lost.** Every change is saved, including one that takes another back, and a saved plan comes back as it was. However the program ends, short of being killed outright, an edited plan is in a file in its folder, if that can be written, whatever the terminal is doing and even if it's already quitting. A move that hasn't been put down never reaches a saved plan or the tables.
8. **No other work is overwritten:** not a plan.json that can't be read or that another program has changed, nor an earlier unsaved plan. One ending leaves one unsaved plan at most.
9. **The tables in a folder are all of one plan,** which is the open plan unless the screen calls them out of date.
10. **W gives the crew every waypoint of the next voyage, in laying order, and none of any other voyage.**

## Other rules
SPEC.md and README.md give the rest.

### Sites and voyages
- Positions are metres east and north on a flat seabed, to the centimetre, and within 10,000 km of 0, which has room for UTM.
- An anchor has at most one cable, which takes its name and is laid on its voyage, from the box to the anchor.
- There's one voyage a year, and each has a laying order, which the engineer can change. An anchor that's placed, or changes voyage, becomes the last of its voyage.
- A new anchor takes the voyage and landing radius of the selected anchor, or else of the last to be laid. The first has this year and 10 m. If that year has sailed, it joins the next voyage. A new box is like the last one, and the first has 12 sockets.
- A new box or anchor takes the lowest free number, even one that was deleted, so an old table's A3 may not be today's.
- A box can't be deleted, or lose a socket, while a cable is plugged in there.

### Bends and loops
- A gentle loop is no tighter than a radius of 2 m. The bends that the engineer places are plain corners.
- The engineer chooses how many loops a leg has, up to 99, and on which side. They grow or shrink to use the cable's spare length, to at most about 2.7 times the leg's length.
- l, L and f act on the leg that a bend at the cursor would lengthen least. That favours long legs, so a cursor on the crest of a short leg's loop may pick its neighbour.
- A loop needs 12 m of its leg. A leg that's shortened gets fewer loops, not tighter ones. The rest come back if it's lengthened, unless L was used on it meanwhile, which leaves one fewer than were showing.
- A new bend gives each of its legs half of the loops, unless one has no room for them and the other has. Removing a bend adds the two legs' loops, up to 99, on the side that had more.

### Crossings and problems
- Cables that only touch count as crossing, and so do those from two boxes at one place. A cable that crosses itself doesn't pin itself down, and the place isn't in any table.
- A near miss is measured from each point of the later route, loops included, and the 10 m around a shared box excuses that route's points. A centimetre either way doesn't matter. Cables that cross anywhere don't nearly miss.
- Each pair that nearly misses is one problem. The list of problems leads to a place where they're that close, which may not be the closest.
- A check list names each cable once, latest first. It supposes that the whole plan has been laid, as do recovery lists, the chart's yellow cables and the laying order's columns.
- Every box and anchor has a round landing area. A cable has to keep out of all but those of its own box and anchor, whichever voyage they belong to.
- These are problems, and not refusals: a cable in a landing area, a cable that crosses itself, a near miss, more than 1 m of spare length, landing areas that overlap, and an anchor with no cable. None of them stops an export.
- A planned site has a problem for each laid cable in its landing area, and for each laid landing area that overlaps its own.

### Sailing and recovering
- Anchors of the *last sailed year* or earlier are laid, and a box is laid while it has a laid cable. The *next voyage* is the earliest with a planned anchor, or else the year after the last sailed.
- s works whatever the date, unless nothing is planned or one of the voyage's anchors has no cable. S goes back to the latest earlier year that has an anchor, or to none.
- s, S and r are each one edit. They work on the chart, and not in a list or during a move.
- m doesn't pick up what's laid. Its forms still open, and can be accepted unchanged. A laid box takes new cables, and its radius and number of sockets can change.
- No anchor can join the last sailed year or an earlier one. Once 9999 has sailed there's no next voyage, so a and r are refused.
- A laid cable's panel adds both of the whole plan's lists if either differs from today's.
- r changes only the anchor's voyage and its place in the order. The message names all of the check-now list, on several rows if need be.

### The screen
- Where an anchor's mark hides one of its bends, m picks up the anchor, unless the cursor is exactly on the bend, as it is after n.
- Undo goes back to the start of the session.
- The zoom is fitted to the plan when the window first has room for a chart. After that, resizing may scroll the chart, and never zooms it.
- If the top line is too long, the counts are cut short, and never `sailed to` or `exports out of date`.

### Exports
- w and W are refused during a move. One that's refused doesn't count as the last export, which is otherwise the latest by either key.
- An export removes its old tables first, so one that fails or is cut short may leave some missing.
- It removes all of the other key's tables if any that's there isn't just what that key would write now, even one that was made by hand. If it can't remove them, the export fails.
- The top line also calls the tables out of date if the folder has only some of w's three, or one that can't be read. No table stops a plan opening.
- For the top line, the tables are read only at the start, after a failed export, and as the other key's during an export, so another program's change may go unnoticed until then. In between, any plan but the one that they were written for or found to match is taken to have other tables, even if they'd be the same.
- A heading is to the nearest degree, from 0 to 359. It's blank on an anchor's row, and where the next waypoint is at the same place.
- voyage.csv is the only table with a box's problems. They follow the cable's own, each with the box's name in front. A box with no cable on that voyage isn't mentioned.

### Saving and ending
- plan.json holds the bends and the numbers of loops, and waypoints are worked out again when it's read. With no last sailed year, nothing has sailed. It isn't a valid plan if a laid anchor has no cable.
- plan.json has to be an ordinary file, or a link to one in its folder. Anything else, such as a named pipe, is left alone: the start is refused with exit code 1, or saves fail.
- If a save fails, the screen says so and it's tried again. So saves resume by themselves once a changed plan.json is moved away or put back as it was, or a folder that was away comes back with the plan.json that it had. The folder isn't created again.
- After any edit, even one that was undone, there's a final save at the end, unless plan.json already has the plan. With no edit, nothing is written and no save fails. During a move, the plan that's saved is the one from just before it was picked up.
- If the final save or the last export has failed, the reason is printed, and names any unsaved-N.json. The exit code is then 1, even after Ctrl-C, or else the signal's.
- The program never reads, changes or removes an unsaved-N.json. Anything with that name takes up its number, even a folder or a broken link.
- SIGTERM, SIGHUP, SIGINT and SIGQUIT give the program 5 s to save. Any other signal that ends a program kills it outright.
- On a stalled terminal, Ctrl-Z waits, and so do keys as soon as there's something to draw. A signal drops those keys. Quitting tries to save a new edit at once, but the final save waits until the terminal comes back or there's a signal. If it's still stalled then, the program ends by that signal and prints nothing.
