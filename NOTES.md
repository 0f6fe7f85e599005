# Notes

## Open questions
None.

## Rules that must always hold
1. **Every cable reaches.** Its route runs from its box to its anchor, and with all its loops is never longer than the cable.
2. **No socket takes two cables,** and every cable is in a socket that exists.
3. **At every crossing, the cable laid later is on top,** and no crossing is missed.
4. **A recovery list has every cable that pins this one down,** directly or through others, uppermost first. Whoever follows it never pulls on a cable that has another lying on it.
5. **My work isn't lost.** A refused edit changes nothing, every change is saved, including one that takes another back, a saved plan comes back as it was, and a file that can't be read, or that another program has changed, is never overwritten. Nor is an earlier unsaved plan.
6. **An edit changes only what it's about.** A cable keeps its bends and loops when its box or anchor moves, and when it gets a new socket or length.
7. **The exported tables in a folder are all of one plan.**
8. **A cable is said to lift straight out only if no later cable crosses it or nearly misses it.**
9. **A move that I haven't put down never reaches plan.json or the tables.**
10. **If the folder has tables and the screen doesn't call them out of date, they're those of my plan.**
11. **While a cable stays laid, its waypoints, socket, length and voyage never change,** nor which of two laid cables is on top.
12. **No planned cable is ever beneath a laid one.**
13. **A cable is never recorded as recovered while a laid cable lies on it.**
14. **W gives the crew every waypoint of the next voyage, in laying order, and none of any other voyage.**
15. **Exporting never changes my plan, and is never a step for undo.**
16. **However the program ends, short of being killed outright, a plan that I've edited is in a file in its folder,** if that can be written. That holds whatever the terminal is doing, and whether or not I've already asked to quit. One ending leaves one unsaved plan at most.
17. **Resizing the window never moves the cursor or anything that I'm holding.**

## Other rules
- An anchor has at most one cable, which takes its name and is laid on its voyage, from the box to the anchor. There's one voyage a year, and each has a laying order, which the engineer can change.
- An anchor that's placed, or changes voyage, becomes the last of its voyage.
- Cables that only touch count as crossing. Two that just leave the same box don't, but those from two boxes at one place do.
- Two cables *nearly miss* if they cross nowhere, and some point of the later one's route, loops included, is less than 1 m from the earlier one's. If both leave the same box, the later one's points within 10 m of that box don't count. A centimetre either way doesn't matter.
- Each pair that nearly misses is one problem, of the later cable, unless that's laid. The list of problems leads to a place where they're that close, which may not be the closest. It isn't a crossing, and adds nothing to a recovery list.
- A cable's *check list* has each cable that nearly misses it, or one in its recovery list, and is laid later than the one that it misses. It leaves out those in the recovery list, and names each once, latest first.
- Recovery lists and check lists suppose that the whole plan has been laid. So do the chart's yellow cables and the laying order's columns.
- Every box and anchor has a round landing area. A cable has to keep out of all but those of its own box and anchor, whichever voyage they belong to.
- These are problems, and not refusals: a cable in a landing area, a cable that crosses itself, a near miss, more than 1 m of spare length, landing areas that overlap, and an anchor with no cable. None of them stops an export.
- A cable that crosses itself doesn't pin itself down. It's flagged among its problems, and the place isn't in any table.
- A box's problems are in its panel, the list that p shows and voyage.csv, and in no other table.
- A gentle loop is no tighter than a radius of 2 m. The bends that the engineer places are plain corners.
- The engineer chooses how many loops a leg has, up to 99, and on which side. They grow or shrink to use the cable's spare length, to at most about 2.7 times the leg's length.
- l, L and f act on the leg that a bend at the cursor would lengthen least. That favours long legs, so a cursor on the crest of a short leg's loop may pick its neighbour.
- A loop needs 12 m of its leg. A leg that's shortened gets fewer loops, not tighter ones. The rest come back if it's lengthened, unless L was used on it meanwhile, which leaves one fewer than were showing.
- A new bend gives each of its legs half of the loops, unless one has no room for them and the other has. Removing a bend adds the two legs' loops, up to 99, on the side that had more.
- plan.json holds the bends and the numbers of loops. Waypoints are worked out again when it's read.
- Positions are metres east and north on a flat seabed, to the centimetre, and within 10,000 km of 0, which has room for UTM. A route's length is rounded up.
- A new anchor takes the voyage and landing radius of the selected anchor, or else of the last to be laid. The first has this year and 10 m. If that year has sailed, it joins the next voyage. A new box is like the last one, and the first has 12 sockets.
- A new box or anchor takes the lowest free number, even one that was deleted, so an old table's A3 may not be today's.
- A box can't be deleted, or lose a socket, while a cable is plugged in there.
- Where an anchor's mark hides one of its bends, m picks up the anchor, unless the cursor is exactly on the bend, as it is after n.
- A move of a site or bend counts only once it's put down. Until then w and W are refused, and however the program ends, the saved plan is the one from just before it was picked up, with every earlier edit.
- The zoom is fitted to the plan when the window first has room for a chart. After that, resizing may scroll the chart, and never zooms it.
- Undo goes back to the start of the session.
- Exports change only when w or W is pressed. The old tables are removed first, so an export that fails or is cut short may leave some missing.
- Each of w and W writes only its own tables. It reads the other key's, and removes them all if any that's there isn't just what that key would write now, even one that was made by hand. The message says so. If it can't remove them, the export fails.
- The top line says `exports out of date` whenever the folder has any of w's three tables, and they aren't all just what w would write, or has a voyage.csv that isn't just what W would write. One that can't be read is out of date, and never stops a plan opening.
- For the top line, the tables are read only at the start, after a failed export, and as the other key's during an export, so another program's change may go unnoticed until then. In between, any plan but the one that they were written for or found to match is taken to have other tables, even if they'd be the same.
- plan.json has to be an ordinary file, or a link to one in its folder. Anything else, such as a named pipe, is left alone: the start is refused with exit code 1, or saves fail.
- Only one copy of the program can have a plan open. But if the folder is replaced by a copy meanwhile, a second window can open that copy.
- If another program changes plan.json while it's open, saves fail until that file is moved away or put back as it was. Until then, or until the program ends, this session's plan is only on the screen.
- While the folder is away, saves fail, and it isn't created again. They resume by themselves if it comes back with the plan.json that it had.
- After any edit, even one that was undone, the program ends with the plan in plan.json or with a failed save. A missing file is written again then, and one that already has the plan isn't. With no edit, nothing is written and no save fails.
- SIGTERM, SIGHUP, SIGINT and SIGQUIT give the program 5 s to save, even if they come while it's quitting. Any other signal that ends a program kills it outright.
- If the terminal stops taking output, keys wait as soon as there's something to draw, and a signal drops those that are waiting. Quitting and Ctrl-Z wait for the terminal too.
- Quitting on such a terminal tries to save a new edit at once. The last save, and any unsaved plan, wait until the terminal comes back or there's a signal. If it's still stalled, the program ends by that signal about 10 s later, and prints nothing.
- If a save fails, the screen says so and it's tried again. If it still fails at the end, the plan is kept in its folder as unsaved-1.json, or with the lowest number that's free, and the reason names that file. The plan is also printed, and the exit code is 1, or the signal's. If that file can't be written, the plan is only printed.
- An unsaved-N.json is what plan.json would have been, and the program never reads, changes or removes one. Anything with that name takes up its number, even a folder or a broken link.
- If the last export failed, whether by w or W, quitting saves as usual, prints the reason and exits with 1, and so does Ctrl-C. After a signal the reason is printed, and the exit code is the signal's. A w or W that's refused isn't an export.

### Sailing and recovering
- Anchors of the *last sailed year* or earlier are *laid*, with their cables, and so is a box while it has a laid cable. All else is *planned*. The *next voyage* is the earliest with a planned anchor, or else the year after the last sailed.
- s marks the next voyage as sailed, whatever the date, unless nothing is planned or one of its anchors has no cable. S goes back to the latest earlier year that has an anchor, or to none.
- s, S and r are each one edit. They work on the chart, and not in a list or during a move.
- A plan.json with no last sailed year has nothing sailed. One in which a laid anchor has no cable isn't a valid plan.
- An edit that would change or delete a laid anchor or cable, or move a laid box, is refused, and m doesn't pick one up. Their forms still open, and can be accepted unchanged. A laid box takes new cables, and its radius and number of sockets can change.
- No anchor can join the last sailed year or an earlier one. Once 9999 has sailed there's no next voyage, so a and r are refused.
- A laid cable's *lift-now* and *check-now* lists are its recovery list and check list as they'd be if only the laid cables existed. Its panel adds both of the whole plan's if either differs.
- r needs an empty lift-now list. The anchor becomes the last of the next voyage, and is otherwise as it was. The last sailed year stays. The message names all of the check-now list, on several rows if need be.
- Nothing laid has a problem. A planned site has one for each laid cable in its landing area, and for each laid landing area that overlaps its own.
- If the top line is too long, the counts are cut short, and never `sailed to` or `exports out of date`.

### The ship's table
- W writes voyage.csv, with the next voyage's rows of waypoints.csv and a last column, `heading`. It's refused if nothing is planned. What's selected makes no difference, and problems don't stop it.
- A heading is the direction to the cable's next waypoint, clockwise from north, to the nearest degree, from 0 to 359. It's blank on an anchor's row, and where the next waypoint is at the same place.
- A box's problems follow those of the voyage's first cable from that box, each with the box's name in front. A box with no cable on that voyage isn't mentioned.
