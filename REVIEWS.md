# Reviews

## 2027-01-07, of 46add58
One bug. It loses work, but only if another program touches plan.json while the plan is open.

### Bug: quitting succeeds though the session's plan is in no file
**Input.** Open a copy of the example. Press `g`, `300`, Enter, `a` to place A7, and wait a second, so that it's saved. From another window, copy the example's plan.json over the folder's, as a checkout or a sync program might. Make no further edit, and press `q`.

**The right answer.** The other program's file is left alone, the session's plan is printed, and the exit code is 1. That's what happens if one more edit is made before `q`. README.md said "When the screen closes it's saved, or else the program fails", and rule 5 in NOTES.md says that my work isn't lost.

**What it did.** It showed A7 to the end, with no warning, printed nothing and exited with 0. On reopening there are six anchors, and all of the session's work is gone. Pressing `w` before `q` exports A7, and gives no warning either.

It's the same if plan.json is deleted, or if the other program's file is moved away before `q`, as README.md advises. The plan should then be written again. It exited with 0, and left a folder with no plan.json.

### For the owner to decide
These are as README.md or NOTES.md describes them. Each was tried, and could hurt someone.
1. **One key deletes the other's tables for good.** Press `w`, add a note to recovery.csv, and press `W`: all three tables go, with the note. Press `W`, `s`, `w`: the table that the ship sailed with goes. The message says so afterwards, and `u` doesn't bring them back. This is NOTES.md's open question.
2. **A hangup loses the plan if saves are failing.** Change plan.json from outside, press `j`, and close the terminal. The only copy of the plan is printed to the terminal that has gone.
3. **A later `w` hides a failed `W`.** Make `W` fail, clear the cause, and press `w`, `q`. The exit code is 0, and the ship has no table.
4. **A table that's replaced while the plan is open isn't called out of date.** Press `W`, and overwrite voyage.csv from outside. The top line says nothing until the next start.
5. **A hairpin is no problem, though a loop has to have a radius of 2 m.** A cable from (0, 0) that bends at (100, 0) back to (50, 0.5) exports with 0 problems.
6. **Cables 5 cm apart near their box need no check.** A1 runs from J1 at (0, 0) to (100, 0), and A2 from J1 through (8, 0.05) to (0, 100). A1 has nothing to lift or check.
7. **A check list doesn't say what lies on the cable to be checked.** If A2 nearly misses A1, and A3 crosses A2, then A1's row names only A2. Should A2 prove to be on top, the crew has to know to read its row too.
8. **A box that would land on a laid cable is in no table** unless it has a cable on the next voyage, as the ticket asks.
9. **A name can pass to another anchor.** Delete A1 and place an anchor, and that's A1, though tables that have been handed out mean the old one.

### What else was tried, and held
- 2,000 generated plans, on coarse grids so that they have many ties, some at UTM positions or at the chart's edge, and some sailed. All four tables were compared with a separate model: paid-out lengths, crossings and their places, near misses, problems other than spare length, all four lists and the headings. In 79, a near miss was too close to 1 m to judge, so only their lengths and crossings were compared. Two differed, at a point exactly 10 m from a shared box, which is within NOTES.md's centimetre.
- 150 sessions of 500 random keys, each exported and reopened, with no panic and no table out of date.
- A plan.json that's empty, cut short, doubled, has a repeated key or a byte-order mark, or is a link. Tables that are links or folders. A folder that's a link, has an odd name, is renamed while in use or is opened twice.
- SIGTERM, SIGHUP and a closed terminal during a move, odd numbers in forms, undo in the laying order, and long lists at 80 by 24.
- 1,200 strings with up to 30 loops each: no run took over 2 s, including opening and both exports.

Not tried: a full disk, a power cut, and a change to plan.json in the instant between a save's check and its write.
