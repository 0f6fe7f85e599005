# Reviews

## 2027-01-07, of 46add58
One bug. It loses work, but only if another program touches plan.json while the plan is open.

### Bug: quitting succeeds though the session's plan is in no file
**Input.** Open a copy of the example. Press `g`, `300`, Enter, `a` to place A7, and wait a second, so that it's saved. From another window, copy the example's plan.json over the folder's, as a checkout or a sync program might. Make no further edit, and press `q`.

**The right answer.** The other program's file is left alone, the session's plan is printed, and the exit code is 1. That's what happens if one more edit is made before `q`. README.md said "When the screen closes it's saved, or else the program fails", and rule 5 in NOTES.md says that my work isn't lost.

**What it did.** It showed A7 to the end, with no warning, printed nothing and exited with 0. On reopening there are six anchors, and all of the session's work is gone. Pressing `w` before `q` exports A7, and gives no warning either.

It's the same if plan.json is deleted, or if the other program's file is moved away before `q`, as README.md advises. The plan should then be written again. It exited with 0, and left a folder with no plan.json.

### For the owner to decide
These are as README.md or NOTES.md describes them. Each was tried, and could hurt someone.
1. **One key deletes the other's tables for good.** Press `w`, add a note to recovery.csv, and press `W`: all three tables go, with the note. Press `W`, `s`, `w`: the table that the ship sailed with goes. The message says so afterwards, and `u` doesn't bring them back. This is NOTES.md's open question.
2. **A hangup loses the plan if saves are failing.** Change plan.json from outside, press `j`, and close the terminal. The only copy of the plan is printed to the terminal that has gone.
3. **A later `w` hides a failed `W`.** Make `W` fail, clear the cause, and press `w`, `q`. The exit code is 0, and the ship has no table.
4. **A table that's replaced while the plan is open isn't called out of date.** Press `W`, and overwrite voyage.csv from outside. The top line says nothing until the next start.
5. **A hairpin is no problem, though a loop has to have a radius of 2 m.** A cable from (0, 0) that bends at (100, 0) back to (50, 0.5) exports with 0 problems.
6. **Cables 5 cm apart near their box need no check.** A1 runs from J1 at (0, 0) to (100, 0), and A2 from J1 through (8, 0.05) to (0, 100). A1 has nothing to lift or check.
7. **A check list doesn't say what lies on the cable to be checked.** If A2 nearly misses A1, and A3 crosses A2, then A1's row names only A2. Should A2 prove to be on top, the crew has to know to read its row too.
8. **A box that would land on a laid cable is in no table** unless it has a cable on the next voyage, as the ticket asks.
9. **A name can pass to another anchor.** Delete A1 and place an anchor, and that's A1, though tables that have been handed out mean the old one.

### What else was tried, and held
- 2,000 generated plans, on coarse grids so that they have many ties, some at UTM positions or at the chart's edge, and some sailed. All four tables were compared with a separate model: paid-out lengths, crossings and their places, near misses, problems other than spare length, all four lists and the headings. In 79, a near miss was too close to 1 m to judge, so only their lengths and crossings were compared. Two differed, at a point exactly 10 m from a shared box, which is within NOTES.md's centimetre.
- 150 sessions of 500 random keys, each exported and reopened, with no panic and no table out of date.
- A plan.json that's empty, cut short, doubled, has a repeated key or a byte-order mark, or is a link. Tables that are links or folders. A folder that's a link, has an odd name, is renamed while in use or is opened twice.
- SIGTERM, SIGHUP and a closed terminal during a move, odd numbers in forms, undo in the laying order, and long lists at 80 by 24.
- 1,200 strings with up to 30 loops each: no run took over 2 s, including opening and both exports.

Not tried: a full disk, a power cut, and a change to plan.json in the instant between a save's check and its write.

## 2027-01-07, of 49220cd
A second review of the same code, looking where the first didn't. Three new bugs: the first stops saves, and the others are small.

### Bug 1: saves don't resume after the folder has been away for a moment
**Input.** Open a copy of the example. From another window, rename its folder, which stands in for a drive or share that drops out. Press `g`, `300`, Enter, `a`, and wait a second. The screen rightly says `Not saved`. Rename the folder back, with plan.json untouched. Wait two seconds, and press `q`.

**The right answer.** The next try saves A7, the warning goes, and the exit code is 0. NOTES.md says that a failed save is tried again, and that even a changed plan.json stops saves only until it's "put back as it was".

**What it did.** It said `Not saved: another program changed plan.json, which has to be moved away first`, though the file was byte for byte the one that it had opened. No later edit was saved either. `q` printed the plan and exited with 1, and plan.json still had six anchors. Closing the terminal in place of `q` lost all the work since the rename. Moving plan.json away does let it save, and nothing goes wrong if no edit is made while the folder is away.

### Bug 2: a held anchor jumps after the window has been very narrow
**Input.** In the example, at 80 by 24, select A1 and press `m`, Left, which holds it at (80, 40). Narrow the window to 32 columns, as splitting a pane might, and widen it to 80 again. Press Left, Enter.

**The right answer.** A1 is at (70, 40), one column further west, as it is after narrowing to 33. README.md asks for 80 columns, but every key was pressed at that size.

**What it did.** The zoom changed, and the cursor left the anchor. That one Left took A1 82 m to the south-east, and it was saved at (110, -36.64). The jump shows on the screen.

### Bug 3: loops that have room to grow leave enough spare to be a problem
**Input.** In a new plan, press `j`, then `g`, `1188`, Enter, `a`, then `c`, Tab, Tab, `2712`, Enter. Press `l` 99 times, and `W`.

**The right answer.** No problem. NOTES.md says that loops grow to use the spare length, up to about 2.7 times the leg, and this is 2.3 times. Cables of 2,711 m, 2,713 m and 3,100 m have no problem there.

**What it did.** It paid out 2,710.39 m, and told the crew `has 1.61 m to lay in loops`. This is rare. Of 3,600 cables with 20 to 99 loops, only this one and one of 2,598 m on the same leg left over 1 m.

### For the owner to decide
Each was tried, and breaks no written rule. The numbers go on from the first review's.

10. **Sailing erases the only warning that an anchor may be standing on a cable.** A1 runs straight from (0, 0) to (100, 0) in 2027. A2 is at (50, 2) in 2028, cabled from (50, 102), with a landing radius of 10 m. After one `s`, A2 `would land on A1's cable`. After a second, no table says so, and A1 has nothing to lift or check.
11. **An anchor may land on the middle of its own cable.** A 228 m cable from (0, 0) through (150, 0) and (150, 23) to its anchor at (100, 0.5) passes half a metre from that anchor on its way out. There are 0 problems.
12. **The panel can hide a whole check list and still look complete.** At 80 by 24, a cable with 11 to lift and one to check shows the 11 and a blank row. The only sign of more is a `…` in the border. `i` and recovery.csv have it all.
13. **Alt and a letter in a form closes it and edits the plan.** With A1 selected, `e`, `12`, Alt-D deletes A1. Alt-F flips its loops, which adds two crossings. A shell uses those keys to edit a word. The message says what was done.
14. **`l` on a loop can add one to another leg.** A 360 m cable runs from (0, 0) through (30, 0) to (30, 300), with one loop on its first leg. With the cursor exactly on that loop, at (15, 22.33), `l` gives the second leg a loop. NOTES.md allows this.
15. **Another program's change during a save is overwritten,** as README.md warns. A script that changed plan.json as soon as the save's temporary file appeared lost its change 20 times out of 20. A person would hardly hit that instant.

### What else was tried, and held
- Writes that fail midway, by a limit on file size in place of a full disk. No part of a table was left, and saves resumed once the limit was lifted.
- 60 kills during edits and exports. The plan always reopened, and no old table passed for new. SIGINT and SIGQUIT with a form open, Ctrl-Z, and saving while a key is held or a dialog is open.
- `w` and `W` in a form, both lists, the details and the help. Keys typed ahead across two forms. Pasted tabs, newlines and commas in a form, and pasted commands on the chart.
- Windows from 0 by 0 to 1,000 by 300 in every mode, with no panic.
- Files edited by hand: unknown nested fields, fractions, the largest numbers, anchors out of order, a shared socket, and last sailed years of 1000 and 9999. Bends on a box, on an anchor and on each other. `S` and `s` after `r`.
- An empty argument, `-` or a file as the folder, and input or output that isn't a terminal.
- Dense plans: 230 strings with 9,394 crossings, and 24 along one trunk with 127,614. An edit took under 0.2 s on average. On the trunk, memory grew by about 4 MB an edit.

Not tried: a power cut, a disk that's really full, and two machines sharing a folder.
