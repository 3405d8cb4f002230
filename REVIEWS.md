# Reviews

## 2027-01-08, of abebdf0

One bug was found. Plans here have the sample table with no greatest slopes, 1 m of cover and 0.3 m
of clearance, and don't use the fall unless they say so. Places are (east, north), ground is 100
unless it's given, and the screen is 80 by 24.

### What was tried
All of it was on the built program, through a terminal.
- 11,000 random plans against a model written for this review, with set sizes, the fall, greatest
  slopes, mains and spot levels. Flows, sizes, inverts, capacities, shortfalls and the messages
  about sizes all agreed.
- 22,000 plans with figures at the ends of their ranges, and 680 long runs of random keys on screens
  of many sizes. Nothing panicked or stalled, and each run's plan reopened to the same export.
- Odd numbers and names, typed and pasted. Files that are cut short, doubled, too fine, or have a
  repeated or unknown field. A link, a missing folder, and two copies editing one plan.
- One long drain. Opening, editing, undoing and exporting took 1 s for 5,000 structures, and 13 s
  for 20,000.

### Bug: after Tab picks a pipe, `w`, `g`, `i` and `m` act on another
**Input.** I1 (0, 0), with 50 L/s, drains to O1 (300, 0), invert 96. I2 (0, 8), with 50 L/s, drains
to O2 (300, 8), invert 97.3. The plan opens at I1, in steps of 20 m, where the two pipes are drawn
as one line. Press `L` and Tab. It says "Picked the pipe from I2, 2 of 2 here.", and the details and
the side view show I2-O2. Press `w` and Enter, and give top 98.3 and diameter 200.

**Right answer.** The crossing is on I2-O2: "Arrives 0.680 m below outlet O2 because of the crossing
of main W1." README.md says that on a pipe, `w` and Enter mark a crossing right there, and NOTES.md
that a choice lasts until the cursor moves. Enter and `x` do act on the picked pipe.

**What it did.** It put W1 across I1-O1, from (100, -3) to (100, 3), and lowered that pipe. I2-O2
stays at the main's level, and the export begins "The drain works, and arrives with 0.080 m to
spare." The form opens over I2-O2's details, and only its coordinates give the other pipe away.

Likewise, `g` with ground 99 goes on I1-O1 and the drain "works", where it should arrive 0.480 m too
low because of G1. `i` and `m` split I1-O1, so a new inlet's flow goes to the wrong outlet.

### Known gaps, for the owner to decide
README.md or NOTES.md allows each of these, but each could hurt a user.
1. **A pipe may run into a main that it crosses at a sharp angle.** I1 (0, 0), with 50 L/s, drains
   to O1 (100, 0), ground 95, invert 90. A 300 mm main runs from (10, -1) to (90, 1), top 95.9. The
   drain works, "over" by 0.300 m. At east 60 the two 300 mm bores' centres are 0.27 m apart.
2. **So may two pipes that join at a sharp angle.** I1 (0, 0) and I2 (40, 1), each with 50 L/s,
   drain to M1 (100, 0) and on to a low outlet. It works, though they overlap for about 14 m.
3. **A crossing can stop counting with no warning.** I1 (0, 0), with 50 L/s, drains to M1 (100, 0)
   and O1 (200, 0), invert 97.7. A 200 mm main drawn from (90, -3) to (90, 3), top 98.6, makes it
   0.384 m too low. With M1 moved to north 5, it works. It's the same for a crossing that was marked
   on the pipe, if another pipe touches the mark's end.
4. **Saving height can overstate the trouble.** Using the fall, I1 (0, 0), with 120 L/s, drains to
   O1 (100, 0), ground 98. At invert 96.7 it works, at 300 mm. At 96.701 it's 450 mm and "0.151 m
   below", though 1 mm would cure it. Set to 300, it lies just as it did when it carried 136.4 L/s,
   but "doesn't carry its 120.0 L/s".
5. **A size that's set below its feeder's isn't used.** A pipe set to 300 below one of 450 is laid
   at 450, and that's a problem. This is the open question in NOTES.md.
6. **Closing the terminal while it says NOT SAVED loses those changes,** since they're only printed.
7. **An export replaces another plan's.** Run from one folder, a/plan.json and b/plan.json both
   write plan-schedule.csv, and the second doesn't say that it replaced the first.

No rule covers one more case. A main whose top is mistyped as 973 for 97.3 is far above the ground,
but it's accepted. The pipe goes "under" it by 874.800 m, and the drain works.

## 2027-01-08, a second review, of de8e3fe

Two more bugs were found, both in what the screen shows. The code hasn't changed since the review
above, so its bug is still open. Plans have the same settings as there.

### What was tried
All of it was on the built program, through a terminal.
- 4,000 crowded random plans, with 9,700 problems, each visited with `!`. No clash or depth was a
  false alarm against the exported figures, to 10 mm, and `!` went to each. That leaves out 39
  clashes with the shaft of an outlet that the drain arrives below. Each of 2,200 culprits was
  marked in both views. Removing or raising it always helped its pipe, except in one tie.
- 160 editing sessions on Elm Street, with 1,200 changes. Undo gave back each earlier file, and redo
  the last. The same keys sent all at once gave the same file and screen. Pages 3 to 5 matched the
  export.
- Ctrl-C, SIGINT, SIGTERM, SIGHUP and SIGQUIT after the file was changed, with and without a form
  open. Each printed the plan. Names with control characters were printed intact.
- A plan that's moved away and back, an export that's a link to the plan, 18 odd file names,
  redirected input and output, and forms on small screens. Nothing was lost.
- A grid with 4,900 each of structures, mains and spot levels took 2 s to open, edit, undo and
  export. Streets are slower: on a screen of 200 by 60, a zoom took up to 0.5 s with 2,000 of them,
  and 3.6 s with 9,800.

### Bug 1: after a zoom, the details show one structure, and Enter and `x` act on another
**Input.** I1 (0, 0), with 50 L/s, drains to M1 (150, 0) and O1 (300, 0), invert 97.6. That's the
ticket's Plan F, and it opens at I1, in steps of 20 m. Press `L`, `l` and `l`, which puts the cursor
on M1, and then `+`. The details still say "Manhole M1" and "Pipe to O1". Press Enter, type `101`
for the ground, and press Enter.

**Right answer.** The details and the keys agree on what's under the cursor. Either M1's ground
changes, as it does without the `+`, and the drain is still 0.220 m too low, or the details turn to
I1 with the zoom.

**What it did.** It changed I1's ground, and the export begins "The drain works, and arrives with
0.440 m to spare." The form does name I1, but it opens beside M1's details, with the same ground.
Likewise, a size of 450 goes on I1-M1 and not M1-O1, and the drain "works" where it should be
0.100 m too low. `x` removes I1-M1, and not M1.

Zooming out does the reverse. After `+LLllll-`, the cursor is on M1's symbol and the details show I1
and its pipe, but Enter opens M1's form, and `x` removes M1 and both pipes.

### Bug 2: the large side view gives a short pipe's size and slope, and none for the long one after it
**Input.** I1 (0, 0), with 50 L/s, drains to I2 (20, 0), with 400 L/s, and O1 (200, 0), invert 97.
Press `2`, and `l` to select I2.

**Right answer.** I2-O1 is 900 mm at 0.100%, as page 3 says. It's the selected pipe, it's nine
tenths of the run, and there are about 50 free columns beneath it for those figures.

**What it did.** The two rows say only "Size 300 mm" and "Slope 0.440%", which are I1-I2's. I2 is
named, but has no ground or invert. Nothing says that figures were left out, so the whole run reads
as 300 mm at 0.440%. The schedule is right, so this is the lesser bug.

### More known gaps, for the owner to decide
README.md or NOTES.md allows each of these. In each, I1 (0, 0), with 50 L/s, drains to O1 (100, 0),
invert 98.

8. **A spot level that was once blamed can stop counting with no warning.** Press `g` on the pipe at
   (50, 0), with ground 98, and mistype its north as 4. Corrected to 3, it makes the drain 1.520 m
   too low. With O1 then moved to north -1, the drain works, and G1 isn't mentioned.
9. **A pipe may lie above ground that was entered right beside it.** Add I2 (50, 1), ground 97, with
   50 L/s, draining to O2 (50, 50), ground 96, invert 94. The drain works, though I1-O1's floor is
   1.48 m above I2's ground, a metre away. A spot level there would count, but a structure doesn't.
10. **Two shafts may overlap.** With M1 on the pipe at (1, 0), the drain works, though two shafts of
    1.2 m stand 1 m apart.
