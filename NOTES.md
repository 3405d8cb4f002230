# Notes

## Open questions
None.

## Rules that must always hold
1. Every pipe falls toward the outlet, at least as steeply as my table asks, and water never has to
   step up in a manhole. None falls more steeply than its size's greatest slope, unless no fall in
   whole millimetres lies between the two slopes. Then the least wins.
2. Sizes never shrink downstream. A pipe has the size that I set, unless a larger pipe feeds it. Any
   other has the smallest in my table that carries the flow and is no smaller than a pipe that feeds
   it.
3. Each pipe's flow is exactly the sum of the inlets above it.
4. Every pipe has its soil cover, at its ends and at each spot level that counts for it, and keeps
   clear of every water main that it crosses.
5. If the drain would arrive below its outlet, I'm shown the crossing or low spot responsible, and
   I'm never told so when other depths, within their greatest slopes, would have brought the same
   pipes in high enough. Those depths join crown to crown or with a drop, since floor to floor would
   back water up the smaller pipe.
6. A schedule never passes off a drain that doesn't work as one that does.
7. My drawing is never lost or overwritten without my being told, and I never quit believing that my
   changes are in the file when they aren't.
8. I'm never told that the drain works while a crossing or spot level that I marked on a pipe counts
   for no pipe.
9. I'm never told that the drain works while a main, a pipe or a shaft is closer to another than
   "Room between things" in README.md allows, or while a main's top is above all the ground that I
   gave for a pipe that it crosses.
10. I'm never told that the drain works while a pipe can't carry its flow as it's laid, or a pipe or
    a shaft is beyond my limits.
11. Using the fall never makes a pipe larger, or makes a drain arrive too low that otherwise
    wouldn't.
12. A size that I set is never silently ignored.
13. In a plan with no size set, no pipe is larger than the smallest that my table lists for its
    flow, and every answer is what it was before sizes could be set.
14. No key changes one structure or pipe while the details tell me that I'm on another.

## Other rules
- Units are metric. Levels are to the millimetre, flows to 0.1 L/s, and places to the metre, within
  100 km of the origin. A figure that's finer or out of range is refused, and never rounded.
- A new plan has 1 m of cover, 0.3 m of clearance, and a sample table of concrete pipes, whose
  greatest slopes are 25 times their least. It has no greatest depth, and doesn't use the fall.
- An older plan opens with no greatest slopes or depth, and doesn't use the fall.
- An optional figure shows "none" when it's unset, and typing that clears it. A size that's added
  starts with no greatest slope. "none", "yes" and "no" may be typed in capitals.
- A greatest slope that's below its size's least is refused, in a form or in a file.
- A pipe isn't beyond my limits when the least slope wins. With both slopes at 0.44%, 7 m of pipe
  falls 0.031 m, which the schedule gives as 0.442%, and that works.
- "Pipe size (mm)" is the last field of an inlet or a manhole that a pipe leaves. It takes a
  diameter from my table, or "auto" in capitals or not. An older plan opens with every pipe on auto.
- A pipe that's set has that size's slopes and capacity, and the usual rules for its depths, with or
  without the fall, and when it's laid to save height.
- Splitting a pipe sets both halves to its size, and the new structure's form can change the lower
  one. Moving or renaming either end keeps the size, and so does drawing the pipe to the same
  structure. Removing the pipe or either end clears it, and so does drawing it to another structure.
- A size that a pipe is set to can't be removed from the table or given another diameter, even while
  a larger pipe feeds that one. The refusal names the first such pipe in the schedule, and comes
  before those for the last size and for a repeated diameter.
- A file is refused if it sets a size that isn't in its table, or sets one where no pipe leaves.
- Cover and clearance are measured to the pipe's bore, so they have to allow for its wall.
- Cover is needed right up to the outlet, whose ground level is the top of the bank.
- The ground runs straight between structures, except at a spot level that counts for the pipe.
- A spot level that's straight to one side of an outlet counts. One past it may still count for
  another pipe.
- Each length of water main is straight and level.
- Pipes join crown to crown, or with a drop. There's no greatest drop.
- A slope is a pipe's fall over its length in the schedule, which is rounded up to the millimetre.
- Without the fall, a pipe ends as high as it can, and then starts as high as it can.
- Using the fall, pipes are settled from upstream down. Each takes the depths whose start and end
  add up highest, and in a tie the highest end. It's never steepened to gain capacity.
- If a pipe that uses the fall would arrive below its outlet, it and every pipe above it get the
  sizes, depths and capacities that they'd have without it, and their details say "Laid to save
  height". Other pipes into that outlet aren't affected, and nor is a drain that has no outlet yet.
- Such a branch doesn't try the smaller pipes that the fall allowed, though they might have come in
  high enough at other depths. Rule 5 is about the pipes that it gets.
- An outlet's details leave out "Depth set by" when its deepest pipe uses the fall. Of two
  that tie, it's the first in the schedule that counts.
- The drain may arrive above its outlet, and the height to spare is shown as a drop into the outlet.
- A structure's drop is the highest arriving invert less its own, and is empty if no pipe arrives.
  It's negative at an outlet that every pipe arrives below.
- Each inlet or manhole that the schedule gives as deeper than the greatest depth is a problem.
  These come just after overloads, in the schedule's order. The limit changes no depth, and doesn't
  apply to outlets.
- A pipe may pass over a main, if it keeps the clearance.
- The table gives a diameter, a capacity, a least slope and an optional greatest slope for each
  size. The program never makes a pipe larger to get a flatter slope.
- A pipe that uses the fall carries the table's capacity times the square root of its slope over its
  size's least, rounded down to 0.1 L/s. Any other pipe gets no credit for being steeper.
- On auto, a flow that no size carries gets the largest size, and is reported as a problem. Sizes
  that are smaller than a pipe that feeds it don't count. If the table's capacity for one of those
  covers the flow, it says "No size of 450 mm or more carries", with the largest feeder's size.
- If a pipe has my size and can't carry its flow as it's laid, its problem names that size, in place
  of "No size in the table" and at the same place in the list.
- A pipe that's set smaller than one that feeds it keeps its setting, is sized as on auto, and is a
  problem: "M1-O1 is set to 300 mm, but a larger pipe feeds it, so it's laid at 450 mm." It isn't
  refused, since a change to an inflow or a level far upstream can bring it about, or cure it.
- Pipes that are set smaller than one that feeds them are listed just before overloads, in the
  schedule's order. Their details say "Can't be 300 mm as set", and not "Size set by hand".
- A main that's too close to a pipe is listed once for the pair, just after the mains at shafts. If
  it's too close on both sides of a crossing, `!` goes to the upstream one.
- A main that's above the ground is listed once for each pipe that it's above, just after the mains
  that are too close to pipes, in the order of the schedule's crossings.
- Two shafts that overlap aren't a problem, so two of 1.2 m may stand 1 m apart if their pipes are
  small.
- A very short pipe doesn't excuse its neighbours. After 1 m of 1200 mm pipe, the next one overlaps
  the first shaft, which it doesn't join, and that's a problem.
- Two pipes that cross at the least cover are a problem until one is rerouted.
- Pipes that cross may not touch, and nor may a pipe touch a shaft's floor under its very middle.
- A pipe that runs through a shaft's very middle, and into the pipe that leaves it, needn't be
  listed for the shaft as well.
- Two pipes along one line are a problem unless the lowest part of one there is above the highest of
  the other, even if they're parallel and 0.4 m apart.
- An outlet that no pipe reaches isn't a problem, though it has a shaft to keep clear of. One that's
  placed on a pipe doesn't join it.
- Rule 8 leaves out a main that was drawn from end to end, and is met by any pipe. So moving a
  manhole can take a pipe off such a main, or off a crossing that a neighbour still meets, with no
  warning.
- A spot level is "marked on a pipe" if it counts for one as its first form is accepted, at the
  place in that form. That's decided once, so one that was placed away from every pipe never becomes
  a problem, even if it's later moved onto a pipe and off again.
- A mark that has lost its pipe is listed after all other problems, and `!` goes to its middle.
  Renaming it, changing its level or reopening the plan doesn't clear the problem.
- Each pipe that arrives too low gets one culprit, which is what holds it down now. Another may show
  once that's mended. On a long flat run, it's the ground at the head of the run. Where a pipe dives
  from over a main to get under something else, it's what the pipe goes under.
- A plan may have several outlets. Only one pipe leaves a structure, so a new one replaces the old.
- An inlet or a manhole that's placed on a pipe splits it. At any zoom, it's offered at the nearest
  place on that pipe, rounded to whole metres, and another place can be typed in its form.
  A crossing or a spot level is offered in the same way, even if that's at the pipe's end.
- Of several things under the cursor, a structure is picked first, then a spot level, a main, a pipe
  and a street. But `!` picks the crossing or spot level that its problem blames, and a mark stays
  picked after its form is accepted. A choice lasts until the cursor moves.
- Of the pipes under the cursor, `w`, `g`, `i` and `m` take the one that the details show. On a
  structure that's the pipe that leaves it, or if none does, one that arrives. On a mark it's one
  that the mark counts for. Where that leaves a choice, it's the one that was last picked here, or
  else the nearest. On a structure with no pipe at all, the details turn to the one that's marked.
  `i` and `m` are refused while a structure is under the cursor, whatever is picked.
- While a pipe is picked, `p` starts or ends at one of its ends if that's under the cursor. The
  details turn to the structure that `p` takes.
- A zoom or `f` keeps the cursor on the structure that it was on, and moves it there if it would be
  off its symbol. Otherwise the details turn to what's now under the cursor, as they do after a
  removal. If `-` brings a structure within reach, the cursor goes onto its symbol too. But no zoom
  moves the end of a main or a street that's being drawn.
- With nothing under the cursor, or just a street that wasn't picked, the details stay as they were.
- Removing a structure removes its pipes.
- Upstream of the selected structure, the side view takes the deepest branch. Its inverts are the
  schedule's, except that under an outlet it gives the level that the drain arrives at.
- At 80 by 24 and larger, the large side view gives the selected structure's name, ground and
  invert, and its pipe's size and slope, in the selected pipe's colour. Another pipe's figure goes
  in the first free room beneath it, and doesn't reach under the next pipe. If a figure of anything
  that's wholly in view is left out, the last row says "Some figures don't fit". The side view on
  page 1 does the same when it's tall enough for figures.
- On pages 3 to 5, names are shortened to fit before any figure is cut, with … in the middle. The
  widest column of names gives way first, down to three characters. The export keeps whole names.
- A drain that has problems can be exported, with a DO NOT BUILD line at the top for each. An export
  replaces the last one of that name.
- If a save fails, or finds that something else has changed the file, the screen says NOT SAVED and
  the save is tried again. A plan that's still unsaved at the end is printed, with exit code 1.
- Once the plan has been changed, even if that was undone, the file is checked again however the
  screen closes. If it differs by a byte, is gone or can't be read, it's left alone and the plan
  counts as unsaved. After a signal the plan is printed too, and the exit is by that signal.
