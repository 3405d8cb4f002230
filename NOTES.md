# Notes

## Rules that must always hold
1. Every pipe falls toward the outlet, at least as steeply as my table asks, and water never has to
   step up in a manhole. None falls more steeply than its size's greatest slope, unless no fall in
   whole millimetres lies between the two slopes. Then the least wins.
2. Sizes never shrink downstream. A pipe has the size that I set, unless a larger pipe feeds it, and
   then I'm told. Any other has the smallest in my table that carries the flow and is no smaller
   than a pipe that feeds it. So with no size set, none is larger than my table lists for its flow.
3. Each pipe's flow is exactly the sum of the inlets above it.
4. Every pipe has its soil cover, at its ends and at each spot level that counts for it, and keeps
   clear of every water main that it crosses.
5. If the drain would arrive below its outlet, I'm shown the crossing or low spot responsible, and
   I'm never told so when other depths, within their greatest slopes, would have brought the same
   pipes in high enough. Those depths join crown to crown or with a drop, since floor to floor would
   back water up the smaller pipe.
6. Using the fall never makes a pipe larger, or makes a drain arrive too low that otherwise
   wouldn't.
7. Neither the screen nor a schedule passes off a drain that doesn't work as one that does. I'm
   never told that it works while:
   - a pipe can't carry its flow as it's laid, or a pipe or a shaft is beyond my limits
   - a main, a pipe or a shaft is closer to another than "Room between things" in README.md allows
   - a main's top is above all the ground that I gave for a pipe that it crosses
   - a crossing or a spot level that I marked on a pipe counts for no pipe.
8. My drawing is never lost or overwritten without my being told, and I never quit believing that my
   changes are in the file when they aren't.
9. No key changes one structure or pipe while the details tell me that I'm on another.

## Other rules

### Figures and settings
- Units are metric. Levels are to the millimetre, flows to 0.1 L/s, and places to the metre, within
  100 km of the origin. A figure that's finer or out of range is refused, and never rounded.
- A new plan has 1 m of cover and 0.3 m of clearance, has no greatest depth, and doesn't use the
  fall. Its sample table is of concrete pipes, whose greatest slopes are 25 times their least.
- An optional figure shows "none" when it's unset, as a new size's greatest slope does. "none",
  "auto", "yes" and "no" may be typed in capitals.
- A greatest slope that's below its size's least is refused, in a form or in a file.

### Sizes
- The program never makes a pipe larger to get a flatter slope, or steeper to gain capacity.
- A pipe that's set follows the usual rules for its depths, with or without the fall, and when it's
  laid to save height.
- Splitting a pipe sets both halves to its size, and the new structure's form can change the lower
  one. Moving or renaming either end keeps the size, and so does drawing the pipe to the same
  structure. Removing the pipe or either end clears it, and so does drawing it to another structure.
- A size that a pipe is set to stays in the table even while a larger pipe feeds that one. The
  refusal names the first such pipe in the schedule, and comes before those for the last size and
  for a repeated diameter.
- A pipe that's set smaller than one that feeds it keeps its setting. It isn't refused, since a
  change far upstream can bring that about, or cure it. Its problem reads "M1-O1 is set to 300 mm,
  but a larger pipe feeds it, so it's laid at 450 mm.", and its details say "Can't be 300 mm as
  set".
- An overload names the pipe's size if that's the one I set. Otherwise it says "No size in the
  table", or "No size of 450 mm or more" if its largest feeder rules out a size whose listed
  capacity covers the flow.

### Depths
- Cover and clearance are measured to the pipe's bore, so they have to allow for its wall.
- Cover is needed right up to the outlet, whose ground level is the top of the bank.
- The ground runs straight between structures, except at a spot level that counts for the pipe.
- Each length of water main is straight and level. A pipe may pass over one, if it keeps the
  clearance.
- Without the fall, a pipe starts as high as it can once its end is settled. There's no greatest
  drop.
- A slope is a pipe's fall over its length in the schedule, which is rounded up to the millimetre.
- A pipe isn't beyond my limits when the least slope wins. With both slopes at 0.44%, 7 m of pipe
  falls 0.031 m, which the schedule gives as 0.442%, and that works.
- Laying a branch to save height doesn't affect other pipes into its outlet, and is never done to a
  drain that has no outlet yet. Rule 5 is about the pipes that such a branch gets.
- The drain may arrive above its outlet, and the height to spare is shown as a drop into the outlet.

### Problems
- They're listed in this order:
  1. pipes that arrive too low
  2. pipes that are set smaller than one that feeds them, in the schedule's order
  3. overloads, in the schedule's order
  4. inlets and manholes that the schedule gives as too deep, in its order
  5. mains at shafts
  6. mains that are too close to pipes, once for each pair
  7. mains that are above the ground, once for each pipe, in the order of the schedule's crossings
  8. pipes that run into each other or through a shaft
  9. inlets and manholes that no pipe leaves
  10. marks that have lost their pipes.
- A pipe that arrives too low gets one culprit, which is what holds it down now. Another may show
  once that's mended. On a long flat run, it's the ground at the head of the run. Where a pipe dives
  from over a main to get under something else, it's what the pipe goes under.
- `!` picks the mark that its problem is about. It goes to the middle of one that has lost its pipe,
  and to the upstream side if a main is too close on both sides of a crossing.
- An outlet that no pipe reaches isn't a problem, though it has a shaft to keep clear of.
- Two shafts that overlap aren't a problem, so two of 1.2 m may stand 1 m apart if their pipes are
  small. But a very short pipe doesn't excuse its neighbours. After 1 m of 1200 mm pipe, the next
  one overlaps the first shaft, which it doesn't join, and that's a problem.
- Pipes that cross may not touch, so two that cross at the least cover are a problem until one is
  rerouted. Nor may a pipe touch a shaft's floor under its very middle.
- A pipe that runs through a shaft's very middle, and into the pipe that leaves it, needn't be
  listed for the shaft as well.
- Two pipes along one line are a problem unless the lowest part of one there is above the highest of
  the other, even if they're parallel and 0.4 m apart.

### Marks
- A spot level that's straight to one side of an outlet counts. One past it may still count for
  another pipe.
- A spot level is "marked on a pipe" if it counts for one as its first form is accepted, at the
  place in that form. That's decided once, so one that was placed away from every pipe never becomes
  a problem, even if it's later moved onto a pipe and off again.
- Moving a manhole can take a pipe off a main that was drawn from end to end, or off a crossing that
  a neighbour still meets, with no warning.

### Drawing
- A plan may have several outlets. Only one pipe leaves a structure, so a new one replaces the old.
- Removing a structure removes its pipes.
- An inlet or a manhole that's placed on a pipe splits it, but an outlet doesn't join it.
- At any zoom, a split, a crossing or a spot level is offered at the nearest place on its pipe,
  rounded to whole metres, even if that's the pipe's end. Another place can be typed in its form.

### The cursor
- Of several things under the cursor, a structure is picked first, then a spot level, a main, a pipe
  and a street. A mark stays picked after its form is accepted. A choice lasts until the cursor
  moves.
- With nothing under the cursor, or just a street that wasn't picked, the details stay as they were.
- On a structure, `w` and `g` take the pipe that leaves it, or if none does, one that arrives. If it
  has no pipe at all, the details turn to the one that's marked. `i` and `m` are refused there,
  whatever is picked. On a mark, all four take a pipe that the mark counts for. Where that leaves a
  choice, it's the one that was last picked here, or else the nearest.
- While a pipe is picked, `p` starts or ends at one of its ends if that's under the cursor. The
  details turn to the structure that `p` takes.
- A zoom or `f` keeps the cursor on the structure that it was on, and moves it there if it would be
  off its symbol. Otherwise the details turn to what's now under the cursor, as they do after a
  removal. If `-` brings a structure within reach, the cursor goes onto its symbol too. But no zoom
  moves the end of a main or a street that's being drawn.

### The screen and the schedule
- An outlet's details leave out "Depth set by" when its deepest pipe uses the fall. Of two that tie,
  it's the first in the schedule that counts.
- Upstream of the selected structure, the side view takes the deepest branch. Its inverts are the
  schedule's, except that under an outlet it gives the level that the drain arrives at.
- At 80 by 24 and larger, the large side view gives the selected structure's name, ground and
  invert, and its pipe's size and slope, in the selected pipe's colour. Another pipe's figure goes
  in the first free room beneath it, and doesn't reach under the next pipe. If a figure of anything
  that's wholly in view is left out, the last row says "Some figures don't fit". The side view on
  page 1 does the same when it's tall enough for figures.
- A structure's drop is the highest arriving invert less its own, and is empty if no pipe arrives.
  It's negative at an outlet that every pipe arrives below.
- On pages 3 to 5, names are shortened to fit before any figure is cut, with … in the middle. The
  widest column of names gives way first, down to three characters. The export keeps whole names.

### Files
- A plan that was saved before sizes could be set opens with every pipe on auto.
- A file is refused if it sets a size that isn't in its table, or sets one where no pipe leaves.
- Once the plan has been changed, even if that was undone, the file is checked again however the
  screen closes. If it differs by a byte, is gone or can't be read, the plan counts as unsaved.
- A plan that's unsaved at the end is printed, with exit code 1. After a signal it's printed too,
  and the exit is by that signal.
