# Notes

## Open questions
- **May the drain arrive above its outlet?** It's taken that it may. Pipes lie as high as they can,
  and the height to spare is shown as a drop into the outlet.
- **May a pipe pass over a water main?** It's taken that it may, if it keeps the clearance.
- **What does the engineer's table hold?** It's taken to give a diameter, a capacity and a least
  slope for each size. A pipe that's laid steeper gets no credit for carrying more.

## Rules that must always hold
1. Every pipe falls toward the outlet, at least as steeply as my table asks, and water never has to
   step up in a manhole.
2. Sizes never shrink downstream, and each is the smallest in my table that carries the flow.
3. Each pipe's flow is exactly the sum of the inlets above it.
4. Every pipe has its soil cover, and keeps clear of every water main that it crosses.
5. If the drain would arrive below its outlet, I'm shown the crossing or low spot responsible, and
   I'm never told so when other depths would have worked.
6. A schedule never passes off a drain that doesn't work as one that does.
7. My drawing is never lost or overwritten without my being told.
