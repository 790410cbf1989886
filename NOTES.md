# Notes

## Rules that must always hold
1. **Whole cycles.** Unwrapping changes a pixel's phase by a whole number of cycles, and nothing else.
2. **Clearest first.** Unwrapping starts at each island's most reliable pixel, and always goes on to the most reliable one that it can reach.
3. **No guidance from bad pixels.** What the camera saw at a masked, overexposed or low-contrast pixel has no effect on any other pixel. One that's marked `frames_disagree`, `residue`, `too_steep` or `too_narrow` guides nothing either. None of these joins two islands or enters the tilt.
4. **No hidden contradiction.** Measured neighbors are less than half a cycle apart, so every route between two pixels gives the same height difference. A pixel where that can't be done is marked, and has no height.
5. **No mark without its reason.** The caller's settings decide the marks, and a pixel that earns none is measured. So clean fringes give the mirror's true shape, less its tilt, with nothing doubted but what's narrower than `min_width`. A fit only adds `left_out`, for the measured pixels that it doesn't use.
6. **No height across a gap.** Two pixels have the same label exactly when a path of measured pixels joins them. Labels run from 1 with none skipped, in the order of their first pixels. No height difference is given between islands, and no tilt, amount, figure or profile depends on one.
7. **A fit reports all that it removes, and counts only what it uses.** On an island of its new map, two pixels' difference, plus the reported tilt and shapes, is their old difference plus the old tilt. No amount or figure depends on a pixel that it didn't use. Both hold apart from rounding.
8. **A profile is the map's own.** Its heights are the map's, with only the zero moved, and nothing is smoothed or filled in. Swapping its start and end gives the same pixels and heights, in reverse.
9. **A given map never changes** when its islands are listed, shapes are fitted to it or a profile is taken.
10. **No input ends the caller's program,** short of running it out of memory or breaking the header's rules.
11. **The example says what it covers.** It never prints figures without its circle, its islands and the share of the mirror that they're for.
12. **Zero has no sign.** The CSV rounds heights to three decimal places, and one that rounds to zero is `0.000`, never `-0.000`.

## Other rules
**Measuring**
- A picture of more than 2^46 pixels is refused as the wrong size. Shifts are refused if they're so alike that they'd magnify noise about a hundred times.
- `top_count` is from 1 to 65,535, and `min_width` is 1 or more. `nm_per_cycle` is at most 1e9, which is a meter, so that no height is infinite.
- A pixel with several faults gets the first mark in README.md's table. Each mark is judged once, among the pixels that have none yet. So a steep step to a residue's corner marks nothing more, and a tear makes nothing `too_narrow`.
- Every pixel of a contradiction is marked: all four of a residue, and both sides of a steep step or a tear.
- A pixel that's exactly at `min_amplitude`, `min_contrast` or `max_misfit` passes, but a step of exactly `max_step` is too steep. Steps are taken between phases that have been rounded to 65,536ths of a cycle.
- A `min_width` that's too large for the picture isn't an error, and leaves no island.
- Reliability falls with faint fringes and with bends in the phase, and beside an unusable pixel or the picture's edge. It has 256 levels, and of two pixels on one level, the one that was reached first goes first.
- A torn pixel may have guided others before its tear was found, but that only decides where seams fall. Islands are labeled afterward, so a tear that cuts one in two gives two labels.
- There's one overall tilt, and every island counts toward it, so an island that leans against the others still shows it. If no island is more than one pixel wide, the tilt across is 0, and likewise down.

**Listing and fitting**
- An island whose pixels the caller has all marked by hand is listed with 0 pixels, and with 0 for its bounds and figures.
- A pixel is on a fit's circle if it misses by no more than 1e-15 of R + |cx| + |cy|, to allow for the rounding of a fraction such as 0.1.
- A fit is refused if some mix of its terms, whose amounts' squares sum to 1, has an RMS under about 0.0003 over the used pixels, about their islands' means. So it refuses islands that are all one pixel wide, or all one pixel high.
- A fit starts from the given map's heights and marks, and not its phases. So a second fit reports the whole tilt but only the shapes that the first one left, and a `left_out` pixel stays so, whatever the new circle.
- A profile succeeds even if its whole line is on other islands than the zero's.

**The example and the demo**
- The example refuses a noise of 0 as a `bad_setting`, since `min_amplitude` must be above 0.
- It judges its share against 90% before rounding, so it can print 90% and warn. The warning goes to standard output, with the figures.
- The demo's errors are spread evenly over 40 counts each way, so its noise is their standard deviation, which is 23.
