# Notes

## Open questions
- Should README.md's example warn when its circle runs off the picture? Its share is of the circle's unmasked pixels, and only those in the picture are counted. So a cropped mirror can print 100%, as one that's mostly masked does.

## Rules that must always hold
1. **Whole cycles.** Unwrapping changes a pixel's phase by a whole number of cycles, and nothing else.
2. **No guidance from bad pixels.** What the camera saw at a masked, overexposed or low-contrast pixel has no effect on any other pixel. One that's marked `frames_disagree`, `residue`, `too_steep` or `too_narrow` guides nothing either. None of these joins two islands or enters the tilt.
3. **Separate islands.** Two pixels have the same label exactly when a path of measured pixels joins them. Labels run from 1 without a gap, in the order of their first pixels.
4. **No height across a gap.** No height difference is given between islands, and no tilt, amount or figure depends on one. So a profile has heights only on its zero's island.
5. **No hidden contradiction.** Measured neighbors are less than half a cycle apart, so every route between two pixels gives the same height difference. A pixel where that can't be done is marked, and has no height.
6. **Clearest first.** Unwrapping starts at each island's most reliable pixel, and always goes on to the most reliable one that it can reach.
7. **A good mirror comes back whole.** Clean fringes give the mirror's true shape, less its tilt, with nothing marked as doubtful but what's narrower than `min_width`.
8. **No mark without its reason.** The caller's settings decide the marks, and a pixel that earns none is measured. A fit only adds `left_out`, for the measured pixels that it doesn't use.
9. **No input ends the caller's program,** short of running it out of memory or breaking the header's rules.
10. **All that's removed is reported.** On an island of a fit's new map, two pixels' difference, plus the reported tilt and shapes, is their old difference plus the old tilt, apart from rounding.
11. **Only used pixels count.** No amount or figure depends, beyond rounding, on a pixel that the fit didn't use.
12. **A given map never changes,** when its islands are listed, shapes are fitted to it or a profile is taken.
13. **A profile is the map's own.** Its heights are the map's, with only the zero moved. Nothing is smoothed or filled in.
14. **A profile is the same both ways.** Swapping its start and end gives the same pixels and heights, in reverse.
15. **The example says what it covers.** README.md's example never prints figures without its circle, its islands and the share of the mirror that they're for.
16. **Zero has no sign.** No height in the CSV is `-0.000`. One that rounds to zero is `0.000`.

## Other rules
- The caller names the four shifts.
- A doubtful pixel has a mark that says why, and no height.
- There's one overall tilt, and every island counts toward it. So an island that leans against the others still shows it, and one whose fringes are too close to count skews the rest.
- A torn pixel may have guided others before its tear was found. That only decides where seams fall, since the phases alone fix the shape of each island that's left.
- Pixels that touch only at a corner aren't neighbors.
- Reliability falls with faint fringes and with bends in the phase, and beside an unusable pixel or the picture's edge. It has 256 levels, and of two pixels on one level, the one that was reached first goes first.
- A pixel with several faults gets the first mark in README.md's table.
- Every pixel of a contradiction is marked: all four of a residue, and both sides of a steep step or a tear. Steps are only judged between pixels that have no mark yet, so a steep step to a residue's corner marks nothing more.
- A pixel that's exactly at `min_amplitude`, `min_contrast` or `max_misfit` passes, and so does one that misses by a trillionth of its amplitude, to allow for rounding.
- `top_count` is from 1 to 65,535. A count of 0 earns no mark.
- A step of exactly `max_step` is too steep. Steps are taken between phases that have been rounded to 65,536ths of a cycle.
- `min_width` is 1 or more. One that's too large for the picture isn't an error, and leaves no island.
- Width is judged once, after residues and steep steps and before unwrapping, so a tear makes nothing `too_narrow`. Two squares that only touch along part of a side are still one island.
- Islands are labeled after the tears are marked, so a tear that cuts one in two gives two labels.
- If no island is more than one pixel wide, measuring gives a tilt across of 0, and likewise down. A fit refuses such islands.
- Shifts are refused if they're so alike that they'd magnify noise about a hundred times.
- A picture of more than 2^46 pixels is refused as the wrong size.
- An `nm_per_cycle` above 1e9, which is a meter, is refused, so that no height is infinite.
- The CSV rounds heights to three decimal places.
- An island whose pixels the caller has all marked by hand is listed with 0 pixels, and with 0 for its bounds and figures.
- A pixel is on a fit's circle if it misses by no more than 1e-15 of R + |cx| + |cy|, to allow for the rounding of a fraction such as 0.1.
- A fit is refused if some mix of its terms, whose amounts' squares sum to 1, has an RMS under about 0.0003 over the used pixels, about their islands' means.
- A fit starts from the given map's heights, and not its phases. So a second fit reports only the shapes that the first one left, but the whole tilt.
- A `left_out` pixel stays so in a later fit, whatever its circle.
- A profile's point on another island than the zero's keeps the mark `measured`, but has no height, and isn't in the peak-to-valley. The call still succeeds, even if the whole line is on other islands.
- The example refuses a noise of 0 as a `bad_setting`, since `min_amplitude` must be above 0.
- The demo's errors are spread evenly over 40 counts each way, so its noise is their standard deviation, which is 23.
- The example judges its share against 90% before rounding, so it can print 90% and warn. The warning goes to standard output, with the figures.
