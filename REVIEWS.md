# Reviews

## 2027-01-07, at 1050d1b
**No bug found.** All of this went through the C release, from callers that aren't committed.

### Tried
- 40,000 drawn captures of up to 40 by 40: clean, noisy, spiral and full of ties, with drawn masks, shifts and `min_width`. Clean ones came back with their true shapes. Their listings, CSVs and pictures, 72,000 fits (up to three in turn) and 239,000 profiles agreed with a separate version in C. Fits were refused just where NOTES.md says, and no given map changed.
- Eleven scenes of 12 megapixels, among them noise, a checkerboard, a snake, a field of spirals, one row and one column. Measuring took at most 4 s, and any other call about 2 s or less. A noisy mirror with a hole and four vanes gave back its six amounts to 0.01 nm.
- Null and empty slices, sizes that overflow, one frame given four times, huge and repeated shifts, four threads at once, leaks, and bad maps and a lack of memory inside `fringes_TRY`.

### For the owner to decide
None of these breaks a written rule, but each can put a wrong number in a report with no warning. The worst are first. Settings are the defaults unless named.

1. **A sharply turned-down edge can read as shallow, or as turned up.** Take a flat of radius 140 that falls by 1,000 t² nm, as t goes from 0 to 1 over its last 5 pixels, with `min_width` 5. A profile along a radius should read -40, -160, -360 and -640 there. It reads -40, -160, -44 and -7, all `measured` and on the mirror's island. A straight rim that's one pixel wide and 220 nm low reads as 96 nm high, with no mark anywhere. The frames can't show a step of over half a cycle, but this edge is what profiles were added for. Should "A profile along a line" warn of it?
2. **README.md's example flatters a mirror that a strut cuts.** It takes the largest island for the whole mirror, as its comment says, and draws the circle around that. For a mirror of radius 140 with 315 nm of focus and 30 of astigmatism, it rightly prints focus 315, RMS 12 and peak-to-valley 59. With a masked strut 5 pixels wide through the center, it prints 301, 4 and 17. With two that cross, it prints 77, 2 and 12. Students will copy it. Should it fit every large island in a known circle, as the demo does?
3. **A glint can pass as `measured`,** which README.md's list of ways to be wrong leaves out. On a flat at phase 0, with a background of 1,800 and an amplitude of 1,000, add 1,000 to one pixel of the second frame. It reads 23 nm low. With shifts of 0, 120, 240 and 360, no glint in the second or third frame can be seen as a misfit, and one of 2,000 reads 65 nm low. Should the default `max_misfit` be lower, or README.md say so?
4. **A profile's peak-to-valley leaves out other islands,** as README.md warns. Take 101 by 21 with column 50 masked, and the last 10 columns turning down to -200 nm. The middle row, with its zero on the left, gives 40.5 nm. All of that is the overall tilt, showing on the flat half. Should the profile say when measured points were left out?
5. **The other gaps that README.md names are real,** and as it describes them:
   - A crack that opens to one cycle left 3,918 of 9,879 measured pixels a cycle out, on one island, with a `torn` seam away from the crack.
   - A rough scratch 2 pixels wide, at 0.25 cycles a pixel, was falsely joined in 31, 84 and 14 of 100 captures, with a `min_width` of 1, 3 and 5. Two 5 by 5 squares that touch along one pixel are one island with 5.
   - A rim whose fringes are too close to count left a slope of 118 nm across 70 flat columns.
   - On a flat, a clipped 12-bit camera with the default `top_count` gave a peak-to-valley of 12 nm, and clipping at 0 gave 6 nm.
   - A noisy patch of a flat, of radius 40 in a circle of 140, was fitted with 28 nm of focus.

Also seen, and harmless: at 12,000,000 by 1, a whole row's profile takes 0.8 s against 0.5 s for listing, as README.md says. Listing six million islands took 1.4 to 2 s, where it says about one.

## 2027-01-07, at da85be6
**No bug found.** This looked where the review above didn't, again through the C release and from callers that aren't committed.

### Tried
- Faults of a whole frame: a wrong shift, a jolt, a brighter frame, a repeated frame, and frames out of order. Also a dark, noisy surround, close shifts, dust at six levels of noise, and a scratch that leaves a clean neck.
- 6,000 drawn captures, each flipped both ways, transposed, padded with masked pixels, and with its frames reordered. Tears aside, marks and heights agreed, except in seven flips that had a step of exactly half a cycle. Such a step can be a `residue` one way round and only `too_steep` the other, which is harmless.
- At 12 megapixels, seven maps full of ties or in awkward orders, whose trimmed peak-to-valleys matched a sort, and fits of known shapes on rings and off-center circles. At 151 megapixels, a bowl came back to within 0.01 nm in 39 s, and its CSV of 4.6 GB had every line.
- Other hosts: a locale with decimal commas, other rounding modes, floating-point traps, read-only frames between guard pages, a 96 KB stack, maps freed on another thread, 10,000 rounds of calls, and valgrind. The answers stayed the same, and memory didn't grow. The header compiles as C99 and C++, and links statically and into a shared library.
- README.md's example on deep, steeply tilted and cropped mirrors, a map marked by hand, and the demo on a full disk.

### For the owner to decide
None of these breaks a written rule, but each can put a wrong number in a report. The worst are first. Pictures are 300 by 300, with a background of 1,800, an amplitude of 1,000, and a tilt of a cycle in 50 columns. A round mirror has radius 140, and settings are the defaults unless named.

1. **Noise beside the rim joins the mirror's own island, and sets its peak-to-valley.** Take a round flat on a dark surround of 60 counts, with Gaussian noise of 10 counts everywhere, and a mask that's 2 pixels too wide. In 20 captures its island's peak-to-valley was 361 to 663 nm, where the flat's own pixels give 3. It was 230 to 292 with `min_width` 5, and 3 to 119 with `min_amplitude` 30. Both together gave 3, but up to 112 with no mask. With no mask and the defaults, even the whole map's trimmed figure was 355 to 620. README.md names only tiny islands and false joins. Should it say to mask inside the rim, and should its example and the demo set `min_amplitude`?
2. **A shape that isn't chosen can be reported as one that is.** Take 300 nm of pure focus, on a round mirror with a central hole of radius 49. Choosing only `spherical` gives 184 nm of it. That's -1 with no hole, and 0 with `focus` chosen too. It's the right least-squares answer, but telescope mirrors have such holes. Should "Before you report a number" warn of it?
3. **README.md's example prints less focus for a deeper mirror.** Round, untilted mirrors with 3,724, 5,320 and 13,300 nm of focus print 3,724, 2,607 and 1,032, each with an RMS of 0. The `too_steep` band shrinks the island and so the circle, which the example doesn't print, though README.md says to report it. Should it print the circle?
4. **A fault in a whole frame often earns no mark,** though README.md gives a vibration as a cause of `frames_disagree`. On a flat that fills the picture, a second frame that's 45 degrees late leaves a ripple of 21 nm from peak to valley. One that's 30% brighter leaves 27 nm, and shifts that are all 10% too large leave 8 nm. Every pixel is `measured`. If the second frame repeats the first, 56% of a round mirror is marked, but the rest flatters it: 100 nm of focus lists an RMS of 9, where the truth is 58. Should the default `max_misfit` be lower, or README.md say so?
5. **With close shifts, "a few times the camera's noise" is too low for `min_amplitude`.** Take point 1's surround alone, with no fringes anywhere, and `min_amplitude` 30. Shifts 90 degrees apart leave 9 of its 90,000 pixels `measured`. At 45 degrees apart that's 7,695, and at 30 it's 16,289. Should the advice allow for the shifts?
6. **A pixel that's marked by hand stays in the tilt.** Take 100 by 100, with its last 20 rows raised by 0.2 cycles, and mark those rows `masked` in the map. A column's profile then spans 48 nm, where masking them in the capture gives 0. A fit gives the same answer either way. NOTES.md allows for marking by hand. Should it say to fit or measure again afterward?
