# fringes
A library for C that turns four phase-shifted photographs of a mirror's fringes into its height map. It finds each pixel's phase, restores the whole cycles by working outward from the most reliable pixels, removes the overall tilt, and marks the spots that it doubts. It then gives the mirror's RMS and peak-to-valley, and its profile along a line, and can fit and remove focus, astigmatism, coma and spherical aberration.

## Try it
Start from hosts/c/example.c. These commands build the library and the example, and run it:

    stet release fringes.stet --lib c -o out
    cc -O2 -iquote out hosts/c/example.c out/libfringes.a -lm -o out/example
    out/example

It prints:

```text
Focus 315 nm leaves an RMS of 12 nm and a peak-to-valley of 60 nm
Circle: center (150, 150), radius 140
The fit used 100% of its unmasked pixels, on 1 island
```

Here is the whole file. The helpers that it calls are beside it, in lab.h and camera.h.

```c
// Start here. This measures a simulated mirror, and prints its figures.
#include "lab.h"
#include "camera.h"  // A simulated camera, which a real one replaces.

// Each frame has width * height brightnesses, row by row. The mask is 0 where there's no mirror.
// The circle is the mirror's rim, in pixels. The noise is the camera's, as a standard deviation in
// counts, and is above 0. Returns false if there are no figures to print.
bool report(int width, int height, const uint16_t *frames[4], const uint8_t *mask, fringes_Circle circle,
            double noise) {
  size_t size = (size_t)width * height;
  fringes_Capture capture = {.width = width, .height = height, .mask = {mask, size}};
  for (int k = 0; k < 4; k++) capture.frames.data[k] = (fringes_U16Slice){frames[k], size};

  fringes_Settings settings = settings_for_noise(noise);
  settings.nm_per_cycle = 532.0 / 2;  // A green laser.
  settings.top_count = 4095;          // A 12-bit camera.

  fringes_HeightMapOrProblem result = fringes_measure(&capture, &settings);
  if (result.kind == fringes_HeightMapOrProblem_failed) {
    complain(result.failed);
    return false;
  }

  bool is_printed = print_figures(&result.ok, circle);
  fringes_drop_HeightMap(&result.ok);
  return is_printed;
}

// A round mirror with 315 nm of focus and 30 nm of astigmatism.
static Spot mirror(int x, int y) {
  double u = (x - 150) / 140.0, v = (y - 150) / 140.0;
  double nm = 315 * (2 * u * u + 2 * v * v - 1) + 30 * (u * u - v * v);
  return (Spot){.cycles = nm / 266, .contrast = 0.8, .is_masked = hypot(u, v) > 1};
}

int main(void) {
  Photos photos = photograph(twelve_bit_camera(17), 300, 300, mirror);
  double noise = 10;  // That's the standard deviation of errors of up to 17 counts.

  const uint16_t *frames[4] = {photos.frames[0], photos.frames[1], photos.frames[2], photos.frames[3]};
  fringes_Circle circle = {.center_x = 150, .center_y = 150, .radius = 140};
  bool is_printed = report(photos.width, photos.height, frames, photos.mask, circle, noise);
  free_photos(photos);
  return is_printed ? 0 : 1;
}
```

To measure a real mirror, copy example.c and lab.h. Set your laser and your camera's top count in `report`, and have `main` pass it your own frames, mask, circle and noise.

hosts/c/demo.c shows the other calls, on a damaged mirror. It builds in the same way, prints more figures and a profile's peak-to-valley, and writes heights.csv and the picture heights.ppm in the current folder.

The example's percentage is of what the camera saw and your mask let through. So it doesn't fall for a part of the mirror that's masked, or outside the picture. If it warns of a deep mirror, don't trust the focus either, since the fit may have used islands whose fringes are too close to count. Mask what lies beyond the `too_steep` band, and measure again.

out/fringes.h describes every setting and field. The defaults are for shifts of 0, 90, 180 and 270 degrees, a helium-neon laser and a 16-bit camera.

| Call | What it gives |
|-|-|
| `fringes_measure` | The height map, or what was wrong with the arguments |
| `fringes_list_islands` | Each island's size, bounds and figures, and the whole map's |
| `fringes_remove_shapes` | The amount of each chosen shape, and a new map of what's left, which every call accepts |
| `fringes_take_profile` | The pixels along a line, their heights above a pixel that you choose, and their peak-to-valley |
| `fringes_Pixel_difference_nm` | How far one pixel is above another of the same map, if they're on the same island |
| `fringes_HeightMap_to_csv` | Lines of `x,y,mark,island,height_nm` |
| `fringes_to_ppm` | A picture, in which masked pixels are black, overexposed ones magenta, faint ones gray, other doubtful ones red, and those that a fit left out dark gray |

A 12-megapixel capture takes 2 to 4 seconds on one core, and from 800 MB to 1 GB, counting the frames. Listing its islands takes up to about a second, a fit about two, and a profile about 0.03 seconds. A fit's map needs another 480 MB, and listing six million islands about 900 MB. Running out of memory ends the process, unless the call is made inside `fringes_TRY`.

## Reading the map
Each pixel has a mark, and only a `measured` one has a height. The others have NaN.

| Mark | Meaning |
|-|-|
| `masked` | Your mask left it out |
| `overexposed` | It has `top_count` or more in some frame, so turn down the light |
| `low_contrast` | Its fringes are too faint |
| `frames_disagree` | No cosine fits its four brightnesses, as after a strong glint or jolt. A weaker one earns no mark |
| `residue` | The phase doesn't return to where it began around a square of four pixels |
| `too_steep` | The fringes are too close together to count |
| `too_narrow` | It lies in no square of `min_width` by `min_width` pixels that's inside the picture and has none of the marks above |
| `torn` | Two routes to it disagree about the whole cycles |
| `left_out` | It was measured, but `fringes_remove_shapes` didn't use it |

Measured pixels that are joined side by side form an island. **Heights are from the mean of their own island, so don't compare them between islands.**

Agreement isn't truth, and a `measured` pixel can still be wrong:
- A cliff of a whole number of cycles looks flat.
- An island on which the fringes are less than two pixels apart looks like a gentler slope. It skews the tilt, and so the heights on every other island. Mask what lies beyond a `too_steep` band, and measure again.
- A few pixels of noise can agree by chance. They may form a tiny island, or join the two sides of a scratch or a strut's shadow with the wrong number of cycles between them. Set `min_width`, and mask such bands.
- **Noise can join the mirror's own island,** from the dark beside its rim, and then sets the peak-to-valley. Mask just inside the rim. Also set `min_amplitude` from the camera's noise, as a standard deviation in counts: 5 times that for shifts 90 degrees apart, 13 times for 45, and 27 times for 30.
- **A glint or a jolt can earn no mark.** With the default settings, one bad frame can move a measured pixel's phase by up to a twelfth of a cycle, which is 26 nm. A fault in a whole frame shows as a ripple that follows the fringes. A lower `max_misfit` marks more, and can cut up a good mirror.
- Shifts that repeat an angle, such as 0, 120, 240 and 360, leave two frames unchecked: here, those at 120 and 240.
- If `top_count` is above your camera's highest count, a clipped pixel can be several nanometers out, or more, and have no mark. So can one that's clipped at 0.
- A `torn` seam says that a cycle goes missing somewhere around it, though not always just there.

The frames can't tell a chance bridge from a real neck, so `min_width` cuts real necks too, and removes specks. It makes a false join rarer, but can't rule one out. A small value can even do harm: on a simulated scratch 2 pixels wide, 3 left more false joins than 1, and 5 left almost none. Closer fringes need more. The default is 1, which marks nothing.

## The mirror's figure
`fringes_list_islands` gives three figures for each island: the root mean square (RMS) of its heights, its peak-to-valley, and a trimmed peak-to-valley. That leaves out the n highest and n lowest heights, where n is the island's pixels divided by 200, rounded down. The whole map has the RMS of all its heights, and the largest of the islands' peak-to-valleys of each kind. With no island, it has no figures.

`fringes_remove_shapes` uses the measured pixels that are on an island that you list, and inside or on your circle. It puts the map's tilt back, and fits a tilt together with the shapes that you choose, by least squares. With u = (x − cx) / R, v = (y − cy) / R and q = u² + v², they are:

| Shape | Terms |
|-|-|
| `focus` | 2q − 1 |
| `astigmatism` | u² − v², and 2uv |
| `coma` | (3q − 2)u, and (3q − 2)v |
| `spherical` | 6q² − 6q + 1 |

The new map has the fitted tilt, and the heights that are left. **Its islands are labeled afresh,** since the circle can cut one in two, and each has its own unknown height in the fit. The call fails with the first of these that applies:

| Problem | Meaning |
|-|-|
| `bad_setting` | R isn't from 1 to 1e9, or cx or cy isn't within 1e9 of 0 |
| `bad_island` | The map has no island with one of your labels |
| `cannot_fit` | No pixel is used, or the used ones can't tell the terms apart |

Before you report a number:
- **Several islands can understate the figures.** Each is measured from its own mean, so any step between them is missing, and so is part of any shape that spans them.
- **A small patch gives unsure amounts.** On a small part of the circle the terms look alike, so a little noise can become large amounts that cancel each other. `cannot_fit` only refuses the worst cases.
- An amount depends on the circle, so report that too. A shape that you remove is no longer in the figures, though it's still in the mirror.

## A profile along a line
`fringes_take_profile` gives a cross-section of a measured map or a fit's. It takes three pixels, each by its column and row: the line's start, its end, and the zero of height, which needn't be on the line. It fails with `bad_pixel` if any of them is outside the map, or the zero isn't measured. See `report_profile` in hosts/c/demo.c.

If the end is dx columns and dy rows from the start, and n is the larger of |dx| and |dy|, there are n + 1 points. Point i, counting from 0, is the pixel nearest to the start plus i/n of (dx, dy), and a half goes to the larger column or row. So swapping the start and the end gives the same pixels and heights, in reverse.

| A point's field | Meaning |
|-|-|
| `column`, `row` | Its pixel |
| `distance` | That pixel's straight distance from the start, in pixels. On a slanted line, these aren't evenly spaced |
| `mark` | That pixel's mark |
| `height_nm` | Its height in the map, less the zero's, or none. Nothing is smoothed or filled in, and the map's tilt and any fitted shapes stay removed |

**Only points on the zero's island have heights.** One on another island is still `measured`, so test `height_nm.is_some`, and not the mark. To see the far side of a strut's shadow, take a second profile with its zero on that side, and don't compare heights between the two.

The profile's `peak_to_valley_nm` is its highest height less its lowest, or none if it has no heights. **It can understate the line's,** since it leaves out the points that have none.

**A sharply turned-down edge can read as turned up.** A fall of over half a cycle in one pixel can read as a smaller one or as a rise, with no mark. With the default laser, a rim that's one pixel wide and 220 nm low reads as 96 nm high. The frames can't show this, so magnify the edge and measure again.

Each point takes 48 bytes. So in a picture that's only a pixel or two across, a profile of its whole length can take longer than listing the islands.

## What's proved
The claims are on `measure`, `remove_shapes` and `take_profile` in fringes.stet, on `list_islands` in figures.stet, and in proved.stet. They're about maps that the library made, and that you haven't edited. Three gaps are shared by many of them:
- **They don't prove that a height is the mirror's true one.** Reading a pixel's phase, contrast and misfit from its frames is only tested, and so is scoring its reliability. Even a right phase can't show a step of over half a cycle, which reads as a smaller one, often with no mark.
- That heights, tilts and amounts are finite numbers is only tested. The rules on peak-to-valleys, and those that hold to within 0.001 nm, take that for granted.
- They're about the Stet source. The calls from C are only tested.

**Calls**
- Measuring, listing, fitting and taking a profile always end.
- `fringes_measure` fails only for a wrong size, a setting outside its range, or shifts that it refuses. Which shifts those are is only tested.
- A fit fails with `bad_setting` and `bad_island` exactly as the table says, and otherwise with `cannot_fit` if no pixel is used. When else it's refused is only tested.
- A profile fails, with `bad_pixel`, exactly when one of its three pixels is outside the map or the zero isn't measured.
- The library's own code never indexes out of range or overflows a whole number. What can still stop a call is listed under "What's checked at run time".

**Marks, in a measured map**
- A pixel is `masked`, `overexposed`, `low_contrast`, `frames_disagree`, `residue`, `too_steep` or `too_narrow` exactly when it meets that mark's rule, under your mask and settings. It may miss a limit on contrast or misfit by a trillionth, to allow for rounding. Every other pixel is `measured` or `torn`.
- No measured pixel has `top_count` or more in any frame.
- Each measured pixel lies in a square of measured or torn pixels, `min_width` each way. Two such squares can still touch along just one pixel, and so join two areas. A `min_width` of 1 marks nothing.
- A pixel is `torn` exactly when unwrapping left it half a cycle or more from a neighbor. So measured neighbors are always closer than that.
- A pixel that isn't measured has no height, phase or island.

**Unwrapping**

Here an island is taken as it was before any tear was marked.
- A measured pixel's unwrapped phase is the phase read from its own frames, plus a whole number of cycles.
- Each island starts at its most reliable pixel. The next pixel is always the most reliable one beside those that are done, and it counts its cycles from its most reliable neighbor among them.
- If whole cycles can be added to an island's phases so that every step is under half a cycle, unwrapping finds that shape, and tears nothing there.
- If that can be done in the whole picture with every step under `max_step` too, no pixel is `residue`, `too_steep` or `torn`.
- Changing the frames at masked pixels, or at `overexposed` or `low_contrast` pixels that keep that mark, changes nothing in the map. Nor does changing them at `frames_disagree`, `residue`, `too_steep` or `too_narrow` pixels, as long as every pixel keeps its mark. This leaves out `torn` pixels, since a tear is found by unwrapping through it.

**Islands and heights, in a measured map**
- Two measured pixels have the same island exactly when a path of measured pixels joins them. The labels run from 1 to `island_count` with no gap, in the order of their first pixels.
- Two pixels of one map have a `difference_nm` exactly when they're on the same island. It's one's `height_nm` less the other's.
- The tilt and the heights follow the formulas in leveling.stet, scaled by your `nm_per_cycle`. That those formulas leave no mean and no slope is only tested.
- Raising all of one island's unwrapped phases by the same amount changes no tilt, height or difference.
- Two pixels' difference is that of their unwrapped phases, in nanometers, less the reported tilt, to within 0.001 nm. That's for up to 100,000 pixels each way, phases within 65,536 cycles of 0, a tilt of up to a cycle a pixel, and an `nm_per_cycle` from 1 to 10,000.

**Figures**
- Each listed island has the pixel count, the bounds and the peak-to-valley of just its own pixels. Its RMS and trimmed peak-to-valley are only tested.
- The whole map has figures exactly when it has a measured pixel. Its count is of those pixels, and each of its two peak-to-valleys is the largest of the islands'. Its RMS is only tested.

**A fit that succeeds**
- Just the chosen shapes have amounts. That they're the best-fitting amounts is only tested.
- The measured pixels that are on a listed island and in the circle stay measured, and keep their phases. Other measured pixels become `left_out`, with no height, phase or island, and every other mark stays. Whether a pixel is in the circle is only tested.
- The new labels follow the same rules as a measured map's. Measured neighbors' phases stay under half a cycle apart, and two pixels that had no difference still have none.
- All that's removed is reported. On a new island, two pixels' difference, plus the reported tilt and shapes, is their old difference plus the old tilt, to within 0.001 nm. That's for pixels and a center within 100,000 of 0 each way, tilts of up to 10,000 nm a pixel, and heights and shapes of up to a meter, both before the fit and after it.

**A profile that succeeds**
- It has the n + 1 pixels nearest to the line, in order, with a half going to the larger column or row. Their distances are only tested.
- Each point has its pixel's mark. It has a height exactly when a path of measured pixels joins it to the zero, and that height is its pixel's less the zero's.
- It has a peak-to-valley exactly when some point has a height. That's the highest of those heights less the lowest.
- Swapping the start and the end gives the same pixels, marks and heights, in reverse.

## What's only tested
- Fitting a cosine to four brightnesses and reading its phase, and so that real fringes give a mirror's true shape. All the frames are simulated.
- How far one bad frame can move a measured phase, and that the advised `min_amplitude` keeps noise out.
- That the allowance for rounding lets a pixel pass a limit which it exactly meets.
- Which shifts are refused, and which reason a refusal gives.
- How reliability is scored, and how ties are broken after an island's first pixel. plain.tests compares the marks, islands and phases with a slow, plain version of `measure`.
- That the least-squares formulas leave no mean and no slope, and give finite numbers.
- That `min_width` parts the sides of a rough scratch, and that a large one takes about as long as a small one.
- Each RMS, and each island's trimmed peak-to-valley, against a slow version that sorts.
- That a fit's amounts are those of least squares, that it leaves no mean in any island, and that it's refused just when the terms can't be told apart.
- That no amount or height depends on an unused pixel, or on how high an island is.
- That listing and fitting take about as long as measuring or less, with up to six million islands.
- A profile's distances, and that one across a 4,000 by 3,000 map takes no longer than listing its islands.
- The CSV, the picture, and the calls from C, at up to 12 megapixels. test/hosts.sh runs hosts/c/tests/library_tests.c and the demo.
- The example above, with its figures, its percentage and its warning. test/example.sh runs it on the mirrors in hosts/c/tests/example_tests.c.

## What's checked at run time
Each of these ends the process, unless the call is made inside `fringes_TRY`.
- That memory doesn't run out.
- That what C passes is a value of its type, such as a map whose size matches its pixels. A map that's listed must also have a label from 1 to `island_count` on each measured pixel. The library's own results always pass.
- That a pixel's angle is a number. `atan2` is proved never to be given a NaN, but the prover can't see inside it.
