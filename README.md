# fringes
This is a C library for an optics lab. It turns four phase-shifted photographs of a mirror's fringes into a height map. It finds each pixel's phase, restores the whole cycles by working outward from the most reliable pixels, removes the overall tilt, and marks the spots that it doubts. It can then give the mirror's figures and its profile along a line, and remove shapes such as focus.

## Try it
Start from hosts/c/example.c. These commands build the library and the example, and run it:

    stet release fringes.stet --lib c -o out
    cc -O2 -iquote out hosts/c/example.c out/libfringes.a -lm -o out/example
    out/example

It prints:

```text
Focus 315 nm leaves an RMS of 12 nm and a peak-to-valley of 60 nm
Circle: center (150, 150), radius 140
The fit used 100% of its unmasked pixels, on 1 island
```

Here is the whole file. The helpers that it calls are beside it, in lab.h and camera.h.

```c
// Start here. This measures a simulated mirror, and prints its figures.
#include "lab.h"
#include "camera.h"  // A simulated camera, which a real one replaces.

// Each frame has width * height brightnesses, row by row. The mask is 0 where there's no mirror.
// The circle is the mirror's rim, in pixels. The noise is the camera's, as a standard deviation in
// counts, and is above 0. Returns false if there are no figures to print.
bool report(int width, int height, const uint16_t *frames[4], const uint8_t *mask, fringes_Circle circle,
            double noise) {
  size_t size = (size_t)width * height;
  fringes_Capture capture = {.width = width, .height = height, .mask = {mask, size}};
  for (int k = 0; k < 4; k++) capture.frames.data[k] = (fringes_U16Slice){frames[k], size};

  fringes_Settings settings = settings_for_noise(noise);
  settings.nm_per_cycle = 532.0 / 2;  // A green laser.
  settings.top_count = 4095;          // A 12-bit camera.

  fringes_HeightMapOrProblem result = fringes_measure(&capture, &settings);
  if (result.kind == fringes_HeightMapOrProblem_failed) {
    complain(result.failed);
    return false;
  }

  bool is_printed = print_figures(&result.ok, circle);
  fringes_drop_HeightMap(&result.ok);
  return is_printed;
}

// A round mirror with 315 nm of focus and 30 nm of astigmatism.
static Spot mirror(int x, int y) {
  double u = (x - 150) / 140.0, v = (y - 150) / 140.0;
  double nm = 315 * (2 * u * u + 2 * v * v - 1) + 30 * (u * u - v * v);
  return (Spot){.cycles = nm / 266, .contrast = 0.8, .is_masked = hypot(u, v) > 1};
}

int main(void) {
  Photos photos = photograph(twelve_bit_camera(17), 300, 300, mirror);
  double noise = 10;  // That's the standard deviation of errors of up to 17 counts.

  const uint16_t *frames[4] = {photos.frames[0], photos.frames[1], photos.frames[2], photos.frames[3]};
  fringes_Circle circle = {.center_x = 150, .center_y = 150, .radius = 140};
  bool is_printed = report(photos.width, photos.height, frames, photos.mask, circle, noise);
  free_photos(photos);
  return is_printed ? 0 : 1;
}
```

To measure a real mirror, copy example.c and lab.h. Set your laser and your camera's top count in `report`, and have `main` pass it your own frames, mask, circle and noise. **Read "When a number can be wrong", below, before you report one.**

hosts/c/demo.c builds in the same way, and shows more of the calls on a damaged mirror. It also writes heights.csv and the picture heights.ppm in the current folder.

## The calls
out/fringes.h describes every setting and field. The default settings are for shifts of 0, 90, 180 and 270 degrees, a helium-neon laser and a 16-bit camera.

| Call | What it gives |
|-|-|
| `fringes_measure` | The height map, or what was wrong with the arguments |
| `fringes_list_islands` | Each island's size, bounds and figures, and the whole map's |
| `fringes_remove_shapes` | The amount of each chosen shape, and a new map of what's left, which every call accepts |
| `fringes_take_profile` | The pixels along a line, with their heights and peak-to-valley |
| `fringes_Pixel_difference_nm` | How far one pixel is above another of the same map, if they're on the same island |
| `fringes_HeightMap_to_csv` | Lines of `x,y,mark,island,height_nm` |
| `fringes_to_ppm` | A picture, in which masked pixels are black, overexposed ones magenta, faint ones gray, other doubtful ones red, and left-out ones dark gray |

### The map
Each pixel has a mark, and only a `measured` one has a height. The others have NaN.

| Mark | Meaning |
|-|-|
| `masked` | Your mask left it out |
| `overexposed` | It has `top_count` or more in some frame, so turn down the light |
| `low_contrast` | Its fringes are too faint |
| `frames_disagree` | No cosine fits its four brightnesses, as after a strong glint or jolt |
| `residue` | The phase doesn't return to where it began around a square of four pixels |
| `too_steep` | The fringes are too close together to count |
| `too_narrow` | It lies in no square of `min_width` by `min_width` pixels that's inside the picture and has none of the marks above |
| `torn` | Two routes to it disagree about the whole cycles |
| `left_out` | It was measured, but a fit didn't use it |

Measured pixels that are joined by their sides, and not just their corners, form an island. **Heights are from the mean of their own island, so don't compare them between islands.**

### Figures and fits
Each island has three figures: the root mean square (RMS) of its heights, its peak-to-valley, and a trimmed peak-to-valley. That leaves out the n highest and n lowest heights, where n is the island's pixels divided by 200, rounded down. The whole map has the RMS of all its heights, and the largest of the islands' peak-to-valleys of each kind.

A fit uses the measured pixels that are on an island that you list, and inside or on your circle. It puts the map's tilt back, and fits a tilt together with the shapes that you choose, by least squares. With u = (x − cx) / R, v = (y − cy) / R and q = u² + v², the shapes are:

| Shape | Terms |
|-|-|
| `focus` | 2q − 1 |
| `astigmatism` | u² − v², and 2uv |
| `coma` | (3q − 2)u, and (3q − 2)v |
| `spherical` | 6q² − 6q + 1 |

The new map has the fitted tilt, and the heights that are left. **Its islands are labeled afresh,** since the circle can cut one in two, and each has its own unknown height in the fit. A fit fails with the first of these that applies:

| Problem | Meaning |
|-|-|
| `bad_setting` | R isn't from 1 to 1e9, or cx or cy isn't within 1e9 of 0 |
| `bad_island` | The map has no island with one of your labels |
| `cannot_fit` | No pixel is used, or the used ones can't tell the terms apart |

### Profiles
A profile takes the columns and rows of three pixels: a line's start, its end, and the zero of height, which needn't be on the line. It fails with `bad_pixel` if any of them is outside the map, or the zero isn't measured. See `report_profile` in the demo.

If the end is dx columns and dy rows from the start, and n is the larger of |dx| and |dy|, there are n + 1 points. Point i, counting from 0, is the pixel nearest to the start plus i/n of (dx, dy), and a half goes to the larger column or row. Each point has its pixel's column, row and mark, and its straight distance from the start. On a slanted line, those distances aren't evenly spaced. Its height is the map's less the zero's, so the tilt and any fitted shapes stay removed.

**Only points on the zero's island have heights.** One on another island is still `measured`, so test `height_nm.is_some`, and not the mark. To see the far side of a strut's shadow, take a second profile with its zero there, and don't compare heights between the two.

### Time and memory
At 12 megapixels, measuring takes 2 to 4 seconds on one core, and from 800 MB to 1 GB, counting the frames. A fit takes about 2 seconds and another 480 MB. Listing takes under a second for a few islands, and 1.4 to 2 seconds and about 900 MB for six million. A profile takes about 0.1 seconds and 48 bytes a point, so it can be slower than listing in a picture that's only a pixel or two across.

## When a number can be wrong
A `measured` pixel can still be wrong:
- **Noise can join the mirror's own island,** from the dark beside its rim, and then sets the peak-to-valley. Mask just inside the rim. Also set `min_amplitude` from the camera's noise, as a standard deviation in counts: 5 times that for shifts 90 degrees apart, 13 times for 45, and 27 times for 30.
- **A few pixels of noise can agree by chance.** They may form a tiny island, or join the two sides of a scratch or a strut's shadow with the wrong number of cycles between them. Mask such bands, and set `min_width`, whose default of 1 marks nothing. It also cuts real necks and removes specks, and it makes a false join rarer without ruling one out. A small value can even do harm: on a simulated scratch 2 pixels wide, 3 left more false joins than 1, and 5 left almost none. Closer fringes need more.
- **A glint or a jolt can earn no mark.** With the default settings, one bad frame can move a measured pixel's phase by up to a twelfth of a cycle, which is 26 nm. A fault in a whole frame shows as a ripple that follows the fringes. A lower `max_misfit` marks more, and can cut up a good mirror. Shifts that repeat an angle, such as 0, 120, 240 and 360, leave the other two frames unchecked.
- **A sharply turned-down edge can read as turned up.** A step of over half a cycle in one pixel can read as a smaller one or as its opposite, with no mark, and a cliff of whole cycles looks flat. With the default laser, a rim that's one pixel wide and 220 nm low reads as 96 nm high. The frames can't show this, so magnify the edge and measure again.
- **Fringes that are less than two pixels apart look like a gentler slope.** An island of them skews the tilt, and so the heights on every other island. Mask what lies beyond a `too_steep` band, and measure again.
- **A clipped pixel can be several nanometers out, or more.** It has no mark if `top_count` is above your camera's highest count, or if it's clipped at 0.
- **A `torn` seam may be away from its cause.** It says that a cycle goes missing somewhere around it.

Right heights can still give a misleading figure:
- **Several islands can understate the figures.** Each is measured from its own mean, so any step between them is missing, and so is part of any shape that spans them.
- **A small patch gives unsure amounts.** On a small part of the circle the terms look alike, so a little noise can become large amounts that cancel each other. `cannot_fit` only refuses the worst cases.
- **An amount depends on the circle,** so report that too. A shape that you remove is no longer in the figures, though it's still in the mirror.
- **A profile's peak-to-valley can understate the line's,** since it leaves out the points that have no height.
- **The example's percentage is of what the camera saw and your mask let through.** It warns under 90%, but not when part of the mirror is masked, or the circle runs off the picture. If it warns of a deep mirror, don't trust the focus either, since the fit may have used islands beyond a `too_steep` band.

## What's proved, and what's only tested
The library is written in Stet, whose compiler proves the claims in its source. The proofs are about maps that the library made, and that you haven't edited. They leave three large gaps:
- **They don't prove that a height is the mirror's true one.** Reading a pixel's phase, contrast and misfit from its frames is only tested, and on simulated frames. So are the advised `min_amplitude`, how far a glint can move a pixel, and that a `min_width` of 5 parts the sides of a rough scratch.
- That heights, tilts and amounts are finite is only tested. The proofs about peak-to-valleys, and those that hold to within 0.001 nm, take it for granted.
- The calls from C, the CSV, the picture, the example and the demo are only tested, and so is speed.

**Calls.** It's proved that measuring, listing, fitting and taking a profile always end, and that the library's own code never indexes out of range or overflows a whole number. Measuring fails only for a wrong size, a setting outside its range or shifts that it refuses. A profile fails just as described above, and so does a fit for a bad circle, a bad label or no pixel to use. Which shifts are refused, which reason measuring gives, and when a fit's terms can't be told apart are only tested.

**Marks.** It's proved that measuring gives each mark from `masked` to `too_narrow` exactly when a pixel meets its rule, allowing a trillionth on contrast and misfit for rounding. Any other pixel is `torn` if unwrapping left it half a cycle or more from a neighbor, and is `measured` if not. A pixel that isn't measured has no height, phase or island. Each measured pixel lies in a square of measured or torn ones, `min_width` each way, though two squares can join two areas by touching along one pixel. That the allowance lets a pixel pass a limit which it exactly meets is only tested.

**Unwrapping.** These are proved, with each island taken as it was before any tear was marked:
- A measured pixel's unwrapped phase is the one read from its own frames, plus whole cycles.
- Each island starts at its most reliable pixel. The next is always the most reliable one beside those that are done, and it counts its cycles from the most reliable of those neighbors.
- If whole cycles can make every step of an island less than half a cycle, unwrapping finds that shape and tears nothing there. If they can in the whole picture, with every step under `max_step` too, no pixel is `residue`, `too_steep` or `torn`.
- Changing the frames at masked pixels, or at overexposed or low-contrast ones that keep that mark, changes nothing in the map. Nor does changing them at other doubtful pixels, as long as every pixel keeps its mark. That leaves out `torn` pixels, since a tear is found by unwrapping through it.

How reliability is scored, and how later ties are broken, are only tested, against a slow, plain version.

**Islands and heights.** It's proved that two measured pixels share an island, and have a difference, exactly when a path of measured pixels joins them. The labels run from 1 to `island_count`, in the order of their first pixels. In a measured map, raising all of an island's phases by one amount changes no tilt or height. Two pixels' difference there is that of their unwrapped phases less the reported tilt, to within 0.001 nm, for a map within the limits of `is_ordinary` in proved.stet. The tilt and the heights follow the formulas in leveling.stet, but that those leave no mean and no slope is only tested.

**Figures.** It's proved that each island has the count, the bounds and the peak-to-valley of just its own pixels. The whole map has figures exactly when it has a measured pixel. Its count is of those pixels, and its peak-to-valleys are the largest of the islands'. Each RMS, and each island's trimmed peak-to-valley, is only tested.

**Fits.** It's proved that just the chosen shapes have amounts. The used pixels keep their phases, other measured ones become `left_out`, and every other mark stays. The new labels follow the rules above, measured neighbors stay under half a cycle apart, and two pixels that had no difference still have none. On a new island, two pixels' difference, plus the reported tilt and shapes, is their old difference plus the old tilt. That's to within 0.001 nm, for numbers within the limits of `adds_up` in claims/removal.stet. It's only tested that a pixel is rightly judged to be in the circle, that the amounts fit best and leave no mean, and that they don't depend on an unused pixel or on how high an island is.

**Profiles.** It's proved that a profile has the pixels described above, with their marks. A point has a height exactly when a path of measured pixels joins it to the zero, and that height is its pixel's less the zero's. The peak-to-valley is the highest of those less the lowest, or none if there are none. Swapping the start and the end gives the same pixels, marks and heights, in reverse. The distances are only tested.

**Checks at run time.** Each of these ends the process, unless the call is made inside `fringes_TRY`:
- Memory runs out.
- C passes a value that breaks its type's rules, such as a map whose size doesn't match its pixels. A map that's listed must also have a label from 1 to `island_count` on each measured pixel. The library's own results always pass.
- A pixel's angle isn't a number. `atan2` is proved never to be given a NaN, but the prover can't see inside it.

## Working on the library
Start reading at fringes.stet. The claims are on each call and in proved.stet, their longer terms are in claims/, route.stet and leveling.stet, and their lemmas are in proofs/. The Stet tests are the .tests files, and the C tests are in hosts/c/tests/. NOTES.md has the finer rules. These commands check everything:

    stet prove --thorough
    stet test --thorough --scripts
