# fringes
A library for C that turns four phase-shifted photographs of a mirror's fringes into its height map. It finds each pixel's phase, restores the whole cycles by working outward from the most reliable pixels, removes the overall tilt, and marks the spots that it doubts.

## Try it
    stet release fringes.stet --lib c -o out
    cc -O2 -iquote out hosts/c/demo.c out/libfringes.a -lm -o out/demo
    (cd out && ./demo)

The demo photographs a simulated mirror, and writes heights.csv and the picture heights.ppm in out/. To use a real camera, start from hosts/c/demo.c, and fill in the capture yourself:

```c
#include "fringes.h"
#include <stdio.h>

// Each frame has width * height brightnesses, row by row. The mask is 0 where there's no mirror.
void report(int width, int height, const uint16_t *frames[4], const uint8_t *mask) {
  size_t size = (size_t)width * height;
  fringes_Capture capture = {.width = width, .height = height, .mask = {mask, size}};
  for (int k = 0; k < 4; k++) capture.frames.data[k] = (fringes_U16Slice){frames[k], size};

  fringes_Settings settings = fringes_default_settings();
  settings.nm_per_cycle = 532.0 / 2;  // A green laser.

  fringes_HeightMapOrProblem result = fringes_measure(&capture, &settings);
  if (result.kind == fringes_HeightMapOrProblem_failed) {
    fringes_Text reason = fringes_explain(result.failed);
    fprintf(stderr, "%.*s\n", (int)reason.size, reason.data);
    fringes_drop_Text(&reason);
    return;
  }

  fringes_Pixel middle = result.ok.pixels.data[(size_t)(height / 2) * width + width / 2];
  if (middle.mark == fringes_Mark_measured) {
    printf("%.1f nm on island %d\n", middle.height_nm, (int)middle.island);
  }
  fringes_drop_HeightMap(&result.ok);
}
```

out/fringes.h describes every setting and field. The defaults are for shifts of 0, 90, 180 and 270 degrees, and a helium-neon laser.

| Call | What it gives |
|-|-|
| `fringes_measure` | The height map, or what was wrong with the arguments |
| `fringes_HeightMap_difference_nm` | How far one pixel is above another, if they're on the same island |
| `fringes_HeightMap_to_csv` | Lines of `x,y,mark,island,height_nm` |
| `fringes_to_ppm` | A picture, in which masked pixels are black, faint ones gray, and contradictions red |

A 12-megapixel capture takes about 4 seconds on one core, and about 900 MB. Running out of memory ends the process, unless the call is made inside `fringes_TRY`.

## Reading the map
Each pixel has a mark, and only a `measured` one has a height. The others have NaN.

| Mark | Meaning |
|-|-|
| `masked` | Your mask left it out |
| `low_contrast` | Its fringes are too faint |
| `frames_disagree` | No cosine fits its four brightnesses, as after a glint or a vibration |
| `residue` | The phase doesn't return to where it began around a square of four pixels |
| `too_steep` | The fringes are too close together to count |
| `torn` | Two routes to it disagree about the whole cycles |

Measured pixels that are joined side by side form an island. **Heights are from the mean of their own island, so don't compare them between islands.**

Agreement isn't truth. A cliff of a whole number of cycles looks flat, and an island on which the fringes are less than two pixels apart looks like a gentler slope, which also skews the tilt. A few pixels in a patch of noise can agree by chance, so distrust tiny islands. A `torn` seam says that a cycle goes missing somewhere around it, though not always just there.

## What's proved
For every call of `fringes_measure` that returns:
- A measured pixel's unwrapped phase is the phase read from its own frames, plus a whole number of cycles.
- A pixel is marked `masked` exactly when the mask says so. Changing the frames at masked pixels, or at low-contrast pixels that stay low in contrast, changes nothing in the map.
- Two measured pixels have the same island exactly when a path of measured pixels joins them. `difference_nm` answers for just those pairs.
- The unwrapped phases of measured neighbors are less than half a cycle apart, and a pixel that isn't measured has no height.
- It fails only for a wrong size, or for shifts or settings that it refuses.

## What's only tested
- Reading a phase from four brightnesses, judging contrast and misfit, and which shifts and settings are refused.
- That the most reliable pixels go first, which is compared with a slow, plain version.
- Which pixels are marked as contradictions, and that a clean mirror has none and gets its true shape.
- The tilt, that no height between islands affects it, and the heights in nanometers.
- The CSV, the picture, and the calls from C, at up to 12 megapixels. test/hosts.sh runs hosts/c/test.c and the demo.

Indexes and sums that the compiler couldn't prove safe are checked at run time.
