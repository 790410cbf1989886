# fringes
A library for C that turns four phase-shifted photographs of a mirror's fringes into its height map. It finds each pixel's phase, restores the whole cycles by working outward from the most reliable pixels, removes the overall tilt, and marks the spots that it doubts.

## Try it
    stet release fringes.stet --lib c -o out
    cc -O2 -iquote out hosts/c/demo.c out/libfringes.a -lm -o out/demo
    (cd out && ./demo)

The demo photographs a simulated mirror, and writes heights.csv and the picture heights.ppm in out/. To use a real camera, start from hosts/c/demo.c, and fill in the capture yourself:

```c
#include "fringes.h"
#include <stdio.h>

// Each frame has width * height brightnesses, row by row. The mask is 0 where there's no mirror.
void report(int width, int height, const uint16_t *frames[4], const uint8_t *mask) {
  size_t size = (size_t)width * height;
  fringes_Capture capture = {.width = width, .height = height, .mask = {mask, size}};
  for (int k = 0; k < 4; k++) capture.frames.data[k] = (fringes_U16Slice){frames[k], size};

  fringes_Settings settings = fringes_default_settings();
  settings.nm_per_cycle = 532.0 / 2;  // A green laser.
  settings.top_count = 4095;          // A 12-bit camera.
  settings.min_width = 5;             // Cuts the thin bridges that noise makes.

  fringes_HeightMapOrProblem result = fringes_measure(&capture, &settings);
  if (result.kind == fringes_HeightMapOrProblem_failed) {
    fringes_Text reason = fringes_explain(result.failed);
    fprintf(stderr, "%.*s\n", (int)reason.size, reason.data);
    fringes_drop_Text(&reason);
    return;
  }

  fringes_Pixel middle = result.ok.pixels.data[(size_t)(height / 2) * width + width / 2];
  if (middle.mark == fringes_Mark_measured) {
    printf("%.1f nm on island %d\n", middle.height_nm, (int)middle.island);
  }
  fringes_drop_HeightMap(&result.ok);
}
```

out/fringes.h describes every setting and field. The defaults are for shifts of 0, 90, 180 and 270 degrees, a helium-neon laser and a 16-bit camera.

| Call | What it gives |
|-|-|
| `fringes_measure` | The height map, or what was wrong with the arguments |
| `fringes_Pixel_difference_nm` | How far one pixel is above another of the same map, if they're on the same island |
| `fringes_HeightMap_to_csv` | Lines of `x,y,mark,island,height_nm` |
| `fringes_to_ppm` | A picture, in which masked pixels are black, overexposed ones magenta, faint ones gray, and other doubtful ones red |

A 12-megapixel capture takes 2 to 4 seconds on one core, and from 800 MB to 1 GB, counting the frames. Running out of memory ends the process, unless the call is made inside `fringes_TRY`.

## Reading the map
Each pixel has a mark, and only a `measured` one has a height. The others have NaN.

| Mark | Meaning |
|-|-|
| `masked` | Your mask left it out |
| `overexposed` | It has `top_count` or more in some frame, so turn down the light |
| `low_contrast` | Its fringes are too faint |
| `frames_disagree` | No cosine fits its four brightnesses, as after a glint or a vibration |
| `residue` | The phase doesn't return to where it began around a square of four pixels |
| `too_steep` | The fringes are too close together to count |
| `too_narrow` | It lies in no square of `min_width` by `min_width` pixels that's inside the picture and has none of the marks above |
| `torn` | Two routes to it disagree about the whole cycles |

Measured pixels that are joined side by side form an island. **Heights are from the mean of their own island, so don't compare them between islands.**

Agreement isn't truth, and a `measured` pixel can still be wrong:
- A cliff of a whole number of cycles looks flat.
- An island on which the fringes are less than two pixels apart looks like a gentler slope. It skews the tilt, and so the heights on every other island. Mask what lies beyond a `too_steep` band, and measure again.
- A few pixels of noise can agree by chance. They may form a tiny island, or join the two sides of a scratch or a strut's shadow with the wrong number of cycles between them. Set `min_width`, mask such bands, and set `min_amplitude` to a few times the camera's noise.
- If `top_count` is above your camera's highest count, a clipped pixel can be several nanometers out, or more, and have no mark. So can one that's clipped at 0.
- A `torn` seam says that a cycle goes missing somewhere around it, though not always just there.

The frames can't tell a chance bridge from a real neck, so `min_width` cuts real necks too, and removes specks. It makes a false join rarer, but can't rule one out. A small value can even do harm: on a simulated scratch 2 pixels wide, 3 left more false joins than 1, and 5 left almost none. Closer fringes need more. The default is 1, which marks nothing.

## What's proved
The claims are on `measure` in fringes.stet, and in proved.stet. They start from the cosine that was fitted to each pixel, the phase read from it and the pixel's reliability, which are only tested.

**Calls**
- `fringes_measure` always ends. It fails only for a wrong size, a setting outside its range, or shifts that it refuses.
- No index, sum or contract in the library's own code can fail, in any call. What can still stop one is listed under "What's checked at run time".

**Marks**
- A pixel is `masked`, `overexposed`, `low_contrast`, `frames_disagree`, `residue`, `too_steep` or `too_narrow` exactly when your mask and your settings say so, with an allowance of a trillionth for rounding in the fit. Every other pixel is `measured` or `torn`.
- No measured pixel has `top_count` or more in any frame. Each one lies in a square of measured or torn pixels, `min_width` each way. A `min_width` of 1 marks nothing.
- A pixel is `torn` exactly when unwrapping left it half a cycle or more from a neighbor. So measured neighbors are closer than that, and a pixel that isn't measured has no height, phase or island.
- Take an island as it is before tears are marked. If some surface without such jumps has its phases, it isn't torn, and it gets that surface's shape. If the phases show a surface with no step as large as `max_step`, every pixel that could be read is measured, unless it lies in no square of such pixels, `min_width` each way.

**Unwrapping**
- A measured pixel's unwrapped phase is the phase read from its own frames, plus a whole number of cycles.
- Each island, before tears are marked, starts at its most reliable pixel, and always goes on to the most reliable one beside those that are done, which follows its most reliable finished neighbor.
- Changing the frames at masked pixels, or at `overexposed` or `low_contrast` pixels that keep that mark, changes nothing in the map. Nor does changing them at `frames_disagree`, `residue`, `too_steep` or `too_narrow` pixels, as long as every pixel keeps its mark. This leaves out `torn` pixels, since a tear is found by unwrapping through it.

**Islands and heights**
- Two measured pixels have the same island exactly when a path of measured pixels joins them. The labels run from 1 to `island_count` with no gap, in the order of their first pixels.
- Given two pixels of one map, `difference_nm` answers for just those pairs, with one's `height_nm` less the other's.
- The tilt and the heights are, to the last bit, the least-squares formulas in leveling.stet, scaled by your `nm_per_cycle`. Those see only phase differences within an island, so raising one island's unwrapped phases changes no tilt, height or difference.
- A difference is the unwrapped phases' difference in nanometers, less the reported tilt, to within 0.001 nm. That's for up to 100,000 pixels each way, phases within 65,536 cycles of 0, a tilt of up to a cycle a pixel, and an `nm_per_cycle` from 1 to 10,000.

## What's only tested
- Fitting a cosine to four brightnesses and reading its phase, and so that real fringes give a mirror's true shape. All the frames are simulated.
- That the allowance for rounding lets a pixel pass a limit which it exactly meets.
- Which shifts are refused, and which reason a refusal gives.
- How reliability is scored, and how ties are broken after an island's first pixel. plain.tests compares the marks, islands and phases with a slow, plain version of `measure`.
- That the least-squares formulas leave no mean and no slope, and give finite numbers.
- That `min_width` parts the sides of a rough scratch, and that a large one takes about as long as a small one.
- The CSV, the picture, and the calls from C, at up to 12 megapixels. test/hosts.sh runs hosts/c/test.c and the demo.

## What's checked at run time
Each of these ends the process, unless the call is made inside `fringes_TRY`.
- That memory doesn't run out.
- That what C passes is a value of its type, such as a map whose size matches its pixels. The library's own results always are.
- That a pixel's angle is a number. `atan2` is proved never to be given a NaN, but the prover can't see inside it.
