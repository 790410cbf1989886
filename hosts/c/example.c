// Start here. This measures a simulated mirror, and prints its figures.
#include "lab.h"
#include "camera.h"  // A simulated camera, which a real one replaces.

// Each frame has width * height brightnesses, row by row. The mask is 0 where there's no mirror.
// The circle is the mirror's rim, in pixels. The noise is the camera's, as a standard deviation in
// counts, and is above 0. Returns false if there are no figures to print.
bool report(int width, int height, const uint16_t *frames[4], const uint8_t *mask, fringes_Circle circle,
            double noise) {
  size_t size = (size_t)width * height;
  fringes_Capture capture = {.width = width, .height = height, .mask = {mask, size}};
  for (int k = 0; k < 4; k++) capture.frames.data[k] = (fringes_U16Slice){frames[k], size};

  fringes_Settings settings = settings_for_noise(noise);
  settings.nm_per_cycle = 532.0 / 2;  // A green laser.
  settings.top_count = 4095;          // A 12-bit camera.

  fringes_HeightMapOrProblem result = fringes_measure(&capture, &settings);
  if (result.kind == fringes_HeightMapOrProblem_failed) {
    complain(result.failed);
    return false;
  }

  bool is_printed = print_figures(&result.ok, circle);
  fringes_drop_HeightMap(&result.ok);
  return is_printed;
}

// A round mirror with 315 nm of focus and 30 nm of astigmatism.
static Spot mirror(int x, int y) {
  double u = (x - 150) / 140.0, v = (y - 150) / 140.0;
  double nm = 315 * (2 * u * u + 2 * v * v - 1) + 30 * (u * u - v * v);
  return (Spot){.cycles = nm / 266, .contrast = 0.8, .is_masked = hypot(u, v) > 1};
}

int main(void) {
  Photos photos = photograph(twelve_bit_camera(17), 300, 300, mirror);
  double noise = 10;  // That's the standard deviation of errors of up to 17 counts.

  const uint16_t *frames[4] = {photos.frames[0], photos.frames[1], photos.frames[2], photos.frames[3]};
  fringes_Circle circle = {.center_x = 150, .center_y = 150, .radius = 140};
  bool is_printed = report(photos.width, photos.height, frames, photos.mask, circle, noise);
  free_photos(photos);
  return is_printed ? 0 : 1;
}
