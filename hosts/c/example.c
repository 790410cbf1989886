// Runs README.md's example, which test/hosts.sh copies to dist/readme.h, on a bowl with no mask.
#include "camera.h"
#include "../../dist/readme.h"

// 315 nm of focus hide 30 nm of astigmatism, which has an RMS of 12 nm. All around is noise.
static Spot bowl(int x, int y) {
  double u = (x - 150) / 100.0, v = (y - 120) / 100.0, q = u * u + v * v;
  double nm = 315 * (2 * q - 1) + 30 * (u * u - v * v) + 5 * x;
  if (q <= 1) return (Spot){.cycles = nm / 266, .contrast = 0.8};
  return (Spot){.cycles = rand() / (double)RAND_MAX, .contrast = q < 1.1 ? 0 : 0.8};
}

int main(void) {
  fringes_Capture capture = photograph(300, 240, bowl, 0);
  const uint16_t *frames[4];
  for (int k = 0; k < 4; k++) frames[k] = capture.frames.data[k].data;
  report(300, 240, frames, capture.mask.data);
  free_capture(&capture);
}
