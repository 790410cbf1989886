// A simulated camera, which stands in for the lab's own.
#ifndef CAMERA_H
#define CAMERA_H

#include <math.h>
#include <stdlib.h>
#include "fringes.h"

// What one pixel looks at.
typedef struct {
  double cycles;    // The surface's height.
  double contrast;  // From 0 to 1.
  bool is_masked;
} Spot;

typedef Spot Scene(int x, int y);

static void *allocate(size_t size) {
  void *memory = malloc(size);
  if (!memory) abort();
  return memory;
}

// Takes four 12-bit frames a quarter cycle apart, with up to `noise` counts of error in each pixel.
static fringes_Capture photograph(int width, int height, Scene *scene, double noise) {
  size_t size = (size_t)width * height;
  uint8_t *mask = allocate(size);
  uint16_t *frames[4];
  for (int k = 0; k < 4; k++) frames[k] = allocate(size * sizeof(uint16_t));

  uint32_t seed = 1;
  for (size_t i = 0; i < size; i++) {
    Spot spot = scene(i % width, i / width);
    mask[i] = !spot.is_masked;
    for (int k = 0; k < 4; k++) {
      seed = seed * 1664525 + 1013904223;
      double light = 1800 * (1 + spot.contrast * cos(2 * M_PI * (spot.cycles + k / 4.0)));
      frames[k][i] = (uint16_t)lround(fmax(0, light + noise * (seed / 2147483648.0 - 1)));
    }
  }

  fringes_Capture capture = {.width = width, .height = height, .mask = {mask, size}};
  for (int k = 0; k < 4; k++) capture.frames.data[k] = (fringes_U16Slice){frames[k], size};
  return capture;
}

static void free_capture(fringes_Capture *capture) {
  for (int k = 0; k < 4; k++) free((void *)capture->frames.data[k].data);
  free((void *)capture->mask.data);
}

#endif
