// A simulated camera, which stands in for the lab's own.
#ifndef CAMERA_H
#define CAMERA_H

#include <math.h>
#include <stdlib.h>
#include "fringes.h"

// What one pixel looks at.
typedef struct {
  double cycles;    // The surface's height.
  double contrast;  // From 0 to 1.
  bool is_masked;
} Spot;

typedef Spot Scene(int x, int y);

typedef struct {
  double background;  // The mean brightness of the fringes, in counts.
  double max_error;   // Each count is out by up to this much, spread evenly.
  uint32_t seed;      // Decides the next error.
} Camera;

// Four frames that were taken a quarter cycle apart, and a mask that's 0 where there's no mirror.
// Each has width * height pixels, row by row.
typedef struct {
  int width, height;
  uint16_t *frames[4];
  uint8_t *mask;
} Photos;

static inline Camera twelve_bit_camera(double max_error) {
  return (Camera){.background = 1800, .max_error = max_error, .seed = 1};
}

static inline void *allocate(size_t size) {
  void *memory = malloc(size);
  if (!memory) abort();
  return memory;
}

// Each pixel has to be exposed before it's read.
static inline Photos allocate_photos(int width, int height) {
  size_t size = (size_t)width * height;
  Photos photos = {.width = width, .height = height, .mask = allocate(size)};
  for (int k = 0; k < 4; k++) photos.frames[k] = allocate(size * sizeof(uint16_t));
  return photos;
}

static inline void free_photos(Photos photos) {
  for (int k = 0; k < 4; k++) free(photos.frames[k]);
  free(photos.mask);
}

// Sets one pixel of the mask and of each frame.
static inline void expose(Camera *camera, Photos *photos, size_t at, Spot spot) {
  double phase = 2 * M_PI * spot.cycles, cosine = cos(phase), sine = sin(phase);
  double fringes[4] = {cosine, -sine, -cosine, sine};  // These are cos(phase + shift).
  photos->mask[at] = !spot.is_masked;
  for (int k = 0; k < 4; k++) {
    camera->seed = camera->seed * 1664525 + 1013904223;
    double light = camera->background * (1 + spot.contrast * fringes[k]);
    double count = light + camera->max_error * (camera->seed / 2147483648.0 - 1);
    photos->frames[k][at] = count > 0 ? lround(count) : 0;
  }
}

static inline Photos photograph(Camera camera, int width, int height, Scene *scene) {
  Photos photos = allocate_photos(width, height);
  for (int y = 0; y < height; y++) {
    for (int x = 0; x < width; x++) expose(&camera, &photos, (size_t)y * width + x, scene(x, y));
  }
  return photos;
}

// Lends the photos to the library.
static inline fringes_Capture capture_of(Photos photos) {
  size_t size = (size_t)photos.width * photos.height;
  fringes_Capture capture = {.width = photos.width, .height = photos.height, .mask = {photos.mask, size}};
  for (int k = 0; k < 4; k++) capture.frames.data[k] = (fringes_U16Slice){photos.frames[k], size};
  return capture;
}

#endif
