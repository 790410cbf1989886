// The steps that a lab's program takes, whatever its camera. example.c shows how they're used.
#ifndef LAB_H
#define LAB_H

#include "fringes.h"
#include <math.h>
#include <stdio.h>

// Returns the default settings, changed to keep a camera's noise out. The noise is a standard
// deviation in counts, and is above 0.
static inline fringes_Settings settings_for_noise(double noise) {
  fringes_Settings settings = fringes_default_settings();
  settings.min_width = 5;              // Cuts the thin bridges that noise makes.
  settings.min_amplitude = 5 * noise;  // For shifts 90 degrees apart. Closer ones need more.
  return settings;
}

static inline void complain(fringes_Problem problem) {
  fringes_Text reason = fringes_explain(problem);
  fprintf(stderr, "%.*s\n", (int)reason.size, reason.data);
  fringes_drop_Text(&reason);
}

enum { MAX_LARGE_ISLANDS = 100 };  // No more islands than this can each have a hundredth.

// Struts cut a mirror up, so a fit should take every island that has a hundredth of the measured
// pixels. Returns their labels, which it keeps in `room`.
static inline fringes_IntSlice large_islands(const fringes_Listing *listing, int64_t room[MAX_LARGE_ISLANDS]) {
  size_t count = 0;
  for (size_t i = 0; i < listing->islands.size; i++) {
    if (100 * listing->islands.data[i].pixel_count >= listing->pixel_count) room[count++] = i + 1;
  }
  return (fringes_IntSlice){room, count};
}

// Counts the unmasked pixels that are inside the circle or on it, as a fit judges that.
static inline int64_t count_unmasked(const fringes_HeightMap *map, fringes_Circle circle) {
  double reach = circle.radius + 1e-15 * (circle.radius + fabs(circle.center_x) + fabs(circle.center_y));
  int64_t count = 0;
  for (size_t i = 0; i < map->pixels.size; i++) {
    double across = i % map->width - circle.center_x, down = i / map->width - circle.center_y;
    bool is_inside = across * across + down * down <= reach * reach;
    if (is_inside && map->pixels.data[i].mark != fringes_Mark_masked) count++;
  }
  return count;
}

// Prints the mirror's figures with the focus removed, and how much of the mirror they cover.
// Returns false if the fit fails.
static inline bool print_figures(const fringes_HeightMap *map, fringes_Circle circle) {
  fringes_Listing listing = fringes_list_islands(map);
  int64_t room[MAX_LARGE_ISLANDS];
  fringes_IntSlice labels = large_islands(&listing, room);
  fringes_drop_Listing(&listing);

  fringes_Shapes shapes = {.focus = true};
  fringes_FitOrProblem fit = fringes_remove_shapes(map, labels, &circle, &shapes);
  if (fit.kind == fringes_FitOrProblem_failed) {
    complain(fit.failed);
    return false;
  }

  listing = fringes_list_islands(&fit.ok.map);
  fringes_Figures left = listing.figures.value;  // A fit's map always has an island.
  double percent = 100.0 * listing.pixel_count / count_unmasked(map, circle);
  printf("Focus %ld nm leaves an RMS of %ld nm and a peak-to-valley of %ld nm\n",
         lround(fit.ok.amounts.focus_nm.value), lround(left.rms_nm), lround(left.peak_to_valley_nm));
  printf("Circle: center (%.15g, %.15g), radius %.15g\n", circle.center_x, circle.center_y, circle.radius);
  printf("The fit used %ld%% of its unmasked pixels, on %zu island%s\n", lround(percent),
         listing.islands.size, listing.islands.size == 1 ? "" : "s");
  if (percent < 90) puts("Warning: these figures are for only part of the mirror");
  fringes_drop_Listing(&listing);
  fringes_drop_Fit(&fit.ok);
  return true;
}

#endif
