// Shows the calls that example.c leaves out, on a damaged mirror. It prints the figures and a profile's
// peak-to-valley, and writes heights.csv and heights.ppm in the current folder.
#include "lab.h"
#include "camera.h"

enum { SIZE = 400, MAX_ERROR = 40 };

// A tilted, slightly dished mirror with a hole, a strut across it, a smudge and a chip.
static Spot mirror(int x, int y) {
  double u = (x - 200) / 190.0, v = (y - 200) / 190.0, r = hypot(u, v);
  double bump = 0.8 * exp(-30 * (pow(u + 0.45, 2) + pow(v - 0.3, 2)));
  Spot spot = {.cycles = 9 * u + 4 * v + 1.5 * r * r + bump, .contrast = 0.8};
  spot.is_masked = r > 1 || r < 0.15 || fabs(v + 0.55) < 0.02;
  spot.contrast *= 1 - exp(-pow(hypot(u - 0.5, v - 0.35) / 0.16, 4));
  if (hypot(u + 0.4, v + 0.25) < 0.07) spot.cycles += rand() / (double)RAND_MAX;
  return spot;
}

static bool save(const char *name, const void *data, size_t size) {
  FILE *file = fopen(name, "wb");
  bool is_saved = file && fwrite(data, 1, size, file) == size;
  if (file && fclose(file) != 0) is_saved = false;
  if (!is_saved) perror(name);
  return is_saved;
}

static void say_cannot(const char *job, fringes_Problem problem) {
  fprintf(stderr, "Can't %s: ", job);
  complain(problem);
}

// Left to itself, printf would round a tiny negative number to -0.0.
static double rounded(double number, int places) {
  double scale = pow(10, places), units = round(number * scale);
  return units == 0 ? 0 : units / scale;
}

static void print_listing(const char *title, const fringes_Listing *listing) {
  if (!listing->figures.is_some) return;
  fringes_Figures figures = listing->figures.value;
  printf("%s: RMS %.1f nm, peak-to-valley %.1f nm, trimmed %.1f nm, on %zu islands\n", title, figures.rms_nm,
         figures.peak_to_valley_nm, figures.trimmed_peak_to_valley_nm, listing->islands.size);
}

// Prints the map's figures, and then its focus and astigmatism and the figures of what they leave.
static bool report_figures(const fringes_HeightMap *map) {
  fringes_Listing listing = fringes_list_islands(map);
  print_listing("As measured", &listing);
  int64_t room[MAX_LARGE_ISLANDS];
  fringes_IntSlice labels = large_islands(&listing, room);
  fringes_drop_Listing(&listing);

  fringes_Circle circle = {.center_x = 200, .center_y = 200, .radius = 190};
  fringes_Shapes shapes = {.focus = true, .astigmatism = true};
  fringes_FitOrProblem fit = fringes_remove_shapes(map, labels, &circle, &shapes);
  if (fit.kind == fringes_FitOrProblem_failed) {
    say_cannot("fit", fit.failed);
    return false;
  }

  fringes_Amounts amounts = fit.ok.amounts;
  printf("Shapes removed: focus %.1f nm, astigmatism %.1f and %.1f nm\n", rounded(amounts.focus_nm.value, 1),
         rounded(amounts.astigmatism_0_nm.value, 1), rounded(amounts.astigmatism_45_nm.value, 1));
  listing = fringes_list_islands(&fit.ok.map);
  print_listing("What's left", &listing);
  fringes_drop_Listing(&listing);
  fringes_drop_Fit(&fit.ok);
  return true;
}

// Prints the peak-to-valley along the middle row. The center is in the hole, so the zero is beside it.
static bool report_profile(const fringes_HeightMap *map) {
  fringes_Place start = {.column = 0, .row = 200}, end = {.column = SIZE - 1, .row = 200};
  fringes_Place zero = {.column = 240, .row = 200};
  fringes_ProfileOrProblem profile = fringes_take_profile(map, &start, &end, &zero);
  if (profile.kind == fringes_ProfileOrProblem_failed) {
    say_cannot("take a profile", profile.failed);
    return false;
  }

  fringes_F64OrNone range = profile.ok.peak_to_valley_nm;
  if (range.is_some) printf("Along the middle row, as measured: peak-to-valley %.1f nm\n", range.value);
  fringes_drop_Profile(&profile.ok);
  return true;
}

int main(void) {
  Photos photos = photograph(twelve_bit_camera(MAX_ERROR), SIZE, SIZE, mirror);
  fringes_Capture capture = capture_of(photos);
  double noise = MAX_ERROR / sqrt(3);  // The standard deviation, in counts, of errors that are spread evenly.
  fringes_Settings settings = settings_for_noise(noise);
  settings.top_count = 4095;  // The camera has 12 bits.
  fringes_HeightMapOrProblem result = fringes_measure(&capture, &settings);
  free_photos(photos);
  if (result.kind == fringes_HeightMapOrProblem_failed) {
    say_cannot("measure", result.failed);
    return 1;
  }

  fringes_HeightMap *map = &result.ok;
  size_t measured = 0, doubtful = 0;
  for (size_t i = 0; i < map->pixels.size; i++) {
    fringes_Mark mark = map->pixels.data[i].mark;
    if (mark == fringes_Mark_measured) measured++;
    else if (mark != fringes_Mark_masked) doubtful++;
  }
  printf("%zu pixels measured on %d islands, and %zu doubtful\n", measured, (int)map->island_count, doubtful);
  printf("Tilt removed: %.2f nm a pixel across, %.2f down\n", rounded(map->tilt_x_nm, 2), rounded(map->tilt_y_nm, 2));
  bool is_fitted = report_figures(map);
  bool is_profiled = report_profile(map);

  fringes_Text csv = fringes_HeightMap_to_csv(map);
  fringes_U8List ppm = fringes_to_ppm(map);
  bool is_saved = save("heights.csv", csv.data, csv.size) && save("heights.ppm", ppm.data, ppm.size);
  fringes_drop_Text(&csv);
  fringes_drop_U8List(&ppm);
  fringes_drop_HeightMap(map);
  return is_fitted && is_profiled && is_saved ? 0 : 1;
}
