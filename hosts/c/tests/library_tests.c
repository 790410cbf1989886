// Tests the built library through its C header.
#include <string.h>
#include <time.h>
#include "../camera.h"
#include "expect.h"

// Expects the photos to be accepted.
static fringes_HeightMap measure_photos(Photos photos, fringes_Settings settings) {
  fringes_Capture capture = capture_of(photos);
  fringes_HeightMapOrProblem result = fringes_measure(&capture, &settings);
  EXPECT(result.kind == fringes_HeightMapOrProblem_ok);
  return result.ok;
}

// Measures a scene with a 12-bit camera and the default settings.
static fringes_HeightMap measure(int width, int height, Scene *scene, double max_error) {
  Photos photos = photograph(twelve_bit_camera(max_error), width, height, scene);
  fringes_HeightMap map = measure_photos(photos, fringes_default_settings());
  free_photos(photos);  // The map doesn't borrow from the frames.
  return map;
}

static Spot strip(int x, int y) {
  (void)y;  // Every row is the same, and the compiler warns of a parameter that isn't used.
  return (Spot){.cycles = 0.25 * x, .contrast = x == 1 ? 0.01 : 0.9, .is_masked = x == 0};
}

static void test_marks(void) {
  fringes_HeightMap map = measure(4, 1, strip, 0);
  EXPECT(map.width == 4 && map.height == 1 && map.pixels.size == 4);
  EXPECT(map.pixels.data[0].mark == fringes_Mark_masked);
  EXPECT(map.pixels.data[1].mark == fringes_Mark_low_contrast);
  EXPECT(map.pixels.data[2].mark == fringes_Mark_measured);
  EXPECT(map.pixels.data[2].wrapped_phase == fringes_cycle / 2);
  fringes_drop_HeightMap(&map);
}

// Two ridges, each half a cycle high, with a gap between them.
static Spot ridges(int x, int y) {
  (void)y;
  static const double cycles[] = {0, 0.25, 0.5, 0.25, 0};
  return (Spot){.cycles = x == 5 ? 0 : cycles[x % 6], .contrast = 0.9, .is_masked = x == 5};
}

static void test_differences(void) {
  fringes_HeightMap map = measure(11, 1, ridges, 0);
  fringes_Pixel *pixels = map.pixels.data;
  EXPECT(map.island_count == 2 && isnan(pixels[5].height_nm));
  fringes_F64OrNone within = fringes_Pixel_difference_nm(&pixels[8], &pixels[6]);
  EXPECT(within.is_some && fabs(within.value - 158.2) < 0.01);
  EXPECT(!fringes_Pixel_difference_nm(&pixels[8], &pixels[0]).is_some);
  fringes_drop_HeightMap(&map);
}

static void test_csv(void) {
  fringes_HeightMap map = measure(3, 1, strip, 0);
  fringes_Text csv = fringes_HeightMap_to_csv(&map);
  const char *expected = "x,y,mark,island,height_nm\n0,0,masked,,\n1,0,low_contrast,,\n2,0,measured,1,0.000\n";
  EXPECT(csv.size == strlen(expected) && memcmp(csv.data, expected, csv.size) == 0);
  fringes_drop_Text(&csv);
  fringes_drop_HeightMap(&map);
}

// Each setting is changed alone, and turns the same two good pixels into something else.
static void test_each_setting_reaches_the_library(void) {
  const uint16_t frames[4][2] = {{300, 200}, {210, 110}, {100, 200}, {210, 310}};
  const uint8_t mask[] = {1, 1};
  fringes_Capture capture = {.width = 2, .height = 1, .mask = {mask, 2}};
  for (int k = 0; k < 4; k++) capture.frames.data[k] = (fringes_U16Slice){frames[k], 2};

  fringes_Settings settings[8];
  for (int i = 0; i < 8; i++) settings[i] = fringes_default_settings();
  settings[0].nm_per_cycle = 100;
  settings[1].shifts_degrees = (fringes_F64Array4){{0, -90, -180, -270}};
  settings[2].min_contrast = 0.5;
  settings[3].min_amplitude = 101;
  settings[4].max_misfit = 0.04;
  settings[5].max_step = 0.25;
  settings[6].top_count = 300;
  settings[7].min_width = 2;
  const double tilts[] = {25, -79.1, 0, 0, 0, 0, 0, 0};
  const fringes_Mark marks[] = {fringes_Mark_measured,     fringes_Mark_measured,        fringes_Mark_low_contrast,
                                fringes_Mark_low_contrast, fringes_Mark_frames_disagree, fringes_Mark_too_steep,
                                fringes_Mark_overexposed,  fringes_Mark_too_narrow};

  for (int i = 0; i < 8; i++) {
    fringes_HeightMapOrProblem result = fringes_measure(&capture, &settings[i]);
    EXPECT(result.kind == fringes_HeightMapOrProblem_ok);
    EXPECT(result.ok.pixels.data[0].mark == marks[i] && result.ok.tilt_x_nm == tilts[i]);
    fringes_drop_HeightMap(&result.ok);
  }
}

static void test_each_problem_has_an_explanation(void) {
  for (fringes_Problem problem = 0; problem <= fringes_Problem_bad_pixel; problem++) {
    fringes_Text reason = fringes_explain(problem);
    EXPECT(reason.size > 0);
    fringes_drop_Text(&reason);
  }
}

static void expect_measure_fails(fringes_Capture capture, fringes_Settings settings, fringes_Problem problem) {
  fringes_HeightMapOrProblem result = fringes_measure(&capture, &settings);
  EXPECT(result.kind == fringes_HeightMapOrProblem_failed && result.failed == problem);
}

static void test_mistakes_are_refused(void) {
  Photos photos = photograph(twelve_bit_camera(0), 4, 1, strip);
  fringes_Capture capture = capture_of(photos), too_wide = capture;
  fringes_Settings settings = fringes_default_settings(), in_radians = settings, in_percent = settings;
  too_wide.width = 5;
  in_radians.shifts_degrees = (fringes_F64Array4){{0, M_PI / 2, M_PI, 3 * M_PI / 2}};
  in_percent.min_contrast = 10;

  expect_measure_fails(too_wide, settings, fringes_Problem_wrong_size);
  expect_measure_fails((fringes_Capture){0}, settings, fringes_Problem_wrong_size);
  expect_measure_fails(capture, in_radians, fringes_Problem_bad_shifts);
  expect_measure_fails(capture, in_percent, fringes_Problem_bad_setting);

  const int64_t top_counts[] = {0, -1, 65536};
  for (int i = 0; i < 3; i++) {
    fringes_Settings bad = settings;
    bad.top_count = top_counts[i];
    expect_measure_fails(capture, bad, fringes_Problem_bad_setting);
  }
  for (int min_width = -1; min_width <= 0; min_width++) {
    fringes_Settings bad = settings;
    bad.min_width = min_width;
    expect_measure_fails(capture, bad, fringes_Problem_bad_setting);
  }
  free_photos(photos);
}

static Spot hill(int x, int y) {
  (void)y;
  return (Spot){.cycles = x == 1 ? 0.25 : 0, .contrast = 0.5};
}

static void test_a_cycle_is_at_most_a_meter(void) {
  Photos photos = photograph(twelve_bit_camera(0), 3, 1, hill);
  fringes_Capture capture = capture_of(photos);
  fringes_Settings settings = fringes_default_settings();
  settings.nm_per_cycle = 1000000001;
  expect_measure_fails(capture, settings, fringes_Problem_bad_setting);
  settings.nm_per_cycle = 1e308;
  expect_measure_fails(capture, settings, fringes_Problem_bad_setting);

  settings.nm_per_cycle = 1e9;
  fringes_HeightMap map = measure_photos(photos, settings);
  const double heights[] = {-83333333.3, 166666666.7, -83333333.3};
  for (int x = 0; x < 3; x++) EXPECT(fabs(map.pixels.data[x].height_nm - heights[x]) < 0.1);
  fringes_drop_HeightMap(&map);
  free_photos(photos);
}

enum { WIDTH = 4000, HEIGHT = 3000 };

// Some 600 fringes of tilt over a dish 30 cycles deep, with a hole in the middle.
static double dish_cycles(int x, int y) { return 30 * pow(hypot(x - 2000, y - 1500) / 1490, 2); }

static Spot dish(int x, int y) {
  double r = hypot(x - 2000, y - 1500);
  return (Spot){dish_cycles(x, y) + 0.2 * x - 0.05 * y, 0.6, .is_masked = r > 1490 || r < 200};
}

static void test_a_full_size_mirror_has_its_true_shape(void) {
  fringes_HeightMap map = measure(WIDTH, HEIGHT, dish, 60);
  EXPECT(map.island_count == 1);
  EXPECT(fabs(map.tilt_x_nm - 0.2 * 316.4) < 1e-4 && fabs(map.tilt_y_nm + 0.05 * 316.4) < 1e-4);

  double mean_cycles = 15 * (1 + pow(200.0 / 1490, 2));
  for (int i = 0; i < WIDTH * HEIGHT; i++) {
    int x = i % WIDTH, y = i / WIDTH;
    fringes_Pixel pixel = map.pixels.data[i];
    EXPECT(pixel.mark == (dish(x, y).is_masked ? fringes_Mark_masked : fringes_Mark_measured));
    if (pixel.mark == fringes_Mark_masked) continue;
    EXPECT(fabs(pixel.height_nm - 316.4 * (dish_cycles(x, y) - mean_cycles)) < 4.5);  // The noise allows 4.
  }
  fringes_drop_HeightMap(&map);
}

// The whole row has as long as the map took to make, which is thousands of times what it needs.
static void test_differences_along_a_full_size_row_are_quick(void) {
  clock_t start = clock();
  fringes_HeightMap map = measure(WIDTH, HEIGHT, dish, 0);
  clock_t deadline = clock() + (clock() - start);

  int y = 1000;
  fringes_Pixel *row = &map.pixels.data[y * WIDTH];
  for (int x = 0; x < WIDTH; x++) {
    fringes_F64OrNone rise = fringes_Pixel_difference_nm(&row[x], &row[2000]);
    EXPECT(clock() < deadline);
    EXPECT(rise.is_some == !dish(x, y).is_masked);
    if (rise.is_some) EXPECT(fabs(rise.value - 316.4 * (dish_cycles(x, y) - dish_cycles(2000, y))) < 0.1);
  }
  fringes_drop_HeightMap(&map);
}

// Rough enough to leave contradictions all over, but not to break the picture up.
static Spot rough(int x, int y) {
  return (Spot){.cycles = 0.1 * (x + y) + 0.44 * rand() / RAND_MAX, .contrast = 0.9};
}

static void expect_agreement(fringes_Pixel a, fringes_Pixel b) {
  if (a.mark != fringes_Mark_measured || b.mark != fringes_Mark_measured) return;
  EXPECT(a.island == b.island && llabs(a.unwrapped_phase - b.unwrapped_phase) < fringes_cycle / 2);
}

static void test_a_full_size_rough_surface_has_no_jumps(void) {
  fringes_HeightMap map = measure(WIDTH, HEIGHT, rough, 0);
  fringes_Pixel *pixels = map.pixels.data;
  int measured = 0;
  for (int i = 0; i < WIDTH * HEIGHT; i++) {
    measured += pixels[i].mark == fringes_Mark_measured;
    EXPECT((pixels[i].unwrapped_phase - pixels[i].wrapped_phase) % fringes_cycle == 0);
    if (i % WIDTH > 0) expect_agreement(pixels[i - 1], pixels[i]);
    if (i >= WIDTH) expect_agreement(pixels[i - WIDTH], pixels[i]);
  }
  EXPECT(measured > WIDTH * HEIGHT / 2 && measured < WIDTH * HEIGHT);
  fringes_drop_HeightMap(&map);
}

// Of all islands, a long stair of single pixels is the nearest to showing only one slope.
static Spot stair(int x, int y) {
  return (Spot){.cycles = 0.25 * (x - y), .contrast = 0.9, .is_masked = x != y && x != y + 1};
}

static void test_a_full_size_stair_shows_both_slopes(void) {
  fringes_HeightMap map = measure(WIDTH, HEIGHT, stair, 0);
  EXPECT(map.island_count == 1);
  EXPECT(fabs(map.tilt_x_nm - 79.1) < 1e-6 && fabs(map.tilt_y_nm + 79.1) < 1e-6);
  for (int i = 0; i < WIDTH * HEIGHT; i++) {
    if (!stair(i % WIDTH, i / WIDTH).is_masked) EXPECT(fabs(map.pixels.data[i].height_nm) < 1e-3);
  }
  fringes_drop_HeightMap(&map);
}

static Spot checkerboard(int x, int y) {
  return (Spot){.cycles = 0.1 * x, .contrast = 0.9, .is_masked = (x + y) % 2};
}

static void test_six_million_islands_are_numbered_in_order(void) {
  fringes_HeightMap map = measure(WIDTH, HEIGHT, checkerboard, 0);
  EXPECT(map.island_count == WIDTH * HEIGHT / 2 && map.tilt_x_nm == 0 && map.tilt_y_nm == 0);
  for (int i = 0; i < WIDTH * HEIGHT; i++) {
    if (checkerboard(i % WIDTH, i / WIDTH).is_masked) continue;
    EXPECT(map.pixels.data[i].island == i / 2 + 1 && map.pixels.data[i].height_nm == 0);
  }
  fringes_drop_HeightMap(&map);
}

static Spot flat(int x, int y) { return (Spot){.cycles = 0.2 * x - 0.05 * y, .contrast = 0.9}; }

// Expects every pixel to get this mark, and returns how long the call took.
static clock_t time_min_width(Photos photos, int min_width, fringes_Mark mark) {
  fringes_Settings settings = fringes_default_settings();
  settings.min_width = min_width;
  clock_t start = clock();
  fringes_HeightMap map = measure_photos(photos, settings);
  clock_t taken = clock() - start;

  for (int i = 0; i < WIDTH * HEIGHT; i++) EXPECT(map.pixels.data[i].mark == mark);
  fringes_drop_HeightMap(&map);
  return taken;
}

// The factor of 3 is for a busy machine. Work that grew with min_width would take far longer.
static void test_a_large_min_width_is_as_quick_as_a_small_one(void) {
  Photos photos = photograph(twelve_bit_camera(0), WIDTH, HEIGHT, flat);
  clock_t limit = 3 * time_min_width(photos, 3, fringes_Mark_measured);
  EXPECT(time_min_width(photos, 1500, fringes_Mark_measured) < limit);
  EXPECT(time_min_width(photos, 3000, fringes_Mark_measured) < limit);
  EXPECT(time_min_width(photos, 3001, fringes_Mark_too_narrow) < limit);
  free_photos(photos);
}

// With a cycle of this height, and a 16-bit camera that has no noise, whole nanometers are read exactly.
enum { EXACT_CYCLE_NM = 1024 };
static const Camera exact_camera = {.background = 32000};

static const Spot masked_spot = {.is_masked = true};

// A height of NaN is masked.
static Spot exact_spot(double nm) {
  if (isnan(nm)) return masked_spot;
  return (Spot){.cycles = nm / EXACT_CYCLE_NM, .contrast = 30000 / exact_camera.background};
}

static fringes_Settings exact_settings(void) {
  fringes_Settings settings = fringes_default_settings();
  settings.nm_per_cycle = EXACT_CYCLE_NM;
  return settings;
}

// Measures a scene that's made of exact spots.
static fringes_HeightMap measure_exactly(int width, int height, Scene *scene) {
  Photos photos = photograph(exact_camera, width, height, scene);
  fringes_HeightMap map = measure_photos(photos, exact_settings());
  free_photos(photos);
  return map;
}

static bool is_near(double found, double expected) { return fabs(found - expected) < 0.001; }

static Spot two_hills(int x, int y) {
  (void)y;
  return exact_spot((const double[]){0, 6, 0, NAN, 59, 50, 59}[x]);
}

static void test_a_listing(void) {
  fringes_HeightMap map = measure_exactly(7, 1, two_hills);
  fringes_Listing listing = fringes_list_islands(&map);
  fringes_drop_HeightMap(&map);  // The listing doesn't borrow from the map.
  EXPECT(listing.islands.size == 2 && listing.pixel_count == 6 && listing.figures.is_some);
  EXPECT(is_near(listing.figures.value.rms_nm, 3.606) && is_near(listing.figures.value.peak_to_valley_nm, 9));
  fringes_Island right = listing.islands.data[1];
  EXPECT(right.pixel_count == 3 && right.bounds.first_column == 4 && right.bounds.last_column == 6);
  EXPECT(is_near(right.figures.rms_nm, 4.243) && is_near(right.figures.trimmed_peak_to_valley_nm, 9));
  fringes_drop_Listing(&listing);
}

static Spot two_slopes(int x, int y) {
  (void)y;
  return exact_spot((const double[]){0, 10, 20, NAN, 0, -50, -100}[x]);
}

static fringes_FitOrProblem fit_island(const fringes_HeightMap *map, int64_t label, fringes_Circle circle, bool focus) {
  return fringes_remove_shapes(map, (fringes_IntSlice){&label, 1}, &circle, &(fringes_Shapes){.focus = focus});
}

static void expect_fit_fails(fringes_FitOrProblem result, fringes_Problem problem) {
  EXPECT(result.kind == fringes_FitOrProblem_failed && result.failed == problem);
}

static void test_bad_fits_are_refused(void) {
  fringes_HeightMap map = measure_exactly(7, 2, two_slopes);
  const fringes_Circle circle = {3, 0, 10};
  const fringes_Circle bad[] = {{3, 0, 0.5}, {3, 0, 1000000001}, {3, 0, NAN}, {INFINITY, 0, 10}, {NAN, 0, 10}};
  for (int i = 0; i < 5; i++) expect_fit_fails(fit_island(&map, 1, bad[i], false), fringes_Problem_bad_setting);
  expect_fit_fails(fit_island(&map, 3, bad[0], false), fringes_Problem_bad_setting);

  const int64_t labels[] = {0, -1, 1, 3};
  const fringes_IntSlice lists[] = {{labels, 1}, {labels + 1, 1}, {labels + 3, 1}, {labels + 2, 2}};
  const fringes_Shapes none = {0};
  for (int i = 0; i < 4; i++) {
    expect_fit_fails(fringes_remove_shapes(&map, lists[i], &circle, &none), fringes_Problem_bad_island);
  }

  const fringes_IntSlice no_labels = {NULL, 0};
  expect_fit_fails(fringes_remove_shapes(&map, no_labels, &circle, &none), fringes_Problem_cannot_fit);
  expect_fit_fails(fit_island(&map, 1, (fringes_Circle){50, 50, 10}, false), fringes_Problem_cannot_fit);
  expect_fit_fails(fit_island(&map, 1, (fringes_Circle){3, 0, 1e9}, false), fringes_Problem_cannot_fit);
  fringes_drop_HeightMap(&map);

  map = measure_exactly(3, 1, two_hills);
  expect_fit_fails(fit_island(&map, 1, (fringes_Circle){1, 0, 1}, false), fringes_Problem_cannot_fit);
  fringes_drop_HeightMap(&map);
}

static Spot level(int x, int y) {
  (void)x, (void)y;
  return exact_spot(0);
}

static void test_a_shape_that_was_not_chosen_has_no_amount(void) {
  fringes_HeightMap map = measure_exactly(2, 2, level);
  const fringes_Circle circle = {0.5, 0.5, 1};
  expect_fit_fails(fit_island(&map, 1, circle, true), fringes_Problem_cannot_fit);
  fringes_FitOrProblem result = fit_island(&map, 1, circle, false);
  EXPECT(result.kind == fringes_FitOrProblem_ok && !result.ok.amounts.focus_nm.is_some);
  fringes_drop_Fit(&result.ok);
  fringes_drop_HeightMap(&map);
}

static void test_listing_a_map_with_a_bad_label_can_be_survived(void) {
  fringes_HeightMap map = measure_exactly(3, 1, level);
  map.pixels.data[0].island = 2;
  EXPECT(fringes_TRY(NULL, fringes_list_islands(&map)) != fringes_RETURNED);

  map.pixels.data[0].island = 1;
  fringes_Listing listing = fringes_list_islands(&map);
  EXPECT(listing.islands.size == 1 && listing.islands.data[0].pixel_count == 3);
  fringes_drop_Listing(&listing);
  fringes_drop_HeightMap(&map);
}

static Spot oval_bowl(int x, int y) { return exact_spot(10 * x + 23 * (x - 2) * (x - 2) + 17 * (y - 2) * (y - 2)); }

static void test_listing_and_fitting_neither_change_nor_keep_the_given_map(void) {
  fringes_HeightMap map = measure_exactly(5, 5, oval_bowl);
  fringes_Pixel before[25];
  memcpy(before, map.pixels.data, sizeof before);
  fringes_Listing listing = fringes_list_islands(&map);
  fringes_FitOrProblem result = fit_island(&map, 1, (fringes_Circle){2, 2, 2}, true);
  EXPECT(memcmp(before, map.pixels.data, sizeof before) == 0);
  fringes_drop_Listing(&listing);
  fringes_drop_HeightMap(&map);

  EXPECT(result.kind == fringes_FitOrProblem_ok && is_near(result.ok.amounts.focus_nm.value, 40));
  fringes_Pixel *pixels = result.ok.map.pixels.data;
  EXPECT(pixels[0].mark == fringes_Mark_left_out && !fringes_Pixel_difference_nm(&pixels[0], &pixels[0]).is_some);
  EXPECT(is_near(fringes_Pixel_difference_nm(&pixels[10], &pixels[2]).value, 24));
  fringes_drop_Fit(&result.ok);
}

static Spot whole_flat(int x, int y) { return exact_spot(3 * x - 2 * y); }
static Spot tiled_flat(int x, int y) { return x % 20 == 19 || y % 20 == 19 ? masked_spot : whole_flat(x, y); }
static Spot checkered_flat(int x, int y) { return (x + y) % 2 ? masked_spot : whole_flat(x, y); }

// Expects a flat's islands to be all of one size, and to be listed within the time limit.
static void expect_islands(const fringes_HeightMap *map, size_t count, int pixel_count, clock_t limit) {
  clock_t start = clock();
  fringes_Listing listing = fringes_list_islands(map);
  EXPECT(clock() - start < limit);
  EXPECT(listing.islands.size == count && is_near(listing.figures.value.rms_nm, 0));
  for (size_t i = 0; i < count; i++) EXPECT(listing.islands.data[i].pixel_count == pixel_count);
  fringes_drop_Listing(&listing);
}

// Fits all of a full-size map's islands, and expects that to end within the time limit.
static fringes_FitOrProblem fit_all(const fringes_HeightMap *map, fringes_Shapes shapes, clock_t limit) {
  int64_t *labels = allocate(map->island_count * sizeof(int64_t));
  for (int64_t i = 0; i < map->island_count; i++) labels[i] = i + 1;
  const fringes_Circle circle = {2000, 1500, 2500};
  clock_t start = clock();
  fringes_FitOrProblem result =
      fringes_remove_shapes(map, (fringes_IntSlice){labels, map->island_count}, &circle, &shapes);
  EXPECT(clock() - start < limit);
  free(labels);
  return result;
}

// Expects a fit to leave no pixel out, and to find the flat's tilt and nothing else.
static void expect_flat_fit(const fringes_HeightMap *map, fringes_Shapes shapes, clock_t limit) {
  fringes_FitOrProblem result = fit_all(map, shapes, limit);
  EXPECT(result.kind == fringes_FitOrProblem_ok);
  fringes_HeightMap *left = &result.ok.map;
  EXPECT(is_near(left->tilt_x_nm, 3) && is_near(left->tilt_y_nm, -2) && left->island_count == map->island_count);
  for (int i = 0; i < WIDTH * HEIGHT; i++) {
    fringes_Pixel pixel = left->pixels.data[i];
    EXPECT(pixel.mark == map->pixels.data[i].mark && (pixel.island == 0 || is_near(pixel.height_nm, 0)));
  }
  fringes_drop_Fit(&result.ok);
}

// The factor of 2 is for a busy machine. A pass over the map for each island would take far longer.
static void test_figures_are_quick_however_many_islands(void) {
  Photos photos = photograph(exact_camera, WIDTH, HEIGHT, whole_flat);
  clock_t start = clock();
  fringes_HeightMap map = measure_photos(photos, exact_settings());
  clock_t limit = 2 * (clock() - start);
  free_photos(photos);

  expect_islands(&map, 1, WIDTH * HEIGHT, limit);
  expect_flat_fit(&map, (fringes_Shapes){true, true, true, true}, limit);
  fringes_drop_HeightMap(&map);

  map = measure_exactly(WIDTH, HEIGHT, tiled_flat);
  expect_islands(&map, 30000, 361, limit);
  expect_flat_fit(&map, (fringes_Shapes){0}, limit);
  fringes_drop_HeightMap(&map);

  map = measure_exactly(WIDTH, HEIGHT, checkered_flat);
  expect_islands(&map, 6000000, 1, limit);
  expect_fit_fails(fit_all(&map, (fringes_Shapes){0}, limit), fringes_Problem_cannot_fit);
  fringes_drop_HeightMap(&map);
}

static Spot holed_bowl(int x, int y) { return x == 2 && y == 2 ? masked_spot : oval_bowl(x, y); }

// The numbers are the column and row of the start, of the end and of the zero.
static fringes_ProfileOrProblem take_profile(const fringes_HeightMap *map, const int64_t numbers[6]) {
  fringes_Place places[3];
  for (int k = 0; k < 3; k++) places[k] = (fringes_Place){.column = numbers[2 * k], .row = numbers[2 * k + 1]};
  return fringes_take_profile(map, &places[0], &places[1], &places[2]);
}

static void test_a_profile_neither_changes_nor_keeps_the_given_map(void) {
  fringes_HeightMap map = measure_exactly(5, 5, holed_bowl);
  fringes_Pixel before[25];
  memcpy(before, map.pixels.data, sizeof before);
  fringes_ProfileOrProblem result = take_profile(&map, (int64_t[]){0, 2, 4, 2, 1, 2});
  EXPECT(memcmp(before, map.pixels.data, sizeof before) == 0);
  fringes_drop_HeightMap(&map);

  EXPECT(result.kind == fringes_ProfileOrProblem_ok && result.ok.points.size == 5);
  EXPECT(result.ok.peak_to_valley_nm.is_some && is_near(result.ok.peak_to_valley_nm.value, 69));
  fringes_Point hole = result.ok.points.data[2], last = result.ok.points.data[4];
  EXPECT(hole.mark == fringes_Mark_masked && is_near(hole.distance, 2) && !hole.height_nm.is_some);
  EXPECT(last.column == 4 && last.row == 2 && last.height_nm.is_some && is_near(last.height_nm.value, 69));
  fringes_drop_Profile(&result.ok);
}

static void expect_profile_fails(const fringes_HeightMap *map, const int64_t numbers[6]) {
  fringes_ProfileOrProblem result = take_profile(map, numbers);
  EXPECT(result.kind == fringes_ProfileOrProblem_failed && result.failed == fringes_Problem_bad_pixel);
}

static void test_bad_pixels_are_refused(void) {
  fringes_HeightMap map = measure_exactly(5, 5, holed_bowl);
  const int64_t bad[][6] = {{-1, 2, 4, 2, 1, 2}, {0, 5, 4, 2, 1, 2}, {0, 2, 5, 2, 1, 2},
                            {0, 2, 4, -1, 1, 2}, {0, 2, 4, 2, 5, 0}, {0, 2, 4, 2, 2, 2}};
  for (int i = 0; i < 6; i++) expect_profile_fails(&map, bad[i]);

  for (int i = 0; i < 6; i++) {
    int64_t numbers[] = {0, 2, 4, 2, 1, 2};
    numbers[i] = INT64_MIN;
    expect_profile_fails(&map, numbers);
    numbers[i] = INT64_MAX;
    expect_profile_fails(&map, numbers);
  }
  fringes_drop_HeightMap(&map);
}

static void test_a_full_size_profile_is_quicker_than_a_listing(void) {
  fringes_HeightMap map = measure_exactly(WIDTH, HEIGHT, whole_flat);
  clock_t start = clock();
  fringes_Listing listing = fringes_list_islands(&map);
  clock_t listed = clock();
  fringes_ProfileOrProblem result = take_profile(&map, (int64_t[]){0, 0, 3999, 2999, 0, 0});
  EXPECT(clock() - listed <= listed - start);
  fringes_drop_Listing(&listing);
  fringes_drop_HeightMap(&map);

  EXPECT(result.kind == fringes_ProfileOrProblem_ok && result.ok.points.size == 4000);
  fringes_Point *points = result.ok.points.data;
  for (int i = 0; i < 4000; i++) EXPECT(points[i].height_nm.is_some && is_near(points[i].height_nm.value, 0));
  EXPECT(points[2000].column == 2000 && points[2000].row == 1500 && is_near(points[2000].distance, 2500));
  EXPECT(is_near(points[3999].distance, 4998.600));
  fringes_drop_Profile(&result.ok);
}

int main(void) {
  test_marks();
  test_differences();
  test_csv();
  test_each_setting_reaches_the_library();
  test_each_problem_has_an_explanation();
  test_mistakes_are_refused();
  test_a_cycle_is_at_most_a_meter();
  test_a_full_size_mirror_has_its_true_shape();
  test_differences_along_a_full_size_row_are_quick();
  test_a_full_size_rough_surface_has_no_jumps();
  test_a_full_size_stair_shows_both_slopes();
  test_six_million_islands_are_numbered_in_order();
  test_a_large_min_width_is_as_quick_as_a_small_one();
  test_a_listing();
  test_bad_fits_are_refused();
  test_a_shape_that_was_not_chosen_has_no_amount();
  test_listing_a_map_with_a_bad_label_can_be_survived();
  test_listing_and_fitting_neither_change_nor_keep_the_given_map();
  test_figures_are_quick_however_many_islands();
  test_a_profile_neither_changes_nor_keeps_the_given_map();
  test_bad_pixels_are_refused();
  test_a_full_size_profile_is_quicker_than_a_listing();
  puts("The C tests passed.");
}
