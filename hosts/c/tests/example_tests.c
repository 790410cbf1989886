// Tests the example's `report`. The example's `main` is renamed, since this file has its own.
#define main example_main
#include "../example.c"
#undef main

#include <string.h>
#include <unistd.h>
#include "expect.h"

// What the example wrote in its last run, to standard output and to standard error.
static char printed[1000], complaint[1000];

// A stream that's been sent to a temporary file.
typedef struct {
  FILE *stream, *file;
  int original;
} Diversion;

static Diversion divert(FILE *stream) {
  fflush(stream);
  Diversion diversion = {stream, tmpfile(), dup(fileno(stream))};
  EXPECT(diversion.file && diversion.original >= 0 && dup2(fileno(diversion.file), fileno(stream)) >= 0);
  return diversion;
}

// Puts the stream back, and reads what was written to it.
static void restore(Diversion diversion, char *text, size_t size) {
  fflush(diversion.stream);
  EXPECT(dup2(diversion.original, fileno(diversion.stream)) >= 0);
  close(diversion.original);
  rewind(diversion.file);
  text[fread(text, 1, size - 1, diversion.file)] = 0;
  fclose(diversion.file);
}

static void run_on(Photos photos, fringes_Circle circle, double noise) {
  const uint16_t *frames[4] = {photos.frames[0], photos.frames[1], photos.frames[2], photos.frames[3]};
  Diversion output = divert(stdout), errors = divert(stderr);
  bool is_printed = report(photos.width, photos.height, frames, photos.mask, circle, noise);
  restore(errors, complaint, sizeof complaint);
  restore(output, printed, sizeof printed);
  snprintf(failure_note, sizeof failure_note, "The example wrote:\n%s%s", printed, complaint);
  EXPECT(is_printed == (*printed != 0));
}

// Expects the figures to be followed by just this account of what they cover.
static void expect_coverage(fringes_Circle circle, int islands, int percent, bool warns) {
  char expected[500];
  snprintf(expected, sizeof expected,
           "Circle: center (%.15g, %.15g), radius %.15g\n"
           "The fit used %d%% of its unmasked pixels, on %d island%s\n%s",
           circle.center_x, circle.center_y, circle.radius, percent, islands, islands == 1 ? "" : "s",
           warns ? "Warning: these figures are for only part of the mirror\n" : "");
  const char *end_of_figures = strchr(printed, '\n');
  EXPECT(end_of_figures && !strcmp(end_of_figures + 1, expected) && !*complaint);
}

// Expects the figures to begin with this focus, and to leave nothing.
static void expect_pure_focus(int nm) {
  char expected[100];
  snprintf(expected, sizeof expected, "Focus %d nm leaves an RMS of 0 nm", nm);
  EXPECT(strstr(printed, expected) == printed);
}

enum { SIZE = 300, AREA = SIZE * SIZE };

// The photos that a test builds, and the mirror in them.
static Photos photos;
static const fringes_Circle rim = {150, 150, 140};

static void run(fringes_Circle circle) { run_on(photos, circle, 10); }

static bool is_in(fringes_Circle circle, int at) {
  return pow(at % SIZE - circle.center_x, 2) + pow(at / SIZE - circle.center_y, 2) <= pow(circle.radius, 2);
}

// In nanometers. The tilt is for each column.
typedef struct {
  double focus, astigmatism, tilt;
} Figure;

// Unmasks a pixel, and gives it fringes of 1,000 counts from the example's green laser.
static void light(int at, fringes_Circle circle, Figure figure) {
  int x = at % SIZE, y = at / SIZE;
  double u = (x - circle.center_x) / circle.radius, v = (y - circle.center_y) / circle.radius;
  double nm = figure.focus * (2 * u * u + 2 * v * v - 1) + figure.astigmatism * (u * u - v * v) + figure.tilt * x;
  Camera camera = twelve_bit_camera(0);
  expose(&camera, &photos, at, (Spot){.cycles = nm / 266, .contrast = 1000 / camera.background});
}

static void darken(int at) {
  for (int k = 0; k < 4; k++) photos.frames[k][at] = 60;
}

// All outside the rim is dark, and masked.
static void photograph_mirror(Figure figure) {
  for (int at = 0; at < AREA; at++) {
    photos.mask[at] = is_in(rim, at);
    if (photos.mask[at]) light(at, rim, figure);
    else darken(at);
  }
}

static double gaussian(void) {
  double length = sqrt(-2 * log((rand() + 1.0) / (RAND_MAX + 1.0)));
  return length * cos(2 * M_PI * rand() / RAND_MAX);
}

static void add_noise(double deviation) {
  for (int k = 0; k < 4; k++) {
    uint16_t *frame = photos.frames[k];
    for (int at = 0; at < AREA; at++) frame[at] = lround(fmax(0, frame[at] + deviation * gaussian()));
  }
}

// 315 nm of focus hide 30 nm of astigmatism, which has an RMS of 12 nm. All around is noise.
static Spot bowl(int x, int y) {
  double u = (x - 150) / 100.0, v = (y - 120) / 100.0, q = u * u + v * v;
  double nm = 315 * (2 * q - 1) + 30 * (u * u - v * v) + 5 * x;
  if (q <= 1) return (Spot){.cycles = nm / 266, .contrast = 0.8};
  return (Spot){.cycles = rand() / (double)RAND_MAX, .contrast = q < 1.1 ? 0 : 0.8};
}

static void test_a_bowl_with_no_mask(void) {
  Photos unmasked = photograph(twelve_bit_camera(0), 300, 240, bowl);
  fringes_Circle circle = {150, 120, 100};
  run_on(unmasked, circle, 10);
  free_photos(unmasked);
  EXPECT(strstr(printed, "Focus 315 nm leaves an RMS of 12 nm and a peak-to-valley of 59 nm\n") == printed);
  expect_coverage(circle, 1, 100, false);
}

static void test_struts_do_not_change_the_figures(void) {
  for (int struts = 0; struts <= 2; struts++) {
    photograph_mirror((Figure){.focus = 315, .astigmatism = 30});
    for (int at = 0; at < AREA; at++) {
      if ((struts >= 1 && abs(at % SIZE - 150) <= 2) || (struts == 2 && abs(at / SIZE - 150) <= 2)) photos.mask[at] = 0;
    }
    run(rim);
    EXPECT(strstr(printed, "Focus 315 nm leaves an RMS of 12 nm and a peak-to-valley of 59 nm\n") == printed);
    expect_coverage(rim, 1 << struts, 100, false);
  }
}

static void test_a_deep_mirror_has_its_whole_focus(void) {
  photograph_mirror((Figure){.focus = 4000});
  run(rim);
  expect_pure_focus(4000);
  expect_coverage(rim, 1, 95, false);

  photograph_mirror((Figure){.focus = 5000});
  run(rim);
  expect_pure_focus(5000);
  expect_coverage(rim, 1, 69, true);
}

static void test_a_mirror_that_is_too_deep_to_count_warns(void) {
  photograph_mirror((Figure){.focus = 13300});
  run(rim);
  EXPECT(strstr(printed, " 66% ") && strstr(printed, "Warning"));
}

static void test_a_repeated_frame_warns(void) {
  photograph_mirror((Figure){.focus = 100, .tilt = 5});
  memcpy(photos.frames[1], photos.frames[0], AREA * sizeof(uint16_t));
  run(rim);
  EXPECT(strstr(printed, " 43% ") && strstr(printed, "Warning"));
}

static void expect_complaint(fringes_Problem problem) {
  fringes_Text reason = fringes_explain(problem);
  EXPECT(!*printed && strlen(complaint) == reason.size + 1 && !memcmp(complaint, reason.data, reason.size));
  fringes_drop_Text(&reason);
}

static void test_a_failure_prints_its_explanation_and_no_figures(void) {
  photograph_mirror((Figure){0});
  run((fringes_Circle){150, 150, NAN});
  expect_complaint(fringes_Problem_bad_setting);
  run((fringes_Circle){1000, 150, 140});
  expect_complaint(fringes_Problem_cannot_fit);

  for (int at = 0; at < AREA; at++) darken(at);
  run(rim);
  expect_complaint(fringes_Problem_cannot_fit);
}

static void test_a_noise_of_zero_is_refused(void) {
  photograph_mirror((Figure){.focus = 315, .astigmatism = 30});
  run_on(photos, rim, 0);
  EXPECT(!*printed && !strcmp(complaint, "a setting is outside its range\n"));
}

static void test_a_circle_that_runs_off_the_picture_gives_no_warning(void) {
  photograph_mirror((Figure){.focus = 315, .astigmatism = 30});
  Photos top_half = photos;
  top_half.height = SIZE / 2;
  run_on(top_half, rim, 10);
  EXPECT(strstr(printed, "Focus 328 nm leaves an RMS of 4 nm and a peak-to-valley of 18 nm\n") == printed);
  expect_coverage(rim, 1, 100, false);
}

// A flat fills the picture, and this circle holds all of it.
static const fringes_Circle around_all = {150, 150, 220};

static void photograph_flat(void) {
  for (int at = 0; at < AREA; at++) light(at, around_all, (Figure){0});
}

static void test_the_share_is_judged_before_it_is_rounded(void) {
  photograph_flat();
  for (int at = 0; at < AREA / 10; at++) darken(at);
  run(around_all);
  expect_coverage(around_all, 1, 90, false);

  darken(AREA / 10);
  run(around_all);
  expect_coverage(around_all, 1, 90, true);
}

static void test_an_island_needs_a_whole_hundredth(void) {
  // With the 61 pixels around it masked, and 839 in the last rows, a corner of 891 is a hundredth.
  photograph_flat();
  for (int at = 0; at < AREA; at++) {
    int x = at % SIZE, y = at / SIZE;
    if ((x == 33 && y <= 27) || (y == 27 && x <= 33) || at >= AREA - 839) photos.mask[at] = 0;
  }
  run(around_all);
  expect_coverage(around_all, 2, 100, false);

  photos.mask[AREA - 839] = 1;
  run(around_all);
  expect_coverage(around_all, 1, 99, false);
}

// As floats, 153 - 150.1 is a little over 2.9. A fit uses that pixel, so the share has to count it.
static void test_a_pixel_on_the_circle_is_counted(void) {
  fringes_Circle small = {150.1, 150, 2.9};
  photograph_flat();
  run(small);
  expect_coverage(small, 1, 100, false);
}

static void test_a_focus_that_rounds_to_zero_has_no_sign(void) {
  photograph_mirror((Figure){.focus = -0.3, .tilt = 5});
  run(rim);
  expect_pure_focus(0);
}

static int printed_peak_to_valley(void) {
  int nm;
  EXPECT(sscanf(printed, "Focus %*d nm leaves an RMS of %*d nm and a peak-to-valley of %d nm", &nm) == 1);
  return nm;
}

static void test_noise_beside_the_rim_does_not_set_the_peak_to_valley(void) {
  fringes_Circle wide = {150, 150, 142};
  for (int seed = 1; seed <= 20; seed++) {
    srand(seed);
    photograph_mirror((Figure){.tilt = 5});
    for (int at = 0; at < AREA; at++) photos.mask[at] = is_in(wide, at);
    add_noise(10);
    run(wide);
    EXPECT(printed_peak_to_valley() <= 4);
    expect_coverage(wide, 1, 97, false);
  }
}

static int between(int low, int high) { return low + rand() % (high - low + 1); }

// Whatever the camera, the dark adds nothing to the figures or the share, and the mirror loses nothing.
static void test_any_noisy_surround_is_left_out(void) {
  for (int seed = 1; seed <= 50; seed++) {
    srand(seed);
    fringes_Circle wide = {150, 150, between(141, 170)};
    int noise = between(2, 80), lit = 0, unmasked = 0;
    photograph_mirror((Figure){.tilt = between(-20, 20)});
    for (int at = 0; at < AREA; at++) {
      lit += photos.mask[at];
      photos.mask[at] = is_in(wide, at);
      unmasked += photos.mask[at];
    }
    add_noise(noise);
    run_on(photos, wide, noise);

    // The noise moves the flat's own heights by this much, and hardly ever by 5.5 times as much.
    double deviation_nm = noise / sqrt(2) / 1000 * 266 / (2 * M_PI);
    EXPECT(printed_peak_to_valley() <= lround(2 * 5.5 * deviation_nm));

    // The rim's four outermost pixels stick out alone, and so are too narrow.
    double percent = 100.0 * (lit - 4) / unmasked;
    expect_coverage(wide, 1, lround(percent), percent < 90);
  }
}

// Fringes are only refused if their amplitude, which is 1,000, is under five times the noise.
static void test_fringes_need_five_times_the_noise(void) {
  photograph_flat();
  run_on(photos, around_all, 200);
  expect_coverage(around_all, 1, 100, false);
  run_on(photos, around_all, 200.1);
  expect_complaint(fringes_Problem_cannot_fit);
}

enum { DARK = -1, MASKED = -2, MAX_STRIPS = SIZE / 5 };

// Cuts the columns or the rows into numbered strips, with a DARK or MASKED bar between each two.
// No strip is narrower than the example's `min_width`.
static void draw_bars(int strips[SIZE]) {
  int widest = between(40, SIZE);
  for (int at = 0, strip = 0; at < SIZE;) {
    for (int n = between(5, widest); n > 0 && at < SIZE; n--) strips[at++] = strip;
    int bar = rand() % 2 ? DARK : MASKED;
    for (int n = between(1, 12); n > 0 && at < SIZE - 5; n--) strips[at++] = bar;
    if (strips[at - 1] == bar) strip++;  // Near the end, there's no room for one.
  }
}

// Bars cut a mirror into panes. Each is an island, so what the fit should use is known from the
// drawing alone. The mirror fills the picture, and the circle may overhang it.
static void test_any_broken_mirror_has_its_true_focus_and_coverage(void) {
  enum { DRAWS = 200 };
  int warnings = 0;
  for (int seed = 1; seed <= DRAWS; seed++) {
    srand(seed);
    fringes_Circle circle = {between(400, 800) / 4.0, between(400, 800) / 4.0, between(280, 640) / 4.0};
    int focus = between(-450, 450), columns[SIZE], rows[SIZE];
    Figure figure = {.focus = focus, .tilt = between(-10, 10)};
    draw_bars(columns);
    draw_bars(rows);

    struct { int whole, in_circle; } panes[MAX_STRIPS * MAX_STRIPS] = {0};
    int lit = 0, unmasked = 0;
    for (int at = 0; at < AREA; at++) {
      int column = columns[at % SIZE], row = rows[at / SIZE];
      photos.mask[at] = column != MASKED && row != MASKED;
      unmasked += photos.mask[at] && is_in(circle, at);
      if (column < 0 || row < 0) {
        darken(at);
        continue;
      }
      light(at, circle, figure);
      lit++;
      panes[row * MAX_STRIPS + column].whole++;
      panes[row * MAX_STRIPS + column].in_circle += is_in(circle, at);
    }

    int used = 0, islands = 0;
    for (int i = 0; i < MAX_STRIPS * MAX_STRIPS; i++) {
      if (100 * panes[i].whole < lit) continue;
      used += panes[i].in_circle;
      islands += panes[i].in_circle > 0;
    }

    run(circle);
    bool warns = 10 * used < 9 * unmasked;
    expect_pure_focus(focus);
    expect_coverage(circle, islands, (200 * used + unmasked) / (2 * unmasked), warns);
    warnings += warns;
  }
  EXPECT(warnings > DRAWS / 10 && warnings < DRAWS - DRAWS / 10);
}

int main(void) {
  photos = allocate_photos(SIZE, SIZE);
  test_a_bowl_with_no_mask();
  test_struts_do_not_change_the_figures();
  test_a_deep_mirror_has_its_whole_focus();
  test_a_mirror_that_is_too_deep_to_count_warns();
  test_a_repeated_frame_warns();
  test_a_failure_prints_its_explanation_and_no_figures();
  test_a_noise_of_zero_is_refused();
  test_a_circle_that_runs_off_the_picture_gives_no_warning();
  test_the_share_is_judged_before_it_is_rounded();
  test_an_island_needs_a_whole_hundredth();
  test_a_pixel_on_the_circle_is_counted();
  test_a_focus_that_rounds_to_zero_has_no_sign();
  test_noise_beside_the_rim_does_not_set_the_peak_to_valley();
  test_any_noisy_surround_is_left_out();
  test_fringes_need_five_times_the_noise();
  test_any_broken_mirror_has_its_true_focus_and_coverage();
  free_photos(photos);
  puts("The example's tests passed.");
}
