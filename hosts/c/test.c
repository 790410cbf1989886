// Tests the built library through its C header.
#include <stdio.h>
#include <string.h>
#include "camera.h"

#define EXPECT(condition) \
  do { \
    if (!(condition)) { \
      fprintf(stderr, "%s:%d: failed: %s\n", __FILE__, __LINE__, #condition); \
      exit(1); \
    } \
  } while (0)

static fringes_HeightMap measure(int width, int height, Scene *scene, double noise) {
  fringes_Capture capture = photograph(width, height, scene, noise);
  fringes_Settings settings = fringes_default_settings();
  fringes_HeightMapOrProblem result = fringes_measure(&capture, &settings);
  free_capture(&capture);  // The map doesn't borrow from the frames.
  EXPECT(result.kind == fringes_HeightMapOrProblem_ok);
  return result.ok;
}

static Spot strip(int x, int y) {
  return (Spot){.cycles = 0.25 * (x + y), .contrast = x == 1 ? 0.01 : 0.9, .is_masked = x == 0};
}

static void test_marks(void) {
  fringes_HeightMap map = measure(4, 1, strip, 0);
  EXPECT(map.width == 4 && map.height == 1 && map.pixels.size == 4);
  EXPECT(map.pixels.data[0].mark == fringes_Mark_masked);
  EXPECT(map.pixels.data[1].mark == fringes_Mark_low_contrast);
  EXPECT(map.pixels.data[2].mark == fringes_Mark_measured);
  EXPECT(map.pixels.data[2].wrapped_phase == fringes_cycle / 2);
  fringes_drop_HeightMap(&map);
}

// Two ridges, each half a cycle high, with a gap between them.
static Spot ridges(int x, int y) {
  static const double cycles[] = {0, 0.25, 0.5, 0.25, 0};
  return (Spot){.cycles = x == 5 ? 0 : cycles[x % 6] + y, .contrast = 0.9, .is_masked = x == 5};
}

static void test_differences(void) {
  fringes_HeightMap map = measure(11, 1, ridges, 0);
  EXPECT(map.island_count == 2 && isnan(map.pixels.data[5].height_nm));
  fringes_F64OrNone within = fringes_HeightMap_difference_nm(&map, 8, 6);
  EXPECT(within.is_some && fabs(within.value - 158.2) < 0.01);
  EXPECT(!fringes_HeightMap_difference_nm(&map, 8, 0).is_some);
  fringes_drop_HeightMap(&map);
}

static void test_csv(void) {
  fringes_HeightMap map = measure(3, 1, strip, 0);
  fringes_Text csv = fringes_HeightMap_to_csv(&map);
  const char *expected = "x,y,mark,island,height_nm\n0,0,masked,,\n1,0,low_contrast,,\n2,0,measured,1,0.000\n";
  EXPECT(csv.size == strlen(expected) && memcmp(csv.data, expected, csv.size) == 0);
  fringes_drop_Text(&csv);
  fringes_drop_HeightMap(&map);
}

static void expect_refusal(fringes_Capture capture, fringes_Settings settings, fringes_Problem problem) {
  fringes_HeightMapOrProblem result = fringes_measure(&capture, &settings);
  EXPECT(result.kind == fringes_HeightMapOrProblem_failed && result.failed == problem);
  fringes_Text reason = fringes_explain(result.failed);
  EXPECT(reason.size > 0);
  fringes_drop_Text(&reason);
}

static void test_mistakes_are_refused(void) {
  fringes_Capture capture = photograph(4, 1, strip, 0), too_wide = capture;
  fringes_Settings settings = fringes_default_settings(), in_radians = settings, in_percent = settings;
  too_wide.width = 5;
  in_radians.shifts_degrees = (fringes_F64Array4){{0, M_PI / 2, M_PI, 3 * M_PI / 2}};
  in_percent.min_contrast = 10;

  expect_refusal(too_wide, settings, fringes_Problem_wrong_size);
  expect_refusal((fringes_Capture){0}, settings, fringes_Problem_wrong_size);
  expect_refusal(capture, in_radians, fringes_Problem_bad_shifts);
  expect_refusal(capture, in_percent, fringes_Problem_bad_setting);
  free_capture(&capture);
}

int main(void) {
  test_marks();
  test_differences();
  test_csv();
  test_mistakes_are_refused();
  puts("The C tests passed.");
}
