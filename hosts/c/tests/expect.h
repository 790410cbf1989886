// Ends the tests at the first expectation that fails.
#ifndef EXPECT_H
#define EXPECT_H

#include <stdio.h>
#include <stdlib.h>

// A test may write here what would help to explain a failure.
static char failure_note[4000];

#define EXPECT(condition) \
  do { \
    if (!(condition)) { \
      fprintf(stderr, "%s:%d: failed: %s\n%s", __FILE__, __LINE__, #condition, failure_note); \
      exit(1); \
    } \
  } while (0)

#endif
