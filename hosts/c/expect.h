// Ends a test program at the first condition that's false.
#pragma once

#include <stdbool.h>
#include <stdio.h>
#include <stdlib.h>

#define EXPECT(condition) expect(condition, #condition, __FILE__, __LINE__)
#define EXPECT_OK(call) EXPECT((call).kind == curbs_NothingOrProblem_ok)

static void expect(bool is_true, const char *condition, const char *file, int line) {
  if (is_true) return;
  fprintf(stderr, "%s:%d: failed: %s\n", file, line, condition);
  exit(1);
}
