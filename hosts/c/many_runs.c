// Times plans for cities of 20,000 streets, in shapes that need many runs or long searches.
#include <stdio.h>
#include <stdlib.h>

#include "curbs.h"
#include "expect.h"
#include "timer.h"

enum { STREETS = 20000, BLOCK = 15000, KM = 100000, TODAY = 0 };

typedef struct {
  curbs_Coverage record;
  int64_t street_count, overdue_length;
} City;

static City new_city(void) {
  curbs_CoverageOrProblem made = curbs_Coverage_new(0);
  EXPECT(made.kind == curbs_CoverageOrProblem_ok);
  return (City){.record = made.ok};
}

// If it's overdue, that's all of both curbs. Returns its id.
static int64_t add_street(City *city, int64_t length, int64_t start, int64_t end, bool is_overdue) {
  int64_t street = city->street_count++;
  EXPECT_OK(curbs_Coverage_add_street(&city->record, street, length, start, end));
  for (curbs_Side side = curbs_Side_left; is_overdue && side <= curbs_Side_right; side++) {
    curbs_Stretch curb = {.street = street, .side = side, .from = 0, .to = length};
    EXPECT_OK(curbs_Coverage_set_frequency(&city->record, &curb, 7));
    city->overdue_length += length;
  }
  return street;
}

static void time_plan(const char *name, const City *city, int64_t yard, int64_t max_distance,
                      int64_t min_visit_length) {
  curbs_RunOptions options = {
    .yard = yard, .max_distance = max_distance, .min_visit_length = min_visit_length,
  };
  double start = seconds();
  curbs_PlanOrProblem plan = curbs_Coverage_plan_runs(&city->record, TODAY, &options);
  double elapsed = seconds() - start;
  EXPECT(plan.kind == curbs_PlanOrProblem_ok && plan.ok.runs.size > 0);
  printf("%6.2f s  plan %zu runs in %s\n", elapsed, plan.ok.runs.size, name);
  EXPECT(elapsed < 4);

  int64_t length = 0;
  for (size_t i = 0; i < plan.ok.runs.size; i++) {
    EXPECT(plan.ok.runs.data[i].distance <= max_distance);
    length += plan.ok.runs.data[i].length;
  }
  for (size_t i = 0; i < plan.ok.left_over.size; i++) {
    curbs_Stretch stretch = plan.ok.left_over.data[i].section.stretch;
    length += stretch.to - stretch.from;
  }
  EXPECT(length == city->overdue_length);
  curbs_drop_Plan(&plan.ok);
}

// Two thirds of its avenues are one-way, and a street may have several blocks.
static void time_grid(const char *name, int blocks, int64_t yard, int64_t max_distance,
                      int64_t min_visit_length) {
  const curbs_Traffic traffic[] = {
    curbs_Traffic_two_way, curbs_Traffic_start_to_end, curbs_Traffic_end_to_start,
  };
  City city = new_city();
  for (int64_t i = 0; i < STREETS; i++) {
    int64_t start = i / 2, avenue = i % 2 ? start % 100 : start / 100;
    int64_t length = BLOCK + rand() % 1000;
    int64_t street = add_street(&city, length, start, start + (i % 2 ? 100 : 1), true);
    EXPECT_OK(curbs_Coverage_set_traffic(&city.record, street, traffic[avenue % 3]));
    for (int cut = 1; cut < blocks; cut++) {
      int64_t junction = -(street * blocks + cut);
      EXPECT_OK(curbs_Coverage_add_junction(&city.record, street, length * cut / blocks, junction));
    }
  }
  time_plan(name, &city, yard, max_distance, min_visit_length);
  curbs_drop_Coverage(&city.record);
}

// Every run crosses the center to sweep one long road, and has no range for a second. The center
// is either clean, or all slivers.
static void time_outskirts(const char *name, int center_streets, bool has_slivers) {
  City city = new_city();
  for (int64_t i = 0; i < center_streets; i++) {
    add_street(&city, BLOCK + rand() % 1000, i / 2, i / 2 + (i % 2 ? 70 : 1), has_slivers);
  }
  for (int64_t i = center_streets; i < STREETS; i++) {
    add_street(&city, 50 * KM, rand() % (center_streets / 2 + 1), -1 - i, true);
  }
  time_plan(name, &city, 0, 199 * KM, has_slivers ? KM : 0);
  curbs_drop_Coverage(&city.record);
}

static void time_one_road(void) {
  City city = new_city();
  for (int64_t i = 0; i < STREETS; i++) add_street(&city, BLOCK, i, i + 1, true);
  time_plan("one long road", &city, STREETS / 2, INT64_MAX, 0);
  curbs_drop_Coverage(&city.record);
}

int main(void) {
  time_grid("a grid, with no limit", 1, 0, INT64_MAX, 0);
  time_grid("a grid, from its center", 1, 5151, 32 * KM, 0);
  time_grid("a grid, from a corner", 1, 0, 32 * KM, 0);
  time_grid("a grid of 60,000 blocks", 3, 5151, 32 * KM, 0);
  time_grid("a grid of 60,000 blocks, half of them slivers", 3, 5151, 32 * KM, (BLOCK + 500) / 3);
  time_outskirts("the outskirts of a clean center", STREETS / 2, false);
  time_outskirts("the outskirts of a center of slivers", STREETS / 2, true);
  time_outskirts("a star", 0, false);
  time_one_road();
}
