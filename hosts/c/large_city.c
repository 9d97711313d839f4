// Runs a year of weekly sweeping in a grid of 20,000 streets, checks the totals, and times each part.
#include <stdio.h>
#include <stdlib.h>

#include "curbs.h"
#include "expect.h"
#include "timer.h"

enum { GRID = 100, STREETS = 2 * GRID * GRID, CURBS = 2 * STREETS };
enum { LENGTH = 15000, CAR = 500, WEEKS = 52, TODAY = 7 * WEEKS };

static void print_time(const char *part) {
  static double last;
  double now = seconds();
  printf("%6.2f s  %s\n", now - last, part);
  last = now;
}

static void add_streets(curbs_Coverage *city) {
  for (int64_t street = 0; street < STREETS; street++) {
    int64_t start = street / 2, end = start + (street % 2 ? GRID : 1);
    EXPECT_OK(curbs_Coverage_add_street(city, street, LENGTH, start, end));
    for (curbs_Side side = curbs_Side_left; side <= curbs_Side_right; side++) {
      curbs_Stretch curb = {.street = street, .side = side, .from = 0, .to = LENGTH};
      EXPECT_OK(curbs_Coverage_set_frequency(city, &curb, 7));
    }
  }
}

// Each curb has one car that's always in about the same place, and one that could be anywhere.
// The sweepers keep using the first whole map, whatever has been edited since.
static void sweep_city(curbs_Coverage *city, int32_t day) {
  for (int curb = 0; curb < CURBS; curb++) {
    int64_t stops[] = {1000 + rand() % 100, 3000 + rand() % 10000, LENGTH};
    curbs_Report report = {
      .stretch = {.street = curb / 2, .side = curb % 2},
      .day = day,
      .map_version = STREETS,
    };
    for (int i = 0; i < 3; i++) {
      report.stretch.to = stops[i];
      EXPECT_OK(curbs_Coverage_report(city, &report, TODAY));
      report.stretch.from = stops[i] + CAR;
    }
  }
}

static void edit_streets(curbs_Coverage *city) {
  int64_t swept_length = curbs_Coverage_swept_length(city);
  for (int64_t street = 0; street < STREETS; street++) {
    EXPECT_OK(curbs_Coverage_split(city, street, 1 + rand() % (LENGTH - 1), -1 - street, STREETS));
    EXPECT_OK(curbs_Coverage_join(city, street, STREETS));
    EXPECT_OK(curbs_Coverage_reverse(city, street));
  }
  EXPECT(curbs_Coverage_swept_length(city) == swept_length);

  for (int64_t street = 0; street < STREETS; street++) {
    EXPECT_OK(curbs_Coverage_remeasure(city, street, 2 * LENGTH));
  }
}

static void check_answers(const curbs_Coverage *city) {
  curbs_TripOptions options = {.max_gap = 2 * LENGTH, .min_length = 0};
  curbs_TripListOrProblem trips = curbs_Coverage_return_trips(city, TODAY + 1, &options);
  EXPECT(trips.kind == curbs_TripListOrProblem_ok && trips.ok.size == 1);
  // That's the curb under the last round's two cars, which the remeasurement doubled.
  EXPECT(trips.ok.data[0].length == CURBS * 2 * CAR * 2);
  curbs_drop_TripList(&trips.ok);
  print_time("list what's overdue, and plan trips");

  curbs_RunOptions limits = {.yard = 0, .max_distance = 500 * 2 * LENGTH, .min_length = 0};
  curbs_PlanOrProblem plan = curbs_Coverage_plan_runs(city, TODAY + 1, &limits);
  EXPECT(plan.kind == curbs_PlanOrProblem_ok && plan.ok.left_over.size == 0);
  int64_t length = 0;
  for (size_t i = 0; i < plan.ok.runs.size; i++) length += plan.ok.runs.data[i].length;
  EXPECT(length == CURBS * 2 * CAR * 2);
  curbs_drop_Plan(&plan.ok);
  print_time("plan runs");

  curbs_MissQuery query = {.first_day = 1, .last_day = TODAY, .min_times = WEEKS};
  curbs_MissedSpotListOrProblem spots = curbs_Coverage_missed_spots(city, &query);
  EXPECT(spots.kind == curbs_MissedSpotListOrProblem_ok && spots.ok.size == CURBS);
  curbs_drop_MissedSpotList(&spots.ok);
  print_time("find a year's missed spots");
}

int main(void) {
  curbs_CoverageOrProblem city = curbs_Coverage_new(2000);
  EXPECT(city.kind == curbs_CoverageOrProblem_ok);
  add_streets(&city.ok);
  for (int32_t day = 7; day <= TODAY; day += 7) sweep_city(&city.ok, day);
  print_time("take 6,240,000 reports");

  edit_streets(&city.ok);
  print_time("split, join, reverse and remeasure every street");

  sweep_city(&city.ok, 0);
  print_time("take 120,000 late reports on the first map");

  curbs_U8List saved = curbs_Coverage_save(&city.ok);
  curbs_drop_Coverage(&city.ok);
  city = curbs_Coverage_load((curbs_Bytes){saved.data, saved.size});
  curbs_drop_U8List(&saved);
  EXPECT(city.kind == curbs_CoverageOrProblem_ok);
  print_time("save and load");

  check_answers(&city.ok);
  curbs_drop_Coverage(&city.ok);
}
