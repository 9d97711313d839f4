// Times calls on one street of 50 km. Any that went through its history once for each of its
// stretches would take seconds.
#include "curbs.h"
#include "expect.h"
#include "timer.h"

enum { STREET = 1, LENGTH = 5000000, LOT = 1000, DRIVEWAY = 300, BLOCK = 2000, CAR = 500 };
enum { WEEKS = 52, TODAY = 7 * WEEKS };

// Each call needs a few hundredths of a second of the processor.
#define EXPECT_QUICK(statement) \
  do { \
    double start = seconds(); \
    statement; \
    EXPECT(seconds() - start < 1); \
  } while (0)

static curbs_Stretch left(int64_t from, int64_t to) {
  return (curbs_Stretch){.street = STREET, .side = curbs_Side_left, .from = from, .to = to};
}

// A car is always parked at the start of each block, and each lot ends in a driveway.
static void add_street(curbs_Coverage *city) {
  EXPECT_OK(curbs_Coverage_add_street(city, STREET, LENGTH, 10, 20));
  for (int32_t day = 7; day <= TODAY; day += 7) {
    for (int64_t at = 0; at < LENGTH; at += BLOCK) {
      curbs_Report report = {.stretch = left(at + CAR, at + BLOCK), .day = day, .map_version = 1};
      EXPECT_OK(curbs_Coverage_report(city, &report, TODAY));
    }
  }

  for (int64_t at = 0; at < LENGTH; at += LOT) {
    curbs_Stretch curb = left(at, at + LOT - DRIVEWAY);
    EXPECT_OK(curbs_Coverage_set_frequency(city, &curb, 7));
  }
}

static void time_queries(const curbs_Coverage *city) {
  curbs_MissQuery query = {.first_day = 1, .last_day = TODAY, .min_times = WEEKS};
  curbs_MissedSpotListOrProblem spots;
  EXPECT_QUICK(spots = curbs_Coverage_missed_spots(city, &query));
  EXPECT(spots.kind == curbs_MissedSpotListOrProblem_ok && spots.ok.size == LENGTH / BLOCK);
  curbs_drop_MissedSpotList(&spots.ok);

  curbs_SectionList overdue;
  EXPECT_QUICK(overdue = curbs_Coverage_overdue(city, TODAY));
  EXPECT(overdue.size == LENGTH / BLOCK);
  curbs_drop_SectionList(&overdue);

  curbs_TripOptions options = {.max_gap = BLOCK, .min_length = 0};
  curbs_TripListOrProblem trips;
  EXPECT_QUICK(trips = curbs_Coverage_return_trips(city, TODAY, &options));
  EXPECT(trips.kind == curbs_TripListOrProblem_ok && trips.ok.size == 1);
  curbs_drop_TripList(&trips.ok);
}

static void time_runs(curbs_Coverage *city) {
  for (int64_t at = LOT; at < LENGTH; at += LOT) {
    EXPECT_OK(curbs_Coverage_add_junction(city, STREET, at, at));
  }

  curbs_RunOptions options = {.yard = 10, .max_distance = 2 * LENGTH, .min_length = 0};
  curbs_PlanOrProblem plan;
  EXPECT_QUICK(plan = curbs_Coverage_plan_runs(city, TODAY, &options));
  EXPECT(plan.kind == curbs_PlanOrProblem_ok && plan.ok.left_over.size == 0);
  curbs_drop_Plan(&plan.ok);
}

static void time_edits(curbs_Coverage *city) {
  EXPECT_QUICK(EXPECT_OK(curbs_Coverage_split(city, STREET, LENGTH / 2, 15, STREET + 1)));
  EXPECT_QUICK(EXPECT_OK(curbs_Coverage_join(city, STREET, STREET + 1)));
  EXPECT_QUICK(EXPECT_OK(curbs_Coverage_reverse(city, STREET)));
  EXPECT_QUICK(EXPECT_OK(curbs_Coverage_remeasure(city, STREET, LENGTH - 1)));
  EXPECT_QUICK(curbs_Coverage_forget_misses_before(city, TODAY / 2));
}

static void time_saving(const curbs_Coverage *city) {
  curbs_U8List saved;
  curbs_CoverageOrProblem loaded;
  EXPECT_QUICK(saved = curbs_Coverage_save(city));
  EXPECT_QUICK(loaded = curbs_Coverage_load((curbs_Bytes){saved.data, saved.size}));
  EXPECT(loaded.kind == curbs_CoverageOrProblem_ok);
  curbs_drop_Coverage(&loaded.ok);
  curbs_drop_U8List(&saved);
}

int main(void) {
  curbs_CoverageOrProblem city = curbs_Coverage_new(CAR);
  EXPECT(city.kind == curbs_CoverageOrProblem_ok);
  add_street(&city.ok);
  time_queries(&city.ok);
  time_runs(&city.ok);
  time_saving(&city.ok);
  time_edits(&city.ok);
  curbs_drop_Coverage(&city.ok);
}
