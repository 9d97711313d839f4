// Calls the library as the department's program would, to test what crosses between the languages.
#include <pthread.h>
#include <string.h>

#include "curbs.h"
#include "expect.h"

static bool is_refused(curbs_NothingOrProblem result, curbs_Problem problem) {
  return result.kind == curbs_NothingOrProblem_failed && result.failed == problem;
}

static curbs_Stretch left(int64_t street, int64_t from, int64_t to) {
  return (curbs_Stretch){.street = street, .side = curbs_Side_left, .from = from, .to = to};
}

static bool is_same(curbs_Stretch a, curbs_Stretch b) {
  return a.street == b.street && a.side == b.side && a.from == b.from && a.to == b.to;
}

// Reports a sweep on the day that it happened.
static curbs_NothingOrProblem sweep(curbs_Coverage *city, curbs_Stretch stretch, int32_t day) {
  int64_t version = curbs_Coverage_map_version(city);
  curbs_Report report = {.stretch = stretch, .day = day, .map_version = version};
  return curbs_Coverage_report(city, &report, day);
}

// Makes a street of 100 m, whose left curb was swept on day 100, apart from 5 m under a car.
static void make_city(curbs_Coverage *city) {
  curbs_Stretch curb = left(1, 0, 10000);
  curbs_CoverageOrProblem made = curbs_Coverage_new(2000);
  EXPECT(made.kind == curbs_CoverageOrProblem_ok);
  *city = made.ok;
  EXPECT_OK(curbs_Coverage_add_street(city, 1, 10000, 10, 20));
  EXPECT_OK(curbs_Coverage_set_frequency(city, &curb, 7));
  EXPECT_OK(sweep(city, left(1, 0, 4000), 100));
  EXPECT_OK(sweep(city, left(1, 4500, 10000), 100));
}

static bool is_only_overdue(const curbs_Coverage *city, int32_t today, curbs_Stretch stretch) {
  curbs_SectionList overdue = curbs_Coverage_overdue(city, today);
  bool is_only = overdue.size == 1 && is_same(overdue.data[0].stretch, stretch);
  curbs_drop_SectionList(&overdue);
  return is_only;
}

static void test_sections(curbs_Coverage *city) {
  EXPECT(is_only_overdue(city, 107, left(1, 4000, 4500)));
  EXPECT(curbs_Coverage_swept_length(city) == 9500);

  curbs_Stretch gap = left(1, 4000, 4500);
  EXPECT_OK(curbs_Coverage_clear_frequency(city, &gap));

  curbs_SectionListOrProblem sections = curbs_Coverage_sections(city, 1);
  EXPECT(sections.kind == curbs_SectionListOrProblem_ok && sections.ok.size == 4);
  curbs_Status swept = sections.ok.data[0].status, skipped = sections.ok.data[1].status;
  EXPECT(swept.last_swept.is_some && swept.last_swept.value == 100);
  EXPECT(swept.every_days.is_some && swept.every_days.value == 7);
  EXPECT(!skipped.last_swept.is_some && !skipped.every_days.is_some);
  curbs_drop_SectionList(&sections.ok);
}

static void test_edits(curbs_Coverage *city) {
  int64_t first_map = curbs_Coverage_map_version(city);
  EXPECT_OK(curbs_Coverage_split(city, 1, 3000, 15, 2));
  EXPECT(is_only_overdue(city, 100, left(2, 1000, 1500)));
  EXPECT_OK(curbs_Coverage_join(city, 1, 2));
  EXPECT_OK(curbs_Coverage_reverse(city, 1));
  EXPECT(curbs_Coverage_swept_length(city) == 9500);
  EXPECT_OK(curbs_Coverage_remeasure(city, 1, 20000));

  curbs_Report late = {.stretch = left(1, 0, 4400), .day = 99, .map_version = first_map};
  EXPECT_OK(curbs_Coverage_report(city, &late, 100));
  curbs_Stretch rest = {.street = 1, .side = curbs_Side_right, .from = 11000, .to = 11200};
  EXPECT(is_only_overdue(city, 100, rest));
}

static void test_missed_spots(curbs_Coverage *city) {
  EXPECT_OK(sweep(city, left(1, 0, 4100), 107));
  EXPECT_OK(sweep(city, left(1, 4600, 10000), 107));

  curbs_MissQuery query = {.first_day = 100, .last_day = 107, .min_times = 2};
  curbs_MissedSpotListOrProblem spots = curbs_Coverage_missed_spots(city, &query);
  EXPECT(spots.kind == curbs_MissedSpotListOrProblem_ok && spots.ok.size == 1);
  EXPECT(is_same(spots.ok.data[0].stretch, left(1, 4100, 4500)) && spots.ok.data[0].times == 2);
  curbs_drop_MissedSpotList(&spots.ok);
}

static void test_trips(curbs_Coverage *city) {
  curbs_Stretch side_street = left(2, 300, 1000);
  EXPECT_OK(curbs_Coverage_add_junction(city, 1, 5000, 15));
  EXPECT_OK(curbs_Coverage_add_street(city, 2, 1000, 15, 30));
  EXPECT_OK(curbs_Coverage_set_frequency(city, &side_street, 7));

  curbs_TripOptions options = {.max_gap = 800, .min_length = 1000};
  curbs_TripListOrProblem trips = curbs_Coverage_return_trips(city, 100, &options);
  EXPECT(trips.kind == curbs_TripListOrProblem_ok && trips.ok.size == 1);
  EXPECT(trips.ok.data[0].length == 1200 && trips.ok.data[0].sections.size == 2);
  EXPECT(is_same(trips.ok.data[0].sections.data[1].stretch, side_street));
  curbs_drop_TripList(&trips.ok);
}

static void test_runs(curbs_Coverage *city) {
  curbs_RunOptions options = {.yard = 10, .max_distance = 20000, .min_length = 500};
  curbs_PlanOrProblem plan = curbs_Coverage_plan_runs(city, 100, &options);
  EXPECT(plan.kind == curbs_PlanOrProblem_ok && plan.ok.map_version == 1);
  EXPECT(plan.ok.runs.size == 1 && plan.ok.left_over.size == 0);

  curbs_Run only = plan.ok.runs.data[0];
  EXPECT(only.distance == 20000 && only.length == 500 && only.legs.size == 2);
  curbs_Leg out = only.legs.data[0], back = only.legs.data[1];
  EXPECT(out.street == 1 && out.enters_at == 0 && out.leaves_at == 10000 && out.sections.size == 0);
  EXPECT(back.enters_at == 10000 && back.leaves_at == 0 && back.sections.size == 1);
  EXPECT(is_same(back.sections.data[0].stretch, left(1, 4000, 4500)));
  curbs_drop_Plan(&plan.ok);
}

static bool is_only_left_over(const curbs_Coverage *city, int64_t min_length, curbs_Reason reason) {
  curbs_RunOptions options = {.yard = 10, .max_distance = INT64_MAX, .min_length = min_length};
  curbs_PlanOrProblem plan = curbs_Coverage_plan_runs(city, 100, &options);
  EXPECT(plan.kind == curbs_PlanOrProblem_ok);
  bool is_only = plan.ok.left_over.size == 1 && plan.ok.left_over.data[0].reason == reason;
  curbs_drop_Plan(&plan.ok);
  return is_only;
}

static void test_left_over(curbs_Coverage *city) {
  EXPECT(is_only_left_over(city, 501, curbs_Reason_not_worthwhile));
  EXPECT_OK(curbs_Coverage_set_traffic(city, 1, curbs_Traffic_start_to_end));
  EXPECT(is_only_left_over(city, 0, curbs_Reason_out_of_reach));
}

static void test_slivers(curbs_Coverage *city) {
  curbs_RunOptions options = {.yard = 10, .max_distance = 20000, .min_visit_length = 501};
  curbs_PlanOrProblem plan = curbs_Coverage_plan_runs(city, 100, &options);
  EXPECT(plan.kind == curbs_PlanOrProblem_ok && plan.ok.runs.size == 0);
  EXPECT(plan.ok.left_over.size == 1 && plan.ok.left_over.data[0].reason == curbs_Reason_too_short);
  curbs_drop_Plan(&plan.ok);

  // A run goes out for the right curb, and sweeps the sliver on its way home.
  curbs_Stretch right = {.street = 1, .side = curbs_Side_right, .from = 0, .to = 501};
  EXPECT_OK(curbs_Coverage_set_frequency(city, &right, 7));
  plan = curbs_Coverage_plan_runs(city, 100, &options);
  EXPECT(plan.kind == curbs_PlanOrProblem_ok && plan.ok.left_over.size == 0);
  EXPECT(plan.ok.runs.size == 1 && plan.ok.runs.data[0].length == 1001);
  curbs_drop_Plan(&plan.ok);

  options.min_visit_length = -1;
  plan = curbs_Coverage_plan_runs(city, 100, &options);
  EXPECT(plan.kind == curbs_PlanOrProblem_failed && plan.failed == curbs_Problem_bad_option);
}

static void test_saving(curbs_Coverage *city) {
  curbs_U8List saved = curbs_Coverage_save(city);
  curbs_CoverageOrProblem loaded = curbs_Coverage_load((curbs_Bytes){saved.data, saved.size});
  curbs_CoverageOrProblem cut = curbs_Coverage_load((curbs_Bytes){saved.data, saved.size - 1});
  curbs_drop_U8List(&saved);

  EXPECT(cut.kind == curbs_CoverageOrProblem_failed && cut.failed == curbs_Problem_unreadable);
  EXPECT(loaded.kind == curbs_CoverageOrProblem_ok);
  EXPECT(is_only_overdue(&loaded.ok, 100, left(1, 4000, 4500)));
  curbs_drop_Coverage(&loaded.ok);
}

static void test_refusals(curbs_Coverage *city) {
  EXPECT(is_refused(sweep(city, left(9, 0, 1), 100), curbs_Problem_unknown_street));
  EXPECT(is_refused(sweep(city, left(1, INT64_MIN, INT64_MAX), 100), curbs_Problem_outside_street));
  EXPECT(is_refused(curbs_Coverage_add_street(city, 2, INT64_MAX, 1, 2), curbs_Problem_bad_length));

  curbs_RunOptions options = {.yard = 99};
  curbs_PlanOrProblem plan = curbs_Coverage_plan_runs(city, 100, &options);
  EXPECT(plan.kind == curbs_PlanOrProblem_failed && plan.failed == curbs_Problem_unknown_junction);

  const char *expected = "there's no street with that id";
  curbs_Str message = curbs_Problem_message(curbs_Problem_unknown_street);
  EXPECT(message.size == strlen(expected) && memcmp(message.data, expected, message.size) == 0);
}

static void *read_repeatedly(void *city) {
  for (int i = 0; i < 1000; i++) {
    EXPECT(is_only_overdue(city, 100, left(1, 4000, 4500)));
    test_runs(city);
    test_saving(city);
  }
  return NULL;
}

static void test_readers_in_threads(curbs_Coverage *city) {
  pthread_t readers[4];
  for (int i = 0; i < 4; i++) EXPECT(pthread_create(&readers[i], NULL, read_repeatedly, city) == 0);
  for (int i = 0; i < 4; i++) EXPECT(pthread_join(readers[i], NULL) == 0);
}

static void run(void (*test)(curbs_Coverage *)) {
  curbs_Coverage city;
  make_city(&city);
  test(&city);
  curbs_drop_Coverage(&city);
}

int main(void) {
  run(test_sections);
  run(test_edits);
  run(test_missed_spots);
  run(test_trips);
  run(test_runs);
  run(test_left_over);
  run(test_slivers);
  run(test_saving);
  run(test_refusals);
  run(test_readers_in_threads);
}
