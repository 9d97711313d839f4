// A small caller. It sweeps two streets for three weeks, edits the map, and asks what's left to do.
#include <inttypes.h>
#include <stdio.h>
#include <stdlib.h>

#include "curbs.h"

enum { METER = 100, WEEK = 7, TODAY = 22, YARD = 1 };
enum { ELM, OAK, NORTH_OAK, PINE, ASH };
static const char *const street_names[] = {"Elm", "Oak", "North Oak", "Pine", "Ash"};
static const char *const reasons[] = {
  [curbs_Reason_out_of_reach] = "out of reach",
  [curbs_Reason_not_worthwhile] = "not worthwhile",
  [curbs_Reason_too_short] = "too short",
};

static void stop(curbs_Problem problem) {
  curbs_Str message = curbs_Problem_message(problem);
  fprintf(stderr, "%.*s\n", (int)message.size, message.data);
  exit(1);
}

static void check(curbs_NothingOrProblem result) {
  if (result.kind == curbs_NothingOrProblem_failed) stop(result.failed);
}

static curbs_Stretch right_curb(int64_t street, int from_meter, int to_meter) {
  return (curbs_Stretch){
    .street = street, .side = curbs_Side_right, .from = from_meter * METER, .to = to_meter * METER,
  };
}

// Adds a street of 200 m, whose right curb has to be swept every week.
static void add_street(curbs_Coverage *city, int64_t street, int64_t start, int64_t end) {
  curbs_Stretch curb = right_curb(street, 0, 200);
  check(curbs_Coverage_add_street(city, street, 200 * METER, start, end));
  check(curbs_Coverage_set_frequency(city, &curb, WEEK));
}

// Reports one round. A van is always parked on Elm, and 12 m of cars on Oak begin at `cars_at`.
static void report_round(curbs_Coverage *city, int32_t day, int64_t map_version, int cars_at) {
  curbs_Stretch swept[] = {
    right_curb(ELM, 0, 170), right_curb(ELM, 176, 200),
    right_curb(OAK, 0, cars_at), right_curb(OAK, cars_at + 12, 200),
  };
  for (size_t i = 0; i < sizeof swept / sizeof *swept; i++) {
    curbs_Report report = {.stretch = swept[i], .day = day, .map_version = map_version};
    check(curbs_Coverage_report(city, &report, TODAY));
  }
}

static void print_stretch(curbs_Stretch stretch) {
  printf("  %s, %s side, %.2f to %.2f m", street_names[stretch.street],
         stretch.side == curbs_Side_left ? "left" : "right",
         (double)stretch.from / METER, (double)stretch.to / METER);
}

static void print_sections(curbs_SectionList sections) {
  for (size_t i = 0; i < sections.size; i++) {
    curbs_I32OrNone last_swept = sections.data[i].status.last_swept;
    print_stretch(sections.data[i].stretch);
    if (last_swept.is_some) printf(": last swept on day %" PRId32 "\n", last_swept.value);
    else printf(": never swept\n");
  }
}

static void print_overdue(const curbs_Coverage *city) {
  curbs_SectionList overdue = curbs_Coverage_overdue(city, TODAY);
  printf("%zu stretches are overdue.\n", overdue.size);
  curbs_drop_SectionList(&overdue);
}

static void print_trips(const curbs_Coverage *city) {
  curbs_TripOptions options = {.max_gap = 100 * METER, .min_length = 10 * METER};
  curbs_TripListOrProblem trips = curbs_Coverage_return_trips(city, TODAY, &options);
  if (trips.kind == curbs_TripListOrProblem_failed) stop(trips.failed);

  for (size_t i = 0; i < trips.ok.size; i++) {
    printf("Return trip for %.2f m of curb:\n", (double)trips.ok.data[i].length / METER);
    print_sections(trips.ok.data[i].sections);
  }
  curbs_drop_TripList(&trips.ok);
}

static void print_missed_spots(const curbs_Coverage *city) {
  curbs_MissQuery query = {.first_day = 0, .last_day = TODAY, .min_times = 3};
  curbs_MissedSpotListOrProblem spots = curbs_Coverage_missed_spots(city, &query);
  if (spots.kind == curbs_MissedSpotListOrProblem_failed) stop(spots.failed);

  printf("Missed repeatedly:\n");
  for (size_t i = 0; i < spots.ok.size; i++) {
    print_stretch(spots.ok.data[i].stretch);
    printf(": %" PRId64 " times\n", spots.ok.data[i].times);
  }
  curbs_drop_MissedSpotList(&spots.ok);
}

static void print_run(size_t number, curbs_Run run) {
  printf("Run %zu drives %.2f m, and sweeps %.2f m of curb:\n", number,
         (double)run.distance / METER, (double)run.length / METER);
  for (size_t i = 0; i < run.legs.size; i++) {
    curbs_Leg leg = run.legs.data[i];
    printf("%zu. Drive %s from %.2f to %.2f m%s\n", i + 1, street_names[leg.street],
           (double)leg.enters_at / METER, (double)leg.leaves_at / METER,
           leg.sections.size > 0 ? ", and sweep" : "");
    print_sections(leg.sections);
  }
}

static void print_drivers_sheet(const curbs_Coverage *city) {
  curbs_RunOptions options = {
    .yard = YARD, .max_distance = 600 * METER, .min_length = 10 * METER, .min_visit_length = METER,
  };
  curbs_PlanOrProblem plan = curbs_Coverage_plan_runs(city, TODAY, &options);
  if (plan.kind == curbs_PlanOrProblem_failed) stop(plan.failed);

  printf("\nDriver's sheet for day %d, on map %" PRId64 "\n", TODAY, plan.ok.map_version);
  for (size_t i = 0; i < plan.ok.runs.size; i++) print_run(i + 1, plan.ok.runs.data[i]);

  if (plan.ok.left_over.size > 0) printf("Left over:\n");
  for (size_t i = 0; i < plan.ok.left_over.size; i++) {
    curbs_LeftOver left = plan.ok.left_over.data[i];
    print_stretch(left.section.stretch);
    printf(": %s\n", reasons[left.reason]);
  }
  curbs_drop_Plan(&plan.ok);
}

int main(void) {
  curbs_CoverageOrProblem made = curbs_Coverage_new(20 * METER);
  if (made.kind == curbs_CoverageOrProblem_failed) stop(made.failed);
  curbs_Coverage *city = &made.ok;

  // Elm runs from the yard to junction 2, where Oak starts.
  add_street(city, ELM, YARD, 2);
  add_street(city, OAK, 2, 3);
  int64_t sweepers_map = curbs_Coverage_map_version(city);
  report_round(city, 7, sweepers_map, 120);
  report_round(city, 14, sweepers_map, 40);

  // The map changes before the third round's data comes in.
  check(curbs_Coverage_reverse(city, ELM));
  check(curbs_Coverage_split(city, OAK, 50 * METER, 4, NORTH_OAK));
  report_round(city, 21, sweepers_map, 43);

  // Pine is a new one-way street, from the cut in Oak back to the yard.
  check(curbs_Coverage_add_street(city, PINE, 150 * METER, 4, YARD));
  check(curbs_Coverage_set_traffic(city, PINE, curbs_Traffic_start_to_end));

  // Ash is a new dead end by the yard. Its sweeper started logging 30 cm late.
  add_street(city, ASH, YARD, 5);
  curbs_Report late_start = {
    .stretch = right_curb(ASH, 0, 200), .day = 21, .map_version = curbs_Coverage_map_version(city),
  };
  late_start.stretch.from = 30;
  check(curbs_Coverage_report(city, &late_start, TODAY));

  print_overdue(city);
  print_trips(city);
  print_missed_spots(city);
  print_drivers_sheet(city);
  curbs_drop_Coverage(city);
}
