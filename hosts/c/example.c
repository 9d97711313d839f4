// Records a sweep, edits the street, and lists what's overdue.
#include <inttypes.h>
#include <stdio.h>
#include <stdlib.h>

#include "curbs.h"

enum { ELM = 1, TODAY = 100 };

static void check(curbs_NothingOrProblem result) {
  if (result.kind == curbs_NothingOrProblem_ok) return;
  curbs_Str message = curbs_Problem_message(result.failed);
  fprintf(stderr, "%.*s\n", (int)message.size, message.data);
  exit(1);
}

int main(void) {
  // A gap of up to 20 m in a day's sweeping will count as a miss.
  curbs_CoverageOrProblem made = curbs_Coverage_new(2000);
  if (made.kind != curbs_CoverageOrProblem_ok) return 1;
  curbs_Coverage *city = &made.ok;

  // Elm runs for 100 m from junction 10 to 20, and its right curb has to be swept every 7 days.
  curbs_Stretch curb = {.street = ELM, .side = curbs_Side_right, .from = 0, .to = 10000};
  check(curbs_Coverage_add_street(city, ELM, 10000, 10, 20));
  check(curbs_Coverage_set_frequency(city, &curb, 7));

  // A sweeper covers all but the last 6 m, where a van is parked.
  curbs_Report report = {
    .stretch = {.street = ELM, .side = curbs_Side_right, .from = 0, .to = 9400},
    .day = TODAY,
    .map_version = curbs_Coverage_map_version(city),
  };
  check(curbs_Coverage_report(city, &report, TODAY));

  // The city's map now measures Elm from its other end.
  check(curbs_Coverage_reverse(city, ELM));

  curbs_SectionList overdue = curbs_Coverage_overdue(city, TODAY);
  for (size_t i = 0; i < overdue.size; i++) {
    curbs_Stretch stretch = overdue.data[i].stretch;
    printf("Street %" PRId64 " is overdue on the %s, from %" PRId64 " to %" PRId64 " cm.\n",
           stretch.street, stretch.side == curbs_Side_left ? "left" : "right",
           stretch.from, stretch.to);
  }
  curbs_drop_SectionList(&overdue);
  curbs_drop_Coverage(city);
}
