// Times years of reports on an avenue of 10 km, against the same curb as 100 short streets.
#include <time.h>

#include "curbs.h"
#include "expect.h"

enum { LENGTH = 1000000, SHORT_STREETS = 100, BLOCK = 5000, CAR = 500, LONGEST_MISS = 600 };

// How the avenue is swept. Each day, both sides are swept apart from a car in each block.
typedef struct {
  int32_t days;
  // The first 70% of each lot is daily, and the rest is a driveway.
  int64_t lot;
  // How many reports a block's sweeping comes in.
  int64_t pieces;
  // Whether the cars park somewhere else each day, which leaves many dates along the curb.
  bool do_cars_move;
  // Whether the streets have shrunk since the map that the reports are on.
  bool is_remeasured;
} Work;

// The avenue, as a number of streets that are all the same length.
typedef struct {
  curbs_Coverage city;
  int64_t streets;
} Avenue;

static double seconds(void) { return (double)clock() / CLOCKS_PER_SEC; }

// Takes distances along the whole avenue, which have to be on the same street.
static curbs_Stretch stretch(const Avenue *avenue, curbs_Side side, int64_t from, int64_t to) {
  int64_t length = LENGTH / avenue->streets, street = from / length, start = street * length;
  return (curbs_Stretch){.street = street, .side = side, .from = from - start, .to = to - start};
}

static Avenue new_avenue(Work work, int64_t streets) {
  curbs_CoverageOrProblem made = curbs_Coverage_new(LONGEST_MISS);
  EXPECT(made.kind == curbs_CoverageOrProblem_ok);
  Avenue avenue = {.city = made.ok, .streets = streets};
  for (int64_t id = 0; id < streets; id++) {
    EXPECT_OK(curbs_Coverage_add_street(&avenue.city, id, LENGTH / streets, id, id + 1));
  }

  for (curbs_Side side = curbs_Side_left; side <= curbs_Side_right; side++) {
    for (int64_t at = 0; at < LENGTH; at += work.lot) {
      curbs_Stretch curb = stretch(&avenue, side, at, at + work.lot * 7 / 10);
      EXPECT_OK(curbs_Coverage_set_frequency(&avenue.city, &curb, 1));
    }
  }

  for (int64_t id = 0; work.is_remeasured && id < streets; id++) {
    EXPECT_OK(curbs_Coverage_remeasure(&avenue.city, id, LENGTH / streets * 99 / 100));
  }
  return avenue;
}

// Blocks are numbered by day, then by side, and then along the avenue.
static void sweep_block(Avenue *avenue, Work work, int64_t number) {
  int64_t start = number % (LENGTH / BLOCK) * BLOCK, round = number / (LENGTH / BLOCK);
  int64_t piece = (BLOCK - CAR) / work.pieces;
  int64_t car = work.do_cars_move ? number * 7919 % 1009 % work.pieces : 0;
  for (int64_t i = 0; i < work.pieces; i++) {
    int64_t at = start + i * piece + (i < car ? 0 : CAR);
    curbs_Report report = {
      .stretch = stretch(avenue, round % 2, at, at + piece),
      .day = 1 + round / 2,
      .map_version = avenue->streets,
    };
    EXPECT_OK(curbs_Coverage_report(&avenue->city, &report, work.days));
  }
}

// The two records take turns, so that a busy machine slows both of them alike. Returns the swept
// length, which has to be the same in both.
static int64_t compare_with_short_streets(Work work) {
  Avenue avenues[] = {new_avenue(work, 1), new_avenue(work, SHORT_STREETS)};
  double times[] = {0, 0};
  int64_t turn = 2 * LENGTH / BLOCK;
  for (int64_t first = 0; first < work.days * turn; first += turn) {
    for (int i = 0; i < 2; i++) {
      double start = seconds();
      for (int64_t next = first; next < first + turn; next++) sweep_block(&avenues[i], work, next);
      times[i] += seconds() - start;
    }

    // The tenth of a second allows for noise in the first turns.
    EXPECT(times[0] < 3 * times[1] + 0.1);
  }

  printf("%6.2f s  on one street, and %.2f s on short ones\n", times[0], times[1]);
  int64_t swept_length = curbs_Coverage_swept_length(&avenues[0].city);
  EXPECT(curbs_Coverage_swept_length(&avenues[1].city) == swept_length);
  for (int i = 0; i < 2; i++) curbs_drop_Coverage(&avenues[i].city);
  return swept_length;
}

// Draws a job of about 300,000 reports.
static Work any_work(void) {
  int64_t lots[] = {1000, 2500, 10000}, pieces[] = {1, 3, 9, 18};
  Work work = {.lot = lots[rand() % 3]};
  work.pieces = pieces[rand() % 4];
  work.days = 750 / work.pieces;
  work.do_cars_move = rand() % 2;
  work.is_remeasured = rand() % 2;
  return work;
}

int main(void) {
  // However the curb is swept, it shouldn't matter much that it's all one street.
  for (int i = 0; i < 12; i++) compare_with_short_streets(any_work());

  // A vehicle logs once a second for five years, and there's a driveway every 10 m.
  EXPECT(compare_with_short_streets((Work){.days = 1825, .lot = 1000, .pieces = 18}) == 1800000);
}
