// Times years of reports on an avenue of 10 km, in different orders, and against the same curb as
// 100 short streets.
#include <string.h>

#include "curbs.h"
#include "expect.h"
#include "timer.h"

enum { LENGTH = 1000000, SHORT_STREETS = 100, BLOCK = 5000, CAR = 500, LONGEST_MISS = 600 };
enum { BLOCKS = LENGTH / BLOCK };

// How the avenue is swept. Each day, both sides are swept apart from a car in each block.
typedef struct {
  int32_t days;
  // The first 70% of each lot is daily, and the rest is a driveway.
  int64_t lot;
  // How many reports a block's sweeping comes in.
  int64_t pieces;
  // Whether the cars park somewhere else each day, which leaves many dates along the curb.
  bool do_cars_move;
  // Whether the streets have shrunk since the map that the reports are on.
  bool is_remeasured;
} Work;

// The avenue, as a number of streets that are all the same length.
typedef struct {
  curbs_Coverage city;
  int64_t streets;
} Avenue;

// Takes distances along the whole avenue, which have to be on the same street.
static curbs_Stretch stretch(const Avenue *avenue, curbs_Side side, int64_t from, int64_t to) {
  int64_t length = LENGTH / avenue->streets, street = from / length, start = street * length;
  return (curbs_Stretch){.street = street, .side = side, .from = from - start, .to = to - start};
}

static Avenue new_avenue(Work work, int64_t streets) {
  curbs_CoverageOrProblem made = curbs_Coverage_new(LONGEST_MISS);
  EXPECT(made.kind == curbs_CoverageOrProblem_ok);
  Avenue avenue = {.city = made.ok, .streets = streets};
  for (int64_t id = 0; id < streets; id++) {
    EXPECT_OK(curbs_Coverage_add_street(&avenue.city, id, LENGTH / streets, id, id + 1));
  }

  for (curbs_Side side = curbs_Side_left; side <= curbs_Side_right; side++) {
    for (int64_t at = 0; at < LENGTH; at += work.lot) {
      curbs_Stretch curb = stretch(&avenue, side, at, at + work.lot * 7 / 10);
      EXPECT_OK(curbs_Coverage_set_frequency(&avenue.city, &curb, 1));
    }
  }

  for (int64_t id = 0; work.is_remeasured && id < streets; id++) {
    EXPECT_OK(curbs_Coverage_remeasure(&avenue.city, id, LENGTH / streets * 99 / 100));
  }
  return avenue;
}

// Blocks are numbered by day, then by side, and then along the avenue.
static void sweep_block(Avenue *avenue, Work work, int64_t number) {
  int64_t start = number % BLOCKS * BLOCK, round = number / BLOCKS;
  int64_t piece = (BLOCK - CAR) / work.pieces;
  int64_t car = work.do_cars_move ? number * 7919 % 1009 % work.pieces : 0;
  for (int64_t i = 0; i < work.pieces; i++) {
    int64_t at = start + i * piece + (i < car ? 0 : CAR);
    curbs_Report report = {
      .stretch = stretch(avenue, round % 2, at, at + piece),
      .day = 1 + round / 2,
      .map_version = avenue->streets,
    };
    EXPECT_OK(curbs_Coverage_report(&avenue->city, &report, work.days));
  }
}

// The two records take turns, so that a busy machine slows both of them alike. Returns the swept
// length, which has to be the same in both.
static int64_t compare_with_short_streets(Work work) {
  Avenue avenues[] = {new_avenue(work, 1), new_avenue(work, SHORT_STREETS)};
  double times[] = {0, 0};
  int64_t turn = 2 * BLOCKS;
  for (int64_t first = 0; first < work.days * turn; first += turn) {
    for (int i = 0; i < 2; i++) {
      double start = seconds();
      for (int64_t next = first; next < first + turn; next++) sweep_block(&avenues[i], work, next);
      times[i] += seconds() - start;
    }

    // The tenth of a second allows for noise in the first turns.
    EXPECT(times[0] < 3 * times[1] + 0.1);
  }

  printf("%6.2f s  on one street, and %.2f s on short ones\n", times[0], times[1]);
  int64_t swept_length = curbs_Coverage_swept_length(&avenues[0].city);
  EXPECT(curbs_Coverage_swept_length(&avenues[1].city) == swept_length);
  for (int i = 0; i < 2; i++) curbs_drop_Coverage(&avenues[i].city);
  return swept_length;
}

// Draws a job of about 300,000 reports.
static Work any_work(void) {
  int64_t lots[] = {1000, 2500, 10000}, pieces[] = {1, 3, 9, 18};
  Work work = {.lot = lots[rand() % 3]};
  work.pieces = pieces[rand() % 4];
  work.days = 750 / work.pieces;
  work.do_cars_move = rand() % 2;
  work.is_remeasured = rand() % 2;
  return work;
}

enum { DAYS = 1825, REPORTS = DAYS * 2 * BLOCKS };

// Each order gives the number of the block that's reported at a place in it.
typedef int64_t Order(int64_t place);

static int64_t oldest_first(int64_t place) { return place; }

static int64_t newest_first(int64_t place) {
  return (DAYS - 1 - place / (2 * BLOCKS)) * 2 * BLOCKS + place % (2 * BLOCKS);
}

static int64_t days_shuffled(int64_t place) {
  return place / (2 * BLOCKS) * 1009 % DAYS * 2 * BLOCKS + place % (2 * BLOCKS);
}

static int64_t left_side_first(int64_t place) {
  return (place / BLOCKS % DAYS * 2 + place / BLOCKS / DAYS) * BLOCKS + place % BLOCKS;
}

static int64_t drawn_order[REPORTS];

static int64_t as_drawn(int64_t place) { return drawn_order[place]; }

// Cuts the reports into batches, and shuffles those. Each is then given forward or backward.
static void draw_order(int64_t batch) {
  for (int64_t first = 0; first < REPORTS; first += batch) {
    int64_t other = rand() % (first / batch + 1) * batch;
    bool is_backward = rand() % 2;
    for (int64_t i = 0; i < batch; i++) {
      drawn_order[first + i] = drawn_order[other + i];
      drawn_order[other + i] = first + (is_backward ? batch - 1 - i : i);
    }
  }
}

// Reports five years of blocks, one report to each, and returns the saved record.
static curbs_U8List save_in_order(Order *order) {
  Work work = {.days = DAYS, .lot = LENGTH, .pieces = 1};
  Avenue avenue = new_avenue(work, 1);
  double start = seconds();
  for (int64_t place = 0; place < REPORTS; place++) {
    sweep_block(&avenue, work, order(place));
    if (place % 1000 == 0) EXPECT(seconds() - start < 10);
  }

  printf("%6.2f s  for 730,000 reports\n", seconds() - start);
  EXPECT(curbs_Coverage_swept_length(&avenue.city) == 1800000);
  curbs_U8List saved = curbs_Coverage_save(&avenue.city);
  curbs_drop_Coverage(&avenue.city);
  return saved;
}

static void compare_with_oldest_first(Order *order, curbs_U8List expected) {
  curbs_U8List saved = save_in_order(order);
  EXPECT(saved.size == expected.size && memcmp(saved.data, expected.data, saved.size) == 0);
  curbs_drop_U8List(&saved);
}

static void compare_orders(void) {
  curbs_U8List expected = save_in_order(oldest_first);
  int64_t batches[] = {1, 20, BLOCKS, REPORTS / 5};
  for (int i = 0; i < 4; i++) {
    draw_order(batches[i]);
    compare_with_oldest_first(as_drawn, expected);
  }

  compare_with_oldest_first(newest_first, expected);
  compare_with_oldest_first(days_shuffled, expected);
  compare_with_oldest_first(left_side_first, expected);
  curbs_drop_U8List(&expected);
}

int main(void) {
  compare_orders();

  // However the curb is swept, it shouldn't matter much that it's all one street.
  for (int i = 0; i < 12; i++) compare_with_short_streets(any_work());

  // A vehicle logs once a second for five years, and there's a driveway every 10 m.
  EXPECT(compare_with_short_streets((Work){.days = 1825, .lot = 1000, .pieces = 18}) == 1800000);
}
