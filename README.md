# Curb Sweeping Coverage Map

Street sweepers miss bits of curb wherever cars are parked, and the city's street map keeps changing
under their records. This library, which a C program calls, remembers when each centimeter of curb
was last swept. It keeps that record right as streets are split, joined, reversed and remeasured.

You tell it about your streets, how often each curb has to be swept, and what the sweepers covered.
It lists the curb that's overdue, joins nearby stretches into return trips, plans runs that a driver
can follow, and finds the spots that keep being missed. It's written in Stet, whose compiler has
proved many of its rules. The sections below say which are proved, and which are only tested.

## A first example

This program is [hosts/c/example.c](hosts/c/example.c).

```c
// Records a sweep, edits the street, and lists what's overdue.
#include <inttypes.h>
#include <stdio.h>
#include <stdlib.h>

#include "curbs.h"

enum { ELM = 1, TODAY = 100 };

static void check(curbs_NothingOrProblem result) {
  if (result.kind == curbs_NothingOrProblem_ok) return;
  curbs_Str message = curbs_Problem_message(result.failed);
  fprintf(stderr, "%.*s\n", (int)message.size, message.data);
  exit(1);
}

int main(void) {
  // A gap of up to 20 m in a day's sweeping will count as a miss.
  curbs_CoverageOrProblem made = curbs_Coverage_new(2000);
  if (made.kind != curbs_CoverageOrProblem_ok) return 1;
  curbs_Coverage *city = &made.ok;

  // Elm runs for 100 m from junction 10 to 20, and its right curb has to be swept every 7 days.
  curbs_Stretch curb = {.street = ELM, .side = curbs_Side_right, .from = 0, .to = 10000};
  check(curbs_Coverage_add_street(city, ELM, 10000, 10, 20));
  check(curbs_Coverage_set_frequency(city, &curb, 7));

  // A sweeper covers all but the last 6 m, where a van is parked.
  curbs_Report report = {
    .stretch = {.street = ELM, .side = curbs_Side_right, .from = 0, .to = 9400},
    .day = TODAY,
    .map_version = curbs_Coverage_map_version(city),
  };
  check(curbs_Coverage_report(city, &report, TODAY));

  // The city's map now measures Elm from its other end.
  check(curbs_Coverage_reverse(city, ELM));

  curbs_SectionList overdue = curbs_Coverage_overdue(city, TODAY);
  for (size_t i = 0; i < overdue.size; i++) {
    curbs_Stretch stretch = overdue.data[i].stretch;
    printf("Street %" PRId64 " is overdue on the %s, from %" PRId64 " to %" PRId64 " cm.\n",
           stretch.street, stretch.side == curbs_Side_left ? "left" : "right",
           stretch.from, stretch.to);
  }
  curbs_drop_SectionList(&overdue);
  curbs_drop_Coverage(city);
}
```

To build the library and run the example, give these commands in this folder.

```sh
stet build --lib c curbs.stet -o out
cc -O2 -iquote out hosts/c/example.c out/curbs_rt.c out/libcurbs.a -pthread -o out/example
out/example
```

It prints the curb where the van stood. Since the street was reversed, that's now at its start, and
on the left.

```text
Street 1 is overdue on the left, from 0 to 600 cm.
```

The header out/curbs.h documents every call. [hosts/c/demo.c](hosts/c/demo.c) is a longer example,
which is built the same way. It takes late reports, and [prints](test/demo.expected) return trips,
missed spots and a driver's sheet. For a library to ship, use `stet release` in place of
`stet build`. That takes some minutes, since it checks the proofs first.

## Using it

| To | Call `curbs_Coverage_…` |
|-|-|
| Start a record, or store it | `new`, `save`, `load` |
| Describe the map | `add_street`, `add_junction`, `set_traffic`, `map_version` |
| Edit it | `split`, `join`, `reverse`, `remeasure` |
| Say how often curb has to be swept | `set_frequency`, `clear_frequency` |
| Record a sweep | `report` |
| Find work | `overdue`, `return_trips`, `missed_spots` |
| Plan runs from the yard and back | `plan_runs` |
| Read the record | `sections`, `street_length`, `swept_length` |
| Keep it small | `forget_misses_before` |

A call that's refused returns a `curbs_Problem`, which `curbs_Problem_message` explains. Free the
record, and each list or plan that you get, with its `curbs_drop_…` function. While a call changes a
record, no other thread may use it.

**Places and days.** Distances are whole centimeters from a street's start, and left and right are
as seen from there. A *stretch* is the curb between two distances, and a *section* is a stretch that
has one sweep date and one frequency. Streets meet wherever you give them the same junction number.
Days are numbers, counted from any date that you choose. Give all of a night shift one date. Weekly
curb that was swept on day 100 is overdue from day 108, and curb that was never swept is overdue as
soon as it has a frequency.

**Reports and edits.** Adding or editing a street makes a new version of the map, and each report
names the version that it was measured on. So note `map_version` when you give a map to the
vehicles. Their reports then reach the right curb, whatever has been edited since. Reports may come
in any order, and one that's repeated changes nothing, except in an early save (see the limits).
When a street is remeasured and shrinks, some of its centimeters are *shared*, which means that
they stand for several *former* ones.

**Misses.** A *round* is one day's regular sweeping, and a *miss* is a short gap in it. You tell
`new` how short. Set `is_return_trip` on the reports of a drive that only aims at certain spots, so
that the clean curb it passes isn't a miss. A miss only counts if its curb was due, by the frequency
that it has now. For example, a round that sweeps weekly curb *excuses* misses there for the next
six days, whenever it's reported. A return trip excuses nothing, and nor does a round that's been
forgotten. So to ask about misses from day d on, give `forget_misses_before` no later day than
d − (n − 1), where n is your longest frequency.

**Trips and runs.** A *trip* is a group of overdue stretches that are near each other along the
streets. You say how near, and how much curb makes a trip worthwhile. A *run* is a route from the
yard and back, in *legs* that each drive one *block*, from a junction to the next. It keeps going to
the nearest side of a block that's worth a visit, for as long as it can still get home within your
limit. Runs obey one-way streets, and trips ignore them. Once a run is driven, report its stretches
as a return trip, on the plan's `map_version`.

**Slivers.** If all of the overdue curb on one side of a block adds up to less than your
`min_visit_length`, its stretches are *slivers*. A run only sweeps one that it's passing anyway, on
a side that it can reach. The rest are left over as `too_short`. With a length of 0, there are none.

[NOTES.md](NOTES.md) has the finer rules, such as how ties are broken.

**Speed.** For 20,000 streets, a year's 6 million reports take about 3 seconds, and each query or
plan under one. That test peaks at about 360 MB, including a save and a load. For one avenue of
10 km, five years' 730,000 reports take under a second in any order. As 13 million short ones, with
a driveway every 10 m, they take about 6 seconds, or about twice what 100 short streets take. That
grows with a curb's sections, to about three times with a driveway every 5 m.

## Limits, and what to do about them

**Mistakes**
- **No report, street or junction can be removed.** To undo one, load a save from before it.
- **After an earlier save is loaded, map versions are used again.** A report on a map that was lost
  could then sweep the wrong curb. So redo the lost edits, in the same order, before you give any
  report on those maps or make any other edit. To avoid it, save before you hand out a new map.
- **A date that's far ahead can't be undone.** Its curb isn't overdue until then, and forgetting
  past it ends all new misses, on every street. Take `today` from your own clock and not from the
  vehicle, and such a report is refused. If one got in, don't forget past it. Load a save from
  before it, and redo the edits and the other reports.
- **A side or a traffic setting that's outside its enum aborts the program,** and so does running
  out of memory. Check such values before you pass them in.

**Remeasured streets**
- **Each remeasurement rounds toward the street's start by under a centimeter, and that adds up.**
  Going from 10,000 to 10,001 cm and back 50 times moves a skipped stretch by 50 cm.
- **Some shared centimeters stay overdue until one report covers them whole.** That's so if their
  former centimeters had different frequencies or none had one, or if the street shrank before the
  library kept former curbs. Make 0 to 5,001 daily and the rest weekly, shrink the street from
  10,000 to 9,900 cm, and report each part on the earlier map. Then 4,950 to 4,951 is still overdue.
- **A missed spot can be a centimeter shorter at each end than the overdue curb there.** Sweeping
  part of a shared centimeter is enough to avoid a miss, but not to date it.
- **Each time that a street shrinks, the record keeps a copy of its sections for good,** for the
  sake of late reports. So remeasuring every street every day makes the record large and slow.

**Misses**
- **A row of cars that's longer than the longest miss is never a miss.** Nor is a curb that got no
  sweep at all that day, as when it's parked solid. Both do become overdue.
- **A repeated report can add a miss to a record from an early save.** An early save is one from
  before the library noted forgotten rounds, or one from before one-way streets in which a street
  had shrunk. It can't tell a repeat from a new report, so `load` stops reports up to its newest
  sweep from adding misses. A repeat can still add one if it's dated after that sweep, or if a
  version in between saved the record again, since `load` may then not recognize it. So don't give
  such a record the reports that it has already had.

**Plans**
- **Runs are made nearest first.** So a plan can drop curb that another grouping would have made
  worthwhile, even curb that a kept run passes. It's left over as `not_worthwhile`. To have it
  swept, plan again with a lower `min_length`, or add it to a driver's sheet yourself.
- **A sliver that no run passes waits until the visit length is lowered.** So plan now and then with
  a lower `min_visit_length`, or 0. Edits can make slivers, as when a remeasurement carries a
  frequency one centimeter past a junction. Look at a street's `sections` after you remeasure it,
  and put such a centimeter right with `set_frequency` or `clear_frequency`.

## What's proved

The compiler has proved these rules for every call that returns, whatever its input, on any record
that was built by these calls or loaded. It has also proved that a call that's refused changes
nothing.

**Edits**
- Splitting, joining or reversing never changes the total swept length. Every centimeter keeps its
  sweep date, its frequency, and the rounds that swept or missed it, on the same physical curb, and
  no curb is added.
- A street starts and ends at the right junctions after each edit, and two streets are only joined
  if the second starts where the first ends.
- No edit changes which way traffic physically runs, and two streets are only joined if theirs is
  the same. A new street is two-way. Making a street one-way changes no other street's traffic, and
  no date, frequency or miss.
- Remeasuring a street can't make overdue curb vanish, but can move it by under a centimeter each
  time. Other streets don't change.
- After a remeasurement, each centimeter stands for one or more former ones, at the same place on
  the same side. It takes the date and frequency of the one that's overdue first. Each round is on
  record as having done to it what it did to one of them.
- A new street has no dates or frequencies, and no report on an earlier map lands on it. Adding a
  street or a junction changes no other date, frequency or miss.

**Sweep dates and frequencies**
- A report is accepted exactly when it fits the map that it names and isn't dated after today.
- It lands on the physical curb that it was measured on, whatever has been edited since. It sweeps
  each centimeter that it covered whole, and none that it didn't touch.
- A report that covers only part of a shared centimeter can't hide curb that was skipped. It only
  gives that centimeter a date if all of the former ones that had a frequency are on record as swept
  that recently, and the date is never later than the report's.
- No report replaces a newer sweep date.
- Setting or clearing a frequency changes just that stretch's frequency, and no date or miss.

**Misses**
- A round's report puts each centimeter that it touches on record as swept that day, and so takes
  away that day's miss there. It does that nowhere else.
- Any miss that it adds is of its own day, on the same curb, and no farther from what it touched
  than the longest miss that you gave `new`.
- A return trip neither adds, takes away nor excuses a miss. The same goes for a report of a round
  that has been forgotten.
- Forgetting drops just the rounds before the day that you give, and no date or frequency.
- Once `load` has recognized an early save and noted its newest sweep, no report up to that day adds
  a miss.

**Answers**
- Curb with a frequency of n days is overdue exactly when it was never swept, or was last swept more
  than n days ago. Waiting never clears it, and nor does reporting a sweep that old.
- `overdue` lists each overdue centimeter once, and no other. `sections` lists each centimeter of a
  street once. Both give its true date and frequency.
- `missed_spots` lists each centimeter that has enough recorded misses once, and no other. It
  counts a miss exactly when the centimeter has a frequency of n days, and no round on record swept
  it in the n − 1 days before. A spot's `times` is the count of its worst centimeter.
- A trip has only overdue curb, and no centimeter is in the trips twice. A trip's length is right,
  and is at least your `min_length`. If that's 0, no overdue curb is left out.

**Plans**
- A plan is refused exactly when no street has the yard's junction, or one of the three lengths that
  you give is negative. It names the current map version.
- Every overdue centimeter is in it exactly once, in a run or left over, and no other curb is. Each
  stretch has its true date and frequency.
- Each leg is one whole block, and never goes against the traffic. It only sweeps curb of that
  block, all on one side, and on a two-way street that's the side on its right.
- A run's distance driven and length of curb are the totals of its legs. That length, which includes
  slivers, is at least your `min_length`.
- Slivers are added to the runs after their routes are chosen, and adding them changes no route and
  takes no other curb from a run.
- A stretch that's left over as too short is shorter than your `min_visit_length`.

## What's only tested

These have examples, and are tried on random histories of calls. Most are compared there with a
plain model that keeps a record for every centimeter. The histories have every call that changes a
record, and refusals of them.

- The tests check which gaps become misses. The proofs would allow a round to add none.
- They check that late reports which together cover a shared centimeter sweep it, with their oldest
  date, and that the record of its former centimeters is kept right. The proofs would allow it to
  stay overdue.
- They check what a shared centimeter gets if its former ones are overdue from the same day, or if a
  round swept or missed only some of them.
- They check that a report that's repeated after edits changes nothing, and that a round that
  skipped nothing has no misses after them.
- They check that a junction partway along a street is where you put it, and follows the street's
  edits. What's proved of a plan takes the recorded junctions as right.
- They check which stretches share a trip, and that a trip that's long enough is kept.
- They check which junctions are one place, which curb a run sweeps and in what order, that it takes
  the shortest ways, and why curb is left over. The proofs would allow a plan to leave it all over.
- They check which curb is a sliver, that routes are chosen, dropped and ordered without regard to
  slivers, and which leg sweeps each one. The proofs would allow a run to go out for a sliver, or to
  pass them all by.
- They check the order of each list, that no section is empty, and that neighboring centimeters make
  one section or spot where they can.
- They check which `curbs_Problem` a refused call returns.
- They check that a record loads as it was saved, that saves from earlier versions load, and that
  `load` recognizes an early save and finds its newest sweep.

That calls don't abort or run forever is only tested too, and so is the C interface.

## What's checked on every call

`load` checks the checksum, and the rules that the proofs rely on. For example, the saved edits have
to lead to the saved streets, no street may be too long, and each junction has to lie on its street.
It refuses a record that breaks one.

`plan_runs` checks that each run is unbroken from the yard back to it, and within its limit. Only a
bug in the library could break that, and it would abort the program.

## Working on the library

`stet prove --thorough` checks the proofs, and `stet test --thorough --scripts` runs all of the
tests. The rules that are proved are the `claim` lines in the code.

| Path | What it has |
|-|-|
| curbs.stet | The record, and the rules that every call keeps |
| src/calls/ | The calls with their claims, the terms that those use, and the steps of a report |
| src/saving/ | Saving and loading. saved_record.stet lists the layouts, and what mustn't be renamed |
| src/places.stet, report.stet | Stretches and reports |
| src/street.stet, strip.stet, status.stet | Sweep dates and frequencies along a street's curbs |
| src/diary.stet, round.stet, marks.stet | Each day's round |
| src/missed_spots.stet | Counting the misses in those |
| src/edit_log.stet, carrying.stet, scale.stet | The map's edits, and carrying reports through them |
| src/former_curbs.stet | How late reports date a shared centimeter |
| src/trips.stet | Return trips |
| src/traffic.stet, blocks.stet | One-way streets, and the ways to drive and sweep each block |
| src/router.stet, runs.stet | Choosing each run's route, and making a plan of those |
| src/*_lemmas.stet, proofs/ | Lemmas, and proofs that took a long search |
| saved/ | Stet's own history of the saved types, which `stet accept` writes |
| tests/ | A file for each subject, such as misses.tests, and against_model.tests for the model |
| tests/helpers/ | The streets that examples start from, the model, and the random histories |
| src/*.tests | Tests of one module's insides |
| hosts/c/, test/ | The examples and tests in C, and the scripts that run them |
