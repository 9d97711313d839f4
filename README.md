# Curb Sweeping Coverage Map

A library for C that records when each centimeter of curb was last swept, and keeps that record
right as streets are split, joined, reversed and remeasured. It lists overdue stretches, joins
nearby ones into return trips, plans runs that a driver can follow, and finds the spots that
sweepers keep missing.

## Build it, and run the demo

```sh
stet release curbs.stet --lib c -o out
cc -O2 -iquote out hosts/c/demo.c out/curbs_rt.c out/libcurbs.a -pthread -o out/demo
out/demo
```
```text
5 stretches are overdue.
Return trip for 18.00 m of curb:
  Elm, left side, 24.00 to 30.00 m: never swept
  Oak, right side, 43.00 to 50.00 m: last swept on day 7
  North Oak, right side, 0.00 to 2.00 m: last swept on day 7
  North Oak, right side, 2.00 to 5.00 m: last swept on day 14
Missed repeatedly:
  Elm, left side, 24.00 to 30.00 m: 3 times

Driver's sheet for day 22, on map 6
Run 1 drives 400.00 m, and sweeps 13.00 m of curb:
1. Drive Elm from 200.00 to 0.00 m, and sweep
  Elm, left side, 24.00 to 30.00 m: never swept
2. Drive Oak from 0.00 to 50.00 m, and sweep
  Oak, right side, 43.00 to 50.00 m: last swept on day 7
3. Drive Pine from 0.00 to 150.00 m
Left over:
  North Oak, right side, 0.00 to 2.00 m: out of reach
  North Oak, right side, 2.00 to 5.00 m: out of reach
  Ash, right side, 0.00 to 0.30 m: too short
```

Start your own caller from [hosts/c/demo.c](hosts/c/demo.c). out/curbs.h documents every call.

## Using it

| To | Call `curbs_Coverage_…` |
|-|-|
| Start a record, or keep it between runs | `new`, `save`, `load` |
| Describe the map | `add_street`, `add_junction`, `set_traffic`, `map_version` |
| Edit it | `split`, `join`, `reverse`, `remeasure` |
| Say how often curb has to be swept | `set_frequency`, `clear_frequency` |
| Record a sweep | `report` |
| Find work | `overdue`, `return_trips`, `missed_spots` |
| Plan runs from the yard and back | `plan_runs` |
| Read the record | `sections`, `street_length`, `swept_length` |
| Keep it small | `forget_misses_before` |

- **Distances** are whole centimeters from a street's start, and left and right are as seen from
  there. Streets meet wherever you give them the same junction number.
- **Days** are numbers, counted from any date that you choose. Give all of a night shift one date.
  Weekly curb that was swept on day 100 is overdue from day 108, or at once if it was never swept.
- **Each report names the map version that it was measured on.** Note `map_version` when you give a
  map to the vehicles. Their reports then reach the right curb, whatever has been edited since.
  Reports may come in any order, and one that's repeated changes nothing.
- **A shared centimeter** is one that stands for several former ones, because its street was
  remeasured and shrank.
- **A miss** is a short gap in one day's sweeping of a curb, and you tell `new` how short. Set
  `is_return_trip` on a return trip's reports, so that the clean curb it passes isn't a miss.
- **A miss only counts if its curb was due.** With a frequency of n days, it wasn't if a regular
  round swept it in the n − 1 days before, even before the days that you ask about, and whenever
  that was reported. This goes by the frequency that it has now. A return trip excuses nothing.
- **Keep enough history.** A round that's forgotten excuses nothing. So to ask about misses from day
  d on, keep the rounds from day d − (n − 1), where n is your longest frequency. For weekly curb,
  give `forget_misses_before` no later day than d − 6.
- **A street is two-way** until `set_traffic` makes it one-way. Runs obey that, and trips ignore it.
- **A run** keeps going to the nearest block side that's worth a visit, for as long as it can still
  get home within your limit. NOTES.md has the exact rules. Once it's driven, report its stretches
  as a return trip, on the plan's `map_version`.
- **A sliver** is overdue curb on a block side that has less of it than your `min_visit_length`. A
  run only sweeps one that it's passing anyway, on a side that it can reach. The rest are left over
  as `too_short`. With a length of 0, there are none.
- **A call that's refused** returns a `curbs_Problem`, which `curbs_Problem_message` explains. A
  side or a traffic setting that's outside its enum, or running out of memory, aborts the program.
- **Free** the record and each list or plan that you get with its `curbs_drop_…` function. While a
  call changes a record, no other thread may use it.

For 20,000 streets, a year's 6 million reports take about 3 seconds, and each query or plan under
one. That test peaks at about 360 MB, including a save and a load. For one avenue of 10 km, five
years' 730,000 reports take under a second in any order. As 13 million short ones, with a driveway
every 10 m, they take about 6 seconds, or about twice what 100 short streets take. That still
grows with a curb's sections, to about three times with a driveway every 5 m.

## Limits, and what to do about them

**Mistakes**
- **No report, street or junction can be removed.** To undo one, load a save from before it.
- **After an earlier save is loaded, map versions are used again.** A report on a map that was lost
  could then sweep the wrong curb. So redo the lost edits, in the same order, before you give any
  report on those maps or make any other edit. To avoid it, save before you hand out a new map.
- **A date that's far ahead can't be undone.** Its curb isn't overdue until then, and forgetting
  past it ends all new misses, on every street. Take `today` from your own clock and not from the
  vehicle, and such a report is refused. If one got in, don't forget past it. Load a save from
  before it, and redo the edits and the other reports.
- **A side or a traffic setting that's outside its enum aborts the program,** and so does running
  out of memory. Check such values before you pass them in.

**Remeasured streets**
- **Each remeasurement rounds toward the street's start by under a centimeter, and that adds up.**
  Going from 10,000 to 10,001 cm and back 50 times moves a skipped stretch by 50 cm.
- **Some shared centimeters stay overdue until one report covers them whole.** That's so if their
  former centimeters had different frequencies or none had one, or if the street shrank before the
  library kept former curbs. Make 0 to 5,001 daily and the rest weekly, shrink the street from
  10,000 to 9,900 cm, and report each part on the earlier map. Then 4,950 to 4,951 is still overdue.
- **A missed spot can be a centimeter shorter at each end than the overdue curb there.** Sweeping
  part of a shared centimeter is enough to avoid a miss, but not to date it.
- **Each time that a street shrinks, the record keeps a copy of its sections for good,** for the
  sake of late reports. So remeasuring every street every day makes the record large and slow.

**Misses**
- **A row of cars that's longer than the longest miss is never a miss.** Nor is a curb that got no
  sweep at all that day, as when it's parked solid. Both do become overdue.
- **A repeated report can add a miss to a record from an early save.** An early save is one from
  before the library noted forgotten rounds, or one from before one-way streets in which a street
  had shrunk. It can't tell a repeat from a new report, so `load` stops reports up to its newest
  sweep from adding misses. A repeat can still add one if it's dated after that sweep, or if a
  version in between saved the record again, since `load` may then not recognize it. So don't give
  such a record the reports that it has already had.

**Plans**
- **Runs are made nearest first.** So a plan can drop curb that another grouping would have made
  worthwhile, even curb that a kept run passes. It's left over as `not_worthwhile`. To have it
  swept, plan again with a lower `min_length`, or add it to a driver's sheet yourself.
- **A sliver that no run passes waits until the visit length is lowered.** So plan now and then with
  a lower `min_visit_length`, or 0. Edits can make slivers, as when a remeasurement carries a
  frequency one centimeter past a junction. Look at a street's `sections` after you remeasure it,
  and put such a centimeter right with `set_frequency` or `clear_frequency`.

## What's proved

These hold for every call that returns, on any record that was built by these calls or loaded.

**Edits**
- Splitting, joining or reversing never changes the total swept length. Every centimeter keeps its
  sweep date, its frequency, and the rounds that swept or missed it, on the same physical curb, and
  no curb is added.
- Each street's start and end follow its edits, and two streets are only joined if the second starts
  where the first ends.
- No edit changes which way traffic physically runs, and two streets are only joined if theirs is
  the same. A new street is two-way. `set_traffic` changes just that street's setting, and no date,
  frequency, miss or map version.
- Remeasuring a street can't make overdue curb vanish, but can move it by under a centimeter each
  time. Other streets don't change.
- Each remeasured centimeter stands for one or more old ones, at the same place on the same side. It
  takes the date and frequency of the one that's overdue first. A round swept it if it swept all of
  them, and not if it swept none, and the same goes for a miss.
- A new street is blank, and no earlier report lands on it. Adding a street or a junction changes
  no other date, frequency or miss.

**Reports and frequencies**
- A report is accepted exactly when it fits the map that it names and isn't dated after today.
- It sweeps all of the physical curb that it was measured on and nothing else, whatever has been
  edited since. Where a street has shrunk, it always sweeps a centimeter if it covered all of the
  old ones that went into it, and never if it covered none.
- If it covered some, it can only date that centimeter if all of the old ones that had a frequency
  are on record as swept that day or later, and never after its own day. That it does so whenever
  it can is only tested, and so is keeping that record right.
- No report replaces a newer sweep date.
- A report only records or takes away misses of its own day, and a return trip does neither. It only
  takes them from centimeters that it swept at least part of. It only adds them on the same side,
  and no farther from those than the `longest_miss` that you gave `new`.
- Only those centimeters go on record as swept by that day's round, which is what can excuse a later
  miss. None does for a return trip, or for a round that has been forgotten.
- Once `load` has found that an early save can't tell a repeat from a new report, no report up to
  the day that it noted adds a miss. Finding such saves, and their newest sweep, is only tested.
- Setting or clearing a frequency changes just that stretch's frequency, and no date or miss.
- Forgetting misses drops just those before the given day, and no date or frequency. A report of a
  round that was dropped adds no misses.
- A call that's refused changes nothing.

**Answers**
- Curb with a frequency of n days is overdue exactly when it was never swept, or was last swept more
  than n days ago. Waiting never clears it, and nor does reporting a sweep that old.
- `overdue` lists each overdue centimeter once, and no other. `sections` lists each centimeter of a
  street once. Both give its true date and frequency.
- `missed_spots` lists each centimeter that has enough recorded misses once, and no other. It
  counts a miss exactly when the centimeter has a frequency of n days, and no round on record swept
  it in the n − 1 days before. A spot's `times` is the count of its worst centimeter.
- A trip has only overdue curb, no centimeter is counted twice, and its length is right and is at
  least `min_length`. If that's 0, no overdue curb is left out.

**Plans**
- A plan is refused exactly when no street has the yard's junction, or a length is negative. It
  gives the current map version.
- Every overdue centimeter is in it exactly once, in a run or left over, and no other curb is. Each
  stretch has its true date and frequency.
- Each leg is one whole block, and never goes against the traffic. It only sweeps curb of that
  block, all on one side, and on a two-way street that's the side on its right.
- A run's distance driven and length of curb are the totals of its legs. That length, which includes
  slivers, is at least `min_length`.
- A sliver never makes a run drive any farther. The proved part is that adding slivers to finished
  runs doesn't change their routes or order, or take other curb from them. That those routes were
  chosen without regard to slivers is only tested.
- A stretch that's marked too short is shorter than `min_visit_length`. So if that's 0, none is.
  That all of its block side's overdue curb adds up to less than that is only tested.

## What's only tested

These have examples, and are compared on random histories with a plain model that keeps a record for
every centimeter. The histories have every call that changes a record, and refusals of them.

- Which gaps become misses. The proofs would allow a round to add none.
- That a junction partway along a street is where you put it, and follows the street's edits. What's
  proved of a plan's blocks and yard takes the recorded junctions as right.
- Which stretches share a trip, and that a trip that's long enough is kept.
- Which junctions are one place, which sides a run sweeps and in what order, that it takes shortest
  ways, and why curb is left over. The proofs would allow a plan to leave everything over.
- That runs are routed, dropped and ordered just as if the slivers weren't overdue, and so that a
  visit length of 0 changes no plan. The proofs would allow a run to go out for a sliver.
- Which leg sweeps each sliver, and that the rest are marked too short. The proofs would allow a run
  to pass them all by.
- The order of each list, that no section is empty, and that neighboring centimeters make one
  section or spot where they can.
- What a remeasurement does where the old centimeters tie, or a round swept or missed only some.
- That late reports which together cover a shrunken centimeter sweep it, with their oldest date. The
  proofs would allow it to stay overdue.
- That a report that's repeated after edits changes nothing, and that a round that skipped nothing
  has no misses after them.
- Which `Problem` a refused call returns.
- That a record loads as it was saved. Examples also load and use saves from earlier versions.

That calls don't panic or run forever is only tested too, and so is the C interface.

## What's checked at run time

`load` checks the checksum, and the rules that the proofs rely on, such as that the logged edits
lead to the saved streets, that no street is too long, that each junction lies on its street, and
that each former curb has its logged length. It refuses a record that breaks one.

`plan_runs` checks that each run is unbroken from the yard back to it, and within its limit. Only a
bug in the library could break that, and it would abort the program.

## What's where

| Path | What it has |
|-|-|
| curbs.stet, curbs.tests | The calls, their claims, and examples of each |
| src/street.stet, strip.stet, status.stet | Sweep dates and frequencies along a street's curbs |
| src/diary.stet, round.stet, marks.stet | Each day's sweeping, and the misses in it |
| src/saved_diary.stet, early_saves.stet | How that's saved, and what early saves left out |
| src/edit_log.stet, scale.stet, places.stet | Stretches, and carrying them between maps |
| src/former_curbs.stet | Curbs as they were before they shrank, for late reports to finish |
| src/*_lemmas.stet, proofs/ | Lemmas about those, and proofs that took a long search |
| src/trips.stet | Return trips |
| src/traffic.stet, blocks.stet | One-way streets, and the ways to drive and sweep each block |
| src/router.stet, runs.stet | Choosing each run's route, and making a plan of those |
| tests/ | The model, the random histories, and examples of the finer rules |
| hosts/c/, test/hosts.sh | The demo, the tests in C, and the script that runs them |
