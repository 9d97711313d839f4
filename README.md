# Curb Sweeping Coverage Map

A library for C that records when each centimeter of curb was last swept, and keeps that record
right as streets are split, joined, reversed and remeasured. It lists overdue stretches, joins
nearby ones into return trips, and finds the spots that sweepers keep missing.

## Build it, and run the demo

```sh
stet release curbs.stet --lib c -o out
cc -O2 -iquote out hosts/c/demo.c out/curbs_rt.c out/libcurbs.a -pthread -o out/demo
out/demo
```
```text
4 stretches are overdue.
Return trip for 18.00 m of curb:
  Elm, left side, 24.00 to 30.00 m: never swept
  Oak, right side, 43.00 to 50.00 m: last swept on day 7
  North Oak, right side, 0.00 to 2.00 m: last swept on day 7
  North Oak, right side, 2.00 to 5.00 m: last swept on day 14
Missed repeatedly:
  Elm, left side, 24.00 to 30.00 m: 3 times
```

Start your own caller from [hosts/c/demo.c](hosts/c/demo.c). out/curbs.h documents every call.

## Using it

| To | Call `curbs_Coverage_…` |
|-|-|
| Start a record, or keep it between runs | `new`, `save`, `load` |
| Describe the map | `add_street`, `add_junction`, `map_version` |
| Edit it | `split`, `join`, `reverse`, `remeasure` |
| Say how often curb has to be swept | `set_frequency`, `clear_frequency` |
| Record a sweep | `report` |
| Find work | `overdue`, `return_trips`, `missed_spots` |
| Read the record | `sections`, `street_length`, `swept_length` |
| Keep it small | `forget_misses_before` |

- **Distances** are whole centimeters from a street's start, and left and right are as seen from
  there. Streets meet wherever you give them the same junction number.
- **Days** are numbers, counted from any date that you choose. Give all of a night shift one date.
  Weekly curb that was swept on day 100 is overdue from day 108, or at once if it was never swept.
- **Each report names the map version that it was measured on.** Note `map_version` when you give a
  map to the vehicles. Their reports then reach the right curb, whatever has been edited since.
- **A miss** is a short gap in one day's sweeping of a curb, and you tell `new` how short. Set
  `is_return_trip` on a return trip's reports, so that the clean curb it passes isn't a miss.
- **A call that's refused** returns a `curbs_Problem`, which `curbs_Problem_message` explains. A
  side that's neither left nor right, or running out of memory, aborts the program.
- **Free** the record and each list that you get with its `curbs_drop_…` function. While a call
  changes a record, no other thread may use it.

For 20,000 streets, a year's 6 million reports take about 4 seconds, and each query under one. That
run peaks at about 320 MB, including a save and a load.

## What's proved

These hold for every call that returns.

- Splitting, joining or reversing never changes the total swept length. Every centimeter keeps its
  sweep date, its frequency and its misses, on the same physical curb.
- No report replaces a newer sweep date, whichever map it was measured on.
- A valid report on the current map is accepted, and sweeps all of its stretch and nothing else.
- `overdue` lists every centimeter that's overdue, and no other. The comparison of dates that
  defines "overdue" is only tested.
- After a remeasurement, each old centimeter's scaled position on the same side is overdue no later
  than it would have been. So rounding can't clear a skipped stretch.
- Changing a frequency or forgetting misses changes no sweep date.
- A call that's refused changes nothing.

## What's only tested

Where a report on an earlier map lands, the rest of what remeasuring does, which gaps are misses and
how they're counted, return trips, and saving and loading. Each has examples, and is compared on
random histories with a plain model that keeps a record for every centimeter. That calls don't
panic is only tested too, and so is the C interface.

## What's where

| Path | What it has |
|-|-|
| curbs.stet, curbs.tests | The calls, their claims, and examples of each |
| src/street.stet, strip.stet, status.stet | Sweep dates and frequencies along a street's curbs |
| src/diary.stet, marks.stet | Each day's sweeping, and the misses in it |
| src/edit_log.stet, scale.stet, places.stet | Stretches, and carrying them from one map to another |
| src/trips.stet | Return trips |
| tests/ | The model, and the comparison with it |
| hosts/c/, test/hosts.sh | The demo, the tests in C, and the script that runs them |
