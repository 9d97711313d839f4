# Notes

README.md explains the words that are used here, and has all of the limits.

## Rules that must always hold
1. Splitting, joining or reversing streets never changes the total swept length, in whole
   centimeters.
2. No street edit moves history to the opposite physical curb, or changes which way traffic
   physically runs.
3. A late report never replaces a newer sweep date.
4. A skipped stretch stays overdue until it's actually covered. Neither a sweep next to it nor the
   rounding in a remeasurement removes it, though that can move its ends.
5. A call that's refused changes nothing.
6. A short gap in a round is a miss whenever that curb was due, and curb that a day's round swept is
   never listed as missed that day.
7. Every run can be driven as listed: unbroken from the yard back to it, within the limit, never
   against the traffic, and sweeping only curb that it can reach in that direction.
8. Every overdue centimeter is in a plan exactly once, in a run or left over, and no other curb is.
9. A sliver never makes a run drive any farther. Runs are routed, dropped and put in order as if the
   slivers weren't overdue.
10. A record that an earlier version could load still loads, with the same dates and frequencies.

## Other rules

### Streets
- A street that's been joined keeps the junction at its seam, so trips can still turn off there.
- The id of a street that was joined onto another may be used again.
- Setting a street's traffic makes no new map version. The streets in a save from before that
  setting are two-way.

### Reports and frequencies
- A report whose distances are equal is accepted, and covers nothing.
- A skipped stretch is overdue when its own frequency runs out, like any other curb. Relaxing or
  clearing its frequency can also end that.
- Curb with no frequency is never overdue or listed as missed, but its history is kept.

### Shared centimeters
- If the former centimeters that had a frequency all had the same one when the street shrank, their
  shared centimeter is swept once they all are, by any reports. It takes the oldest of their dates,
  unless its own is newer. That then counts like a report of it, on the map that the remeasurement
  made.
- A round that swept any part of a shared centimeter didn't miss it, and excuses its later misses.
  Otherwise rounding would make misses.

### Misses
- A gap between a sweep and the end of its street is a miss too, if it's short enough. Gaps are
  never judged across two streets.
- A late report's gaps are judged on the current map. So after a split or a join, it can lose a miss
  or gain one, compared with a prompt report. Dates aren't affected.
- A spot is missed at most once a day. A late report of that day's round takes the miss away.
- Once a day's round has been forgotten, a report of that day or an earlier one still dates its
  curb, but adds no misses. Otherwise the forgotten sweeps beside it would look like gaps.
- In a record that came from an early save, a report dated no later than that save's newest sweep
  still dates its curb and takes misses away, even if it's a repeat, but adds none.

### Return trips
- A trip has no upper size and no driving order. With a large `max_gap`, it can be a whole city.

### Runs
- Junctions at the same point of a street are one place, even if a remeasurement brought them there.
- A sweeper can turn, or turn round, at any junction. On a one-way street it sweeps either curb, but
  one each time through.
- From the yard, and after each sweep, a run goes to the nearest block side whose overdue curb no
  run has taken, and sweeps all of that curb. Nearest is by driving distance to where it enters the
  block. Ties go to the lower street id, then the left side, then the lower distance along it.
- A run only considers a side that it can sweep and still get home within its limit. When there's
  none, it drives home. It always takes a shortest way, and the same record gives the same plan.
- Runs are made until one would sweep nothing. Then those with less overdue curb than the least
  that's worthwhile are dropped, and no other run gets their curb.
- Runs are listed by the day on which their most overdue curb fell due, earliest first. Never swept
  is earliest of all, and ties stay in the order made.
- What's left over is in order of street, side and distance. It's "too short" if it's a sliver,
  whether or not a run could reach it, "not worthwhile" if its run was dropped, or else "out of
  reach". A plan's stretches are the overdue list's, cut at blocks' ends.

### Slivers
- Only a plan treats slivers differently from other overdue curb.
- Each goes to the first listed run that can sweep it in passing, and is listed on the first leg
  that can.
- On a one-way street, a leg takes none if it's there to sweep the other side, and if both sides
  have slivers, it takes the left. The rest wait for another time through, or are left over.
