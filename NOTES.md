# Notes

## Open questions
- Should a repeat add no miss if an early save was since loaded and saved by a version that has
  one-way streets? Such a save looks like any other of that version's. Covering it would stop late
  reports from adding misses in all of those too, so for now it isn't covered.
- Should a round that swept only part of a shrunken centimeter excuse its later misses? For now it
  does, or rounding would make misses. So a missed spot can be a centimeter shorter at each end than
  the overdue curb there.

## Rules that must always hold
1. Splitting, joining or reversing streets never changes the total swept length, in whole
   centimeters.
2. No street edit moves history to the opposite physical curb.
3. A late report never replaces a newer sweep date.
4. A skipped stretch stays overdue until it's actually covered. Neither a sweep next to it nor the
   rounding in a remeasurement removes it, though that can move its ends (see Known limits).
5. A call that's refused changes nothing.
6. Curb that a day's round swept is never listed as missed that day.
7. Every run can be driven as listed: unbroken from the yard back to it, within the limit, never
   against the traffic, and sweeping only curb that it can reach in that direction.
8. Every overdue centimeter is in a plan exactly once, in a run or left over, and no other curb is.
9. No street edit changes which way traffic physically runs.
10. A sliver never makes a run drive any farther.
11. With a visit length of 0, nothing is a sliver, so a plan is just what the rules under Runs give.
12. A short gap in a round is a miss whenever that curb was due.
13. A record that an earlier version could load still loads, with the same dates and frequencies.

## Other rules

### Reports, misses and trips
- Each report names the map version that it was measured on, so the C program has to keep that
  number with its vehicle data.
- A miss is inferred: it's a gap in one day's sweeping of a curb, no longer than the caller says.
- A late report's gaps are judged on the current map. So after a split or a join, it can lose a miss
  or gain one, compared with a prompt report. Dates aren't affected.
- A skipped stretch is overdue when its own frequency runs out, like any other curb. Relaxing or
  clearing its frequency can also end that.
- For return trips, the caller gives "nearby" and "worthwhile" as lengths. A trip has no upper size
  and no driving order, and ignores one-way streets. With a large `max_gap`, it can be a whole city.
- A report is refused whole if it's dated after today, or runs past the end of its street on the
  map that it names. One whose distances are equal is accepted, and covers nothing.
- A gap between a sweep and the end of its street is a miss too, if it's short enough.
- Gaps are never judged across two streets. A curb that got no sweep at all that day wasn't missed,
  though it does become overdue.
- A report that's repeated changes nothing, whatever has been edited since. In a record from an
  early save, it may take a miss away.
- A spot is missed at most once a day. A late report of that day's round takes the miss away, and
  a return trip doesn't.
- Once a day's round has been forgotten, a report of that day or an earlier one still dates its
  curb, but adds no misses. Otherwise the forgotten sweeps beside it would look like gaps.
- Some early saves can't tell a repeat from a new report: any from before forgotten rounds were
  noted, and any from before one-way streets in which a street had shrunk. In a record that came
  from one, a report dated no later than that save's newest sweep still dates its curb and takes
  misses away, but adds none.
- Curb with no frequency is never overdue or listed as missed, but its history is kept.
- When a street shrinks, a centimeter that stands for several old ones takes the date and frequency
  of the one that's overdue first.
- If those that had a frequency then all had the same one, it's swept once they all are, by any
  reports. It takes the oldest of their dates, unless its own is newer. That then counts like a
  report of it, on the map that the remeasurement made.
- If their frequencies differed or none had one, a single late report has to cover all of them. So
  does one across a remeasurement in a record from before former curbs were kept.
- Such a centimeter wasn't missed if the round swept any part of it, so rounding makes no misses.
- A street that's been joined keeps the junction at its seam, so trips can still turn off there.
- The id of a street that was joined onto another may be used again.

### One-way streets
- A street is two-way until it's set otherwise, as are those in records from before the setting.
  Setting it makes no new map version.
- Both parts of a split street keep its setting, and reversing a street turns the setting round. A
  join is refused if the two settings differ.

### Runs
- A block is the part of a street between neighboring junctions, including those partway along it.
  Junctions at the same point of a street are one place, even if a remeasurement brought them there.
- A sweeper drives whole blocks, and can turn, or turn round, at any junction. On a two-way street
  it sweeps the curb on its right. On a one-way street it sweeps either, but one each time through.
- From the yard, and after each sweep, a run goes to the nearest block side whose overdue curb no
  run has taken, and sweeps all of that curb. Nearest is by driving distance to where it enters the
  block. Ties go to the lower street id, then the left side, then the lower distance along it.
- A run only considers a side that it can sweep and still get home within its limit. When there's
  none, it drives home. It always takes a shortest way, and the same record gives the same plan.
- Runs are made until one would sweep nothing. Then those with less overdue curb than the least
  that's worthwhile are dropped, and no other run gets their curb.
- Runs are listed by the day on which their most overdue curb fell due, earliest first. Never swept
  is earliest of all, and ties stay in the order made.
- What's left over is in order of street, side and distance. It's "too short" if it's a sliver,
  whether or not a run could reach it, "not worthwhile" if its run was dropped, or else "out of
  reach". A plan's stretches are the overdue list's, cut at blocks' ends.
- A plan is refused if the yard is on no street, or any of its three lengths is negative.

### Slivers
- If all of a block side's overdue curb adds up to less than the caller's visit length, its
  stretches are slivers. Only a plan treats them differently from other overdue curb.
- Runs are routed, dropped and put in order as if the slivers weren't overdue.
- A run that's kept then sweeps the slivers that it drives past. They're listed on that leg, and
  count toward the run's length. Each goes to the first listed run that can sweep it, on the first
  leg that can.
- A leg still sweeps one side at most. On a two-way street, it only takes the slivers on its right.
  On a one-way street, it takes none if it's there to sweep the other side, and if both sides have
  slivers, it takes the left. The rest wait for another time through, or are left over.

### Known limits
- Rounding can leave a swept centimeter overdue where two frequencies meet. Make 0 to 5,001 daily
  and the rest weekly, shrink the street from 10,000 to 9,900 cm, and report each part on the old
  map: 4,950 to 4,951 stays overdue, until one report covers it.
- Each remeasurement rounds toward the street's start by under a centimeter, and that adds up. Going
  from 10,000 to 10,001 cm and back 50 times moves a skipped stretch by 50 cm.
- A row of cars that's longer than the longest miss is never a miss, nor is a block parked solid.
- No report, street or junction can be removed. README.md has the other limits.
