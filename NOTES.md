# Notes

## Open questions
- **May rounding leave a swept centimeter overdue?** Shrink a street from 10,000 to 9,900 cm, and
  report 0 to 5,001 and 5,001 to 10,000 on the old map: 4,950 to 4,951 stays overdue. Rounding the
  other way would clear a centimeter that really was skipped. To get both right, the record would
  have to keep partial sweeps for each earlier map. Until then, merge reports that touch.
- **May remeasuring move history?** Each one rounds toward the street's start by under a centimeter,
  and that adds up. Going from 10,000 to 10,001 cm and back moves a skipped stretch by 1 cm, and
  doing that 50 times moves it by 50. Rounding to the nearest would end that bias, but the edits in
  saved records would have to keep the old rule.
- **What is a miss?** The C program only reports what was swept, so a miss is inferred: a short gap
  in one day's sweeping of a curb. The caller says how long such a gap can be. So a longer row of
  cars, or a block that's parked solid, is never a miss. Reporting planned routes would mend that.
- **On which map should a late report's gaps be judged?** Here it's the current one. After a split
  or a join, a late report can lose a miss or gain one, compared with a prompt one. Dates aren't
  affected. The alternative is to carry that day's other sweeps back to the report's own map.
- **Should mistakes be undoable?** No report, street or junction can be removed. If a report's day
  and the caller's `today` are both far ahead, its curb isn't overdue until then, and the only cure
  is an earlier save. Taking a report back would mean keeping every date that it replaced.
- **Is a skipped stretch overdue at once?** Here it's overdue when its own frequency runs out, like
  any other curb. Relaxing or clearing its frequency can also end that.
- **Which map was a late report measured on?** A street may have been reversed or split since. So
  each report names a map version, and the C program has to keep that number with its vehicle data.
- **What are "nearby" and "worthwhile"?** The caller gives both as lengths. A trip has no upper size
  and no driving order, since the spec says nothing of shifts or one-way streets. With a large
  `max_gap`, a whole city can be one trip.

## Rules that must always hold
1. Splitting, joining or reversing streets never changes the total swept length, in whole
   centimeters.
2. No street edit moves history to the opposite physical curb.
3. A late report never replaces a newer sweep date.
4. A skipped stretch stays overdue until it's actually covered. Neither a sweep next to it nor the
   rounding in a remeasurement removes it, though that can move its ends (see above).
5. A call that's refused changes nothing.
6. Curb that a day's round swept is never listed as missed that day.

## Other rules
- A report is refused whole if it's dated after today, or runs past the end of its street on the
  map that it names. One whose distances are equal is accepted, and covers nothing.
- A gap between a sweep and the end of its street is a miss too, if it's short enough.
- Gaps are never judged across two streets. A curb that got no sweep at all that day wasn't missed,
  though it does become overdue.
- A report that's repeated changes nothing, whatever has been edited since.
- A spot is missed at most once a day. A late report of that day's round takes the miss away, and
  a return trip doesn't.
- Once a day's round has been forgotten, a report of that day or an earlier one still dates its
  curb, but adds no misses. Otherwise the forgotten sweeps beside it would look like gaps.
- Curb with no frequency is never overdue or listed as missed, but its history is kept.
- When a street shrinks, a centimeter that stands for several old ones takes the date and frequency
  of the one that's overdue first. A late report has to cover all of them to sweep it.
- Such a centimeter wasn't missed if the round swept any part of it, so rounding makes no misses.
- A street that's been joined keeps the junction at its seam, so trips can still turn off there.
- The id of a street that was joined onto another may be used again.
