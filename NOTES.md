# Notes

## Open questions
- **What is a miss?** The C program only reports what was swept, so a miss is inferred: a short gap
  in one day's sweeping of a curb. The caller says how long such a gap can be.
- **Is a skipped stretch overdue at once?** Here it's overdue when its own frequency runs out, like
  any other curb. Relaxing or clearing its frequency can also end that.
- **Which map was a late report measured on?** A street may have been reversed or split since. So
  each report names a map version, and the C program has to keep that number with its vehicle data.
- **What are "nearby" and "worthwhile"?** The caller gives both as lengths. A trip has no upper size
  and no driving order, since the spec says nothing of shifts or one-way streets.

## Rules that must always hold
1. Splitting, joining or reversing streets never changes the total swept length, in whole
   centimeters.
2. No street edit moves history to the opposite physical curb.
3. A late report never replaces a newer sweep date.
4. A skipped stretch stays overdue until it's actually covered. Neither a sweep next to it nor the
   rounding in a remeasurement clears it.
5. A call that's refused changes nothing.

## Other rules
- A report is refused whole if it's dated after today, or runs past the end of its street on the
  map that it names. One whose distances are equal is accepted, and covers nothing.
- A report can't be taken back.
- A gap between a sweep and the end of its street is a miss too, if it's short enough.
- Gaps are judged on the map that's current when the report arrives, and never across two streets.
  A curb that got no sweep at all that day wasn't missed, though it does become overdue.
- A report that's repeated changes nothing, whatever has been edited since.
- A spot is missed at most once a day. A late report of that day's round takes the miss away, and
  a return trip doesn't.
- Once a day's round has been forgotten, a report of that day or an earlier one still dates its
  curb, but adds no misses. Otherwise the forgotten sweeps beside it would look like gaps.
- Curb with no frequency is never overdue or listed as missed, but its history is kept.
- When a street shrinks, a centimeter that stands for several old ones takes the date and frequency
  of the one that's overdue first. A late report has to cover all of them to sweep it, so two late
  reports that only touch can leave one centimeter overdue between them.
- Such a centimeter wasn't missed if the round swept any part of it, so rounding makes no misses.
- A street that's been joined keeps the junction at its seam, so trips can still turn off there.
- The id of a street that was joined onto another may be used again.
