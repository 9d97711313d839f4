# Notes

## Open questions
- **What is a miss?** The C program only reports what was swept, so a miss is inferred: a short gap
  in one day's sweeping of a curb. The caller says how long such a gap can be.
- **Is a skipped stretch overdue at once?** Here it's overdue when its own frequency runs out, like
  any other curb. Relaxing or clearing its frequency can also end that.
- **Which map was a late report measured on?** A street may have been reversed or split since. So
  each report names a map version, and the C program has to keep that number with its vehicle data.
- **What are "nearby" and "worthwhile"?** The caller gives both as lengths. A trip has no upper size
  and no driving order, since the spec says nothing of shifts or one-way streets.

## Rules that must always hold
1. Splitting, joining or reversing streets never changes the total swept length, in whole
   centimeters.
2. No street edit moves history to the opposite physical curb.
3. A late report never replaces a newer sweep date.
4. A skipped stretch stays overdue until it's actually covered. Neither a sweep next to it nor the
   rounding in a remeasurement clears it.
5. A call that's refused changes nothing.
