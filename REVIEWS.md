# Reviews

## 2027-01-08, at 873b958
One bug, which is about time. No wrong answer, lost data or abort was seen. Lengths are in
centimeters unless they have a unit.

### Bug: a long street's reports take minutes unless they come oldest first
- **Input.** Five years of daily sweeping on a 10 km avenue, with a parked car every 50 m. Call
  `new(600)` and `add_street(1, 1000000, 1, 2)`. Then for each day from 1,825 down to 1, each side,
  and each `a` of 0, 5,000 and so on to 995,000, report `a + 500` to `a + 5000` as a regular round,
  on map 1, with `today` 1,825. That's 730,000 reports.
- **Right answer.** A few seconds. Reports "may come in any order", and the same ones take 1.7 s
  oldest first.
- **What it did.** It took 160 s. Oldest first, but all of the left side before the right, it took
  40 s. All three saves have the same size and checksum, so only the time is wrong.
- **How far it reaches.** It takes a long history on one street, as when an archive is first loaded.
  One year of that avenue takes 4.2 s newest first, against 0.4 s. As 100 streets of 100 m, all five
  years take 2.5 s. A year of daily rounds on both sides of the 50 km street in hosts/c/long_street.c
  took 42 s oldest first. Newest first, it was stopped after more than five minutes.

### What was tried
All of it went through the release build, from C.
- 42,000 random histories against a new model, with sanitizers on in the caller. They had every
  edit, late and repeated reports, reused ids, forgetting, saving and loading, and the extreme ids
  and days. Sections, overdue curb, missed spots and trips all agreed.
- 630,000 plans against that model, each driven leg by leg. They had slivers, one-way streets,
  loops, many ties, junctions at one point, and the longest streets and limits. All agreed.
- Plans for 20,000 streets as grids, a strip, a tree, a ring and outskirts, with many limits and two
  visit lengths. The slowest took about a second, for 4 million legs.
- Saves that were empty, cut short at each byte, doubled or had a bit flipped. All were refused. Of a
  million that were altered and given a true checksum, 64,000 loaded, and none of those aborted a
  later call. A 343 MB record saved and loaded in 2 s.
- Four threads reading one record, and the README's commands for the demo.

### For the owner to decide
Each of these was seen. They're within the rules in NOTES.md, but could hurt a user.
1. **Should a run sweep a sliver across the street?** This is the open question in NOTES.md, and
   it's common. In a grid of 1,800 two-way blocks where half of the passes began late and half met a
   car, the runs swept 334 slivers. They left 262 more in blocks that they drove through. The ticket
   as written has those swept.
2. **Should a sliver ever be old enough for a visit?** One that no run passes is left over in every
   plan. A map edit can also make slivers. With a visit length of 100, a run goes out for 5,000 to
   5,180. Split the street at 5,090 and join it again, and no run does.
3. **Should a run that's reported in full clear all of its curb?** Plan a run for 5,001 to 5,501,
   shrink the street from 10,000 to 9,900, and report the run on the plan's map. 4,950 to 4,951 and
   5,445 to 5,446 stay overdue, and are then slivers. This is the known limit on rounding, but
   merging reports doesn't avoid it.
4. **Should a report from a map that was lost be refused?** Version numbers are used again after an
   earlier save is loaded. Save at version 1, reverse a street of 10,000, and give the vehicles
   version 2. Load the save, add another street, and reverse the first again. Their report of its
   right curb at 0 to 3,000 is accepted, and sweeps its left curb at 7,000 to 10,000.
5. **Should a report be removable?** Give 20270108 by mistake as both its day and `today`, and its
   curb is never overdue again. The only cure is an earlier save, which risks item 4.
6. **Are these the misses that you want?** The longest miss here is 2,000.
   - A row of cars 2,001 long that's there every week is never listed.
   - Nor is one car at 4,500 to 5,000, if 5,000 to 6,600 has no frequency and is skipped with it.
   - A vehicle that always starts logging 30 late is listed, at 0 to 30.
   - A report of 0 to 9,400 on a street of 10,000 loses its miss if it arrives after a split at 9,400.
7. **Is the drift from remeasuring acceptable?** Going from 10,000 to 10,001 and back 50 times moved
   a skipped stretch from 5,000 to 4,950, as NOTES.md says.
