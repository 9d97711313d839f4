# Reviews

The three bugs below have since been fixed. So have question 3 of the first review and question 1
of the second. The owner settled the other questions, and the behavior that they describe stands.

## 2027-01-08, at 873b958
One bug, which is about time. No wrong answer, lost data or abort was seen. Lengths are in
centimeters unless they have a unit.

### Bug: a long street's reports take minutes unless they come oldest first
- **Input.** Five years of daily sweeping on a 10 km avenue, with a parked car every 50 m. Call
  `new(600)` and `add_street(1, 1000000, 1, 2)`. Then for each day from 1,825 down to 1, each side,
  and each `a` of 0, 5,000 and so on to 995,000, report `a + 500` to `a + 5000` as a regular round,
  on map 1, with `today` 1,825. That's 730,000 reports.
- **Right answer.** A few seconds. Reports "may come in any order", and the same ones take 1.7 s
  oldest first.
- **What it did.** It took 160 s. Oldest first, but all of the left side before the right, it took
  40 s. All three saves have the same size and checksum, so only the time is wrong.
- **How far it reaches.** It takes a long history on one street, as when an archive is first loaded.
  One year of that avenue takes 4.2 s newest first, against 0.4 s. As 100 streets of 100 m, all five
  years take 2.5 s. A year of daily rounds on both sides of the 50 km street in hosts/c/long_street.c
  took 42 s oldest first. Newest first, it was stopped after more than five minutes.

### What was tried
All of it went through the release build, from C.
- 42,000 random histories against a new model, with sanitizers on in the caller. They had every
  edit, late and repeated reports, reused ids, forgetting, saving and loading, and the extreme ids
  and days. Sections, overdue curb, missed spots and trips all agreed.
- 630,000 plans against that model, each driven leg by leg. They had slivers, one-way streets,
  loops, many ties, junctions at one point, and the longest streets and limits. All agreed.
- Plans for 20,000 streets as grids, a strip, a tree, a ring and outskirts, with many limits and two
  visit lengths. The slowest took about a second, for 4 million legs.
- Saves that were empty, cut short at each byte, doubled or had a bit flipped. All were refused. Of a
  million that were altered and given a true checksum, 64,000 loaded, and none of those aborted a
  later call. A 343 MB record saved and loaded in 2 s.
- Four threads reading one record, and the README's commands for the demo.

### For the owner to decide
Each of these was seen. They're within the rules in NOTES.md, but could hurt a user.
1. **Should a run sweep a sliver across the street?** This is the open question in NOTES.md, and
   it's common. In a grid of 1,800 two-way blocks where half of the passes began late and half met a
   car, the runs swept 334 slivers. They left 262 more in blocks that they drove through. The ticket
   as written has those swept.
2. **Should a sliver ever be old enough for a visit?** One that no run passes is left over in every
   plan. A map edit can also make slivers. With a visit length of 100, a run goes out for 5,000 to
   5,180. Split the street at 5,090 and join it again, and no run does.
3. **Should a run that's reported in full clear all of its curb?** Plan a run for 5,001 to 5,501,
   shrink the street from 10,000 to 9,900, and report the run on the plan's map. 4,950 to 4,951 and
   5,445 to 5,446 stay overdue, and are then slivers. This is the known limit on rounding, but
   merging reports doesn't avoid it.
4. **Should a report from a map that was lost be refused?** Version numbers are used again after an
   earlier save is loaded. Save at version 1, reverse a street of 10,000, and give the vehicles
   version 2. Load the save, add another street, and reverse the first again. Their report of its
   right curb at 0 to 3,000 is accepted, and sweeps its left curb at 7,000 to 10,000.
5. **Should a report be removable?** Give 20270108 by mistake as both its day and `today`, and its
   curb is never overdue again. The only cure is an earlier save, which risks item 4.
6. **Are these the misses that you want?** The longest miss here is 2,000.
   - A row of cars 2,001 long that's there every week is never listed.
   - Nor is one car at 4,500 to 5,000, if 5,000 to 6,600 has no frequency and is skipped with it.
   - A vehicle that always starts logging 30 late is listed, at 0 to 30.
   - A report of 0 to 9,400 on a street of 10,000 loses its miss if it arrives after a split at 9,400.
7. **Is the drift from remeasuring acceptable?** Going from 10,000 to 10,001 and back 50 times moved
   a skipped stretch from 5,000 to 4,950, as NOTES.md says.

## 2027-01-08, at 31b1fc5
A second look at the same code, where the first didn't go. Two more bugs, and both are narrow: one is
about time, and the other needs a save from an early version. No lost data or abort was seen.

### Bug: a long street's reports take minutes even oldest first, if its curb has many sections
- **Input.** The avenue above, with a driveway every 10 m, and a vehicle that logs once a second at
  9 km/h. Call `new(600)` and `add_street(1, 1000000, 1, 2)`. On both sides, make the first 700 of
  each 1,000 daily. Then for each day from 1 up to 1,825, the left side and then the right, and each
  `a` of 0, 5,000 and so on to 995,000, report `a + 500` to `a + 5000` as a regular round, in 18
  pieces of 250. That's 13,140,000 reports.
- **Right answer.** About 10 s, which is what the same curb and reports take as 100 streets of 100 m.
- **What it did.** It took 185 s. The swept and overdue lengths were the same both ways.
- **How far it reaches.** It isn't the bug above, since it needs no history. One year takes 38 s,
  whether or not old misses are forgotten each day. Without the driveways, five years take 41 s, and
  with the 18 pieces merged, 10 s. A day's reports take 0.1 s, so only a bulk load would notice.

### Bug: a repeated report invents a missed spot, in a record that an early version saved
- **Input.** With the library built at e52f195 or e6a348b, call `new(2000)` and
  `add_street(1, 10000, 1, 2)`, and make the right curb weekly. Report its 0 to 5,001 on map 1 for
  days 7, 14 and 21. Call `remeasure(1, 9900)` and `split(1, 6000, 3, 2)`, and save. Load that with
  today's library, repeat the three reports, and ask for curb missed 3 times in days 0 to 21.
- **Right answer.** None, as before the repeats, and as when today's library made the save. NOTES.md
  says "A report that's repeated changes nothing, whatever has been edited since".
- **What it did.** It listed street 1's right curb at 4,951 to 6,000 as missed 3 times.
- **Another input,** saved at e6a348b only. On that street, report 0 to 9,000 and 9,000 to 10,000 for
  day 7, forget misses before day 8, and save. Load it today, and repeat the first report. 9,000 to
  10,000 is listed as missed on day 7, though that round swept it, which rule 6 forbids.
- **How far it reaches.** Repeating every report changed the misses of 2,273 of 5,000 random records
  from e52f195, and of none if no street had shrunk. It changed no date, and nothing in records from
  77819e3, 077d229 or today's library.

### What was tried
All of it went through the release build, from C. Answers were compared with each other, or with
ones worked out by hand, and not with a model.
- 20,000 random records, saved by builds of the four earlier commits named above. All loaded, and
  gave the same sections, overdue curb, missed spots and trips as before. Their plans were the same
  in two processes, and after another save and load.
- Three years of a district that grew from 1,740 streets to 3,367, with sanitizers on in the caller.
  Each day ran on a new thread with a 128 KB stack. It had rounds, a plan, splits, joins and
  reversals, the runs reported on the plan's map, forgetting, and a save and load. The runs cleared
  just their length, the edits changed no trip's length or missed total, and nothing leaked.
- 200,000 streets, also with ids that differ only in their high bits, and grids of through streets
  with up to 100,000 blocks, two-way and one-way. No plan or list of trips took a second.
- Long edit logs. With 20,000 streets each remeasured 365 times, a load took 8 s, and a round
  reported on the first map 21 s. Remeasuring a 50 km street with a year's history block by block,
  by splitting and joining, took 32 s.
- Trips across 200,000 km at exactly `max_gap` and one less, an empty record, and files of all zeros
  or all ones, which were refused.

### For the owner to decide
Each of these was seen, and is within the rules in NOTES.md. The longest miss here is 2,000.
1. **Is curb missed on a day when it wasn't due?** Make 0 to 8,500 of a street daily and its last
   1,500 weekly, and sweep each just on time for four weeks. Nothing is ever overdue, yet the weekly
   part tops the missed spots at 24 times, above a car that blocked all 4 of its weekly rounds.
2. **Should more overdue curb be able to cancel a plan?** Three dead ends of 10,000 leave the yard,
   the limit is 40,000, and a run needs 1,000. With 600 overdue on the right of streets 2 and 3, one
   run sweeps both. Add 200 on street 1, and there are no runs, however long all three wait.
3. **Should a kept run sweep a dropped run's curb as it passes?** Street 1 leads from the yard to
   dead ends 2 and 3, with lengths and limits as above and a visit length of 100. Their right curbs
   have 200, 200 and 2,000 overdue. The run to street 3 drives along street 1's 200 and leaves it.
   If that's only 99, it sweeps it.
4. **Should a remeasurement move a frequency across a junction?** A street of 100,000 has a junction
   at 10,001, and its right curb is weekly up to there. Shrink it to 99,000. The junction is at 9,900
   and the weekly curb ends at 9,901, so rounds of that block never clear it. With a visit length
   of 0, the block's run drives 198,000 instead of about 20,000.
5. **Should one mistaken date be able to end all missed spots?** After the report dated 20270108 in
   item 5 above, call `forget_misses_before(20270109)` to be rid of it. From then on, no round with
   a real date records a miss on any street, and nothing says so.
