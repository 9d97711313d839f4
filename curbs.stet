// A record of when each stretch of curb was last swept, which survives edits to the street map.

import bytes { Bytes }
import crc
import ./src/blocks { BlockMap }
import ./src/diary { MissQuery, MissedSpot, times_spotted }
import ./src/early_saves { cannot_tell_repeats }
import ./src/edit_log { EditLog, Join, Split, length_before, lie_on_map, reaches }
import ./src/former_curbs { FormerCurbs, Sweep }
import ./src/places { JunctionId, Side, StreetId, Stretch, is_covered, max_length }
import ./src/round { Outcome }
import ./src/runs { Plan, RunOptions, make_runs, times_in_runs, times_left_over }
import ./src/scale { Rounding, Scale }
import ./src/status { Day, Frequency, Status }
import ./src/street { Crossing, Section, Street, times_listed }
import ./src/strip { is_worst_of }
import ./src/traffic { Traffic }
import ./src/trips { Trip, TripOptions, plan_trips, times_visited }

// Why a call was refused. A call that's refused changes nothing.
pub table Problem  | description: Str {
  unknown_street   | "there's no street with that id"
  street_exists    | "there's already a street with that id"
  bad_length       | "a street has to be from 1 to 2,147,483,647 cm long"
  outside_street   | "that distance isn't inside the street"
  bad_frequency    | "a frequency has to be at least one day"
  future_date      | "the sweep is dated after today"
  not_end_to_start | "the second street has to be another one that starts where the first ends"
  unknown_version  | "there's no map version with that number"
  bad_option       | "an option is out of range"
  unreadable       | "those bytes aren't a whole saved record"
  traffic_differs  | "the two streets have to be both two-way, or one-way in the same direction"
  unknown_junction | "no street has that junction"
}

// Says what the problem means, in English.
export fn Problem.message(self) -> Str { @description }

// The sweeping record of a city.
pub type Coverage {
  longest_miss: Size,
  streets: Map<StreetId, Street> = Map(),
  edits: EditLog = EditLog.new(),
  // The day of the latest round that was dropped from the history of misses.
  last_forgotten: Day? = none,
  // The curbs of each street that shrank, as they were before.
  former_curbs: FormerCurbs = FormerCurbs.new(),
  // If it came from an early save that couldn't tell a repeat from a new report, the day of that
  // save's newest sweep.
  last_early_sweep: Day? = none,
}
  // Late reports are carried through the log, so it has to end at the map that's here.
  claim @edits.leads_to(@streets)
  // Scaling a late report by any greater lengths could overflow.
  claim every change in @edits.edits {
    if change is :remeasured(_, scale) { max(scale.old_length, scale.new_length) <= max_length }
  }
  // Late reports are applied to the former curbs, so those have to be as long as the log says.
  claim @former_curbs.suits(@edits.edits)
  // Only a report or an edit of a street can give curb a sweep date, change one or take one away.
  claim every method except [report, date_curb, split, join, reverse, remeasure] {
    every id: StreetId, side: Side, at: Int {
      @status_at(id, side, at)?.last_swept == (old self).status_at(id, side, at)?.last_swept
    }
  }
  // The same goes for what each round swept and missed, which can also be forgotten.
  claim every method except [
    report,
    note_round,
    split,
    join,
    reverse,
    remeasure,
    forget_misses_before,
  ] {
    every day: Day, id: StreetId, side: Side, at: Int {
      @outcome(day, id, side, at) == (old self).outcome(day, id, side, at)
    }
  }
  // No other call changes which gaps can be misses.
  claim every method except [forget_misses_before] {
    @longest_miss == old @longest_miss and @last_forgotten == old @last_forgotten
  }
  claim every method { @last_early_sweep == old @last_early_sweep }
  // Only an edit of the map can change where a report lands.
  claim every method except [add_street, split, join, reverse, remeasure] {
    identical(@edits, old @edits)
  }
  // `join` goes by a street's ends to tell which way it runs, so no other call may move them.
  claim every method except [add_street, split, join, reverse] {
    every id: StreetId { @ends_of(id) == (old self).ends_of(id) }
  }
  // Traffic only changes when it's set. These edits say how they carry it along.
  claim every method except [set_traffic, add_street, split, join, reverse] {
    every id: StreetId { @traffic_of(id) == (old self).traffic_of(id) }
  }
  // Once a version of the map exists, no call changes which streets it had, or their lengths.
  claim every method {
    @map_version() >= (old self).map_version() and every version in 0..=(old self).map_version() {
      every id: StreetId {
        @length_on_map(version, id) == (old self).length_on_map(version, id)
      }
    }
  }

Coverage is Bytes { is_saved = true }

// The status of the centimeter that begins at `at`, or none if there's no such place.
pub spec fn Coverage.status_at(self, id: StreetId, side: Side, at: Int) -> Status? {
  (try @streets.get(id)).cells(side).get(at)
}

// Whether a regular round missed that centimeter on that day.
pub spec fn Coverage.has_miss(self, day: Day, id: StreetId, side: Side, at: Int) -> Bool {
  @streets.get(id) is some(street) and street.has_miss(day, side, at)
}

spec fn Coverage.has_sweep(self, day: Day, id: StreetId, side: Side, at: Int) -> Bool {
  @streets.get(id) is some(street) and street.has_sweep(day, side, at)
}

// Whether that day's round swept that centimeter, missed it or didn't pass it.
pub spec fn Coverage.outcome(self, day: Day, id: StreetId, side: Side, at: Int) -> Outcome {
  @streets.get(id)?.outcome(day, side, at) else :not_passed
}

// Whether that centimeter has a frequency, and no regular round had swept it recently enough to
// excuse a miss on that day.
pub spec fn Coverage.was_due(self, day: Day, id: StreetId, side: Side, at: Int) -> Bool {
  every_days = @status_at(id, side, at)?.every_days else return false
  every earlier: Day {
    not (day - every_days < earlier < day and @has_sweep(earlier, id, side, at))
  }
}

// On how many of a query's days a regular round missed that centimeter when it was due.
pub spec fn Coverage.times_missed(
  self,
  query: MissQuery,
  id: StreetId,
  side: Side,
  at: Int,
) -> Int {
  range_list(query.first_day, query.last_day + 1)
    .count(day => @has_miss(i32(day), id, side, at) and @was_due(i32(day), id, side, at))
}

spec fn Coverage.length_of(self, id: StreetId) -> Int? { @streets.get(id)?.length() }

// The junctions at which a street starts and ends.
spec fn Coverage.ends_of(self, id: StreetId) -> (JunctionId, JunctionId)? {
  street = try @streets.get(id)
  (street.start, street.end)
}

spec fn Coverage.traffic_of(self, id: StreetId) -> Traffic? { @streets.get(id)?.traffic }

// A street's length on a version of the map, or none if there's no such version or street.
pub spec fn Coverage.length_on_map(self, version: Int, id: StreetId) -> Size? {
  claim if version == @map_version() { result == @streets.get(id)?.length() }

  if not 0 <= version <= @map_version() { return none }
  length_before(@edits.edits[version..], id, @streets.get(id)?.length())
}

// Whether a report is about that centimeter of the current map. Each edit has a claim that this
// follows the physical curb.
pub spec fn Coverage.is_reported(
  self,
  report: Report,
  rounding: Rounding,
  id: StreetId,
  side: Side,
  at: Int,
) -> Bool {
  claim if report.map_version == @map_version() { result == report.stretch.covers(id, side, at) }

  0 <= report.map_version <= @map_version()
    and reaches(
      @edits.edits[report.map_version..],
      report.stretch.ascending(),
      rounding,
      id,
      side,
      at,
    )
}

spec fn Coverage.had_curb(self, version: Int, stretch: Stretch) -> Bool {
  length = @length_on_map(version, stretch.street) else return false
  0 <= stretch.from <= length and 0 <= stretch.to <= length
}

spec fn Coverage.has_curb(self, stretch: Stretch) -> Bool {
  street = @streets.get(stretch.street) else return false
  0 <= stretch.from <= street.length() and 0 <= stretch.to <= street.length()
}

// How many centimeters of curb have ever been swept.
pub spec fn Coverage.swept_cells(self) -> Int {
  @streets.values().sum(street => street.swept_cells())
}

// Returns a record with no streets. A gap of up to `longest_miss` centimeters in one day's sweeping
// of a curb will count as a miss. A longer one is taken to be off that day's route.
export fn Coverage.new(longest_miss: Int) -> Coverage fails Problem {
  claim succeeds == (0 <= longest_miss <= max_length)
  claim if succeeds {
    result.streets.is_empty()
      and result.longest_miss == longest_miss
      and result.last_forgotten is none
  }

  if not 0 <= longest_miss <= max_length { fail :bad_option }
  Coverage { longest_miss }
}

// Returns the number of the current map. It goes up by one whenever a street is added, split,
// joined, reversed or remeasured.
export fn Coverage.map_version(self) -> Int { @edits.version() }

// Adds a two-way street from one junction to another. It hasn't been swept, and has no frequency.
export fn Coverage.add_street(
  edit self,
  id: StreetId,
  length: Int,
  start: JunctionId,
  end: JunctionId,
) fails Problem {
  claim fails == (old @streets.has(id) or not 1 <= length <= max_length)
  claim if fails { identical(self, old self) }

  claim every street: StreetId {
    @ends_of(street)
      == if succeeds and street == id { (start, end) } else { (old self).ends_of(street) }
  }

  claim every street: StreetId {
    @traffic_of(street)
      == if succeeds and street == id { Traffic.two_way } else { (old self).traffic_of(street) }
  }

  // The new curbs are blank, and all others are as they were.
  claim every street: StreetId, side: Side, at: Int {
    @status_at(street, side, at)
      == if succeeds and street == id and 0 <= at < length {
        Status {}
      } else {
        (old self).status_at(street, side, at)
      }
  }

  // No report on an earlier map lands on it, even if it has a former street's id.
  claim every report: Report, rounding: Rounding, street: StreetId, side: Side, at: Int {
    if succeeds and report.map_version <= (old self).map_version() {
      @is_reported(report, rounding, street, side, at)
        == (street != id and (old self).is_reported(report, rounding, street, side, at))
    }
  }

  if @streets.has(id) { fail :street_exists }
  @streets[id] = Street(checked_length(length), start, end)
  @edits.push(:added(id))
}

// Says that a street passes through a junction partway along, so that a trip can turn off there.
export fn Coverage.add_junction(edit self, id: StreetId, at: Int, junction: JunctionId)
    fails Problem {
  claim succeeds == old (@streets.get(id) is some(street) and 0 <= at <= street.length())
  claim if fails { identical(self, old self) }
  claim every street: StreetId, side: Side, place: Int {
    @status_at(street, side, place) == (old self).status_at(street, side, place)
  }

  if not 0 <= at <= @street_length(id) { fail :outside_street }
  @streets[id].add_crossing(Crossing { junction, at })
}

// Makes a street one-way, or two-way again. That makes no new version of the map.
export fn Coverage.set_traffic(edit self, id: StreetId, traffic: Traffic) fails Problem {
  claim succeeds == old @streets.has(id)
  claim if fails { identical(self, old self) }
  claim every street: StreetId {
    @traffic_of(street)
      == if succeeds and street == id { traffic } else { (old self).traffic_of(street) }
  }

  claim every street: StreetId, side: Side, at: Int {
    @status_at(street, side, at) == (old self).status_at(street, side, at)
  }

  edit street = @streets.get(id) else fail :unknown_street
  street.traffic = traffic
}

// Cuts a street in two at a junction. The part before the cut keeps its id, and the rest becomes
// the street `new_id`, which is measured from the cut.
export fn Coverage.split(edit self, id: StreetId, cut: Int, junction: JunctionId, new_id: StreetId)
    fails Problem {
  claim succeeds
    == old (@streets.get(id) is some(street)
      and 0 < cut < street.length()
      and not @streets.has(new_id))
  claim if fails { identical(self, old self) }
  claim @swept_cells() == (old self).swept_cells()

  // Each centimeter keeps its side and its status.
  claim every street: StreetId, side: Side, at: Int {
    if succeeds and (old self).status_at(street, side, at) is some(was) {
      was
        == if street == id and at >= cut {
          @status_at(new_id, side, at - cut)
        } else {
          @status_at(street, side, at)
        }
    }
  }

  // It keeps its misses too, and the sweeps that excuse them.
  claim every day: Day, street: StreetId, side: Side, at: Int {
    if succeeds and (old self).status_at(street, side, at) is not none {
      (old self).outcome(day, street, side, at)
        == if street == id and at >= cut {
          @outcome(day, new_id, side, at - cut)
        } else {
          @outcome(day, street, side, at)
        }
    }
  }

  // The same late reports land on it.
  claim every report: Report, rounding: Rounding, street: StreetId, side: Side, at: Int {
    if succeeds
        and report.map_version <= (old self).map_version()
        and (old self).status_at(street, side, at) is not none {
      (old self).is_reported(report, rounding, street, side, at)
        == if street == id and at >= cut {
          @is_reported(report, rounding, new_id, side, at - cut)
        } else {
          @is_reported(report, rounding, street, side, at)
        }
    }
  }

  // There's no other curb than that.
  claim every street: StreetId {
    if succeeds {
      @length_of(street)
        == if street == id {
          cut
        } else if street == new_id {
          (old @streets)[id].length() - cut
        } else {
          (old self).length_of(street)
        }
    }
  }

  // Both parts run the same way as the whole did.
  claim if succeeds {
    @ends_of(id) == ((old @streets)[id].start, junction)
      and @ends_of(new_id) == (junction, (old @streets)[id].end)
  }

  // So does their traffic.
  claim if succeeds {
    @traffic_of(id) == (old self).traffic_of(id) and @traffic_of(new_id) == @traffic_of(id)
  }

  claim every other: StreetId {
    other == id or other == new_id or identical(@streets.get(other), (old @streets).get(other))
  }

  whole = @street(id)
  if not 0 < cut < whole.length() { fail :outside_street }
  if @streets.has(new_id) { fail :street_exists }

  (first, second) = whole.split(cut, junction)
  @edits.push(:split(Split { id, length: whole.length(), cut, new_id }))
  @streets[id] = first
  @streets[new_id] = second
}

// Extends a street by the street `next_id`, which then no longer exists. That one has to start at
// the junction where the first ends, so reverse it beforehand if it runs the other way. Both
// have to be two-way, or one-way in the same direction.
export fn Coverage.join(edit self, id: StreetId, next_id: StreetId) fails Problem {
  claim succeeds
    == old (id != next_id
      and @streets.get(id) is some(first)
      and @streets.get(next_id) is some(next)
      and first.end == next.start
      and first.traffic == next.traffic
      and first.length() + next.length() <= max_length)
  claim if fails { identical(self, old self) }
  claim @swept_cells() == (old self).swept_cells()

  // Each centimeter keeps its side and its status.
  claim every street: StreetId, side: Side, at: Int {
    if succeeds and (old self).status_at(street, side, at) is some(was) {
      was
        == if street == next_id {
          @status_at(id, side, (old @streets)[id].length() + at)
        } else {
          @status_at(street, side, at)
        }
    }
  }

  // It keeps its misses too, and the sweeps that excuse them.
  claim every day: Day, street: StreetId, side: Side, at: Int {
    if succeeds and (old self).status_at(street, side, at) is not none {
      (old self).outcome(day, street, side, at)
        == if street == next_id {
          @outcome(day, id, side, (old @streets)[id].length() + at)
        } else {
          @outcome(day, street, side, at)
        }
    }
  }

  // The same late reports land on it.
  claim every report: Report, rounding: Rounding, street: StreetId, side: Side, at: Int {
    if succeeds
        and report.map_version <= (old self).map_version()
        and (old self).status_at(street, side, at) is not none {
      (old self).is_reported(report, rounding, street, side, at)
        == if street == next_id {
          @is_reported(report, rounding, id, side, (old @streets)[id].length() + at)
        } else {
          @is_reported(report, rounding, street, side, at)
        }
    }
  }

  // There's no other curb than that.
  claim every street: StreetId {
    if succeeds {
      @length_of(street)
        == if street == next_id {
          none
        } else if street == id {
          (old @streets)[id].length() + (old @streets)[next_id].length()
        } else {
          (old self).length_of(street)
        }
    }
  }

  // The whole runs the same way as both parts did.
  claim if succeeds {
    @ends_of(id) == ((old @streets)[id].start, (old @streets)[next_id].end)
  }

  // So does its traffic.
  claim if succeeds {
    @traffic_of(id) == (old self).traffic_of(id)
      and @traffic_of(id) == (old self).traffic_of(next_id)
  }

  claim every other: StreetId {
    other == id or other == next_id or identical(@streets.get(other), (old @streets).get(other))
  }

  first = @street(id)
  next = @street(next_id)

  // Joining streets that run against each other would swap the curbs of one of them.
  if id == next_id or first.end != next.start { fail :not_end_to_start }
  if first.length() + next.length() > max_length { fail :bad_length }
  if first.traffic != next.traffic { fail :traffic_differs }

  join = Join { id, length: first.length(), next_id, next_length: next.length() }
  @streets[id] = first.followed_by(next)
  @streets.swap_remove(next_id)
  @edits.push(:joined(join))
}

// Measures a street from its other end. That also swaps which of its curbs is called left.
export fn Coverage.reverse(edit self, id: StreetId) fails Problem {
  claim succeeds == old @streets.has(id)
  claim if fails { identical(self, old self) }
  claim @swept_cells() == (old self).swept_cells()

  // Each centimeter keeps its status, under the new name for the same physical curb.
  claim every street: StreetId, side: Side, at: Int {
    if succeeds and (old self).status_at(street, side, at) is some(was) {
      was
        == if street == id {
          @status_at(id, side.opposite(), @streets[id].length() - 1 - at)
        } else {
          @status_at(street, side, at)
        }
    }
  }

  // It keeps its misses too, and the sweeps that excuse them.
  claim every day: Day, street: StreetId, side: Side, at: Int {
    if succeeds and (old self).status_at(street, side, at) is not none {
      (old self).outcome(day, street, side, at)
        == if street == id {
          @outcome(day, id, side.opposite(), @streets[id].length() - 1 - at)
        } else {
          @outcome(day, street, side, at)
        }
    }
  }

  // The same late reports land on it.
  claim every report: Report, rounding: Rounding, street: StreetId, side: Side, at: Int {
    if succeeds
        and report.map_version <= (old self).map_version()
        and (old self).status_at(street, side, at) is not none {
      (old self).is_reported(report, rounding, street, side, at)
        == if street == id {
          @is_reported(report, rounding, id, side.opposite(), @streets[id].length() - 1 - at)
        } else {
          @is_reported(report, rounding, street, side, at)
        }
    }
  }

  // There's no other curb than that.
  claim every street: StreetId { @length_of(street) == (old self).length_of(street) }

  // Its ends change places, or a later join could attach it backward.
  claim if succeeds {
    @ends_of(id) == ((old @streets)[id].end, (old @streets)[id].start)
  }

  // Whatever could be driven still can, under its new distances, and nothing else.
  claim every from: Int, to: Int {
    if succeeds {
      length = @streets[id].length()
      @streets[id].traffic.allows(length - from, length - to)
        == (old @streets)[id].traffic.allows(from, to)
    }
  }

  claim every other: StreetId {
    other == id or identical(@streets.get(other), (old @streets).get(other))
  }

  @streets[id] = @street(id).reversed()
  @edits.push(:reversed(id, @streets[id].length()))
}

// Gives a street a new length, and scales everything along it in proportion, rounding toward its
// start. To remeasure just part of one, split that off, remeasure it and join it again.
export fn Coverage.remeasure(edit self, id: StreetId, length: Int) fails Problem {
  spec was_street = (old @streets)[id]
  spec scaling = Scale { old_length: was_street.length(), new_length: length }

  claim succeeds == (old @streets.has(id) and 1 <= length <= max_length)
  claim if fails { identical(self, old self) } else { @streets[id].length() == length }

  // However short a skipped stretch is, it stays on its side, and stays overdue.
  claim every street: StreetId, side: Side, at: Int {
    if succeeds and (old self).status_at(street, side, at) is some(was) {
      if street == id {
        @status_at(id, side, at * length / (old @streets)[id].length()) is some(now)
          and now.is_as_urgent_as(was)
      } else {
        @status_at(street, side, at) == was
      }
    }
  }

  // Each new centimeter has the date and frequency of an old one at the same place on the same
  // curb, and none of the others there was overdue sooner.
  claim every side: Side, at: Int {
    if succeeds and @status_at(id, side, at) is some(now) {
      is_worst_of(now, was_street.cells(side), scaling.source_from(at), scaling.source_to(at))
    }
  }

  // A round swept it or missed it if it did so to all of those, and not if it did to none.
  claim every day: Day, side: Side, at: Int {
    if succeeds and 0 <= at < length {
      any old_at in scaling.source_from(at)..scaling.source_to(at) {
        @outcome(day, id, side, at) == (old self).outcome(day, id, side, old_at)
      }
    }
  }

  // A late report covers it whole if it covered all of them, and touches it if it covered any.
  claim every report: Report, rounding: Rounding, street: StreetId, side: Side, at: Int {
    if succeeds
        and report.map_version <= (old self).map_version()
        and @status_at(street, side, at) is not none {
      @is_reported(report, rounding, street, side, at)
        == if street == id and rounding is :inward {
          every old_at in scaling.source_from(at)..scaling.source_to(at) {
            (old self).is_reported(report, rounding, id, side, old_at)
          }
        } else if street == id {
          any old_at in scaling.source_from(at)..scaling.source_to(at) {
            (old self).is_reported(report, rounding, id, side, old_at)
          }
        } else {
          (old self).is_reported(report, rounding, street, side, at)
        }
    }
  }

  // The other streets are as they were.
  claim every other: StreetId {
    other == id or identical(@streets.get(other), (old @streets).get(other))
  }

  scale = Scale { old_length: @street(id).length(), new_length: checked_length(length) }
  if scale.shrinks() { @former_curbs.keep(@map_version(), @streets[id]) }
  @streets[id] = @streets[id].remeasured(scale)
  @edits.push(:remeasured(id, scale))
}

// Requires a stretch to be swept at least once in this many days, whatever it required before.
export fn Coverage.set_frequency(edit self, stretch: Stretch, every_days: i32) fails Problem {
  claim succeeds == (every_days >= 1 and (old self).has_curb(stretch))
  claim if fails { identical(self, old self) }
  claim if succeeds { @has_new_frequency(old self, stretch, every_days) }

  @replace_frequency(stretch, Frequency.of(every_days) else fail :bad_frequency)
}

// Stops requiring a stretch to be swept. It keeps its history.
export fn Coverage.clear_frequency(edit self, stretch: Stretch) fails Problem {
  claim succeeds == (old self).has_curb(stretch)
  claim if fails { identical(self, old self) }
  claim if succeeds { @has_new_frequency(old self, stretch, none) }

  @replace_frequency(stretch, none)
}

// Whether the stretch now has this frequency, and no other frequency or any sweep date has changed.
spec fn Coverage.has_new_frequency(
  self,
  earlier: Coverage,
  stretch: Stretch,
  every_days: Frequency?,
) -> Bool {
  every id: StreetId, side: Side, at: Int {
    @status_at(id, side, at)
      == if earlier.status_at(id, side, at) is some(was) and stretch.covers(id, side, at) {
        Status { ..was, every_days }
      } else {
        earlier.status_at(id, side, at)
      }
  }
}

fn Coverage.replace_frequency(edit self, stretch: Stretch, every_days: Frequency?) fails Problem {
  claim succeeds == (old self).has_curb(stretch)
  claim if succeeds { @has_new_frequency(old self, stretch, every_days) }

  Stretch { street, side, from, to } = checked_stretch(stretch, @street_length(stretch.street))
  @streets[street].set_frequency(side, from, to, every_days)
}

// One stretch that a sweeper covered.
pub data Report {
  stretch: Stretch,
  day: Day,
  // The version of the map that the stretch was measured on. It's carried through any later edits.
  map_version: Int,
  // A return trip only aims at certain spots, so the curb that it leaves out hasn't been missed.
  is_return_trip: Bool = false,
}

// Records a sweep. Reports may come in any order, and one that's repeated doesn't count twice.
export fn Coverage.report(edit self, report: Report, today: Day) fails Problem {
  claim if fails { identical(self, old self) }

  // It's accepted if it fits the map that it names, whatever has been edited since.
  claim succeeds
    == (report.day <= today and (old self).had_curb(report.map_version, report.stretch))
  claim if report.day <= today and report.map_version == @map_version() {
    succeeds == (old self).has_curb(report.stretch)
  }

  // A late report never replaces a newer sweep date.
  claim every id: StreetId, side: Side, at: Int {
    if (old self).status_at(id, side, at)?.last_swept is some(was) {
      @status_at(id, side, at)?.last_swept is some(now) and now >= was
    }
  }

  // A report on the current map sweeps all of its stretch, and nothing else.
  claim every id: StreetId, side: Side, at: Int {
    if succeeds
        and report.map_version == @map_version()
        and (old self).status_at(id, side, at) is some(was) {
      @status_at(id, side, at)
        == if report.stretch.covers(id, side, at) { was.after_sweep(report.day) } else { was }
    }
  }

  // On any map, it sweeps all of the curb that it covered whole, and none that it didn't touch.
  claim every id: StreetId, side: Side, at: Int {
    if succeeds
        and (old self).status_at(id, side, at) is some(was)
        and (old self).is_reported(report, :inward, id, side, at) {
      @status_at(id, side, at) == was.after_sweep(report.day)
    } else if @status_at(id, side, at) != (old self).status_at(id, side, at) {
      // A centimeter that it only partly covered needs all of its old ones to have been swept.
      succeeds
        and (old self).is_reported(report, :outward, id, side, at)
        and (old self).status_at(id, side, at) is some(was)
        and @status_at(id, side, at)?.last_swept is some(day)
        and @status_at(id, side, at) == was.after_sweep(day)
        and day <= report.day
        and @former_curbs.justifies(@edits.edits, day, id, side, at)
    }
  }

  // Only a regular round is recorded as a sweep, and so can excuse a later miss.
  claim every day: Day, id: StreetId, side: Side, at: Int {
    @has_sweep(day, id, side, at)
      == ((old self).has_sweep(day, id, side, at)
        or (succeeds
          and (old self).is_round(report, day)
          and (old self).is_reported(report, :outward, id, side, at)))
  }

  // A miss is only taken away by a late report of that day's round, which covered some of it.
  claim every day: Day, id: StreetId, side: Side, at: Int {
    if succeeds
        and (old self).is_round(report, day)
        and (old self).is_reported(report, :outward, id, side, at) {
      not @has_miss(day, id, side, at)
    } else {
      @has_miss(day, id, side, at) or not (old self).has_miss(day, id, side, at)
    }
  }

  // A miss is only added by that day's round, near what it swept on the same curb.
  claim every day: Day, id: StreetId, side: Side, at: Int {
    if @status_at(id, side, at) is not none
        and @has_miss(day, id, side, at)
        and not (old self).has_miss(day, id, side, at) {
      (old self).is_round(report, day) and any near in at - @longest_miss..=at + @longest_miss {
        (old self).is_reported(report, :outward, id, side, near)
      }
    }
  }

  // It adds none if it may be a repeat of one that an early save had.
  claim every day: Day, id: StreetId, side: Side, at: Int {
    if @last_early_sweep is some(last)
        and report.day <= last
        and @status_at(id, side, at) is not none {
      (old self).has_miss(day, id, side, at) or not @has_miss(day, id, side, at)
    }
  }

  // No later report could correct such a date, so it would hide the curb until then.
  if report.day > today { fail :future_date }

  stretch = @checked_on_map(report.stretch, report.map_version)
  sweep = Sweep { stretch, version: report.map_version, day: report.day }
  prove every id: StreetId, side: Side, at: Int {
    @is_reached(sweep, :outward, id, side, at) == @is_reported(report, :outward, id, side, at)
  }

  may_be_repeat = @last_early_sweep is some(last) and report.day <= last
  if @counts_misses(report) {
    @note_round(sweep, if may_be_repeat { 0 } else { @longest_miss })
  }

  @date_curb(sweep)
}

spec fn Coverage.has_map_for(self, sweep: Sweep) -> Bool {
  sweep.version <= @map_version()
    and lie_on_map([sweep.stretch], @edits.edits[sweep.version..], @streets)
}

spec fn Coverage.is_reached(
  self,
  sweep: Sweep,
  rounding: Rounding,
  id: StreetId,
  side: Side,
  at: Int,
) -> Bool {
  sweep.version <= @map_version()
    and reaches(@edits.edits[sweep.version..], sweep.stretch, rounding, id, side, at)
}

// Adds a sweep to its day's round. A centimeter that it only partly covered wasn't missed, or
// rounding would put a miss between two reports that touch.
fn Coverage.note_round(edit self, sweep: Sweep, longest_miss: Size) {
  proved require @has_map_for(sweep)
  claim every id: StreetId { @length_of(id) == (old self).length_of(id) }
  claim every id: StreetId, side: Side, at: Int {
    @status_at(id, side, at) == (old self).status_at(id, side, at)
  }

  claim every day: Day, id: StreetId, side: Side, at: Int {
    if day == sweep.day and (old self).is_reached(sweep, :outward, id, side, at) {
      @has_sweep(day, id, side, at)
    } else {
      @has_sweep(day, id, side, at) == (old self).has_sweep(day, id, side, at)
        and (@has_miss(day, id, side, at) or not (old self).has_miss(day, id, side, at))
    }
  }

  claim every day: Day, id: StreetId, side: Side, at: Int {
    if @status_at(id, side, at) is not none
        and @has_miss(day, id, side, at)
        and not (old self).has_miss(day, id, side, at) {
      day == sweep.day and any near in at - longest_miss..=at + longest_miss {
        (old self).is_reached(sweep, :outward, id, side, near)
      }
    }
  }

  (round, _) = @edits.carry(sweep.stretch, sweep.version, :outward, proof_only(@streets))
  prove every id: StreetId, side: Side, at: Int {
    every piece in round {
      if piece.is_near(id, side, at, longest_miss) {
        any near in at - longest_miss..=at + longest_miss {
          @is_reached(sweep, :outward, id, side, near)
        }
      }
    }
  } by {
    prove if piece.is_near(id, side, at, longest_miss) {
      is_covered(round, id, side, at.clamp(piece.from, piece.to - 1))
    }
  }

  for index, piece in round {
    invariant every id: StreetId, side: Side, at: Int {
      @status_at(id, side, at) == (old self).status_at(id, side, at)
    }

    invariant every id: StreetId { @length_of(id) == (old self).length_of(id) }

    invariant every day: Day, id: StreetId, side: Side, at: Int {
      if day == sweep.day and is_covered(round[..index], id, side, at) {
        @has_sweep(day, id, side, at)
      } else {
        @has_sweep(day, id, side, at) == (old self).has_sweep(day, id, side, at)
          and (@has_miss(day, id, side, at) or not (old self).has_miss(day, id, side, at))
      }
    }

    invariant every day: Day, id: StreetId, side: Side, at: Int {
      if @status_at(id, side, at) is not none
          and @has_miss(day, id, side, at)
          and not (old self).has_miss(day, id, side, at) {
        day == sweep.day and any done in round { done.is_near(id, side, at, longest_miss) }
      }
    }

    @streets[piece.street].note_round(piece.side, piece.from, piece.to, sweep.day, longest_miss)
  }
}

// Dates the curb that a sweep covered. A centimeter that it only partly covered waits for the rest.
fn Coverage.date_curb(edit self, sweep: Sweep) {
  proved require @has_map_for(sweep)
  claim every id: StreetId { @length_of(id) == (old self).length_of(id) }
  claim every id: StreetId, side: Side, at: Int {
    if (old self).status_at(id, side, at) is some(was) {
      if (old self).is_reached(sweep, :inward, id, side, at) {
        @status_at(id, side, at) == was.after_sweep(sweep.day)
      } else if @status_at(id, side, at) != was {
        (old self).is_reached(sweep, :outward, id, side, at)
          and @status_at(id, side, at)?.last_swept is some(day)
          and @status_at(id, side, at) == was.after_sweep(day)
          and day <= sweep.day
          and @former_curbs.justifies(@edits.edits, day, id, side, at)
      }
    }
  }

  dated = @former_curbs.follow(sweep, @edits, proof_only(@streets))
  for index, (piece, swept_on) in dated {
    invariant every id: StreetId, side: Side, at: Int {
      if (old self).status_at(id, side, at) is some(was) {
        @status_at(id, side, at) is some(now)
          and is_dated_by(now, was, dated[..index], id, side, at)
      }
    }

    invariant every id: StreetId { @length_of(id) == (old self).length_of(id) }
    invariant every day: Day, id: StreetId, side: Side, at: Int {
      @outcome(day, id, side, at) == (old self).outcome(day, id, side, at)
    }

    @streets[piece.street].sweep(piece.side, piece.from, piece.to, swept_on)
  }
}

// Whether a centimeter has kept its frequency, and has the newest of its own date and those of the
// pieces that cover it.
spec fn is_dated_by(
  now: Status,
  was: Status,
  pieces: [(Stretch, Day)],
  id: StreetId,
  side: Side,
  at: Int,
) -> Bool {
  (now == was or any (piece, day) in pieces {
    piece.covers(id, side, at) and now.last_swept == day and now == was.after_sweep(day)
  })
    and every (piece, day) in pieces {
      if piece.covers(id, side, at) { now.last_swept is some(last) and last >= day }
    }
}

fn Coverage.counts_misses(self, report: Report) -> Bool {
  // Without the rest of its day's round, curb that was swept beside this would look missed.
  is_forgotten = @last_forgotten is some(last) and report.day <= last
  not report.is_return_trip and not is_forgotten
}

// Whether a report is part of a day's regular round, and that day hasn't been forgotten.
spec fn Coverage.is_round(self, report: Report, day: Day) -> Bool {
  report.day == day and not report.is_return_trip and not @is_forgotten(day)
}

spec fn Coverage.is_forgotten(self, day: Day) -> Bool {
  @last_forgotten is some(last) and day <= last
}

// Checks a stretch against the map that it was measured on, and returns it in ascending order.
fn Coverage.checked_on_map(self, stretch: Stretch, version: Int) -> Stretch fails Problem {
  claim succeeds == @had_curb(version, stretch)
  claim if succeeds {
    result == stretch.ascending() and lie_on_map([result], @edits.edits[version..], @streets)
  }

  if not 0 <= version <= @map_version() { fail :unknown_version }

  length_now = @streets.get(stretch.street)?.length()
  length = @edits.length_in(version, stretch.street, length_now) else fail :unknown_street
  checked_stretch(stretch, length)
}

// Returns a street's length in centimeters.
export fn Coverage.street_length(self, id: StreetId) -> Int fails Problem {
  claim @length_of(id) == if succeeds { result } else { none }

  @street(id).length()
}

// Returns the last sweep and the frequency of all of a street's left curb, and then of its right.
export fn Coverage.sections(self, id: StreetId) -> List<Section> fails Problem {
  claim succeeds == @streets.has(id)
  claim if succeeds {
    every section in result { @agrees_with(section) }
  }

  // Each of its centimeters is listed once.
  claim every street: StreetId, side: Side, at: Int {
    if succeeds {
      times_listed(result, street, side, at)
        == Int(street == id and @status_at(id, side, at) is not none)
    }
  }

  @street(id).sections(id)
}

// Returns how many centimeters of curb have ever been swept, counting each one once.
export fn Coverage.swept_length(self) -> Int {
  claim result == @swept_cells()

  var total = 0
  for _, street in @streets { total += street.swept_length() }
  total
}

// Returns the curb that has a frequency and hasn't been swept within it, in order of street, side
// and distance.
export fn Coverage.overdue(self, today: Day) -> List<Section> {
  // No overdue centimeter is left out, and no other is listed.
  claim every id: StreetId, side: Side, at: Int {
    if @status_at(id, side, at) is some(status) and status.is_overdue(today) {
      any section in result { section.stretch.covers(id, side, at) }
    }
  }

  claim every section in result { section.status.is_overdue(today) and @agrees_with(section) }

  // None is listed twice.
  claim every id: StreetId, side: Side, at: Int { times_listed(result, id, side, at) <= 1 }

  ids = @streets.keys().sorted()
  var overdue = List<Section>()
  for index, id in ids {
    invariant every done: StreetId, side: Side, at: Int {
      if ids[..index].has(done)
          and @status_at(done, side, at) is some(status)
          and status.is_overdue(today) {
        any section in overdue { section.stretch.covers(done, side, at) }
      }
    }

    invariant every done: StreetId, side: Side, at: Int {
      times_listed(overdue, done, side, at) <= Int(ids[..index].has(done))
    }

    overdue.append(@streets[id].overdue(id, today))
  }

  overdue
}

spec fn Coverage.agrees_with(self, section: Section) -> Bool {
  @streets.get(section.stretch.street) is some(street) and street.agrees_with(section)
}

// Joins nearby overdue stretches into trips, and returns the worthwhile ones, the longest first.
// Neither option can be negative. Planning a trip clears nothing, so report it once it's driven.
export fn Coverage.return_trips(self, today: Day, options: TripOptions) -> List<Trip>
    fails Problem {
  claim succeeds == (options.max_gap >= 0 and options.min_length >= 0)

  // A trip has only overdue curb, its length is that curb's, and there's enough of it.
  claim if succeeds {
    every trip in result {
      trip.adds_up() and trip.length >= options.min_length and every section in trip.sections {
        section.status.is_overdue(today) and @agrees_with(section)
      }
    }
  }

  // No centimeter is counted twice, whether in one trip or in two.
  claim every id: StreetId, side: Side, at: Int {
    if succeeds { times_visited(result, id, side, at) <= 1 }
  }

  // Overdue curb is only left out because its trip is too short.
  claim every id: StreetId, side: Side, at: Int {
    if succeeds
        and options.min_length == 0
        and @status_at(id, side, at) is some(status)
        and status.is_overdue(today) {
      times_visited(result, id, side, at) == 1
    }
  }

  if options.max_gap < 0 or options.min_length < 0 { fail :bad_option }
  plan_trips(@overdue(today), @streets, options)
}

// Plans runs from the yard and back. Each keeps going to the nearest block side that's worth a
// visit, for as long as it can still get home. No length can be negative. Planning clears nothing,
// so report a run once it's driven, as a return trip on the plan's map version.
export fn Coverage.plan_runs(self, today: Day, options: RunOptions) -> Plan fails Problem {
  claim succeeds
    == (options.max_distance >= 0
      and options.min_length >= 0
      and options.min_visit_length >= 0
      and any _, street in @streets { street.has_junction(options.yard) })
  claim if succeeds { result.map_version == @map_version() }

  // Each leg is a whole block, goes with the traffic, and only sweeps curb that it can reach.
  claim if succeeds {
    every run in result.runs {
      every leg in run.legs { leg.can_be_driven(@streets) }
    }
  }

  // A run's totals are those of its legs, it's within the limit, and it's worthwhile.
  claim if succeeds {
    every run in result.runs {
      run.adds_up() and run.distance <= options.max_distance and run.length >= options.min_length
    }
  }

  // Each stretch has its true date and frequency.
  claim if succeeds {
    (every left in result.left_over { @agrees_with(left.section) }) and every run in result.runs {
      every leg in run.legs {
        every section in leg.sections { @agrees_with(section) }
      }
    }
  }

  // A stretch that's marked too short is shorter than the visit length. So if that's 0, none is.
  claim if succeeds {
    every left in result.left_over { left.is_marked_fairly(options) }
  }

  // Every overdue centimeter is in the plan exactly once, and no other curb is.
  claim every id: StreetId, side: Side, at: Int {
    if succeeds {
      times_in_runs(result.runs, id, side, at) + times_left_over(result.left_over, id, side, at)
        == Int(@status_at(id, side, at) is some(status) and status.is_overdue(today))
    }
  }

  if options.max_distance < 0 or options.min_length < 0 or options.min_visit_length < 0 {
    fail :bad_option
  }

  map = BlockMap.of(@streets)
  yard = map.place_of(options.yard) else fail :unknown_junction
  overdue = @overdue(today)

  // The plan has what this list has, and that's each overdue centimeter once.
  prove every id: StreetId, side: Side, at: Int {
    times_listed(overdue, id, side, at)
      == Int(@status_at(id, side, at) is some(status) and status.is_overdue(today))
  }

  (runs, left_over) = make_runs(overdue, map, yard, options)
  Plan { map_version: @map_version(), runs, left_over }
}

// Returns the spots that regular rounds missed repeatedly when they were due, the worst first. Curb
// whose frequency is now n days wasn't due if a round had swept it in the n - 1 days before.
// `min_times` has to be at least 1, and the first day can't be after the last.
export fn Coverage.missed_spots(self, query: MissQuery) -> List<MissedSpot> fails Problem {
  claim succeeds == (query.min_times >= 1 and query.first_day <= query.last_day)

  // Each centimeter that has a frequency and was missed often enough is listed once, and no other
  // is.
  claim every id: StreetId, side: Side, at: Int {
    if succeeds {
      times_spotted(result, id, side, at) == Int(
        @status_at(id, side, at)?.every_days is not none
          and @times_missed(query, id, side, at) >= query.min_times
      )
    }
  }

  // A spot's number is that of its worst centimeter.
  claim if succeeds {
    every spot in result {
      Stretch { street, side, from, to } = spot.stretch
      (any at in from..to { @times_missed(query, street, side, at) == spot.times })
        and every at in from..to { @times_missed(query, street, side, at) <= spot.times }
    }
  }

  if query.min_times < 1 or query.first_day > query.last_day { fail :bad_option }

  prove every id: StreetId, side: Side, at: Int {
    if @streets.get(id) is some(street) {
      @times_missed(query, id, side, at) == street.times_missed(query, side, at)
    }
  }

  ids = @streets.keys().sorted()
  var spots = List<MissedSpot>()
  for index, id in ids {
    invariant every spot in spots {
      @streets.get(spot.stretch.street) is some(street) and street.agrees_with_spot(spot, query)
    }

    invariant every done: StreetId, side: Side, at: Int {
      times_spotted(spots, done, side, at)
        == Int(ids[..index].has(done) and @streets[done].is_often_missed(query, side, at))
    }

    spots.append(@streets[id].missed_spots(id, query))
  }

  spots.sorted_by(spot => -spot.times)
}

// Drops the day-by-day history that `missed_spots` reads, which otherwise grows with every round.
// From then on, a report that's no newer than a dropped round only dates its curb.
export fn Coverage.forget_misses_before(edit self, day: Day) {
  // Every sweep date and frequency is kept.
  claim every id: StreetId, side: Side, at: Int {
    @status_at(id, side, at) == (old self).status_at(id, side, at)
  }

  // So is every round from that day on, and no other.
  claim every swept_on: Day, id: StreetId, side: Side, at: Int {
    @outcome(swept_on, id, side, at)
      == if swept_on >= day { (old self).outcome(swept_on, id, side, at) } else { :not_passed }
  }

  // No round that's dropped counts again, or a repeat of part of it would make misses of the rest.
  claim every swept_on: Day, id: StreetId, side: Side, at: Int {
    if swept_on < day and (old self).has_sweep(swept_on, id, side, at) { @is_forgotten(swept_on) }
  }

  claim every other: Day { @is_forgotten(other) or not (old self).is_forgotten(other) }

  // Rounds from that day on still count, unless they were forgotten already.
  claim @last_forgotten == old @last_forgotten or (@last_forgotten is some(last) and last < day)
  claim @longest_miss == old @longest_miss

  for _, edit street in @streets {
    invariant every swept_on: Day, id: StreetId, side: Side, at: Int {
      if swept_on < day and not _rest.has(id) and (old self).has_sweep(swept_on, id, side, at) {
        @last_forgotten is some(last) and swept_on <= last
      }
    }

    if street.last_round_before(day) is some(last) {
      @last_forgotten = max(@last_forgotten else last, last)
    }

    street.forget_misses_before(day)
  }
}

const checksum_size = 4

// Returns the whole record as bytes, for the caller to store.
export fn Coverage.save(self) -> List<u8> {
  var saved = bytes.encode(self)
  saved.put_le32(crc.crc32(0, saved))
  saved
}

// Reads what `save` returned. Its checksum detects damage, but not forgery.
export fn Coverage.load(saved: [u8]) -> Coverage fails Problem {
  body = saved.slice(0, saved.size - checksum_size) else fail :unreadable
  if saved.le32(body.size) != crc.crc32(0, body) { fail :unreadable }

  var record = bytes.try_decode<Coverage>(body) else fail :unreadable
  if cannot_tell_repeats(body, record.edits) {
    record.last_early_sweep = record.streets.filter_map((_, street) => street.newest_sweep()).max()
  }

  record
}

fn Coverage.street(self, id: StreetId) -> read Street fails Problem {
  @streets.get(id) else fail :unknown_street
}

// The exports take plain numbers and test them, since a number outside a ranged type would abort
// the C program.
fn checked_length(length: Int) -> Size fails Problem {
  if not 1 <= length <= max_length { fail :bad_length }
  length
}

fn checked_stretch(given: Stretch, street_length: Int) -> Stretch fails Problem {
  stretch = given.ascending()
  if stretch.from < 0 or stretch.to > street_length { fail :outside_street }
  stretch
}
