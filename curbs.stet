// A record of when each stretch of curb was last swept, which survives edits to the street map.
//
// This file has the record, and the rules that every call keeps. Its parts have the calls. Read
// src/saving/saved_record.stet before you change the record, or any type inside it.

part src/calls/streets
part src/calls/edits
part src/calls/reports
part src/calls/queries
part src/saving/saved_record
part src/calls/report_steps
part src/calls/terms

import bytes { Bytes }
import crc
import ./src/blocks { BlockMap }
import ./src/saving/early_saves { is_early_save }
import ./src/edit_log { EditLog, Join, Split, length_before, lie_on_map, reaches }
import ./src/former_curbs { FormerCurbs }
import ./src/missed_spots { MissQuery, MissedSpot, times_spotted }
import ./src/places { JunctionId, Side, StreetId, Stretch, is_covered, max_length }
import ./src/report { Report }
import ./src/round { Outcome }
import ./src/runs { Plan, RunOptions, make_runs, times_in_runs, times_left_over }
import ./src/scale { Rounding, Scale }
import ./src/status { Day, Frequency, Status }
import ./src/street { Crossing, Section, Street, times_listed }
import ./src/strip { is_worst_of }
import ./src/traffic { Traffic }
import ./src/trips { Trip, TripOptions, plan_trips, times_visited }

// Why a call was refused. A call that's refused changes nothing.
pub table Problem  | description: Str {
  unknown_street   | "there's no street with that id"
  street_exists    | "there's already a street with that id"
  bad_length       | "a street has to be from 1 to 2,147,483,647 cm long"
  outside_street   | "that distance isn't inside the street"
  bad_frequency    | "a frequency has to be at least one day"
  future_date      | "the sweep is dated after today"
  not_end_to_start | "the second street has to be another one that starts where the first ends"
  unknown_version  | "there's no map version with that number"
  bad_option       | "an option is out of range"
  unreadable       | "those bytes aren't a whole saved record"
  traffic_differs  | "the two streets have to be both two-way, or one-way in the same direction"
  unknown_junction | "no street has that junction"
}

// Says what the problem means, in English.
export fn Problem.message(self) -> Str { @description }

// The sweeping record of a city.
pub type Coverage {
  longest_miss: Size,
  streets: Map<StreetId, Street> = Map(),
  edits: EditLog = EditLog.new(),
  // The day of the latest round that was dropped from the history of misses.
  last_forgotten: Day? = none,
  // The curbs of each street that shrank, as they were before.
  former_curbs: FormerCurbs = FormerCurbs.new(),
  // If it came from an early save that couldn't tell a repeat from a new report, the day of that
  // save's newest sweep.
  last_early_sweep: Day? = none,
}
  // Late reports are carried through the log, so it has to end at the map that's here.
  claim @edits.leads_to(@streets)
  // Scaling a late report by any greater lengths could overflow.
  claim every change in @edits.edits {
    if change is :remeasured(_, scale) { max(scale.old_length, scale.new_length) <= max_length }
  }
  // Late reports are applied to the former curbs, so those have to be as long as the log says.
  claim @former_curbs.suits(@edits.edits)
  // Only a report or an edit of a street can give curb a sweep date, change one or take one away.
  claim every method except [report, date_curb, split, join, reverse, remeasure] {
    every id: StreetId, side: Side, at: Int {
      @status_at(id, side, at)?.last_swept == (old self).status_at(id, side, at)?.last_swept
    }
  }
  // The same goes for what each round swept and missed, which can also be forgotten.
  claim every method except [
    report,
    note_round,
    split,
    join,
    reverse,
    remeasure,
    forget_misses_before,
  ] {
    every day: Day, id: StreetId, side: Side, at: Int {
      @outcome(day, id, side, at) == (old self).outcome(day, id, side, at)
    }
  }
  // No other call changes which gaps can be misses.
  claim every method except [forget_misses_before] {
    @longest_miss == old @longest_miss and @last_forgotten == old @last_forgotten
  }
  claim every method { @last_early_sweep == old @last_early_sweep }
  // Only an edit of the map can change where a report lands.
  claim every method except [add_street, split, join, reverse, remeasure] {
    identical(@edits, old @edits)
  }
  // `join` goes by a street's ends to tell which way it runs, so no other call may move them.
  claim every method except [add_street, split, join, reverse] {
    every id: StreetId { @ends_of(id) == (old self).ends_of(id) }
  }
  // Traffic only changes when it's set. These edits say how they carry it along.
  claim every method except [set_traffic, add_street, split, join, reverse] {
    every id: StreetId { @traffic_of(id) == (old self).traffic_of(id) }
  }
  // Once a version of the map exists, no call changes which streets it had, or their lengths.
  claim every method {
    @map_version() >= (old self).map_version() and every version in 0..=(old self).map_version() {
      every id: StreetId {
        @length_on_map(version, id) == (old self).length_on_map(version, id)
      }
    }
  }

// Returns a record with no streets. A gap of up to `longest_miss` centimeters in one day's sweeping
// of a curb will count as a miss. A longer one is taken to be off that day's route.
export fn Coverage.new(longest_miss: Int) -> Coverage fails Problem {
  claim succeeds == (0 <= longest_miss <= max_length)
  claim if succeeds {
    result.streets.is_empty()
      and result.longest_miss == longest_miss
      and result.last_forgotten is none
  }

  if not 0 <= longest_miss <= max_length { fail :bad_option }
  Coverage { longest_miss }
}

// Returns the number of the current map. It goes up by one whenever a street is added, split,
// joined, reversed or remeasured.
export fn Coverage.map_version(self) -> Int { @edits.version() }

fn Coverage.street(self, id: StreetId) -> read Street fails Problem {
  @streets.get(id) else fail :unknown_street
}

// The exports take plain numbers and test them, since a number outside a ranged type would abort
// the C program.
fn checked_length(length: Int) -> Size fails Problem {
  if not 1 <= length <= max_length { fail :bad_length }
  length
}

fn checked_stretch(given: Stretch, street_length: Int) -> Stretch fails Problem {
  stretch = given.ascending()
  if stretch.from < 0 or stretch.to > street_length { fail :outside_street }
  stretch
}
