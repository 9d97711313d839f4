// The terms in which the calls' claims describe a record. None of these ever runs.

part of curbs

// The status of the centimeter that begins at `at`, or none if there's no such place.
pub spec fn Coverage.status_at(self, id: StreetId, side: Side, at: Int) -> Status? {
  (try @streets.get(id)).cells(side).get(at)
}

pub spec fn Coverage.is_overdue(self, today: Day, id: StreetId, side: Side, at: Int) -> Bool {
  @status_at(id, side, at) is some(status) and status.is_overdue(today)
}

// Whether that day's round swept that centimeter, missed it or didn't pass it.
pub spec fn Coverage.outcome(self, day: Day, id: StreetId, side: Side, at: Int) -> Outcome {
  @streets.get(id)?.outcome(day, side, at) else :not_passed
}

// Whether that centimeter has a frequency, and no regular round had swept it recently enough to
// excuse a miss on that day.
pub spec fn Coverage.was_due(self, day: Day, id: StreetId, side: Side, at: Int) -> Bool {
  every_days = @status_at(id, side, at)?.every_days else return false
  every earlier: Day {
    not (day - every_days < earlier < day and @outcome(earlier, id, side, at) is :swept)
  }
}

// On how many of a query's days a regular round missed that centimeter when it was due.
pub spec fn Coverage.times_missed(
  self,
  query: MissQuery,
  id: StreetId,
  side: Side,
  at: Int,
) -> Int {
  range_list(query.first_day, query.last_day + 1)
    .count(day => @outcome(i32(day), id, side, at) is :missed and @was_due(i32(day), id, side, at))
}

spec fn Coverage.length_of(self, id: StreetId) -> Int? { @streets.get(id)?.length() }

// The junctions at which a street starts and ends.
spec fn Coverage.ends_of(self, id: StreetId) -> (JunctionId, JunctionId)? {
  street = try @streets.get(id)
  (street.start, street.end)
}

spec fn Coverage.traffic_of(self, id: StreetId) -> Traffic? { @streets.get(id)?.traffic }

// A street's length on a version of the map, or none if there's no such version or street.
pub spec fn Coverage.length_on_map(self, version: Int, id: StreetId) -> Size? {
  claim if version == @map_version() { result == @streets.get(id)?.length() }

  if not 0 <= version <= @map_version() { return none }
  length_before(@edits.edits[version..], id, @streets.get(id)?.length())
}

// Whether a report is about that centimeter of the current map. Each edit has a claim that this
// follows the physical curb.
pub spec fn Coverage.is_reported(
  self,
  report: Report,
  rounding: Rounding,
  id: StreetId,
  side: Side,
  at: Int,
) -> Bool {
  claim if report.map_version == @map_version() { result == report.stretch.covers(id, side, at) }

  0 <= report.map_version <= @map_version()
    and reaches(
      @edits.edits[report.map_version..],
      report.stretch.ascending(),
      rounding,
      id,
      side,
      at,
    )
}

spec fn Coverage.had_curb(self, version: Int, stretch: Stretch) -> Bool {
  length = @length_on_map(version, stretch.street) else return false
  0 <= stretch.from <= length and 0 <= stretch.to <= length
}

spec fn Coverage.has_curb(self, stretch: Stretch) -> Bool {
  street = @streets.get(stretch.street) else return false
  0 <= stretch.from <= street.length() and 0 <= stretch.to <= street.length()
}

// How many centimeters of curb have ever been swept.
pub spec fn Coverage.swept_cells(self) -> Int {
  @streets.values().sum(street => street.swept_cells())
}

// Whether a report is part of a day's regular round, and that day hasn't been forgotten.
spec fn Coverage.is_round(self, report: Report, day: Day) -> Bool {
  report.day == day and not report.is_return_trip and not @is_forgotten(day)
}

spec fn Coverage.is_forgotten(self, day: Day) -> Bool {
  @last_forgotten is some(last) and day <= last
}
