// What's known about one centimeter of curb, and when that makes it overdue.

// A date, as a count of days from any fixed day, such as 1 January 1970.
pub type Day = i32

// The most days that may pass from one sweep to the next.
pub type Frequency = i32 where it >= 1

pub data Status {
  // None if it has never been swept.
  last_swept: Day? = none,
  // None if it doesn't have to be swept.
  every_days: Frequency? = none,
}

pub fn Status.is_swept(self) -> Bool { @last_swept is not none }

pub fn Status.is_overdue(self, today: Day) -> Bool {
  // Curb that has to be swept every n days is overdue unless it was swept in the last n.
  claim result
    == (@every_days is some(days) and not (@last_swept is some(last) and last >= today - days))

  // Nobody is sent back to curb that was swept today or yesterday.
  claim if result and @last_swept is some(last) { last < today - 1 }

  every_days = @every_days else return false
  last_swept = @last_swept else return true
  Int(today) - last_swept > every_days
}

// Whether it has to be swept on that day, or else be overdue on the next.
pub fn Status.is_due(self, day: Day) -> Bool {
  claim result
    == (@every_days is some(days) and not (@last_swept is some(last) and last > day - days))

  @deadline() <= day
}

// Waiting never clears overdue curb.
pub proof fn stays_overdue(status: Status, today: Day, later: Day) {
  require today <= later
  claim if status.is_overdue(today) { status.is_overdue(later) }
}

pub fn Status.after_sweep(self, day: Day) -> Status {
  // The newer date wins, whichever was reported first.
  claim result.last_swept == if @last_swept is some(last) and last > day { last } else { day }
  claim result.every_days == @every_days

  // A sweep clears the curb on its own day, and never makes it overdue on any other.
  claim not result.is_overdue(day)
  claim every today: Day {
    if result.is_overdue(today) { @is_overdue(today) }
  }

  // A sweep that's too old to count leaves overdue curb overdue.
  claim every today: Day {
    if @is_overdue(today) and @every_days is some(days) and day < today - days {
      result.is_overdue(today)
    }
  }

  Status { ..self, last_swept: max(@last_swept else day, day) }
}

// Whether it's overdue on every day that `other` is.
pub spec fn Status.is_as_urgent_as(self, other: Status) -> Bool {
  every today: Day {
    if other.is_overdue(today) { @is_overdue(today) }
  }
}

// Returns the one that's overdue first, or on a tie, the one that has gone longer without a sweep.
pub fn more_urgent(a: Status, b: Status) -> Status {
  claim result == a or result == b
  claim result.is_as_urgent_as(a) and result.is_as_urgent_as(b)

  if a.urgency() <= b.urgency() { a } else { b }
}

// The last day on which it isn't overdue. That's before any day if it's due and was never swept.
pub fn Status.deadline(self) -> Int { @urgency().0 }

// The last day on which it isn't overdue, and the day of its last sweep.
fn Status.urgency(self) -> (Int, Int) {
  match (@last_swept, @every_days) {
    (some(last), some(every_days)) => (Int(last) + every_days, Int(last))
    (some(last), none) => (Int.max_value(), Int(last))
    (none, some(_)) => (Int.min_value(), Int.min_value())
    (none, none) => (Int.max_value(), Int.min_value())
  }
}
