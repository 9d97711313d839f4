// Which way a street may be driven.

// The one-way settings go by the street's own start and end.
pub type Traffic = two_way | start_to_end | end_to_start

// Whether one may drive from one distance along the street to another.
pub spec fn Traffic.allows(self, from: Int, to: Int) -> Bool {
  match self {
    :two_way => true
    :start_to_end => from <= to
    :end_to_start => from >= to
  }
}

// Returns the same traffic, as seen from the street's other end.
pub fn Traffic.reversed(self) -> Traffic {
  match self {
    :two_way => :two_way
    :start_to_end => :end_to_start
    :end_to_start => :start_to_end
  }
}
