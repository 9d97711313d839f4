// The town that the examples of runs and slivers start from, and short ways to read its plans.

import ../../curbs { Coverage }
import ../../src/places { Side, Stretch }
import ../../src/runs { Plan, Reason, Run, RunOptions }
import ../../src/status { Day }
import ./examples { longest_miss, sweep }

pub const today = 15

// Streets 1 to 3 make a ring, and 4 is a dead end off it. Each is 100 m long, and all curb is
// weekly. It was swept on day 14, apart from the skipped stretches, which come with their own days.
pub fn town(skipped: [(Stretch, Day)], has_dead_end: Bool = true) -> Coverage {
  var streets: List<(Int, Int, Int)> = [(1, 1, 2), (2, 2, 3), (3, 3, 1)]
  if has_dead_end { streets.push((4, 2, 5)) }

  var city = Coverage(longest_miss)
  for (street, start, end) in streets {
    city.add_street(street, 10_000, start, end)
    for side in Side.all {
      var rest = Stretch { street, side, from: 0, to: 10_000 }
      city.set_frequency(rest, 7)
      for (stretch, day) in skipped {
        if (stretch.street, stretch.side) != (street, side) { continue }
        sweep(edit city, stretch, day)
        sweep(edit city, Stretch { ..rest, to: stretch.from }, 14)
        rest.from = stretch.to
      }

      sweep(edit city, rest, 14)
    }
  }

  city
}

pub fn plan(
  city: Coverage,
  max_distance: Int = 100_000,
  min_length: Int = 0,
  visit: Int = 0,
  yard: Int = 1,
) -> Plan {
  city.plan_runs(today, RunOptions { yard, max_distance, min_length, min_visit_length: visit })
}

pub fn legs(run: Run) -> List<(Int, Int, Int, List<Stretch>)> {
  run.legs.map(leg => {
    (leg.street, leg.enters_at, leg.leaves_at, leg.sections.map(section => section.stretch))
  })
}

pub fn swept(run: Run) -> List<Stretch> { legs(run).flat_map(leg => leg.3) }

// Each run's distance, its length of curb and what it sweeps.
pub fn runs(planned: Plan) -> List<(Int, Int, List<Stretch>)> {
  planned.runs.map(run => (run.distance, run.length, swept(run)))
}

pub fn left_over(planned: Plan) -> List<(Stretch, Reason)> {
  planned.left_over.map(left => (left.section.stretch, left.reason))
}
