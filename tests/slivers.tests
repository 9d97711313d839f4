// Examples of plans with slivers, in a town of four streets.

import ../curbs { Coverage }
import ../src/places { Side, Stretch }
import ../src/runs as planning { Plan, RunOptions }
import ../src/status { Day }
import ./runs as examples { left_over, runs, sweep, today }

const a = Stretch { street: 1, side: :right, from: 0, to: 40 }
const b = Stretch { street: 2, side: :right, from: 5000, to: 6000 }
const c = Stretch { street: 4, side: :right, from: 0, to: 30 }

// Streets 1 to 3 make a ring, and 4 is a dead end off it. Each is 100 m long, and all curb is
// weekly. It was swept on day 14, apart from the skipped stretches, which come with their own days.
fn town(skipped: List<(Stretch, Day)> = [(a, 0), (b, 7), (c, 7)]) -> Coverage {
  var city = Coverage(2000)
  for (street, start, end) in [(1, 1, 2), (2, 2, 3), (3, 3, 1), (4, 2, 5)] {
    city.add_street(street, 10_000, start, end)
    for side in Side.all {
      var rest = Stretch { street, side, from: 0, to: 10_000 }
      city.set_frequency(rest, 7)
      for (stretch, day) in skipped {
        if (stretch.street, stretch.side) != (street, side) { continue }
        sweep(edit city, stretch, day)
        sweep(edit city, Stretch { ..rest, to: stretch.from }, 14)
        rest.from = stretch.to
      }

      sweep(edit city, rest, 14)
    }
  }

  city
}

fn plan(
  city: Coverage,
  visit: Int = 100,
  max_distance: Int = 100_000,
  min_length: Int = 0,
) -> Plan {
  city.plan_runs(today, RunOptions { yard: 1, max_distance, min_length, min_visit_length: visit })
}

test "a side is worth a visit if it has just the visit length" {
  planned = plan(town(), visit: each(0, 30))
  expect runs(planned) == [(60_000, 1070, [a, b, c])] and left_over(planned) == []
}

test "no run goes out for slivers alone, and a negative visit length is refused" {
  planned = plan(town(), visit: each(1001, Int.max_value()))
  expect planned.runs == []
  expect left_over(planned) == [(a, :too_short), (b, :too_short), (c, :too_short)]
  expect plan(town(), visit: -1) fails :bad_option
}

test "a sliver doesn't make a run worthwhile, and is too short even if it's out of reach" {
  picky = plan(town(), min_length: 1001)
  expect picky.runs == []
  expect left_over(picky) == [(a, :too_short), (b, :not_worthwhile), (c, :too_short)]

  short = plan(town(), max_distance: 29_999)
  expect short.runs == []
  expect left_over(short) == [(a, :too_short), (b, :out_of_reach), (c, :too_short)]
}

test "the stretches of a block side are added up" {
  far = Stretch { ..c, from: 9000, to: 9070 }
  city = town([(b, 7), (c, 7), (far, 7)])
  expect runs(plan(city)) == [(60_000, 1100, [b, c, far])] and left_over(plan(city)) == []

  planned = plan(city, visit: 101)
  expect runs(planned) == [(30_000, 1000, [b])]
  expect left_over(planned) == [(c, :too_short), (far, :too_short)]
}
