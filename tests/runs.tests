// Examples of planned runs, on a ring of three streets.

import ../curbs { Coverage }
import ../src/places { Stretch, max_length }
import ../src/status { Status }
import ./helpers/examples { longest_miss, return_trip, right, sweep }
import ./helpers/town { left_over, legs, plan, runs, swept, today, town }

const a = Stretch { street: 1, side: :right, from: 2000, to: 2600 }
const b = Stretch { street: 1, side: :left, from: 7000, to: 7500 }
const c = Stretch { street: 2, side: :right, from: 4000, to: 5000 }

// Only a, b and c are overdue.
fn ring() -> Coverage { town([(a, 7), (b, 7), (c, 0)], has_dead_end: false) }

fn one_way_ring() -> Coverage {
  var city = ring()
  city.set_traffic(1, :start_to_end)
  city
}

test "the run with the most overdue curb is listed first, and a higher limit makes one run" {
  planned = plan(ring(), 30_000)
  expect runs(planned) == [(30_000, 1000, [c]), (20_000, 1100, [a, b])] and left_over(planned) == []
  expect legs(planned.runs[0]) == [(1, 0, 10_000, []), (2, 0, 10_000, [c]), (3, 0, 10_000, [])]
  expect legs(planned.runs[1]) == [(1, 0, 10_000, [a]), (1, 10_000, 0, [b])]
  expect planned.runs[0].legs[1].sections[0].status == Status { last_swept: 0, every_days: 7 }
  expect planned.map_version == 3

  expect runs(plan(ring(), 50_000)) == [(50_000, 2100, [a, b, c])]
}

test "curb is left over if it's out of reach, or its run isn't worthwhile" {
  short = plan(ring(), 29_999)
  expect runs(short) == [(20_000, 1100, [a, b])] and left_over(short) == [(c, :out_of_reach)]

  picky = plan(ring(), 30_000, min_length: 1001)
  expect picky.runs == short.runs and left_over(picky) == [(c, :not_worthwhile)]
  expect plan(ring(), 30_000, min_length: 1000) == plan(ring(), 30_000)
}

test "a one-way street is driven once for each curb" {
  planned = plan(one_way_ring(), 60_000)
  expect runs(planned) == [(60_000, 2100, [b, c, a])]
  expect planned.runs[0].legs.map(leg => leg.street) == [1, 2, 3, 1, 2, 3]
  expect runs(plan(one_way_ring(), 59_999)) == [(30_000, 1500, [b, c]), (30_000, 600, [a])]
}

test "a one-way street is driven the same way after it's reversed, saved and loaded" {
  var city = one_way_ring()
  city.reverse(1)
  planned = plan(Coverage.load(city.save()), 60_000)
  first = Stretch { street: 1, side: :left, from: 7400, to: 8000 }
  last = Stretch { street: 1, side: :right, from: 2500, to: 3000 }
  expect runs(planned) == [(60_000, 2100, [first, c, last])]
  expect legs(planned.runs[0]).filter(leg => leg.0 == 1)
    == [(1, 10_000, 0, [first]), (1, 10_000, 0, [last])]
}

test "a run can turn round at a junction partway along a street" {
  var city = ring()
  city.add_junction(1, 2300, 9)
  planned = plan(city, 4600)
  expect planned.runs.map(run => legs(run))
    == [[(1, 0, 2300, [Stretch { ..a, to: 2300 }]), (1, 2300, 0, [])]]
  expect left_over(planned)
    == [(b, :out_of_reach), (Stretch { ..a, from: 2300 }, :out_of_reach), (c, :out_of_reach)]
}

test "the seam of a one-way street that was split and joined is still a junction" {
  var city = one_way_ring()
  expect city.map_version() == ring().map_version()
  expect city.join(1, 2) fails :traffic_differs
  expect city == one_way_ring()

  city.split(1, 5000, 8, 4)
  city.join(1, 4)
  planned = plan(city, 60_000)
  expect runs(planned) == [(30_000, 2100, [a, b, c])]
  expect legs(planned.runs[0])
    == [(1, 0, 5000, [a]), (1, 5000, 10_000, [b]), (2, 0, 10_000, [c]), (3, 0, 10_000, [])]
}

test "a one-way dead end is out of reach, and a run that's reported clears its curb" {
  var city = ring()
  dead_end = Stretch { street: 5, side: :right, from: 0, to: 1000 }
  city.add_street(5, 1000, 3, 7)
  city.set_traffic(5, :start_to_end)
  city.set_frequency(dead_end, 7)
  planned = plan(city, 1_000_000)
  expect planned.runs.map(run => swept(run)) == [[a, b, c]]
  expect left_over(planned) == [(dead_end, :out_of_reach)]

  for stretch in swept(planned.runs[0]) {
    return_trip(edit city, stretch, today, on_map: planned.map_version)
  }

  next = plan(city, 1_000_000)
  expect next.runs == [] and left_over(next) == [(dead_end, :out_of_reach)]
}

test "an unknown yard or a negative length is refused, and a limit of 0 reaches nothing" {
  var city = ring()
  expect plan(city, 30_000, yard: 99) fails :unknown_junction
  expect plan(Coverage(0), 30_000) fails :unknown_junction
  expect plan(city, -1) fails :bad_option
  expect plan(city, 30_000, min_length: -1) fails :bad_option
  expect city.set_traffic(99, :start_to_end) fails :unknown_street

  planned = plan(city, 0)
  expect planned.runs == []
  expect left_over(planned) == [(b, :out_of_reach), (a, :out_of_reach), (c, :out_of_reach)]
}

test "runs are listed by when curb fell due, and not by when it was swept" {
  var city = ring()
  city.set_frequency(c, 14)
  expect plan(city, 30_000).runs.map(run => swept(run)) == [[a, b], [c]]

  city.set_frequency(c, 13)
  expect plan(city, 30_000).runs.map(run => swept(run)) == [[c], [a, b]]
}

test "the longest streets can be planned, with no limit to speak of" {
  var city = Coverage(0)
  for street in 1..=3 { city.add_street(street, max_length, street, street + 1) }

  far = Stretch { street: 3, side: :left, from: 0, to: max_length }
  city.set_frequency(far, i32.max_value())
  distance = 6 * max_length
  expect runs(plan(city, each(distance, Int.max_value()))) == [(distance, max_length, [far])]
  expect left_over(plan(city, distance - 1)) == [(far, :out_of_reach)]
  expect left_over(plan(city, distance, min_length: Int.max_value())) == [(far, :not_worthwhile)]
}

test "never swept comes before the earliest day, and runs that tie stay in the order made" {
  var city = Coverage(0)
  for street in 0..900 {
    city.add_street(street, 100, 1, 2 + street)
    curb = Stretch { street, side: :right, from: 0, to: 100 }
    city.set_frequency(curb, 1)
    if street % 3 == 0 { sweep(edit city, curb, 7) }
    if street % 3 == 1 { sweep(edit city, curb, i32.min_value()) }
  }

  expect plan(city, 200).runs.map(run => run.legs[0].street)
    == [2, 1, 0].flat_map(first => List.filled_by(300, index => Int(first + 3 * index)))
}

test "more overdue curb can leave no run worthwhile, since runs are made nearest first" {
  var city = Coverage(longest_miss)
  for street in 1..=3 { city.add_street(street, 10_000, 1, 1 + street) }

  (first, second, third) = (right(1, 0, 200), right(2, 0, 600), right(3, 0, 600))
  for stretch in [second, third] { city.set_frequency(stretch, 7) }
  expect runs(plan(city, 40_000, min_length: 1000)) == [(40_000, 1200, [second, third])]

  city.set_frequency(first, 7)
  planned = plan(city, 40_000, min_length: 1000)
  expect planned.runs == []
  expect left_over(planned)
    == [(first, :not_worthwhile), (second, :not_worthwhile), (third, :not_worthwhile)]
  expect runs(plan(city, 40_000, min_length: 600))
    == [(40_000, 800, [first, second]), (20_000, 600, [third])]
}
