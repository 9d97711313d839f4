import ./blocks { Leg }

fn move(start: Place, end: Place, distance: Int) -> Move {
  Move { leg: Leg { street: 0, enters_at: 0, leaves_at: distance }, start, end }
}

// The yard is place 0. There's a one-way ring through 1 and 2, a long way from 0 straight to 2,
// and a dead end at 3.
const drives: List<Move> = [
  move(0, 1, 10),
  move(1, 2, 10),
  move(2, 0, 10),
  move(0, 2, 25),
  move(1, 3, 1),
]

fn routes(swept: [Size], max_distance: Int) -> List<List<Choice>> {
  var router = Router(4, drives, swept.map(drive => drives[drive]), 0, max_distance)
  var routes = List<List<Choice>>()
  while router.next_route() is some(route) { routes.push(route) }
  routes
}

test "a route takes the shortest way out and home, if that's within the limit" {
  expect routes([2], 30) == [[:drive(0), :drive(1), :sweep(0)]]
  expect routes([3], 35) == [[:sweep(0), :drive(2)]]
  expect routes([2], 29) == [] and routes([3], 34) == []
}

test "the nearest sweep comes first, and a tie goes to the first in the list" {
  expect routes([1, 0], 30) == [[:sweep(1), :sweep(0), :drive(2)]]
  expect routes([3, 0], 35) == [[:sweep(0), :drive(2)], [:sweep(1), :drive(1), :drive(2)]]
}

test "a sweep that leaves no way home within the limit is passed over" {
  expect routes([3, 0], 34) == [[:sweep(1), :drive(1), :drive(2)]]
  expect routes([4], Int.max_value()) == []
}
