import ./status { Status }

// It runs for 100 cm from junction 10 to 20, and passes two junctions at 40 cm.
fn street_of_two_blocks(traffic: Traffic) -> Street {
  var street = Street(100, 10, 20)
  street.add_crossing(Crossing { junction: 31, at: 40 })
  street.add_crossing(Crossing { junction: 30, at: 40 })
  street.traffic = traffic
  street
}

fn two_blocks(traffic: Traffic) -> BlockMap {
  BlockMap.of(Map.of_pairs([(1, street_of_two_blocks(traffic))]))
}

fn ends(moves: [Move]) -> List<(Int, Int)> {
  moves.map(move => (move.leg.enters_at, move.leg.leaves_at))
}

fn section(side: Side, from: Int, to: Int) -> Section {
  Section { stretch: Stretch { street: 1, side, from, to }, status: Status { every_days: 7 } }
}

test "junctions at the same point are one place, on every street that has any of them" {
  var other = Street(50, 31, 40)
  other.add_crossing(Crossing { junction: 32, at: 0 })
  map = BlockMap.of(Map.of_pairs([(1, street_of_two_blocks(:two_way)), (2, other)]))
  expect map.place_of(30) == map.place_of(31) and map.place_of(30) == map.place_of(32)
  expect Set.of([10, 20, 30, 40].filter_map(junction => map.place_of(junction))).size == 4
  expect map.place_of(99) is none
}

test "a block is driven either way, unless its street is one-way" {
  expect ends(two_blocks(:two_way).drives()) == [(0, 40), (40, 0), (40, 100), (100, 40)]
  expect ends(two_blocks(:start_to_end).drives()) == [(0, 40), (40, 100)]
  expect ends(two_blocks(:end_to_start).drives()) == [(40, 0), (100, 40)]
}

test "a sweeper keeps the curb on its right, or else goes with the traffic" {
  both = [section(:left, 0, 5), section(:right, 0, 5)]
  expect ends(two_blocks(:two_way).sweeps(both)) == [(40, 0), (0, 40)]
  expect ends(two_blocks(:start_to_end).sweeps(both)) == [(0, 40), (0, 40)]
  expect ends(two_blocks(:end_to_start).sweeps(both)) == [(40, 0), (40, 0)]
}

test "sections are cut at the ends of blocks, and swept in the order met" {
  sections = [section(:left, 0, 10), section(:left, 30, 50), section(:right, 40, 100)]
  expect two_blocks(:two_way).sweeps(sections).map(sweep => sweep.leg.sections) == [
    [section(:left, 30, 40), section(:left, 0, 10)],
    [section(:left, 40, 50)],
    [section(:right, 40, 100)],
  ]
}
