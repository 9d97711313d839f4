fn left(from: u32, to: u32) -> Mark { Mark { side: :left, from, to } }
fn right(from: u32, to: u32) -> Mark { Mark { side: :right, from, to } }

test "a gap is only bridged if it's short, and on the same side" {
  var marks = Marks.of([left(0, 10), left(34, 40), right(0, 12)])
  marks.add(left(13, 30), 3)
  expect marks.items == [left(0, 30), left(34, 40), right(0, 12)]

  marks.add(left(5, 31), 3)
  expect marks.items == [left(0, 40), right(0, 12)]
}

test "marks that a cut divided become one again" {
  marks = Marks.of([left(2, 8), right(0, 3), right(6, 10)])
  cut = each(0..=10)
  expect marks.between(0, cut).followed_by(marks.between(cut, 10), cut) == marks
}

test "reversed marks change sides" {
  marks = Marks.of([left(0, 54), left(55, 90)])
  expect marks.reversed(100).items == [right(10, 45), right(46, 100)]
}

test "marks stay apart as a street shrinks, if there's a whole new centimeter between them" {
  tenth = Scale { old_length: 100, new_length: 10 }
  expect Marks.of([left(0, 54), left(55, 90)]).remeasured(tenth).items == [left(0, 9)]
  expect Marks.of([left(0, each(41, 50)), left(each(60, 69), 90)]).remeasured(tenth).items
    == [left(0, 5), left(6, 9)]
}

test "marks that overlap, touch or lie inside another become one" {
  marks = Marks.of([left(8, 12), left(0, 10), left(2, 4), left(12, 13), left(20, 20)])
  expect marks.items == [left(0, 13)]
}

test "one set includes another only if it has each of its centimeters" {
  marks = Marks.of([left(0, 10), left(11, 20), right(25, 29)])
  expect marks.includes(Marks.of([left(0, 3), left(4, 10), right(25, 29)]))
  expect marks.includes(Marks.new())
  expect not marks.includes(Marks.of([each(left(9, 12), right(0, 1), left(25, 29), right(25, 30))]))
}
