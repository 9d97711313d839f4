fn left(day: Day, from: u32, to: u32) -> Mark { Mark { day, side: :left, from, to } }
fn right(day: Day, from: u32, to: u32) -> Mark { Mark { day, side: :right, from, to } }

test "a gap is only bridged if it's short, on the same day and side" {
  var marks = Marks.of([left(1, 0, 10), left(1, 34, 40), right(1, 0, 12), left(2, 0, 12)])
  marks.add(left(1, 13, 30), 3)
  expect marks.items == [left(1, 0, 30), left(1, 34, 40), right(1, 0, 12), left(2, 0, 12)]

  marks.add(left(1, 5, 31), 3)
  expect marks.items == [left(1, 0, 40), right(1, 0, 12), left(2, 0, 12)]
}

test "marks that a cut divided become one again" {
  marks = Marks.of([left(1, 2, 8), right(1, 0, 3), left(2, 6, 10)])
  cut = each(0..=10)
  expect marks.between(0, cut).followed_by(marks.between(cut, 10), cut) == marks
}

test "reversed marks change sides" {
  marks = Marks.of([left(1, 0, 54), left(1, 55, 90)])
  expect marks.reversed(100).items == [right(1, 10, 45), right(1, 46, 100)]
}

test "shrunken marks stay apart if there's a whole new centimeter between them" {
  tenth = Scale { old_length: 100, new_length: 10 }
  expect Marks.of([left(1, 0, 54), left(1, 55, 90)]).remeasured(tenth).items == [left(1, 0, 9)]
  expect Marks.of([left(1, 0, each(41, 50)), left(1, each(60, 69), 90)]).remeasured(tenth).items
    == [left(1, 0, 5), left(1, 6, 9)]
}

test "marks that overlap, touch or lie inside another become one" {
  marks =
    Marks.of([left(1, 8, 12), left(1, 0, 10), left(1, 2, 4), left(1, 12, 13), left(1, 20, 20)])
  expect marks.items == [left(1, 0, 13)]
}

test "saved marks that are empty, touch or are out of order are refused" {
  items: List<Mark> =
    each([left(1, 5, 5)], [left(1, 0, 5), left(1, 5, 9)], [left(2, 0, 5), left(1, 7, 9)])
  expect bytes.try_decode<Marks>(bytes.encode(Unchecked { items })) is none
  expect bytes.try_decode<Marks>(bytes.encode(Unchecked { items: [left(1, 0, 5)] })) is not none
}

data Unchecked is Bytes { items: List<Mark> }

test "one set includes another only if it has each of its centimeters" {
  marks = Marks.of([left(1, 0, 10), left(1, 11, 20), right(2, 5, 9)])
  expect marks.includes(Marks.of([left(1, 0, 3), left(1, 4, 10), right(2, 5, 9)]))
  expect marks.includes(Marks.new())
  expect not marks.includes(Marks.of([
    each(left(1, 9, 12), right(1, 0, 1), left(2, 5, 9), right(2, 5, 10)),
  ]))
}
