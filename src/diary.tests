fn left(day: Day, from: u32, to: u32) -> SavedMark { SavedMark { day, side: :left, from, to } }

fn loaded(swept: [SavedMark], passed: [SavedMark]) -> Diary? {
  saved = SavedDiary { swept: SavedMarks { items: swept }, passed: SavedMarks { items: passed } }
  bytes.try_decode<Diary>(bytes.encode(saved))
}

test "a gap is only bridged within one day, and the days are saved in order" {
  var diary = Diary.new()
  diary.add(2, Mark { side: :left, from: 22, to: 30 }, 100, 3)
  diary.add(1, Mark { side: :left, from: 10, to: 20 }, 100, 3)
  diary.add(2, Mark { side: :left, from: 33, to: 40 }, 100, 3)
  expect diary.stand_in().passed.items == [left(1, 10, 20), left(2, 22, 40)]
  expect Diary.from_stand_in(diary.stand_in()) == diary
}

test "saved marks that are empty, touch or are out of order are refused" {
  items: List<SavedMark> = each(
    [left(1, 5, 5)],
    [left(1, 0, 5), left(1, 5, 9)],
    [left(1, 7, 9), left(1, 0, 5)],
    [left(2, 0, 5), left(1, 7, 9)],
  )

  expect loaded([], items) is none
  expect loaded(items, [left(1, 0, 9), left(2, 0, 9)]) is none
  expect loaded([left(1, 0, 5)], [left(1, 0, 5)]) is not none
}

test "a saved sweep is refused unless it was passed on the same day" {
  expect loaded([each(left(1, 0, 6), left(2, 0, 5))], [left(1, 0, 5)]) is none
}
