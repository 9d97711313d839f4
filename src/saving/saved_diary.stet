// A diary is saved as two lists of marks, each in order of day.

part of diary

data SavedMark { day: Day, side: Side, from: u32, to: u32 }
data SavedMarks { items: List<SavedMark> }
data SavedDiary { swept: SavedMarks, passed: SavedMarks }

pub SavedMarks is Bytes
pub SavedDiary is Bytes

pub Diary is StandIn {
  fn stand_in(self) -> SavedDiary {
    var saved = SavedDiary { swept: SavedMarks { items: [] }, passed: SavedMarks { items: [] } }
    for day in @rounds.keys().sorted() {
      saved.swept.add(day, @rounds[day].swept)
      saved.passed.add(day, @rounds[day].passed)
    }

    saved
  }

  fn from_stand_in(take saved: SavedDiary) -> Diary? {
    var swept = try saved.swept.by_day(), rounds = Map<Day, Round>()
    for (day, passed) in take (try saved.passed.by_day()).into_list() {
      rounds[day] = try Round.of(swept.swap_remove(day) else Marks.new(), passed)
    }

    if swept.is_empty() { Diary { rounds } } else { none }
  }
}

fn SavedMarks.add(edit self, day: Day, marks: Marks) {
  for Mark { side, from, to } in marks.items { @items.push(SavedMark { day, side, from, to }) }
}

// Returns none if any marks are empty, touch or are out of order.
fn SavedMarks.by_day(self) -> Map<Day, Marks>? {
  if not @items.is_sorted_by(mark => mark.day) { return none }

  var days = Map<Day, Marks>()
  for saved in @items.chunks_by(mark => mark.day) {
    marks = saved.map(mark => Mark { side: mark.side, from: mark.from, to: mark.to })
    days[saved[0].day] = try Marks.checked(marks)
  }

  days
}
