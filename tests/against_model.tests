// Takes the library and the model through the same random history, and compares all their answers.

import ../curbs { Coverage }
import ./helpers/comparisons { compare_misses, compare_runs, compare_statuses, compare_trips }
import ./helpers/history { History, day_count }
import ./helpers/run_model { junction_limit }
import ./helpers/saves { saved_by_first_version }

test "the library agrees with the model" (seed: u64) {
  var history = History(seed)
  history.add_street()
  for step in 0..72 {
    history.step()
    today = i32(step % (day_count + 5))
    compare_statuses(history, today)
    compare_trips(edit history, today)
    compare_misses(edit history)
    compare_runs(edit history, today)
  }
}

// Most histories have too few streets, and too little overdue curb, to give a run much choice.
test "runs in a tangled town agree with the model" (seed: u64) {
  var history = History(seed)
  for _ in 0..12 { history.add_street(junction_limit) }

  for _ in 0..12 {
    for _ in 0..4 { history.set_frequency() }
    for _ in 0..4 { history.report(history.model.version) }
    history.set_traffic()
    history.step()
    for _ in 0..3 { compare_runs(edit history, day_count) }
  }
}

// Most histories have too little curb with a frequency, and too few late reports, to test this.
test "late reports on streets that keep changing agree with the model" (seed: u64) {
  var history = History(seed)
  history.add_street()
  for _ in 0..8 { history.set_frequency() }

  for _ in 0..20 {
    history.edit_street()
    history.set_frequency()
    for _ in 0..6 {
      history.report(1 + history.rng.below(history.model.version))
      compare_statuses(history, day_count)
    }
  }
}

test "a history that goes on from the first version's save agrees with the model" (seed: u64) {
  var history = History(seed)
  history.add_street()
  for _ in 0..history.rng.below(40) { history.step() }

  history.city = Coverage.load(saved_by_first_version(history.city, 0))
  history.model.load_from_first_version()
  for _ in 0..40 {
    history.step()
    compare_statuses(history, day_count)
    compare_misses(edit history)
  }
}
