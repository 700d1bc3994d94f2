import random
import system { FakeDisk }
import tasks
import ./deck
import ./models { all_items, grade_whole }
import ./year { months }

with Fs, Disk, FileInfo, FileControl = FakeDisk.new()

fn open_year(listed: [Text] = months) -> Course {
  Course.open(deck.parse(listed.join(" -> "), ""), Slot { folder: "state", list: "year" })
}

// The rule, worked out from every attempt that there has been.
fn weak_after(history: [Grade]) -> Set<Item> {
  Set.of(all_items(months.size).filter(item => {
    counted = history.filter(grade => grade.round.asked.has(item) and not grade.entries.is_empty())
    counted.last_items(2).any(grade => grade.troublesome().has(item))
  }))
}

fn drawn_attempt(edit rng: random.Rng, course: Course) -> Grade {
  whole = Round.whole(course.deck.precedence)
  round = if rng.chance(0.7) { course.short_round() else whole } else { whole }
  var entries = copy round.asked
  if rng.chance(0.3) {
    entries.swap(rng.below(entries.size), rng.below(entries.size))
  }

  if rng.chance(0.3) { _ = entries.remove(rng.below(entries.size)) }
  if rng.chance(0.1) { entries.clear() }
  Grade(course.deck.precedence, round, entries)
}

test "two runs on a failing disk count each attempt once, in its turn" (seed: u64) {
  run_as_written()  // It makes its own faults.
  var rng = random.new(seed), runs = [open_year(), open_year()], history = List<Grade>()

  // Each run's last grade is saved, and with it any that weren't.
  turns = List.filled_by(rng.below(12), _ => rng.below(2)) + [0, 1]
  for at, turn in turns {
    _ = tasks.sleep(1s + 7us)
    is_last = at >= turns.size - 2
    var grade = drawn_attempt(edit rng, runs[turn])
    while is_last and grade.entries.is_empty() { grade = drawn_attempt(edit rng, runs[turn]) }
    Fs.failing_changes = if is_last or rng.chance(0.3) { [] } else { [rng.below(10)] }
    runs[turn].record_and_save(grade)
    history.push(grade)
    if is_last { expect runs[turn].is_saved }
  }

  expect runs[1].weak == weak_after(history) and open_year().weak == weak_after(history)
}

test "a run's weak items follow the rule at each grade, whether it's saved or not" (seed: u64) {
  run_as_written()  // It makes its own faults.
  var rng = random.new(seed), course = open_year(), history = List<Grade>()
  for _ in 0..12 {
    // The clock may stand still, or go back.
    Clock.now.answer_next(Moment.from_seconds(rng.below(3)) + 7us)
    Fs.failing_changes = if rng.chance(0.5) { [] } else { [rng.below(10)] }
    grade = drawn_attempt(edit rng, course)
    course.record_and_save(grade)
    history.push(grade)
    expect course.weak == weak_after(history)
    if course.is_saved { expect open_year().weak == course.weak }
  }
}

// Opens an edit of the list, which has some of the first nine months, in any order.
fn open_edited(edit rng: random.Rng) -> Course {
  var listed = copy months[..9]
  rng.shuffle(edit listed)
  open_year(listed.first_items(rng.between(2, 9)))
}

test "an item's last two attempts decide if it's weak, whatever edits and runs came between" (
  seed: u64,
) {
  run_as_written()  // It makes its own faults.
  var rng = random.new(seed), runs = List.filled_by(3, _ => open_edited(edit rng))
  var went_wrong = Map.of(months, month => (month, List<Bool>()))
  for _ in 0..20 {
    _ = tasks.sleep(1s)
    edit run = runs[rng.below(runs.size)]
    if run.is_saved and rng.chance(0.4) { run = open_edited(edit rng) }
    if rng.chance(0.3) { continue }
    grade = drawn_attempt(edit rng, run)
    Fs.failing_changes = if rng.chance(0.8) { [] } else { [rng.below(10)] }
    run.record_and_save(grade)
    if grade.entries.is_empty() { continue }
    for item in grade.round.asked {
      went_wrong[run.deck.names[item]].push(grade.troublesome().has(item))
    }

    // While a run shows the warning, the others can't know all of its grades.
    graded = copy run
    if runs.any(each => not each.is_saved) { continue }
    for course in [graded, open_year()] {
      for item, name in course.deck.names {
        expect course.weak.has(item) == went_wrong[name].last_items(2).has(true)
      }
    }
  }
}

test "progress that can't be read isn't overwritten" {
  run_as_written()
  var first = open_year()
  first.record_and_save(grade_whole(first.deck.precedence, [0]))
  saved = Fs.files
  Fs.denied = saved.keys()
  var second = open_year()
  expect not second.is_saved and second.weak.is_empty()
  second.record_and_save(grade_whole(second.deck.precedence, [1, 2]))
  expect not second.is_saved and second.weak.size == 10 and Fs.files == saved
}
