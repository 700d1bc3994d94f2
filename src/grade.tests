import ./models { Puzzle, chain, fewest_moves, grade_whole, requirements_of, valid_orders }

test "each fault says which entry the item has to pass" {
  precedence = Precedence.new(7, chain(7))
  grade = grade_whole(precedence, [5, 1, 2, 3, 6, 0])
  expect grade.corrected == [0, 1, 2, 3, 4, 5, 6]
  expect grade.misplaced_count() == 2 and grade.forgotten_count() == 1
  expect grade.fault(precedence, 5) == :early(3)
  expect grade.fault(precedence, 0) == :late(1)
  expect grade.fault(precedence, 4) == :forgotten
  expect grade.fault(precedence, 2) is none
}

test "an item moves no farther than it has to" {
  precedence = Precedence.new(5, requirements_of([(0, 2), (1, 2)]))
  expect grade_whole(precedence, [2, 1, 0, 4, 3]).corrected == [1, 0, 2, 4, 3]
}

test "an item that came too late moves no farther either" {
  precedence = Precedence.new(5, requirements_of([(2, 0), (2, 1)]))
  expect grade_whole(precedence, [3, 4, 0, 1, 2]).corrected == [3, 4, 2, 0, 1]
}

test "with no entries, everything is forgotten and nothing is misplaced" {
  grade = grade_whole(Precedence.new(3, chain(3)), [])
  expect grade.misplaced_count() == 0 and grade.troublesome() == [0, 1, 2]
}

test "it agrees with trying every order" (seed: u64) {
  Puzzle { precedence, entries } = Puzzle(seed)
  orders = valid_orders(precedence.stated)
  grade = grade_whole(precedence, entries)
  expect grade.is_perfect() == orders.has(entries)
  expect orders.has(grade.corrected)
  expect grade_whole(precedence, grade.corrected).is_perfect()
  for item in 0..precedence.size {
    expect grade.troublesome().has(item) == (grade.fault(precedence, item) is not none)
  }
}

test "a stretch's grade agrees with trying every order in its place" (seed: u64) {
  puzzle = Puzzle(seed)
  grade = puzzle.grade_stretch(seed)
  (before, after) = (grade.round.before, grade.round.after)
  stretches = valid_orders(puzzle.precedence.stated)
    .filter(
      order => order.first_items(before.size) == before and order.last_items(after.size) == after
    )
    .map(order => copy order[before.size..order.size - after.size])
  expect grade.is_perfect() == stretches.has(grade.entries)
  expect stretches.has(grade.corrected)
  expect grade.misplaced_count() == fewest_moves(stretches, grade.entries)
  expect grade.forgotten_count() == grade.round.asked.size - grade.entries.size
}
