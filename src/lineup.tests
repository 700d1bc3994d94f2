import ./models { Puzzle, grade_whole }

test "just the troublesome items step out, and they end in the corrected order" (seed: u64) {
  puzzle = Puzzle(seed)
  grade = each(grade_whole(puzzle.precedence, puzzle.entries), puzzle.grade_stretch(seed))
  entries = puzzle.entries.filter(item => grade.round.asked.has(item))
  var lineup = Lineup(puzzle.precedence, grade)
  lineup.skip()
  expect lineup.rows.first_items(entries.size).map(row => row.item) == entries
  for row in lineup.rows {
    expect row.indent == if grade.kept.has(row.item) { 0 } else { full_indent }
  }

  if not grade.is_perfect() { lineup.send_next() }
  while lineup.is_moving() {
    lineup.tick()
    expect lineup.rows.filter(row => row.indent == 0).map(row => row.place).is_sorted()
  }

  expect lineup.phase is :settled and lineup.rows.all(row => row.indent == 0)
  expect lineup.rows.map(row => row.item) == grade.corrected
}
