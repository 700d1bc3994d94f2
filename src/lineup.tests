import ./models { Puzzle }

test "just the troublesome items step out, and they end in the corrected order" (seed: u64) {
  Puzzle { precedence, entries } = Puzzle(seed)
  grade = Grade(precedence, entries)
  var lineup = Lineup(precedence, grade)
  lineup.skip()
  expect lineup.rows.first_items(entries.size).map(row => row.item) == entries
  for row in lineup.rows {
    expect row.indent == if grade.kept.has(row.item) { 0 } else { full_indent }
  }

  if not grade.is_perfect() { lineup.send_next() }
  while lineup.is_moving() {
    lineup.tick()
    expect lineup.rows.filter(row => row.indent == 0).map(row => row.place).is_sorted()
  }

  expect lineup.phase is :settled and lineup.rows.all(row => row.indent == 0)
  expect lineup.rows.map(row => row.item) == grade.corrected
}
