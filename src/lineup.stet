// The animation of a grade. The troublesome items step out of line together, and then each in turn
// walks to its place and steps back in.
import ./grade { Fault, Grade, is_grade_for }
import ./orders { are_among, counting_the_rest, is_order_of }
import ./precedence { Item, Precedence }

// How far out of line an item steps, in columns.
const full_indent = 6

// `place` is the item's position in the corrected order.
pub data Row { item: Item, place: Size, fault: Fault?, indent: Size = 0 }

pub type Phase = stepping_out | waiting | walking(at: Size) | settled

// `goal` is the corrected order.
pub type Lineup {
  pub readonly rows: List<Row>,
  pub readonly phase: Phase,
  pub readonly goal: ProofOnly<List<Item>>,
}
  // Every item has one row.
  claim @rows.size == @goal.size and @rows.all_distinct(row => row.place)
  claim every row in @rows { row.place < @goal.size and @goal[row.place] == row.item }
  // A row with no fault never steps out.
  claim every row in @rows { row.fault is not none or row.indent == 0 }
  // The rows that are in line are always in their corrected order, and in the end they all are.
  claim every j in 0..@rows.size {
    every i in 0..j {
      if is_in_line(@rows[i], @phase) and is_in_line(@rows[j], @phase) {
        @rows[i].place < @rows[j].place
      }
    }
  }
  claim if @phase is :stepping_out {
    every a in @rows {
      every b in @rows {
        if a.fault is not none and b.fault is not none { a.indent == b.indent < full_indent }
      }
    }
  }
  claim if @phase is :walking(at) { at < @rows.size and @rows[at].indent > 0 }
  claim if @phase is :settled {
    every at, row in @rows { row.indent == 0 and row.item == @goal[at] }
  }
  claim every method { @goal == old @goal }

spec fn is_in_line(row: Row, phase: Phase) -> Bool {
  if phase is :stepping_out { row.fault is none } else { row.indent == 0 }
}

// Starts with the entries as they were typed, and the forgotten items below them.
pub fn Lineup.new(precedence: Precedence, grade: Grade) -> Lineup {
  proved require is_grade_for(grade, precedence)
  claim result.goal == grade.corrected
  claim every at, entry in grade.entries { at < result.rows.size and result.rows[at].item == entry }
  claim every row in result.rows { row.fault == grade.fault(precedence, row.item) }

  order = starting_order(grade)
  rows = order.map(item => {
    place = grade.corrected.find(item) else panic("the corrected order has every item")
    Row { item, place, fault: grade.fault(precedence, item) }
  })

  prove every j in 0..rows.size {
    every i in 0..j {
      if rows[i].fault is none and rows[j].fault is none { rows[i].place < rows[j].place }
    }
  } by {
    kept_in_order(order, grade.corrected, grade.kept, i, j, rows[i].place, rows[j].place)
  }

  Lineup {
    rows,
    phase: if grade.is_perfect() { :settled } else { :stepping_out },
    goal: proof_only(grade.corrected),
  }
}

fn starting_order(grade: Grade) -> List<Item> {
  claim is_order_of(result, grade.corrected)
  claim grade.entries.is_prefix_of(result)
  claim result.filter(item => grade.kept.has(item)) == grade.kept

  forgotten = grade.corrected.filter(item => not grade.entries.has(item))
  proof counting_the_rest(grade.corrected, grade.entries)
  prove forgotten.filter(item => grade.kept.has(item)).size == 0
  grade.entries + forgotten
}

pub fn Lineup.is_moving(self) -> Bool { @phase is :stepping_out | :walking(_) }

// The position of the row to keep in sight.
pub fn Lineup.focus(self) -> Size? {
  if @phase is :walking(at) { at } else { @rows.find_where(row => row.indent > 0) }
}

// Starts the walk of the first item that's out of line.
pub fn Lineup.send_next(edit self) {
  require @phase is :waiting

  @phase = next_walk(@rows)
}

fn next_walk(rows: [Row]) -> Phase {
  claim if result is :settled
      and rows.all(row => row.place < rows.size)
      and is_rising(rows.map(row => row.place)) {
    every at, row in rows { row.place == at }
  }

  proof rising_places(rows.map(row => row.place))
  if rows.find_where(row => row.indent > 0) is some(at) { :walking(at) } else { :settled }
}

pub fn Lineup.tick(edit self) {
  match @phase {
    :stepping_out => @step_out()
    :walking(at) => @walk(at)
    :waiting | :settled => {}
  }
}

// Jumps to where the animation next comes to rest.
pub fn Lineup.skip(edit self) {
  claim terminates
  claim if old @phase is :stepping_out { @phase is :waiting }
  claim if old @phase is :walking(_) { @phase is :settled }

  while @is_moving() {
    decreases (sidesteps_left(self), rows_ahead(self))

    @tick()
  }
}

fn Lineup.step_out(edit self) {
  proved require @phase is :stepping_out

  for edit row in @rows {
    if row.fault is not none { row.indent += 1 }
  }

  if @rows.all(row => row.fault is none or row.indent == full_indent) { @phase = :waiting }
}

// The nearest rows that are in line show which way to go.
fn Lineup.walk(edit self, at: Size) {
  proved require @phase == :walking(at)

  place = @rows[at].place
  if @rows[..at].last_where(row => row.indent == 0) is some(above) and above.place > place {
    @rows.swap(at, at - 1)
    @phase = :walking(at - 1)
  } else if @rows[at..].first_where(row => row.indent == 0) is some(below) and below.place < place {
    @rows.swap(at, at + 1)
    @phase = :walking(at + 1)
  } else {
    @rows[at].indent -= 1
    if @rows[at].indent == 0 { @phase = next_walk(@rows) }
  }
}

// For proofs: each tick moves rows sideways, or else brings the one that's walking nearer to the
// end that it's heading for.
spec fn sidesteps_left(lineup: Lineup) -> Int {
  match lineup.phase {
    :stepping_out => 1 + lineup.rows.sum(row => max(full_indent - row.indent, 0))
    :walking(_) => 1 + lineup.rows.sum(row => Int(row.indent))
    :waiting | :settled => 0
  }
}

spec fn rows_ahead(lineup: Lineup) -> Int {
  :walking(at) = lineup.phase else return 0
  rows = lineup.rows
  is_heading_up = any above in 0..at {
    rows[above].indent == 0 and rows[above].place > rows[at].place
  }

  if is_heading_up { rows.size + 1 + at } else { rows.size - at }
}

// For proofs: as many rising places as there are rows can only be 0, 1, 2 and so on.
spec fn is_rising(places: [Size]) -> Bool {
  every j in 0..places.size {
    every i in 0..j { places[i] < places[j] }
  }
}

proof fn rising_places(places: [Size]) {
  claim if is_rising(places) and every place in places { place < places.size } {
    every at, place in places { place == at }
  }

  if is_rising(places) and every place in places { place < places.size } {
    prove every at in 0..places.size { places[at] >= at }
  }
}

// Two items that stay, at `i` and `j` in one order, are the same way around at `a` and `b` in the
// other.
proof fn kept_in_order(
  said: [Item],
  corrected: [Item],
  kept: [Item],
  i: Int,
  j: Int,
  a: Int,
  b: Int,
) {
  require are_among(corrected, corrected)
  require said.filter(item => kept.has(item)) == kept,
    corrected.filter(item => kept.has(item)) == kept
  require 0 <= i < j < said.size, kept.has(said[i]), kept.has(said[j])
  require 0 <= a < corrected.size,
    0 <= b < corrected.size,
    corrected[a] == said[i],
    corrected[b] == said[j]
  claim a < b
}
