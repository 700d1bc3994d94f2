// The animation of a grade. The troublesome items step out of line together, and then each in turn
// walks to its place and steps back in.
import ./grade { Fault, Grade }
import ./precedence { Item, Precedence }

// How far out of line an item steps, in columns.
const full_indent = 6

// `place` is the item's position in the corrected order.
pub data Row { item: Item, place: Size, fault: Fault?, indent: Size = 0 }

pub type Phase = stepping_out | waiting | walking(at: Size) | settled

pub type Lineup { pub readonly rows: List<Row>, pub readonly phase: Phase }

// Starts with the entries as they were typed, and the forgotten items below them.
pub fn Lineup.new(precedence: Precedence, grade: Grade) -> Lineup {
  forgotten = grade.corrected.filter(item => not grade.entries.has(item))
  rows = (grade.entries + forgotten).map(item => {
    place = grade.corrected.find(item) else panic("the corrected order has every item")
    Row { item, place, fault: grade.fault(precedence, item) }
  })

  Lineup { rows, phase: if grade.is_perfect() { :settled } else { :stepping_out } }
}

pub fn Lineup.is_moving(self) -> Bool { @phase is :stepping_out | :walking(_) }

// The position of the row to keep in sight.
pub fn Lineup.focus(self) -> Size? {
  if @phase is :walking(at) { at } else { @rows.find_where(row => row.indent > 0) }
}

// Starts the walk of the first item that's out of line.
pub fn Lineup.send_next(edit self) {
  @phase = if @rows.find_where(row => row.indent > 0) is some(at) { :walking(at) } else { :settled }
}

pub fn Lineup.tick(edit self) {
  match @phase {
    :stepping_out => @step_out()
    :walking(at) => @walk(at)
    :waiting | :settled => {}
  }
}

// Jumps to where the animation next comes to rest.
pub fn Lineup.skip(edit self) {
  while @is_moving() { @tick() }
}

fn Lineup.step_out(edit self) {
  for edit row in @rows {
    if row.fault is not none { row.indent += 1 }
  }

  if @rows.all(row => row.fault is none or row.indent == full_indent) { @phase = :waiting }
}

// The rows that are in line are always in their corrected order, so the nearest show which way to
// go.
fn Lineup.walk(edit self, at: Size) {
  place = @rows[at].place
  if @rows[..at].last_where(row => row.indent == 0) is some(above) and above.place > place {
    @rows.swap(at, at - 1)
    @phase = :walking(at - 1)
  } else if @rows[at..].first_where(row => row.indent == 0) is some(below) and below.place < place {
    @rows.swap(at, at + 1)
    @phase = :walking(at + 1)
  } else {
    @rows[at].indent -= 1
    if @rows[at].indent == 0 { @send_next() }
  }
}
