// Measures text, so that the view can give a small screen's rows to what matters most.
import extra/tui { Run }

// A name this wide is never cut. Three of them fit on a screen of 40 by 8.
const min_name_width = 25

// Styled text that has been wrapped, with one line for each row that it takes.
pub type Lines = List<List<Run>>

// The inside of a panel, which has `gap` blank rows between paragraphs. `free` is the most rows
// that one more paragraph could have.
pub type Room { pub readonly columns: Size, free: Size, pub readonly gap: Size }

pub fn Room.new(columns: Int, rows: Int, gap: Size) -> Room {
  Room { columns: max(columns, 0), free: max(rows, 0), gap }
}

// Whether paragraphs of these heights would all fit.
pub fn Room.holds(self, heights: [Size]) -> Bool { @rows_left_by(heights) >= 0 }

fn Room.rows_left_by(self, heights: [Size]) -> Int {
  @free - heights.sum() - (heights.size - 1) * @gap
}

// Returns how many of the rows that a paragraph wants it gets.
pub fn Room.allot(edit self, wanted: Size) -> ignorable Size {
  rows = min(wanted, @free)
  if rows > 0 { @free = max(@free - rows - @gap, 0) }
  rows
}

pub fn Room.rows_for(self, text: Str) -> Size {
  if text.is_empty() { 0 } else { tui.wrap([Run { text }], @columns).size }
}

// Puts the phrases in rows, with spaces between them. Only one that's wider than a row is split.
pub fn flow(phrases: [Run], columns: Size) -> Lines {
  var rows = List<List<Run>>()
  for phrase in phrases {
    if rows.last() is some(row) and tui.row_width(row) + tui.display_width(phrase.text) < columns {
      rows[rows.size - 1].extend([Run { text: " " }, phrase])
    } else {
      rows.append(tui.wrap([phrase], columns))
    }
  }

  for edit row in rows { tui.trim_row_end(edit row) }
  rows
}

// How wide names can be in some paragraphs, if another needs `reserved_rows`. If there's too little
// room, they take no more rows than they have to. `heights_at` gives each one's height when its
// names are cut to a width.
pub fn Room.name_width(self, reserved_rows: Size, heights_at: fn(Size) -> List<Size>) -> Size {
  shortest = heights_at(min_name_width)
  allowed = shortest.sum() + max(@rows_left_by(shortest + [reserved_rows]), 0)
  var low: Size = min_name_width, high = allowed * @columns
  while low < high {
    middle = (low + high + 1) / 2
    if heights_at(middle).sum() <= allowed { low = middle } else { high = middle - 1 }
  }

  low
}
