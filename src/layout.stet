// Measures text, so that the view can give a small screen's rows to what matters most.
import extra/tui { Run }

// A name this wide is never cut. Three of them fit on a screen of 40 by 8.
const min_name_width = 25

// The inside of a panel. `free` is the most rows that one more paragraph could have.
pub type Room { pub readonly columns: Size, pub readonly free: Size, pub readonly gap: Size }

pub fn Room.new(columns: Int, rows: Int, gap: Size) -> Room {
  Room { columns: max(columns, 0), free: max(rows, 0), gap }
}

// The rows that this many more paragraphs could have between them.
pub fn Room.shared_by(self, paragraphs: Int) -> Int { @free - (paragraphs - 1) * @gap }

// Returns how many of the rows that a paragraph wants it gets.
pub fn Room.allot(edit self, wanted: Size) -> ignorable Size {
  rows = min(wanted, @free)
  if rows > 0 { @free = max(@free - rows - @gap, 0) }
  rows
}

pub fn Room.rows_for(self, text: Str) -> Size {
  if text.is_empty() { 0 } else { tui.wrap([Run { text }], @columns).size }
}

// Puts the phrases in rows, with spaces between them. Only one that's wider than a row is split.
pub fn flow(phrases: [Run], columns: Size) -> List<List<Run>> {
  var rows = List<List<Run>>()
  for phrase in phrases {
    if rows.last() is some(row) and tui.row_width(row) + tui.display_width(phrase.text) < columns {
      rows[rows.size - 1].extend([Run { text: " " }, phrase])
    } else {
      rows.append(tui.wrap([phrase], columns))
    }
  }

  for edit row in rows { tui.trim_row_end(edit row) }
  rows
}

// How wide names can be in a text that should take at most `rows`, or else no more than it has to.
// `rows_at` gives the text's rows if its names are cut to a width.
pub fn Room.name_width(self, rows: Int, rows_at: fn(Size) -> Int) -> Size {
  allowed = max(rows, rows_at(min_name_width))
  var low: Size = min_name_width, high = allowed * @columns
  while low < high {
    middle = (low + high + 1) / 2
    if rows_at(middle) <= allowed { low = middle } else { high = middle - 1 }
  }

  low
}
