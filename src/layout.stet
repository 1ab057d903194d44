// The grid that the three bands share. Each code point has one slot, in the same row and columns of
// every band, which is what keeps the bands in line.
import ./document { Document }
import ./partition { Partition, Span }

// A divider, and four bytes with spaces between them.
pub const widest_slot = 12

// The rows are wrapped to this width until the screen's is known.
pub const first_columns = 80

// Returns the columns that a code point takes, including the divider on its left.
pub fn slot_width(document: Document, code_point: Size) -> Size {
  require code_point < document.code_points.count()
  claim result <= widest_slot

  // There's room for each byte's two digits, and for a divider or a space before them.
  spec own = document.code_points.span(code_point)
  claim result >= 3 * (own.end - own.start)

  bytes = document.code_points.span(code_point)
  hex_width = 3 * (bytes.end - bytes.start) - 1
  label = if document.value(code_point) is :valid(_) { "U+0000" } else { "truncated" }
  1 + max(hex_width, label.size)
}

// The columns that the slots from `start` up to `end` take.
spec fn slots_width(document: Document, start: Int, end: Int) -> Int {
  if start < 0 or end <= start or end > document.code_points.count() { return 0 }
  slots_width(document, start, end - 1) + slot_width(document, end - 1)
}

// Whether no row is wider than `columns`.
pub spec fn rows_fit(document: Document, edges: [Size], columns: Int) -> Bool {
  every row in 0..edges.size - 1 { slots_width(document, edges[row], edges[row + 1]) <= columns }
}

// Cuts the code points into rows of at most `columns`. A line feed ends a row, so that two lines
// can be compared one above the other. A character is split only if it's wider than a whole row.
pub fn wrap(document: Document, columns: Size) -> Partition {
  require columns >= widest_slot
  claim result.total() == document.code_points.count()
  claim rows_fit(document, result.edges, columns)

  var rows = Partition.new()
  while rows.total() < document.code_points.count() {
    rows.cut_at(row_end(document, rows.total(), columns))
  }

  rows
}

// Returns the code point after the row that begins with the code point `start`.
fn row_end(document: Document, start: Size, columns: Size) -> Size {
  require start < document.code_points.count() and columns >= widest_slot
  claim start < result <= document.code_points.count()
  claim slots_width(document, start, result) <= columns

  var used = 0
  for next in start..document.code_points.count() {
    invariant used == slots_width(document, start, next)
    invariant every end in start..=next { slots_width(document, start, end) <= columns }

    used += slot_width(document, next)
    if used > columns {
      character = document.character_around(next)
      return if character.start > start { character.start } else { next }
    }

    if document.char(next) == '\n' { return next + 1 }
  }

  document.code_points.count()
}

// Returns the rows that a band `height` rows tall shows. They keep `row` in the middle, where the
// ends of the file allow.
pub fn visible_rows(row_count: Size, height: Size, row: Size) -> Span {
  require row < row_count and height > 0
  claim result.has(row) and result.end <= row_count
  claim result.end - result.start == min(height, row_count)

  start = (row - (height - 1) / 2).clamp(0, max(row_count - height, 0))
  Span { start, end: min(start + height, row_count) }
}
