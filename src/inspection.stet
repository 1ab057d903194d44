// The program's state when it shows one input. This module knows nothing about the terminal.
import ./cursor { Direction }
import ./input { Input, Move }
import ./layout
import ./partition { Partition, Span }

pub type Inspection {
  pub readonly input: Input,

  // The rows are kept until the width changes, since wrapping reads the whole file. They're frozen
  // because the state is copied at every key.
  pub readonly rows: Frozen<Partition>,
  columns: Size,
}
  claim @rows.total() == @input.document.code_points.count()
  claim @columns >= layout.widest_slot
    and @rows.value == layout.wrap(@input.document.value, @columns)
  claim layout.rows_fit(@input.document, @rows.edges, @columns)

pub fn Inspection.new(name: Str, take bytes: List<u8>) -> Inspection {
  claim result.input.document.bytes == old bytes

  input = Input.new(name, bytes)
  rows = layout.wrap(input.document, layout.first_columns)
  Inspection { input, rows: Frozen.of(rows), columns: layout.first_columns }
}

// Wraps the rows to `columns`, unless they already are.
pub fn Inspection.fit(edit self, columns: Size) {
  require columns >= layout.widest_slot

  // Whatever widths came before, the rows are those for this one, and the cursor stays.
  claim @rows.value == layout.wrap(@input.document.value, columns)
  claim layout.rows_fit(@input.document, @rows.edges, columns)
  claim @input.cursor == old @input.cursor

  if columns == @columns { return }
  @rows = Frozen.of(layout.wrap(@input.document.value, columns))
  @columns = columns
}

pub fn Inspection.apply(edit self, move: Move) {
  require not @input.is_empty()

  @input.apply(move)
}

pub fn Inspection.cursor_row(self) -> Size {
  require not @input.is_empty()

  @rows.piece_of(@input.code_point())
}

// Returns the rows that a band `height` rows tall shows.
pub fn Inspection.visible_rows(self, height: Size) -> Span {
  require not @input.is_empty() and height > 0
  claim result.has(@cursor_row())

  layout.visible_rows(@rows.count(), height, @cursor_row())
}

// Moves to the start of the row that's `height` rows away, or to that end of the file.
pub fn Inspection.turn_page(edit self, direction: Direction, height: Size) {
  require not @input.is_empty() and height > 0
  claim @cursor_row() == match direction {
    :back => max((old self).cursor_row() - height, 0)
    :forward => min((old self).cursor_row() + height, @rows.count() - 1)
  }

  // No row falls between what was shown and what's shown now.
  claim @visible_rows(height).start <= (old self).visible_rows(height).end
  claim (old self).visible_rows(height).start <= @visible_rows(height).end

  row = @cursor_row() + if direction is :forward { height } else { -height }
  if not 0 <= row < @rows.count() { return @input.go_to_end(direction) }
  @input.go_to_code_point(@rows.span(row).start)
}
