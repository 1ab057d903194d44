// The program's state. This module knows nothing about the terminal.
import ./cursor { Cursor, Direction }
import ./document { Document }
import ./layout
import ./partition { Partition }

// The large parts are frozen because the state is copied at every key.
pub type App {
  pub readonly name: Text,
  pub readonly document: Frozen<Document>,
  pub readonly cursor: Cursor = Cursor { band: :characters, offset: 0 },

  // The rows are kept until the width changes, since wrapping reads the whole file.
  pub readonly rows: Frozen<Partition>,
  columns: Size,
}
  // No key takes the cursor out of the file.
  claim @document.bytes.size == 0 or @cursor.offset < @document.bytes.size
  claim @rows.total() == @document.code_points.count()

// The rows are wrapped to this width until the screen's is known.
const first_columns = 80

pub fn App.new(name: Str, take bytes: List<u8>) -> App {
  document = Document.new(bytes)
  rows = layout.wrap(document, first_columns)
  App { name, document: Frozen.of(document), rows: Frozen.of(rows), columns: first_columns }
}

pub fn App.is_empty(self) -> Bool { @document.bytes.is_empty() }

// Wraps the rows to `columns`, unless they already are.
pub fn App.fit(edit self, columns: Size) {
  require columns >= layout.widest_slot

  if columns == @columns { return }
  @rows = Frozen.of(layout.wrap(@document.value, columns))
  @columns = columns
}

pub fn App.step(edit self, direction: Direction) {
  require not @is_empty()

  @cursor.step(@document, direction)
}

pub fn App.switch_band(edit self, direction: Direction) { @cursor.switch_band(direction) }

pub fn App.go_to_end(edit self, direction: Direction) {
  require not @is_empty()

  @cursor.offset = if direction is :back { 0 } else { @document.bytes.size - 1 }
}

pub fn App.cursor_row(self) -> Size {
  require not @is_empty()

  @rows.piece_of(@document.piece_at(:code_points, @cursor.offset))
}

// Moves to the start of the row that's `height` rows away, or to that end of the file.
pub fn App.turn_page(edit self, direction: Direction, height: Size) {
  require not @is_empty()

  row = @cursor_row() + if direction is :forward { height } else { -height }
  if not 0 <= row < @rows.count() { return @go_to_end(direction) }
  @cursor.offset = @document.span(:code_points, @rows.span(row).start).start
}
