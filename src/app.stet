// The program's state. This module knows nothing about the terminal.
import ./cursor { Cursor, Direction }
import ./document { Document }
import ./layout
import ./oddities { Stops }
import ./partition { Partition, Span }

// The large parts are frozen because the state is copied at every key.
pub type App {
  pub readonly name: Text,
  pub readonly document: Frozen<Document>,
  pub readonly stops: Frozen<Stops>,
  pub readonly cursor: Cursor = Cursor { band: :characters, offset: 0 },

  // The rows are kept until the width changes, since wrapping reads the whole file.
  pub readonly rows: Frozen<Partition>,
  columns: Size,
}
  // No key takes the cursor out of the file.
  claim @document.bytes.size == 0 or @cursor.offset < @document.bytes.size
  claim @rows.total() == @document.code_points.count()
  claim @columns >= layout.widest_slot and @rows.value == layout.wrap(@document.value, @columns)
  claim layout.rows_fit(@document, @rows.edges, @columns)
  claim oddities.lists_oddities(@stops.code_points, @document, @document.code_points.count())

// The rows are wrapped to this width until the screen's is known.
const first_columns = 80

pub fn App.new(name: Str, take bytes: List<u8>) -> App {
  claim result.document.bytes == old bytes

  document = Document.new(bytes)
  rows = layout.wrap(document, first_columns)
  stops = Stops.of(document)
  App {
    name,
    document: Frozen.of(document),
    stops: Frozen.of(stops),
    rows: Frozen.of(rows),
    columns: first_columns,
  }
}

pub fn App.is_empty(self) -> Bool { @document.bytes.is_empty() }

// Wraps the rows to `columns`, unless they already are.
pub fn App.fit(edit self, columns: Size) {
  require columns >= layout.widest_slot

  // Whatever widths came before, the rows are those for this one, and the cursor stays.
  claim @rows.value == layout.wrap(@document.value, columns)
  claim layout.rows_fit(@document, @rows.edges, columns)
  claim @cursor == old @cursor

  if columns == @columns { return }
  @rows = Frozen.of(layout.wrap(@document.value, columns))
  @columns = columns
}

pub fn App.step(edit self, direction: Direction) {
  require not @is_empty()

  @cursor.step(@document, direction)
}

pub fn App.switch_band(edit self, direction: Direction) { @cursor.switch_band(direction) }

pub fn App.go_to_end(edit self, direction: Direction) {
  require not @is_empty()
  claim @cursor.band == old @cursor.band
  claim @cursor.piece(@document) == match direction {
    :back => 0
    :forward => @document.count(@cursor.band) - 1
  }

  @cursor.offset = if direction is :back { 0 } else { @document.bytes.size - 1 }
}

pub fn App.cursor_row(self) -> Size {
  require not @is_empty()

  @rows.piece_of(@document.piece_at(:code_points, @cursor.offset))
}

// Returns the rows that a band `height` rows tall shows.
pub fn App.visible_rows(self, height: Size) -> Span {
  require not @is_empty() and height > 0
  claim result.has(@cursor_row())

  layout.visible_rows(@rows.count(), height, @cursor_row())
}

// Moves to the start of the row that's `height` rows away, or to that end of the file.
pub fn App.turn_page(edit self, direction: Direction, height: Size) {
  require not @is_empty() and height > 0
  claim @cursor_row() == match direction {
    :back => max((old self).cursor_row() - height, 0)
    :forward => min((old self).cursor_row() + height, @rows.count() - 1)
  }

  // No row falls between what was shown and what's shown now.
  claim @visible_rows(height).start <= (old self).visible_rows(height).end
  claim (old self).visible_rows(height).start <= @visible_rows(height).end

  row = @cursor_row() + if direction is :forward { height } else { -height }
  if not 0 <= row < @rows.count() { return @go_to_end(direction) }
  @cursor.offset = @document.span(:code_points, @rows.span(row).start).start
}

// Returns the code point to explain. A selected character may have several, and then an oddity
// among them comes first.
pub fn App.focus(self) -> Size {
  require not @is_empty()
  claim result < @document.code_points.count()
  claim @cursor.light(@document, :code_points, result) is not :off

  // No oddity is passed over between the cursor and what's explained.
  claim every stop in @stops.code_points {
    not @document.piece_at(:code_points, @cursor.offset) <= stop < result
  }

  // If what's lit has an oddity, an oddity is what's explained.
  claim every stop in @stops.code_points {
    if @cursor.light(@document, :code_points, stop) is not :off { @stops.code_points.has(result) }
  }

  here = @document.piece_at(:code_points, @cursor.offset)
  if @cursor.band is not :characters or @stops.has(here) { return here }
  character = @document.character_around(here)
  if @stops.nearest(here, :forward) is some(stop) and character.has(stop) { return stop }
  if @stops.nearest(here, :back) is some(stop) and character.has(stop) { return stop }
  here
}

// Moves to the next or the previous oddity. Past the last one, it starts again from the other end.
pub fn App.jump(edit self, direction: Direction) {
  require not @is_empty()

  // It lands on an oddity, if the file has one.
  claim @stops.code_points.size == 0 or @stops.code_points.has(@focus())

  // It goes the right way, and skips none.
  claim every stop in @stops.code_points {
    if oddities.is_beyond(stop, (old self).focus(), direction) {
      oddities.is_beyond(@focus(), (old self).focus(), direction)
        and not oddities.is_beyond(@focus(), stop, direction)
    }
  }

  // With none left that way, it lands on the first from the other end.
  claim if every stop in @stops.code_points {
    not oddities.is_beyond(stop, (old self).focus(), direction)
  } {
    every stop in @stops.code_points { not oddities.is_beyond(@focus(), stop, direction) }
  }

  claim @cursor.band == old @cursor.band
  claim if @stops.code_points.size == 0 { @cursor == old @cursor }

  other_end = if direction is :forward { -1 } else { @document.code_points.count() }
  target = @stops.nearest(@focus(), direction) else @stops.nearest(other_end, direction) else return
  @cursor.offset = @document.span(:code_points, target).start
}
