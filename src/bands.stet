// Draws one band: a title, and then a row of cells for each row of the shared grid.
import extra/tui { Frame, Style }
import ./cursor { Cursor, Light }
import ./document { Band, Document }
import ./glyphs
import ./layout
import ./notation
import ./oddities { Stops }
import ./partition { Partition, Span }
import ./utf8 { Value }

pub const muted = Style { dim: true }
const active = Style { color: :cyan, bold: true }

// What the three bands have in common.
pub data Scene { document: read Document, stops: read Stops, rows: read Partition, cursor: Cursor }

// Returns the columns that are left for slots, after the gutter and the last divider.
pub fn slot_columns(document: Document, columns: Size) -> Int { columns - gutter(document) - 1 }

// The gutter has the position of each row's first piece.
fn gutter(document: Document) -> Size { "{document.bytes.size}".size + 2 }

pub fn draw(edit frame: Frame, scene: Scene, band: Band, visible: Span) {
  draw_title(edit frame, scene, band)
  for row in visible.start..visible.end {
    draw_row(edit frame, scene, band, scene.rows.span(row), 1 + row - visible.start)
  }
}

fn draw_title(edit frame: Frame, scene: Scene, band: Band) {
  is_active = band == scene.cursor.band
  line = if is_active { active } else { muted }
  frame.put(0, 0, (if is_active { "━" } else { "─" }).repeat(frame.columns), line)
  frame.put(1, 0, " {band.title} ", if is_active { active } else { Style {} })

  selection = scene.cursor.selection(scene.document)
  first = scene.document.piece_at(band, selection.start)
  last = scene.document.piece_at(band, selection.end - 1)
  position = if first == last { " at {first} " } else { " at {first} to {last} " }
  column = frame.columns - position.size - 1
  if column > frame.write_position().0 { frame.put(column, 0, position, line) }
}

fn draw_row(edit frame: Frame, scene: Scene, band: Band, code_points: Span, row: Size) {
  document = scene.document
  first = document.piece_at(band, document.code_points.span(code_points.start).start)
  frame.put(0, row, "{first} ".pad_start(gutter(document)), muted)

  var column = gutter(document), start = code_points.start
  while start < code_points.end {
    // A character's cell spans the slots of those of its code points that are in this row.
    end = if band is :characters { document.character_around(start).end } else { start + 1 }
    cell = Span { start, end: min(end, code_points.end) }
    width = layout.width(document, cell)
    frame.put(column, row, divider(document, band, start), muted)

    // With a frame of its own, a glyph can't move its neighbors, whatever width a terminal gives
    // it.
    var inside = Frame.new((width - 1, 1))
    match band {
      :bytes => draw_bytes(edit inside, scene, start)
      :code_points => draw_code_point(edit inside, scene, start)
      :characters => draw_character(edit inside, scene, cell)
    }

    frame.put_frame(column + 1, row, inside)
    column += width
    start = cell.end
  }

  frame.put(column, row, divider(document, band, code_points.end), muted)
}

// Returns what's drawn before a code point's slot. An ellipsis shows that a character is split.
fn divider(document: Document, band: Band, code_point: Size) -> Str {
  is_split = band is :characters
    and code_point < document.code_points.count()
    and document.character_around(code_point).start != code_point
  if is_split { "…" } else { "│" }
}

fn draw_bytes(edit cell: Frame, scene: Scene, code_point: Size) {
  bytes = scene.document.code_points.span(code_point)
  color = scene.tint(code_point)
  var runs = List<tui.Run>()
  for offset in bytes.start..bytes.end {
    if offset > bytes.start { runs.push(tui.Run { text: " " }) }
    runs.push(tui.Run {
      text: notation.hex(scene.document.bytes[offset..offset + 1]),
      style: lit(color, scene.cursor.light(scene.document, :bytes, offset)),
    })
  }

  center(edit cell, runs)
}

fn draw_code_point(edit cell: Frame, scene: Scene, code_point: Size) {
  light = scene.cursor.light(scene.document, :code_points, code_point)
  style = lit(scene.tint(code_point), light)
  cell.put(0, 0, " ".repeat(cell.columns), style)
  center(edit cell, [tui.Run { text: code_point_label(scene.document.value(code_point)), style }])
}

table code_point_label(value: Value) -> Text {
  :valid(char)           => notation.code(Int(char))
  :broken(:stray)        => "stray"
  :broken(:impossible)   => "invalid"
  :broken(:truncated(_)) => "truncated"
  :broken(:overlong(_))  => "overlong"
  :broken(:surrogate(_)) => "surrogate"
  :broken(:too_large(_)) => "too large"
}

fn draw_character(edit cell: Frame, scene: Scene, code_points: Span) {
  document = scene.document
  light = scene.cursor.light(document, :characters, document.characters.piece_of(code_points.start))
  first_odd = scene.stops.nearest(code_points.start - 1, :forward)
  color = if first_odd is some(odd) and code_points.has(odd) { scene.tint(odd) } else { :usual }
  style = lit(color, light)
  count = code_points.end - code_points.start
  values = List.filled_by(count, at => document.value(code_points.start + at))
  cell.put(0, 0, " ".repeat(cell.columns), style)
  center(edit cell, [tui.Run { text: glyphs.draw(values), style }])
}

fn center(edit cell: Frame, runs: [tui.Run]) {
  cell.put_row((cell.columns - tui.row_width(runs)) / 2, 0, runs)
}

pub fn Scene.tint(self, code_point: Size) -> tui.Color {
  if @document.value(code_point) is :broken(_) { return :red }
  if @stops.has(code_point) { :yellow } else { :usual }
}

// The underline and the reverse video tell the lights apart even without color.
table lit(color: tui.Color, light: Light) -> Style {
  _ | :off      => Style { color }
  _ | :linked   => Style { color: :black, background: :cyan, underline: true }
  _ | :selected => Style { color, reverse: true, bold: true }
}
