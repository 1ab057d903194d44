// Draws one band: a title, and then a row of cells for each row of the shared grid.
import extra/term_ui as ui
import extra/tui { Frame, Run, Style }
import ./cursor { Cursor, Light }
import ./document { Band, Document }
import ./glyphs
import ./layout
import ./notation
import ./oddities { Stops }
import ./partition { Partition, Span }
import ./utf8 { Value }

pub const muted = Style { dim: true }
const active = Style { color: :cyan, bold: true }

// What the three bands have in common.
pub data Scene { document: read Document, stops: read Stops, rows: read Partition, cursor: Cursor }

// Returns the columns that are left for slots, after the gutter and the last divider.
pub fn slot_columns(document: Document, columns: Size) -> Int { columns - gutter(document) - 1 }

// The gutter has the position of each row's first piece.
fn gutter(document: Document) -> Size { "{document.bytes.size}".size + 2 }

pub fn show(scene: Scene, band: Band, visible: Span, height: Size) {
  ui.canvas(height: :fixed(1), (edit frame) => draw_title(edit frame, scene, band))
  ui.column(height: :fixed(height), () => {
    for row in visible.start..visible.end { ui.row(() => cells(scene, band, scene.rows.span(row))) }
  })
}

fn draw_title(edit frame: Frame, scene: Scene, band: Band) {
  is_active = band == scene.cursor.band
  line = if is_active { active } else { muted }
  frame.put(0, 0, (if is_active { "━" } else { "─" }).repeat(frame.columns), line)
  frame.put(1, 0, " {band.title} ", if is_active { active } else { Style {} })

  selection = scene.cursor.selection(scene.document)
  first = scene.document.piece_at(band, selection.start)
  last = scene.document.piece_at(band, selection.end - 1)
  position = if first == last { " at {first} " } else { " at {first} to {last} " }
  column = frame.columns - position.size - 1
  if column > frame.write_position().0 { frame.put(column, 0, position, line) }
}

// Each cell has to be a widget of its own. The terminal's cursor is placed afresh after a widget,
// so a glyph can't move its neighbors, whatever width it gets. That isn't so inside a canvas.
fn cells(scene: Scene, band: Band, code_points: Span) {
  document = scene.document
  first = document.piece_at(band, document.code_points.span(code_points.start).start)
  ui.label("{first} ".pad_start(gutter(document)), style: muted)

  var start = code_points.start
  while start < code_points.end {
    // A character's cell spans the slots of those of its code points that are in this row.
    end = if band is :characters { document.character_around(start).end } else { start + 1 }
    cell = Span { start, end: min(end, code_points.end) }
    width = layout.width(document, cell) - 1
    runs = match band {
      :bytes => bytes_cell(scene, start)
      :code_points => [code_point_cell(scene, start, width)]
      :characters => [character_cell(scene, cell, width)]
    }

    ui.label(divider(document, band, start), style: muted)
    ui.styled_text(runs, wraps: false, align: :center, width: :fixed(width))
    start = cell.end
  }

  ui.label(divider(document, band, code_points.end), style: muted)
}

// Returns what's drawn before a code point's slot. An ellipsis shows that a character is split.
fn divider(document: Document, band: Band, code_point: Size) -> Str {
  is_split = band is :characters
    and code_point < document.code_points.count()
    and document.character_around(code_point).start != code_point
  if is_split { "…" } else { "│" }
}

fn bytes_cell(scene: Scene, code_point: Size) -> List<Run> {
  bytes = scene.document.code_points.span(code_point)
  var runs = List<Run>()
  for offset in bytes.start..bytes.end {
    if offset > bytes.start { runs.push(Run { text: " " }) }
    runs.push(Run {
      text: notation.hex(scene.document.bytes[offset..offset + 1]),
      style: lit(scene.tint(code_point), scene.cursor.light(scene.document, :bytes, offset)),
    })
  }

  runs
}

fn code_point_cell(scene: Scene, code_point: Size, width: Size) -> Run {
  Run {
    text: center(code_point_label(scene.document.value(code_point)), width),
    style: lit(
      scene.tint(code_point),
      scene.cursor.light(scene.document, :code_points, code_point),
    ),
  }
}

table code_point_label(value: Value) -> Text {
  :valid(char)           => notation.code(Int(char))
  :broken(:stray)        => "stray"
  :broken(:impossible)   => "invalid"
  :broken(:truncated(_)) => "truncated"
  :broken(:hopeless)     => "invalid"
  :broken(:overlong(_))  => "overlong"
  :broken(:surrogate(_)) => "surrogate"
  :broken(:too_large(_)) => "too large"
}

fn character_cell(scene: Scene, code_points: Span, width: Size) -> Run {
  document = scene.document
  light = scene.cursor.light(document, :characters, document.characters.piece_of(code_points.start))
  first_odd = scene.stops.nearest(code_points.start - 1, :forward)
  color = if first_odd is some(odd) and code_points.has(odd) { scene.tint(odd) } else { :usual }
  count = code_points.end - code_points.start
  values = List.filled_by(count, at => document.value(code_points.start + at))
  Run { text: center(glyphs.draw(values), width), style: lit(color, light) }
}

// Pads the text on both sides, so that the whole cell lights up.
fn center(text: Str, width: Size) -> Text {
  spare = width - tui.display_width(text)
  " ".repeat(spare / 2) + text + " ".repeat(spare - spare / 2)
}

pub fn Scene.tint(self, code_point: Size) -> tui.Color {
  if @document.value(code_point) is :broken(_) { return :red }
  if @stops.has(code_point) { :yellow } else { :usual }
}

// The underline and the reverse video tell the lights apart even without color.
table lit(color: tui.Color, light: Light) -> Style {
  _ | :off      => Style { color }
  _ | :linked   => Style { color: :black, background: :cyan, underline: true }
  _ | :selected => Style { color, reverse: true, bold: true }
}
