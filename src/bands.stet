// Draws the parts of a band: its title, and a row of cells for each row of the shared grid.
import extra/term_ui as ui
import extra/tui { Run, Style }
import ./cursor { Cursor, Light }
import ./document { Band, Document }
import ./glyphs
import ./notation
import ./oddities { Stops }
import ./partition { Span }
import ./utf8 { Value }

pub const muted = Style { dim: true }
pub const active = Style { color: :cyan, bold: true }
pub const different = Style { color: :magenta, bold: true }

// What an input's rows have in common. Nothing is lit in an input that the cursor isn't in.
pub data Scene { document: read Document, stops: read Stops, cursor: Cursor? }

// A row has the code points from `start` on, one in each slot that isn't a gap.
pub data Row { start: Size, slots: List<Slot> }
pub data Slot { width: Size, is_gap: Bool = false, is_different: Bool = false }

// The gutter has the position of each row's first piece.
pub fn gutter(document: Document) -> Size { "{document.bytes.size}".size + 2 }

// `place` comes before the position, to say which input that's in.
pub fn show_title(document: Document, cursor: Cursor, band: Band, place: Str = "") {
  is_active = band == cursor.band
  line = if is_active { active } else { muted }
  selection = cursor.selection(document)
  first = document.piece_at(band, selection.start)
  last = document.piece_at(band, selection.end - 1)
  position = place + if first == last { " at {first} " } else { " at {first} to {last} " }
  ui.canvas(height: :fixed(1), (edit frame) => {
    frame.put(0, 0, (if is_active { "━" } else { "─" }).repeat(frame.columns), line)
    frame.put(1, 0, " {band.title} ", if is_active { active } else { Style {} })
    column = frame.columns - position.size - 1
    if column > frame.write_position().0 { frame.put(column, 0, position, line) }
  })
}

// Each cell has to be a widget of its own. The terminal's cursor is placed afresh after a widget,
// so a glyph can't move its neighbors, whatever width it gets. That isn't so inside a canvas.
pub fn cells(scene: Scene, band: Band, row: Row, gutter_width: Size) {
  document = scene.document
  ui.label("{position(document, band, row.start)} ".pad_start(gutter_width), style: muted)

  var at = 0, start = row.start, was_different = false
  while at < row.slots.size {
    slot = row.slots[at]

    // A character's cell spans the slots of those of its code points that are in this row.
    count = if band is :characters and not slot.is_gap {
      min(document.character_around(start).end - start, row.slots.size - at)
    } else {
      1
    }

    width = row.slots[at..at + count].sum(it => it.width) - 1
    var runs = match band {
      _ if slot.is_gap => [Run { text: "░".repeat(width) }]
      :bytes => bytes_cell(scene, start)
      :code_points => [code_point_cell(scene, start, width)]
      :characters => [character_cell(scene, Span { start, end: start + count }, width)]
    }

    if slot.is_different {
      for edit run in runs { emphasize(edit run.style) }
    }

    show_divider(is_split(document, band, start), was_different, slot.is_different)
    ui.styled_text(runs, wraps: false, align: :center, width: :fixed(width))
    at += count
    if not slot.is_gap { start += count }
    was_different = slot.is_different
  }

  show_divider(is_split(document, band, start), was_different, false)
}

// Returns the band's piece at the start of a code point, or the count of them after the last.
fn position(document: Document, band: Band, code_point: Size) -> Size {
  if code_point == document.code_points.count() { return document.count(band) }
  document.piece_at(band, document.code_points.span(code_point).start)
}

// Whether a divider before the code point would be inside a character's cell.
fn is_split(document: Document, band: Band, code_point: Size) -> Bool {
  band is :characters
    and code_point < document.code_points.count()
    and document.character_around(code_point).start != code_point
}

fn show_divider(is_inside: Bool, left_differs: Bool, right_differs: Bool) {
  style = if left_differs or right_differs { different } else { muted }
  ui.label(divider(is_inside, left_differs, right_differs), style: style)
}

// An ellipsis shows that a character is split. The heavy dividers point to a difference's cells, so
// that those stand out even without color.
table divider(is_inside: Bool, left_differs: Bool, right_differs: Bool) -> Str {
  true  | _     | _     => "…"
  false | false | false => "│"
  false | false | true  => "┣"
  false | true  | true  => "╋"
  false | true  | false => "┫"
}

// An oddity or a light in a difference keeps its own color.
fn emphasize(edit style: Style) {
  style.bold = true
  if style.color is :usual { style.color = different.color }
}

fn bytes_cell(scene: Scene, code_point: Size) -> List<Run> {
  bytes = scene.document.code_points.span(code_point)
  var runs = List<Run>()
  for offset in bytes.start..bytes.end {
    if offset > bytes.start { runs.push(Run { text: " " }) }
    runs.push(Run {
      text: notation.hex(scene.document.bytes[offset..offset + 1]),
      style: lit(scene.tint(code_point), scene.light(:bytes, offset)),
    })
  }

  runs
}

fn code_point_cell(scene: Scene, code_point: Size, width: Size) -> Run {
  Run {
    text: center(code_point_label(scene.document.value(code_point)), width),
    style: lit(scene.tint(code_point), scene.light(:code_points, code_point)),
  }
}

table code_point_label(value: Value) -> Text {
  :valid(char)           => notation.code(Int(char))
  :broken(:stray)        => "stray"
  :broken(:impossible)   => "invalid"
  :broken(:truncated(_)) => "truncated"
  :broken(:hopeless)     => "invalid"
  :broken(:overlong(_))  => "overlong"
  :broken(:surrogate(_)) => "surrogate"
  :broken(:too_large(_)) => "too large"
}

fn character_cell(scene: Scene, code_points: Span, width: Size) -> Run {
  document = scene.document
  light = scene.light(:characters, document.characters.piece_of(code_points.start))
  first_odd = scene.stops.nearest(code_points.start - 1, :forward)
  color = if first_odd is some(odd) and code_points.has(odd) { scene.tint(odd) } else { :usual }
  count = code_points.end - code_points.start
  values = List.filled_by(count, at => document.value(code_points.start + at))
  Run { text: center(glyphs.draw(values), width), style: lit(color, light) }
}

// Pads the text on both sides, so that the whole cell lights up.
fn center(text: Str, width: Size) -> Text {
  spare = width - tui.display_width(text)
  " ".repeat(spare / 2) + text + " ".repeat(spare - spare / 2)
}

fn Scene.light(self, band: Band, piece: Size) -> Light {
  if @cursor is some(cursor) { cursor.light(@document, band, piece) } else { :off }
}

pub fn Scene.tint(self, code_point: Size) -> tui.Color {
  if @document.value(code_point) is :broken(_) { return :red }
  if @stops.has(code_point) { :yellow } else { :usual }
}

// The underline and the reverse video tell the lights apart even without color.
table lit(color: tui.Color, light: Light) -> Style {
  _ | :off      => Style { color }
  _ | :linked   => Style { color: :black, background: :cyan, underline: true }
  _ | :selected => Style { color, reverse: true, bold: true }
}
