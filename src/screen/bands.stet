// Draws the three bands. Each has a title, and then a line of cells for each input in each row.
import extra/term_ui as ui
import extra/tui { Run, Style }
import ../cursor { Light }
import ../document { Band, Document }
import ../glyphs
import ../grid { Grid, widest_slot }
import ../input { Input }
import ../mode { Mode }
import ../notation
import ../partition { Span }
import ../rows { Rows }
import ../sides { Side }
import ../utf8 { Value }

pub const muted = Style { dim: true }
pub const active = Style { color: :cyan, bold: true }
pub const different = Style { color: :magenta, bold: true }

// One input as the screen shows it. It has a side only in a comparison, and nothing in it is lit
// unless it has the cursor.
pub data Scene { input: read Input, side: Side?, has_cursor: Bool }

pub fn scenes_of(mode: Mode) -> List<Scene> {
  match mode {
    :inspecting(inspection) => [Scene { input: inspection.input, side: none, has_cursor: true }]
    :comparing(comparison) => [
      Scene { input: comparison.inputs.a, side: :a, has_cursor: comparison.side is :a },
      Scene { input: comparison.inputs.b, side: :b, has_cursor: comparison.side is :b },
    ]
  }
}

// `columns` is what a row's slots may take, and `height` is how many rows a band shows.
pub data Room { columns: Size, height: Size }

// A side's letter, and a space.
const letter_width = 2

const last_divider_width = 1
const title_lines = 1

// Shares that much of the screen among the bands, or returns none if it's too small for them.
pub fn room(mode: Mode, columns: Size, lines: Int) -> Room? {
  scenes = scenes_of(mode)
  letters = if mode is :comparing(_) { letter_width } else { 0 }
  for_slots = columns - letters - gutter(scenes) - last_divider_width
  band_lines = lines / Band.all.size

  // A row takes a line for each input.
  height = (band_lines - title_lines) / scenes.size
  if for_slots < widest_slot or height < 1 { return none }
  Room { columns: for_slots, height }
}

// The gutter has the position of each row's first piece, with a space on each side.
fn gutter(scenes: [Scene]) -> Size {
  var digits = 0
  for scene in scenes {
    digits = max(digits, "{scene.input.document.bytes.size}".size)
  }

  digits + 2
}

pub fn show(mode: Mode, height: Size) {
  scenes = scenes_of(mode)
  match mode {
    :inspecting(inspection) => show_rows(scenes, inspection.rows, inspection.cursor_row(), height)
    :comparing(comparison) => show_rows(scenes, comparison.rows, comparison.cursor_row(), height)
  }
}

fn show_rows<G: Grid>(scenes: [Scene], rows: Rows<G>, cursor_row: Size, height: Size) {
  current = scenes.first_where(scene => scene.has_cursor) else panic("one input has the cursor")
  visible = rows.visible(cursor_row, height)
  gutter_width = gutter(scenes)
  for band in Band.all {
    show_title(current, band)
    ui.column(height: :fixed(height * scenes.size), () => {
      for row in visible.start..visible.end {
        for scene in scenes {
          ui.row(() => {
            show_letter(scene)
            cells(scene, band, rows.grid.value, rows.slots(row), gutter_width)
          })
        }
      }
    })
  }
}

pub fn show_letter(scene: Scene) {
  side = scene.side else return
  style = if scene.has_cursor { active } else { muted }
  ui.label(side.letter, style: style, width: :fixed(letter_width))
}

fn show_title(scene: Scene, band: Band) {
  document = scene.input.document
  is_active = band == scene.input.cursor.band
  line = if is_active { active } else { muted }
  selection = scene.input.cursor.selection(document)
  first = document.piece_at(band, selection.start)
  last = document.piece_at(band, selection.end - 1)
  pieces = if first == last { "at {first}" } else { "at {first} to {last}" }
  position = if scene.side is some(side) { " in {side.letter} {pieces} " } else { " {pieces} " }
  ui.canvas(height: :fixed(title_lines), (edit frame) => {
    frame.put(0, 0, (if is_active { "━" } else { "─" }).repeat(frame.columns), line)
    frame.put(1, 0, " {band.title} ", if is_active { active } else { Style {} })
    column = frame.columns - position.size - 1
    if column > frame.write_position().0 { frame.put(column, 0, position, line) }
  })
}

// Each cell has to be a widget of its own. The terminal's cursor is placed afresh after a widget,
// so a glyph can't move its neighbors, whatever width it gets. That isn't so inside a canvas.
fn cells(scene: Scene, band: Band, grid: any Grid, row: Span, gutter_width: Size) {
  document = scene.input.document
  side = scene.side else :a  // The grid of one input is the same for either side.
  var slot = row.start, start = grid.code_points_in(side, row).start, was_different = false
  ui.label("{position(document, band, start)} ".pad_start(gutter_width), style: muted)

  while slot < row.end {
    is_gap = grid.code_points_in(side, Span { start: slot, end: slot + 1 }).is_empty()
    is_different = grid.is_different(slot)

    // A character's cell spans the slots of those of its code points that are in this row.
    count = if band is :characters and not is_gap {
      min(document.character_around(start).end - start, row.end - slot)
    } else {
      1
    }

    width = cell_width(grid, Span { start: slot, end: slot + count })
    var runs = match band {
      _ if is_gap => [Run { text: "░".repeat(width) }]
      :bytes => bytes_cell(scene, start)
      :code_points => [code_point_cell(scene, start, width)]
      :characters => [character_cell(scene, Span { start, end: start + count }, width)]
    }

    if is_different {
      for edit run in runs { emphasize(edit run.style) }
    }

    show_divider(is_split(document, band, start), was_different, is_different)
    ui.styled_text(runs, wraps: false, align: :center, width: :fixed(width))
    slot += count
    if not is_gap { start += count }
    was_different = is_different
  }

  show_divider(is_split(document, band, start), was_different, false)
}

// A cell fills its slots, apart from the divider on its left.
fn cell_width(grid: any Grid, slots: Span) -> Size {
  var width = 0
  for slot in slots.start..slots.end { width += grid.slot_width(slot) }
  width - 1
}

// Returns the band's piece at the start of a code point, or the count of them after the last.
fn position(document: Document, band: Band, code_point: Size) -> Size {
  if code_point == document.code_points.count() { return document.count(band) }
  document.piece_at(band, document.code_points.span(code_point).start)
}

// Whether a divider before the code point would be inside a character's cell.
fn is_split(document: Document, band: Band, code_point: Size) -> Bool {
  band is :characters
    and code_point < document.code_points.count()
    and document.character_around(code_point).start != code_point
}

fn show_divider(is_inside: Bool, left_differs: Bool, right_differs: Bool) {
  style = if left_differs or right_differs { different } else { muted }
  ui.label(divider(is_inside, left_differs, right_differs), style: style)
}

// An ellipsis shows that a character is split. The heavy dividers point to a difference's cells, so
// that those stand out even without color.
table divider(is_inside: Bool, left_differs: Bool, right_differs: Bool) -> Str {
  true  | _     | _     => "…"
  false | false | false => "│"
  false | false | true  => "┣"
  false | true  | true  => "╋"
  false | true  | false => "┫"
}

// An oddity or a light in a difference keeps its own color.
fn emphasize(edit style: Style) {
  style.bold = true
  if style.color is :usual { style.color = different.color }
}

fn bytes_cell(scene: Scene, code_point: Size) -> List<Run> {
  bytes = scene.input.document.code_points.span(code_point)
  var runs = List<Run>()
  for offset in bytes.start..bytes.end {
    if offset > bytes.start { runs.push(Run { text: " " }) }
    runs.push(Run {
      text: notation.hex(scene.input.document.bytes[offset..offset + 1]),
      style: lit(tint(scene.input, code_point), scene.light(:bytes, offset)),
    })
  }

  runs
}

fn code_point_cell(scene: Scene, code_point: Size, width: Size) -> Run {
  Run {
    text: center(code_point_label(scene.input.document.value(code_point)), width),
    style: lit(tint(scene.input, code_point), scene.light(:code_points, code_point)),
  }
}

table code_point_label(value: Value) -> Text {
  :valid(char)           => notation.code(Int(char))
  :broken(:stray)        => "stray"
  :broken(:impossible)   => "invalid"
  :broken(:truncated(_)) => "truncated"
  :broken(:hopeless)     => "invalid"
  :broken(:overlong(_))  => "overlong"
  :broken(:surrogate(_)) => "surrogate"
  :broken(:too_large(_)) => "too large"
}

fn character_cell(scene: Scene, code_points: Span, width: Size) -> Run {
  document = scene.input.document
  light = scene.light(:characters, document.characters.piece_of(code_points.start))
  first_odd = scene.input.stops.nearest(code_points.start - 1, :forward)
  color = if first_odd is some(odd) and code_points.has(odd) {
    tint(scene.input, odd)
  } else {
    :usual
  }

  count = code_points.end - code_points.start
  values = List.filled_by(count, at => document.value(code_points.start + at))
  Run { text: center(glyphs.draw(values), width), style: lit(color, light) }
}

// Pads the text on both sides, so that the whole cell lights up.
fn center(text: Str, width: Size) -> Text {
  spare = width - tui.display_width(text)
  " ".repeat(spare / 2) + text + " ".repeat(spare - spare / 2)
}

fn Scene.light(self, band: Band, piece: Size) -> Light {
  if @has_cursor { @input.cursor.light(@input.document, band, piece) } else { :off }
}

pub fn tint(input: Input, code_point: Size) -> tui.Color {
  if input.document.value(code_point) is :broken(_) { return :red }
  if input.stops.has(code_point) { :yellow } else { :usual }
}

// The underline and the reverse video tell the lights apart even without color.
table lit(color: tui.Color, light: Light) -> Style {
  _ | :off      => Style { color }
  _ | :linked   => Style { color: :black, background: :cyan, underline: true }
  _ | :selected => Style { color, reverse: true, bold: true }
}
