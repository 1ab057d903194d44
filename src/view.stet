// What the screen shows, and what each key does.
import extra/term_ui as ui
import extra/tui { Style }
import ./inspection { Inspection }
import ./bands { Scene }
import ./cursor { Direction }
import ./document { Band, Document }
import ./explain
import ./glyphs
import ./input { Input, Move }
import ./grid

// The heading, the explanation's title and the list of keys.
const fixed_rows = 3

// The longest explanation fits in this many cells, with what's lost at the ends of its rows.
const explanation_cells = 240

const key_help = "q quit   Enter print spot   n/p oddity   ←→ step   ↑↓ band   PgUp PgDn Home End"

// This runs again after every key, so it moves the cursor only inside a handler.
pub fn show(edit inspection: Inspection) {
  ui.with_size((columns, rows) => {
    band_lines = rows - fixed_rows - explanation_rows(columns)
    heading(inspection.input)
    if inspection.input.is_empty() {
      ui.text("The file is empty.")
    } else if bands.room(scenes(inspection), columns, band_lines) is some(room) {
      inspection.fit(room.columns)
      bands.show(scenes(inspection), inspection.rows, inspection.cursor_row(), room.height)
      explanation(inspection.input)
      if pressed_move() is some(move) { inspection.apply(move) }
      if pressed_page() is some(direction) { inspection.turn_page(direction, room.height) }
    } else {
      ui.text("The terminal is too small.")
    }

    ui.spacer()
    ui.label(key_help, style: bands.muted)
  })

  if ui.is_pressed(:char('q')) { ui.quit() }
}

fn scenes(inspection: Inspection) -> List<Scene> { [Scene { input: inspection.input }] }

pub fn explanation_rows(columns: Size) -> Size { explanation_cells.ceil_div(max(columns, 1)) }

pub fn pressed_move() -> Move? {
  if ui.is_pressed(:left) { return :step(:back) }
  if ui.is_pressed(:right) { return :step(:forward) }
  if ui.is_pressed(:up) { return :switch_band(:back) }
  if ui.is_pressed(:down) { return :switch_band(:forward) }
  if ui.is_pressed(:char('n')) { return :jump(:forward) }
  if ui.is_pressed(:char('p')) { return :jump(:back) }
  if ui.is_pressed(:home) { return :go_to_end(:back) }
  if ui.is_pressed(:end) { return :go_to_end(:forward) }
  none
}

pub fn pressed_page() -> Direction? {
  if ui.is_pressed(:page_up) { return :back }
  if ui.is_pressed(:page_down) { return :forward }
  none
}

pub fn heading(input: Input) {
  counts = Band.all.map(band => input.document.count(band).with_noun(band.noun, "{band.noun}s"))
  ui.row(gap: 2, () => {
    ui.label(glyphs.safe_text(input.name), style: Style { bold: true }, width: :fill)
    ui.label(counts.join(", "))
  })
}

// `place` says which input this is, if there are two.
pub fn explanation(input: Input, place: Str = "") {
  total = input.stops.code_points.size
  summary = if total == 0 {
    "No oddities found{place}"
  } else {
    "{total.with_noun("oddity", "oddities")} elsewhere{place}: press n"
  }

  explanation_title(oddity_number(input) else summary, focus_style(input))
  ui.text(explain.sentence(input.document, input.focus()))
}

// Returns none unless the cursor is on an oddity.
pub fn oddity_number(input: Input) -> Text? {
  focus = input.focus()
  if not input.stops.has(focus) { return none }
  "Oddity {input.stops.count_before(focus) + 1} of {input.stops.code_points.size}"
}

pub fn focus_style(input: Input) -> Style {
  Style { color: Scene { input }.tint(input.focus()), bold: true }
}

pub fn explanation_title(title: Str, style: Style) {
  ui.canvas(height: :fixed(1), (edit frame) => {
    frame.put(0, 0, "─".repeat(frame.columns), bands.muted)
    frame.put(1, 0, " {title} ", style)
  })
}
