// What the screen shows, and what each key does.
import extra/term_ui as ui
import extra/tui { Style }
import ./app { App }
import ./bands { Scene }
import ./document { Band }
import ./explain
import ./glyphs
import ./layout

// The heading, the explanation's title and the list of keys.
const fixed_rows = 3

// The longest explanation fits in this many cells, with what's lost at the ends of its rows.
const explanation_cells = 240

const key_help = "q quit   n/p next/previous oddity   ←→ step   ↑↓ band   PgUp PgDn Home End"

// This runs again after every key, so it moves the cursor only inside a handler.
pub fn show(edit app: App) {
  ui.with_size((columns, rows) => {
    slot_columns = bands.slot_columns(app.document.value, columns)
    explanation_rows = explanation_cells.ceil_div(max(columns, 1))
    band_height = (rows - fixed_rows - explanation_rows) / 3 - 1
    heading(app)
    if app.is_empty() {
      ui.text("The file is empty.")
    } else if slot_columns < layout.widest_slot or band_height < 1 {
      ui.text("The terminal is too small.")
    } else {
      app.fit(slot_columns)
      three_bands(app, band_height)
      explanation(app)
      handle_keys(edit app, band_height)
    }

    ui.spacer()
    ui.label(key_help, style: bands.muted)
  })

  if ui.is_pressed(:char('q')) { ui.quit() }
}

fn handle_keys(edit app: App, page_height: Size) {
  if ui.is_pressed(:left) { app.step(:back) }
  if ui.is_pressed(:right) { app.step(:forward) }
  if ui.is_pressed(:up) { app.switch_band(:back) }
  if ui.is_pressed(:down) { app.switch_band(:forward) }
  if ui.is_pressed(:char('n')) { app.jump(:forward) }
  if ui.is_pressed(:char('p')) { app.jump(:back) }
  if ui.is_pressed(:page_up) { app.turn_page(:back, page_height) }
  if ui.is_pressed(:page_down) { app.turn_page(:forward, page_height) }
  if ui.is_pressed(:home) { app.go_to_end(:back) }
  if ui.is_pressed(:end) { app.go_to_end(:forward) }
}

fn heading(app: App) {
  counts = Band.all.map(band => app.document.count(band).with_noun(band.noun, "{band.noun}s"))
  ui.row(gap: 2, () => {
    ui.label(glyphs.safe_text(app.name), style: Style { bold: true }, width: :fill)
    ui.label(counts.join(", "))
  })
}

fn scene(app: App) -> Scene {
  Scene {
    document: app.document.value,
    stops: app.stops.value,
    rows: app.rows.value,
    cursor: app.cursor,
  }
}

fn three_bands(app: App, height: Size) {
  visible = app.visible_rows(height)
  for band in Band.all { bands.show(scene(app), band, visible, height) }
}

fn explanation(app: App) {
  focus = app.focus()
  total = app.stops.code_points.size
  title = if app.stops.has(focus) {
    "Oddity {app.stops.count_before(focus) + 1} of {total}"
  } else if total == 0 {
    "No oddities found"
  } else {
    "{total.with_noun("oddity", "oddities")} elsewhere: press n"
  }

  color = scene(app).tint(focus)
  ui.canvas(height: :fixed(1), (edit frame) => {
    frame.put(0, 0, "─".repeat(frame.columns), bands.muted)
    frame.put(1, 0, " {title} ", Style { color, bold: true })
  })

  ui.text(explain.sentence(app.document, focus))
}
