// What the screen shows of two inputs, and what each key does there.
import extra/term_ui as ui
import extra/tui { Run, Style }
import ./bands { Scene }
import ./comparison { Comparison }
import ./document { Band }
import ./explain
import ./grid
import ./sides { Side }
import ./view

// The heading's three rows, and a difference's title and two sides.
const fixed_rows = 6

const key_help = "q quit  Enter print  d/D diff  Tab A/B  n/p oddity  ←→ step  ↑↓ band  PgUp PgDn"

// This runs again after every key, so it moves the cursor only inside a handler.
pub fn show(edit comparison: Comparison) {
  ui.with_size((columns, rows) => {
    band_lines = rows - fixed_rows - sentence_rows(columns)
    heading(comparison)
    if comparison.is_empty() {
      ui.text("Both inputs are empty.")
    } else if bands.room(scenes(comparison), columns, band_lines) is some(room) {
      comparison.fit(room.columns)
      bands.show(scenes(comparison), comparison.rows, comparison.cursor_row(), room.height)
      explanation(comparison)
      handle_keys(edit comparison, room.height)
    } else {
      ui.text("The terminal is too small.")
    }

    // The list of keys gives way if the explanation needs its row.
    ui.canvas(height: :fill, (edit frame) => frame.put(0, frame.rows - 1, key_help, bands.muted))
  })

  if ui.is_pressed(:char('q')) { ui.quit() }
}

// A short sentence leaves a row for the list of keys, however wide the screen is.
fn sentence_rows(columns: Size) -> Size { max(view.explanation_rows(columns), 3) }

fn handle_keys(edit comparison: Comparison, page_height: Size) {
  if view.pressed_move() is some(move) { comparison.apply(move) }
  if view.pressed_page() is some(direction) { comparison.turn_page(direction, page_height) }
  if ui.is_pressed(:char('d')) { comparison.jump(:forward) }
  if ui.is_pressed(:char('D')) { comparison.jump(:back) }
  if ui.is_pressed(:tab) { comparison.switch_input() }
}

fn heading(comparison: Comparison) {
  for scene in scenes(comparison) {
    ui.row(() => {
      bands.show_letter(scene)
      view.heading(scene.input)
    })
  }

  in_a = comparison.inputs.a.stops.code_points.size.with_noun("oddity", "oddities")
  in_b = comparison.inputs.b.stops.code_points.size.with_commas()
  ui.row(gap: 2, () => {
    ui.label(verdict(comparison), style: Style { bold: true })
    ui.label("{in_a} in A, {in_b} in B", align: :right, width: :fill)
  })
}

fn verdict(comparison: Comparison) -> Text {
  if comparison.is_identical() { return "Identical" }
  count = comparison.lineup.differences.size.with_noun("difference", "differences")
  if comparison.lineup.is_rough { "{count} (rough lineup)" } else { count }
}

fn scenes(comparison: Comparison) -> List<Scene> {
  [
    Scene { input: comparison.inputs.a, side: :a, has_cursor: comparison.side is :a },
    Scene { input: comparison.inputs.b, side: :b, has_cursor: comparison.side is :b },
  ]
}

fn explanation(comparison: Comparison) {
  input = comparison.input()
  index =
    comparison.difference() else return view.explanation(input, " in {comparison.side.letter}")

  account = comparison.accounts.value[index]
  cause = if account.cause is some(found) { ": {explain.cause(found)}" } else { "" }
  count = comparison.lineup.differences.size
  view.explanation_title("Difference {index + 1} of {count}{cause}", bands.different)
  for side in Side.all {
    characters = comparison.lineup.differences[index].of(side)
    listed = explain.side(comparison.inputs.of(side).document, characters)
    ui.label("{side.letter}, line {account.lines.of(side)}: {listed}")
  }

  var runs = List<Run>()
  if view.oddity_number(input) is some(number) {
    runs.push(Run { text: "{number}: ", style: view.focus_style(input) })
  }

  runs.push(Run { text: explain.sentence(input.document, input.focus()) })
  ui.styled_text(runs)
}
