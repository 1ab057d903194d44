// What the keys that move the cursor do, and the list of keys at the bottom of the screen.
import extra/term_ui as ui
import ./bands
import ../cursor { Direction }
import ../input { Move }
import ../mode { Mode }

const inspection_list =
  "q quit   Enter print spot   n/p oddity   ←→ step   ↑↓ band   PgUp PgDn Home End"

pub const comparison_list =
  "q quit  Enter print  d/D diff  Tab A/B  n/p oddity  ←→ step  ↑↓ band  PgUp PgDn"

// A comparison is short of room, so its list only gets a line that the explanation leaves free.
pub table list_lines(mode: Mode) -> Size {
  :inspecting(_) => 1
  :comparing(_)  => 0
}

pub fn show_list(mode: Mode) {
  match mode {
    :inspecting(_) => {
      ui.spacer()
      ui.label(inspection_list, style: bands.muted)
    }
    :comparing(_) => ui.canvas(height: :fill, (edit frame) => {
      frame.put(0, frame.rows - 1, comparison_list, bands.muted)
    })
  }
}

pub fn handle(edit mode: Mode, page_height: Size) {
  if pressed_move() is some(move) { mode.apply(move) }
  if pressed_page() is some(direction) { mode.turn_page(direction, page_height) }
  if edit mode is :comparing(comparison) {
    if ui.is_pressed(:char('d')) { comparison.jump(:forward) }
    if ui.is_pressed(:char('D')) { comparison.jump(:back) }
    if ui.is_pressed(:tab) { comparison.switch_input() }
  }
}

fn pressed_move() -> Move? {
  if ui.is_pressed(:left) { return :step(:back) }
  if ui.is_pressed(:right) { return :step(:forward) }
  if ui.is_pressed(:up) { return :switch_band(:back) }
  if ui.is_pressed(:down) { return :switch_band(:forward) }
  if ui.is_pressed(:char('n')) { return :jump(:forward) }
  if ui.is_pressed(:char('p')) { return :jump(:back) }
  if ui.is_pressed(:home) { return :go_to_end(:back) }
  if ui.is_pressed(:end) { return :go_to_end(:forward) }
  none
}

fn pressed_page() -> Direction? {
  if ui.is_pressed(:page_up) { return :back }
  if ui.is_pressed(:page_down) { return :forward }
  none
}
