// Lays out the screen of either mode, from the top down.
import extra/term_ui as ui
import ./bands
import ./explanation
import ./heading
import ./keys
import ../mode { Mode }

// This runs again after every key, so it moves the cursor only inside a handler.
pub fn show(edit mode: Mode) {
  ui.with_size((columns, lines) => {
    // The other parts keep all the lines that they could need, so that the bands' height doesn't
    // change as the cursor moves.
    kept = heading.lines(mode) + explanation.lines(mode, columns) + keys.list_lines(mode)
    heading.show(mode)
    if mode.input().is_empty() {
      ui.text(empty_notice(mode))
    } else if bands.room(mode, columns, lines - kept) is some(room) {
      mode.fit(room.columns)
      bands.show(mode, room.height)
      explanation.show(mode)
      keys.handle(edit mode, room.height)
    } else {
      ui.text("The terminal is too small.")
    }

    keys.show_list(mode)
  })

  if ui.is_pressed(:char('q')) { ui.quit() }
}

table empty_notice(mode: Mode) -> Str {
  :inspecting(_) => "The file is empty."
  :comparing(_)  => "Both inputs are empty."
}
