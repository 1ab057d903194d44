// Runs the view for the tests, with no terminal, and reads what it draws.
import unicode
import extra/term_ui as ui
import extra/tui
import ../comparison { Comparison }
import ../input { Input }
import ../inspection { Inspection }
import ../mode { Mode }
import ../screen/view

pub data Screen { mode: Mode, session: ui.Session }

pub fn inspect(bytes: [u8], size: (Int, Int) = (80, 24), name: Str = "suspect.txt") -> Screen {
  open(:inspecting(Inspection.new(name, bytes)), size)
}

pub fn compare(a: [u8], b: [u8], size: (Int, Int) = (80, 24)) -> Screen {
  open(:comparing(Comparison.new(Input.new("old.txt", a), Input.new("new.txt", b))), size)
}

// The keys have no handlers until the screen has been drawn once.
fn open(take mode: Mode, size: (Int, Int)) -> Screen {
  var screen = Screen { mode, session: ui.Session.new(size) }
  _ = screen.render()
  screen
}

pub fn Screen.render(edit self) -> tui.Frame {
  @session.render((edit provider) => with ui.View = edit provider { view.show(edit @mode) })
}

pub fn Screen.press(edit self, keys: Str) -> tui.Frame {
  @session.send_keys(keys)
  @render()
}

pub fn Screen.resize(edit self, size: (Int, Int)) -> tui.Frame {
  @session.resize(size)
  @render()
}

// A generated key, which is one of those that have a handler, or a resize.
pub type Step = key(u8) | resize(u8, u8)

pub fn Screen.play(edit self, step: Step) -> tui.Frame {
  match step {
    :key(choice) => {
      events = @session.active_events()
      @session.send_event(events[choice % events.size])
      @render()
    }
    :resize(columns, rows) => @resize((Int(columns) % 120, Int(rows) % 50))
  }
}

// Returns the screen of one input, after the keys.
pub fn inspected(bytes: [u8], keys: Str = "", size: (Int, Int) = (80, 24)) -> tui.Frame {
  var screen = inspect(bytes, size)
  screen.press(keys)
}

// Returns the screen of two inputs, after the keys.
pub fn compared(a: [u8], b: [u8], keys: Str = "", size: (Int, Int) = (80, 24)) -> tui.Frame {
  var screen = compare(a, b, size)
  screen.press(keys)
}

// Returns the lines of cells in each band.
pub fn band_rows(frame: tui.Frame) -> List<List<Text>> {
  var found = List<List<Text>>()
  for line in frame.text().lines() {
    if line.starts_with("─") or line.starts_with("━") {
      if found.size == 3 { break }
      found.push([])
    } else if not found.is_empty() and not line.is_blank() {
      found[found.size - 1].push(line)
    }
  }

  found
}

// Returns the text of each lit piece from the top down, with brackets around the selected one. In
// a comparison, each has its side's letter before it.
pub fn lit(frame: tui.Frame) -> Text {
  var pieces = List<Text>()
  for row in frame.runs() {
    for run in row {
      side = if row[0].text[0] is 'A' | 'B' { "{row[0].text[..1]}:" } else { "" }
      if run.style.reverse { pieces.push("{side}[{run.text.trim()}]") }
      if run.style.underline { pieces.push("{side}{run.text.trim()}") }
    }
  }

  pieces.join(" ")
}

pub fn columns_where(row: Str, is_wanted: fn(Char) -> Bool) -> List<Int> {
  var columns = List<Int>()
  for (at, char) in unicode.char_indices(row) {
    if is_wanted(char) { columns.push(tui.display_width(row[..at])) }
  }

  columns
}
