// Runs the view for the tests, with no terminal.
import extra/term_ui as ui
import extra/tui
import ./comparison { Comparison }
import ./input { Input }
import ./inspection { Inspection }
import ./mode { Mode }
import ./view

pub data Screen { mode: Mode, session: ui.Session }

pub fn inspect(bytes: [u8], size: (Int, Int) = (80, 24), name: Str = "suspect.txt") -> Screen {
  open(:inspecting(Inspection.new(name, bytes)), size)
}

pub fn compare(a: [u8], b: [u8], size: (Int, Int) = (80, 24)) -> Screen {
  open(:comparing(Comparison.new(Input.new("old.txt", a), Input.new("new.txt", b))), size)
}

// The keys have no handlers until the screen has been drawn once.
fn open(take mode: Mode, size: (Int, Int)) -> Screen {
  var screen = Screen { mode, session: ui.Session.new(size) }
  _ = screen.render()
  screen
}

pub fn Screen.render(edit self) -> tui.Frame {
  @session.render((edit provider) => with ui.View = edit provider { view.show(edit @mode) })
}

pub fn Screen.press(edit self, keys: Str) -> tui.Frame {
  @session.send_keys(keys)
  @render()
}

pub fn Screen.resize(edit self, size: (Int, Int)) -> tui.Frame {
  @session.resize(size)
  @render()
}

// A generated key, which is one of those that have a handler, or a resize.
pub type Step = key(u8) | resize(u8, u8)

pub fn Screen.play(edit self, step: Step) -> tui.Frame {
  match step {
    :key(choice) => {
      events = @session.active_events()
      @session.send_event(events[choice % events.size])
      @render()
    }
    :resize(columns, rows) => @resize((Int(columns) % 120, Int(rows) % 50))
  }
}
