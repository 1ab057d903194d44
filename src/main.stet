// inspect FILE [OTHER]
//
// Shows a file, or standard input, as bytes, code points and characters until the user quits. Given
// two, it shows where they differ. After Enter, it prints where the cursor was.
import cli
import file_details
import io
import screen_io { ScreenIo }
import terminal
import extra/term_ui as ui
import ./inspection { Inspection }
import ./comparison { Comparison }
import ./input { Input }
import ./mode { Mode }
import ./sources
import ./spot
import ./screen/view

// No read goes on past 64 MiB, and nothing smaller is refused for its size.
claim before io.read(_, limit) { limit == 67_108_864 }
claim before io.read_stdin(limit) { limit == 67_108_864 }
claim never uses files except [io.read, file_details.metadata]

// A terminal cuts and changes what's typed or pasted, so it's never read as standard input.
claim before io.read_stdin(_) { Terminal.is_terminal(:input) returned false }

// What's shown is all that one read gave, and a read fails if there's more.
claim before Input.new(_, shown) {
  shown.size <= 67_108_864
    and (any io.read(_, _) returned whole { shown == whole }
      or any io.read_stdin(_) returned whole { shown == whole })
}

// The spot is reported only once the view has quit and the screen has been left.
claim before spot.report(_) {
  any run_on_screen(_) returned ending { ending is :quit }
}

// Shows FILE as bytes, code points and characters, and explains what's odd in it. Given OTHER, it
// compares the two, as A and B. The name - reads standard input.
data Options { file: cli.FileOrDash, other: cli.FileOrDash? }

Options is cli.Cli { file as "FILE", other as "OTHER" }

type State { mode: Mode, leaves_spot: Bool = false }

// How long the program has to finish after a signal such as SIGTERM.
const time_to_stop = 5s

// Enter does the same in either mode, even on a screen that's too small for the bands.
fn show(edit state: State) {
  view.show(edit state.mode)
  if ui.is_pressed(:enter) {
    state.leaves_spot = true
    ui.quit()
  }
}

// Takes over the terminal, runs the view until it ends, and then puts the terminal back.
fn run_on_screen(edit state: State) -> ui.Ending {
  // The mouse is left to the terminal, so that a code point can be selected and copied.
  options = ui.Options { uses_mouse: false }
  (ending, received) = terminal.full_screen(time_to_stop, screen => with ScreenIo = screen.io() {
    ui.run(edit state, options, (edit draft, edit provider) => with ui.View = edit provider {
      show(edit draft)
    })
  })

  // If a signal stopped the program, it exits by that signal once main has returned.
  if received is some(signal) { Signals.exit_with_signal(signal) }
  ending
}

// Both inputs are located before either is read, and read before either is opened, so that a
// refusal comes quickly.
fn open(options: Options) -> Mode {
  a = sources.locate(options.file)
  other = options.other else return :inspecting(Inspection.new(a.name, a.read()))
  b = sources.locate(other)
  bytes_a = a.read()
  bytes_b = b.read()
  :comparing(Comparison.new(Input.new(a.name, bytes_a), Input.new(b.name, bytes_b)))
}

// Call this once the terminal has been put back, or the lines would go away with the screen.
fn leave_spot(input: Input) -> u8 {
  io.write_stdout(spot.report(input)) catch e {
    return io.report(1, "inspect: can't use the terminal: {e}")
  }

  0
}

fn main() -> u8 {
  options = cli.read<Options>("inspect") catch e { return cli.report(e) }
  if options.other is some(other) and sources.is_stdin(other) and sources.is_stdin(options.file) {
    return cli.report(cli.invalid("inspect", "standard input can be only one of the two"))
  }

  mode = open(options) catch e { return io.report(1, "inspect: {e.message}") }
  var state = State { mode }
  ending = run_on_screen(edit state) catch e {
    return io.report(1, "inspect: can't use the terminal: {e}")
  }

  match ending {
    :quit => if state.leaves_spot { leave_spot(state.mode.input()) } else { 0 }
    :interrupted => 130  // as a shell reports Ctrl-C
  }
}
