// inspect FILE
//
// Shows a file, or standard input, as bytes, code points and characters until the user quits.
import cli
import io
import screen_io { ScreenIo }
import terminal
import extra/term_ui as ui
import ./app { App }
import ./view

// No read goes on past 64 MiB, and nothing smaller is refused for its size.
claim before io.read(_, limit) { limit == 67_108_864 }
claim before io.read_stdin(limit) { limit == 67_108_864 }
claim never uses files except [io.read]

// What's shown is all that one read gave, and a read fails if there's more.
claim before App.new(_, shown) {
  shown.size <= 67_108_864
    and (any io.read(_, _) returned whole { shown == whole }
      or any io.read_stdin(_) returned whole { shown == whole })
}

// Shows FILE as bytes, code points and characters, and explains what's odd in it. If FILE is -, it
// reads standard input.
data Options { file: cli.FileOrDash }

Options is cli.Cli { file as "FILE" }

// The input is read whole, and takes many times its size in memory.
const max_mebibytes = 64
const max_bytes = max_mebibytes * 1024 * 1024

const stdin_paths: List<Text> = ["/dev/stdin", "/dev/fd/0", "/proc/self/fd/0"]

// How long the program has to finish after a signal such as SIGTERM.
const time_to_stop = 5s

// Takes over the terminal, runs the view until it ends, and then puts the terminal back.
fn run_on_screen(edit app: App) -> ui.Ending {
  // The mouse is left to the terminal, so that a code point can be selected and copied.
  options = ui.Options { uses_mouse: false }
  (ending, received) = terminal.full_screen(time_to_stop, screen => with ScreenIo = screen.io() {
    ui.run(edit app, options, (edit draft, edit provider) => with ui.View = edit provider {
      view.show(edit draft)
    })
  })

  // If a signal stopped the program, it exits by that signal once main has returned.
  if received is some(signal) { Signals.exit_with_signal(signal) }
  ending
}

// Standard input is read as that, and not by its path, because the terminal takes its place as the
// source of keys only once it has been read to its end.
fn read_input(file: cli.FileOrDash) -> List<u8> {
  if file.path() is some(path) and not stdin_paths.has(file.text()) {
    return io.read(path, max_bytes)
  }

  io.read_stdin(max_bytes)
}

fn main() -> u8 {
  options = cli.read<Options>("inspect") catch e { return cli.report(e) }
  bytes = read_input(options.file) catch e {
    if e.reason is not :too_large { return io.report(1, "inspect: {e}") }
    return io.report(
      1,
      "inspect: {options.file.text()}: over the limit of {max_mebibytes} MiB ({max_bytes} bytes)",
    )
  }

  var app = App.new(options.file.text(), bytes)
  ending = run_on_screen(edit app) catch e {
    return io.report(1, "inspect: can't use the terminal: {e}")
  }

  match ending {
    :quit => 0
    :interrupted => 130  // as a shell reports Ctrl-C
  }
}
