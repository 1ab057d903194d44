// These tests run the real main on a fake terminal. Time is simulated, so waiting takes no time.
import sockets { FakeSignals }
import system { FakeDisk, FakeEnv, FakeLog, FakeStdin, FakeStdout }
import unix { FakeTerminal }
import extra/tui

fn disk_with_suspect() -> FakeDisk {
  var disk = FakeDisk.new()
  disk.files["suspect.txt"] = copy "pay\u{200b}pal".bytes
  disk
}

with Env = FakeEnv { vars: Map(), arguments: ["suspect.txt"] },
  Fs, Disk = disk_with_suspect(),
  Log = FakeLog.new(),
  Signals = FakeSignals.new(),
  Stdin = FakeStdin { input: [], stays_open: true },
  Stdout, Console = FakeStdout.new(),
  Terminal = FakeTerminal.new()

// Only what changes is sent, so this plays it all on an emulator, until the terminal is put back.
fn last_screen(output: [u8], columns: tui.Dimension) -> Text {
  var screen = tui.Pane.new(columns, 24, 0)
  _ = screen.push(output.cut_bytes("\x1b[?1049l").0)
  screen.frame(0).text()
}

test "q quits, and the terminal is put back" {
  // If the q were lost, the program would rightly keep running.
  run_as_written()
  Stdin.after(2s, "q")
  expect main() == 0 and Terminal.mode is :normal
  expect Stdout.out.contains("suspect.txt")
}

test "the file is read as it is, with nothing trimmed or converted" {
  run_as_written()
  Fs.files["suspect.txt"] = concat([each("\u{feff}", "\u{200b}", " \t "), [0xff], "a\0 \r\n"])
  Stdin.after(1s, "q")
  expect main() == 0 and last_screen(Stdout.out, 80).contains(" 9 bytes")
}

test "commands in the file never reach the terminal" {
  run_as_written()
  commands = ["\x1b]0;", "\x1b[9J", "\x1bc", "\u{9b}", "\x07", "\x0e", "\x08", "\u{202e}"]
  Fs.files["suspect.txt"] = copy commands.join("").bytes
  for second in 1..=12 { Stdin.after(1s * second, "n") }
  Stdin.after(20s, "q")
  expect main() == 0 and Stdout.out.contains("<ESC>") and Stdout.out.contains("<RLO>")
  for command in commands { expect not Stdout.out.contains(command) }
}

test "the rows are wrapped again each time that the terminal is resized" {
  run_as_written()
  Fs.files["suspect.txt"] = copy "x".repeat(50).bytes
  for (time, columns) in [(1s, 40), (2s, 100)] {
    Terminal.after(time, columns, 24)
    Signals.after(time, :winch)
  }

  Stdin.after(3s, "q")
  expect main() == 0
  expect last_screen(Stdout.out, 100).contains(" 13 │" + "  78  │".repeat(13) + "\n")
}

test "Ctrl-C isn't a success" {
  run_as_written()
  Stdin.after(1s, "\x03")
  expect main() == 130
}

test "the terminal is put back after SIGTERM" {
  run_as_written()  // If the signal were lost, the program would rightly keep running.
  Signals.after(1s, :term)
  _ = main()
  expect Terminal.mode is :normal and Signals.exit_signal == :term
}

test "it says so if there's no terminal" {
  Terminal.attached = false
  expect main() == 1 and Log.lines.any(line => line.contains("can't use the terminal"))
}

test "a missing file is reported before the screen is taken over" {
  run_as_written()
  Env.arguments = ["missing.txt"]
  expect main() == 1 and Log.lines.any(line => line.contains("no such file"))
  expect Stdout.out.is_empty()
}

test "a file over 64 MiB is refused in one line, before the screen is taken over" {
  run_as_written()
  Env.arguments = ["huge\n\x1bc.txt"]
  Fs.files["huge\n\x1bc.txt"] = List.filled(67_108_865, u8('a'))
  expect main() == 1 and Stdout.out.is_empty() and not Terminal.has_set_mode
  expect Log.lines == [`inspect: "huge\x0a\x1bc.txt": over the limit of 64 MiB (67108864 bytes)`]
}

test "it needs a file" {
  Env.arguments = []
  expect main() == 2
}

test "given two names, it compares them, and q exits with 0 whether or not they differ" {
  run_as_written()
  (other, verdict) = each(("paypal", "1 difference"), ("pay\u{200b}pal", "Identical"))
  Env.arguments = ["suspect.txt", "other.txt"]
  Fs.files["other.txt"] = copy other.bytes
  Stdin.after(1s, "\t")
  Stdin.after(2s, "q")
  expect main() == 0 and Terminal.mode is :normal
  screen = last_screen(Stdout.out, 80)
  expect screen.starts_with("A suspect.txt") and screen.contains("\nB other.txt")
  expect screen.contains(verdict) and screen.contains(" in B at ")
}

test "commands in either input never reach the terminal" {
  run_as_written()
  commands = ["\x1b]0;", "\x1b[9J", "\x1bc", "\u{9b}", "\x07", "\x0e", "\x08", "\u{202e}"]
  Fs.files["\x1bc"] = copy commands.join("").bytes
  Env.arguments = if each(true, false) {
    ["\x1bc", "suspect.txt"]
  } else {
    ["suspect.txt", "\x1bc"]
  }

  for second in 1..=24 {
    Stdin.after(1s * second, if second == 12 { "\t" } else { "n" })
  }

  Stdin.after(30s, "q")
  expect main() == 0 and Stdout.out.contains("<ESC>") and Stdout.out.contains("<RLO>")
  for command in commands { expect not Stdout.out.contains(command) }
}

test "if either input is missing or too large, one line names it, and the screen never opens" {
  run_as_written()
  bad = each("missing.txt", "huge.txt")
  Env.arguments = if each(true, false) { ["suspect.txt", bad] } else { [bad, "suspect.txt"] }
  Fs.files["huge.txt"] = List.filled(67_108_865, u8('a'))
  expect main() == 1 and Stdout.out.is_empty() and not Terminal.has_set_mode
  expect Log.lines.size == 1 and Log.lines[0].contains(bad) and not Log.lines[0].contains("suspect")
}

test "naming standard input twice is a wrong command line" {
  names = ["-", "/dev/stdin", "/dev/fd/0", "/proc/self/fd/0"]
  Env.arguments = [names[each(0..4)], names[each(0..4)]]
  expect main() == 2 and not Terminal.has_set_mode
}

test "so are three names" {
  Env.arguments = ["suspect.txt", "suspect.txt", "suspect.txt"]
  expect main() == 2
}
