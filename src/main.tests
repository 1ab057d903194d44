// These tests run the real main on a fake terminal. Time is simulated, so waiting takes no time.
import sockets { FakeSignals }
import system { FakeDisk, FakeEnv, FakeLog, FakeStdin, FakeStdout }
import unix { FakeTerminal }
import extra/tui
import ./testing/keyboard { ctrl_c, end, enter, left, right, tab, up }

fn disk_with_suspect() -> FakeDisk {
  var disk = FakeDisk.new()
  disk.files["suspect.txt"] = copy "pay\u{200b}pal".bytes
  disk
}

with Env = FakeEnv { vars: Map(), arguments: ["suspect.txt"] },
  Fs, Disk, FileInfo = disk_with_suspect(),
  Log = FakeLog.new(),
  Signals = FakeSignals.new(),
  Stdin = FakeStdin { input: [], stays_open: true },
  Stdout, Console = FakeStdout.new(),
  Terminal = FakeTerminal.new()

// Only what changes is sent, so this plays it all on an emulator, until the terminal is put back.
fn last_screen(output: [u8], columns: tui.Dimension) -> Text {
  var screen = tui.Pane.new(columns, 24, 0)
  _ = screen.push(output.cut_bytes("\x1b[?1049l").0)
  screen.frame(0).text()
}

test "q quits, and the terminal is put back" {
  // If the q were lost, the program would rightly keep running.
  run_as_written()
  Stdin.after(2s, "q")
  expect main() == 0 and Terminal.mode is :normal
  expect Stdout.out.contains("suspect.txt")
}

test "two names are compared, and q exits with 0 whether or not they differ" {
  run_as_written()
  (other, verdict) = each(("paypal", "1 difference"), ("pay\u{200b}pal", "Identical"))
  Env.arguments = ["suspect.txt", "other.txt"]
  Fs.files["other.txt"] = copy other.bytes
  Stdin.after(1s, tab)
  Stdin.after(2s, "q")
  expect main() == 0 and Terminal.mode is :normal
  screen = last_screen(Stdout.out, 80)
  expect screen.starts_with("A suspect.txt") and screen.contains("\nB other.txt")
  expect screen.contains(verdict) and screen.contains(" in B at ")
}

test "the file is read as it is, with nothing trimmed or converted" {
  run_as_written()
  Fs.files["suspect.txt"] = concat([each("\u{feff}", "\u{200b}", " \t "), [0xff], "a\0 \r\n"])
  Stdin.after(1s, "q")
  expect main() == 0 and last_screen(Stdout.out, 80).contains(" 9 bytes")
}

const commands: List<Text> = [
  "\x1b]0;",
  "\x1b[9J",
  "\x1bc",
  "\u{9b}",
  "\x07",
  "\x0e",
  "\x08",
  "\u{202e}",
]

test "commands in the file never reach the terminal" {
  run_as_written()
  Fs.files["suspect.txt"] = copy commands.join("").bytes
  for second in 1..=12 { Stdin.after(1s * second, "n") }
  Stdin.after(20s, "q")
  expect main() == 0 and Stdout.out.contains("<ESC>") and Stdout.out.contains("<RLO>")
  for command in commands { expect not Stdout.out.contains(command) }
}

test "commands in either input never reach the terminal" {
  run_as_written()
  Fs.files["\x1bc"] = copy commands.join("").bytes
  Env.arguments = if each(true, false) {
    ["\x1bc", "suspect.txt"]
  } else {
    ["suspect.txt", "\x1bc"]
  }

  for second in 1..=24 {
    Stdin.after(1s * second, if second == 12 { tab } else { "n" })
  }

  Stdin.after(30s, "q")
  expect main() == 0 and Stdout.out.contains("<ESC>") and Stdout.out.contains("<RLO>")
  for command in commands { expect not Stdout.out.contains(command) }
}

test "the rows are wrapped again each time that the terminal is resized" {
  run_as_written()
  Fs.files["suspect.txt"] = copy "x".repeat(50).bytes
  for (time, columns) in [(1s, 40), (2s, 100)] {
    Terminal.after(time, columns, 24)
    Signals.after(time, :winch)
  }

  Stdin.after(3s, "q")
  expect main() == 0
  expect last_screen(Stdout.out, 100).contains(" 13 │" + "  78  │".repeat(13) + "\n")
}

test "Ctrl-C isn't a success" {
  run_as_written()
  Stdin.after(1s, ctrl_c)
  expect main() == 130
}

test "the terminal is put back after SIGTERM" {
  run_as_written()  // If the signal were lost, the program would rightly keep running.
  Signals.after(1s, :term)
  _ = main()
  expect Terminal.mode is :normal and Signals.exit_signal == :term
}

test "with no terminal, the program says so and exits with 1" {
  Terminal.attached = false
  expect main() == 1 and Log.lines.any(line => line.contains("can't use the terminal"))
}

test "a missing file is reported before the screen is taken over" {
  run_as_written()
  Env.arguments = ["missing.txt"]
  expect main() == 1 and Log.lines.any(line => line.contains("no such file"))
  expect Stdout.out.is_empty()
}

test "a file over 64 MiB is refused in one line, before the screen is taken over" {
  run_as_written()
  Env.arguments = ["huge\n\x1bc.txt"]
  Fs.files["huge\n\x1bc.txt"] = List.filled(67_108_865, u8('a'))
  expect main() == 1 and Stdout.out.is_empty() and not Terminal.has_set_mode
  expect Log.lines == [`inspect: "huge\x0a\x1bc.txt": over the limit of 64 MiB (67108864 bytes)`]
}

test "if either input is missing or too large, one line names it, and the screen never opens" {
  run_as_written()
  bad = each("missing.txt", "huge.txt")
  Env.arguments = if each(true, false) { ["suspect.txt", bad] } else { [bad, "suspect.txt"] }
  Fs.files["huge.txt"] = List.filled(67_108_865, u8('a'))
  expect main() == 1 and Stdout.out.is_empty() and not Terminal.has_set_mode
  expect Log.lines.size == 1 and Log.lines[0].contains(bad) and not Log.lines[0].contains("suspect")
}

test "giving no name is a wrong command line" {
  Env.arguments = []
  expect main() == 2
}

test "naming standard input twice is a wrong command line" {
  names = ["-", "/dev/stdin", "/dev/fd/0", "/proc/self/fd/0"]
  Env.arguments = [names[each(0..4)], names[each(0..4)]]
  expect main() == 2 and not Terminal.has_set_mode
}

test "giving three names is a wrong command line" {
  Env.arguments = ["suspect.txt", "suspect.txt", "suspect.txt"]
  expect main() == 2
}

// Returns what was printed after the terminal was put back.
fn left_behind() -> Text {
  after = Stdout.out.cut_bytes("\x1b[?1049l").1 else panic("the screen was left")
  after.utf8() else panic("it's text")
}

// Opens the files and types the keys, which have to end the program with 0.
fn printed_after(files: [(Str, Str)], keys: Str) -> Text {
  run_as_written()
  Env.arguments = files.map(((name, _)) => copy name)
  for (name, contents) in files { Fs.files[name] = copy contents.bytes }
  Stdin.after(2s, keys)
  expect main() == 0 and Terminal.mode is :normal and Log.lines.is_empty()
  left_behind()
}

fn resize_to(columns: Int, rows: Int) {
  Terminal.after(1s, columns, rows)
  Signals.after(1s, :winch)
}

test "Enter leaves the spot behind, and it's the same at any size" {
  (columns, rows) = each((80, 24), (40, 16), (200, 60))
  resize_to(columns, rows)
  expect printed_after([("f.txt", "one\np\u{430}ypal.com\nsix\n")], "n" + enter)
    == "f.txt:2:2: U+0430 is a letter in the Cyrillic script that looks like the ASCII a (U+0061), "
      + "but doesn't equal it.\np\u{430}ypal.com\n"
}

test "Enter works while the terminal is too small" {
  Stdin.after(500ms, right)
  resize_to(10, 3)
  files = if each(true, false) { [("f.txt", "ab")][..] } else { [("f.txt", "ab"), ("g", "ab")][..] }
  expect printed_after(files, enter) == "f.txt:1:2: U+0062 is the ASCII character b\nab\n"
}

test "q prints nothing, even with Enter right behind it" {
  expect printed_after([("f.txt", "one\np\u{430}ypal.com\nsix\n")], "nq" + each("", enter)) == ""
}

test "Ctrl-C prints nothing" {
  run_as_written()
  Stdin.after(1s, "n" + ctrl_c + each("", enter))
  expect main() == 130 and left_behind() == ""
}

test "keys that are typed after Enter don't move the spot" {
  expect printed_after([("f.txt", "ab")], enter + right + each("q", enter))
    == "f.txt:1:1: U+0061 is the ASCII character a\nab\n"
}

test "the column counts characters, and the sentence is about the cursor's code point" {
  text = "漢e\u{301}x"
  (keys, start) = each(
    (end, "f.txt:1:3: U+0078 is the ASCII character x\n"),
    (right + up + up + right, "f.txt:1:2: With U+0301, this character"),
    (right, "f.txt:1:2: With U+0301, this character"),
    (right + up, "f.txt:1:2: U+0065 is the ASCII character e\n"),
  )
  printed = printed_after([("f.txt", text)], keys + enter)
  expect printed.starts_with(start) and printed.cut('\n').1 == "{text}\n"
}

test "a joiner or a tag shares its column with a mark, and a zero-width space doesn't" {
  (first, column) = each(("\u{200d}", 2), ("\u{e0041}", 2), ("\u{200b}", 3))
  printed = printed_after([("f.txt", "{first}\u{301}x")], end + enter)
  expect printed.starts_with("f.txt:1:{column}: U+0078 is the ASCII character x\n")
  expect last_screen(Stdout.out, 80).contains(" {column} characters")
}

test "a line is printed without its ending" {
  (text, keys, printed) = each(
    ("ab\r\ncd\r\n", "n" + right, "f.txt:2:1: U+0063 is the ASCII character c\ncd\n"),
    ("a\n\nb", right + "", "f.txt:1:2: U+000A (line feed) ends the line.\na\n"),
    ("a\n\nb", right + right, "f.txt:2:1: U+000A (line feed) ends the line.\n\n"),
  )
  expect printed_after([("f.txt", text)], keys + enter) == printed
}

test "a long line is cut to 60 characters on each side" {
  (count, ending, cut) = each((100, "", "…"), (60, "\n", ""))
  text = "a".repeat(count) + "\u{430}" + "b".repeat(count) + ending
  printed = printed_after([("f.txt", text)], "n" + enter)
  expect printed.starts_with("f.txt:1:{count + 1}: U+0430 ")
  expect printed.cut('\n').1 == "{cut}{"a".repeat(60)}\u{430}{"b".repeat(60)}{cut}\n"
}

test "in a comparison, the spot is in the cursor's input" {
  files = [("old.txt", "one\ntwo\nsix\n"), ("new.txt", "one\nadd\ntwo\nsit\n")]
  (keys, printed) = each(
    ("d", "new.txt:4:3: U+0074 is the ASCII character t\nsit\n"),
    ("d" + tab, "old.txt:3:3: U+0078 is the ASCII character x\nsix\n"),
  )
  expect printed_after(files, keys + enter) == printed
}

test "at 80 columns, a comparison's keys work from 18 rows up" {
  (rows, printed) = each(
    (17, "a.txt:1:2: U+0062 is the ASCII character b\nab\n"),
    (18, "b.txt:1:1: U+0061 is the ASCII character a\nac\n"),
  )
  resize_to(80, rows)
  expect printed_after([("a.txt", "ab"), ("b.txt", "ac")], left + tab + enter) == printed
  expect last_screen(Stdout.out, 80).contains("The terminal is too small.") == (rows == 17)
}

test "with nothing but empty input, Enter quits and prints nothing" {
  expect printed_after([("f.txt", ""), ("g.txt", "")][..each(1, 2)], enter) == ""
}

test "if only one input is empty, the spot is in the other" {
  files = each([("f.txt", "x"), ("g.txt", "")], [("g.txt", ""), ("f.txt", "x")])
  expect printed_after(files, tab + enter) == "f.txt:1:1: U+0078 is the ASCII character x\nx\n"
}

test "commands in the line or the name are printed as stand-ins" {
  expect printed_after([("\x1bc\n", "a\x1b[2J\r\u{9b}\u{202e}\u{200b}\tz")], enter)
    == "<ESC>c<LF>:1:1: U+0061 is the ASCII character a\na<ESC>[2J<CR><CSI><RLO>\u{200b}\tz\n"
}
