// Types into the built program, PROGRAM, on a terminal of its own, and checks what it draws.
import exec
import io
import net
import random
import tasks
import extra/tui

// Plays the program's output on `screen`, which is a terminal emulator, until that shows `text`.
fn wait_for(terminal: net.Conn, edit screen: tui.Pane, text: Str) {
  while not screen.frame(0).text().contains(text) {
    output = tasks.limit_waits(60s, () => terminal.next()) catch _ { none }
    _ = screen.push(output else panic("it didn't show {text}, but {screen.frame(0).text()}"))
  }
}

// Runs a line of shell on a new terminal. The exit code is 99 if the terminal's modes
// aren't left as they were.
fn start(line: Literal) -> exec.Child {
  options = exec.Start {
    input: :terminal,
    output: :terminal,
    error: :terminal,
    rows: 24,
    columns: 80,
    input_permit: exec.any_input(),
  }

  script: Text = """
    inspect() \{ "$PROGRAM" "$@"; }
    modes=$(stty -g)
    {line}
    code=$?
    [ "$modes" = "$(stty -g)" ] && exit $code || exit 99
    """
  :started(child) = exec.start(exec.any_shell("sh", script), options) else panic("it didn't start")
  child
}

// Opens a file that holds `contents`. Each step is some keys, and the text to wait for after them.
fn inspect(contents: [u8], steps: [(Str, Str)]) {
  io.save("suspect.txt", contents, durable: false)
  expect_screens("inspect suspect.txt", steps)
}

fn expect_screens(line: Literal, steps: [(Str, Str)]) {
  child = start(line)
  terminal = Exec.stream(child, :input) else panic("it has no terminal")
  var screen = tui.Pane.new(80, 24, 0)
  wait_for(terminal, edit screen, "q quit")
  for (keys, text) in steps {
    terminal.add(keys.bytes)
    wait_for(terminal, edit screen, text)
  }

  terminal.add("q".bytes)

  // Read to the end, since it can't end while the terminal's buffer is full.
  while tasks.limit_waits(10s, () => terminal.next()) is not none {}
  if not exec.wait_for_end(child) is :exited(0) { panic("{line} didn't end cleanly") }
}

// Nothing may reach the terminal but one line, which names the input and the limit.
fn expect_too_large(line: Literal, name: Str) {
  child = start(line)
  terminal = Exec.stream(child, :input) else panic("it has no terminal")
  var output = List<u8>()
  while tasks.limit_waits(60s, () => terminal.next()) is some(more) {
    output.extend(more)
    if output.has(0x1b) { panic("{line} opened the screen") }
  }

  said = output.utf8_lossy()
  if said.lines().size != 1 or not said.contains(name) or not said.contains("64 MiB") {
    panic("{line} said {said}")
  }

  if not exec.wait_for_end(child) is :exited(1) { panic("{line} didn't exit with 1") }
}

fn main() {
  inspect("pay\u{200b}pal", [("", "9 bytes"), ("n", "zero-width space")])

  // The same bytes come through a pipe or from a file, and the keys still come from the terminal.
  io.save("piped.txt", [0x61, 0xe2, 0x80, 0x8b], durable: false)
  steps = [("", "4 bytes, 2 code points, 2 characters"), ("n", "zero-width space")]
  expect_screens("cat piped.txt | inspect /dev/stdin", steps)
  expect_screens("cat piped.txt | inspect -", steps)
  expect_screens("inspect /dev/stdin < piped.txt", steps)
  expect_screens("inspect - < piped.txt", steps)
  expect_screens("true | inspect -", [("", "The file is empty.")])

  // Ten megabytes of noise, which ends in the middle of a character.
  var rng = random.new(1)
  noise = List.filled_by(10_000_000, _ => u8(rng.below(256)))
  inspect(concat([noise, [0xe2, 0x82]]), [
    ("\x1b[F", "E2 82 is a truncated sequence: it should have 3 bytes, but the file ends"),
  ])

  // One endless character and one endless word would each hang a quadratic rule.
  inspect("a" + "\u{301}\u{323}".repeat(500_000), [
    ("\x1b[F", "<MARK><MARK>"),
    ("n", "Oddity 1 of"),
  ])
  inspect("\u{915}" + "\u{902}\u{947}".repeat(500_000), [("p", "Oddity 999998 of 999998")])
  inspect("\u{430}".repeat(1_000_000), [("p", "Oddity 1000000 of 1000000")])

  // The word's alphabet is decided by a single letter.
  inspect("z".repeat(1_000_000) + "ж".repeat(999_999), [
    ("n", "Oddity 1 of 999999"),
    ("", " at 1000000 ━"),
  ])

  // The largest file opens, down to its last byte, and one byte more is refused. A private-use
  // code point is the quickest to judge.
  largest = "\u{f0000}".repeat(16_777_216)
  inspect(largest, [("", "67,108,864 bytes"), ("\x1b[F", " at 67108860 to 67108863 ")])
  io.save("huge.txt", largest + "a", durable: false)
  expect_too_large("inspect huge.txt", "huge.txt")
  expect_too_large("inspect /dev/zero", "/dev/zero")
  expect_too_large("inspect /dev/stdin < huge.txt", "/dev/stdin")
  expect_too_large("cat huge.txt | inspect /dev/stdin", "/dev/stdin")
  expect_too_large("yes | inspect -", "-")
  expect_too_large("yes | inspect /dev/fd/3 3<&0 </dev/tty", "/dev/fd/3")
}
