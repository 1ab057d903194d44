// Types into the built program, PROGRAM, on a terminal of its own, and checks what it draws.
import exec
import io
import net
import tasks
import extra/tui

// Plays the program's output on `screen`, which is a terminal emulator, until that shows `text`.
fn wait_for(terminal: net.Conn, edit screen: tui.Pane, text: Str) {
  while not screen.frame(0).text().contains(text) {
    output = tasks.limit_waits(60s, () => terminal.next()) catch _ { none }
    _ = screen.push(output else panic("it didn't show {text}, but {screen.frame(0).text()}"))
  }
}

// Runs a line of shell on a new terminal. The exit code is 99 if the terminal's modes
// aren't left as they were.
fn start(line: Literal) -> exec.Child {
  options = exec.Start {
    input: :terminal,
    output: :terminal,
    error: :terminal,
    rows: 24,
    columns: 80,
    input_permit: exec.any_input(),
  }

  script: Text = """
    inspect() \{ "$PROGRAM" "$@"; }
    modes=$(stty -g)
    {line}
    code=$?
    [ "$modes" = "$(stty -g)" ] && exit $code || exit 99
    """
  :started(child) = exec.start(exec.any_shell("sh", script), options) else panic("it didn't start")
  child
}

// Each step is some keys, and the text to wait for after them. Returns what's on the terminal once
// `last_key` has ended the program.
fn play(line: Literal, steps: [(Str, Str)], last_key: Str) -> Text {
  child = start(line)
  terminal = Exec.stream(child, :input) else panic("it has no terminal")
  var screen = tui.Pane.new(80, 24, 0)
  wait_for(terminal, edit screen, "q quit")
  for (keys, text) in steps {
    terminal.add(keys.bytes)
    wait_for(terminal, edit screen, text)
  }

  terminal.add(last_key.bytes)

  // Read to the end, since it can't end while the terminal's buffer is full.
  while tasks.limit_waits(10s, () => terminal.next()) is some(output) { _ = screen.push(output) }
  if not exec.wait_for_end(child) is :exited(0) { panic("{line} didn't end cleanly") }
  screen.frame(0).text().trim_end()
}

pub fn expect_screens(line: Literal, steps: [(Str, Str)]) { _ = play(line, steps, "q") }

// Opens two files that hold `a` and `b`.
pub fn compare(a: [u8], b: [u8], steps: [(Str, Str)]) {
  io.save("a.txt", a, durable: false)
  io.save("b.txt", b, durable: false)
  expect_screens("inspect a.txt b.txt", steps)
}

// Ends with Enter, which has to leave these rows on the terminal, and no others. With a large
// input, send standard error elsewhere, since a development build reports slow frames there.
pub fn expect_spot(line: Literal, steps: [(Str, Str)], rows: [Str]) {
  left = play(line, steps, "\r")
  if left != rows.join("\n") { panic("{line} left {left}") }
}

// Returns all that reaches the terminal. No key is typed, and the screen mustn't open.
fn complaint(line: Literal, exit_code: Int) -> Text {
  child = start(line)
  terminal = Exec.stream(child, :input) else panic("it has no terminal")
  var output = List<u8>()
  while tasks.limit_waits(60s, () => terminal.next()) is some(more) {
    output.extend(more)
    if output.has(0x1b) { panic("{line} opened the screen") }
  }

  if not (exec.wait_for_end(child) is :exited(code) and code == exit_code) {
    panic("{line} didn't exit with {exit_code}")
  }

  output.utf8_lossy()
}

// Nothing may reach the terminal but one line, which names the input and has `words`.
pub fn expect_refusal(line: Literal, name: Str, words: Str) {
  said = complaint(line, 1)
  if said.lines().size != 1 or not said.contains(name) or not said.contains(words) {
    panic("{line} said {said}")
  }
}

pub fn expect_too_large(line: Literal, name: Str) { expect_refusal(line, name, "64 MiB") }

pub fn expect_named_twice(line: Literal) {
  said = complaint(line, 2)
  if not said.contains("only one of the two") { panic("{line} said {said}") }
}
