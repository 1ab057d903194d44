// These tests run main on a simulated machine, where a pipe and the terminal are separate.
import tasks
import extra/tui
import server/scenarios { HostProcess, start_command, write_file }
import ./main
import ./testing/samples { Fragment }
import ./testing/keyboard { end, up }

// Returns what's on the screen at first and after each key, and then quits. The input's name is
// left out.
fn screens(inspector: HostProcess, name: Str, keys: [Str]) -> List<Text> {
  var seen = List<Text>()
  for key in [""] + keys {
    inspector.type_text(key)
    _ = tasks.sleep(1s)
    var screen = tui.Pane.new(80, 24, 0)
    _ = screen.push(inspector.terminal_output().bytes)
    seen.push(screen.frame(0).text().trim_prefix(name).trim_start())
  }

  inspector.type_text("q")
  expect inspector.wait_for_exit(1s) == 0
  seen
}

test "whatever is piped in opens as a file of the same bytes does, and the keys work" (
  fragments: List<Fragment>,
  choice: u8,
) with scenarios {
  run_as_written()
  name = ["-", "/dev/stdin", "/dev/fd/0", "/proc/self/fd/0"][choice % 4]
  bytes = samples.join(fragments)
  keys = ["n", up, end]
  scenarios.run(main.main, autostart: false, () => {
    write_file("saved", bytes)
    expect screens(start_command(name, piped_input: bytes, has_terminal: true), name, keys)
      == screens(start_command("saved", has_terminal: true), "saved", keys)
  })
}

test "standard input is refused at once if it's the terminal" with scenarios {
  run_as_written()
  arguments = each("-", "/dev/stdin", "f.txt -")
  scenarios.run(main.main, autostart: false, () => {
    write_file("f.txt", "a")
    inspector = start_command(arguments, has_terminal: true)
    expect inspector.wait_for_exit(1s) == 1
    said = inspector.terminal_output()
    expect said.lines().size == 1 and said.contains("pipe") and not said.contains("\x1b")
  })
}

test "a line that a terminal would cut is whole when it's piped in" with scenarios {
  run_as_written()
  line = "a".repeat(5000) + "\u{200b}\n"
  scenarios.run(main.main, autostart: false, () => {
    screen = screens(start_command("-", piped_input: line.bytes, has_terminal: true), "-", ["n"])[1]
    expect screen.contains("5,004 bytes") and screen.contains("Oddity 1 of 1 ")
  })
}
