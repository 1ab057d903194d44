// A Session runs the view with no terminal.

test "the screen names the file and gives its size" {
  var app = App.new("suspect.txt", [0x68, 0x69]), session = ui.Session.new((40, 10))
  frame = session.render((edit provider) => with ui.View = edit provider { show(edit app) })
  expect frame.text().contains("suspect.txt: 2 bytes")
}
