import ./document { Band }
import ./samples { Fragment }

test "a selected character is explained by its oddity" {
  var app = App.new("f", "ae\u{301}".bytes)
  app.step(:forward)
  expect app.focus() == 2
  app.switch_band(:back)
  expect app.focus() == 1
}

test "a character is explained by its oddity when the cursor is past that, too" {
  var app = App.new("f", "\u{1f468}\u{200d}\u{1f469}".bytes)
  app.go_to_end(:forward)
  expect app.focus() == 1
}

test "in any band, jumping visits every oddity once before it repeats" (
  fragments: List<Fragment>,
  band: Band,
  direction: Direction,
) {
  var app = App.new("f", samples.join(fragments)), visited = List<Size>()
  while app.cursor.band != band { app.switch_band(:back) }
  for _ in app.stops.code_points.reversed() {
    app.jump(direction)
    visited.push(app.focus())
  }

  expect visited.sorted() == app.stops.code_points
}
