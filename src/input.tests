import ./document { Band }
import ./testing/samples { Fragment }

test "a selected character is explained by its oddity" {
  var input = Input.new("f", "ae\u{301}".bytes)
  input.step(:forward)
  expect input.focus() == 2
  input.switch_band(:back)
  expect input.focus() == 1
}

test "a character is explained by its oddity even if the cursor is past that oddity" {
  var input = Input.new("f", "\u{1f468}\u{200d}\u{1f469}".bytes)
  input.go_to_end(:forward)
  expect input.focus() == 1
}

test "in any band, jumping visits every oddity once before it repeats" (
  fragments: List<Fragment>,
  band: Band,
  direction: Direction,
) {
  var input = Input.new("f", samples.join(fragments)), visited = List<Size>()
  while input.cursor.band != band { input.switch_band(:back) }
  for _ in input.stops.code_points.reversed() {
    input.jump(direction)
    visited.push(input.focus())
  }

  expect visited.sorted() == input.stops.code_points
}
