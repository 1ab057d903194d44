// An a, an e with a combining accent, a bad byte and a z.
fn sample() -> Document { Document.new([0x61, 0x65, 0xcc, 0x81, 0xff, 0x7a]) }

fn offsets_visited(band: Band, from: Size, direction: Direction) -> List<Int> {
  var cursor = Cursor { band, offset: from }, offsets = List<Int>()
  for _ in 0..5 {
    cursor.step(sample(), direction)
    offsets.push(cursor.offset)
  }

  offsets
}

fn lights(cursor: Cursor, band: Band) -> List<Light> {
  List.filled_by(sample().count(band), piece => cursor.light(sample(), band, piece))
}

test "a step moves by one piece of the band, and stops at the ends" {
  expect offsets_visited(:bytes, 0, :forward) == [1, 2, 3, 4, 5]
  expect offsets_visited(:code_points, 0, :forward) == [1, 2, 4, 5, 5]
  expect offsets_visited(:characters, 0, :forward) == [1, 4, 5, 5, 5]
  expect offsets_visited(:characters, 3, :back) == [0, 0, 0, 0, 0]
}

test "switching bands keeps the place, and stops at the top and the bottom" {
  var cursor = Cursor { band: :bytes, offset: 3 }
  for _ in 0..3 { cursor.switch_band(:forward) }
  expect cursor == Cursor { band: :characters, offset: 3 }
  for _ in 0..3 { cursor.switch_band(:back) }
  expect cursor == Cursor { band: :bytes, offset: 3 }
}

test "a character lights its code points and its bytes" {
  cursor = Cursor { band: :characters, offset: 1 }
  expect lights(cursor, :characters) == [:off, :selected, :off, :off]
  expect lights(cursor, :code_points) == [:off, :linked, :linked, :off, :off]
  expect lights(cursor, :bytes) == [:off, :linked, :linked, :linked, :off, :off]
}

test "a byte lights the code point and the character that it's in" {
  cursor = Cursor { band: :bytes, offset: 3 }
  expect lights(cursor, :bytes) == [:off, :off, :off, :selected, :off, :off]
  expect lights(cursor, :code_points) == [:off, :off, :linked, :off, :off]
  expect lights(cursor, :characters) == [:off, :linked, :off, :off]
}
