import ./cursor { Cursor }
import ./document { Band }
import ./testing/samples { Fragment }

fn report_at(bytes: [u8], offset: Size, band: Band = :characters) -> Text {
  var input = Input.new("f.txt", bytes)
  input.go_to(Cursor { band, offset })
  report(input)
}

// Returns the line and the column, and then the line's text.
fn spot_at(bytes: [u8], offset: Size, band: Band = :characters) -> (Text, Text) {
  [first, second, ""] = report_at(bytes, offset, band).split('\n').list() else {
    panic("there are two lines")
  }

  (first.trim_prefix("f.txt:").cut_text(": ").0, second)
}

test "the spot gives the name, the line, the column and the sentence, and then the line's text" {
  expect report_at("one\nlinux.org\n", 8)
    == "f.txt:2:5: U+0078 is the ASCII character x\nlinux.org\n"
  expect report(Input.new("f.txt", [])) == ""
}

test "the column counts characters, in any band" {
  band = each(Band.all)
  text = "漢e\u{301}x"
  expect spot_at(text, each(3, 4, 5), band) == ("1:2", text)
  expect spot_at(text, 6, band) == ("1:3", text)
}

test "a line ending belongs to the line that it ends, and isn't in its text" {
  expect spot_at("ab\r\ncd\r\n", each(2, 3), each(Band.all)) == ("1:3", "ab")
  expect spot_at("a\n\r\nb", each(2, 3)) == ("2:1", "")
  expect spot_at("\n\u{301}", 0) == ("1:1", "")
  expect spot_at("\n\u{301}", 1) == ("2:1", "\u{301}")
}

test "only LF ends a line" {
  expect spot_at("a\rb\u{85}\u{2028}\x0cc\r\r\n", 9) == ("1:7", "a<CR>b<NEL><LSEP><FF>c<CR>")
  expect spot_at("a\r", 1) == ("1:2", "a<CR>")
}

test "a long line keeps 60 whole characters on each side, and says where it was cut" {
  (before, after) = (each(0, 59, 60, 61), each(0, 59, 60, 61))
  ending = each("", "\n", "\r\nnext")
  wide = "e\u{301}"
  start = "first\n" + wide.repeat(before)
  (place, text) = spot_at(start + "x" + wide.repeat(after) + ending, start.size)
  expect place == "2:{before + 1}"
  expect text
    == (if before == 61 { "…" + wide.repeat(60) } else { wide.repeat(before) })
      + "x"
      + (if after == 61 { wide.repeat(60) + "…" } else { wide.repeat(after) })
}

test "from a long line's ending, the last 60 characters are kept" {
  ending = each("\n", "\r\n")
  expect spot_at("a".repeat(60) + ending + "b", 60) == ("1:61", "a".repeat(60))
  expect spot_at("a".repeat(61) + ending + "b", 61) == ("1:62", "…" + "a".repeat(60))
}

test "the name is as it was given, unless it could control the terminal" {
  given = "../a b/\u{5d0}\u{a0}.txt"
  expect report(Input.new(given, "x".bytes)).starts_with("{given}:1:1: ")
  risky = system.decode_file_name(concat(["a\n\x1bc", [0x9b]]))
  expect report(Input.new(risky, "x".bytes)).starts_with("a<LF><ESC>c<BAD>:1:1: ")
}

// Works out the spot of every byte as README.md describes it, a line and a character at a time.
fn expected_spots(bytes: [u8]) -> List<(Text, Text)> {
  var spots = List<(Text, Text)>()
  lines = bytes.split('\n').list()
  for number, line in lines {
    has_ending = number < lines.size - 1
    text = if has_ending { line.strip_suffix("\r") else line } else { line }
    characters = samples.characters(Document.new(text))
    ending_size = line.size - text.size + if has_ending { 1 } else { 0 }
    for column, size in characters.map(character => character.size) + [ending_size] {
      var shown = ""
      for at, character in characters {
        distance = (at - column).abs()
        if distance <= 60 { shown.add(glyphs.printable(character)) }
        if distance == 61 { shown.add("…") }
      }

      for _ in 0..size { spots.push(("{number + 1}:{column + 1}", shown)) }
    }
  }

  spots
}

test "at every byte, the spot agrees with a plain model" (
  before: List<Fragment>,
  padding: u8,
  after: List<Fragment>,
  band: Band,
) {
  bytes = concat([samples.join(before), "x".repeat(padding % 128), samples.join(after)])
  expect List.filled_by(bytes.size, offset => spot_at(bytes, offset, band)) == expected_spots(bytes)
}
