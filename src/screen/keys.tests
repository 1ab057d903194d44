import extra/tui
import ../testing/keyboard { down, end, home, left, page_down, page_up, right, tab, up }
import ../testing/screens { band_rows, compared, inspected, lit }

test "the arrows move the selection, and the matching pieces light up" {
  text = "ae\u{301}z"
  expect lit(inspected(text)) == "61 U+0061 [a]"
  expect lit(inspected(text, right)) == "65 CC 81 U+0065 U+0301 [e\u{301}]"
  expect lit(inspected(text, right + up + right)) == "CC 81 [U+0301] e\u{301}"
  expect lit(inspected(text, up + up + right.repeat(3))) == "[81] U+0301 e\u{301}"
  expect lit(inspected(text, up + up + right.repeat(3) + down + left)) == "65 [U+0065] e\u{301}"
}

test "Home, End and the page keys scroll a long file" {
  text = "<" + "\n".repeat(98) + ">"
  expect lit(inspected(text, end)) == "3E U+003E [>]"
  expect lit(inspected(text, end + home)) == "3C U+003C [<]"
  expect lit(inspected(text, page_down)) == "0A U+000A [<LF>]"
  expect lit(inspected(text, page_down + page_up)) == "3C U+003C [<]"
  expect lit(inspected(text, page_down.repeat(40))) == "3E U+003E [>]"
}

// Returns the position in each row's gutter.
fn gutters(rows: [Text]) -> List<Int> {
  rows.map(row => row.words().first()?.to_int() else panic("a row begins with its position"))
}

test "paging through a file shows every row, and never turns less than a page" {
  // Each line feed is a row, so a row's position is its number.
  text = "\n".repeat(30)
  size = (80, each(12, 15, 18, 24, 40))
  (start, key) = each((home, page_down), (end, page_up))
  height = band_rows(inspected(text, start, size))[0].size
  var seen = Set<Int>()
  for page in 0..=30.ceil_div(height) {
    frame = inspected(text, start + key.repeat(page), size)
    seen.extend(gutters(band_rows(frame)[0]))
    moved = min(page * height, 29)
    expect frame.text().contains(" at {if key == page_down { moved } else { 29 - moved }} ━")
  }

  expect seen.size == 30
}

test "n and p jump between oddities, and go around the ends" {
  text = concat(["a\u{200b}b", [0xc3], "c\u{202e}d"])
  expect lit(inspected(text, "n")) == "E2 80 8B U+200B [<ZWSP>]"
  expect lit(inspected(text, "nn")) == "C3 truncated [<BAD>]"
  expect lit(inspected(text, "nnnn")) == "E2 80 8B U+200B [<ZWSP>]"
  expect lit(inspected(text, "p")) == "E2 80 AE U+202E [<RLO>]"
  expect lit(inspected(text, up + up + "pp")) == "[C3] truncated <BAD>"
  expect lit(inspected("abc", right + "n")) == "62 U+0062 [b]"
}

// Returns what the active band's title says of the cursor, such as "in A at 0".
fn place(frame: tui.Frame) -> Text {
  title =
    frame.text().lines().first_where(line => line.starts_with("━")) else panic("one is active")
  title.replace("━", "").words().list().last_items(4).join(" ")
}

test "the keys and the lights work in the cursor's input, which the titles name" {
  (a, b) = ("Illinois office", "lllinois  office")
  (keys, expected_place, expected_lit) = each(
    ("", "in A at 0", "A:49 A:U+0049 A:[I]"),
    ("d", "in B at 8", "B:20 B:U+0020 B:[]"),
    ("dd", "in B at 0", "B:6C B:U+006C B:[l]"),
    ("{end}D", "in B at 8", "B:20 B:U+0020 B:[]"),
    (page_down, "in A at 14", "A:65 A:U+0065 A:[e]"),
    ("d{right}{right}", "in B at 10", "B:6F B:U+006F B:[o]"),
    ("d{right}{right}{tab}", "in A at 9", "A:6F A:U+006F A:[o]"),
    ("d{right}{right}{up}{tab}{tab}", "in B at 10", "B:6F B:[U+006F] B:o"),
  )
  frame = compared(a, b, keys)
  expect place(frame) == expected_place and lit(frame) == expected_lit
}

test "Tab keeps the byte of a matched character" {
  expect lit(compared("漢", "x漢", right + up + up + right + right + tab)) == "A:[A2] A:U+6F22 A:漢"
}

test "in a comparison, a page is as many rows as a band shows of one input" {
  text = "x".repeat(50)
  expect place(compared(text, text, page_down)) == "in A at 20"
  expect place(compared(text, text, page_down + page_down)) == "in A at 40"
  expect place(compared(text, text, page_down + page_down + page_up)) == "in A at 20"
}

test "at 80 columns, a comparison's list of keys is whole, and mentions Enter" {
  keys = compared("a", "b").text().lines()[23]
  expect keys == comparison_list and keys.contains("Enter")
}
