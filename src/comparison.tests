import ./document { Band }
import ./testing/samples { Change }

fn compare(a: [u8], b: [u8]) -> Comparison { Comparison.new(Input.new("a", a), Input.new("b", b)) }

// Returns the cursor's input and character at first, and after each key.
fn places(a: [u8], b: [u8], keys: Str) -> Text {
  var comparison = compare(a, b), seen = List<Text>()
  for key in " {keys}".bytes {
    match key {
      'd' => comparison.jump(:forward)
      'D' => comparison.jump(:back)
      '\t' => comparison.switch_input()
      'n' => comparison.apply(:jump(:forward))
      '>' => comparison.apply(:step(:forward))
      ']' => comparison.turn_page(:forward, 3)
      '[' => comparison.turn_page(:back, 3)
      else => {}
    }

    seen.push("{comparison.side.letter}{comparison.character()}")
  }

  seen.join(" ")
}

test "d goes around the differences, and changes input only where this side is empty" {
  expect places("Illinois office", "lllinois  office", "ddd") == "A0 B8 B0 B8"
}

test "d and D pass over the difference that the cursor is in" {
  expect places("one\ntwo\nsix\n", "one\nadd\ntwo\nsit\n", ">D\tD>d") == "B4 B5 B14 A10 B4 B5 B14"
  expect places("axyb", "ab", ">d>D") == "A1 A2 A1 A2 A1"
}

test "d and D count a gap as being before the character that follows it" {
  expect places("1ab2", "3a-b4", ">>D") == "A0 A1 A2 B2"
  expect places("1ab2", "3a-b4", ">>d") == "A0 A1 A2 A3"
}

test "Tab goes to the matched character, or to the start of the other side" {
  expect places("Illinois office", "lllinois  office", "d>>\t\t") == "A0 B8 B9 B10 A9 B10"
  expect places("abcd", "axyzd", ">\t") == "A1 A2 B1"
}

test "Tab goes past a gap, or else to the last character, but not into an empty input" {
  expect places("ab", "a\u{200b}b", "\tn") == "B1 A1 A1"
  expect places("a", "a\n", "\t") == "B1 A0"
  expect places("", "x", "\t") == "B0 B0"
  expect places("x", "", "\td") == "A0 A0 A0"
}

test "identical inputs open at A's start, and d doesn't move" {
  expect places("a\u{200b}", "a\u{200b}", "dDn\t") == "A0 A0 A0 A1 B1"
  expect compare("", "").is_identical() and compare("", "").is_empty()
}

test "the cursor starts after the common beginning" { expect places("aa", "aaa", "") == "B2" }

test "each difference has the line where it begins in each input, and its cause" {
  expect compare("one\ntwo\nsix\n", "one\nadd\ntwo\nsit\n").accounts.value == [
    Account { lines: Both { a: 2, b: 2 }, cause: :only_in(:b) },
    Account { lines: Both { a: 3, b: 4 }, cause: none },
  ]
  expect compare("\r\u{2028}\r\n", "\r\u{2028}\n").accounts.value
    == [Account { lines: Both { a: 1, b: 1 }, cause: :line_ending }]
}

test "in any band, jumping visits every difference in order, and keeps the band" (
  changes: List<Change>,
  band: Band,
  direction: Direction,
) {
  (a, b) = samples.join_both(changes)
  var comparison = compare(a, b)
  if a == b { return }
  while comparison.input().cursor.band != band { comparison.apply(:switch_band(:back)) }
  count = comparison.lineup.differences.size
  for jumps in 0..=count {
    expect comparison.difference()
      == (if direction is :back { -jumps } else { jumps }).floor_mod(count)
    expect comparison.input().cursor.band == band
    comparison.jump(direction)
  }
}

test "from a matched byte, Tab goes to the same byte, and back again" (changes: List<Change>) {
  (a, b) = samples.join_both(changes)
  var comparison = compare(a, b)
  for offset, byte in a {
    comparison.go_to(:a, offset)
    comparison.apply(:switch_band(:back))
    if comparison.difference() is not none { continue }
    start = comparison.input().cursor
    comparison.switch_input()
    expect comparison.side is :b and comparison.difference() is none
    expect b[comparison.input().cursor.offset] == byte
    comparison.switch_input()
    expect comparison.side is :a and comparison.input().cursor == start
  }
}

test "a page turns within the cursor's input, however long a gap is" {
  lines = "a\n".repeat(8)
  expect places(lines, lines, "]]][[[") == "A0 A6 A12 A15 A8 A2 A0"

  // B has ten rows of its own after A's third row.
  (a, b) = ("1\nb\nc\nd\ne\nf\n", "2\nb\nc\n" + "-\n".repeat(10) + "d\ne\ng\n")
  expect places(a, b, "]]][[[") == "A0 A4 A6 A11 A6 A4 A0"
  expect places(a, b, "\t]]") == "A0 B0 B6 B12"
}

test "paging through an input shows every row that it has something in" (
  changes: List<Change>,
  direction: Direction,
  extra: u8,
) {
  (a, b) = samples.join_both(changes)
  var comparison = compare(a, b), seen = Set<Size>()
  if comparison.is_empty() { return }
  height = 1 + extra % 5
  comparison.fit(widest_slot)
  comparison.apply(:go_to_end(if direction is :back { :forward } else { :back }))
  for _ in 0..=comparison.rows.count() {
    visible = comparison.rows.visible(comparison.cursor_row(), height)
    for row in visible.start..visible.end { seen.add(row) }
    comparison.turn_page(direction, height)
  }

  for row in 0..comparison.rows.count() {
    expect seen.has(row) or comparison.in_row(row).is_empty()
  }
}
