import codec
import extra/tui { Run }
import ./document { Band }
import ./explain
import ./samples { Change }
import ./screens { Step, band_rows, columns_where, compared, lit }
import ./keyboard { end, page_down, page_up, right, tab, up }

const key_help = "q quit  Enter print  d/D diff  Tab A/B  n/p oddity  ←→ step  ↑↓ band  PgUp PgDn"

fn is_divider(char: Char) -> Bool { char is '│' | '┣' | '╋' | '┫' | '…' }

// Returns what the active band's title says of the cursor, such as "in A at 0".
fn place(frame: tui.Frame) -> Text {
  title =
    frame.text().lines().first_where(line => line.starts_with("━")) else panic("one is active")
  title.replace("━", "").words().list().last_items(4).join(" ")
}

test "the heading has each input's name, counts and oddities, and the verdict" {
  lines = compared("ab", "a\u{200b}b").text().lines()
  expect lines[..3].map(line => line.words().list().join(" ")) == [
    "A old.txt 2 bytes, 2 code points, 2 characters",
    "B new.txt 5 bytes, 3 code points, 3 characters",
    "1 difference 0 oddities in A, 1 in B",
  ]
  expect compared("a\u{200b}", "a\u{200b}").text().contains("\nIdentical ")
  expect compared("", "", "d" + tab).text().contains("\nIdentical ")
  expect compared("a".repeat(2001), "b".repeat(2001)).text().contains("(rough lineup)")
  expect not compared("a".repeat(2000), "b".repeat(2000)).text().contains("rough")
}

test "two empty inputs are identical, and have no bands" {
  frame = compared("", "")
  for phrase in ["Identical", "0 oddities in A, 0 in B", "Both inputs are empty."] {
    expect frame.text().contains(phrase)
  }

  expect Band.all.all(band => not frame.text().contains(band.title))
}

test "each row of A is above its row of B, with its own positions, and gaps" {
  [bytes, _, characters] = band_rows(compared("Illinois office", "lllinois  office")) else {
    panic("there are three bands")
  }

  expect bytes[2..] == [
    "A   9 │  6F  │  66  │  66  │  69  │  63  │  65  │",
    "B  10 │  6F  │  66  │  66  │  69  │  63  │  65  │",
  ]
  expect characters == [
    "A   0 ┣  I   ┫  l   │  l   │  i   │  n   │  o   │  i   │  s   ┣░░░░░░┫      │",
    "B   0 ┣  l   ┫  l   │  l   │  i   │  n   │  o   │  i   │  s   ┣      ┫      │",
    "A   9 │  o   │  f   │  f   │  i   │  c   │  e   │",
    "B  10 │  o   │  f   │  f   │  i   │  c   │  e   │",
  ]
}

test "a gap fills its slot in every band, as no character does" {
  expect band_rows(compared("\u{e9}░", "e\u{301}░")) == [
    ["A  0 ┣C3 A9 ╋░░░░░░┫E2 96 91│", "B  0 ┣  65  ╋CC 81 ┫E2 96 91│"],
    ["A  0 ┣U+00E9╋░░░░░░┫ U+2591 │", "B  0 ┣U+0065╋U+0301┫ U+2591 │"],
    ["A  0 ┣  \u{e9}   ╋░░░░░░┫   ░    │", "B  0 ┣      e\u{301}      ┫   ░    │"],
  ]
  expect band_rows(compared("", "x"))[2] == ["A  0 ┣░░░░░░┫", "B  0 ┣  x   ┫"]
}

test "a difference is bold, and an oddity is yellow whether or not it's in one" {
  runs = compared("1\tQ\0", "2\ty\0\u{200b}").runs().flat_map(row => row)
  looks = ["<TAB>", "Q", "<ZWSP>"].map(text => {
    run = runs.first_where(run => run.text.contains(text))
    (run?.style.color, run?.style.bold)
  })

  expect looks == [(:yellow, false), (:magenta, true), (:yellow, true)]
}

test "the keys and the lights work in the cursor's input, which the titles name" {
  (a, b) = ("Illinois office", "lllinois  office")
  (keys, expected_place, expected_lit) = each(
    ("", "in A at 0", "A:49 A:U+0049 A:[I]"),
    ("d", "in B at 8", "B:20 B:U+0020 B:[]"),
    ("dd", "in B at 0", "B:6C B:U+006C B:[l]"),
    ("{end}D", "in B at 8", "B:20 B:U+0020 B:[]"),
    (page_down, "in A at 14", "A:65 A:U+0065 A:[e]"),
    ("d{right}{right}", "in B at 10", "B:6F B:U+006F B:[o]"),
    ("d{right}{right}{tab}", "in A at 9", "A:6F A:U+006F A:[o]"),
    ("d{right}{right}{up}{tab}{tab}", "in B at 10", "B:6F B:[U+006F] B:o"),
  )
  frame = compared(a, b, keys)
  expect place(frame) == expected_place and lit(frame) == expected_lit
}

test "Tab keeps the byte of a matched character" {
  expect lit(compared("漢", "x漢", right + up + up + right + right + tab)) == "A:[A2] A:U+6F22 A:漢"
}

test "in a comparison, a page is as many rows as a band shows of one input" {
  text = "x".repeat(50)
  expect place(compared(text, text, page_down)) == "in A at 20"
  expect place(compared(text, text, page_down + page_down)) == "in A at 40"
  expect place(compared(text, text, page_down + page_down + page_up)) == "in A at 20"
}

test "every byte of each input is shown once, and the rows line up" (
  changes: List<Change>,
  extra: u8,
) {
  // The screen is tall enough for both files, and a divider in one would fool this test.
  (a, b) = samples.join_both(changes.first_items(8))
  both = concat([a, b])
  if both.is_empty() or both.utf8_lossy().char_list().any(is_divider) { return }
  [hex, code_points, characters] = band_rows(compared(a, b, "", (20 + extra % 80, 250))) else {
    panic("there are three bands")
  }

  var digits: List<Text> = ["", ""]
  for at, row in hex {
    slots = columns_where(row, is_divider)
    cells = columns_where(characters[at], is_divider)
    expect row.starts_with(["A", "B"][at % 2]) and characters[at][0] == row[0]
    expect slots == columns_where(hex[at - at % 2], is_divider)
    expect slots == columns_where(code_points[at], is_divider)
    expect cells.all(column => slots.has(column))
    expect cells.first() == slots.first() and cells.last() == slots.last()
    for char in row.char_list()[slots[0]..] {
      if char.to_digit(16) is not none { digits[at % 2].push_char(char) }
    }
  }

  expect codec.from_hex(digits[0]) == a and codec.from_hex(digits[1]) == b
}

test "a long difference controls nothing, and what follows it is in line at any width" {
  var screen = screens.compare("a\x1b[2J\u{202e}\u{5d0}z", "a" + "漢".repeat(30) + "z")
  expect screen.mode is :comparing(opened) and opened.lineup.differences.size == 1
  for keys in ["", right.repeat(4), right, tab, page_down, end] {
    text = screen.press(keys).text()
    expect ["\x1b", "\u{202e}", "\u{5d0}", "?"].all(risky => not text.contains(risky))
  }

  for columns in [80, 47, 120] {
    [.., in_a, in_b] = band_rows(screen.resize((columns, 24)))[2] else panic("it has rows")
    expect screen.mode is :comparing(resized) and resized.rows.count() > 2
    expect in_a.starts_with("A") and in_a.contains("z")
    expect columns_where(in_a, char => char == 'z') == columns_where(in_b, char => char == 'z')
  }
}

// Returns the rows below the bands, without the title's line.
fn explained(frame: tui.Frame) -> List<Text> {
  lines = frame.text().lines()
  start = lines.find_last_where(line => line.starts_with("─")) else panic("it has a title")
  lines[start..].filter(line => not line.is_blank()).map(line => copy line.replace("─", "").trim())
}

test "a difference is explained by its number, its lines and its code points" {
  expect explained(compared("Illinois office", "lllinois  office")) == [
    "Difference 1 of 2",
    "A, line 1: U+0049",
    "B, line 1: U+006C",
    "U+0049 is the ASCII character I",
    key_help,
  ]

  (a, b) = ("one\ntwo\nsix\n", "one\nadd\ntwo\nsit\n")
  expect explained(compared(a, b))[..3] == [
    "Difference 1 of 2: only in B",
    "A, line 2: nothing",
    "B, line 2: U+0061 U+0064 U+0064 U+000A",
  ]
  expect explained(compared(a, b, right + "D"))[..3]
    == ["Difference 2 of 2", "A, line 3: U+0078", "B, line 4: U+0074"]
  expect explained(compared([0xc0, 0xaf, 0xff], "12345"))[1..3]
    == ["A, line 1: [C0 AF] [FF]", "B, line 1: U+0031 U+0032 U+0033 U+0034 …"]
}

test "a difference's title names its cause, whichever input comes first" {
  cases: List<(List<u8>, Text, Text)> = [
    (copy "caf\u{e9}".bytes, "cafe\u{301}", ": equal after NFC"),
    (copy "\u{fb01}le".bytes, "file", ": equal after NFKC"),
    (copy "a\u{a0}b".bytes, "a b", ": equal after NFKC"),
    (copy "a\r\n".bytes, "a\n", ": a line ending, CR LF against LF"),
    ([0x63, 0x61, 0x66, 0xe9], "caf\u{e9}", ": an encoding, 1st read as Latin-1 spells 2nd"),
    (
      copy "it\u{2019}s".bytes,
      "it\u{e2}\u{20ac}\u{2122}s",
      ": an encoding, 1st read as Windows-1252 spells 2nd",
    ),
    ([0xc0, 0xaf], "/", ""),
    ([0xff], "\u{fffd}", ""),
  ]
  for (first, second, cause) in cases {
    title = "Difference 1 of 1{cause}"
    expect explained(compared(first, second))[0] == title.replace("1st", "A").replace("2nd", "B")
    expect explained(compared(second, first))[0] == title.replace("1st", "B").replace("2nd", "A")
  }

  expect explained(compared([0xff], [0xfe]))[0] == "Difference 1 of 1"
  expect explained(compared([0xfe], [0xff]))[0] == "Difference 1 of 1"
}

test "an oddity gets its number and its sentence, in a difference or out of one" {
  sentence = "U+200B (zero-width space) can't be seen, but still makes two strings differ."
  inside = explained(compared("ab", "a\u{200b}b"))
  expect inside[0] == "Difference 1 of 1: only in B"
  expect inside[3..].join(" ") == "Oddity 1 of 1: {sentence} {key_help}"
  expect explained(compared("ab", "a\u{200b}b", tab + "n"))[0] == "No oddities found in A"
  expect explained(compared("a\u{200b}", "a\u{200b}", "d"))[0] == "1 oddity elsewhere in A: press n"
  expect explained(compared("a\u{200b}", "a\u{200b}", "n"))[..2] == ["Oddity 1 of 1", sentence]
}

test "at 80 columns, the list of keys is whole, and mentions Enter" {
  keys = compared("a", "b").text().lines()[23]
  expect keys == key_help and keys.contains("Enter")
}

test "the list of keys gives way to a long sentence, and the bands keep their rows" {
  // NFC leaves this as five code points.
  odd = "\u{1d160}\u{1d16f}\u{1d170}"
  frame = compared(odd + "x".repeat(30), "x".repeat(30))
  sentence = explain.sentence(document.Document.new(odd.bytes), 0)
  expect explained(frame).size == 6 and explained(frame)[3..].join(" ").ends_with(sentence)
  expect band_rows(frame).all(rows => rows.size == 4)
}

test "the screen is as README.md shows it" {
  lines = compared("caf\u{e9} 1", "cafe\u{301} l").text().lines()
  expect lines[..3] + lines[8..11] + lines[18..21] == [
    "A old.txt                                   7 bytes, 6 code points, 6 characters",
    "B new.txt                                   8 bytes, 7 code points, 6 characters",
    "2 differences                                            0 oddities in A, 1 in B",
    "─ Code points ────────────────────────────────────────────────────── in A at 3 ─",
    "A  0 │U+0063│U+0061│U+0066┣U+00E9╋░░░░░░┫U+0020┣U+0031┫",
    "B  0 │U+0063│U+0061│U+0066┣U+0065╋U+0301┫U+0020┣U+006C┫",
    "─ Difference 1 of 2: equal after NFC ───────────────────────────────────────────",
    "A, line 1: U+00E9",
    "B, line 1: U+0065 U+0301",
  ]
}

test "after any keys and resizes, a comparison's selection is on screen" (
  changes: List<Change>,
  steps: List<Step>,
) {
  (a, b) = samples.join_both(changes)
  var screen = screens.compare(a, b)
  for step in steps.first_items(20) {
    frame = screen.play(step)
    if screen.session.has_quit() { return }
    :comparing(comparison) = screen.mode else panic("the mode never changes")
    if frame.columns >= 40 and frame.rows >= 21 {
      expect lit(frame).contains("{comparison.side.letter}:[") == (a.size + b.size > 0)
    }
  }
}

fn numbered_lines(start: Size, stop: Size) -> Text {
  var text = ""
  for number in start..stop {
    text.add("{number}: {(number * 2_654_435_761 % 4_294_967_296).hex(1)}\n")
  }

  text
}

test "a long block that's added or dropped doesn't bury a later difference" {
  whole = numbered_lines(0, 5000)
  expect whole.size == 73_551 and whole.ends_with("4999: 8d494f57\n")
  added = "#".repeat(2500) + "\n" + numbered_lines(0, 4999) + "4999: 8d494f58\n"
  dropped = numbered_lines(0, 1000) + numbered_lines(3000, 4999) + "4999: 8d494f58\n"

  expect_two_differences(
    whole,
    added,
    ["only in B", "A, line 1: ", "B, line 1: "],
    ["A, line 5000: U+0037", "B, line 5001: U+0038"],
  )
  expect_two_differences(
    added,
    whole,
    ["only in A", "A, line 1: ", "B, line 1: "],
    ["A, line 5001: U+0038", "B, line 5000: U+0037"],
  )
  expect_two_differences(
    whole,
    dropped,
    ["only in A"],
    ["A, line 5000: U+0037", "B, line 3000: U+0038"],
  )
}

fn expect_two_differences(a: Str, b: Str, first: [Str], second: [Str]) {
  var screen = screens.compare(a, b)
  for (keys, phrases) in [("", first), ("d", second)] {
    text = screen.press(keys).text()
    expect text.lines()[2].starts_with("2 differences ")
    for phrase in phrases { expect text.contains(phrase) }
  }
}
