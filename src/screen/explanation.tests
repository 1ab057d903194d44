import ../document
import ../testing/keyboard { right, tab }
import ../testing/samples { Fragment }
import ../testing/screens { band_rows, compared, inspected }
import ./keys { comparison_list }

test "the explanation's title has the color of what it explains" {
  (keys, color) = each(("", tui.Color.usual), ("n", tui.Color.yellow), ("nn", tui.Color.red))
  runs = inspected(concat(["a\t", [0xff]]), keys).runs().flat_map(row => row)
  expect runs.first_where(run => run.text.lower_ascii().contains("oddit"))?.style.color == color
}

test "the oddity under the cursor is counted and explained" {
  text = "a\u{200b}e\u{301}"
  expect inspected(text).text().contains("2 oddities elsewhere")
  expect inspected(text, "n").text().contains("Oddity 1 of 2")
  expect inspected(text, "n").text().contains("U+200B (zero-width space)")
  expect inspected(text, right + right).text().contains("Oddity 2 of 2")
  expect inspected("a", "n").text().contains("No oddities found")
}

test "an explanation is shown whole" (fragments: List<Fragment>, columns: u8) {
  bytes = samples.join(fragments.first_items(2))
  if bytes.is_empty() { return }
  input = Input.new("f", bytes)
  screen = inspected(bytes, "", (40 + columns % 90, 18)).text()
  said = explain.sentence(input.document, input.focus())
  expect screen.words().list().join("").contains(said.words().list().join(""))
}

test "the longest sentence fits its lines, and in a comparison so does an oddity's number" {
  var longest = ""
  for char in samples.all_chars().filter(char => char < '\u{20000}') {
    said = explain.sentence(document.Document.new("{char}".bytes), 0)
    if said.size > longest.size { longest = said }
  }

  cases = [
    (screens.inspect("").mode, longest),
    (screens.compare("", "").mode, "Oddity 67108864 of 67108864: {longest}"),
  ]
  for (mode, text) in cases {
    for columns in 40..=250 {
      expect tui.wrap([tui.Run { text }], columns).size <= sentence_lines(mode, columns)
    }
  }
}

// Returns the rows below the bands, without the title's line.
fn explained(frame: tui.Frame) -> List<Text> {
  lines = frame.text().lines()
  start = lines.find_last_where(line => line.starts_with("─")) else panic("it has a title")
  lines[start..].filter(line => not line.is_blank()).map(line => copy line.replace("─", "").trim())
}

test "a difference is explained by its number, its lines and its code points" {
  expect explained(compared("Illinois office", "lllinois  office")) == [
    "Difference 1 of 2",
    "A, line 1: U+0049",
    "B, line 1: U+006C",
    "U+0049 is the ASCII character I",
    comparison_list,
  ]

  (a, b) = ("one\ntwo\nsix\n", "one\nadd\ntwo\nsit\n")
  expect explained(compared(a, b))[..3] == [
    "Difference 1 of 2: only in B",
    "A, line 2: nothing",
    "B, line 2: U+0061 U+0064 U+0064 U+000A",
  ]
  expect explained(compared(a, b, right + "D"))[..3]
    == ["Difference 2 of 2", "A, line 3: U+0078", "B, line 4: U+0074"]
  expect explained(compared([0xc0, 0xaf, 0xff], "12345"))[1..3]
    == ["A, line 1: [C0 AF] [FF]", "B, line 1: U+0031 U+0032 U+0033 U+0034 …"]
}

test "a difference's title names its cause, whichever input comes first" {
  cases: List<(List<u8>, Text, Text)> = [
    (copy "caf\u{e9}".bytes, "cafe\u{301}", ": equal after NFC"),
    (copy "\u{fb01}le".bytes, "file", ": equal after NFKC"),
    (copy "a\u{a0}b".bytes, "a b", ": equal after NFKC"),
    (copy "a\r\n".bytes, "a\n", ": a line ending, CR LF against LF"),
    ([0x63, 0x61, 0x66, 0xe9], "caf\u{e9}", ": an encoding, 1st read as Latin-1 spells 2nd"),
    (
      copy "it\u{2019}s".bytes,
      "it\u{e2}\u{20ac}\u{2122}s",
      ": an encoding, 1st read as Windows-1252 spells 2nd",
    ),
    ([0xc0, 0xaf], "/", ""),
    ([0xff], "\u{fffd}", ""),
  ]
  for (first, second, cause) in cases {
    title = "Difference 1 of 1{cause}"
    expect explained(compared(first, second))[0] == title.replace("1st", "A").replace("2nd", "B")
    expect explained(compared(second, first))[0] == title.replace("1st", "B").replace("2nd", "A")
  }

  expect explained(compared([0xff], [0xfe]))[0] == "Difference 1 of 1"
  expect explained(compared([0xfe], [0xff]))[0] == "Difference 1 of 1"
}

test "an oddity gets its number and its sentence, in a difference or out of one" {
  sentence = "U+200B (zero-width space) can't be seen, but still makes two strings differ."
  inside = explained(compared("ab", "a\u{200b}b"))
  expect inside[0] == "Difference 1 of 1: only in B"
  expect inside[3..].join(" ") == "Oddity 1 of 1: {sentence} {comparison_list}"
  expect explained(compared("ab", "a\u{200b}b", tab + "n"))[0] == "No oddities found in A"
  expect explained(compared("a\u{200b}", "a\u{200b}", "d"))[0] == "1 oddity elsewhere in A: press n"
  expect explained(compared("a\u{200b}", "a\u{200b}", "n"))[..2] == ["Oddity 1 of 1", sentence]
}

test "the list of keys gives way to a long sentence, and the bands keep their rows" {
  // NFC leaves this as five code points.
  odd = "\u{1d160}\u{1d16f}\u{1d170}"
  frame = compared(odd + "x".repeat(30), "x".repeat(30))
  sentence = explain.sentence(document.Document.new(odd.bytes), 0)
  expect explained(frame).size == 6 and explained(frame)[3..].join(" ").ends_with(sentence)
  expect band_rows(frame).all(rows => rows.size == 4)
}
