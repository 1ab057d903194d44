import ../document { Band }
import ../testing/keyboard { end, right, up }
import ../testing/samples { Change, Fragment }
import ../testing/screens { Step, band_rows, compared, inspected, lit }

test "the screen of one input is as README.md shows it" {
  bytes = concat(["caf\u{e9}\ncafe\u{301}\u{200b}", [0xc0, 0xaf], "\n"])
  expect inspected(bytes, "n").text().lines().filter(line => not line.is_blank()) == [
    "suspect.txt                              18 bytes, 13 code points, 12 characters",
    "─ Bytes ─────────────────────────────────────────────────────────── at 9 to 11 ─",
    "  0 │  63  │  61  │  66  │C3 A9 │  0A  │",
    "  6 │  63  │  61  │  66  │  65  │CC 81 │E2 80 8B│  C0 AF  │  0A  │",
    "─ Code points ────────────────────────────────────────────────────── at 8 to 9 ─",
    "  0 │U+0063│U+0061│U+0066│U+00E9│U+000A│",
    "  5 │U+0063│U+0061│U+0066│U+0065│U+0301│ U+200B │overlong │U+000A│",
    "━ Characters ━━━━━━━━━━━━━━━━━━━━━━━━━━━━━━━━━━━━━━━━━━━━━━━━━━━━━━━━━━━━ at 8 ━",
    "  0 │  c   │  a   │  f   │  é   │ <LF> │",
    "  5 │  c   │  a   │  f   │      e\u{301}      │ <ZWSP> │  <BAD>  │ <LF> │",
    "─ Oddity 1 of 3 ────────────────────────────────────────────────────────────────",
    "With U+0301, this character isn't in its usual form (NFC), which is U+00E9. The",
    "two look the same, but are equal only after normalizing.",
    "q quit   Enter print spot   n/p oddity   ←→ step   ↑↓ band   PgUp PgDn Home End",
  ]
}

test "a comparison's screen is as README.md shows it" {
  lines = compared("caf\u{e9} 1", "cafe\u{301} l").text().lines()
  expect lines[..3] + lines[8..11] + lines[18..21] == [
    "A old.txt                                   7 bytes, 6 code points, 6 characters",
    "B new.txt                                   8 bytes, 7 code points, 6 characters",
    "2 differences                                            0 oddities in A, 1 in B",
    "─ Code points ────────────────────────────────────────────────────── in A at 3 ─",
    "A  0 │U+0063│U+0061│U+0066┣U+00E9╋░░░░░░┫U+0020┣U+0031┫",
    "B  0 │U+0063│U+0061│U+0066┣U+0065╋U+0301┫U+0020┣U+006C┫",
    "─ Difference 1 of 2: equal after NFC ───────────────────────────────────────────",
    "A, line 1: U+00E9",
    "B, line 1: U+0065 U+0301",
  ]
}

test "the screen says when the file is empty, or the terminal is too small" {
  expect inspected([]).text().contains("The file is empty.")
  expect inspected("a", "", (80, 5)).text().contains("too small")
  expect inspected("a", "", (15, 24)).text().contains("too small")
}

test "two empty inputs are identical, and have no bands" {
  frame = compared("", "")
  for phrase in ["Identical", "0 oddities in A, 0 in B", "Both inputs are empty."] {
    expect frame.text().contains(phrase)
  }

  expect Band.all.all(band => not frame.text().contains(band.title))
}

test "the cursor doesn't move while the terminal is too small" {
  var screen = screens.inspect("a\tb", each((15, 24), (80, 11)))
  _ = screen.press(right + "n" + up + end)
  frame = screen.resize((80, 24))
  expect lit(frame) == "61 U+0061 [a]"
}

test "a spare Korean vowel and its final consonant are one character, with one oddity" {
  frame = inspected("\u{1161}\u{11ab}")
  expect band_rows(frame)[2] == [" 0 │  <MARK><MARK>   │"]
  expect frame.text().contains(" 1 character\n") and frame.text().contains("Oddity 1 of 1 ")
  expect frame.text().contains("U+1161 is part of a Korean syllable, but has no syllable to join.")
}

test "after a resize, the screen is as if it had always been that size" (
  fragments: List<Fragment>,
  widths: List<u8>,
) {
  bytes = concat(["A line that's too long for any of these screens. ", samples.join(fragments)])
  var screen = screens.inspect(bytes, (60, 24))
  for width in [30, 120] + widths.first_items(4) {
    size = (Int(width), 24)
    frame = screen.resize(size)
    expect frame.runs() == inspected(bytes, "", size).runs()
  }
}

test "after any keys and resizes, the selection is on screen" (
  fragments: List<Fragment>,
  steps: List<Step>,
) {
  bytes = samples.join(fragments)
  var screen = screens.inspect(bytes)
  for step in steps.first_items(20) {
    frame = screen.play(step)
    if screen.session.has_quit() { return }
    if frame.columns >= 40 and frame.rows >= 16 {
      expect lit(frame).contains("[") == not bytes.is_empty()
    }
  }
}

test "after any keys and resizes, a comparison's selection is on screen" (
  changes: List<Change>,
  steps: List<Step>,
) {
  (a, b) = samples.join_both(changes)
  var screen = screens.compare(a, b)
  for step in steps.first_items(20) {
    frame = screen.play(step)
    if screen.session.has_quit() { return }
    :comparing(comparison) = screen.mode else panic("the mode never changes")
    if frame.columns >= 40 and frame.rows >= 21 {
      expect lit(frame).contains("{comparison.side.letter}:[") == (a.size + b.size > 0)
    }
  }
}
