import random
import ./testing/samples { Change, characters }
import ./testing/screens

fn line_up(a: [u8], b: [u8]) -> Lineup { Lineup.new(Document.new(a), Document.new(b)) }

fn spans(a: [u8], b: [u8]) -> List<Text> {
  line_up(a, b).differences.map(it => "{it.a.start}..{it.a.end} {it.b.start}..{it.b.end}")
}

test "an extra character doesn't shift what follows it" {
  expect spans("Illinois office", "lllinois  office") == ["0..1 0..1", "8..8 8..9"]
  expect spans("one\ntwo\nsix\n", "one\nadd\ntwo\nsit\n") == ["4..4 4..8", "10..11 14..15"]
}

test "whole characters are compared, by their bytes" {
  expect spans("cafe", "cafe\u{301}") == ["3..4 3..4"]
  expect spans("a\r\n", "a\n") == ["1..2 1..2"]
  expect spans([0xff], [0xfe]) == ["0..1 0..1"]
  expect spans([0xe2, 0x82], [0xe2, 0x82, 0xac]) == ["0..1 0..1"]
}

test "edits with no match between them are one difference" {
  expect spans("\u{fb01}le", "file") == ["0..1 0..2"]
}

test "the common beginning is matched" {
  expect spans("aa", "aaa") == ["2..2 2..3"]
  expect spans("", "x") == ["0..0 0..1"]
  expect spans("", "") == []
}

// The textbook table of edit distances, a row at a time.
fn fewest_edits(a: [List<u8>], b: [List<u8>]) -> Int {
  var above = List.filled_by(b.size + 1, at => Int(at))
  for i, from in a {
    var row: List<Int> = [i + 1]
    for j, to in b {
      row.push(min(above[j] + Int(from != to), min(above[j + 1], row[j]) + 1))
    }

    above = row
  }

  above[b.size]
}

fn count_edits(lineup: Lineup) -> Int {
  lineup.differences.sum(it => max(it.a.size(), it.b.size()))
}

fn expect_sound(lineup: Lineup, a: [List<u8>], b: [List<u8>]) {
  var i = 0, j = 0
  for index, it in lineup.differences {
    expect a[i..it.a.start] == b[j..it.b.start] and (index == 0 or i < it.a.start)
    expect a[it.a.start..it.a.end].first() != b[it.b.start..it.b.end].first()
    (i, j) = (it.a.end, it.b.end)
  }

  expect a[i..] == b[j..]
  expect (lineup.differences.first()?.a.start else a.size) == a.common_prefix(b).size
}

fn expect_like_model(a: [u8], b: [u8], max_edits: Size) {
  (in_a, in_b) = (Document.new(a), Document.new(b))
  lineup = Lineup.new(in_a, in_b, max_edits)
  fewest = fewest_edits(characters(in_a), characters(in_b))
  expect_sound(lineup, characters(in_a), characters(in_b))
  expect lineup.differences.is_empty() == (a == b)
  expect if lineup.is_rough { fewest > max_edits } else { count_edits(lineup) == fewest }
}

test "a lineup has the fewest edits, unless it needs too many and is called rough" (
  changes: List<Change>,
) {
  (a, b) = samples.join_both(changes)
  expect_like_model(a, b, each(0, 1, 3, exact_edits))
}

test "every two short words of two letters are lined up with the fewest edits, or called rough" {
  // The digits after a number's leading 1 spell each word once.
  words = List.filled_by(127, at => copy (at + 1).to_radix(2, 1)[1..])
  for a in words {
    for b in words {
      for max_edits in [2, 6] { expect_like_model(a, b, max_edits) }
    }
  }
}

test "2,000 edits are lined up exactly, and more are called rough" {
  // Half of the edits are one long insertion, which a rough lineup would lose its way in.
  var rng = random.new(1)
  text = List.filled_by(6000, _ => u8('a') + u8(rng.below(26)))
  extra = each(0, 1)
  var edited = concat(["#".repeat(1000 + extra), text])
  for at in 0..1000 { edited[edited.size - 1 - 5 * at] = '#' }
  lineup = line_up(text, edited)
  expect lineup.is_rough == (extra == 1) and count_edits(lineup) == 2000 + extra
}

test "a rough lineup still finds small differences, until it gives up on the rest" {
  (a, b) = (Document.new("a\n".repeat(3000).bytes), Document.new("a\r\n".repeat(3000).bytes))
  expect Lineup.new(a, b).is_rough and Lineup.new(a, b).differences.size == 3000

  hasty = Lineup.new(a, b, max_edits: 1)
  expect_sound(hasty, characters(a), characters(b))
  expect hasty.is_rough and hasty.differences.last()?.a == Span { start: 1003, end: 6000 }
}

// Returns the pairs of positions in the common beginning and end of a stretch, and what they leave.
fn common_ends(
  a: [List<u8>],
  b: [List<u8>],
  stretch: Both<Span>,
) -> (List<(Int, Int)>, Both<Span>) {
  (in_a, in_b) = (stretch.a, stretch.b)
  (own_a, own_b) = (a[in_a.start..in_a.end], b[in_b.start..in_b.end])
  front = own_a.common_prefix(own_b).size
  back = own_a[front..].reversed().common_prefix(own_b[front..].reversed()).size
  var pairs = List<(Int, Int)>()
  for at in 0..front { pairs.push((in_a.start + at, in_b.start + at)) }
  for at in 1..=back { pairs.push((in_a.end - at, in_b.end - at)) }
  (
    pairs,
    Both {
      a: Span { start: in_a.start + front, end: in_a.end - back },
      b: Span { start: in_b.start + front, end: in_b.end - back },
    },
  )
}

fn lines_found_once(text: [List<u8>], within: Span) -> List<Span> {
  var lines = List<Span>(), start = 0
  for at, character in text {
    if not character.ends_with("\n") { continue }
    if within.has(start) and within.has(at) { lines.push(Span { start, end: at + 1 }) }
    start = at + 1
  }

  lines.filter(line => lines.count(it => text[it.start..it.end] == text[line.start..line.end]) == 1)
}

// Works out from the rule's words which characters a rough lineup has to match with which.
fn owed_matches(a: [List<u8>], b: [List<u8>]) -> List<(Int, Int)> {
  whole = Both { a: Span { start: 0, end: a.size }, b: Span { start: 0, end: b.size } }
  (ends, middle) = common_ends(a, b, whole)
  lines_b = lines_found_once(b, middle.b)
  var owed = ends, rest = copy middle
  for in_a in lines_found_once(a, middle.a) {
    in_b = lines_b.first_where(it => b[it.start..it.end] == a[in_a.start..in_a.end]) else continue
    if in_b.start < rest.b.start { return ends }
    stretch = Both { a: Span { ..rest.a, end: in_a.start }, b: Span { ..rest.b, end: in_b.start } }
    owed += common_ends(a, b, stretch).0
    for at in 0..in_a.size() { owed.push((in_a.start + at, in_b.start + at)) }
    rest.a.start = in_a.end
    rest.b.start = in_b.end
  }

  owed + common_ends(a, b, rest).0
}

fn expect_owed_matches(a: [u8], b: [u8], max_edits: Size) {
  expect_like_model(a, b, max_edits)
  (in_a, in_b) = (Document.new(a), Document.new(b))
  lineup = Lineup.new(in_a, in_b, max_edits)
  if not lineup.is_rough { return }
  for (own, twin) in owed_matches(characters(in_a), characters(in_b)) {
    expect lineup.difference_at(:a, own) is none and lineup.match_of(:a, own) == twin
  }
}

test "a rough lineup matches the lines that each input has once, and the ends of each stretch" (
  lines: List<(u8, u8, u8)>,
) {
  // Many lines begin or end alike, and some are repeated, moved or left unfinished.
  endings = ["\n", "\n", "\n", "\r\n", "e\u{301}\n", "\n\n", ""]
  var a = "", b = ""
  for (word, ending, fate) in lines.first_items(24) {
    line = Int(word % 32).to_radix(2, 1) + endings[ending % endings.size]
    if fate % 4 != 1 { a.add(line) }
    if fate % 4 != 2 { b.add(line) }
  }

  expect_owed_matches(a, b, each(0, 1, 3, 10))
}

test "a rough lineup of any two short texts matches their unrepeated lines and common ends" {
  var texts: List<Text> = [""]
  for _ in 0..4 {
    texts = [""] + texts.flat_map(text => ["x", "y", "\n"].map(last => "{text}{last}"))
  }

  for a in texts {
    for b in texts { expect_owed_matches(a, b, max_edits: 1) }
  }
}

fn numbered_lines(start: Size, stop: Size) -> Text {
  var text = ""
  for number in start..stop {
    text.add("{number}: {(number * 2_654_435_761 % 4_294_967_296).hex(1)}\n")
  }

  text
}

test "a long block that's added or dropped doesn't bury a later difference" {
  whole = numbered_lines(0, 5000)
  expect whole.size == 73_551 and whole.ends_with("4999: 8d494f57\n")
  added = "#".repeat(2500) + "\n" + numbered_lines(0, 4999) + "4999: 8d494f58\n"
  dropped = numbered_lines(0, 1000) + numbered_lines(3000, 4999) + "4999: 8d494f58\n"

  expect_two_differences(
    whole,
    added,
    ["only in B", "A, line 1: ", "B, line 1: "],
    ["A, line 5000: U+0037", "B, line 5001: U+0038"],
  )
  expect_two_differences(
    added,
    whole,
    ["only in A", "A, line 1: ", "B, line 1: "],
    ["A, line 5001: U+0038", "B, line 5000: U+0037"],
  )
  expect_two_differences(
    whole,
    dropped,
    ["only in A"],
    ["A, line 5000: U+0037", "B, line 3000: U+0038"],
  )
}

fn expect_two_differences(a: Str, b: Str, first: [Str], second: [Str]) {
  var screen = screens.compare(a, b)
  for (keys, phrases) in [("", first), ("d", second)] {
    text = screen.press(keys).text()
    expect text.lines()[2].starts_with("2 differences ")
    for phrase in phrases { expect text.contains(phrase) }
  }
}
