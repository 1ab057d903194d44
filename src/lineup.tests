import random
import ./samples { Change }

fn line_up(a: [u8], b: [u8]) -> Lineup { Lineup.new(Document.new(a), Document.new(b)) }

fn spans(a: [u8], b: [u8]) -> List<Text> {
  line_up(a, b).differences.map(it => "{it.a.start}..{it.a.end} {it.b.start}..{it.b.end}")
}

test "an extra character doesn't shift what follows it" {
  expect spans("Illinois office", "lllinois  office") == ["0..1 0..1", "8..8 8..9"]
  expect spans("one\ntwo\nsix\n", "one\nadd\ntwo\nsit\n") == ["4..4 4..8", "10..11 14..15"]
}

test "whole characters are compared, by their bytes" {
  expect spans("cafe", "cafe\u{301}") == ["3..4 3..4"]
  expect spans("a\r\n", "a\n") == ["1..2 1..2"]
  expect spans([0xff], [0xfe]) == ["0..1 0..1"]
  expect spans([0xe2, 0x82], [0xe2, 0x82, 0xac]) == ["0..1 0..1"]
}

test "edits with no match between them are one difference" {
  expect spans("\u{fb01}le", "file") == ["0..1 0..2"]
}

test "the common beginning is matched" {
  expect spans("aa", "aaa") == ["2..2 2..3"]
  expect spans("", "x") == ["0..0 0..1"]
  expect spans("", "") == []
}

fn characters(document: Document) -> List<List<u8>> {
  List.filled_by(document.characters.count(), at => copy document.character(at))
}

// The textbook table of edit distances, a row at a time.
fn fewest_edits(a: [List<u8>], b: [List<u8>]) -> Int {
  var above = List.filled_by(b.size + 1, at => Int(at))
  for i, from in a {
    var row: List<Int> = [i + 1]
    for j, to in b {
      row.push(min(above[j] + Int(from != to), min(above[j + 1], row[j]) + 1))
    }

    above = row
  }

  above[b.size]
}

fn count_edits(lineup: Lineup) -> Int {
  lineup.differences.sum(it => max(it.a.size(), it.b.size()))
}

fn expect_sound(lineup: Lineup, a: [List<u8>], b: [List<u8>]) {
  var i = 0, j = 0
  for index, it in lineup.differences {
    expect a[i..it.a.start] == b[j..it.b.start] and (index == 0 or i < it.a.start)
    expect a[it.a.start..it.a.end].first() != b[it.b.start..it.b.end].first()
    (i, j) = (it.a.end, it.b.end)
  }

  expect a[i..] == b[j..]
  expect (lineup.differences.first()?.a.start else a.size) == a.common_prefix(b).size
}

fn expect_like_model(a: [u8], b: [u8], max_edits: Size) {
  (in_a, in_b) = (Document.new(a), Document.new(b))
  lineup = Lineup.new(in_a, in_b, max_edits)
  fewest = fewest_edits(characters(in_a), characters(in_b))
  expect_sound(lineup, characters(in_a), characters(in_b))
  expect lineup.differences.is_empty() == (a == b)
  expect if lineup.is_rough { fewest > max_edits } else { count_edits(lineup) == fewest }
}

test "a lineup has the fewest edits, unless it needs too many and is called rough" (
  changes: List<Change>,
) {
  (a, b) = samples.join_both(changes)
  expect_like_model(a, b, each(0, 1, 3, search.exact_edits))
}

test "so does the lineup of every two short words of two letters" {
  // The digits after a number's leading 1 spell each word once.
  words = List.filled_by(127, at => copy (at + 1).to_radix(2, 1)[1..])
  for a in words {
    for b in words {
      for max_edits in [2, 6] { expect_like_model(a, b, max_edits) }
    }
  }
}

test "2,000 edits are lined up exactly, and more are called rough" {
  // Half of the edits are one long insertion, which a rough lineup would lose its way in.
  var rng = random.new(1)
  text = List.filled_by(6000, _ => u8('a') + u8(rng.below(26)))
  extra = each(0, 1)
  var edited = concat(["#".repeat(1000 + extra), text])
  for at in 0..1000 { edited[edited.size - 1 - 5 * at] = '#' }
  lineup = line_up(text, edited)
  expect lineup.is_rough == (extra == 1) and count_edits(lineup) == 2000 + extra
}

test "a rough lineup still finds small differences, until it gives up on the rest" {
  (a, b) = (Document.new("a\n".repeat(3000).bytes), Document.new("a\r\n".repeat(3000).bytes))
  expect Lineup.new(a, b).is_rough and Lineup.new(a, b).differences.size == 3000

  hasty = Lineup.new(a, b, max_edits: 1)
  expect_sound(hasty, characters(a), characters(b))
  expect hasty.is_rough and hasty.differences.last()?.a == Span { start: 1003, end: 6000 }
}
