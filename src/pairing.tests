import ./lineup { Lineup }
import ./rows { Rows }
import ./testing/samples { Change }

fn pair_up(a: Document, b: Document) -> Pairing { Pairing.new(a, b, Lineup.new(a, b).differences) }

// Returns each row as the positions of A's code points and then B's, with a dash for a gap.
fn paired_rows(a: [u8], b: [u8], columns: Size = 80) -> List<Text> {
  pairing = pair_up(Document.new(a), Document.new(b))
  var wrapped = Rows.new(Frozen.of(pairing))
  wrapped.fit(columns)
  List.filled_by(
    wrapped.count(),
    row => Side.all
      .map(side => {
        var text = ""
        for slot in wrapped.slots(row).start..wrapped.slots(row).end {
          own = pairing.code_points_in(side, Span { start: slot, end: slot + 1 })
          text.add(if own.is_empty() { "-" } else { "{own.start}" })
        }

        text
      })
      .join("/"),
  )
}

test "the shorter side of a difference gets a gap" {
  expect paired_rows("ab", "axyb") == ["0--1/0123"]
  expect paired_rows("axyb", "azb") == ["0123/01-2"]
  expect paired_rows("", "x") == ["-/0"]
  expect paired_rows("", "") == []
}

test "the shorter character of a pair gets a gap" {
  expect paired_rows("\u{e9}\u{e9}", "e\u{301}e\u{301}") == ["0-1-/0123"]
}

test "a line feed in either input ends the row, after its pair" {
  expect paired_rows("a\r\nb", "a\nb") == ["012/01-", "3/2"]
  expect paired_rows("a b", "a\nb") == ["01/01", "2/2"]
}

test "a slot is as wide as the wider of its code points" {
  expect paired_rows("ab", "漢b", 16) == ["01/01"]
  expect paired_rows("ab", "漢b", 15) == ["0/0", "1/1"]
}

test "a pair moves to the next row whole, unless it's wider than a row" {
  expect paired_rows("abe", "abe\u{301}", 21) == ["01/01", "2-/23"]
  expect paired_rows("aeb", "ae\u{301}\u{301}\u{301}b", 21) == ["0/0", "1--/123", "-2/45"]
}

test "if a line feed's pair is split, the next character follows the rest of it" {
  expect paired_rows("\nb", "e\u{301}\u{301}\u{301}b", 21) == ["0--/012", "-1/34"]
}

test "each code point has a slot, which it shares with its match" (changes: List<Change>) {
  (bytes_a, bytes_b) = samples.join_both(changes)
  documents = Both { a: Document.new(bytes_a), b: Document.new(bytes_b) }
  lineup = Lineup.new(documents.a, documents.b)
  pairing = pair_up(documents.a, documents.b)
  side = each(Side.all)
  (own, other) = (documents.of(side), documents.of(side.other()))
  for code_point in 0..own.code_points.count() {
    slot = Span {
      start: pairing.slot_of(side, code_point),
      end: pairing.slot_of(side, code_point) + 1,
    }

    expect pairing.code_points_in(side, slot) == Span { start: code_point, end: code_point + 1 }
    expect pairing.slots[slot.start].width >= code_point_width(own, code_point)

    character = own.characters.piece_of(code_point)
    is_different = lineup.difference_at(side, character) is not none
    expect pairing.slots[slot.start].is_different == is_different
    if is_different { continue }
    inside = code_point - own.characters.edges[character]
    twin = other.characters.edges[lineup.match_of(side, character)] + inside
    expect pairing.slot_of(side.other(), twin) == slot.start
  }
}
