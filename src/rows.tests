import ./document { Document }
import ./testing/samples { Fragment }

fn row_edges(bytes: [u8], columns: Size) -> List<Size> { wrap(Document.new(bytes), columns).edges }

test "a row takes as many slots as fit" {
  expect row_edges("abcde", 21) == [0, 3, 5]
  expect row_edges("abcde", 20) == [0, 2, 4, 5]
  expect row_edges("", 20) == [0]
}

test "a line feed ends its row" { expect row_edges("a\nb\r\n\n", 80) == [0, 2, 5, 6] }

test "a character moves to the next row whole, unless it's wider than a row" {
  expect row_edges("abe\u{301}", 21) == [0, 2, 4]
  expect row_edges("ae\u{301}\u{301}\u{301}b", 21) == [0, 1, 4, 6]
}

fn width(document: Document, code_points: Span) -> Size {
  var total = 0
  for code_point in code_points.start..code_points.end {
    total += grid.code_point_width(document, code_point)
  }

  total
}

test "no row is too wide" (fragments: List<Fragment>, extra: u8) {
  document = Document.new(samples.join(fragments))
  rows = wrap(document, widest_slot + Int(extra))
  for row in 0..rows.count() {
    expect width(document, rows.span(row)) <= widest_slot + Int(extra)
  }
}

fn blank_lines(count: Size) -> Rows<Document> {
  Rows.new(Frozen.of(Document.new("\n".repeat(count).bytes)))
}

test "the view scrolls to keep the cursor's row in the middle" {
  expect blank_lines(100).visible(1, height: 5) == Span { start: 0, end: 5 }
  expect blank_lines(100).visible(50, height: 5) == Span { start: 48, end: 53 }
  expect blank_lines(100).visible(99, height: 5) == Span { start: 95, end: 100 }
  expect blank_lines(2).visible(1, height: 5) == Span { start: 0, end: 2 }
}
