// Finds the lines that hold a rough lineup in place, however much was added between them.
import ./document { Document }
import ./partition { Span }
import ./sides { Both }

// Returns the whole lines that each input has exactly once in `part`, if they come in the same
// order in both. Otherwise it returns no lines.
pub fn find(a: Document, b: Document, part: Both<Span>) -> List<Both<Span>> {
  lines_of_b = index_lines(b, part.b)
  var anchors = List<Both<Span>>()
  for line, place in index_lines(a, part.a) {
    :once(in_a) = place else continue
    some(:once(in_b)) = lines_of_b.get(line) else continue
    if anchors.last() is some(last) and in_b.start < last.b.end { return [] }
    anchors.push(Both { a: in_a, b: in_b })
  }

  anchors
}

type Place = once(Span) | repeated

// Returns the place of each line that lies wholly in `part`, with its LF, in the order of the text.
fn index_lines(document: Document, part: Span) -> Map<List<u8>, Place> {
  var places = Map<List<u8>, Place>(), start = part.start
  for character in part.start..part.end {
    if not has_line_feed(document, character) { continue }
    span = Span { start, end: character + 1 }
    if start == 0 or has_line_feed(document, start - 1) {
      line = document.bytes_of(span)
      places[line] = if places.has(line) { :repeated } else { :once(span) }
    }

    start = span.end
  }

  places
}

fn has_line_feed(document: Document, character: Size) -> Bool {
  document.character(character).ends_with("\n")
}
