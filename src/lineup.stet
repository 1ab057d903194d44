// Lines up the characters of two inputs, and lists where they differ.
import ./document { Document }
import ./partition { Span }
import ./search
import ./sides { Both }

// A run of edits with no match between them. It has each side's characters, and an empty side lies
// just before the character at which it starts.
pub type Difference = Both<Span>

// A rough lineup may have more edits than it needs.
pub data Lineup { differences: List<Difference>, is_rough: Bool }

pub fn Lineup.new(a: Document, b: Document, max_edits: Size = search.exact_edits) -> Lineup {
  var rest = Both {
    a: Span { start: 0, end: a.characters.count() },
    b: Span { start: 0, end: b.characters.count() },
  }

  trim_start(a, b, edit rest)
  trim_end(a, b, edit rest)
  route = search.find(a, b, rest, max_edits)

  var differences = List<Difference>()
  for change in route.edits {
    add_edits(edit differences, Both {
      a: Span { start: rest.a.start, end: rest.a.start + change.a },
      b: Span { start: rest.b.start, end: rest.b.start + change.b },
    })

    rest.a.start += change.a
    rest.b.start += change.b
    trim_start(a, b, edit rest)
  }

  if not (rest.a.is_empty() and rest.b.is_empty()) { add_edits(edit differences, rest) }
  Lineup { differences, is_rough: route.is_rough }
}

// Edits that follow a difference with no match between them are part of it.
fn add_edits(edit differences: List<Difference>, edited: Difference) {
  if edit differences.last() is some(last) and last.a.end == edited.a.start {
    last.a.end = edited.a.end
    last.b.end = edited.b.end
  } else {
    differences.push(edited)
  }
}

// Takes off the characters that match at the start.
fn trim_start(a: Document, b: Document, edit rest: Both<Span>) {
  while not rest.a.is_empty()
      and not rest.b.is_empty()
      and a.character(rest.a.start) == b.character(rest.b.start) {
    rest.a.start += 1
    rest.b.start += 1
  }
}

// Takes off the characters that match at the end.
fn trim_end(a: Document, b: Document, edit rest: Both<Span>) {
  while not rest.a.is_empty()
      and not rest.b.is_empty()
      and a.character(rest.a.end - 1) == b.character(rest.b.end - 1) {
    rest.a.end -= 1
    rest.b.end -= 1
  }
}
