// Lines up the characters of two inputs, and lists where they differ.
import ./cursor { Direction }
import ./document { Document }
import ./partition { Span }
import ./search
import ./sides { Both, Side }

// A run of edits with no match between them. It has each side's characters, and an empty side lies
// just before the character at which it starts.
pub type Difference = Both<Span>

// A rough lineup may have more edits than it needs.
pub data Lineup { differences: List<Difference>, is_rough: Bool }

pub fn Lineup.new(a: Document, b: Document, max_edits: Size = search.exact_edits) -> Lineup {
  var rest = Both {
    a: Span { start: 0, end: a.characters.count() },
    b: Span { start: 0, end: b.characters.count() },
  }

  trim_start(a, b, edit rest)
  trim_end(a, b, edit rest)
  route = search.find(a, b, rest, max_edits)

  var differences = List<Difference>()
  for change in route.edits {
    add_edits(edit differences, Both {
      a: Span { start: rest.a.start, end: rest.a.start + change.a },
      b: Span { start: rest.b.start, end: rest.b.start + change.b },
    })

    rest.a.start += change.a
    rest.b.start += change.b
    trim_start(a, b, edit rest)
  }

  if not (rest.a.is_empty() and rest.b.is_empty()) { add_edits(edit differences, rest) }
  Lineup { differences, is_rough: route.is_rough }
}

// Edits that follow a difference with no match between them are part of it.
fn add_edits(edit differences: List<Difference>, edited: Difference) {
  if edit differences.last() is some(last) and last.a.end == edited.a.start {
    last.a.end = edited.a.end
    last.b.end = edited.b.end
  } else {
    differences.push(edited)
  }
}

// Takes off the characters that match at the start.
fn trim_start(a: Document, b: Document, edit rest: Both<Span>) {
  while not rest.a.is_empty()
      and not rest.b.is_empty()
      and a.character(rest.a.start) == b.character(rest.b.start) {
    rest.a.start += 1
    rest.b.start += 1
  }
}

// Takes off the characters that match at the end.
fn trim_end(a: Document, b: Document, edit rest: Both<Span>) {
  while not rest.a.is_empty()
      and not rest.b.is_empty()
      and a.character(rest.a.end - 1) == b.character(rest.b.end - 1) {
    rest.a.end -= 1
    rest.b.end -= 1
  }
}

// Returns how many differences lie wholly before a character of that side.
fn Lineup.count_before(self, side: Side, character: Size) -> Size {
  @differences.partition_point(difference => difference.of(side).end <= character)
}

// Returns the difference that a character is in, or none if the character is matched.
pub fn Lineup.difference_at(self, side: Side, character: Size) -> Size? {
  index = @count_before(side, character)
  if (try @differences.get(index)).of(side).has(character) { index } else { none }
}

// Returns the nearest difference that way from a character, passing over the one that it's in. Past
// the last one, it starts again from the other end.
pub fn Lineup.nearest(self, side: Side, character: Size, direction: Direction) -> Size {
  require @differences.size > 0

  before = @count_before(side, character)
  if direction is :back {
    return if before > 0 { before - 1 } else { @differences.size - 1 }
  }

  next = if @difference_at(side, character) is none { before } else { before + 1 }
  if next < @differences.size { next } else { 0 }
}

// Returns the character of the other side that a matched character is lined up with.
pub fn Lineup.match_of(self, side: Side, character: Size) -> Size {
  require @difference_at(side, character) is none

  previous = @differences.get(@count_before(side, character) - 1) else return character
  previous.of(side.other()).end + character - previous.of(side).end
}
