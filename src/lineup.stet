// Lines up the characters of two inputs, and lists where they differ.
import ./cursor { Direction }
import ./document { Document }
import ./matching { is_inside, is_match, matches, trim_end, trim_start, trim_up_to }
import ./partition { Span }
import ./route { Route, exact_edits }
import ./sides { Both, Side }

// A run of edits with no match between them. It has each side's characters, and an empty side lies
// just before the character at which it starts.
pub type Difference = Both<Span>

pub type Lineup {
  pub readonly differences: List<Difference>,
  pub readonly is_rough: Bool,  // if so, it may have more edits than it needs
}
  claim are_in_order(@differences)

// Whether each difference has something in it, and there's a match between any two.
spec fn are_in_order(differences: [Difference]) -> Bool {
  (every it in differences { it.a.start <= it.a.end and it.b.start <= it.b.end })
    and (every it in differences { it.a.start < it.a.end or it.b.start < it.b.end })
    and every later in 0..differences.size {
      every earlier in 0..later {
        differences[earlier].a.end < differences[later].a.start
          and differences[earlier].b.end < differences[later].b.start
      }
    }
}

// Whether, outside the differences, both inputs have the same characters in the same order.
pub spec fn lines_up(a: Document, b: Document, differences: [Difference]) -> Bool {
  lines_up_to(a, b, differences, a.characters.count(), b.characters.count())
}

spec fn lines_up_to(
  a: Document,
  b: Document,
  differences: [Difference],
  end_a: Int,
  end_b: Int,
) -> Bool {
  (every index in 0..differences.size {
    matches_after(a, b, differences, index, differences[index].a.start, differences[index].b.start)
  }) and matches_after(a, b, differences, differences.size, end_a, end_b)
}

// Whether everything matches from the end of the first `count` differences up to these ends.
spec fn matches_after(
  a: Document,
  b: Document,
  differences: [Difference],
  count: Int,
  end_a: Int,
  end_b: Int,
) -> Bool {
  if not 0 < count <= differences.size { return matches(a, b, 0, end_a, 0, end_b) }
  matches(a, b, differences[count - 1].a.end, end_a, differences[count - 1].b.end, end_b)
}

pub fn Lineup.new(a: Document, b: Document, max_edits: Size = exact_edits) -> Lineup {
  claim lines_up(a, b, result.differences)
  claim if a == b { result.differences.size == 0 }

  // The common beginning is matched.
  claim if result.differences.first() is some(first) {
    not is_match(a, b, first.a.start, first.b.start)
  }

  var rest = Both {
    a: Span { start: 0, end: a.characters.count() },
    b: Span { start: 0, end: b.characters.count() },
  }

  trim_start(a, b, edit rest)
  spec beginning = rest.a.start
  trim_end(a, b, edit rest)
  route = Route.new(a, b, rest, max_edits)

  var differences = List<Difference>()
  for mismatch in route.mismatches {
    // Whatever route was proposed, all that's been passed outside the differences matches.
    invariant lines_up_to(a, b, differences, rest.a.start, rest.b.start)
    invariant beginning == if differences.size > 0 { differences[0].a.start } else { rest.a.start }

    trim_up_to(a, b, edit rest, mismatch)
    add_mismatch(a, b, edit differences, edit rest, mismatch.a.size(), mismatch.b.size())
  }

  trim_start(a, b, edit rest)
  if not (rest.a.is_empty() and rest.b.is_empty()) {
    add_mismatch(a, b, edit differences, edit rest, rest.a.size(), rest.b.size())
  }

  Lineup { differences, is_rough: route.is_rough }
}

// If no difference is left, the inputs have the same bytes as far as any character.
pub proof fn same_so_far(a: Document, b: Document, count: Size) {
  require lines_up(a, b, []) and count <= a.characters.count()
  claim a.bytes[..a.offset_of(count)] == b.bytes[..b.offset_of(count)]

  if count > 0 {
    same_so_far(a, b, count - 1)
    prove is_match(a, b, count - 1, count - 1)
    prove a.bytes[..a.offset_of(count)]
      == a.bytes[..a.offset_of(count - 1)] + a.character(count - 1)
  }
}

// Takes a mismatch off the start of `rest`. If it follows a difference with no match between them,
// it's part of that difference.
fn add_mismatch(
  a: Document,
  b: Document,
  edit differences: List<Difference>,
  edit rest: Both<Span>,
  from_a: Size,
  from_b: Size,
) {
  require from_a <= rest.a.size() and from_b <= rest.b.size() and from_a + from_b > 0
  proved require is_inside(a, b, rest) and are_in_order(differences)
  proved require lines_up_to(a, b, differences, rest.a.start, rest.b.start)
  claim are_in_order(differences) and lines_up_to(a, b, differences, rest.a.start, rest.b.start)
  claim rest.a.start == old rest.a.start + from_a and rest.a.end == old rest.a.end
  claim rest.b.start == old rest.b.start + from_b and rest.b.end == old rest.b.end
  claim differences.size > 0
    and differences[0].a.start
      == if (old differences).size > 0 { (old differences)[0].a.start } else { old rest.a.start }

  mismatch = Both {
    a: Span { start: rest.a.start, end: rest.a.start + from_a },
    b: Span { start: rest.b.start, end: rest.b.start + from_b },
  }

  if edit differences.last() is some(last) and last.a.end == mismatch.a.start {
    last.a.end = mismatch.a.end
    last.b.end = mismatch.b.end
  } else {
    differences.push(mismatch)
  }

  rest.a.start = mismatch.a.end
  rest.b.start = mismatch.b.end
}

// Returns how many differences lie wholly before a character of that side.
fn Lineup.count_before(self, side: Side, character: Size) -> Size {
  claim result <= @differences.size
  claim every index in 0..@differences.size {
    (index < result) == (@differences[index].of(side).end <= character)
  }

  @differences.partition_point(difference => difference.of(side).end <= character)
}

// Returns the difference that a character is in, or none if the character is matched.
pub fn Lineup.difference_at(self, side: Side, character: Size) -> Size? {
  claim if result is some(found) { found < @differences.size }
  claim every index in 0..@differences.size {
    (result == index) == @differences[index].of(side).has(character)
  }

  index = @count_before(side, character)
  if (try @differences.get(index)).of(side).has(character) { index } else { none }
}

// Whether all of one side of a difference lies that way from a character.
pub spec fn lies_beyond(own: Span, character: Int, direction: Direction) -> Bool {
  if direction is :forward { own.start > character } else { own.end <= character }
}

// Returns the nearest difference that way from a character, passing over the one that it's in. Past
// the last one, it starts again from the other end.
pub fn Lineup.nearest(self, side: Side, character: Size, direction: Direction) -> Size {
  require @differences.size > 0
  claim result < @differences.size

  // It goes the right way, and skips none.
  claim every index in 0..@differences.size {
    if lies_beyond(@differences[index].of(side), character, direction) {
      lies_beyond(@differences[result].of(side), character, direction)
        and if direction is :forward { result <= index } else { result >= index }
    }
  }

  // With none left that way, it's the first from the other end.
  claim if every it in @differences { not lies_beyond(it.of(side), character, direction) } {
    result == if direction is :forward { 0 } else { @differences.size - 1 }
  }

  before = @count_before(side, character)
  if direction is :back {
    return if before > 0 { before - 1 } else { @differences.size - 1 }
  }

  next = if @difference_at(side, character) is none { before } else { before + 1 }
  if next < @differences.size { next } else { 0 }
}

// Returns the character of the other side that a matched character is lined up with.
pub fn Lineup.match_of(self, side: Side, character: Size) -> Size {
  require @difference_at(side, character) is none

  previous = @differences.get(@count_before(side, character) - 1) else return character
  previous.of(side.other()).end + character - previous.of(side).end
}

// A character that's in no difference has the same bytes as the one that it's lined up with.
pub proof fn finds_match(a: Document, b: Document, lineup: Lineup, side: Side, character: Size) {
  require lines_up(a, b, lineup.differences) and lineup.difference_at(side, character) is none
  require character < if side is :a { a.characters.count() } else { b.characters.count() }

  spec twin = lineup.match_of(side, character)
  claim if side is :a { is_match(a, b, character, twin) } else { is_match(a, b, twin, character) }
}
