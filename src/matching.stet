// Says which characters of two inputs match, and takes the matches off the ends of a stretch.
import ./document { Document }
import ./partition { Span }
import ./sides { Both }

pub spec fn matches(
  a: Document,
  b: Document,
  start_a: Int,
  end_a: Int,
  start_b: Int,
  end_b: Int,
) -> Bool {
  0 <= start_a <= end_a <= a.characters.count()
    and 0 <= start_b <= end_b <= b.characters.count()
    and end_a - start_a == end_b - start_b
    and every in_a in start_a..end_a { is_match(a, b, in_a, in_a - start_a + start_b) }
}

// Whether there are such characters, and they have the same bytes.
pub spec fn is_match(a: Document, b: Document, in_a: Int, in_b: Int) -> Bool {
  0 <= in_a < a.characters.count()
    and 0 <= in_b < b.characters.count()
    and a.character(in_a) == b.character(in_b)
}

pub fn is_inside(a: Document, b: Document, rest: Both<Span>) -> Bool {
  rest.a.start <= rest.a.end <= a.characters.count()
    and rest.b.start <= rest.b.end <= b.characters.count()
}

// Returns the size in bytes of a stretch's larger side.
pub fn most_bytes(a: Document, b: Document, stretch: Both<Span>) -> Size {
  max(a.bytes_of(stretch.a).size, b.bytes_of(stretch.b).size)
}

// Takes off the characters that match at the start.
pub fn trim_start(a: Document, b: Document, edit rest: Both<Span>) {
  proved require is_inside(a, b, rest)
  claim is_inside(a, b, rest) and rest.a.end == old rest.a.end and rest.b.end == old rest.b.end
  claim matches(a, b, old rest.a.start, rest.a.start, old rest.b.start, rest.b.start)
  claim rest.a.is_empty() or rest.b.is_empty() or not is_match(a, b, rest.a.start, rest.b.start)

  while not rest.a.is_empty()
      and not rest.b.is_empty()
      and a.character(rest.a.start) == b.character(rest.b.start) {
    rest.a.start += 1
    rest.b.start += 1
  }
}

// Does the same, but stops where `next` begins.
pub fn trim_up_to(a: Document, b: Document, edit rest: Both<Span>, next: Both<Span>) {
  require rest.a.start <= next.a.start <= rest.a.end and rest.b.start <= next.b.start <= rest.b.end
  proved require is_inside(a, b, rest)
  claim is_inside(a, b, rest) and rest.a.end == old rest.a.end and rest.b.end == old rest.b.end
  claim matches(a, b, old rest.a.start, rest.a.start, old rest.b.start, rest.b.start)

  var stretch = up_to(rest, next)
  trim_start(a, b, edit stretch)
  rest.a.start = stretch.a.start
  rest.b.start = stretch.b.start
}

// Returns the part of `rest` that comes before `next`.
pub fn up_to(rest: Both<Span>, next: Both<Span>) -> Both<Span> {
  Both { a: Span { ..rest.a, end: next.a.start }, b: Span { ..rest.b, end: next.b.start } }
}

// Takes off the characters that match at the end.
pub fn trim_end(a: Document, b: Document, edit rest: Both<Span>) {
  proved require is_inside(a, b, rest)
  claim is_inside(a, b, rest)
  claim rest.a.start == old rest.a.start and rest.b.start == old rest.b.start
  claim matches(a, b, rest.a.end, old rest.a.end, rest.b.end, old rest.b.end)

  while not rest.a.is_empty()
      and not rest.b.is_empty()
      and a.character(rest.a.end - 1) == b.character(rest.b.end - 1) {
    rest.a.end -= 1
    rest.b.end -= 1
  }
}
