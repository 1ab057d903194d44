// Looks for the fewest edits that turn one run of characters into another, by Ukkonen's method. It
// only proposes them: src/lineup.stet decides which characters match.
import ./anchors
import ./document { Document }
import ./matching
import ./partition { Span }
import ./sides { Both }

// An edit adds one of B's characters, drops one of A's, or replaces one of A's by one of B's.
table Edit | a: Size | b: Size {
  replace  | 1       | 1
  drop     | 1       | 0
  add      | 0       | 1
}

// `edits` has the characters that each edit takes, in order, and those between them match. A run
// that wasn't searched counts as one edit, and so does all that's left after the last matches.
pub data Route { edits: List<Both<Span>>, is_rough: Bool }

// The search is exact up to this many edits, in up to this many bytes.
pub const exact_edits = 2000
const exact_bytes = 1024 * 1024

// Past that, it goes on in a number of shorter legs, each from the furthest place that was reached.
const leg_edits = 200
const max_legs = 500

// `part` has the characters to line up, which differ at the start.
pub fn find(a: Document, b: Document, part: Both<Span>, max_edits: Size) -> Route {
  // The time can grow as the edits times the bytes, so a larger part is allowed fewer edits.
  size = max(a.bytes_of(part.a).size, b.bytes_of(part.b).size)
  limit = max_edits * exact_bytes / max(size, exact_bytes)

  var rest = part, edits = List<Both<Span>>()
  if rest.a.is_empty() or rest.b.is_empty() { return Route { edits, is_rough: false } }
  edits = advance(a, b, edit rest, limit)
  if rest.a.is_empty() and rest.b.is_empty() { return Route { edits, is_rough: false } }

  // It may have lost its way in a long block, so it starts again if there are lines to go by.
  lines = if size <= exact_bytes { anchors.find(a, b, part) } else { [] }
  if not lines.is_empty() {
    rest = part
    edits.clear()
  }

  for line in lines {
    add_rough_edits(a, b, edit edits, matching.up_to(rest, line), limit)
    rest.a.start = line.a.end
    rest.b.start = line.b.end
  }

  add_rough_edits(a, b, edit edits, rest, limit)
  Route { edits, is_rough: true }
}

// Adds the edits between a stretch's common beginning and end. All stretches share one allowance,
// of `limit` edits and then the legs, so that many of them take no longer than one.
fn add_rough_edits(
  a: Document,
  b: Document,
  edit edits: List<Both<Span>>,
  stretch: Both<Span>,
  limit: Size,
) {
  require matching.is_inside(a, b, stretch)

  var rest = stretch
  matching.trim_start(a, b, edit rest)
  matching.trim_end(a, b, edit rest)
  leg = min(limit, leg_edits)
  while not rest.a.is_empty() and not rest.b.is_empty() and edits.size < limit + max_legs * leg {
    edits.append(advance(a, b, edit rest, max(limit - edits.size, leg)))
  }

  if not (rest.a.is_empty() and rest.b.is_empty()) { edits.push(rest) }
}

// How far some number of edits can get. A diagonal is how many more of B's characters have been
// passed than of A's, and `passed` has the most of A's for each, from the lowest diagonal up.
type Front { passed: List<Size?> }

fn Front.edits(self) -> Size { @passed.size / 2 }

fn Front.on(self, diagonal: Int) -> Size? { try @passed.get(diagonal + @edits()) }

// Returns the edit that gets furthest along the diagonal, and how many of A's characters it passes.
fn Front.best_edit(self, diagonal: Int, rest: Both<Span>) -> (Edit, Size)? {
  var best: (Edit, Size)? = none
  for change in Edit.all {
    passed = (@on(diagonal + change.a - change.b) else continue) + change.a
    if passed > rest.a.size() or passed + diagonal > rest.b.size() { continue }
    if best is not some((_, furthest)) or passed > furthest { best = (change, passed) }
  }

  best
}

// Returns the fewest edits that reach the end of `rest`, or else `limit` edits that get furthest,
// and takes what they pass off `rest`.
fn advance(a: Document, b: Document, edit rest: Both<Span>, limit: Size) -> List<Both<Span>> {
  last_diagonal = rest.b.size() - rest.a.size()
  var fronts: List<Front> = [Front { passed: [0] }]
  for edits in 1..=limit {
    front = Front {
      passed: List.filled_by(2 * edits + 1, at => {
        (_, passed) = try fronts[edits - 1].best_edit(at - edits, rest)
        passed + count_matches(a, b, after(rest, passed, at - edits))
      }),
    }

    is_done = front.on(last_diagonal) == rest.a.size()
    fronts.push(front)
    if is_done { break }
  }

  (diagonal, passed) = fronts[fronts.size - 1].furthest()
  edits = trace_back(fronts, diagonal, rest)
  rest = after(rest, passed, diagonal)
  edits
}

// Returns the diagonal that has passed the most characters in all, and how many of them are A's.
fn Front.furthest(self) -> (Int, Size) {
  var reached = List<(Int, Size)>()
  for diagonal in -@edits()..=@edits() {
    if @on(diagonal) is some(passed) { reached.push((diagonal, passed)) }
  }

  reached.max_by(((diagonal, passed)) => 2 * passed + diagonal)
    else panic("until the end is reached, some edit can be made")
}

// Returns the edits that lead to a diagonal of the last front.
fn trace_back(fronts: [Front], last_diagonal: Int, rest: Both<Span>) -> List<Both<Span>> {
  var edits = List<Both<Span>>(), diagonal = last_diagonal
  for _, front in reverse fronts[..fronts.size - 1] {
    (change, passed) = front.best_edit(diagonal, rest) else panic("an edit led to this diagonal")
    next = after(rest, passed, diagonal)
    edits.push(Both {
      a: Span { start: next.a.start - change.a, end: next.a.start },
      b: Span { start: next.b.start - change.b, end: next.b.start },
    })

    diagonal += change.a - change.b
  }

  edits.reversed()
}

fn after(rest: Both<Span>, passed: Size, diagonal: Int) -> Both<Span> {
  Both {
    a: Span { start: rest.a.start + passed, end: rest.a.end },
    b: Span { start: rest.b.start + passed + diagonal, end: rest.b.end },
  }
}

// Counts the characters that match at the start of `rest`. Runs of whole characters that have the
// same bytes are cut alike, so it compares long runs at once, which repetitive text needs.
fn count_matches(a: Document, b: Document, rest: Both<Span>) -> Size {
  var count = 0, stride = 1, is_growing = true
  while stride > 0 {
    in_a = Span { start: rest.a.start + count, end: rest.a.start + count + stride }
    in_b = Span { start: rest.b.start + count, end: rest.b.start + count + stride }
    if in_a.end <= rest.a.end and in_b.end <= rest.b.end and a.bytes_of(in_a) == b.bytes_of(in_b) {
      count += stride
    } else {
      is_growing = false
    }

    stride = if is_growing { stride * 2 } else { stride / 2 }
  }

  count
}
