// Looks for the fewest edits that turn one run of characters into another, by Ukkonen's method.
import ./document { Document }
import ./partition { Span }
import ./sides { Both }

// An edit adds one of B's characters, drops one of A's, or replaces one of A's by one of B's.
table Edit | a: Size | b: Size {
  replace  | 1       | 1
  drop     | 1       | 0
  add      | 0       | 1
}

// `edits` has the characters that each edit takes, in order, and those between them match. `rest`
// has the characters that they didn't reach.
pub data Progress { edits: List<Both<Span>>, rest: Both<Span> }

// Returns the fewest edits that reach the end of `rest`, or else `limit` edits that get furthest.
// The two sides have to differ at the start.
pub fn find(a: Document, b: Document, rest: Both<Span>, limit: Size) -> Progress {
  last_diagonal = rest.b.size() - rest.a.size()
  var fronts: List<Front> = [Front { passed: [0] }]
  for edits in 1..=limit {
    front = Front {
      passed: List.filled_by(2 * edits + 1, at => {
        (_, passed) = try fronts[edits - 1].best_edit(at - edits, rest)
        passed + count_matches(a, b, after(rest, passed, at - edits))
      }),
    }

    is_done = front.on(last_diagonal) == rest.a.size()
    fronts.push(front)
    if is_done { break }
  }

  (diagonal, passed) = fronts[fronts.size - 1].furthest()
  Progress { edits: trace_back(fronts, diagonal, rest), rest: after(rest, passed, diagonal) }
}

// How far some number of edits can get. A diagonal is how many more of B's characters have been
// passed than of A's, and `passed` has the most of A's for each, from the lowest diagonal up.
type Front { passed: List<Size?> }

fn Front.edits(self) -> Size { @passed.size / 2 }

fn Front.on(self, diagonal: Int) -> Size? { try @passed.get(diagonal + @edits()) }

// Returns the edit that gets furthest along the diagonal, and how many of A's characters it passes.
fn Front.best_edit(self, diagonal: Int, rest: Both<Span>) -> (Edit, Size)? {
  var best: (Edit, Size)? = none
  for change in Edit.all {
    passed = (@on(diagonal + change.a - change.b) else continue) + change.a
    if passed > rest.a.size() or passed + diagonal > rest.b.size() { continue }
    if best is not some((_, furthest)) or passed > furthest { best = (change, passed) }
  }

  best
}

// Returns the diagonal that has passed the most characters in all, and how many of them are A's.
fn Front.furthest(self) -> (Int, Size) {
  var reached = List<(Int, Size)>()
  for diagonal in -@edits()..=@edits() {
    if @on(diagonal) is some(passed) { reached.push((diagonal, passed)) }
  }

  reached.max_by(((diagonal, passed)) => 2 * passed + diagonal)
    else panic("until the end is reached, some edit can be made")
}

// Returns the edits that lead to a diagonal of the last front.
fn trace_back(fronts: [Front], last_diagonal: Int, rest: Both<Span>) -> List<Both<Span>> {
  var edits = List<Both<Span>>(), diagonal = last_diagonal
  for _, front in reverse fronts[..fronts.size - 1] {
    (change, passed) = front.best_edit(diagonal, rest) else panic("an edit led to this diagonal")
    next = after(rest, passed, diagonal)
    edits.push(Both {
      a: Span { start: next.a.start - change.a, end: next.a.start },
      b: Span { start: next.b.start - change.b, end: next.b.start },
    })

    diagonal += change.a - change.b
  }

  edits.reversed()
}

fn after(rest: Both<Span>, passed: Size, diagonal: Int) -> Both<Span> {
  Both {
    a: Span { start: rest.a.start + passed, end: rest.a.end },
    b: Span { start: rest.b.start + passed + diagonal, end: rest.b.end },
  }
}

// Counts the characters that match at the start of `rest`. Runs of whole characters that have the
// same bytes are cut alike, so it compares long runs at once, which repetitive text needs.
fn count_matches(a: Document, b: Document, rest: Both<Span>) -> Size {
  var count = 0, stride = 1, is_growing = true
  while stride > 0 {
    in_a = Span { start: rest.a.start + count, end: rest.a.start + count + stride }
    in_b = Span { start: rest.b.start + count, end: rest.b.start + count + stride }
    if in_a.end <= rest.a.end and in_b.end <= rest.b.end and a.bytes_of(in_a) == b.bytes_of(in_b) {
      count += stride
    } else {
      is_growing = false
    }

    stride = if is_growing { stride * 2 } else { stride / 2 }
  }

  count
}
