// Lines up what has too many edits for the exact search.
import ./anchors
import ./document { Document }
import ./matching
import ./partition { Span }
import ./search { Progress }
import ./sides { Both }

// It goes by lines only in up to this many bytes, since it has to keep a copy of each line.
const max_anchored_bytes = 1024 * 1024

// It searches in a number of short legs, each from the furthest place that was reached.
const leg_edits = 200
const max_legs = 500

// Returns the mismatches in `part`. `attempt` is how far the exact search got with `limit` edits.
pub fn find(
  a: Document,
  b: Document,
  part: Both<Span>,
  attempt: Progress,
  limit: Size,
) -> List<Both<Span>> {
  if matching.most_bytes(a, b, part) <= max_anchored_bytes {
    // The attempt may have lost its way in a long block, so lines are a better guide.
    lines = anchors.find(a, b, part)
    if not lines.is_empty() { return between_lines(a, b, part, lines, limit) }
  }

  var mismatches = attempt.edits
  add_stretch(a, b, edit mismatches, attempt.rest, limit)
  mismatches
}

// Returns the mismatches in the stretches of `part` that these matched lines leave.
fn between_lines(
  a: Document,
  b: Document,
  part: Both<Span>,
  lines: [Both<Span>],
  limit: Size,
) -> List<Both<Span>> {
  var mismatches = List<Both<Span>>(), rest = part
  for line in lines {
    add_stretch(a, b, edit mismatches, matching.up_to(rest, line), limit)
    rest.a.start = line.a.end
    rest.b.start = line.b.end
  }

  add_stretch(a, b, edit mismatches, rest, limit)
  mismatches
}

// Adds the mismatches between a stretch's common beginning and end. All stretches share one
// allowance, of `limit` and then the legs, so that many of them take no longer than one. Once it's
// used up, what's left of a stretch is one mismatch.
fn add_stretch(
  a: Document,
  b: Document,
  edit mismatches: List<Both<Span>>,
  stretch: Both<Span>,
  limit: Size,
) {
  require matching.is_inside(a, b, stretch)

  var rest = stretch
  matching.trim_start(a, b, edit rest)
  matching.trim_end(a, b, edit rest)
  leg = min(limit, leg_edits)
  allowance = limit + max_legs * leg
  while not rest.a.is_empty() and not rest.b.is_empty() and mismatches.size < allowance {
    progress = search.find(a, b, rest, max(limit - mismatches.size, leg))
    rest = progress.rest
    mismatches.append(progress.edits)
  }

  if not (rest.a.is_empty() and rest.b.is_empty()) { mismatches.push(rest) }
}
