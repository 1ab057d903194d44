// Chooses between the exact search and a rough lineup. Either only proposes a route:
// src/lineup.stet decides which characters match.
import ./document { Document }
import ./matching
import ./partition { Span }
import ./rough
import ./search
import ./sides { Both }

// The mismatches are in order, and the characters between them match. Each is one edit, or else a
// whole run that wasn't searched.
pub data Route { mismatches: List<Both<Span>>, is_rough: Bool }

// A route is exact up to this many edits, in up to this many bytes.
pub const exact_edits = 2000
const exact_bytes = 1024 * 1024

// `part` has the characters to line up, which differ at the start. If one side has none, there's
// nothing to propose.
pub fn Route.new(a: Document, b: Document, part: Both<Span>, max_edits: Size) -> Route {
  if part.a.is_empty() or part.b.is_empty() { return Route { mismatches: [], is_rough: false } }

  // The time can grow as the edits times the bytes, so a larger part is allowed fewer edits.
  limit = max_edits * exact_bytes / max(matching.most_bytes(a, b, part), exact_bytes)
  attempt = search.find(a, b, part, limit)
  if attempt.rest.a.is_empty() and attempt.rest.b.is_empty() {
    return Route { mismatches: attempt.edits, is_rough: false }
  }

  Route { mismatches: rough.find(a, b, part, attempt, limit), is_rough: true }
}
