// Pairs the code points of two inputs, so that they share a grid. A slot has a code point of each,
// or a gap for one of them.
import ./document { Document }
import ./grid { Grid, code_point_width, widest_slot }
import ./lineup { Difference }
import ./partition { Partition, Span }
import ./sides { Both, Side }

type Width = u8 where it <= widest_slot

// The numbers are small because there's a slot for each code point.
data Slot {
  before: Both<u32>,  // how many of each input's code points are in earlier slots
  width: Width,
  is_different: Bool,
  has_line_feed: Bool,

  // Each character is paired with one of the other input's, or with nothing, and the pair takes as
  // many slots as the longer has code points.
  starts_pair: Bool,
}

pub type Pairing {
  slots: List<Slot> = [],
  totals: Both<Size> = Both { a: 0, b: 0 },  // how many of each input's code points have a slot
}

pub fn Pairing.new(a: Document, b: Document, differences: [Difference]) -> Pairing {
  var pairing = Pairing {}, done = Both<Size> { a: 0, b: 0 }
  for difference in differences {
    pairing.add_run(a, b, done, Both { a: difference.a.start, b: difference.b.start }, false)
    done = Both { a: difference.a.end, b: difference.b.end }
    pairing.add_run(a, b, Both { a: difference.a.start, b: difference.b.start }, done, true)
  }

  pairing.add_run(a, b, done, Both { a: a.characters.count(), b: b.characters.count() }, false)
  pairing
}

// Pairs the characters from `start` up to `end`, from the left, and then each pair's code points.
fn Pairing.add_run(
  edit self,
  a: Document,
  b: Document,
  start: Both<Size>,
  end: Both<Size>,
  is_different: Bool,
) {
  for pair in 1..=max(end.a - start.a, end.b - start.b) {
    pair_end = Both {
      a: a.characters.edges[min(start.a + pair, end.a)],
      b: b.characters.edges[min(start.b + pair, end.b)],
    }

    var starts_pair = true
    while @totals.a < pair_end.a or @totals.b < pair_end.b {
      before = Both { a: u32(@totals.a), b: u32(@totals.b) }
      var slot = Slot { before, width: 0, is_different, has_line_feed: false, starts_pair }
      if @totals.a < pair_end.a { slot.put(a, edit @totals.a) }
      if @totals.b < pair_end.b { slot.put(b, edit @totals.b) }
      @slots.push(slot)
      starts_pair = false
    }
  }
}

// Puts an input's next code point in the slot.
fn Slot.put(edit self, document: Document, edit next: Size) {
  require next < document.code_points.count()

  @width = max(@width, u8(code_point_width(document, next)))
  if document.char(next) == '\n' { @has_line_feed = true }
  next += 1
}

// Returns how many of that side's code points are before a slot.
fn Pairing.count_before(self, side: Side, slot: Size) -> Size {
  require slot <= @slots.size

  if slot < @slots.size { @slots[slot].before.of(side) } else { @totals.of(side) }
}

pub fn Pairing.slot_of(self, side: Side, code_point: Size) -> Size {
  require code_point < @totals.of(side)

  @slots.partition_point(slot => slot.before.of(side) <= code_point) - 1
}

// A line feed in either input ends the line of both.
pub Pairing is Grid {
  fn slot_count(self) -> Size { @slots.size }

  fn slot_width(self, slot: Size) -> Size { @slots[slot].width }

  fn group_start(self, slot: Size, earliest: Size) -> Size {
    var start = slot
    while start > earliest and not @slots[start].starts_pair { start -= 1 }
    start
  }

  fn line_end(self, slot: Size) -> Size? {
    if not @slots[slot].has_line_feed { return none }
    var end = slot + 1
    while end < @slots.size and not @slots[end].starts_pair { end += 1 }
    end
  }

  fn code_points_in(self, side: Side, slots: Span) -> Span {
    Span { start: @count_before(side, slots.start), end: @count_before(side, slots.end) }
  }

  fn is_different(self, slot: Size) -> Bool { @slots[slot].is_different }
}
