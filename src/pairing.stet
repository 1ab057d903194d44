// The grid that two inputs share. A slot has a code point of each, or a gap for one of them, and is
// in the same row and columns of every band.
import ./document { Document }
import ./layout
import ./lineup { Difference }
import ./partition { Partition, Span }
import ./sides { Both, Side }

// The numbers are small because there's a slot for each code point.
pub data Slot {
  before: Both<u32>,  // how many of each input's code points are in earlier slots
  width: u8,
  is_different: Bool,
  has_line_feed: Bool,

  // Each character is paired with one of the other input's, or with nothing, and the pair takes as
  // many slots as the longer has code points.
  starts_pair: Bool,
}

pub type Pairing {
  pub readonly slots: List<Slot> = [],
  totals: Both<Size> = Both { a: 0, b: 0 },  // how many of each input's code points have a slot
}

pub fn Pairing.new(a: Document, b: Document, differences: [Difference]) -> Pairing {
  var pairing = Pairing {}, done = Both<Size> { a: 0, b: 0 }
  for difference in differences {
    pairing.add_run(a, b, done, Both { a: difference.a.start, b: difference.b.start }, false)
    done = Both { a: difference.a.end, b: difference.b.end }
    pairing.add_run(a, b, Both { a: difference.a.start, b: difference.b.start }, done, true)
  }

  pairing.add_run(a, b, done, Both { a: a.characters.count(), b: b.characters.count() }, false)
  pairing
}

// Pairs the characters from `start` up to `end`, from the left, and then each pair's code points.
fn Pairing.add_run(
  edit self,
  a: Document,
  b: Document,
  start: Both<Size>,
  end: Both<Size>,
  is_different: Bool,
) {
  for pair in 1..=max(end.a - start.a, end.b - start.b) {
    pair_end = Both {
      a: a.characters.edges[min(start.a + pair, end.a)],
      b: b.characters.edges[min(start.b + pair, end.b)],
    }

    var starts_pair = true
    while @totals.a < pair_end.a or @totals.b < pair_end.b {
      before = Both { a: u32(@totals.a), b: u32(@totals.b) }
      var slot = Slot { before, width: 0, is_different, has_line_feed: false, starts_pair }
      if @totals.a < pair_end.a { slot.put(a, edit @totals.a) }
      if @totals.b < pair_end.b { slot.put(b, edit @totals.b) }
      @slots.push(slot)
      starts_pair = false
    }
  }
}

// Puts an input's next code point in the slot.
fn Slot.put(edit self, document: Document, edit next: Size) {
  require next < document.code_points.count()

  @width = max(@width, u8(layout.slot_width(document, next)))
  if document.char(next) == '\n' { @has_line_feed = true }
  next += 1
}

// Returns how many of that side's code points are before a slot.
fn Pairing.count_before(self, side: Side, slot: Size) -> Size {
  require slot <= @slots.size

  if slot < @slots.size { @slots[slot].before.of(side) } else { @totals.of(side) }
}

// Returns that side's code points in these slots.
pub fn Pairing.code_points(self, side: Side, slots: Span) -> Span {
  require slots.start <= slots.end <= @slots.size

  Span { start: @count_before(side, slots.start), end: @count_before(side, slots.end) }
}

pub fn Pairing.slot_of(self, side: Side, code_point: Size) -> Size {
  require code_point < @totals.of(side)

  @slots.partition_point(slot => slot.before.of(side) <= code_point) - 1
}

// The columns that the slots from `start` up to `end` take.
spec fn slots_width(slots: [Slot], start: Int, end: Int) -> Int {
  if start < 0 or end <= start or end > slots.size { return 0 }
  slots_width(slots, start, end - 1) + slots[end - 1].width
}

// Whether no row is wider than `columns`.
pub spec fn rows_fit(slots: [Slot], edges: [Size], columns: Int) -> Bool {
  every row in 0..edges.size - 1 { slots_width(slots, edges[row], edges[row + 1]) <= columns }
}

// Cuts the slots into rows of at most `columns`. A line feed in either input ends a row, and a pair
// is split only if it's wider than a whole row.
pub fn Pairing.wrap(self, columns: Size) -> Partition {
  require columns >= layout.widest_slot
  claim result.total() == @slots.size and rows_fit(@slots, result.edges, columns)

  var rows = Partition.new()
  while rows.total() < @slots.size { rows.cut_at(@row_end(rows.total(), columns)) }
  rows
}

// Returns the slot after the row that begins with the slot `start`.
fn Pairing.row_end(self, start: Size, columns: Size) -> Size {
  require start < @slots.size and columns >= layout.widest_slot
  claim result <= @slots.size and slots_width(@slots, start, result) <= columns

  var used = 0, pair_start = start, has_line_feed = false
  for next in start..@slots.size {
    slot = @slots[next]
    if slot.starts_pair and has_line_feed { return next }
    if slot.starts_pair { pair_start = next }
    used += slot.width
    if used > columns {
      return if pair_start > start { pair_start } else { next }
    }

    if slot.has_line_feed { has_line_feed = true }
  }

  @slots.size
}
