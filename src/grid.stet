// A grid puts each code point in a slot. A slot is in the same row and columns of every band, which
// is what keeps the bands in line. One input is its own grid, and two share a Pairing.
import ./document { Document }
import ./partition { Span }
import ./sides { Side }

// A divider, and four bytes with spaces between them.
pub const widest_slot = 12

// A group is the slots of one character, or of a pair of them.
pub trait Grid: Owned {
  slot_count(self) -> Size uses nothing

  // Returns the columns that a slot takes, including the divider on its left.
  slot_width(self, slot: Size) -> Size uses nothing
    require slot < @slot_count()
    claim result <= widest_slot

  // Returns the first slot of this one's group, looking no further back than `earliest`.
  group_start(self, slot: Size, earliest: Size) -> Size uses nothing
    require earliest <= slot < @slot_count()
    claim earliest <= result <= slot

  // If the slot has a line feed, returns the slot after its group.
  line_end(self, slot: Size) -> Size? uses nothing
    require slot < @slot_count()
    claim if result is some(end) { slot < end <= @slot_count() }

  // Returns that side's code points in these slots. A slot that has none of them is a gap.
  code_points_in(self, side: Side, slots: Span) -> Span uses nothing
    require slots.start <= slots.end <= @slot_count()

  is_different(self, slot: Size) -> Bool uses nothing
    require slot < @slot_count()
}

// Slot n has code point n, so nothing has to be stored.
pub Document is Grid {
  fn slot_count(self) -> Size { @code_points.count() }

  fn slot_width(self, slot: Size) -> Size {
    claim result >= 3 * @code_points.span(slot).size()

    code_point_width(self, slot)
  }

  fn group_start(self, slot: Size, earliest: Size) -> Size {
    max(@character_around(slot).start, earliest)
  }

  fn line_end(self, slot: Size) -> Size? {
    if @char(slot) == '\n' { slot + 1 } else { none }
  }

  fn code_points_in(self, _side: Side, slots: Span) -> Span { slots }

  fn is_different(self, _slot: Size) -> Bool { false }
}

// Returns the columns that a code point needs, including the divider on its left.
pub fn code_point_width(document: Document, code_point: Size) -> Size {
  require code_point < document.code_points.count()
  claim result <= widest_slot

  // There's room for each byte's two digits, and for a divider or a space before them.
  spec own = document.code_points.span(code_point)
  claim result >= 3 * (own.end - own.start)

  bytes = document.code_points.span(code_point)
  hex_width = 3 * (bytes.end - bytes.start) - 1
  label = if document.value(code_point) is :valid(_) { "U+0000" } else { "truncated" }
  1 + max(hex_width, label.size)
}
