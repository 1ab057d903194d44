// Wraps a grid's slots into rows, and says which rows are in view.
import ./cursor { Direction }
import ./grid { Grid, widest_slot }
import ./partition { Partition, Span }

// The rows are wrapped to this width until the screen's is known.
const first_columns = 80

// The rows are kept until the width changes, since wrapping reads the whole grid. The large parts
// are frozen because the state is copied at every key.
pub type Rows<G: Grid> {
  pub readonly grid: Frozen<G>,
  pub readonly wrapped: Frozen<Partition>,  // of the slots
  pub readonly columns: Size,
}
  claim @columns >= widest_slot and @wrapped.value == wrap(@grid.value, @columns)
  claim @wrapped.total() == @grid.slot_count() and rows_fit(@grid.value, @wrapped.edges, @columns)

pub fn Rows.new(take grid: Frozen<G>) -> Rows<G> {
  wrapped = Frozen.of(wrap(grid.value, first_columns))
  Rows { grid, wrapped, columns: first_columns }
}

// Wraps the rows to `columns`, unless they already are.
pub fn Rows.fit(edit self, columns: Size) {
  require columns >= widest_slot

  // Whatever widths came before, the rows are those for this one.
  claim @wrapped.value == wrap(@grid.value, columns)
  claim rows_fit(@grid.value, @wrapped.edges, columns)

  if columns == @columns { return }
  @wrapped = Frozen.of(wrap(@grid.value, columns))
  @columns = columns
}

pub fn Rows.count(self) -> Size { @wrapped.count() }

pub fn Rows.slots(self, row: Size) -> Span {
  require row < @count()

  @wrapped.span(row)
}

pub fn Rows.row_of(self, slot: Size) -> Size {
  require slot < @wrapped.total()

  @wrapped.piece_of(slot)
}

// Returns the rows that a band `height` rows tall shows. They keep `row` in the middle, where the
// ends of the file allow.
pub fn Rows.visible(self, row: Size, height: Size) -> Span {
  require row < @count() and height > 0
  claim result.has(row) and result.end <= @count()
  claim result.end - result.start == min(height, @count())

  start = (row - (height - 1) / 2).clamp(0, max(@count() - height, 0))
  Span { start, end: min(start + height, @count()) }
}

// Returns the row that's a page of `height` rows away from `row`, if there is one.
pub fn Rows.page_from(self, row: Size, direction: Direction, height: Size) -> Size? {
  target = row + if direction is :forward { height } else { -height }
  if 0 <= target < @count() { target } else { none }
}

// The columns that the slots from `start` up to `end` take.
spec fn slots_width<G: Grid>(grid: G, start: Int, end: Int) -> Int {
  if start < 0 or end <= start or end > grid.slot_count() { return 0 }
  slots_width(grid, start, end - 1) + grid.slot_width(end - 1)
}

// Whether no row is wider than `columns`.
spec fn rows_fit<G: Grid>(grid: G, edges: [Size], columns: Int) -> Bool {
  every row in 0..edges.size - 1 { slots_width(grid, edges[row], edges[row + 1]) <= columns }
}

// Cuts the slots into rows of at most `columns`. A line feed ends a row, so that two lines can be
// compared one above the other. A group is split only if it's wider than a whole row.
fn wrap<G: Grid>(grid: G, columns: Size) -> Partition {
  require columns >= widest_slot
  claim result.total() == grid.slot_count()
  claim rows_fit(grid, result.edges, columns)

  var rows = Partition.new()
  while rows.total() < grid.slot_count() { rows.cut_at(row_end(grid, rows.total(), columns)) }
  rows
}

// Returns the slot after the row that begins with the slot `start`.
fn row_end<G: Grid>(grid: G, start: Size, columns: Size) -> Size {
  require start < grid.slot_count() and columns >= widest_slot
  claim start < result <= grid.slot_count()
  claim slots_width(grid, start, result) <= columns

  var used = 0, next = start, end = grid.slot_count()
  while next < end {
    invariant used == slots_width(grid, start, next)

    // The row may go back to where a group starts, so each earlier end has to fit too.
    invariant every earlier in start..=next { slots_width(grid, start, earlier) <= columns }

    used += grid.slot_width(next)
    if used > columns {
      group = grid.group_start(next, start)
      return if group > start { group } else { next }
    }

    end = grid.line_end(next) else end
    next += 1
  }

  next
}
