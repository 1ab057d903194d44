// The program's state when it compares two inputs. This module knows nothing about the terminal.
import ./causes { Cause }
import ./cursor { Cursor, Direction }
import ./document { Document }
import ./grid { Grid }
import ./input { Input, Move }
import ./layout
import ./lineup { Difference, Lineup }
import ./partition { Partition, Span }
import ./sides { Both, Side }

// What's said of a difference: the line where it begins in each input, from 1, and its cause.
pub data Account { lines: Both<Size>, cause: Cause? }

// The large parts are frozen because the state is copied at every key.
pub type Comparison {
  pub readonly inputs: Both<Input>,

  // The input whose cursor is the user's.
  pub readonly side: Side = :a,
  pub readonly lineup: Frozen<Lineup>,

  // There's one for each difference. They're worked out once, since a difference can be as long as
  // the file.
  pub readonly accounts: Frozen<List<Account>>,
  pub readonly grid: Frozen<Grid>,

  // The grid's slots, wrapped to `columns`.
  pub readonly rows: Frozen<Partition>,
  columns: Size,
}

pub fn Comparison.new(take a: Input, take b: Input) -> Comparison {
  lineup = Lineup.new(a.document, b.document)
  accounts = account_for(a.document, b.document, lineup.differences)
  grid = Grid.new(a.document, b.document, lineup.differences)
  rows = grid.wrap(layout.first_columns)
  var comparison = Comparison {
    inputs: Both { a, b },
    lineup: Frozen.of(lineup),
    accounts: Frozen.of(accounts),
    grid: Frozen.of(grid),
    rows: Frozen.of(rows),
    columns: layout.first_columns,
  }

  if not comparison.is_identical() { comparison.go_to_difference(0) }
  comparison
}

fn account_for(a: Document, b: Document, differences: [Difference]) -> List<Account> {
  var accounts = List<Account>()
  var lines = Both<Size> { a: 1, b: 1 }, counted = Both<Size> { a: 0, b: 0 }
  for difference in differences {
    offsets = Both { a: a.offset_of(difference.a.start), b: b.offset_of(difference.b.start) }
    lines.a += a.bytes[counted.a..offsets.a].count(byte => byte == '\n')
    lines.b += b.bytes[counted.b..offsets.b].count(byte => byte == '\n')
    counted = offsets
    cause = causes.find(a.bytes_of(difference.a), b.bytes_of(difference.b))
    accounts.push(Account { lines, cause })
  }

  accounts
}

pub fn Comparison.is_identical(self) -> Bool { @lineup.differences.is_empty() }

// Returns the input that the cursor is in.
pub fn Comparison.input(self) -> read Input { @inputs.of(@side) }

// Whether both inputs are empty, since otherwise the cursor is in one that isn't.
pub fn Comparison.is_empty(self) -> Bool { @input().is_empty() }

// Returns the character that the cursor is in.
fn Comparison.character(self) -> Size {
  require not @is_empty()

  @input().document.piece_at(:characters, @input().cursor.offset)
}

// Returns the difference that the cursor is in.
pub fn Comparison.difference(self) -> Size? {
  require not @is_empty()

  @lineup.difference_at(@side, @character())
}

pub fn Comparison.apply(edit self, move: Move) {
  require not @is_empty()

  @inputs.of(@side).apply(move)
}

// Moves to the next or the previous difference, if there are any.
pub fn Comparison.jump(edit self, direction: Direction) {
  require not @is_empty()

  if @is_identical() { return }
  @go_to_difference(@lineup.nearest(@side, @character(), direction))
}

fn Comparison.go_to_difference(edit self, index: Size) {
  require index < @lineup.differences.size

  difference = @lineup.differences[index]
  side = if difference.of(@side).is_empty() { @side.other() } else { @side }
  @go_to(side, @inputs.of(side).document.offset_of(difference.of(side).start))
}

// Moves to the place in the other input that's lined up with the cursor.
pub fn Comparison.switch_input(edit self) {
  require not @is_empty()

  other = @inputs.of(@side.other()).document
  if other.bytes.is_empty() { return }
  offset = if @difference() is some(index) {
    // An empty side starts at the character after its gap, unless the input ends there.
    start = @lineup.differences[index].of(@side.other()).start
    other.offset_of(min(start, other.characters.count() - 1))
  } else {
    inside = @input().cursor.offset - @input().document.offset_of(@character())
    other.offset_of(@lineup.match_of(@side, @character())) + inside
  }

  @go_to(@side.other(), offset)
}

// Moves to a byte of either input, and keeps the band.
fn Comparison.go_to(edit self, side: Side, offset: Size) {
  require offset < @inputs.of(side).document.bytes.size

  cursor = Cursor { band: @input().cursor.band, offset }
  @inputs.of(side).go_to(cursor)
  @side = side
}

// Wraps the rows to `columns`, unless they already are.
pub fn Comparison.fit(edit self, columns: Size) {
  require columns >= layout.widest_slot

  if columns == @columns { return }
  @rows = Frozen.of(@grid.wrap(columns))
  @columns = columns
}

// Returns the row of one of the code points in the cursor's input.
fn Comparison.row_of(self, code_point: Size) -> Size {
  @rows.piece_of(@grid.slot_of(@side, code_point))
}

// Returns the code points that the cursor's input has in a row.
fn Comparison.in_row(self, row: Size) -> Span { @grid.code_points(@side, @rows.span(row)) }

// Returns the rows that a band shows, if it has room for `height` of each input's.
pub fn Comparison.visible_rows(self, height: Size) -> Span {
  require not @is_empty() and height > 0

  layout.visible_rows(@rows.count(), height, @row_of(@input().code_point()))
}

// Moves to the start of the row that's `height` rows away, or to that end of the input. If that row
// is all gap, it stops at the input's furthest row on the way, or else goes on to its next one.
pub fn Comparison.turn_page(edit self, direction: Direction, height: Size) {
  require not @is_empty() and height > 0

  from = @row_of(@input().code_point())
  to = from + if direction is :forward { height } else { -height }
  if not 0 <= to < @rows.count() { return @apply(:go_to_end(direction)) }
  target = match direction {
    :back => min(@in_row(to).start, @in_row(from).start - 1)
    :forward => max(@in_row(to).end - 1, @in_row(from).end)
  }

  if not 0 <= target < @input().document.code_points.count() {
    return @apply(:go_to_end(direction))
  }

  start = @in_row(@row_of(target)).start
  @inputs.of(@side).go_to_code_point(start)
}
