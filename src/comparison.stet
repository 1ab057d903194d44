// The program's state when it compares two inputs. This module knows nothing about the terminal.
import ./causes { Cause }
import ./cursor { Cursor, Direction }
import ./document { Document }
import ./grid { widest_slot }
import ./input { Input, Move }
import ./lineup { Difference, Lineup }
import ./pairing { Pairing }
import ./partition { Span }
import ./rows { Rows }
import ./sides { Both, Side }

// What's said of a difference: the line where it begins in each input, from 1, and its cause.
pub data Account { lines: Both<Size>, cause: Cause? }

// The large parts are frozen because the state is copied at every key.
pub type Comparison {
  pub readonly inputs: Both<Input>,

  // The input whose cursor is the user's.
  pub readonly side: Side,
  pub readonly lineup: Frozen<Lineup>,

  // There's one for each difference. They're worked out once, since a difference can be as long as
  // the file.
  pub readonly accounts: Frozen<List<Account>>,
  pub readonly rows: Rows<Pairing>,
}
  claim lineup.lines_up(@inputs.a.document, @inputs.b.document, @lineup.differences)
  claim (@lineup.differences.size == 0) == (@inputs.a.document.bytes == @inputs.b.document.bytes)

  // The cursor is in an input that has something in it, if either does.
  claim @inputs.of(@side).document.bytes.size > 0 or @lineup.differences.size == 0

pub fn Comparison.new(take a: Input, take b: Input) -> Comparison {
  claim result.inputs.a.document == old a.document and result.inputs.b.document == old b.document

  found = Lineup.new(a.document, b.document)
  proof if found.differences.size == 0 {
    lineup.same_so_far(a.document, b.document, a.document.characters.count())
  }

  accounts = account_for(a.document, b.document, found.differences)
  rows = Rows.new(Frozen.of(Pairing.new(a.document, b.document, found.differences)))
  side: Side = if a.is_empty() and not b.is_empty() { :b } else { :a }
  var comparison = Comparison {
    inputs: Both { a, b },
    side,
    lineup: Frozen.of(found),
    accounts: Frozen.of(accounts),
    rows,
  }

  if not comparison.is_identical() { comparison.go_to_difference(0) }
  comparison
}

fn account_for(a: Document, b: Document, differences: [Difference]) -> List<Account> {
  var accounts = List<Account>()
  var lines = Both<Size> { a: 1, b: 1 }, counted = Both<Size> { a: 0, b: 0 }
  for difference in differences {
    offsets = Both { a: a.offset_of(difference.a.start), b: b.offset_of(difference.b.start) }
    lines.a += a.bytes[counted.a..offsets.a].count(byte => byte == '\n')
    lines.b += b.bytes[counted.b..offsets.b].count(byte => byte == '\n')
    counted = offsets
    cause = causes.find(a.bytes_of(difference.a), b.bytes_of(difference.b))
    accounts.push(Account { lines, cause })
  }

  accounts
}

pub fn Comparison.is_identical(self) -> Bool {
  claim result == (@inputs.a.document.bytes == @inputs.b.document.bytes)

  @lineup.differences.is_empty()
}

// Returns the input that the cursor is in.
pub fn Comparison.input(self) -> read Input { @inputs.of(@side) }

pub fn Comparison.is_empty(self) -> Bool {
  claim result == (@inputs.a.is_empty() and @inputs.b.is_empty())

  @input().is_empty()
}

// Returns the character that the cursor is in.
fn Comparison.character(self) -> Size {
  require not @is_empty()

  @input().document.piece_at(:characters, @input().cursor.offset)
}

fn Comparison.byte_in_character(self) -> Size {
  require not @is_empty()

  @input().cursor.offset - @input().document.offset_of(@character())
}

// Returns the difference that the cursor is in.
pub fn Comparison.difference(self) -> Size? {
  require not @is_empty()

  @lineup.difference_at(@side, @character())
}

pub fn Comparison.apply(edit self, move: Move) {
  require not @is_empty()

  @inputs.of(@side).apply(move)
}

// Moves to the next or the previous difference, if there are any.
pub fn Comparison.jump(edit self, direction: Direction) {
  require not @is_empty()
  claim @input().cursor.band == (old self).input().cursor.band

  // It lands in the nearest difference that way.
  claim if @lineup.differences.size > 0 {
    @difference() == @lineup.nearest(old @side, (old self).character(), direction)
  }

  claim if @lineup.differences.size == 0 {
    @side == old @side and @input().cursor == (old self).input().cursor
  }

  if @is_identical() { return }
  @go_to_difference(@lineup.nearest(@side, @character(), direction))
}

fn Comparison.go_to_difference(edit self, index: Size) {
  require index < @lineup.differences.size
  claim @input().cursor.band == (old self).input().cursor.band

  // It lands on the first character, and changes input only if this side is empty.
  claim (@side == old @side) == not @lineup.differences[index].of(old @side).is_empty()
  claim not @is_empty() and @character() == @lineup.differences[index].of(@side).start
  claim @difference() == index

  difference = @lineup.differences[index]
  side = if difference.of(@side).is_empty() { @side.other() } else { @side }
  @go_to(side, @inputs.of(side).document.offset_of(difference.of(side).start))
}

// Moves to the place in the other input that's lined up with the cursor.
pub fn Comparison.switch_input(edit self) {
  require not @is_empty()
  claim @input().cursor.band == (old self).input().cursor.band
  claim (@side == old @side) == @inputs.of((old @side).other()).is_empty()

  // From a matched character, it goes to the same byte of a character that has the same bytes.
  claim if (old self).difference() is none {
    @input().document.character(@character())
        == (old self).input().document.character((old self).character())
      and @byte_in_character() == (old self).byte_in_character()
  }

  other = @inputs.of(@side.other()).document
  if other.bytes.is_empty() { return }
  offset = if @difference() is some(index) {
    // An empty side starts at the character after its gap, unless the input ends there.
    start = @lineup.differences[index].of(@side.other()).start
    other.offset_of(min(start, other.characters.count() - 1))
  } else {
    proof lineup.finds_match(@inputs.a.document, @inputs.b.document, @lineup, @side, @character())
    twin = @lineup.match_of(@side, @character())
    prove other.character(twin) == @input().document.character(@character())
    other.offset_of(twin) + @byte_in_character()
  }

  @go_to(@side.other(), offset)
}

// Moves to a byte of either input, and keeps the band.
fn Comparison.go_to(edit self, side: Side, offset: Size) {
  require offset < @inputs.of(side).document.bytes.size

  cursor = Cursor { band: @input().cursor.band, offset }
  @inputs.of(side).go_to(cursor)
  @side = side
}

pub fn Comparison.fit(edit self, columns: Size) {
  require columns >= widest_slot
  claim @rows.columns == columns
  claim @side == old @side and @input().cursor == (old self).input().cursor

  @rows.fit(columns)
}

// Returns the row of one of the code points in the cursor's input.
fn Comparison.row_of(self, code_point: Size) -> Size {
  @rows.row_of(@rows.grid.slot_of(@side, code_point))
}

// Returns the code points that the cursor's input has in a row.
fn Comparison.in_row(self, row: Size) -> Span { @rows.grid.code_points_in(@side, @rows.slots(row)) }

pub fn Comparison.cursor_row(self) -> Size {
  require not @is_empty()

  @row_of(@input().code_point())
}

// Moves to the start of the row that's `height` rows away, or to that end of the input. If that row
// is all gap, it stops at the input's furthest row on the way, or else goes on to its next one.
pub fn Comparison.turn_page(edit self, direction: Direction, height: Size) {
  require not @is_empty() and height > 0

  from = @cursor_row()
  to = @rows.page_from(from, direction, height) else return @apply(:go_to_end(direction))
  target = match direction {
    :back => min(@in_row(to).start, @in_row(from).start - 1)
    :forward => max(@in_row(to).end - 1, @in_row(from).end)
  }

  if not 0 <= target < @input().document.code_points.count() {
    return @apply(:go_to_end(direction))
  }

  start = @in_row(@row_of(target)).start
  @inputs.of(@side).go_to_code_point(start)
}
