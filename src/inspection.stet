// The program's state when it shows one input. This module knows nothing about the terminal.
import ./cursor { Direction }
import ./document { Document }
import ./grid { widest_slot }
import ./input { Input, Move }
import ./rows { Rows }

pub type Inspection { pub readonly input: Input, pub readonly rows: Rows<Document> }
  claim @rows.grid.value == @input.document.value
  claim @rows.wrapped.total() == @input.document.code_points.count()

pub fn Inspection.new(name: Str, take bytes: List<u8>) -> Inspection {
  claim result.input.document.bytes == old bytes

  input = Input.new(name, bytes)
  rows = Rows.new(input.document)
  Inspection { input, rows }
}

pub fn Inspection.fit(edit self, columns: Size) {
  require columns >= widest_slot
  claim @rows.columns == columns and @input.cursor == old @input.cursor

  @rows.fit(columns)
}

pub fn Inspection.apply(edit self, move: Move) {
  require not @input.is_empty()

  @input.apply(move)
}

pub fn Inspection.cursor_row(self) -> Size {
  require not @input.is_empty()

  @rows.row_of(@input.code_point())
}

// Moves to the start of the row that's `height` rows away, or to that end of the file.
pub fn Inspection.turn_page(edit self, direction: Direction, height: Size) {
  require not @input.is_empty() and height > 0
  claim @cursor_row() == match direction {
    :back => max((old self).cursor_row() - height, 0)
    :forward => min((old self).cursor_row() + height, @rows.count() - 1)
  }

  // No row falls between what was shown and what's shown now.
  spec before = (old @rows).visible((old self).cursor_row(), height)
  claim @rows.visible(@cursor_row(), height).start <= before.end
  claim before.start <= @rows.visible(@cursor_row(), height).end

  row = @rows.page_from(@cursor_row(), direction, height) else return @input.go_to_end(direction)
  @input.go_to_code_point(@rows.slots(row).start)
}
