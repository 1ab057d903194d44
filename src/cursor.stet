// Where the user is in a document that isn't empty, and what that selects.
import ./document { Band, Document }
import ./partition { Span }

// The cursor is always on a byte, even in the other bands. So switching bands and switching back
// returns to the same place.
pub data Cursor { band: Band, offset: Size }

pub type Direction = back | forward

// `linked` is for a piece of another band that shares bytes with the selected one.
pub type Light = off | linked | selected

pub fn Cursor.piece(self, document: Document) -> Size {
  require @offset < document.bytes.size

  document.piece_at(@band, @offset)
}

// Returns the bytes of the selected piece.
pub fn Cursor.selection(self, document: Document) -> Span {
  require @offset < document.bytes.size

  document.span(@band, @piece(document))
}

// Moves to the next or the previous piece of the band, if there is one.
pub fn Cursor.step(edit self, document: Document, direction: Direction) {
  require @offset < document.bytes.size
  claim @band == old @band and @offset < document.bytes.size
  claim @piece(document) == match direction {
    :back => max((old self).piece(document) - 1, 0)
    :forward => min((old self).piece(document) + 1, document.count(@band) - 1)
  }

  target = @piece(document) + if direction is :forward { 1 } else { -1 }
  if 0 <= target < document.count(@band) { @offset = document.span(@band, target).start }
}

// Moves to the band above or below, if there is one.
pub fn Cursor.switch_band(edit self, direction: Direction) {
  claim @offset == old @offset
  claim Int(@band) == match direction {
    :back => max(Int(old @band) - 1, 0)
    :forward => min(Int(old @band) + 1, 2)
  }

  @band = neighbor(@band, direction)
}

table neighbor(band: Band, direction: Direction) -> Band {
  :bytes or :code_points      | :back    => :bytes
  :characters                 | :back    => :code_points
  :bytes                      | :forward => :code_points
  :code_points or :characters | :forward => :characters
}

// Says how a piece is lit.
pub fn Cursor.light(self, document: Document, band: Band, piece: Size) -> Light {
  require @offset < document.bytes.size and piece < document.count(band)
  claim (result is :selected) == (band == @band and document.span(band, piece).has(@offset))
  claim (result is not :off) == any offset in 0..document.bytes.size {
    document.span(band, piece).has(offset) and @selection(document).has(offset)
  }

  own = document.span(band, piece)
  selection = @selection(document)
  first_shared = max(own.start, selection.start)
  if not (own.has(first_shared) and selection.has(first_shared)) { return :off }
  if band == @band { :selected } else { :linked }
}
