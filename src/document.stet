// A file's bytes, cut into code points. Here a bad sequence counts as a code point too, since it
// takes the place of one in its band.
import ./partition { Partition }
import ./utf8 { Value }

pub type Document {
  pub readonly bytes: List<u8>,
  pub readonly code_points: Partition,  // of the bytes
}
  claim @code_points.total() == @bytes.size
  claim follows_decoder(@bytes, @code_points.edges)

// Whether each piece is one sequence.
spec fn follows_decoder(bytes: [u8], edges: [Size]) -> Bool {
  every piece in 0..edges.size - 1 {
    edges[piece] < bytes.size
      and edges[piece + 1] == edges[piece] + utf8.decode(bytes, edges[piece]).size
  }
}

pub fn Document.new(take bytes: List<u8>) -> Document {
  claim result.bytes == old bytes

  code_points = cut_code_points(bytes)
  Document { bytes, code_points }
}

fn cut_code_points(bytes: [u8]) -> Partition {
  claim result.total() == bytes.size and follows_decoder(bytes, result.edges)

  var pieces = Partition.new()
  while pieces.total() < bytes.size {
    invariant pieces.total() <= bytes.size and follows_decoder(bytes, pieces.edges)

    at = pieces.total()
    pieces.cut_at(at + utf8.decode(bytes, at).size)
  }

  pieces
}

pub fn Document.value(self, code_point: Size) -> Value {
  require code_point < @code_points.count()

  utf8.decode(@bytes, @code_points.span(code_point).start).value
}

// Returns none for a bad sequence, and before the first code point or after the last.
pub fn Document.char(self, code_point: Int) -> Char? {
  if 0 <= code_point < @code_points.count() and @value(code_point) is :valid(char) { return char }

  none
}

// Wherever a good character's bytes are, it gets a code point of its own, whatever is around it.
pub proof fn nothing_good_is_swallowed(document: Document, at: Size, code: Int) {
  require utf8.is_scalar(code) and utf8.spells(document.bytes, at, code)
  claim document.code_points.span(document.code_points.piece_of(at)).start == at
  claim document.value(document.code_points.piece_of(at)) is :valid(char) and Int(char) == code
}
