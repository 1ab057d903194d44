// A file's bytes, cut into code points, which are grouped into characters. Here a bad sequence
// counts as a code point too, since it takes the place of one in its band.
import ./grouping
import ./partition { Partition, Span }
import ./utf8 { Value }
import ./words { Alphabet, Part }

pub table Band | title: Str    | noun: Str {
  bytes        | "Bytes"       | "byte"
  code_points  | "Code points" | "code point"
  characters   | "Characters"  | "character"
}

pub type Document {
  pub readonly bytes: List<u8>,
  pub readonly code_points: Partition,  // of the bytes
  pub readonly characters: Partition,   // of the code points

  // For each code point that's a letter out of place, this has the alphabet of its word. It's
  // worked out once, since a word can be as long as the file.
  pub readonly hosts: List<Alphabet?>,
}
  claim @code_points.total() == @bytes.size and @characters.total() == @code_points.count()
  claim follows_decoder(@bytes, @code_points.edges)
  claim keeps_faults_apart(@bytes, @code_points.edges, @characters.edges)
  claim breaks_after_line_feeds(@bytes, @code_points.edges, @characters.edges)
  claim @hosts.size == @code_points.count()
  claim words.catches_mixing(parts_of(@bytes, @code_points.edges), @hosts)
  claim words.accuses_fairly(parts_of(@bytes, @code_points.edges), @hosts)

// Whether each piece is one sequence.
spec fn follows_decoder(bytes: [u8], edges: [Size]) -> Bool {
  every piece in 0..edges.size - 1 {
    edges[piece] < bytes.size
      and edges[piece + 1] == edges[piece] + utf8.decode(bytes, edges[piece]).size
  }
}

// Whether each bad sequence is a character by itself.
spec fn keeps_faults_apart(bytes: [u8], edges: [Size], groups: [Size]) -> Bool {
  every group in 0..groups.size - 1 {
    is_single_or_valid(bytes, edges, groups[group], groups[group + 1])
  }
}

spec fn is_single_or_valid(bytes: [u8], edges: [Size], start: Int, end: Int) -> Bool {
  end == start + 1 or every piece in start..end {
    0 <= piece < edges.size
      and edges[piece] < bytes.size
      and utf8.decode(bytes, edges[piece]).value is :valid(_)
  }
}

// Whether each LF is the last code point of its character.
spec fn breaks_after_line_feeds(bytes: [u8], edges: [Size], groups: [Size]) -> Bool {
  every group in 0..groups.size - 1 {
    has_no_line_feed(bytes, edges, groups[group], groups[group + 1] - 1)
  }
}

spec fn has_no_line_feed(bytes: [u8], edges: [Size], start: Int, end: Int) -> Bool {
  every piece in start..end {
    0 <= piece < edges.size and edges[piece] < bytes.size and bytes[edges[piece]] != '\n'
  }
}

// What each piece is to a word.
pub spec fn parts_of(bytes: [u8], edges: [Size]) -> [Part] {
  range_list(0, edges.size - 1).map(piece => {
    if edges[piece] < bytes.size {
      words.part(utf8.decode(bytes, edges[piece]).value)
    } else {
      Part.divider
    }
  })
}

pub fn Document.new(take bytes: List<u8>) -> Document {
  claim result.bytes == old bytes

  code_points = cut_code_points(bytes)
  hosts = words.hosts(word_parts(bytes, code_points))
  characters = cut_characters(bytes, code_points)
  Document { bytes, code_points, characters, hosts }
}

fn word_parts(bytes: [u8], code_points: Partition) -> List<Part> {
  require code_points.total() == bytes.size
  claim result == parts_of(bytes, code_points.edges)

  List.filled_by(
    code_points.count(),
    at => words.part(utf8.decode(bytes, code_points.edges[at]).value),
  )
}

fn cut_code_points(bytes: [u8]) -> Partition {
  claim result.total() == bytes.size and follows_decoder(bytes, result.edges)

  var pieces = Partition.new()
  while pieces.total() < bytes.size {
    at = pieces.total()
    pieces.cut_at(at + utf8.decode(bytes, at).size)
  }

  pieces
}

fn cut_characters(bytes: [u8], code_points: Partition) -> Partition {
  require code_points.total() == bytes.size
  claim result.total() == code_points.count()
  claim keeps_faults_apart(bytes, code_points.edges, result.edges)
  claim breaks_after_line_feeds(bytes, code_points.edges, result.edges)

  var pieces = Partition.new()
  while pieces.total() < code_points.count() {
    pieces.cut_at(character_end(bytes, code_points, pieces.total()))
  }

  pieces
}

// Returns the code point after the character that begins with the code point `start`.
fn character_end(bytes: [u8], code_points: Partition, start: Size) -> Size {
  require code_points.total() == bytes.size and start < code_points.count()
  claim start < result <= code_points.count()
  claim is_single_or_valid(bytes, code_points.edges, start, result)
  claim has_no_line_feed(bytes, code_points.edges, start, result - 1)

  :valid(first) = utf8.decode(bytes, code_points.edges[start]).value else return start + 1
  var opening = grouping.opening(grouping.role(first))
  for next in start + 1..code_points.count() {
    invariant if bytes[code_points.edges[next - 1]] == '\n' { opening is :nothing }

    :valid(char) = utf8.decode(bytes, code_points.edges[next]).value else return next
    opening = grouping.join(opening, grouping.role(char)) else return next
  }

  code_points.count()
}

pub inline fn Document.value(self, code_point: Size) -> Value {
  require code_point < @code_points.count()

  claim if result is :valid(char) {
    utf8.is_scalar(Int(char)) and utf8.spells(@bytes, @code_points.edges[code_point], Int(char))
  }

  spec own = @code_points.span(code_point)
  claim if result is :broken(fault) {
    utf8.has_fault(@bytes, own.start, own.end - own.start, fault)
  }

  utf8.decode(@bytes, @code_points.span(code_point).start).value
}

// Returns none for a bad sequence, and before the first code point or after the last.
pub fn Document.char(self, code_point: Int) -> Char? {
  if 0 <= code_point < @code_points.count() and @value(code_point) is :valid(char) { return char }

  none
}

// Returns the code points of the character that this one is in.
pub fn Document.character_around(self, code_point: Size) -> Span {
  require code_point < @code_points.count()

  @characters.span(@characters.piece_of(code_point))
}

// Returns the byte at which a character begins, or the end of the file after the last one.
pub fn Document.offset_of(self, character: Size) -> Size {
  require character <= @characters.count()

  @code_points.edges[@characters.edges[character]]
}

pub fn Document.bytes_of(self, characters: Span) -> [u8] {
  require characters.start <= characters.end <= @characters.count()

  @bytes[@offset_of(characters.start)..@offset_of(characters.end)]
}

pub fn Document.character(self, character: Size) -> [u8] {
  require character < @characters.count()

  spec own = @span(:characters, character)
  claim result == @bytes[own.start..own.end]

  @bytes_of(Span { start: character, end: character + 1 })
}

// Returns how many pieces the band has.
pub fn Document.count(self, band: Band) -> Size {
  match band {
    :bytes => @bytes.size
    :code_points => @code_points.count()
    :characters => @characters.count()
  }
}

// Returns the bytes that a piece of the band covers.
pub fn Document.span(self, band: Band, piece: Size) -> Span {
  require piece < @count(band)
  claim result.start < result.end <= @bytes.size

  match band {
    :bytes => Span { start: piece, end: piece + 1 }
    :code_points => @code_points.span(piece)
    :characters => {
      inner = @characters.span(piece)
      Span { start: @code_points.edges[inner.start], end: @code_points.edges[inner.end] }
    }
  }
}

// Returns the piece of the band that holds the byte at `offset`.
pub fn Document.piece_at(self, band: Band, offset: Size) -> Size {
  require offset < @bytes.size

  // Every byte is in exactly one piece of each band.
  claim result < @count(band) and @span(band, result).has(offset)
  claim every piece in 0..@count(band) {
    if @span(band, piece).has(offset) { piece == result }
  }

  match band {
    :bytes => offset
    :code_points => @code_points.piece_of(offset)
    :characters => @characters.piece_of(@code_points.piece_of(offset))
  }
}

// Wherever a good character's bytes are, it gets a code point of its own, whatever is around it.
pub proof fn nothing_good_is_swallowed(document: Document, at: Size, code: Int) {
  require utf8.is_scalar(code) and utf8.spells(document.bytes, at, code)
  claim document.code_points.span(document.code_points.piece_of(at)).start == at
  claim document.value(document.code_points.piece_of(at)) is :valid(char) and Int(char) == code
}

// No character runs on past the end of a line.
pub proof fn line_feed_ends_character(document: Document, at: Size) {
  require at < document.bytes.size and document.bytes[at] == '\n'
  claim document.span(:characters, document.piece_at(:characters, at)).end == at + 1

  nothing_good_is_swallowed(document, at, 0x0a)
}
