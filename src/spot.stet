// What Enter leaves behind: where the cursor is, as a compiler would say it, and the text there.
import system
import ./document { Document, line_feed_ends_character }
import ./explain
import ./glyphs
import ./input { Input }
import ./partition { Span }

// How many characters of a long line are kept on each side of the cursor's.
const reach = 60

// Both count from 1, and the column counts characters.
data Position { line: Int, column: Int }

// Returns the two lines to print, each with its LF, or nothing for an empty input.
pub fn report(input: Input) -> Text {
  if input.is_empty() { return "" }
  character = input.document.piece_at(:characters, input.cursor.offset)
  Position { line, column } = position(input.document, character)
  name = glyphs.printable(system.raw_name_bytes(input.name))
  sentence = explain.sentence(input.document, input.focus())
  "{name}:{line}:{column}: {sentence}\n{excerpt(input.document, character)}\n"
}

fn position(document: Document, character: Size) -> Position {
  require character < document.characters.count()

  // Whichever of the character's bytes the cursor is on, the line is one more than the LFs before.
  claim every offset in document.offset_of(character)..document.offset_of(character + 1) {
    result.line == document.bytes[..offset].count(byte => byte == '\n') + 1
  }

  // Counting back from the column to 1 ends at the first character of that line.
  claim 1 <= result.column <= character + 1
  claim begins_line_of(document, character - result.column + 1, character)

  Position {
    line: document.bytes[..document.offset_of(character)].count(byte => byte == '\n') + 1,
    column: character - line_around(document, character).start + 1,
  }
}

// Whether a line begins at the character `first`, and doesn't end before `character`.
spec fn begins_line_of(document: Document, first: Size, character: Size) -> Bool {
  if not first <= character < document.characters.count() { return false }
  start = document.offset_of(first)
  (start == 0 or document.bytes[start - 1] == '\n')
    and every at in start..document.offset_of(character) { document.bytes[at] != '\n' }
}

// Returns the characters of the line that this one is in or ends, without its LF or CR LF.
fn line_around(document: Document, character: Size) -> Span {
  require character < document.characters.count()
  claim result.start <= character <= result.end <= document.characters.count()
  claim begins_line_of(document, result.start, character)

  offset = document.offset_of(character)
  start = match document.bytes[..offset].find_last('\n') {
    some(feed) => {
      proof line_feed_ends_character(document, feed)
      document.piece_at(:characters, feed + 1)
    }
    none => 0
  }

  // CR LF is one character, so the CR is left out with its LF.
  end = match document.bytes[offset..].find('\n') {
    some(distance) => document.piece_at(:characters, offset + distance)
    none => document.characters.count()
  }

  Span { start, end }
}

// Returns the text of the character's line, or of the part that's within reach.
fn excerpt(document: Document, character: Size) -> Text {
  require character < document.characters.count()

  line = line_around(document, character)
  kept = Span {
    start: max(line.start, character - reach),
    end: min(line.end, character + 1 + reach),
  }

  before = if line.start < kept.start { "…" } else { "" }
  after = if kept.end < line.end { "…" } else { "" }
  "{before}{glyphs.printable(document.bytes_of(kept))}{after}"
}
