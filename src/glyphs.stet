// Decides what's drawn for the file's characters. Anything risky gets a labeled stand-in.
import unicode
import ./grouping
import ./troublemakers
import ./utf8 { Value }

// A taller pile of marks spills into the next row, and some terminals drop the rest unseen.
const max_marks = 2

// Returns what to draw for a run of code points.
pub fn draw(values: [Value]) -> Text {
  claim is_harmless(result)

  // It doesn't get there by leaving code points out.
  claim utf8_chars(result).size >= values.size

  var drawn = "", room_for_marks = 0
  for at, value in values {
    // Each pass adds a character that needs no stand-in, or else printable ASCII.
    invariant is_harmless(drawn) and utf8_chars(drawn).size >= at

    match value {
      :valid(char) if label(char) is none and unicode.char_width(char) > 0 => {
        proof utf8_push(drawn, Int(char))  // This adds just that code point.
        drawn.push_char(char)
        room_for_marks = max_marks
      }
      :valid(char) if label(char) is none and room_for_marks > 0 => {
        proof utf8_push(drawn, Int(char))  // This adds just that code point.
        drawn.push_char(char)
        room_for_marks -= 1
      }
      else => {
        name = if value is :valid(char) { label(char) else "MARK" } else { "BAD" }
        stand_in = "<{name}>"
        proof ascii_is_harmless(stand_in)
        proof utf8_chars_join(drawn, stand_in)  // Joining two texts makes no new code point.
        drawn.add(stand_in)
        room_for_marks = 0
      }
    }
  }

  drawn
}

// Returns outside text, such as a file's name, with stand-ins for what's risky in it.
pub fn safe_text(text: Str) -> Text {
  claim is_harmless(result)
  claim utf8_chars(result).size >= utf8_chars(text).size

  draw(text.char_list().map(char => Value.valid(char)))
}

// Returns the bytes as text to print outside the bands. It has stand-ins only for what could
// control a terminal, so that the rest can be searched for. A bad sequence could, as 9B does on
// some.
pub fn printable(bytes: [u8]) -> Text {
  claim commands_nothing(result)

  var text = "", at: Size = 0
  while at < bytes.size {
    sequence = utf8.decode(bytes, at)
    match sequence.value {
      :valid(char) if not is_command(char) => {
        proof utf8_push(text, Int(char))  // This adds just that code point.
        text.push_char(char)
      }
      else => {
        stand_in = draw([sequence.value])
        proof utf8_chars_join(text, stand_in)  // Joining two texts makes no new code point.
        text.add(stand_in)
      }
    }

    at += sequence.size
  }

  text
}

// Whether a terminal might obey the character. A tab only leaves a gap, as spaces do.
fn is_command(char: Char) -> Bool {
  claim result == could_command(Int(char))

  troublemakers.find(char)?.effect is some(
    :line_end | :carriage_return | :separator | :null | :escape | :control | :high_control
      | :direction | :override
  )
}

// Returns the label of the character's stand-in, or none if the character itself may be drawn.
fn label(char: Char) -> Text? {
  claim if is_risky(Int(char)) { result is not none }
  claim if result is some(name) {
    every byte in name.bytes { ' ' <= byte <= '~' }
  }

  claim if ' ' <= char <= '~' { result is none }

  if char is ' '..='~' { return none }
  if troublemakers.find(char) is some(entry) { return entry.label }
  if is_unknown(char) { return "?" }
  if is_hidden(char) { return "HIDE" }
  if is_right_to_left(char) { return "RTL" }

  // Some terminals merge these with their neighbors and some don't, so they have no sure width.
  match char {
    '\u{1f1e6}'..='\u{1f1ff}' => "flag {Char(u32(char) - 0x1_f1e6 + 0x41)}"
    _ if grouping.is_skin_tone(char) => "skin tone"
    else => none
  }
}

// Whether Unicode gives the code point no meaning, so that there's no telling how it's drawn.
pub fn is_unknown(char: Char) -> Bool { unicode.category(char) is :unassigned | :private_use }

// Whether Unicode says that the character isn't normally drawn.
pub fn is_hidden(char: Char) -> Bool {
  unicode.category(char) is :format or unicode.is_default_ignorable(char)
}

// These are the blocks that Unicode keeps for right-to-left scripts. A terminal that lays those out
// would reverse the cells of one band and not the others.
pub fn is_right_to_left(char: Char) -> Bool {
  char is '\u{590}'..='\u{8ff}' | '\u{fb1d}'..='\u{fdff}' | '\u{fe70}'..='\u{fefe}'
    | '\u{10800}'..='\u{10fff}' | '\u{1e800}'..='\u{1efff}'
}

// Whether the text can neither command a terminal nor make it reorder a row.
spec fn is_harmless(text: [u8]) -> Bool {
  every code in utf8_chars(text) { not is_risky(code) }
}

spec fn commands_nothing(text: [u8]) -> Bool {
  every code in utf8_chars(text) { not could_command(code) }
}

spec fn could_command(code: Int) -> Bool {
  (is_terminal_control(code) and code != 0x09) or is_direction_control(code)
}

proof fn ascii_is_harmless(text: [u8]) {
  require every byte in text { ' ' <= byte <= '~' }
  claim is_harmless(text)

  if text.size > 0 { ascii_is_harmless(text[1..]) }
}

spec fn is_risky(code: Int) -> Bool {
  is_terminal_control(code) or is_direction_control(code) or is_in_right_to_left_block(code)
}

// The C0 and C1 controls, Delete, and the line and paragraph separators.
spec fn is_terminal_control(code: Int) -> Bool {
  code < 0x20 or 0x7f <= code <= 0x9f or code == 0x2028 or code == 0x2029
}

// Unicode's Bidi_Control property.
spec fn is_direction_control(code: Int) -> Bool {
  code == 0x61c or 0x200e <= code <= 0x200f or 0x202a <= code <= 0x202e or 0x2066 <= code <= 0x2069
}

// Where Unicode's DerivedBidiClass.txt makes right to left the default.
spec fn is_in_right_to_left_block(code: Int) -> Bool {
  0x590 <= code < 0x900
    or 0xfb1d <= code < 0xfdd0
    or 0xfdf0 <= code < 0xfe00
    or 0xfe70 <= code < 0xff00
    or 0x1_0800 <= code < 0x1_1000
    or 0x1_e800 <= code < 0x1_f000
}
