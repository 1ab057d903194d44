// Decides what's drawn for the file's characters. Anything risky gets a labeled stand-in.
import unicode
import ./troublemakers
import ./utf8 { Value }

// A taller pile of marks spills into the next row, and some terminals drop the rest unseen.
const max_marks = 2

// Returns what to draw for a run of code points.
pub fn draw(values: [Value]) -> Text {
  var drawn = "", room_for_marks = 0
  for value in values {
    match value {
      :valid(char) if label(char) is none and unicode.char_width(char) > 0 => {
        drawn.push_char(char)
        room_for_marks = max_marks
      }
      :valid(char) if label(char) is none and room_for_marks > 0 => {
        drawn.push_char(char)
        room_for_marks -= 1
      }
      else => {
        name = if value is :valid(char) { label(char) else "MARK" } else { "BAD" }
        drawn.add("<{name}>")
        room_for_marks = 0
      }
    }
  }

  drawn
}

// Returns outside text, such as a file's name, with stand-ins for what's risky in it.
pub fn safe_text(text: Str) -> Text { draw(text.char_list().map(char => Value.valid(char))) }

// Returns the label of the character's stand-in, or none if the character itself may be drawn.
fn label(char: Char) -> Text? {
  claim if is_terminal_control(Int(char)) or is_direction_control(Int(char)) { result is not none }
  claim if ' ' <= char <= '~' { result is none }

  if char is ' '..='~' { return none }
  if troublemakers.find(char) is some(entry) { return entry.label }
  if is_unknown(char) { return "?" }
  if is_hidden(char) { return "HIDE" }
  if is_right_to_left(char) { return "RTL" }

  // Some terminals merge these with their neighbors and some don't, so they have no sure width.
  match char {
    '\u{1f1e6}'..='\u{1f1ff}' => "flag {Char(u32(char) - 0x1_f1e6 + 0x41)}"
    '\u{1f3fb}'..='\u{1f3ff}' => "skin tone"
    else => none
  }
}

// Whether Unicode gives the code point no meaning, so that there's no telling how it's drawn.
pub fn is_unknown(char: Char) -> Bool { unicode.category(char) is :unassigned | :private_use }

// Whether Unicode says that the character isn't normally drawn.
pub fn is_hidden(char: Char) -> Bool {
  unicode.category(char) is :format or unicode.is_default_ignorable(char)
}

// These are the blocks that Unicode keeps for right-to-left scripts. A terminal that lays those out
// would reverse the cells of one band and not the others.
pub fn is_right_to_left(char: Char) -> Bool {
  char is '\u{590}'..='\u{8ff}' | '\u{fb1d}'..='\u{fdff}' | '\u{fe70}'..='\u{fefe}'
    | '\u{10800}'..='\u{10fff}' | '\u{1e800}'..='\u{1efff}'
}

// The C0 and C1 controls, Delete, and the line and paragraph separators.
spec fn is_terminal_control(code: Int) -> Bool {
  code < 0x20 or 0x7f <= code <= 0x9f or code == 0x2028 or code == 0x2029
}

// Unicode's Bidi_Control property.
spec fn is_direction_control(code: Int) -> Bool {
  code == 0x61c or 0x200e <= code <= 0x200f or 0x202a <= code <= 0x202e or 0x2066 <= code <= 0x2069
}
