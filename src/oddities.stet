// Decides which code points are worth stopping at, and why.
import unicode
import ./cursor { Direction }
import ./document { Document }
import ./glyphs
import ./grouping
import ./look_alikes
import ./partition { Span }
import ./troublemakers
import ./utf8 { Fault }
import ./words { Alphabet }

pub type Oddity =
  | broken(Fault)
  | troublemaker(troublemakers.Entry)
  | unknown
  | hidden
  | trailing_space
  | look_alike(Char)
  | respelled(Text)  // holds the NFC of the whole character
  | variant(Text)    // holds the NFKC of the code point
  | lone_mark
  | lone_skin_tone
  | lone_syllable_part
  | added_mark
  | idle_stacker
  | piled
  | out_of_place(Alphabet)  // holds the alphabet of the word

// Unicode's UAX 15 finds 30 marks on one letter to be more than any language needs. Each code point
// is judged by those before it, so this keeps an endless pile from taking quadratic time.
pub const max_attached = 30

pub fn find(document: Document, code_point: Size) -> Oddity? {
  require code_point < document.code_points.count()
  claim if document.value(code_point) is :broken(_) { result is some(:broken(_)) }

  // Whatever is around them, these are reported, and by name.
  claim if document.value(code_point) is :valid(valid) and is_always_odd(Int(valid)) {
    result is some(:troublemaker(_))
  }

  // So is whatever Unicode's tables call invisible, or give no meaning.
  claim if document.value(code_point) is :valid(valid) and valid > '~' {
    if glyphs.is_hidden(valid) or glyphs.is_unknown(valid) { result is not none }
  }

  // So is a letter that's out of place.
  claim if document.hosts[code_point] is not none { result is not none }

  // So is a skin tone that doesn't directly follow an emoji. The claim has its own copy of the
  // range, so that it checks the code's.
  claim if document.char(code_point) is some('\u{1f3fb}'..='\u{1f3ff}') {
    result is not none
      or document.char(code_point - 1) is some(before) and grouping.role(before) is :pictograph
  }

  // Printable ASCII and LF are left alone, apart from a space that ends a line and a letter that's
  // out of place.
  spec at = document.code_points.edges[code_point]
  claim if document.bytes[at] is ' '..='~' | '\n' {
    (result is not none) == match document.bytes[at] {
      ' ' => is_line_end(document.bytes, at + 1)
      'A'..='Z' | 'a'..='z' => document.hosts[code_point] is not none
      else => false
    }
  }

  char = match document.value(code_point) {
    :valid(valid) => valid
    :broken(fault) => return :broken(fault)
  }

  if char is 'A'..='Z' | 'a'..='z' { return out_of_place(document, code_point) }
  if char is '!'..='~' | '\n' { return none }
  if char == ' ' {
    return if is_last_in_line(document, code_point) { :trailing_space } else { none }
  }

  if troublemakers.find(char) is some(entry) { return :troublemaker(entry) }
  if grouping.is_skin_tone(char) and not follows_emoji(document, code_point) {
    return :lone_skin_tone
  }

  if glyphs.is_unknown(char) { return :unknown }
  if glyphs.is_hidden(char) { return :hidden }
  if look_alikes.passes_for(document, code_point) is some(twin) { return :look_alike(twin) }

  character = document.character_around(code_point)
  if code_point - character.start > max_attached { return :piled }
  respelling(document, character, code_point)
    else misplaced_attachment(document, character.start, code_point, char)
    else variant(char)
    else out_of_place(document, code_point)
}

fn out_of_place(document: Document, code_point: Size) -> Oddity? {
  :out_of_place(try document.hosts[code_point])
}

// A word that mixes alphabets has an oddity, however long it is.
pub proof fn mixed_word_is_odd(file: Document, first: Size, last: Size) {
  require words.is_mixed(document.parts_of(file.bytes, file.code_points.edges), first, last)
  claim if find(file, first) returns one {
    if find(file, last) returns other { one is not none or other is not none }
  }
}

// In a file of nothing but ASCII, just the controls other than LF are odd, and a space that ends a
// line.
pub proof fn oddities_of_ascii(file: Document, code_point: Size) {
  require code_point < file.code_points.count() and every byte in file.bytes { byte < 0x80 }

  spec at = file.code_points.edges[code_point]
  claim (find(file, code_point) is not none) == match file.bytes[at] {
    '!'..='~' | '\n' => false
    ' ' => is_line_end(file.bytes, at + 1)
    else => true
  }
}

// The code points that have to be reported by name. They're listed apart from the table of
// troublemakers, so that a row can't go missing from there.
spec fn is_always_odd(code: Int) -> Bool {
  is_control = code is 0..=0x09 | 0x0b..=0x1f | 0x7f..=0x9f | 0x2028 | 0x2029
  is_direction_control = code is 0x61c | 0x200e | 0x200f | 0x202a..=0x202e | 0x2066..=0x2069
  is_space = code is 0xa0 | 0x1680 | 0x2000..=0x200a | 0x202f | 0x205f | 0x3000
  is_blank = code is 0x115f | 0x1160 | 0x2800 | 0x3164 | 0xffa0 | 0x1_3441 | 0x1_3442 | 0x1_d159
  is_zero_width = code is 0xad | 0x34f | 0x180e | 0x200b..=0x200d | 0x2060..=0x2064 | 0xfeff
  is_selector = code is 0xfe00..=0xfe0f | 0xe_0100..=0xe_01ef
  is_tag = code is 0xe_0001 | 0xe_0020..=0xe_007f
  is_shapeless_mark = code is 0x2d7f | 0x1_107f | 0x1_3440 | 0x1_6fe4 | 0x1_bc9d
    | 0x1_6f8f..=0x1_6f92 | 0x1_da9b..=0x1_da9f | 0x1_daa1..=0x1_daaf
  is_replacement = code is 0xfffc | 0xfffd
  is_control
    or is_direction_control
    or is_space
    or is_blank
    or is_zero_width
    or is_selector
    or is_tag
    or is_shapeless_mark
    or is_replacement
}

spec fn is_line_end(bytes: [u8], at: Int) -> Bool {
  at == bytes.size or bytes.get(at) is some('\n' | '\r')
}

// Whether LF, CR or the end of the file comes next. A lone CR counts only here, since a space is as
// easy to miss before it.
fn is_last_in_line(document: Document, code_point: Size) -> Bool {
  code_point + 1 == document.code_points.count()
    or document.char(code_point + 1) is some('\n' | '\r')
}

fn follows_emoji(document: Document, code_point: Size) -> Bool {
  document.char(code_point - 1) is some(before) and grouping.role(before) is :pictograph
}

// A character that has another standard spelling is reported once, at the code point with which it
// stops being in NFC. No later one can put it back, since any part of a text in NFC is in NFC too.
fn respelling(document: Document, character: Span, code_point: Size) -> Oddity? {
  if is_normal(text_of(document, character.start, code_point + 1)) { return none }
  if not is_normal(text_of(document, character.start, code_point)) { return none }
  :respelled(unicode.nfc(text_of(document, character.start, character.end)))
}

fn is_normal(text: Str) -> Bool { unicode.nfc(text) == text }

// Returns the code points from `start` up to `end`, which are all in one good character.
fn text_of(document: Document, start: Size, end: Size) -> Str {
  edges = document.code_points.edges
  document.bytes[edges[start]..edges[end]].utf8() else panic("a bad sequence stands alone")
}

// Judges a code point that needs something to attach to, in the character that begins at `start`.
// It's ordinary once on a letter of its own script, as a Hindi vowel sign is. A stacking sign needs
// a letter after it too.
fn misplaced_attachment(document: Document, start: Size, code_point: Size, char: Char) -> Oddity? {
  if not is_attachment(char) { return none }
  if start == code_point { return lone_attachment(grouping.role(char)) }

  base = document.char(start) else panic("a bad sequence stands alone")
  if not shares_script(char, base) { return :added_mark }
  if is_repeated(char, text_of(document, start, code_point)) { return :added_mark }
  if is_stacker(char) and not can_stack(base, document.char(code_point + 1)) {
    return :idle_stacker
  }

  none
}

// These are the marks, and whatever else has no column of its own, such as a Korean vowel.
fn is_attachment(char: Char) -> Bool {
  unicode.category(char) is :nonspacing_mark | :spacing_mark | :enclosing_mark
    or grouping.is_mark_filed_as_letter(char)
    or unicode.char_width(char) == 0
}

table lone_attachment(role: grouping.Role) -> Oddity {
  :hangul_vowel or :hangul_final => :lone_syllable_part
  else                           => :lone_mark
}

// A mark that any script may use, such as an acute accent, is no script's own.
fn shares_script(mark: Char, base: Char) -> Bool {
  script = unicode.script(mark)
  script is not :inherited | :common and script == unicode.script(base)
}

// Either copy of a mark may be built into another code point, so both are taken apart.
fn is_repeated(mark: Char, before: Str) -> Bool {
  earlier = unicode.nfd(before)
  unicode.nfd("{mark}").char_list().any(part => earlier.contains("{part}"))
}

// Whether these are two letters of one script.
fn can_stack(upper: Char, lower: Char?) -> Bool {
  unicode.is_letter(upper)
    and lower is some(letter)
    and unicode.is_letter(letter)
    and unicode.script(letter) == unicode.script(upper)
}

// Unicode's invisible stackers. They have no shape, and show only by moving the next letter.
fn is_stacker(char: Char) -> Bool {
  char is '\u{1039}' | '\u{17d2}' | '\u{1a60}' | '\u{1bab}' | '\u{aaf6}' | '\u{10a3f}' | '\u{11133}'
    | '\u{113d0}' | '\u{1193e}' | '\u{11a47}' | '\u{11a99}' | '\u{11d45}' | '\u{11d97}'
    | '\u{11f42}'
}

// What NFC would change as well is left to `respelling`.
fn variant(char: Char) -> Oddity? {
  text = "{char}"
  plain = unicode.nfkc(text)
  if plain == text or plain == unicode.nfc(text) { none } else { :variant(plain) }
}

// The code points that are oddities, in order.
pub type Stops { pub readonly code_points: List<Size> }
  claim every later in 0..@code_points.size {
    every earlier in 0..later { @code_points[earlier] < @code_points[later] }
  }

// Whether `stops` has every oddity before the code point `end`, and nothing else.
pub spec fn lists_oddities(stops: [Size], document: Document, end: Int) -> Bool {
  end <= document.code_points.count()
    and (every stop in stops { stop < end })
    and every code_point in 0..end {
      stops.has(code_point) == (find(document, code_point) is not none)
    }
}

pub fn Stops.of(document: Document) -> Stops {
  claim lists_oddities(result.code_points, document, document.code_points.count())

  var code_points = List<Size>()
  for code_point in 0..document.code_points.count() {
    if find(document, code_point) is not none { code_points.push(code_point) }
  }

  Stops { code_points }
}

// Returns how many oddities come before the code point.
pub fn Stops.count_before(self, code_point: Int) -> Size {
  claim result <= @code_points.size
  claim every at in 0..@code_points.size { (at < result) == (@code_points[at] < code_point) }

  @code_points.partition_point(stop => stop < code_point)
}

pub fn Stops.has(self, code_point: Size) -> Bool {
  claim result == @code_points.has(code_point)

  @code_points.get(@count_before(code_point)) == code_point
}

// Returns the nearest oddity on that side of the code point `from`.
pub fn Stops.nearest(self, from: Int, direction: Direction) -> Size? {
  claim if result is some(found) {
    @code_points.has(found) and is_beyond(found, from, direction)
  }

  // No oddity is skipped.
  claim every stop in @code_points {
    if is_beyond(stop, from, direction) {
      result is some(found) and not is_beyond(found, stop, direction)
    }
  }

  match direction {
    :back => @code_points.get(@count_before(from) - 1)
    :forward => @code_points.get(@count_before(from + 1))
  }
}

pub spec fn is_beyond(position: Int, from: Int, direction: Direction) -> Bool {
  if direction is :forward { position > from } else { position < from }
}
