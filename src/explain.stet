// Says in a sentence or two what a code point is, and what's odd about it, and words the parts of a
// difference.
import unicode
import ./causes { Cause }
import ./document { Document }
import ./glyphs
import ./look_alikes
import ./notation { code }
import ./oddities { Oddity }
import ./partition { Span }
import ./troublemakers
import ./utf8 { Fault }

pub fn sentence(document: Document, code_point: Size) -> Text {
  require code_point < document.code_points.count()

  match document.value(code_point) {
    :broken(fault) => bad_sequence(document, code_point, fault)
    :valid(char) => if oddities.find(document, code_point) is some(oddity) {
      odd_char(char, oddity)
    } else {
      ordinary_char(char)
    }
  }
}

fn bad_sequence(document: Document, code_point: Size, fault: Fault) -> Text {
  span = document.code_points.span(code_point)
  bytes = document.bytes[span.start..span.end]
  problem = match fault {
    :stray => "is a stray continuation byte: no lead byte before it calls for one."
    :impossible => "is a byte that never appears in UTF-8."
    :truncated(size) => {
      cause = if span.end == document.bytes.size {
        "the file ends"
      } else {
        "something else begins"
      }

      "is a truncated sequence: it should have {size} bytes, but {cause} after {bytes.size}."
    }
    :hopeless => "is invalid: no valid character begins with "
      + if bytes.size == 1 { "that byte." } else { "those bytes." }
    :overlong(number) => "is an overlong form of {code(number)}. UTF-8 allows only the shortest "
      + "spelling, since a longer one can slip past a filter."
    :surrogate(number) => "encodes the surrogate {code(number)}, which belongs to UTF-16 and is "
      + "forbidden in UTF-8. {surrogate_partner(document, code_point)}"
    :too_large(number) => "spells {code(number)}, but Unicode ends at U+10FFFF."
  }

  guess = if bytes.size == 1 { other_encoding(document.bytes, span.start) } else { "" }
  "{notation.hex(bytes)} {problem}{guess}"
}

fn surrogate_partner(document: Document, code_point: Size) -> Text {
  number = surrogate_pair(document, code_point)
    else surrogate_pair(document, code_point - 1)
    else return "The other half of its pair is missing."

  "With its neighbor it stands for {code(number)}, as in CESU-8."
}

// Returns what the code points at `first` and after it mean, if they're a pair of surrogates.
fn surrogate_pair(document: Document, first: Int) -> Int? {
  if first < 0 or first + 1 >= document.code_points.count() { return none }
  :broken(:surrogate(high)) = document.value(first) else return none
  :broken(:surrogate(low)) = document.value(first + 1) else return none
  if high < 0xdc00 <= low { 0x1_0000 + (high - 0xd800) * 0x400 + low - 0xdc00 } else { none }
}

// A single bad byte is usually text in some other encoding.
fn other_encoding(bytes: [u8], offset: Size) -> Text {
  if byte_order_mark(bytes) is some((name, size)) and offset < size {
    return " The file begins with a {name} byte order mark, so it's probably {name}."
  }

  if bytes[offset] < 0xa0 { return "" }
  " In Latin-1 it would be {glyphs.safe_text("{Char(u32(bytes[offset]))}")}."
}

// Returns the encoding whose byte order mark begins the file, and the mark's size. UTF-32 comes
// first, since one of its marks begins with one of UTF-16's.
fn byte_order_mark(bytes: [u8]) -> (Text, Size)? {
  match bytes {
    [0xff, 0xfe, 0, 0, ..] | [0, 0, 0xfe, 0xff, ..] => ("UTF-32", 4)
    [0xff, 0xfe, ..] | [0xfe, 0xff, ..] => ("UTF-16", 2)
    else => none
  }
}

fn odd_char(char: Char, oddity: Oddity) -> Text {
  subject = code(Int(char))
  match oddity {
    :broken(_) => panic("a character isn't a bad sequence")
    :troublemaker(entry) => from_table(char, entry)
    :unknown => "{subject} is beyond what this program knows: {why_unknown(char)}"
    :hidden => "{subject} is a formatting character that usually can't be seen. It isn't in this "
      + "program's table, so what it does is beyond what this program knows."
    :trailing_space => "{subject} is an ordinary space, but it's easy to miss at the end of a line."
    :look_alike(twin) => "{subject} is {kind(char)} that looks like the ASCII {twin} "
      + "({code(Int(twin))}), but doesn't equal it."
    :respelled(normal) => "With {subject}, this character isn't in its usual form (NFC), which is "
      + "{codes(normal)}. The two look the same, but are equal only after normalizing."
    :variant(plain) =>
      "{subject} is a variant of {codes(plain)}, and equals it only after " + "normalizing to NFKC."
    :lone_mark => "{subject} is a combining mark with no character to sit on."
    :lone_skin_tone => "{subject} is a skin tone with no emoji to color."
    :lone_syllable_part => "{subject} is part of a Korean syllable, but has no syllable to join."
    :added_mark => "{subject} is a combining mark that's added to the character before it, where "
      + "it may be hard to see."
    :idle_stacker => "{subject} stacks the next letter under the one before it. It isn't "
      + "between two letters of its script, so it may not be seen."
    :piled => "{subject} is in a pile of more than {oddities.max_attached} on one character, which "
      + "no language needs."
    :out_of_place(host) => "{subject} is {kind(char)}, but its word is in the {host.title} "
      + "script. A word that mixes alphabets can pass for another."
  }
}

fn from_table(char: Char, entry: troublemakers.Entry) -> Text {
  "{code(Int(char))} ({entry.name}) {entry.effect.warning}."
}

fn why_unknown(char: Char) -> Text {
  if unicode.category(char) is :private_use {
    "it's for private use, so its look depends on the font."
  } else if char is '\u{fdd0}'..='\u{fdef}' or Int(char) % 0x1_0000 >= 0xfffe {
    "it's a noncharacter, which a program may use for its own purposes."
  } else {
    "Unicode {unicode.version} doesn't assign it, though a later version may."
  }
}

fn ordinary_char(char: Char) -> Text {
  subject = code(Int(char))
  if char == ' ' { return "{subject} is an ordinary space." }
  if char is '!'..='~' { return "{subject} is the ASCII character {char}" }
  if troublemakers.find(char) is some(entry) { return from_table(char, entry) }
  if look_alikes.twin(char) is some(twin) {
    return "{subject} is {kind(char)}. It looks like the ASCII {twin}, but the letters around it "
      + "are {script_title(unicode.script(char))} too."
  }

  caveat = if glyphs.is_right_to_left(char) {
    " It runs right to left, so it gets a stand-in."
  } else if is_simply_grouped(unicode.script(char)) {
    ""
  } else {
    " A reader may group this script differently."
  }

  "{subject} is {kind(char)}. Its name and any look-alikes are beyond what this program knows.{caveat}"
}

fn is_simply_grouped(script: unicode.Script) -> Bool {
  script is :common | :latin | :greek | :cyrillic | :han | :hiragana | :katakana | :hangul
}

// Returns a phrase such as "a letter in the Greek script".
fn kind(char: Char) -> Text {
  noun = match unicode.category(char).label[0] {
    'L' => "a letter"
    'M' => "a combining mark"
    'N' => "a number"
    'P' => "a punctuation mark"
    else => "a symbol"
  }

  script = unicode.script(char)
  if script is :common | :inherited { return noun }
  "{noun} in the {script_title(script)} script"
}

fn script_title(script: unicode.Script) -> Text {
  script.name.split('_').map(word => word[..1].upper_ascii() + word[1..]).join(" ")
}

const max_codes = 4

// Lists the first few code points of the text, and quotes it if it's plain ASCII.
fn codes(text: Str) -> Text {
  chars = text.char_list()
  var listed = chars.first_items(max_codes).map(char => code(Int(char))).join(" ")
  if chars.size > max_codes { listed.add(" and more") }
  if chars.all(char => char is ' '..='~') { "\"{text}\" ({listed})" } else { listed }
}

// Lists the first few code points of one side of a difference, with a bad sequence as its bytes.
pub fn side(document: Document, characters: Span) -> Text {
  require characters.start <= characters.end <= document.characters.count()

  if characters.is_empty() { return "nothing" }
  start = document.characters.edges[characters.start]
  count = document.characters.edges[characters.end] - start
  listed = List.filled_by(min(count, max_codes), at => {
    if document.char(start + at) is some(char) { return code(Int(char)) }
    bytes = document.code_points.span(start + at)
    "[{notation.hex(document.bytes[bytes.start..bytes.end])}]"
  })

  listed.join(" ") + if count > max_codes { " …" } else { "" }
}

pub fn cause(found: Cause) -> Text {
  match found {
    :only_in(own) => "only in {own.letter}"
    :line_ending => "a line ending, CR LF against LF"
    :nfc => "equal after NFC"
    :nfkc => "equal after NFKC"
    :encoding(own, encoding) =>
      "an encoding, {own.letter} read as {encoding.title} spells {own.other().letter}"
  }
}
