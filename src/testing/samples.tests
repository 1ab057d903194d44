// Inputs for the tests.
import unicode
import ../document { Document }

// Returns every code point but the surrogates, in order.
pub fn all_chars() -> List<Char> { chars_in([0, 0xd7ff, 0xe000, 0x10_ffff]) }

expect all_chars().size == 0x11_0000 - 0x800

// Returns the code points that have a Unicode property, such as "Script=Greek".
pub fn chars_with(property: Str) -> List<Char> {
  chars_in(unicode.property_ranges(property) else panic("Unicode has this property"))
}

// `ranges` has the first and last code point of each range.
fn chars_in(ranges: [Int]) -> List<Char> {
  var chars = List<Char>()
  for range in ranges.chunks(2) {
    for code in range[0]..=range[1] { chars.push(Char(u32(code))) }
  }

  chars
}

// Each is two letters with a sign between them, which a reader sees as one character.
pub const conjuncts: List<Text> = ["क्ष", "ক্ষ", "ક્ષ", "କ୍ଷ", "క్ష", "ക്ഷ", "က္က", "ក្ក"]

// A piece of a generated file. Random bytes are seldom interesting, so they're mixed with known
// trouble.
pub type Fragment = byte(u8) | char(Char) | tricky(u8) | broken(u8)

const tricky: List<Text> = [
  "a",
  "e",
  " ",
  "\n",
  "\r",
  "\t",
  "\x1b[2J",
  "\u{9b}",
  "\u{a0}",
  "é",
  "\u{301}",
  "\u{430}",
  "ж",
  "\u{5d0}",
  "\u{200b}",
  "\u{200d}",
  "\u{202e}",
  "\u{fe0f}",
  "\u{feff}",
  "\u{e000}",
  "漢",
  "\u{1112}",
  "\u{1161}",
  "\u{1f468}",
  "\u{1f3fd}",
  "\u{1f1fa}",
  "\u{e0041}",
  "\u{10ffff}",
]

const broken: List<List<u8>> = [
  [0x80],
  [0xff],
  [0xc3],
  [0xe2, 0x82],
  [0xf0, 0x9f, 0x98],
  [0xf6],
  [0xed, 0xa0],
  [0xc0, 0xaf],
  [0xe0, 0x80, 0x80],
  [0xed, 0xa0, 0xbd],
  [0xed, 0xb8, 0x80],
  [0xf4, 0x90, 0x80, 0x80],
]

pub fn join(fragments: [Fragment]) -> List<u8> {
  var bytes = List<u8>()
  for fragment in fragments {
    match fragment {
      :byte(byte) => bytes.push(byte)
      :char(char) => bytes.extend("{char}")
      :tricky(choice) => bytes.extend(tricky[choice % tricky.size])
      :broken(choice) => bytes.extend(broken[choice % broken.size])
    }
  }

  bytes
}

pub type Change = kept(Fragment) | dropped(Fragment) | added(Fragment) | letters(u8, u8)

// Returns two files that have much in common. The letters are few, so that there are many ties.
pub fn join_both(changes: [Change]) -> (List<u8>, List<u8>) {
  var a = List<Fragment>(), b = List<Fragment>()
  for change in changes {
    if change is :kept(fragment) | :dropped(fragment) { a.push(fragment) }
    if change is :kept(fragment) | :added(fragment) { b.push(fragment) }
    if change is :letters(in_a, in_b) {
      a.push(:byte('x' + in_a % 2))
      b.push(:byte('x' + in_b % 2))
    }
  }

  (join(a), join(b))
}

// Returns the bytes of each character.
pub fn characters(document: Document) -> List<List<u8>> {
  List.filled_by(document.characters.count(), at => copy document.character(at))
}
