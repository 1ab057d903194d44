// Says why the two sides of a difference differ.
import parallel
import unicode
import ./sides { Side }

pub type Cause =
  | only_in(Side)
  | line_ending
  | nfc
  | nfkc
  | encoding(Side, Encoding)  // holds the side whose bytes spell the other, when they're read so

pub table Encoding | title: Str {
  latin_1          | "Latin-1"
  windows_1252     | "Windows-1252"
}

// Returns the first cause that fits all of both sides, which are whole characters.
pub fn find(a: [u8], b: [u8]) -> Cause? {
  if b.is_empty() { return :only_in(:a) }
  if a.is_empty() { return :only_in(:b) }
  if a.replace("\r\n", "\n") == b.replace("\r\n", "\n") { return :line_ending }

  // A pile of marks as large as a file takes seconds to sort, so the sides are done at once.
  if a.utf8() is some(text_a) and b.utf8() is some(text_b) {
    if are_equal(parallel.map([text_a, text_b], text => unicode.nfc(text))) { return :nfc }
    if are_equal(parallel.map([text_a, text_b], text => unicode.nfkc(text))) { return :nfkc }
  }

  for encoding in Encoding.all {
    if spells(a, encoding, b) { return :encoding(:a, encoding) }
    if spells(b, encoding, a) { return :encoding(:b, encoding) }
  }

  none
}

fn are_equal(sides: [Text]) -> Bool { sides[0] == sides[1] }

// Whether `bytes`, read in the encoding, are the text whose UTF-8 is `spelled`.
fn spells(bytes: [u8], encoding: Encoding, spelled: [u8]) -> Bool {
  var at = 0
  for byte in bytes {
    (char, size) = spelled.decode_char(at) else return false
    if char != encoding.decode(byte) { return false }
    at += size
  }

  at == spelled.size
}

// What Windows-1252 has for the bytes 80 to 9F. As in a browser, the five that it leaves out are
// the controls that Latin-1 has there.
const windows_extras: List<Char> =
  "€\u{81}‚ƒ„…†‡ˆ‰Š‹Œ\u{8d}Ž\u{8f}\u{90}‘’“”•–—˜™š›œ\u{9d}žŸ".char_list()

fn Encoding.decode(self, byte: u8) -> Char {
  if self is :windows_1252 and byte is 0x80..=0x9f { return windows_extras[byte - 0x80] }
  Char(u32(byte))
}
