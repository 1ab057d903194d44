// Reads UTF-8 one sequence at a time, and says what's wrong with each bad one.
//
// A sequence is a lead byte and the continuation bytes that it calls for. Its value is judged only
// once it's whole, so `C0 AF` is one overlong slash and not two unrelated bad bytes.

pub type Fault =
  | stray           // a continuation byte that no lead byte calls for
  | impossible      // F8 to FF, which begin nothing
  | truncated(Int)  // more bytes could make it valid; holds the size that the lead byte calls for
  | hopeless        // it's unfinished too, but no valid character begins that way
  | overlong(Int)   // this and the rest hold the value that the bytes spell
  | surrogate(Int)
  | too_large(Int)

pub type Value = valid(Char) | broken(Fault)
pub type SequenceSize = Int where 1 <= it <= 4
pub data Sequence { size: SequenceSize, value: Value }

// Reads the sequence that begins at `at`. It's inline, as `Document.value` is, because opening a
// file calls them several times for each code point.
pub inline fn decode(bytes: [u8], at: Size) -> Sequence {
  require at < bytes.size
  claim at + result.size <= bytes.size

  // What's called valid is a character, spelled in the one way that the standard allows.
  claim if result.value is :valid(char) {
    is_scalar(Int(char)) and spells(bytes, at, Int(char)) and result.size == shortest(Int(char))
  }

  // Every character that's spelled that way is called valid.
  claim every code: Int {
    if is_scalar(code) and spells(bytes, at, code) {
      result.value is :valid(char) and Int(char) == code
    }
  }

  // Past its first byte, a sequence takes only continuation bytes, which begin no character.
  claim every inside in at + 1..at + result.size { 0x80 <= bytes[inside] <= 0xbf }

  // A bad sequence is given the right name, and the right size.
  claim if result.value is :broken(fault) { has_fault(bytes, at, result.size, fault) }

  lead = Int(bytes[at])
  if lead < 0x80 { return Sequence { size: 1, value: judge(lead, 1) } }
  if lead < 0xc0 { return Sequence { size: 1, value: :broken(:stray) } }
  if lead >= 0xf8 { return Sequence { size: 1, value: :broken(:impossible) } }

  size = if lead < 0xe0 { 2 } else if lead < 0xf0 { 3 } else { 4 }
  var bits = lead - if size == 2 { 0xc0 } else if size == 3 { 0xe0 } else { 0xf0 }
  second = payload(bytes, at + 1) else return unfinished(bytes[at..at + 1], bits, size)
  bits = bits * 0x40 + second
  if size == 2 { return Sequence { size, value: judge(bits, size) } }

  third = payload(bytes, at + 2) else return unfinished(bytes[at..at + 2], bits, size)
  bits = bits * 0x40 + third
  if size == 3 { return Sequence { size, value: judge(bits, size) } }

  fourth = payload(bytes, at + 3) else return unfinished(bytes[at..at + 3], bits, size)
  Sequence { size, value: judge(bits * 0x40 + fourth, size) }
}

// Returns the six bits of the continuation byte at `at`, or none if there's no such byte there.
fn payload(bytes: [u8], at: Int) -> Int? {
  byte = try bytes.get(at)
  if 0x80 <= byte <= 0xbf { Int(byte) - 0x80 } else { none }
}

// Judges a sequence that stops after the bytes in `start`, which hold `bits`. The missing bytes
// could spell a range of values, and if any of those is valid, then its lowest or its highest is.
fn unfinished(start: [u8], bits: Int, called_for: SequenceSize) -> Sequence {
  require bits >= 0 and 1 <= start.size < called_for

  choices = match called_for - start.size {
    1 => 0x40
    2 => 0x1000
    else => 0x4_0000
  }

  lowest = bits * choices
  highest = lowest + choices - 1

  // The claim asks for a character that completes it, and these are the two to try.
  proof completes(start, lowest)
  proof completes(start, highest)
  has_hope = judge(lowest, called_for) is :valid(_) or judge(highest, called_for) is :valid(_)
  fault: Fault = if has_hope { :truncated(called_for) } else { :hopeless }
  Sequence { size: start.size, value: :broken(fault) }
}

// Judges the value that a whole sequence of `size` bytes spells.
fn judge(code: Int, size: SequenceSize) -> Value {
  require code >= 0

  if code < smallest_code(size) { return :broken(:overlong(code)) }
  if 0xd800 <= code <= 0xdfff { return :broken(:surrogate(code)) }
  if code > 0x10_ffff { return :broken(:too_large(code)) }
  :valid(Char(u32(code)))
}

table smallest_code(size: SequenceSize) -> Int {
  1    => 0
  2    => 0x80
  3    => 0x800
  else => 0x1_0000
}

// The rest defines UTF-8 for the claims. It follows section 3 of RFC 3629, which says how to write
// a character, so it shares nothing with the reader above.

pub spec fn is_scalar(code: Int) -> Bool { 0 <= code < 0xd800 or 0xe000 <= code <= 0x10_ffff }

pub spec fn shortest(code: Int) -> Int {
  if code <= 0x7f { 1 } else if code <= 0x7ff { 2 } else if code <= 0xffff { 3 } else { 4 }
}

// Whether the UTF-8 for `code` is at `at`.
pub spec fn spells(bytes: [u8], at: Int, code: Int) -> Bool {
  if at < 0 or at + shortest(code) > bytes.size { return false }
  match shortest(code) {
    1 => bytes[at] == code
    2 => bytes[at] == 0xc0 + code / 64 and bytes[at + 1] == 0x80 + code % 64
    3 => bytes[at] == 0xe0 + code / 4096
      and bytes[at + 1] == 0x80 + code / 64 % 64
      and bytes[at + 2] == 0x80 + code % 64
    else => bytes[at] == 0xf0 + code / 262_144
      and bytes[at + 1] == 0x80 + code / 4096 % 64
      and bytes[at + 2] == 0x80 + code / 64 % 64
      and bytes[at + 3] == 0x80 + code % 64
  }
}

// Whether the `size` bytes at `at` are one bad sequence with that fault. This goes by the ranges of
// bytes that section 4 of the RFC leaves out, where the reader goes by the value that they spell.
pub spec fn has_fault(bytes: [u8], at: Int, size: Int, fault: Fault) -> Bool {
  lead = bytes.get(at) else return false
  second = bytes.get(at + 1) else 0
  match fault {
    :stray => size == 1 and lead is 0x80..=0xbf
    :impossible => size == 1 and lead >= 0xf8
    :truncated(whole) => whole == size_for(lead)
      and is_unfinished(bytes, at, size)
      and can_become_valid(bytes[at..at + size])
    :hopeless => is_unfinished(bytes, at, size) and not can_become_valid(bytes[at..at + size])
    :overlong(code) => holds(bytes, at, size, code)
      and (lead is 0xc0 | 0xc1 or lead == 0xe0 and second < 0xa0 or lead == 0xf0 and second < 0x90)
    :surrogate(code) => holds(bytes, at, size, code) and lead == 0xed and second >= 0xa0
    :too_large(code) =>
      holds(bytes, at, size, code) and (lead is 0xf5..=0xf7 or lead == 0xf4 and second >= 0x90)
  }
}

spec fn is_unfinished(bytes: [u8], at: Int, size: Int) -> Bool {
  0 <= at < at + size <= bytes.size
    and size < size_for(bytes[at])
    and bytes.get(at + size) is not some(0x80..=0xbf)
}

// Whether some character's UTF-8 begins with these bytes, and has more.
spec fn can_become_valid(start: [u8]) -> Bool {
  any code: Int { is_scalar(code) and begins(start, code) }
}

spec fn begins(start: [u8], code: Int) -> Bool {
  if not 1 <= start.size < shortest(code) { return false }
  match shortest(code) {
    2 => start[0] == 0xc0 + code / 64
    3 => start[0] == 0xe0 + code / 4096 and (start.size < 2 or start[1] == 0x80 + code / 64 % 64)
    else => start[0] == 0xf0 + code / 262_144
      and (start.size < 2 or start[1] == 0x80 + code / 4096 % 64)
      and (start.size < 3 or start[2] == 0x80 + code / 64 % 64)
  }
}

proof fn completes(start: [u8], code: Int) {
  claim if is_scalar(code) and begins(start, code) { can_become_valid(start) }
}

spec fn size_for(lead: u8) -> Int {
  match lead {
    0xc0..=0xdf => 2
    0xe0..=0xef => 3
    0xf0..=0xf7 => 4
    else => 1
  }
}

// Whether the `size` bytes at `at` are a whole sequence, whose low bits together make `code`.
spec fn holds(bytes: [u8], at: Int, size: Int, code: Int) -> Bool {
  if at < 0 or size < 2 or at + size > bytes.size or size != size_for(bytes[at]) { return false }
  code == match size {
    2 => bytes[at] % 32 * 64 + bytes[at + 1] % 64
    3 => bytes[at] % 16 * 4096 + bytes[at + 1] % 64 * 64 + bytes[at + 2] % 64
    else => bytes[at] % 8 * 262_144
      + bytes[at + 1] % 64 * 4096
      + bytes[at + 2] % 64 * 64
      + bytes[at + 3] % 64
  }
}
