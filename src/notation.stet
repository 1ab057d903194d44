// How bytes and code points are written.

pub fn hex(bytes: [u8]) -> Text { bytes.map(byte => Int(byte).hex(2).upper_ascii()).join(" ") }

pub fn code(number: Int) -> Text { "U+{number.hex(4).upper_ascii()}" }

expect hex([0x0a, 0xe2]) == "0A E2"
expect code(0xe9) == "U+00E9" and code(0x1_f600) == "U+1F600"
