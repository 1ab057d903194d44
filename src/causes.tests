// The cause has to be the same when the sides are swapped.
fn expect_cause(a: [u8], b: [u8], cause: Cause?) {
  expect find(a, b) == cause
  expect find(b, a) == match cause {
    some(:only_in(side)) => :only_in(side.other())
    some(:encoding(side, encoding)) => :encoding(side.other(), encoding)
    else => cause
  }
}

test "what's on one side only has no other cause" {
  expect_cause(each("x", "\r\n", "\u{200b}"), "", :only_in(:a))
}

test "CR LF against LF is a line ending, even at a blank line" {
  expect_cause("\r\n", "\n", :line_ending)
  expect_cause("\r\n\r\n", "\n\n", :line_ending)
  expect_cause(each("\r", "\r\n\r\n", "\r\r\n", " \r\n"), "\n", none)
  expect_cause("\r\r\n", "\r\n", none)
}

test "NFC comes before NFKC" {
  expect_cause("\u{e9}", "e\u{301}", :nfc)
  expect_cause("a\u{301}\u{323}", "a\u{323}\u{301}", :nfc)
  expect_cause("\u{fb01}", "fi", :nfkc)
  expect_cause("\u{a0}", " ", :nfkc)
  expect_cause("\u{e9}\u{a0}", "e\u{301} ", :nfkc)
}

test "one side may be the other in the wrong encoding" {
  expect_cause([0xe9], "\u{e9}", :encoding(:a, :latin_1))
  expect_cause("\u{2019}", "\u{e2}\u{80}\u{99}", :encoding(:a, :latin_1))
  expect_cause("\u{2019}", "\u{e2}\u{20ac}\u{2122}", :encoding(:a, :windows_1252))
  expect_cause("\u{201d}", "\u{e2}\u{20ac}\u{9d}", :encoding(:a, :windows_1252))
  expect_cause("\u{2019}", "\u{e2}\u{80}\u{2122}", none)
}

test "each of Windows-1252's own bytes is read as its code page has it" {
  codes = [
    0x20ac, 0x81, 0x201a, 0x192, 0x201e, 0x2026, 0x2020, 0x2021,
    0x2c6, 0x2030, 0x160, 0x2039, 0x152, 0x8d, 0x17d, 0x8f,
    0x90, 0x2018, 0x2019, 0x201c, 0x201d, 0x2022, 0x2013, 0x2014,
    0x2dc, 0x2122, 0x161, 0x203a, 0x153, 0x9d, 0x17e, 0x178,
  ]
  for at, code in codes {
    encoding: Encoding = if code < 0xa0 { :latin_1 } else { :windows_1252 }
    expect_cause([u8(0x80 + at)], "{Char(u32(code))}", :encoding(:a, encoding))
  }
}

test "a cause has to fit the whole difference" {
  expect_cause("I", "l", none)
  expect_cause("\u{e9}\r\n", "e\u{301}\n", none)
  expect_cause([0xe9], "\u{e9}x", none)
  expect_cause([0xe9, 'x'], "\u{e9}", none)
}

test "a bad sequence isn't taken for what a lax decoder would make of it" {
  expect_cause([0xc0, 0xaf], "/", none)
  expect_cause([0xff], [0xfe], none)
  expect_cause([0xff], "\u{fffd}", none)
  expect_cause(concat(["\u{e9}", [0xff]]), concat(["e\u{301}", [0xff]]), none)
}
