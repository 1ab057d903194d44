import ./samples { Fragment }

fn found(bytes: [u8]) -> List<(Int, Oddity)> {
  document = Document.new(bytes)
  Stops.of(document).code_points.map(stop => (stop, find(document, stop) else panic("it's a stop")))
}

fn stops(bytes: [u8]) -> List<Size> { Stops.of(Document.new(bytes)).code_points }

test "ordinary text has no oddities" {
  expect found(
    each("Hello, world!\n", "café", "привет", "漢字。", "हिन्दी", "한글", "שלום", "👍\u{1f3fd}")
  ) == []
}

test "invisible characters, controls and bad sequences are oddities" {
  expect stops(concat(["a\u{200b}b\u{202e}\t\r\n\u{a0}", [0xe2, 0x82], "z"])) == [1, 3, 4, 5, 7, 8]
  expect found("\u{206a}\u{e000}\u{ffff}") == [(0, :hidden), (1, :unknown), (2, :unknown)]
}

test "a space is odd only at the end of a line" {
  expect found("a b  \nc ") == [(4, :trailing_space), (7, :trailing_space)]
}

test "a character with another spelling is reported once" {
  expect found("cafe\u{301}") == [(4, :respelled("é"))]
  expect found("\u{1112}\u{1161}\u{11ab}") == [(1, :respelled("한"))]
  expect found("\u{212a}") == [(0, :respelled("K"))]
}

test "look-alikes and variants are oddities" {
  expect found("p\u{430}y") == [(1, :look_alike('a'))]
  expect found("\u{fb01}\u{b5}") == [(0, :variant("fi")), (1, :variant("\u{3bc}"))]
}

test "a mark is odd by itself, on another script's letter, or doubled" {
  expect found("\u{301}") == [(0, :lone_mark)]
  expect found("i\u{307}") == [(1, :added_mark)]
  expect found("\u{e01}\u{e48}\u{e48}") == [(2, :added_mark)]
}

test "after a letter, every code point that takes no room or isn't printable is an oddity" {
  for code in 0..=0x10_ffff {
    char = Char.of(u32(code)) else continue
    if char == '\n' or unicode.is_printable(char) and unicode.char_width(char) > 0 { continue }
    expect stops("a{char}") == [1]
  }
}

test "text with no oddities is valid and in normal form" (fragments: List<Fragment>) {
  bytes = samples.join(fragments)
  if stops(bytes).is_empty() {
    expect bytes.utf8() is some(text) and unicode.nfc(text) == text
  }
}

test "the nearest oddity is found on each side" {
  all = Stops.of(Document.new("a\tb\tc"))
  expect [0, 1, 2, 3].map(from => all.nearest(from, :forward)) == [1, 3, 3, none]
  expect [1, 2, 3, 4].map(from => all.nearest(from, :back)) == [none, 1, 1, 3]
}
