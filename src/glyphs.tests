import ./testing/samples

test "ordinary text is drawn as it is" { expect safe_text("a é漢👍ж") == "a é漢👍ж" }

test "controls and invisible characters get stand-ins" {
  expect safe_text("\x1b[2J\u{9b}\n") == "<ESC>[2J<CSI><LF>"
  expect safe_text("a\u{200b}\u{202e}\u{a0}\u{206a}") == "a<ZWSP><RLO><NBSP><HIDE>"
}

test "a stand-in has the usual abbreviation" {
  expect safe_text("\0\x07\x08\t\x0b\x0c\r\x7f\u{85}")
    == "<NUL><BEL><BS><TAB><VT><FF><CR><DEL><NEL>"
  expect safe_text("\u{61c}\u{200e}\u{200f}") == "<ALM><LRM><RLM>"
  expect safe_text("\u{202a}\u{202b}\u{202c}\u{202d}\u{202e}") == "<LRE><RLE><PDF><LRO><RLO>"
  expect safe_text("\u{2066}\u{2067}\u{2068}\u{2069}") == "<LRI><RLI><FSI><PDI>"
  expect safe_text("\u{ad}\u{34f}\u{200c}\u{2060}\u{feff}") == "<SHY><CGJ><ZWNJ><WJ><BOM>"
}

test "what a terminal might reorder or merge gets a stand-in" {
  expect safe_text("\u{5d0}\u{627}") == "<RTL><RTL>"
  expect safe_text("\u{1f1fa}\u{1f1f8}") == "<flag U><flag S>"
  expect safe_text("👍\u{1f3fd}") == "👍<skin tone>"
  expect safe_text("👨\u{200d}👩") == "👨<ZWJ>👩"
  expect safe_text("\u{2764}\u{fe0f}") == "\u{2764}<VS16>"
}

test "an unknown character and a bad sequence get stand-ins" {
  expect safe_text("\u{e000}\u{378}") == "<?><?>"
  expect draw([:broken(:stray)]) == "<BAD>"
}

test "a mark is drawn only on a character that has room for it" {
  expect safe_text("e\u{301}\u{302}\u{303}") == "e\u{301}\u{302}<MARK>"
  expect safe_text("\u{301}") == "<MARK>"
  expect safe_text("e\u{200b}\u{301}") == "e<ZWSP><MARK>"
}

test "by itself, every code point is printable and takes up room" {
  for char in samples.all_chars() {
    glyph = draw([:valid(char)])
    expect glyph.char_list()
      .all(drawn => unicode.is_printable(drawn) and not drawn.is_unsafe_to_print())
    expect unicode.display_width(glyph) > 0
    expect glyph.is_ascii() or glyph == "{char}"
  }
}

// This goes by script, where the code goes by block.
test "nothing in a right-to-left script is drawn as it is" {
  scripts = """
    Adlm Arab Armi Avst Chrs Cprt Elym Gara Hatr Hebr Hung Khar Lydi Mand Mani Mend Merc Mero Narb
    Nbat Nkoo Orkh Ougr Palm Phli Phlp Phnx Prti Rohg Samr Sarb Sidt Sogd Sogo Syrc Thaa Yezi
    """
  for script in scripts.words() {
    for char in samples.chars_with("Script={script}") { expect safe_text("a{char}").is_ascii() }
  }
}

test "every flag letter and skin tone gets a stand-in" {
  chars = samples.chars_with(each("Regional_Indicator", "Emoji_Modifier"))
  expect not chars.is_empty()
  for char in chars { expect safe_text("{char}").is_ascii() }
}

test "printed text has stand-ins for commands, direction marks and bad sequences" {
  expect printable("\x1b]0;a\x07\u{9b}\r\n\u{2028}\u{202e}")
    == "<ESC>]0;a<BEL><CSI><CR><LF><LSEP><RLO>"
  expect printable(concat([[0x9b], "2J", [0xc0, 0x9b, 0xe2, 0x82], "é"])) == "<BAD>2J<BAD><BAD>é"
}

test "printed text keeps what only the bands have to replace" {
  text = "\u{301}\ta\u{200b}\u{a0}\u{5d0}\u{1f1fa}\u{1f1f8}e\u{301}\u{302}\u{303}\u{e000}"
  expect printable(text) == text
}

// This goes by Unicode's properties, where the code goes by the table of troublemakers.
test "every code point is printed as it is, unless it's a control other than tab" {
  directions = samples.chars_with("Bidi_Control")
  for char in samples.all_chars() {
    is_control = unicode.category(char) is :control | :line_separator | :paragraph_separator
      or directions.has(char)
    printed = printable("{char}")
    if is_control and char != '\t' {
      expect printed.starts_with("<") and printed.bytes.all(byte => ' ' <= byte <= '~')
    } else {
      expect printed == "{char}"
    }
  }
}
