import ./testing/samples { Fragment }

fn about(bytes: [u8], code_point: Size = 0) -> Text { sentence(Document.new(bytes), code_point) }

test "a truncated sequence says what cut it short" {
  expect about([0xe2, 0x82])
    == "E2 82 is a truncated sequence: it should have 3 bytes, but the file ends after 2."
  expect about([0xe9, 0x20]).ends_with("something else begins after 1. In Latin-1 it would be é.")
}

test "a sequence that no bytes could complete says so, and a single byte keeps its hint" {
  expect about(concat(["sch", [0xf6], "n"]), 3)
    == "F6 is invalid: no valid character begins with that byte. In Latin-1 it would be ö."
  expect about([0xed, 0xa0]) == "ED A0 is invalid: no valid character begins with those bytes."
}

test "an overlong, stray, too large or impossible sequence is named, with a hint if one fits" {
  expect about([0xc0, 0xaf]).starts_with("C0 AF is an overlong form of U+002F.")
  expect about([0x80]).starts_with("80 is a stray continuation byte")
  expect about([0xf4, 0x90, 0x80, 0x80]).starts_with("F4 90 80 80 spells U+110000")
  expect about([0xff, 0xfe, 0x61, 0x00], each(0, 1)).ends_with("probably UTF-16.")
  expect about([0xfe, 0xff, 0x00, 0x61], each(0, 1)).ends_with("probably UTF-16.")
  expect not about([0x9f]).contains("Latin-1")
  expect about([0xff]) == "FF is a byte that never appears in UTF-8. In Latin-1 it would be ÿ."
}

test "a file in UTF-32 isn't taken for UTF-16" {
  expect about([0xff, 0xfe, 0x00, 0x00, 0x61, 0x00, 0x00, 0x00]).ends_with("probably UTF-32.")
}

test "each bad byte of any byte order mark names its encoding, and a later one doesn't" {
  bits = each(16, 32)
  is_little_endian = each(true, false)
  var bytes = List<u8>()
  for char in "\u{feff}a\u{ff}".chars {
    unit = u32(char).be_bytes()[4 - bits / 8..].reversed()
    bytes.extend(if is_little_endian { unit } else { unit.reversed() })
  }

  // Each of these bytes is a code point of its own.
  for at, byte in bytes {
    if byte < 0x80 { continue }
    guess = if at < bits / 8 { "probably UTF-{bits}." } else { "In Latin-1 it would be ÿ." }
    expect about(bytes, at).ends_with(guess)
  }
}

test "a pair of surrogates is put together, but only in the right order" {
  expect about([0xed, 0xa0, 0xbd, 0xed, 0xb8, 0x80], each(0, 1)).contains("stands for U+1F600")
  expect about([0xed, 0xb8, 0x80, 0xed, 0xa0, 0xbd], each(0, 1)).contains("pair is missing")
  expect about([0xed, 0xa0, 0xbd, 0xed, 0xa0, 0xbd], each(0, 1)).contains("pair is missing")
}

test "two low surrogates are no pair, and the last pair stands for U+10FFFF" {
  expect about([0xed, 0xb0, 0x80, 0xed, 0xb0, 0x80], each(0, 1))
    .ends_with("The other half of its pair is missing.")
  expect about([0xed, 0xaf, 0xbf, 0xed, 0xbf, 0xbf])
    .ends_with("With its neighbor it stands for U+10FFFF, as in CESU-8.")
}

test "an odd character is named, and its harm is explained" {
  expect about("\u{200b}")
    == "U+200B (zero-width space) can't be seen, but still makes two strings differ."
  expect about("\u{202e}").starts_with("U+202E (right-to-left override) forces the direction")
  expect about("\u{430}")
    .starts_with("U+0430 is a letter in the Cyrillic script that looks like the ASCII a")
  expect about("e\u{301}", 1).contains("which is U+00E9.")
  expect about("\u{fb01}").contains("variant of \"fi\" (U+0066 U+0069)")
  expect about("\u{1780}\u{17d2}", 1).starts_with("U+17D2 stacks the next letter")
}

test "a variant's sentence lists four code points, and says if there are more" {
  ending = ", and equals it only after normalizing to NFKC."
  expect about("\u{2177}")
    == "U+2177 is a variant of \"viii\" (U+0076 U+0069 U+0069 U+0069){ending}"
  expect about("\u{fdfa}") == "U+FDFA is a variant of U+0635 U+0644 U+0649 U+0020 and more{ending}"
}

test "a letter that's out of place is named with its script and its word's" {
  expect about("g\u{585}\u{585}gle", each(1, 2))
    == "U+0585 is a letter in the Armenian script, but its word is in the Latin script. A word that mixes alphabets can pass for another."
  expect about("\u{434}o\u{43c}", 1)
    .starts_with("U+006F is a letter in the Latin script, but its word is in the Cyrillic")
}

test "each alphabet is named rightly, as a letter's and as a word's" {
  letters = [
    ("z", "Latin"),
    ("λ", "Greek"),
    ("ж", "Cyrillic"),
    ("\u{585}", "Armenian"),
    ("\u{13c0}", "Cherokee"),
  ]
  (guest, its_script) = each(letters)
  (host, word_script) = each(letters)
  if guest == host { return }
  expect about("{guest}{host}{host}")
    .contains("in the {its_script} script, but its word is in the {word_script} script")
}

test "a letter that's odd for another reason too is explained by that reason" {
  expect about("p\u{430}y", 1) == about("\u{430}")
  expect about("10k\u{2126}", 3) == about("\u{2126}")
  expect about("жж\u{fb01}", 2) == about("\u{fb01}")
}

test "a look-alike isn't said to belong in a long word that's mostly in another alphabet" {
  expect about("\u{430}" + "ж".repeat(16) + "z".repeat(17)).contains("its word is in the Latin")
}

test "a forged word in capitals isn't vouched for" {
  forged = "\u{420}\u{410}\u{423}\u{420}\u{410}\u{4c0}.COM"
  expect about(forged, 2)
    == "U+0423 is a letter in the Cyrillic script that looks like the ASCII Y (U+0059), but doesn't equal it."
  expect about(forged, 5).contains("looks like the ASCII I (U+0049)")
}

test "a look-alike that's let off is given the reason" {
  rome = "\u{420}\u{438}\u{43c}"
  expect about(rome)
    == "U+0420 is a letter in the Cyrillic script. It looks like the ASCII P, but the letters around it are Cyrillic too."
  expect about("λ\u{3bf}", 1)
    == "U+03BF is a letter in the Greek script. It looks like the ASCII o, but the letters around it are Greek too."
}

test "a sentence admits what the program doesn't know" {
  expect about(each("\u{e000}", "\u{378}", "\u{ffff}", "\u{206a}", "漢", "\u{915}", "\u{5d0}"))
    .contains("beyond what this program knows")
  expect about("\u{915}").ends_with("A reader may group this script differently.")
  expect about("a") == "U+0061 is the ASCII character a"
}

test "no sentence repeats anything risky from the file" (fragments: List<Fragment>) {
  document = Document.new(samples.join(fragments))
  for code_point in 0..document.code_points.count() {
    text = sentence(document, code_point)
    expect glyphs.safe_text(text) == text
  }
}

test "every code point with no meaning or no known name gets a sentence that admits it" {
  for char in samples.all_chars() {
    if char is ' '..='~' or troublemakers.find(char) is not none { continue }
    has_no_meaning = unicode.category(char) is :unassigned | :private_use
    if has_no_meaning { expect glyphs.safe_text("{char}") == "<?>" }

    // Any other oddity is explained by what's odd about it.
    document = Document.new("{char}".bytes)
    if has_no_meaning or oddities.find(document, 0) is none | some(:hidden) {
      expect sentence(document, 0).contains("beyond what this program knows")
    }
  }
}

test "a conjunct that isn't joined comes with a warning" {
  text = each(samples.conjuncts)
  expect about(text, each(0, 1, 2)).ends_with("A reader may group this script differently.")
}

test "a sentence says why a code point has no meaning" {
  expect about(each("\u{e000}", "\u{f0000}", "\u{10fffd}")).contains("for private use")
  expect about(each("\u{fdd0}", "\u{fdef}", "\u{fffe}", "\u{10ffff}")).contains("a noncharacter")
  expect about(each("\u{378}", "\u{3fffd}", "\u{e0080}")).contains("doesn't assign it")
}

test "a trailing space, a misplaced mark, a blank and U+FFFD each have their own sentence" {
  expect about("a \n", 1).contains("at the end of a line")
  expect about("\u{301}").contains("no character to sit on")
  expect about("i\u{307}", 1).contains("added to the character before it")
  expect about("a" + "\u{301}".repeat(31), 31).contains("a pile of more than 30")
  expect about("\u{13441}").starts_with("U+13441 (blank hieroglyph) looks like a space")
  expect about("\u{fffd}").contains("damaged earlier")
}

test "a stray skin tone is said to have no emoji to color" {
  (text, at) =
    each(("\u{1f3fd}", 0), ("a\u{1f3fd}", 1), ("1\u{1f3fd}", 1), ("\u{1f44d}\u{1f3fd}\u{1f3fd}", 2))
  expect about(text, at) == "U+1F3FD is a skin tone with no emoji to color."
}

test "a spare part of a Korean syllable is called that" {
  spare = "is part of a Korean syllable, but has no syllable to join."
  expect about("\u{d55c}\u{11ab}", 1) == "U+11AB {spare}"
  expect about("\u{1161}") == "U+1161 {spare}"
  expect about("\u{d558}\u{11ab}", 1).contains("isn't in its usual form (NFC)")
  expect about("\u{301}") == "U+0301 is a combining mark with no character to sit on."
}

test "an ordinary character isn't accused" {
  expect about(" a") == "U+0020 is an ordinary space."
  expect about("\n") == "U+000A (line feed) ends the line."
  expect about("ж\u{430}", 1)
    .ends_with("It looks like the ASCII a, but the letters around it are Cyrillic too.")
  expect about("\u{5d0}").ends_with("It runs right to left, so it gets a stand-in.")
}
