import ./testing/samples { Fragment }
import ./explain

fn found(bytes: [u8]) -> List<(Int, Oddity)> {
  document = Document.new(bytes)
  Stops.of(document).code_points.map(stop => (stop, find(document, stop) else panic("it's a stop")))
}

fn stops(bytes: [u8]) -> List<Size> { Stops.of(Document.new(bytes)).code_points }

fn is_mark(char: Char) -> Bool { unicode.category(char).label.starts_with("M") }

test "ordinary text has no oddities" {
  expect found(
    each("Hello, world!\n", "café", "привет", "漢字。", "हिन्दी", "한글", "שלום", "👍\u{1f3fd}")
  ) == []
}

test "invisible characters, controls and bad sequences are oddities" {
  expect stops(concat(["a\u{200b}b\u{202e}\t\r\n\u{a0}", [0xe2, 0x82], "z"])) == [1, 3, 4, 5, 7, 8]
  expect found("\u{206a}\u{e000}\u{ffff}") == [(0, :hidden), (1, :unknown), (2, :unknown)]
}

test "each of two surrogates is an oddity" {
  expect stops([0xed, 0xb0, 0x80, 0xed, 0xb0, 0x80]) == [0, 1]
}

test "a space is odd only at the end of a line" {
  expect found("a b  \nc ") == [(4, :trailing_space), (7, :trailing_space)]
  expect stops(each("a \r\n", "a \rb")) == [1, 2]
}

test "a character with another spelling is reported once" {
  expect found("cafe\u{301}") == [(4, :respelled("é"))]
  expect found("\u{1112}\u{1161}\u{11ab}") == [(1, :respelled("한"))]
  expect found("\u{212a}") == [(0, :respelled("K"))]
}

test "the code point that spoils a spelling is reported, and not a mark beside it" {
  // NFC takes the second letter of this Hindi word apart, and leaves its vowel sign alone.
  expect found("\u{92c}\u{95c}\u{93e}") == [(1, :respelled("\u{921}\u{93c}\u{93e}"))]
  expect found("\u{915}\u{947}\u{94d}\u{93c}") == [(3, :respelled("\u{915}\u{947}\u{93c}\u{94d}"))]
}

test "a character that's stored in pieces is an oddity, however it's split" {
  for char in samples.all_chars() {
    parts = unicode.nfd("{char}")
    for (at, _) in unicode.char_indices(parts) {
      text = unicode.nfc(parts[..at]) + unicode.nfc(parts[at..])
      if unicode.nfc(text) != text { expect stops(text) != [] }
    }
  }
}

// Returns every text of a letter and up to three marks. NFC replaces, merges or reorders some of
// them, and leaves others alone.
fn marked_letters() -> List<Text> {
  marks = "\u{301}\u{323}\u{344}\u{93c}\u{93e}\u{947}\u{94d}\u{f73}\u{f75}\u{fb2}".char_list()
  var texts =
    "eé\u{212b}\u{915}\u{928}\u{95c}\u{f40}\u{f43}\u{f900}".char_list().map(char => "{char}")
  for _ in 0..3 {
    texts += texts.flat_map(text => marks.map(mark => "{text}{mark}"))
  }

  texts
}

test "a code point is blamed for a spelling only if normalizing changes it" {
  for text in marked_letters() {
    normal = unicode.nfc(text)
    starts = unicode.char_indices(text).map(pair => pair.0) + [text.size]
    blamed = found(text).filter(pair => pair.1 is :respelled(_))
    expect blamed.size == if normal == text { 0 } else { 1 }
    for (at, _) in blamed {
      expect not normal.starts_with(text[..starts[at + 1]])
      expect not normal.ends_with(text[starts[at]..])
    }
  }
}

test "NFKC is said to be needed only where NFC isn't enough" {
  for char in samples.all_chars() {
    if unicode.nfkc("{char}") == "{char}" { continue }
    for text in ["{char}", "{char}\u{301}", "\u{f40}\u{f73}{char}"] {
      for (at, oddity) in found(text) {
        if oddity is :variant(plain) { expect unicode.nfc("{text.char_list()[at]}") != plain }
      }
    }
  }
}

test "every code point that NFC or NFKC would change is an oddity" {
  for char in samples.all_chars() {
    if unicode.nfc("{char}") != "{char}" or unicode.nfkc("{char}") != "{char}" {
      expect stops("{char}") == [0]
    }
  }
}

// A terminal gives these no column, so one that's left over can't be seen.
test "a Korean vowel or final consonant is odd if the syllable has no place for it" {
  expect found(each("한\u{1161}", "하\u{1161}", "한\u{11ab}", "\u{1112}\u{11ab}"))
    == [(1, :lone_syllable_part)]
  expect found("\u{1161}") == [(0, :lone_syllable_part)]
  expect found(each("\u{1112}\u{119e}\u{11ab}", "\u{a960}\u{d7b0}\u{d7cb}", "하\u{11eb}")) == []
}

test "a skin tone with no emoji to color is an oddity" {
  expect found(each("a\u{1f3fd}", "1\u{1f3fd}")) == [(1, :lone_skin_tone)]
  expect found("\u{1f3fd}") == [(0, :lone_skin_tone)]
  expect found(each("\u{1f44d}\u{1f3fd}", "\u{261d}\u{1f3fd}")) == []
  expect found("\u{1f44d}\u{1f3fd}\u{1f3fd}") == [(2, :lone_skin_tone)]
}

test "a skin tone passes directly after any emoji, and not with anything between them" {
  tone = Char(u32(each(0x1_f3fb..=0x1_f3ff)))
  for emoji in samples.chars_with("Extended_Pictographic") {
    expect not stops("{emoji}{tone}").has(1)
  }

  for between in "a#\n漢\u{301}\u{200d}\u{2192}\u{fe0f}\u{1f1fa}\u{1f3fb}\u{e0041}".chars {
    expect found("\u{1f44d}{between}{tone}").last() == (2, :lone_skin_tone)
  }

  expect found(concat(["\u{1f44d}", [0xff], "{tone}"])).last() == (2, :lone_skin_tone)
}

test "whatever can join a character is reported if it's astray, and only a mark is called one" {
  for char in samples.all_chars() {
    if glyphs.is_unknown(char) { continue }
    if Document.new("a{char}\u{1112}{char}\u{d558}{char}".bytes).characters.count() == 6 {
      continue
    }

    // Two vowel signs combine with what's before them, though Unicode files them as letters.
    combines = is_mark(char) or Int(char) is 0x1_6d67 | 0x1_6d68
    for at, text in ["{char}", "1{char}"] {
      expect stops(text) == [at]
      if explain.sentence(Document.new(text.bytes), at).contains("combining mark") {
        expect combines
      }
    }
  }
}

test "look-alikes and variants are oddities" {
  expect found("p\u{430}y") == [(1, :look_alike('a'))]
  expect found("\u{fb01}\u{b5}") == [(0, :variant("fi")), (1, :variant("\u{3bc}"))]
}

test "a forged word in capitals is odd throughout, and a real one isn't odd" {
  expect stops("\u{420}\u{410}\u{423}\u{420}\u{410}\u{4c0}.COM") == [0, 1, 2, 3, 4, 5]
  expect stops("\u{420}\u{438}\u{43c}") == []
}

test "a letter that doesn't belong in its word is an oddity, even an ASCII one" {
  expect stops("g\u{585}\u{585}gle") == [1, 2]
  expect stops("\u{13c0}oogle") == [0]
  expect stops("\u{434}o\u{43c}") == [1]
}

test "a tie goes to Latin, and otherwise to the alphabet that comes first" {
  expect stops("10k\u{3a9}") == [3]
  expect stops("5\u{3bc}m") == [1]
  expect stops("\u{436}\u{3bb}") == [1]
  expect stops("\u{436}\u{483}z\u{2bc}\u{436}") == [2, 3]
}

test "a look-alike in a mixed word is still a look-alike, and counts once" {
  spoof = "\u{440}\u{430}\u{443}\u{440}\u{430}l"
  expect stops(spoof) == [0, 1, 2, 3, 4, 5]
  expect found(spoof)[..5].all(pair => pair.1 is :look_alike(_))
}

test "alphabets may meet outside a word, and a word may be in any one of them" {
  expect stops(each("iPhone\u{3092}", "abc\u{548c}жил", "abc_жил", "\u{585}\u{585}")) == []
}

// Two letters of each alphabet, with Latin first. None of them is odd by itself.
const alphabets: List<Text> = ["zþ", "λΩ", "жЯ", "\u{585}\u{531}", "\u{13c0}\u{ab70}"]

fn alphabet_of(char: Char) -> Int? { alphabets.find_where(letters => letters.contains("{char}")) }

// Works out from the rule's words whether the code point is a letter that doesn't belong.
fn is_out_of_place(chars: [Char], at: Size, word_ends: [Char]) -> Bool {
  alphabet = alphabet_of(chars[at]) else return false
  start = (chars[..at].find_last_where(char => word_ends.has(char)) else -1) + 1
  rest = chars[start..]
  word = rest[..rest.find_where(char => word_ends.has(char)) else rest.size].filter_map(alphabet_of)
  counts = List.filled_by(alphabets.size, own => word.count(letter => letter == own))
  tied = word.filter(own => counts.all(count => count <= counts[own]))
  alphabet != if tied.has(0) { 0 } else { tied[0] }
}

test "in any text, the letters that are odd are those that a plain model finds out of place" (
  choices: List<(u8, u8)>,
) {
  word_ends = " 1\u{548c}\u{200b}".char_list()
  pool = (alphabets.join("") + "\u{483}\u{200d}\u{2bc}\u{30fc}").char_list() + word_ends

  // Short runs make ties, and a long one carries a word past any window.
  chars = choices.first_items(16).flat_map(((choice, run)) => {
    List.filled([1, 1, 1, 1, 2, 2, 3, 20][run % 8], pool[choice % pool.size])
  })

  odd = stops(chars.map(char => "{char}").join(""))
  for at, char in chars {
    if alphabet_of(char) is not none { expect odd.has(at) == is_out_of_place(chars, at, word_ends) }
  }
}

test "every letter of the five alphabets is odd in a word of any other" {
  for char in samples.all_chars() {
    script = unicode.script(char)
    if not unicode.is_letter(char) { continue }
    if script is not :latin | :greek | :cyrillic | :armenian | :cherokee { continue }
    for letters in alphabets {
      host = letters.char_list()[0]
      if unicode.script(host) != script { expect stops("{host}{char}{host}") == [1] }
    }
  }
}

test "a word goes on past a mark or a letter of no script, and anything else ends it" {
  for char in samples.all_chars() {
    script = unicode.script(char)

    // Joiners, skin tones and tags go with the letter before them, as marks do.
    goes_on = is_mark(char)
      or Int(char) is 0x200c | 0x200d | 0x1_f3fb..=0x1_f3ff | 0xe_0020..=0xe_007f
      or unicode.is_letter(char)
        and script is :common | :latin | :greek | :cyrillic | :armenian | :cherokee
    expect stops("zzz{char}ж").has(4) == goes_on
  }

  expect stops(concat(["zzz", [0xff], "ж"])) == [3]
}

test "a mark is odd by itself, on another script's letter, or doubled" {
  expect found("\u{301}") == [(0, :lone_mark)]
  expect found("i\u{307}") == [(1, :added_mark)]
  expect found("\u{e01}\u{e48}\u{e48}") == [(2, :added_mark)]
}

test "whatever comes after the 30th mark on a character is odd" {
  // Tibetan has this many different letters that go under another, and NFC changes none of these.
  below = List
    .filled_by(44, at => "{Char(u32(0xf8d + at))}")
    .filter(mark => unicode.nfc(mark) == mark and mark != "\u{f98}")
  expect found("\u{f40}" + below[..30].join("")) == []
  expect found("\u{f40}" + below[..32].join("")) == [(31, :piled), (32, :piled)]
}

test "a doubled mark is odd even with another between the two" {
  expect found("\u{915}\u{902}\u{947}\u{902}") == [(3, :added_mark)]
  expect found("\u{915}\u{902}\u{915}\u{902}") == []
}

test "a doubled mark is odd even if the first is built into its letter" {
  expect found("\u{929}\u{93c}") == [(1, :added_mark)]
}

// Returns the first letter of each script, by the script's name.
fn first_letters() -> Map<Text, Char> {
  var letters = Map<Text, Char>()
  for char in samples.all_chars() {
    if unicode.is_letter(char) and not letters.has(unicode.script(char).name) {
      letters[unicode.script(char).name] = char
    }
  }

  letters
}

test "no mark passes twice on one letter, however either copy is spelled" {
  letters = first_letters()
  for char in samples.all_chars() {
    for mark in unicode.nfd("{char}").char_list().filter(is_mark) {
      letter = letters.get(unicode.script(char).name) else 'a'
      expect stops("{letter}{char}{mark}") != []
      if is_mark(char) { expect stops("{letter}{mark}{char}") != [] }
    }
  }
}

test "no mark passes on an ASCII letter, digit or space" {
  for char in samples.all_chars() {
    if not is_mark(char) { continue }
    for base in "a1 ".chars { expect stops("{base}{char}") == [1] }
  }
}

// Unicode's invisible stackers, each after a letter of its script.
const stackers: List<Text> = [
  "\u{1000}\u{1039}",
  "\u{1780}\u{17d2}",
  "\u{1a20}\u{1a60}",
  "\u{1b8a}\u{1bab}",
  "\u{aae2}\u{aaf6}",
  "\u{10a10}\u{10a3f}",
  "\u{11107}\u{11133}",
  "\u{11392}\u{113d0}",
  "\u{1190c}\u{1193e}",
  "\u{11a0b}\u{11a47}",
  "\u{11a5c}\u{11a99}",
  "\u{11d0c}\u{11d45}",
  "\u{11d71}\u{11d97}",
  "\u{11f12}\u{11f42}",
]

test "a sign that stacks letters is odd unless it has a letter to stack" {
  [letter, stacker] = each(stackers).char_list() else panic("it's a pair")
  expect found("{letter}{stacker}{letter}") == []
  expect found("{letter}{stacker}{each("", ".", "a")}") == [(1, :idle_stacker)]
}

test "whatever of its script is on each side, a stacking sign passes only between letters" {
  [letter, stacker] = each(stackers).char_list() else panic("it's a pair")
  for other in samples.chars_with("Script={unicode.script(letter).label}") {
    for text in ["{other}{stacker}{letter}", "{letter}{stacker}{other}"] {
      if not unicode.is_letter(other) { expect stops(text) != [] }
    }
  }
}

test "a sign that stacks letters is odd after a digit or a full stop of its script" {
  expect found("{each("\u{17e1}", "\u{17d4}")}\u{17d2}\u{1780}") == [(1, :idle_stacker)]
}

test "after a letter, every code point that takes no room or isn't printable is an oddity" {
  for char in samples.all_chars() {
    if char == '\n' or unicode.is_printable(char) and unicode.char_width(char) > 0 { continue }
    expect stops("a{char}") == [1]
  }
}

test "every invisible code point is an oddity, even after a letter of its own script" {
  letters = first_letters()
  for char in samples.all_chars() {
    if char is '\n' | ' ' { continue }
    if unicode.is_default_ignorable(char) or unicode.category(char) is :format or char.is_space() {
      letter = letters.get(unicode.script(char).name) else 'a'
      expect stops("{letter}{char}{letter}").has(1)
    }
  }
}

test "the signs of earlier damage are oddities" { expect stops("a\u{fffd}b\u{fffc}") == [1, 3] }

// Unicode files these as ordinary letters, symbols and marks, so no property gives them away.
test "a blank is an oddity, though it's printable and takes up room" {
  blank = each("\u{115f}\u{2800}\u{3164}\u{ffa0}\u{13441}\u{13442}\u{1d159}".char_list())
  expect stops("a{blank}b") == [1]
  expect stops("\u{13000}{blank}\u{13001}") == [1]
}

test "a mark with no shape is an oddity, even between letters of its own script" {
  expect stops(
    each(
      "\u{2d30}\u{2d7f}\u{2d31}",     // Tifinagh consonant joiner
      "\u{11052}\u{1107f}\u{11064}",  // Brahmi number joiner
      "\u{13000}\u{13440}\u{13001}",  // hieroglyph mirroring sign
      "\u{18b00}\u{16fe4}\u{18b01}",  // Khitan filler
      "\u{1bc02}\u{1bc9d}\u{1bc03}",  // Duployan thick letter selector
      "\u{1d800}\u{1da9b}\u{1d801}",  // SignWriting fill modifier
      "\u{1d800}\u{1daa1}\u{1d801}",  // SignWriting rotation modifier
      "\u{16f00}\u{16f8f}\u{16f01}",  // Miao tone position
      "\u{1780}\u{17b4}\u{1781}",     // Khmer inherent vowel
      "\u{1820}\u{180b}\u{1821}",     // Mongolian variation selector
    )
  ) == [1]
}

test "text with no oddities is valid and in normal form" (fragments: List<Fragment>) {
  bytes = samples.join(fragments)
  if stops(bytes).is_empty() {
    expect bytes.utf8() is some(text) and unicode.nfc(text) == text
  }
}

test "the nearest oddity is found on each side" {
  all = Stops.of(Document.new("a\tb\tc"))
  expect [0, 1, 2, 3].map(from => all.nearest(from, :forward)) == [1, 3, 3, none]
  expect [1, 2, 3, 4].map(from => all.nearest(from, :back)) == [none, 1, 1, 3]
}
