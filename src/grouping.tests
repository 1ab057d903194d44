import ./document { Document }
import ./testing/samples

fn characters(bytes: [u8]) -> List<Text> {
  samples.characters(Document.new(bytes)).map(character => character.utf8_lossy())
}

test "marks join the character before them" {
  expect characters("e\u{301}\u{323}x") == ["e\u{301}\u{323}", "x"]
  expect characters("\u{301}\u{301}a") == ["\u{301}\u{301}", "a"]
}

test "a mark doesn't join a control, an invisible character or a bad sequence" {
  expect characters("\n\u{301}") == ["\n", "\u{301}"]
  expect characters("\u{200b}\u{301}") == ["\u{200b}", "\u{301}"]
  expect characters([0x65, 0xff, 0xcc, 0x81]) == ["e", "\u{fffd}", "\u{301}"]
}

test "emoji sequences, flags, Korean syllables and CR LF are one character each" {
  family = "\u{1f468}\u{200d}\u{1f469}\u{1f3fd}\u{200d}\u{1f467}"
  flag = "\u{1f1fa}\u{1f1f8}"
  syllable = "\u{1112}\u{1161}\u{11ab}"
  parts: List<Text> = [family, flag, flag, "\u{1f1fa}", syllable, "\r\n", "\n"]
  expect characters(parts.join("")) == parts
}

test "every Korean syllable is one character, whole or in parts" {
  for code in 0xac00..=0xd7a3 {
    parts = unicode.nfd("{Char(u32(code))}")
    expect characters(parts + parts) == [parts, parts]

    // It takes a final consonant only if it has none yet.
    expect characters("{Char(u32(code))}\u{11ab}").size == parts.char_count() - 1
  }
}

test "a syllable takes one final consonant, and a spare one begins a character" {
  expect characters("\u{d558}\u{11ab}").size == 1
  expect characters("\u{d55c}\u{11ab}").size == 2
}

test "a skin tone joins a letter, though it has nothing to color" {
  expect characters("a\u{1f3fd}").size == 1
}

test "an Indic conjunct isn't joined" { expect characters(each(samples.conjuncts)).size == 2 }

test "a joiner doesn't join letters" { expect characters("a\u{200d}b") == ["a\u{200d}", "b"] }

test "every mark, skin tone and tag joins a letter, and no control takes a mark" {
  for char in samples.all_chars() {
    category = unicode.category(char)
    if category.label.starts_with("M") or Int(char) is 0x1_f3fb..=0x1_f3ff | 0xe_0020..=0xe_007f {
      expect characters("a{char}").size == 1
    } else if category is :control | :format | :line_separator | :paragraph_separator {
      expect characters("{char}\u{301}").size == if char is '\u{200c}' | '\u{200d}' { 1 } else { 2 }
    }
  }
}

test "a spacing mark ends an emoji sequence" {
  expect characters("\u{1f468}\u{93e}\u{200d}©") == ["\u{1f468}\u{93e}\u{200d}", "©"]
}

test "apart from what's left out, the groups are Unicode's" (choices: List<u8>) {
  alphabet = "a \r\n\x1b©\u{301}\u{93e}\u{200b}\u{200c}\u{200d}\u{fe0f}\u{1f468}\u{1f3fd}\u{1f1fa}".char_list()
  var text = ""
  for choice in choices { text.push_char(alphabet[choice % alphabet.size]) }
  expect characters(text) == unicode.graphemes(text).map(grapheme => copy grapheme)
}
