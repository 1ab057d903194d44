// The built-in table of characters that pass for ASCII.
//
// A look-alike is judged by its neighbors, which are the nearest letters of any script, up to the
// first character that's no letter. They aren't its word, as src/words.stet has it: a word has no
// limit on its length, and ends at a letter that's outside the five alphabets.
import unicode
import ./document { Document }

// Returns the ASCII character that the code point passes for. A Greek or Cyrillic letter doesn't
// count if its neighbors are plainly in its own script, or half of any Russian text would.
pub fn passes_for(document: Document, code_point: Size) -> Char? {
  char = try document.char(code_point)
  ascii = try twin(char)
  script = unicode.script(char)
  if script is :greek | :cyrillic and is_at_home(document, code_point, script) {
    none
  } else {
    ascii
  }
}

// How many neighbors there can be on each side. It keeps an endless run of letters from taking
// quadratic time.
const reach = 16

// Whether no neighbor is of another script, and one of them can't pass for ASCII.
fn is_at_home(document: Document, code_point: Size, script: unicode.Script) -> Bool {
  own = document.characters.piece_of(code_point)
  var is_plain = false
  for side in [-1, 1] {
    for distance in 1..=reach {
      letter = letter_of(document, own + side * distance) else break
      if unicode.script(letter) is :common { continue }  // It's of no script, like U+02BC.
      if unicode.script(letter) != script { return false }
      if twin(letter) is none { is_plain = true }
    }
  }

  is_plain
}

// Returns the character's letter without its marks, or none if it isn't a letter or isn't there.
fn letter_of(document: Document, character: Int) -> Char? {
  if not 0 <= character < document.characters.count() { return none }
  first = try document.char(document.characters.span(character).start)
  if unicode.is_letter(first) { first } else { none }
}

// The codes from 391 to 3c1 are Greek, and those from 405 to 51d are Cyrillic.
pub table twin(char: Char) -> Char? {
  '\u{430}'                           => 'a'
  '\u{441}'                           => 'c'
  '\u{501}'                           => 'd'
  '\u{435}'                           => 'e'
  '\u{261}'                           => 'g'
  '\u{4bb}'                           => 'h'
  '\u{456}' or '\u{131}'              => 'i'
  '\u{458}'                           => 'j'
  '\u{4cf}'                           => 'l'
  '\u{43e}' or '\u{3bf}'              => 'o'
  '\u{440}' or '\u{3c1}'              => 'p'
  '\u{51b}'                           => 'q'
  '\u{455}'                           => 's'
  '\u{3bd}'                           => 'v'
  '\u{51d}'                           => 'w'
  '\u{445}'                           => 'x'
  '\u{443}'                           => 'y'
  '\u{410}' or '\u{391}'              => 'A'
  '\u{412}' or '\u{392}'              => 'B'
  '\u{421}'                           => 'C'
  '\u{415}' or '\u{395}'              => 'E'
  '\u{41d}' or '\u{397}'              => 'H'
  '\u{406}' or '\u{4c0}' or '\u{399}' => 'I'
  '\u{408}'                           => 'J'
  '\u{41a}' or '\u{39a}'              => 'K'
  '\u{41c}' or '\u{39c}'              => 'M'
  '\u{39d}'                           => 'N'
  '\u{41e}' or '\u{39f}'              => 'O'
  '\u{420}' or '\u{3a1}'              => 'P'
  '\u{51a}'                           => 'Q'
  '\u{405}'                           => 'S'
  '\u{422}' or '\u{3a4}'              => 'T'
  '\u{51c}'                           => 'W'
  '\u{425}' or '\u{3a7}'              => 'X'
  '\u{423}' or '\u{3a5}'              => 'Y'
  '\u{396}'                           => 'Z'
  '\u{2010}' or '\u{2011}' or '\u{2012}' or '\u{2013}' or '\u{2014}' or '\u{2212}' => '-'
  '\u{2018}' or '\u{2019}' or '\u{2bc}' or '\u{2032}' or '\u{b4}' => '\''
  '\u{201c}' or '\u{201d}'            => '"'
  '\u{2044}' or '\u{2215}'            => '/'
  '\u{2217}'                          => '*'
  '\u{2236}'                          => ':'
  '\u{1c3}'                           => '!'
  '\u{1c0}'                           => '|'
  else                                => none
}

fn twins(text: Str) -> Text {
  document = Document.new(text.bytes)
  var found = ""
  for code_point in 0..document.code_points.count() {
    found.push_char(passes_for(document, code_point) else '.')
  }

  found
}

test "a Cyrillic letter is caught in a Latin word, or in a word of nothing but look-alikes" {
  expect twins("p\u{430}y") == ".a."
  expect twins("\u{440}\u{430}\u{443}") == "pay"
  expect twins("ж\u{430}z") == ".a."
}

test "a Russian or Greek word is left alone" { expect twins("привет λόγος") == "............" }

test "a word goes on past an accent, or an apostrophe that's filed as a letter" {
  expect twins("п\u{430}\u{301}\u{440}\u{430}") == "....."
  expect twins("м\u{2bc}я\u{441}\u{43e}") == ".'..."
  expect twins("e\u{301}\u{430}ж") == "..a."
}

test "marks on a word's letters don't change which of them are look-alikes" (
  choices: List<(u8, u8)>,
) {
  letters = "z ж\u{430}\u{43e}λ\u{3bf}\u{2bc}".char_list()
  marks = ["", "\u{301}", "\u{306}\u{301}", "\u{483}", "\u{200d}"]
  var bare = "", marked = ""
  for (letter, mark) in choices {
    bare.push_char(letters[letter % letters.size])
    marked.add("{letters[letter % letters.size]}{marks[mark % marks.size]}")
  }

  verdicts = twins(marked)
  var kept = ""
  for at, char in marked.char_list() {
    if letters.has(char) { kept.add(verdicts[at..at + 1]) }
  }

  expect kept == twins(bare)
}

test "a letter of no script neither vouches for a look-alike nor accuses it" {
  for code in 0..=0x10_ffff {
    char = Char.of(u32(code)) else continue
    if not unicode.is_letter(char) or unicode.script(char) is not :common { continue }
    expect twins("\u{430}{char}ж").starts_with(".")
    expect twins("\u{430}{char}\u{430}").starts_with("a")
  }
}

test "punctuation is caught anywhere" { expect twins("ж\u{2013}\u{2019}") == ".-'" }

// Each string of look-alikes, in Unicode's order, is paired with what it's mistaken for.
const impostors: List<(Text, Text)> = [
  ("\u{391}\u{392}\u{395}\u{396}\u{397}\u{399}\u{39a}", "ABEZHIK"),  // Greek
  ("\u{39c}\u{39d}\u{39f}\u{3a1}\u{3a4}\u{3a5}\u{3a7}", "MNOPTYX"),
  ("\u{3bd}\u{3bf}\u{3c1}", "vop"),
  ("\u{405}\u{406}\u{408}\u{410}\u{412}\u{415}\u{41a}", "SIJABEK"),  // Cyrillic
  ("\u{41c}\u{41d}\u{41e}\u{420}\u{421}\u{422}\u{423}\u{425}", "MHOPCTYX"),
  ("\u{4c0}\u{51a}\u{51c}", "IQW"),
  ("\u{430}\u{435}\u{43e}\u{440}\u{441}\u{443}\u{445}", "aeopcyx"),
  ("\u{455}\u{456}\u{458}\u{4bb}\u{4cf}\u{501}\u{51b}\u{51d}", "sijhldqw"),
  ("\u{131}\u{1c0}\u{1c3}\u{261}", "i|!g"),                        // Latin
  ("\u{2010}\u{2011}\u{2012}\u{2013}\u{2014}\u{2212}", "------"),  // punctuation
  ("\u{b4}\u{2bc}\u{2018}\u{2019}\u{201c}\u{201d}\u{2032}", "''''\"\"'"),
  ("\u{2044}\u{2215}\u{2217}\u{2236}", "//*:"),
]

test "every look-alike is caught in a Latin word" {
  for (fakes, ascii) in impostors { expect twins("x{fakes}x") == ".{ascii}." }
}

test "nothing else is called a look-alike" {
  listed = impostors.flat_map(pair => pair.0.char_list())
  for code in 0..=0x10_ffff {
    char = Char.of(u32(code)) else continue
    if twin(char) is not none { expect listed.has(char) }
  }
}

test "a forged word can't get past by being put in capitals" {
  var missed = ""
  for code in 0..=0x10_ffff {
    small = Char.of(u32(code)) else continue
    if twin(small) is none or unicode.script(small) is not :greek | :cyrillic { continue }
    capital = unicode.upper_char(small)
    if twins("{capital}{capital}").contains(".") { missed.push_char(capital) }
  }

  // These two look nothing like H and D, or any other capital.
  expect missed == "\u{4ba}\u{500}"
}

test "a word is judged by the 16 letters on each side" {
  expect twins("\u{430}" + "ж".repeat(15) + "z").starts_with("a")
  expect twins("\u{430}" + "ж".repeat(16) + "z").starts_with(".")
  expect twins("z" + "ж".repeat(15) + "\u{430}").ends_with("a")
  expect twins("z" + "ж".repeat(16) + "\u{430}").ends_with(".")
}

test "another word can't vouch for a look-alike, or accuse it" {
  expect twins("ж \u{430} ж") == "..a.."
  expect twins("z ж\u{430} z") == "......"
  expect twins(each("λ\u{430}", "ж\u{3bf}")) != ".."
}
