import ./testing/samples

fn twins(text: Str) -> Text {
  document = Document.new(text.bytes)
  var found = ""
  for code_point in 0..document.code_points.count() {
    found.push_char(passes_for(document, code_point) else '.')
  }

  found
}

test "a Cyrillic letter is caught in a Latin word, or in a word of nothing but look-alikes" {
  expect twins("p\u{430}y") == ".a."
  expect twins("\u{440}\u{430}\u{443}") == "pay"
  expect twins("ж\u{430}z") == ".a."
}

test "a Russian or Greek word is left alone" { expect twins("привет λόγος") == "............" }

test "a look-alike's neighbors go on past an accent, or an apostrophe that's filed as a letter" {
  expect twins("п\u{430}\u{301}\u{440}\u{430}") == "....."
  expect twins("м\u{2bc}я\u{441}\u{43e}") == ".'..."
  expect twins("e\u{301}\u{430}ж") == "..a."
}

test "marks on a word's letters don't change which of them are look-alikes" (
  choices: List<(u8, u8)>,
) {
  letters = "z ж\u{430}\u{43e}λ\u{3bf}\u{2bc}".char_list()
  marks = ["", "\u{301}", "\u{306}\u{301}", "\u{483}", "\u{200d}"]
  var bare = "", marked = ""
  for (letter, mark) in choices {
    bare.push_char(letters[letter % letters.size])
    marked.add("{letters[letter % letters.size]}{marks[mark % marks.size]}")
  }

  verdicts = twins(marked)
  var kept = ""
  for at, char in marked.char_list() {
    if letters.has(char) { kept.add(verdicts[at..at + 1]) }
  }

  expect kept == twins(bare)
}

test "a letter of no script neither vouches for a look-alike nor accuses it" {
  for char in samples.all_chars() {
    if not unicode.is_letter(char) or unicode.script(char) is not :common { continue }
    expect twins("\u{430}{char}ж").starts_with(".")
    expect twins("\u{430}{char}\u{430}").starts_with("a")
  }
}

test "look-alike punctuation is caught beside letters of any script" {
  expect twins("ж\u{2013}\u{2019}") == ".-'"
}

// Each string of look-alikes, in Unicode's order, is paired with what it's mistaken for.
const impostors: List<(Text, Text)> = [
  ("\u{391}\u{392}\u{395}\u{396}\u{397}\u{399}\u{39a}", "ABEZHIK"),  // Greek
  ("\u{39c}\u{39d}\u{39f}\u{3a1}\u{3a4}\u{3a5}\u{3a7}", "MNOPTYX"),
  ("\u{3bd}\u{3bf}\u{3c1}", "vop"),
  ("\u{405}\u{406}\u{408}\u{410}\u{412}\u{415}\u{41a}", "SIJABEK"),  // Cyrillic
  ("\u{41c}\u{41d}\u{41e}\u{420}\u{421}\u{422}\u{423}\u{425}", "MHOPCTYX"),
  ("\u{4c0}\u{51a}\u{51c}", "IQW"),
  ("\u{430}\u{435}\u{43e}\u{440}\u{441}\u{443}\u{445}", "aeopcyx"),
  ("\u{455}\u{456}\u{458}\u{4bb}\u{4cf}\u{501}\u{51b}\u{51d}", "sijhldqw"),
  ("\u{131}\u{1c0}\u{1c3}\u{261}", "i|!g"),                        // Latin
  ("\u{2010}\u{2011}\u{2012}\u{2013}\u{2014}\u{2212}", "------"),  // punctuation
  ("\u{b4}\u{2bc}\u{2018}\u{2019}\u{201c}\u{201d}\u{2032}", "''''\"\"'"),
  ("\u{2044}\u{2215}\u{2217}\u{2236}", "//*:"),
]

test "every look-alike is caught in a Latin word" {
  for (fakes, ascii) in impostors { expect twins("x{fakes}x") == ".{ascii}." }
}

test "only the listed impostors are called look-alikes" {
  listed = impostors.flat_map(pair => pair.0.char_list())
  for char in samples.all_chars() {
    if twin(char) is not none { expect listed.has(char) }
  }
}

test "a forged word can't get past by being put in capitals" {
  var missed = ""
  for small in samples.all_chars() {
    if twin(small) is none or unicode.script(small) is not :greek | :cyrillic { continue }
    capital = unicode.upper_char(small)
    if twins("{capital}{capital}").contains(".") { missed.push_char(capital) }
  }

  // These two look nothing like H and D, or any other capital.
  expect missed == "\u{4ba}\u{500}"
}

test "a look-alike is judged by the 16 letters on each side" {
  expect twins("\u{430}" + "ж".repeat(15) + "z").starts_with("a")
  expect twins("\u{430}" + "ж".repeat(16) + "z").starts_with(".")
  expect twins("z" + "ж".repeat(15) + "\u{430}").ends_with("a")
  expect twins("z" + "ж".repeat(16) + "\u{430}").ends_with(".")
}

test "another word can't vouch for a look-alike, or accuse it" {
  expect twins("ж \u{430} ж") == "..a.."
  expect twins("z ж\u{430} z") == "......"
  expect twins(each("λ\u{430}", "ж\u{3bf}")) != ".."
}
