// The built-in table of characters that pass for ASCII.
//
// A look-alike is judged by its neighbors, which are the nearest letters of any script, up to the
// first character that's no letter. They aren't its word, as src/words.stet has it: a word has no
// limit on its length, and ends at a letter that's outside the five alphabets.
import unicode
import ./document { Document }

// Returns the ASCII character that the code point passes for. A Greek or Cyrillic letter doesn't
// count if its neighbors are plainly in its own script, or half of any Russian text would.
pub fn passes_for(document: Document, code_point: Size) -> Char? {
  char = try document.char(code_point)
  ascii = try twin(char)
  script = unicode.script(char)
  if script is :greek | :cyrillic and is_at_home(document, code_point, script) {
    none
  } else {
    ascii
  }
}

// How many neighbors there can be on each side. It keeps an endless run of letters from taking
// quadratic time.
const reach = 16

// Whether no neighbor is of another script, and one of them can't pass for ASCII.
fn is_at_home(document: Document, code_point: Size, script: unicode.Script) -> Bool {
  own = document.characters.piece_of(code_point)
  var is_plain = false
  for side in [-1, 1] {
    for distance in 1..=reach {
      letter = letter_of(document, own + side * distance) else break
      if unicode.script(letter) is :common { continue }  // It's of no script, like U+02BC.
      if unicode.script(letter) != script { return false }
      if twin(letter) is none { is_plain = true }
    }
  }

  is_plain
}

// Returns the character's letter without its marks, or none if it isn't a letter or isn't there.
fn letter_of(document: Document, character: Int) -> Char? {
  if not 0 <= character < document.characters.count() { return none }
  first = try document.char(document.characters.span(character).start)
  if unicode.is_letter(first) { first } else { none }
}

// The codes from 391 to 3c1 are Greek, and those from 405 to 51d are Cyrillic.
pub table twin(char: Char) -> Char? {
  '\u{430}'                           => 'a'
  '\u{441}'                           => 'c'
  '\u{501}'                           => 'd'
  '\u{435}'                           => 'e'
  '\u{261}'                           => 'g'
  '\u{4bb}'                           => 'h'
  '\u{456}' or '\u{131}'              => 'i'
  '\u{458}'                           => 'j'
  '\u{4cf}'                           => 'l'
  '\u{43e}' or '\u{3bf}'              => 'o'
  '\u{440}' or '\u{3c1}'              => 'p'
  '\u{51b}'                           => 'q'
  '\u{455}'                           => 's'
  '\u{3bd}'                           => 'v'
  '\u{51d}'                           => 'w'
  '\u{445}'                           => 'x'
  '\u{443}'                           => 'y'
  '\u{410}' or '\u{391}'              => 'A'
  '\u{412}' or '\u{392}'              => 'B'
  '\u{421}'                           => 'C'
  '\u{415}' or '\u{395}'              => 'E'
  '\u{41d}' or '\u{397}'              => 'H'
  '\u{406}' or '\u{4c0}' or '\u{399}' => 'I'
  '\u{408}'                           => 'J'
  '\u{41a}' or '\u{39a}'              => 'K'
  '\u{41c}' or '\u{39c}'              => 'M'
  '\u{39d}'                           => 'N'
  '\u{41e}' or '\u{39f}'              => 'O'
  '\u{420}' or '\u{3a1}'              => 'P'
  '\u{51a}'                           => 'Q'
  '\u{405}'                           => 'S'
  '\u{422}' or '\u{3a4}'              => 'T'
  '\u{51c}'                           => 'W'
  '\u{425}' or '\u{3a7}'              => 'X'
  '\u{423}' or '\u{3a5}'              => 'Y'
  '\u{396}'                           => 'Z'
  '\u{2010}' or '\u{2011}' or '\u{2012}' or '\u{2013}' or '\u{2014}' or '\u{2212}' => '-'
  '\u{2018}' or '\u{2019}' or '\u{2bc}' or '\u{2032}' or '\u{b4}' => '\''
  '\u{201c}' or '\u{201d}'            => '"'
  '\u{2044}' or '\u{2215}'            => '/'
  '\u{2217}'                          => '*'
  '\u{2236}'                          => ':'
  '\u{1c3}'                           => '!'
  '\u{1c0}'                           => '|'
  else                                => none
}
