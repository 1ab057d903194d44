// The rules for which code points a reader sees as one character. They're a short form of those in
// Unicode's UAX 29, and leave out Indic conjuncts and signs that attach to what follows them. A
// Korean syllable takes just one part of each kind, so that a spare one can't hide in it.
import unicode

pub type Role =
  | base
  | mark  // a combining mark, or anything else that only modifies what's before it
  | spacing_mark
  | joiner
  | pictograph
  | flag_letter
  | hangul_start  // a first consonant
  | hangul_open   // a syllable with no final consonant
  | hangul_vowel
  | hangul_final
  | carriage_return
  | line_feed
  | loner  // takes no marks, so it can't hide behind them

// What the character so far can still take.
pub type Opening =
  | nothing
  | marks
  | line_feed
  | emoji_joiner
  | pictograph
  | flag_letter
  | hangul_vowel
  | hangul_final

pub fn role(char: Char) -> Role {
  match char {
    '\r' => :carriage_return
    '\n' => :line_feed
    ' '..='~' => :base
    '\u{200d}' => :joiner
    '\u{200c}' | '\u{e0020}'..='\u{e007f}' => :mark  // the non-joiner and the tags
    _ if is_skin_tone(char) => :mark
    '\u{1f1e6}'..='\u{1f1ff}' => :flag_letter
    '\u{1100}'..='\u{115f}' | '\u{a960}'..='\u{a97c}' => :hangul_start
    '\u{1160}'..='\u{11a7}' | '\u{d7b0}'..='\u{d7c6}' => :hangul_vowel
    '\u{11a8}'..='\u{11ff}' | '\u{d7cb}'..='\u{d7fb}' => :hangul_final
    // Each open syllable is followed by its 27 closed ones.
    '\u{ac00}'..='\u{d7a3}' => if (Int(char) - 0xac00) % 28 == 0 { :hangul_open } else { :base }
    _ if is_mark_filed_as_letter(char) => :spacing_mark
    else => match unicode.category(char) {
      :nonspacing_mark | :enclosing_mark => :mark
      :spacing_mark => :spacing_mark
      :control | :format | :line_separator | :paragraph_separator => :loner
      else => if is_pictograph(char) { :pictograph } else { :base }
    }
  }
}

pub fn is_skin_tone(char: Char) -> Bool { char is '\u{1f3fb}'..='\u{1f3ff}' }

// These Kirat Rai vowel signs are filed as letters, but NFC merges them with what's before.
pub fn is_mark_filed_as_letter(char: Char) -> Bool { char is '\u{16d67}' | '\u{16d68}' }

// Returns what a character that begins with `first` can take.
pub table opening(first: Role) -> Opening {
  :base or :mark or :spacing_mark or :joiner => :marks
  :pictograph                                => :emoji_joiner
  :flag_letter                               => :flag_letter
  :hangul_start                              => :hangul_vowel
  :hangul_open or :hangul_vowel              => :hangul_final
  :hangul_final                              => :marks
  :carriage_return                           => :line_feed
  :line_feed or :loner                       => :nothing
}

// Returns what the character can take once `next` has joined it, or none if `next` doesn't join.
pub table join(so_far: Opening, next: Role) -> Opening? {
  :line_feed             | :line_feed                        => :nothing
  :nothing or :line_feed | _                                 => none
  :emoji_joiner          | :mark                             => :emoji_joiner
  :emoji_joiner          | :joiner                           => :pictograph
  :pictograph            | :pictograph                       => :emoji_joiner
  :flag_letter           | :flag_letter                      => :marks
  :hangul_vowel          | :hangul_vowel                     => :hangul_final
  :hangul_final          | :hangul_final                     => :marks
  _                      | :mark or :spacing_mark or :joiner => :marks
  _                      | _                                 => none
}

// The first and last code point of each range, in order.
const pictograph_ranges: List<Int> =
  unicode.property_ranges("Extended_Pictographic") else panic("Unicode has this property")

fn is_pictograph(char: Char) -> Bool {
  at = pictograph_ranges.partition_point(code => code < Int(char))
  at % 2 == 1 or pictograph_ranges.get(at) == Int(char)
}
