// The rules for which code points a reader sees as one character. They're a short form of those in
// Unicode's UAX 29, and leave out Indic conjuncts and signs that attach to what follows them.
import unicode

pub type Role =
  | base
  | mark  // a combining mark, or anything else that only modifies what's before it
  | spacing_mark
  | joiner
  | pictograph
  | flag_letter
  | hangul_start
  | hangul_rest  // a vowel or a final consonant
  | carriage_return
  | line_feed
  | loner  // takes no marks, so it can't hide behind them

// What the character so far can still take.
pub type Opening =
  | nothing
  | marks
  | line_feed
  | emoji_joiner
  | pictograph
  | flag_letter
  | hangul_rest

pub fn role(char: Char) -> Role {
  match char {
    '\r' => :carriage_return
    '\n' => :line_feed
    ' '..='~' => :base
    '\u{200d}' => :joiner
    // The non-joiner, skin tones and tags.
    '\u{200c}' | '\u{1f3fb}'..='\u{1f3ff}' | '\u{e0020}'..='\u{e007f}' => :mark
    '\u{1f1e6}'..='\u{1f1ff}' => :flag_letter
    '\u{1100}'..='\u{115f}' | '\u{ac00}'..='\u{d7a3}' => :hangul_start
    '\u{1160}'..='\u{11ff}' => :hangul_rest
    else => match unicode.category(char) {
      :nonspacing_mark | :enclosing_mark => :mark
      :spacing_mark => :spacing_mark
      :control | :format | :line_separator | :paragraph_separator => :loner
      else => if is_pictograph(char) { :pictograph } else { :base }
    }
  }
}

// Returns what a character that begins with `first` can take.
pub table opening(first: Role) -> Opening {
  :base or :mark or :spacing_mark or :joiner => :marks
  :pictograph                                => :emoji_joiner
  :flag_letter                               => :flag_letter
  :hangul_start or :hangul_rest              => :hangul_rest
  :carriage_return                           => :line_feed
  :line_feed or :loner                       => :nothing
}

// Returns what the character can take once `next` has joined it, or none if `next` doesn't join.
pub table join(so_far: Opening, next: Role) -> Opening? {
  :line_feed             | :line_feed                        => :nothing
  :nothing or :line_feed | _                                 => none
  :emoji_joiner          | :mark                             => :emoji_joiner
  :emoji_joiner          | :joiner                           => :pictograph
  :pictograph            | :pictograph                       => :emoji_joiner
  :flag_letter           | :flag_letter                      => :marks
  :hangul_rest           | :hangul_rest                      => :hangul_rest
  _                      | :mark or :spacing_mark or :joiner => :marks
  _                      | _                                 => none
}

// The first and last code point of each range, in order.
const pictograph_ranges: List<Int> =
  unicode.property_ranges("Extended_Pictographic") else panic("Unicode has this property")

fn is_pictograph(char: Char) -> Bool {
  at = pictograph_ranges.partition_point(code => code < Int(char))
  at % 2 == 1 or pictograph_ranges.get(at) == Int(char)
}
