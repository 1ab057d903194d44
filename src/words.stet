// Finds the letters that are out of place, because their word is in another alphabet.
import unicode
import ./grouping
import ./utf8 { Value }

// These are the scripts whose letters pass for each other's.
pub table Alphabet | title: Str {
  latin            | "Latin"
  greek            | "Greek"
  cyrillic         | "Cyrillic"
  armenian         | "Armenian"
  cherokee         | "Cherokee"
}

// What a code point is to a word. One that's neutral neither ends the word nor counts in it.
pub type Part = letter(Alphabet) | neutral | divider

pub fn part(value: Value) -> Part {
  :valid(char) = value else return :divider
  if char is 'A'..='Z' | 'a'..='z' { return :letter(:latin) }
  if char <= '\x7f' { return :divider }
  if unicode.is_letter(char) { return letter_part(unicode.script(char)) }
  if grouping.role(char) is :mark | :spacing_mark | :joiner { :neutral } else { :divider }
}

table letter_part(script: unicode.Script) -> Part {
  :latin    => :letter(:latin)
  :greek    => :letter(:greek)
  :cyrillic => :letter(:cyrillic)
  :armenian => :letter(:armenian)
  :cherokee => :letter(:cherokee)
  :common   => :neutral
  else      => :divider
}

// For each part, returns its word's alphabet if it's a letter of another, and otherwise none.
pub fn hosts(parts: [Part]) -> List<Alphabet?> {
  var found = List<Alphabet?>.filled(parts.size, none), start = 0
  while start < parts.size {
    rest = parts[start..]
    word = rest[..rest.find(:divider) else rest.size]
    own = own_alphabet(word)
    for at, part in word {
      if part is :letter(alphabet) and alphabet != own { found[start + at] = own }
    }

    start += word.size + 1
  }

  found
}

// Returns the alphabet with the most letters. A tie goes to Latin, or else to the one that's first.
fn own_alphabet(word: [Part]) -> Alphabet {
  var counts = [0; 5], most = 0
  for part in word {
    :letter(alphabet) = part else continue
    counts[Int(alphabet)] += 1
    most = max(most, counts[Int(alphabet)])
  }

  if counts[Int(Alphabet.latin)] == most { return :latin }
  for part in word {
    if part is :letter(alphabet) and counts[Int(alphabet)] == most { return alphabet }
  }

  panic("some letter's alphabet has the most")
}
