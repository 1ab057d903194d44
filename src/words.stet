// Finds the letters that are out of place, because their word is in another alphabet.
//
// A word is a run of letters of the five alphabets, of any length. src/look_alikes.stet has a
// separate rule, which doesn't go by words but by a letter's nearest neighbors, of any script.
import unicode
import ./grouping
import ./utf8 { Value }

// These are the scripts whose letters pass for each other's.
pub table Alphabet | title: Str {
  latin            | "Latin"
  greek            | "Greek"
  cyrillic         | "Cyrillic"
  armenian         | "Armenian"
  cherokee         | "Cherokee"
}

// What a code point is to a word. One that's neutral neither ends the word nor counts in it.
pub type Part = letter(Alphabet) | neutral | divider

pub fn part(value: Value) -> Part {
  :valid(char) = value else return :divider
  if char is 'A'..='Z' | 'a'..='z' { return :letter(:latin) }
  if char <= '\x7f' { return :divider }
  if unicode.is_letter(char) { return letter_part(unicode.script(char)) }
  if grouping.role(char) is :mark | :spacing_mark | :joiner { :neutral } else { :divider }
}

table letter_part(script: unicode.Script) -> Part {
  :latin    => :letter(:latin)
  :greek    => :letter(:greek)
  :cyrillic => :letter(:cyrillic)
  :armenian => :letter(:armenian)
  :cherokee => :letter(:cherokee)
  :common   => :neutral
  else      => :divider
}

// For each part, returns its word's alphabet if it's a letter of another, and otherwise none.
pub fn hosts(parts: [Part]) -> List<Alphabet?> {
  claim catches_mixing(parts, result) and accuses_fairly(parts, result)

  var found = List<Alphabet?>.filled(parts.size, none), start = 0
  while start < parts.size {
    // Each pass begins where a word can, so none is judged in two pieces.
    invariant found.size == parts.size
      and (start == 0 or start > parts.size or parts[start - 1] is :divider)

    rest = parts[start..]
    word = rest[..rest.find(:divider) else rest.size]
    own = own_alphabet(word)
    for at, part in word {
      if part is :letter(alphabet) and alphabet != own { found[start + at] = own }
    }

    start += word.size + 1
  }

  found
}

// Whether these two are letters of different alphabets, with nothing between that ends a word.
pub spec fn is_mixed(parts: [Part], first: Int, last: Int) -> Bool {
  0 <= first < last < parts.size
    and parts[first] is :letter(one)
    and parts[last] is :letter(other)
    and one != other
    and every between in first..last { parts[between] is not :divider }
}

// Whether one of every such pair is out of place, however far apart they are.
pub spec fn catches_mixing(parts: [Part], hosts: [Alphabet?]) -> Bool {
  hosts.size == parts.size and every last in 0..parts.size {
    every first in 0..last {
      if is_mixed(parts, first, last) { hosts[first] is not none or hosts[last] is not none }
    }
  }
}

// Whether each letter that's out of place shares its word with a letter of the alphabet that's
// named.
pub spec fn accuses_fairly(parts: [Part], hosts: [Alphabet?]) -> Bool {
  hosts.size == parts.size and every at in 0..parts.size {
    if hosts[at] is some(host) {
      any other in 0..parts.size {
        parts[other] == :letter(host) and (is_mixed(parts, at, other) or is_mixed(parts, other, at))
      }
    }
  }
}

spec fn letters(word: [Part], alphabet: Alphabet) -> Int {
  word.count(part => part == :letter(alphabet))
}

// Returns the alphabet with the most letters. A tie goes to Latin, or else to the one that's first.
fn own_alphabet(word: [Part]) -> Alphabet {
  claim every other: Alphabet { letters(word, other) <= letters(word, result) }
  claim if letters(word, :latin) == letters(word, result) { result is :latin }
  claim if result is not :latin {
    every at in 0..word.size {
      if word[at] is :letter(tied) and letters(word, tied) == letters(word, result) {
        word[..at + 1].has(:letter(result))
      }
    }
  }

  claim if word.any(part => part is :letter(_)) { word.has(:letter(result)) }

  var counts = [0; 5], most = 0
  for at, part in word {
    invariant every alphabet: Alphabet {
      counts[Int(alphabet)] == letters(word[..at], alphabet) <= most
    }

    :letter(alphabet) = part else continue
    counts[Int(alphabet)] += 1
    most = max(most, counts[Int(alphabet)])
  }

  if counts[Int(Alphabet.latin)] == most { return :latin }
  for part in word {
    if part is :letter(alphabet) and counts[Int(alphabet)] == most { return alphabet }
  }

  panic("some letter's alphabet has the most")
}
