// Divides a name into words, and says which of them are minor.
import unicode

import ./letters
import ./spelling { Spelling, can_be_dialed }

// The lower-case letters and digits that are dialed for a word, such as "oneill" for O'Neill.
pub type Word = List<PlainByte>
pub type PlainByte = u8 where it is 'a'..='z' | '0'..='9'

pub spec fn words_of(text: Str) -> [Word] {
  text.char_list()
    .split_where(character => is_divider(character))
    .map(piece => piece.flat_map(character => plain_form(character)))
    .filter(word => not word.is_empty())
}

// None of these is dialed, but a proof can't read that from Unicode's tables.
spec fn is_divider(character: Char) -> Bool {
  plain_form(character).is_empty()
    and (character.is_space()
      or unicode.category(character) == :dash_punctuation
      or character is '/' | '&' | '+' | ',' | '(' | ')')
}

spec fn plain_form(character: Char) -> Word {
  match character {
    'a'..='z' | 'A'..='Z' => [u8(Int(character)).lower_ascii()]
    ' ' => []
    else => (letters.dialed_as(character) else "").bytes.map(byte => PlainByte(byte))
  }
}

// Returns the words of a text. A letter with no key is left out, since `pack` refuses its name.
pub fn split(text: Str) -> List<Word> {
  claim result == words_of(text)

  var words = List<Word>(), word: Word = []
  for character in text.chars {
    if character is 'a'..='z' | 'A'..='Z' {
      word.push(u8(Int(character)).lower_ascii())
    } else if character != ' ' and letters.dialed_as(character) is some(dialed) and dialed != "" {
      for byte in dialed.bytes { word.push(byte) }
    } else if ends_word(character) and not word.is_empty() {
      words.push(word.take())
    }
  }

  if not word.is_empty() { words.push(word) }
  words
}

fn ends_word(character: Char) -> Bool {
  character.is_space()
    or character is '/' | '&' | '+' | ',' | '(' | ')'
    or unicode.category(character) == :dash_punctuation
}

// Whether the word is in an item on the host's list that wouldn't be refused as a name.
pub spec fn is_minor(word: Word, listed: [Text]) -> Bool {
  any item in listed { can_be_dialed(:clinic(item)) and words_of(item).has(word) }
}

pub type MinorWords { words: Set<Word>, pub readonly listed: ProofOnly<List<Text>> }
  claim every word: Word { @words.has(word) == is_minor(word, @listed) }

pub fn MinorWords.new(listed: [Text]) -> MinorWords {
  claim result.listed == listed

  var words = Set<Word>(), trial = Spelling.new()
  for item in listed {
    trial.split(:clinic(item)) catch _ { continue }
    words.extend(split(item))
  }

  MinorWords { words, listed: proof_only(listed) }
}

pub fn MinorWords.has(self, word: Word) -> Bool {
  claim result == is_minor(word, @listed)

  @words.has(word)
}
