// Divides a name into words, and says which of them are minor.
part proofs/words

import unicode

import ./letters { Digit }
import ./spelling { Spelling, characters_of, has_keys }

// The lower-case letters and digits that are dialed for a word, such as "oneill" for O'Neill.
pub type Word = List<PlainByte>
pub type PlainByte = u8 where it is 'a'..='z' | '0'..='9'

pub spec fn words_of(text: Str) -> [Word] {
  opaque

  words_among(characters_of(text))
}

spec fn words_among(characters: [Char]) -> [Word] {
  characters
    .split_where(character => is_divider(character))
    .map(piece => piece.flat_map(character => plain_form(character)))
    .filter(word => not word.is_empty())
}

// None of these is dialed, but a proof can't read that from Unicode's tables.
spec fn is_divider(character: Char) -> Bool {
  plain_form(character).is_empty()
    and (character.is_space()
      or character is '/' | '&' | '+' | ',' | '(' | ')'
      or unicode.category(character) == :dash_punctuation)
}

// The code for `is_divider`. `split` only asks about a character that has nothing to dial.
fn can_be_divider(character: Char) -> Bool {
  character.is_space()
    or character is '/' | '&' | '+' | ',' | '(' | ')'
    or unicode.category(character) == :dash_punctuation
}

spec fn plain_form(character: Char) -> Word {
  match character {
    'a'..='z' | 'A'..='Z' => [u8(Int(character)).lower_ascii()]
    ' ' => []
    else => (letters.dialed_as(character) else "").bytes.map(byte => PlainByte(byte))
  }
}

pub spec fn keys_of_word(word: Word) -> [Digit] { word.map(byte => letters.key_for(byte)) }

pub spec fn keys_of_words(all: [Word]) -> [Digit] { all.flat_map(word => keys_of_word(word)) }

// Returns the words of a text. A letter with no key is left out, since `pack` refuses its name.
pub fn split(text: Str) -> List<Word> {
  claim result == words_of(text)

  proof reading_finds_words([], characters_of(text))
  var words = List<Word>(), word: Word = []
  for character in text.chars {
    invariant words + words_from(word, characters_of(_rest)) == words_of(text)

    if character is 'a'..='z' | 'A'..='Z' {
      word.push(u8(Int(character)).lower_ascii())
    } else if character != ' ' and letters.dialed_as(character) is some(dialed) and dialed != "" {
      spec before = word
      for at, byte in dialed.bytes {
        invariant word == before + plain_form(character)[..at]

        word.push(byte)
      }
    } else if can_be_divider(character) and not word.is_empty() {
      words.push(word.take())
    }
  }

  if not word.is_empty() { words.push(word) }
  words
}

// Each item is divided into words as a name is, and has no effect if it would be refused as a name.
pub data WordSearch { minor_words: List<Text> = [] }

pub spec fn minor_in(search: WordSearch) -> [Word] { listed_in(search.minor_words) }

// The words on a host's list. An item that would be refused as a name has either a character with
// no key, or no words at all.
spec fn listed_in(items: [Text]) -> [Word] {
  items.flat_map(item => if has_keys(item) { words_of(item) } else { [] })
}

pub type MinorWords { words: Set<Word>, pub readonly search: ProofOnly<WordSearch> }
  claim every word: Word { @words.has(word) == minor_in(@search).has(word) }

pub fn MinorWords.new(search: WordSearch) -> MinorWords {
  claim result.search == search

  var words = Set<Word>(), trial = Spelling.new()
  for at, item in search.minor_words {
    invariant every word: Word {
      words.has(word) == listed_in(search.minor_words[..at]).has(word)
    }

    proof one_more_item(search.minor_words, at)
    trial.split(:clinic(item)) catch _ { continue }
    words.extend(split(item))
  }

  MinorWords { words, search: proof_only(search) }
}

pub fn MinorWords.has(self, word: Word) -> Bool {
  claim result == minor_in(@search).has(word)

  @words.has(word)
}
