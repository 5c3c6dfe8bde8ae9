// Why reading a text from left to right finds its words.
part of words

// The words that are left, when `word` has been read since the last divider.
spec fn words_from(word: Word, rest: [Char]) -> [Word] {
  decreases rest.size

  ended: List<Word> = if word.is_empty() { [] } else { [word] }
  next = rest.first() else return ended
  if is_divider(next) {
    ended + words_from([], rest[1..])
  } else {
    words_from(word + plain_form(next), rest[1..])
  }
}

proof fn reading_finds_words(piece: [Char], rest: [Char]) {
  require every character in piece { not is_divider(character) }
  decreases rest.size
  claim words_from(piece.flat_map(character => plain_form(character)), rest)
    == words_among(piece + rest)

  if rest.first() is some(next) {
    if is_divider(next) {
      reading_finds_words([], rest[1..])
      find_at(piece + rest, character => is_divider(character), piece.size)
      prove (piece + rest)[piece.size + 1..] == rest[1..]
      prove (piece + rest).split_where(character => is_divider(character))
        == [piece] + rest[1..].split_where(character => is_divider(character))
    } else {
      reading_finds_words(piece + [next], rest[1..])
      prove piece + [next] + rest[1..] == piece + rest
    }
  } else {
    prove piece.split_where(character => is_divider(character)) == [piece]
  }
}

proof fn reading_keeps_keys(word: Word, rest: [Char]) {
  decreases rest.size
  claim keys_of_words(words_from(word, rest))
    == keys_of_word(word) + rest.flat_map(character => letters.keys_for(character) else [])

  if rest.first() is some(next) {
    prove keys_of_word(plain_form(next)) == (letters.keys_for(next) else [])
    prove rest == [next] + rest[1..]
    reading_keeps_keys([], rest[1..])
    reading_keeps_keys(word + plain_form(next), rest[1..])
  }
}

pub proof fn have_every_key(text: Str) {
  claim keys_of_words(words_of(text)) == spelling.keys_of(text)

  reading_finds_words([], characters_of(text))
  reading_keeps_keys([], characters_of(text))
}

proof fn one_more_item(items: [Text], at: Int) {
  spec item = items[at]

  require 0 <= at < items.size

  claim listed_in(items[..at + 1])
    == listed_in(items[..at])
      + if has_keys(item) and spelling.keys_of(item).size > 0 { words_of(item) } else { [] }

  have_every_key(item)
}
