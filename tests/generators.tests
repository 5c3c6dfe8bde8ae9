// Draws three families of directories for the tests, and calls to make to them.
import keypad { Entry, Name, WordSearch }
import random

import ./model { Model, spellings_of }

// Crowded directories, whose names are hard to tell apart.

// With short words on so few keys, names often share digits, start each other or are the same.
pub fn crowded_word(edit rng: random.Rng) -> Text {
  var word = ""
  for _ in 0..=rng.below(3) { word.push("aBdEz0".bytes[rng.below(6)]) }
  word
}

fn crowded_name(edit rng: random.Rng) -> Name {
  first = crowded_word(edit rng)
  if rng.chance(0.5) { :clinic(first) } else { :person(first, crowded_word(edit rng)) }
}

pub fn crowded_entries(edit rng: random.Rng, count: Int) -> List<Entry> {
  var entries = List<Entry>()
  for _ in 0..count {
    name = crowded_name(edit rng)
    aliases = List.filled_by(rng.below(3), _ => crowded_name(edit rng))

    // Some entries share all the names of an earlier one.
    if rng.chance(0.3) and rng.choice(entries) is some(twin) {
      entries.push(
        if rng.chance(0.5) { twin } else { Entry { ..twin, aliases: twin.aliases + [name] } }
      )
    } else {
      entries.push(Entry { name, aliases })
    }
  }

  entries
}

// Varied directories, with accents, punctuation and missing names.

// These reach all ten keys, and have characters of every size that take no key, one or two.
const varied_characters = "aBdEgIjLmOpSuVwZ019éÉñŁữßÆþ𝟕 -'’.&ʻ\u{301}"

// It may be empty, or have nothing to dial.
pub fn varied_word(edit rng: random.Rng) -> Text {
  characters = varied_characters.char_list()
  var word = ""
  for _ in 0..rng.below(5) { word.push_char(characters[rng.below(characters.size)]) }
  word
}

fn varied_name(edit rng: random.Rng, words: [Text]) -> Name {
  loop {
    (first, second) = (words[rng.below(words.size)], words[rng.below(words.size)])
    name: Name = if rng.chance(0.3) { :clinic("{first} {second}") } else { :person(first, second) }
    if not spellings_of(Entry { name }).has("") { return name }
  }
}

// The names are drawn from a few words, so that many of them overlap.
pub fn varied_entries(edit rng: random.Rng, count: Int) -> List<Entry> {
  words = List.filled_by(2 + count / 8, _ => varied_word(edit rng)) + ["", "-", "Ng"]
  List.filled_by(count, _ => Entry {
    name: varied_name(edit rng, words),
    aliases: List.filled_by(rng.below(3), _ => varied_name(edit rng, words)),
  })
}

// Wordy directories, for word search.

// Up to four words, with marks between them that may or may not divide them.
pub fn phrase(edit rng: random.Rng, words: [Text]) -> Text {
  marks = "     \t\u{a0}-–/&+,()'._".char_list()
  var text = ""
  for _ in 0..rng.below(5) {
    text.add("{words[rng.below(words.size)]}{marks[rng.below(marks.size)]}")
  }

  text.trim()
}

fn wordy_name(edit rng: random.Rng, words: [Text]) -> Name {
  loop {
    first = phrase(edit rng, words)
    name: Name = if rng.chance(0.5) {
      :clinic(first)
    } else {
      :person(first, phrase(edit rng, words))
    }

    if not spellings_of(Entry { name }).has("") { return name }
  }
}

// The names and the minor words are all drawn from the same few words.
pub fn wordy_entries(edit rng: random.Rng, count: Int) -> (List<Entry>, WordSearch) {
  words = List.filled_by(2 + count / 8, _ => crowded_word(edit rng))
    + List.filled_by(2 + count / 8, _ => varied_word(edit rng))
  entries = List.filled_by(count, _ => Entry {
    name: wordy_name(edit rng, words),
    aliases: List.filled_by(rng.below(2), _ => wordy_name(edit rng, words)),
  })

  minor_words = List.filled_by(rng.below(3), _ => phrase(edit rng, words + ["王"]).upper_ascii())
  (entries, WordSearch { minor_words })
}

// Calls to any of them.

// One way to dial some entry, to a digit past its end, with up to that many digits changed.
pub fn some_call(edit rng: random.Rng, model: Model, slips: Int) -> Text {
  ways = model.spellings[rng.below(model.spellings.size)]
  var digits = "{ways[rng.below(ways.size)]}{rng.below(10)}"
  for _ in 0..slips {
    at = rng.below(digits.size)
    digits = "{digits[..at]}{rng.below(10)}{digits[at + 1..]}"
  }

  digits
}
