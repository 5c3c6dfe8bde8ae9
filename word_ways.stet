// The ways to dial a name that word search adds.
part proofs/word_ways

import ./letters { Digit }
import ./spelling { Name, keys_of }
import ./words { MinorWords, Word, keys_of_word, keys_of_words, minor_in, words_of }

pub spec fn ways_by_word(name: Name, minor: [Word]) -> [List<Digit>] {
  match name {
    :clinic(text) => later_starts(words_of(text), minor) + major_starts(words_of(text), minor)
    :person(given, surname) => pairs([keys_of(given)], short_forms(words_of(surname), minor))
      + pairs(
        short_forms(words_of(given), minor),
        [keys_of(surname)] + short_forms(words_of(surname), minor),
      )
  }
}

// The keys from each later word that isn't minor, to the end and then on from the first word.
pub spec fn later_starts(all: [Word], minor: [Word]) -> [List<Digit>] {
  range_list(1, all.size).flat_map(at => {
    if all.get(at) is some(word) and not minor.has(word) {
      [keys_of_words(all[at..]) + keys_of_words(all[..at])]
    } else {
      []
    }
  })
}

// The same with the minor words left out, from each word that remains. If there are none to leave
// out, these would only repeat the clinic's other ways.
pub spec fn major_starts(all: [Word], minor: [Word]) -> [List<Digit>] {
  major = all.filter(word => not minor.has(word))
  if major == all { return [] }
  range_list(0, major.size).map(at => keys_of_words(major[at..]) + keys_of_words(major[..at]))
}

// The keys that may be dialed in place of a longer given name or surname.
pub spec fn short_forms(all: [Word], minor: [Word]) -> [List<Digit>] {
  if all.size <= 1 { return [] }
  lone_words(all, minor).map(word => keys_of_word(word)) + trimmed_forms(all, minor)
}

// The words that may stand for the whole. If they're all minor, one of them must still be the name.
pub spec fn lone_words(all: [Word], minor: [Word]) -> [Word] {
  is_all_minor = every word in all { minor.has(word) }
  all.filter(word => is_all_minor or not minor.has(word))
}

// The keys without the minor words at the start, without those at the end, and without both. A
// single word that's left is a short form already.
pub spec fn trimmed_forms(all: [Word], minor: [Word]) -> [List<Digit>] {
  first = all.find_where(word => not minor.has(word)) else return []
  last = all.find_last_where(word => not minor.has(word)) else return []
  (if 0 < first < all.size - 1 { [keys_of_words(all[first..])] } else { [] })
    + (if 0 < last < all.size - 1 { [keys_of_words(all[..=last])] } else { [] })
    + (if 0 < first < last < all.size - 1 { [keys_of_words(all[first..=last])] } else { [] })
}

// Each of the one with each of the other, in both orders.
pub spec fn pairs(givens: [List<Digit>], surnames: [List<Digit>]) -> [List<Digit>] {
  givens.flat_map(given => surnames.flat_map(surname => [given + surname, surname + given]))
}

// Returns the keys of each way that's added. The whole name is dialed without word search, so it
// isn't one of them, though two ways may happen to have the same keys.
pub fn of(name: Name, minor: MinorWords) -> List<List<Digit>> {
  claim result == ways_by_word(name, minor_in(minor.search))

  match name {
    :clinic(text) => {
      all = words.split(text)
      from_later_words(all, minor) + without_minor_words(all, minor)
    }
    :person(given, surname) => {
      (given_words, surname_words) = (words.split(given), words.split(surname))
      if given_words.size <= 1 and surname_words.size <= 1 { return [] }

      proof words.have_every_key(given)
      short_surnames = stand_ins(surname_words, minor)
      in_both_orders([dial(given_words)], short_surnames)
        + in_both_orders(stand_ins(given_words, minor), [dial(surname_words)] + short_surnames)
    }
  }
}

fn from_later_words(all: [Word], minor: MinorWords) -> List<List<Digit>> {
  claim result == later_starts(all, minor_in(minor.search))

  var ways = List<List<Digit>>()
  for at in 1..all.size {
    if not minor.has(all[at]) { ways.push(dial(all[at..]) + dial(all[..at])) }
  }

  ways
}

fn without_minor_words(all: [Word], minor: MinorWords) -> List<List<Digit>> {
  claim result == major_starts(all, minor_in(minor.search))

  major = all.filter(word => not minor.has(word))
  if major == all { return [] }
  List.filled_by(major.size, at => dial(major[at..]) + dial(major[..at]))
}

fn stand_ins(all: [Word], minor: MinorWords) -> List<List<Digit>> {
  claim result == short_forms(all, minor_in(minor.search))

  if all.size <= 1 { return [] }

  is_all_minor = all.all(word => minor.has(word))
  var forms = List<List<Digit>>()
  for at, word in all {
    invariant forms
      == all[..at]
        .filter(done => is_all_minor or not minor_in(minor.search).has(done))
        .map(done => keys_of_word(done))

    if is_all_minor or not minor.has(word) { forms.push(dial(all[at..=at])) }
  }

  forms.append(trimmed(all, minor))
  forms
}

fn trimmed(all: [Word], minor: MinorWords) -> List<List<Digit>> {
  claim result == trimmed_forms(all, minor_in(minor.search))

  first = all.find_where(word => not minor.has(word)) else return []
  last = all.find_last_where(word => not minor.has(word)) else return []

  var forms = List<List<Digit>>()
  if 0 < first < all.size - 1 { forms.push(dial(all[first..])) }
  if 0 < last < all.size - 1 { forms.push(dial(all[..=last])) }
  if 0 < first < last < all.size - 1 { forms.push(dial(all[first..=last])) }
  forms
}

fn in_both_orders(givens: [List<Digit>], surnames: [List<Digit>]) -> List<List<Digit>> {
  claim result == pairs(givens, surnames)

  var ways = List<List<Digit>>()
  for given in givens {
    for surname in surnames {
      ways.push(given + surname)
      ways.push(surname + given)
    }
  }

  ways
}

fn dial(all: [Word]) -> List<Digit> {
  claim result == keys_of_words(all)

  var keys = List<Digit>()
  for word in all {
    for byte in word {
      keys.push(if byte.is_digit() { byte - '0' } else { letters.key_of(byte) })
    }
  }

  keys
}
