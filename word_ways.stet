// The ways to dial a name that word search adds. A way is the keys that a caller presses, and the
// tree stores each one as a route.
//
// Each spec function defines some ways. The code that it checks comes next, and has the same name
// with `list_` in front. The two are written separately, so that one slip can't change both.
part proofs/word_ways

import ./letters { Digit }
import ./spelling { Name, keys_of }
import ./words { MinorWords, Word, keys_of_word, keys_of_words, minor_in, words_of }

pub spec fn ways_by_word(name: Name, minor: [Word]) -> [List<Digit>] {
  match name {
    :clinic(text) => later_starts(words_of(text), minor) + major_starts(words_of(text), minor)
    :person(given, surname) => pairs([keys_of(given)], short_forms(words_of(surname), minor))
      + pairs(
        short_forms(words_of(given), minor),
        [keys_of(surname)] + short_forms(words_of(surname), minor),
      )
  }
}

// Returns the keys of each way that's added. The whole name is dialed without word search, so it
// isn't one of them, though two ways may happen to have the same keys.
pub fn list_ways_by_word(name: Name, minor: MinorWords) -> List<List<Digit>> {
  claim result == ways_by_word(name, minor_in(minor.search))

  match name {
    :clinic(text) => {
      all = words.split(text)
      list_later_starts(all, minor) + list_major_starts(all, minor)
    }
    :person(given, surname) => {
      (given_words, surname_words) = (words.split(given), words.split(surname))

      // Each added way has a short form in it, and only a name of several words has any. Most
      // people have no such name, so this saves working out their keys.
      if given_words.size <= 1 and surname_words.size <= 1 { return [] }

      proof words.have_every_key(given)
      short_surnames = list_short_forms(surname_words, minor)
      all_surnames = [list_keys_of_words(surname_words)] + short_surnames
      list_pairs([list_keys_of_words(given_words)], short_surnames)
        + list_pairs(list_short_forms(given_words, minor), all_surnames)
    }
  }
}

// The keys from each later word that isn't minor, to the end and then on from the first word.
pub spec fn later_starts(all: [Word], minor: [Word]) -> [List<Digit>] {
  range_list(1, all.size).flat_map(at => {
    if all.get(at) is some(word) and not minor.has(word) {
      [keys_of_words(all[at..]) + keys_of_words(all[..at])]
    } else {
      []
    }
  })
}

fn list_later_starts(all: [Word], minor: MinorWords) -> List<List<Digit>> {
  claim result == later_starts(all, minor_in(minor.search))

  var ways = List<List<Digit>>()
  for at in 1..all.size {
    if not minor.has(all[at]) {
      ways.push(list_keys_of_words(all[at..]) + list_keys_of_words(all[..at]))
    }
  }

  ways
}

// The keys from each word that isn't minor and round to it, with the minor words left out. If there
// are none to leave out, these would only repeat the clinic's other ways.
pub spec fn major_starts(all: [Word], minor: [Word]) -> [List<Digit>] {
  major = all.filter(word => not minor.has(word))
  if major == all { return [] }
  range_list(0, major.size).map(at => keys_of_words(major[at..]) + keys_of_words(major[..at]))
}

fn list_major_starts(all: [Word], minor: MinorWords) -> List<List<Digit>> {
  claim result == major_starts(all, minor_in(minor.search))

  major = all.filter(word => not minor.has(word))
  if major == all { return [] }
  List.filled_by(
    major.size,
    at => list_keys_of_words(major[at..]) + list_keys_of_words(major[..at]),
  )
}

// The keys that may be dialed in place of a longer given name or surname.
pub spec fn short_forms(all: [Word], minor: [Word]) -> [List<Digit>] {
  if all.size <= 1 { return [] }
  lone_words(all, minor).map(word => keys_of_word(word)) + trimmed_forms(all, minor)
}

// The words that may stand for the whole. If they're all minor, one of them must still be the name.
pub spec fn lone_words(all: [Word], minor: [Word]) -> [Word] {
  is_all_minor = every word in all { minor.has(word) }
  all.filter(word => is_all_minor or not minor.has(word))
}

fn list_short_forms(all: [Word], minor: MinorWords) -> List<List<Digit>> {
  claim result == short_forms(all, minor_in(minor.search))

  if all.size <= 1 { return [] }

  is_all_minor = all.all(word => minor.has(word))
  var forms = List<List<Digit>>()
  for at, word in all {
    invariant forms
      == all[..at]
        .filter(done => is_all_minor or not minor_in(minor.search).has(done))
        .map(done => keys_of_word(done))

    if is_all_minor or not minor.has(word) { forms.push(list_keys_of_words(all[at..=at])) }
  }

  forms.append(list_trimmed_forms(all, minor))
  forms
}

// The keys without the minor words at the start, without those at the end, and without both. A
// single word that's left is a short form already.
pub spec fn trimmed_forms(all: [Word], minor: [Word]) -> [List<Digit>] {
  first = all.find_where(word => not minor.has(word)) else return []
  last = all.find_last_where(word => not minor.has(word)) else return []

  // Each condition says that there's a minor word to drop at that end, or at both, and that at
  // least two words are left.
  (if 0 < first < all.size - 1 { [keys_of_words(all[first..])] } else { [] })
    + (if 0 < last < all.size - 1 { [keys_of_words(all[..=last])] } else { [] })
    + (if 0 < first < last < all.size - 1 { [keys_of_words(all[first..=last])] } else { [] })
}

fn list_trimmed_forms(all: [Word], minor: MinorWords) -> List<List<Digit>> {
  claim result == trimmed_forms(all, minor_in(minor.search))

  first = all.find_where(word => not minor.has(word)) else return []
  last = all.find_last_where(word => not minor.has(word)) else return []
  (has_minor_start, has_minor_end) = (first > 0, last < all.size - 1)

  var forms = List<List<Digit>>()
  if has_minor_start { add_if_several(all[first..], edit forms) }
  if has_minor_end { add_if_several(all[..=last], edit forms) }
  if has_minor_start and has_minor_end { add_if_several(all[first..=last], edit forms) }
  forms
}

// A single word that's left is among the lone words, and mustn't be added twice.
fn add_if_several(left: [Word], edit forms: List<List<Digit>>) {
  if left.size > 1 { forms.push(list_keys_of_words(left)) }
}

// Each of the one with each of the other, in both orders.
pub spec fn pairs(givens: [List<Digit>], surnames: [List<Digit>]) -> [List<Digit>] {
  givens.flat_map(given => surnames.flat_map(surname => [given + surname, surname + given]))
}

fn list_pairs(givens: [List<Digit>], surnames: [List<Digit>]) -> List<List<Digit>> {
  claim result == pairs(givens, surnames)

  var ways = List<List<Digit>>()
  for given in givens {
    for surname in surnames {
      ways.push(given + surname)
      ways.push(surname + given)
    }
  }

  ways
}

// Its spec function is in words.stet.
fn list_keys_of_words(all: [Word]) -> List<Digit> {
  claim result == keys_of_words(all)

  var keys = List<Digit>()
  for word in all {
    for byte in word {
      keys.push(if byte.is_digit() { byte - '0' } else { letters.key_of(byte) })
    }
  }

  keys
}
