// Checks the rules in NOTES.md on many directories.
import keypad { Answer, Digit, Directory, Entry, Name, WordSearch }
import random

import ./generators {
  crowded_entries, crowded_word, phrase, some_call, varied_entries, varied_word, wordy_entries,
}
import ./model { Model, spellings_of }

// Presses each digit, and compares everything that a call can say with the model.
fn check_call(directory: Directory, model: Model, digits: Str, menu_size: Int) {
  var call = directory.start_call(menu_size)
  expect call.answer() == model.answer("", menu_size)
  for at, byte in digits.bytes {
    dialed = digits[..at + 1]
    expect call.press(Digit(byte - '0')) == model.answer(dialed, menu_size)
    expect call.finish() == model.finish(dialed)
    expect call.match_count() == model.matches(dialed, 0).size
  }

  expect directory.dial(digits, menu_size).answer() == call.answer()
  for limit in [1, 3, 9] { check_limit(directory, model, digits, menu_size, limit) }
}

// Compares a call that has a limit with what the model makes of one that has none.
fn check_limit(directory: Directory, model: Model, digits: Str, menu_size: Int, limit: Int) {
  var call = directory.start_call(menu_size, limit)
  for end in 0..=digits.size {
    dialed = digits[..end]
    whole = directory.dial(dialed, menu_size)
    answer = if end == 0 { call.answer() } else { call.press(Digit(digits[end - 1] - '0')) }
    for (actual, unlimited) in [(answer, whole.answer()), (call.finish(), whole.finish())] {
      expect (actual, call.left_out(actual)) == model.limited(unlimited, dialed, menu_size, limit)
    }

    expect call.match_count() == whole.match_count()
    expect directory.dial(dialed, menu_size, limit).finish() == call.finish()
  }
}

// Reads every entry back, and then makes a call for each number of wrong digits in `slips`.
fn check_directory(
  edit rng: random.Rng,
  entries: [Entry],
  word_search: WordSearch?,
  slips: [Int],
  largest_menu_size: Int,
) {
  directory = keypad.pack(entries, word_search)
  for id, entry in entries { expect directory.entry(id) == entry }

  model = Model(entries, word_search)
  for count in slips {
    digits = some_call(edit rng, model, count)
    check_call(directory, model, digits, 1 + rng.below(largest_menu_size))
  }
}

test "calls agree with the model in crowded directories" (seed: u32) {
  var rng = random.new(seed)
  entries = crowded_entries(edit rng, rng.below(14))
  directory = keypad.pack(entries)
  model = Model(entries)
  for _ in 0..5 {
    digits = List.filled_by(6, _ => "{"2223339901".char_list()[rng.below(10)]}").join("")
    check_call(directory, model, digits, 1 + rng.below(4))
  }
}

test "calls agree with the model in every directory of two entries with two short names" {
  set_time_limit(120s)
  words = ["a", "d", "aa", "ad", "da"]
  entries = [keypad.clinic(each(words), [each(words)]), keypad.clinic(each(words), [each(words)])]

  directory = keypad.pack(entries)
  model = Model(entries)
  for first in 1..=3 {
    for second in 1..=3 { check_call(directory, model, "{first}{second}2", 1) }
  }
}

test "calls agree with the model on accents, punctuation and missing names" (seed: u32) {
  var rng = random.new(seed)
  entries = varied_entries(edit rng, 1 + rng.below(40))
  check_directory(edit rng, entries, none, slips: [0, 1, 2], largest_menu_size: 9)
}

// A count needs a second byte from 128 entries on, and an id from 257.
test "calls agree with the model where counts and ids outgrow a byte" {
  set_time_limit(120s)
  size = each(127, 128, 256, 257, 1000)
  var rng = random.new(u32(size * 4 + each(0..4)))
  entries = varied_entries(edit rng, size)
  check_directory(edit rng, entries, none, slips: [0, 1, 2], largest_menu_size: 9)
}

// The next two don't use the model's rules. They ask only whether a caller is well served.

fn offered(answer: Answer) -> List<Int> {
  match answer {
    :menu(ids) | :near_misses(ids) => ids
    :listen | :no_match => []
  }
}

test "whoever spells a name is never offered a list without it, or with a repeat" (seed: u32) {
  var rng = random.new(seed)
  entries = crowded_entries(edit rng, 20)
  directory = keypad.pack(entries)
  for id, entry in entries {
    for digits in spellings_of(entry) {
      var call = directory.start_call(2)
      for byte in digits.bytes {
        answer = call.press(Digit(byte - '0'))
        expect answer is :listen or (answer is :menu(ids) and ids.count(other => other == id) == 1)
      }

      expect offered(call.finish()).has(id)
    }
  }
}

test "one slip never leaves a caller with nothing" (seed: u32) {
  var rng = random.new(seed)
  entries = crowded_entries(edit rng, 20)
  directory = keypad.pack(entries)
  for id, entry in entries {
    for digits in spellings_of(entry) {
      at = rng.below(digits.size)
      call = directory.dial("{digits[..at]}{rng.below(10)}{digits[at + 1..]}")
      expect call.match_count() > 0 or offered(call.finish()).count(other => other == id) == 1
    }
  }
}

// The rest have word search on.

test "calls agree with the model with word search on" (seed: u32) {
  var rng = random.new(seed)
  (entries, search) = wordy_entries(edit rng, 1 + rng.below(16))
  check_directory(edit rng, entries, search, slips: [0, 0, 1, 1, 2], largest_menu_size: 4)
}

// An id that's stored for a new way needs a second byte from 129 entries on.
test "word search agrees with the model where counts and ids outgrow a byte" {
  set_time_limit(120s)
  size = each(128, 129, 256, 257)
  var rng = random.new(u32(size))
  (entries, search) = wordy_entries(edit rng, size)
  check_directory(edit rng, entries, search, slips: [0, 0, 1, 1, 2], largest_menu_size: 4)
}

test "word search never loses a match, moves one down or offers one twice" (seed: u32) {
  var rng = random.new(seed)
  (entries, search) = wordy_entries(edit rng, 20)
  (plain, searchable) = (keypad.pack(entries), keypad.pack(entries, search))
  model = Model(entries, search)
  for slips in [0, 0, 0, 1] {
    digits = some_call(edit rng, model, slips)
    for end in 0..=digits.size {
      for limit in [none, some(1), some(3)] {
        after = searchable.dial(digits[..end], 1, limit).finish()
        expect Set.of(offered(after)).size == offered(after).size
        if plain.dial(digits[..end], 1, limit).finish() is :menu(before) {
          expect after is :menu(ids) and ids.first_items(before.size) == before
        }
      }
    }
  }
}

test "no limit keeps an entry from a caller who dials it in full, in any way" (seed: u32) {
  var rng = random.new(seed)
  (wordy, search) = wordy_entries(edit rng, 10)
  entries = wordy + crowded_entries(edit rng, 10)
  for word_search in [none, some(search)] {
    directory = keypad.pack(entries, word_search)
    for id, ways in Model(entries, word_search).spellings {
      for digits in ways {
        expect offered(directory.dial(digits, menu_size: 1, longest_menu: 1).finish()).has(id)
      }
    }
  }
}

// The directory has the titles and degrees, and the caller only knows the name.
test "no minor title or degree hides a person's whole name, in either order" (seed: u32) {
  var rng = random.new(seed)
  words = List.filled_by(4, _ => "{crowded_word(edit rng)}{varied_word(edit rng)}")
  given = "{words[0]} {phrase(edit rng, words)}"
  surname = "{phrase(edit rng, words)} {words[1]}"
  titles = ["", "Dr. ", "Prof. Dr. "][rng.below(3)]
  degrees = ["", ", R.N.", " (RN, PhD)"][rng.below(3)]
  written = Name.person(titles + given, surname + degrees)

  entries = [Entry { name: written }, keypad.person("Al", "Ng", [written])]
  directory = keypad.pack(entries, WordSearch { minor_words: ["dr prof", "rn phd"] })
  for digits in spellings_of(keypad.person(given, surname)) {
    expect offered(directory.dial(digits, menu_size: 1, longest_menu: 1).finish()).sorted()
      == [0, 1]
    expect directory.dial(digits).match_count() == 2
  }
}

test "no list of minor words leaves a person without one word of each name to dial" (seed: u32) {
  var rng = random.new(seed)
  given = List.filled_by(1 + rng.below(3), _ => crowded_word(edit rng))
  surname = List.filled_by(1 + rng.below(3), _ => crowded_word(edit rng))
  minor_words = (given + surname).filter(_ => rng.chance(0.7))

  entry = keypad.person(given.join(" "), surname.join(" "))
  directory = keypad.pack([entry], WordSearch { minor_words })
  expect any first in given {
    any last in surname {
      spellings_of(keypad.person(first, last))
        .all(digits => directory.dial(digits).answer() == :menu([0]))
    }
  }
}
