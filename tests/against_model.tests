// Compares calls with the slow model, on many directories.
import keypad { Digit, Directory, Entry, WordSearch }
import random

import ./generators { crowded_entries, some_call, varied_entries, wordy_entries }
import ./model { Model }

// Presses each digit, and compares everything that a call can say with the model.
fn check_call(directory: Directory, model: Model, digits: Str, menu_size: Int) {
  var call = directory.start_call(menu_size)
  expect call.answer() == model.answer("", menu_size)
  for at, byte in digits.bytes {
    dialed = digits[..at + 1]
    expect call.press(Digit(byte - '0')) == model.answer(dialed, menu_size)
    expect call.finish() == model.finish(dialed)
    expect call.match_count() == model.matches(dialed, 0).size
  }

  expect directory.dial(digits, menu_size).answer() == call.answer()
  for limit in [1, 3, 9] { check_limit(directory, model, digits, menu_size, limit) }
}

// Compares a call that has a limit with what the model makes of one that has none.
fn check_limit(directory: Directory, model: Model, digits: Str, menu_size: Int, limit: Int) {
  var call = directory.start_call(menu_size, limit)
  for end in 0..=digits.size {
    dialed = digits[..end]
    whole = directory.dial(dialed, menu_size)
    answer = if end == 0 { call.answer() } else { call.press(Digit(digits[end - 1] - '0')) }
    for (actual, unlimited) in [(answer, whole.answer()), (call.finish(), whole.finish())] {
      expect (actual, call.left_out(actual)) == model.limited(unlimited, dialed, menu_size, limit)
    }

    expect call.match_count() == whole.match_count()
    expect directory.dial(dialed, menu_size, limit).finish() == call.finish()
  }
}

// Reads every entry back, and then makes a call for each number of wrong digits in `slips`.
fn check_directory(
  edit rng: random.Rng,
  entries: [Entry],
  word_search: WordSearch?,
  slips: [Int],
  largest_menu_size: Int,
) {
  directory = keypad.pack(entries, word_search)
  for id, entry in entries { expect directory.entry(id) == entry }

  model = Model(entries, word_search)
  for count in slips {
    digits = some_call(edit rng, model, count)
    check_call(directory, model, digits, 1 + rng.below(largest_menu_size))
  }
}

test "calls agree with the model in crowded directories" (seed: u32) {
  var rng = random.new(seed)
  entries = crowded_entries(edit rng, rng.below(14))
  directory = keypad.pack(entries)
  model = Model(entries)
  for _ in 0..5 {
    digits = List.filled_by(6, _ => "{"2223339901".char_list()[rng.below(10)]}").join("")
    check_call(directory, model, digits, 1 + rng.below(4))
  }
}

test "calls agree with the model in every directory of two entries with two short names" {
  set_time_limit(120s)
  words = ["a", "d", "aa", "ad", "da"]
  entries = [keypad.clinic(each(words), [each(words)]), keypad.clinic(each(words), [each(words)])]

  directory = keypad.pack(entries)
  model = Model(entries)
  for first in 1..=3 {
    for second in 1..=3 { check_call(directory, model, "{first}{second}2", 1) }
  }
}

test "calls agree with the model on accents, punctuation and missing names" (seed: u32) {
  var rng = random.new(seed)
  entries = varied_entries(edit rng, 1 + rng.below(40))
  check_directory(edit rng, entries, none, slips: [0, 1, 2], largest_menu_size: 9)
}

// A count needs a second byte from 128 entries on, and an id from 257.
test "calls agree with the model where counts and ids outgrow a byte" {
  set_time_limit(120s)
  size = each(127, 128, 256, 257, 1000)
  var rng = random.new(u32(size * 4 + each(0..4)))
  entries = varied_entries(edit rng, size)
  check_directory(edit rng, entries, none, slips: [0, 1, 2], largest_menu_size: 9)
}

test "calls agree with the model with word search on" (seed: u32) {
  var rng = random.new(seed)
  (entries, search) = wordy_entries(edit rng, 1 + rng.below(16))
  check_directory(edit rng, entries, search, slips: [0, 0, 1, 1, 2], largest_menu_size: 4)
}

// An id that's stored for a new way needs a second byte from 129 entries on.
test "word search agrees with the model where counts and ids outgrow a byte" {
  set_time_limit(120s)
  size = each(128, 129, 256, 257)
  var rng = random.new(u32(size))
  (entries, search) = wordy_entries(edit rng, size)
  check_directory(edit rng, entries, search, slips: [0, 0, 1, 1, 2], largest_menu_size: 4)
}
