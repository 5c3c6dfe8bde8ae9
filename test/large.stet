// Tries the built package on a directory far larger than a health system's, and on extreme shapes.
import keypad { Digit, Directory, Entry, WordSearch, clinic, person }
import random

import /bench/invented
import ./support/phone_book { PhoneBook }

data Wrong { what: Text }

fn check(is_right: Bool, what: Str) {
  if not is_right { fail Wrong { what } }
}

fn ids_below(count: Int) -> List<Int> { List.filled_by(count, id => id) }

fn many_entries() {
  entries = invented.entries(1_000_000)
  directory = keypad.pack(entries)
  check(directory.size_in_bytes() < 28 * entries.size, "the packed size")
  check(directory.dial("").match_count() == entries.size, "the count at the root")
  check(directory.dial("1").finish() == :near_misses(ids_below(entries.size)), "a first press of 1")
  for id, entry in entries {
    check(directory.entry(id) == entry, "the spelling of entry {id}")
    if id % 17 != 0 { continue }
    digits = invented.digits_of(entry.name)
    check(directory.dial(digits).finish() is :menu(ids) and ids.has(id), "dialing entry {id}")
    slipped = directory.dial("{digits[..2]}0{digits[3..]}").finish()
    check(slipped is :near_misses(near) and near.has(id), "a slip in dialing entry {id}")
  }

  shorten_longest_menu(directory)
  compare_calls(directory, entries, has_word_search: false)
}

fn many_entries_by_word() {
  entries = invented.entries_with_longer_names(1_000_000)
  directory = keypad.pack(entries, WordSearch { minor_words: [phone_book.minor_word] })
  check(directory.size_in_bytes() < 50 * entries.size, "the packed size with word search")
  for id, entry in entries {
    check(directory.entry(id) == entry, "the spelling of entry {id}")
  }

  shorten_longest_menu(directory)
  compare_calls(directory, entries, has_word_search: true)
}

// Before the first digit, the whole directory matches.
fn shorten_longest_menu(directory: Directory) {
  call = directory.start_call(longest_menu: 9)
  answer = call.finish()
  check(answer == :menu(ids_below(9)), "the shortened menu at the root")
  check(call.left_out(answer) == directory.size() - 9, "the number left out at the root")
}

// Dials some entries in every way, both correctly and with a slip, and compares all
// that a call says with the phone book.
fn compare_calls(directory: Directory, entries: [Entry], has_word_search: Bool) {
  book = PhoneBook(entries, has_word_search)
  var rng = random.new(1), compared = Set<Text>()

  // Word search gives an entry more ways and longer lists, so fewer entries take as long.
  step = if has_word_search { 1999 } else { 199 }
  for id in 0..entries.size {
    if id % step != 0 { continue }
    var ways = phone_book.ways_to_dial(entries[id])
    if has_word_search { ways.append(phone_book.ways_by_word(entries[id])) }
    for digits in ways {
      at = rng.below(digits.size)
      slipped = "{digits[..at]}{rng.below(10)}{digits[at + 1..]}"
      compare_call(directory, book, "{digits}{rng.below(10)}", edit compared)
      compare_call(directory, book, slipped, edit compared)
    }
  }
}

// Calls share their first digits, whose lists are huge, so each string is only compared once.
fn compare_call(directory: Directory, book: PhoneBook, digits: Str, edit compared: Set<Text>) {
  var call = directory.start_call()
  for at, byte in digits.bytes {
    dialed = digits[..=at]
    answer = call.press(Digit(byte - '0'))
    if not compared.add(dialed) { continue }
    expected = book.expected(dialed, keypad.default_menu_size)
    check(answer == expected.answer, "the answer to {dialed}")
    check(call.match_count() == expected.match_count, "the count for {dialed}")
    check(call.finish() == expected.finish, "the list for {dialed}#")
  }
}

fn many_namesakes() {
  directory = keypad.pack(List.filled(100_000, person("Ann", "Lee")))
  check(directory.dial("2").answer() == :menu(ids_below(100_000)), "the namesakes")
  check(
    directory.dial("1").answer() == :near_misses(ids_below(100_000)),
    "the namesakes, with a slip",
  )

  limit_namesakes(directory, "266533")
}

fn limit_namesakes(directory: Directory, digits: Str) {
  partly = directory.dial(digits[..digits.size - 1], longest_menu: 9)
  check(partly.answer() == :menu(ids_below(9)), "a limit on most of {digits}")
  fully = directory.dial(digits, longest_menu: 9)
  check(fully.answer() == :menu(ids_below(directory.size())), "a limit on all of {digits}")
}

// Each name starts the next, which makes the deepest tree that so many names can.
fn nested_names() {
  entries = List.filled_by(5000, id => clinic("a".repeat(id + 1)))
  directory = keypad.pack(entries)
  check(directory.dial("2".repeat(4999)).answer() == :menu([4998, 4999]), "the deepest menu")
  check(directory.entry(4999) == entries[4999], "the deepest spelling")
}

fn long_name() {
  entry: Entry = person("Ann", "Lee".repeat(100_000))
  directory = keypad.pack([entry])
  check(directory.entry(0) == entry, "a long spelling")
  check(directory.dial("266{"533".repeat(99_999)}531").answer() == :near_misses([0]), "a late slip")
}

// The clinic's ways make a tree that's as deep as it has words, and the person has 180,000 ways.
fn many_words() {
  numbers = List.filled_by(300, n => "{100 + n}").join(" ")
  entries = [clinic("{"a ".repeat(4999)}z"), person(numbers, numbers)]
  directory = keypad.pack(entries, WordSearch {})
  check(directory.dial("{"2".repeat(4998)}92").answer() == :menu([0]), "the second of many words")
  check(directory.dial("399250").answer() == :menu([1]), "two of many words")
  check(directory.entry(0) == entries[0], "the spelling of many words")
}

// Half of the clinic's words are minor, and so are all of the people's but Mary Ann Smith.
fn many_minor_words() {
  numbers = List.filled_by(300, n => "{100 + n}").join(" ")
  entries = [
    clinic("{"a of ".repeat(2500)}z"),
    person(numbers, numbers),
    person("{numbers} Mary Ann {numbers}", "{numbers} Smith {numbers}"),
  ]
  directory = keypad.pack(entries, WordSearch { minor_words: ["of", numbers] })
  check(directory.dial("9{"2".repeat(2500)}").answer() == :menu([0]), "skipping many minor words")
  check(directory.dial("399250").answer() == :menu([1]), "two of many minor words")
  check(directory.dial("627926676484").answer() == :menu([2]), "skipping many titles and degrees")
}

// No digits could separate them, which takes a look at every way to find out.
fn many_namesakes_by_word() {
  directory = keypad.pack(List.filled(100_000, person("Mary Ann", "Lee-Park")), WordSearch {})
  check(directory.dial("7").answer() == :menu(ids_below(100_000)), "the namesakes by word")
  check(
    directory.dial("1").answer() == :near_misses(ids_below(100_000)),
    "the namesakes by word, with a slip",
  )

  limit_namesakes(directory, "7275266")
}

fn main() {
  many_entries()
  many_namesakes()
  nested_names()
  long_name()
  many_entries_by_word()
  many_namesakes_by_word()
  many_words()
  many_minor_words()
}
