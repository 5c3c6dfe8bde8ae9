// Tries the built package on a directory far larger than a health system's, and on extreme shapes.
import keypad { Digit, Directory, Entry, clinic, person }
import random

import /bench/invented
import ./support/phone_book { PhoneBook }

data Wrong { what: Text }

fn check(is_right: Bool, what: Str) {
  if not is_right { fail Wrong { what } }
}

fn ids_below(count: Int) -> List<Int> { List.filled_by(count, id => id) }

fn many_entries() {
  entries = invented.entries(1_000_000)
  directory = keypad.pack(entries)
  check(directory.size_in_bytes() < 28 * entries.size, "the packed size")
  check(directory.dial("").match_count() == entries.size, "the count at the root")
  check(directory.dial("1").finish() == :near_misses(ids_below(entries.size)), "a first press of 1")
  for id, entry in entries {
    check(directory.entry(id) == entry, "the spelling of entry {id}")
    if id % 17 != 0 { continue }
    digits = invented.digits_of(entry.name)
    check(directory.dial(digits).finish() is :menu(ids) and ids.has(id), "dialing entry {id}")
    slipped = directory.dial("{digits[..2]}0{digits[3..]}").finish()
    check(slipped is :near_misses(near) and near.has(id), "a slip in dialing entry {id}")
  }

  compare_calls(directory, entries)
}

// Dials every name of some entries in each order, both correctly and with a slip, and compares all
// that a call says with the phone book.
fn compare_calls(directory: Directory, entries: [Entry]) {
  book = PhoneBook(entries)
  var rng = random.new(1), compared = Set<Text>()
  for id in 0..entries.size by 199 {
    for digits in phone_book.ways_to_dial(entries[id]) {
      at = rng.below(digits.size)
      slipped = "{digits[..at]}{rng.below(10)}{digits[at + 1..]}"
      compare_call(directory, book, "{digits}{rng.below(10)}", edit compared)
      compare_call(directory, book, slipped, edit compared)
    }
  }
}

// Calls share their first digits, whose lists are huge, so each string is only compared once.
fn compare_call(directory: Directory, book: PhoneBook, digits: Str, edit compared: Set<Text>) {
  var call = directory.start_call()
  for at, byte in digits.bytes {
    dialed = digits[..=at]
    answer = call.press(Digit(byte - '0'))
    if not compared.add(dialed) { continue }
    expected = book.expected(dialed, keypad.default_menu_size)
    check(answer == expected.answer, "the answer to {dialed}")
    check(call.match_count() == expected.match_count, "the count for {dialed}")
    check(call.finish() == expected.finish, "the list for {dialed}#")
  }
}

fn many_namesakes() {
  directory = keypad.pack(List.filled(100_000, person("Ann", "Lee")))
  check(directory.dial("2").answer() == :menu(ids_below(100_000)), "the namesakes")
  check(
    directory.dial("1").answer() == :near_misses(ids_below(100_000)),
    "the namesakes, with a slip",
  )
}

// Each name starts the next, which makes the deepest tree that so many names can.
fn nested_names() {
  entries = List.filled_by(5000, id => clinic("a".repeat(id + 1)))
  directory = keypad.pack(entries)
  check(directory.dial("2".repeat(4999)).answer() == :menu([4998, 4999]), "the deepest menu")
  check(directory.entry(4999) == entries[4999], "the deepest spelling")
}

fn long_name() {
  entry: Entry = person("Ann", "Lee".repeat(100_000))
  directory = keypad.pack([entry])
  check(directory.entry(0) == entry, "a long spelling")
  check(directory.dial("266{"533".repeat(99_999)}531").answer() == :near_misses([0]), "a late slip")
}

fn main() {
  many_entries()
  many_namesakes()
  nested_names()
  long_name()
}
