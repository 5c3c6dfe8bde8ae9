// The ways that word search adds, and where their entries are listed. Minor words have their own
// file.
import keypad { Entry, clinic, person }
import random

import ./generators { some_call, wordy_entries }
import ./helpers { offered, searchable }
import ./model { Model }

fn cardiology() -> List<Entry> {
  [
    clinic("Lakeside Cardiology"),
    clinic("Northgate Cardiology"),
    clinic("Cardiology Research"),
    clinic("Cardiology"),
  ]
}

test "a clinic is found by a later word, after those that start with it" {
  directory = searchable(cardiology())
  expect directory.dial("2273").answer() == :menu([2, 3, 0, 1])
  expect directory.dial("2273465649").answer() == :menu([3, 2, 0, 1])
  expect directory.dial("2283").answer() == :near_misses([2, 3, 0, 1])
  expect directory.dial("465649").answer() is :no_match
}

test "word search is off unless it's asked for" {
  expect keypad.pack(cardiology()).dial("2273465649").answer() == :menu([3, 2])
}

test "where sites share a department, the caller can add the site" {
  directory = searchable(cardiology())
  var call = directory.dial("2273465649", menu_size: 2)
  expect call.answer() == :listen and call.match_count() == 4
  expect call.finish() == :menu([3, 2, 0, 1])
  expect call.press(6) == :menu([1])
}

test "a person is found by one word of either name, and is read back whole" {
  directory = searchable([person("John A.", "Smith"), person("María Elena", "García-López")])
  for digits in ["564676484", "5646276484"] { expect directory.dial(digits).answer() == :menu([0]) }
  for digits in ["56739", "42724262742", "3536256739", "6274242724256739"] {
    expect directory.dial(digits).answer() == :menu([1])
  }

  expect directory.dial("56739427242").answer() is :no_match
  expect directory.name(1) == "María Elena García-López" and directory.entry(1).aliases.is_empty()
}

test "among the entries that are only found by word, those dialed to their end come first" {
  directory = searchable([
    person("Mary Ann", "Leeds"),
    person("Jo Ann", "Lee"),
    person("Ann", "Leeson"),
    person("Ann", "Lee"),
  ])

  expect directory.dial("26653").answer() == :menu([2, 3, 0, 1])
  expect directory.dial("266533").answer() == :menu([3, 2, 1, 0])
  expect directory.dial("216533").answer() == :near_misses([3, 2, 1, 0])
}

test "an entry that matches by name doesn't move up when a new way is dialed to its end" {
  directory = searchable([person("Ann", "Leeson"), person("Ann", "Lee-Park")])
  expect directory.dial("266533").answer() == :menu([0, 1])
}

test "an entry counts once when several of its words match" {
  directory =
    searchable([clinic("Lakeside Cancer Care", ["Cancer Care Center"]), clinic("Urgent Care")])
  call = directory.dial("22", menu_size: 2)
  expect call.match_count() == 2 and call.answer() == :menu([0, 1])
}

test "clinics that have all the same ways are offered at once" {
  directory = searchable([clinic("Lakeside Lab"), clinic("Lab Lakeside")])
  expect directory.dial("5", menu_size: 1).answer() == :menu([0, 1])
}

test "a slash, an ampersand or a bracket divides words, and an apostrophe doesn't" {
  directory = searchable([
    clinic("OB/GYN"),
    person("Sean", "O'Neill"),
    clinic("E.N.T."),
    clinic("Labor&Delivery"),
    clinic("Ward Ⅱ (East)"),
  ])

  expect directory.dial("496").answer() == :menu([0])
  expect directory.dial("33548379").answer() == :menu([3])
  expect directory.dial("3278927344").answer() == :menu([4])
  expect directory.dial("63455").answer() is :no_match
}

test "the words of a name aren't mixed with those of its alias" {
  directory = searchable([person("Mary Jo", "Marsh", [:person("Polly", "van Dyke")])])
  expect directory.dial(each("5662774", "765593953")).answer() == :menu([0])  // JOMARSH, POLLYDYKE
  expect directory.dial("563953").answer() is :no_match                       // JODYKE
}

test "a match by word takes the place of near misses" {
  entries = [person("Ann", "Carr"), clinic("Urgent Care")]
  expect searchable(entries).dial("2273").answer() == :menu([1])
  expect keypad.pack(entries).dial("2273").answer() == :near_misses([0])
}

test "nothing matches by word in an empty directory" {
  expect searchable([]).dial(each("", "2")).answer() is :no_match
}

test "the packed size includes the new ways" {
  expect searchable(cardiology()).size_in_bytes() > keypad.pack(cardiology()).size_in_bytes()
}

test "word search never loses a match, moves one down or offers one twice" (seed: u32) {
  var rng = random.new(seed)
  (entries, search) = wordy_entries(edit rng, 20)
  (plain, by_word) = (keypad.pack(entries), keypad.pack(entries, search))
  model = Model(entries, search)
  for slips in [0, 0, 0, 1] {
    digits = some_call(edit rng, model, slips)
    for end in 0..=digits.size {
      for limit in [none, some(1), some(3)] {
        after = by_word.dial(digits[..end], 1, limit).finish()
        expect Set.of(offered(after)).size == offered(after).size
        if plain.dial(digits[..end], 1, limit).finish() is :menu(before) {
          expect after is :menu(ids) and ids.first_items(before.size) == before
        }
      }
    }
  }
}
