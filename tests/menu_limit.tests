// What `longest_menu` leaves out of a menu, and what it never does.
import keypad { Digit, Directory, clinic, person }
import random
import sim
import tasks

import ./generators { crowded_entries, wordy_entries }
import ./helpers { offered, searchable }
import ./model { Model }

fn smiths() -> Directory {
  people = ["Ann", "Bob", "Eva", "Joe", "Tom"].map(given => person(given, "Smith"))
  keypad.pack(people + [clinic("Smith")])
}

test "a long menu keeps its first entries, and more spelling reaches the rest" {
  directory = smiths()
  var call = directory.start_call(menu_size: 2, longest_menu: 3)
  for digit in [Digit(7), 6, 4, 8, 4] { expect call.press(digit) == :listen }
  expect call.match_count() == 6 and call.left_out(call.answer()) == 0
  expect call.finish() == :menu([5, 0, 1]) and call.left_out(call.finish()) == 3
  expect call.press(8) == :menu([4]) and call.left_out(call.answer()) == 0
}

test "digits that were kept get the same answers as presses" {
  directory = smiths()
  call = directory.dial("76484", menu_size: 2, longest_menu: 3)
  expect call.answer() == :listen and call.match_count() == 6
  expect call.finish() == :menu([5, 0, 1]) and call.left_out(call.finish()) == 3

  later = directory.dial("764848", menu_size: 2, longest_menu: 3)
  expect later.answer() == :menu([4]) and later.left_out(later.answer()) == 0
}

test "a menu is shortened partway through a name" {
  directory = smiths()
  call = directory.dial("7648", menu_size: 2, longest_menu: 3)
  expect call.finish() == :menu([0, 1, 2]) and call.left_out(call.finish()) == 3
}

test "a menu that's one over the limit loses its last entry" {
  directory = smiths()
  call = directory.dial("76484", menu_size: 2, longest_menu: 5)
  expect call.finish() == :menu([5, 0, 1, 2, 3]) and call.left_out(call.finish()) == 1
}

test "a menu is whole if it's within the limit, or there is none" {
  directory = smiths()
  call = directory.dial("76484", menu_size: 2, longest_menu: each(none, 6, 7, Int.max_value()))
  expect call.finish() == :menu([5, 0, 1, 2, 3, 4]) and call.left_out(call.finish()) == 0
}

test "a limit below the menu size counts as the menu size" {
  directory = smiths()
  var call = directory.dial("76484", menu_size: 2, longest_menu: 1)
  expect call.finish() == :menu([5, 0]) and call.left_out(call.finish()) == 4
  expect call.press(2) == :menu([0, 1]) and call.left_out(call.answer()) == 0
}

test "near misses aren't shortened" {
  directory = smiths()
  call = directory.dial("76494", menu_size: 2, longest_menu: 3)
  expect call.finish() == :near_misses([5, 0, 1, 2, 3, 4]) and call.left_out(call.finish()) == 0
}

test "a call with a limit can match nothing" {
  directory = smiths()
  call = directory.dial("111", menu_size: 2, longest_menu: 3)
  expect call.finish() == :no_match and call.left_out(call.finish()) == 0
}

test "an entry takes one place in a shortened menu, however many of its names match" {
  directory = keypad.pack([
    clinic("Eye Clinic", ["Eye Care"]),
    clinic("Eye Surgery"),
    clinic("Eyewear", ["Eyeglasses"]),
    clinic("Eye Lab"),
  ])

  call = directory.dial("393", menu_size: 2, longest_menu: 2)
  expect call.finish() == :menu([0, 1]) and call.left_out(call.finish()) == 2
}

test "a menu is shortened with word search on" {
  names = ["Lakeside Cardiology", "Northgate Cardiology", "Cardiology Research", "Cardiology"]
  directory = searchable(names.map(name => clinic(name)))
  var call = directory.dial("2273465649", menu_size: 2, longest_menu: 3)
  expect call.finish() == :menu([3, 2, 0]) and call.left_out(call.finish()) == 1
  expect call.press(6) == :menu([1])
}

test "namesakes past the limit are left out until their last letter, and then all offered" {
  directory = keypad.pack(List.filled(4, person("Ann", "Lee")))
  var call = directory.dial("26653", menu_size: 2, longest_menu: 3)
  expect call.answer() == :menu([0, 1, 2]) and call.left_out(call.answer()) == 1
  expect call.press(3) == :menu([0, 1, 2, 3]) and call.left_out(call.answer()) == 0
}

test "names and aliases that are dialed in full stay, while longer ones are left out" {
  directory = keypad.pack([
    person("Ann", "Carrol"),
    person("Ann", "Carr"),
    person("Ann", "Bass"),
    person("Barr", "Ann"),
    person("Ann", "Lee", [:person("Ann", "Capp")]),
  ])

  call = directory.dial("2662277", menu_size: 2, longest_menu: 2)
  expect call.finish() == :menu([1, 2, 3, 4]) and call.left_out(call.finish()) == 1
}

test "an entry that's dialed in full by word stays, without those that come before it" {
  people = [
    person("Mary Ann", "Lee"),
    person("Ann", "Leeds"),
    person("Ann", "Leek"),
    person("Ann", "Leeson"),
    person("Ann", "Lee-Park"),
    person("Jo Ann", "Leeds"),
  ]

  directory = searchable(people)
  call = directory.dial("266533", menu_size: 2, longest_menu: 2)
  expect call.finish() == :menu([1, 2, 4, 0]) and call.left_out(call.finish()) == 2
}

test "entries that are dialed in full by a shared title or initial stay past the limit" {
  entries = ["Eva", "Joe", "Tom"].map(given => person("Dr. {given} A.", "Smith"))
  directory = searchable(entries)
  for digits in ["3776484", "764842"] {  // DRSMITH and SMITHA
    expect directory.dial(digits, menu_size: 2, longest_menu: 2).finish() == :menu([0, 1, 2])
  }
}

test "no limit keeps an entry from a caller who dials it in full, in any way" (seed: u32) {
  var rng = random.new(seed)
  (wordy, search) = wordy_entries(edit rng, 10)
  entries = wordy + crowded_entries(edit rng, 10)
  for word_search in [none, some(search)] {
    directory = keypad.pack(entries, word_search)
    for id, ways in Model(entries, word_search).spellings {
      for digits in ways {
        expect offered(directory.dial(digits, menu_size: 1, longest_menu: 1).finish()).has(id)
      }
    }
  }
}

test "a limit can leave out the only person with the surname that was spelled" {
  people = [person("Ann", "Smithson"), person("Bob", "Smithson"), person("Zoe", "Smith")]
  directory = keypad.pack(people)
  var call = directory.dial("76484", menu_size: 2, longest_menu: 2)  // SMITH
  expect call.finish() == :menu([0, 1]) and call.left_out(call.finish()) == 1
  expect call.press(9) == :menu([2])

  slipped = directory.dial("76494", menu_size: 2, longest_menu: 2)
  expect slipped.finish() == :near_misses([0, 1, 2]) and slipped.left_out(slipped.finish()) == 0
}

test "asking about a menu from before the last press panics, and gives no wrong number" {
  sim.allow_panics(1)
  reply = tasks.isolated(() => {
    directory = smiths()
    var call = directory.dial("76484", menu_size: 2, longest_menu: 3)
    earlier = call.finish()
    _ = call.press(8)
    "{call.left_out(earlier)} more"
  }) catch _ {
    "stopped"
  }

  expect reply == "stopped"
}

test "calls that share a directory each have their own limit" {
  directory = smiths()
  answers = tasks.map([2, 3, 4], limit => {
    var call = directory.start_call(menu_size: 2, longest_menu: limit)
    for digit in [Digit(7), 6, 4, 8] {
      _ = tasks.sleep(1s)
      _ = call.press(digit)
    }

    call.finish()
  })

  expect answers == [:menu([0, 1]), :menu([0, 1, 2]), :menu([0, 1, 2, 3])]
}
