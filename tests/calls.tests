// Exact matches, and when they're offered, with no word search and no limit.
import keypad { Answer, Digit, NotADigit, clinic, person }
import random
import tasks

import ./generators { crowded_entries }
import ./helpers { offered }
import ./model { spellings_of }

test "a person is found with the surname first or last" {
  directory = keypad.pack([clinic("Eyes"), person("Ann", "O'Neil")])
  expect directory.dial(each("26666345", "66345266")).answer() == :menu([1])
}

test "the line listens until the matches fit in a menu" {
  directory =
    keypad.pack([clinic("Cardiology"), clinic("Cancer"), clinic("Care"), clinic("Audiology")])
  var call = directory.start_call(menu_size: 2)
  expect call.answer() == :listen
  expect call.press(2) == :listen and call.match_count() == 4
  expect call.press(2) == :listen and call.match_count() == 3
  expect call.press(7) == :menu([0, 2])
  expect call.press(3) == :menu([2, 0])  // Care has been dialed in full.
  expect call.press(4) == :menu([0])
}

test "a menu has five entries unless the host chooses" {
  wards = List.filled_by(6, n => clinic("Ward {n}"))
  expect keypad.pack(wards[..5]).dial("9").answer() == :menu([0, 1, 2, 3, 4])
  expect keypad.pack(wards).dial("9").answer() == :listen
}

test "an entry counts once when several of its names match" {
  directory =
    keypad.pack([person("Mary", "Marsh", [:person("Mary", "Marx"), :person("Mary", "Marsh")])])
  call = directory.dial("627", menu_size: 1)
  expect call.match_count() == 1 and call.answer() == :menu([0])
}

test "namesakes are offered as soon as they're all that's left" {
  directory = keypad.pack([
    person("Ann", "Carr"),
    person("Ann", "Bass"),
    person("Ann", "Carr"),
    clinic("Audiology"),
  ])
  var call = directory.start_call(menu_size: 2)
  expect call.press(2) == :listen

  // Their two orders have parted by now, but they would have stayed together on either.
  expect call.press(6) == :menu([0, 1, 2])
  expect keypad.pack([person("Ann", "Carr"), person("Ann", "Bass")]).dial("2", 1).answer()
    == :menu([0, 1])
}

// The longer names are packed in both orders, to show that a menu follows the directory's order
// and not that of their keys.
test "finishing offers a name that starts longer ones, and then the rest in order" {
  (first, second) = each(("Eye Surgery", "Eyewear"), ("Eyewear", "Eye Surgery"))
  directory = keypad.pack([clinic(first), clinic(second), clinic("Eye")])
  call = directory.dial("393", menu_size: 2)
  expect call.answer() == :listen and call.finish() == :menu([2, 0, 1])
}

// This doesn't use the model's rules. It asks only whether a caller is well served.
test "whoever spells a name is never offered a list without it, or with a repeat" (seed: u32) {
  var rng = random.new(seed)
  entries = crowded_entries(edit rng, 20)
  directory = keypad.pack(entries)
  for id, entry in entries {
    for digits in spellings_of(entry) {
      var call = directory.start_call(2)
      for byte in digits.bytes {
        answer = call.press(Digit(byte - '0'))
        expect answer is :listen or (answer is :menu(ids) and ids.count(other => other == id) == 1)
      }

      expect offered(call.finish()).has(id)
    }
  }
}

test "nothing matches in an empty directory, or past the end of a name" {
  expect keypad.pack([]).dial(each("", "2")).answer() == Answer.no_match
  expect keypad.pack([clinic("Eye")]).dial("3937").answer() == Answer.no_match
}

test "only digits can be dialed" {
  expect keypad.pack([clinic("Eye")]).dial(each("39#", "39e", "39 3")) fails NotADigit { at: 2 }
  expect "{NotADigit { at: 2 }}" == "byte 2 of what was dialed isn't a digit"
}

test "calls that take turns don't disturb each other" {
  directory = keypad.pack([clinic("Eye"), clinic("Ear"), clinic("Feet")])
  var first = directory.start_call(1), second = directory.start_call(1)
  expect first.press(3) == :listen and second.press(3) == :listen
  expect first.press(9) == :menu([0]) and second.press(2) == :menu([1])
}

test "tasks can share a directory" {
  directory = keypad.pack([clinic("Eye"), clinic("Ear"), clinic("Feet")])
  answers = tasks.map(["393", "327", "3318", "111"], digits => {
    var call = directory.start_call(1)
    for byte in digits.bytes {
      _ = tasks.sleep(1s)
      _ = call.press(Digit(byte - '0'))
    }

    call.answer()
  })

  expect answers == [:menu([0]), :menu([1]), :near_misses([2]), :no_match]
}
