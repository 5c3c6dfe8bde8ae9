// What a caller is offered after a wrong digit.
import keypad { Answer, clinic }
import random

import ./generators { crowded_entries }
import ./helpers { offered }
import ./model { spellings_of }

test "any one digit can be wrong, and can be a key with no letters" {
  directory = keypad.pack([clinic("Eyes"), clinic("Lab")])
  expect directory.dial(each("2937", "3037", "3917", "3938")).answer() == :near_misses([0])
}

test "a near miss isn't offered beside an exact match" {
  directory = keypad.pack([clinic("Eyes"), clinic("Ears")])
  expect directory.dial("39").answer() == :menu([0])
  expect directory.dial("35").answer() == :near_misses([0, 1])
}

test "a wrong digit that matched another name is forgiven once that name stops matching" {
  directory = keypad.pack([clinic("Eyewear"), clinic("Ears")])
  var call = directory.dial("3")
  expect call.press(2) == :menu([1])
  expect call.press(3) == :near_misses([0, 1])
  expect call.press(9) == :near_misses([0]) and call.match_count() == 0
}

test "two wrong digits, or a missing, extra or swapped one, find nothing" {
  directory = keypad.pack([clinic("Urology")])
  expect directory.dial(each("1165", "8656", "887656", "7865")).answer() == Answer.no_match
}

test "an entry that's a near miss in several ways counts once" {
  directory = keypad.pack([clinic("Ab", ["Db", "Gb"]), clinic("Jd")])
  expect directory.dial("12", menu_size: 1).answer() == :near_misses([0])
}

test "the line listens while there are too many near misses to read out" {
  directory = keypad.pack([clinic("Lab"), clinic("Rehab"), clinic("Eyes")])
  var call = directory.start_call(menu_size: 2)
  expect call.press(1) == :listen and call.finish() == :near_misses([0, 1, 2])
  expect call.press(2) == :near_misses([0])
}

test "near misses wait until they fit in a menu, unless the caller finishes" {
  directory = keypad.pack([clinic("Eyewear"), clinic("Eye Surgery"), clinic("Eye")])
  var call = directory.dial("193", menu_size: 2)
  expect call.answer() == :listen and call.match_count() == 0
  expect call.finish() == :near_misses([2, 0, 1])
  expect call.press(9) == :near_misses([0])
}

test "near misses that can't be separated are offered, even from different branches" {
  directory = keypad.pack([clinic("Tim"), clinic("Kim"), clinic("Sim")])
  expect directory.dial("1", menu_size: 2).answer() == :near_misses([0, 1, 2])
}

// This doesn't use the model's rules. It asks only whether a caller is well served.
test "one slip never leaves a caller with nothing" (seed: u32) {
  var rng = random.new(seed)
  entries = crowded_entries(edit rng, 20)
  directory = keypad.pack(entries)
  for id, entry in entries {
    for digits in spellings_of(entry) {
      at = rng.below(digits.size)
      call = directory.dial("{digits[..at]}{rng.below(10)}{digits[at + 1..]}")
      expect call.match_count() > 0 or offered(call.finish()).count(other => other == id) == 1
    }
  }
}
