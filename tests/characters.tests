// Names with characters beyond ASCII. The proofs don't say which keys those are on.
import keypad { clinic, person }
import unicode

test "a ward with a Gujarati number is reached by that digit" {
  directory = keypad.pack([clinic("Ward ૩"), clinic("Ward ૪")])
  expect directory.dial("92734").answer() == :menu([1])
}

// Unicode keeps each script's digits together, in order from 0 to 9.
test "a digit of any script is dialed as itself" {
  for range in (try unicode.category_ranges("Nd")).chunks(2) {
    for code in range[0]..=range[1] {
      directory = keypad.pack([clinic("A{try Char.of(u32(code))}Z")])
      expect directory.dial("2{(code - range[0]) % 10}9").answer() == :menu([0])
    }
  }
}

test "a name with a Roman numeral, or a raised or lowered character, is reached as it reads" {
  directory = keypad.pack([
    clinic("Ward Ⅱ East"),
    clinic("Ward Ⅳ East"),
    clinic("O₂ Therapy"),
    person("Ann", "MᶜKay"),
  ])

  (digits, id) = each(("9273443", 0), ("9273483", 1), ("62843", 2), ("62529", 3))
  expect directory.dial(digits).finish() == :menu([id])
}
