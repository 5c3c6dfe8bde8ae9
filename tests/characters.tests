// Names with characters beyond ASCII. The proofs don't say which keys those are on.
import keypad { clinic, person }
import unicode

import ./helpers { characters_in }
import ./model { spellings_of }

// Whether a caller presses just these digits for the character, in the middle of a name.
fn is_dialed_as(character: Char, digits: Str) -> Bool {
  directory = keypad.pack([clinic("A{character}Z")])
  directory.dial("2{digits}9").answer() == :menu([0])
    and directory.dial("2{digits}99").answer() is :no_match
}

test "a ward with a Gujarati number is reached by that digit" {
  directory = keypad.pack([clinic("Ward ૩"), clinic("Ward ૪")])
  expect directory.dial("92734").answer() == :menu([1])
}

// Unicode keeps each script's digits together, in order from 0 to 9.
test "a digit of any script is dialed as itself" {
  for at, digit in characters_in("Nd") { expect is_dialed_as(digit, "{at % 10}") }
}

test "a name with a Roman numeral, or a raised or lowered character, is reached as it reads" {
  directory = keypad.pack([
    clinic("Ward Ⅱ East"),
    clinic("Ward Ⅳ East"),
    clinic("O₂ Therapy"),
    person("Ann", "MᶜKay"),
  ])

  (digits, id) = each(("9273443", 0), ("9273483", 1), ("62843", 2), ("62529", 3))
  expect directory.dial(digits).finish() == :menu([id])
}

// A symbol that has a case, such as Ⓐ, is a letter to a caller.
test "every letter or number that has a plain form is dialed as that form is" {
  ringed = characters_in("S").filter(symbol => unicode.is_upper(symbol) or unicode.is_lower(symbol))
  var wrong = ""
  for character in characters_in("L") + characters_in("N") + ringed {
    digits = spellings_of(clinic(unicode.nfkd("{character}")))[0]
    if not digits.is_empty() and not is_dialed_as(character, digits) { wrong.push_char(character) }
  }

  expect wrong == ""
}

test "every space, punctuation mark, separate accent and invisible control is skipped" {
  for character in characters_in(each("Z", "P", "M", "Cc", "Cf")) {
    expect is_dialed_as(character, "")
  }
}

// Symbols that have a case are dialed as letters, and are tested above.
test "every other symbol is skipped, apart from �" {
  for symbol in characters_in("S") {
    if symbol == '�' or unicode.is_upper(symbol) or unicode.is_lower(symbol) { continue }
    expect is_dialed_as(symbol, "")
  }
}

test "a number with no plain form is skipped" { expect is_dialed_as(each('❶', '〇'), "") }

test "a name with a symbol is reached by its other characters" {
  directory = keypad.pack([
    clinic("Labor & Delivery"),
    clinic("Clinic № 3"),
    clinic("Ward ❶"),
    person("Ana", "Pe?a"),
  ])

  (digits, id) = each(("522673", 0), ("2546423", 1), ("9273", 2), ("732262", 3))
  expect directory.dial(digits).answer() == :menu([id])
}

// Text that's copied from a PDF may have either of these for "fi".
test "a private-use character is skipped and read back, while a ligature is dialed as its letters" {
  directory = keypad.pack([clinic("Grif\u{f001}n"), clinic("Grif\u{fb01}n")])
  expect directory.dial("47436").answer() == :menu([0])    // GRIFN
  expect directory.dial("4743346").answer() == :menu([1])  // GRIFFIN
  expect directory.name(0) == "Grif\u{f001}n"
}

test "a name with a rarer accent or hook is reached by its plain letters" {
  directory = keypad.pack([person("Michaɫ", "Nowak"), person("Aⱨmat", "Ⱪadir")])
  expect directory.dial("6424256").answer() == :menu([0])
  expect directory.dial("5234724").answer() == :menu([1])
}
