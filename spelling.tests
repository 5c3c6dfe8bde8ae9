fn split(name: Name) -> Spelling {
  var spelling = Spelling.new()
  spelling.split(name)
  spelling
}

fn rejoined(spelling: Spelling) -> Name? { join(spelling.keys, spelling.slots, spelling.shape) }

test "the parts of a name, worked by hand" {
  spelling = split(:person("Liz", "O'Bé"))
  expect spelling.keys == [5, 4, 9, 6, 2, 3] and spelling.surname_at == 3
  expect spelling.slots == [0b10_11_10_10, 0b01_01]
  expect spelling.shape == concat(["Aaa", [surname_follows], "A'Aé", [unprinted_key]])
}

test "a digit in a name is dialed as itself" {
  expect split(:clinic("Ward 10-B")).keys == [9, 2, 7, 3, 1, 0, 2]
}

test "an accent is dialed alike whether or not it's a separate character" {
  expect split(:clinic("Jose\u{301}")).keys == split(:clinic("José")).keys
}

test "a name that can't be dialed is refused" {
  expect split(:clinic("")) fails :nothing_to_dial
  expect split(:person("-", " ")) fails :nothing_to_dial
  expect split(:person("Wei", "王")) fails :no_key_for('王')
}

test "awkward names come back as they were written" {
  names: List<Name> = [
    :clinic(" Ear, Nose & THROAT (4th floor) "),
    :person("Þóra", "Weiß-McÆdam"),
    :person("Keʻala", "van der Zee"),
    :person("", "Sukarno"),
    :person("Teller", ""),
  ]

  for name in names { expect rejoined(split(name)) == name }
}

test "any name that's accepted comes back, whatever was split before it" (names: List<Name>) {
  var spelling = Spelling.new()
  for name in names {
    spelling.split(name) catch _ { continue }
    expect rejoined(spelling) == name
  }
}

test "parts that don't fit together give no name" {
  expect join([], [0], "A") is none and join([2], [], "A") is none and join([2], [0], "") is none
  expect join([1], [0], "A") is none and join([2], [0], [0xa4, 'a']) is none
}
