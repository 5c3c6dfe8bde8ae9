// Names that were read in the wrong encoding, and have � (U+FFFD) where a letter was.
import keypad { BadName, Entry, clinic, person }

// Returns what `pack` says is wrong with the entries, or none if it packs them.
fn refusal_of(entries: [Entry]) -> Text? {
  _ = keypad.pack(entries) catch refusal { return "{refusal}" }
  none
}

fn damage_in(entry: Size, is_alias: Bool = false) -> BadName {
  BadName { entry, flaw: :no_key_for('�'), is_alias }
}

test "a staff list that was read in the wrong encoding is refused" {
  expect refusal_of([clinic("Cardiology"), person("Ana", "Pe�a"), person("Jos�", "Mu�oz")])
    == "entry 1 has a name with � (U+FFFD), which no key stands for"
}

test "a damaged given name or clinic's name is refused" {
  expect keypad.pack([each(person("Jos�", "Muñoz"), clinic("Cl�nica Norte"))]) fails damage_in(0)
}

test "one damaged name is refused, though the entry's other name is whole" {
  (entry, is_alias) = each(
    (person("Ana", "Peña", [:person("Anita", "Pe�a")]), true),
    (person("Ana", "Pe�a", [:person("Ana", "Pena")]), false),
  )

  expect keypad.pack([clinic("Cardiology"), entry]) fails damage_in(1, is_alias)
}

test "a name that's all damage is refused for that, and not for having nothing to dial" {
  expect keypad.pack([clinic("��")]) fails damage_in(0)
  expect refusal_of([clinic("&")]) == "entry 0 has a name with no letters or digits"
}

test "the first entry at fault is named, whether it's damaged or has a letter with no key" {
  beta = clinic("β-Cell Clinic", ["Beta Cell Clinic"])
  ana = person("Ana", "Pe�a")
  expect keypad.pack([clinic("Cardiology"), beta, ana]) fails BadName {
    entry: 1,
    flaw: :no_key_for('β'),
    is_alias: false,
  }

  expect keypad.pack([clinic("Cardiology"), ana, beta]) fails damage_in(1)
}

test "an entry with several faults is refused for the first" {
  (entry, letter) = each(
    (clinic("β-Cl�nica"), 'β'),
    (clinic("Cl�nica β"), '�'),
    (person("Jos�", "王"), '�'),
    (clinic("β-Cell", ["Cl�nica"]), 'β'),
  )

  expect keypad.pack([entry]) fails BadName { entry: 0, flaw: :no_key_for(letter), is_alias: false }
}

test "the same staff are found when their names are whole" {
  directory = keypad.pack([clinic("Cardiology"), person("Ana", "Peña"), person("José", "Muñoz")])
  expect directory.dial("7362262").answer() == :menu([1]) and directory.name(1) == "Ana Peña"
  expect directory.dial("68669").answer() == :menu([2])
}

test "other damage is packed as it's written" {
  entry = person("Ana", each("Pe?a", "PeÃ±a"))
  expect keypad.pack([entry]).entry(0) == entry
}
