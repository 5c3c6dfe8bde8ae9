// Which names `pack` refuses, and what a refusal tells whoever has to correct the directory.
import keypad { BadName, Entry, Name, WordSearch, clinic, person }
import unicode

import ./helpers { characters_in, refusal_of }

fn message_for(entries: [Entry]) -> Text? { "{try refusal_of(entries)}" }

// Letters with no key.

test "every letter of another script is refused, and none is dropped" {
  set_time_limit(120s)
  for letter in characters_in(each("LC", "Lo")) {
    if unicode.script(letter) is :latin | :common { continue }
    refusal = BadName { entry: 0, flaw: :no_key_for(letter) }
    expect refusal_of([clinic("A{letter}Z")]) == refusal
  }
}

test "one letter with no key stops the directory, though the entry has a name that can be dialed" {
  letter = each('β', 'ʔ', 'ꞌ')
  (entry, is_alias) =
    each((clinic("A{letter}Z", ["AZ"]), false), (clinic("AZ", ["A{letter}Z"]), true))
  expect keypad.pack([clinic("Eyes"), entry]) fails BadName {
    entry: 1,
    flaw: :no_key_for(letter),
    is_alias,
  }
}

// Names that were read in the wrong encoding, and have � (U+FFFD) where a letter was.

fn damage_in(entry: Size, is_alias: Bool = false) -> BadName {
  BadName { entry, flaw: :no_key_for('�'), is_alias }
}

test "a staff list that was read in the wrong encoding is refused" {
  expect message_for([clinic("Cardiology"), person("Ana", "Pe�a"), person("Jos�", "Mu�oz")])
    == "entry 1 has a name with � (U+FFFD), which no key stands for"
}

test "a damaged given name or clinic's name is refused" {
  expect keypad.pack([each(person("Jos�", "Muñoz"), clinic("Cl�nica Norte"))]) fails damage_in(0)
}

test "one damaged name is refused, though the entry's other name is whole" {
  (entry, is_alias) = each(
    (person("Ana", "Peña", [:person("Anita", "Pe�a")]), true),
    (person("Ana", "Pe�a", [:person("Ana", "Pena")]), false),
  )

  expect keypad.pack([clinic("Cardiology"), entry]) fails damage_in(1, is_alias)
}

test "the same staff are found when their names are whole" {
  directory = keypad.pack([clinic("Cardiology"), person("Ana", "Peña"), person("José", "Muñoz")])
  expect directory.dial("7362262").answer() == :menu([1]) and directory.name(1) == "Ana Peña"
  expect directory.dial("68669").answer() == :menu([2])
}

test "other damage is packed as it's written" {
  entry = person("Ana", each("Pe?a", "PeÃ±a"))
  expect keypad.pack([entry]).entry(0) == entry
}

// Word search makes no difference.

test "word search refuses the same names" {
  expect keypad.pack([clinic("Eye Care"), clinic("Ward 王")], WordSearch {}) fails BadName {
    entry: 1,
    flaw: :no_key_for('王'),
    is_alias: false,
  }

  expect keypad.pack([clinic("Eye Care", ["- / -"])], WordSearch {}) fails BadName {
    entry: 0,
    flaw: :nothing_to_dial,
    is_alias: true,
  }
}

test "word search changes no refusal" (entries: List<Entry>, search: WordSearch) {
  expect refusal_of(entries, search) == refusal_of(entries)
}

// Which of several faults is given.

test "the first entry at fault is named, whether it's damaged or has a letter with no key" {
  beta = clinic("β-Cell Clinic", ["Beta Cell Clinic"])
  ana = person("Ana", "Pe�a")
  expect keypad.pack([clinic("Cardiology"), beta, ana]) fails BadName {
    entry: 1,
    flaw: :no_key_for('β'),
    is_alias: false,
  }

  expect keypad.pack([clinic("Cardiology"), ana, beta]) fails damage_in(1)
}

test "an entry with several faults is refused for the first" {
  (entry, letter) = each(
    (clinic("β-Cl�nica"), 'β'),
    (clinic("Cl�nica β"), '�'),
    (person("Jos�", "王"), '�'),
    (clinic("β-Cell", ["Cl�nica"]), 'β'),
  )

  expect keypad.pack([entry]) fails BadName { entry: 0, flaw: :no_key_for(letter), is_alias: false }
}

test "a fault in the name is given before one in an alias" {
  expect message_for([clinic("β-Cell", [""])])
    == "entry 0 has a name with β (U+03B2), which no key stands for"
}

test "a name that's all damage is refused for that, and not for having nothing to dial" {
  expect keypad.pack([clinic("��")]) fails damage_in(0)
  expect message_for([clinic("&")]) == "entry 0 has a name with no letters or digits"
}

// What a refusal says.

test "a refusal says which entry is at fault, and why" {
  expect keypad.pack([clinic("Eyes"), clinic("Feet", ["--"])]) fails BadName {
    entry: 1,
    flaw: :nothing_to_dial,
    is_alias: true,
  }

  expect keypad.pack([person("Wei", "王")]) fails BadName {
    entry: 0,
    flaw: :no_key_for('王'),
    is_alias: false,
  }

  expect "{BadName { entry: 3, flaw: :no_key_for('王') }}"
    == "entry 3 has a name with 王 (U+738B), which no key stands for"
}

test "a refusal says when the fault is in an alias" {
  expect message_for([clinic("Cardiology", [""])])
    == "entry 0 has an alias with no letters or digits"
  expect message_for([clinic("Cardiology", ["Heart", "𠮷"])])
    == "entry 0 has an alias with 𠮷 (U+20BB7), which no key stands for"
  expect message_for([clinic("&")]) == "entry 0 has a name with no letters or digits"
}

test "a letter that looks like a plain one is told apart by its code point" {
  expect message_for([clinic("Cardiology"), person("Ann", "Sm\u{456}th")])
    == "entry 1 has a name with \u{456} (U+0456), which no key stands for"
}

// Where a drawn character goes in a name, if it does at all.
type Draft = sound | empty | in_clinic(Char) | in_given_name(Char) | in_surname(Char)

fn name_from(draft: Draft) -> Name {
  match draft {
    :sound => :clinic("Eyes")
    :empty => :clinic("")
    :in_clinic(character) => :clinic("Ward {character}")
    :in_given_name(character) => :person("{character}", "")
    :in_surname(character) => :person("Ann", "Sm{character}th")
  }
}

// The end of the message for a name, going by its flaw when it's packed alone.
fn fault_in(name: Name) -> Text? {
  refusal = try refusal_of([Entry { name }])
  :no_key_for(letter) = refusal.flaw else return "no letters or digits"
  var code = "", rest = Int(letter)
  while rest > 0 or code.size < 4 {
    code = "{Char("0123456789ABCDEF"[rest % 16])}{code}"
    rest /= 16
  }

  "{letter} (U+{code}), which no key stands for"
}

test "every refusal says where the first fault is, and what it is" (drafts: List<[Draft; 3]>) {
  entries = drafts.map(row => Entry { name: name_from(row[0]), aliases: row[1..].map(name_from) })
  var faults = List<Text>()
  for id, entry in entries {
    if fault_in(entry.name) is some(fault) { faults.push("entry {id} has a name with {fault}") }
    for fault in entry.aliases.filter_map(fault_in) {
      faults.push("entry {id} has an alias with {fault}")
    }
  }

  expect message_for(entries) == faults.first()
}
