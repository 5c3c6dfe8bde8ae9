// What a refusal tells whoever has to correct the directory.
import keypad { Entry, Name, clinic, person }

fn message_for(entries: [Entry]) -> Text? {
  _ = keypad.pack(entries) catch refusal { return "{refusal}" }
  none
}

test "a refusal says when the fault is in an alias" {
  expect message_for([clinic("Cardiology", [""])])
    == "entry 0 has an alias with no letters or digits"
  expect message_for([clinic("Cardiology", ["Heart", "𠮷"])])
    == "entry 0 has an alias with 𠮷 (U+20BB7), which no key stands for"
  expect message_for([clinic("&")]) == "entry 0 has a name with no letters or digits"
}

test "a fault in the name is given before one in an alias" {
  expect message_for([clinic("β-Cell", [""])])
    == "entry 0 has a name with β (U+03B2), which no key stands for"
}

test "a letter that looks like a plain one is told apart by its code point" {
  expect message_for([clinic("Cardiology"), person("Ann", "Sm\u{456}th")])
    == "entry 1 has a name with \u{456} (U+0456), which no key stands for"
}

// Where a drawn character goes in a name, if it does at all.
type Draft = sound | empty | in_clinic(Char) | in_given_name(Char) | in_surname(Char)

fn name_from(draft: Draft) -> Name {
  match draft {
    :sound => :clinic("Eyes")
    :empty => :clinic("")
    :in_clinic(character) => :clinic("Ward {character}")
    :in_given_name(character) => :person("{character}", "")
    :in_surname(character) => :person("Ann", "Sm{character}th")
  }
}

// The end of the message for a name, going by its flaw when it's packed alone.
fn fault_in(name: Name) -> Text? {
  _ = keypad.pack([Entry { name }]) catch refusal {
    :no_key_for(letter) = refusal.flaw else return "no letters or digits"
    var code = "", rest = Int(letter)
    while rest > 0 or code.size < 4 {
      code = "{Char("0123456789ABCDEF"[rest % 16])}{code}"
      rest /= 16
    }

    return "{letter} (U+{code}), which no key stands for"
  }

  none
}

test "every refusal says where the first fault is, and what it is" (drafts: List<[Draft; 3]>) {
  entries = drafts.map(row => Entry { name: name_from(row[0]), aliases: row[1..].map(name_from) })
  var faults = List<Text>()
  for id, entry in entries {
    if fault_in(entry.name) is some(fault) { faults.push("entry {id} has a name with {fault}") }
    for fault in entry.aliases.filter_map(fault_in) {
      faults.push("entry {id} has an alias with {fault}")
    }
  }

  expect message_for(entries) == faults.first()
}
