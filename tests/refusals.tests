// What a refusal tells whoever has to correct the directory.
import keypad { Entry, clinic, person }

fn message_for(entries: [Entry]) -> Text? {
  _ = keypad.pack(entries) catch refusal { return "{refusal}" }
  none
}

test "a refusal says when the fault is in an alias" {
  expect message_for([clinic("Cardiology", [""])])
    == "entry 0 has an alias with no letters or digits"
  expect message_for([clinic("Cardiology", ["Heart", "𠮷"])])
    == "entry 0 has an alias with 𠮷 (U+20BB7), which no key stands for"
  expect message_for([clinic("&")]) == "entry 0 has a name with no letters or digits"
}

test "a fault in the name is given before one in an alias" {
  expect message_for([clinic("β-Cell", [""])])
    == "entry 0 has a name with β (U+03B2), which no key stands for"
}

test "a letter that looks like a plain one is told apart by its code point" {
  expect message_for([clinic("Cardiology"), person("Ann", "Sm\u{456}th")])
    == "entry 1 has a name with \u{456} (U+0456), which no key stands for"
}
