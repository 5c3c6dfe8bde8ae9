test "names that share their keys keep their own spellings" {
  directory = pack([
    person("Ann", "Carr"),
    person("Bom", "BASS"),
    clinic("Ear, Nose & Throat", ["ENT"]),
    person("José", "de la Peña"),
    person("", "Sukarno"),
  ])

  expect List.filled_by(directory.size(), id => directory.name(id))
    == ["Ann Carr", "Bom BASS", "Ear, Nose & Throat", "José de la Peña", "Sukarno"]
  expect directory.entry(2) == clinic("Ear, Nose & Throat", ["ENT"])
}

test "every entry that can be dialed comes back as it was packed" (drawn: List<Entry>) {
  entries = drawn.filter(entry => can_pack(entry))
  directory = pack(entries)
  expect List.filled_by(directory.size(), id => directory.entry(id)) == entries
}

test "word search changes no refusal and no spelling" (entries: List<Entry>, search: WordSearch) {
  expect refusal_of(entries, search) == refusal_of(entries, none)

  packable = entries.filter(entry => can_pack(entry))
  directory = pack(packable, search)
  expect List.filled_by(directory.size(), id => directory.entry(id)) == packable
}

fn refusal_of(entries: [Entry], word_search: WordSearch?) -> BadName? {
  _ = pack(entries, word_search) catch refusal { return refusal }
  none
}

fn can_pack(entry: Entry) -> Bool {
  _ = pack([entry]) catch _ { return false }
  true
}

test "a refusal says which entry is at fault, and why" {
  expect pack([clinic("Eyes"), clinic("Feet", ["--"])]) fails BadName {
    entry: 1,
    flaw: :nothing_to_dial,
    is_alias: true,
  }

  expect pack([person("Wei", "王")]) fails BadName {
    entry: 0,
    flaw: :no_key_for('王'),
    is_alias: false,
  }

  expect "{BadName { entry: 3, flaw: :no_key_for('王') }}"
    == "entry 3 has a name with 王 (U+738B), which no key stands for"
}

test "a directory can be empty" { expect pack([]).size() == 0 }
