// A directory gives back what was packed. The other rules each have a file in tests/.
import ./tests/helpers { refusal_of }

test "names that share their keys keep their own spellings" {
  directory = pack([
    person("Ann", "Carr"),
    person("Bom", "BASS"),
    clinic("Ear, Nose & Throat", ["ENT"]),
    person("José", "de la Peña"),
    person("", "Sukarno"),
  ])

  expect List.filled_by(directory.size(), id => directory.name(id))
    == ["Ann Carr", "Bom BASS", "Ear, Nose & Throat", "José de la Peña", "Sukarno"]
  expect directory.entry(2) == clinic("Ear, Nose & Throat", ["ENT"])
}

test "every entry that can be dialed comes back as it was packed" (
  drawn: List<Entry>,
  search: WordSearch,
) {
  entries = drawn.filter(entry => refusal_of([entry]) is none)
  for word_search in [none, some(search)] {
    directory = pack(entries, word_search)
    expect List.filled_by(directory.size(), id => directory.entry(id)) == entries
  }
}

test "a directory can be empty" { expect pack([]).size() == 0 }
