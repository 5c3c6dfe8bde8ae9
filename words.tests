fn text_of(word: Word) -> Text { word.map(byte => "{Char(byte)}").join("") }

fn divided(text: Str) -> Text { split(text).map(word => text_of(word)).join(" ") }

test "a word is its plain letters and digits" {
  expect divided("María Elena García-López") == "maria elena garcia lopez"
  expect divided("Ward Ⅱ (East)") == "ward ii east"
  expect divided("O'Neill E.N.T. Straße ½") == "oneill ent strasse 12"
}

test "a piece with nothing to dial isn't a word" {
  expect split(each("", " ", "-- № .")).is_empty()
  expect divided(" Clinic  № 3 ™, ") == "clinic 3"
}

fn is_in(ranges: [Int], code: Int) -> Bool {
  ranges.chunks(2).any(range => range[0] <= code <= range[1])
}

test "white space, dashes and six other characters divide words, and nothing else does" {
  set_time_limit(120s)
  spaces = try unicode.property_ranges("White_Space")
  dashes = try unicode.category_ranges("Pd")
  for code in 0..=0x10ffff {
    character = Char.of(u32(code)) else continue
    divides = is_in(spaces, code) or is_in(dashes, code) or "/&+,()".chars.has(character)
    expect split("a{character}z").size == 1 + Int(divides)
  }
}

fn minor_ones(text: Str, minor_words: [Text]) -> Text {
  minor = MinorWords(WordSearch { minor_words })
  split(text).filter(word => minor.has(word)).map(word => text_of(word)).join(" ")
}

test "minor words are compared by their plain letters, and not by their keys" {
  expect minor_ones("The O.F. MD 63 DE Là Dela Theo", ["THE", "of", "Dé la"]) == "the of de la"
}

test "an item that would be refused as a name makes none of its words minor" {
  expect minor_ones("of the de", [each("of 王", "o�f", "of β-de", "--", ""), "the"]) == "the"
}
