// Whether word search adds just these ways, in any order. They have spaces between them.
fn adds(name: Name, spelled: Str, minor_words: [Text] = []) -> Bool {
  minor = MinorWords(words.WordSearch { minor_words })
  list_ways_by_word(name, minor).sorted()
    == words.split(spelled).map(way => list_keys_of_words([way])).sorted()
}

test "letters are dialed by their keys, and digits as themselves" {
  expect list_ways_by_word(:clinic("Ward 10"), MinorWords(words.WordSearch {}))
    == [[1, 0, 9, 2, 7, 3]]
}

test "a clinic is dialed from any later word, and on through the words before it" {
  expect adds(:clinic("North Heart Center"), "HEARTCENTERNORTH CENTERNORTHHEART")
}

test "a person is dialed by one word of either name, in either order" {
  expect adds(:person("John A.", "Smith"), "JOHNSMITH SMITHJOHN ASMITH SMITHA")
  expect adds(:person("A D", "G-J"), "ADG GAD ADJ JAD AGJ GJA AG GA AJ JA DGJ GJD DG GD DJ JD")
}

// The two orders then have the same keys.
test "a person with one name is dialed by any word of it" {
  name = each(Name.person("", "Red Cloud"), Name.person("Red Cloud", "-"))
  expect adds(name, "RED RED CLOUD CLOUD")
}

test "names of one word gain nothing" {
  expect adds(each(Name.clinic("E.N.T."), Name.person("Sean", "O'Neill")), "")
}

test "a minor word doesn't start a clinic, which is dialed with all of them or with none" {
  expect adds(
    :clinic("The Center of Sleep"),
    "CENTEROFSLEEPTHE SLEEPTHECENTEROF CENTERSLEEP SLEEPCENTER",
    ["the", "of"],
  )
  expect adds(:clinic("The Clinic"), "", ["the", "clinic"])
}

test "a minor word doesn't stand in for a longer name, but can be a whole one" {
  expect adds(:person("Eva", "de la Cruz"), "EVACRUZ CRUZEVA", ["de la"])
  expect adds(:person("Anh Thu", "La"), "ANHLA LAANH THULA LATHU", ["de la"])
}

test "any word stands in for a name whose words are all minor" {
  whole = "JODELA DELAJO ALDELA DELAAL"
  by_de = "JOALDE DEJOAL JODE DEJO ALDE DEAL"
  by_la = "JOALLA LAJOAL JOLA LAJO ALLA LAAL"
  expect adds(:person("Jo Al", "De La"), "{whole} {by_de} {by_la}", ["de la"])
}

test "a name is dialed without its first minor words, its last or both, and no way is added twice" {
  expect adds(:person("Dr. Jo", "Li MD"), "DRJOLI LIDRJO JOLIMD LIMDJO JOLI LIJO", ["dr md"])
  expect adds(:person("A", "de G y J MD"), "AG GA AJ JA AGYJMD GYJMDA ADEGYJ DEGYJA AGYJ GYJA", [
    "de y md",
  ])
}
