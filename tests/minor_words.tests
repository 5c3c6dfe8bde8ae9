// Names that a caller dials without some of their minor words.
import keypad { Directory, Entry, WordSearch, clinic, person }

fn searchable(entries: [Entry], minor_words: [Text]) -> Directory {
  keypad.pack(entries, WordSearch { minor_words })
}

test "a person is found without the minor words at either end of a name, or at both" {
  entries = [person("Dr. Mary Ann", "Smith"), person("Jan", "van der Berg, MD, PhD")]
  directory = searchable(entries, ["dr", "md", "phd", "van der"])
  for (digits, id) in [
    ("627926676484", 0),    // MARYANNSMITH
    ("764846279266", 0),    // SMITHMARYANN
    ("37627926676484", 0),  // DRMARYANNSMITH
    ("8263372374526", 1),   // VANDERBERGJAN
    ("237463743526", 1),    // BERGMDPHDJAN
    ("2374526", 1),         // BERGJAN
  ] {
    expect directory.dial(digits).answer() == :menu([id])
  }

  // DRSMITH, DERBERGJAN and MDJAN
  expect directory.dial(each("3776484", "3372374526", "63526")).answer() is :no_match
  expect searchable(entries, []).dial("627926676484").answer() is :no_match
}

test "a name without its title is ordered and limited like any other way by word" {
  entries = [
    person("Dr. Mary Ann", "Smith, MD"),
    person("Mary Ann", "Smithson"),
    person("Mary Ann", "Smith"),
    person("Prof. Mary Ann", "Smithers"),
  ]
  directory = searchable(entries, ["dr", "md", "prof"])
  call = directory.dial("627926676484")
  expect call.match_count() == 4 and call.answer() == :menu([2, 1, 0, 3])
  expect directory.dial("627926676481").answer() == :near_misses([2, 1, 0, 3])

  limited = directory.dial("627926676484", menu_size: 2, longest_menu: 2)
  expect limited.finish() == :menu([2, 1, 0]) and limited.left_out(limited.finish()) == 1
}

test "an alias is found without its title" {
  entry = person("Polly", "Jones", [:person("Dr. Mary Ann", "Smith")])
  expect searchable([entry], ["dr"]).dial("627926676484").answer() == :menu([0])
}

test "a caller can add the site to a department, with or without the minor word between them" {
  sites = ["Lakeside", "North", "East", "Riverside", "Hilltop", "West"]
  directory = searchable(sites.map(site => clinic("{site} Cardiology Clinic")), ["clinic"])
  call = directory.dial("2273465649")  // CARDIOLOGY
  expect call.answer() == :listen and call.match_count() == 6

  // CARDIOLOGYL, CARDIOLOGYLA and CARDIOLOGYCLINICL
  for digits in ["22734656495", "227346564952", "22734656492546425"] {
    expect directory.dial(digits).answer() == :menu([0])
  }

  expect directory.dial("22734656495153").answer() == :near_misses([0])
}

test "a clinic is dialed with all of its minor words or with none" {
  entries = [clinic("The Center of Sleep Medicine"), clinic("The Clinic")]
  directory = searchable(entries, ["the", "of", "clinic"])
  for (digits, id) in [
    ("23683775337", 0),          // CENTERSLEEP
    ("6334246323683775337", 0),  // MEDICINECENTERSLEEP
    ("2368376375337", 0),        // CENTEROFSLEEP
    ("843254642", 1),            // THECLINIC
  ] {
    expect directory.dial(digits).answer() == :menu([id])
  }

  // THECENTERSLEEP and CLINIC
  expect directory.dial(each("84323683775337", "254642")).answer() is :no_match
}

test "a clinic's alias is dialed in full without its minor words, so no limit leaves it out" {
  entries = [clinic("North Eye Surgery"), clinic("Optics", ["The Eye Clinic"])]
  directory = searchable(entries + [entries[1]], ["the", "clinic"])
  expect directory.dial("393").answer() == :menu([1, 2, 0])
  expect directory.dial("393", menu_size: 1, longest_menu: 1).finish() == :menu([1, 2])
}

test "a surname that's also a degree is found, if it has no other word that could be the name" {
  directory = searchable([person("Mary", "Do, MD"), person("Mary", "Smith, DO")], ["D.O.", "M.D."])
  expect directory.dial(each("366279", "636279")).answer() == :menu([0])  // DOMARY and MDMARY
  expect directory.dial("764846279").answer() == :menu([1])               // SMITHMARY
}

test "any word stands for an alias's given name if all of them are minor" {
  directory = searchable([person("Polly", "Jones", [:person("Dr. Van", "Tran")])], ["dr", "van"])
  expect directory.dial("8268726").answer() == :menu([0])  // VANTRAN
}

test "a minor word doesn't stand for a surname that has a word which isn't minor" {
  directory = searchable([person("Mary", "Nguyen Do")], ["D.O.", "M.D."])
  expect directory.dial("366279").answer() is :no_match  // DOMARY
}

test "a minor word in the middle of a surname can't be skipped" {
  directory = searchable([person("Ana", "Ortega y Gasset")], ["y"])
  expect directory.dial("6783429427738262").answer() == :menu([0])  // ORTEGAYGASSETANA
  expect directory.dial("427738262").answer() == :menu([0])         // GASSETANA
  expect directory.dial("678342427738262").answer() is :no_match    // ORTEGAGASSETANA
}

test "a surname's last word is skipped with its degree if both are minor, so it needs an alias" {
  degrees: List<Text> = ["D.O.", "M.D."]
  directory = searchable([person("Mary", "Nguyen Do, MD")], degrees)
  expect directory.dial("6489366279").answer() == :menu([0])   // NGUYENMARY
  expect directory.dial("648936366279").answer() is :no_match  // NGUYENDOMARY

  with_alias = person("Mary", "Nguyen Do, MD", [:person("Mary", "Nguyen Do")])
  expect searchable([with_alias], degrees).dial("648936366279").answer() == :menu([0])
}

test "a person with no surname is found without their title, but only a clinic's words go round" {
  directory = searchable([person("Dr. Red Cloud", "")], ["dr"])
  expect directory.dial(each("73325683", "25683")).answer() == :menu([0])  // REDCLOUD and CLOUD
  expect directory.dial("25683733").answer() is :no_match                  // CLOUDRED
  expect searchable([clinic("Dr. Red Cloud")], ["dr"]).dial("25683733").answer() == :menu([0])
}

test "an item that would be refused as a name is ignored, and the directory is still packed" {
  expect searchable([clinic("Eye Care")], ["care 王", "�", ""]).dial("2273").answer() == :menu([0])
}
