// Where a minor word has to be dialed, where it can be skipped, and where it can stand for a name.
import keypad { Entry, Name, clinic, person }
import random

import ./generators { crowded_word, phrase, varied_word }
import ./helpers { offered, searchable }
import ./model { spellings_of }

test "a minor word doesn't start a new way, but can be dialed wherever else it falls" {
  entries = [
    clinic("The Center of Sleep"),
    clinic("Ask MD"),
    person("Eva", "de la Cruz"),
    person("Anh", "La"),
  ]
  directory = searchable(entries, ["THE", "of", "Dé la"])
  for (digits, id) in [
    ("843", 0),
    ("2368376375337", 0),
    ("63", 1),
    ("2789382", 2),
    ("33522789", 2),
    ("52264", 3),
  ] {
    expect directory.dial(digits).answer() == :menu([id])
  }

  expect directory.dial("52382").answer() is :no_match

  with_none = searchable(entries)
  expect with_none.dial("63").answer() == :menu([0, 1])
  expect with_none.dial("52382").answer() == :menu([2])
}

test "an item that would be refused as a name is ignored, and the directory is still packed" {
  expect searchable([clinic("Eye Care")], ["care 王", "�", ""]).dial("2273").answer() == :menu([0])
}

// Titles, degrees and other minor words in a person's name.

test "a person is found without the minor words at either end of a name, or at both" {
  entries = [person("Dr. Mary Ann", "Smith"), person("Jan", "van der Berg, MD, PhD")]
  directory = searchable(entries, ["dr", "md", "phd", "van der"])
  for (digits, id) in [
    ("627926676484", 0),    // MARYANNSMITH
    ("764846279266", 0),    // SMITHMARYANN
    ("37627926676484", 0),  // DRMARYANNSMITH
    ("8263372374526", 1),   // VANDERBERGJAN
    ("237463743526", 1),    // BERGMDPHDJAN
    ("2374526", 1),         // BERGJAN
  ] {
    expect directory.dial(digits).answer() == :menu([id])
  }

  // DRSMITH, DERBERGJAN and MDJAN
  expect directory.dial(each("3776484", "3372374526", "63526")).answer() is :no_match
  expect searchable(entries, []).dial("627926676484").answer() is :no_match
}

test "a name without its title is ordered and limited like any other way by word" {
  entries = [
    person("Dr. Mary Ann", "Smith, MD"),
    person("Mary Ann", "Smithson"),
    person("Mary Ann", "Smith"),
    person("Prof. Mary Ann", "Smithers"),
  ]
  directory = searchable(entries, ["dr", "md", "prof"])
  call = directory.dial("627926676484")
  expect call.match_count() == 4 and call.answer() == :menu([2, 1, 0, 3])
  expect directory.dial("627926676481").answer() == :near_misses([2, 1, 0, 3])

  limited = directory.dial("627926676484", menu_size: 2, longest_menu: 2)
  expect limited.finish() == :menu([2, 1, 0]) and limited.left_out(limited.finish()) == 1
}

test "an alias is found without its title" {
  entry = person("Polly", "Jones", [:person("Dr. Mary Ann", "Smith")])
  expect searchable([entry], ["dr"]).dial("627926676484").answer() == :menu([0])
}

test "a person with no surname is found without their title, but only a clinic's words go round" {
  directory = searchable([person("Dr. Red Cloud", "")], ["dr"])
  expect directory.dial(each("73325683", "25683")).answer() == :menu([0])  // REDCLOUD and CLOUD
  expect directory.dial("25683733").answer() is :no_match                  // CLOUDRED
  expect searchable([clinic("Dr. Red Cloud")], ["dr"]).dial("25683733").answer() == :menu([0])
}

test "a minor word in the middle of a surname can't be skipped" {
  directory = searchable([person("Ana", "Ortega y Gasset")], ["y"])
  expect directory.dial("6783429427738262").answer() == :menu([0])  // ORTEGAYGASSETANA
  expect directory.dial("427738262").answer() == :menu([0])         // GASSETANA
  expect directory.dial("678342427738262").answer() is :no_match    // ORTEGAGASSETANA
}

// The directory has the titles and degrees, and the caller only knows the name.
test "no minor title or degree hides a person's whole name, in either order" (seed: u32) {
  var rng = random.new(seed)
  words = List.filled_by(4, _ => "{crowded_word(edit rng)}{varied_word(edit rng)}")
  given = "{words[0]} {phrase(edit rng, words)}"
  surname = "{phrase(edit rng, words)} {words[1]}"
  titles = ["", "Dr. ", "Prof. Dr. "][rng.below(3)]
  degrees = ["", ", R.N.", " (RN, PhD)"][rng.below(3)]
  written = Name.person(titles + given, surname + degrees)

  entries = [Entry { name: written }, person("Al", "Ng", [written])]
  directory = searchable(entries, ["dr prof", "rn phd"])
  for digits in spellings_of(person(given, surname)) {
    expect offered(directory.dial(digits, menu_size: 1, longest_menu: 1).finish()).sorted()
      == [0, 1]
    expect directory.dial(digits).match_count() == 2
  }
}

// Minor words in a clinic's name.

test "a caller can add the site to a department, with or without the minor word between them" {
  sites = ["Lakeside", "North", "East", "Riverside", "Hilltop", "West"]
  directory = searchable(sites.map(site => clinic("{site} Cardiology Clinic")), ["clinic"])
  call = directory.dial("2273465649")  // CARDIOLOGY
  expect call.answer() == :listen and call.match_count() == 6

  // CARDIOLOGYL, CARDIOLOGYLA and CARDIOLOGYCLINICL
  for digits in ["22734656495", "227346564952", "22734656492546425"] {
    expect directory.dial(digits).answer() == :menu([0])
  }

  expect directory.dial("22734656495153").answer() == :near_misses([0])
}

test "a clinic is dialed with all of its minor words or with none" {
  entries = [clinic("The Center of Sleep Medicine"), clinic("The Clinic")]
  directory = searchable(entries, ["the", "of", "clinic"])
  for (digits, id) in [
    ("23683775337", 0),          // CENTERSLEEP
    ("6334246323683775337", 0),  // MEDICINECENTERSLEEP
    ("2368376375337", 0),        // CENTEROFSLEEP
    ("843254642", 1),            // THECLINIC
  ] {
    expect directory.dial(digits).answer() == :menu([id])
  }

  // THECENTERSLEEP and CLINIC
  expect directory.dial(each("84323683775337", "254642")).answer() is :no_match
}

test "a clinic's alias is dialed in full without its minor words, so no limit leaves it out" {
  entries = [clinic("North Eye Surgery"), clinic("Optics", ["The Eye Clinic"])]
  directory = searchable(entries + [entries[1]], ["the", "clinic"])
  expect directory.dial("393").answer() == :menu([1, 2, 0])
  expect directory.dial("393", menu_size: 1, longest_menu: 1).finish() == :menu([1, 2])
}

// Names that are also minor words.

test "a surname that's also a degree is found, if it has no other word that could be the name" {
  directory = searchable([person("Mary", "Do, MD"), person("Mary", "Smith, DO")], ["D.O.", "M.D."])
  expect directory.dial(each("366279", "636279")).answer() == :menu([0])  // DOMARY and MDMARY
  expect directory.dial("764846279").answer() == :menu([1])               // SMITHMARY
}

test "any word stands for an alias's given name if all of them are minor" {
  directory = searchable([person("Polly", "Jones", [:person("Dr. Van", "Tran")])], ["dr", "van"])
  expect directory.dial("8268726").answer() == :menu([0])  // VANTRAN
}

test "a surname alone doesn't dial a person in full, even if their given name is minor" {
  people = [person("Ann", "Smithson"), person("Dr.", "Smith")]
  directory = searchable(people, ["dr"])
  call = directory.dial("76484", menu_size: 1, longest_menu: 1)  // SMITH
  expect call.match_count() == 2
  expect call.finish() == :menu([0]) and call.left_out(call.finish()) == 1
  expect directory.dial("7648437", menu_size: 1, longest_menu: 1).answer() == :menu([1])  // SMITHDR
}

test "a minor word doesn't stand for a surname that has a word which isn't minor" {
  directory = searchable([person("Mary", "Nguyen Do")], ["D.O.", "M.D."])
  expect directory.dial("366279").answer() is :no_match  // DOMARY
}

test "a surname's last word is skipped with its degree if both are minor, so it needs an alias" {
  degrees: List<Text> = ["D.O.", "M.D."]
  directory = searchable([person("Mary", "Nguyen Do, MD")], degrees)
  expect directory.dial("6489366279").answer() == :menu([0])   // NGUYENMARY
  expect directory.dial("648936366279").answer() is :no_match  // NGUYENDOMARY

  with_alias = person("Mary", "Nguyen Do, MD", [:person("Mary", "Nguyen Do")])
  expect searchable([with_alias], degrees).dial("648936366279").answer() == :menu([0])
}

test "no list of minor words leaves a person without one word of each name to dial" (seed: u32) {
  var rng = random.new(seed)
  given = List.filled_by(1 + rng.below(3), _ => crowded_word(edit rng))
  surname = List.filled_by(1 + rng.below(3), _ => crowded_word(edit rng))
  minor_words = (given + surname).filter(_ => rng.chance(0.7))

  entry = person(given.join(" "), surname.join(" "))
  directory = searchable([entry], minor_words)
  expect any first in given {
    any last in surname {
      spellings_of(person(first, last)).all(digits => directory.dial(digits).answer() == :menu([0]))
    }
  }
}
