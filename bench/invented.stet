// Invents a directory of any size, and the same one each time.
import keypad { Entry, Name }
import random

const openings = "b br c ch d f g gr h j k l m n p r s sh st t v w y z"
const vowels = "a a a e e e i i o o u ai ee ou"
const endings = "n l r s m th son ski ez ton man berg ova na"

type Sounds { openings: List<Str>, vowels: List<Str>, endings: List<Str> }

fn Sounds.word(self, edit rng: random.Rng) -> Text {
  var word = ""
  for _ in 0..=rng.below(2) {
    word.add("{pick(edit rng, @openings)}{pick(edit rng, @vowels)}")
  }

  "{word[..1].upper_ascii()}{word[1..]}{pick(edit rng, @endings)}"
}

// Early items are the likeliest, as some names are far commoner than others.
fn pick<T: Copy>(edit rng: random.Rng, items: [T]) -> T {
  items[rng.below(1 + rng.below(items.size))]
}

// One entry in 20 is a clinic with an alias, and one person in 10 has a former surname.
pub fn entries(count: Size) -> List<Entry> {
  var rng = random.new(1)
  sounds = Sounds {
    openings: openings.words().list(),
    vowels: vowels.words().list(),
    endings: endings.words().list(),
  }

  given_names = List.filled_by(3000, _ => sounds.word(edit rng))
  surnames = List.filled_by(count / 4 + 1, _ => sounds.word(edit rng))
  List.filled_by(count, id => {
    given = pick(edit rng, given_names)
    surname = pick(edit rng, surnames)
    if id % 20 == 0 {
      return keypad.clinic("{surname} Clinic {id % 7}", ["{given} Center"])
    }

    if id % 10 != 1 { return keypad.person(given, surname) }
    keypad.person(given, surname, [Name.person(given, pick(edit rng, surnames))])
  })
}

// The same entries, but one person in three has a middle name, and one in seven a double surname.
pub fn entries_with_longer_names(count: Size) -> List<Entry> {
  var all = entries(count), earlier_given = "Lee", earlier_surname = "Park"
  for id, edit entry in all {
    :person(given, surname) = copy entry.name else continue
    entry.name = :person(
      if id % 3 == 0 { "{given} {earlier_given}" } else { given },
      if id % 7 == 0 { "{surname}-{earlier_surname}" } else { surname },
    )
    earlier_given = given
    earlier_surname = surname
  }

  all
}

// Returns the words that a caller spells for a name, with the surname first.
pub fn words_of(name: Name) -> Text {
  match name {
    :clinic(text) => text
    :person(given, surname) => "{surname} {given}"
  }
}

pub fn digits_of(name: Name) -> Text {
  var digits = ""
  for byte in words_of(name).lower_ascii().bytes {
    if byte.is_digit() { digits.push(byte) }
    if byte.is_letter() { digits.push("22233344455566677778889999"[byte - 'a']) }
  }

  digits
}
