// A slow directory that follows the spec's words, with no tree and none of the package's logic.
import keypad { Answer, Entry, Name }

// For each entry, every string of digits that spells one of its names in full.
pub type Model { spellings: List<List<Text>> }

pub fn Model.new(entries: [Entry]) -> Model { Model { spellings: entries.map(spellings_of) } }

pub fn spellings_of(entry: Entry) -> List<Text> {
  ([entry.name] + entry.aliases).flat_map(ways_to_dial)
}

fn ways_to_dial(name: Name) -> List<Text> {
  match name {
    :clinic(text) => [digits_for(text)]
    :person(given, surname) => [digits_for(given + surname), digits_for(surname + given)]
  }
}

const keys: [Str; 10] = ["0", "1", "2abc", "3def", "4ghi", "5jkl", "6mno", "7pqrs", "8tuv", "9wxyz"]

// The model only knows these letters and digits beyond ASCII, and skips any other character.
const plain_forms: List<(Text, Text)> = [
  ("é", "e"),
  ("É", "e"),
  ("ñ", "n"),
  ("Ł", "l"),
  ("ữ", "u"),
  ("ß", "ss"),
  ("Æ", "ae"),
  ("þ", "th"),
  ("𝟕", "7"),
]

fn digits_for(text: Str) -> Text {
  var plain = text.lower_ascii()
  for (written, dialed) in plain_forms { plain = plain.replace(written, dialed) }
  plain.bytes.filter_map(c => keys.find_where(key => key.has(c))).map(n => "{n}").join("")
}

fn starts_with(spelling: Str, dialed: Str, wrong_digits: Int) -> Bool {
  if spelling.size < dialed.size { return false }
  var differences = 0
  for i in 0..dialed.size { differences += Int(spelling[i] != dialed[i]) }
  differences == wrong_digits
}

// Returns the entries that match with exactly that many wrong digits.
pub fn Model.matches(self, dialed: Str, wrong_digits: Int) -> List<Int> {
  List
    .filled_by(@spellings.size, id => id)
    .filter(id => @spellings[id].any(spelling => starts_with(spelling, dialed, wrong_digits)))
}

// Tries every way to go on that leaves a match.
fn Model.can_separate(self, dialed: Str, wrong_digits: Int) -> Bool {
  now = @matches(dialed, wrong_digits)
  for spelling in @spellings.flatten() {
    if not starts_with(spelling, dialed, wrong_digits) { continue }
    for end in dialed.size..=spelling.size {
      if @matches(dialed + spelling[dialed.size..end], wrong_digits) != now { return true }
    }
  }

  false
}

fn Model.wrong_digits(self, dialed: Str) -> Int {
  if @matches(dialed, 0).is_empty() { 1 } else { 0 }
}

pub fn Model.answer(self, dialed: Str, menu_size: Int) -> Answer {
  wrong_digits = @wrong_digits(dialed)
  is_too_many = @matches(dialed, wrong_digits).size > menu_size
  if is_too_many and @can_separate(dialed, wrong_digits) { :listen } else { @finish(dialed) }
}

pub fn Model.finish(self, dialed: Str) -> Answer {
  wrong_digits = @wrong_digits(dialed)
  ids = @matches(dialed, wrong_digits).sorted_by(id => {
    not @spellings[id].any(
      spelling => spelling.size == dialed.size and starts_with(spelling, dialed, wrong_digits)
    )
  })

  if ids.is_empty() {
    :no_match
  } else if wrong_digits == 0 {
    :menu(ids)
  } else {
    :near_misses(ids)
  }
}
