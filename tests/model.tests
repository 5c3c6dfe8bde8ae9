// A slow directory that follows the spec's words, with no tree and none of the package's logic.
import keypad { Answer, Entry, Name, WordSearch }

// For each entry, every string of digits that dials it in full. `whole_names` has just those that
// don't need word search.
pub type Model { pub readonly spellings: List<List<Text>>, whole_names: List<List<Text>> }

pub fn Model.new(entries: [Entry], word_search: WordSearch? = none) -> Model {
  whole_names = entries.map(spellings_of)
  search = word_search else return Model { spellings: whole_names, whole_names }
  minor =
    search.minor_words.filter(item => not item.contains("王")).flat_map(item => words_in(item))
  spellings = entries.map(entry => {
    spellings_of(entry) + ([entry.name] + entry.aliases).flat_map(name => ways_by_word(name, minor))
  })

  Model { spellings, whole_names }
}

pub fn spellings_of(entry: Entry) -> List<Text> {
  ([entry.name] + entry.aliases).flat_map(ways_to_dial)
}

fn ways_to_dial(name: Name) -> List<Text> {
  match name {
    :clinic(text) => [digits_for(text)]
    :person(given, surname) => [digits_for(given + surname), digits_for(surname + given)]
  }
}

fn ways_by_word(name: Name, minor: [Text]) -> List<Text> {
  var ways = List<Text>()
  match name {
    :clinic(text) => {
      var words = words_in(text), major = words.filter(word => not minor.has(word))
      for _ in 1..words.size {
        rotate(edit words)
        if not minor.has(words[0]) { ways.push(digits_for(words.join(""))) }
      }

      for _ in 0..major.size {
        ways.push(digits_for(major.join("")))
        rotate(edit major)
      }
    }
    :person(given, surname) => for first in forms_of(given, minor) {
      for last in forms_of(surname, minor) { ways.append(ways_to_dial(:person(first, last))) }
    }
  }

  ways
}

fn rotate(edit words: List<Text>) {
  first = words.remove(0)
  words.push(first)
}

fn forms_of(text: Str, minor: [Text]) -> List<Text> {
  words = words_in(text)
  major = words.filter(word => not minor.has(word))
  if major.is_empty() { return words + ["{text}"] }

  no_start = without_start(words, minor)
  runs = [words, no_start, without_end(words, minor), without_end(no_start, minor)]
  Set.of(major + runs.map(run => run.join(""))).keys()
}

fn without_start(take words: List<Text>, minor: [Text]) -> List<Text> {
  while minor.has(words[0]) { _ = words.remove(0) }
  words
}

fn without_end(words: [Text], minor: [Text]) -> List<Text> {
  without_start(words.reversed(), minor).reversed()
}

// The model only knows these dividers, and only knows 王 as a reason to refuse a minor word.
fn words_in(text: Str) -> List<Text> {
  var spaced = "{text}"
  for divider in "\t\u{a0}-–/&+,()".chars { spaced = spaced.replace("{divider}", " ") }
  spaced.split(' ').map(piece => plain_form(piece)).filter(word => not word.is_empty())
}

const keys: [Str; 10] = ["0", "1", "2abc", "3def", "4ghi", "5jkl", "6mno", "7pqrs", "8tuv", "9wxyz"]

// The model only knows these letters and digits beyond ASCII, and skips any other character.
const plain_forms: List<(Text, Text)> = [
  ("é", "e"),
  ("É", "e"),
  ("ñ", "n"),
  ("Ł", "l"),
  ("ữ", "u"),
  ("ß", "ss"),
  ("Æ", "ae"),
  ("þ", "th"),
  ("𝟕", "7"),
]

fn plain_form(text: Str) -> Text {
  var plain = text.lower_ascii()
  for (written, dialed) in plain_forms { plain = plain.replace(written, dialed) }
  plain.bytes.filter(c => c.is_letter() or c.is_digit()).utf8_lossy()
}

fn digits_for(text: Str) -> Text {
  plain_form(text).bytes
    .filter_map(c => keys.find_where(key => key.has(c)))
    .map(n => "{n}")
    .join("")
}

fn starts_with(spelling: Str, dialed: Str, wrong_digits: Int) -> Bool {
  if spelling.size < dialed.size { return false }
  var differences = 0
  for i in 0..dialed.size { differences += Int(spelling[i] != dialed[i]) }
  differences == wrong_digits
}

// Returns the entries that match with exactly that many wrong digits.
pub fn Model.matches(self, dialed: Str, wrong_digits: Int) -> List<Int> {
  List
    .filled_by(@spellings.size, id => id)
    .filter(id => @spellings[id].any(spelling => starts_with(spelling, dialed, wrong_digits)))
}

// Tries every way to go on that leaves a match.
fn Model.can_separate(self, dialed: Str, wrong_digits: Int) -> Bool {
  now = @matches(dialed, wrong_digits)
  for spelling in @spellings.flatten() {
    if not starts_with(spelling, dialed, wrong_digits) { continue }
    for end in dialed.size..=spelling.size {
      if @matches(dialed + spelling[dialed.size..end], wrong_digits) != now { return true }
    }
  }

  false
}

fn Model.wrong_digits(self, dialed: Str) -> Int {
  if @matches(dialed, 0).is_empty() { 1 } else { 0 }
}

pub fn Model.answer(self, dialed: Str, menu_size: Int) -> Answer {
  wrong_digits = @wrong_digits(dialed)
  is_too_many = @matches(dialed, wrong_digits).size > menu_size
  if is_too_many and @can_separate(dialed, wrong_digits) { :listen } else { @finish(dialed) }
}

pub fn Model.finish(self, dialed: Str) -> Answer {
  wrong_digits = @wrong_digits(dialed)
  ids = @matches(dialed, wrong_digits).sorted_by(id => {
    is_old = @whole_names[id].any(spelling => starts_with(spelling, dialed, wrong_digits))
    ways = if is_old { @whole_names[id] } else { @spellings[id] }
    is_in_full = ways.any(way => way.size == dialed.size and starts_with(way, dialed, wrong_digits))
    (not is_old, not is_in_full)
  })

  if ids.is_empty() {
    :no_match
  } else if wrong_digits == 0 {
    :menu(ids)
  } else {
    :near_misses(ids)
  }
}

// Returns what a limit makes of an answer to those digits, and how many matches it leaves out.
pub fn Model.limited(
  self,
  whole: Answer,
  dialed: Str,
  menu_size: Int,
  limit: Int,
) -> (Answer, Int) {
  :menu(ids) = whole else return (whole, 0)
  var kept = List<Int>(), left_out = 0
  for at, id in ids {
    if at < limit or at < menu_size or @spellings[id].has(dialed) {
      kept.push(id)
    } else {
      left_out += 1
    }
  }

  (:menu(kept), left_out)
}
