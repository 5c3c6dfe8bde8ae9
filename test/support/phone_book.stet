// Says what a call should answer, from a sorted list of every way to dial every name. It shares no
// logic with the package, and unlike tests/model.tests, it's quick enough for a million entries.
import keypad { Answer, Entry, Name }

import /bench/invented

type Line { digits: Text, id: Int, is_by_word: Bool = false }

pub type PhoneBook { lines: List<Line> }

pub fn PhoneBook.new(entries: [Entry], has_word_search: Bool) -> PhoneBook {
  var lines = List<Line>()
  for id, entry in entries {
    for digits in ways_to_dial(entry) { lines.push(Line { digits, id }) }
    if not has_word_search { continue }
    for digits in ways_by_word(entry) { lines.push(Line { digits, id, is_by_word: true }) }
  }

  lines.sort_with((a, b) => a.digits < b.digits)
  PhoneBook { lines }
}

pub fn ways_to_dial(entry: Entry) -> List<Text> {
  var ways = List<Text>()
  for name in [entry.name] + entry.aliases {
    ways.push(invented.digits_of(name))
    if name is :person(given, surname) {
      ways.push(invented.digits_of(Name.person(surname, given)))
    }
  }

  ways
}

pub const minor_word = "Clinic"

// The words of an invented name only have spaces or hyphens between them.
pub fn ways_by_word(entry: Entry) -> List<Text> {
  var ways = List<Text>()
  for name in [entry.name] + entry.aliases {
    match name {
      :clinic(text) => {
        for at, byte in text.bytes {
          if byte != ' ' or text[at..].words().first() == minor_word { continue }
          ways.push(invented.digits_of(Name.clinic(text[at..] + text[..at])))
        }

        major = text.words().filter(word => word != minor_word)
        if major.size == text.words().count() { continue }
        for at in 0..major.size {
          ways.push(invented.digits_of(Name.clinic((major[at..] + major[..at]).join(""))))
        }
      }
      :person(given, surname) => for first in given.split(' ').list() + [given[..]] {
        for last in surname.split('-').list() + [surname[..]] {
          if first == given and last == surname { continue }
          ways.append(ways_to_dial(keypad.person(first, last)))
        }
      }
    }
  }

  ways
}

fn PhoneBook.starting_with(self, digits: Str) -> [Line] {
  from self

  rest = @lines[@lines.partition_point(line => line.digits < digits)..]
  rest[..rest.partition_point(line => line.digits.starts_with(digits))]
}

// Returns the digits if they start a name, or else each change of one digit that does.
fn PhoneBook.readings(self, dialed: Str) -> List<Text> {
  if not @starting_with(dialed).is_empty() { return [dialed] }

  var readings = List<Text>()
  for at in 0..dialed.size {
    for digit in 0..10 { readings.push("{dialed[..at]}{digit}{dialed[at + 1..]}") }
  }

  readings.filter(reading => not @starting_with(reading).is_empty())
}

fn PhoneBook.matches(self, readings: [Text], more: Str) -> List<Int> {
  var ids = readings.flat_map(reading => @starting_with(reading + more).map(line => line.id))
  ids.sort()
  ids.dedup()
  ids
}

// Tries spelling each matching name to its end.
fn PhoneBook.can_separate(self, readings: [Text], count: Int) -> Bool {
  readings.any(reading => {
    @starting_with(reading).any(line => {
      rest = line.digits[reading.size..]
      not rest.is_empty() and @matches(readings, rest).size < count
    })
  })
}

pub data Expected { match_count: Int, answer: Answer, finish: Answer }

pub fn PhoneBook.expected(self, dialed: Str, menu_size: Int) -> Expected {
  readings = @readings(dialed)
  lines = readings.flat_map(reading => {
    @starting_with(reading).map(line => (line.is_by_word, line.digits != reading, line.id))
  })

  ids = Set.of(lines.sorted().map(line => line.2)).keys()
  is_exact = readings.has(dialed)
  finish: Answer = if ids.is_empty() {
    :no_match
  } else if is_exact {
    :menu(ids)
  } else {
    :near_misses(ids)
  }

  should_listen = ids.size > menu_size and @can_separate(readings, ids.size)
  Expected {
    match_count: if is_exact { ids.size } else { 0 },
    answer: if should_listen { :listen } else { finish },
    finish,
  }
}
