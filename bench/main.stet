// Times directories with as many entries as the argument says, or else 100,000.
import keypad { Digit, Directory, Entry, WordSearch }
import extra/timing

import ./invented

// Dials until the line stops listening, and returns how many presses that took.
fn presses_needed(directory: Directory, digits: Str) -> Int {
  var call = directory.start_call()
  for at, byte in digits.bytes {
    if call.press(Digit(byte - '0')) is not :listen { return at + 1 }
  }

  digits.size
}

fn with_slip(digits: Str, at: Int) -> Text { "{digits[..at]}1{digits[at + 1..]}" }

fn main() -> u8 {
  count = if Env.args().first() is some(argument) { argument.to_int() else 0 } else { 100_000 }
  if count < 1 {
    Log.line("The argument is a number of entries, which is at least 1.")
    return 2
  }

  short = invented.entries(count)
  measure("Short names", short, none)
  measure("Short names, with word search", short, WordSearch {})

  longer = invented.entries_with_longer_names(count)
  measure("Longer names", longer, none)
  measure("Longer names, with word search", longer, WordSearch {})
  0
}

fn measure(title: Str, entries: [Entry], word_search: WordSearch?) {
  Console.print(title)
  count = entries.size
  start = Clock.monotonic()
  directory = keypad.pack(entries, word_search)
  elapsed = Clock.monotonic() - start
  text_size =
    entries.sum(entry => ([entry.name] + entry.aliases).sum(name => invented.words_of(name).size))
  Console.print(
    "Packed {count} entries, with {text_size} bytes of names, into {directory.size_in_bytes()} bytes in {elapsed}"
  )

  ids = List.filled_by(20_000, i => i * 7919 % count)
  right = ids.map(id => invented.digits_of(entries[id].name))
  Console.print(
    "A call takes {F64(right.sum(digits => presses_needed(directory, digits))) / F64(right.size)} presses"
  )

  spelled = timing.inputs(right)
  early_slips = timing.inputs(right.map(digits => with_slip(digits, 0)))
  later_slips = timing.inputs(right.map(digits => with_slip(digits, 3)))
  chosen = timing.inputs(ids)
  report = timing.run((edit bench) => {
    bench.time("a call", spelled, digits => presses_needed(directory, digits))
    bench.time("with digit 1 wrong", early_slips, digits => presses_needed(directory, digits))
    bench.time("with digit 4 wrong", later_slips, digits => presses_needed(directory, digits))
    bench.time("spelling a name", chosen, id => directory.name(id))
  })

  Console.print(report.text() + "\n")
}
