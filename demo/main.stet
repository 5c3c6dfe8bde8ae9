// An appointment line for an invented health system. Each argument is the digits of one call, and
// may end with # to say that there are no more. With no arguments, it plays a few calls of its own.
import keypad { Answer, Call, Digit, Directory, Entry, WordSearch, clinic, person }

fn lakeside_health() -> List<Entry> {
  [
    clinic("Audiology", ["Hearing"]),
    clinic("Cancer Center", ["Oncology"]),
    clinic("Cardiology", ["Cardiac Care", "Heart Center"]),
    clinic("Dermatology", ["Skin"]),
    clinic("Ear, Nose & Throat", ["ENT"]),
    clinic("Eye Surgery"),
    clinic("Eyewear Shop"),
    clinic("Eye Emergencies"),
    clinic("Eye Clinic", ["Eye", "Ophthalmology"]),
    clinic("Pediatrics", ["Children's Clinic"]),
    clinic("Pharmacy"),
    clinic("Radiology", ["X-ray", "Imaging"]),
    clinic("Ward 4 East"),
    clinic("Ward 10"),
    person("Amara", "Okafor"),
    person("Ann", "Carr"),
    person("Ann", "Bass"),
    person("Ann", "Barr"),
    person("Ann", "Capp"),
    person("Carmen", "Cardoso"),
    person("José", "de la Peña"),
    person("Mary", "Marsh", [:person("Mary", "Martin")]),
    person("Priya", "Raman"),
    person("Siobhán", "O'Neill"),
    person("Wei", "Zhang"),
  ]
}

fn lakeside_directory() -> Directory {
  keypad.pack(lakeside_health(), WordSearch { minor_words: ["center", "clinic", "de", "la"] })
}

const sample_calls: [Str; 6] = ["22734", "266", "393#", "9526", "7874", "7362"]

fn main() -> u8 {
  directory = lakeside_directory()
  given = Env.args().map(argument => "{argument}")
  for dialed in if given.is_empty() { sample_calls.map(call => "{call}") } else { given } {
    if not is_call(dialed) {
      Log.line("A call is digits, with an optional # at the end, as in 393#.")
      return 2
    }

    play(directory, dialed)
  }

  0
}

fn is_call(dialed: Str) -> Bool { dialed.trim_suffix("#").bytes.all(byte => byte.is_digit()) }

fn play(directory: Directory, dialed: Str) {
  require is_call(dialed)

  Console.print("A caller dials {dialed}")
  var call = directory.start_call(menu_size: 3)
  for key in dialed.bytes {
    answer = if key == '#' { call.finish() } else { call.press(Digit(key - '0')) }
    Console.print("  {Char(key)}  {describe(directory, call, answer)}")
  }
}

fn describe(directory: Directory, call: Call, answer: Answer) -> Text {
  match answer {
    :listen if call.match_count() == 0 => "(listening, with only near misses)"
    :listen => "(listening, with {call.match_count()} matches)"
    :menu(ids) => "Choose from: {choices(directory, ids)}"
    :near_misses(ids) => "Did you mean: {choices(directory, ids)}?"
    :no_match => "Sorry, nobody has that name."
  }
}

fn choices(directory: Directory, ids: [Int]) -> Text {
  ids.map(id => directory.name(id)).join("; ")
}
