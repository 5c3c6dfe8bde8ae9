// The phone keypad. A letter is its key plus its place on that key, which takes two bits.
import text_search
import unicode

pub type Digit = u8 where it <= 9
pub type Slot = u8 where it <= 3
pub type Letter = u8 where 'a' <= it <= 'z'

// The first letter on each key. Keys 0 and 1 have none.
const first_letters: [u8; 10] = [0, 0, 'a', 'd', 'g', 'j', 'm', 'p', 't', 'w']

const letter_keys: [Digit; 26] = [
  2, 2, 2, 3, 3, 3, 4, 4, 4, 5, 5, 5, 6, 6, 6, 7, 7, 7, 7, 8, 8, 8, 9, 9, 9, 9,
]

pub fn key_of(letter: Letter) -> Digit {
  claim is_printed_on(letter, result)

  letter_keys[letter - 'a']
}

pub fn slot_of(letter: Letter) -> Slot {
  // The two bits tell apart all the letters that share a key.
  claim letter_at(key_of(letter), result) == letter
  claim never panics

  letter - first_letters[key_of(letter)]
}

pub fn letter_at(key: Digit, slot: Slot) -> u8 { first_letters[key] + slot }

// The standard keypad, ITU E.161.
spec fn is_printed_on(letter: u8, key: u8) -> Bool {
  match key {
    2 => letter is 'a' | 'b' | 'c'
    3 => letter is 'd' | 'e' | 'f'
    4 => letter is 'g' | 'h' | 'i'
    5 => letter is 'j' | 'k' | 'l'
    6 => letter is 'm' | 'n' | 'o'
    7 => letter is 'p' | 'q' | 'r' | 's'
    8 => letter is 't' | 'u' | 'v'
    9 => letter is 'w' | 'x' | 'y' | 'z'
    else => false
  }
}

// Returns the lower-case letters and digits that a caller dials for a character, such as "e" for É,
// "ss" for ß and nothing for punctuation. Returns none for � or a letter with no key.
pub fn dialed_as(character: Char) -> Text? {
  claim if result is some(dialed) {
    every byte in dialed.bytes { byte is 'a'..='z' | '0'..='9' }
  }

  claim if character == '�' { result is none }
  claim never panics
  claim terminates

  // Unicode calls this a symbol, but a wrong encoding leaves it in place of an unknown letter.
  if character == '�' { return none }
  if unicode.digit_value(character) is some(value) { return "{Char('0' + u8(value))}" }
  if not is_letter_or_number(character) { return "" }

  var plain = ""
  for byte in without_accents(character).bytes {
    if byte is 'a'..='z' | '0'..='9' { plain.push(byte) }
  }

  // A modifier letter with no plain form, such as the ʻ in Keʻala, looks like punctuation.
  needs_key = unicode.is_letter(character) and unicode.category(character) != :modifier_letter
  if plain.is_empty() and needs_key { none } else { plain }
}

// Returns a character's plainest form, in lower case.
fn without_accents(character: Char) -> Text {
  folded = text_search.fold(unicode.nfkd("{character}")).replace("þ", "th")
  if folded.is_ascii() { return folded }

  lower = unicode.lower_simple(folded)
  family = rare_accents.first_where(members => members.contains(lower)) else return folded
  family.first_bytes(1)
}

// Each letter, and then its forms with a hook, a stroke or the like that text_search doesn't fold.
const rare_accents: [Str; 26] = [
  "aᶏ", "bᵬᶀꞗ", "cɕꞓꞔ𝼝", "dȡᵭᶁᶑꟈ𝼥", "eᶒⱸꬴ", "fᵮᶂꞙ", "gᶃꞡ", "hɦⱨꞕ", "iᶖ𝼚", "jʝ", "kᶄⱪꝁꝃꝅꞣ",
  "lȴɫɬɭᶅⱡꝉꞎꬷꬸꬹ𝼑𝼓𝼦", "mɱᵯᶆꬺ", "nȵɳᵰᶇꞑꞥꬻ𝼧", "oⱺꝋꝍ𝼛", "pᵱᵽᶈꝑꝓꝕ", "qʠꝗꝙ", "rɼɽɾᵲᵳᶉꞧꭉ𝼖𝼨", "sȿʂᵴᶊꞩꟊ𝼞ꟍ𝼩",
  "tƫȶᵵ𝼉𝼪", "uᶙꞹꭎꭒ", "vᶌⱱⱴꝟ", "wⱳ", "xᶍꭖꭗꭘꭙ", "yỿꭚ", "zɀʐʑᵶᶎⱬ",
]

// Unicode calls Ⓐ a symbol, like ™, but gives it a case.
fn is_letter_or_number(character: Char) -> Bool {
  unicode.is_letter(character)
    or unicode.is_upper(character)
    or unicode.is_lower(character)
    or unicode.category(character) is :decimal_number | :letter_number | :other_number
}

// The key for a lower-case letter or a digit.
pub spec fn key_for(byte: u8) -> Digit {
  if byte is 'a'..='z' { key_of(byte) } else if byte is '0'..='9' { byte - '0' } else { 0 }
}

// The keys that a caller presses for a character, or none if it's � or a letter with no key.
pub spec fn keys_for(character: Char) -> List<Digit>? {
  match character {
    'a'..='z' | 'A'..='Z' => [key_for(u8(Int(character)).lower_ascii())]
    ' ' => []
    else => (try dialed_as(character)).bytes.map(byte => key_for(byte))
  }
}
