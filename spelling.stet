// Splits a name into three parts, and puts it together again.
//
//   keys   the digits that a caller dials for it
//   slots  two bits for each key, lowest first, that say which of its letters is meant
//   shape  the name with its letters blanked out, such as "Aaa A'Aaaa" for Ann O'Neil
//
// The shape has the capitals, spaces and accents. Many names share one, so it costs little.
import ./letters { Digit, Slot }

// A person has a given name and then a surname, and can be dialed with either one first.
pub type Name = clinic(Text) | person(Text, Text)

// Why a name can't be dialed.
pub type Flaw = no_key_for(Char) | nothing_to_dial

// In a shape, A and a stand for a letter of that case. Apart from those and these two, which can't
// appear in UTF-8, a byte stands for itself.
const unprinted_key: u8 = 0xfe  // Follows a digit or an accented letter, once for each of its keys.
const surname_follows: u8 = 0xff

pub type Spelling {
  pub readonly keys: List<Digit> = [],
  pub readonly slots: List<u8> = [],
  pub readonly shape: List<u8> = [],
  pub readonly surname_at: Size = 0,  // Where the surname starts in keys. It's 0 for a clinic.
}

pub fn Spelling.new() -> Spelling { Spelling {} }

// Replaces the parts with those of another name, and reuses their memory.
pub fn Spelling.split(edit self, name: Name) fails Flaw {
  tested claim if succeeds { join(@keys, @slots, @shape) == name }

  @keys.clear()
  @slots.clear()
  @shape.clear()
  @surname_at = 0
  match name {
    :clinic(text) => @add_text(text)
    :person(given, surname) => {
      @add_text(given)
      @shape.push(surname_follows)
      @surname_at = @keys.size
      @add_text(surname)
    }
  }

  if @keys.is_empty() { fail :nothing_to_dial }
}

fn Spelling.add_text(edit self, text: Str) fails Flaw {
  for character in text.chars {
    match character {
      'a'..='z' | 'A'..='Z' => {
        @shape.push(if character is 'a'..='z' { 'a' } else { 'A' })
        @add_letter(u8(Int(character)).lower_ascii())
      }
      ' ' => @shape.push(' ')
      else => @add_unusual(character)
    }
  }
}

fn Spelling.add_unusual(edit self, character: Char) fails Flaw {
  dialed = letters.dialed_as(character) else fail :no_key_for(character)
  @shape.extend("{character}")
  for byte in dialed.bytes {
    @shape.push(unprinted_key)
    if byte.is_digit() { @add_key(byte - '0', 0) } else { @add_letter(byte) }
  }
}

fn Spelling.add_letter(edit self, letter: letters.Letter) {
  @add_key(letters.key_of(letter), letters.slot_of(letter))
}

fn Spelling.add_key(edit self, key: Digit, slot: Slot) {
  at = @keys.size
  if at % 4 == 0 { @slots.push(0) }
  @slots[at / 4] |= slot << (at % 4 * 2)
  @keys.push(key)
}

// Returns the name that was split into these parts, or none if they don't fit together.
pub fn join(keys: [Digit], slots: [u8], shape: [u8]) -> Name? {
  var given: Text? = none, text = List<u8>(), at = 0
  text.reserve(shape.size)
  for mark in shape {
    match mark {
      'A' | 'a' => {
        slot = ((try slots.get(at / 4)) >> (at % 4 * 2)) & 3
        letter = try letters.Letter.of(letters.letter_at(try keys.get(at), slot))
        text.push(letter - 'a' + mark)
        at += 1
      }
      spelling.unprinted_key => at += 1
      spelling.surname_follows => given = try text.take().into_text()
      else => text.push(mark)
    }
  }

  if at != keys.size { return none }
  last = try text.into_text()
  if take given is some(first) { :person(first, last) } else { :clinic(last) }
}
