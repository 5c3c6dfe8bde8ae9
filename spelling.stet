// Splits a name into three parts, and puts it together again.
//
//   keys   the digits that a caller dials for it
//   slots  two bits for each key, lowest first, that say which of its letters is meant
//   shape  the name with its letters blanked out, such as "Aaa A'Aaaa" for Ann O'Neil
//
// The shape has the capitals, spaces and accents. Many names share one, so it costs little.
part proofs/spelling

import ./letters { Digit, Slot }

// A person has a given name and then a surname, and can be dialed with either one first.
pub type Name = clinic(Text) | person(Text, Text)

// Why a name can't be dialed.
pub type Flaw = no_key_for(Char) | nothing_to_dial

// A spec or a lemma has to read a Str parameter by this. No real text is too long for `char_list`,
// but a proof's may be. Without the test, proofs pass here and fail in a host (slow/release.sh).
pub spec fn characters_of(text: Str) -> [Char] {
  if text.size <= Size.max_items() { text.char_list() } else { [] }
}

// The keys that a caller presses to spell some text.
pub spec fn keys_of(text: Str) -> [Digit] {
  characters_of(text).flat_map(character => letters.keys_for(character) else [])
}

// Whether all of a name's letters have keys, and there's at least one key to press.
pub spec fn can_be_dialed(name: Name) -> Bool {
  match name {
    :clinic(text) => has_keys(text) and keys_of(text).size > 0
    :person(given, surname) =>
      has_keys(given) and has_keys(surname) and keys_of(given).size + keys_of(surname).size > 0
  }
}

pub spec fn has_keys(text: Str) -> Bool {
  every character in characters_of(text) { letters.keys_for(character) is not none }
}

// Whether that's a true reason to refuse the name.
pub spec fn has_flaw(name: Name, flaw: Flaw) -> Bool {
  texts: List<Text> = match name {
    :clinic(text) => [text]
    :person(given, surname) => [given, surname]
  }

  match flaw {
    :no_key_for(letter) => any text in texts { lacks_key_for(text, letter) }
    :nothing_to_dial => every text in texts { has_keys(text) and keys_of(text).is_empty() }
  }
}

spec fn lacks_key_for(text: Str, letter: Char) -> Bool {
  characters_of(text).has(letter) and letters.keys_for(letter) is none
}

// Whether these are the parts of that name.
pub spec fn spells(keys: [Digit], slots: [u8], shape: [u8], name: Name) -> Bool {
  opaque

  whole = reading(keys, slots, shape)
  whole.is_sound and whole.used == keys.size and slots.size == (keys.size + 3) / 4 and match name {
    :clinic(text) => whole.given is none and whole.text == text.bytes
    :person(given, surname) => whole.given == given.bytes and whole.text == surname.bytes
  }
}

// In a shape, A and a stand for a letter of that case. Apart from those and these two, which can't
// appear in UTF-8, a byte stands for itself.
const unprinted_key: u8 = 0xfe  // Follows a digit or an accented letter, once for each of its keys.
const surname_follows: u8 = 0xff

pub type Spelling {
  pub readonly keys: List<Digit> = [],
  pub readonly slots: List<u8> = [],
  pub readonly shape: List<u8> = [],
  pub readonly surname_at: Size = 0,  // Where the surname starts in keys. It's 0 for a clinic.
}

pub fn Spelling.new() -> Spelling { Spelling {} }

// Replaces the parts with those of another name, and reuses their memory.
pub fn Spelling.split(edit self, name: Name) fails Flaw {
  claim succeeds == can_be_dialed(name)
  claim if fails flaw { has_flaw(name, flaw) }
  claim if succeeds { spells(@keys, @slots, @shape, name) }
  claim if succeeds { join(@keys, @slots, @shape) == name }
  claim if succeeds {
    match name {
      :clinic(text) => @keys == keys_of(text) and @surname_at == 0
      :person(given, surname) =>
        @keys == keys_of(given) + keys_of(surname) and @surname_at == keys_of(given).size
    }
  }

  @keys.clear()
  @slots.clear()
  @shape.clear()
  @surname_at = 0
  match name {
    :clinic(text) => @add_text(text)
    :person(given, surname) => {
      @add_text(given)
      @shape.push(surname_follows)
      @surname_at = @keys.size
      @add_text(surname)
    }
  }

  if @keys.is_empty() { fail :nothing_to_dial }
}

fn Spelling.add_text(edit self, text: Str) fails Flaw {
  proved require @is_in_step()
  claim succeeds == has_keys(text)
  claim if fails flaw { flaw is :no_key_for(letter) and lacks_key_for(text, letter) }
  claim if succeeds { @extends(old self, text) }
  claim if succeeds { @keys == old @keys + keys_of(text) }

  for character in text.chars {
    invariant @is_in_step() and @reading().given == (old self).reading().given
    invariant @reading().text + _rest.bytes == (old self).reading().text + text.bytes
    invariant has_keys(_rest) == has_keys(text)
    invariant @keys + keys_of(_rest) == old @keys + keys_of(text)

    match character {
      'a'..='z' | 'A'..='Z' => {
        @add_letter(u8(Int(character)).lower_ascii())
        @shape.push(if character is 'a'..='z' { 'a' } else { 'A' })
      }
      ' ' => @shape.push(' ')
      else => @add_unusual(character)
    }
  }
}

fn Spelling.add_unusual(edit self, character: Char) fails Flaw {
  proved require @is_in_step() and character is not 'a'..='z' | 'A'..='Z' | ' '
  claim fails == (letters.keys_for(character) is none)
  claim if fails flaw { flaw == :no_key_for(character) }
  claim if succeeds { @extends(old self, "{character}") }
  claim if succeeds { @keys == old @keys + (letters.keys_for(character) else []) }

  dialed = letters.dialed_as(character) else fail :no_key_for(character)
  proof other_bytes_are_copied(@keys, @slots, @shape, "{character}")
  @shape.extend("{character}")
  for at, byte in dialed.bytes {
    invariant @extends(old self, "{character}")
    invariant @keys == old @keys + dialed.bytes[..at].map(done => letters.key_for(done))

    if byte.is_digit() { @add_key(byte - '0', 0) } else { @add_letter(byte) }
    @shape.push(unprinted_key)
  }
}

fn Spelling.add_letter(edit self, letter: letters.Letter) {
  proved require @is_in_step()

  @add_key(letters.key_of(letter), letters.slot_of(letter))
}

fn Spelling.add_key(edit self, key: Digit, slot: Slot) {
  proved require @is_in_step()
  claim @keys == old @keys + [key] and @slots_fit()
  claim letter_at(@keys, @slots, old @keys.size) == letters.letter_at(key, slot)
  claim @reading() == (old self).reading()

  at = @keys.size
  if at % 4 == 0 { @slots.push(0) }
  @slots[at / 4] |= slot << (at % 4 * 2)
  @keys.push(key)
  prove every i in 0..at { slot_at(@slots, i) == slot_at(old @slots, i) }
  proof later_keys_are_unread(old self, self, @shape)
}

// Returns the name that was split into these parts, or none if they don't fit together.
pub fn join(keys: [Digit], slots: [u8], shape: [u8]) -> Name? {
  claim every name: Name {
    if spells(keys, slots, shape, name) { result == name }
  }

  claim never panics

  var given: Text? = none, text = List<u8>(), at = 0
  text.reserve(shape.size)
  for done, mark in shape {
    spec so_far = reading(keys, slots, shape[..done])

    invariant so_far.text == text and so_far.used == at
    invariant if given is some(first) { so_far.given == first.bytes } else { so_far.given is none }

    proof sound_throughout(keys, slots, shape, done + 1)
    match mark {
      'A' | 'a' => {
        slot = ((try slots.get(at / 4)) >> (at % 4 * 2)) & 3
        letter = try letters.Letter.of(letters.letter_at(try keys.get(at), slot))
        text.push(letter - 'a' + mark)
        at += 1
      }
      spelling.unprinted_key => at += 1
      spelling.surname_follows => given = try text.take().into_text()
      else => text.push(mark)
    }
  }

  if at != keys.size { return none }
  last = try text.into_text()
  if take given is some(first) { :person(first, last) } else { :clinic(last) }
}
