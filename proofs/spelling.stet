// Why `join` undoes `split`. Both are described by how far a reader of the shape has got.
part of spelling

// `used` is the number of keys so far. A reading is sound if each of its marks had a letter.
spec data Reading {
  given: List<u8>? = none,
  text: List<u8> = [],
  used: Int = 0,
  is_sound: Bool = true,
}

spec fn Reading.after(self, mark: u8, letter: u8) -> Reading {
  match mark {
    'A' | 'a' if 'a' <= letter <= 'z' => Reading {
      ..self,
      text: @text + [u8(letter - 'a' + mark)],
      used: @used + 1,
    }
    'A' | 'a' => Reading { ..self, used: @used + 1, is_sound: false }
    spelling.unprinted_key => Reading { ..self, used: @used + 1 }
    spelling.surname_follows => Reading {
      ..self,
      given: @text,
      text: [],
      is_sound: @is_sound and is_utf8(@text),
    }
    else => Reading { ..self, text: @text + [mark] }
  }
}

spec fn reading(keys: [Digit], slots: [u8], shape: [u8]) -> Reading {
  claim 0 <= result.used <= shape.size

  mark = shape.last() else return Reading {}
  before = reading(keys, slots, shape[..shape.size - 1])
  before.after(mark, letter_at(keys, slots, before.used))
}

spec fn slot_at(slots: [u8], at: Int) -> Slot {
  require at >= 0

  ((slots.get(at / 4) else 0) >> (at % 4 * 2)) & 3
}

spec fn letter_at(keys: [Digit], slots: [u8], at: Int) -> u8 {
  if 0 <= at < keys.size { letters.letter_at(keys[at], slot_at(slots, at)) } else { 0 }
}

spec fn Spelling.reading(self) -> Reading { reading(@keys, @slots, @shape) }

// There are just enough bytes of slots, and their spare bits are clear.
spec fn Spelling.slots_fit(self) -> Bool {
  @slots.size == (@keys.size + 3) / 4
    and (@keys.size % 4 == 0 or @slots[@keys.size / 4] >> (@keys.size % 4 * 2) == 0)
}

// The shape has a mark for each key.
spec fn Spelling.is_in_step(self) -> Bool {
  @slots_fit() and @reading().is_sound and @reading().used == @keys.size
}

// This is `before`, with some more text.
spec fn Spelling.extends(self, before: Spelling, text: [u8]) -> Bool {
  @is_in_step()
    and @reading().given == before.reading().given
    and @reading().text == before.reading().text + text
}

proof fn later_keys_are_unread(before: Spelling, after: Spelling, shape: [u8]) {
  require reading(before.keys, before.slots, shape).used <= before.keys.size
  require every at in 0..before.keys.size {
    letter_at(after.keys, after.slots, at) == letter_at(before.keys, before.slots, at)
  }

  claim reading(after.keys, after.slots, shape) == reading(before.keys, before.slots, shape)

  if shape.size > 0 {
    later_keys_are_unread(before, after, shape[..shape.size - 1])
  }
}

proof fn other_bytes_are_copied(keys: [Digit], slots: [u8], shape: [u8], more: [u8]) {
  spec before = reading(keys, slots, shape)

  require every byte in more { byte != 'A' and byte != 'a' and byte < unprinted_key }

  claim reading(keys, slots, shape + more) == Reading { ..before, text: before.text + more }

  if more.size > 0 {
    other_bytes_are_copied(keys, slots, shape, more[..more.size - 1])
  }
}

proof fn sound_throughout(keys: [Digit], slots: [u8], shape: [u8], end: Int) {
  require 0 <= end <= shape.size
  claim if reading(keys, slots, shape).is_sound { reading(keys, slots, shape[..end]).is_sound }

  if end < shape.size { sound_throughout(keys, slots, shape[..shape.size - 1], end) }
}
