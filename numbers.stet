// Numbers in as few bytes as they need. These only read bytes that this package has written.
part proofs/numbers

import leb128

// A number of bytes. Seven can hold any offset or position in a list.
pub type Width = Int where 0 <= it <= 7

// `load` reads a whole word, so a buffer has to end with this many spare bytes.
pub const padding = 8

pub fn width_of(largest: Size) -> Width {
  require largest < 1 << 56
  claim result == width_for(largest)
  claim never panics

  (u64(largest).bit_width() + 7) / 8
}

pub fn put(edit bytes: List<u8>, number: Size, width: Width) {
  require number < 1 << 56 and width_of(number) <= width
  proved require fits(number, width)
  claim bytes == old bytes + fixed(number, width)

  for i in 0..width { bytes.push(u8.wrap(number >> (i * 8))) }
}

pub inline fn load(bytes: [u8], at: Int, width: Width) -> Int {
  proved require fixed_at(bytes, at, width) is not none
  claim never panics
  claim fixed_at(bytes, at, width) == result

  Int(bytes.load_le64(at) & ((u64(1) << (width * 8)) - 1))
}

pub fn put_varint(edit bytes: List<u8>, number: Size) {
  claim bytes == old bytes + varint(number)

  leb128.put(edit bytes, u64(number))
}

pub inline fn read_varint(bytes: [u8], edit at: Int) -> Size {
  proved require varint_at(bytes, at) is some(number) and 0 <= number < 1 << 56
  claim never panics
  claim varint_at(bytes, old at) == result and at == varint_end(bytes, old at)

  Int(leb128.read(bytes, edit at) else panic("a packed number is whole"))
}
