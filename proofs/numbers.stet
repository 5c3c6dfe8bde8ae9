// The bytes that are written for numbers, what's read from bytes, and why the two agree.
part of numbers

pub spec fn width_for(largest: Int) -> Width {
  opaque

  claim if 0 <= largest < 1 << 56 { fits(largest, result) }
  claim every width: Width {
    if fits(largest, width) { result <= width }
  }

  if 0 <= largest < 1 << 56 { (u64(largest).bit_width() + 7) / 8 } else { 7 }
}

pub spec fn fits(number: Int, width: Width) -> Bool { 0 <= number < 1 << (width * 8) }

pub spec fn fixed(number: Int, width: Width) -> [u8] {
  claim result.size == width

  range_list(0, width).map(i => u8((number >> (i * 8)) & 255))
}

// Some numbers of one width, side by side.
pub spec fn row(numbers: [Int], width: Width) -> [u8] {
  claim result.size == numbers.size * width

  last = numbers.last() else return []
  row(numbers[..numbers.size - 1], width) + fixed(last, width)
}

pub spec fn varint(number: Int) -> [u8] {
  opaque

  claim result.size > 0

  leb128.encoding(max(number, 0))
}

// This is none if a whole word can't be read there.
pub spec fn fixed_at(bytes: [u8], at: Int, width: Width) -> Int? {
  opaque

  claim (result is not none) == (0 <= at and at + padding <= bytes.size)

  if at < 0 or at + padding > bytes.size { return none }
  Int(bytes[at..at + padding].load_le64(0) & ((u64(1) << (width * 8)) - 1))
}

pub spec fn varint_at(bytes: [u8], at: Int) -> Int? {
  opaque

  if varint_end(bytes, at) == at { none } else { Int(leb128.first(bytes[at..])) }
}

pub spec fn varint_end(bytes: [u8], at: Int) -> Int {
  opaque

  if 0 <= at <= bytes.size { at + leb128.end(bytes[at..], 0) } else { at }
}

pub spec fn has_row(bytes: [u8], at: Int, numbers: [Int], width: Width) -> Bool {
  opaque

  every i, number in numbers { fixed_at(bytes, at + i * width, width) == number }
}

proof fn fixed_reads_back(bytes: [u8], at: Int, number: Int, width: Width) {
  require appears_at(bytes, fixed(number, width), at) and at + padding <= bytes.size
  require fits(number, width)
  claim fixed_at(bytes, at, width) == number

  unfold fixed_at(bytes, at, width)
  prove every i in 0..width { bytes[at + i] == (number >> (i * 8)) & 255 }
  cases width
}

pub proof fn row_reads_back(bytes: [u8], at: Int, numbers: [Int], width: Width) {
  require appears_at(bytes, row(numbers, width), at)
  require at + row(numbers, width).size + padding <= bytes.size
  require every number in numbers { fits(number, width) }
  claim has_row(bytes, at, numbers, width)

  if numbers.last() is some(last) {
    before = numbers[..numbers.size - 1]
    row_reads_back(bytes, at, before, width)
    fixed_reads_back(bytes, at + row(before, width).size, last, width)
  }
}
