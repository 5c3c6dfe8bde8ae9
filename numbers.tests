test "a number reads back at each edge of each width" {
  for width in 1..=7 {
    for number in [1 << (width * 8 - 8), (1 << (width * 8)) - 1] {
      expect width_of(number) == width
      var bytes: List<u8> = [0xff]
      put(edit bytes, number, width)
      bytes.grow_by(padding, 0xff)
      expect load(bytes, 1, width) == number
    }
  }
}

test "zero takes no bytes" { expect width_of(0) == 0 and load([0xff; padding], 0, 0) == 0 }
