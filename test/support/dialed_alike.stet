// The arguments are pairs of a name and its form in ASCII. Fails unless spelling the second reaches
// the first.
import keypad { clinic }

import /bench/invented

fn is_reached_by(written: Str, plain: Str) -> Bool {
  directory = keypad.pack([clinic("{written} Ward")]) catch _ { return false }
  directory.dial(invented.digits_of(:clinic("{plain} Ward"))).answer() == :menu([0])
}

fn main() -> u8 {
  var missed = List<Text>()
  for pair in Env.args().map(argument => "{argument}").chunks(2) {
    if not is_reached_by(pair[0], pair[1]) { missed.push(pair[0]) }
  }

  if missed.is_empty() { return 0 }
  Console.print("{missed.size} aren't reached by their plain form: {missed.join(" ")}")
  1
}
