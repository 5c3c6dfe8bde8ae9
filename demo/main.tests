import system { FakeStdout }

fn transcript(dialed: Str) -> Text {
  var stdout = FakeStdout.new()
  with Console = edit stdout { play(keypad.pack(lakeside_health()), dialed) }
  stdout.out.utf8_lossy()
}

test "a caller with a wrong digit still finds Wei Zhang" {
  expect transcript("9526") == """
    A caller dials 9526
      9  (listening, with 4 matches)
      5  (listening, with only near misses)
      2  Did you mean: Radiology; Amara Okafor; Wei Zhang?
      6  Did you mean: Wei Zhang?

    """
}

test "# offers the name that was dialed in full first" {
  expect transcript("393#")
    .ends_with("#  Choose from: Eye Clinic; Eye Surgery; Eyewear Shop; Eye Emergencies\n")
}
