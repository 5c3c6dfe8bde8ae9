import system { FakeStdout }

fn transcript(dialed: Str) -> Text {
  var stdout = FakeStdout.new()
  with Console = edit stdout { play(lakeside_directory(), dialed) }
  stdout.out.utf8_lossy()
}

test "a caller with a wrong digit still finds Wei Zhang" {
  expect transcript("9526") == """
    A caller dials 9526
      9  (listening, with 4 matches)
      5  (listening, with only near misses)
      2  Did you mean: Radiology; Amara Okafor; Wei Zhang?
      6  Did you mean: Wei Zhang?

    """
}

test "# offers the name that was dialed in full first" {
  expect transcript("393#")
    .ends_with("#  Choose from: Eye Clinic; Eye Surgery; Eyewear Shop; Eye Emergencies\n")
}

test "a caller finds a clinic or a person by a later word, unless it's a minor one" {
  expect transcript("7874").ends_with("4  Choose from: Eye Surgery\n")
  expect transcript("7362").ends_with("2  Choose from: José de la Peña\n")
  expect transcript("236837").ends_with("7  Sorry, nobody has that name.\n")  // CENTER
}
