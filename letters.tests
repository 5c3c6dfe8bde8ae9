test "the alphabet, as it's printed on a phone" {
  alphabet = "abcdefghijklmnopqrstuvwxyz".bytes
  expect alphabet.map(letter => "{key_of(letter)}").join("") == "22233344455566677778889999"
  expect alphabet.map(letter => "{slot_of(letter)}").join("") == "01201201201201201230120123"
}

test "an accented letter is dialed as the plain one" {
  expect "ÉñøŁếƏßÆÞª٣".char_list().map(c => dialed_as(c) else "?").join(" ")
    == "e n o l e e ss ae th a 3"
}

test "punctuation and separate accents aren't dialed" {
  for character in " -'’ʻ&™\u{301}".chars { expect dialed_as(character) == "" }
}

test "a letter of another script has no key" {
  for character in "王Жع".chars { expect dialed_as(character) is none }
}

// The proofs take `dialed_as` at its word, so these two say what it should give.
test "an ASCII letter or digit is dialed as itself, and the rest of ASCII isn't dialed" {
  for code in 0..128 {
    byte = u8(code)
    expected = if byte.is_letter() or byte.is_digit() { "{Char(byte.lower_ascii())}" } else { "" }
    expect dialed_as(Char(byte)) == expected
  }
}

test "the accented letters of European and Vietnamese names are dialed as the plain ones" {
  families = [
    "aÀÁÂÃÄÅàáâãäåĀāĂăĄąẠạẢảẤấẦầẨẩẪẫẬậẮắẰằẲẳẴẵẶặ", "cÇçĆćĈĉĊċČč", "dĎďĐđ",
    "eÈÉÊËèéêëĒēĔĕĖėĘęĚěẸẹẺẻẼẽẾếỀềỂểỄễỆệ", "gĜĝĞğĠġĢģ", "hĤĥĦħ", "iÌÍÎÏìíîïĨĩĪīĬĭĮįİỈỉỊị", "jĴĵ",
    "kĶķ", "lĹĺĻļĽľĿŀŁł", "nÑñŃńŅņŇň", "oÒÓÔÕÖØòóôõöøŌōŎŏŐőƠơỌọỎỏỐốỒồỔổỖỗỘộỚớỜờỞởỠỡỢợ", "rŔŕŖŗŘř",
    "sŚśŜŝŞşŠšȘș", "tŢţŤťŦŧȚț", "uÙÚÛÜùúûüŨũŪūŬŭŮůŰűŲųƯưỤụỦủỨứỪừỬửỮữỰự", "wŴŵ", "yÝýÿŶŷŸỲỳỴỵỶỷỸỹ",
    "zŹźŻżŽž",
  ]

  for family in families {
    for character in family.chars { expect dialed_as(character) == family[..1] }
  }
}
