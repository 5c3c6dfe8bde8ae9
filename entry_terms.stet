// What the claims in keypad.stet and calls.stet mean when they speak of an entry. None of this is
// compiled.
part of keypad

spec fn Entry.names(self) -> [Name] { [@name] + @aliases }

spec fn Entry.can_be_dialed(self) -> Bool {
  every name in @names() { can_be_dialed(name) }
}

// An alias is only blamed if the name is fine.
spec fn Entry.has_flaw(self, flaw: Flaw, is_alias: Bool) -> Bool {
  if not is_alias { return spelling.has_flaw(@name, flaw) }
  can_be_dialed(@name) and any alias in @aliases { spelling.has_flaw(alias, flaw) }
}

// Whether one of its names has the � that a wrong encoding leaves in place of a letter. This goes
// by the text alone, so it can't share a mistake about which characters have keys.
spec fn Entry.is_damaged(self) -> Bool {
  any name in @names() {
    match name {
      :clinic(text) => text.char_list().has('�')
      :person(given, surname) => given.char_list().has('�') or surname.char_list().has('�')
    }
  }
}

// A person is dialed in either order, and the two are the same if the given name has no keys.
spec fn ways_to_dial(names: [Name]) -> [List<Digit>] {
  names.flat_map(name => match name {
    :clinic(text) => [keys_of(text)]
    :person(given, surname) if keys_of(given).is_empty() => [keys_of(surname)]
    :person(given, surname) => [
      keys_of(given) + keys_of(surname),
      keys_of(surname) + keys_of(given),
    ]
  })
}

spec fn added_ways(names: [Name], word_search: WordSearch?) -> [List<Digit>] {
  search = word_search else return []
  names.flat_map(name => ways_by_word(name, words.minor_in(search)))
}

spec fn Entry.ways(self, word_search: WordSearch?) -> [List<Digit>] {
  ways_to_dial(@names()) + added_ways(@names(), word_search)
}

// Whether the digits start one of the ways to dial the entry, exactly or with one of them wrong.
spec fn Entry.matches(self, digits: [Digit], fit: Fit, word_search: WordSearch?) -> Bool {
  any keys in @ways(word_search) { fits(digits, keys, fit) }
}

spec fn Entry.is_spelled_by(self, digits: [Digit], fit: Fit, word_search: WordSearch?) -> Bool {
  any keys in @ways(word_search) { fits(digits, keys, fit) and keys.size == digits.size }
}

// Which part of a list the entry is in. It doesn't use `tier_by`, so that it checks that too.
spec fn Entry.tier(self, digits: [Digit], fit: Fit, word_search: WordSearch?) -> Tier {
  if @is_spelled_by(digits, fit, none) { return :whole_name }
  if @matches(digits, fit, none) { return :start_of_name }
  if @is_spelled_by(digits, fit, word_search) { :whole_way_by_word } else { :start_of_way_by_word }
}
