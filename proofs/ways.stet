// promises.stet has its own wording of the ways to dial an entry, which is `is_way_to`. Each
// promise that uses it needs `ways_agree`, and the other lemmas here lead up to that one.
part of keypad

proof fn Directory.ways_agree(self, id: Int, keys: [Digit]) {
  require 0 <= id < @entries.size
  claim @is_way_to(id, keys) == @entries[id].ways(@word_search).has(keys)

  ways_spell_names(@entries[id].names(), keys)
  if @word_search is some(search) { added_ways_spell_names(@entries[id].names(), keys, search) }
}

proof fn ways_spell_names(all: [Name], keys: [Digit]) {
  claim ways_to_dial(all).has(keys) == any name in all { spell(keys, name) }

  if all.last() is some(last) { ways_spell_names(all[..all.size - 1], keys) }
}

proof fn added_ways_spell_names(all: [Name], keys: [Digit], search: WordSearch) {
  claim (added_ways(all, search).has(keys) or any name in all { spell(keys, name) })
    == any name in all {
      spell(keys, name) or spell_by_word(keys, name, words.minor_in(search))
    }

  if all.last() is some(last) {
    added_ways_spell_names(all[..all.size - 1], keys, search)
    ways_by_word_spell_name(last, keys, words.minor_in(search))
  }
}

proof fn ways_by_word_spell_name(name: Name, keys: [Digit], minor: [Word]) {
  claim spell(keys, name) or ways_by_word(name, minor).has(keys) == spell_by_word(keys, name, minor)

  match name {
    :clinic(text) => {
      words.have_every_key(text)
      word_ways.later_starts_are(words.words_of(text), minor, keys)
      word_ways.major_starts_are(words.words_of(text), minor, keys)
    }
    :person(given, surname) => {
      givens = word_ways.short_forms(words.words_of(given), minor)
      surnames = word_ways.short_forms(words.words_of(surname), minor)
      both_forms_agree(keys, given, surname, minor)
      both_forms_agree(keys, surname, given, minor)  // The surname may come first too.
      word_ways.pairs_are([keys_of(given)], surnames, keys)
      word_ways.pairs_are(givens, [keys_of(surname)] + surnames, keys)
    }
  }
}

// The two wordings agree on what may be dialed for a given name or a surname.

spec fn forms_of(text: Str, minor: [Word]) -> [List<Digit>] {
  [keys_of(text)] + word_ways.short_forms(words.words_of(text), minor)
}

proof fn both_forms_agree(keys: [Digit], first: Str, last: Str, minor: [Word]) {
  claim stand_for_both(keys, first, last, minor) == any head in forms_of(first, minor) {
    any tail in forms_of(last, minor) { keys == head + tail }
  }

  prove every cut in 0..=keys.size {
    stand_for(keys[..cut], first, minor) == forms_of(first, minor).has(keys[..cut])
      and stand_for(keys[cut..], last, minor) == forms_of(last, minor).has(keys[cut..])
      and keys == keys[..cut] + keys[cut..]
  } by {
    forms_agree(keys[..cut], first, minor)
    forms_agree(keys[cut..], last, minor)  // The same goes for the keys after the cut.
  }

  cut_somewhere(keys, forms_of(first, minor), forms_of(last, minor))
}

proof fn cut_somewhere(keys: [Digit], heads: [List<Digit>], tails: [List<Digit>]) {
  claim (any cut in 0..=keys.size { heads.has(keys[..cut]) and tails.has(keys[cut..]) })
    == any head in heads {
      any tail in tails { keys == head + tail }
    }

  prove every head in heads {
    every tail in tails {
      if keys == head + tail { keys[..head.size] == head and keys[head.size..] == tail }
    }
  }
}

proof fn forms_agree(keys: [Digit], text: Str, minor: [Word]) {
  claim stand_for(keys, text, minor) == forms_of(text, minor).has(keys)

  words.have_every_key(text)
  all = words.words_of(text)
  if word_ways.short_forms(all, minor).has(keys) { short_form_is_enough(keys, all, minor) }
  prove every start in 0..all.size {
    every end in start + 1..=all.size {
      if is_enough(all, start, end, minor) {
        forms_of(text, minor).has(words.keys_of_words(all[start..end]))
      }
    }
  } by {
    enough_is_a_form(all, start, end, minor)
  }
}

proof fn short_form_is_enough(keys: [Digit], all: [Word], minor: [Word]) {
  require word_ways.short_forms(all, minor).has(keys)
  claim spell_enough(keys, all, minor)

  if all.find_where(word => not minor.has(word) and words.keys_of_word(word) == keys) is some(at) {
    prove all[at..at + 1] == [all[at]]
    these_words_do(all, at, at + 1, minor)
  } else if all.find_where(word => not minor.has(word)) is some(first)
      and all.find_last_where(word => not minor.has(word)) is some(last) {
    prove word_ways.trimmed_forms(all, minor).has(keys)
    these_words_do(all, first, all.size, minor)
    these_words_do(all, 0, last + 1, minor)
    these_words_do(all, first, last + 1, minor)
  }
}

proof fn these_words_do(all: [Word], start: Int, end: Int, minor: [Word]) {
  require 0 <= start < end <= all.size and is_enough(all, start, end, minor)
  claim spell_enough(words.keys_of_words(all[start..end]), all, minor)
}

proof fn enough_is_a_form(all: [Word], start: Int, end: Int, minor: [Word]) {
  require 0 <= start < end <= all.size and is_enough(all, start, end, minor)
  claim all[start..end] == all
    or word_ways.short_forms(all, minor).has(words.keys_of_words(all[start..end]))

  if end == start + 1 {
    // A single word is among the lone words, and any longer run is a trimmed form.
    prove all[start..end] == [all[start]]
  } else if end - start < all.size {
    prove word_ways.trimmed_forms(all, minor).has(words.keys_of_words(all[start..end]))
  }
}
