// What must never happen to a caller. These are worded from the caller's side, without the terms
// that the claims in calls.stet use, so that a mistake in one of those terms would show here.
part of keypad

spec fn offered(answer: Answer) -> [Int] {
  match answer {
    :menu(ids) | :near_misses(ids) => ids
    :listen | :no_match => []
  }
}

// Whether the keys spell the name, with a surname first or last.
spec fn spell(keys: [Digit], name: Name) -> Bool {
  match name {
    :clinic(text) => keys == keys_of(text)
    :person(given, surname) =>
      keys == keys_of(given) + keys_of(surname) or keys == keys_of(surname) + keys_of(given)
  }
}

spec fn Directory.is_name_of(self, id: Int, keys: [Digit]) -> Bool {
  @entries.get(id) is some(entry)
    and (spell(keys, entry.name) or any alias in entry.aliases { spell(keys, alias) })
}

// Whether the keys dial the name in one of the ways that word search allows.
spec fn spell_by_word(keys: [Digit], name: Name, minor: [Word]) -> Bool {
  match name {
    :clinic(text) => {
      all = words.words_of(text)
      go_round(keys, all, minor) or go_round(keys, all.filter(word => not minor.has(word)), minor)
    }
    :person(given, surname) =>
      stand_for_both(keys, given, surname, minor) or stand_for_both(keys, surname, given, minor)
  }
}

// Whether the keys start at a word that isn't minor, and go round through all the others.
spec fn go_round(keys: [Digit], all: [Word], minor: [Word]) -> Bool {
  any at in 0..all.size {
    not minor.has(all[at]) and keys == words.keys_of_words(all[at..] + all[..at])
  }
}

spec fn stand_for_both(keys: [Digit], first: Str, last: Str, minor: [Word]) -> Bool {
  any cut in 0..=keys.size {
    stand_for(keys[..cut], first, minor) and stand_for(keys[cut..], last, minor)
  }
}

// Whether the keys may be dialed for a given name or a surname.
spec fn stand_for(keys: [Digit], text: Str, minor: [Word]) -> Bool {
  opaque

  keys == keys_of(text) or spell_enough(keys, words.words_of(text), minor)
}

spec fn spell_enough(keys: [Digit], all: [Word], minor: [Word]) -> Bool {
  any start in 0..all.size {
    any end in start + 1..=all.size {
      is_enough(all, start, end, minor) and keys == words.keys_of_words(all[start..end])
    }
  }
}

// Whether a caller may dial just the words from `start` up to `end` of a given name or a surname.
spec fn is_enough(all: [Word], start: Int, end: Int, minor: [Word]) -> Bool {
  require 0 <= start < end <= all.size

  skips_titles = not minor.has(all[start]) and every at in 0..start { minor.has(all[at]) }
  skips_degrees = not minor.has(all[end - 1]) and every at in end..all.size { minor.has(all[at]) }
  can_stand_alone = not minor.has(all[start]) or every word in all { minor.has(word) }
  ((start == 0 or skips_titles) and (end == all.size or skips_degrees))
    or (end == start + 1 and can_stand_alone)
}

spec fn Directory.is_way_to(self, id: Int, keys: [Digit]) -> Bool {
  @is_name_of(id, keys)
    or (@word_search is some(search)
      and @entries.get(id) is some(entry)
      and any name in [entry.name] + entry.aliases {
        spell_by_word(keys, name, words.minor_in(search))
      })
}

// How many of the digits differ from the keys, or none if there are more digits than keys.
spec fn wrong_digits(digits: [Digit], keys: [Digit]) -> Int? {
  if digits.size > keys.size { return none }
  range_list(0, digits.size).count(at => digits.get(at) != keys.get(at))
}

// Whoever has started to spell a name, in any way that the directory allows, is never offered a
// list without it, and gets it by finishing. A limit can only put that off while there's more to
// spell, and then the host is told that some were left out.
pub proof fn a_spelled_name_is_never_lost(call: Call, id: Int, keys: [Digit]) {
  spec may_wait = call.longest_menu is not none and call.dialed.size < keys.size

  require call.directory.is_way_to(id, keys) and call.dialed.is_prefix_of(keys)

  claim call.answer() is :listen or call.answer() == call.finish()
  claim call.finish() is :menu(ids)
    and (ids.has(id) or (may_wait and call.left_out(call.finish()) > 0))

  call.directory.ways_agree(id, keys)
  call.is_counted(id, keys, :exact)
}

// Whether a person's name is written as it's known, but for minor titles and degrees.
spec fn is_known_as(written: Name, known: Name, minor: [Word]) -> Bool {
  written is :person(written_given, written_surname)
    and known is :person(given, surname)
    and only_adds_titles(words.words_of(written_given), words.words_of(given), minor)
    and only_adds_degrees(words.words_of(written_surname), words.words_of(surname), minor)
}

// The name's own first word can't be minor too, or it couldn't be told from a title.
spec fn only_adds_titles(all: [Word], own: [Word], minor: [Word]) -> Bool {
  if own.is_empty() or all.size <= own.size { return all == own }
  start = all.size - own.size
  all[start..] == own and not minor.has(own[0]) and every at in 0..start { minor.has(all[at]) }
}

// The name's own last word can't be minor too, or it couldn't be told from a degree.
spec fn only_adds_degrees(all: [Word], own: [Word], minor: [Word]) -> Bool {
  if own.is_empty() or all.size <= own.size { return all == own }
  all[..own.size] == own
    and not minor.has(own[own.size - 1])
    and every at in own.size..all.size { minor.has(all[at]) }
}

// Whoever spells a person's whole name is offered them, whatever titles and degrees they have.
pub proof fn no_title_or_degree_hides_a_person(call: Call, id: Int, written: Name, known: Name) {
  require call.directory.entries.get(id) is some(entry)
    and (written == entry.name or entry.aliases.has(written))
  require call.directory.word_search is some(search)
    and is_known_as(written, known, words.minor_in(search))
  require spell(call.dialed, known)
  claim call.finish() is :menu(ids) and ids.has(id)

  if call.directory.word_search is some(search) {
    known_name_is_a_way(call.dialed, written, known, words.minor_in(search))
  }

  a_spelled_name_is_never_lost(call, id, call.dialed)
}

// After one slip, the name is still offered, unless the digits now start some name exactly.
pub proof fn one_slip_is_forgiven(call: Call, id: Int, keys: [Digit]) {
  require call.directory.is_way_to(id, keys) and wrong_digits(call.dialed, keys) == 1
  claim call.match_count() > 0 or (call.finish() is :near_misses(ids) and ids.has(id))
  claim call.answer() is not :no_match

  call.directory.ways_agree(id, keys)
  fits_by_count(call.dialed, keys)
  call.is_counted(id, keys, :one_wrong)
}

// Everyone in a menu has a way that the digits start, and a near miss is just one digit off.
pub proof fn no_stranger_is_offered(call: Call, id: Int) {
  spec allowed = if call.finish() is :menu(_) { 0 } else { 1 }

  require offered(call.answer()).has(id) or offered(call.finish()).has(id)

  claim any keys: Digits {
    call.directory.is_way_to(id, keys.digits) and wrong_digits(call.dialed, keys.digits) == allowed
  }

  call.has_a_fitting_way(id, call.closest_fit())
}

// A caller never hears an entry twice, or a list with nobody in it.
pub proof fn no_list_repeats_or_is_empty(call: Call, answer: Answer) {
  require answer == call.answer() or answer == call.finish()
  claim offered(answer).all_distinct(id => id)
  claim answer is :listen | :no_match or offered(answer).size > 0
}

// A caller is never kept dialing when the list would already fit in a menu.
pub proof fn no_menu_is_late(call: Call) {
  claim if call.answer() is :listen {
    offered(call.finish()).size + call.left_out(call.finish()) > call.menu_size
  }
}

// A caller is only turned away if dialing on couldn't have helped.
pub proof fn no_match_is_final(call: Call, later: Call) {
  require identical(later.directory, call.directory) and call.dialed.is_prefix_of(later.dialed)
  claim if call.answer() is :no_match { later.answer() is :no_match }

  call.stays_unmatched(later)
}

// Turning word search on never loses an exact match or moves it down.
pub proof fn word_search_only_adds_to_a_menu(plain: Call, call: Call) {
  require plain.directory.word_search is none
  require call.directory.entries == plain.directory.entries and call.dialed == plain.dialed
  require call.longest_menu == plain.longest_menu
  require call.longest_menu is none or call.menu_size == plain.menu_size
  claim if plain.finish() is :menu(before) {
    call.finish() is :menu(ids) and before.is_prefix_of(ids)
  }

  if plain.finish_without_limit() is :menu(before) {
    plain.still_matches(call, before[0])
    if call.finish_without_limit() is :menu(ids) {
      plain.list_starts_list(call, before, ids)
      plain.shortened_starts_shortened(call, before, ids)
    }
  }
}

// A limit changes nothing but the part of a menu that's past it.
pub proof fn a_limit_only_shortens_menus(unlimited: Call, call: Call, longest: MenuLimit) {
  spec limit = max(longest, call.menu_size)

  require unlimited.longest_menu is none and call.longest_menu == longest
  require identical(call.directory, unlimited.directory) and call.dialed == unlimited.dialed
  require call.menu_size == unlimited.menu_size

  claim call.match_count() == unlimited.match_count()
  claim if unlimited.answer() is :listen {
    call.answer() is :listen
  } else {
    call.answer() == call.finish()
  }

  claim if unlimited.finish() is :menu(whole) {
    call.finish() is :menu(ids)
      and whole[..min(limit, whole.size)].is_prefix_of(ids)
      and ids.size + call.left_out(call.finish()) == whole.size
  } else {
    call.finish() == unlimited.finish()
  }

  call.finishes_alike(unlimited)
}

// Past the limit, a caller only hears entries that they've dialed in full.
pub proof fn no_menu_is_needlessly_long(call: Call, at: Int) {
  require call.longest_menu is some(longest) and at >= longest and at >= call.menu_size
  claim if call.finish() is :menu(ids) and ids.get(at) is some(id) {
    call.directory.is_way_to(id, call.dialed)
  }

  if call.finish() is :menu(ids) and ids.get(at) is some(id) {
    prove call.has_dialed_in_full(id)
    call.directory.ways_agree(id, call.dialed)
  }
}
