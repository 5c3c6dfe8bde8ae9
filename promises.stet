// What must never happen to a caller. These are worded from the caller's side, without the terms
// that the claims in calls.stet use, so that a mistake in one of those terms would show here.
part of keypad

spec fn offered(answer: Answer) -> [Int] {
  match answer {
    :menu(ids) | :near_misses(ids) => ids
    :listen | :no_match => []
  }
}

// Whether the keys spell the name, with a surname first or last.
spec fn spell(keys: [Digit], name: Name) -> Bool {
  match name {
    :clinic(text) => keys == keys_of(text)
    :person(given, surname) =>
      keys == keys_of(given) + keys_of(surname) or keys == keys_of(surname) + keys_of(given)
  }
}

spec fn Directory.is_name_of(self, id: Int, keys: [Digit]) -> Bool {
  @entries.get(id) is some(entry)
    and (spell(keys, entry.name) or any alias in entry.aliases { spell(keys, alias) })
}

// Whether the keys dial the name in one of the ways that word search allows.
spec fn spell_by_word(keys: [Digit], name: Name, minor: [Word]) -> Bool {
  match name {
    :clinic(text) => {
      all = words.words_of(text)
      any at in 1..all.size {
        not minor.has(all[at]) and keys == words.keys_of_words(all[at..] + all[..at])
      }
    }
    :person(given, surname) => any first in whole_or_one_word(given, minor) {
      any last in whole_or_one_word(surname, minor) { keys == first + last or keys == last + first }
    }
  }
}

spec fn whole_or_one_word(text: Str, minor: [Word]) -> [List<Digit>] {
  [keys_of(text)]
    + words.words_of(text).filter(word => not minor.has(word)).map(word => words.keys_of_word(word))
}

spec fn Directory.is_way_to(self, id: Int, keys: [Digit]) -> Bool {
  @is_name_of(id, keys)
    or (@word_search is some(search)
      and @entries.get(id) is some(entry)
      and any name in [entry.name] + entry.aliases {
        spell_by_word(keys, name, words.minor_in(search))
      })
}

// How many of the digits differ from the keys, or none if there are more digits than keys.
spec fn wrong_digits(digits: [Digit], keys: [Digit]) -> Int? {
  if digits.size > keys.size { return none }
  range_list(0, digits.size).count(at => digits.get(at) != keys.get(at))
}

// Whoever has started to spell a name, in any way that the directory allows, is never offered a
// list without it, and gets it by finishing. A limit can only put that off while there's more to
// spell, and then the host is told that some were left out.
pub proof fn a_spelled_name_is_never_lost(call: Call, id: Int, keys: [Digit]) {
  spec may_wait = call.longest_menu is not none and call.dialed.size < keys.size

  require call.directory.is_way_to(id, keys) and call.dialed.is_prefix_of(keys)

  claim call.answer() is :listen or call.answer() == call.finish()
  claim call.finish() is :menu(ids)
    and (ids.has(id) or (may_wait and call.left_out(call.finish()) > 0))

  call.directory.names_are_ways(id, keys)
  call.is_counted(id, keys, :exact)
}

// After one slip, the name is still offered, unless the digits now start some name exactly.
pub proof fn one_slip_is_forgiven(call: Call, id: Int, keys: [Digit]) {
  require call.directory.is_way_to(id, keys) and wrong_digits(call.dialed, keys) == 1
  claim call.match_count() > 0 or (call.finish() is :near_misses(ids) and ids.has(id))
  claim call.answer() is not :no_match

  call.directory.names_are_ways(id, keys)
  fits_by_count(call.dialed, keys)
  call.is_counted(id, keys, :one_wrong)
}

// Everyone in a menu has a way that the digits start, and a near miss is just one digit off.
pub proof fn no_stranger_is_offered(call: Call, id: Int) {
  spec allowed = if call.finish() is :menu(_) { 0 } else { 1 }

  require offered(call.answer()).has(id) or offered(call.finish()).has(id)

  claim any keys: Digits {
    call.directory.is_way_to(id, keys.digits) and wrong_digits(call.dialed, keys.digits) == allowed
  }

  call.has_a_name(id, call.closest_fit())
}

// A caller never hears an entry twice, or a list with nobody in it.
pub proof fn no_list_repeats_or_is_empty(call: Call, answer: Answer) {
  require answer == call.answer() or answer == call.finish()
  claim offered(answer).all_distinct(id => id)
  claim answer is :listen | :no_match or offered(answer).size > 0
}

// A caller is never kept dialing when the list would already fit in a menu.
pub proof fn no_menu_is_late(call: Call) {
  claim if call.answer() is :listen {
    offered(call.finish()).size + call.left_out(call.finish()) > call.menu_size
  }
}

// A caller is only turned away if dialing on couldn't have helped.
pub proof fn no_match_is_final(call: Call, later: Call) {
  require identical(later.directory, call.directory) and call.dialed.is_prefix_of(later.dialed)
  claim if call.answer() is :no_match { later.answer() is :no_match }

  call.stays_unmatched(later)
}

// Turning word search on never loses an exact match or moves it down.
pub proof fn word_search_only_adds_to_a_menu(plain: Call, call: Call) {
  require plain.directory.word_search is none
  require call.directory.entries == plain.directory.entries and call.dialed == plain.dialed
  require call.longest_menu == plain.longest_menu
  require call.longest_menu is none or call.menu_size == plain.menu_size
  claim if plain.finish() is :menu(before) {
    call.finish() is :menu(ids) and before.is_prefix_of(ids)
  }

  if plain.finish_without_limit() is :menu(before) {
    plain.still_matches(call, before[0])
    if call.finish_without_limit() is :menu(ids) {
      plain.list_starts_list(call, before, ids)
      plain.shortened_starts_shortened(call, before, ids)
    }
  }
}

// A limit changes nothing but the part of a menu that's past it.
pub proof fn a_limit_only_shortens_menus(unlimited: Call, call: Call, longest: MenuLimit) {
  spec limit = max(longest, call.menu_size)

  require unlimited.longest_menu is none and call.longest_menu == longest
  require identical(call.directory, unlimited.directory) and call.dialed == unlimited.dialed
  require call.menu_size == unlimited.menu_size

  claim call.match_count() == unlimited.match_count()
  claim if unlimited.answer() is :listen {
    call.answer() is :listen
  } else {
    call.answer() == call.finish()
  }

  claim if unlimited.finish() is :menu(whole) {
    call.finish() is :menu(ids)
      and whole[..min(limit, whole.size)].is_prefix_of(ids)
      and ids.size + call.left_out(call.finish()) == whole.size
  } else {
    call.finish() == unlimited.finish()
  }

  call.finishes_alike(unlimited)
}

// Past the limit, a caller only hears entries that they've dialed in full.
pub proof fn no_menu_is_needlessly_long(call: Call, at: Int) {
  require call.longest_menu is some(longest) and at >= longest and at >= call.menu_size
  claim if call.finish() is :menu(ids) and ids.get(at) is some(id) {
    call.directory.is_way_to(id, call.dialed)
  }

  if call.finish() is :menu(ids) and ids.get(at) is some(id) {
    prove call.has_dialed_in_full(id)
    call.directory.names_are_ways(id, call.dialed)
  }
}
