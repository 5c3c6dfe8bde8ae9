// The tree is proved against its book of ways to dial. These lemmas carry that over to the entries.
part of keypad

proof fn Directory.finds_matches(self, digits: [Digit], fit: Fit) {
  claim every id: Int {
    @tree.book.finds(digits, id, fit, :all_ways)
      == (@entries.get(id) is some(entry) and entry.matches(digits, fit, @word_search))
  } by {
    @tree.book.finds_by_ways(digits, id, fit, :all_ways)
  }

  claim every id: Int {
    @tree.book.completes(digits, id, fit, :all_ways)
      == (@entries.get(id) is some(entry) and entry.is_spelled_by(digits, fit, @word_search))
  }
}

proof fn Directory.tiers_agree(self, digits: [Digit], fit: Fit) {
  claim every id, entry in @entries {
    @tree.book.tier(digits, id, fit) == entry.tier(digits, fit, @word_search)
  } by {
    @tree.book.finds_by_ways(digits, id, fit, :names_only)
    @tree.book.finds_by_ways(digits, id, fit, :all_ways)
  }
}

proof fn Directory.counts_agree(self, digits: [Digit], fit: Fit) {
  claim @count(digits, fit) == @tree.book.count(digits, fit)
  claim (@count(digits, fit) > 0) == @tree.book.has_match(digits, fit)

  @finds_matches(digits, fit)
  count_by_id(
    @entries,
    entry => entry.matches(digits, fit, @word_search),
    matching.id_limit(@tree.book.ways),
    id => @tree.book.finds(digits, id, fit, :all_ways),
  )
  prove every way in @tree.book.ways {
    if fits(digits, way.keys, fit) { @tree.book.finds(digits, way.entry, fit, :all_ways) }
  }
}

proof fn count_by_id(
  entries: [Entry],
  matches: fn(Entry) -> Bool,
  limit: Int,
  is_found: fn(Int) -> Bool,
) {
  require limit >= 0
  require every id, entry in entries { matches(entry) == (id < limit and is_found(id)) }
  require every id in entries.size..limit { not is_found(id) }
  decreases entries.size + limit
  claim entries.count(matches) == range_list(0, limit).filter(is_found).size

  if limit > entries.size {
    count_by_id(entries, matches, limit - 1, is_found)
  } else if entries.size > 0 {
    count_by_id(entries[..entries.size - 1], matches, min(limit, entries.size - 1), is_found)
  }
}

proof fn Call.agrees_with_book(self, fit: Fit) {
  spec book = @directory.tree.book

  claim @count(fit) == book.count(@dialed, fit)
    and (@count(fit) > 0) == book.has_match(@dialed, fit)
  claim if fit == :exact or not book.has_match(@dialed, :exact) {
    @is_too_many(fit) == (@count(fit) > @menu_size and book.can_separate(@dialed, fit))
  } by {
    book.any_digits_would_do(@dialed, @count(fit), fit)
  }

  @directory.counts_agree(@dialed, fit)
  prove every more: Digits {
    (0 < @directory.count(@dialed + more.digits, fit) < @count(fit))
      == book.has_fewer(@dialed + more.digits, @count(fit), fit)
  } by {
    @directory.counts_agree(@dialed + more.digits, fit)
  }
}

proof fn Call.offer_is_list(self, ids: [Int], fit: Fit) {
  require @directory.tree.book.is_offer(ids, @dialed, fit)
  claim @is_list(ids, fit)

  @directory.finds_matches(@dialed, fit)
  @directory.tiers_agree(@dialed, fit)
  @directory.counts_agree(@dialed, fit)
  @directory.tree.book.offer_has_count(ids, @dialed, fit)
}

proof fn Directory.names_are_ways(self, id: Int, keys: [Digit]) {
  require 0 <= id < @entries.size
  claim @is_way_to(id, keys) == @entries[id].ways(@word_search).has(keys)

  ways_spell_names(@entries[id].names(), keys)
  if @word_search is some(search) { added_ways_spell_names(@entries[id].names(), keys, search) }
}

proof fn added_ways_spell_names(all: [Name], keys: [Digit], search: WordSearch) {
  claim (added_ways(all, search).has(keys) or any name in all { spell(keys, name) })
    == any name in all {
      spell(keys, name) or spell_by_word(keys, name, words.minor_in(search))
    }

  if all.last() is some(last) {
    added_ways_spell_names(all[..all.size - 1], keys, search)
    ways_by_word_spell_name(last, keys, words.minor_in(search))
  }
}

proof fn ways_by_word_spell_name(name: Name, keys: [Digit], minor: [Word]) {
  claim spell(keys, name) or ways_by_word(name, minor).has(keys) == spell_by_word(keys, name, minor)

  match name {
    :clinic(text) => {
      words.have_every_key(text)
      word_ways.later_starts_are(words.words_of(text), minor, keys)
      word_ways.major_starts_are(words.words_of(text), minor, keys)
    }
    :person(given, surname) => {
      givens = word_ways.short_forms(words.words_of(given), minor)
      surnames = word_ways.short_forms(words.words_of(surname), minor)
      both_forms_agree(keys, given, surname, minor)
      both_forms_agree(keys, surname, given, minor)  // The surname may come first too.
      word_ways.pairs_are([keys_of(given)], surnames, keys)
      word_ways.pairs_are(givens, [keys_of(surname)] + surnames, keys)
    }
  }
}

spec fn forms_of(text: Str, minor: [Word]) -> [List<Digit>] {
  [keys_of(text)] + word_ways.short_forms(words.words_of(text), minor)
}

proof fn both_forms_agree(keys: [Digit], first: Str, last: Str, minor: [Word]) {
  claim stand_for_both(keys, first, last, minor) == any head in forms_of(first, minor) {
    any tail in forms_of(last, minor) { keys == head + tail }
  }

  prove every cut in 0..=keys.size {
    stand_for(keys[..cut], first, minor) == forms_of(first, minor).has(keys[..cut])
      and stand_for(keys[cut..], last, minor) == forms_of(last, minor).has(keys[cut..])
      and keys == keys[..cut] + keys[cut..]
  } by {
    forms_agree(keys[..cut], first, minor)
    forms_agree(keys[cut..], last, minor)  // The same goes for the keys after the cut.
  }

  cut_somewhere(keys, forms_of(first, minor), forms_of(last, minor))
}

proof fn cut_somewhere(keys: [Digit], heads: [List<Digit>], tails: [List<Digit>]) {
  claim (any cut in 0..=keys.size { heads.has(keys[..cut]) and tails.has(keys[cut..]) })
    == any head in heads {
      any tail in tails { keys == head + tail }
    }

  prove every head in heads {
    every tail in tails {
      if keys == head + tail { keys[..head.size] == head and keys[head.size..] == tail }
    }
  }
}

proof fn forms_agree(keys: [Digit], text: Str, minor: [Word]) {
  claim stand_for(keys, text, minor) == forms_of(text, minor).has(keys)

  words.have_every_key(text)
  all = words.words_of(text)
  if word_ways.short_forms(all, minor).has(keys) { short_form_is_enough(keys, all, minor) }
  prove every start in 0..all.size {
    every end in start + 1..=all.size {
      if is_enough(all, start, end, minor) {
        forms_of(text, minor).has(words.keys_of_words(all[start..end]))
      }
    }
  } by {
    enough_is_a_form(all, start, end, minor)
  }
}

proof fn short_form_is_enough(keys: [Digit], all: [Word], minor: [Word]) {
  require word_ways.short_forms(all, minor).has(keys)
  claim spell_enough(keys, all, minor)

  if all.find_where(word => not minor.has(word) and words.keys_of_word(word) == keys) is some(at) {
    prove all[at..at + 1] == [all[at]]
    these_words_do(all, at, at + 1, minor)
  } else if all.find_where(word => not minor.has(word)) is some(first)
      and all.find_last_where(word => not minor.has(word)) is some(last) {
    prove word_ways.trimmed_forms(all, minor).has(keys)
    these_words_do(all, first, all.size, minor)
    these_words_do(all, 0, last + 1, minor)
    these_words_do(all, first, last + 1, minor)
  }
}

proof fn these_words_do(all: [Word], start: Int, end: Int, minor: [Word]) {
  require 0 <= start < end <= all.size and is_enough(all, start, end, minor)
  claim spell_enough(words.keys_of_words(all[start..end]), all, minor)
}

proof fn enough_is_a_form(all: [Word], start: Int, end: Int, minor: [Word]) {
  require 0 <= start < end <= all.size and is_enough(all, start, end, minor)
  claim all[start..end] == all
    or word_ways.short_forms(all, minor).has(words.keys_of_words(all[start..end]))

  if end == start + 1 {
    prove all[start..end] == [all[start]]
  } else if end - start < all.size {
    prove word_ways.trimmed_forms(all, minor).has(words.keys_of_words(all[start..end]))
  }
}

proof fn known_name_is_a_way(keys: [Digit], written: Name, known: Name, minor: [Word]) {
  require is_known_as(written, known, minor) and spell(keys, known)
  claim spell_by_word(keys, written, minor)

  if written is :person(written_given, written_surname) and known is :person(given, surname) {
    own_words_are_enough(written_given, given, minor)      // This skips the titles.
    own_words_are_enough(written_surname, surname, minor)  // This skips the degrees.
    (first, last) = (keys_of(given), keys_of(surname))
    if keys == first + last {
      prove keys[..first.size] == first and keys[first.size..] == last
    } else {
      prove keys[..last.size] == last and keys[last.size..] == first
    }
  }
}

proof fn own_words_are_enough(written: Str, known: Str, minor: [Word]) {
  spec all = words.words_of(written)
  spec own = words.words_of(known)

  require only_adds_titles(all, own, minor) or only_adds_degrees(all, own, minor)

  claim stand_for(keys_of(known), written, minor)

  words.have_every_key(known)

  // The name's own words come after its titles, or before its degrees.
  if all != own {
    start = if only_adds_titles(all, own, minor) { all.size - own.size } else { 0 }
    these_words_do(all, start, start + own.size, minor)
  }
}

proof fn ways_spell_names(all: [Name], keys: [Digit]) {
  claim ways_to_dial(all).has(keys) == any name in all { spell(keys, name) }

  if all.last() is some(last) { ways_spell_names(all[..all.size - 1], keys) }
}

proof fn fits_by_count(digits: [Digit], keys: [Digit]) {
  claim fits(digits, keys, :exact) == (wrong_digits(digits, keys) == 0)
  claim fits(digits, keys, :one_wrong) == (wrong_digits(digits, keys) == 1)

  none_or_one(digits.size, at => digits.get(at) != keys.get(at))
}

proof fn none_or_one(limit: Int, is_wrong: fn(Int) -> Bool) {
  spec count = range_list(0, limit).count(is_wrong)

  claim (count == 0) == every at in 0..limit { not is_wrong(at) }
  claim (count == 1) == any wrong in 0..limit {
    every at in 0..limit { is_wrong(at) == (at == wrong) }
  }

  if limit > 0 { none_or_one(limit - 1, is_wrong) }
}

proof fn Call.is_counted(self, id: Int, keys: [Digit], fit: Fit) {
  require @directory.entries.get(id) is some(entry) and entry.ways(@directory.word_search).has(keys)
  require fits(@dialed, keys, fit)
  claim @directory.entries[id].matches(@dialed, fit, @directory.word_search) and @count(fit) > 0
}

proof fn Call.has_a_name(self, id: Int, fit: Fit) {
  require @directory.entries.get(id) is some(entry)
    and entry.matches(@dialed, fit, @directory.word_search)
  claim any keys: Digits {
    @directory.is_way_to(id, keys.digits)
      and wrong_digits(@dialed, keys.digits) == Int(fit == :one_wrong)
  }

  if @directory.entries[id].ways(@directory.word_search).first_where(way => fits(@dialed, way, fit))
      is some(digits) {
    keys = Digits { digits }
    @directory.names_are_ways(id, keys.digits)
    fits_by_count(@dialed, keys.digits)
  }
}

proof fn Call.stays_unmatched(self, later: Call) {
  require identical(later.directory, @directory) and @dialed.is_prefix_of(later.dialed)
  claim if @count(:exact) == 0 and @count(:one_wrong) == 0 {
    later.count(:exact) == 0 and later.count(:one_wrong) == 0
  }

  more = later.dialed[@dialed.size..]
  @agrees_with_book(:exact)
  prove every fit: Fit {
    if @count(:exact) == 0 and @count(fit) == 0 { later.count(fit) == 0 }
  } by {
    @agrees_with_book(fit)
    later.agrees_with_book(fit)
    @directory.tree.book.no_match_is_final(@dialed, more, fit)
  }
}

proof fn Call.still_matches(self, other: Call, id: Int) {
  require other.directory.entries == @directory.entries and other.dialed == @dialed
  require @directory.entries.get(id) is some(entry) and entry.matches(@dialed, :exact, none)
  claim other.count(:exact) > 0

  prove other.directory.entries[id].matches(@dialed, :exact, other.directory.word_search)
}

proof fn Call.list_starts_list(self, other: Call, ids: [Int], longer: [Int]) {
  require @directory.word_search is none
  require other.directory.entries == @directory.entries and other.dialed == @dialed
  require @is_list(ids, :exact) and other.is_list(longer, :exact)
  claim ids.is_prefix_of(longer)

  matching.earlier_tiers_come_first(
    ids,
    longer,
    id => other.tier(id, :exact),
    :start_of_name,
    ids.size,
  )
}

// Without word search, the entries that are dialed in full come first, so a shortened menu has no
// gaps for word search to fill.
proof fn Call.shortened_starts_shortened(self, other: Call, ids: [Int], longer: [Int]) {
  require @directory.word_search is none
  require other.directory.entries == @directory.entries and other.dialed == @dialed
  require other.longest_menu == @longest_menu
  require @longest_menu is none or other.menu_size == @menu_size
  require @is_list(ids, :exact) and ids.is_prefix_of(longer)
  claim @shortened(ids).is_prefix_of(other.shortened(longer))

  if @longest_menu is some(longest) and max(longest, @menu_size) < ids.size {
    limit = max(longest, @menu_size)
    filter_starts_filter(
      ids[limit..],
      longer[limit..],
      id => @has_dialed_in_full(id),
      id => other.has_dialed_in_full(id),
    )
  }
}

proof fn filter_starts_filter(
  ids: [Int],
  longer: [Int],
  strict: fn(Int) -> Bool,
  loose: fn(Int) -> Bool,
) {
  require ids.is_prefix_of(longer)
  require every j in 0..ids.size {
    if strict(ids[j]) {
      loose(ids[j]) and every i in 0..j { strict(ids[i]) }
    }
  }

  decreases ids.size
  claim ids.filter(strict).is_prefix_of(longer.filter(loose))

  if ids.last() is some(last) and not strict(last) {
    filter_starts_filter(ids[..ids.size - 1], longer, strict, loose)
  } else {
    prove ids.filter(strict) == ids and ids.filter(loose) == ids
    prove longer == ids + longer[ids.size..]
    prove longer.filter(loose) == ids.filter(loose) + longer[ids.size..].filter(loose)
  }
}

proof fn Call.finishes_alike(self, other: Call) {
  require identical(other.directory, @directory) and other.dialed == @dialed
  claim @finish_without_limit() == other.finish_without_limit()

  if @finish_without_limit() is not :no_match {
    @has_one_list(
      offered(@finish_without_limit()),
      offered(other.finish_without_limit()),
      @closest_fit(),
    )
  }
}

proof fn Call.has_one_list(self, ids: [Int], others: [Int], fit: Fit) {
  require @is_list(ids, fit) and @is_list(others, fit)
  claim ids == others

  matching.earlier_tiers_come_first(
    ids,
    others,
    id => @tier(id, fit),
    :start_of_way_by_word,
    ids.size,
  )
}
