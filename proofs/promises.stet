// The lemmas for promises.stet, under the promise that each serves. Several promises also use
// `ways_agree`, which is in proofs/ways.stet.
part of keypad

// For `a_spelled_name_is_never_lost` and `one_slip_is_forgiven`.

proof fn Call.is_counted(self, id: Int, keys: [Digit], fit: Fit) {
  require @directory.entries.get(id) is some(entry) and entry.ways(@directory.word_search).has(keys)
  require fits(@dialed, keys, fit)
  claim @directory.entries[id].matches(@dialed, fit, @directory.word_search) and @count(fit) > 0
}

// For `no_title_or_degree_hides_a_person`.

proof fn known_name_is_a_way(keys: [Digit], written: Name, known: Name, minor: [Word]) {
  require is_known_as(written, known, minor) and spell(keys, known)
  claim spell_by_word(keys, written, minor)

  if written is :person(written_given, written_surname) and known is :person(given, surname) {
    own_words_are_enough(written_given, given, minor)      // This skips the titles.
    own_words_are_enough(written_surname, surname, minor)  // This skips the degrees.
    (first, last) = (keys_of(given), keys_of(surname))
    if keys == first + last {
      prove keys[..first.size] == first and keys[first.size..] == last
    } else {
      prove keys[..last.size] == last and keys[last.size..] == first
    }
  }
}

proof fn own_words_are_enough(written: Str, known: Str, minor: [Word]) {
  spec all = words.words_of(written)
  spec own = words.words_of(known)

  require only_adds_titles(all, own, minor) or only_adds_degrees(all, own, minor)

  claim stand_for(keys_of(known), written, minor)

  words.have_every_key(known)

  // The name's own words come after its titles, or before its degrees.
  if all != own {
    start = if only_adds_titles(all, own, minor) { all.size - own.size } else { 0 }
    these_words_do(all, start, start + own.size, minor)
  }
}

// For `one_slip_is_forgiven` and `no_stranger_is_offered`.

proof fn fits_by_count(digits: [Digit], keys: [Digit]) {
  claim fits(digits, keys, :exact) == (wrong_digits(digits, keys) == 0)
  claim fits(digits, keys, :one_wrong) == (wrong_digits(digits, keys) == 1)

  none_or_one(digits.size, at => digits.get(at) != keys.get(at))
}

proof fn none_or_one(limit: Int, is_wrong: fn(Int) -> Bool) {
  spec count = range_list(0, limit).count(is_wrong)

  claim (count == 0) == every at in 0..limit { not is_wrong(at) }
  claim (count == 1) == any wrong in 0..limit {
    every at in 0..limit { is_wrong(at) == (at == wrong) }
  }

  if limit > 0 { none_or_one(limit - 1, is_wrong) }
}

// For `no_stranger_is_offered`.

proof fn Call.has_a_fitting_way(self, id: Int, fit: Fit) {
  require @directory.entries.get(id) is some(entry)
    and entry.matches(@dialed, fit, @directory.word_search)
  claim any keys: Digits {
    @directory.is_way_to(id, keys.digits)
      and wrong_digits(@dialed, keys.digits) == Int(fit == :one_wrong)
  }

  if @directory.entries[id].ways(@directory.word_search).first_where(way => fits(@dialed, way, fit))
      is some(digits) {
    keys = Digits { digits }
    @directory.ways_agree(id, keys.digits)
    fits_by_count(@dialed, keys.digits)
  }
}

// For `no_match_is_final`.

proof fn Call.stays_unmatched(self, later: Call) {
  require identical(later.directory, @directory) and @dialed.is_prefix_of(later.dialed)
  claim if @count(:exact) == 0 and @count(:one_wrong) == 0 {
    later.count(:exact) == 0 and later.count(:one_wrong) == 0
  }

  more = later.dialed[@dialed.size..]
  @agrees_with_book(:exact)
  prove every fit: Fit {
    if @count(:exact) == 0 and @count(fit) == 0 { later.count(fit) == 0 }
  } by {
    @agrees_with_book(fit)
    later.agrees_with_book(fit)
    @directory.tree.book.no_match_is_final(@dialed, more, fit)
  }
}

// For `word_search_only_adds_to_a_menu`.

proof fn Call.still_matches(self, other: Call, id: Int) {
  require other.directory.entries == @directory.entries and other.dialed == @dialed
  require @directory.entries.get(id) is some(entry) and entry.matches(@dialed, :exact, none)
  claim other.count(:exact) > 0

  prove other.directory.entries[id].matches(@dialed, :exact, other.directory.word_search)
}

proof fn Call.list_starts_list(self, other: Call, ids: [Int], longer: [Int]) {
  require @directory.word_search is none
  require other.directory.entries == @directory.entries and other.dialed == @dialed
  require @is_list(ids, :exact) and other.is_list(longer, :exact)
  claim ids.is_prefix_of(longer)

  matching.earlier_tiers_come_first(
    ids,
    longer,
    id => other.tier(id, :exact),
    :start_of_name,
    ids.size,
  )
}

// Without word search, the entries that are dialed in full come first, so a shortened menu has no
// gaps for word search to fill.
proof fn Call.shortened_starts_shortened(self, other: Call, ids: [Int], longer: [Int]) {
  require @directory.word_search is none
  require other.directory.entries == @directory.entries and other.dialed == @dialed
  require other.longest_menu == @longest_menu
  require @longest_menu is none or other.menu_size == @menu_size
  require @is_list(ids, :exact) and ids.is_prefix_of(longer)
  claim @shortened(ids).is_prefix_of(other.shortened(longer))

  if @longest_menu is some(longest) and max(longest, @menu_size) < ids.size {
    limit = max(longest, @menu_size)
    filter_starts_filter(
      ids[limit..],
      longer[limit..],
      id => @has_dialed_in_full(id),
      id => other.has_dialed_in_full(id),
    )
  }
}

proof fn filter_starts_filter(
  ids: [Int],
  longer: [Int],
  strict: fn(Int) -> Bool,
  loose: fn(Int) -> Bool,
) {
  require ids.is_prefix_of(longer)
  require every j in 0..ids.size {
    if strict(ids[j]) {
      loose(ids[j]) and every i in 0..j { strict(ids[i]) }
    }
  }

  decreases ids.size
  claim ids.filter(strict).is_prefix_of(longer.filter(loose))

  if ids.last() is some(last) and not strict(last) {
    filter_starts_filter(ids[..ids.size - 1], longer, strict, loose)
  } else {
    prove ids.filter(strict) == ids and ids.filter(loose) == ids
    prove longer == ids + longer[ids.size..]
    prove longer.filter(loose) == ids.filter(loose) + longer[ids.size..].filter(loose)
  }
}

// For `a_limit_only_shortens_menus`.

proof fn Call.finishes_alike(self, other: Call) {
  require identical(other.directory, @directory) and other.dialed == @dialed
  claim @finish_without_limit() == other.finish_without_limit()

  if @finish_without_limit() is not :no_match {
    @has_one_list(
      offered(@finish_without_limit()),
      offered(other.finish_without_limit()),
      @closest_fit(),
    )
  }
}

proof fn Call.has_one_list(self, ids: [Int], others: [Int], fit: Fit) {
  require @is_list(ids, fit) and @is_list(others, fit)
  claim ids == others

  matching.earlier_tiers_come_first(
    ids,
    others,
    id => @tier(id, fit),
    :start_of_way_by_word,
    ids.size,
  )
}
