// The tree is proved against its book of ways to dial. These lemmas carry that over to the entries.
part of keypad

proof fn Directory.finds_matches(self, digits: [Digit], fit: Fit) {
  claim every id: Int {
    @tree.book.finds(digits, id, fit, :all_ways)
      == (@entries.get(id) is some(entry) and entry.matches(digits, fit, @word_search))
  } by {
    @tree.book.finds_by_ways(digits, id, fit, :all_ways)
  }

  claim every id: Int {
    @tree.book.completes(digits, id, fit, :all_ways)
      == (@entries.get(id) is some(entry) and entry.is_spelled_by(digits, fit, @word_search))
  }
}

proof fn Directory.tiers_agree(self, digits: [Digit], fit: Fit) {
  claim every id, entry in @entries {
    @tree.book.tier(digits, id, fit) == entry.tier(digits, fit, @word_search)
  } by {
    @tree.book.finds_by_ways(digits, id, fit, :names_only)
    @tree.book.finds_by_ways(digits, id, fit, :all_ways)
  }
}

proof fn Directory.counts_agree(self, digits: [Digit], fit: Fit) {
  claim @count(digits, fit) == @tree.book.count(digits, fit)
  claim (@count(digits, fit) > 0) == @tree.book.has_match(digits, fit)

  @finds_matches(digits, fit)
  count_by_id(
    @entries,
    entry => entry.matches(digits, fit, @word_search),
    matching.id_limit(@tree.book.ways),
    id => @tree.book.finds(digits, id, fit, :all_ways),
  )
  prove every way in @tree.book.ways {
    if fits(digits, way.keys, fit) { @tree.book.finds(digits, way.entry, fit, :all_ways) }
  }
}

proof fn count_by_id(
  entries: [Entry],
  matches: fn(Entry) -> Bool,
  limit: Int,
  is_found: fn(Int) -> Bool,
) {
  require limit >= 0
  require every id, entry in entries { matches(entry) == (id < limit and is_found(id)) }
  require every id in entries.size..limit { not is_found(id) }
  decreases entries.size + limit
  claim entries.count(matches) == range_list(0, limit).filter(is_found).size

  if limit > entries.size {
    count_by_id(entries, matches, limit - 1, is_found)
  } else if entries.size > 0 {
    count_by_id(entries[..entries.size - 1], matches, min(limit, entries.size - 1), is_found)
  }
}

proof fn Call.agrees_with_book(self, fit: Fit) {
  spec book = @directory.tree.book

  claim @count(fit) == book.count(@dialed, fit)
    and (@count(fit) > 0) == book.has_match(@dialed, fit)
  claim if fit == :exact or not book.has_match(@dialed, :exact) {
    @is_too_many(fit) == (@count(fit) > @menu_size and book.can_separate(@dialed, fit))
  } by {
    book.any_digits_would_do(@dialed, @count(fit), fit)
  }

  @directory.counts_agree(@dialed, fit)
  prove every more: Digits {
    (0 < @directory.count(@dialed + more.digits, fit) < @count(fit))
      == book.has_fewer(@dialed + more.digits, @count(fit), fit)
  } by {
    @directory.counts_agree(@dialed + more.digits, fit)
  }
}

proof fn Call.offer_is_list(self, ids: [Int], fit: Fit) {
  require @directory.tree.book.is_offer(ids, @dialed, fit)
  claim @is_list(ids, fit)

  @directory.finds_matches(@dialed, fit)
  @directory.tiers_agree(@dialed, fit)
  @directory.counts_agree(@dialed, fit)
  @directory.tree.book.offer_has_count(ids, @dialed, fit)
}
