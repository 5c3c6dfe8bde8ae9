// How matches and their counts change as more digits are dialed.
part of matching

pub proof fn Book.more_digits_never_add(self, digits: [Digit], longer: [Digit], fit: Fit) {
  require every way in @ways {
    if fits(longer, way.keys, fit) { fits(digits, way.keys, fit) }
  }

  claim @count(longer, fit) <= @count(digits, fit)

  unfold @count(longer, fit)
  unfold @count(digits, fit)
  fewer_pass(
    id_limit(@ways),
    entry => @finds(longer, entry, fit, :all_ways),
    entry => @finds(digits, entry, fit, :all_ways),
  )
}

pub proof fn Book.same_count(self, digits: [Digit], other: [Digit]) {
  require every way in @ways { is_start(digits, way.keys) == is_start(other, way.keys) }
  claim @count(digits, :exact) == @count(other, :exact)

  @more_digits_never_add(digits, other, :exact)
  @more_digits_never_add(other, digits, :exact)
}

// Whether this key, or some digits after it, would separate the matches.
pub spec fn Book.is_separated_by(self, digits: [Digit], key: Digit) -> Bool {
  next = digits + [key]
  @has_match(next, :exact)
    and (@can_separate(next, :exact) or @count(next, :exact) < @count(digits, :exact))
}

pub proof fn Book.separated_by_some_key(self, digits: [Digit]) {
  claim @can_separate(digits, :exact) == any key in 0..10 { @is_separated_by(digits, Digit(key)) }

  prove every key in 0..10 {
    @can_leave_fewer(digits + [Digit(key)], @count(digits, :exact), :exact)
      == @is_separated_by(digits, Digit(key))
  } by {
    @more_digits_never_add(digits, digits + [Digit(key)], :exact)
    @key_by_key(digits + [Digit(key)], @count(digits, :exact), :exact)
  }

  @key_by_key(digits, @count(digits, :exact), :exact)
}

// There's only one way to list some ids in ascending order.
pub proof fn ascending_is_filter(ids: [Int], limit: Int, is_wanted: fn(Int) -> Bool) {
  require limit >= 0 and is_ascending(ids)
  require every id in ids { 0 <= id < limit and is_wanted(id) }
  require every id in 0..limit {
    if is_wanted(id) { ids.has(id) }
  }

  decreases limit
  claim ids == range_list(0, limit).filter(is_wanted)

  if limit > 0 {
    if ids.last() == limit - 1 {
      ascending_is_filter(ids[..ids.size - 1], limit - 1, is_wanted)
    } else {
      ascending_is_filter(ids, limit - 1, is_wanted)
    }
  }
}

pub proof fn id_limit_is_reached(ways: [Way]) {
  claim id_limit(ways) == 0 or any way in ways { way.entry + 1 == id_limit(ways) }

  if ways.size > 0 { id_limit_is_reached(ways[..ways.size - 1]) }
}

pub proof fn fewer_pass(limit: Int, strict: fn(Int) -> Bool, loose: fn(Int) -> Bool) {
  require every id in 0..limit {
    if strict(id) { loose(id) }
  }

  claim range_list(0, limit).filter(strict).size <= range_list(0, limit).filter(loose).size

  if limit > 0 { fewer_pass(limit - 1, strict, loose) }
}

pub proof fn Book.offer_has_count(self, ids: [Int], digits: [Digit], fit: Fit) {
  require @is_offer(ids, digits, fit)
  claim ids.size == @count(digits, fit) and ids.all_distinct(id => id)
  claim @has_match(digits, fit) == (ids.size > 0)

  found = range_list(0, id_limit(@ways)).filter(entry => @finds(digits, entry, fit, :all_ways))
  prove every way in @ways {
    if fits(digits, way.keys, fit) { ids.has(way.entry) }
  }

  prove every id in ids { range_list(0, id_limit(@ways)).get(id) == id }
  prove every id in ids { found.has(id) }
  pigeonhole(ids, id => id, found)
  pigeonhole(found, id => id, ids)
}

pub proof fn Book.finds_by_ways(self, digits: [Digit], id: Int, fit: Fit, scope: Scope) {
  spec all = @ways_to(id, :by_name) + if scope == :all_ways { @ways_to(id, :by_word) } else { [] }

  claim @finds(digits, id, fit, scope) == any keys in all { fits(digits, keys, fit) }
  claim @completes(digits, id, fit, scope)
    == any keys in all { fits(digits, keys, fit) and keys.size == digits.size }
}

pub proof fn Book.no_match_is_final(self, digits: [Digit], more: [Digit], fit: Fit) {
  require not @has_match(digits, :exact) and not @has_match(digits, fit)
  claim not @has_match(digits + more, fit)
}

// The digits that leave fewer matches can be looked for one key at a time.
pub proof fn Book.key_by_key(self, digits: [Digit], count: Int, fit: Fit) {
  require fit == :exact or not @has_match(digits, :exact)
  claim if @can_leave_fewer(digits, count, fit) { @has_match(digits, fit) }
  claim @can_leave_fewer(digits, count, fit)
    == (@has_fewer(digits, count, fit)
      or any key in 0..10 { @can_leave_fewer(digits + [Digit(key)], count, fit) })

  // Any digits that leave fewer matches are either none at all, or start with some key.
  prove every more: Digits {
    if @has_fewer(digits + more.digits, count, fit) {
      @has_match(digits, fit)
        and if more.digits.first() is some(key) {
          @can_leave_fewer(digits + [key], count, fit)
        } else {
          @has_fewer(digits, count, fit)
        }
    }
  }

  prove every key in 0..10 {
    if @can_leave_fewer(digits + [Digit(key)], count, fit) { @can_leave_fewer(digits, count, fit) }
  }

  // Those steps cover every string of digits, and so the rest of each name.
  @any_digits_would_do(digits, count, fit)
}

proof fn Book.leaves_fewer(self, digits: [Digit], more: Digits, count: Int, fit: Fit) {
  spec longer = digits + more.digits

  require fit == :exact or not @has_match(digits, :exact)

  claim if @has_fewer(longer, count, fit) { @can_leave_fewer(digits, count, fit) }

  if @ways.first_where(way => fits(longer, way.keys, fit)) is some(found) {
    prove found.keys[digits.size..longer.size] == more.digits
  }
}

// Trying the rest of each name is as good as trying every string of digits.
pub proof fn Book.any_digits_would_do(self, digits: [Digit], count: Int, fit: Fit) {
  require fit == :exact or not @has_match(digits, :exact)
  claim @can_leave_fewer(digits, count, fit)
    == any more: Digits { @has_fewer(digits + more.digits, count, fit) }

  prove every more: Digits {
    if @has_fewer(digits + more.digits, count, fit) { @can_leave_fewer(digits, count, fit) }
  } by {
    @leaves_fewer(digits, more, count, fit)
  }

  prove every way in @ways {
    every end in digits.size..=way.keys.size {
      if @has_fewer(digits + way.keys[digits.size..end], count, fit) {
        any more: Digits { @has_fewer(digits + more.digits, count, fit) }
      }
    }
  } by {
    @these_digits_do(digits, Digits { digits: way.keys[digits.size..end] }, count, fit)
  }
}

proof fn Book.these_digits_do(self, digits: [Digit], these: Digits, count: Int, fit: Fit) {
  claim if @has_fewer(digits + these.digits, count, fit) {
    any more: Digits { @has_fewer(digits + more.digits, count, fit) }
  }
}

// If one list has just the tiers of another up to `last`, they agree on its first `count` ids.
pub proof fn earlier_tiers_come_first(
  ids: [Int],
  longer: [Int],
  tier: fn(Int) -> Tier,
  last: Tier,
  count: Int,
) {
  require is_in_order(ids, tier) and is_in_order(longer, tier) and 0 <= count <= ids.size
  require every id in ids { not last.is_before(tier(id)) and longer.has(id) }
  require every id in longer { last.is_before(tier(id)) or ids.has(id) }
  decreases count
  claim count <= longer.size and every i in 0..count { ids[i] == longer[i] }

  if count > 0 { earlier_tiers_come_first(ids, longer, tier, last, count - 1) }
}
