// Why a group of places stands for just the near misses of some digits.
part of near

pub spec fn are_near(tree: Tree, group: [Place], digits: [Digit]) -> Bool {
  not tree.book.has_match(digits, :exact)
    and (every place in group { is_near(tree, place, digits) })
    and every way in tree.book.ways {
      if fits(digits, way.keys, :one_wrong) { passes(group, way.keys) }
    }
}

spec fn is_near(tree: Tree, place: Place, digits: [Digit]) -> Bool {
  tree.has(place) and place.keys.size == digits.size and fits(digits, place.keys, :one_wrong)
}

spec fn passes(group: [Place], keys: [Digit]) -> Bool {
  any place in group { is_start(place.keys, keys) }
}

// Whether `moved` has just the places that the digit leads to from those in `group`.
spec fn is_advanced(tree: Tree, moved: [Place], group: [Place], digit: Digit) -> Bool {
  (every next in moved {
    tree.has(next) and any place in group { next.keys == place.keys + [digit] }
  })
    and every place in group {
      if tree.book.has_match(place.keys + [digit], :exact) {
        any next in moved { next.keys == place.keys + [digit] }
      }
    }
}

proof fn still_near(tree: Tree, moved: [Place], group: [Place], digits: [Digit], digit: Digit) {
  require are_near(tree, group, digits) and is_advanced(tree, moved, group, digit)
  claim are_near(tree, moved, digits + [digit])

  prove every place in group { fits(digits + [digit], place.keys + [digit], :one_wrong) }
}

pub proof fn has_the_near_misses(tree: Tree, group: [Place], digits: [Digit]) {
  require are_near(tree, group, digits)
  claim every way in tree.book.ways {
    passes(group, way.keys) == fits(digits, way.keys, :one_wrong)
  }

  claim every id: Int {
    tree.is_under(group, id, :all_ways) == tree.book.finds(digits, id, :one_wrong, :all_ways)
  }

  claim every id: Int {
    tree.ends_at(group, id, :all_ways) == tree.book.completes(digits, id, :one_wrong, :all_ways)
  }

  claim tree.book.has_match(digits, :one_wrong) == (group.size > 0)
}

proof fn has_their_tiers(tree: Tree, group: [Place], digits: [Digit]) {
  require are_near(tree, group, digits)
  claim every id: Int {
    tree.tier(group, id) == tree.book.tier(digits, id, :one_wrong)
  }
}

proof fn leads_on(tree: Tree, group: [Place], digits: [Digit], key: Digit) {
  require are_near(tree, group, digits)
  claim tree.book.has_match(digits + [key], :one_wrong)
    == any place in group { tree.book.has_match(place.keys + [key], :exact) }
}

spec fn total_count(book: Book, group: [Place]) -> Int {
  group.sum(place => book.count(place.keys, :exact))
}

proof fn count_is_between(tree: Tree, group: [Place], digits: [Digit]) {
  spec count = tree.book.count(digits, :one_wrong)

  require are_near(tree, group, digits)

  claim count <= total_count(tree.book, group)
  claim every place in group { tree.book.count(place.keys, :exact) <= count }

  limit = matching.id_limit(tree.book.ways)
  has_the_near_misses(tree, group, digits)
  unfold tree.book.count(digits, :one_wrong)
  at_most_the_total(tree, group)
  prove every place in group { tree.book.count(place.keys, :exact) <= count } by {
    unfold tree.book.count(place.keys, :exact)
    matching.fewer_pass(
      limit,
      id => tree.book.finds(place.keys, id, :exact, :all_ways),
      id => tree.book.finds(digits, id, :one_wrong, :all_ways),
    )
  }
}

proof fn at_most_the_total(tree: Tree, group: [Place]) {
  spec limit = matching.id_limit(tree.book.ways)

  claim range_list(0, limit).filter(id => tree.is_under(group, id, :all_ways)).size
    <= total_count(tree.book, group)

  if group.last() is some(last) {
    before = group[..group.size - 1]
    at_most_the_total(tree, before)
    unfold tree.book.count(last.keys, :exact)
    either_passes(
      limit,
      id => tree.is_under(group, id, :all_ways),
      id => tree.is_under(before, id, :all_ways),
      id => tree.book.finds(last.keys, id, :exact, :all_ways),
    )
  }
}

proof fn either_passes(
  limit: Int,
  either: fn(Int) -> Bool,
  one: fn(Int) -> Bool,
  other: fn(Int) -> Bool,
) {
  spec ids = range_list(0, limit)

  require every id in 0..limit {
    if either(id) { one(id) or other(id) }
  }

  claim ids.filter(either).size <= ids.filter(one).size + ids.filter(other).size

  if limit > 0 { either_passes(limit - 1, either, one, other) }
}

// Whether going on with one of these keys could leave fewer than `count` near misses.
spec fn narrows_by(book: Book, digits: [Digit], keys: u16, count: Int) -> Bool {
  opaque

  any key in 0..10 {
    has_key(keys, key) and book.can_leave_fewer(digits + [Digit(key)], count, :one_wrong)
  }
}

// It's enough to count the entries where no more can be dialed.
proof fn narrows_at_an_end(tree: Tree, group: [Place], digits: [Digit], keys: u16, count: Int) {
  spec book = tree.book

  require are_near(tree, group, digits) and are_next_keys(book, digits, keys)

  claim book.can_leave_fewer(digits, count, :one_wrong)
    == if keys == 0 {
      group.size > 0 and book.count(digits, :one_wrong) < count
    } else {
      narrows_by(book, digits, keys, count)
    }

  prove book.has_match(digits, :one_wrong) == (group.size > 0) by {
    has_the_near_misses(tree, group, digits)
  }

  book.key_by_key(digits, count, :one_wrong)
  prove every key in 0..10 {
    if book.can_leave_fewer(digits + [Digit(key)], count, :one_wrong) { has_key(keys, key) }
  }

  if keys != 0 {
    key = Digit(keys.trailing_zeros())

    book.more_digits_never_add(digits, digits + [key], :one_wrong)
    book.key_by_key(digits + [key], count, :one_wrong)
  }
}

spec fn are_next_keys(book: Book, digits: [Digit], keys: u16) -> Bool {
  keys < 1 << 10 and every key in 0..10 {
    has_key(keys, key) == book.has_match(digits + [Digit(key)], :one_wrong)
  }
}

// Whether there's a key to try, and each one leads to some near miss.
spec fn all_lead_on(book: Book, digits: [Digit], keys: u16) -> Bool {
  0 < keys < 1 << 10 and every key in 0..10 {
    if has_key(keys, key) { book.has_match(digits + [Digit(key)], :one_wrong) }
  }
}

proof fn lowest_key_first(book: Book, digits: [Digit], keys: u16, count: Int) {
  spec next = digits + [Digit(keys.trailing_zeros())]
  spec left = keys & (keys - 1)

  require all_lead_on(book, digits, keys)

  claim keys.trailing_zeros() < 10
    and book.has_match(next, :one_wrong)
    and (left == 0 or all_lead_on(book, digits, left))
  claim narrows_by(book, digits, keys, count)
    == (book.can_leave_fewer(next, count, :one_wrong)
      or (left != 0 and narrows_by(book, digits, left, count)))
}

proof fn fewer_than_more(book: Book, digits: [Digit], low: Int, high: Int) {
  require low <= high and book.can_leave_fewer(digits, low, :one_wrong)
  claim book.can_leave_fewer(digits, high, :one_wrong)
}

spec fn Fork.is_sound(self, tree: Tree) -> Bool {
  opaque

  are_near(tree, @group, @digits) and all_lead_on(tree.book, @digits, @keys_left)
}

spec fn any_narrows(book: Book, forks: [Fork], count: Int) -> Bool {
  any fork in forks { narrows_by(book, fork.digits, fork.keys_left, count) }
}

// More than the steps that a search takes, once it has dialed `depth` digits.
spec fn steps_from(book: Book, depth: Int) -> Int {
  decreases max(matching.longest(book.ways) + 1 - depth, 0)
  claim result >= 1

  if depth > matching.longest(book.ways) { 1 } else { 1 + 16 * steps_from(book, depth + 1) }
}

spec fn steps_for(book: Book, depth: Int, keys: u16) -> Int {
  opaque

  claim result >= 0

  keys.count_ones() * steps_from(book, depth + 1)
}

spec fn steps_left(book: Book, forks: [Fork]) -> Int {
  claim result >= 0

  forks.sum(fork => steps_for(book, fork.digits.size, fork.keys_left))
}

proof fn one_step_fewer(book: Book, digits: [Digit], keys: u16) {
  spec left = keys & (keys - 1)

  require all_lead_on(book, digits, keys)

  claim steps_for(book, digits.size, keys) < steps_from(book, digits.size)
  claim steps_for(book, digits.size, keys)
    == steps_for(book, digits.size, left) + steps_from(book, digits.size + 1)
}
