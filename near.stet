// Searches the tree with one digit wrong. That can lead to several places at once, and an entry can
// be under more than one of them, so their counts can't simply be added.
part proofs/near

import ./letters { Digit }
import ./matching { Book, fits, is_start, slips_at }
import ./tree { Place, Tree, has_key, root }

// Returns each place that the digits lead to if exactly one of them is changed.
pub fn places(tree: Tree, digits: [Digit]) -> List<Place> {
  proved require tree.has(root) and not tree.book.has_match(digits, :exact)
  claim are_near(tree, result, digits)
  claim never panics

  var found = List<Place>(), exact = root
  for at, digit in digits {
    // The digits so far lead to `exact`, and every slip among them has been found.
    invariant tree.has(exact) and exact.keys == digits[..at]
    invariant every way in tree.book.ways {
      every wrong in 0..at {
        if slips_at(digits, way.keys, wrong) { passes(found, way.keys) }
      }
    }

    add_slips(tree, exact, digits, at, edit found)

    exact = tree.after(exact, digit) else break
  }

  found
}

// Adds the places for a wrong digit at one position. The digits before it lead to `exact`.
inline fn add_slips(tree: Tree, exact: Place, digits: [Digit], at: Int, edit found: List<Place>) {
  proved require 0 <= at < digits.size and tree.has(exact) and exact.keys == digits[..at]
  proved require every place in found { is_near(tree, place, digits) }
  claim (old found).is_prefix_of(found) and every place in found { is_near(tree, place, digits) }
  claim every way in tree.book.ways {
    if slips_at(digits, way.keys, at) { passes(found, way.keys) }
  }

  claim never panics

  var others = tree.next_keys(exact) & ~(u16(1) << digits[at])
  while others != 0 {
    invariant every way in tree.book.ways {
      if slips_at(digits, way.keys, at) { has_key(others, way.keys[at]) or passes(found, way.keys) }
    }

    decreases others

    other = Digit(others.trailing_zeros())
    spec changed = digits[..at] + [other] + digits[at + 1..]
    prove slips_at(digits, changed, at)

    if follow(tree, exact, other, digits[at + 1..]) is some(place) { found.push(place) }
    others &= others - 1
  }
}

fn follow(tree: Tree, start: Place, first: Digit, rest: [Digit]) -> Place? {
  spec keys = start.keys + [first] + rest

  proved require tree.has(start)
  claim if result is some(place) {
    tree.has(place) and place.keys == keys
  } else {
    not tree.book.has_match(keys, :exact)
  }

  claim never panics

  var place = try tree.after(start, first)
  for at, digit in rest {
    invariant tree.has(place) and place.keys == start.keys + [first] + rest[..at]

    place = try tree.after(place, digit)
  }

  place
}

// Moves each place on by one digit, and drops those from which it leads nowhere.
pub fn advance(tree: Tree, edit group: List<Place>, digit: Digit, digits: ProofOnly<List<Digit>>) {
  proved require are_near(tree, group, digits)
  claim are_near(tree, group, digits + [digit])
  claim never panics

  var kept = 0
  for i in 0..group.size {
    invariant 0 <= kept <= i and group.size == old group.size and group[i..] == (old group)[i..]
    invariant is_advanced(tree, group[..kept], (old group)[..i], digit)

    group[kept] = tree.after(group[i], digit) else continue
    kept += 1
  }

  group.truncate(kept)
  proof still_near(tree, group, old group, digits, digit)
}

// Returns the near misses, in the order that they're offered.
pub fn entries(tree: Tree, group: [Place], digits: ProofOnly<List<Digit>>) -> List<Int> {
  proved require are_near(tree, group, digits)
  claim tree.book.is_offer(result, digits, :one_wrong)
  claim result.size == tree.book.count(digits, :one_wrong) by {
    tree.book.offer_has_count(result, digits, :one_wrong)
  }

  claim never panics

  proof has_their_tiers(tree, group, digits)
  tree.entries(group)
}

// Whether the places have too many entries for a menu, and more digits could separate them.
pub fn should_listen(
  tree: Tree,
  group: [Place],
  menu_size: Int,
  digits: ProofOnly<List<Digit>>,
) -> Bool {
  spec book = tree.book

  proved require are_near(tree, group, digits) and menu_size >= 0
  claim result
    == (book.count(digits, :one_wrong) > menu_size and book.can_separate(digits, :one_wrong))
  claim never panics

  var at_least = 0, at_most = i128(0)
  for at, place in group {
    // The true count is between the largest of the places' counts and their sum.
    invariant at_least <= book.count(digits, :one_wrong)
      and at_most == total_count(book, group[..at])

    proof count_is_between(tree, group, digits)
    count = tree.count(place)
    at_least = max(at_least, count)
    at_most += count
  }

  proof count_is_between(tree, group, digits)
  proof if book.can_leave_fewer(digits, at_least, :one_wrong) {
    fewer_than_more(book, digits, at_least, book.count(digits, :one_wrong))
  }

  // The bounds nearly always decide, which saves listing what may be most of the directory.
  if at_most <= menu_size { return false }
  if at_least > menu_size and can_narrow(tree, group, at_least, digits) { return true }

  count = entries(tree, group, digits).size
  count > menu_size and can_narrow(tree, group, count, digits)
}

// Whether some more digits would leave at least one entry, and fewer than `count`. A digit never
// adds entries, so it's enough to count them where no more can be dialed.
fn can_narrow(tree: Tree, start: [Place], count: Int, dialed: ProofOnly<List<Digit>>) -> Bool {
  spec book = tree.book

  proved require are_near(tree, start, dialed) and start.size > 0
  claim result == book.can_leave_fewer(dialed, count, :one_wrong)
  claim never panics
  claim terminates

  // The first such end is usually enough, so a fork's other keys aren't followed until they're due.
  var forks = List<Fork>(), group = copy start, digits = dialed
  loop {
    invariant are_near(tree, group, digits) and group.size > 0
    invariant every fork in forks { fork.is_sound(tree) }
    invariant book.can_leave_fewer(dialed, count, :one_wrong)
      == (book.can_leave_fewer(digits, count, :one_wrong) or any_narrows(book, forks, count))

    spec steps = steps_from(book, digits.size) + steps_left(book, forks)

    decreases steps

    var keys = next_keys(tree, group, digits)
    proof narrows_at_an_end(tree, group, digits, keys, count)
    if keys == 0 {
      if entries(tree, group, digits).size < count { return true }
      fork = forks.pop() else return false
      keys = fork.keys_left
      digits = fork.digits
      group = fork.group
    }

    proof lowest_key_first(book, digits, keys, count)
    proof one_step_fewer(book, digits, keys)
    keys_left = keys & (keys - 1)
    if keys_left != 0 { forks.push(Fork { group, keys_left, digits }) }
    key = Digit(keys.trailing_zeros())
    advance(tree, edit group, key, digits)
    digits = proof_only(digits + [key])
  }
}

type Fork { group: List<Place>, keys_left: u16, digits: ProofOnly<List<Digit>> }

inline fn next_keys(tree: Tree, group: [Place], digits: ProofOnly<List<Digit>>) -> u16 {
  proved require are_near(tree, group, digits)
  claim are_next_keys(tree.book, digits, result)
  claim never panics

  var keys = u16(0)
  for at, place in group {
    invariant every key: Digit {
      has_key(keys, key)
        == any done in group[..at] { tree.book.has_match(done.keys + [key], :exact) }
    }

    keys |= tree.next_keys(place)
  }

  prove every key in 0..10 {
    has_key(keys, key) == tree.book.has_match(digits + [Digit(key)], :one_wrong)
  } by {
    leads_on(tree, group, digits, Digit(key))
  }

  keys
}
