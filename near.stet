// Searches the tree with one digit wrong. That can lead to several places at once, and an entry can
// be under more than one of them, so their counts can't simply be added.
import ./letters { Digit }
import ./tree { Place, Tree, root }

// Returns each place that the digits lead to if exactly one of them is changed.
pub fn places(tree: Tree, digits: [Digit]) -> List<Place> {
  var found = List<Place>(), exact = root
  for at, digit in digits {
    var others = tree.next_keys(exact) & ~(u16(1) << digit)
    while others != 0 {
      other = Digit(others.trailing_zeros())
      if follow(tree, exact, other, digits[at + 1..]) is some(place) { found.push(place) }
      others &= others - 1
    }

    exact = tree.after(exact, digit) else break
  }

  found
}

fn follow(tree: Tree, start: Place, first: Digit, rest: [Digit]) -> Place? {
  var place = try tree.after(start, first)
  for digit in rest { place = try tree.after(place, digit) }
  place
}

// Moves each place on by one digit, and drops those from which it leads nowhere.
pub fn advance(tree: Tree, edit group: List<Place>, digit: Digit) {
  var kept = 0
  for i in 0..group.size {
    group[kept] = tree.after(group[i], digit) else continue
    kept += 1
  }

  group.truncate(kept)
}

// Whether the places have too many entries for a menu, and more digits could separate them.
pub fn should_listen(tree: Tree, group: [Place], menu_size: Int) -> Bool {
  var at_least = 0, at_most = 0
  for place in group {
    count = tree.count(place)
    at_least = max(at_least, count)
    at_most += count
  }

  // The bounds nearly always decide, which saves listing what may be most of the directory.
  if at_most <= menu_size { return false }
  if at_least > menu_size and can_narrow(tree, group, at_least) { return true }

  count = tree.entries(group).size
  count > menu_size and can_narrow(tree, group, count)
}

// Whether some more digits would leave at least one entry, and fewer than `count`. A digit never
// adds entries, so it's enough to count them where no more can be dialed.
fn can_narrow(tree: Tree, start: [Place], count: Int) -> Bool {
  // The first such end is usually enough, so a fork's other keys aren't followed until they're due.
  var forks = List<Fork>(), group = copy start
  loop {
    var keys = u16(0)
    for place in group { keys |= tree.next_keys(place) }
    if keys == 0 {
      if tree.entries(group).size < count { return true }
      fork = forks.pop() else return false
      keys = fork.keys_left
      group = fork.group
    }

    keys_left = keys & (keys - 1)
    if keys_left != 0 { forks.push(Fork { group, keys_left }) }
    advance(tree, edit group, Digit(keys.trailing_zeros()))
  }
}

type Fork { group: List<Place>, keys_left: u16 }
