// Searches the tree with one digit wrong. That can lead to several places at once, and an entry can
// be under more than one of them, so their counts can't simply be added.
import ./letters { Digit }
import ./tree { Place, Tree, root }

// Returns each place that the digits lead to if exactly one of them is changed.
pub fn places(tree: Tree, digits: [Digit]) -> List<Place> {
  var found = List<Place>(), exact = root
  for at, digit in digits {
    each_key(tree.next_keys(exact) & ~(u16(1) << digit), other => {
      if follow(tree, exact, other, digits[at + 1..]) is some(place) { found.push(place) }
    })

    exact = tree.after(exact, digit) else break
  }

  found
}

fn follow(tree: Tree, start: Place, first: Digit, rest: [Digit]) -> Place? {
  var place = try tree.after(start, first)
  for digit in rest { place = try tree.after(place, digit) }
  place
}

// Returns where one more digit leads from each of the places.
pub fn after(tree: Tree, starts: [Place], digit: Digit) -> List<Place> {
  starts.filter_map(place => tree.after(place, digit))
}

// Whether the places have too many entries for a menu, and more digits could separate them.
pub fn should_listen(tree: Tree, group: [Place], menu_size: Int) -> Bool {
  var at_least = 0, at_most = 0
  for place in group {
    count = tree.count(place)
    at_least = max(at_least, count)
    at_most += count
  }

  // The bounds nearly always decide, which saves listing what may be most of the directory.
  if at_most <= menu_size { return false }
  if at_least > menu_size and can_narrow(tree, group, at_least) { return true }

  count = tree.entries(group).size
  count > menu_size and can_narrow(tree, group, count)
}

// Whether some more digits would leave at least one entry, and fewer than `count`. A digit never
// adds entries, so it's enough to count them where no more can be dialed.
fn can_narrow(tree: Tree, start: [Place], count: Int) -> Bool {
  var pending: List<List<Place>> = [copy start]
  while pending.pop() is some(group) {
    var keys = u16(0)
    for place in group { keys |= tree.next_keys(place) }
    if keys == 0 and tree.entries(group).size < count { return true }
    each_key(keys, key => pending.push(after(tree, group, key)))
  }

  false
}

inline fn each_key(keys: u16, visit: fn(Digit)) {
  var left = keys
  while left != 0 {
    visit(Digit(left.trailing_zeros()))
    left &= left - 1
  }
}
