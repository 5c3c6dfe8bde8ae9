// Each item of `entries` is the routes of one entry, with spaces between them. A route by word
// starts with w.
fn tree_of(entries: [Str]) -> Tree {
  var builder = Builder.new()
  for entry, routes in entries {
    for route in routes.words() {
      kind: Kind = if route.starts_with("w") { :by_word } else { :by_name }
      builder.add(entry, kind, keys_of(route.trim_prefix("w")))
    }
  }

  builder.pack().0
}

fn keys_of(digits: Str) -> List<Digit> { digits.bytes.map(digit => Digit(digit - '0')) }

fn Tree.place_of(self, digits: Str) -> Place? {
  var place = root
  for key in keys_of(digits) { place = try @after(place, key) }
  place
}

test "the format, worked by hand" {
  expect tree_of(["234", "23567", "23"]).bytes == concat([
    [5, 0x32, 0x30, 0x1c, 3, 1, 2, 2],  // 23, with children at 4 and 5, three entries, and entry 2
    [0, 0],                             // 4, and entry 0
    [4, 0x76, 1],                       // 5, then 67, and entry 1
    [0; numbers.padding],
  ])
}

test "the format with routes by word, worked by hand" {
  expect tree_of(["23 w23 w4", "4 w23"]).bytes == concat([
    [1, 0x14, 0x10, 2, 8],     // Children at 2 and 4, and two entries
    [3, 3, 0, 4, 2, 2, 0, 3],  // 2, then 3, with entry 0 by name and entry 1 by word
    [1, 0, 4, 2, 2, 2, 1],     // 4, with entry 0 by word and entry 1 by name
    [0; numbers.padding],
  ])
}

test "routes by name are listed before routes by word, and in each, those that end first" {
  tree = tree_of(["9 w234", "9 w23 w235", "234 w23", "23 w23", "9 w23", "235"])
  expect tree.entries([try tree.place_of("23")]) == [3, 2, 5, 1, 4, 0]
  expect tree.count(try tree.place_of("23")) == 6
}

test "the entries whose routes end at a place are picked from a list, in its order" {
  tree = tree_of(["9 w234", "9 w23", "234 w23", "23", "23", "23567"])
  expect tree.those_ending_at(try tree.place_of("23"), [4, 2, 5, 1, 0]) == [4, 2, 1]
  expect tree.those_ending_at(try tree.place_of("23567"), [4, 5]) == [5]
  expect tree.those_ending_at(try tree.place_of(each("2", "2356")), [4, 5]).is_empty()
}

test "an id that's stored for a route by word can need one more byte than the entry's own" {
  size = each(1, 2, 128, 129, 256, 257)
  routes = List.filled_by(size, i => "1{i.zero_pad(3)} w2{i.zero_pad(3)}")
  tree = tree_of(routes.map(route => route[..]))
  expect tree.entries([try tree.place_of(each("1", "2"))]) == List.filled_by(size, i => i)
}

test "an empty tree leads nowhere" {
  tree = tree_of([])
  expect tree.count(root) == 0 and tree.after(root, u8(each(0..10))) is none
}

test "an entry is counted once, however many of its routes pass" {
  tree = tree_of(["2345 2346 2346 29", "2347"])
  expect tree.count(root) == 2
  expect tree.count(try tree.place_of("234")) == 2
  expect tree.count(try tree.place_of("2346")) == 1
}

test "a fork doesn't separate entries that all take both ways" {
  expect not tree_of(["234 256", "234 256"]).can_separate(root)
  expect not tree_of(["2 234", "234"]).can_separate(root)
  expect tree_of(["234 256", "234"]).can_separate(root)
  expect tree_of(["23", "234"]).can_separate(root)
}

test "a label can be longer than its header's first byte can say" {
  route = "1234567890".repeat(30)
  tree = tree_of([route, route + "1"])
  expect tree.count(try tree.place_of(route)) == 2
  expect tree.count(try tree.place_of(route + "1")) == 1
}

test "every route of a tree with wide offsets and ids leads to its entry" {
  routes = List.filled_by(20_000, i => (i * 7919).zero_pad(9))
  tree = tree_of(routes.map(route => route[..]))
  expect tree.size_in_bytes() > 1 << 16 and tree.count(root) == routes.size
  for entry, route in routes { expect tree.entries([try tree.place_of(route)]) == [entry] }
}

test "a route's keys can be recovered from where it ends" (routes: List<List<Digit>>) {
  var builder = Builder.new()
  for entry, route in routes { builder.add(entry, :by_name, route) }
  (tree, ends) = builder.pack()
  expect ends.size == routes.size
  for number, route in routes {
    keys = tree.route_to(ends[number], proof_only(route))
    expect keys == route
  }
}
