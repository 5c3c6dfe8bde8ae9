// Builds a Tree by a radix sort of its routes, and writes a node each time that the sort divides
// them.
part of tree

const end_of_route: u8 = 10

// `start` is where the route's keys are in the builder, and `number` is how many were added before
// it.
type Route { start: Int, entry: Int, number: Int }

pub type Builder { keys: List<u8> = [], routes: List<Route> = [] }

pub fn Builder.new() -> Builder { Builder {} }

// Adds the route that dials `first` and then `second`, and returns its number. Entries have to come
// in ascending order.
pub fn Builder.add(edit self, entry: Size, first: [Digit], second: [Digit] = []) -> ignorable Size {
  require @routes.is_empty() or @routes[@routes.size - 1].entry <= entry

  number = @routes.size
  @routes.push(Route { start: @keys.size, entry, number })
  for key in first { @keys.push(key) }
  for key in second { @keys.push(key) }
  @keys.push(end_of_route)
  number
}

// Returns the tree, and for each route's number, the offset of the node where it ends.
pub fn Builder.pack(take self) -> (Tree, List<Int>) {
  Builder { keys, routes } = take self
  id_width = numbers.width_of(routes.last()?.entry else 0)
  var sorted = routes
  var packer = Packer { keys, id_width, spare: copy sorted, ends: List.filled(sorted.size, 0) }
  _ = packer.pack_branch(edit sorted, 0)

  var bytes = take packer.reversed
  bytes.reverse()
  ends = packer.ends.map(from_end => bytes.size - from_end)
  bytes.grow_by(numbers.padding, 0)
  bytes.shrink_to_fit()
  (Tree { bytes, id_width }, ends)
}

// A node needs its children's sizes and goes in front of them, so the tree is written backward.
type Packer {
  keys: List<u8>,
  id_width: numbers.Width,
  spare: List<Route>,
  ends: List<Int>,  // Each route's last node, as a distance from the end of the tree.
  reversed: List<u8> = [],
}

// What a node needs to know of a child. `from_end` is its distance from the end of the tree.
type Branch { from_end: Int, count: Int, can_separate: Bool }

// The children of a node that have been written so far, from the highest key down.
type Children { keys: u16 = 0, from_ends: [Int; 10] = [0; 10] }

// Writes the branch for some routes, which agree on their first `depth` keys.
// allow(may-not-terminate): Each level uses up a key and divides the routes, so a depth of n takes
// n names with n * n / 2 letters among them.
fn Packer.pack_branch(edit self, edit routes: [Route], depth: Int) -> Branch {
  fork = @find_fork(routes, depth)
  count = count_entries(routes)
  starts = @sort_by_key(edit routes, fork)

  var children = Children {}, can_separate = false
  for key in reverse 0..10 {
    if starts[key] == starts[key + 1] { continue }
    child = @pack_branch(edit routes[starts[key]..starts[key + 1]], fork + 1)
    children.from_ends[children.keys.count_ones()] = child.from_end
    children.keys |= u16(1) << key

    // A child's entries are among this node's, so it has them all if it has as many.
    can_separate = can_separate or child.can_separate or child.count < count
  }

  // The node is written forward, and then turned around.
  node_end = @reversed.size
  own = routes[starts[end_of_route]..]
  is_tip = children.keys == 0 and count == 1
  @put_label((routes.first()?.start else 0) + depth, fork - depth, is_tip)
  if not is_tip { @put_fork(children, count, count_entries(own), can_separate) }
  for i, route in own {
    if is_new_entry(own, i) { numbers.put(edit @reversed, route.entry, @id_width) }
  }

  @reversed[node_end..].reverse()
  for route in own { @ends[route.number] = @reversed.size }
  Branch { from_end: @reversed.size, count, can_separate }
}

// Returns the first position, from `depth` on, at which the routes differ or end.
fn Packer.find_fork(self, routes: [Route], depth: Int) -> Int {
  first = routes.first() else return depth
  var fork = depth
  loop {
    key = @keys[first.start + fork]
    if key == end_of_route or routes.any(route => @keys[route.start + fork] != key) { return fork }
    fork += 1
  }
}

// Sorts routes by their key at one position, and returns where each key's routes start. Those that
// end there go last. The sort is stable, which keeps the routes of an entry next to each other.
fn Packer.sort_by_key(edit self, edit routes: [Route], position: Int) -> [Int; 11] {
  var starts = [0; 11]
  for route in routes { starts[@keys[route.start + position]] += 1 }
  for key in 1..11 { starts[key] += starts[key - 1] }
  for route in reverse routes {
    key = @keys[route.start + position]
    starts[key] -= 1
    @spare[starts[key]] = route
  }

  routes.copy_from(@spare[..routes.size])
  starts
}

fn Packer.put_label(edit self, at: Int, size: Int, is_tip: Bool) {
  numbers.put_varint(edit @reversed, size * 2 + Int(not is_tip))
  for i in 0..size by 2 {
    high = if i + 1 < size { @keys[at + i + 1] } else { 0 }
    @reversed.push(@keys[at + i] | (high << 4))
  }
}

// Writes the fields that a tip doesn't have.
fn Packer.put_fork(edit self, children: Children, count: Int, own_count: Int, can_separate: Bool) {
  // The first child, which was written last, starts at the end of this node.
  offset_count = max(children.keys.count_ones() - 1, 0)
  node_end = children.from_ends[offset_count]
  offset_width = numbers.width_of(node_end - children.from_ends[0])

  var flags = children.keys | (u16(offset_width) << offset_width_shift)
  if can_separate { flags |= can_separate_flag }
  if own_count > 0 { flags |= has_own_flag }
  @reversed.put_le16(flags)
  numbers.put_varint(edit @reversed, count)
  if own_count > 0 { numbers.put_varint(edit @reversed, own_count) }
  for from_end in reverse children.from_ends[..offset_count] {
    numbers.put(edit @reversed, node_end - from_end, offset_width)
  }
}

fn is_new_entry(routes: [Route], at: Int) -> Bool {
  at == 0 or routes[at].entry != routes[at - 1].entry
}

fn count_entries(routes: [Route]) -> Int {
  var count = 0
  for at in 0..routes.size { count += Int(is_new_entry(routes, at)) }
  count
}
