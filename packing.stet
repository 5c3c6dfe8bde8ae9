// Builds a Tree by a radix sort of its routes, and writes a node each time that the sort divides
// them.
part of tree

const end_of_route: u8 = 10

// `start` is where the route's keys are in the builder, and `number` is how many were added before
// it. `target` is twice its entry's id, plus 1 if it's by word. A fourth field would slow the sort.
type Route { start: Int, target: Target, number: Int }
type Target = Int where 0 <= it < 1 << 49

fn Route.entry(self) -> Int { @target / 2 }

fn Route.kind(self) -> Kind {
  if @target % 2 == 0 { :by_name } else { :by_word }
}

fn Route.stored_id(self, entry_count: Size) -> Int {
  if @kind() == :by_word { entry_count + @entry() } else { @entry() }
}

pub type Builder {
  keys: List<u8> = [],
  routes: List<Route> = [],
  pub readonly book: ProofOnly<Book> = proof_only(Book { ways: [] }),
}
  claim @routes.size == @book.ways.size and is_by_entry(@routes)
  claim every number, route in @routes { route.number == number and is_stored(route, @keys, @book) }

pub fn Builder.new() -> Builder { Builder {} }

// Adds the route that dials `first` and then `second`, and returns its number. Entries have to come
// in ascending order, and each entry's routes by name before its routes by word.
pub inline fn Builder.add(
  edit self,
  entry: Id,
  kind: Kind,
  first: [Digit],
  second: [Digit] = [],
) -> ignorable Size {
  require @routes.is_empty() or @routes[@routes.size - 1].entry() <= entry
  proved require kind == :by_word or @book.ways_to(entry, :by_word).is_empty()
  claim result == old @book.ways.size
  claim @book.ways == old @book.ways + [Way { entry, kind, keys: first + second }]

  number = @routes.size
  @routes.push(Route { start: @keys.size, target: entry * 2 + Int(kind == :by_word), number })
  for key in first { @keys.push(key) }
  for key in second { @keys.push(key) }
  @keys.push(end_of_route)
  @book = proof_only(Book { ways: @book.ways + [Way { entry, kind, keys: first + second }] })
  number
}

// Returns the tree, and for each route's number, the offset of the node where it ends.
pub fn Builder.pack(take self) -> (Tree, List<Int>) {
  claim result.0.book == @book and result.1.size == @book.ways.size
  claim every number, way in @book.ways { result.1[number] == result.0.node_at(way.keys) }

  Builder { keys, routes, book } = take self
  entry_count = (routes.last()?.entry() else -1) + 1
  proof last_entry_is_highest(routes, keys, book)
  var largest_id = 0
  for at, route in routes {
    invariant 0 <= largest_id < 1 << 50
    invariant every done in routes[..at] { done.stored_id(entry_count) <= largest_id }

    largest_id = max(largest_id, route.stored_id(entry_count))
  }

  id_width = numbers.width_of(largest_id)
  prove every number, way in book.ways {
    stored_id_of(book, way) == routes[number].stored_id(entry_count)
  }

  prove every way in book.ways { numbers.fits(stored_id_of(book, way), id_width) }
  spec layout = Layout { book, id_width }

  var sorted = routes
  var packer = Packer {
    keys,
    id_width,
    entry_count,
    book,
    spare: copy sorted,
    ends: List.filled(sorted.size, 0),
  }

  _ = packer.pack_branch(edit sorted, 0, proof_only([]))

  var bytes = take packer.reversed
  bytes.reverse()
  prove every way in book.ways { 0 <= layout.node_at(way.keys) < bytes.size } by {
    layout.branches_nest([], way.keys)
  }

  ends = packer.ends.map(from_end => bytes.size - from_end)
  bytes.grow_by(numbers.padding, 0)
  bytes.shrink_to_fit()
  (Tree { bytes, id_width, entry_count, book }, ends)
}

// A node needs its children's sizes and goes in front of them, so the tree is written backward.
type Packer {
  keys: List<u8>,
  id_width: numbers.Width,
  entry_count: Size,
  spare: List<Route>,
  ends: List<Int>,  // Each route's last node, as a distance from the end of the tree.
  reversed: List<u8> = [],
  book: ProofOnly<Book>,
}

// What a node needs to know of a child. `from_end` is its distance from the end of the tree.
type Branch { from_end: Int, count: Int, can_separate: Bool }

// The children of a node that have been written so far, from the highest key down.
type Children { keys: u16 = 0, from_ends: [Int; 10] = [0; 10] }

// Writes the branch for some routes, which agree on their first `depth` keys.
// allow(deep-input): Each level uses up a key and divides the routes, so a depth of n takes n routes
// with n * n / 2 keys among them.
fn Packer.pack_branch(
  edit self,
  edit routes: [Route],
  depth: Int,
  head: ProofOnly<List<Digit>>,
) -> Branch {
  spec layout = Layout { book: old @book, id_width: old @id_width }

  proved require is_group(routes, @keys, @book, head)
    and head.size == depth
    and head_of(@book, head) == head
  proved require @reversed.size == layout.branch([]).size - layout.branch_end(head)
  proved require @ends.size == @book.ways.size and routes.size <= @spare.size
  proved require every way in @book.ways { numbers.fits(stored_id_of(@book, way), @id_width) }
  proved require @entry_count == matching.id_limit(@book.ways)
  decreases @keys_after(depth)
  claim @spare.size == old @spare.size and @ends.size == old @ends.size
  claim @keys == old @keys and @book == old @book and @id_width == old @id_width
  claim @entry_count == old @entry_count
  claim @reversed == old @reversed + layout.branch(head).reversed()
  claim result.from_end == @reversed.size
  claim result.count == @book.count(head, :exact)
    and result.can_separate == @book.can_separate(head, :exact)
  claim layout.has_ends(@ends, old @ends, head)
  claim never panics except ["deep recursion"]
  claim terminates

  fork = @find_fork(routes, depth, head)
  spec stem = stem_of(@book, head)
  spec group = routes
  proof {
    layout.to_stem(head)
    group_count(group, @keys, @book, stem)
  }

  label_at = (routes.first()?.start else 0) + depth
  count = count_entries(routes)
  starts = @sort_by_key(edit routes, fork)
  spec sorted = routes

  var children = Children {}, can_separate = false
  for key in reverse 0..10 {
    invariant routes[..starts[key]] == sorted[..starts[key]]
      and routes[starts[10]..] == sorted[starts[10]..]
    invariant @reversed == old @reversed + layout.children(stem, key).bytes.reversed()
    invariant children.are(layout.children(stem, key), old @reversed.size)
    invariant can_separate == any done in key..10 { layout.book.is_separated_by(stem, Digit(done)) }
    invariant layout.has_ends_from(@ends, old @ends, stem, key)

    prove routes[starts[key]..starts[key + 1]] == with_key(group, @keys, fork, key)
    proof {
      child_group(group, @keys, @book, stem, Digit(key))
      layout.to_child(stem, Digit(key))
    }

    if starts[key] == starts[key + 1] { continue }

    child = @pack_branch(
      edit routes[starts[key]..starts[key + 1]],
      fork + 1,
      proof_only(stem + [Digit(key)]),
    )
    children.from_ends[children.keys.count_ones()] = child.from_end
    children.keys |= u16(1) << key

    // A child's entries are among this node's, so it has them all if it has as many.
    can_separate = can_separate or child.can_separate or child.count < count
  }

  own = routes[starts[end_of_route]..]
  proof {
    @book.separated_by_some_key(stem)
    own_group(group, @keys, @book, stem)
    own_ids_are_stored(group, @keys, @book, stem)
    label_is_stored(group, @keys, @book, head)
    unfold layout.branch(head)
  }

  spec fields = fields_of(@book, head, layout.children(stem, 0))
  spec ends = @ends
  @put_node(label_at, fork - depth, children, count, can_separate, own, proof_only(fields))
  @mark_ends(own)
  proof layout.ends_of_node(old @ends, ends, @ends, head)
  Branch { from_end: @reversed.size, count, can_separate }
}

// The node is written forward, and then turned around.
fn Packer.put_node(
  edit self,
  label_at: Int,
  label_size: Int,
  children: Children,
  count: Int,
  can_separate: Bool,
  own: [Route],
  fields: ProofOnly<Fields>,
) {
  proved require label_size == fields.label.size and has_label(@keys, label_at, fields.label)
  proved require children.are(fields.children, @reversed.size - fields.children.bytes.size)
  proved require count == fields.count and can_separate == fields.can_separate
  proved require ids_of(own, @entry_count) == fields.own
  proved require every route in own { numbers.fits(route.stored_id(@entry_count), @id_width) }
  proved require 0 <= count <= 1 << 48 and fields.children.bytes.size <= @reversed.size
  claim @reversed == old @reversed + fields.bytes(@id_width).reversed()
  claim never panics

  node_end = @reversed.size
  is_tip = children.keys == 0 and count == 1
  @put_label(label_at, label_size, is_tip, proof_only(fields.label))
  if not is_tip {
    @put_fork(children, count, count_entries(own), can_separate, proof_only(fields.children))
  }

  spec before_ids = @reversed
  for i, route in own {
    invariant @reversed == before_ids + numbers.row(ids_of(own[..i], @entry_count), @id_width)

    // If any of an entry's routes is by name, then its first one is.
    if is_new_entry(own, i) {
      numbers.put(edit @reversed, route.stored_id(@entry_count), @id_width)
    }
  }

  @reversed[node_end..].reverse()
}

// Notes that some routes end at the node that has just been written.
fn Packer.mark_ends(edit self, routes: [Route]) {
  proved require every route in routes { 0 <= route.number < @ends.size }
  claim never panics
  claim @ends.size == old @ends.size
  claim every number, end in @ends {
    end
      == if routes.any(route => route.number == number) {
        @reversed.size
      } else {
        (old @ends)[number]
      }
  }

  for route in routes { @ends[route.number] = @reversed.size }
}

// Returns the first position, from `depth` on, at which the routes differ or end.
fn Packer.find_fork(self, routes: [Route], depth: Int, head: ProofOnly<List<Digit>>) -> Int {
  proved require is_group(routes, @keys, @book, head) and head.size == depth
  claim result == stem_of(@book, head).size

  first = routes.first() else return depth
  var fork = depth
  spec var shared: List<Digit> = head
  loop {
    invariant shared.size == fork and is_group(routes, @keys, @book, shared)
    invariant stem_of(@book, shared) == stem_of(@book, head)

    proof label_step(routes, @keys, @book, shared)
    key = @keys[first.start + fork]
    if key == end_of_route or routes.any(route => @keys[route.start + fork] != key) { return fork }
    fork += 1
    spec shared = shared + [Digit(key)]
  }
}

// Sorts routes by their key at one position, and returns where each key's routes start. Those that
// end there go last. The sort is stable, which keeps the routes of an entry next to each other.
fn Packer.sort_by_key(edit self, edit routes: [Route], position: Int) -> [Int; 11] {
  proved require routes.size <= @spare.size
  proved require every route in routes {
    @keys.get(route.start + position) is some(key) and key <= end_of_route
  }

  claim never panics
  claim @spare.size == old @spare.size
  claim every high in 0..11 {
    every low in 0..=high { 0 <= result[low] <= result[high] <= routes.size }
  }

  claim every key in 0..10 {
    routes[result[key]..result[key + 1]] == with_key(old routes, @keys, position, key)
  }

  claim routes[result[10]..] == with_key(old routes, @keys, position, end_of_route)

  proof sorted_starts_add_up(routes, @keys, position)
  var starts = [0; 11]
  for at, route in routes {
    invariant every key in 0..11 {
      starts[key] == with_key(routes[..at], @keys, position, key).size
    }

    starts[@keys[route.start + position]] += 1
  }

  prove sorted_start(routes, @keys, position, 11) == routes.size
  for key in 1..11 {
    invariant every done in 0..key {
      starts[done] == sorted_start(routes, @keys, position, done + 1)
    }

    invariant every later in key..11 {
      starts[later] == with_key(routes, @keys, position, later).size
    }

    starts[key] += starts[key - 1]
  }

  for at, route in reverse routes {
    invariant every k in 0..11 { is_placed(@spare, starts[k], routes, @keys, position, k, at) }

    spec (spare, before) = (@spare, starts)
    key = @keys[route.start + position]
    starts[key] -= 1
    @spare[starts[key]] = route
    prove every k in 0..11 { is_placed(@spare, starts[k], routes, @keys, position, k, at) } by {
      one_is_placed(spare, before[k], before[key], routes, @keys, position, k, at)
    }
  }

  prove every key in 0..11 {
    starts[key] == sorted_start(routes, @keys, position, key)
      and @spare.slice(starts[key], sorted_start(routes, @keys, position, key + 1))
        == with_key(routes, @keys, position, key)
  } by {
    unfold is_placed(@spare, starts[key], routes, @keys, position, key, 0)
  }

  routes.copy_from(@spare[..routes.size])
  starts
}

fn Packer.put_label(edit self, at: Int, size: Int, is_tip: Bool, label: ProofOnly<List<Digit>>) {
  proved require size == label.size and has_label(@keys, at, label)
  claim @reversed == old @reversed + label_bytes(label, is_tip)

  numbers.put_varint(edit @reversed, size * 2 + Int(not is_tip))
  spec before = @reversed
  for pair in 0..(size + 1) / 2 {
    invariant @reversed == before + key_pairs(label)[..pair]

    i = pair * 2
    high = if i + 1 < size { @keys[at + i + 1] } else { 0 }
    @reversed.push(@keys[at + i] | (high << 4))
  }
}

// Writes the fields that a tip doesn't have.
fn Packer.put_fork(
  edit self,
  children: Children,
  count: Int,
  own_count: Int,
  can_separate: Bool,
  siblings: ProofOnly<Siblings>,
) {
  proved require children.are(siblings, children.from_ends[0] - (siblings.from_ends.first() else 0))
  claim @reversed == old @reversed + fork_bytes(siblings, count, own_count, can_separate) by {
    unfold fork_bytes(siblings, count, own_count, can_separate)
  }

  // The first child, which was written last, starts at the end of this node.
  offset_count = max(children.keys.count_ones() - 1, 0)
  node_end = children.from_ends[offset_count]
  offset_width = numbers.width_of(node_end - children.from_ends[0])
  prove offset_width == siblings.offset_width()

  var flags = children.keys | (u16(offset_width) << offset_width_shift)
  if can_separate { flags |= can_separate_flag }
  if own_count > 0 { flags |= has_own_flag }
  prove flags == flags_of(siblings.keys, offset_width, own_count > 0, can_separate)
  @reversed.put_le16(flags)
  numbers.put_varint(edit @reversed, count)
  if own_count > 0 { numbers.put_varint(edit @reversed, own_count) }
  spec before = @reversed
  for at, from_end in reverse children.from_ends[..offset_count] {
    invariant @reversed
      == before + numbers.row(siblings.offsets()[..offset_count - at], offset_width)

    prove siblings.offsets()[offset_count - at - 1] == node_end - from_end
    numbers.put(edit @reversed, node_end - from_end, offset_width)
  }
}

fn is_new_entry(routes: [Route], at: Int) -> Bool {
  require 0 <= at < routes.size

  at == 0 or routes[at].entry() != routes[at - 1].entry()
}

fn count_entries(routes: [Route]) -> Int {
  claim result == entries_of(routes).size

  var count = 0
  for at in 0..routes.size { count += Int(is_new_entry(routes, at)) }
  count
}
