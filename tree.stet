// A digit tree in one run of bytes. A route is the keys that lead to an entry, and an entry may
// have several. Each node has a label, which is the keys that all the routes through it dial next.
//
// A node is followed by its children in key order, so a whole branch is contiguous. It holds:
//
//   varint   twice the number of keys in the label, plus 1 unless the node is a tip
//   label    four bits for each key, lowest first, padded to a whole byte
//
// Most nodes are tips, with one entry and no children, and go straight on to `ids`. The rest have:
//
//   u16      a bit for each key that has a child, and above those the flags that are listed below
//   varint   how many different entries are in the branch
//   varint   how many entries end at this node, if the has_own flag is set
//   offsets  where each child but the first starts, counting from the end of this node
//
//   ids      the entries that end at this node, in ascending order
//
// Offsets and ids are little-endian, in as few bytes as their node or tree needs.
part packing, proofs/layout, proofs/packing

import ./letters { Digit }
import ./matching { Book, Id, Way, is_ascending, is_start }
import ./numbers

const child_bits: u16 = 0x3ff
const has_own_flag: u16 = 1 << 10
const can_separate_flag: u16 = 1 << 11
const offset_width_shift = 12

pub type Tree { bytes: List<u8>, id_width: numbers.Width, pub readonly book: ProofOnly<Book> }
  claim Layout { book: @book, id_width: @id_width }.is_in(@bytes)

// Where some digits lead: the offset of a node, and how many keys of its label they've passed.
pub type Place { node: Int, passed: Int }

pub const root = Place { node: 0, passed: 0 }

// A node's header, unpacked. The fields that end in _at, and `end`, are offsets in the tree.
type Node {
  label_at: Int,
  label_size: Int,
  children: u16 = 0,
  can_separate: Bool = false,
  count: Int = 1,
  own_count: Int = 1,
  offsets_at: Int = 0,
  offset_width: numbers.Width = 1,
  ids_at: Int,
  end: Int,
}

pub fn Tree.size_in_bytes(self) -> Size { @bytes.size }

// Returns where one more key leads, or none if no route goes that way.
pub fn Tree.after(self, place: Place, key: Digit) -> Place? {
  claim never allocates

  node = @node(place.node)
  if place.passed < node.label_size {
    if @label_key(node, place.passed) != key { return none }
    return Place { node: place.node, passed: place.passed + 1 }
  }

  bit = u16(1) << key
  if node.children & bit == 0 { return none }
  Place { node: @child(node, (node.children & (bit - 1)).count_ones()), passed: 0 }
}

// Returns a bit for each key that leads on from this place.
pub fn Tree.next_keys(self, place: Place) -> u16 {
  node = @node(place.node)
  if place.passed < node.label_size {
    u16(1) << @label_key(node, place.passed)
  } else {
    node.children
  }
}

// Returns the keys that lead from the root to this place.
pub fn Tree.keys_to(self, place: Place) -> List<Digit> {
  var keys = @route_to(place.node)
  keys.truncate(keys.size - @node(place.node).label_size + place.passed)
  keys
}

// Returns how many different entries have a route through this place.
pub fn Tree.count(self, place: Place) -> Int { @node(place.node).count }

// Whether some more digits would rule out some of those entries, and not all.
pub fn Tree.can_separate(self, place: Place) -> Bool { @node(place.node).can_separate }

// Returns the entries that have a route through any of the places, once each. Those with a route
// that ends at one come first, and each group is in ascending order.
pub fn Tree.entries(self, places: [Place]) -> List<Int> {
  var ending = List<Int>(), all = List<Int>()
  for place in places {
    node = @node(place.node)
    if place.passed == node.label_size { @add_own(node, edit ending) }
    @add_branch(place, edit all)
  }

  all.sort()
  all.dedup()
  if ending.is_empty() { return all }

  ending.sort()
  ending.dedup()
  all.retain(entry => ending.get(ending.partition_point(other => other < entry)) != entry)
  ending + all
}

// Appends the entry of each route through this place, so an entry may be appended more than once.
fn Tree.add_branch(self, place: Place, edit entries: List<Int>) {
  var at = place.node, unread = 1
  while unread > 0 {
    node = @node(at)
    @add_own(node, edit entries)
    unread += node.children.count_ones() - 1
    at = node.end
  }
}

// Returns the keys from the root to the end of the label of the node at an offset.
pub fn Tree.route_to(self, target: Int) -> List<Digit> {
  var keys = List<Digit>(), at = 0
  keys.reserve(32)  // Most names are shorter.
  loop {
    node = @node(at)
    for i in 0..node.label_size { keys.push(@label_key(node, i)) }
    if at == target { return keys }

    // Branches are contiguous, so the target is under the last child that doesn't start after it.
    var rank = 0, later = node.children
    while later & (later - 1) != 0 and @child(node, rank + 1) <= target {
      rank += 1
      later &= later - 1
    }

    keys.push(Digit(later.trailing_zeros()))
    at = @child(node, rank)
  }
}

fn Tree.add_own(self, node: Node, edit entries: List<Int>) {
  for i in 0..node.own_count {
    entries.push(numbers.load(@bytes, node.ids_at + i * @id_width, @id_width))
  }
}

inline fn Tree.node(self, start: Int) -> Node {
  var at = start
  header = numbers.read_varint(@bytes, edit at)
  label_at = at
  label_size = header >> 1
  at += (label_size + 1) >> 1
  if header & 1 == 0 {
    return Node { label_at, label_size, ids_at: at, end: at + @id_width }
  }

  flags = @bytes.load_le16(at)
  at += 2
  count = numbers.read_varint(@bytes, edit at)
  own_count = if flags & has_own_flag == 0 { 0 } else { numbers.read_varint(@bytes, edit at) }
  children = flags & child_bits
  offset_width = Int((flags >> offset_width_shift) & 7)
  ids_at = at + max(children.count_ones() - 1, 0) * offset_width
  Node {
    label_at,
    label_size,
    children,
    can_separate: flags & can_separate_flag != 0,
    count,
    own_count,
    offsets_at: at,
    offset_width,
    ids_at,
    end: ids_at + own_count * @id_width,
  }
}

inline fn Tree.label_key(self, node: Node, index: Int) -> Digit {
  (@bytes[node.label_at + (index >> 1)] >> ((index & 1) * 4)) & 15
}

// Returns the offset of a child. `rank` is how many of the node's children come before it.
inline fn Tree.child(self, node: Node, rank: Int) -> Int {
  if rank == 0 { return node.end }
  width = node.offset_width
  node.end + numbers.load(@bytes, node.offsets_at + (rank - 1) * width, width)
}
