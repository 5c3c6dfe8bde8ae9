// A digit tree in one run of bytes. A route is the keys that lead to an entry, and an entry may
// have several. Each node has a label, which is the keys that all the routes through it dial next.
// A route is the stored form of what matching.stet and the claims call a way, one for one.
//
// A node is followed by its children in key order, so a whole branch is contiguous. It holds:
//
//   varint   twice the number of keys in the label, plus 1 unless the node is a tip
//   label    four bits for each key, lowest first, padded to a whole byte
//
// Most nodes are tips, with one entry and no children, and go straight on to `ids`. The rest have:
//
//   u16      a bit for each key that has a child, and above those the flags that are listed below
//   varint   how many different entries are in the branch
//   varint   how many entries end at this node, if the has_own flag is set
//   offsets  where each child but the first starts, counting from the end of this node
//
//   ids      the entries that end at this node, in ascending order
//
// Offsets and ids are little-endian, in as few bytes as their node or tree needs. If only routes
// by word bring an entry to a node, the number of entries is added to its id there. So a tree with
// no such routes spends nothing on telling the two kinds apart.
part packing, proofs/layout, proofs/packing, proofs/reading, proofs/walking

import ./letters { Digit }
import ./matching { Book, Id, Kind, Scope, Tier, Way, is_ascending, is_listed, is_start }
import ./numbers

const child_bits: u16 = 0x3ff
const has_own_flag: u16 = 1 << 10
const can_separate_flag: u16 = 1 << 11
const offset_width_shift = 12

// `book` has the routes that were packed, and is only there for the claims.
pub type Tree {
  bytes: List<u8>,
  id_width: numbers.Width,
  entry_count: Size,
  pub readonly book: ProofOnly<Book>,
}
  claim @entry_count == matching.id_limit(@book.ways)
  claim Layout { book: @book, id_width: @id_width }.is_in(@bytes)

// Where some digits lead: the offset of a node, and how many keys of its label they've passed.
pub type Place {
  node: Int,
  passed: Int,
  pub readonly keys: ProofOnly<List<Digit>> = proof_only([]),
}

pub const root = Place { node: 0, passed: 0 }

// A node's header, unpacked. The fields that end in _at, and `end`, are offsets in the tree.
type Node {
  label_at: Int,
  label_size: Int,
  children: u16 = 0,
  can_separate: Bool = false,
  count: Int = 1,
  own_count: Int = 1,
  offsets_at: Int = 0,
  offset_width: numbers.Width = 1,
  ids_at: Int,
  end: Int,
  stem: ProofOnly<List<Digit>>,
}

pub fn Tree.size_in_bytes(self) -> Size { @bytes.size }

// Returns where one more key leads, or none if no route goes that way.
pub fn Tree.after(self, place: Place, key: Digit) -> Place? {
  proved require @has(place)
  claim (result is not none) == @book.has_match(place.keys + [key], :exact)
  claim if result is some(next) { @has(next) and next.keys == place.keys + [key] }
  claim never panics
  claim never allocates

  spec keys = place.keys + [key]
  proof @layout().after_key(place.keys, key)
  node = @node_of(place)
  if place.passed < node.label_size {
    if @label_key(node, place.passed) != key { return none }
    return Place { node: place.node, passed: place.passed + 1, keys: proof_only(keys) }
  }

  proof @layout().one_child(place.keys, key)
  proof @layout().to_child(place.keys, key)
  bit = u16(1) << key
  if node.children & bit == 0 { return none }
  rank = (node.children & (bit - 1)).count_ones()
  Place { node: @child(node, rank, proof_only(key)), passed: 0, keys: proof_only(keys) }
}

// Returns a bit for each key that leads on from this place.
pub fn Tree.next_keys(self, place: Place) -> u16 {
  proved require @has(place)
  claim result < 1 << 10
  claim every key: Digit {
    has_key(result, key) == @book.has_match(place.keys + [key], :exact)
  } by {
    @layout().after_key(place.keys, key)
    @layout().one_child(place.keys, key)
  }

  claim never panics

  node = @node_of(place)
  if place.passed < node.label_size {
    u16(1) << @label_key(node, place.passed)
  } else {
    node.children
  }
}

// Returns the keys that lead from the root to this place.
pub fn Tree.keys_to(self, place: Place) -> List<Digit> {
  proved require @has(place)
  claim result == place.keys
  claim never panics

  var keys = @route_to(place.node, place.keys)
  keys.truncate(keys.size - @node_of(place).label_size + place.passed)
  keys
}

// Returns how many different entries have a route through this place.
pub fn Tree.count(self, place: Place) -> Int {
  proved require @has(place)
  claim result == @book.count(place.keys, :exact)
  claim never panics

  @node_of(place).count
}

// Whether some more digits would rule out some of those entries, and not all.
pub fn Tree.can_separate(self, place: Place) -> Bool {
  proved require @has(place)
  claim result == @book.can_separate(place.keys, :exact)
  claim never panics

  @node_of(place).can_separate
}

// The entries that have been read from some nodes, by the kind of route that led to them. An entry
// may be here more than once, and in both lists.
type Found { by_name: List<Int> = [], by_word: List<Int> = [] }

spec fn Found.has(self, id: Int, scope: Scope) -> Bool {
  @by_name.has(id) or (scope == :all_ways and @by_word.has(id))
}

// Returns the entries that have a route through any of the places, once each. Those with a route by
// name come first. Each of the two groups starts with those whose route of that kind ends at one of
// the places, and is otherwise in ascending order.
pub fn Tree.entries(self, places: [Place]) -> List<Int> {
  proved require every place in places { @has(place) }
  claim is_listed(result, id => @is_under(places, id, :all_ways), id => @tier(places, id))
  claim never panics

  var ending = Found {}, all = Found {}
  for at, place in places {
    invariant every id: Int, scope: Scope {
      all.has(id, scope) == @is_under(places[..at], id, scope)
        and ending.has(id, scope) == @ends_at(places[..at], id, scope)
    }

    node = @node_of(place)
    if place.passed == node.label_size { @add_own(node, edit ending) }
    @add_branch(place, edit all)
  }

  in_menu_order(ending, all)
}

// Returns those of the entries that have a route of either kind which ends at this place, in the
// order that they're given.
pub fn Tree.those_ending_at(self, place: Place, ids: [Int]) -> List<Int> {
  proved require @has(place)
  claim result == ids.filter(id => @book.completes(place.keys, id, :exact, :all_ways))
  claim never panics

  node = @node_of(place)
  var found = Found {}
  if place.passed == node.label_size { @add_own(node, edit found) }

  var ending = found.by_name + found.by_word
  sort_distinct(edit ending)
  proof filter_same(
    ids,
    id => is_among(ending, id),
    id => @book.completes(place.keys, id, :exact, :all_ways),
  )
  ids.filter(id => is_among(ending, id))
}

// Returns each of `all` once, starting with those that were found by name.
fn in_menu_order(take ending: Found, take all: Found) -> List<Int> {
  proved require every id in ending.by_name { all.by_name.has(id) }
  proved require every id in ending.by_word { all.has(id, :all_ways) }
  claim is_listed(result, id => all.has(id, :all_ways), id => tier_among(ending, all, id))
  claim never panics

  sort_distinct(edit all.by_name)
  if all.by_word.is_empty() { return starting_with(ending.by_name, all.by_name) }

  sort_distinct(edit all.by_word)
  all.by_word.retain(entry => not is_among(all.by_name, entry))
  ending.by_word.retain(entry => not is_among(all.by_name, entry))
  starting_with(ending.by_name, all.by_name) + starting_with(ending.by_word, all.by_word)
}

// Returns `all`, with those that are in `first` moved to the front.
inline fn starting_with(take first: List<Int>, take all: List<Int>) -> List<Int> {
  proved require is_ascending(all) and every id in first { all.has(id) }

  // Any two tiers give the same order, so this serves for the routes by word too.
  claim is_listed(
    result,
    id => all.has(id),
    id => if first.has(id) { :whole_name } else { :start_of_name },
  )
  claim never panics

  if first.is_empty() { return all }

  sort_distinct(edit first)
  all.retain(entry => not is_among(first, entry))
  first + all
}

inline fn sort_distinct(edit ids: List<Int>) {
  claim is_ascending(ids) and every id: Int { ids.has(id) == (old ids).has(id) }

  ids.sort()
  ids.dedup()
}

inline fn is_among(ascending: [Int], id: Int) -> Bool {
  claim if is_ascending(ascending) { result == ascending.has(id) }

  ascending.get(ascending.partition_point(other => other < id)) == id
}

// Appends the entry of each route through this place, so an entry may be appended more than once.
fn Tree.add_branch(self, place: Place, edit entries: Found) {
  proved require @has(place)
  claim every id: Int, scope: Scope {
    entries.has(id, scope)
      == ((old entries).has(id, scope) or @book.finds(place.keys, id, :exact, scope))
  }

  claim never panics

  spec var branches: List<List<Digit>> = [place.keys]
  var at = place.node, unread = 1
  while unread > 0 {
    invariant unread == branches.size and @layout().are_adjacent(branches, at)
    invariant unread <= 1 + 16 * min(max(at, 0), @bytes.size)
    invariant every id: Int, scope: Scope {
      (entries.has(id, scope) or is_in_any(@book, branches, id, scope))
        == ((old entries).has(id, scope) or @book.finds(place.keys, id, :exact, scope))
    }

    decreases max(@bytes.size - at, 0)

    proof @layout().next_in_order(branches, at)
    node = @node(at, proof_only(branches[0]))
    @add_own(node, edit entries)
    unread += node.children.count_ones() - 1
    at = node.end
    spec branches = with_children(@book, node.stem, 0, branches[1..])
  }
}

// Returns the keys from the root to the end of the label of the node at an offset.
pub fn Tree.route_to(self, target: Int, wanted: ProofOnly<List<Digit>>) -> List<Digit> {
  proved require @is_node_at(target, wanted)
  claim result == @stem(wanted)
  claim never panics

  var keys = List<Digit>(), at = 0
  keys.reserve(32)  // Most names are shorter.
  loop {
    invariant is_start(keys, wanted) and head_of(@book, keys) == keys and at == @node_at(keys)
    decreases max(@bytes.size - at, 0)

    proof @layout().on_the_way(keys, wanted)
    node = @node(at, proof_only(keys))
    for i in 0..node.label_size {
      invariant keys == node.stem[..node.stem.size - node.label_size + i]

      keys.push(@label_key(node, i))
    }

    if at == target { return keys }

    (key, rank) = @child_over(node, target, proof_only(wanted[keys.size]))
    proof @layout().to_child(node.stem, key)
    keys.push(key)
    at = @child(node, rank, proof_only(key))
  }
}

// Returns the key and the rank of the child whose branch has the target in it. Branches are
// contiguous, so that's the last child that doesn't start after it.
inline fn Tree.child_over(self, node: Node, target: Int, key: ProofOnly<Digit>) -> (Digit, Int) {
  proved require @is_node(node) and @layout().is_under_child(node.stem, key, target)
  claim result.0 == key and result.1 == rank_of(node.children, key)
  claim never panics

  var rank = 0, later = node.children
  while later & (later - 1) != 0 {
    invariant later.trailing_zeros() <= key
      and later == keys_from(node.children, later.trailing_zeros())
    invariant rank == rank_of(node.children, later.trailing_zeros())
    decreases later

    spec next = (later & (later - 1)).trailing_zeros()
    proof next_key(node.children, later, key)
    proof @layout().children_are_in_order(node.stem, key, Digit(next))
    if @child(node, rank + 1, proof_only(Digit(next))) > target { break }
    rank += 1
    later &= later - 1
  }

  proof last_key(node.children, later, key)
  (Digit(later.trailing_zeros()), rank)
}

inline fn Tree.add_own(self, node: Node, edit entries: Found) {
  proved require @is_node(node)
  claim every id: Int, scope: Scope {
    entries.has(id, scope)
      == ((old entries).has(id, scope) or @book.completes(node.stem, id, :exact, scope))
  }

  claim never panics

  spec own = own_ids(@book, node.stem)
  proof @ids_are_there(node)
  proof own_ids_are_completed(@book, node.stem)
  for i in 0..node.own_count {
    invariant every id: Int, scope: Scope {
      entries.has(id, scope)
        == ((old entries).has(id, scope)
          or (own[..i].has(id) and @book.completes(node.stem, id, :exact, scope)))
    }

    stored = numbers.load(@bytes, node.ids_at + i * @id_width, @id_width)
    if stored < @entry_count {
      entries.by_name.push(stored)
    } else {
      entries.by_word.push(stored - @entry_count)
    }
  }
}

inline fn Tree.node_of(self, place: Place) -> Node {
  proved require @has(place)
  claim @is_node_for(result, place.keys) and place.node == @node_at(place.keys)
  claim result.label_size - place.passed == result.stem.size - place.keys.size and place.passed >= 0
  claim never panics

  @node(place.node, place.keys)
}

inline fn Tree.node(self, start: Int, keys: ProofOnly<List<Digit>>) -> Node {
  proved require @is_node_at(start, keys)
  claim @is_node_for(result, keys) by { @node_agrees(result, keys) }
  claim never panics

  spec fields = @layout().fields(keys)
  proof @layout().node_is_there(@bytes, keys)
  stem: ProofOnly<List<Digit>> = proof_only(stem_of(@book, keys))
  var at = start
  header = numbers.read_varint(@bytes, edit at)
  label_at = at
  label_size = header >> 1
  at += (label_size + 1) >> 1
  if header & 1 == 0 {
    return Node { label_at, label_size, ids_at: at, end: at + @id_width, stem }
  }

  flags = @bytes.load_le16(at)
  prove flags == flags_of(
    fields.children.keys,
    fields.children.offset_width(),
    fields.own.size > 0,
    fields.can_separate,
  )
  proof flags_read_back(
    fields.children.keys,
    fields.children.offset_width(),
    fields.own.size > 0,
    fields.can_separate,
  )
  at += 2
  count = numbers.read_varint(@bytes, edit at)
  own_count = if flags & has_own_flag == 0 { 0 } else { numbers.read_varint(@bytes, edit at) }
  children = flags & child_bits
  offset_width = Int((flags >> offset_width_shift) & 7)
  ids_at = at + max(children.count_ones() - 1, 0) * offset_width
  Node {
    label_at,
    label_size,
    children,
    can_separate: flags & can_separate_flag != 0,
    count,
    own_count,
    offsets_at: at,
    offset_width,
    ids_at,
    end: ids_at + own_count * @id_width,
    stem,
  }
}

inline fn Tree.label_key(self, node: Node, index: Int) -> Digit {
  proved require @is_node(node) and 0 <= index < node.label_size
  claim result == node.stem[node.stem.size - node.label_size + index]
  claim never panics

  proof @label_is_there(node, index)
  (@bytes[node.label_at + (index >> 1)] >> ((index & 1) * 4)) & 15
}

// Returns the offset of a child. `rank` is how many of the node's children come before it.
inline fn Tree.child(self, node: Node, rank: Int, key: ProofOnly<Digit>) -> Int {
  proved require @is_node(node)
    and has_key(node.children, key)
    and rank == rank_of(node.children, key)
  claim result == @layout().child_at(node.stem, key)
  claim never panics

  proof @offset_is_there(node, key)
  if rank == 0 { return node.end }
  width = node.offset_width
  node.end + numbers.load(@bytes, node.offsets_at + (rank - 1) * width, width)
}
