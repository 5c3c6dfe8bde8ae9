// The order of the nodes, which the walks over a branch and down to an offset rely on.
part of tree

// Whether one of the entry's routes goes through any of the places.
pub spec fn Tree.is_under(self, places: [Place], id: Int, scope: Scope) -> Bool {
  any place in places { @book.finds(place.keys, id, :exact, scope) }
}

// Whether one of the entry's routes ends at any of the places.
pub spec fn Tree.ends_at(self, places: [Place], id: Int, scope: Scope) -> Bool {
  any place in places { @book.completes(place.keys, id, :exact, scope) }
}

pub spec fn Tree.tier(self, places: [Place], id: Int) -> Tier {
  matching.tier_by(scope => @ends_at(places, id, scope), scope => @is_under(places, id, scope))
}

spec fn tier_among(ending: Found, all: Found, id: Int) -> Tier {
  matching.tier_by(scope => ending.has(id, scope), scope => all.has(id, scope))
}

pub spec fn Tree.stem(self, keys: [Digit]) -> [Digit] { stem_of(@book, keys) }

// Whether the branches that some keys lead to follow one another, starting at `at`.
spec fn Layout.are_adjacent(self, branches: [List<Digit>], at: Int) -> Bool {
  first = branches.first() else return true
  @book.has_match(first, :exact)
    and @node_at(first) == at
    and @are_adjacent(branches[1..], @branch_end(first))
}

spec fn is_in_any(book: Book, branches: [List<Digit>], id: Int, scope: Scope) -> Bool {
  first = branches.first() else return false
  book.finds(first, id, :exact, scope) or is_in_any(book, branches[1..], id, scope)
}

// The heads of a node's children from some key up, followed by `rest`.
spec fn with_children(book: Book, stem: [Digit], key: Int, rest: [List<Digit>]) -> [List<Digit>] {
  opaque

  require 0 <= key <= 10
  decreases 10 - key

  if key == 10 { return rest }
  later = with_children(book, stem, key + 1, rest)
  if book.has_match(stem + [Digit(key)], :exact) { [stem + [Digit(key)]] + later } else { later }
}

proof fn Layout.children_are_adjacent(self, stem: [Digit], key: Int, rest: [List<Digit>]) {
  spec all = with_children(@book, stem, key, rest)

  require 0 <= key <= 10 and stem_of(@book, stem) == stem and @are_adjacent(rest, @branch_end(stem))
  decreases 10 - key

  claim @are_adjacent(all, @child_at(stem, key))
  claim all.size == rest.size + @children(stem, key).from_ends.size

  if key < 10 {
    @children_are_adjacent(stem, key + 1, rest)
    @to_child(stem, Digit(key))
  }
}

proof fn children_have_the_rest(
  book: Book,
  stem: [Digit],
  key: Int,
  rest: [List<Digit>],
  id: Int,
  scope: Scope,
) {
  spec all = with_children(book, stem, key, rest)

  require 0 <= key <= 10
  decreases 10 - key

  claim is_in_any(book, all, id, scope)
    == (is_in_any(book, rest, id, scope) or any way in book.ways {
      way.leads_to(id, scope)
        and is_start(stem, way.keys)
        and way.keys.size > stem.size
        and way.keys[stem.size] >= key
    })

  if key < 10 { children_have_the_rest(book, stem, key + 1, rest, id, scope) }
}

// Once a node has been read, its children take its place among the branches that are left.
proof fn Layout.next_in_order(self, branches: [List<Digit>], at: Int) {
  spec stem = stem_of(@book, branches[0])
  spec left = with_children(@book, stem, 0, branches[1..])

  require branches.size > 0 and @are_adjacent(branches, at)

  claim @are_adjacent(left, @child_at(stem, 0))
  claim left.size == branches.size - 1 + @children(stem, 0).keys.count_ones()
  claim every id: Int, scope: Scope {
    is_in_any(@book, branches, id, scope)
      == (@book.completes(stem, id, :exact, scope) or is_in_any(@book, left, id, scope))
  } by {
    children_have_the_rest(@book, stem, 0, branches[1..], id, scope)
  }

  @to_stem(branches[0])
  @children_are_adjacent(stem, 0, branches[1..])
}

spec fn Layout.is_under_child(self, stem: [Digit], key: Digit, target: Int) -> Bool {
  has_key(@children(stem, 0).keys, key)
    and @child_at(stem, key) <= target < @child_at(stem, key + 1)
}

proof fn Layout.children_are_in_order(self, stem: [Digit], key: Digit, other: Digit) {
  claim if other <= key {
    @child_at(stem, other) <= @child_at(stem, key)
  } else {
    @child_at(stem, key + 1) <= @child_at(stem, other)
  }

  if other <= key {
    @later_children(stem, other, key)
  } else {
    @later_children(stem, key + 1, other)
  }
}

proof fn Layout.branches_nest(self, keys: [Digit], longer: [Digit]) {
  require is_start(keys, longer) and @book.has_match(longer, :exact)
  decreases longer.size - keys.size
  claim @node_at(keys) <= @node_at(longer) < @branch_end(keys)

  @node_then_children(keys)
  if longer.get(keys.size) is some(key) {
    prove @book.has_match(keys + [key], :exact)
    @branches_nest(keys + [key], longer)
    if stem_of(@book, keys) == keys { @later_children(keys, 0, key) }
  }
}

// A node on the way to some keys is either theirs, or has theirs under the child for their next
// key.
proof fn Layout.on_the_way(self, head: [Digit], wanted: [Digit]) {
  spec stem = stem_of(@book, head)

  require is_start(head, wanted) and @book.has_match(wanted, :exact)

  claim @book.has_match(head, :exact)
  claim if @node_at(head) == @node_at(wanted) {
    stem == stem_of(@book, wanted)
  } else {
    stem.size < wanted.size
      and is_start(stem, wanted)
      and @is_under_child(stem, wanted[stem.size], @node_at(wanted))
  }

  if wanted.get(stem.size) is some(key) {
    prove is_start(stem, wanted)
    @to_stem(head)
    @node_then_children(head)
    @branches_nest(stem + [key], wanted)
    @to_child(stem, key)
    @one_child(stem, key)
  } else {
    @within_label(head, wanted)
  }
}

proof fn Layout.within_label(self, keys: [Digit], longer: [Digit]) {
  require is_start(keys, longer)
    and @book.has_match(longer, :exact)
    and longer.size <= stem_of(@book, keys).size
  decreases longer.size - keys.size
  claim @is_same_node(keys, longer)

  if longer.get(keys.size) is some(key) {
    @after_key(keys, key)
    @within_label(keys + [key], longer)
  }
}

spec fn keys_from(keys: u16, key: Int) -> u16 {
  require 0 <= key <= 10

  keys & ~u16((u16(1) << key) - 1)
}

// What clearing the lowest bit of `later` does, on the way up to `key`.
proof fn next_key(keys: u16, later: u16, key: Digit) {
  spec rest = later & (later - 1)
  spec next = rest.trailing_zeros()

  require keys <= child_bits and has_key(keys, key) and later.trailing_zeros() <= key
  require later == keys_from(keys, later.trailing_zeros()) and later != 0 and rest != 0

  claim has_key(keys, next) and rest == keys_from(keys, next)
  claim rank_of(keys, next) == rank_of(keys, later.trailing_zeros()) + 1
  claim next <= key or later.trailing_zeros() == key
}

proof fn last_key(keys: u16, later: u16, key: Digit) {
  require has_key(keys, key) and later.trailing_zeros() <= key
  require later == keys_from(keys, later.trailing_zeros())
  claim later != 0 and if later & (later - 1) == 0 { later.trailing_zeros() == key }
}

// Whether the node at this offset has a label that ends with these keys.
pub spec fn Tree.is_end_at(self, at: Int, keys: [Digit]) -> Bool {
  0 <= at <= 1 << 48 and @is_node_at(at, keys) and @stem(keys) == keys
}

pub proof fn Tree.way_ends_at_node(self, way: Way) {
  require @book.ways.has(way)
  claim @is_end_at(@node_at(way.keys), way.keys)

  @layout().branch_is_there(@bytes, way.keys)
}
