// The format that tree.stet describes, as a function from the ways to dial to the tree's bytes. The
// packer is proved to write just these bytes, and the readers to get the ways' answers from them.
//
// A node is named by keys that lead to it. Its head is the keys before its label, and its stem is
// the keys up to the label's end.
part of tree

spec data Layout { book: Book, id_width: numbers.Width }

spec fn Layout.is_in(self, bytes: [u8]) -> Bool {
  opaque

  appears_at(bytes, @branch([]), 0)
    and @branch([]).size + numbers.padding == bytes.size
    and bytes.size <= 1 << 48
    and every way in @book.ways { numbers.fits(stored_id_of(@book, way), @id_width) }
}

spec fn stem_of(book: Book, keys: [Digit]) -> [Digit] {
  opaque

  decreases max(matching.longest(book.ways) - keys.size, 0)
  claim is_start(keys, result)
  claim every way in book.ways { is_start(keys, way.keys) == is_start(result, way.keys) }

  first = book.ways.first_where(way => is_start(keys, way.keys)) else return keys
  next = first.keys.get(keys.size) else return keys
  if is_only_key(book, keys, next) { stem_of(book, keys + [next]) } else { keys }
}

spec fn is_only_key(book: Book, keys: [Digit], next: Digit) -> Bool {
  every way in book.ways {
    if is_start(keys, way.keys) { way.keys.get(keys.size) == next }
  }
}

spec fn own_ids(book: Book, stem: [Digit]) -> [Int] {
  opaque

  range_list(0, matching.id_limit(book.ways))
    .filter(entry => book.completes(stem, entry, :exact, :all_ways))
}

spec fn stored_id_of(book: Book, way: Way) -> Int {
  if way.kind == :by_word { matching.id_limit(book.ways) + way.entry } else { way.entry }
}

// What's stored for one of a node's own entries.
spec fn stored_id_at(book: Book, stem: [Digit], entry: Int) -> Int {
  if book.completes(stem, entry, :exact, :names_only) {
    entry
  } else {
    matching.id_limit(book.ways) + entry
  }
}

spec fn stored_ids(book: Book, stem: [Digit]) -> [Int] {
  opaque

  claim result.size == own_ids(book, stem).size

  own_ids(book, stem).map(entry => stored_id_at(book, stem, entry))
}

// The children of a node from some key up. `from_ends` has where each starts, as a distance from
// the end of `bytes`, with the highest key's first.
spec data Siblings { keys: u16 = 0, bytes: List<u8> = [], from_ends: List<Int> = [] }

spec fn Siblings.is_in_order(self) -> Bool {
  @keys <= child_bits
    and @from_ends.size == @keys.count_ones()
    and (@from_ends.last() else 0) == @bytes.size
    and every from_end in @from_ends { 0 <= @from_ends[0] <= from_end <= @bytes.size }
}

spec fn Layout.children(self, stem: [Digit], key: Int) -> Siblings {
  opaque

  require 0 <= key <= 10
  decreases (max(matching.longest(@book.ways) + 1 - stem.size, 0), 10 - key)
  claim result.is_in_order() and result.keys & ((u16(1) << key) - 1) == 0

  if key == 10 { return Siblings {} }
  later = @children(stem, key + 1)
  if not @book.has_match(stem + [Digit(key)], :exact) { return later }
  bytes = @branch(stem + [Digit(key)]) + later.bytes
  Siblings { keys: later.keys | (u16(1) << key), bytes, from_ends: later.from_ends + [bytes.size] }
}

spec fn Layout.branch(self, head: [Digit]) -> [u8] {
  opaque

  decreases (max(matching.longest(@book.ways) + 1 - head.size, 0), 11)

  children = @children(stem_of(@book, head), 0)
  fields_of(@book, head, children).bytes(@id_width) + children.bytes
}

spec data Fields {
  label: List<Digit>,
  children: Siblings,
  count: Int,
  can_separate: Bool,
  own: List<Int>,
}

spec fn fields_of(book: Book, head: [Digit], children: Siblings) -> Fields {
  stem = stem_of(book, head)
  Fields {
    label: stem[head.size..],
    children,
    count: book.count(stem, :exact),
    can_separate: book.can_separate(stem, :exact),
    own: stored_ids(book, stem),
  }
}

spec fn Fields.is_tip(self) -> Bool { @children.keys == 0 and @count == 1 }

spec fn Fields.bytes(self, id_width: numbers.Width) -> [u8] {
  opaque

  claim result.size > 0

  fork = if @is_tip() { [] } else { fork_bytes(@children, @count, @own.size, @can_separate) }
  label_bytes(@label, @is_tip()) + fork + numbers.row(@own, id_width)
}

spec fn label_bytes(label: [Digit], is_tip: Bool) -> [u8] {
  opaque

  claim result.size > 0

  numbers.varint(label.size * 2 + Int(not is_tip)) + key_pairs(label)
}

spec fn key_pairs(label: [Digit]) -> [u8] {
  range_list(0, (label.size + 1) / 2).map(i => key_pair(label, i))
}

spec fn key_pair(label: [Digit], i: Int) -> u8 {
  (label.get(i * 2) else 0) | ((label.get(i * 2 + 1) else 0) << 4)
}

spec fn Siblings.offsets(self) -> [Int] {
  range_list(1, @from_ends.size)
    .map(rank => @bytes.size - (@from_ends.get(@from_ends.size - 1 - rank) else 0))
}

spec fn Siblings.offset_width(self) -> numbers.Width {
  numbers.width_for(@bytes.size - (@from_ends.first() else 0))
}

spec fn flags_of(keys: u16, offset_width: numbers.Width, has_own: Bool, can_separate: Bool) -> u16 {
  keys
    | (u16(offset_width) << offset_width_shift)
    | (if can_separate { can_separate_flag } else { 0 })
    | (if has_own { has_own_flag } else { 0 })
}

spec fn fork_bytes(children: Siblings, count: Int, own_count: Int, can_separate: Bool) -> [u8] {
  opaque

  flags = flags_of(children.keys, children.offset_width(), own_count > 0, can_separate)
  [u8.wrap(flags), u8.wrap(flags >> 8)]
    + numbers.varint(count)
    + (if own_count > 0 { numbers.varint(own_count) } else { [] })
    + numbers.row(children.offsets(), children.offset_width())
}

spec fn head_of(book: Book, keys: [Digit]) -> [Digit] {
  opaque

  claim is_start(result, keys)

  if keys.size == 0 { return [] }
  before = keys[..keys.size - 1]
  if stem_of(book, before) == before { keys } else { head_of(book, before) }
}

// The offset of the node that some keys lead to.
spec fn Layout.node_at(self, keys: [Digit]) -> Int {
  opaque

  key = keys.last() else return 0
  before = keys[..keys.size - 1]
  if stem_of(@book, before) != before { return @node_at(before) }
  @node_at(before) + @branch(head_of(@book, before)).size - @children(before, key).bytes.size
}

spec fn Layout.branch_end(self, keys: [Digit]) -> Int {
  @node_at(keys) + @branch(head_of(@book, keys)).size
}

// Where a node's child for some key starts, or would if it had one.
spec fn Layout.child_at(self, stem: [Digit], key: Int) -> Int {
  require 0 <= key <= 10

  @branch_end(stem) - @children(stem, key).bytes.size
}

// Whether two runs of keys lead to the same node, with the same answers.
spec fn Layout.is_same_node(self, keys: [Digit], other: [Digit]) -> Bool {
  stem_of(@book, other) == stem_of(@book, keys)
    and head_of(@book, other) == head_of(@book, keys)
    and @node_at(other) == @node_at(keys)
    and @book.count(other, :exact) == @book.count(keys, :exact)
    and @book.can_separate(other, :exact) == @book.can_separate(keys, :exact)
}

proof fn Layout.along_label(self, keys: [Digit]) {
  require keys.size < stem_of(@book, keys).size
  claim @is_same_node(keys, keys + [stem_of(@book, keys)[keys.size]])

  key = stem_of(@book, keys)[keys.size]
  next = keys + [key]
  @book.same_count(keys, next)
  @book.separated_by_some_key(keys)

  prove @book.is_separated_by(keys, key) == @book.can_separate(next, :exact)
}

proof fn Layout.to_stem(self, keys: [Digit]) {
  decreases stem_of(@book, keys).size - keys.size
  claim @is_same_node(keys, stem_of(@book, keys))

  if keys.size < stem_of(@book, keys).size {
    @along_label(keys)
    @to_stem(keys + [stem_of(@book, keys)[keys.size]])
  }
}

proof fn Layout.to_child(self, stem: [Digit], key: Digit) {
  spec head = stem + [key]

  require stem_of(@book, stem) == stem

  claim head_of(@book, head) == head and @node_at(head) == @child_at(stem, key)
  claim @child_at(stem, key + 1)
    == if @book.has_match(head, :exact) { @branch_end(head) } else { @node_at(head) }
}

spec fn Tree.layout(self) -> Layout { Layout { book: @book, id_width: @id_width } }

pub spec fn Tree.node_at(self, keys: [Digit]) -> Int { @layout().node_at(keys) }
