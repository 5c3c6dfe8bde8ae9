// Why the tree's readers find what the packer wrote, and never read outside it.
part of tree

// Whether the place is where its keys lead.
pub spec fn Tree.has(self, place: Place) -> Bool {
  opaque

  claim if result { @book.has_match(place.keys, :exact) }

  @is_node_at(place.node, place.keys)
    and place.passed == place.keys.size - head_of(@book, place.keys).size
}

pub spec fn Tree.is_node_at(self, at: Int, keys: [Digit]) -> Bool {
  @book.has_match(keys, :exact) and at == @node_at(keys)
}

pub proof fn Tree.has_root(self) {
  claim if @book.has_match([], :exact) { @has(root) }
}

pub spec fn has_key(keys: u16, key: Int) -> Bool { 0 <= key < 10 and (keys >> key) & 1 == 1 }

spec fn rank_of(keys: u16, key: Int) -> Int {
  require 0 <= key <= 10

  (keys & ((u16(1) << key) - 1)).count_ones()
}

spec fn Layout.fields(self, keys: [Digit]) -> Fields {
  fields_of(@book, head_of(@book, keys), @children(stem_of(@book, keys), 0))
}

proof fn Layout.from_head(self, keys: [Digit]) {
  require @book.has_match(keys, :exact)
  claim @is_same_node(keys, head_of(@book, keys))

  if keys.size > 0 {
    before = keys[..keys.size - 1]
    @from_head(before)
    @after_key(before, keys[keys.size - 1])
  }
}

// Inside a label, only its next key leads on, and that stays in the same node.
proof fn Layout.after_key(self, keys: [Digit], key: Digit) {
  spec stem = stem_of(@book, keys)

  require @book.has_match(keys, :exact)

  claim (stem == keys) == (stem.size == keys.size)
  claim if keys.size < stem.size {
    @book.has_match(keys + [key], :exact) == (stem[keys.size] == key)
  }

  claim if keys.size < stem.size and stem[keys.size] == key { @is_same_node(keys, keys + [key]) }

  if keys.size < stem.size { @along_label(keys) }
}

// The children from a higher key up are the last of those from a lower key up.
proof fn Layout.later_children(self, stem: [Digit], low: Int, high: Int) {
  spec all = @children(stem, low)
  spec later = @children(stem, high)

  require 0 <= low <= high <= 10
  decreases high - low

  claim later.bytes.size <= all.bytes.size
    and all.bytes[all.bytes.size - later.bytes.size..] == later.bytes
  claim later.from_ends.is_prefix_of(all.from_ends)
  claim later.keys == all.keys & ~u16((u16(1) << high) - 1)

  if low < high {
    @later_children(stem, low + 1, high)
    unfold @children(stem, low)
  }
}

proof fn Layout.one_child(self, stem: [Digit], key: Digit) {
  spec all = @children(stem, 0)
  spec rank = rank_of(all.keys, key)
  spec offset = all.bytes.size - @children(stem, key).bytes.size

  claim has_key(all.keys, key) == @book.has_match(stem + [key], :exact)
  claim if @book.has_match(stem + [key], :exact) {
    appears_at(all.bytes, @branch(stem + [key]), offset)
      and if rank == 0 { offset == 0 } else { all.offsets().get(rank - 1) == offset }
  }

  @later_children(stem, 0, key)
  ranks_add_up(all.keys, key)
  prove @children(stem, key).from_ends.size == all.from_ends.size - rank
}

proof fn ranks_add_up(keys: u16, key: Digit) {
  claim rank_of(keys, key) + (keys & ~u16((u16(1) << key) - 1)).count_ones() == keys.count_ones()
}

proof fn Layout.node_then_children(self, keys: [Digit]) {
  require @book.has_match(keys, :exact)
  claim @branch(head_of(@book, keys))
    == @fields(keys).bytes(@id_width) + @children(stem_of(@book, keys), 0).bytes

  @from_head(keys)
}

proof fn Layout.branch_is_there(self, bytes: [u8], keys: [Digit]) {
  require @is_in(bytes) and @book.has_match(keys, :exact)
  claim appears_at(bytes, @branch(head_of(@book, keys)), @node_at(keys))
  claim @branch_end(keys) + numbers.padding <= bytes.size

  if keys.last() is some(key) {
    before = keys[..keys.size - 1]
    @branch_is_there(bytes, before)
    if stem_of(@book, before) == before {
      @to_child(before, key)
      @one_child(before, key)
      @node_then_children(before)
    }
  }
}

// Whether a node's header, which starts at `at`, can be read and has these fields.
spec fn has_fields(bytes: [u8], at: Int, fields: Fields, id_width: numbers.Width) -> Bool {
  label_at = numbers.varint_end(bytes, at)
  fork_at = label_at + (fields.label.size + 1) / 2
  ids_at = at + fields.bytes(id_width).size - fields.own.size * id_width
  numbers.varint_at(bytes, at) == fields.label.size * 2 + Int(not fields.is_tip())
    and 0 <= at < label_at <= fork_at <= ids_at <= bytes.size
    and fields.count <= 1 << 48
    and fields.own.size <= 1 << 48
    and has_key_pairs(bytes, label_at, fields.label)
    and numbers.has_row(bytes, ids_at, fields.own, id_width)
    and if fields.is_tip() { ids_at == fork_at } else { has_fork(bytes, fork_at, ids_at, fields) }
}

spec fn has_key_pairs(bytes: [u8], at: Int, label: [Digit]) -> Bool {
  opaque

  appears_at(bytes, key_pairs(label), at)
}

spec fn has_fork(bytes: [u8], at: Int, end: Int, fields: Fields) -> Bool {
  has_own = fields.own.size > 0
  width = fields.children.offset_width()
  own_at = numbers.varint_end(bytes, at + 2)
  offsets_at = if has_own { numbers.varint_end(bytes, own_at) } else { own_at }
  0 <= at
    and at + 2 <= offsets_at <= end <= bytes.size
    and bytes[at] + 256 * Int(bytes[at + 1])
      == flags_of(fields.children.keys, width, has_own, fields.can_separate)
    and numbers.varint_at(bytes, at + 2) == fields.count
    and (not has_own or numbers.varint_at(bytes, own_at) == fields.own.size)
    and numbers.has_row(bytes, offsets_at, fields.children.offsets(), width)
    and end == offsets_at + max(fields.children.keys.count_ones() - 1, 0) * width
}

proof fn fork_reads_back(bytes: [u8], at: Int, fields: Fields) {
  spec children = fields.children
  spec fork = fork_bytes(children, fields.count, fields.own.size, fields.can_separate)

  require appears_at(bytes, fork, at) and at + fork.size + numbers.padding <= bytes.size
  require 0 <= fields.count <= 1 << 48 and fields.own.size <= 1 << 48
  require children.is_in_order() and children.bytes.size <= 1 << 48

  claim has_fork(bytes, at, at + fork.size, fields)

  count = numbers.varint(fields.count)
  own = if fields.own.size > 0 { numbers.varint(fields.own.size) } else { [] }

  numbers.row_reads_back(
    bytes,
    at + 2 + count.size + own.size,
    children.offsets(),
    children.offset_width(),
  )
}

proof fn fields_read_back(bytes: [u8], at: Int, fields: Fields, id_width: numbers.Width) {
  require appears_at(bytes, fields.bytes(id_width), at)
  require at + fields.bytes(id_width).size + fields.children.bytes.size + numbers.padding
    <= bytes.size
    <= 1 << 48
  require 0 <= fields.count <= 1 << 48
    and fields.own.size <= 1 << 48
    and fields.children.is_in_order()
  require every id in fields.own { numbers.fits(id, id_width) }
  claim has_fields(bytes, at, fields, id_width)

  label = label_bytes(fields.label, fields.is_tip())
  fork = if fields.is_tip() {
    []
  } else {
    fork_bytes(fields.children, fields.count, fields.own.size, fields.can_separate)
  }

  numbers.row_reads_back(bytes, at + label.size + fork.size, fields.own, id_width)
  if not fields.is_tip() { fork_reads_back(bytes, at + label.size, fields) }
}

proof fn flags_read_back(
  keys: u16,
  offset_width: numbers.Width,
  has_own: Bool,
  can_separate: Bool,
) {
  spec flags = flags_of(keys, offset_width, has_own, can_separate)

  require keys <= child_bits

  claim flags & child_bits == keys and (flags >> offset_width_shift) & 7 == offset_width
  claim (flags & has_own_flag != 0) == has_own and (flags & can_separate_flag != 0) == can_separate
}

// This is why a tip can leave out the fields that a fork has.
proof fn Layout.without_children(self, stem: [Digit]) {
  require @children(stem, 0).keys == 0
  claim own_ids(@book, stem).size == @book.count(stem, :exact)
    and not @book.can_separate(stem, :exact)

  prove every key: Digit { not @book.has_match(stem + [key], :exact) } by { @one_child(stem, key) }

  @book.separated_by_some_key(stem)

  filter_same(
    range_list(0, matching.id_limit(@book.ways)),
    entry => @book.completes(stem, entry, :exact, :all_ways),
    entry => @book.finds(stem, entry, :exact, :all_ways),
  )
  unfold @book.count(stem, :exact)
}

proof fn own_ids_are_completed(book: Book, stem: [Digit]) {
  claim own_ids(book, stem).size <= 1 << 48
  claim every id in own_ids(book, stem) { book.completes(stem, id, :exact, :all_ways) }
  claim every id: Int {
    if book.completes(stem, id, :exact, :all_ways) { own_ids(book, stem).has(id) }
  }
}

proof fn Layout.stored_ids_fit(self, stem: [Digit]) {
  require every way in @book.ways { numbers.fits(stored_id_of(@book, way), @id_width) }
  claim every id in stored_ids(@book, stem) { numbers.fits(id, @id_width) }
}

proof fn Layout.node_is_there(self, bytes: [u8], keys: [Digit]) {
  spec fields = @fields(keys)

  require @is_in(bytes) and @book.has_match(keys, :exact)

  claim has_fields(bytes, @node_at(keys), fields, @id_width)
  claim if fields.is_tip() { fields.own.size == 1 and not fields.can_separate }

  @branch_is_there(bytes, keys)
  @from_head(keys)
  @stored_ids_fit(stem_of(@book, keys))

  fields_read_back(bytes, @node_at(keys), fields, @id_width)
  if fields.is_tip() { @without_children(stem_of(@book, keys)) }
}

// Whether this is what's read from a header that has those fields.
spec fn Node.has(self, bytes: [u8], at: Int, fields: Fields, id_width: numbers.Width) -> Bool {
  @label_size == fields.label.size
    and has_key_pairs(bytes, @label_at, fields.label)
    and @children == fields.children.keys
    and @can_separate == fields.can_separate
    and @count == fields.count
    and @own_count == fields.own.size
    and 0 <= @offsets_at <= bytes.size
    and 0 <= @ids_at <= bytes.size
    and (@children == 0
      or numbers.has_row(bytes, @offsets_at, fields.children.offsets(), @offset_width))
    and numbers.has_row(bytes, @ids_at, fields.own, id_width)
    and @end == at + fields.bytes(id_width).size
}

spec fn Tree.is_node_for(self, node: Node, keys: [Digit]) -> Bool {
  @is_node(node) and node.stem == stem_of(@book, keys) and @layout().is_same_node(keys, node.stem)
}

// Whether the node was read from where its stem leads, and says what the book does.
spec fn Tree.is_node(self, node: Node) -> Bool {
  stem = node.stem
  @is_read(node)
    and @book.has_match(stem, :exact)
    and stem_of(@book, stem) == stem
    and node.label_size == stem.size - head_of(@book, stem).size
    and node.children == @layout().children(stem, 0).keys
    and node.count == @book.count(stem, :exact)
    and node.can_separate == @book.can_separate(stem, :exact)
    and 0 <= @node_at(stem) < node.end <= @bytes.size
    and node.end == @layout().child_at(stem, 0)
}

spec fn Tree.is_read(self, node: Node) -> Bool {
  opaque

  node.has(@bytes, @node_at(node.stem), @layout().fields(node.stem), @id_width)
}

proof fn Tree.node_agrees(self, node: Node, keys: [Digit]) {
  require node.stem == stem_of(@book, keys)
  require @book.has_match(keys, :exact)
    and node.has(@bytes, @node_at(keys), @layout().fields(keys), @id_width)
  claim @is_node_for(node, keys)

  @layout().to_stem(keys)
  @layout().from_head(keys)
  @layout().branch_is_there(@bytes, keys)
  @layout().node_then_children(keys)
}

proof fn Tree.label_is_there(self, node: Node, index: Int) {
  require @is_node(node) and 0 <= index < node.label_size
  claim @bytes.get(node.label_at + (index >> 1)) is some(pair)
    and (pair >> ((index & 1) * 4)) & 15 == node.stem[node.stem.size - node.label_size + index]

  label = @layout().fields(node.stem).label
  @layout().from_head(node.stem)
  key_reads_back(@bytes, node.label_at, label, index)
}

proof fn key_reads_back(bytes: [u8], at: Int, label: [Digit], index: Int) {
  require has_key_pairs(bytes, at, label) and 0 <= index < label.size
  claim bytes.get(at + (index >> 1)) is some(pair)
    and (pair >> ((index & 1) * 4)) & 15 == label[index]
}

proof fn Tree.offset_is_there(self, node: Node, key: Digit) {
  spec rank = rank_of(node.children, key)
  spec offset = @layout().child_at(node.stem, key) - node.end

  require @is_node(node) and has_key(node.children, key)

  claim 0 <= node.offsets_at <= @bytes.size and 0 <= offset <= @bytes.size
  claim if rank == 0 {
    offset == 0
  } else {
    numbers.fixed_at(@bytes, node.offsets_at + (rank - 1) * node.offset_width, node.offset_width)
      == offset
  }

  @layout().one_child(node.stem, key)
  @layout().branch_is_there(@bytes, node.stem)
  unfold @is_read(node)
  unfold numbers.has_row(
    @bytes,
    node.offsets_at,
    @layout().children(node.stem, 0).offsets(),
    node.offset_width,
  )
}

proof fn Tree.ids_are_there(self, node: Node) {
  spec own = own_ids(@book, node.stem)

  require @is_node(node)

  claim node.own_count == own.size and 0 <= node.ids_at <= @bytes.size
  claim every i, id in own {
    numbers.fixed_at(@bytes, node.ids_at + i * @id_width, @id_width)
      == stored_id_at(@book, node.stem, id)
  }

  @layout().from_head(node.stem)
}
