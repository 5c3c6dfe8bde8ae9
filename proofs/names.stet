// The records that are written for the names, and why each reads back.
part of names

// What a name was split into.
spec data Parts { name: Name, keys: List<Digit>, slots: List<u8>, shape: List<u8> }

spec fn names_of(added: [Waiting], entry: Int) -> [Name] {
  added.filter(name => name.entry == entry).map(name => name.parts.name)
}

spec fn entry_count(added: [Waiting]) -> Int { (added.last()?.entry else -1) + 1 }

pub spec fn Names.of(self, entry: Int) -> [Name] { names_of(@added, entry) }

pub spec fn Builder.of(self, entry: Int) -> [Name] { names_of(@waiting, entry) }

pub spec fn Builder.entry_count(self) -> Int { entry_count(@waiting) }

// Whether each name's route has that name's keys.
pub spec fn Builder.goes_with(self, book: Book) -> Bool {
  every name in @waiting { book.ways.get(name.route)?.keys == name.parts.keys }
}

// Whether each record has the offset at which the tree has that name's keys.
pub spec fn Names.go_with(self, tree: Tree) -> Bool {
  opaque

  every name in @added {
    @route_ends.get(name.route) is some(end) and tree.is_end_at(end, name.parts.keys)
  }
}

spec fn is_by_entry(added: [Waiting]) -> Bool {
  every j in 0..added.size {
    every i in 0..=j { 0 <= added[i].entry <= added[j].entry }
  }
}

spec fn has_no_gaps(added: [Waiting]) -> Bool {
  every i, name in added { name.entry <= entry_count(added[..i]) }
}

spec fn has_shape(shapes: [u8], at: Int, shape: [u8]) -> Bool {
  appears_at(shapes, numbers.varint(shape.size) + shape, at)
}

spec fn Waiting.is_whole(self, shapes: [u8]) -> Bool {
  has_shape(shapes, @shape_at, @parts.shape)
    and spelling.spells(@parts.keys, @parts.slots, @parts.shape, @parts.name)
}

spec fn Waiting.record(self, route_ends: [Int]) -> [u8] {
  numbers.varint(route_ends.get(@route) else 0) + numbers.varint(@shape_at) + @parts.slots
}

// The records of the first `count` names.
spec fn records_of(added: [Waiting], route_ends: [Int], count: Int) -> [u8] {
  decreases max(count, 0)

  last = added.get(count - 1) else return []
  records_of(added, route_ends, count - 1) + last.record(route_ends)
}

spec fn Names.record_at(self, number: Int) -> Int { records_of(@added, @route_ends, number).size }

// The number of an entry's first name.
spec fn first_of(added: [Waiting], entry: Int) -> Int {
  opaque

  claim 0 <= result <= added.size
  claim if is_by_entry(added) {
    every i, name in added { (name.entry < entry) == (i < result) }
  }

  added.find_where(name => name.entry >= entry) else added.size
}

// Where each of the first `count` entries' records start.
spec fn starts_of(added: [Waiting], route_ends: [Int], count: Int) -> [Int] {
  range_list(0, count).map(entry => records_of(added, route_ends, first_of(added, entry)).size)
}

proof fn names_are_together(added: [Waiting], entry: Int) {
  spec start = first_of(added, entry)
  spec end = first_of(added, entry + 1)

  require is_by_entry(added)

  claim start <= end and names_of(added, entry) == added[start..end].map(name => name.parts.name)

  filter_all(added[start..end], name => name.entry == entry)
}

proof fn records_only_grow(added: [Waiting], route_ends: [Int], fewer: Int, more: Int) {
  require 0 <= fewer <= more <= added.size
  claim records_of(added, route_ends, fewer).is_prefix_of(records_of(added, route_ends, more))

  if fewer < more { records_only_grow(added, route_ends, fewer, more - 1) }
}

proof fn shape_reads_back(shapes: [u8], at: Int, shape: [u8]) {
  spec start = numbers.varint_end(shapes, at)

  require has_shape(shapes, at, shape) and shapes.size <= 1 << 48

  claim numbers.varint_at(shapes, at) == shape.size
    and shapes.slice(start, start + shape.size) == shape
}

proof fn Names.record_reads_back(self, tree: Tree, number: Int) {
  spec name = @added[number]
  spec at = @record_at(number)
  spec second = numbers.varint_end(@records, at)

  require @go_with(tree) and 0 <= number < @added.size

  claim numbers.varint_at(@records, at) is some(end) and tree.is_end_at(end, name.parts.keys)
  claim numbers.varint_at(@records, second) == name.shape_at
  claim @records.slice(numbers.varint_end(@records, second), @record_at(number + 1))
    == name.parts.slots

  records_only_grow(@added, @route_ends, number + 1, @added.size)
}
