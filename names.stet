// Keeps what's needed to spell each entry's names. Their keys are in the tree, so a name is only:
//
//   varint  the offset of the tree's node where its keys end
//   varint  the offset of its shape, which is stored once for all the names that have it
//   slots   two bits for each key, padded to a whole byte
part proofs/names

import ./letters { Digit }
import ./matching { Book }
import ./numbers
import ./spelling { Name, Spelling }
import ./tree { Tree }

pub type Names {
  pub readonly entry_count: Size,
  records: List<u8>,
  starts: List<u8>,  // Where each entry's names start in records, and then where the last ones end.
  start_width: numbers.Width,
  shapes: List<u8>,  // Each has its size in front, as a varint.
  added: ProofOnly<List<Waiting>>,
  route_ends: ProofOnly<List<Int>>,
}
  claim is_by_entry(@added) and every name in @added { name.is_whole(@shapes) }
  claim every entry in 0..@entry_count { @added.get(first_of(@added, entry))?.entry == entry }
  claim @entry_count <= @added.size <= 1 << 48
  claim @records == records_of(@added, @route_ends, @added.size)
  claim numbers.has_row(@starts, 0, starts_of(@added, @route_ends, @entry_count + 1), @start_width)

pub fn Names.size_in_bytes(self) -> Size { @records.size + @starts.size + @shapes.size }

// Returns the first name that was added for an entry.
pub fn Names.first(self, tree: Tree, entry: Int) -> Name {
  proved require @go_with(tree) and 0 <= entry < @entry_count
  claim @of(entry).first() == result
  claim never panics

  var at = @start(entry)
  @read_name(tree, edit at, proof_only(first_of(@added, entry)))
}

// Returns an entry's names, in the order that they were added.
pub fn Names.all(self, tree: Tree, entry: Int) -> List<Name> {
  proved require @go_with(tree) and 0 <= entry < @entry_count
  claim result == @of(entry)
  claim never panics

  proof names_are_together(@added, entry)
  spec (first, end) = (first_of(@added, entry), first_of(@added, entry + 1))
  prove every number in first..end { @record_at(number) < @record_at(end) } by {
    records_only_grow(@added, @route_ends, number + 1, end)
  }

  var names = List<Name>(), at = @start(entry)
  while at < @start(entry + 1) {
    invariant names.is_prefix_of(@of(entry)) and at == @record_at(first + names.size)
    decreases end - first - names.size

    name = @read_name(tree, edit at, proof_only(first + names.size))
    names.push(name)
  }

  names
}

fn Names.start(self, entry: Int) -> Int {
  proved require 0 <= entry <= @entry_count
  claim result == @record_at(first_of(@added, entry))
  claim never panics

  numbers.load(@starts, entry * @start_width, @start_width)
}

fn Names.read_name(self, tree: Tree, edit at: Int, number: ProofOnly<Int>) -> Name {
  proved require @go_with(tree) and 0 <= number < @added.size and at == @record_at(number)
  claim result == @added[number].parts.name and at == @record_at(number + 1)
  claim never panics

  spec name = @added[number]
  proof @record_reads_back(tree, number)
  proof shape_reads_back(@shapes, name.shape_at, name.parts.shape)
  keys = tree.route_to(numbers.read_varint(@records, edit at), proof_only(name.parts.keys))
  var shape_at: Int = numbers.read_varint(@records, edit at)
  shape_size = numbers.read_varint(@shapes, edit shape_at)
  slots = @records[at..at + keys.size.ceil_div(4)]
  at += slots.size
  spelling.join(keys, slots, @shapes[shape_at..shape_at + shape_size])
    else panic("the parts of a name were stored together")
}

// A name whose record can't be written yet, because the tree hasn't been packed.
type Waiting { entry: Int, route: Int, shape_at: Int, slots_end: Int, parts: ProofOnly<Parts> }

pub type Builder {
  waiting: List<Waiting> = [],
  slots: List<u8> = [],
  shapes: List<u8> = [],
  shape_offsets: Map<List<u8>, Int> = Map(),
}
  claim is_by_entry(@waiting) and has_no_gaps(@waiting)
  claim every name in @waiting { name.is_whole(@shapes) }
  claim every shape, at in @shape_offsets { has_shape(@shapes, at, shape) }
  claim @slots.size == (@waiting.last()?.slots_end else 0)
  claim every i, name in @waiting {
    @slots.slice(@waiting.get(i - 1)?.slots_end else 0, name.slots_end) == name.parts.slots
  }

pub fn Builder.new() -> Builder { Builder {} }

// Adds a name whose keys have that route's number. Entries have to come in order, with no gaps.
pub fn Builder.add(edit self, entry: Size, route: Size, name: Spelling, written: ProofOnly<Name>) {
  proved require @entry_count() - 1 <= entry <= @entry_count()
  proved require spelling.spells(name.keys, name.slots, name.shape, written)
  claim @entry_count() == entry + 1
  claim every id: Int {
    @of(id) == (old self).of(id) + if id == entry { [written] } else { [] }
  }

  claim every book: Book {
    if (old self).goes_with(book) and book.ways.get(route)?.keys == name.keys { @goes_with(book) }
  }

  spec parts = Parts { name: written, keys: name.keys, slots: name.slots, shape: name.shape }
  shape_at = @shape_offsets.get(name.shape) else { @add_shape(name.shape) }
  @slots.extend(name.slots)
  @waiting.push(Waiting {
    entry,
    route,
    shape_at,
    slots_end: @slots.size,
    parts: proof_only(parts),
  })
}

fn Builder.add_shape(edit self, shape: [u8]) -> Int {
  claim has_shape(@shapes, result, shape)

  offset = @shapes.size
  @shape_offsets[shape] = offset
  numbers.put_varint(edit @shapes, shape.size)
  @shapes.extend(shape)
  offset
}

// `route_ends` has the node where each route ends.
pub fn Builder.pack(take self, route_ends: [Int], tree: ProofOnly<Tree>) -> Names {
  proved require @goes_with(tree.book)
  proved require every route, way in tree.book.ways {
    route_ends.get(route) is some(end) and tree.is_end_at(end, way.keys)
  }

  claim result.go_with(tree) by { unfold result.go_with(tree) }
  claim result.entry_count == @entry_count() and every entry: Int { result.of(entry) == @of(entry) }

  var records = List<u8>(), offsets = List<Size>(), slots_start = 0
  for at, name in @waiting {
    invariant records == records_of(@waiting, route_ends, at)
    invariant slots_start == (@waiting.get(at - 1)?.slots_end else 0)
    invariant offsets.size == entry_count(@waiting[..at]) and offsets.size <= at
    invariant every entry, offset in offsets {
      @waiting.get(first_of(@waiting, entry))?.entry == entry
        and offset == records_of(@waiting, route_ends, first_of(@waiting, entry)).size
        and offset <= records.size
    }

    prove if name.entry == offsets.size { first_of(@waiting, name.entry) == at }
    if name.entry == offsets.size { offsets.push(records.size) }
    numbers.put_varint(edit records, route_ends[name.route])
    numbers.put_varint(edit records, name.shape_at)
    records.extend(@slots[slots_start..name.slots_end])
    slots_start = name.slots_end
  }

  prove first_of(@waiting, offsets.size) == @waiting.size
  offsets.push(records.size)
  prove offsets == starts_of(@waiting, route_ends, offsets.size)

  start_width = numbers.width_of(records.size)
  var starts = List<u8>()
  for at, offset in offsets {
    invariant starts == numbers.row(offsets[..at], start_width)

    numbers.put(edit starts, offset, start_width)
  }

  starts.grow_by(numbers.padding, 0)
  proof numbers.row_reads_back(starts, 0, offsets, start_width)

  records.shrink_to_fit()
  starts.shrink_to_fit()
  @shapes.shrink_to_fit()
  Names {
    entry_count: offsets.size - 1,
    records,
    starts,
    start_width,
    added: proof_only(@waiting),
    route_ends: proof_only(route_ends),
    shapes: take @shapes,
  }
}
