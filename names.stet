// Keeps what's needed to spell each entry's names. Their keys are in the tree, so a name is only:
//
//   varint  the offset of the tree's node where its keys end
//   varint  the offset of its shape, which is stored once for all the names that have it
//   slots   two bits for each key, padded to a whole byte
import ./numbers
import ./spelling { Name, Spelling }
import ./tree { Tree }

pub type Names {
  pub readonly entry_count: Size,
  records: List<u8>,
  starts: List<u8>,  // Where each entry's names start in records, and then where the last ones end.
  start_width: numbers.Width,
  shapes: List<u8>,  // Each has its size in front, as a varint.
}

pub fn Names.size_in_bytes(self) -> Size { @records.size + @starts.size + @shapes.size }

// Returns the first name that was added for an entry.
pub fn Names.first(self, tree: Tree, entry: Int) -> Name {
  var at = @start(entry)
  @read_name(tree, edit at)
}

// Returns an entry's names, in the order that they were added.
pub fn Names.all(self, tree: Tree, entry: Int) -> List<Name> {
  var names = List<Name>(), at = @start(entry)
  while at < @start(entry + 1) { names.push(@read_name(tree, edit at)) }
  names
}

fn Names.start(self, entry: Int) -> Int {
  numbers.load(@starts, entry * @start_width, @start_width)
}

fn Names.read_name(self, tree: Tree, edit at: Int) -> Name {
  keys = tree.route_to(numbers.read_varint(@records, edit at), proof_only([]))
  var shape_at: Int = numbers.read_varint(@records, edit at)
  shape_size = numbers.read_varint(@shapes, edit shape_at)
  slots = @records[at..at + keys.size.ceil_div(4)]
  at += slots.size
  spelling.join(keys, slots, @shapes[shape_at..shape_at + shape_size])
    else panic("the parts of a name were stored together")
}

// A name whose record can't be written yet, because the tree hasn't been packed.
type Waiting { entry: Int, route: Int, shape_at: Int, slots_end: Int }

pub type Builder {
  waiting: List<Waiting> = [],
  slots: List<u8> = [],
  shapes: List<u8> = [],
  shape_offsets: Map<List<u8>, Int> = Map(),
}

pub fn Builder.new() -> Builder { Builder {} }

// Adds a name whose keys have that route's number. Entries have to come in order, with no gaps.
pub fn Builder.add(edit self, entry: Size, route: Size, name: Spelling) {
  shape_at = @shape_offsets.get(name.shape) else { @add_shape(name.shape) }
  @slots.extend(name.slots)
  @waiting.push(Waiting { entry, route, shape_at, slots_end: @slots.size })
}

fn Builder.add_shape(edit self, shape: [u8]) -> Int {
  offset = @shapes.size
  @shape_offsets[shape] = offset
  numbers.put_varint(edit @shapes, shape.size)
  @shapes.extend(shape)
  offset
}

// `route_ends` has the node where each route ends.
pub fn Builder.pack(take self, route_ends: [Int]) -> Names {
  var records = List<u8>(), offsets = List<Size>(), slots_start = 0
  for name in @waiting {
    if name.entry == offsets.size { offsets.push(records.size) }
    numbers.put_varint(edit records, route_ends[name.route])
    numbers.put_varint(edit records, name.shape_at)
    records.extend(@slots[slots_start..name.slots_end])
    slots_start = name.slots_end
  }

  start_width = numbers.width_of(records.size)
  var starts = List<u8>()
  for offset in offsets { numbers.put(edit starts, offset, start_width) }
  numbers.put(edit starts, records.size, start_width)
  starts.grow_by(numbers.padding, 0)

  records.shrink_to_fit()
  starts.shrink_to_fit()
  @shapes.shrink_to_fit()
  Names { entry_count: offsets.size, records, starts, start_width, shapes: take @shapes }
}
