// What the packer knows about its routes as it sorts them.
part of tree

// Whether the route stands for the way that has its number, and that way's keys are at its start.
spec fn is_stored(route: Route, keys: [u8], book: Book) -> Bool {
  book.ways.get(route.number) is some(way)
    and way.entry == route.entry()
    and way.kind == route.kind()
    and 0 <= route.start
    and route.start + way.keys.size < keys.size
    and keys[route.start + way.keys.size] == end_of_route
    and every i, key in way.keys { keys[route.start + i] == key }
}

spec fn keys_of(book: Book, route: Route) -> [Digit] { book.ways.get(route.number)?.keys else [] }

spec fn is_by_entry(routes: [Route]) -> Bool {
  every j in 0..routes.size {
    every i in 0..j { routes[i].target <= routes[j].target }
  }
}

// Whether these are just the routes that start with `head`, in their entries' order.
spec fn is_group(routes: [Route], keys: [u8], book: Book, head: [Digit]) -> Bool {
  opaque

  is_by_entry(routes)
    and (every route in routes {
      is_stored(route, keys, book) and is_start(head, keys_of(book, route))
    })
    and every number, way in book.ways {
      if is_start(head, way.keys) {
        any route in routes { route.number == number }
      }
    }
}

spec fn key_at(keys: [u8], route: Route, position: Int) -> Int {
  keys.get(route.start + position) else 0
}

spec fn with_key(routes: [Route], keys: [u8], position: Int, key: Int) -> [Route] {
  routes.filter(route => key_at(keys, route, position) == key)
}

// Where the routes with some key start, once they're sorted.
spec fn sorted_start(routes: [Route], keys: [u8], position: Int, key: Int) -> Int {
  opaque

  claim 0 <= result <= routes.size

  routes.count(route => key_at(keys, route, position) < key)
}

spec fn are_sorted_starts(routes: [Route], keys: [u8], position: Int) -> Bool {
  sorted_start(routes, keys, position, 0) == 0
    and (every key in 0..11 {
      sorted_start(routes, keys, position, key + 1)
        == sorted_start(routes, keys, position, key) + with_key(routes, keys, position, key).size
    })
    and every high in 0..12 {
      every low in 0..high {
        sorted_start(routes, keys, position, low) <= sorted_start(routes, keys, position, high)
      }
    }
}

proof fn sorted_starts_add_up(routes: [Route], keys: [u8], position: Int) {
  claim are_sorted_starts(routes, keys, position)

  prove every key in 0..11 {
    sorted_start(routes, keys, position, key + 1)
      == sorted_start(routes, keys, position, key) + with_key(routes, keys, position, key).size
  } by {
    next_sorted_start(routes, keys, position, key)
  }
}

proof fn next_sorted_start(routes: [Route], keys: [u8], position: Int, key: Int) {
  claim sorted_start(routes, keys, position, key + 1)
    == sorted_start(routes, keys, position, key) + with_key(routes, keys, position, key).size

  if routes.size > 0 {
    next_sorted_start(routes[..routes.size - 1], keys, position, key)
  }
}

// Whether the routes from `at` on that have this key are at `start`, which ends that key's part.
spec fn is_placed(
  spare: [Route],
  start: Int,
  routes: [Route],
  keys: [u8],
  position: Int,
  key: Int,
  at: Int,
) -> Bool {
  opaque

  0 <= at <= routes.size
    and spare.slice(start, sorted_start(routes, keys, position, key + 1))
      == with_key(routes[at..], keys, position, key)
}

// The route at `at` goes just before `end`, where the others with its key start.
proof fn one_is_placed(
  spare: [Route],
  start: Int,
  end: Int,
  routes: [Route],
  keys: [u8],
  position: Int,
  key: Int,
  at: Int,
) {
  spec moved = key_at(keys, routes[at], position)

  require 0 <= at < routes.size and 0 <= key < 11 and moved < 11 and 0 < end <= spare.size
  require is_placed(spare, start, routes, keys, position, key, at + 1)
  require is_placed(spare, end, routes, keys, position, moved, at + 1)

  claim is_placed(
    spare.with_item_at(end - 1, routes[at]),
    start - Int(key == moved),
    routes,
    keys,
    position,
    key,
    at,
  )

  sorted_starts_add_up(routes, keys, position)
  unfold is_placed(spare, end, routes, keys, position, moved, at + 1)
}

// The routes' entries, without any that repeats the one before.
spec fn entries_of(routes: [Route]) -> [Int] {
  claim result.size <= routes.size

  last = routes.last() else return []
  before = routes[..routes.size - 1]
  entries_of(before) + if before.last()?.entry() == last.entry() { [] } else { [last.entry()] }
}

// What's stored for each of those entries, which goes by its first route.
spec fn ids_of(routes: [Route], entry_count: Size) -> [Int] {
  claim result.size == entries_of(routes).size

  last = routes.last() else return []
  before = routes[..routes.size - 1]
  ids_of(before, entry_count)
    + if before.last()?.entry() == last.entry() { [] } else { [last.stored_id(entry_count)] }
}

spec fn has_route_by_name(routes: [Route], entry: Int) -> Bool {
  any route in routes { route.target == entry * 2 }
}

proof fn first_route_decides(routes: [Route], entry_count: Size) {
  require is_by_entry(routes)
  claim every i, entry in entries_of(routes) {
    ids_of(routes, entry_count)[i]
      == if has_route_by_name(routes, entry) { entry } else { entry_count + entry }
  }

  if routes.size > 0 {
    first_route_decides(routes[..routes.size - 1], entry_count)
    entries_are_listed_once(routes[..routes.size - 1])
  }
}

proof fn last_entry_is_highest(routes: [Route], keys: [u8], book: Book) {
  require routes.size == book.ways.size and is_by_entry(routes)
  require every number, route in routes { route.number == number and is_stored(route, keys, book) }
  claim matching.id_limit(book.ways) == (routes.last()?.entry() else -1) + 1

  matching.id_limit_is_reached(book.ways)
}

proof fn entries_are_listed_once(routes: [Route]) {
  require is_by_entry(routes)
  claim is_ascending(entries_of(routes))
  claim every route in routes { entries_of(routes).has(route.entry()) }
  claim every entry in entries_of(routes) {
    any route in routes { route.entry() == entry }
  }

  if routes.size > 0 { entries_are_listed_once(routes[..routes.size - 1]) }
}

proof fn group_count(routes: [Route], keys: [u8], book: Book, head: [Digit]) {
  require is_group(routes, keys, book, head)
  claim entries_of(routes).size == book.count(head, :exact)

  entries_are_listed_once(routes)
  matching.ascending_is_filter(
    entries_of(routes),
    matching.id_limit(book.ways),
    entry => book.finds(head, entry, :exact, :all_ways),
  )
  unfold book.count(head, :exact)
}

proof fn group_keys(routes: [Route], keys: [u8], book: Book, head: [Digit]) {
  require is_group(routes, keys, book, head)
  claim every route in routes {
    keys.get(route.start + head.size) == u8(keys_of(book, route).get(head.size) else end_of_route)
  }
}

proof fn sorting_keeps_order(routes: [Route], keys: [u8], position: Int, key: Int) {
  spec part = with_key(routes, keys, position, key)

  require is_by_entry(routes)

  claim is_by_entry(part)
  claim every route in part { routes.has(route) and key_at(keys, route, position) == key }
  claim every route in routes {
    if key_at(keys, route, position) == key { part.has(route) }
  }
}

proof fn child_group(routes: [Route], keys: [u8], book: Book, stem: [Digit], key: Digit) {
  spec part = with_key(routes, keys, stem.size, key)

  require is_group(routes, keys, book, stem)

  claim is_group(part, keys, book, stem + [key])
  claim book.has_match(stem + [key], :exact) == (part.size > 0)
}

proof fn own_group(routes: [Route], keys: [u8], book: Book, stem: [Digit]) {
  spec own = with_key(routes, keys, stem.size, end_of_route)

  require is_group(routes, keys, book, stem)

  claim entries_of(own) == own_ids(book, stem)
  claim every route in own { book.ways.get(route.number)?.entry == route.entry() }
  claim every number, way in book.ways {
    (way.keys == stem) == any route in own { route.number == number }
  }

  unfold is_group(routes, keys, book, stem)
  group_keys(routes, keys, book, stem)
  sorting_keeps_order(routes, keys, stem.size, end_of_route)

  entries_are_listed_once(own)
  matching.ascending_is_filter(
    entries_of(own),
    matching.id_limit(book.ways),
    entry => book.completes(stem, entry, :exact, :all_ways),
  )
}

proof fn own_ids_are_stored(routes: [Route], keys: [u8], book: Book, stem: [Digit]) {
  spec own = with_key(routes, keys, stem.size, end_of_route)
  spec limit = matching.id_limit(book.ways)

  require is_group(routes, keys, book, stem)

  claim ids_of(own, limit) == stored_ids(book, stem)
  claim every route in own {
    book.ways.get(route.number) is some(way) and route.stored_id(limit) == stored_id_of(book, way)
  }

  own_group(routes, keys, book, stem)
  sorting_keeps_order(routes, keys, stem.size, end_of_route)
  prove every entry in entries_of(own) {
    has_route_by_name(own, entry) == book.completes(stem, entry, :exact, :names_only)
  }

  first_route_decides(own, limit)
}

// A label goes on for as long as all the routes have the same key.
proof fn label_step(routes: [Route], keys: [u8], book: Book, head: [Digit]) {
  require is_group(routes, keys, book, head) and routes.size > 0
  claim {
    key = key_at(keys, routes[0], head.size)
    if key == end_of_route or any route in routes { key_at(keys, route, head.size) != key } {
      stem_of(book, head) == head
    } else {
      key < end_of_route
        and stem_of(book, head) == stem_of(book, head + [Digit(key)])
        and is_group(routes, keys, book, head + [Digit(key)])
    }
  }
}

spec fn has_label(keys: [u8], at: Int, label: [Digit]) -> Bool {
  every i, key in label { keys.get(at + i) == u8(key) }
}

proof fn label_is_stored(routes: [Route], keys: [u8], book: Book, head: [Digit]) {
  spec stem = stem_of(book, head)

  require is_group(routes, keys, book, stem)

  claim has_label(keys, (routes.first()?.start else 0) + head.size, stem[head.size..])
}

// How far the node that some keys lead to is from the end of the tree.
spec fn Layout.from_end(self, keys: [Digit]) -> Int { @branch([]).size - @node_at(keys) }

// `branch_end` is how far the end of the last child is from the end of the tree.
spec fn Children.are(self, siblings: Siblings, branch_end: Int) -> Bool {
  siblings.is_in_order() and @keys == siblings.keys and every i, from_end in siblings.from_ends {
    i < 10 and @from_ends[i] == branch_end + from_end
  }
}

// Whether the routes that start with `head` have been given their ends, and no other has changed.
spec fn Layout.has_ends(self, ends: [Int], before: [Int], head: [Digit]) -> Bool {
  opaque

  every number, way in @book.ways {
    if is_start(head, way.keys) {
      ends.get(number) == @from_end(way.keys)
    } else {
      ends.get(number) == before.get(number)
    }
  }
}

// The same, for the routes that go on from `stem` with this key or a higher one.
spec fn Layout.has_ends_from(self, ends: [Int], before: [Int], stem: [Digit], key: Int) -> Bool {
  opaque

  every number, way in @book.ways {
    if is_start(stem, way.keys) and way.keys.size > stem.size and way.keys[stem.size] >= key {
      ends.get(number) == @from_end(way.keys)
    } else {
      ends.get(number) == before.get(number)
    }
  }
}

proof fn Layout.ends_of_node(self, first: [Int], before: [Int], ends: [Int], head: [Digit]) {
  spec stem = stem_of(@book, head)

  require @has_ends_from(before, first, stem, 0)
  require every number, way in @book.ways {
    if way.keys == stem {
      ends.get(number) == @from_end(stem)
    } else {
      ends.get(number) == before.get(number)
    }
  }

  claim @has_ends(ends, first, head)
}

// The most keys that a route can have after its first `depth`.
spec fn Packer.keys_after(self, depth: Int) -> Int { max(matching.longest(@book.ways) - depth, 0) }
