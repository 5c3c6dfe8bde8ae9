// Gathers the names and the routes of each entry in turn, for `pack`.
part of keypad

type Builder {
  routes: tree.Builder = tree.Builder.new(),
  names: names.Builder = names.Builder.new(),
  spelling: Spelling = Spelling.new(),
  minor_words: MinorWords?,  // This is none if word search is off.
}

spec fn Builder.word_search(self) -> WordSearch? { (try @minor_words).search }

// Whether it has been given all of each of these entries, and nothing else.
spec fn Builder.has_finished(self, entries: [Entry]) -> Bool {
  @has_started(entries.size)
    and every id, entry in entries { @stores(id, entry.names(), @word_search()) }
}

// Whether it has started on just this many entries, and each name that it has is on a route.
spec fn Builder.has_started(self, entry_count: Int) -> Bool {
  @names.entry_count() == entry_count
    and @names.goes_with(@routes.book)
    and (every way in @routes.book.ways { way.entry < entry_count })
    and every id: Int { id < entry_count or @stores(id, [], none) }
}

// Whether it has just these names for an entry, and just their ways to dial. `word_search` is none
// for an entry whose ways by word haven't been added.
spec fn Builder.stores(self, id: Int, all: [Name], word_search: WordSearch?) -> Bool {
  @names.of(id) == all
    and @routes.book.ways_to(id, :by_name) == ways_to_dial(all)
    and @routes.book.ways_to(id, :by_word) == added_ways(all, word_search)
}

fn Builder.add_entry(edit self, id: Id, entry: Entry, earlier: ProofOnly<List<Entry>>)
    fails BadName {
  proved require @has_finished(earlier) and id == earlier.size
  claim succeeds == entry.can_be_dialed()
  claim if fails bad { bad.entry == id and entry.has_flaw(bad.flaw, bad.is_alias) }
  claim if succeeds { @has_finished(earlier + [entry]) }

  @add_name(id, entry.name) catch flaw { fail BadName { entry: id, flaw } }
  for at, alias in entry.aliases {
    invariant @has_started(id + 1) and @stores(id, [entry.name] + entry.aliases[..at], none)
    invariant every other, done in earlier { @stores(other, done.names(), @word_search()) }
    invariant every done in entry.aliases[..at] { can_be_dialed(done) }

    @add_name(id, alias) catch flaw { fail BadName { entry: id, flaw, is_alias: true } }
  }

  @add_ways_by_word(id, entry)
}

// Adds a name or an alias, with a route for each order that it can be dialed in.
fn Builder.add_name(edit self, id: Id, name: Name) fails Flaw {
  proved require @has_started(id) or @has_started(id + 1)
  proved require @routes.book.ways_to(id, :by_word).is_empty()
  claim succeeds == can_be_dialed(name)
  claim if fails flaw { spelling.has_flaw(name, flaw) }
  claim if succeeds {
    every other: Int {
      added: List<Name> = if other == id { [name] } else { [] }
      @names.of(other) == (old @names).of(other) + added
        and @routes.book.ways_to(other, :by_name)
          == (old @routes).book.ways_to(other, :by_name) + ways_to_dial(added)
        and @routes.book.ways_to(other, :by_word) == (old @routes).book.ways_to(other, :by_word)
    }
  }

  claim if succeeds { @has_started(id + 1) }

  @spelling.split(name)
  @names.add(id, @routes.add(id, :by_name, @spelling.keys), @spelling, proof_only(name))

  surname_at = @spelling.surname_at
  if surname_at > 0 {
    @routes.add(id, :by_name, @spelling.keys[surname_at..], @spelling.keys[..surname_at])
  }
}

fn Builder.add_ways_by_word(edit self, id: Id, entry: Entry) {
  proved require @has_started(id + 1)
  claim @has_started(id + 1)
  claim @routes.book.is_extended(old @routes.book, id, added_ways(entry.names(), @word_search()))

  minor = @minor_words else return
  var ways = list_ways_by_word(entry.name, minor)
  for at, alias in entry.aliases {
    invariant ways == added_ways([entry.name] + entry.aliases[..at], @word_search())

    ways.append(list_ways_by_word(alias, minor))
  }

  for at, keys in ways {
    invariant @has_started(id + 1) and @routes.book.is_extended(old @routes.book, id, ways[..at])

    @routes.add(id, :by_word, keys)
  }
}
