// Finds clinics and staff from the digits that a caller dials to spell their names.

pub module

// A panic would stop the host's phone line, so code that's added later has to rule one out too.
must only panic explicitly

part calls, promises, proofs/calls

import ./letters
import ./matching { Digits, Fit, Id, Tier, fits }
import ./names { Names }
import ./near
import ./spelling { Spelling, can_be_dialed, keys_of }
import ./tree { Place, Tree }
import ./word_ways { list_ways_by_word, ways_by_word }
import ./words { MinorWords, Word }

// Either :clinic(name) or :person(given name, surname). A person can be dialed in either order.
pub type Name = spelling.Name

// Either :no_key_for(letter) or :nothing_to_dial. The letter is � if a wrong encoding lost it.
pub type Flaw = spelling.Flaw

// Something that a caller can ask for. `name` is the one to read out, and aliases find it too.
pub data Entry { name: Name, aliases: List<Name> = [] }

// `WordSearch { minor_words }` lets a caller start a clinic at any word, and dial one word of a
// given name or a surname in place of all of it, unless that word is minor. By default, none is.
pub type WordSearch = words.WordSearch

spec fn Entry.names(self) -> [Name] { [@name] + @aliases }

spec fn Entry.can_be_dialed(self) -> Bool {
  every name in @names() { can_be_dialed(name) }
}

// An alias is only blamed if the name is fine.
spec fn Entry.has_flaw(self, flaw: Flaw, is_alias: Bool) -> Bool {
  if not is_alias { return spelling.has_flaw(@name, flaw) }
  can_be_dialed(@name) and any alias in @aliases { spelling.has_flaw(alias, flaw) }
}

// Whether one of its names has the � that a wrong encoding leaves in place of a letter. This goes
// by the text alone, so it can't share a mistake about which characters have keys.
spec fn Entry.is_damaged(self) -> Bool {
  any name in @names() {
    match name {
      :clinic(text) => text.char_list().has('�')
      :person(given, surname) => given.char_list().has('�') or surname.char_list().has('�')
    }
  }
}

// A person is dialed in either order, and the two are the same if the given name has no keys.
spec fn ways_to_dial(names: [Name]) -> [List<Digit>] {
  names.flat_map(name => match name {
    :clinic(text) => [keys_of(text)]
    :person(given, surname) if keys_of(given).is_empty() => [keys_of(surname)]
    :person(given, surname) => [
      keys_of(given) + keys_of(surname),
      keys_of(surname) + keys_of(given),
    ]
  })
}

spec fn added_ways(names: [Name], word_search: WordSearch?) -> [List<Digit>] {
  search = word_search else return []
  names.flat_map(name => ways_by_word(name, words.minor_in(search)))
}

spec fn Entry.ways(self, word_search: WordSearch?) -> [List<Digit>] {
  ways_to_dial(@names()) + added_ways(@names(), word_search)
}

// Whether the digits start one of the ways to dial the entry, exactly or with one of them wrong.
spec fn Entry.matches(self, digits: [Digit], fit: Fit, word_search: WordSearch?) -> Bool {
  any keys in @ways(word_search) { fits(digits, keys, fit) }
}

spec fn Entry.is_spelled_by(self, digits: [Digit], fit: Fit, word_search: WordSearch?) -> Bool {
  any keys in @ways(word_search) { fits(digits, keys, fit) and keys.size == digits.size }
}

// Which part of a list the entry is in. It doesn't use `tier_by`, so that it checks that too.
spec fn Entry.tier(self, digits: [Digit], fit: Fit, word_search: WordSearch?) -> Tier {
  if @is_spelled_by(digits, fit, none) { return :whole_name }
  if @matches(digits, fit, none) { return :start_of_name }
  if @is_spelled_by(digits, fit, word_search) { :whole_way_by_word } else { :start_of_way_by_word }
}

pub fn clinic(name: Str, aliases: [Str] = []) -> Entry {
  claim result.name is :clinic(text) and text == name and result.aliases.size == aliases.size
  claim every i, alias in aliases {
    result.aliases.get(i) is some(:clinic(text)) and text == alias
  }

  Entry { name: :clinic(name), aliases: aliases.map(alias => Name.clinic(alias)) }
}

pub fn person(given: Str, surname: Str, aliases: [Name] = []) -> Entry {
  claim result.name is :person(first, last) and first == given and last == surname
  claim result.aliases == aliases

  Entry { name: :person(given, surname), aliases }
}

// `entry` is a position in the list that was to be packed. `is_alias` says that the flaw is in one
// of its aliases, and that its name has none.
pub data BadName { entry: Size, flaw: Flaw, is_alias: Bool = false }

BadName is Shown {
  fn text(self) -> Text {
    fault = match @flaw {
      :no_key_for(letter) => "{letter} ({code_point(letter)}), which no key stands for"
      :nothing_to_dial => "no letters or digits"
    }

    "entry {@entry} has {if @is_alias { "an alias" } else { "a name" }} with {fault}"
  }
}

fn code_point(character: Char) -> Text { "U+{Int(character).hex(4).upper_ascii()}" }

// A packed list of entries. Each is known by its position in the list that was packed.
pub type Directory {
  tree: Tree,
  names: Names,
  entries: ProofOnly<List<Entry>>,
  word_search: ProofOnly<WordSearch?>,
}
  // The tree has each way to dial each entry, and no others.
  claim every way in @tree.book.ways { way.entry < @entries.size }
  claim every id, entry in @entries {
    @tree.book.ways_to(id, :by_name) == ways_to_dial(entry.names())
      and @tree.book.ways_to(id, :by_word) == added_ways(entry.names(), @word_search)
  }
  // Every name is stored.
  claim @names.entry_count == @entries.size and @names.go_with(@tree)
  claim every id, entry in @entries { @names.of(id) == entry.names() }

// Fails at the first name that a caller couldn't dial. Word search is off unless it's given.
pub fn pack(entries: [Entry], word_search: WordSearch? = none) -> Directory fails BadName {
  claim succeeds == every entry in entries { entry.can_be_dialed() }
  claim if fails bad {
    entries.find_where(entry => not entry.can_be_dialed()) == bad.entry
      and entries[bad.entry].has_flaw(bad.flaw, bad.is_alias)
  }

  // Nobody is packed under a name that has lost a letter, since callers couldn't spell it.
  claim if entries.any(entry => entry.is_damaged()) { fails }

  claim if succeeds {
    result.entries == entries and result.word_search == word_search
  }

  claim if succeeds { result.size() == entries.size }
  claim if succeeds {
    every id, entry in entries { result.entry(id) == entry }
  }

  claim never panics except ["deep recursion"]
  claim terminates

  var builder = Builder { minor_words: word_search.map(search => MinorWords(search)) }
  for id, entry in entries {
    // The builder has the names and the ways to dial of the entries so far, and no others.
    invariant builder.has(entries[..id]) and builder.word_search() == word_search
    invariant every done in entries[..id] { done.can_be_dialed() }

    builder.add_entry(id, entry, proof_only(entries[..id]))
  }

  (tree, route_ends) = (take builder.routes).pack()
  prove every way in tree.book.ways { tree.is_end_at(tree.node_at(way.keys), way.keys) } by {
    tree.way_ends_at_node(way)
  }

  names = (take builder.names).pack(route_ends, proof_only(tree))
  Directory { tree, names, entries: proof_only(entries), word_search: proof_only(word_search) }
}

type Builder {
  routes: tree.Builder = tree.Builder.new(),
  names: names.Builder = names.Builder.new(),
  spelling: Spelling = Spelling.new(),
  minor_words: MinorWords?,  // This is none if word search is off.
}

spec fn Builder.word_search(self) -> WordSearch? { (try @minor_words).search }

// Whether it has been given just these entries.
spec fn Builder.has(self, entries: [Entry]) -> Bool {
  @has_reached(entries.size) and every id, entry in entries { @has_entry(id, entry) }
}

spec fn Builder.has_entry(self, id: Int, entry: Entry) -> Bool {
  @has_names(id, entry.names())
    and @routes.book.ways_to(id, :by_word) == added_ways(entry.names(), @word_search())
}

spec fn Builder.has_reached(self, entry_count: Int) -> Bool {
  @names.entry_count() == entry_count
    and @names.goes_with(@routes.book)
    and (every way in @routes.book.ways { way.entry < entry_count })
    and every id: Int { id < entry_count or @has_only_names(id, []) }
}

spec fn Builder.has_only_names(self, id: Int, all: [Name]) -> Bool {
  @has_names(id, all) and @routes.book.ways_to(id, :by_word).is_empty()
}

spec fn Builder.has_names(self, id: Int, all: [Name]) -> Bool {
  @names.of(id) == all and @routes.book.ways_to(id, :by_name) == ways_to_dial(all)
}

fn Builder.add_entry(edit self, id: Id, entry: Entry, earlier: ProofOnly<List<Entry>>)
    fails BadName {
  proved require @has(earlier) and id == earlier.size
  claim succeeds == entry.can_be_dialed()
  claim if fails bad { bad.entry == id and entry.has_flaw(bad.flaw, bad.is_alias) }
  claim if succeeds { @has(earlier + [entry]) }

  @add(id, entry.name) catch flaw { fail BadName { entry: id, flaw } }
  for at, alias in entry.aliases {
    invariant @has_reached(id + 1) and @has_only_names(id, [entry.name] + entry.aliases[..at])
    invariant every other, done in earlier { @has_entry(other, done) }
    invariant every done in entry.aliases[..at] { can_be_dialed(done) }

    @add(id, alias) catch flaw { fail BadName { entry: id, flaw, is_alias: true } }
  }

  @add_ways_by_word(id, entry)
}

fn Builder.add_ways_by_word(edit self, id: Id, entry: Entry) {
  proved require @has_reached(id + 1)
  claim @has_reached(id + 1)
  claim @routes.book.is_extended(old @routes.book, id, added_ways(entry.names(), @word_search()))

  minor = @minor_words else return
  var ways = list_ways_by_word(entry.name, minor)
  for at, alias in entry.aliases {
    invariant ways == added_ways([entry.name] + entry.aliases[..at], @word_search())

    ways.append(list_ways_by_word(alias, minor))
  }

  for at, keys in ways {
    invariant @has_reached(id + 1) and @routes.book.is_extended(old @routes.book, id, ways[..at])

    @routes.add(id, :by_word, keys)
  }
}

fn Builder.add(edit self, entry: Id, name: Name) fails Flaw {
  proved require @has_reached(entry) or @has_reached(entry + 1)
  proved require @routes.book.ways_to(entry, :by_word).is_empty()
  claim succeeds == can_be_dialed(name)
  claim if fails flaw { spelling.has_flaw(name, flaw) }
  claim if succeeds {
    every id: Int {
      added: List<Name> = if id == entry { [name] } else { [] }
      @names.of(id) == (old @names).of(id) + added
        and @routes.book.ways_to(id, :by_name)
          == (old @routes).book.ways_to(id, :by_name) + ways_to_dial(added)
        and @routes.book.ways_to(id, :by_word) == (old @routes).book.ways_to(id, :by_word)
    }
  }

  claim if succeeds { @has_reached(entry + 1) }

  @spelling.split(name)
  @names.add(entry, @routes.add(entry, :by_name, @spelling.keys), @spelling, proof_only(name))

  surname_at = @spelling.surname_at
  if surname_at > 0 {
    @routes.add(entry, :by_name, @spelling.keys[surname_at..], @spelling.keys[..surname_at])
  }
}

// Returns the number of entries.
pub fn Directory.size(self) -> Size { @names.entry_count }

// Returns the size of all the packed data, which has the tree and every spelling. All that word
// search stores is in the tree.
pub fn Directory.size_in_bytes(self) -> Size { @tree.size_in_bytes() + @names.size_in_bytes() }

// Returns an entry's name to read out, with a space between a given name and a surname.
pub fn Directory.name(self, id: Int) -> Text {
  require 0 <= id < @size()
  claim match @entries[id].name {
    :clinic(name) => result == name
    :person(given, surname) =>
      result == given + (if given.is_empty() or surname.is_empty() { "" } else { " " }) + surname
  }

  claim never panics
  claim terminates

  match take @names.first(@tree, id) {
    :clinic(name) => name
    :person(given, surname) if given.is_empty() or surname.is_empty() => given + surname
    :person(given, surname) => "{given} {surname}"
  }
}

// Returns an entry just as it was packed.
pub fn Directory.entry(self, id: Int) -> Entry {
  require 0 <= id < @size()
  claim result == @entries[id]
  claim never panics
  claim terminates

  var names = @names.all(@tree, id)
  name = names.remove(0)
  Entry { name, aliases: names }
}
