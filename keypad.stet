// Finds clinics and staff from the digits that a caller dials to spell their names.
//
// This file has the calls that pack a directory and read it back. Those for dialing are in
// calls.stet.

pub module

// A panic would stop the host's phone line, so code that's added later has to rule one out too.
must only panic explicitly

part building, calls, entry_terms, promises, proofs/calls, proofs/promises, proofs/ways

import ./letters
import ./matching { Digits, Fit, Id, Tier, fits }
import ./names { Names }
import ./near
import ./spelling { Spelling, can_be_dialed, keys_of }
import ./tree { Place, Tree }
import ./word_ways { list_ways_by_word, ways_by_word }
import ./words { MinorWords, Word }

// Either :clinic(name) or :person(given name, surname). A person can be dialed in either order.
pub type Name = spelling.Name

// Either :no_key_for(letter) or :nothing_to_dial. The letter is � if a wrong encoding lost it.
pub type Flaw = spelling.Flaw

// Something that a caller can ask for. `name` is the one to read out, and aliases find it too.
pub data Entry { name: Name, aliases: List<Name> = [] }

// `WordSearch { minor_words }` lets a caller start a clinic at a later word, and dial one word of a
// given name or a surname in place of all of it. A minor word can't do either, except that it may
// stand for a given name or a surname whose words are all minor. A caller can skip all of a
// clinic's minor words, and those at either end of a given name or a surname. By default, no word
// is minor.
pub type WordSearch = words.WordSearch

pub fn clinic(name: Str, aliases: [Str] = []) -> Entry {
  claim result.name is :clinic(text) and text == name and result.aliases.size == aliases.size
  claim every i, alias in aliases {
    result.aliases.get(i) is some(:clinic(text)) and text == alias
  }

  Entry { name: :clinic(name), aliases: aliases.map(alias => Name.clinic(alias)) }
}

pub fn person(given: Str, surname: Str, aliases: [Name] = []) -> Entry {
  claim result.name is :person(first, last) and first == given and last == surname
  claim result.aliases == aliases

  Entry { name: :person(given, surname), aliases }
}

// `entry` is a position in the list that was to be packed. `is_alias` says that the flaw is in one
// of its aliases, and that its name has none.
pub data BadName { entry: Size, flaw: Flaw, is_alias: Bool = false }

BadName is Shown {
  fn text(self) -> Text {
    fault = match @flaw {
      :no_key_for(letter) => "{letter} ({code_point(letter)}), which no key stands for"
      :nothing_to_dial => "no letters or digits"
    }

    "entry {@entry} has {if @is_alias { "an alias" } else { "a name" }} with {fault}"
  }
}

fn code_point(character: Char) -> Text { "U+{Int(character).hex(4).upper_ascii()}" }

// A packed list of entries. Each is known by its position in the list that was packed.
pub type Directory {
  tree: Tree,
  names: Names,
  entries: ProofOnly<List<Entry>>,
  word_search: ProofOnly<WordSearch?>,
}
  // The tree has each way to dial each entry, and no others.
  claim every way in @tree.book.ways { way.entry < @entries.size }
  claim every id, entry in @entries {
    @tree.book.ways_to(id, :by_name) == ways_to_dial(entry.names())
      and @tree.book.ways_to(id, :by_word) == added_ways(entry.names(), @word_search)
  }
  // Every name is stored.
  claim @names.entry_count == @entries.size and @names.go_with(@tree)
  claim every id, entry in @entries { @names.of(id) == entry.names() }

// Fails at the first name that a caller couldn't dial. Word search is off unless it's given.
pub fn pack(entries: [Entry], word_search: WordSearch? = none) -> Directory fails BadName {
  claim succeeds == every entry in entries { entry.can_be_dialed() }
  claim if fails bad {
    entries.find_where(entry => not entry.can_be_dialed()) == bad.entry
      and entries[bad.entry].has_flaw(bad.flaw, bad.is_alias)
  }

  // Nobody is packed under a name that has lost a letter, since callers couldn't spell it.
  claim if entries.any(entry => entry.is_damaged()) { fails }

  claim if succeeds {
    result.entries == entries and result.word_search == word_search
  }

  claim if succeeds { result.size() == entries.size }
  claim if succeeds {
    every id, entry in entries { result.entry(id) == entry }
  }

  claim never panics except ["deep recursion"]
  claim terminates

  var builder = Builder { minor_words: word_search.map(search => MinorWords(search)) }
  for id, entry in entries {
    // The builder has the names and the ways to dial of the entries so far, and no others.
    invariant builder.has_finished(entries[..id]) and builder.word_search() == word_search
    invariant every done in entries[..id] { done.can_be_dialed() }

    builder.add_entry(id, entry, proof_only(entries[..id]))
  }

  (tree, route_ends) = (take builder.routes).pack()
  prove every way in tree.book.ways { tree.is_end_at(tree.node_at(way.keys), way.keys) } by {
    tree.way_ends_at_node(way)
  }

  names = (take builder.names).pack(route_ends, proof_only(tree))
  Directory { tree, names, entries: proof_only(entries), word_search: proof_only(word_search) }
}

// Returns the number of entries.
pub fn Directory.size(self) -> Size { @names.entry_count }

// Returns the size of all the packed data, which has the tree and every spelling. All that word
// search stores is in the tree.
pub fn Directory.size_in_bytes(self) -> Size { @tree.size_in_bytes() + @names.size_in_bytes() }

// Returns an entry's name to read out, with a space between a given name and a surname.
pub fn Directory.name(self, id: Int) -> Text {
  require 0 <= id < @size()
  claim match @entries[id].name {
    :clinic(name) => result == name
    :person(given, surname) =>
      result == given + (if given.is_empty() or surname.is_empty() { "" } else { " " }) + surname
  }

  claim never panics
  claim terminates

  match take @names.first(@tree, id) {
    :clinic(name) => name
    :person(given, surname) if given.is_empty() or surname.is_empty() => given + surname
    :person(given, surname) => "{given} {surname}"
  }
}

// Returns an entry just as it was packed.
pub fn Directory.entry(self, id: Int) -> Entry {
  require 0 <= id < @size()
  claim result == @entries[id]
  claim never panics
  claim terminates

  var names = @names.all(@tree, id)
  name = names.remove(0)
  Entry { name, aliases: names }
}
