// Finds clinics and staff from the digits that a caller dials to spell their names.

pub module

part calls

import ./letters
import ./names { Names }
import ./near
import ./spelling { Spelling }
import ./tree { Place, Tree }

// Either :clinic(name) or :person(given name, surname). A person can be dialed in either order.
pub type Name = spelling.Name

// Either :no_key_for(letter) or :nothing_to_dial.
pub type Flaw = spelling.Flaw

// Something that a caller can ask for. `name` is the one to read out, and aliases find it too.
pub data Entry { name: Name, aliases: List<Name> = [] }

pub fn clinic(name: Str, aliases: [Str] = []) -> Entry {
  Entry { name: :clinic(name), aliases: aliases.map(alias => Name.clinic(alias)) }
}

pub fn person(given: Str, surname: Str, aliases: [Name] = []) -> Entry {
  Entry { name: :person(given, surname), aliases }
}

// `entry` is a position in the list that was to be packed.
pub data BadName { entry: Size, flaw: Flaw }

BadName is Shown {
  fn text(self) -> Text {
    match @flaw {
      :no_key_for(letter) => "entry {@entry} has a name with {letter}, which no key stands for"
      :nothing_to_dial => "entry {@entry} has a name with no letters or digits"
    }
  }
}

// A packed list of entries. Each is known by its position in the list that was packed.
pub type Directory { tree: Tree, names: Names }

// Fails at the first name that a caller couldn't dial.
pub fn pack(entries: [Entry]) -> Directory fails BadName {
  tested claim if succeeds { result.size() == entries.size }
  tested claim if succeeds {
    every id, entry in entries { result.entry(id) == entry }
  }

  var builder = Builder {}
  for id, entry in entries {
    builder.add(id, entry.name)
    for alias in entry.aliases { builder.add(id, alias) }
  }

  (tree, route_ends) = (take builder.routes).pack()
  Directory { tree, names: (take builder.names).pack(route_ends) }
}

type Builder {
  routes: tree.Builder = tree.Builder.new(),
  names: names.Builder = names.Builder.new(),
  spelling: Spelling = Spelling.new(),
}

fn Builder.add(edit self, entry: Size, name: Name) fails BadName {
  @spelling.split(name) catch flaw { fail BadName { entry, flaw } }
  @names.add(entry, @routes.add(entry, @spelling.keys), @spelling)

  surname_at = @spelling.surname_at
  if surname_at > 0 {
    @routes.add(entry, @spelling.keys[surname_at..], @spelling.keys[..surname_at])
  }
}

// Returns the number of entries.
pub fn Directory.size(self) -> Size { @names.entry_count }

// Returns the size of all the packed data, which has the tree and every spelling.
pub fn Directory.size_in_bytes(self) -> Size { @tree.size_in_bytes() + @names.size_in_bytes() }

// Returns an entry's name to read out, with a space between a given name and a surname.
pub fn Directory.name(self, id: Int) -> Text {
  require 0 <= id < @size()

  match take @names.first(@tree, id) {
    :clinic(name) => name
    :person(given, surname) if given.is_empty() or surname.is_empty() => given + surname
    :person(given, surname) => "{given} {surname}"
  }
}

// Returns an entry just as it was packed.
pub fn Directory.entry(self, id: Int) -> Entry {
  require 0 <= id < @size()

  var names = @names.all(@tree, id)
  name = names.remove(0)
  Entry { name, aliases: names }
}
