// What it means for dialed digits to match an entry. The claims about the tree and about calls are
// in these words, which know nothing of nodes or bytes. None of this is compiled.
//
// A way is some keys that dial an entry in full. Once it's stored in the tree, it's called a route.
part proofs/matching

import ./letters { Digit }

// An entry's position in a list.
pub type Id = Int where 0 <= it < 1 << 48

// Whether a way to dial spells a whole name, or is one that word search adds.
pub type Kind = by_name | by_word

// Some keys that lead to an entry.
pub spec data Way { entry: Id, kind: Kind, keys: List<Digit> }

// Every way to dial every entry.
pub spec data Book { ways: List<Way> }

pub spec fn Book.ways_to(self, entry: Int, kind: Kind) -> [List<Digit>] {
  @ways.filter(way => way.entry == entry and way.kind == kind).map(way => way.keys)
}

// Whether the book is an earlier one, with just these ways by word added for one entry.
pub spec fn Book.is_extended(self, earlier: Book, entry: Int, added: [List<Digit>]) -> Bool {
  every id: Int {
    @ways_to(id, :by_name) == earlier.ways_to(id, :by_name)
      and @ways_to(id, :by_word)
        == earlier.ways_to(id, :by_word) + if id == entry { added } else { [] }
  }
}

pub type Fit = exact | one_wrong

// Which ways a question is about: all of them, or just those that match without word search.
pub type Scope = all_ways | names_only

pub spec fn Way.leads_to(self, entry: Int, scope: Scope) -> Bool {
  @entry == entry and (scope == :all_ways or @kind == :by_name)
}

pub spec fn is_start(digits: [Digit], keys: [Digit]) -> Bool {
  digits.size <= keys.size and every i in 0..digits.size { digits[i] == keys[i] }
}

// Whether the digits would start the keys, but for the one at `wrong`.
pub spec fn slips_at(digits: [Digit], keys: [Digit], wrong: Int) -> Bool {
  digits.size <= keys.size and every i in 0..digits.size { (digits[i] != keys[i]) == (i == wrong) }
}

pub spec fn fits(digits: [Digit], keys: [Digit], fit: Fit) -> Bool {
  match fit {
    :exact => is_start(digits, keys)
    :one_wrong => any wrong in 0..digits.size { slips_at(digits, keys, wrong) }
  }
}

pub spec fn Book.has_match(self, digits: [Digit], fit: Fit) -> Bool {
  any way in @ways { fits(digits, way.keys, fit) }
}

// Whether the digits start one of the entry's ways.
pub spec fn Book.finds(self, digits: [Digit], entry: Int, fit: Fit, scope: Scope) -> Bool {
  any way in @ways { way.leads_to(entry, scope) and fits(digits, way.keys, fit) }
}

// Whether the digits dial one of the entry's ways to its end.
pub spec fn Book.completes(self, digits: [Digit], entry: Int, fit: Fit, scope: Scope) -> Bool {
  any way in @ways {
    way.leads_to(entry, scope) and fits(digits, way.keys, fit) and way.keys.size == digits.size
  }
}

// The four parts of a list, in order. An entry is in the first that the digits dial for it.
pub type Tier = whole_name | start_of_name | whole_way_by_word | start_of_way_by_word

pub spec fn Tier.is_before(self, other: Tier) -> Bool { Int(self) < Int(other) }

// The tier of an entry that matches, given the scopes in which it's dialed in full, and at all.
pub spec fn tier_by(is_completed: fn(Scope) -> Bool, is_found: fn(Scope) -> Bool) -> Tier {
  if is_completed(:names_only) { return :whole_name }
  if is_found(:names_only) { return :start_of_name }
  if is_completed(:all_ways) { :whole_way_by_word } else { :start_of_way_by_word }
}

pub spec fn Book.tier(self, digits: [Digit], entry: Int, fit: Fit) -> Tier {
  tier_by(
    scope => @completes(digits, entry, fit, scope),
    scope => @finds(digits, entry, fit, scope),
  )
}

// Whether the list has each entry that the digits find, once, and no other, in the order of their
// tiers and otherwise in the directory's.
pub spec fn Book.is_offer(self, ids: [Int], digits: [Digit], fit: Fit) -> Bool {
  is_listed(ids, id => @finds(digits, id, fit, :all_ways), id => @tier(digits, id, fit))
}

// This counts entries, and not their names.
pub spec fn Book.count(self, digits: [Digit], fit: Fit) -> Int {
  opaque

  claim 0 <= result <= 1 << 48

  range_list(0, id_limit(@ways)).filter(entry => @finds(digits, entry, fit, :all_ways)).size
}

// Whether some more digits would rule out some of the matches, and not all.
pub spec fn Book.can_separate(self, digits: [Digit], fit: Fit) -> Bool {
  @can_leave_fewer(digits, @count(digits, fit), fit)
}

// Whether the digits, or any that go on from them, match something but fewer than `count` entries.
pub spec fn Book.can_leave_fewer(self, digits: [Digit], count: Int, fit: Fit) -> Bool {
  opaque

  any way in @ways {
    any end in digits.size..=way.keys.size {
      @has_fewer(digits + way.keys[digits.size..end], count, fit)
    }
  }
}

pub spec fn Book.has_fewer(self, digits: [Digit], count: Int, fit: Fit) -> Bool {
  @has_match(digits, fit) and @count(digits, fit) < count
}

// Unlike a List, this can be of any length.
pub spec data Digits { digits: List<Digit> }

pub spec fn id_limit(ways: [Way]) -> Int {
  opaque

  claim 0 <= result <= 1 << 48 and every way in ways { way.entry < result }

  last = ways.last() else return 0
  max(id_limit(ways[..ways.size - 1]), last.entry + 1)
}

pub spec fn longest(ways: [Way]) -> Int {
  opaque

  claim result >= 0 and every way in ways { way.keys.size <= result }

  last = ways.last() else return 0
  max(longest(ways[..ways.size - 1]), last.keys.size)
}

pub spec fn is_ascending(ids: [Int]) -> Bool {
  every j in 0..ids.size {
    every i in 0..j { ids[i] < ids[j] }
  }
}

// Whether earlier tiers come first, and each tier is in ascending order.
pub spec fn is_in_order(ids: [Int], tier: fn(Int) -> Tier) -> Bool {
  every j in 0..ids.size {
    every i in 0..j {
      (first, second) = (tier(ids[i]), tier(ids[j]))
      if first == second { ids[i] < ids[j] } else { first.is_before(second) }
    }
  }
}

// Whether the list has each member once and nothing else, in that order.
pub spec fn is_listed(ids: [Int], is_member: fn(Int) -> Bool, tier: fn(Int) -> Tier) -> Bool {
  (every id in ids { is_member(id) })
    and (every id: Int {
      if is_member(id) { ids.has(id) }
    })
    and is_in_order(ids, tier)
}
