// Follows a caller's presses through a directory, and decides what the line does after each.
part of keypad

// From 0 to 9. The * and # keys are the host's to handle.
pub type Digit = letters.Digit

// The most entries that fit in a menu.
pub type MenuSize = Int where it >= 1

pub const default_menu_size = 5

// The length that longer menus are shortened to. If it's below the menu size, that's used instead.
pub type MenuLimit = Int where it >= 1

// What the line should do. A list has each entry's id once, and is never empty. Entries that match
// without word search come before the others. Each of those groups starts with the entries that
// were dialed to their last letter, and is otherwise in the directory's order.
pub type Answer =
  | listen                  // Wait for another digit.
  | menu(List<Int>)         // These entries match exactly.
  | near_misses(List<Int>)  // None does, but these would if one digit were different.
  | no_match                // No entry is even that close, whatever is dialed next.

// Where the digits lead, or if that's nowhere, each place that they'd lead with one of them
// changed.
type Position = exact(Place) | astray(List<Place>)

// One caller's progress. Any number of calls can share a directory.
pub type Call {
  directory: read Directory,
  menu_size: MenuSize,
  longest_menu: MenuLimit?,
  position: Position,
  dialed: ProofOnly<List<Digit>> = proof_only([]),  // Every digit so far, for the claims.
}
  claim match @position {
    :exact(place) => @directory.tree.has(place) and place.keys == @dialed
    :astray(places) => near.are_near(@directory.tree, places, @dialed)
  }

// Menus are whole unless `longest_menu` is given. Even then, a menu runs past it for entries that
// have been dialed in full, since the caller has no more to spell for those.
pub fn Directory.start_call(
  self,
  menu_size: MenuSize = default_menu_size,
  longest_menu: MenuLimit? = none,
) -> Call {
  claim identical(result.directory, self) and result.menu_size == menu_size and result.dialed == []
  claim result.longest_menu == longest_menu
  claim never panics
  claim terminates

  proof @tree.has_root()
  Call {
    directory: self,
    menu_size,
    longest_menu,
    position: if @size() == 0 { :astray([]) } else { :exact(tree.root) },
  }
}

// `at` is the offset of a byte that isn't from 0 to 9.
pub data NotADigit { at: Size }

NotADigit is Shown {
  fn text(self) -> Text { "byte {@at} of what was dialed isn't a digit" }
}

// Returns a call that has pressed these digits. It suits a host that keeps only the digits between
// one press and the next.
pub fn Directory.dial(
  self,
  digits: Str,
  menu_size: MenuSize = default_menu_size,
  longest_menu: MenuLimit? = none,
) -> Call fails NotADigit {
  from self
  claim succeeds == every byte in digits.bytes { byte is '0'..='9' }
  claim if fails bad {
    digits.bytes.find_where(byte => byte is not '0'..='9') == bad.at
  }

  claim if succeeds {
    identical(result.directory, self) and result.menu_size == menu_size
  }

  claim if succeeds { result.longest_menu == longest_menu }
  claim if succeeds { result.dialed.map(digit => digit + '0') == digits.bytes }
  claim never panics
  claim terminates

  var call = @start_call(menu_size, longest_menu)
  for at, byte in digits.bytes {
    if not byte.is_digit() { fail NotADigit { at } }
    call.advance(byte - '0')
  }

  call
}

// Takes one more digit, and says what to do now. A call can go on after any answer.
pub fn Call.press(edit self, digit: Digit) -> Answer {
  claim @dialed == old @dialed + [digit]
  claim identical(@directory, old @directory) and @menu_size == old @menu_size
  claim @longest_menu == old @longest_menu
  claim result == @answer()
  claim if @match_count() > 0 { result is :menu(_) | :listen }
  claim (result is :menu(_)) == @is_menu_due()
  claim never panics
  claim terminates

  @advance(digit)
  @answer()
}

fn Call.advance(edit self, digit: Digit) {
  claim @dialed == old @dialed + [digit]

  tree = @directory.tree
  match edit @position {
    :exact(place) => if tree.after(place, digit) is some(next) {
      place = next
    } else {
      // Near misses cost nothing until now, and the tree knows the earlier digits.
      @position = :astray(near.places(tree, tree.keys_to(place) + [digit]))
    }
    :astray(places) => near.advance(tree, edit places, digit, @dialed)
  }

  @dialed = proof_only(@dialed + [digit])
}

// Returns how many entries can be dialed in a way that starts with exactly the digits so far.
pub fn Call.match_count(self) -> Int {
  claim result == @count(:exact)
  claim never panics
  claim terminates

  proof @agrees_with_book(:exact)
  if @position is :exact(place) { @directory.tree.count(place) } else { 0 }
}

// Says what to do after the digits so far.
pub fn Call.answer(self) -> Answer {
  // Exact matches, or failing those near misses, are offered unless there are too many.
  claim if @is_too_many(@closest_fit()) { result is :listen } else { result == @finish() }
  claim (result is :menu(_)) == @is_menu_due()

  // A caller who matches someone is never offered a guess or turned away.
  claim if @match_count() > 0 { result is :menu(_) | :listen }
  claim never panics
  claim terminates

  proof @agrees_with_book(:exact)
  proof @agrees_with_book(:one_wrong)
  tree = @directory.tree
  should_listen = match @position {
    :exact(place) => tree.count(place) > @menu_size and tree.can_separate(place)
    :astray(places) => near.should_listen(tree, places, @menu_size, @dialed)
  }

  if should_listen { :listen } else { @finish() }
}

// Whether the exact matches fit in a menu, or more digits couldn't separate them.
spec fn Call.is_menu_due(self) -> Bool { @count(:exact) > 0 and not @is_too_many(:exact) }

// Whether the matches don't fit in a menu, and some more digits would rule out some but not all.
spec fn Call.is_too_many(self, fit: Fit) -> Bool {
  @count(fit) > @menu_size and any more: Digits {
    0 < @directory.count(@dialed + more.digits, fit) < @count(fit)
  }
}

spec fn Call.closest_fit(self) -> Fit {
  if @count(:exact) > 0 { :exact } else { :one_wrong }
}

spec fn Call.count(self, fit: Fit) -> Int { @directory.count(@dialed, fit) }

spec fn Directory.count(self, digits: [Digit], fit: Fit) -> Int {
  opaque

  @entries.count(entry => entry.matches(digits, fit, @word_search))
}

// Whether the list has each entry that matches, once, and no other, in the order of their tiers.
spec fn Call.is_list(self, ids: [Int], fit: Fit) -> Bool {
  entries = @directory.entries
  ids.size == @count(fit)
    and matching.is_listed(
      ids,
      id => entries.get(id) is some(entry) and entry.matches(@dialed, fit, @directory.word_search),
      id => @tier(id, fit),
    )
}

// An id with no entry is never in a list, so its tier doesn't matter.
spec fn Call.tier(self, id: Int, fit: Fit) -> Tier {
  opaque

  @directory.entries.get(id)?.tier(@dialed, fit, @directory.word_search) else :start_of_way_by_word
}

// What's left of a whole menu: its entries up to the limit, and later ones that are dialed in full.
spec fn Call.shortened(self, ids: [Int]) -> [Int] {
  longest = @longest_menu else return ids
  end = min(max(longest, @menu_size), ids.size)
  ids[..end] + ids[end..].filter(id => @has_dialed_in_full(id))
}

spec fn Call.has_dialed_in_full(self, id: Int) -> Bool {
  @directory.entries.get(id) is some(entry)
    and entry.is_spelled_by(@dialed, :exact, @directory.word_search)
}

// Says what to do if no more digits are coming, as after a # or a long pause. That's never :listen,
// so the list may be longer than a menu. It's how to reach a name that starts many longer ones.
pub fn Call.finish(self) -> Answer {
  claim result is not :listen
  claim if @match_count() > 0 { result is :menu(_) }
  claim if @finish_without_limit() is :menu(whole) {
    result is :menu(ids) and ids == @shortened(whole)
  } else {
    result == @finish_without_limit()
  }

  claim (result is :no_match) == (@count(:exact) == 0 and @count(:one_wrong) == 0)
  claim never panics
  claim terminates

  var answer = @finish_without_limit()
  if edit answer is :menu(ids) and @position is :exact(place) { @shorten(edit ids, place) }
  answer
}

fn Call.shorten(self, edit ids: List<Int>, place: Place) {
  proved require @position is :exact(at) and identical(at, place)
  claim ids == @shortened(old ids)

  longest = @longest_menu else return
  limit = max(longest, @menu_size)
  if ids.size <= limit { return }

  proof @directory.finds_matches(@dialed, :exact)

  // More spelling can't reach an entry that's been dialed in full, so it's never left out.
  dialed_in_full = @directory.tree.those_ending_at(place, ids[limit..])
  ids.truncate(limit)
  ids.append(dialed_in_full)
}

fn Call.finish_without_limit(self) -> Answer {
  claim result is not :listen
  claim if @match_count() > 0 { result is :menu(_) }
  claim if result is :menu(ids) { ids.size > 0 and @is_list(ids, :exact) }
  claim if result is :near_misses(ids) {
    @count(:exact) == 0 and ids.size > 0 and @is_list(ids, :one_wrong)
  }

  claim (result is :no_match) == (@count(:exact) == 0 and @count(:one_wrong) == 0)
  claim never panics
  claim terminates

  proof @agrees_with_book(:exact)
  proof @agrees_with_book(:one_wrong)
  proof if @position is :astray(places) {
    near.has_the_near_misses(@directory.tree, places, @dialed)
  }

  match @position {
    :exact(place) => {
      ids = @directory.tree.entries([place])
      proof @offer_is_list(ids, :exact)
      :menu(ids)
    }
    :astray(places) if places.is_empty() => :no_match
    :astray(places) => :near_misses(near.entries(@directory.tree, places, @dialed))
  }
}

// Returns how many matches an answer left out, which is 0 unless it's a shortened menu. Ask before
// the next press, since an earlier menu's count is gone.
pub fn Call.left_out(self, answer: Answer) -> Int {
  require answer is not :menu(_) or answer == @finish()
  claim result >= 0
  claim if answer is :menu(ids) { ids.size + result == @count(:exact) } else { result == 0 }
  claim never panics
  claim terminates

  if answer is :menu(ids) { @match_count() - ids.size } else { 0 }
}
