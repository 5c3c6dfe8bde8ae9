# keypad
This Stet package finds clinics and staff from the digits that a caller dials to spell their names. Your program, the host, packs its directory once. After each key press, the package tells it whether to keep listening, read out a menu or offer names that are one wrong digit away.

## Getting started
Add the package to a project with `stet add PATH/TO/THIS/FOLDER clinic/keypad`. Put this in src/main.stet, and run `stet build` and then `tmp/main`.

```stet
import clinic/keypad

fn main() {
  directory = keypad.pack([
    keypad.clinic("Cardiology", ["Heart Center"]),
    keypad.clinic("Cancer Center"),
    keypad.person("Ann", "Carr"),  // Dialed as ANNCARR or CARRANN.
  ])

  var call = directory.start_call(menu_size: 2)
  for digit in [keypad.Digit(2), 2, 7, 1] {
    Console.print(match call.press(digit) {
      :listen => "…"
      :menu(ids) => "Choose from {ids.map(id => directory.name(id)).join(" or ")}"
      :near_misses(ids) => "Did you mean {ids.map(id => directory.name(id)).join(" or ")}?"
      :no_match => "Nobody has that name."
    })
  }
}
```
```text
…
…
Choose from Cardiology or Ann Carr
Did you mean Cardiology or Ann Carr?
```

To try a whole appointment line, run `stet build demo/main.stet -o tmp/demo` in this folder. Then run `tmp/demo` for some sample calls, or `tmp/demo 9526 '393#'` for your own.

### How a name is dialed
A caller spells a name or an alias from its start, with one press for each letter, so CARD is 2273. A person's surname can come first or last. An accented letter is dialed as the plain one, and a digit as itself. Spaces, punctuation and symbols are skipped.

### The four answers
| Answer | What it means |
|-|-|
| `:listen` | There are too many entries to read out, and more digits could narrow them down. |
| `:menu(ids)` | These entries match exactly. They fit in a menu, or more digits couldn't separate them. |
| `:near_misses(ids)` | Nothing matches, but these entries would if one digit were different. They wait for a short list as exact matches do. A missing, extra or swapped digit isn't forgiven. |
| `:no_match` | No entry is even that close, whatever is dialed next. |

An id is an entry's position in the list that you packed. A list starts with the entries that were dialed in full, and is otherwise in the directory's order. It can be longer than a menu, so be ready to read it in pages.

### The calls
| Call | What it does |
|-|-|
| `pack(entries, word_search)` | Makes a directory, or fails at the first entry with a name that can't be dialed. Word search is optional. |
| `directory.start_call(menu_size, longest_menu)` | Starts a call. By default, a menu is due at five entries, and a longer one isn't shortened. |
| `directory.dial("227", menu_size, longest_menu)` | Starts a call that has pressed those digits, so a server can keep just the digits between requests. |
| `call.press(digit)` | Takes a digit and returns the answer. `call.answer()` returns it without a press. |
| `call.finish()` | Offers whatever matches now, however many that is. **Use it when the caller presses # or pauses,** or someone who has spelled all of "Eye" will wait behind "Eyewear" and "Eye Surgery". |
| `call.match_count()` | Says how many entries match exactly. |
| `call.left_out(answer)` | Says how many matches a limit left out of that answer. Call it before the next press. |
| `directory.name(id)`, `directory.entry(id)` | Return the name to read out, or the whole entry. |

## Word search
Word search lets callers find an entry by the words that they know. To turn it on, give `pack` a `WordSearch`, with any minor words, such as "of" and "Dr.".

```stet
import clinic/keypad

fn main() {
  entries = [
    keypad.clinic("Lakeside Cardiology"),
    keypad.clinic("Cardiology Clinic"),
    keypad.person("María Elena", "García-López"),
  ]

  directory = keypad.pack(entries, keypad.WordSearch { minor_words: ["of", "clinic", "de"] })
  for digits in ["2273", "22734656495", "42724262742"] {  // CARD, CARDIOLOGYL and GARCIAMARIA
    if directory.dial(digits).answer() is :menu(ids) {
      Console.print(ids.map(id => directory.name(id)).join(" or "))
    }
  }
}
```
```text
Cardiology Clinic or Lakeside Cardiology
Lakeside Cardiology
María Elena García-López
```

Each name and alias gains more ways to dial it, which count like any other for matches, menus and near misses.

- **Words** are divided by white space, by hyphens and dashes, and by / & + , ( ). So O'Neill and E.N.T. are one word each.
- **A clinic** can be dialed from any word to its end, and then on through the words before, so "North Heart Center" is also CENTERNORTHHEART. The caller can dial all of its minor words or none of them.
- **A person** can be dialed by the whole given name or one of its words, with the whole surname or one of its words, in either order. Each of the two can also be dialed without all the minor words at its start, without all those at its end, or without both. So if "dr" and "md" are minor, MARYANNSMITH finds "Dr. Mary Ann" "Smith, MD".
- **A minor word** can't start a clinic unless it comes first. Nor can it stand for a longer given name or surname, unless every word of that name is minor.
- **A list** first has the entries that match without word search, in the same order. Then come those with a new way dialed to its end, and then the rest, each in the directory's order.

## Limiting a menu
Give `start_call` or `dial` a `longest_menu`, and a longer menu keeps only its first entries. The caller reaches the rest by spelling more.

```stet
import clinic/keypad

fn main() {
  given_names = ["Ann", "Bob", "Eva", "Joe", "Tom"]
  directory = keypad.pack(given_names.map(given => keypad.person(given, "Smith")))

  for digits in ["76484", "764848"] {  // SMITH and SMITHT
    call = directory.dial(digits, menu_size: 2, longest_menu: 3)
    answer = call.finish()
    if answer is :menu(ids) { Console.print(ids.map(id => directory.name(id)).join(", ")) }

    more = call.left_out(answer)
    if more > 0 { Console.print("and {more} more, keep spelling to narrow it down") }
  }
}
```
```text
Ann Smith, Bob Smith, Eva Smith
and 2 more, keep spelling to narrow it down
Tom Smith
```

**A limit isn't a maximum length,** since entries that have been dialed in full are never left out. With ten Ann Lees and a limit of nine, ANNLE offers nine and ANNLEE all ten. NOTES.md has the finer rules of limits, word search and dialing.

## What to watch for
- **Call `pack` when your program runs, and not in a `const`,** or `stet release` won't be able to prove the program.
- **`pack` refuses a name** that has nothing to dial, a letter with no key, such as 王, or the � that a wrong encoding leaves. It fails with a `BadName`, whose fields are `entry`, `flaw` and `is_alias`. Its message says what to correct, as in "entry 0 has an alias with β (U+03B2), which no key stands for".
- **Other damage gets no warning.** "Pe?a" and "PeÃ±a" are packed as they're written. Private-use characters are skipped, such as the U+F001 that some PDFs have for "fi".
- **A name that's also a minor word** can't be told from a title or a degree. If "D.O." is minor, DO doesn't stand for "Nguyen Do", so give such a person an alias.
- **A limit can leave out the only person with the surname that was spelled.** With nine Smithsons, then Zoe Smith, and a limit of nine, finishing at SMITH offers just the Smithsons.
- **A list of near misses can be the whole directory,** as when a caller presses 1 and finishes. No limit shortens it.
- **`pack` runs out of stack sooner in JavaScript and WebAssembly.** It can pack 1,000 names that each start the next there, but not the 5,000 that it can natively.

## Size and speed
A name's keys are stored only as its path in a digit tree, and two more bits a letter say which letter was meant. tree.stet, names.stet and spelling.stet describe the formats.

These figures are from bench/main.stet, on one core. One person in three has a middle name, one in seven has a double surname, and no word is minor.

| Entries | Word search | Packed size | Packing | A whole call | With its fourth digit wrong | Recovering a name |
|-:|-|-:|-:|-:|-:|-:|
| 100,000 | off | 3.2 MB | 55 ms | 0.3 µs | 3.3 µs | 0.4 µs |
| 100,000 | on | 4.8 MB | 145 ms | 0.4 µs | 4.4 µs | 0.5 µs |
| 1,000,000 | off | 30 MB | 0.8 s | 0.6 µs | 5.2 µs | 1.0 µs |
| 1,000,000 | on | 43 MB | 1.6 s | 0.7 µs | 6.4 µs | 1.1 µs |

With word search, a name's cost grows with the square of its number of words. One clinic of 10,000 random one-letter words takes 50 MB, or 94 MB if "a" is minor.

## What's proved
These hold for any entries, digits, menu size and limit, with word search on or off. The proofs go through the packed bytes. They share one gap: for a character other than a to z in either case, a space or �, **it's only tested which keys are dialed for it, or whether it's skipped or refused.**

- **Matches.** An entry matches just when the digits start its name, an alias or a way that word search adds. Each letter from a to z is on its standard key.
- **Everyone can be reached.** An entry that matches is in any menu for those digits, and `finish` gives one. A limit can only leave it out while it's partly dialed.
- **Each entry counts once.** `match_count` is the number of entries that match, and a menu has no others. No list is empty or has a repeat, and each is in the order given above.
- **Menus.** `press` and `answer` give a menu exactly when something matches, and the matches either fit in one or couldn't be separated by more digits. `finish` never says to keep listening.
- **Limits.** Up to the limit, or the menu size if that's larger, a menu is the same as with none. Of the later entries it keeps just those that have been dialed in full. A menu's entries and `left_out` add up to `match_count`, and `left_out` is 0 for any other answer. A limit changes nothing else.
- **Near misses** are offered only when nothing matches, and are just the entries that would match if one digit were different. They're due when a menu of them would be. A caller gets `:no_match` exactly when there's no match and no near miss, and no later digit changes that.
- **Word search** adds just the ways given above, and never loses an exact match or moves it down a menu.
- **Titles and degrees.** With word search on, minor words before a given name or after a surname never keep a person from a caller who dials the rest in full, unless the name's own word beside them is minor too.
- **Spellings.** `entry` and `name` give back every name as it was written.
- **Refusals.** `pack` fails exactly when a name or an alias has �, a letter with no key, or nothing to dial. It gives the first such entry and a true reason, and only blames an alias if the name is fine. `dial` fails exactly when it's given something other than digits.
- **No panics or endless loops.** Given valid arguments, each call in the table above ends without a panic, unless `pack` runs out of stack. No proof covers running out of memory.

Arguments are checked on every call. An id, a digit, a menu size or a limit that's out of range panics, and so does giving `left_out` any menu but the call's current one. An id from an answer is proved to be in range.

## What's only tested
- **Other characters.** What's dialed for a digit, an accented letter or punctuation, and which characters divide words, comes from Unicode's tables and a short one in letters.stet. A mistake there could lose or refuse a name, and no proof would notice, so the tests go through whole categories of Unicode.
- **The wording of failures, the packed size and the depth that `pack` can reach** are only tested. The times, and the depth in JavaScript and WebAssembly, were only measured.
- **The claims' own wording** is tested against two references that share no code with the package. tests/against_model.tests compares every press with a slow model, on up to 1,000 entries. test/large.stet compares calls with no limit against a sorted phone book of a million.

## Working on the package
The public calls and their claims are in keypad.stet and calls.stet, and promises.stet has the claims again from the caller's side. Their terms are in entry_terms.stet, matching.stet, words.stet and word_ways.stet, and their lemmas are in proofs/. Each rule has its tests in one file in tests/, apart from reading names back, which is in keypad.tests.

To check a change, run `stet prove --thorough` and then `stet test --thorough --scripts`, which needs Python and also runs the examples above. After changing a claim or a proof, run slow/prove_deps.sh and slow/release.sh too. They check that a new host can still be proved and released.
