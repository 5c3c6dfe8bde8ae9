# keypad
Finds clinics and staff from the digits that a caller dials to spell their names. It packs a directory into a digit tree with a count under each branch, and after each press says whether to keep listening, read out a menu or offer matches with one wrong digit.

Add it to a project with `stet add PATH/TO/THIS/FOLDER clinic/keypad`, and then:

```stet
import clinic/keypad

fn main() {
  directory = keypad.pack([
    keypad.clinic("Cardiology", ["Heart Center"]),
    keypad.clinic("Cancer Center"),
    keypad.person("Ann", "Carr"),  // Dialed as ANNCARR or CARRANN.
  ])

  var call = directory.start_call(menu_size: 2)
  for digit in [keypad.Digit(2), 2, 7, 1] {
    Console.print(match call.press(digit) {
      :listen => "…"
      :menu(ids) => "Choose from {ids.map(id => directory.name(id)).join(" or ")}"
      :near_misses(ids) => "Did you mean {ids.map(id => directory.name(id)).join(" or ")}?"
      :no_match => "Nobody has that name."
    })
  }
}
```
```text
…
…
Choose from Cardiology or Ann Carr
Did you mean Cardiology or Ann Carr?
```

| Call | What it does |
|-|-|
| `pack(entries)` | Makes a directory, or fails with the first entry that has a name which can't be dialed. An entry's id is its position in the list. |
| `pack(entries, WordSearch { minor_words })` | Does the same, with word search on. |
| `directory.start_call(menu_size, longest_menu)` | Starts a call. Unless you say otherwise, a menu is due at five entries, and a longer one isn't shortened. |
| `directory.dial("227", menu_size, longest_menu)` | Starts a call that has pressed those digits. A call borrows its directory, so a server can keep just the digits between requests, and use this. |
| `call.press(digit)` | Takes a digit and returns the answer. `call.answer()` returns it without a press. |
| `call.finish()` | Offers whatever matches now. **Use it when the caller presses # or pauses,** or someone who has spelled all of "Eye" will wait behind "Eyewear" and "Eye Surgery". |
| `call.match_count()` | Says how many entries match exactly. |
| `call.left_out(answer)` | Says how many matches that answer left out, which is 0 unless it's a shortened menu. |
| `directory.name(id)`, `directory.entry(id)` | Recover the name to read out, or the whole entry. |

A program that uses the package is shipped by `stet release`, with no extra step. **Call `pack` when the program runs, and not in a `const`.** That builds, but Stet can't prove the package's claims for it, so it can't be released.

A refusal is a `BadName`, with the fields `entry`, `flaw` and `is_alias`. A pattern that leaves one out has to end with `..`, as in `BadName { entry, flaw, .. }`. Its message says what to correct, as in "entry 0 has an alias with β (U+03B2), which no key stands for".

`pack` refuses a name with � (U+FFFD), which a wrong encoding leaves in place of a letter, just as it does one with a letter that has no key, such as 王. Both fail with `:no_key_for` and that character. **Other damage isn't noticed:** "Pe?a" and "PeÃ±a" can't be told from names that are meant, so they're packed as they're written.

Callers skip spaces, punctuation and symbols, and dial a digit in a name as itself. Without word search, a list starts with the names that were dialed in full, and is otherwise in the directory's order. It's longer than a menu if no digit could separate its entries, or if it comes from `finish`, so be ready to read it in pages. A limit, described below, makes that rarer. Near misses wait for a short list just as exact matches do.

demo/main.stet is an appointment line for an invented health system, with word search on. Build it with `stet build demo/main.stet -o tmp/demo`, and run `tmp/demo` for some sample calls, or `tmp/demo 9526 '393#'` for your own.

## Word search
Word search lets callers find an entry by the words that they know. It's off unless you give `pack` a `WordSearch`. Write `keypad.WordSearch {}` if you have no minor words.

```stet
import clinic/keypad

fn main() {
  entries = [
    keypad.clinic("Lakeside Cardiology"),
    keypad.clinic("Cardiology Clinic"),
    keypad.person("María Elena", "García-López"),
  ]

  directory = keypad.pack(entries, keypad.WordSearch { minor_words: ["of", "clinic", "de"] })
  for digits in ["2273", "22734656495", "42724262742"] {  // CARD, CARDIOLOGYL and GARCIAMARIA
    if directory.dial(digits).answer() is :menu(ids) {
      Console.print(ids.map(id => directory.name(id)).join(" or "))
    }
  }
}
```
```text
Cardiology Clinic or Lakeside Cardiology
Lakeside Cardiology
María Elena García-López
```

Each name and alias is still dialed as before, and gains more ways of its own.

- **Words** are divided by white space, by hyphens and dashes, and by / & + , ( ). So O'Neill and E.N.T. are one word each.
- **A clinic** can be dialed from any word to its end, and then on through the words before. "North Heart Center" is also HEARTCENTERNORTH and CENTERNORTHHEART. It can also be dialed without any of its minor words, from any word that remains. So if "clinic" is minor, "Lakeside Cardiology Clinic" is also CARDIOLOGYLAKESIDE and LAKESIDECARDIOLOGY.
- **A person** can be dialed by the whole given name or one of its words, with the whole surname or one of its words, in either order. Each of the two can also be dialed without all the minor words at its start, without all those at its end, or without both. So if "dr" and "md" are minor, MARYANNSMITH finds "Dr. Mary Ann" "Smith, MD".
- **A minor word** can't start a clinic unless it comes first. Nor can it stand in for a longer given name or surname, unless every word of that name is minor. It's still dialed, except where it can be skipped as above. Words are compared by their plain letters and digits, so case, accents and punctuation don't matter. An item such as "de la" gives two minor words, and **one that would be refused as a name is ignored.**
- **A name that's also a minor word** can't be told from a title or a degree. If "D.O." and "M.D." are minor, DO stands for the surname "Do, MD", and so does MD. But **DO doesn't stand for "Nguyen Do",** and NGUYENDO doesn't for "Nguyen Do, MD". Give such a person an alias.
- **A list** first has the entries that match without word search, in the same order. Then come those with a new way dialed to its end, and then the rest, each in the directory's order. Near misses are ordered alike.

A new way counts like any other for matches, menus and near misses. So a caller may need more digits before a menu is due, and gets a match by word where there would have been only near misses.

## Limiting a menu
Give `start_call` or `dial` a `longest_menu`, and a longer menu keeps its first entries, in the usual order. The caller reaches the rest by spelling more. There's no limit unless you give one.

```stet
import clinic/keypad

fn main() {
  given_names = ["Ann", "Bob", "Eva", "Joe", "Tom"]
  directory = keypad.pack(given_names.map(given => keypad.person(given, "Smith")))

  for digits in ["76484", "764848"] {  // SMITH and SMITHT
    call = directory.dial(digits, menu_size: 2, longest_menu: 3)
    answer = call.finish()
    if answer is :menu(ids) { Console.print(ids.map(id => directory.name(id)).join(", ")) }

    more = call.left_out(answer)
    if more > 0 { Console.print("and {more} more, keep spelling to narrow it down") }
  }
}
```
```text
Ann Smith, Bob Smith, Eva Smith
and 2 more, keep spelling to narrow it down
Tom Smith
```

- The limit is at least 1, and one that's below the menu size counts as the menu size.
- **A menu runs past the limit for entries that have been dialed in full,** by a name, an alias or a way that word search adds. With ten Ann Lees and a limit of nine, ANNLE offers nine and ANNLEE all ten, since the caller has no more to spell. With word search on, a shared title or initial is enough: DRSMITH offers every Smith whose given name starts with "Dr.", unless that's a minor word.
- Near misses are never shortened. Nor does a limit change the count of matches, or when a menu is due.
- Call `left_out` before the next press. It panics if it's given a menu that isn't the one for the digits so far.

## Size and speed
A name's keys are stored only as its path in the tree, at four bits a key, and two more bits a letter say which letter was meant. Capitals, spaces and accents are in a pattern that names share. tree.stet, names.stet and spelling.stet describe the formats. These figures are from bench/main.stet, on one core:

| Entries | Packed size | Packing | A whole call | With its first digit wrong | Recovering a name |
|-:|-:|-:|-:|-:|-:|
| 100,000 | 2.8 MB | 50 ms | 0.25 µs | 4 µs | 0.3 µs |
| 1,000,000 | 26 MB | 0.7 s | 0.5 µs | 7 µs | 0.6 µs |

That size covers the spellings and the index of both name orders, and is about twice the names' plain text.

Word search stores its ways in the same tree, and `directory.size_in_bytes()` includes them. What it costs depends on how many names have several words. In the directories above only the clinics do, which are one entry in 20, and it adds 3 to 4% to the size. In these, one person in three also has a middle name, and one in seven a double surname. There are no minor words.

| Entries | Word search | Packed size | Packing | A whole call | With its fourth digit wrong | Recovering a name |
|-:|-|-:|-:|-:|-:|-:|
| 100,000 | off | 3.2 MB | 55 ms | 0.3 µs | 3.3 µs | 0.4 µs |
| 100,000 | on | 4.8 MB | 145 ms | 0.4 µs | 4.4 µs | 0.5 µs |
| 1,000,000 | off | 30 MB | 0.8 s | 0.6 µs | 5.2 µs | 1.0 µs |
| 1,000,000 | on | 43 MB | 1.6 s | 0.7 µs | 6.4 µs | 1.1 µs |

Each way is stored to its end, so a name's cost grows with the square of its number of words. One clinic of 10,000 one-letter words can take 25 MB and over a second to pack. A clinic with a minor word can have up to twice as many ways as one without.

## What's proved
These hold for any entries, digits, menu size and limit, with word search on or off. The proofs go through the packed bytes.

They share one gap. For a character other than a to z in either case, a space or �, **it's only tested which keys are dialed for it, or whether it's skipped or refused.** That includes digits, accents and punctuation.

- **Matches.** An entry matches just when the digits start its name, an alias or a way that word search adds. A person's surname may come first or last.
- **Everyone can be reached.** Once an entry has been dialed in full, it's in any menu for those digits, and `finish` gives one. The same goes for a partly dialed entry, unless a limit leaves it out, and then `left_out` is above 0.
- **Each entry counts once.** `match_count` is the number of entries that match. A menu has no others, and with no limit it has all of them. No list is empty or has a repeat, and each is in the order given above.
- **Menus.** `press` and `answer` give a menu exactly when something matches, and the matches either fit in one or couldn't be separated by more digits. `finish` never says to keep listening.
- **Limits.** Up to the limit, a menu has the same entries in the same order as with none. Of the later entries it keeps just those that have been dialed in full, however many that is, so **a limit isn't a maximum length.** A menu's entries and `left_out` add up to `match_count`, and `left_out` is 0 for any other answer. A limit changes nothing else.
- **Near misses** are offered only when nothing matches, and are just the entries that would match if one digit were different. `press` and `answer` offer them once they fit in a menu or couldn't be separated by more digits. A caller gets `:no_match` exactly when there's no match and no near miss, and no later digit changes that.
- **Word search** adds just the ways given above, and dividing a name into words loses none of its keys. It never loses an exact match or moves it down: if `finish` gives a menu without it, then with it the same digits, menu size and limit give a menu that starts with that very list.
- **Titles and degrees.** With word search on, minor words before a given name or after a surname never keep a person from a caller who dials the rest in full, in either order. That holds if the name's own word beside them isn't minor too.
- **Spellings.** `entry` and `name` give back every name as it was written.
- **Refusals.** `pack` fails exactly when a name has �, a letter with no key, or nothing to dial, and it names the first such entry, with a reason. That's true of its name, unless `is_alias` is set, and then the name is fine and it's true of an alias. No directory is packed with � in any name or alias. `dial` fails exactly when it's given something other than digits.
- **Keys.** Each letter from a to z, in either case, is on its standard key.
- **No panics or endless loops.** Given valid arguments (see below), `start_call`, `dial`, `press`, `answer`, `finish`, `match_count`, `left_out`, `name` and `entry` always end without a panic, so none reads outside the packed bytes. So does `pack`, unless it runs out of stack.

The claims are in keypad.stet and calls.stet, and promises.stet has them again from the caller's side. words.stet and word_ways.stet define words and the ways that they add. matching.stet and proofs/ have the other terms and lemmas that the proofs use. `stet doc FILE --code` prints a file without its proofs.

## Where the proofs stop
- **Other characters.** What's dialed for a digit, an accented letter or punctuation, and which letters have no key, comes from Unicode's tables and a short one in letters.stet. A mistake there could lose or refuse a name, and no proof would notice. The tables are tested on all of ASCII, and on every digit, accented form of a to z, special form such as Ⅱ or ₂, space, punctuation mark, symbol and ordinary letter of another script. One of those tests, test/accents.py, needs Python.
- **What divides words.** The proofs also take Unicode's word for what's white space or a dash, and use the tables above for a word's plain letters. Which characters divide words is tested on all of Unicode.
- **The wording of failures** is only tested.
- **Your arguments.** The ranges of an id, a digit, a menu size and a limit are checked at run time, and one that's out of range panics. So does giving `left_out` any menu but the call's current one. An id from an answer is proved to be in range.
- **Stack and memory.** `pack` recurses once for each fork along a name. That's tested with 5,000 names that each start the next, and with word search on one name of 5,000 words. No proof covers running out of memory.
- **Size and speed.** The packed size is only tested, and the times are only measured.

The tests also check the claims' own wording, against two references that share no code with the package. tests/against_model.tests compares every press with a plain model, on directories of up to 1,000 entries that have accents, punctuation and missing names. test/large.stet compares the answers, counts and lists of some 20,000 calls to a million entries with a sorted phone book, for aliases, both name orders and wrong digits. Both do the same with word search on, the first on up to 257 entries and the second with fewer calls. Limits are compared with the plain model only. test/large.stet just tries one on a menu of a million entries, and on 100,000 namesakes.

test/add.sh and test/readme.sh add the package to a new project with no proofs remembered, and the second runs the examples above. Two more scripts use such a project, and you run them by hand after any change to a claim or a proof. slow/prove_deps.sh proves every claim there, and slow/release.sh proves and releases the examples and a host of each call.
