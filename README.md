# keypad
Finds clinics and staff from the digits that a caller dials to spell their names. It packs a directory into a digit tree with a count under each branch, and after each press says whether to keep listening, read out a menu or offer matches with one wrong digit.

Add it to a project with `stet add PATH/TO/THIS/FOLDER clinic/keypad`, and then:

```stet
import clinic/keypad

fn main() {
  directory = keypad.pack([
    keypad.clinic("Cardiology", ["Heart Center"]),
    keypad.clinic("Cancer Center"),
    keypad.person("Ann", "Carr"),  // Dialed as ANNCARR or CARRANN.
  ])

  var call = directory.start_call(menu_size: 2)
  for digit in [keypad.Digit(2), 2, 7, 1] {
    Console.print(match call.press(digit) {
      :listen => "…"
      :menu(ids) => "Choose from {ids.map(id => directory.name(id)).join(" or ")}"
      :near_misses(ids) => "Did you mean {ids.map(id => directory.name(id)).join(" or ")}?"
      :no_match => "Nobody has that name."
    })
  }
}
```
```text
…
…
Choose from Cardiology or Ann Carr
Did you mean Cardiology or Ann Carr?
```

| Call | What it does |
|-|-|
| `pack(entries)` | Makes a directory, or fails with the first entry that has a name which can't be dialed. An entry's id is its position in the list. |
| `directory.start_call(menu_size)` | Starts a call. A menu holds five entries unless you say otherwise. |
| `directory.dial("227", menu_size)` | Starts a call that has pressed those digits. A call borrows its directory, so a server can keep just the digits between requests, and use this. |
| `call.press(digit)` | Takes a digit and returns the answer. `call.answer()` returns it without a press. |
| `call.finish()` | Offers whatever matches now. **Use it when the caller presses # or pauses,** or someone who has spelled all of "Eye" will wait behind "Eyewear" and "Eye Surgery". |
| `call.match_count()` | Says how many entries match exactly. |
| `directory.name(id)`, `directory.entry(id)` | Recover the name to read out, or the whole entry. |

`pack` refuses a name with � (U+FFFD), which a wrong encoding leaves in place of a letter, just as it does one with a letter that has no key, such as 王. Both fail with `:no_key_for` and that character. **Other damage isn't noticed:** "Pe?a" and "PeÃ±a" can't be told from names that are meant, so they're packed as they're written.

Callers skip spaces, punctuation and symbols, and dial a digit in a name as itself. A list starts with the names that were dialed in full, and is otherwise in the directory's order. It's longer than a menu if no digit could separate its entries, or if it comes from `finish`, so be ready to read it in pages. Near misses wait for a short list just as exact matches do.

demo/main.stet is an appointment line for an invented health system. Build it with `stet build demo/main.stet -o tmp/demo`, and run `tmp/demo` for some sample calls, or `tmp/demo 9526 '393#'` for your own.

## Size and speed
A name's keys are stored only as its path in the tree, at four bits a key, and two more bits a letter say which letter was meant. Capitals, spaces and accents are in a pattern that names share. tree.stet, names.stet and spelling.stet describe the formats. These figures are from bench/main.stet, on one core:

| Entries | Packed size | Packing | A whole call | With its first digit wrong | Recovering a name |
|-:|-:|-:|-:|-:|-:|
| 100,000 | 2.8 MB | 50 ms | 0.25 µs | 4 µs | 0.3 µs |
| 1,000,000 | 26 MB | 0.7 s | 0.5 µs | 7 µs | 0.6 µs |

That size covers the spellings and the index of both name orders, and is about twice the names' plain text.

## What's proved
These hold for any entries that are packed, any digits that are dialed and any menu size. The proofs go through the packed bytes, and take none of the tree's counts or flags on trust.

- **Matches.** An entry matches just when the digits start its name or an alias, with a person's surname first or last. Whoever spells a name never gets a list without it, and `finish` always offers it.
- **Each entry counts once.** `match_count` is the number of entries that match. A menu has all of those and no others. No list is empty or has a repeat, and each is in the order given above.
- **Menus.** `press` and `answer` give a menu exactly when something matches, and the matches either fit in one or couldn't be separated by more digits. `finish` never says to keep listening.
- **Near misses** are offered only when nothing matches, and are just the entries that would match if one digit were different. They wait for a short list by the rule for menus. A caller gets `:no_match` exactly when there are none of those either, and no later digit changes that.
- **Spellings.** `entry` and `name` give back every name as it was written.
- **Refusals.** `pack` fails exactly when a name has �, a letter with no key, or nothing to dial, and it names the first such entry, with a reason that's true of it. No directory is packed with � in any name or alias. `dial` fails exactly when it's given something other than digits.
- **Keys.** Each letter from a to z, in either case, is on its standard key.
- **No panics or endless loops.** `start_call`, `dial`, `press`, `answer`, `finish`, `match_count`, `name` and `entry` always end without a panic, so none reads outside the packed bytes. So does `pack`, unless it runs out of stack.

The claims are in keypad.stet and calls.stet, and promises.stet has them again from the caller's side. matching.stet and proofs/ have the terms and lemmas that the proofs use. `stet doc FILE --code` prints a file without its proofs.

## Where the proofs stop
- **Other characters.** What's dialed for a digit, an accented letter or punctuation, and which letters have no key, comes from Unicode's tables and a short one in letters.stet. Apart from refusing �, the proofs take those answers as they come, so a name's digits above mean the ones that those tables give. They're only tested: on all of ASCII, and on every digit, accented Latin letter, special form such as Ⅱ or ₂, space, punctuation mark, symbol and ordinary letter of another script. One of those tests, test/accents.py, needs Python.
- **The wording of failures** is only tested.
- **Your arguments.** The ranges of an id, a digit and a menu size are checked at run time, and one that's out of range panics. An id from an answer is proved to be in range.
- **Stack and memory.** `pack` recurses once for each fork along a name. That's tested with 5,000 names that each start the next. No proof covers running out of memory.
- **Size and speed.** The packed size is only tested, and the times are only measured.

The tests also check the claims' own wording, against two references that share no code with the package. tests/rules.tests compares every press with a plain model, on directories of up to 1,000 entries that have accents, punctuation and missing names. test/large.stet compares the answers, counts and lists of some 20,000 calls to a million entries with a sorted phone book, for aliases, both name orders and wrong digits.

test/add.sh and test/readme.sh add the package to a new project with no proofs remembered, and the second runs the example above. slow/prove_deps.sh, which you run by hand, proves every claim in such a project.
