# keypad
Finds clinics and staff from the digits that a caller dials to spell their names. It packs a directory into a digit tree with a count under each branch, and after each press says whether to keep listening, read out a menu or offer matches with one wrong digit.

Add it to a project with `stet add PATH/TO/THIS/FOLDER clinic/keypad`, and then:

```stet
import clinic/keypad

fn main() {
  directory = keypad.pack([
    keypad.clinic("Cardiology", ["Heart Center"]),
    keypad.clinic("Cancer Center"),
    keypad.person("Ann", "Carr"),  // Dialed as ANNCARR or CARRANN.
  ])

  var call = directory.start_call(menu_size: 2)
  for digit in [keypad.Digit(2), 2, 7, 1] {
    Console.print(match call.press(digit) {
      :listen => "…"
      :menu(ids) => "Choose from {ids.map(id => directory.name(id)).join(" or ")}"
      :near_misses(ids) => "Did you mean {ids.map(id => directory.name(id)).join(" or ")}?"
      :no_match => "Nobody has that name."
    })
  }
}
```
```text
…
…
Choose from Cardiology or Ann Carr
Did you mean Cardiology or Ann Carr?
```

| Call | What it does |
|-|-|
| `pack(entries)` | Makes a directory, or fails with the first entry that has a name which can't be dialed. An entry's id is its position in the list. |
| `directory.start_call(menu_size)` | Starts a call. A menu holds five entries unless you say otherwise. |
| `directory.dial("227", menu_size)` | Starts a call that has pressed those digits. A call borrows its directory, so a server can keep just the digits between requests, and use this. |
| `call.press(digit)` | Takes a digit and returns the answer. `call.answer()` returns it without a press. |
| `call.finish()` | Offers whatever matches now. **Use it when the caller presses # or pauses,** or someone who has spelled all of "Eye" will wait behind "Eyewear" and "Eye Surgery". |
| `call.match_count()` | Says how many entries match exactly. |
| `directory.name(id)`, `directory.entry(id)` | Recover the name to read out, or the whole entry. |

Callers skip spaces and punctuation, and dial a digit in a name as itself. A list starts with the names that were dialed in full, and is otherwise in the directory's order. It's longer than a menu if no digit could separate its entries, or if it comes from `finish`, so be ready to read it in pages. Near misses wait for a short list just as exact matches do.

demo/main.stet is an appointment line for an invented health system. Build it with `stet build demo/main.stet -o tmp/demo`, and run `tmp/demo` for some sample calls, or `tmp/demo 9526 '393#'` for your own.

## Size and speed
A name's keys are stored only as its path in the tree, at four bits a key, and two more bits a letter say which letter was meant. Capitals, spaces and accents are in a pattern that names share. tree.stet, names.stet and spelling.stet describe the formats. These figures are from bench/main.stet, on one core:

| Entries | Packed size | Packing | A whole call | With its first digit wrong | Recovering a name |
|-:|-:|-:|-:|-:|-:|
| 100,000 | 2.8 MB | 50 ms | 0.25 µs | 4 µs | 0.3 µs |
| 1,000,000 | 26 MB | 0.7 s | 0.5 µs | 7 µs | 0.6 µs |

That size covers the spellings and the index of both name orders, and is about twice the names' plain text.

## What's proved
- Each letter from a to z has its standard key, and that key and its two bits give the letter back.
- While the tree counts any exact match, a caller is never offered near misses or told that nothing matches, and gets a menu exactly when that count fits in one or the tree says that more digits couldn't separate them. That the tree is right about both is only tested.
- `finish` never says to keep listening.

## What's only tested
- Which entries match, that each counts once, whether digits could separate them, and the near misses. These are compared with a plain model after every press, on many small directories.
- Every name is recovered exactly as it was written, including in a directory of a million entries.

Offsets into the packed bytes are checked at run time, as are the ranges of an id, a digit and a menu size. One that's out of range panics.
