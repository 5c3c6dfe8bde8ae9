# Reviews

## 2027-01-08, at bf27b53
**No bug found.**

### What was tried
- Added the package to a new project with no proofs remembered, and called it from there.
- Compared 125,000 calls to 2,500 random directories with a new model, written in Python. They mixed namesakes, aliases, missing given names and surnames, accents, word search, minor words, wrong digits, and menu sizes and limits from 1 to the largest Int. Every answer, count, `left_out` and spelling agreed, by `press` and by `dial`.
- Tried a million namesakes, 100,000 aliases on one entry, 15,000 names that each start the next, and directories on each side of the sizes where an id takes another byte. None panicked or took more than seconds.
- Listed what's dialed for all of Unicode, and read the Latin letters that are refused, the letters that are dialed other than by their plain form, and the symbols with a plain form that are skipped.
- Tried a copied call, four tasks on one directory, arguments out of range, `dial` with # or ٣, and the demo. Each did as README.md says.

### For the owner to decide
Each of these is allowed by README.md or NOTES.md, but could hurt a caller. All were seen, with menus of five and a limit of nine.

1. **With word search on, a title or an initial defeats the limit.** Pack 242 different Smiths whose given names start with "Dr.". DRSMIT (377648) offers nine, and DRSMITH (3776484) offers all 242, with no # pressed. Likewise, with twelve people from Abe A. Smith to Aziz A. Smith, SMITH# offers nine and SMITHA# all twelve, though SMITHAZ would reach the last. One word of a given name with the surname counts as dialed in full. So the open question in NOTES.md goes well beyond namesakes, and a caller who's told to keep spelling can get a longer menu for it.
2. **One wrong digit brings back the long list.** With 242 Smiths among 5,000 people, 76484# offers nine, but 76494# offers 242 near misses, and 0# or 1# offers all 5,000. The ticket leaves near misses as they were.
3. **"Keep spelling to narrow it down" isn't always true.** With ten Ann Lees, each press from A to ANNLE gives the same nine with one left out, and ANNLEE gives all ten. Nothing tells the host that these digits won't narrow it.
4. **A late `left_out` only sometimes panics,** so a host's tests could miss the mistake. Take README.md's five Smiths, with its menus of two and limit of three, and finish after 7648. Asking about that menu after pressing 4 returns 2, and after pressing 5 it panics.
5. **Some names are packed with no warning, and can't be found as they read.** PENAANA gets no match for Ana Pe?a, nor WARD1 for "Ward ❶". Nor does GRIFFIN when its "fi" is the private-use U+F001, as in text copied from some PDFs. Every private-use or unassigned character is skipped.
6. **One rare Latin letter stops the whole directory.** That includes ǂ and ɑ, which are used in Namibia and Cameroon, and a few with a stroke, such as ꬳ and ẜ. The refusal names the entry and the letter.
7. **A missing, extra or swapped digit isn't forgiven.** CRDIO, CAARDIO and CADRIO get no match for Cardiology. And a wrong digit can get a menu of someone else: with Ann Lee and Bob Kim, 54 for 53 offers just Bob Kim.

## 2027-01-08, at 8101229
**One bug found: a program that uses the package can't be released.** No wrong answer was found.

### The bug
**Input.** Follow README.md in a new project, with no proofs remembered, and then ship it:

```sh
stet new host tool empty && cd host
# Put README.md's first example in src/main.stet.
stet add PATH/TO/THIS/FOLDER clinic/keypad
stet release
```

**The right answer** is that the release passes and writes out/main. SPEC.md asks for a package that other programs import, and `stet release` is how they ship, since `stet build` isn't for shipping. Rules 6 and 7 in NOTES.md also promise a package that isn't reported as not ready when it's added, and that stays proved.

**What happened.** Adding and building pass, and the example prints its four lines. But the release exits with 1 after two and a half minutes:

```text
The release wasn't built.
release: FAILED: 9 claims aren't proved (deps/clinic.keypad/calls.stet:231, deps/clinic.keypad/keypad.stet:128, deps/clinic.keypad/proofs/calls.stet:5 and 6 more).
```

- All nine claims are the package's. The example has none of its own, and uses neither word search nor a limit.
- `stet prove` in that project exits with 3 and "NOT READY" for the same nine, with or without `--thorough`. `stet prove deps` passes there, but the release still fails after it.
- Two other hosts, an HTTP server and a command, couldn't be released either.
- It used to work. The same steps pass with the package at 313d7d8, just before word search. They fail at 20d3601, just after it, with eight claims.
- The package's own checks miss it: its own `stet release` and slow/prove_deps.sh both pass.

### What else was tried
- Changed one thing at a time in 300 random directories, and compared 1,365 strings of digits on each. The changes were shuffling or doubling the entries, swapping given names with surnames, repeating aliases, adding accents and odd spaces, making every word minor, and writing word search's ways out as aliases. Each answer changed just as it should.
- Ran the package in an HTTP server with 100,000 entries, 16 callers at once and a restart, and built it for JavaScript and WebAssembly. All agreed with a plain native program. A directory that's packed at build time, as a constant, works too.
- Compared what's dialed for each character with its upper-case, lower-case, composed and decomposed forms. Only the Greek mark U+0345 differs, whose capital is a letter.
- Timed a million Vietnamese names with word search, 200,000 minor words, near misses among a million numbers, six entries that share 90,000 aliases, and a key held for ten million presses. None took over 7 s.
- Ran the benchmark. The sizes in README.md's tables are right, and the times were up to about 2.6 times as long on this machine.

### For the owner to decide
Each of these was seen, and is allowed by README.md or NOTES.md. Menus hold five, the limit is nine, and the first three have word search on.

1. **A caller can't skip a minor word.** Pack "Lakeside Cardiology Clinic" and the same clinic at five other sites, with "clinic" minor. CARDIOLOGY keeps listening, and adding the site, as CARDIOLOGYLA, gets no match. It takes CARDIOLOGYCLINICL.
2. **A title or a degree breaks a name of several words, even if it's minor.** With "dr" minor, MARYANNSMITH gets no match for "Dr. Mary Ann" "Smith", though MARYSMITH finds her. With "md" minor, VANDERBERGJAN gets none for "Jan" "van der Berg, MD".
3. **A minor word can be someone's surname.** With the degrees "D.O." and "M.D." minor, DOMARY gets no match for "Mary" "Do, MD".
4. **A limit can leave out the only person with the surname that was spelled.** With nine Smithsons and then Zoe Smith, SMITH# offers just the Smithsons. A caller who doesn't know her given name can't keep spelling.
5. **A refusal can be hard to act on.** "Cardiology" with an empty alias, as from a blank cell, stops the directory without saying that an alias is at fault. "Smіth" with a Cyrillic і is refused for what looks like a plain i, and a name with U+3164 for what looks like a blank.
6. **Two extremes go past README.md's figures.** One clinic of 10,000 random one-letter words packs to 50 MB, where README.md says that it can take 25. And the 5,000 names that each start the next, which pack natively, are too deep for a JavaScript or WebAssembly build, where 1,000 work. No real directory should meet either.
