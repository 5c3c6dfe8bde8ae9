# Reviews

## 2027-01-08, at bf27b53
**No bug found.**

### What was tried
- Added the package to a new project with no proofs remembered, and called it from there.
- Compared 125,000 calls to 2,500 random directories with a new model, written in Python. They mixed namesakes, aliases, missing given names and surnames, accents, word search, minor words, wrong digits, and menu sizes and limits from 1 to the largest Int. Every answer, count, `left_out` and spelling agreed, by `press` and by `dial`.
- Tried a million namesakes, 100,000 aliases on one entry, 15,000 names that each start the next, and directories on each side of the sizes where an id takes another byte. None panicked or took more than seconds.
- Listed what's dialed for all of Unicode, and read the Latin letters that are refused, the letters that are dialed other than by their plain form, and the symbols with a plain form that are skipped.
- Tried a copied call, four tasks on one directory, arguments out of range, `dial` with # or ٣, and the demo. Each did as README.md says.

### For the owner to decide
Each of these is allowed by README.md or NOTES.md, but could hurt a caller. All were seen, with menus of five and a limit of nine.

1. **With word search on, a title or an initial defeats the limit.** Pack 242 different Smiths whose given names start with "Dr.". DRSMIT (377648) offers nine, and DRSMITH (3776484) offers all 242, with no # pressed. Likewise, with twelve people from Abe A. Smith to Aziz A. Smith, SMITH# offers nine and SMITHA# all twelve, though SMITHAZ would reach the last. One word of a given name with the surname counts as dialed in full. So the open question in NOTES.md goes well beyond namesakes, and a caller who's told to keep spelling can get a longer menu for it.
2. **One wrong digit brings back the long list.** With 242 Smiths among 5,000 people, 76484# offers nine, but 76494# offers 242 near misses, and 0# or 1# offers all 5,000. The ticket leaves near misses as they were.
3. **"Keep spelling to narrow it down" isn't always true.** With ten Ann Lees, each press from A to ANNLE gives the same nine with one left out, and ANNLEE gives all ten. Nothing tells the host that these digits won't narrow it.
4. **A late `left_out` only sometimes panics,** so a host's tests could miss the mistake. Take README.md's five Smiths, with its menus of two and limit of three, and finish after 7648. Asking about that menu after pressing 4 returns 2, and after pressing 5 it panics.
5. **Some names are packed with no warning, and can't be found as they read.** PENAANA gets no match for Ana Pe?a, nor WARD1 for "Ward ❶". Nor does GRIFFIN when its "fi" is the private-use U+F001, as in text copied from some PDFs. Every private-use or unassigned character is skipped.
6. **One rare Latin letter stops the whole directory.** That includes ǂ and ɑ, which are used in Namibia and Cameroon, and a few with a stroke, such as ꬳ and ẜ. The refusal names the entry and the letter.
7. **A missing, extra or swapped digit isn't forgiven.** CRDIO, CAARDIO and CADRIO get no match for Cardiology. And a wrong digit can get a menu of someone else: with Ann Lee and Bob Kim, 54 for 53 offers just Bob Kim.
