# Notes

## Open questions
- Does a host need to pack its directory in a `const`? Rule 6 doesn't hold for one that does, so README.md says to pack at run time. For a constant, Stet's prover doesn't see that the code's call of `dialed_as` gives the same answer as a claim's. A few lines that use `unicode.nfkd` fail in the same way without this package, so the fix seems to belong in Stet.
- Is it enough that a refusal's `entry` and `flaw` read as they did? To say "an alias", `BadName` needs a third field, `is_alias`. So a host that matches `BadName { entry, flaw }` has to add `..`, and `==` on a whole refusal compares that field too. A new case of `Flaw` or a second type of failure would break more hosts.

## What must always hold
1. If I spell a name correctly, surname first or last, its entry is among my matches, and I can always get it offered.
2. I never hear an entry twice, and it's counted once, however many of its names or words match.
3. I get a menu as soon as my matches fit in one, or more digits couldn't separate them, and no sooner unless I say that I've finished.
4. I'm offered near misses only when nothing matches what I dialed, and they're all the entries that are one wrong digit away.
5. A name is read back exactly as it was written.
6. When I add the package to my project as the README says, that succeeds, nothing is reported as an error or as not ready, and I can prove and release my program, even on a machine that has never proved it.
7. All that the README calls proved stays proved.
8. No directory is packed with � in any of its names.
9. Word search never loses an exact match or moves it down. If finishing gives me a menu without it, then with it the same digits, menu size and limit give a menu that starts with that very list.
10. With word search off, which it is unless the host asks for it, only whole names and aliases match. Turning it on changes no refusal.
11. With word search on, a minor title before a given name or a minor degree after a surname never stops me finding that person by their whole name, in either order, unless the name's own word beside it is minor too.

## Other rules
- A caller who has no more to dial can finish, and is offered whatever matches by then, even if that's more than the menu size. Only the host's limit shortens it.
- Near misses wait until they fit in a menu or more digits couldn't separate them, unless the caller finishes.
- A Latin letter with an accent, a stroke or a hook is dialed as the plain one. ß is "ss", æ is "ae" and þ is "th".
- A letter or number in a special form is dialed as its plain form: Ⅱ is "ii", ₂ and ② are "2", ᶜ and Ⓒ are "c", and ½ is "12".
- Symbols such as &, № and ™ are skipped, like punctuation. So are numbers and modifier letters that have no plain form, such as ❶, 〇 and ʻ. A directory that wants "and" dialed gives an alias.
- A name with �, with a letter that has no key, such as 王, or with nothing to dial, is refused, and then nothing is packed.
- One letter with no key, such as β, ʔ or ꞌ, stops the whole directory, even if another of the entry's names can be dialed. That refusal says what to correct, and a skipped name would go unnoticed.
- A name that's made only of � is refused for the �, and not for having nothing to dial.
- If an entry has several faults, the refusal gives the first as it's written: the name before its aliases, and a given name before a surname. So "β-Cl�nica" is refused for the β.
- A refusal says "an alias" if that's where the fault is, but not which alias. A character is followed by its code point, in upper-case hexadecimal of at least four digits.
- Digits match the start of a name. Without word search, a clinic's later words and a person's middle names only start a match if they're given as aliases.
- A wrong digit is one key pressed in place of another. A missing, extra or swapped digit isn't forgiven.
- A wrong digit that happens to spell the start of another name gets that name's menu. Near misses follow only once further digits match nothing.

## Other rules of word search
- Words are divided by Unicode's white space and dash punctuation, and by / & + , ( ). A piece with nothing to dial isn't a word.
- Only those very characters divide words. A minus sign, a soft hyphen, a zero-width space, a full-width comma and the brackets of ⑴ don't.
- A clinic can be dialed from any word to its end, and then on through the words before that one.
- A clinic can also be dialed without any of its minor words, from any word that remains and round in the same way. Skipping only some of them isn't a way. If every word is minor, that adds nothing.
- A person can be dialed by the whole given name or one of its words, with the whole surname or one of its words, in either order. An entry's name and its aliases aren't mixed.
- A given name or a surname can also be dialed without all the minor words at its start, without all those at its end, or without both. Skipping only some of those, or one in the middle, isn't a way.
- If a person has no given name or no surname, one word of the other is a whole way to dial them.
- A minor word can't start a clinic unless it's the first word, or stand in for a given name or surname that has a word which isn't minor. It's dialed wherever no rule lets it be skipped.
- If every word of a given name or a surname is minor, any one of them may stand for it. It's never skipped altogether, so SMITH matches "Dr." "Smith", but doesn't dial them in full.
- Words are compared with minor words by the plain letters and digits that are dialed for them, and not by their keys.
- An item on the list of minor words is divided as a name is. If it would be refused as a name, none of it counts, so "of 王" doesn't make "of" minor.
- A list first has the entries that match without word search, in the same order as then. Next come those with a new way dialed to its end, and then the rest, each in the directory's order. Near misses are ordered alike.
- A new way counts like any other for matches, menus and near misses. So an exact match by a word replaces the near misses that those digits would get without word search.

## Other rules of a limit on menus
- There's no limit unless the host gives one for the call. It's at least 1, and one that's below the menu size counts as the menu size.
- A menu that's longer than the limit keeps its first entries, up to the limit. Of the later ones it keeps just those that have been dialed in full, in the same order.
- An entry has been dialed in full if the digits are all of its name, an alias or a way that word search adds. It stays even if it has a longer way too, which the caller may not know, and even if what was dialed is only a shared title or initial with the surname.
- Namesakes who are only partly spelled are left out like any others, though no digit could separate them. They're all offered at their last letter.
- A menu's entries and the number left out add up to the count of matches. Any other answer leaves out 0.
- The limit doesn't change the count of matches or when a menu is due, and never shortens near misses.
