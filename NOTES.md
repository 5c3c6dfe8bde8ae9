# Notes

## What must always hold
1. If I spell a name correctly, surname first or last, its entry is among my matches, and I can always get it offered.
2. I never hear an entry twice, and it's counted once, however many of its names or words match.
3. I get a menu as soon as my matches fit in one, or more digits couldn't separate them, and no sooner unless I say that I've finished.
4. I'm offered near misses only when nothing matches what I dialed, and they're all the entries that are one wrong digit away.
5. A name is read back exactly as it was written.
6. When I add the package to my project as README.md says, that succeeds, and nothing is reported as an error or as not ready. If my program packs its directory when it runs, and not in a constant, I can prove and release it, even on a machine that has never proved the package.
7. No directory is packed with � in any of its names.
8. Word search never loses an exact match or moves it down. If finishing gives me a menu without it, then with it the same digits, menu size and limit give a menu that starts with that very list.
9. Unless the host asks for word search, my digits only match the start of a whole name or alias.
10. With word search on, a minor title before a given name or a minor degree after a surname never stops me finding that person by their whole name, in either order, unless the name's own word beside it is minor too.

## Other rules
### Dialing
- A Latin letter with a stroke or a hook is dialed as the plain one. ß is "ss", æ is "ae" and þ is "th".
- A letter or number in a special form is dialed as its plain form: Ⅱ is "ii", ₂ and ② are "2", ᶜ and Ⓒ are "c", and ½ is "12".
- Numbers and modifier letters that have no plain form, such as ❶, 〇 and ʻ, are skipped. So are symbols that are read as words, such as &, № and ™, and a directory that wants "and" dialed gives an alias.

### Refusals
- One name or alias that can't be dialed stops the whole directory, with word search on or off, even if another of the entry's names can be. A refusal says what to correct, and a skipped name would go unnoticed.
- Some Latin letters have no key, such as ʔ and ꞌ.
- If an entry has several faults, the refusal gives the first as it's written: the name before its aliases, and a given name before a surname. So "β-Cl�nica" is refused for the β, and "��" for the �, and not for having nothing to dial.
- A refusal doesn't say which alias is at fault. Its code point is in upper-case hexadecimal, of at least four digits.

### Word search
- The white space and dashes that divide words are those that Unicode calls so. A minus sign, a soft hyphen, a zero-width space, a full-width comma and the brackets of ⑴ don't divide words.
- A piece with nothing to dial isn't a word.
- Words are compared with minor words by the plain letters and digits that are dialed for them, and not by their keys. So case, accents and punctuation don't matter.
- An item on the list of minor words is divided as a name is, so "de la" gives two. If it would be refused as a name, it's ignored, so "of 王" doesn't make "of" minor.
- The words of an entry's name and of its aliases aren't mixed.
- If a person has no given name or no surname, one word of the other is a whole way to dial them.
- A name whose words are all minor is never skipped altogether. So a clinic with such a name gains no way, and SMITH matches "Dr." "Smith", but doesn't dial them in full.

### Limits on menus
- A limit is at least 1, and one that's below the menu size counts as the menu size.
- An entry has been dialed in full if the digits are all of its name, an alias or a way that word search adds. It stays past a limit even if it has a longer way too, which the caller may not know, and even if what was dialed is only a shared title or initial with the surname. So with word search on, DRSMITH offers every Smith whose given name starts with "Dr.", unless that's a minor word.
