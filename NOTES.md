# Notes

## What must always hold
1. If I spell a name correctly, surname first or last, its entry is among my matches, and I can always get it offered.
2. I never hear an entry twice, and it's counted once, however many of its names match.
3. I get a menu as soon as my matches fit in one, or more digits couldn't separate them, and no sooner unless I say that I've finished.
4. I'm offered near misses only when nothing matches what I dialed, and they're all the entries that are one wrong digit away.
5. A name is read back exactly as it was written.
6. When I add the package to my project as the README says, that succeeds, and nothing is reported as an error or as not ready, even on a machine that has never proved it.
7. All that the README calls proved stays proved.
8. No directory is packed with � in any of its names.

## Other rules
- A caller who has no more to dial can finish, and is offered whatever matches by then, even if that's longer than a menu.
- Near misses wait until they fit in a menu or more digits couldn't separate them, unless the caller finishes.
- A Latin letter with an accent, a stroke or a hook is dialed as the plain one. ß is "ss", æ is "ae" and þ is "th".
- A letter or number in a special form is dialed as its plain form: Ⅱ is "ii", ₂ and ② are "2", ᶜ and Ⓒ are "c", and ½ is "12".
- Symbols such as &, № and ™ are skipped, like punctuation. So are numbers and modifier letters that have no plain form, such as ❶, 〇 and ʻ. A directory that wants "and" dialed gives an alias.
- A name with �, with a letter that has no key, such as 王, or with nothing to dial, is refused, and then nothing is packed.
- One letter with no key, such as β, ʔ or ꞌ, stops the whole directory, even if another of the entry's names can be dialed. That refusal says what to correct, and a skipped name would go unnoticed.
- A name that's made only of � is refused for the �, and not for having nothing to dial.
- If an entry has several faults, the refusal gives the first as it's written: the name before its aliases, and a given name before a surname. So "β-Cl�nica" is refused for the β.
- Digits match the start of a name. A clinic's later words and a person's middle names only start a match if they're given as aliases.
- A wrong digit is one key pressed in place of another. A missing, extra or swapped digit isn't forgiven.
- A wrong digit that happens to spell the start of another name gets that name's menu. Near misses follow only once further digits match nothing.
