# Notes

## Open questions
- **How does a caller reach "Lee" when many longer names start with those keys?** More digits could separate the matches, so by the spec the line keeps listening, but this caller has no more to dial. We added `finish`, for the # key or a pause, which offers whatever matches by then.
- **Should a long list of near misses be read out?** The spec only says when they may be offered. We apply the rule for menus to them too, since otherwise a first press of 1 would offer the whole directory.

## What must always hold
1. If I spell a name correctly, surname first or last, its entry is among my matches, and I can always get it offered.
2. I never hear an entry twice, and it's counted once, however many of its names match.
3. I get a menu as soon as my matches fit in one, or more digits couldn't separate them, and no sooner unless I say that I've finished.
4. I'm offered near misses only when nothing matches what I dialed, and they're all the entries that are one wrong digit away.
5. A name is read back exactly as it was written.

## Other rules
- A Latin letter with an accent is dialed as the plain one. ß is "ss", æ is "ae" and þ is "th".
- A name with a letter that has no key, such as 王, or with nothing to dial, is refused, and then nothing is packed.
- Digits match the start of a name. A clinic's later words and a person's middle names only start a match if they're given as aliases.
- A wrong digit is one key pressed in place of another. A missing, extra or swapped digit isn't forgiven.
- A wrong digit that happens to spell the start of another name gets that name's menu. Near misses follow only once further digits match nothing.
