#!/usr/bin/env python3
# Every letter whose name in Unicode is like LATIN SMALL LETTER K WITH HOOK is dialed as the plain
# letter. Python has those names and Stet doesn't, so they owe nothing to the package's tables.
import re
import subprocess
import sys
import unicodedata

# A letter "with small letter", such as ǅ, is two letters.
accented = re.compile(r"LATIN (?:CAPITAL|SMALL) LETTER ([A-Z]) WITH (?!SMALL LETTER)")

pairs = []
for letter in map(chr, range(sys.maxunicode + 1)):
    if found := accented.match(unicodedata.name(letter, "")):
        pairs += [letter, found[1]]

assert pairs
sys.exit(subprocess.call(["stet", "run", "test/support/dialed_alike.stet", "--", *pairs]))
