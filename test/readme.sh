#!/bin/sh
# A new user can follow the README to the letter, and its example then prints what it shows.
set -eu
. test/support/new_project.sh

readme_block() {
  sed -n '/^```'"$1"'$/,/^```$/p' "$package/README.md" | grep -v '^```'
}

grep -Fq '`stet add PATH/TO/THIS/FOLDER clinic/keypad`' "$package/README.md" ||
  fail "the README gives another command than the one that add_package runs"

readme_block stet >src/main.stet
add_package
stet build
tmp/main >"$scratch/printed"
readme_block text | diff - "$scratch/printed"
