#!/bin/sh
# A new user can follow the README to the letter, and each example then prints what it shows.
set -eu
. test/support/new_project.sh

grep -Fq '`stet add PATH/TO/THIS/FOLDER clinic/keypad`' "$package/README.md" ||
  fail "the README gives another command than the one that add_package runs"

readme_block stet 1 >src/main.stet
add_package
for example in 1 2 3; do
  readme_block stet "$example" >src/main.stet
  stet build
  tmp/main >"$scratch/printed"
  readme_block text "$example" | diff - "$scratch/printed"
done
