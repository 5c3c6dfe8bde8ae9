#!/bin/sh
# A program that adds the package can be proved and released. Run this from the package's folder.
# It takes over a minute.
set -eu
. test/support/new_project.sh

# Releases src/main.stet, whose program has to print the given lines.
release_and_run() {
  stet prove
  stet release
  out/main >"$scratch/printed"
  echo "$1" | diff - "$scratch/printed"
}

readme_block stet 1 >src/main.stet
add_package
for example in 1 2 3; do
  readme_block stet "$example" >src/main.stet
  release_and_run "$(readme_block text "$example")"
done
