#!/bin/sh
# A program that adds the package can be proved and released. Run this from the package's folder.
# It takes over a minute.
set -eu
. test/support/new_project.sh

# Releases src/main.stet, whose program has to print the given lines.
release_and_run() {
  stet prove
  stet release
  out/main >"$scratch/printed"
  echo "$1" | diff - "$scratch/printed"
}

readme_block stet 1 >src/main.stet
add_package
for example in 1 2 3; do
  readme_block stet "$example" >src/main.stet
  release_and_run "$(readme_block text "$example")"
done

# A host proves just the claims that its own code relies on, so each part of the package has to hold
# up without the rest. This host only prints one expression.
release_host_of() {
  cat >src/main.stet <<END
import clinic/keypad

fn main() {
  answer = $1
  Console.print("{answer}")
}
END
  release_and_run "$2"
}

release_host_of 'keypad.clinic("Eye Care", ["Eyes"]).aliases.size' 1
release_host_of 'keypad.person("Ann", "Lee").aliases.size' 0
for search in none 'keypad.WordSearch { minor_words: ["care"] }'; do
  directory="keypad.pack([keypad.clinic(\"Eye Care\")], $search)"
  release_host_of "$directory.size()" 1
  release_host_of "$directory.size_in_bytes() > 0" true
  release_host_of "$directory.name(0)" "Eye Care"
  release_host_of "$directory.entry(0).aliases.size" 0
  release_host_of "$directory.start_call().press(3) == :menu([0])" true
  release_host_of "$directory.dial(\"39\").match_count()" 1
  release_host_of "$directory.dial(\"39\").answer() == :menu([0])" true
  release_host_of "$directory.dial(\"38\", 1, 1).finish() == :near_misses([0])" true
  release_host_of "$directory.dial(\"39\").left_out(:listen)" 0
done

# This host's own claims rest on the package's.
cat >src/main.stet <<'END'
import clinic/keypad

fn final_answer(call: keypad.Call) -> keypad.Answer {
  claim result is not :listen
  claim if call.match_count() > 0 { result is :menu(_) }
  claim never panics

  call.finish()
}

fn main() {
  directory = keypad.pack([keypad.clinic("Eye Care")])
  call = directory.dial("39")
  Console.print("{call.match_count() == 1 and final_answer(call) == :menu([0])}")
}
END
release_and_run true
