# For a script to source from the package's folder. It moves the script into a newly made project,
# as on a machine that has never proved anything, and removes that project at the end.

package=$PWD
scratch=$(mktemp -d)
trap 'rm -rf "$scratch"' EXIT
trap 'exit 1' INT TERM
export STET_CACHE="$scratch/cache"

stet new "$scratch/project" tool empty >/dev/null
cd "$scratch/project"

fail() {
  echo "$1" >&2
  exit 1
}

# Adds the package, which has to succeed with no complaint.
add_package() {
  status=0
  stet add "$package" clinic/keypad >"$scratch/add.log" 2>&1 || status=$?
  cat "$scratch/add.log"
  [ "$status" -eq 0 ] || fail "stet add ended with status $status"
  if grep -Eq 'error|NOT PROVED|NOT READY' "$scratch/add.log"; then
    fail "stet add reported a problem"
  fi
}

# Prints the README's block that has this language and this number among those.
readme_block() {
  awk -v start='```'"$1" -v wanted="$2" '
    /^```/ { is_wanted = $0 == start && ++seen == wanted; next }
    is_wanted
  ' "$package/README.md"
}
