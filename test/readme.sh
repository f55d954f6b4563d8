#!/bin/sh
# Each program in README.md runs in a new project, and prints what its comments say.
set -eu

. test/support/new_importer.sh

# Runs the README's first program, or its second.
run_program() {
  awk -v wanted="$1" '
    /^```/ { if (block ~ /fn main/ && ++found == wanted) printf "%s", block; block = ""; next }
    { block = block $0 "\n" }
  ' "$package/README.md" > src/main.stet

  sed -n 's|.*Console\.print.*  // ||p' src/main.stet > "$app/expected"
  [ -s "$app/expected" ]
  stet run > "$app/printed"
  diff "$app/expected" "$app/printed"
}

run_program 1
allow "$(sed -n 's/^  \(may .*\)/\1/p' "$package/README.md")"
run_program 2
