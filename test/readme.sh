#!/bin/sh
# Fails if README.md's first example doesn't print what it says, or if its code for saving isn't the
# code that's tested.
set -eu
mkdir -p tmp

# Inside this package, its name has no scope.
awk '/^```/ { if (is_inside) exit; is_inside = 1; next } is_inside' README.md |
  sed 's|you/ordered|ordered|' > tmp/first_example.stet
printed=$(stet run tmp/first_example.stet)
grep -qF "It prints \`$printed\`." README.md

# The arguments are the test's file, and patterns for the code's first and last lines.
compare() {
  sed -n "/$2/,/$3/p" README.md > tmp/documented.txt
  sed -n "/$2/,/$3/p" "$1" > tmp/tested.txt
  test -s tmp/documented.txt
  diff tmp/documented.txt tmp/tested.txt
}

compare tests/json_document.tests '^type Value =$' '^  T.get_from('
compare tests/fields.tests '^data Page {' '^}$'
