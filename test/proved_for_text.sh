#!/bin/sh
# Fails if proved.stet doesn't call one of the public methods of the maps or the set. A generic method is
# proved only for the types that it's called with, so its claims could then hold just for the set's
# empty values, and `stet prove` would still pass.
set -eu
code=$(sed 's|//.*||' proved.stet)
status=0

# The arguments are a type, and the names that proved.stet gives its instance and a value of that.
check() {
  methods=$(sed -n "s/^pub fn $1\.\([a-z_0-9]*\).*/\1/p" ./*.stet)
  if [ -z "$methods" ]; then
    echo "found no methods of $1"
    status=1
  fi

  for method in $methods; do
    if ! printf '%s\n' "$code" | grep -Eq "(^|[^a-zA-Z_])($2|$3)\.$method\("; then
      echo "$1.$method isn't proved for Text. Call $3.$method in proved.stet."
      status=1
    fi
  done
}

check OrderedMap Document document
check OrderedSet Tags tags
check UndoableMap Draft draft
exit $status
