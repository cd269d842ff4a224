#!/bin/sh
# Fails if README.md's type for any JSON document isn't the one that's tested.
set -eu
mkdir -p tmp

# Prints a file from the type's first line to the end of its last helper.
document_type() {
  sed -n '/^type Value =$/,/^  T.get_from(/p' "$1"
}

document_type README.md > tmp/documented.txt
document_type tests/json_document.tests > tmp/tested.txt
test -s tmp/documented.txt
diff tmp/documented.txt tmp/tested.txt
