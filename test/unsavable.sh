#!/bin/sh
# Fails if a program builds that saves a map whose keys or values a format can't safely write.
set -eu
mkdir -p tmp
status=0

# The arguments are words from the error, the program's declarations, and the map's type arguments.
refused() {
  for map in "OrderedMap<$3>.new()" "OrderedMap<$3>.new().with_history(1)"; do
    cat > tmp/unsavable.stet <<END
import format
import json { Json }
import ordered { OrderedMap }
$2
fn main() { Console.print(json.encode($map)) }
END
    if ! stet check tmp/unsavable.stet 2>&1 | grep "error: refused" | grep -qF "$1"; then
      echo "saving $map wasn't refused with \"$1\""
      status=1
    fi
  done
}

refused "is recursive" "type Node is Json = leaf | table(OrderedMap<Text, Node>)" "Text, Node"
refused "\`Point\` hasn't opted in" "data Point { x: Int }" "Text, Point"
refused "null would mean both" "" "Text, Int??"
refused "a Confidential value" "type Diary { text: Text }
Diary is format.Confidential" "Text, Diary"
refused "two different keys" "data Point { x: Int, y: Int = 0 }
Point is Json { skip y }" "Point, Int"
refused "is_saved = true" "data Folder { sizes: OrderedMap<Text, Int> }
Folder is Json { is_saved = true }" "Text, List<Folder>"
for type in OrderedMap ordered.UndoableMap; do
  refused "can't be flattened" "data Page is Json { rest: format.Flat<$type<Text, Int>> }" "Text, Page"
done
exit $status
