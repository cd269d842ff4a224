#!/bin/sh
# Fails if a program builds that changes an entry without its history's knowing.
set -eu
mkdir -p tmp
status=0

# The arguments are the map's type, and a statement that changes `map`.
builds() {
  cat > tmp/hidden_edit.stet <<END
import ordered { OrderedMap, UndoableMap }

pub fn change(edit map: $1<Text, List<Int>>) {
  cursor = map.cursor_at_start()
  $2
  map.close(cursor)
}
END
  stet check tmp/hidden_edit.stet > tmp/hidden_edit.txt 2>&1
}

# The arguments are a statement, and the same for a plain map if that differs. The plain one has to
# build, so that a slip in a statement can't pass for a refusal.
refused() {
  if ! builds OrderedMap "${2:-$1}" || builds UndoableMap "$1"; then
    echo "this wasn't refused just for a map with a history: $1"
    status=1
  fi
}

refused 'if edit map.get("a") is some(items) { items.push(1) }'
refused 'if edit map.value_at(cursor) is some(items) { items.push(1) }'
refused 'map.get_or_insert("a", []).push(1)'
refused 'map.restore(OrderedMap.new())'
refused 'map.map.clear()' 'map.clear()'
refused 'map.map = OrderedMap.new()' 'map = OrderedMap.new()'
refused 'if edit map.map.get("a") is some(items) { items.push(1) }' \
  'if edit map.get("a") is some(items) { items.push(1) }'
exit $status
