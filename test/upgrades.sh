#!/bin/sh
# Fails unless a program builds that gives a new version to a record inside a saved document's map,
# and loads the old one. Each case is a program of its own, since Stet accepts an upgrade if it sees
# any way to reach it.
set -eu
mkdir -p tmp
status=0

# The arguments are the type of the document's field, and its JSON, with NOTE where a note goes.
upgrades() {
  old=$(echo "{\"m\":$2}" | sed 's/NOTE/{"title":"x"}/')
  new=$(echo "{\"m\":$2}" | sed 's/NOTE/{"stet_version":2,"heading":"x"}/')
  cat > tmp/upgrade.stet <<END
import json { Json }
import ordered { OrderedMap, OrderedSet, UndoableMap }

data NoteV1 is Json { title: Text }
data Note { heading: Text }
data Document { m: $1 }

Note is Json {
  version = 2
  fn upgrade(take old: NoteV1) -> Note { Note { heading: old.title } }
}

Document is Json { is_saved = true }

fn main() { Console.print(json.encode_deep(json.decode<Document>(\`$old\`))) }
END
  if [ "$(stet run tmp/upgrade.stet 2> tmp/upgrade.txt)" != "$new" ]; then
    echo "a note in $1 wasn't upgraded"
    grep error tmp/upgrade.txt || true
    status=1
  fi
}

upgrades 'OrderedMap<Text, Note>' '{"a":NOTE}'
exit $status
