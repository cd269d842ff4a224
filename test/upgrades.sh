#!/bin/sh
# Fails unless a program builds that gives a new version to a record inside a saved document's map,
# and loads the old one. Each case is a program of its own, since Stet accepts an upgrade if it sees
# any way to reach it.
set -eu
mkdir -p tmp
status=0

# The arguments are the type of the document's field, its JSON with NOTE where a note goes, and any
# declaration that it needs.
upgrades() {
  old=$(echo "{\"m\":$2}" | sed 's/NOTE/{"title":"x"}/')
  new=$(echo "{\"m\":$2}" | sed 's/NOTE/{"stet_version":2,"heading":"x"}/')
  cat > tmp/upgrade.stet <<END
import json { Json }
import ordered { OrderedMap, OrderedSet, UndoableMap }

data NoteV1 is Json { title: Text }
data Note { heading: Text }
data Document { m: $1 }
${3:-}

Note is Json {
  version = 2
  fn upgrade(take old: NoteV1) -> Note { Note { heading: old.title } }
}

Document is Json { is_saved = true }

fn main() { Console.print(json.encode_deep(json.decode<Document>(\`$old\`))) }
END
  if [ "$(stet run tmp/upgrade.stet 2> tmp/upgrade.txt)" != "$new" ]; then
    echo "a note in $1 wasn't upgraded"
    grep error tmp/upgrade.txt || true
    status=1
  fi
}

upgrades 'OrderedMap<Text, Note>' '{"a":NOTE}'
upgrades 'UndoableMap<Text, Note>' '{"a":NOTE}'
upgrades 'OrderedMap<Note, Int>' '[[NOTE,1]]'
upgrades 'OrderedSet<Note>' '[NOTE]'
upgrades 'OrderedMap<Text, OrderedSet<Note>>' '{"a":[NOTE]}'
upgrades 'List<OrderedMap<Text, List<Frozen<Note>?>>>' '[{"a":[null,NOTE]}]'
upgrades 'OrderedMap<Text, UndoableMap<Int, Note>>' '{"a":[[1,NOTE]]}'
upgrades 'OrderedMap<Text, Section>' '{"a":{"body":NOTE}}' 'data Section is Json { body: Note }'
upgrades 'Node' '{"table":{"a":{"table":{"b":{"leaf":{"c":NOTE}}}}}}' \
  'type Node is Json = leaf(OrderedMap<Text, Note>) | table(OrderedMap<Text, Node>)'
upgrades 'UndoableMap<Text, Node>' '{"a":{"table":{"b":{"leaf":NOTE}}}}' \
  'type Node is Json = leaf(Note) | table(UndoableMap<Text, Node>)'
exit $status
