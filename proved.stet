// Laws about the harm that an edit must never do. This file is only here for its proofs.
//
// A generic function is proved for the types that it's called with, and the set's calls have no
// values to get wrong. So every public method must be called here too, on a Document that's named
// `document`, on Tags that are named `tags` or on a Draft that's named `draft`.
// test/proved_for_text.sh checks that.

import json
import ./ordered { Cursor, OrderedMap, OrderedSet, UndoableMap }

pub type Document = OrderedMap<Text, Text>
pub type Tags = OrderedSet<Text>
pub type Draft = UndoableMap<Text, Text>

pub type Edit =
  | put
  | remove
  | rename
  | insert_before
  | insert_after
  | move_before
  | move_after
  | move_to_front
  | move_to_back

// Editing one key never disturbs the others, whether or not the edit is refused. `other` is the
// anchor or the new name.
pub fn edit_spares_bystanders(
  edit document: Document,
  change: Edit,
  key: Text,
  other: Text,
  value: Text,
) {
  claim spares_all_but(old document, document, key)

  match change {
    :put => document.put(key, value)
    :remove => document.remove(key)
    :rename => document.rename(key, other)
    :insert_before => document.insert_before(other, key, value)
    :insert_after => document.insert_after(other, key, value)
    :move_before => document.move_before(other, key)
    :move_after => document.move_after(other, key)
    :move_to_front => document.move_to_front(key)
    :move_to_back => document.move_to_back(key)
  }
}

// Every other entry keeps its value and its cursors, and no two of them change places.
spec fn spares_all_but(was: Document, now: Document, edited: Text) -> Bool {
  (every key: Text {
    if key != edited and was.has(key) { now.get(key) == was.get(key) }
  })
    and (every cursor: Cursor {
      if was.key_under(cursor) is some(key) and key != edited { now.key_under(cursor) == key }
    })
    and every a: Text {
      every b: Text {
        if a != edited and b != edited and was.rank(a) < was.rank(b) < was.size() {
          now.rank(a) < now.rank(b)
        }
      }
    }
}

// The other claims are worded with these lookups, so they're tied to the order here.
pub proof fn lookups_agree_with_the_order(document: Document, key: Text) {
  claim document.has(key) == document.order.has(key)
  claim document.has(key) == (document.get(key) is not none)
  claim document.size() == document.order.size and document.is_empty() == document.order.is_empty()

  prove document.has(key) == (document.rank(key) < document.size())
}

// An edit through `get` changes that key's value, and nothing else.
pub fn edit_through_get(edit document: Document, key: Text, value: Text) {
  spec was = old document
  claim if was.has(key) { is_updated(was, document, key, value) } else { identical(document, was) }

  if edit document.get(key) is some(stored) { stored = value }
}

// `value_at` lends the value of the cursor's entry, and an edit to it changes nothing else.
pub fn edit_through_cursor(edit document: Document, cursor: Cursor, value: Text) -> Text? {
  require document.is_open(cursor)
  spec was = old document
  claim if was.key_under(cursor) is some(key) {
    result == was.get(key) and is_updated(was, document, key, value)
  } else {
    result is none and identical(document, was)
  }

  edit stored = try document.value_at(cursor)
  replace(edit stored, value)
}

// `get_or_insert` lends the value that was there, or else adds the key last and lends the initial
// one.
pub fn edit_through_get_or_insert(
  edit document: Document,
  key: Text,
  initial: Text,
  value: Text,
) -> Text {
  spec was = old document
  claim result == (was.get(key) else initial)
  claim if was.has(key) {
    is_updated(was, document, key, value)
  } else {
    document.is_with(was, was.size(), key, value)
  }

  edit stored = document.get_or_insert(key, initial)
  replace(edit stored, value)
}

// One key has a new value, and every entry and cursor has kept its place.
spec fn is_updated(was: Document, now: Document, key: Text, value: Text) -> Bool {
  now.order == was.order
    and now.keeps_cursors(was)
    and now.get(key) == value
    and every other: Text { other == key or now.get(other) == was.get(other) }
}

// A cursor finds the next survivor whichever of two neighbors is removed first.
pub fn cursor_finds_the_survivor(
  edit document: Document,
  first: Text,
  second: Text,
  is_backward: Bool,
) -> Text? {
  spec was = old document
  claim if was.has(second) and was.rank(second) == was.rank(first) + 1 {
    result == was.key_of_rank(was.rank(first) + 2)
  }

  cursor = try document.cursor_at(first)
  document.remove(if is_backward { second } else { first })
  document.remove(if is_backward { first } else { second })
  document.key_at(cursor)
}

// A cursor that's opened after a `restore` is never taken for one from before it.
pub fn restore_revives_no_cursor(edit document: Document, snapshot: Document) -> Bool {
  claim result

  earlier = document.cursor_at_end()
  document.restore(snapshot)
  later = document.cursor_at_start()
  later != earlier and document.is_open(earlier) == snapshot.is_open(earlier)
}

// The type's claim that no cursor is forgotten leaves out `get_or_insert`, and the maps that are
// returned.
pub fn combining_forgets_no_cursor(
  take document: Document,
  other: Document,
  key: Text,
) -> Document {
  claim every cursor: Cursor {
    if (old document).has_issued(cursor) { result.has_issued(cursor) }
  }

  _ = document.get_or_insert(key, "")
  document.union(other)
    .union_with(other, (_, ours, _) => ours)
    .intersection(other)
    .difference(other)
}

// The set's claim leaves out the sets that are returned, too.
pub fn combining_tags_forgets_no_cursor(take tags: Tags, other: Tags) -> Tags {
  claim every cursor: Cursor {
    if (old tags).as_map().has_issued(cursor) { result.as_map().has_issued(cursor) }
  }

  tags.union(other).intersection(other).difference(other)
}

// A union loses no key, invents none, and moves none of the left map's.
pub fn union_spares_the_left(left: Document, right: Document) -> Document {
  claim every key: Text { result.has(key) == (left.has(key) or right.has(key)) }
  claim every key: Text {
    if left.has(key) { result.rank(key) == left.rank(key) }
  }

  left.union(right)
}

pub data Conflict {}

// A merge that gives up partway leaves nothing half done, and one that finishes moves nothing.
pub fn merge_is_all_or_nothing(edit document: Document, other: Document) {
  spec was = old document
  claim if fails { identical(document, was) }
  claim if succeeds {
    every key: Text {
      if other.has(key) { document.get(key) == other.get(key) }
    }
  }

  claim document.keeps_cursors(was)
  claim every key: Text {
    if was.has(key) {
      document.rank(key) == was.rank(key) and document.get(key) == was.get(key)
    }
  }

  document = (copy document).union_with(other, (_, ours, theirs) => {
    if ours != theirs { fail Conflict {} }
    ours
  })
}

// A `retain` that gives up partway has removed only entries that it was told to.
pub fn retain_fails_safely(edit document: Document, unwanted: Text, fatal: Text) {
  spec was = old document
  claim document.is_trimmed(was)
  claim every key: Text {
    if was.has(key) and not document.has(key) { was.get(key) == unwanted }
  }

  document.retain((key, value) => {
    if key == fatal { fail Conflict {} }
    value != unwanted
  })
}

// A rule that may give any key any other, and that fails at one.
fn renamed(key: Text, names: Map<Text, Text>, fatal: Text) -> Text {
  if key == fatal { fail Conflict {} }
  names.get(key) else key
}

// Whatever keys a rule gives, and even if it fails, no value is lost or moved, and no cursor slips.
pub fn renaming_loses_nothing(edit document: Document, names: Map<Text, Text>, fatal: Text) {
  spec was = old document
  claim document.values() == was.values()
  claim every cursor: Cursor { document.cursor_rank(cursor) == was.cursor_rank(cursor) }

  document.rename_keys(key => renamed(key, names, fatal))
}

// Swapping two keys is never refused, and each then finds what the other did.
pub fn keys_can_be_swapped(edit document: Document, a: Text, b: Text) {
  spec was = old document
  claim succeeds
  claim if was.has(a) { document.get(b) == was.get(a) }

  document.rename_keys(key => if key == a { b } else if key == b { a } else { key })
  prove if was.has(a) {
    was.keys()[was.rank(a)] == a and document.keys()[was.rank(a)] == b
  }
}

// An intersection never loses the selection, if the other map has its key.
pub fn intersection_keeps_the_selection(left: Document, right: Document, cursor: Cursor) -> Text? {
  require left.is_open(cursor)
  claim if left.key_under(cursor) is some(key) and right.has(key) { result == key }
  claim if result is some(key) {
    right.has(key) and left.rank(key) >= left.cursor_rank(cursor)
  }

  left.intersection(right).key_at(cursor)
}

// A walk meets every entry once, in order, with the value that its key finds.
pub fn walk_forward(document: Document) -> List<(Text, Text)> {
  claim result.map(pair => pair.0) == document.order
  claim every pair in result { document.get(pair.0) == pair.1 }

  var pairs = List<(Text, Text)>()
  for entry in document.iter() {
    invariant identical(_rest.source, document) and not _rest.is_reversed
    invariant _rest.rank() == pairs.size
    invariant pairs.map(pair => pair.0) == document.order[..pairs.size]
    invariant every pair in pairs { document.get(pair.0) == pair.1 }

    pairs.push((entry.key, entry.value))
  }

  pairs
}

// A reversed walk meets the same entries, from last to first.
pub fn walk_backward(document: Document) -> List<(Text, Text)> {
  claim result.map(pair => pair.0) == document.order.reversed()
  claim every pair in result { document.get(pair.0) == pair.1 }

  var pairs = List<(Text, Text)>()
  for entry in document.iter_reversed() {
    invariant identical(_rest.source, document) and _rest.is_reversed
    invariant _rest.rank() == document.size() - 1 - pairs.size
    invariant pairs.map(pair => pair.0) == document.order.reversed()[..pairs.size]
    invariant every pair in pairs { document.get(pair.0) == pair.1 }

    pairs.push((entry.key, entry.value))
  }

  pairs
}

// A Map with a map's entries, in its order, loads as the same entries in the same order.
pub fn save_and_load(document: Document) -> Document? {
  claim result is some(loaded) and loaded.order == document.order
  claim result is some(loaded) and every key: Text { loaded.get(key) == document.get(key) }

  Document.from_stand_in(document.stand_in())
}

// What a set hands to a format loads as the same keys, in the same order.
pub fn save_and_load_tags(tags: Tags) -> Tags? {
  claim result is some(loaded) and loaded.as_map().order == tags.as_map().order

  Tags.from_stand_in(tags.stand_in())
}

// A walk over a set meets every key once, in order.
pub fn walk_tags_forward(tags: Tags) -> List<Text> {
  claim result == tags.as_map().order

  var keys = List<Text>()
  for key in tags.iter() {
    invariant _rest.is_walking(tags, false, keys.size) and keys == tags.as_map().order[..keys.size]

    keys.push(key)
  }

  keys
}

// A reversed walk meets the same keys, from last to first.
pub fn walk_tags_backward(tags: Tags) -> List<Text> {
  claim result == tags.as_map().order.reversed()

  var keys = List<Text>()
  for key in tags.iter_reversed() {
    invariant _rest.is_walking(tags, true, keys.size)
      and keys == tags.as_map().order.reversed()[..keys.size]

    keys.push(key)
  }

  keys
}

// Calls the map's methods that no law above does.
pub fn call_the_rest(other: Document, key: Text, value: Text) {
  var document = Document.of_pairs([(key, value)])
  _ = (Document.new(), document.size(), document.is_empty(), document.has(key), document.get(key))
  _ = (document.first(), document.last())
  _ = (document.keys(), document.values(), document.pairs(), json.encode(document))
  _ = (document.union(other), document.intersection(other), document.difference(other))
  _ = document.union_with(other, (name, ours, theirs) => "{name}: {ours}, {theirs}")
  document.put_all(other)
  document.retain((_, stored) => stored != value)

  cursor = document.cursor_at_end()
  document.insert_at(cursor, key, value)
  document.seek(cursor, key)
  document.advance(cursor)
  document.retreat(cursor)
  document.remove_at(cursor)
  document.close(cursor)
  document.pop_first()
  document.pop_last()
  document.clear()
}

// Calls the set's methods.
pub fn call_the_set(other: Tags, key: Text, anchor: Text, names: Map<Text, Text>) {
  var tags = Tags.of([anchor])
  _ = (Tags.new(), tags.size(), tags.is_empty(), tags.has(key), tags.keys())
  _ = (tags.first(), tags.last())
  _ = (tags.union(other), tags.intersection(other), tags.difference(other))
  tags.insert_before(anchor, key)
  tags.move_before(anchor, key)
  tags.move_after(anchor, key)
  tags.move_to_front(key)
  tags.move_to_back(key)
  tags.remove(key)
  tags.insert_after(anchor, key)
  tags.retain(tag => tag != key)
  tags.rename(anchor, key)
  tags.rename_keys(tag => renamed(tag, names, key))

  cursor = tags.cursor_at(key) else tags.cursor_at_end()
  tags.insert_at(cursor, anchor)
  tags.seek(cursor, anchor)
  tags.advance(cursor)
  tags.retreat(cursor)
  _ = (tags.is_open(cursor), tags.key_at(cursor), tags.cursor_at_start())
  tags.remove_at(cursor)
  tags.close(cursor)
  tags.add(key)
  tags.add_all(other)
  tags.pop_first()
  tags.pop_last()
  tags.clear()
  tags.restore(other)
}

// The history's claims are worded with `contents`, so that's tied to what a user can read here.
pub fn contents_are_the_pairs(draft: Draft) -> List<(Text, Text)> {
  claim result == draft.map.contents()

  draft.pairs()
}

// A step of any edits can be undone, if any step is kept, and that gives back what was there
// before.
pub fn undo_gives_back_the_start(edit draft: Draft, other: Document, key: Text, value: Text) {
  claim if (old draft).limit > 0 { draft.map.contents() == (old draft).map.contents() }

  draft.end_step()
  spec start = draft
  edit_draft(edit draft, other, key, value) catch _ {}
  draft.put(key, value)
  prove draft.keeps_history(start) and draft.has_open_edits()
  draft.undo()
}

// An undo never loses work, even from the open step, since a redo brings it all back.
pub fn redo_gives_back_what_was_undone(edit draft: Draft) {
  claim draft.map.contents() == (old draft).map.contents()
  claim draft.is_modified() == (old draft).is_modified()

  if draft.undo() { draft.redo() }
}

// Edits that are canceled, even after one has failed, leave no trace in the entries or the history.
pub fn cancel_leaves_no_trace(edit draft: Draft, other: Document, key: Text, value: Text) {
  spec was = old draft
  claim if not was.has_open_edits() {
    draft.map.contents() == was.map.contents()
      and draft.is_modified() == was.is_modified()
      and draft.can_undo() == was.can_undo()
      and draft.can_redo() == was.can_redo()
  }

  edit_draft(edit draft, other, key, value) catch _ {}
  draft.cancel_step()
}

pub type Command = change | end_step | cancel_step | undo | redo | set_limit(Size)

// Whatever happens after saving, an editor that isn't told to save again loses no work.
pub fn no_unsaved_work_is_hidden(
  edit draft: Draft,
  commands: [Command],
  other: Document,
  key: Text,
  value: Text,
) -> Bool {
  claim result or draft.map.contents() == (old draft).map.contents()

  draft.mark_saved()
  for command in commands {
    match command {
      :change => edit_draft(edit draft, other, key, value) catch _ {}
      :end_step => draft.end_step()
      :cancel_step => draft.cancel_step()
      :undo => draft.undo()
      :redo => draft.redo()
      :set_limit(limit) => draft.set_limit(limit)
    }
  }

  draft.is_modified()
}

// Calls every method that edits a Draft or its cursors, and may stop partway.
pub fn edit_draft(edit draft: Draft, other: Document, key: Text, value: Text) {
  claim draft.keeps_history(old draft)

  draft.put_all(other)
  draft.retain((name, stored) => if name == value { fail Conflict {} } else { stored != value })
  draft.update(key, stored => stored.add(value))
  draft.update_or_insert(key, value, stored => if stored == key { fail Conflict {} })
  _ = (draft.put(key, value), draft.get_copy_or_insert(value, key), draft.remove(value))
  draft.insert_before(key, value, value)
  draft.move_after(key, value)
  draft.move_before(key, value)
  draft.move_to_front(key)
  draft.move_to_back(key)
  _ = (draft.pop_first(), draft.pop_last())
  draft.insert_after(value, key, value)
  draft.rename(key, "")
  draft.rename_keys(name => if name == key {
    fail Conflict {}
  } else {
    copy other.get(name) else name
  })

  cursor = draft.cursor_at(key) else draft.cursor_at_end()
  draft.insert_at(cursor, key, value)
  draft.seek(cursor, key)
  draft.update_at(cursor, stored => stored.clear())
  _ = (draft.advance(cursor), draft.retreat(cursor), draft.remove_at(cursor))
  draft.close(cursor)
  if key.is_empty() { draft.clear() }
}

// Calls the methods of a Draft that no law above does.
pub fn call_the_draft(document: Document, key: Text) -> Document {
  var draft = document.with_history(100)
  cursor = draft.cursor_at_start()
  _ = (draft.size(), draft.is_empty(), draft.has(key), draft.get(key), draft.first(), draft.last())
  _ = (draft.iter(), draft.iter_reversed(), draft.keys(), draft.values(), json.encode(draft))
  _ = (draft.is_open(cursor), draft.key_at(cursor), draft.value_at(cursor))
  _ = (draft.can_undo(), draft.can_redo())
  draft.without_history()
}
