import json
import ordered { Cursor, OrderedMap }
import ./helpers { Draft, Stop, draft_of, letters, listed }

test "cancel takes back every edit of the open step" {
  var draft = draft_of("abc")
  expect draft.put("a", 9) == 1 and draft.put("d", 4) is none and draft.remove("b") == 2
  draft.rename("c", "b")
  draft.insert_before("a", "e", 5)
  draft.insert_after("a", "f", 6)
  expect listed(draft) == "e 5, a 9, f 6, b 3, d 4"
  draft.move_to_front("d")
  draft.move_to_back("e")
  draft.move_before("a", "b")
  draft.move_after("d", "f")
  expect listed(draft) == "d 4, f 6, b 3, a 9, e 5"
  draft.cancel_step()
  expect listed(draft) == "a 1, b 2, c 3"
}

test "the plain map comes back with its open edits and its cursors" {
  var map = OrderedMap<Text, Int>.of_pairs([("a", 1), ("b", 2)])
  cursor = try map.cursor_at("b")
  var draft = map.with_history(100)
  draft.rename("b", "x")
  plain = draft.without_history()
  expect plain.pairs() == [("a", 1), ("x", 2)] and plain.key_at(cursor) == "x"
}

test "keys and values may be borrowed" {
  line: Text = "a=1"
  var draft = OrderedMap<Str, Str>.of_pairs([(line[..1], line[2..])]).with_history(100)
  draft.rename("a", "b")
  expect draft.remove("b") == "1"
  draft.cancel_step()
  expect draft.keys() == ["a"] and draft.get("a") == "1"
  expect draft.rename_keys(_ => line[..2]) == 1 and draft.get("a=") == "1"
}

test "cancel takes back edits to many entries, and those that are made through a cursor" {
  var draft = draft_of("abcde")
  cursor = try draft.cursor_at("b")
  expect draft.update("a", value => { value += 10 }) and not draft.update("q", _ => {})
  expect draft.update_at(cursor, value => { value *= 7 }) and draft.value_at(cursor) == 14
  expect draft.get_copy_or_insert("c", 9) == 3 and draft.get_copy_or_insert("f", 4) == 4
  draft.update_or_insert("f", 0, value => { value += 2 })
  draft.insert_at(cursor, "g", 7)
  expect draft.remove_at(cursor) == ("b", 14) and draft.key_at(cursor) == "c"
  expect draft.pop_first() == ("a", 11) and draft.pop_last() == ("f", 6)
  draft.retain((_, value) => value != 4)
  draft.put_all(OrderedMap.of_pairs([("h", 8), ("c", 0)]))
  expect listed(draft) == "g 7, c 0, e 5, h 8"
  if each(false, true) { draft.clear() }
  draft.cancel_step()
  expect listed(draft) == "a 1, b 2, c 3, d 4, e 5" and draft.is_open(cursor)
}

fn spoil(edit value: Int) {
  value = 9
  fail Stop {}
}

test "an update that fails changes nothing" {
  var draft = draft_of("a")
  expect draft.update("a", spoil) fails Stop {}
  expect draft.update_at(draft.cursor_at_start(), spoil) fails Stop {}
  expect draft.update_or_insert(each("a", "b"), 0, spoil) fails Stop {}
  expect listed(draft) == "a 1" and not draft.is_modified()
}

test "what a retain removed before it failed can be taken back" {
  var draft = draft_of("abc")
  expect draft.retain((key, _) => if key == "c" { fail Stop {} } else { false }) fails Stop {}
  expect listed(draft) == "c 3"
  draft.cancel_step()
  expect listed(draft) == "a 1, b 2, c 3"
}

test "undo ends the open step and takes steps back, and redo makes them again" {
  var draft = draft_of("abc")
  draft.rename("b", "x")
  draft.update("x", value => { value += 18 })
  draft.move_to_front("c")
  draft.end_step()
  draft.remove("a")
  draft.insert_after("c", "d", 4)
  expect draft.undo() and listed(draft) == "c 3, a 1, x 20"
  expect draft.undo() and listed(draft) == "a 1, b 2, c 3"
  expect not draft.can_undo() and not draft.undo()
  expect draft.redo() and draft.redo() and json.encode(draft) == `{"c":3,"d":4,"x":20}`
  expect not draft.can_redo() and not draft.redo()
}

test "edits to many entries are undone, and are redone without calling the closure" {
  var draft = draft_of("abcd"), calls = 0
  draft.retain((_, value) => {
    calls += 1
    value % 2 == 0
  })

  draft.end_step()
  draft.put_all(OrderedMap.of_pairs([("e", 5), ("b", 9)]))
  draft.end_step()
  draft.clear()
  draft.end_step()
  expect draft.is_empty()
  expect draft.undo() and listed(draft) == "b 9, d 4, e 5"
  expect draft.undo() and listed(draft) == "b 2, d 4"
  expect draft.undo() and listed(draft) == "a 1, b 2, c 3, d 4"
  expect draft.redo() and listed(draft) == "b 2, d 4" and calls == 4
}

test "cursors move as if the edits were reversed one at a time, and then made again" {
  var draft = draft_of("abc")
  p = try draft.cursor_at("b")
  draft.remove("b")
  draft.insert_before("c", "n", 9)
  draft.rename("c", "z")
  draft.end_step()
  q = try draft.cursor_at("n")
  expect draft.undo() and listed(draft) == "a 1, b 2, c 3"
  expect draft.is_open(p) and draft.is_open(q) and draft.key_at(p) == "c" and draft.key_at(q) == "c"
  expect draft.redo() and listed(draft) == "a 1, n 9, z 3"
  expect draft.key_at(p) == "z" and draft.key_at(q) == "z"
}

test "with a limit of 0, the open step can be canceled, and nothing can be undone" {
  var draft = draft_of("a", 0)
  draft.put("b", 2)
  draft.cancel_step()
  draft.put("c", 3)
  expect not draft.can_undo() and not draft.undo() and not draft.redo()
  draft.cancel_step()
  expect listed(draft) == "a 1, c 3"
}

test "a copy has its own, equal history" {
  var draft = draft_of("a")
  draft.put("b", 2)
  draft.end_step()
  draft.put("c", 3)
  draft.undo()
  draft.put("d", 4)
  var other = copy draft
  draft.end_step()
  expect draft.undo() and draft.undo() and listed(draft) == "a 1"
  expect listed(other) == "a 1, b 2, d 4"
  other.cancel_step()
  expect other.redo() and listed(other) == "a 1, b 2, c 3"
  expect other.undo() and other.undo() and listed(other) == "a 1"
}

test "cancel leaves undo, redo and the mark as they were" {
  var draft = draft_of("ab")
  draft.put("c", 3)
  draft.undo()
  draft.put("a", 10)
  draft.move_to_front("b")
  expect draft.rename("a", "b") fails :duplicate_key
  expect listed(draft) == "b 2, a 10" and not draft.can_redo() and not draft.redo()
  draft.cancel_step()
  expect listed(draft) == "a 1, b 2" and not draft.is_modified() and not draft.can_undo()
  expect draft.redo() and listed(draft) == "a 1, b 2, c 3"
}

test "an edit that changes nothing isn't recorded, unless it writes a value" {
  var draft = draft_of("ab")
  draft.put("c", 3)
  draft.undo()
  expect draft.insert_after("a", "b", 7) fails :duplicate_key
  draft.remove("q")
  draft.move_to_front("a")
  draft.rename("b", "b")
  draft.end_step()
  expect not draft.is_modified() and draft.redo() and listed(draft) == "a 1, b 2, c 3"

  draft.undo()
  draft.put("a", 1)
  draft.end_step()
  expect draft.is_modified() and not draft.can_redo() and draft.undo() and not draft.undo()
}

test "being modified goes by the history, and not by the entries" {
  var draft = draft_of("a", 2)
  draft.put("b", 2)
  draft.mark_saved()
  expect draft.undo() and draft.is_modified()
  expect draft.redo() and not draft.is_modified()

  draft.undo()
  draft.put("b", 2)
  draft.end_step()
  expect draft.is_modified()

  for key, value in Map<Text, Int>.of_pairs([("c", 3), ("d", 4)]) {
    draft.put(key, value)
    draft.end_step()
  }

  expect draft.undo() and draft.undo() and listed(draft) == "a 1, b 2" and draft.is_modified()
  expect not draft.undo()
}

test "a mark can be reached until the step after it is forgotten" {
  var draft = draft_of("a", 2)
  steps = each(2, 3)
  draft.put("a", 7)
  draft.mark_saved()
  for value in 0..steps {
    draft.put("a", value)
    draft.end_step()
  }

  expect draft.undo() and draft.undo() and draft.is_modified() == (steps == 3)
}

test "renaming by a rule joins the open step, and is redone without calling the rule" {
  var draft = draft_of("ab"), calls = 0
  draft.rename_keys(key => {
    calls += 1
    key.upper_ascii()
  })

  draft.put("c", 3)
  draft.end_step()
  expect draft.undo() and listed(draft) == "a 1, b 2" and not draft.is_modified()
  expect draft.redo() and listed(draft) == "A 1, B 2, c 3" and calls == 2
}

test "renaming by a rule isn't recorded if no key changed" {
  var draft = draft_of("ab")
  draft.put("c", 3)
  draft.undo()
  expect draft.rename_keys(key => key) == 0
  expect draft.rename_keys(key => if key == "b" { fail Stop {} } else { "x" }) fails Stop {}
  expect draft.rename_keys(_ => "x") fails :duplicate_key
  draft.end_step()
  expect not draft.is_modified() and draft.redo() and listed(draft) == "a 1, b 2, c 3"
}

test "keys that were swapped or passed along are put back, and cursors stay with their entries" {
  var draft = draft_of("abc")
  cursor = try draft.cursor_at("a")
  wanted = each("bac", "cba", "bca", "bcd", "zab")
  draft.rename_keys(key => "{wanted.char_list()[key[0] - 'a']}")
  expect draft.undo() and listed(draft) == "a 1, b 2, c 3" and draft.key_at(cursor) == "a"
  expect draft.redo() and draft.keys().join("") == wanted and draft.values() == [1, 2, 3]
  expect draft.key_at(cursor) == wanted[..1]
}

test "a cursor stays with its entry as a removal, a swap and a rename are undone and redone" {
  var draft = draft_of("abcd")
  cursor = try draft.cursor_at("c")
  draft.remove("b")
  draft.end_step()
  draft.rename_keys(key => if key == "c" { "d" } else if key == "d" { "c" } else { key })
  draft.end_step()
  draft.rename("c", "b")
  draft.remove("d")
  draft.end_step()
  expect listed(draft) == "a 1, b 4" and draft.key_at(cursor) == "b"
  expect draft.undo() and listed(draft) == "a 1, d 3, c 4" and draft.key_at(cursor) == "c"
  expect draft.undo() and listed(draft) == "a 1, c 3, d 4" and draft.key_at(cursor) == "d"
  expect draft.undo() and listed(draft) == "a 1, b 2, c 3, d 4" and draft.key_at(cursor) == "d"
  expect not draft.is_modified()
  expect draft.redo() and draft.redo() and draft.redo()
  expect listed(draft) == "a 1, b 4" and draft.key_at(cursor) == "b"
}

test "opening a cursor in an inner map is an edit, which is undone and redone" {
  var draft =
    OrderedMap<Text, OrderedMap<Text, Int>>.of_pairs([("en", letters("abcd", 1))]).with_history(100)
  var opened: Cursor? = none
  draft.update("en", inner => { opened = inner.cursor_at_start() })
  cursor = try opened
  expect draft.is_modified()
  expect draft.undo() and not draft.is_modified() and not (try draft.get("en")).is_open(cursor)
  expect draft.redo() and draft.is_modified() and (try draft.get("en")).key_at(cursor) == "a"
}

test "combining its plain map leaves a map and its history alone" {
  var draft = draft_of("ab")
  draft.move_to_front("b")
  draft.mark_saved()
  union = draft.map.union(OrderedMap.of_pairs([("z", 9), ("a", 7)]))
  expect union.pairs() == [("b", 2), ("a", 7), ("z", 9)]
  expect listed(draft) == "b 2, a 1" and not draft.is_modified()
  expect draft.undo() and listed(draft) == "a 1, b 2"
}

test "the history is never printed or compared" {
  var draft = draft_of("ac", 1)
  draft.rename("c", "b")
  expect "{draft}" == `{"a": 1, "b": 2}` and draft == draft_of("ab")
  draft.move_to_front("b")
  expect draft != draft_of("ab") and draft != draft_of("ba")
}

test "a map that's loaded with a history starts as saved, and keeps every step" {
  var draft = json.decode<Draft>(`{"b":1,"a":2}`)
  expect not draft.is_modified() and not draft.can_undo()
  for value in 0..2000 {
    draft.put("a", value)
    draft.end_step()
  }

  while draft.undo() {}
  expect listed(draft) == "b 1, a 2" and not draft.is_modified()
}

test "setting a limit forgets the steps, and leaves unsaved edits unsaved" {
  var draft = draft_of("a")
  draft.put("b", 2)
  cursor = try draft.cursor_at("b")
  draft.set_limit(1)
  expect listed(draft) == "a 1, b 2" and draft.is_modified()
  expect not draft.can_undo() and draft.key_at(cursor) == "b"

  draft.put("c", 3)
  draft.end_step()
  draft.put("d", 4)
  draft.end_step()
  expect draft.undo() and listed(draft) == "a 1, b 2, c 3"
  expect not draft.undo() and listed(draft) == "a 1, b 2, c 3" and draft.is_modified()
  draft.mark_saved()
  expect not draft.is_modified()
}

test "after setting a limit, undo gets back to saved only if the map was saved then" {
  var draft = json.decode<Draft>(`{"a":1}`)
  draft.set_limit(5)
  expect not draft.is_modified()
  draft.put("b", 2)
  expect draft.undo() and not draft.is_modified()

  draft.put("c", 3)
  draft.end_step()
  draft.set_limit(5)
  draft.put("d", 4)
  expect draft.undo() and listed(draft) == "a 1, c 3" and draft.is_modified()
}

test "setting a limit leaves nothing to redo or cancel, and no way back to the mark" {
  var draft = draft_of("a")
  draft.put("b", 2)
  draft.mark_saved()
  draft.undo()
  draft.set_limit(5)
  expect not draft.redo() and listed(draft) == "a 1" and draft.is_modified()

  draft.put("b", 2)
  draft.set_limit(5)
  draft.cancel_step()
  expect listed(draft) == "a 1, b 2" and not draft.can_undo() and draft.is_modified()
}

test "README.md's example" {
  var draft = OrderedMap<Text, Int>.of_pairs([("flour", 500), ("sugar", 20)]).with_history(100)
  draft.rename("flour", "rye")
  draft.update("rye", grams => { grams += 50 })
  draft.end_step()

  // These edits are all or nothing.
  {
    draft.remove("sugar")
    draft.insert_after("water", "salt", 10)
  } catch _ {
    draft.cancel_step()
  }

  expect draft.undo() and listed(draft) == "flour 500, sugar 20" and not draft.is_modified()
  expect draft.redo() and listed(draft) == "rye 550, sugar 20"
}
