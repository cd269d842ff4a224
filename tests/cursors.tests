import ordered { OrderedSet }
import sim
import tasks
import ./helpers { draft_of, letters, spelled }

test "a cursor steps both ways, and stops at each end" {
  var map = letters("ab")
  cursor = map.cursor_at_start()
  expect not map.retreat(cursor) and map.key_at(cursor) == "a"
  expect map.advance(cursor) and map.key_at(cursor) == "b"
  expect map.advance(cursor) and map.key_at(cursor) is none and map.value_at(cursor) is none
  expect not map.advance(cursor)
  expect map.retreat(cursor) and map.key_at(cursor) == "b"
}

test "a cursor can only be put on a key that's there" {
  var map = letters("ab")
  expect map.cursor_at("x") is none
  cursor = map.cursor_at_end()
  map.seek(cursor, "b")
  expect map.seek(cursor, "x") fails :missing_key
  expect map.key_at(cursor) == "b"
}

test "a cursor stays with its entry through every edit" {
  var map = letters("abcd")
  cursor = try map.cursor_at("d")
  map.remove("a")
  map.insert_before("d", "x", 8)
  map.put("d", 9)
  map.rename("d", "e")
  map.put("d", 0)
  map.move_to_front("e")
  expect map.key_at(cursor) == "e" and map.value_at(cursor) == 9
}

test "a cursor whose entry is removed continues with the next survivor" {
  var map = letters("abcde")
  cursors = [try map.cursor_at("b"), try map.cursor_at("b"), try map.cursor_at("d")]
  for letter in each("bcd", "bdc", "cbd", "cdb", "dbc", "dcb").chars { map.remove("{letter}") }
  expect cursors.all(cursor => map.key_at(cursor) == "e")
}

test "a cursor doesn't go back to a removed key that returns" {
  var map = letters("abc")
  cursor = try map.cursor_at("b")
  map.remove("b")
  map.insert_after("a", "b", 1)
  expect map.key_at(cursor) == "c"
}

test "with no survivor after it, a cursor goes to the end and stays there" {
  var map = letters("ab")
  cursor = try map.cursor_at("b")
  map.remove("b")
  map.put("c", 2)
  expect map.key_at(cursor) is none
  expect map.retreat(cursor) and map.key_at(cursor) == "c"
}

test "a copy of a map has its own copy of each cursor" {
  var map = letters("ab")
  cursor = map.cursor_at_start()
  saved = copy map
  map.remove("a")
  expect map.key_at(cursor) == "b" and saved.key_at(cursor) == "a"
}

test "a closed cursor isn't mistaken for a later one" {
  var map = letters("ab")
  closed = map.cursor_at_start()
  map.close(closed)
  later = map.cursor_at_start()
  map.close(closed)
  expect not map.is_open(closed) and map.key_at(later) == "a"
}

fn panics(work: concurrent fn()) -> Bool {
  sim.allow_panics(1)
  tasks.isolated(work) catch stop { return stop.reason is :panic }
  false
}

test "reading, stepping or editing with a cursor panics once it's closed" {
  is_closed = each(false, true)
  expect is_closed == panics(() => {
    var map = letters("ab")
    cursor = map.cursor_at_start()
    if is_closed { map.close(cursor) }
    _ = map.key_at(cursor)
  })

  expect is_closed == panics(() => {
    var draft = draft_of("ab")
    cursor = draft.cursor_at_start()
    if is_closed { draft.close(cursor) }
    draft.advance(cursor)
  })

  expect is_closed == panics(() => {
    var set = OrderedSet.of([1, 2])
    cursor = set.cursor_at_start()
    if is_closed { set.close(cursor) }
    set.remove_at(cursor)
  })
}

test "a walk can edit and remove entries as it goes" {
  var map = letters("abcde")
  cursor = map.cursor_at_start()
  while map.key_at(cursor) is some(key) {
    if "abe".contains(key) {
      map.remove_at(cursor)
    } else {
      map.rename(key, key.upper_ascii())
      if edit map.value_at(cursor) is some(value) { value *= 10 }
      map.advance(cursor)
    }
  }

  expect map.remove_at(cursor) is none and map.pairs() == [("C", 20), ("D", 30)]
}

test "inserts at a cursor come out in order, and before it" {
  var map = letters("a")
  (cursor, order) = each((map.cursor_at_start(), "xya"), (map.cursor_at_end(), "axy"))
  map.insert_at(cursor, "x", 1)
  map.insert_at(cursor, "y", 2)
  expect map.insert_at(cursor, "a", 3) fails :duplicate_key
  expect spelled(map) == order
}

test "cursors survive retain and clear" {
  var map = letters("abcd")
  cursor = try map.cursor_at("b")
  map.retain((key, _) => key == "a" or key == "d")
  expect map.key_at(cursor) == "d"
  map.clear()
  map.put("x", 0)
  map.put("y", 1)
  expect spelled(map) == "xy" and map.key_at(cursor) is none
}
