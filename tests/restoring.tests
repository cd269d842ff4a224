// Putting a snapshot back with `restore`. A history's undo and redo are in history.tests.

import ordered { Cursor, OrderedMap, OrderedSet }
import ./helpers { letters, spelled }

test "restoring a snapshot brings back its entries and its selection" {
  var map = letters("abc")
  selection = try map.cursor_at("b")
  snapshot = copy map
  map.remove("b")
  map.move_to_front("c")
  map.put("a", 9)
  if each(false, true) { map.close(selection) }
  map.restore(snapshot)
  expect map == letters("abc") and map.key_at(selection) == "b"
}

test "a cursor that a restore closed isn't mistaken for a later one" {
  var map = letters("abc")
  snapshot = copy map
  first = try map.cursor_at("c")
  map.restore(snapshot)
  expect not map.is_open(first)

  second = try map.cursor_at("a")
  expect first != second and not map.is_open(first)
  map.close(first)
  expect map.key_at(second) == "a"
}

test "a later snapshot brings back the cursor that an earlier one closed" {
  var map = letters("abc")
  before = copy map
  first = try map.cursor_at("c")
  map.remove("b")
  after = copy map
  map.restore(before)
  second = try map.cursor_at("a")
  map.restore(after)
  expect spelled(map) == "ac" and map.key_at(first) == "c" and not map.is_open(second)
}

test "a set is restored as a map is" {
  var set = OrderedSet.of([1, 2, 3])
  selection = try set.cursor_at(2)
  snapshot = copy set
  first = try set.cursor_at(3)
  set.remove(2)
  set.restore(snapshot)
  expect set.cursor_at_start() != first and not set.is_open(first)
  expect set.keys() == [1, 2, 3] and set.key_at(selection) == 2
}

// A number picks one of the snapshots or cursors that there have been so far.
type Action = save | restore(u8) | close(u8) | push | pop | clear

// What a map shows of itself, and of each of these cursors that's open.
fn view(map: OrderedMap<Int, Int>, cursors: [Cursor]) -> (List<(Int, Int)>, List<(Cursor, Int?)>) {
  open = cursors.filter(cursor => map.is_open(cursor))
  (map.pairs(), open.map(cursor => (cursor, map.key_at(cursor))))
}

test "no run of snapshots and restores hands out a cursor twice" (actions: List<Action>) {
  var map = OrderedMap<Int, Int>.new()
  var cursors: List<Cursor> = [map.cursor_at_end()]
  var snapshots = List.filled(1, (copy map, view(map, cursors)))
  for number, action in actions {
    match action {
      :save => snapshots.push((copy map, view(map, cursors)))
      :restore(pick) => {
        (snapshot, seen) = snapshots[Int(pick) % snapshots.size]
        map.restore(snapshot)
        expect view(map, cursors) == seen
      }
      :close(pick) => map.close(cursors[Int(pick) % cursors.size])
      :push => map.put(number, number)
      :pop => map.pop_first()
      :clear => map.clear()
    }

    cursor = map.cursor_at_start()
    expect not cursors.has(cursor)
    cursors.push(cursor)
  }
}
