// Times each kind of operation on a large map, and checks the answers. The argument is the number
// of entries.

import json { Json }
import ordered { OrderedMap }

type Numbers = OrderedMap<Int, Int>

fn numbers(size: Size) -> Numbers {
  var map = Numbers.new()
  for key in 0..size { map.put(key, key) }
  map
}

// Runs a job that returns whether its answers were right.
fn timed<E>(name: Str, size: Size, job: fn() -> Bool fails E) {
  start = Clock.monotonic()
  if not job() { panic("a job gave a wrong answer") }
  elapsed = Clock.monotonic() - start
  Console.print("{name.pad_end(32)}{elapsed.micros() * 1000 / size} ns an entry")
}

fn time_entries(size: Size) {
  var map = Numbers.new()
  timed("put", size, () => {
    map = numbers(size)
    map.size() == size
  })

  timed("get", size, () => {
    for key in 0..size {
      if map.get(key) != key { return false }
    }

    true
  })

  timed("move_before", size, () => {
    for key in 1..size { map.move_before(key - 1, key) }
    map.last()?.value == 0
  })

  timed("rename", size, () => {
    for key in 0..size { map.rename(key, key + size) }
    map.get(size) == 0
  })

  timed("iter", size, () => {
    var expected = size
    map.iter().all(entry => {
      expected -= 1
      entry.key == expected + size and entry.value == expected
    })
  })

  other = numbers(size)
  timed("put_all", size, () => {
    map.put_all(other)
    map.size() == 2 * size
  })

  timed("remove", size, () => {
    for key in size..2 * size { map.remove(key) }
    map == other
  })
}

fn time_cursors(size: Size) {
  var map = numbers(size)
  timed("advance", size, () => {
    cursor = map.cursor_at_start()
    var steps = 0
    while map.advance(cursor) { steps += 1 }
    map.close(cursor)
    steps == size
  })

  // The hard case: every entry has a cursor, and each removal hands on all that came before it.
  cursors = map.keys().filter_map(key => map.cursor_at(key))
  timed("remove, with a cursor on each", size, () => {
    while map.size() > 1 { map.pop_first() }
    cursors.size == size and cursors.all(cursor => map.key_at(cursor) == size - 1)
  })
}

// Each map runs from its highest key to its lowest, which isn't the order that it's stored in.
fn time_whole_maps(size: Size) {
  var map = numbers(size)
  for key in 0..size { map.move_to_front(key) }
  timed("save and load", size, () => {
    loaded = json.decode<Numbers>(json.encode(map))
    loaded.keys() == List.filled_by(size, index => size - 1 - index) and loaded == map
  })

  other = numbers(size)
  timed("union_with", size, () => {
    summed = map.union_with(other, (_, left, right) => left + right)
    summed.keys() == map.keys() and summed.iter().all(entry => entry.value == 2 * entry.key)
  })

  lowest = numbers(1)
  cursor = map.cursor_at_start()
  timed("intersection", size, () => {
    common = map.intersection(lowest)
    common == lowest and common.key_at(cursor) == 0
  })
}

fn time_renaming(size: Size) {
  var map = numbers(size)
  timed("rename_keys", size, () => {
    map.rename_keys(key => key + size) == size and map.get(size) == 0
  })

  // The hard case: each entry takes the next one's key, and the last takes the first's.
  original = numbers(size)
  map = copy original
  timed("rename_keys, in a cycle", size, () => {
    map.rename_keys(key => (key + 1) % size)
    map.iter().all(entry => entry.key == (entry.value + 1) % size)
  })

  var draft = (copy original).with_history(1)
  timed("the same, its undo and its redo", size, () => {
    draft.rename_keys(key => (key + 1) % size)
    draft.undo()
    is_undone = draft.map == original
    draft.redo()
    is_undone and draft.map == map
  })
}

type Node is Json = numbers(Numbers) | table(OrderedMap<Text, Node>)

fn time_nested_maps(size: Size) {
  var node = Node.numbers(numbers(size))
  for _ in 0..200 { node = :table(OrderedMap.of_pairs([("inner", node)])) }
  timed("save and load, 200 maps deep", size, () => {
    json.decode<Node>(json.encode_deep(node)) == node
  })
}

fn time_history(size: Size) {
  original = numbers(size)
  var draft = (copy original).with_history(size)
  timed("a step, its undo and its redo", size, () => {
    for key in 0..size {
      draft.put(key, -key - 1)
      draft.end_step()
    }

    while draft.undo() {}
    is_undone = draft.map == original
    while draft.redo() {}
    is_undone and draft.iter().all(entry => entry.value == -entry.key - 1)
  })

  full = copy draft.map
  timed("clear, its undo and its redo", size, () => {
    draft.clear()
    draft.undo() and draft.map == full and draft.redo() and draft.is_empty()
  })
}

fn main() -> u8 {
  size = if Env.args() is [argument] and argument.to_int() is some(n) and n > 0 {
    Size.of(n)
  } else {
    none
  }

  entries = size else {
    Log.line("give the number of entries, such as 1000000")
    return 2
  }

  time_entries(entries)
  time_cursors(entries)
  time_whole_maps(entries)
  time_renaming(entries)
  time_nested_maps(entries)
  time_history(entries)
  0
}
