// A history's memory goes by what the steps that it still keeps have changed.

import ordered { OrderedMap, UndoableMap }
import random
import sim
import ./memory_helpers {
  held_bytes, many, memory_left, numbers, small_map_bytes, with_memory_counted,
}

// How many bytes are freed when a map's history is dropped.
fn history_bytes<K: Key + Copy + Owned, V: Copy + Owned>(take draft: UndoableMap<K, V>) -> Int {
  before = memory_left()
  map = (take draft).without_history()
  freed = memory_left() - before
  _ = held_bytes(take map)
  freed
}

test "a history of 500 small steps holds under 1 MB, however many came before" {
  steps = each(500, 100_000)
  with_memory_counted(() => {
    texts = List.filled_by(20_000, line => ("line {line}", line.zero_pad(50)))
    var draft = OrderedMap.of_pairs(texts).with_history(500)
    for step in 0..steps {
      draft.put("line {step * 7 % 20_000}", (step + 20_000).zero_pad(50))
      draft.end_step()
    }

    expect 500 * 50 <= history_bytes(take draft) < 1_000_000
  })
}

test "steps that are canceled, discarded or forgotten leave nothing behind" {
  fate = each("canceled", "discarded", "forgotten")
  with_memory_counted(() => {
    var draft = numbers(1).with_history(if fate == "forgotten" { 1 } else { 10_000 })
    for value in 0..10_000 {
      draft.put(0, value)
      if fate == "discarded" { draft.end_step() }
    }

    if fate == "canceled" { draft.cancel_step() } else { draft.end_step() }
    if fate == "discarded" {
      while draft.undo() {}
    }

    if fate != "canceled" { draft.put(0, 0) }
    draft.end_step()
    expect history_bytes(take draft) <= small_map_bytes
  })
}

type Shuffle = remove | insert | move | rename | rename_keys | end_step | cancel_step | undo | redo

// Each edit is made for many keys, so that whatever it leaves behind is noticed.
fn shuffle(edit draft: UndoableMap<Int, Int>, action: Shuffle, edit rng: random.Rng) {
  for _ in 0..if action is :rename_keys { 1 } else { 300 } {
    (key, other) = (rng.below(many), rng.below(many))
    {
      match action {
        :remove => draft.remove(key)
        :insert => draft.insert_before(other, key, 0)
        :move => draft.move_before(other, key)
        :rename => draft.rename(key, other)
        :rename_keys => draft.rename_keys(number => number ^ 1)
        :end_step => draft.end_step()
        :cancel_step => draft.cancel_step()
        :undo => draft.undo()
        :redo => draft.redo()
      }
    } catch _ {}  // Enough of them aren't refused.
  }
}

test "steps that have gone leave nothing behind for the entries that they were beside" (
  actions: [Shuffle; 12],
) {
  with_memory_counted(() => {
    var draft = numbers(many).with_history(2), rng = random.new(1)
    for action in actions { shuffle(edit draft, action, edit rng) }
    for _ in 0..3 {
      draft.put(0, 0)
      draft.end_step()
    }

    expect history_bytes(take draft) <= small_map_bytes
  })
}

// How many bytes a history holds for a step of `count` changes, each beside a different entry.
fn kept_bytes(count: Size, change: Shuffle, is_undone: Bool) -> Int {
  var draft = numbers(2 * count).with_history(1)
  if change is :rename_keys { draft.rename_keys(key => key ^ 1) }
  for key in 0..2 * count by 2 {
    match change {
      :remove => draft.remove(key)
      :insert => draft.insert_before(key, -1 - key, 0)
      :move => draft.move_to_back(key)
      :rename => draft.rename(key, -1 - key)
      else => {}
    }
  }

  draft.end_step()
  if is_undone { draft.undo() }
  history_bytes(take draft)
}

// A rename names no other entry. Tables have the most spare room just past a power of two.
test "a change takes at most 200 bytes to remember another entry" {
  count = each(1024, 1025, 1500)
  change = each(Shuffle.remove, Shuffle.insert, Shuffle.move, Shuffle.rename_keys)
  is_undone = each(false, true)
  with_memory_counted(() => {
    expect kept_bytes(count, change, is_undone) <= kept_bytes(count, :rename, false) + 200 * count
  })
}

// How many bytes it takes to make a step with each kind of change, and to undo and redo it. Only
// the first three entries have large values, and none of those is written or removed.
fn step_bytes(size: Size, large_value: Size) -> Int {
  pairs = List.filled_by(size, key => (key, "x".repeat(if key < 3 { large_value } else { 1 })))
  var draft = OrderedMap<Int, Text>.of_pairs(pairs).with_history(100)
  sim.bytes_allocated(() => {
    draft.remove(3)
    draft.remove(4)
    draft.rename(0, -1)
    draft.move_to_back(1)
    draft.insert_before(2, -2, "new")
    draft.update(5, value => value.add("y"))
    expect draft.undo() and draft.redo()
  })
}

test "a step costs the same however large the map is, or the values that it only moves" {
  _ = step_bytes(100, 1)  // A run's first count has 32 bytes more, whatever the sizes are.
  expect step_bytes(100_000, 100_000) == step_bytes(100, 1)
}

test "undo, redo and cancel copy no value, and nor does adding, limiting or dropping a history" {
  large = "x".repeat(100_000)
  var map = OrderedMap<Int, Text>.of_pairs([(0, large), (1, large)])
  var draft = OrderedMap<Int, Text>.new().with_history(0)
  adding = sim.bytes_allocated(() => {
    draft = replace(edit map, OrderedMap.new()).with_history(100)
  })

  draft.remove(0)
  draft.put(1, large)
  draft.put(2, large)
  draft.end_step()
  draft.clear()
  stepping = sim.bytes_allocated(() => {
    draft.cancel_step()
    expect draft.undo() and draft.redo()
    draft.set_limit(1)
    map = replace(edit draft, OrderedMap<Int, Text>.new().with_history(0)).without_history()
  })

  expect adding <= small_map_bytes and stepping <= small_map_bytes and map.keys() == [1, 2]
}

test "a step that renames by a rule pays only for the keys that changed" {
  with_memory_counted(() => {
    var draft = numbers(100_000).with_history(100)
    expect draft.rename_keys(key => if key < 2 { 1 - key } else { key }) == 2
    stepping = sim.bytes_allocated(() => { expect draft.undo() and draft.redo() })
    expect stepping <= small_map_bytes and history_bytes(take draft) <= small_map_bytes
  })
}

test "a long step keeps no spare room once it has ended" {
  with_memory_counted(() => {
    var ended = numbers(1).with_history(1)
    for value in 0..1025 { ended.put(0, value) }
    ended.end_step()
    copied = copy ended
    expect history_bytes(take ended) <= history_bytes(take copied) + small_map_bytes
  })
}
