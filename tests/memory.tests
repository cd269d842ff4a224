// A map's memory goes by what it holds now, and not by the most that it has ever held.

import json { Json }
import ordered { Cursor, OrderedMap, UndoableMap }
import random
import runtime
import sim
import tasks

type Numbers = OrderedMap<Int, Int>

fn numbers(size: Size) -> Numbers { Numbers.of_pairs(List.filled_by(size, key => (key, key))) }

// How many bytes a snapshot takes.
fn snapshot_bytes(map: Numbers) -> Int {
  var snapshots = List<Numbers>()
  snapshots.reserve(1)
  sim.bytes_allocated(() => snapshots.push(copy map))
}

// This is ample for a map with one entry and one cursor.
const small_map_bytes = 4096

test "a snapshot doesn't pay for entries that were removed" {
  var map = numbers(10_000)
  map.retain((key, _) => key == 0)
  expect snapshot_bytes(map) <= small_map_bytes
}

test "a snapshot doesn't pay for cursors that were closed" {
  var map = numbers(1)
  cursors = List.filled_by(10_000, _ => map.cursor_at_start())
  for cursor in cursors[each(0, 1)..] { map.close(cursor) }
  expect snapshot_bytes(map) <= small_map_bytes
}

// `fill` and the two `open`s add a great many. The rest leave only `few` where there were more.
type Action =
  | fill
  | open_together
  | open_apart
  | remove
  | pop
  | remove_at
  | retain
  | intersection
  | clear
  | close
  | step_away

type Few = Int where 0 <= it <= 20

data Phase { action: Action, few: Few }

const many = 1000

fn run(edit map: Numbers, edit cursors: List<Cursor>, phase: Phase) {
  Phase { action, few } = phase
  match action {
    :fill => map.put_all(numbers(many))
    :open_together => for _ in 0..many { cursors.push(map.cursor_at_start()) }
    :open_apart => for key in map.keys() {
      if map.cursor_at(key) is some(cursor) { cursors.push(cursor) }
    }
    :remove => for key in few..many { map.remove(key) }
    :pop => while map.size() > few { map.pop_last() }
    :remove_at => {
      cursor = map.cursor_at_start()
      while map.size() > few { map.remove_at(cursor) }
      map.close(cursor)
    }
    :retain => map.retain((key, _) => key < few)
    :intersection => map = map.intersection(numbers(few))
    :clear => map.clear()
    :close => for cursor in cursors.split_off(min(few, cursors.size)) { map.close(cursor) }
    :step_away => for cursor in cursors[min(few, cursors.size)..] { map.advance(cursor) }
  }
}

// Makes a map with the same entries and cursors, which has never had any others.
fn rebuilt(map: Numbers, cursors: [Cursor]) -> Numbers {
  var fresh = Numbers.of_pairs(map.pairs())
  for cursor in cursors {
    _ = if map.key_at(cursor) is some(key) { fresh.cursor_at(key) } else { fresh.cursor_at_end() }
  }

  fresh
}

// A table may keep room for four times what it holds, and twice that once it's rounded up.
fn expect_costs_about_as_if_rebuilt(map: Numbers, cursors: [Cursor]) {
  expect snapshot_bytes(map) <= 8 * snapshot_bytes(rebuilt(map, cursors)) + small_map_bytes
}

test "a snapshot costs about the same however the map has grown and shrunk" (phases: [Phase; 6]) {
  var map = numbers(many), cursors = List<Cursor>()
  for phase in phases {
    run(edit map, edit cursors, phase)
    expect_costs_about_as_if_rebuilt(map, cursors)
  }
}

test "a crowd of cursors that leaves one on each entry leaves nothing else" {
  var map = numbers(500)
  cursors = List.filled_by(500, _ => map.cursor_at_start())
  for staying in 1..cursors.size {
    for cursor in cursors[staying..] { map.advance(cursor) }
  }

  expect_costs_about_as_if_rebuilt(map, cursors)
}

// A copy has no spare room in its lists, so a snapshot doesn't show what the map itself holds. The
// runtime counts that to the byte, but only for work that has a memory limit.
fn with_memory_counted<E: Copy>(work: concurrent fn() fails E) {
  tasks.isolated(limits: tasks.Limits { memory: 256 << 20 }, work)
}

fn memory_left() -> Int {
  runtime.read(:memory_left) else panic("memory isn't being counted")
}

// How many bytes a map holds, going by what's freed when it's dropped.
fn held_bytes<T: Owned>(take map: T) -> Int {
  var maps = List<T>()
  maps.push(map)
  before = memory_left()
  _ = maps.pop()
  memory_left() - before
}

test "a map doesn't keep the room of entries that were removed" {
  with_memory_counted(() => {
    expect held_bytes(numbers(10_000)) >= 10_000 * 16  // The count sees the keys and the values.
    expect held_bytes(numbers(10_000).intersection(numbers(1))) <= small_map_bytes
  })
}

test "a map holds about the same however it has grown and shrunk" (phases: [Phase; 4]) {
  with_memory_counted(() => {
    var map = numbers(many), cursors = List<Cursor>()
    for phase in phases { run(edit map, edit cursors, phase) }
    fresh_bytes = held_bytes(rebuilt(map, cursors))
    expect held_bytes(take map) <= 8 * fresh_bytes + small_map_bytes
  })
}

type Node = number(Int) | table(Frozen<OrderedMap<Text, Node>>)

Node is Json

// How many bytes it takes to save a large table that's inside `depth` others.
fn saving_bytes(depth: Size) -> Int {
  entries = List.filled_by(many, number => ("{number}", Node.number(number)))
  var node = Node.table(Frozen.of(OrderedMap.of_pairs(entries)))
  for _ in 0..depth {
    node = Node.table(Frozen.of(OrderedMap.of_pairs([("inner", node)])))
  }

  sim.bytes_allocated(() => { _ = json.encode_deep(node) })
}

test "a frozen inner map isn't copied again for each level that's saved" {
  expect saving_bytes(50) <= 2 * saving_bytes(0)
}

// How many bytes are freed when a map's history is dropped.
fn history_bytes<K: Key + Copy + Owned, V: Copy + Owned>(take draft: UndoableMap<K, V>) -> Int {
  before = memory_left()
  map = (take draft).without_history()
  freed = memory_left() - before
  _ = held_bytes(take map)
  freed
}

test "a history of 500 small steps holds under 1 MB, however many came before" {
  steps = each(500, 100_000)
  with_memory_counted(() => {
    texts = List.filled_by(20_000, line => ("line {line}", line.zero_pad(50)))
    var draft = OrderedMap.of_pairs(texts).with_history(500)
    for step in 0..steps {
      draft.put("line {step * 7 % 20_000}", (step + 20_000).zero_pad(50))
      draft.end_step()
    }

    expect 500 * 50 <= history_bytes(take draft) < 1_000_000
  })
}

test "steps that are canceled, discarded or forgotten leave nothing behind" {
  fate = each("canceled", "discarded", "forgotten")
  with_memory_counted(() => {
    var draft = numbers(1).with_history(if fate == "forgotten" { 1 } else { 10_000 })
    for value in 0..10_000 {
      draft.put(0, value)
      if fate == "discarded" { draft.end_step() }
    }

    if fate == "canceled" { draft.cancel_step() } else { draft.end_step() }
    if fate == "discarded" {
      while draft.undo() {}
    }

    if fate != "canceled" { draft.put(0, 0) }
    draft.end_step()
    expect history_bytes(take draft) <= small_map_bytes
  })
}

type Shuffle = remove | insert | move | rename | rename_keys | end_step | cancel_step | undo | redo

// Each edit is made for many keys, so that whatever it leaves behind is noticed.
fn shuffle(edit draft: UndoableMap<Int, Int>, action: Shuffle, edit rng: random.Rng) {
  for _ in 0..if action is :rename_keys { 1 } else { 300 } {
    (key, other) = (rng.below(many), rng.below(many))
    {
      match action {
        :remove => draft.remove(key)
        :insert => draft.insert_before(other, key, 0)
        :move => draft.move_before(other, key)
        :rename => draft.rename(key, other)
        :rename_keys => draft.rename_keys(number => number ^ 1)
        :end_step => draft.end_step()
        :cancel_step => draft.cancel_step()
        :undo => draft.undo()
        :redo => draft.redo()
      }
    } catch _ {}  // Enough of them aren't refused.
  }
}

test "steps that have gone leave nothing behind for the entries that they were beside" (
  actions: [Shuffle; 12],
) {
  with_memory_counted(() => {
    var draft = numbers(many).with_history(2), rng = random.new(1)
    for action in actions { shuffle(edit draft, action, edit rng) }
    for _ in 0..3 {
      draft.put(0, 0)
      draft.end_step()
    }

    expect history_bytes(take draft) <= small_map_bytes
  })
}

// How many bytes a history holds for a step of `count` changes, each beside a different entry.
fn kept_bytes(count: Size, change: Shuffle, is_undone: Bool) -> Int {
  var draft = numbers(2 * count).with_history(1)
  if change is :rename_keys { draft.rename_keys(key => key ^ 1) }
  for key in 0..2 * count by 2 {
    match change {
      :remove => draft.remove(key)
      :insert => draft.insert_before(key, -1 - key, 0)
      :move => draft.move_to_back(key)
      :rename => draft.rename(key, -1 - key)
      else => {}
    }
  }

  draft.end_step()
  if is_undone { draft.undo() }
  history_bytes(take draft)
}

// A rename names no other entry. Tables have the most spare room just past a power of two.
test "a change takes at most 200 bytes to remember another entry" {
  count = each(1024, 1025, 1500)
  change = each(Shuffle.remove, Shuffle.insert, Shuffle.move, Shuffle.rename_keys)
  is_undone = each(false, true)
  with_memory_counted(() => {
    expect kept_bytes(count, change, is_undone) <= kept_bytes(count, :rename, false) + 200 * count
  })
}

// How many bytes it takes to make a step with each kind of change, and to undo and redo it. Only
// the first three entries have large values, and none of those is written or removed.
fn step_bytes(size: Size, large_value: Size) -> Int {
  pairs = List.filled_by(size, key => (key, "x".repeat(if key < 3 { large_value } else { 1 })))
  var draft = OrderedMap<Int, Text>.of_pairs(pairs).with_history(100)
  sim.bytes_allocated(() => {
    draft.remove(3)
    draft.remove(4)
    draft.rename(0, -1)
    draft.move_to_back(1)
    draft.insert_before(2, -2, "new")
    draft.update(5, value => value.add("y"))
    expect draft.undo() and draft.redo()
  })
}

test "a step costs the same however large the map is, or the values that it only moves" {
  _ = step_bytes(100, 1)  // A run's first count has 32 bytes more, whatever the sizes are.
  expect step_bytes(100_000, 100_000) == step_bytes(100, 1)
}

test "undo, redo and cancel copy no value, and nor does adding, limiting or dropping a history" {
  large = "x".repeat(100_000)
  var map = OrderedMap<Int, Text>.of_pairs([(0, large), (1, large)])
  var draft = OrderedMap<Int, Text>.new().with_history(0)
  adding = sim.bytes_allocated(() => {
    draft = replace(edit map, OrderedMap.new()).with_history(100)
  })

  draft.remove(0)
  draft.put(1, large)
  draft.put(2, large)
  draft.end_step()
  draft.clear()
  stepping = sim.bytes_allocated(() => {
    draft.cancel_step()
    expect draft.undo() and draft.redo()
    draft.set_limit(1)
    map = replace(edit draft, OrderedMap<Int, Text>.new().with_history(0)).without_history()
  })

  expect adding <= small_map_bytes and stepping <= small_map_bytes and map.keys() == [1, 2]
}

test "a step that renames by a rule pays only for the keys that changed" {
  with_memory_counted(() => {
    var draft = numbers(100_000).with_history(100)
    expect draft.rename_keys(key => if key < 2 { 1 - key } else { key }) == 2
    stepping = sim.bytes_allocated(() => { expect draft.undo() and draft.redo() })
    expect stepping <= small_map_bytes and history_bytes(take draft) <= small_map_bytes
  })
}

test "a long step keeps no spare room once it has ended" {
  with_memory_counted(() => {
    var ended = numbers(1).with_history(1)
    for value in 0..1025 { ended.put(0, value) }
    ended.end_step()
    copied = copy ended
    expect history_bytes(take ended) <= history_bytes(take copied) + small_map_bytes
  })
}
