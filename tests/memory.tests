// A map's memory goes by what it holds now, and not by the most that it has ever held.

import json { Json }
import ordered { Cursor, OrderedMap }
import runtime
import sim
import tasks

type Numbers = OrderedMap<Int, Int>

fn numbers(size: Size) -> Numbers { Numbers.of_pairs(List.filled_by(size, key => (key, key))) }

// How many bytes a snapshot for undo takes.
fn snapshot_bytes(map: Numbers) -> Int {
  var history = List<Numbers>()
  history.reserve(1)
  sim.bytes_allocated(() => history.push(copy map))
}

// This is ample for a map with one entry and one cursor.
const small_map_bytes = 4096

test "a snapshot doesn't pay for entries that were removed" {
  var map = numbers(10_000)
  map.retain((key, _) => key == 0)
  expect snapshot_bytes(map) <= small_map_bytes
}

test "a snapshot doesn't pay for cursors that were closed" {
  var map = numbers(1)
  cursors = List.filled_by(10_000, _ => map.cursor_at_start())
  for cursor in cursors[each(0, 1)..] { map.close(cursor) }
  expect snapshot_bytes(map) <= small_map_bytes
}

// `fill` and the two `open`s add a great many. The rest leave only `few` where there were more.
type Action =
  | fill
  | open_together
  | open_apart
  | remove
  | pop
  | remove_at
  | retain
  | intersection
  | clear
  | close
  | step_away

type Few = Int where 0 <= it <= 20

data Phase { action: Action, few: Few }

const many = 1000

fn run(edit map: Numbers, edit cursors: List<Cursor>, phase: Phase) {
  Phase { action, few } = phase
  match action {
    :fill => map.put_all(numbers(many))
    :open_together => for _ in 0..many { cursors.push(map.cursor_at_start()) }
    :open_apart => for key in map.keys() {
      if map.cursor_at(key) is some(cursor) { cursors.push(cursor) }
    }
    :remove => for key in few..many { map.remove(key) }
    :pop => while map.size() > few { map.pop_last() }
    :remove_at => {
      cursor = map.cursor_at_start()
      while map.size() > few { map.remove_at(cursor) }
      map.close(cursor)
    }
    :retain => map.retain((key, _) => key < few)
    :intersection => map = map.intersection(numbers(few))
    :clear => map.clear()
    :close => for cursor in cursors.split_off(min(few, cursors.size)) { map.close(cursor) }
    :step_away => for cursor in cursors[min(few, cursors.size)..] { map.advance(cursor) }
  }
}

// Makes a map with the same entries and cursors, which has never had any others.
fn rebuilt(map: Numbers, cursors: [Cursor]) -> Numbers {
  var fresh = Numbers.of_pairs(map.pairs())
  for cursor in cursors {
    _ = if map.key_at(cursor) is some(key) { fresh.cursor_at(key) } else { fresh.cursor_at_end() }
  }

  fresh
}

// A table may keep room for four times what it holds, and twice that once it's rounded up.
fn expect_no_cost_of_history(map: Numbers, cursors: [Cursor]) {
  expect snapshot_bytes(map) <= 8 * snapshot_bytes(rebuilt(map, cursors)) + small_map_bytes
}

test "a snapshot costs about the same whatever the map's history" (phases: [Phase; 6]) {
  var map = numbers(many), cursors = List<Cursor>()
  for phase in phases {
    run(edit map, edit cursors, phase)
    expect_no_cost_of_history(map, cursors)
  }
}

test "a crowd of cursors that leaves one on each entry leaves nothing else" {
  var map = numbers(500)
  cursors = List.filled_by(500, _ => map.cursor_at_start())
  for staying in 1..cursors.size {
    for cursor in cursors[staying..] { map.advance(cursor) }
  }

  expect_no_cost_of_history(map, cursors)
}

// A copy has no spare room in its lists, so a snapshot doesn't show what the map itself holds. The
// runtime counts that to the byte, but only for work that has a memory limit.
fn with_memory_counted<E: Copy>(work: concurrent fn() fails E) {
  tasks.isolated(limits: tasks.Limits { memory: 256 << 20 }, work)
}

fn memory_left() -> Int {
  runtime.read(:memory_left) else panic("memory isn't being counted")
}

// How many bytes a map holds, going by what's freed when it's dropped.
fn held_bytes(take map: Numbers) -> Int {
  var maps = List<Numbers>()
  maps.push(map)
  before = memory_left()
  maps.pop()
  memory_left() - before
}

test "a map doesn't keep the room of entries that were removed" {
  with_memory_counted(() => {
    expect held_bytes(numbers(10_000)) >= 10_000 * 16  // The count sees the keys and the values.
    expect held_bytes(numbers(10_000).intersection(numbers(1))) <= small_map_bytes
  })
}

test "a map holds about the same whatever its history" (phases: [Phase; 4]) {
  with_memory_counted(() => {
    var map = numbers(many), cursors = List<Cursor>()
    for phase in phases { run(edit map, edit cursors, phase) }
    fresh_bytes = held_bytes(rebuilt(map, cursors))
    expect held_bytes(take map) <= 8 * fresh_bytes + small_map_bytes
  })
}

type Node = number(Int) | table(Frozen<OrderedMap<Text, Node>>)

Node is Json

// How many bytes it takes to save a large table that's inside `depth` others.
fn saving_bytes(depth: Size) -> Int {
  entries = List.filled_by(many, number => ("{number}", Node.number(number)))
  var node = Node.table(Frozen.of(OrderedMap.of_pairs(entries)))
  for _ in 0..depth {
    node = Node.table(Frozen.of(OrderedMap.of_pairs([("inner", node)])))
  }

  sim.bytes_allocated(() => { _ = json.encode_deep(node) })
}

test "a frozen inner map isn't copied again for each level that's saved" {
  expect saving_bytes(50) <= 2 * saving_bytes(0)
}
