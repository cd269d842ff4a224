// A map's memory goes by what it holds now, and not by the most that it has ever held.

import ordered { Cursor }
import sim
import ./memory_helpers { Numbers, held_bytes, many, numbers, small_map_bytes, with_memory_counted }

// How many bytes a snapshot takes.
fn snapshot_bytes(map: Numbers) -> Int {
  var snapshots = List<Numbers>()
  snapshots.reserve(1)
  sim.bytes_allocated(() => snapshots.push(copy map))
}

test "a snapshot doesn't pay for entries that were removed" {
  var map = numbers(10_000)
  map.retain((key, _) => key == 0)
  expect snapshot_bytes(map) <= small_map_bytes
}

test "a snapshot doesn't pay for cursors that were closed" {
  var map = numbers(1)
  cursors = List.filled_by(10_000, _ => map.cursor_at_start())
  for cursor in cursors[each(0, 1)..] { map.close(cursor) }
  expect snapshot_bytes(map) <= small_map_bytes
}

// `fill` and the two `open`s add a great many. The rest leave only `few` where there were more.
type Action =
  | fill
  | open_together
  | open_apart
  | remove
  | pop
  | remove_at
  | retain
  | intersection
  | clear
  | close
  | step_away

type Few = Int where 0 <= it <= 20

data Phase { action: Action, few: Few }

fn run(edit map: Numbers, edit cursors: List<Cursor>, phase: Phase) {
  Phase { action, few } = phase
  match action {
    :fill => map.put_all(numbers(many))
    :open_together => for _ in 0..many { cursors.push(map.cursor_at_start()) }
    :open_apart => for key in map.keys() {
      if map.cursor_at(key) is some(cursor) { cursors.push(cursor) }
    }
    :remove => for key in few..many { map.remove(key) }
    :pop => while map.size() > few { map.pop_last() }
    :remove_at => {
      cursor = map.cursor_at_start()
      while map.size() > few { map.remove_at(cursor) }
      map.close(cursor)
    }
    :retain => map.retain((key, _) => key < few)
    :intersection => map = map.intersection(numbers(few))
    :clear => map.clear()
    :close => for cursor in cursors.split_off(min(few, cursors.size)) { map.close(cursor) }
    :step_away => for cursor in cursors[min(few, cursors.size)..] { map.advance(cursor) }
  }
}

// Makes a map with the same entries and cursors, which has never had any others.
fn rebuilt(map: Numbers, cursors: [Cursor]) -> Numbers {
  var fresh = Numbers.of_pairs(map.pairs())
  for cursor in cursors {
    _ = if map.key_at(cursor) is some(key) { fresh.cursor_at(key) } else { fresh.cursor_at_end() }
  }

  fresh
}

// A table may keep room for four times what it holds, and twice that once it's rounded up.
fn expect_costs_about_as_if_rebuilt(map: Numbers, cursors: [Cursor]) {
  expect snapshot_bytes(map) <= 8 * snapshot_bytes(rebuilt(map, cursors)) + small_map_bytes
}

test "a snapshot costs about the same however the map has grown and shrunk" (phases: [Phase; 6]) {
  var map = numbers(many), cursors = List<Cursor>()
  for phase in phases {
    run(edit map, edit cursors, phase)
    expect_costs_about_as_if_rebuilt(map, cursors)
  }
}

test "a crowd of cursors that leaves one on each entry leaves nothing else" {
  var map = numbers(500)
  cursors = List.filled_by(500, _ => map.cursor_at_start())
  for staying in 1..cursors.size {
    for cursor in cursors[staying..] { map.advance(cursor) }
  }

  expect_costs_about_as_if_rebuilt(map, cursors)
}

// A copy has no spare room in its lists, so a snapshot doesn't show what the map itself holds.
test "a map doesn't keep the room of entries that were removed" {
  with_memory_counted(() => {
    expect held_bytes(numbers(10_000)) >= 10_000 * 16  // The count sees the keys and the values.
    expect held_bytes(numbers(10_000).intersection(numbers(1))) <= small_map_bytes
  })
}

test "a map holds about the same however it has grown and shrunk" (phases: [Phase; 4]) {
  with_memory_counted(() => {
    var map = numbers(many), cursors = List<Cursor>()
    for phase in phases { run(edit map, edit cursors, phase) }
    fresh_bytes = held_bytes(rebuilt(map, cursors))
    expect held_bytes(take map) <= 8 * fresh_bytes + small_map_bytes
  })
}
