// A map's memory goes by what it holds now, and not by the most that it has ever held.

import ordered { OrderedMap }
import sim

type Numbers = OrderedMap<Int, Int>

fn numbers(size: Size) -> Numbers { Numbers.of_pairs(List.filled_by(size, key => (key, key))) }

// How many bytes a snapshot for undo takes.
fn snapshot_bytes(map: Numbers) -> Int {
  var history = List<Numbers>()
  history.reserve(1)
  sim.bytes_allocated(() => history.push(copy map))
}

// This is ample for a map with one entry and one cursor.
const small_map_bytes = 4096

test "a snapshot doesn't pay for entries that were removed" {
  var map = numbers(10_000)
  map.retain((key, _) => key == 0)
  expect snapshot_bytes(map) <= small_map_bytes
}

test "a snapshot doesn't pay for cursors that were closed" {
  var map = numbers(1)
  cursors = List.filled_by(10_000, _ => map.cursor_at_start())
  for cursor in cursors[each(0, 1)..] { map.close(cursor) }
  expect snapshot_bytes(map) <= small_map_bytes
}
