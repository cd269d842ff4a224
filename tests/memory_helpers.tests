// What map_memory.tests and history_memory.tests measure with.

import ordered { OrderedMap }
import runtime
import tasks

pub type Numbers = OrderedMap<Int, Int>

pub fn numbers(size: Size) -> Numbers { Numbers.of_pairs(List.filled_by(size, key => (key, key))) }

// This is enough entries or cursors for what they leave behind to be noticed.
pub const many = 1000

// This is ample for a map with one entry and one cursor.
pub const small_map_bytes = 4096

// The runtime counts memory to the byte, but only for work that has a memory limit.
pub fn with_memory_counted<E: Copy>(work: concurrent fn() fails E) {
  tasks.isolated(limits: tasks.Limits { memory: 256 << 20 }, work)
}

pub fn memory_left() -> Int {
  runtime.read(:memory_left) else panic("memory isn't being counted")
}

// How many bytes a map holds, going by what's freed when it's dropped.
pub fn held_bytes<T: Owned>(take map: T) -> Int {
  var maps = List<T>()
  maps.push(map)
  before = memory_left()
  _ = maps.pop()
  memory_left() - before
}
