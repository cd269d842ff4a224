// Keeps 100 intersections of a large map, which have one entry each. Fails if together they hold
// 1 MB or more.

import ordered { OrderedMap }
import runtime
import tasks

type Numbers = OrderedMap<Int, Int>

fn memory_left() -> Int {
  runtime.read(:memory_left) else panic("memory isn't being counted")
}

fn bytes_held_by_intersections(large: Numbers) -> Int {
  before = memory_left()
  results = List.filled_by(100, key => large.intersection(Numbers.of_pairs([(key, 0)])))
  held = before - memory_left()
  for key, result in results {
    if result.pairs() != [(key, key)] { panic("an intersection is wrong") }
  }

  held
}

fn main() -> u8 {
  large = Numbers.of_pairs(List.filled_by(200_000, key => (key, key)))

  // The runtime only counts the memory of work that has a limit.
  held = tasks.isolated(
    limits: tasks.Limits { memory: 4 << 30 },
    () => bytes_held_by_intersections(large),
  )
  Console.print("the intersections hold {held} bytes")
  if 0 < held < 1_000_000 { 0 } else { 1 }
}
