// Makes 100,000 steps of one move each in a map of a million keys, undoes them all and redoes them
// all. Fails if that takes 5 seconds or more, or gives the wrong order.

import ordered { OrderedMap }

const steps = 100_000

fn main() -> u8 {
  original = OrderedMap<Int, Int>.of_pairs(List.filled_by(1_000_000, key => (key, key)))
  var draft = (copy original).with_history(steps), moved = copy original
  for step in 1..=steps { moved.move_to_front(step * 7919 % 1_000_000) }

  start = Clock.monotonic()
  for step in 1..=steps {
    draft.move_to_front(step * 7919 % 1_000_000)
    draft.end_step()
  }

  for _ in 0..steps { draft.undo() }
  is_undone = draft.map == original
  for _ in 0..steps { draft.redo() }
  elapsed = Clock.monotonic() - start

  Console.print("the steps took {elapsed}")
  if is_undone and draft.map == moved and elapsed < 5s { 0 } else { 1 }
}
