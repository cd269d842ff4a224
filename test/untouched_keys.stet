// Makes random edits, steps, undos and redos around keys that none of them names. Fails if that
// takes much longer with huge keys than with short ones, as it would if one was copied or hashed.

import ordered { Cursor, OrderedMap, UndoableMap }
import random
import tasks

type Draft = UndoableMap<Text, Int>

type Action =
  | put
  | update
  | fill
  | insert_at
  | insert_after
  | rename
  | move_after
  | move_to_front
  | move_to_back
  | remove
  | retain
  | advance
  | retreat
  | end_step
  | cancel_step
  | undo
  | redo

// The edited keys are the numbers below `count`. Only the others have negative values.
fn act(edit draft: Draft, cursor: Cursor, edit rng: random.Rng, count: Size) {
  (key, other) = ("{rng.below(count)}", "{rng.below(count)}")
  match Action.all[rng.below(Action.all.size)] {
    :put => draft.put(key, 0)
    :update => draft.update(key, value => { value += 1 })
    :fill => for number in 0..count { draft.put("{number}", 0) }
    :insert_at => draft.insert_at(cursor, key, 0)
    :insert_after => draft.insert_after(other, key, 0)
    :rename => draft.rename(key, other)
    :move_after => draft.move_after(other, key)
    :move_to_front => draft.move_to_front(key)
    :move_to_back => draft.move_to_back(key)
    :remove => draft.remove(key)
    :retain => draft.retain((_, value) => value < 0)
    :advance => draft.advance(cursor)
    :retreat => draft.retreat(cursor)
    :end_step => draft.end_step()
    :cancel_step => draft.cancel_step()
    :undo => draft.undo()
    :redo => draft.redo()
  }
}

fn session_time(count: Size, untouched: Size, key_bytes: Size) -> Duration {
  entries = List.filled_by(untouched, number => ("x".repeat(key_bytes) + "{number}", -1))
  var draft = OrderedMap<Text, Int>.of_pairs(entries).with_history(5), rng = random.new(count)
  cursor = draft.cursor_at_start()
  start = Clock.monotonic()
  for _ in 0..100_000 {
    act(edit draft, cursor, edit rng, count) catch _ {}  // A refusal has to be cheap too.
  }

  Clock.monotonic() - start
}

fn main() -> u8 {
  limits = tasks.Limits { memory: 200_000_000, cpu: :total(20s) }

  // The larger counts make the map's tables grow and shrink.
  for (count, untouched) in [(3, 1), (3, 3), (12, 1), (50, 3)] {
    short = session_time(count, untouched, 1)
    huge = tasks.isolated(limits: limits, () => session_time(count, untouched, 16_000_000))
    Console.print("{count} keys took {short} beside {untouched} short, and {huge} beside huge")
    if huge > short * 3 + 1s { return 1 }
  }

  0
}
