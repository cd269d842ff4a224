// Edits 100,000 lines in a map that has one long key. Fails if a job gives a wrong entry, or takes
// 100 MB or 3 seconds.

import ordered { OrderedMap, UndoableMap }
import tasks

type Pairs = List<(Text, Int)>
type Draft = UndoableMap<Text, Int>

const size = 100_000

fn lines() -> Pairs { List.filled_by(size, number => ("line.{number}", number)) }

fn long_entry(bytes: Size) -> Pairs { [("x".repeat(bytes), -1)] }

// Runs a job that returns whether its answers were right.
fn limited<E: Copy>(name: Str, job: concurrent fn() -> Bool fails E) {
  Console.print(name)
  limits = tasks.Limits { memory: 100_000_000, cpu: :total(3s) }
  if not tasks.isolated(limits: limits, job) { panic("a job gave a wrong answer") }
}

// Whether some edits make one step between these entries, which can be undone and redone.
fn is_step<E>(before: Pairs, after: Pairs, edits: fn(edit Draft) fails E) -> Bool {
  var draft = OrderedMap.of_pairs(before).with_history(100)
  edits(edit draft)
  is_made = draft.pairs() == after
  is_undone = draft.undo() and draft.pairs() == before
  is_made and is_undone and draft.redo() and draft.pairs() == after
}

fn edit_beside_it() {
  long = long_entry(35_000)
  limited("remove the lines, last to first", () => is_step(lines() + long, long, draft => {
    for number in reverse 0..size { draft.remove("line.{number}") }
  }))

  limited("backspace over them", () => is_step(lines() + long, long, draft => {
    cursor = draft.cursor_at_end()
    draft.retreat(cursor)
    while draft.retreat(cursor) { draft.remove_at(cursor) }
  }))

  limited("move each to the front", () => is_step(lines() + long, lines() + long, draft => {
    for number in reverse 0..size { draft.move_to_front("line.{number}") }
  }))

  limited("paste them", () => is_step(long, lines() + long, draft => {
    cursor = draft.cursor_at_start()
    for (key, value) in lines() { draft.insert_at(cursor, key, value) }
  }))

  limited("remove the last line and undo, over and over", () => {
    entries = lines() + long_entry(1_000_000)
    var draft = OrderedMap.of_pairs(entries).with_history(100)
    for _ in 0..size {
      if draft.remove("line.99999") is none or not draft.undo() { return false }
    }

    draft.pairs() == entries and not draft.is_modified()
  })
}

fn next_line(key: Str) -> Text? {
  number = try key.strip_prefix("line.")?.to_int()
  "line.{number + 1}"
}

fn rename_around_it() {
  renamed: Pairs = List.filled_by(size, number => ("line.{number + 1}", number))
  last = long_entry(1_000_000)
  limited("renumber the lines", () => {
    var map = OrderedMap.of_pairs(lines() + last)
    map.rename_keys(key => next_line(key) else key) == size and map.pairs() == renamed + last
  })

  limited("renumber them with a history", () => is_step(lines() + last, renamed + last, draft => {
    if draft.rename_keys(key => next_line(key) else key) != size { panic("the count is wrong") }
  }))

  first: Pairs = [("line.0", -1)]
  limited(
    "make it the first line",
    () => is_step(long_entry(35_000) + lines(), first + renamed, draft => {
      if draft.rename_keys(key => next_line(key) else "line.0") != size + 1 {
        panic("the count is wrong")
      }
    }),
  )
}

fn main() {
  edit_beside_it()
  rename_around_it()
}
