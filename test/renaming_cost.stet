// Renames keys by random rules, with one huge key among them. Fails if that takes much longer than
// with a short one, as it would if the huge key was paid for more than a few times.

import ordered { OrderedMap }
import random
import tasks

const size = 4000

// What a rule does with the key.
type Fate = kept | passed_on | dropped | introduced

// Gives the keys from before and after. Shuffling makes cycles, and the spare names make chains.
fn renaming(key: Text, fate: Fate, seed: Int) -> (List<Text>, List<Text>) {
  var rng = random.new(seed), before = List.filled_by(size, number => "{number}")
  var after = List.filled_by(size + seed % 2 * 3, number => "{number}")
  rng.shuffle(edit after)
  after.truncate(size)
  at = [0, size / 2, size - 1][seed % 3]
  if fate is not :introduced { before[at] = key }
  if fate is not :dropped {
    after[if fate is :kept { at } else { rng.below(size) }] = key
  }

  (before, after)
}

fn next_of(keys: [Text], edit calls: Int) -> Text {
  calls += 1
  keys[(calls - 1) % size]
}

fn renaming_time(key_bytes: Size, fate: Fate, seed: Int) -> Duration {
  (before, after) = renaming("x".repeat(key_bytes), fate, seed)
  var map = OrderedMap<Text, Int>.of_pairs(before.map(key => (key, 0)))
  var draft = (copy map).with_history(1), calls = 0
  start = Clock.monotonic()
  map.rename_keys(_ => next_of(after, edit calls))
  draft.rename_keys(_ => next_of(after, edit calls))

  // Undo and redo mustn't pay at all for a key that was kept.
  for _ in 0..if fate is :kept { 100 } else { 1 } {
    draft.undo()
    draft.redo()
  }

  elapsed = Clock.monotonic() - start
  is_renamed = map.keys() == after and draft.map == map
  if not (is_renamed and draft.undo() and draft.keys() == before) { panic("a key is wrong") }
  elapsed
}

fn main() -> u8 {
  limits = tasks.Limits { memory: 1_000_000_000, cpu: :total(20s) }
  for fate in Fate.all {
    for seed in 0..6 {
      short = renaming_time(1, fate, seed)
      huge = tasks.isolated(limits: limits, () => renaming_time(8_000_000, fate, seed))
      Console.print("with a key that's {fate}, it took {short} if short, and {huge} if huge")
      if huge > short * 3 + 1s { return 1 }
    }
  }

  0
}
