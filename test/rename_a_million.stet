// Renames a million keys by a rule. Fails if that takes 5 seconds or more, or gives a wrong entry.

import ordered { OrderedMap }

const size = 1_000_000

fn main() -> u8 {
  var map = OrderedMap<Int, Int>.of_pairs(List.filled_by(size, key => (key, key)))
  start = Clock.monotonic()
  changed = map.rename_keys(key => key + size)
  elapsed = Clock.monotonic() - start

  Console.print("renaming took {elapsed}")
  is_renamed = map.pairs() == List.filled_by(size, value => (value + size, value))
  if changed == size and is_renamed and elapsed < 5s { 0 } else { 1 }
}
