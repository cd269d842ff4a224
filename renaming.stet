// Renaming all of a map's keys by a rule.

part of ordered

// Gives each entry the key that `rule` returns for its own, and returns how many keys changed.
// Entries keep their places, their values and their cursors. `rule` is called once for each entry,
// in order, before any key changes, so one entry can take a key that another gives up.
//
// This fails if `rule` does, or else if two entries would have the same key, and then changes
// nothing.
pub fn OrderedMap.rename_keys<K: Key + Copy, V, E>(
  edit self,
  rule: fn(take K) -> K fails E,
) -> ignorable Size fails E | Refusal {
  (new_keys, changed) = plan_renaming(@keys(), rule)
  for rank, slot in @chain.slots() {
    if @slot_keys.key_at(slot) == new_keys[rank] { continue }
    @trade_key(copy @slot_keys.key_at(slot), new_keys[rank])
  }

  changed
}

// Returns the keys that `rule` gives for these, and how many of them are changes. `rule` takes its
// key, since otherwise its result might borrow from that, and a Str couldn't be a key.
fn plan_renaming<K: Key + Copy, E>(
  take keys: List<K>,
  rule: fn(take K) -> K fails E,
) -> (List<K>, Size) fails E | Refusal {
  var new_keys = List<K>(), changed: Size = 0
  for key in keys {
    new_key = rule(key)
    if new_key != key { changed += 1 }
    new_keys.push(new_key)
  }

  if Set.of(new_keys).size < new_keys.size { fail Refusal.duplicate_key }
  (new_keys, changed)
}

// Gives `key`'s entry a new key. If another entry has that one, it gets `key` in exchange, so even
// a cycle of renames can be made one at a time, with no spare key.
fn OrderedMap.trade_key<K: Key + Copy, V>(edit self, key: K, take new_key: K) {
  slot = @known_slot(key)
  @order = proof_only(@order.map(other => traded(other, key, new_key)))
  if @slot_of(new_key) is some(holder) {
    swap_positions(edit @slot_keys, min(slot, holder), max(slot, holder))
  } else {
    @slot_keys.put(new_key)
    @slot_keys.swap_remove(key)
  }
}

// What a key becomes when `a` and `b` are traded.
spec fn traded<K: Key>(key: K, a: K, b: K) -> K {
  if key == a { b } else if key == b { a } else { key }
}

// A Set can only swap a key with its last one, so this goes by way of that.
fn swap_positions<K: Key + Copy>(edit keys: Set<K>, low: Slot, high: Slot) {
  require low <= high < keys.size

  if low == high { return }
  swap_with_last(edit keys, high)
  swap_with_last(edit keys, low)
  swap_with_last(edit keys, high)
}

fn swap_with_last<K: Key + Copy>(edit keys: Set<K>, position: Slot) {
  require position < keys.size

  key: K = copy keys.key_at(position)
  keys.swap_remove(key)
  keys.put(key)
}
