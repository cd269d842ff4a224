// Renaming all of a map's keys by a rule.

part of ordered

// Gives each entry the key that `rule` returns for its own, and returns how many keys changed.
// Entries keep their places, their values and their cursors. `rule` is called once for each entry,
// in order, before any key changes, so one entry can take a key that another gives up.
//
// This fails if `rule` does, or else if two entries would have the same key, and then changes
// nothing.
pub fn OrderedMap.rename_keys<K: Key + Copy, V, E>(
  edit self,
  rule: fn(take K) -> K fails E,
) -> ignorable Size fails E | Refusal {
  spec was = old self
  claim succeeds == can_rename(was.keys(), rule)
  claim if fails { identical(self, was) }
  claim if succeeds {
    is_renaming(was.keys(), @keys(), rule) and @differs_only_in_keys(was)
  }

  claim if succeeds { result == count_changes(was.order, @order) }

  (new_keys, changed) = plan_renaming(@keys(), rule)
  for rank, slot in @chain.slots() {
    invariant @keeps_slots(was)
    invariant every earlier in 0..rank { @order[earlier] == new_keys[earlier] }

    if @slot_keys.key_at(slot) == new_keys[rank] { continue }
    @trade_key(copy @slot_keys.key_at(slot), new_keys[rank])
  }

  changed
}

// For claims: whether `rule` gives each of these keys a new one, and no two of them the same.
pub spec fn can_rename<K: Key + Copy, E>(keys: [K], rule: fn(take K) -> K fails E) -> Bool {
  every rank, key in keys {
    rule(key) returns new_key
      and every earlier in 0..rank { rule(keys[earlier]) returns other and other != new_key }
  }
}

// For claims: whether `new_keys` are what `rule` gives for `keys`, one for one.
pub spec fn is_renaming<K: Key + Copy, E>(
  keys: [K],
  new_keys: [K],
  rule: fn(take K) -> K fails E,
) -> Bool {
  new_keys.size == keys.size
    and every rank, key in keys { rule(key) returns new_key and new_keys[rank] == new_key }
}

// For claims: at how many of the first list's indexes the second has another key.
pub spec fn count_changes<K: Exact + Equal>(keys: [K], new_keys: [K]) -> Int {
  range_list(0, keys.size).count(rank => new_keys.get(rank) != keys.get(rank))
}

// For claims: whether each place in the order has the value and the cursors that it had in `was`.
pub spec fn OrderedMap.differs_only_in_keys(self, was: OrderedMap<K, V>) -> Bool {
  @size() == was.size()
    and (every rank, key in @order { identical(@get(key), was.get(was.order[rank])) })
    and every cursor: Cursor {
      @is_open(cursor) == was.is_open(cursor) and @cursor_rank(cursor) == was.cursor_rank(cursor)
    }
}

// Returns the keys that `rule` gives for these, and how many of them are changes. `rule` takes its
// key, since otherwise its result might borrow from that, and a Str couldn't be a key.
fn plan_renaming<K: Key + Copy, E>(
  take keys: List<K>,
  rule: fn(take K) -> K fails E,
) -> (List<K>, Size) fails E | Refusal {
  spec given = old keys
  claim succeeds == can_rename(given, rule)
  claim if succeeds {
    is_renaming(given, result.0, rule) and result.0.all_distinct(key => key)
  }

  claim if succeeds { result.1 == count_changes(given, result.0) }

  var new_keys = List<K>(), changed: Size = 0
  for done, key in keys {
    invariant is_renaming(keys[..done], new_keys, rule)
    invariant changed == count_changes(keys[..done], new_keys)

    new_key = rule(key)
    if new_key != key { changed += 1 }
    new_keys.push(new_key)
  }

  if Set.of(new_keys).size < new_keys.size { fail Refusal.duplicate_key }
  (new_keys, changed)
}

// Gives `key`'s entry a new key. If another entry has that one, it gets `key` in exchange, so even
// a cycle of renames can be made one at a time, with no spare key.
fn OrderedMap.trade_key<K: Key + Copy, V>(edit self, key: K, take new_key: K) {
  spec was = old self
  claim @has_traded(was, key, old new_key)

  slot = @known_slot(key)
  spec renamed = @order.with_item_at(@rank(key), new_key)
  if @slot_of(new_key) is some(holder) {
    @order = proof_only(renamed.with_item_at(@rank(new_key), key))
    swap_positions(edit @slot_keys, min(slot, holder), max(slot, holder))
  } else {
    @order = proof_only(renamed)
    @slot_keys.put(new_key)
    @slot_keys.swap_remove(key)
  }
}

// Whether each slot has the value, the place and the cursors that it had in `was`.
spec fn OrderedMap.keeps_slots(self, was: OrderedMap<K, V>) -> Bool {
  identical((@slot_values, @chain, @cursors), (was.slot_values, was.chain, was.cursors))
}

// Whether `new_key` is where `key` was in the order, and `key` is wherever `new_key` was.
spec fn OrderedMap.has_traded(self, was: OrderedMap<K, V>, key: K, new_key: K) -> Bool {
  was.has(key) and @keeps_slots(was) and every rank, now in @order {
    now
      == if rank == was.rank(key) {
        new_key
      } else if rank == was.rank(new_key) {
        key
      } else {
        was.order[rank]
      }
  }
}

// A Set can only swap a key with its last one, so this goes by way of that.
fn swap_positions<K: Key + Copy>(edit keys: Set<K>, low: Slot, high: Slot) {
  require low <= high < keys.size
  claim is_swapped(old keys, keys, low, high)

  if low == high { return }
  swap_with_last(edit keys, high)
  swap_with_last(edit keys, low)
  swap_with_last(edit keys, high)
}

fn swap_with_last<K: Key + Copy>(edit keys: Set<K>, position: Slot) {
  require position < keys.size
  claim is_swapped(old keys, keys, position, keys.size - 1)

  key: K = copy keys.key_at(position)
  keys.swap_remove(key)
  keys.put(key)
}

// Whether `now` is `was` with the keys at two positions swapped.
spec fn is_swapped<K: Key>(was: Set<K>, now: Set<K>, a: Int, b: Int) -> Bool {
  now.size == was.size and 0 <= a < was.size and 0 <= b < was.size and every at in 0..now.size {
    now.key_at(at) == was.key_at(if at == a { b } else if at == b { a } else { at })
  }
}
