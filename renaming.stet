// Renaming all of a map's keys by a rule.

part of ordered

// Gives each entry the key that `rule` returns for its own, and returns how many keys changed.
// Entries keep their places, their values and their cursors. `rule` is called once for each entry,
// in order, before any key changes, so one entry can take a key that another gives up.
//
// This fails if `rule` does, or else if two entries would have the same key, and then changes
// nothing.
pub fn OrderedMap.rename_keys<K: Key + Copy, V, E>(
  edit self,
  rule: fn(take K) -> K fails E,
) -> ignorable Size fails E | Refusal {
  spec was = old self
  claim succeeds == can_rename(was.keys(), rule)
  claim if fails { identical(self, was) }
  claim if succeeds {
    is_renaming(was.keys(), @keys(), rule) and @differs_only_in_keys(was)
  }

  claim if succeeds { result == count_changes(was.order, @order) }

  Renaming { slot_keys, changed, order } = plan_renaming(@keys(), @chain, rule)
  @slot_keys = slot_keys
  @order = order
  changed
}

// For claims: whether `rule` gives each of these keys a new one, and no two of them the same.
pub spec fn can_rename<K: Key + Copy, E>(keys: [K], rule: fn(take K) -> K fails E) -> Bool {
  every rank, key in keys {
    rule(key) returns new_key
      and every earlier in 0..rank { rule(keys[earlier]) returns other and other != new_key }
  }
}

// For claims: whether `new_keys` are what `rule` gives for `keys`, one for one.
pub spec fn is_renaming<K: Key + Copy, E>(
  keys: [K],
  new_keys: [K],
  rule: fn(take K) -> K fails E,
) -> Bool {
  new_keys.size == keys.size
    and every rank, key in keys { rule(key) returns new_key and new_keys[rank] == new_key }
}

// For claims: at how many of the first list's indexes the second has another key.
pub spec fn count_changes<K: Exact + Equal>(keys: [K], new_keys: [K]) -> Int {
  range_list(0, keys.size).count(rank => new_keys.get(rank) != keys.get(rank))
}

// For claims: whether each place in the order has the value and the cursors that it had in `was`.
pub spec fn OrderedMap.differs_only_in_keys(self, was: OrderedMap<K, V>) -> Bool {
  @size() == was.size()
    and (every rank, key in @order { identical(@get(key), was.get(was.order[rank])) })
    and every cursor: Cursor {
      @is_open(cursor) == was.is_open(cursor) and @cursor_rank(cursor) == was.cursor_rank(cursor)
    }
}

// What a map's fields would be after renaming, and how many of its keys would have changed.
type Renaming<K: Key> { slot_keys: Set<K>, order: ProofOnly<List<K>>, changed: Size }

// `keys` are in the chain's order.
fn plan_renaming<K: Key + Copy, E>(
  take keys: List<K>,
  chain: Chain,
  rule: fn(take K) -> K fails E,
) -> Renaming<K> fails E | Refusal {
  from keys, rule
  proved require chain.order.size == keys.size
  spec given = old keys
  claim succeeds == can_rename(given, rule)
  claim if succeeds {
    result.order.size == given.size
      and every rank, key in given { rule(key) returns new_key and result.order[rank] == new_key }
  }

  claim if succeeds { result.changed == count_changes(given, result.order) }
  claim if succeeds {
    result.slot_keys.size == given.size
      and every rank, slot in chain.order { result.slot_keys.key_at(slot) == result.order[rank] }
  }

  (by_rank, changed) = apply_rule(keys, rule)
  var by_slot = Set<K>()
  by_slot.reserve(by_rank.size)
  for slot, rank in chain.slot_ranks() {
    invariant by_slot.size == slot
    invariant every earlier in 0..slot { by_slot.key_at(earlier) == by_rank[chain.ranks[earlier]] }

    if not by_slot.put(by_rank[rank]) { fail Refusal.duplicate_key }
  }

  Renaming { slot_keys: by_slot, order: proof_only(by_rank), changed }
}

// Returns the keys that `rule` gives for these, and how many of them are changes. `rule` takes its
// key, since otherwise its result might borrow from that, and a Str couldn't be a key.
fn apply_rule<K: Key + Copy, E>(
  take keys: List<K>,
  rule: fn(take K) -> K fails E,
) -> (List<K>, Size) fails E {
  spec given = old keys
  claim succeeds == every key in given { rule(key) returns _ }
  claim if succeeds { is_renaming(given, result.0, rule) }
  claim if succeeds { result.1 == count_changes(given, result.0) }

  var new_keys = List<K>(), changed: Size = 0
  for done, key in keys {
    invariant is_renaming(keys[..done], new_keys, rule)
    invariant changed == count_changes(keys[..done], new_keys)

    new_key = rule(key)
    if new_key != key { changed += 1 }
    new_keys.push(new_key)
  }

  (new_keys, changed)
}
