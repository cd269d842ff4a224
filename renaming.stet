// Renaming all of a map's keys by a rule.

part of ordered

// Gives each entry the key that `rule` returns for its own, and returns how many keys changed.
// Entries keep their places, their values and their cursors. `rule` is called once for each entry,
// in order, before any key changes, so one entry can take a key that another gives up.
//
// This fails if `rule` does, or else if two entries would have the same key, and then changes
// nothing.
pub fn OrderedMap.rename_keys<K: Key + Copy, V, E>(
  edit self,
  rule: fn(take K) -> K fails E,
) -> ignorable Size fails E | Refusal {
  spec was = old self
  claim succeeds == can_rename(was.keys(), rule)
  claim if fails { identical(self, was) }
  claim if succeeds {
    is_renaming(was.keys(), @keys(), rule) and @differs_only_in_keys(was)
  }

  claim if succeeds { result == count_changes(was.order, @order) }

  (new_keys, changed) = plan_renaming(@keys(), @chain, rule)
  @order = proof_only(in_order(new_keys, @chain))
  @slot_keys = new_keys
  changed
}

// For claims: whether `rule` gives each of these keys a new one, and no two of them the same.
pub spec fn can_rename<K: Key + Copy, E>(keys: [K], rule: fn(take K) -> K fails E) -> Bool {
  every rank, key in keys {
    rule(key) returns new_key
      and every earlier in 0..rank { rule(keys[earlier]) returns other and other != new_key }
  }
}

// For claims: whether `new_keys` are what `rule` gives for `keys`, one for one.
pub spec fn is_renaming<K: Key + Copy, E>(
  keys: [K],
  new_keys: [K],
  rule: fn(take K) -> K fails E,
) -> Bool {
  new_keys.size == keys.size
    and every rank, key in keys { rule(key) returns new_key and new_keys[rank] == new_key }
}

// For claims: at how many of the first list's indexes the second has another key.
pub spec fn count_changes<K: Exact + Equal>(keys: [K], new_keys: [K]) -> Int {
  range_list(0, keys.size).count(rank => new_keys.get(rank) != keys.get(rank))
}

// For claims: whether each place in the order has the value and the cursors that it had in `was`.
pub spec fn OrderedMap.differs_only_in_keys(self, was: OrderedMap<K, V>) -> Bool {
  @size() == was.size()
    and (every rank, key in @order { identical(@get(key), was.get(was.order[rank])) })
    and every cursor: Cursor {
      @is_open(cursor) == was.is_open(cursor) and @cursor_rank(cursor) == was.cursor_rank(cursor)
    }
}

// Returns the key that `rule` gives for each slot, and how many of those are changes. `keys` are in
// the chain's order.
fn plan_renaming<K: Key + Copy, E>(
  take keys: List<K>,
  chain: Chain,
  rule: fn(take K) -> K fails E,
) -> (Set<K>, Size) fails E | Refusal {
  from keys, rule
  proved require chain.order.size == keys.size
  spec given = old keys
  claim succeeds == can_rename(given, rule)
  claim if succeeds {
    result.0.size == given.size and is_renaming(given, in_order(result.0, chain), rule)
  }

  claim if succeeds { result.1 == count_changes(given, in_order(result.0, chain)) }

  (by_rank, changed) = apply_rule(keys, rule)
  var by_slot = Set<K>()
  by_slot.reserve(by_rank.size)
  for slot, rank in chain.slot_ranks() {
    invariant by_slot.size == slot
    invariant every earlier in 0..slot { by_slot.key_at(earlier) == by_rank[chain.ranks[earlier]] }

    if not by_slot.put(by_rank[rank]) { fail Refusal.duplicate_key }
  }

  (by_slot, changed)
}

// Returns the keys that `rule` gives for these, and how many of them are changes. `rule` takes its
// key, since otherwise its result might borrow from that, and a Str couldn't be a key.
fn apply_rule<K: Key + Copy, E>(
  take keys: List<K>,
  rule: fn(take K) -> K fails E,
) -> (List<K>, Size) fails E {
  spec given = old keys
  claim if fails { not can_rename(given, rule) }
  claim if succeeds { is_renaming(given, result.0, rule) }
  claim if succeeds { result.1 == count_changes(given, result.0) }

  var new_keys = List<K>(), changed: Size = 0
  for done, key in keys {
    invariant is_renaming(keys[..done], new_keys, rule)
    invariant changed == count_changes(keys[..done], new_keys)

    new_key = rule(key)
    if new_key != key { changed += 1 }
    new_keys.push(new_key)
  }

  (new_keys, changed)
}

spec fn in_order<K: Key>(slot_keys: Set<K>, chain: Chain) -> List<K> {
  require slot_keys.size == chain.order.size

  chain.order.map(slot => slot_keys.key_at(slot))
}

// Gives each of two entries the other's key. It's the entries that change slots, since a Set can
// only swap two keys by way of its last one, which may be long.
fn OrderedMap.trade_keys(edit self, a: Slot, b: Slot) {
  require a < @size() and b < @size()
  claim @has_traded(old self, a, b)

  @order = proof_only(swapped(@order, @chain.rank(a), @chain.rank(b)))
  @slot_values.swap(a, b)
  @chain.swap(a, b)
  spare = @slot_keys.size
  @cursors.move_all(a, spare)
  @cursors.move_all(b, a)
  @cursors.move_all(spare, b)
}

// Whether the keys in two slots have changed places in the order, and nothing else has.
spec fn OrderedMap.has_traded(self, was: OrderedMap<K, V>, a: Slot, b: Slot) -> Bool {
  identical(@slot_keys, was.slot_keys)
    and @chain.ranks == swapped(was.chain.ranks, a, b)
    and @differs_only_in_keys(was)
}
