// Combining two maps. Each result is the left map after some edits, so it has that map's cursors.

part of ordered

// Puts each of `other`'s entries in turn. This is `union`, in place.
pub fn OrderedMap.put_all<K: Key + Copy, V: Copy>(edit self, other: OrderedMap<K, V>) {
  from other
  claim @is_union(old self, other)

  for done, slot in other.chain.slots() {
    invariant @order == old @order + other.order[..done].filter(key => not (old @order).has(key))
    invariant every key: K {
      identical(
        @get(key),
        if other.rank(key) < done { other.get(key) } else { (old self).get(key) },
      )
    }

    invariant @keeps_cursors(old self)

    spec next = other.order[done]
    prove other.slot_keys.key_at(slot) == next and other.rank(next) == done
    prove other.order[..done + 1] == other.order[..done] + [next]
    prove identical(@get(next), (old self).get(next))
    prove (old @order).has(next) == ((old self).rank(next) < old @order.size)
    prove @has(next) == (old @order).has(next)
    @put(other.slot_keys.key_at(slot), other.slot_values[slot])
  }
}

// Returns this map's keys in their order, and then `other`'s new keys in theirs. A key that's in
// both gets `other`'s value.
pub fn OrderedMap.union<K: Key + Copy, V: Copy>(
  take self,
  other: OrderedMap<K, V>,
) -> OrderedMap<K, V> {
  claim result.is_union(old self, other)

  @put_all(other)
  self
}

// Like `union`, but a key that's in both gets `combine(key, this map's value, other's value)`. If
// that fails there's no result, and a map that the caller still holds is as it was.
pub fn OrderedMap.union_with<K: Key + Copy, V: Copy + Owned, E>(
  take self,
  other: OrderedMap<K, V>,
  combine: fn(K, V, V) -> V fails E,
) -> OrderedMap<K, V> fails E {
  spec was = old self
  claim if succeeds { result.has_union_order(was, other) }
  claim if succeeds {
    every key: K {
      if was.get(key) is some(ours) and other.get(key) is some(theirs) {
        combine(key, ours, theirs) returns combined and identical(result.get(key), some(combined))
      } else {
        identical(result.get(key), if other.has(key) { other.get(key) } else { was.get(key) })
      }
    }
  }

  for entry in other.iter() {
    invariant identical(_rest.source, other) and not _rest.is_reversed
    invariant @order
      == was.order + other.order[.._rest.rank()].filter(key => not was.order.has(key))
    invariant @keeps_cursors(was)
    invariant every key: K {
      if other.rank(key) >= _rest.rank() {
        identical(@get(key), was.get(key))
      } else if was.get(key) is some(ours) and other.get(key) is some(theirs) {
        combine(key, ours, theirs) returns combined and identical(@get(key), some(combined))
      } else {
        identical(@get(key), other.get(key))
      }
    }

    spec done = other.rank(entry.key)
    prove other.order[..done + 1] == other.order[..done] + [other.order[done]]
    prove identical(@get(entry.key), was.get(entry.key))
    prove was.order.has(entry.key) == (was.rank(entry.key) < was.order.size)
    prove @has(entry.key) == was.order.has(entry.key)
    if edit @get(entry.key) is some(value) {
      value = combine(entry.key, value, entry.value)
    } else {
      @put(entry.key, entry.value)
    }
  }

  self
}

// Returns this map's entries whose keys `other` has too, in this map's order.
pub fn OrderedMap.intersection<K: Key + Copy, V, W>(
  take self,
  other: OrderedMap<K, W>,
) -> OrderedMap<K, V> {
  claim result.is_trimmed(old self)
  claim every key: K { result.has(key) == ((old self).has(key) and other.has(key)) }

  @retain((key, _) => other.has(key))
  self
}

// Returns this map's entries whose keys `other` lacks, in this map's order.
pub fn OrderedMap.difference<K: Key + Copy, V, W>(
  take self,
  other: OrderedMap<K, W>,
) -> OrderedMap<K, V> {
  claim result.is_trimmed(old self)
  claim every key: K {
    result.has(key) == ((old self).has(key) and not other.has(key))
  }

  @retain((key, _) => not other.has(key))
  self
}

// For claims: whether this map is the union of those two.
pub spec fn OrderedMap.is_union(self, left: OrderedMap<K, V>, right: OrderedMap<K, V>) -> Bool {
  @has_union_order(left, right) and every key: K {
    identical(@get(key), if right.has(key) { right.get(key) } else { left.get(key) })
  }
}

// For claims: whether this map has the keys, the order and the cursors of those two maps' union.
pub spec fn OrderedMap.has_union_order(
  self,
  left: OrderedMap<K, V>,
  right: OrderedMap<K, V>,
) -> Bool {
  @order == left.order + right.order.filter(key => not left.order.has(key)) and @keeps_cursors(left)
}
