// What the history's claims are worded with: a map as a plain list of pairs, and what each change
// makes of that. None of it is built. It shares no code with `apply`, which is proved against it.

part of ordered

// For claims: the keys with their values, in order. This is what `pairs` returns.
pub spec fn OrderedMap.contents(self) -> List<(K, V)> {
  opaque

  claim @holds(result)

  var pairs: List<(K, V)> = []
  for done, slot in @chain.order {
    invariant pairs.size == done and every index, pair in pairs {
      @order[index] == pair.0 and identical(@get(pair.0), some(pair.1))
    }

    pairs = pairs + [(@slot_keys.key_at(slot), @slot_values[slot])]
  }

  pairs
}

// For claims: whether two maps have exactly the same keys, values and order.
pub spec fn OrderedMap.has_entries_of(self, other: OrderedMap<K, V>) -> Bool {
  identical(@contents(), other.contents())
}

// For claims: whether no cursor has been opened, closed or forgotten since `was`.
pub spec fn OrderedMap.keeps_handles(self, was: OrderedMap<K, V>) -> Bool {
  @cursors.next_cursor >= was.cursors.next_cursor
    and every cursor: Cursor { @is_open(cursor) == was.is_open(cursor) }
}

// Whether a step's changes turn one map's entries into another's.
spec fn leads<K: Key, V>(step: Step<K, V>, start: OrderedMap<K, V>, end: OrderedMap<K, V>) -> Bool {
  identical(after_step(start.contents(), step), end.contents())
}

// What a step's changes make of some entries.
spec fn after_step<K: Key, V>(pairs: [(K, V)], step: [Change<K, V>]) -> [(K, V)] {
  decreases step.size

  last = step.last() else return pairs
  after_step(after_change(pairs, last), step[..step.size - 1])
}

// What a change makes of some entries.
spec fn after_change<K: Key, V>(pairs: [(K, V)], change: Change<K, V>) -> [(K, V)] {
  opaque

  match change {
    :insert(key, value, next) | :reinsert(key, value, next, _) => {
      at = index_of(pairs, key_of(next))
      pairs[..at] + [(key, value)] + pairs[at..]
    }
    :remove(key) => {
      at = index_of(pairs, key)
      if at < pairs.size { pairs.without(at) } else { pairs }
    }
    :set(key, value) => {
      at = index_of(pairs, key)
      if at < pairs.size { pairs.with_item_at(at, (key, value)) } else { pairs }
    }
    :rename(key, new_key) | :rename_back(key, new_key, _) => {
      at = index_of(pairs, key)
      if at < pairs.size { pairs.with_item_at(at, (new_key, pairs[at].1)) } else { pairs }
    }
    :trade(passed, key) => {
      (a, b) = (index_of(pairs, key_of(passed)), index_of(pairs, key))
      if a == pairs.size or b == pairs.size { return pairs }
      pairs.with_item_at(a, (pairs[b].0, pairs[a].1)).with_item_at(b, (pairs[a].0, pairs[b].1))
    }
    :move(key, next) => {
      at = index_of(pairs, key)
      if at == pairs.size { return pairs }
      target = landing(at, index_of(pairs, key_of(next)))
      pairs.without(at)[..target] + [pairs[at]] + pairs.without(at)[target..]
    }
  }
}

spec fn key_of<K>(pin: Pin<K>?) -> K? { (try pin).key() }

spec fn index_of<K: Key, V>(pairs: [(K, V)], key: K?) -> Int {
  claim 0 <= result <= pairs.size

  pairs.find_where(pair => pair.0 == key) else pairs.size
}
