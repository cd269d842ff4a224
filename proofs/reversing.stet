// Why each kind of change does to a map what `after_change` says, and is taken back by its
// opposite.

part of ordered

proof fn insert_is_reversed<K: Key, V>(
  was: OrderedMap<K, V>,
  now: OrderedMap<K, V>,
  key: K,
  value: V,
  next: Pin<K>?,
  detached: Detached?,
) {
  require not was.has(key) and now.is_with(was, rank_of(was, key_of(next)), key, value)
  claim identical(now.contents(), after_change(was.contents(), :insert(key, value, next)))
  claim identical(
    now.contents(),
    after_change(was.contents(), :reinsert(key, value, next, detached)),
  )
  claim identical(after_change(now.contents(), :remove(key)), was.contents())

  at = rank_of(was, key_of(next))
  index_is_rank(was, key_of(next))
  contents_are(now, was.contents()[..at] + [(key, value)] + was.contents()[at..])
}

proof fn removal_is_reversed<K: Key, V>(
  was: OrderedMap<K, V>,
  now: OrderedMap<K, V>,
  key: K,
  value: V,
  next: Pin<K>?,
  detached: Detached?,
) {
  require now.is_without(was, key) and identical(was.get(key), some(value))
  require rank_of(was, key_of(next)) == was.rank(key) + 1
  claim identical(now.contents(), after_change(was.contents(), :remove(key)))
  claim identical(
    after_change(now.contents(), :reinsert(key, value, next, detached)),
    was.contents(),
  )

  at = was.rank(key)
  index_is_rank(now, key_of(next))
  ranks_close_up(was, now, key)

  // The later entries have moved up by one, so the pairs are the old ones without that entry's.
  contents_are(now, was.contents().without(at))
}

proof fn set_is_reversed<K: Key, V>(
  was: OrderedMap<K, V>,
  now: OrderedMap<K, V>,
  key: K,
  old_value: V,
  new_value: V,
) {
  require now.order == was.order
  require identical(was.get(key), some(old_value)) and identical(now.get(key), some(new_value))
  require every other: K { other == key or identical(now.get(other), was.get(other)) }
  claim identical(now.contents(), after_change(was.contents(), :set(key, new_value)))
  claim identical(after_change(now.contents(), :set(key, old_value)), was.contents())

  index_is_rank(was, key)
}

proof fn rename_is_reversed<K: Key, V>(
  was: OrderedMap<K, V>,
  now: OrderedMap<K, V>,
  key: K,
  new_key: K,
  returning: Detached?,
  detached: Detached?,
) {
  require was.has(key) and now.order == was.order.with_item_at(was.rank(key), new_key)
  require now.differs_only_in_keys(was)
  claim identical(now.contents(), after_change(was.contents(), :rename(key, new_key)))
  claim identical(
    now.contents(),
    after_change(was.contents(), :rename_back(key, new_key, returning)),
  )
  claim identical(
    after_change(now.contents(), :rename_back(new_key, key, detached)),
    was.contents(),
  )

  index_is_rank(was, key)
}

proof fn trade_is_reversed<K: Key, V>(
  was: OrderedMap<K, V>,
  now: OrderedMap<K, V>,
  passed: Pin<K>,
  key: K,
  a: Slot,
  b: Slot,
) {
  require was.is_place_of(passed, a) and was.slot_of(key) == b and now.has_traded(was, a, b)
  claim identical(now.contents(), after_change(was.contents(), :trade(passed, key)))
  claim identical(after_change(now.contents(), :trade(passed, key)), was.contents())

  other = was.slot_keys.key_at(a)
  index_is_rank(was, key)
  index_is_rank(was, other)
  index_is_rank(now, key)
  index_is_rank(now, other)
  prove now.rank(key) == was.rank(other) and now.rank(other) == was.rank(key)
  contents_are(now, after_change(was.contents(), :trade(passed, key)))
  contents_are(was, after_change(now.contents(), :trade(passed, key)))
}

proof fn move_is_reversed<K: Key, V>(
  was: OrderedMap<K, V>,
  now: OrderedMap<K, V>,
  key: K,
  next: Pin<K>?,
  old_next: Pin<K>?,
) {
  require now.has_moved(was, key, rank_of(was, key_of(next)))
  require rank_of(was, key_of(old_next)) == was.rank(key) + 1
  claim identical(now.contents(), after_change(was.contents(), :move(key, next)))
  claim identical(after_change(now.contents(), :move(key, old_next)), was.contents())

  source = was.rank(key)
  target = landing(source, rank_of(was, key_of(next)))
  others = was.contents().without(source)
  index_is_rank(was, key)
  index_is_rank(was, key_of(next))
  index_is_rank(now, key)
  index_is_rank(now, key_of(old_next))
  prove now.order[target] == key and now.rank(key) == target
  prove if source + 1 < was.size() {
    now.order[if source < target { source } else { source + 1 }] == was.order[source + 1]
  }

  prove landing(target, rank_of(now, key_of(old_next))) == source
  contents_are(now, others[..target] + [was.contents()[source]] + others[target..])
  prove identical(now.contents().without(target), others)
}

// How many entries come before a key, or before the end.
spec fn rank_of<K: Key, V>(map: OrderedMap<K, V>, key: K?) -> Int {
  if key is some(named) { map.rank(named) } else { map.size() }
}

proof fn index_is_rank<K: Key, V>(map: OrderedMap<K, V>, key: K?) {
  claim index_of(map.contents(), key) == rank_of(map, key)
}

proof fn contents_are<K: Key, V>(map: OrderedMap<K, V>, pairs: [(K, V)]) {
  require map.holds(pairs)
  claim identical(map.contents(), pairs)
}
