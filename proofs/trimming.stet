// Why removing entries one at a time leaves each cursor on the next survivor.

part of ordered

proof fn trim_one_more<K: Key, V>(
  was: OrderedMap<K, V>,
  before: OrderedMap<K, V>,
  now: OrderedMap<K, V>,
  removed: K,
) {
  require before.is_trimmed(was) and now.is_without(before, removed)
  claim now.is_trimmed(was)
  claim every key: K { now.has(key) == (before.has(key) and key != removed) }

  ranks_close_up(before, now, removed)
}

proof fn ranks_close_up<K: Key, V>(was: OrderedMap<K, V>, now: OrderedMap<K, V>, removed: K) {
  require now.is_without(was, removed)
  claim every key: K {
    if key != removed {
      now.rank(key) == was.rank(key) - if was.rank(key) > was.rank(removed) { 1 } else { 0 }
    }
  }
}
