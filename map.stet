// The map, and finding, adding and removing its entries.

part of ordered

// A hash map that remembers the order of its entries. A new key goes last, unless you say where.
pub type OrderedMap<K: Key, V> {
  // An entry's slot is its key's position in this Set, and its value's index in the List.
  slot_keys: Set<K>,
  slot_values: List<V>,
  chain: Chain,
  cursors: CursorTable,
  peak: Peak,
  // For claims: the keys, from first to last. This is what `keys` returns.
  pub readonly order: ProofOnly<List<K>>,
}
  claim @slot_values.size == @slot_keys.size and @chain.order.size == @slot_keys.size
  claim @order.size == @slot_keys.size
  claim every rank, slot in @chain.order {
    0 <= slot < @slot_keys.size and @slot_keys.key_at(slot) == @order[rank]
  }
  claim every id: CursorId { @chain.has(@cursors.place(id)) }
  // No call makes the map forget a cursor that it has handed out. Stet can't claim that of the
  // three that lend a value.
  claim every pub method except [get, get_or_insert, value_at] {
    @cursors.next_cursor >= (old @cursors).next_cursor
  }

// For claims: a key's index in `order`, or the map's size if it's missing.
pub spec fn OrderedMap.rank(self, key: K) -> Int {
  claim 0 <= result <= @size() and @has(key) == (result < @size())
  claim every index, other in @order { (other == key) == (index == result) }

  @chain.rank(@slot_of(key))
}

// For claims: the key at an index of `order`, if there is one.
pub spec fn OrderedMap.key_of_rank(self, rank: Int) -> K? {
  claim if 0 <= rank < @size() {
    result is some(key) and key == @order[rank]
  } else {
    result is none
  }

  // Reading `order` here would be simpler, but a proof couldn't tell that a Text from it is valid.
  if 0 <= rank < @chain.order.size and 0 <= @chain.order[rank] < @size() {
    @slot_keys.key_at(@chain.order[rank])
  } else {
    none
  }
}

pub fn OrderedMap.new() -> OrderedMap<K, V> {
  claim result.order.is_empty()

  OrderedMap {
    slot_keys: Set(),
    slot_values: [],
    chain: Chain.new(),
    cursors: CursorTable.new(),
    peak: Peak.new(),
    order: proof_only([]),
  }
}

// Puts each pair in turn, so a repeated key has its first place and its last value.
pub fn OrderedMap.of_pairs(take pairs: List<(K, V)>) -> OrderedMap<K, V> {
  spec given = old pairs
  spec is_distinct = given.all_distinct(pair => pair.0)
  claim if is_distinct { result.holds(given) }

  var map = OrderedMap<K, V>.new()
  for done, (key, value) in take pairs {
    invariant if is_distinct { map.holds(given[..done]) }

    prove if is_distinct and map.rank(key) < done { given[map.rank(key)].0 == key }
    _ = map.put(key, value)
  }

  map
}

pub fn OrderedMap.size(self) -> Size { @slot_keys.size }

pub fn OrderedMap.is_empty(self) -> Bool { @slot_keys.is_empty() }

pub fn OrderedMap.has(self, key: K) -> Bool { @slot_keys.has(key) }

// Returns the stored value, so `if edit map.get(key) is some(value)` can change it in place.
pub fn OrderedMap.get(self, key: K) -> edit V? { @slot_values[try @slot_of(key)] }

// Sets a key's value, and returns the one that it had. A new key goes last, and any other keeps its
// place.
pub fn OrderedMap.put(edit self, take key: K, take value: V) -> ignorable V? {
  spec was = old self
  claim @order == if was.has(old key) { was.order } else { was.order + [old key] }
  claim identical(result, was.get(old key)) and identical(@get(old key), some(old value))
  claim every other: K { other == old key or identical(@get(other), was.get(other)) }
  claim @keeps_cursors(was)

  if @slot_of(key) is some(slot) { return replace(edit @slot_values[slot], value) }
  @add_entry(key, value, none)
  none
}

// Returns a key's stored value, as `get` does. If the key is missing, it's first added last, with
// `value`.
pub fn OrderedMap.get_or_insert(edit self, take key: K, take value: V) -> edit V {
  slot = @slot_of(key) else @size()
  if slot == @size() { @add_entry(key, value, none) }
  @slot_values[slot]
}

// Gives an entry a new key. It keeps its place and its value. This fails if `key` is missing, or
// else if another entry has `new_key`.
pub fn OrderedMap.rename(edit self, key: K, take new_key: K) fails Refusal {
  spec was = old self
  claim succeeds == (was.has(key) and (key == old new_key or not was.has(old new_key)))
  claim if fails {
    if was.has(key) { fails :duplicate_key } else { fails :missing_key }
  }

  claim if fails { identical(self, was) }
  claim if succeeds { @order == was.order.with_item_at(was.rank(key), old new_key) }
  claim if succeeds { @rank(old new_key) == was.rank(key) }
  claim if succeeds { identical(@get(old new_key), was.get(key)) }
  claim every other: K {
    other == key or other == old new_key or identical(@get(other), was.get(other))
  }

  claim if succeeds { @passes_cursors(was, key, old new_key) }

  if not @has(key) { fail :missing_key }
  if new_key == key { return }
  if @has(new_key) { fail :duplicate_key }
  @replace_key(key, new_key)
}

// Removes a key and returns its value. The other entries keep their order.
pub fn OrderedMap.remove(edit self, key: K) -> ignorable V? {
  spec was = old self
  claim identical(result, was.get(key))
  claim if was.has(key) { @is_without(was, key) } else { identical(self, was) }

  @remove_entry(key, try @slot_of(key))
}

// Removes and returns the first entry, if there is one.
pub fn OrderedMap.pop_first<K: Key + Copy, V>(edit self) -> ignorable (K, V)? {
  claim @has_popped(old self, (old self).key_of_rank(0), result)

  @pop(@chain.after(none))
}

// Removes and returns the last entry, if there is one.
pub fn OrderedMap.pop_last<K: Key + Copy, V>(edit self) -> ignorable (K, V)? {
  claim @has_popped(old self, (old self).key_of_rank((old self).size() - 1), result)

  @pop(@chain.before(none))
}

// Calls `keep` on each entry in order, and removes those for which it returns false. If it fails,
// the entries that were removed so far stay removed.
pub fn OrderedMap.retain<K: Key + Copy, V, E>(edit self, keep: fn(K, V) -> Bool fails E) fails E {
  spec was = old self
  claim @is_trimmed(was)
  claim if succeeds {
    every key: K {
      if was.get(key) is some(value) { keep(key, value) returns is_kept and @has(key) == is_kept }
    }
  }

  for done, key in @keys() {
    invariant @is_trimmed(was)
    invariant every later: K {
      if done <= was.rank(later) < was.size() { @has(later) }
    }

    invariant every earlier: K {
      if was.rank(earlier) < done and was.get(earlier) is some(value) {
        keep(earlier, value) returns is_kept and @has(earlier) == is_kept
      }
    }

    prove was.rank(key) == done and @has(key)
    if @get(key) is some(value) and not keep(key, value) {
      spec before = self
      _ = @remove(key)
      proof trim_one_more(was, before, self, key)
    }
  }
}

// Removes every entry, which leaves every open cursor at the end.
pub fn OrderedMap.clear(edit self) {
  claim @order.is_empty()
  claim every cursor: Cursor { @is_open(cursor) == (old self).is_open(cursor) }

  var cursors = replace(edit @cursors, CursorTable.new())
  for slot in 0..@size() {
    invariant every id: CursorId { cursors.is_open(id) == (old @cursors).is_open(id) }
    invariant every id: CursorId {
      if cursors.place(id) is some(at) { slot <= at < @size() }
    }

    cursors.move_all(slot, none)
  }

  self = OrderedMap { ..OrderedMap<K, V>.new(), cursors }
}

// Puts back a copy that was made of this map. The entries and cursors are then the snapshot's, so a
// cursor that was opened since is closed.
//
// Use this and not `=`, which would also make the map forget which cursors it has handed out, so
// that a new one could be taken for an old one. Maps inside the values are put back as by `=`.
pub fn OrderedMap.restore(edit self, take snapshot: OrderedMap<K, V>) {
  claim @order == (old snapshot).order and @keeps_cursors(old snapshot)
  claim every key: K { identical(@get(key), (old snapshot).get(key)) }

  used = @cursors.next_cursor
  self = snapshot
  @cursors.skip_ids_below(used)
}

// For claims: whether this map has exactly those entries, in that order.
pub spec fn OrderedMap.holds(self, pairs: [(K, V)]) -> Bool {
  @size() == pairs.size and every index, pair in pairs {
    @order[index] == pair.0 and identical(@get(pair.0), some(pair.1))
  }
}

// For claims: whether `key`'s entry was removed from `was` and returned, or with no key, nothing
// was.
pub spec fn OrderedMap.has_popped(self, was: OrderedMap<K, V>, key: K?, popped: (K, V)?) -> Bool {
  if popped is some(pair) {
    key == pair.0 and identical(was.get(pair.0), some(pair.1)) and @is_without(was, pair.0)
  } else {
    key is none and identical(self, was)
  }
}

// For claims: whether this map is `was` with one entry taken out, and its cursors on the next.
pub spec fn OrderedMap.is_without(self, was: OrderedMap<K, V>, key: K) -> Bool {
  was.has(key)
    and not @has(key)
    and @order == was.order.without(was.rank(key))
    and @passes_cursors(was, key, was.key_of_rank(was.rank(key) + 1))
    and every other: K { other == key or identical(@get(other), was.get(other)) }
}

// For claims: whether this map is `was` with any number of entries taken out. The rest keep their
// values and their order, and each cursor is on the first survivor at or after its old entry.
pub spec fn OrderedMap.is_trimmed(self, was: OrderedMap<K, V>) -> Bool {
  (every key: K {
    if @has(key) { was.has(key) and identical(@get(key), was.get(key)) }
  })
    and (every a: K {
      every b: K {
        if @rank(a) < @rank(b) < @size() { was.rank(a) < was.rank(b) }
      }
    })
    and every cursor: Cursor {
      start = was.cursor_rank(cursor)
      stop = if @key_under(cursor) is some(key) { was.rank(key) } else { was.size() }
      @is_open(cursor) == was.is_open(cursor) and start <= stop and every key: K {
        if start <= was.rank(key) < stop { not @has(key) }
      }
    }
}

// For claims: whether this map is `was` with a new entry at index `at` of the order.
pub spec fn OrderedMap.is_with(self, was: OrderedMap<K, V>, at: Int, key: K, value: V) -> Bool {
  0 <= at <= was.size()
    and @order == was.order[..at] + [key] + was.order[at..]
    and identical(@get(key), some(value))
    and @keeps_cursors(was)
    and every other: K { other == key or identical(@get(other), was.get(other)) }
}

fn OrderedMap.slot_of(self, key: K) -> Slot? { try @slot_keys.position(key) }

fn OrderedMap.add_entry(edit self, take key: K, take value: V, next: Place) {
  require not @has(key) and @chain.has(next)
  claim @is_with(old self, (old @chain).rank(next), old key, old value)

  spec at = @chain.rank(next)
  @order = proof_only(@order[..at] + [key] + @order[at..])
  @slot_keys.put(key)
  @slot_values.push(value)
  @chain.insert_before(next)
}

fn OrderedMap.replace_key(edit self, key: K, take new_key: K) {
  proved require @has(key) and not @has(new_key)
  spec was = old self
  claim @order == was.order.with_item_at(was.rank(key), old new_key)
  claim was.slot_of(key) is some(slot) and @has_renamed(was, slot, old new_key)

  @order = proof_only(@order.with_item_at(@rank(key), new_key))

  // The new key is the Set's last, so removing the old one drops it into that very slot.
  @slot_keys.put(new_key)
  @slot_keys.swap_remove(key)
}

// Whether a slot has a new key, and nothing else has changed.
spec fn OrderedMap.has_renamed(self, was: OrderedMap<K, V>, slot: Slot, new_key: K) -> Bool {
  identical((@slot_values, @chain, @cursors), (was.slot_values, was.chain, was.cursors))
    and every at in 0..@size() {
      @slot_keys.key_at(at) == if at == slot { new_key } else { was.slot_keys.key_at(at) }
    }
}

fn OrderedMap.pop<K: Key + Copy, V>(edit self, place: Place) -> (K, V)? {
  require @chain.has(place)
  claim @has_popped(old self, (old self).key_of_rank((old @chain).rank(place)), result)

  slot = try place
  key: K = copy @slot_keys.key_at(slot)
  value = @remove_entry(key, slot)
  (key, value)
}

// A Set that's shrunk to this few keys drops their hashes, and hashes them all again when it grows,
// however long they are. So it keeps its room, which by then is for a few dozen at most.
const most_unhashed_keys = 8

fn OrderedMap.remove_entry(edit self, key: K, slot: Slot) -> V {
  require slot < @size() and @slot_keys.key_at(slot) == key
  claim @is_without(old self, key) and identical(some(result), (old self).get(key))

  @order = proof_only(@order.without(@rank(key)))
  @cursors.move_all(slot, @chain.after(slot))

  // The entry that fills the gap brings its cursors with it.
  renumbering = @chain.renumbering(slot)
  @cursors.move_all(renumbering.source, renumbering.target)
  @slot_keys.swap_remove(key)
  @chain.swap_remove(slot)
  value = @slot_values.swap_remove(slot)
  if @peak.should_shrink(@slot_keys.size) {
    if @slot_keys.size > most_unhashed_keys { @slot_keys.shrink_to_fit() }
    @slot_values.shrink_to_fit()
    @chain.shrink_to_fit()
  }

  value
}
