// Reading a map's entries in order.

part of ordered

// An entry, borrowed from its map.
pub data Entry<K, V> { key: read K, value: read V }

pub fn OrderedMap.first(self) -> Entry<K, V>? {
  claim @is_entry_at(0, result)

  @entry_in(try @chain.after(none))
}

pub fn OrderedMap.last(self) -> Entry<K, V>? {
  claim @is_entry_at(@size() - 1, result)

  @entry_in(try @chain.before(none))
}

// An iterator over a map's entries. It borrows the map, so the map can't change while it's in use.
pub type Entries<K: Key, V> {
  pub readonly source: read OrderedMap<K, V>,
  place: Place,
  pub readonly is_reversed: Bool,
}
  claim @source.chain.has(@place)

// For claims: the index in the map's order of the entry that comes next. Once the walk is over,
// it's just outside the order.
pub spec fn Entries.rank(self) -> Int {
  if @is_reversed and @place is none { -1 } else { @source.chain.rank(@place) }
}

pub Entries<K, V> is Iterator {
  fn next(edit self) -> Entry<K, V>? {
    spec was = old self
    claim @source.is_entry_at(was.rank(), result)
    claim @rank() == was.rank() + if result is none { 0 } else if @is_reversed { -1 } else { 1 }
    claim identical(@source, was.source) and @is_reversed == was.is_reversed

    slot = try @place
    @place = if @is_reversed { @source.chain.before(slot) } else { @source.chain.after(slot) }
    @source.entry_in(slot)
  }
}

// Walks from the first entry to the last, without copying them.
pub fn OrderedMap.iter(self) -> Entries<K, V> {
  claim identical(result.source, self) and not result.is_reversed and result.rank() == 0

  Entries { source: self, place: @chain.after(none), is_reversed: false }
}

// Walks from the last entry to the first, without copying them.
pub fn OrderedMap.iter_reversed(self) -> Entries<K, V> {
  claim identical(result.source, self) and result.is_reversed and result.rank() == @size() - 1

  Entries { source: self, place: @chain.before(none), is_reversed: true }
}

// Copies the keys, in order.
pub fn OrderedMap.keys<K: Key + Copy, V>(self) -> List<K> {
  claim result == @order

  @chain.slots().map(slot => @slot_keys.key_at(slot))
}

// Copies the values, in order.
pub fn OrderedMap.values<K: Key, V: Copy>(self) -> List<V> {
  claim result.size == @size()
  claim every index, key in @order { identical(@get(key), some(result[index])) }

  @chain.slots().map(slot => @slot_values[slot])
}

// Copies the keys with their values, in order.
pub fn OrderedMap.pairs<K: Key + Copy, V: Copy>(self) -> List<(K, V)> {
  claim result.map(pair => pair.0) == @order
  claim every pair in result { identical(@get(pair.0), some(pair.1)) }

  @chain.slots().map(slot => (@slot_keys.key_at(slot), @slot_values[slot]))
}

// For claims: whether this is the entry at an index of `order`, or none for an index outside it.
pub spec fn OrderedMap.is_entry_at(self, rank: Int, entry: Entry<K, V>?) -> Bool {
  if entry is some(found) {
    0 <= rank < @size()
      and found.key == @order[rank]
      and identical(@get(found.key), some(found.value))
  } else {
    not 0 <= rank < @size()
  }
}

fn OrderedMap.entry_in(self, slot: Slot) -> Entry<K, V> {
  Entry { key: @slot_keys.key_at(slot), value: @slot_values[slot] }
}
