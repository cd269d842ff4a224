// Reading a map's entries in order.

part of ordered

// An entry, borrowed from its map.
pub data Entry<K, V> { key: read K, value: read V }

pub fn OrderedMap.first(self) -> Entry<K, V>? { @entry_in(try @chain.after(none)) }

pub fn OrderedMap.last(self) -> Entry<K, V>? { @entry_in(try @chain.before(none)) }

// An iterator over a map's entries. It borrows the map, so the map can't change while it's in use.
pub type Entries<K: Key, V> { source: read OrderedMap<K, V>, place: Place, is_reversed: Bool }
  claim @source.chain.has(@place)

pub Entries<K, V> is Iterator {
  fn next(edit self) -> Entry<K, V>? {
    slot = try @place
    @place = if @is_reversed { @source.chain.before(slot) } else { @source.chain.after(slot) }
    @source.entry_in(slot)
  }
}

// Walks from the first entry to the last, without copying them.
pub fn OrderedMap.iter(self) -> Entries<K, V> {
  Entries { source: self, place: @chain.after(none), is_reversed: false }
}

// Walks from the last entry to the first, without copying them.
pub fn OrderedMap.iter_reversed(self) -> Entries<K, V> {
  Entries { source: self, place: @chain.before(none), is_reversed: true }
}

// Copies the keys, in order.
pub fn OrderedMap.keys<K: Key + Copy, V>(self) -> List<K> {
  claim result == @order

  @chain.slots().map(slot => @slot_keys.key_at(slot))
}

// Copies the values, in order.
pub fn OrderedMap.values<K: Key, V: Copy>(self) -> List<V> {
  claim result.size == @size()
  claim every index, key in @order { identical(@get(key), some(result[index])) }

  @chain.slots().map(slot => @slot_values[slot])
}

// Copies the keys with their values, in order.
pub fn OrderedMap.pairs<K: Key + Copy, V: Copy>(self) -> List<(K, V)> {
  claim result.map(pair => pair.0) == @order
  claim every pair in result { identical(@get(pair.0), some(pair.1)) }

  @chain.slots().map(slot => (@slot_keys.key_at(slot), @slot_values[slot]))
}

fn OrderedMap.entry_in(self, slot: Slot) -> Entry<K, V> {
  Entry { key: @slot_keys.key_at(slot), value: @slot_values[slot] }
}
