// The map, and finding, adding and removing its entries.

part of ordered

// A hash map that remembers the order of its entries. A new key goes last, unless you say where.
pub type OrderedMap<K: Key, V> {
  // An entry's slot is its key's position in this Set, and its value's index in the List.
  slot_keys: Set<K>,
  slot_values: List<V>,
  chain: Chain,
  // For claims: the keys, from first to last. This is what `keys` returns.
  pub readonly order: ProofOnly<List<K>>,
}
  claim @slot_values.size == @slot_keys.size and @chain.order.size == @slot_keys.size
  claim @order.size == @slot_keys.size
  claim every rank, slot in @chain.order {
    0 <= slot < @slot_keys.size and @slot_keys.key_at(slot) == @order[rank]
  }

// For claims: a key's index in `order`, or the map's size if it's missing.
pub spec fn OrderedMap.rank(self, key: read K) -> Int {
  claim 0 <= result <= @size() and @has(key) == (result < @size())
  claim every index, other in @order { (other == key) == (index == result) }

  @chain.rank(@slot_of(key))
}

pub fn OrderedMap.new() -> OrderedMap<K, V> {
  claim result.order.is_empty()

  OrderedMap { slot_keys: Set(), slot_values: [], chain: Chain.new(), order: proof_only([]) }
}

// Puts each pair in turn, so a repeated key has its first place and its last value.
pub fn OrderedMap.of_pairs(take pairs: List<(K, V)>) -> OrderedMap<K, V> {
  var map = OrderedMap<K, V>.new()
  for (key, value) in take pairs { _ = map.put(key, value) }
  map
}

pub fn OrderedMap.size(self) -> Size { @slot_keys.size }

pub fn OrderedMap.is_empty(self) -> Bool { @slot_keys.is_empty() }

pub fn OrderedMap.has(self, key: read K) -> Bool { @slot_keys.has(key) }

// Returns the stored value, so `if edit map.get(key) is some(value)` can change it in place.
pub fn OrderedMap.get(self, key: read K) -> edit V? { @slot_values[try @slot_of(key)] }

// Sets a key's value, and returns the one that it had. A new key goes last, and any other keeps its
// place.
pub fn OrderedMap.put(edit self, take key: K, take value: V) -> ignorable V? {
  spec was = old self
  claim @order == if was.has(old key) { was.order } else { was.order + [old key] }
  claim identical(result, was.get(old key)) and identical(@get(old key), some(old value))
  claim every other: K { other == old key or identical(@get(other), was.get(other)) }

  if @slot_of(key) is some(slot) { return replace(edit @slot_values[slot], value) }
  @add_entry(key, value, none)
  none
}

// Removes a key and returns its value. The other entries keep their order.
pub fn OrderedMap.remove(edit self, key: read K) -> ignorable V? {
  spec was = old self
  claim identical(result, was.get(key))
  claim if was.has(key) { @is_without(was, key) } else { identical(self, was) }

  @remove_entry(key, try @slot_of(key))
}

// For claims: whether this map is `was` with one entry taken out.
pub spec fn OrderedMap.is_without(self, was: OrderedMap<K, V>, key: read K) -> Bool {
  was.has(key)
    and not @has(key)
    and @order == was.order.without(was.rank(key))
    and every other: K { other == key or identical(@get(other), was.get(other)) }
}

// For claims: whether this map is `was` with a new entry at index `at` of the order.
pub spec fn OrderedMap.is_with(self, was: OrderedMap<K, V>, at: Int, key: K, value: V) -> Bool {
  0 <= at <= was.size()
    and @order == was.order[..at] + [key] + was.order[at..]
    and identical(@get(key), some(value))
    and every other: K { other == key or identical(@get(other), was.get(other)) }
}

fn OrderedMap.slot_of(self, key: read K) -> Slot? { try @slot_keys.position(key) }

fn OrderedMap.add_entry(edit self, take key: K, take value: V, next: Place) {
  proved require not @has(key) and @chain.has(next)
  claim @is_with(old self, (old @chain).rank(next), old key, old value)

  spec at = @chain.rank(next)
  @order = proof_only(@order[..at] + [key] + @order[at..])
  @slot_keys.put(key)
  @slot_values.push(value)
  @chain.insert_before(next)
}

fn OrderedMap.remove_entry(edit self, key: read K, slot: Slot) -> V {
  proved require @slot_of(key) == slot
  claim @is_without(old self, key) and identical(some(result), (old self).get(key))

  @order = proof_only(@order.without(@rank(key)))

  // All three fill the gap with their highest slot.
  @slot_keys.swap_remove(key)
  @chain.swap_remove(slot)
  @slot_values.swap_remove(slot)
}
