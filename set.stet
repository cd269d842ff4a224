// The set, which is a map with no values.

part of ordered

// A hash set that remembers the order of its keys. A method with no comment does what OrderedMap's
// method of that name does.
pub type OrderedSet<K: Key> { map: OrderedMap<K, ()> }

pub fn OrderedSet.new() -> OrderedSet<K> { OrderedSet { map: OrderedMap.new() } }

// Adds each key in turn, so a repeated key has its first place.
pub fn OrderedSet.of(take keys: List<K>) -> OrderedSet<K> {
  var set = OrderedSet<K>.new()
  for key in take keys { set.add(key) }
  set
}

pub fn OrderedSet.size(self) -> Size { @map.size() }
pub fn OrderedSet.is_empty(self) -> Bool { @map.is_empty() }
pub fn OrderedSet.has(self, key: K) -> Bool { @map.has(key) }

// Adds a key last and returns true, or returns false and leaves it in its place if it's there.
pub fn OrderedSet.add(edit self, take key: K) -> ignorable Bool { @map.put(key, ()) is none }

// Removes a key, and returns whether it was there.
pub fn OrderedSet.remove(edit self, key: K) -> ignorable Bool { @map.remove(key) is not none }

pub fn OrderedSet.rename(edit self, key: K, take new_key: K) fails Refusal {
  @map.rename(key, new_key)
}

pub fn OrderedSet.pop_first<K: Key + Copy>(edit self) -> ignorable K? { (try @map.pop_first()).0 }
pub fn OrderedSet.pop_last<K: Key + Copy>(edit self) -> ignorable K? { (try @map.pop_last()).0 }

pub fn OrderedSet.retain<K: Key + Copy, E>(edit self, keep: fn(K) -> Bool fails E) fails E {
  @map.retain((key, _) => keep(key))
}

pub fn OrderedSet.clear(edit self) { @map.clear() }

pub fn OrderedSet.restore(edit self, take snapshot: OrderedSet<K>) { @map.restore(snapshot.map) }

// Walking.

// An iterator over a set's keys. It borrows the set, so the set can't change while it's in use.
pub type Members<K: Key> { entries: Entries<K, ()> }

pub Members<K> is Iterator {
  fn next(edit self) -> read K? { (try @entries.next()).key }
}

pub fn OrderedSet.iter(self) -> Members<K> { Members { entries: @map.iter() } }
pub fn OrderedSet.iter_reversed(self) -> Members<K> { Members { entries: @map.iter_reversed() } }
pub fn OrderedSet.first(self) -> read K? { (try @map.first()).key }
pub fn OrderedSet.last(self) -> read K? { (try @map.last()).key }
pub fn OrderedSet.keys<K: Key + Copy>(self) -> List<K> { @map.keys() }

// Placing.

pub fn OrderedSet.insert_before(edit self, anchor: K, take key: K) fails Refusal {
  @map.insert_before(anchor, key, ())
}

pub fn OrderedSet.insert_after(edit self, anchor: K, take key: K) fails Refusal {
  @map.insert_after(anchor, key, ())
}

pub fn OrderedSet.move_before(edit self, anchor: K, key: K) fails Refusal {
  @map.move_before(anchor, key)
}

pub fn OrderedSet.move_after(edit self, anchor: K, key: K) fails Refusal {
  @map.move_after(anchor, key)
}

pub fn OrderedSet.move_to_front(edit self, key: K) fails Refusal { @map.move_to_front(key) }
pub fn OrderedSet.move_to_back(edit self, key: K) fails Refusal { @map.move_to_back(key) }

// Cursors.

pub fn OrderedSet.cursor_at_start(edit self) -> Cursor { @map.cursor_at_start() }
pub fn OrderedSet.cursor_at_end(edit self) -> Cursor { @map.cursor_at_end() }
pub fn OrderedSet.cursor_at(edit self, key: K) -> Cursor? { @map.cursor_at(key) }
pub fn OrderedSet.close(edit self, cursor: Cursor) { @map.close(cursor) }
pub fn OrderedSet.is_open(self, cursor: Cursor) -> Bool { @map.is_open(cursor) }

pub fn OrderedSet.key_at<K: Key + Copy>(self, cursor: Cursor) -> K? {
  require @is_open(cursor)

  @map.key_at(cursor)
}

pub fn OrderedSet.advance(edit self, cursor: Cursor) -> ignorable Bool {
  require @is_open(cursor)

  @map.advance(cursor)
}

pub fn OrderedSet.retreat(edit self, cursor: Cursor) -> ignorable Bool {
  require @is_open(cursor)

  @map.retreat(cursor)
}

pub fn OrderedSet.seek(edit self, cursor: Cursor, key: K) fails Refusal {
  require @is_open(cursor)

  @map.seek(cursor, key)
}

pub fn OrderedSet.insert_at(edit self, cursor: Cursor, take key: K) fails Refusal {
  require @is_open(cursor)

  @map.insert_at(cursor, key, ())
}

pub fn OrderedSet.remove_at<K: Key + Copy>(edit self, cursor: Cursor) -> ignorable K? {
  require @is_open(cursor)

  (try @map.remove_at(cursor)).0
}

// Combining.

// Adds each of `other`'s keys in turn. This is `union`, in place.
pub fn OrderedSet.add_all<K: Key + Copy>(edit self, other: OrderedSet<K>) {
  from other

  @map.put_all(other.map)
}

pub fn OrderedSet.union<K: Key + Copy>(take self, other: OrderedSet<K>) -> OrderedSet<K> {
  OrderedSet { map: @map.union(other.map) }
}

pub fn OrderedSet.intersection<K: Key + Copy>(take self, other: OrderedSet<K>) -> OrderedSet<K> {
  OrderedSet { map: @map.intersection(other.map) }
}

pub fn OrderedSet.difference<K: Key + Copy>(take self, other: OrderedSet<K>) -> OrderedSet<K> {
  OrderedSet { map: @map.difference(other.map) }
}
