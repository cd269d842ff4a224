// The set, which is a map with no values.

part of ordered

// A hash set that remembers the order of its keys. A method with no comment does what OrderedMap's
// method of that name does.
pub type OrderedSet<K: Key> { map: OrderedMap<K, ()> }
  // No call makes the set forget a cursor that it has handed out.
  claim every pub method { @map.cursors.next_cursor >= (old @map).cursors.next_cursor }

// For claims in other modules: the map that the set's own claims are about.
pub spec fn OrderedSet.as_map(self) -> OrderedMap<K, ()> { @map }

pub fn OrderedSet.new() -> OrderedSet<K> {
  claim result.map.order.is_empty()

  OrderedSet { map: OrderedMap.new() }
}

// Adds each key in turn, so a repeated key has its first place.
pub fn OrderedSet.of(take keys: List<K>) -> OrderedSet<K> {
  spec given = old keys
  spec is_distinct = given.all_distinct(key => key)
  claim if is_distinct { result.map.order == given }

  var set = OrderedSet<K>.new()
  for done, key in take keys {
    invariant if is_distinct { set.map.order == given[..done] }

    prove if is_distinct and set.map.rank(key) < done { given[set.map.rank(key)] == key }
    set.add(key)
  }

  set
}

pub fn OrderedSet.size(self) -> Size {
  claim result == @map.order.size

  @map.size()
}

pub fn OrderedSet.is_empty(self) -> Bool {
  claim result == @map.order.is_empty()

  @map.is_empty()
}

pub fn OrderedSet.has(self, key: K) -> Bool {
  claim result == @map.order.has(key)

  prove if @map.has(key) { @map.order[@map.rank(key)] == key }
  @map.has(key)
}

// Adds a key last and returns true, or returns false and leaves it in its place if it's there.
pub fn OrderedSet.add(edit self, take key: K) -> ignorable Bool {
  spec was = old @map
  claim result == not was.has(old key) and @map.keeps_cursors(was)
  claim @map.order == if result { was.order + [old key] } else { was.order }

  @map.put(key, ()) is none
}

// Removes a key, and returns whether it was there.
pub fn OrderedSet.remove(edit self, key: K) -> ignorable Bool {
  spec was = old @map
  claim result == was.has(key)
  claim if result { @map.is_without(was, key) } else { identical(@map, was) }

  @map.remove(key) is not none
}

pub fn OrderedSet.rename(edit self, key: K, take new_key: K) fails Refusal {
  spec was = old @map
  claim succeeds == (was.has(key) and (key == old new_key or not was.has(old new_key)))
  claim if succeeds {
    @map.order == was.order.with_item_at(was.rank(key), old new_key)
  }

  claim if succeeds { @map.passes_cursors(was, key, old new_key) } else { identical(@map, was) }

  @map.rename(key, new_key)
}

pub fn OrderedSet.rename_keys<K: Key + Copy, E>(
  edit self,
  rule: fn(take K) -> K fails E,
) -> ignorable Size fails E | Refusal {
  spec was = old @map
  claim succeeds == can_rename(was.keys(), rule)
  claim if fails { identical(@map, was) }
  claim if succeeds {
    is_renaming(was.keys(), @keys(), rule) and @map.differs_only_in_keys(was)
  }

  claim if succeeds { result == count_changes(was.order, @map.order) }

  @map.rename_keys(rule)
}

pub fn OrderedSet.pop_first<K: Key + Copy>(edit self) -> ignorable K? {
  claim @has_popped(old self, (old @map).key_of_rank(0), result)

  (try @map.pop_first()).0
}

pub fn OrderedSet.pop_last<K: Key + Copy>(edit self) -> ignorable K? {
  claim @has_popped(old self, (old @map).key_of_rank((old self).size() - 1), result)

  (try @map.pop_last()).0
}

pub fn OrderedSet.retain<K: Key + Copy, E>(edit self, keep: fn(K) -> Bool fails E) fails E {
  spec was = old @map
  claim @map.is_trimmed(was)
  claim if succeeds {
    every key: K {
      if was.has(key) { keep(key) returns is_kept and @has(key) == is_kept }
    }
  }

  @map.retain((key, _) => keep(key))
}

pub fn OrderedSet.clear(edit self) {
  claim @map.order.is_empty()
  claim every cursor: Cursor { @is_open(cursor) == (old self).is_open(cursor) }

  @map.clear()
}

pub fn OrderedSet.restore(edit self, take snapshot: OrderedSet<K>) {
  claim @map.order == (old snapshot).map.order and @map.keeps_cursors((old snapshot).map)

  @map.restore(snapshot.map)
}

// Walking.

// An iterator over a set's keys. It borrows the set, so the set can't change while it's in use.
pub type Members<K: Key> { entries: Entries<K, ()> }

// For claims: whether this is a walk over that set, in that direction, which has met `done` keys.
pub spec fn Members.is_walking(self, set: OrderedSet<K>, is_reversed: Bool, done: Int) -> Bool {
  identical(@entries.source, set.map)
    and @entries.is_reversed == is_reversed
    and @entries.rank() == if is_reversed { set.size() - 1 - done } else { done }
}

pub Members<K> is Iterator {
  fn next(edit self) -> read K? { (try @entries.next()).key }
}

pub fn OrderedSet.iter(self) -> Members<K> {
  claim result.is_walking(self, false, 0)

  Members { entries: @map.iter() }
}

pub fn OrderedSet.iter_reversed(self) -> Members<K> {
  claim result.is_walking(self, true, 0)

  Members { entries: @map.iter_reversed() }
}

pub fn OrderedSet.first(self) -> read K? {
  claim result == @map.key_of_rank(0)

  (try @map.first()).key
}

pub fn OrderedSet.last(self) -> read K? {
  claim result == @map.key_of_rank(@size() - 1)

  (try @map.last()).key
}

pub fn OrderedSet.keys<K: Key + Copy>(self) -> List<K> {
  claim result == @map.order

  @map.keys()
}

// Placing.

pub fn OrderedSet.insert_before(edit self, anchor: K, take key: K) fails Refusal {
  spec was = old @map
  claim succeeds == (was.has(anchor) and not was.has(old key))
  claim if succeeds { @map.is_with(was, was.rank(anchor), old key, ()) }
  claim if fails { identical(@map, was) }

  @map.insert_before(anchor, key, ())
}

pub fn OrderedSet.insert_after(edit self, anchor: K, take key: K) fails Refusal {
  spec was = old @map
  claim succeeds == (was.has(anchor) and not was.has(old key))
  claim if succeeds { @map.is_with(was, was.rank(anchor) + 1, old key, ()) }
  claim if fails { identical(@map, was) }

  @map.insert_after(anchor, key, ())
}

pub fn OrderedSet.move_before(edit self, anchor: K, key: K) fails Refusal {
  spec was = old @map
  claim succeeds == (was.has(anchor) and was.has(key))
  claim if succeeds { @map.has_moved(was, key, was.rank(anchor)) }
  claim if fails { identical(@map, was) }

  @map.move_before(anchor, key)
}

pub fn OrderedSet.move_after(edit self, anchor: K, key: K) fails Refusal {
  spec was = old @map
  claim succeeds == (was.has(anchor) and was.has(key))
  claim if succeeds { @map.has_moved(was, key, was.rank(anchor) + 1) }
  claim if fails { identical(@map, was) }

  @map.move_after(anchor, key)
}

pub fn OrderedSet.move_to_front(edit self, key: K) fails Refusal {
  spec was = old @map
  claim succeeds == was.has(key)
  claim if succeeds { @map.has_moved(was, key, 0) } else { identical(@map, was) }

  @map.move_to_front(key)
}

pub fn OrderedSet.move_to_back(edit self, key: K) fails Refusal {
  spec was = old @map
  claim succeeds == was.has(key)
  claim if succeeds { @map.has_moved(was, key, was.size()) } else { identical(@map, was) }

  @map.move_to_back(key)
}

// Cursors.

pub fn OrderedSet.cursor_at_start(edit self) -> Cursor {
  claim @map.has_opened(old @map, result, 0)

  @map.cursor_at_start()
}

pub fn OrderedSet.cursor_at_end(edit self) -> Cursor {
  claim @map.has_opened(old @map, result, @size())

  @map.cursor_at_end()
}

pub fn OrderedSet.cursor_at(edit self, key: K) -> Cursor? {
  claim (result is not none) == (old self).has(key)
  claim if result is some(cursor) {
    @map.has_opened(old @map, cursor, @map.rank(key))
  } else {
    identical(self, old self)
  }

  @map.cursor_at(key)
}

pub fn OrderedSet.close(edit self, cursor: Cursor) {
  claim not @is_open(cursor) and @map.differs_only_in(old @map, cursor)

  @map.close(cursor)
}

pub fn OrderedSet.is_open(self, cursor: Cursor) -> Bool {
  claim result == @map.is_open(cursor)

  @map.is_open(cursor)
}

pub fn OrderedSet.key_at<K: Key + Copy>(self, cursor: Cursor) -> K? {
  require @is_open(cursor)
  claim result == @map.key_under(cursor)

  @map.key_at(cursor)
}

pub fn OrderedSet.advance(edit self, cursor: Cursor) -> ignorable Bool {
  require @is_open(cursor)
  spec start = (old @map).cursor_rank(cursor)
  claim result == (start < @size()) and @map.cursor_rank(cursor) == min(start + 1, @size())
  claim @is_open(cursor) and @map.differs_only_in(old @map, cursor)

  @map.advance(cursor)
}

pub fn OrderedSet.retreat(edit self, cursor: Cursor) -> ignorable Bool {
  require @is_open(cursor)
  spec start = (old @map).cursor_rank(cursor)
  claim result == (start > 0) and @map.cursor_rank(cursor) == max(start - 1, 0)
  claim @is_open(cursor) and @map.differs_only_in(old @map, cursor)

  @map.retreat(cursor)
}

pub fn OrderedSet.seek(edit self, cursor: Cursor, key: K) fails Refusal {
  require @is_open(cursor)
  claim succeeds == (old self).has(key)
  claim if succeeds { @map.key_under(cursor) == key } else { identical(self, old self) }
  claim @is_open(cursor) and @map.differs_only_in(old @map, cursor)

  @map.seek(cursor, key)
}

pub fn OrderedSet.insert_at(edit self, cursor: Cursor, take key: K) fails Refusal {
  require @is_open(cursor)
  spec was = old @map
  claim fails == was.has(old key)
  claim if succeeds { @map.is_with(was, was.cursor_rank(cursor), old key, ()) }
  claim if fails { identical(@map, was) }

  @map.insert_at(cursor, key, ())
}

pub fn OrderedSet.remove_at<K: Key + Copy>(edit self, cursor: Cursor) -> ignorable K? {
  require @is_open(cursor)
  claim @has_popped(old self, (old @map).key_under(cursor), result)

  (try @map.remove_at(cursor)).0
}

// Combining.

// Adds each of `other`'s keys in turn. This is `union`, in place.
pub fn OrderedSet.add_all<K: Key + Copy>(edit self, other: OrderedSet<K>) {
  from other
  claim @map.has_union_order(old @map, other.map)

  @map.put_all(other.map)
}

pub fn OrderedSet.union<K: Key + Copy>(take self, other: OrderedSet<K>) -> OrderedSet<K> {
  claim result.map.has_union_order(old @map, other.map)

  OrderedSet { map: @map.union(other.map) }
}

pub fn OrderedSet.intersection<K: Key + Copy>(take self, other: OrderedSet<K>) -> OrderedSet<K> {
  claim result.map.is_trimmed(old @map)
  claim every key: K { result.has(key) == ((old self).has(key) and other.has(key)) }

  OrderedSet { map: @map.intersection(other.map) }
}

pub fn OrderedSet.difference<K: Key + Copy>(take self, other: OrderedSet<K>) -> OrderedSet<K> {
  claim result.map.is_trimmed(old @map)
  claim every key: K {
    result.has(key) == ((old self).has(key) and not other.has(key))
  }

  OrderedSet { map: @map.difference(other.map) }
}

// For claims: whether `key` was removed from `was` and returned, or with no key, nothing was.
pub spec fn OrderedSet.has_popped(self, was: OrderedSet<K>, key: K?, popped: K?) -> Bool {
  popped == key
    and if key is some(gone) { @map.is_without(was.map, gone) } else { identical(self, was) }
}
