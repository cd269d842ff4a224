// Changes to a map's entries, as data that a history can keep.

part of ordered

// A change to one entry. It names entries by key, since a removal renumbers their slots. `next` is
// the key to go just before, or none for the end. A rename to a key that another entry has gives
// that entry the old key, as `trade_key` does.
type Change<K, V> =
  | insert(key: K, value: V, next: K?)
  | remove(key: K)
  | set(key: K, value: V)
  | rename(key: K, new_key: K)
  | move(key: K, next: K?)

// A stack of changes, whose last is the first to apply.
type Step<K, V> = List<Change<K, V>>

// Makes a change, and returns the one that takes it back. Values pass between the map and the
// changes without being copied. This panics if the change doesn't fit the map.
fn OrderedMap.apply<K: Key + Copy, V>(edit self, take change: Change<K, V>) -> Change<K, V> {
  claim identical(@contents(), after_change((old self).contents(), old change))
  claim identical(after_change(@contents(), result), (old self).contents())
  claim @keeps_handles(old self)
  claim if old change is :rename(key, new_key) { @has_traded(old self, key, new_key) }

  spec was = old self
  match take change {
    :insert(key, value, next) => {
      spec new_value = value
      @add_entry(key, value, @place_of(next))
      proof insert_is_reversed(was, self, key, new_value, next)
      :remove(key)
    }
    :remove(key) => {
      slot = @known_slot(key)
      next = @key_in(@chain.after(slot))
      value = @remove_entry(key, slot)
      proof removal_is_reversed(was, self, key, value, next)
      :insert(key, value, next)
    }
    :set(key, value) => {
      slot = @known_slot(key)
      spec new_value = value
      old_value = replace(edit @slot_values[slot], value)
      proof set_is_reversed(was, self, key, old_value, new_value)
      :set(key, old_value)
    }
    :rename(key, new_key) => {
      @trade_key(key, new_key)
      proof rename_is_reversed(was, self, key, new_key)
      :rename(new_key, key)
    }
    :move(key, next) => {
      old_next = @key_in(@chain.after(@known_slot(key)))
      @move_entry(key, @place_of(next)) catch _ { panic("a change fits its map") }
      proof move_is_reversed(was, self, key, next, old_next)
      :move(key, old_next)
    }
  }
}

// Applies a step's changes, last first, and leaves in it those that take them back. So one call
// undoes it, and the next redoes it.
fn OrderedMap.flip<K: Key + Copy, V>(edit self, edit step: Step<K, V>) {
  claim leads(old step, old self, self) and leads(step, self, old self)
  claim @keeps_handles(old self)

  var opposite = Step<K, V>()
  opposite.reserve(step.size)
  while step.pop() is some(change) {
    invariant identical(after_step(@contents(), step), after_step((old self).contents(), old step))

    // At every point, the changes that have been gathered lead back to the start.
    invariant leads(opposite, self, old self)
    decreases step.size

    opposite.push(@apply(change))
  }

  step = opposite
}

fn OrderedMap.known_slot(self, key: K) -> Slot { @slot_of(key) else panic("a change fits its map") }

fn OrderedMap.place_of(self, key: K?) -> Place { @known_slot(try key) }

fn OrderedMap.key_in<K: Key + Copy, V>(self, place: Place) -> K? { @slot_keys.key_at(try place) }

// For claims: the keys with their values, in order. This is what `pairs` returns.
pub spec fn OrderedMap.contents(self) -> List<(K, V)> {
  opaque

  claim @holds(result)

  var pairs: List<(K, V)> = []
  for done, slot in @chain.order {
    invariant pairs.size == done and every index, pair in pairs {
      @order[index] == pair.0 and identical(@get(pair.0), some(pair.1))
    }

    pairs = pairs + [(@slot_keys.key_at(slot), @slot_values[slot])]
  }

  pairs
}

// For claims: whether two maps have exactly the same keys, values and order.
pub spec fn OrderedMap.has_entries_of(self, other: OrderedMap<K, V>) -> Bool {
  identical(@contents(), other.contents())
}

// For claims: whether no cursor has been opened, closed or forgotten since `was`.
pub spec fn OrderedMap.keeps_handles(self, was: OrderedMap<K, V>) -> Bool {
  @cursors.next_cursor >= was.cursors.next_cursor
    and every cursor: Cursor { @is_open(cursor) == was.is_open(cursor) }
}

// Whether a step's changes turn one map's entries into another's.
spec fn leads<K: Key, V>(step: Step<K, V>, start: OrderedMap<K, V>, end: OrderedMap<K, V>) -> Bool {
  identical(after_step(start.contents(), step), end.contents())
}

// What a step's changes make of some entries.
spec fn after_step<K: Key, V>(pairs: [(K, V)], step: [Change<K, V>]) -> [(K, V)] {
  decreases step.size

  last = step.last() else return pairs
  after_step(after_change(pairs, last), step[..step.size - 1])
}

// What a change makes of some entries.
spec fn after_change<K: Key, V>(pairs: [(K, V)], change: Change<K, V>) -> [(K, V)] {
  opaque

  match change {
    :insert(key, value, next) => {
      at = index_of(pairs, next)
      pairs[..at] + [(key, value)] + pairs[at..]
    }
    :remove(key) => {
      at = index_of(pairs, key)
      if at < pairs.size { pairs.without(at) } else { pairs }
    }
    :set(key, value) => {
      at = index_of(pairs, key)
      if at < pairs.size { pairs.with_item_at(at, (key, value)) } else { pairs }
    }
    :rename(key, new_key) => {
      at = index_of(pairs, key)
      if at == pairs.size { return pairs }
      holder = index_of(pairs, new_key)
      renamed = pairs.with_item_at(at, (new_key, pairs[at].1))
      if holder < pairs.size {
        renamed.with_item_at(holder, (key, pairs[holder].1))
      } else {
        renamed
      }
    }
    :move(key, next) => {
      at = index_of(pairs, key)
      if at == pairs.size { return pairs }
      target = landing(at, index_of(pairs, next))
      pairs.without(at)[..target] + [pairs[at]] + pairs.without(at)[target..]
    }
  }
}

spec fn index_of<K: Key, V>(pairs: [(K, V)], key: K?) -> Int {
  claim 0 <= result <= pairs.size

  pairs.find_where(pair => pair.0 == key) else pairs.size
}
