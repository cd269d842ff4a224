// Changes to a map's entries, as data that a history can keep.

part of ordered

// A change to one entry, which it names by key. It names any other entry by a pin, since that one's
// key may be long. `next` is the entry to go just before, or none for the end. `detached` is for
// the pins that were on the key that this brings back.
//
// In a trade, the entries with those two keys exchange them. A long run of trades may pass the same
// key along, so that one is pinned.
type Change<K, V> =
  | insert(key: K, value: V, next: Pin<K>?, detached: Detached?)
  | remove(key: K)
  | set(key: K, value: V)
  | rename(key: K, new_key: K, detached: Detached?)
  | trade(passed: Pin<K>, key: K)
  | move(key: K, next: Pin<K>?)

fn Change.pin(self) -> Pin<K>? {
  match self {
    :insert(_, _, next, _) | :move(_, next) => next
    :trade(passed, _) => passed
    :remove(_) | :set(_, _) | :rename(_, _, _) => none
  }
}

fn Change.detached(self) -> Detached? {
  if self is :insert(_, _, _, detached) | :rename(_, _, detached) { detached } else { none }
}

// A stack of changes, whose last is the first to apply.
type Step<K, V> = List<Change<K, V>>

// Makes a change, and returns the one that takes it back. Values pass between the map and the
// changes without being copied. This panics if the change doesn't fit the map.
fn OrderedMap.apply<K: Key + Copy, V>(
  edit self,
  take change: Change<K, V>,
  edit pins: PinTable<K>,
) -> Change<K, V> {
  proved require @has_pins(pins) and change.is_known_to(pins)
  claim identical(@contents(), after_change((old self).contents(), old change))
  claim identical(after_change(@contents(), result), (old self).contents())
  claim @keeps_handles(old self) and @has_rekeyed(old self, old change, old pins)
  claim @has_pins(pins) and result.is_known_to(pins) and pins.keeps_ids(old pins)

  spec was = old self
  match take change {
    :insert(key, value, next, detached) => {
      spec new_value = value
      @add_entry(key, value, @unpin(next, edit pins))
      pins.attach(detached, @size() - 1)
      proof insert_is_reversed(was, self, key, new_value, next, detached)
      :remove(key)
    }
    :remove(key) => {
      slot = @known_slot(key)
      next = @pin(@chain.after(slot), edit pins)
      detached = pins.detach(slot)
      pins.renumber(@chain.renumbering(slot))
      value = @remove_entry(key, slot)
      proof removal_is_reversed(was, self, key, value, next, detached)
      :insert(key, value, next, detached)
    }
    :set(key, value) => {
      slot = @known_slot(key)
      spec new_value = value
      old_value = replace(edit @slot_values[slot], value)
      proof set_is_reversed(was, self, key, old_value, new_value)
      :set(key, old_value)
    }
    :rename(key, new_key, returning) => {
      slot = @known_slot(key)
      if @has(new_key) { panic("a change fits its map") }
      @replace_key(key, new_key)
      detached = pins.detach(slot)
      pins.attach(returning, slot)
      proof rename_is_reversed(was, self, key, new_key, returning, detached)
      :rename(new_key, key, detached)
    }
    :trade(passed, key) => {
      (a, b) = (pinned_slot(pins, passed), @known_slot(key))
      @trade_keys(a, b)
      proof trade_is_reversed(was, self, passed, key, a, b)
      :trade(passed, key)
    }
    :move(key, next) => {
      old_next = @pin(@chain.after(@known_slot(key)), edit pins)
      @move_entry(key, @unpin(next, edit pins)) catch _ { panic("a change fits its map") }
      proof move_is_reversed(was, self, key, next, old_next)
      :move(key, old_next)
    }
  }
}

// Applies a step's changes, last first, and leaves in it those that take them back. So one call
// undoes it, and the next redoes it.
fn OrderedMap.flip<K: Key + Copy, V>(edit self, edit step: Step<K, V>, edit pins: PinTable<K>) {
  proved require @has_pins(pins) and knows(pins, step)
  claim leads(old step, old self, self) and leads(step, self, old self)
  claim @keeps_handles(old self)
  claim @has_pins(pins) and knows(pins, step) and pins.keeps_ids(old pins)

  var opposite = Step<K, V>()
  opposite.reserve(step.size)
  while step.pop() is some(change) {
    invariant identical(after_step(@contents(), step), after_step((old self).contents(), old step))

    // At every point, the changes that have been gathered lead back to the start.
    invariant leads(opposite, self, old self)
    invariant @has_pins(pins) and pins.keeps_ids(old pins)
    invariant knows(pins, step) and knows(pins, opposite)
    decreases step.size

    opposite.push(@apply(change, edit pins))
  }

  step = opposite
}

// Drops a step that will never be applied.
fn forget<K: Key, V>(take step: Step<K, V>, edit pins: PinTable<K>) {
  claim pins.is_within(old pins)

  for change in step {
    invariant pins.is_within(old pins)

    pins.release(change.pin())
    pins.discard(change.detached())
  }
}

fn OrderedMap.known_slot(self, key: K) -> Slot { @slot_of(key) else panic("a change fits its map") }

fn OrderedMap.pin(self, place: Place, edit pins: PinTable<K>) -> Pin<K>? {
  proved require @has_pins(pins) and @chain.has(place)
  claim @has_pins(pins) and pins.keeps_ids(old pins) and @is_place_of(result, place)
  claim if result is some(pin) { pins.names(pin.id, pin.key()) }

  slot = try place
  pins.pin(slot, @slot_keys.key_at(slot))
}

fn pinned_slot<K: Key>(pins: PinTable<K>, pin: Pin<K>) -> Slot {
  pins.slot(pin.id) else panic("a change fits its map")
}

// Releases a pin, and returns its key's place.
fn OrderedMap.unpin(self, pin: Pin<K>?, edit pins: PinTable<K>) -> Place {
  proved require @has_pins(pins) and if pin is some(held) { pins.names(held.id, held.key()) }
  claim @has_pins(pins) and pins.keeps_ids(old pins) and @is_place_of(pin, result)

  slot = pinned_slot(pins, try pin)
  pins.release(pin)
  slot
}

spec fn key_of<K>(pin: Pin<K>?) -> K? { (try pin).key() }

spec fn OrderedMap.is_place_of(self, pin: Pin<K>?, place: Place) -> Bool {
  if place is some(slot) {
    slot < @size() and pin is some(held) and held.key() == @slot_keys.key_at(slot)
  } else {
    pin is none
  }
}

// Whether every id's slot has the key that the id stands for.
spec fn OrderedMap.has_pins(self, pins: PinTable<K>) -> Bool {
  every id: PinId {
    if pins.slot(id) is some(slot) { slot < @size() and pins.names(id, @slot_keys.key_at(slot)) }
  }
}

// Whether a change's ids stand for the keys that it means.
spec fn Change.is_known_to<K: Key, V>(self, pins: PinTable<K>) -> Bool {
  (if @pin() is some(pin) { pins.names(pin.id, pin.key()) })
    and if self is :insert(key, _, _, some(detached)) | :rename(_, key, some(detached)) {
      pins.names(detached.id, key)
    }
}

spec fn knows<K: Key, V>(pins: PinTable<K>, step: [Change<K, V>]) -> Bool {
  every change in step { change.is_known_to(pins) }
}

// What `rename_keys` needs to know of the slots after a rename or a trade.
spec fn OrderedMap.has_rekeyed(
  self,
  was: OrderedMap<K, V>,
  change: Change<K, V>,
  pins: PinTable<K>,
) -> Bool {
  match change {
    :rename(key, new_key, _) => was.slot_of(key) is some(slot) and @has_renamed(was, slot, new_key)
    :trade(passed, key) =>
      pins.slot(passed.id) is some(a) and was.slot_of(key) is some(b) and @has_traded(was, a, b)
    else => true
  }
}

// For claims: the keys with their values, in order. This is what `pairs` returns.
pub spec fn OrderedMap.contents(self) -> List<(K, V)> {
  opaque

  claim @holds(result)

  var pairs: List<(K, V)> = []
  for done, slot in @chain.order {
    invariant pairs.size == done and every index, pair in pairs {
      @order[index] == pair.0 and identical(@get(pair.0), some(pair.1))
    }

    pairs = pairs + [(@slot_keys.key_at(slot), @slot_values[slot])]
  }

  pairs
}

// For claims: whether two maps have exactly the same keys, values and order.
pub spec fn OrderedMap.has_entries_of(self, other: OrderedMap<K, V>) -> Bool {
  identical(@contents(), other.contents())
}

// For claims: whether no cursor has been opened, closed or forgotten since `was`.
pub spec fn OrderedMap.keeps_handles(self, was: OrderedMap<K, V>) -> Bool {
  @cursors.next_cursor >= was.cursors.next_cursor
    and every cursor: Cursor { @is_open(cursor) == was.is_open(cursor) }
}

// Whether a step's changes turn one map's entries into another's.
spec fn leads<K: Key, V>(step: Step<K, V>, start: OrderedMap<K, V>, end: OrderedMap<K, V>) -> Bool {
  identical(after_step(start.contents(), step), end.contents())
}

// What a step's changes make of some entries.
spec fn after_step<K: Key, V>(pairs: [(K, V)], step: [Change<K, V>]) -> [(K, V)] {
  decreases step.size

  last = step.last() else return pairs
  after_step(after_change(pairs, last), step[..step.size - 1])
}

// What a change makes of some entries.
spec fn after_change<K: Key, V>(pairs: [(K, V)], change: Change<K, V>) -> [(K, V)] {
  opaque

  match change {
    :insert(key, value, next, _) => {
      at = index_of(pairs, key_of(next))
      pairs[..at] + [(key, value)] + pairs[at..]
    }
    :remove(key) => {
      at = index_of(pairs, key)
      if at < pairs.size { pairs.without(at) } else { pairs }
    }
    :set(key, value) => {
      at = index_of(pairs, key)
      if at < pairs.size { pairs.with_item_at(at, (key, value)) } else { pairs }
    }
    :rename(key, new_key, _) => {
      at = index_of(pairs, key)
      if at < pairs.size { pairs.with_item_at(at, (new_key, pairs[at].1)) } else { pairs }
    }
    :trade(passed, key) => {
      (a, b) = (index_of(pairs, key_of(passed)), index_of(pairs, key))
      if a == pairs.size or b == pairs.size { return pairs }
      pairs.with_item_at(a, (pairs[b].0, pairs[a].1)).with_item_at(b, (pairs[a].0, pairs[b].1))
    }
    :move(key, next) => {
      at = index_of(pairs, key)
      if at == pairs.size { return pairs }
      target = landing(at, index_of(pairs, key_of(next)))
      pairs.without(at)[..target] + [pairs[at]] + pairs.without(at)[target..]
    }
  }
}

spec fn index_of<K: Key, V>(pairs: [(K, V)], key: K?) -> Int {
  claim 0 <= result <= pairs.size

  pairs.find_where(pair => pair.0 == key) else pairs.size
}
