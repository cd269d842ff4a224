// Keeping a history's pins in step with its map. core/pin_table.stet says what a pin is.

part of ordered

// A key that's out of the map. One that was pinned when it left has a Detached, so that its pins
// find it again when an undo or a redo brings it back.
type AbsentKey<K> { key: K, detached: Detached? }

// A key that comes from the caller, and so has no pins.
fn fresh<K>(take key: K) -> AbsentKey<K> { AbsentKey { key, detached: none } }

// `add_entry`, for a map with pins.
fn OrderedMap.bring_in(
  edit self,
  take absent: AbsentKey<K>,
  take value: V,
  next: Place,
  edit pins: PinTable<K>,
) {
  proved require @has_pins(pins) and absent.is_known_to(pins) and @chain.has(next)
  claim not (old self).has(old absent.key)
  claim @is_with(old self, (old @chain).rank(next), old absent.key, old value)
  claim @has_pins(pins) and pins.keeps_ids(old pins)

  @add_entry(take absent.key, value, next)
  pins.attach(absent.detached, @size() - 1)
}

// `remove_entry`, for a map with pins.
fn OrderedMap.take_out(
  edit self,
  take key: K,
  slot: Slot,
  edit pins: PinTable<K>,
) -> (AbsentKey<K>, V) {
  proved require @has_pins(pins) and @slot_of(key) == slot
  claim @is_without(old self, old key) and identical(some(result.1), (old self).get(old key))
  claim result.0.key == old key and result.0.is_known_to(pins)
  claim @has_pins(pins) and pins.keeps_ids(old pins)

  detached = pins.detach(slot)
  pins.renumber(@chain.renumbering(slot))
  value = @remove_entry(key, slot)
  (AbsentKey { key, detached }, value)
}

// `replace_key`, for a map with pins. It returns the key that has left.
fn OrderedMap.exchange_key(
  edit self,
  slot: Slot,
  take key: K,
  take new: AbsentKey<K>,
  edit pins: PinTable<K>,
) -> AbsentKey<K> {
  proved require @slot_of(key) == slot and not @has(new.key)
  proved require @has_pins(pins) and new.is_known_to(pins)
  spec was = old self
  claim @order == was.order.with_item_at(was.rank(old key), old new.key)
  claim @has_renamed(was, slot, old new.key)
  claim result.key == old key and result.is_known_to(pins)
  claim @has_pins(pins) and pins.keeps_ids(old pins)

  @replace_key(key, take new.key)
  detached = pins.detach(slot)
  pins.attach(new.detached, slot)
  AbsentKey { key, detached }
}

// Pins the key that's at a place, or returns none for the end.
fn OrderedMap.pin(self, place: Place, edit pins: PinTable<K>) -> Pin<K>? {
  proved require @has_pins(pins) and @chain.has(place)
  claim @has_pins(pins) and pins.keeps_ids(old pins) and @is_place_of(result, place)
  claim if result is some(pin) { pins.names(pin.id, pin.key()) }

  slot = try place
  pins.pin(slot, @slot_keys.key_at(slot))
}

fn pinned_slot<K: Key>(pins: PinTable<K>, pin: Pin<K>) -> Slot {
  pins.slot(pin.id) else panic("a change fits its map")
}

// Releases a pin, and returns its key's place.
fn OrderedMap.unpin(self, pin: Pin<K>?, edit pins: PinTable<K>) -> Place {
  proved require @has_pins(pins) and if pin is some(held) { pins.names(held.id, held.key()) }
  claim @has_pins(pins) and pins.keeps_ids(old pins) and @is_place_of(pin, result)

  slot = pinned_slot(pins, try pin)
  pins.release(pin)
  slot
}

// Drops a step that will never be applied, and lets go of the ids that its changes hold.
fn forget<K: Key, V>(take step: Step<K, V>, edit pins: PinTable<K>) {
  claim pins.is_within(old pins)

  for change in step {
    invariant pins.is_within(old pins)

    pins.release(change.pin())
    pins.discard(change.detached())
  }
}

fn Change.pin(self) -> Pin<K>? {
  match self {
    :insert(_, _, next) | :move(_, next) => next
    :trade(passed, _) => passed
    :remove(_) | :set(_, _) | :rename(_, _) => none
  }
}

fn Change.detached(self) -> Detached? {
  if self is :insert(absent, _, _) | :rename(_, absent) { absent.detached } else { none }
}

spec fn key_of<K>(pin: Pin<K>?) -> K? { (try pin).key() }

spec fn OrderedMap.is_place_of(self, pin: Pin<K>?, place: Place) -> Bool {
  if place is some(slot) {
    slot < @size() and pin is some(held) and held.key() == @slot_keys.key_at(slot)
  } else {
    pin is none
  }
}

// Whether every id's slot has the key that the id stands for.
spec fn OrderedMap.has_pins(self, pins: PinTable<K>) -> Bool {
  every id: PinId {
    if pins.slot(id) is some(slot) { slot < @size() and pins.names(id, @slot_keys.key_at(slot)) }
  }
}

// Whether a change's ids stand for the keys that it means.
spec fn Change.is_known_to<K: Key, V>(self, pins: PinTable<K>) -> Bool {
  (if @pin() is some(pin) { pins.names(pin.id, pin.key()) })
    and if self is :insert(absent, _, _) | :rename(_, absent) { absent.is_known_to(pins) }
}

spec fn AbsentKey.is_known_to<K: Key>(self, pins: PinTable<K>) -> Bool {
  if @detached is some(detached) { pins.names(detached.id, @key) }
}

spec fn knows<K: Key, V>(pins: PinTable<K>, step: [Change<K, V>]) -> Bool {
  every change in step { change.is_known_to(pins) }
}
