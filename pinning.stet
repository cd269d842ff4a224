// Keeping a history's pins in step with its map. core/pin_table.stet says what a pin is.

part of ordered

// `add_entry`, for a key that was taken out. `returning` gives it its pins again.
fn OrderedMap.bring_back(
  edit self,
  take key: K,
  take value: V,
  next: Place,
  returning: Detached?,
  edit pins: PinTable<K>,
) {
  proved require @has_pins(pins) and stands_for(pins, returning, key) and @chain.has(next)
  claim not (old self).has(old key)
  claim @is_with(old self, (old @chain).rank(next), old key, old value)
  claim @has_pins(pins) and pins.keeps_ids(old pins)

  @add_entry(key, value, next)
  pins.attach(returning, @size() - 1)
}

// `remove_entry`, for a map with pins. It also returns what gives the key its pins again.
fn OrderedMap.take_out(edit self, key: K, slot: Slot, edit pins: PinTable<K>) -> (V, Detached?) {
  proved require @has_pins(pins) and @slot_of(key) == slot
  claim @is_without(old self, key) and identical(some(result.0), (old self).get(key))
  claim @has_pins(pins) and pins.keeps_ids(old pins) and stands_for(pins, result.1, key)

  detached = pins.detach(slot)
  pins.renumber(@chain.renumbering(slot))
  (@remove_entry(key, slot), detached)
}

// `replace_key`, for a map with pins. The old key leaves as in `take_out`, and the new one arrives
// as in `bring_back`.
fn OrderedMap.exchange_key(
  edit self,
  key: K,
  take new_key: K,
  returning: Detached?,
  edit pins: PinTable<K>,
) -> Detached? {
  proved require @has_pins(pins) and stands_for(pins, returning, new_key)
  spec was = old self
  claim @order == was.order.with_item_at(was.rank(key), old new_key)
  claim was.slot_of(key) is some(slot) and @has_renamed(was, slot, old new_key)
  claim @has_pins(pins) and pins.keeps_ids(old pins) and stands_for(pins, result, key)

  slot = @known_slot(key)
  if @has(new_key) { panic("a change fits its map") }
  @replace_key(key, new_key)
  detached = pins.detach(slot)
  pins.attach(returning, slot)
  detached
}

// Pins the key that's at a place, or returns none for the end.
fn OrderedMap.pin(self, place: Place, edit pins: PinTable<K>) -> Pin<K>? {
  proved require @has_pins(pins) and @chain.has(place)
  claim @has_pins(pins) and pins.keeps_ids(old pins) and @is_place_of(result, place)
  claim if result is some(pin) { pins.names(pin.id, pin.key()) }

  slot = try place
  pins.pin(slot, @slot_keys.key_at(slot))
}

fn pinned_slot<K: Key>(pins: PinTable<K>, pin: Pin<K>) -> Slot {
  pins.slot(pin.id) else panic("a change fits its map")
}

// Releases a pin, and returns its key's place.
fn OrderedMap.unpin(self, pin: Pin<K>?, edit pins: PinTable<K>) -> Place {
  proved require @has_pins(pins) and if pin is some(held) { pins.names(held.id, held.key()) }
  claim @has_pins(pins) and pins.keeps_ids(old pins) and @is_place_of(pin, result)

  slot = pinned_slot(pins, try pin)
  pins.release(pin)
  slot
}

// Drops a step that will never be applied, and lets go of the ids that its changes hold.
fn forget<K: Key, V>(take step: Step<K, V>, edit pins: PinTable<K>) {
  claim pins.is_within(old pins)

  for change in step {
    invariant pins.is_within(old pins)

    pins.release(change.pin())
    pins.discard(change.detached())
  }
}

fn Change.pin(self) -> Pin<K>? {
  match self {
    :insert(_, _, next) | :reinsert(_, _, next, _) | :move(_, next) => next
    :trade(passed, _) => passed
    :remove(_) | :set(_, _) | :rename(_, _) | :rename_back(_, _, _) => none
  }
}

fn Change.detached(self) -> Detached? {
  if self is :reinsert(_, _, _, detached) | :rename_back(_, _, detached) { detached } else { none }
}

spec fn OrderedMap.is_place_of(self, pin: Pin<K>?, place: Place) -> Bool {
  if place is some(slot) {
    slot < @size() and pin is some(held) and held.key() == @slot_keys.key_at(slot)
  } else {
    pin is none
  }
}

// Whether every id's slot has the key that the id stands for.
spec fn OrderedMap.has_pins(self, pins: PinTable<K>) -> Bool {
  every id: PinId {
    if pins.slot(id) is some(slot) { slot < @size() and pins.names(id, @slot_keys.key_at(slot)) }
  }
}

// Whether a change's ids stand for the keys that it means.
spec fn Change.is_known_to<K: Key, V>(self, pins: PinTable<K>) -> Bool {
  (if @pin() is some(pin) { pins.names(pin.id, pin.key()) })
    and if self is :reinsert(key, _, _, detached) | :rename_back(_, key, detached) {
      stands_for(pins, detached, key)
    }
}

spec fn stands_for<K: Key>(pins: PinTable<K>, detached: Detached?, key: K) -> Bool {
  if detached is some(held) { pins.names(held.id, key) }
}

spec fn knows<K: Key, V>(pins: PinTable<K>, step: [Change<K, V>]) -> Bool {
  every change in step { change.is_known_to(pins) }
}
