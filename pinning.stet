// Keeping a history's pins in step with its map. core/pin_table.stet says what a pin is.

part of ordered

fn OrderedMap.pin(self, place: Place, edit pins: PinTable<K>) -> Pin<K>? {
  proved require @has_pins(pins) and @chain.has(place)
  claim @has_pins(pins) and pins.keeps_ids(old pins) and @is_place_of(result, place)
  claim if result is some(pin) { pins.names(pin.id, pin.key()) }

  slot = try place
  pins.pin(slot, @slot_keys.key_at(slot))
}

fn pinned_slot<K: Key>(pins: PinTable<K>, pin: Pin<K>) -> Slot {
  pins.slot(pin.id) else panic("a change fits its map")
}

// Releases a pin, and returns its key's place.
fn OrderedMap.unpin(self, pin: Pin<K>?, edit pins: PinTable<K>) -> Place {
  proved require @has_pins(pins) and if pin is some(held) { pins.names(held.id, held.key()) }
  claim @has_pins(pins) and pins.keeps_ids(old pins) and @is_place_of(pin, result)

  slot = pinned_slot(pins, try pin)
  pins.release(pin)
  slot
}

spec fn key_of<K>(pin: Pin<K>?) -> K? { (try pin).key() }

spec fn OrderedMap.is_place_of(self, pin: Pin<K>?, place: Place) -> Bool {
  if place is some(slot) {
    slot < @size() and pin is some(held) and held.key() == @slot_keys.key_at(slot)
  } else {
    pin is none
  }
}

// Whether every id's slot has the key that the id stands for.
spec fn OrderedMap.has_pins(self, pins: PinTable<K>) -> Bool {
  every id: PinId {
    if pins.slot(id) is some(slot) { slot < @size() and pins.names(id, @slot_keys.key_at(slot)) }
  }
}

// Whether a change's ids stand for the keys that it means.
spec fn Change.is_known_to<K: Key, V>(self, pins: PinTable<K>) -> Bool {
  (if @pin() is some(pin) { pins.names(pin.id, pin.key()) })
    and if self is :insert(key, _, _, some(detached)) | :rename(_, key, some(detached)) {
      pins.names(detached.id, key)
    }
}

spec fn knows<K: Key, V>(pins: PinTable<K>, step: [Change<K, V>]) -> Bool {
  every change in step { change.is_known_to(pins) }
}
