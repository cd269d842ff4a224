// Small handles to a map's keys, which find a key's slot without copying or hashing the key.
//
// A slot alone won't do, since a removal renumbers slots. So the table's owner tells it when a key
// changes slots, leaves the map or comes back.

import ./chain { Slot }
import ./peak { Peak }

// Ids are never used twice, so an id always stands for the same key.
pub type PinId = Size

// One use of an id. Its holder has to release it, once.
pub type Pin<K> { pub readonly id: PinId, pinned: ProofOnly<Pinned<K>> }

// A proof only knows that a Text is valid if it's inside a record.
type Pinned<K> { key: K }

// For claims: the key that was pinned.
pub spec fn Pin.key(self) -> K { @pinned.key }

// The id of a pinned key that has left the map. Its holder has to attach or discard it, once.
pub type Detached { pub readonly id: PinId }

// An id has a row unless `pins` would be 0. While its key is out of the map, `slot` is none and
// `pins` is one too few. Most keys have just one pin, so a run of removals leaves no rows behind.
type Row { slot: Slot? = none, pins: Int = 0 }

// All the pins on one slot share an id, so they move together, however many there are.
pub type PinTable<K: Key> {
  rows: Map<PinId, Row> = Map(),
  id_at: Map<Slot, PinId> = Map(),
  next_id: PinId = 0,
  // Every id in `id_at` has a row, so the peak of `rows` does for both.
  peak: Peak = Peak.new(),
  // For claims: the key that each id stands for.
  pub readonly keys: ProofOnly<List<Pinned<K>>> = proof_only([]),
}
  claim @keys.size == @next_id
  claim every slot: Slot {
    if @id_at.get(slot) is some(id) { @slot(id) == slot }
  }
  claim every id: PinId {
    if @slot(id) is some(slot) { @id_at.get(slot) == id }
  }
  claim every id: PinId {
    if @rows.has(id) { id < @next_id }
  }

pub fn PinTable.new() -> PinTable<K> {
  claim every id: PinId { result.slot(id) is none }

  PinTable {}
}

// Returns none if the id's key is out of the map, or all of its pins have been released.
pub fn PinTable.slot(self, id: PinId) -> Slot? { (try @rows.get(id)).slot }

// Pins the key that's in a slot.
pub fn PinTable.pin(edit self, slot: Slot, key: K) -> Pin<K> {
  proved require every id: PinId {
    if @slot(id) == slot { @names(id, key) }
  }

  claim result.key() == key and @names(result.id, key) and @slot(result.id) == slot
  claim every id: PinId { id == result.id or @slot(id) == (old self).slot(id) }
  claim @keeps_ids(old self)

  id: PinId = @id_at.get_or_insert(slot, @next_id)
  if id == @next_id {
    @next_id += 1
    @keys = proof_only(@keys + [Pinned { key }])
  }

  @rows.get_or_insert(id, Row { slot }).pins += 1
  Pin { id, pinned: proof_only(Pinned { key }) }
}

pub fn PinTable.release(edit self, pin: Pin<K>?) {
  claim @is_within(old self)

  if pin is some(held) { @add_pins(held.id, -1) }
}

// Call this when a key leaves its slot. It returns none if the key isn't pinned.
pub fn PinTable.detach(edit self, slot: Slot) -> Detached? {
  spec was = old self
  claim identical(@keys, was.keys) and if result is some(detached) { was.slot(detached.id) == slot }
  claim every id: PinId {
    @slot(id) == if was.slot(id) == slot { none } else { was.slot(id) }
  }

  id = try @id_at.swap_remove(slot)
  @rows[id].slot = none
  @add_pins(id, -1)
  Detached { id }
}

// Call this when a key has a slot again. Its pins may all have been released in the meantime.
pub fn PinTable.attach(edit self, detached: Detached?, slot: Slot) {
  proved require every id: PinId { @slot(id) != slot }
  spec was = old self
  claim identical(@keys, was.keys)
  claim every id: PinId {
    @slot(id) is none or @slot(id) == was.slot(id) or (detached?.id == id and @slot(id) == slot)
  }

  id = detached?.id else return
  @add_pins(id, 1)
  edit row = @rows.get(id) else return
  if row.slot is not none { panic("a key has one slot") }
  row.slot = slot
  @id_at[slot] = id
}

// Call this when a key will never come back.
pub fn PinTable.discard(edit self, detached: Detached?) {
  claim @is_within(old self)

  if detached is some(gone) { @add_pins(gone.id, 1) }
}

// For claims: whether this table is `was`, less any number of ids.
pub spec fn PinTable.is_within(self, was: PinTable<K>) -> Bool {
  identical(@keys, was.keys) and every id: PinId { @slot(id) is none or @slot(id) == was.slot(id) }
}

// For claims: whether an id stands for that key.
pub spec fn PinTable.names(self, id: PinId, key: K) -> Bool {
  id < @keys.size and @keys[id].key == key
}

// For claims: whether each of the ids in `was` still stands for its key.
pub spec fn PinTable.keeps_ids(self, was: PinTable<K>) -> Bool {
  was.keys.size <= @keys.size and every id, key in was.keys { @keys[id] == key }
}

fn PinTable.add_pins(edit self, id: PinId, count: Int) {
  require id < @next_id
  claim @is_within(old self)

  edit row = @rows.get_or_insert(id, Row {})
  row.pins += count
  if row.pins != 0 { return }
  if row.slot is some(slot) { @id_at.swap_remove(slot) }
  @rows.swap_remove(id)
  if @peak.should_shrink(@rows.size) {
    @rows.shrink_to_fit()
    @id_at.shrink_to_fit()
  }
}
