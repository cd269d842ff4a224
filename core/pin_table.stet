// Small handles to a map's keys, which find a key's slot without copying or hashing the key.
//
// A slot alone won't do, since a removal renumbers slots. So the table's owner tells it when a key
// changes slots, leaves the map or comes back.

import ./chain { Renumbering, Slot }
import ./peak { Peak }

// Ids are never used twice, so an id always stands for the same key.
pub type PinId = Size

// One use of an id. Its holder has to release it, once.
pub type Pin<K> { pub readonly id: PinId, pinned: ProofOnly<Pinned<K>> }

// A proof only knows that a Text is valid if it's inside a record.
type Pinned<K> { key: K }

// For claims: the key that was pinned.
pub spec fn Pin.key(self) -> K { @pinned.key }

// The id of a pinned key that has left the map. Its holder has to attach or discard it, once.
pub type Detached { pub readonly id: PinId }

// Where a pinned key is, and how many pins it has, which is at least one.
type Row { slot: Slot, pins: Int }

// All the pins on one slot share an id, so they move together, however many there are.
pub type PinTable<K: Key> {
  // Only the pinned keys that are in the map have rows.
  rows: Map<PinId, Row> = Map(),
  id_at: Map<Slot, PinId> = Map(),
  absent: AbsentIds = AbsentIds {},
  next_id: PinId = 0,
  // Every id in `id_at` has a row, so the peak of `rows` does for both.
  peak: Peak = Peak.new(),
  // For claims: the key that each id stands for.
  pub readonly keys: ProofOnly<List<Pinned<K>>> = proof_only([]),
}
  claim @keys.size == @next_id
  claim every slot: Slot {
    if @id_at.get(slot) is some(id) { @slot(id) == slot }
  }
  claim every id: PinId {
    if @slot(id) is some(slot) { @id_at.get(slot) == id }
  }
  claim every id: PinId {
    if @rows.has(id) { id < @next_id }
  }

pub fn PinTable.new() -> PinTable<K> {
  claim every id: PinId { result.slot(id) is none }

  PinTable {}
}

// Returns none if the id's key is out of the map, or all of its pins have been released.
pub fn PinTable.slot(self, id: PinId) -> Slot? { (try @rows.get(id)).slot }

// Pins the key that's in a slot.
pub fn PinTable.pin(edit self, slot: Slot, key: K) -> Pin<K> {
  proved require every id: PinId {
    if @slot(id) == slot { @names(id, key) }
  }

  claim result.key() == key and @names(result.id, key) and @slot(result.id) == slot
  claim every id: PinId { id == result.id or @slot(id) == (old self).slot(id) }
  claim @keeps_ids(old self)

  id: PinId = @id_at.get_or_insert(slot, @next_id)
  if id == @next_id {
    @next_id += 1
    @keys = proof_only(@keys + [Pinned { key }])
  }

  @rows.get_or_insert(id, Row { slot, pins: 0 }).pins += 1
  Pin { id, pinned: proof_only(Pinned { key }) }
}

pub fn PinTable.release(edit self, pin: Pin<K>?) {
  claim @is_within(old self)

  id = pin?.id else return
  edit row = @rows.get(id) else return @absent.drop_holder(id)
  row.pins -= 1
  if row.pins > 0 { return }
  @id_at.swap_remove(row.slot)
  @rows.swap_remove(id)
  @shrink_if_sparse()
}

// Call this when a key leaves its slot. It returns none if the key isn't pinned.
pub fn PinTable.detach(edit self, slot: Slot) -> Detached? {
  spec was = old self
  claim identical(@keys, was.keys) and if result is some(detached) { was.slot(detached.id) == slot }
  claim every id: PinId {
    @slot(id) == if was.slot(id) == slot { none } else { was.slot(id) }
  }

  id = try @id_at.swap_remove(slot)
  row = @rows.swap_remove(id) else panic("a slot's id has a row")
  @shrink_if_sparse()
  @absent.add(id, row.pins)
  Detached { id }
}

// Call this when a removal gives another key the slot of the one that was just detached.
pub fn PinTable.renumber(edit self, renumbering: Renumbering) {
  proved require every id: PinId { @slot(id) != renumbering.target }
  spec was = old self
  claim identical(@keys, was.keys)
  claim every id: PinId { @slot(id) == renumbering.follow(was.slot(id)) }

  id = @id_at.swap_remove(renumbering.source) else return
  @rows[id].slot = renumbering.target
  @id_at[renumbering.target] = id
}

// Call this when a key has a slot again. Its pins may all have been released in the meantime.
pub fn PinTable.attach(edit self, detached: Detached?, slot: Slot) {
  proved require every id: PinId { @slot(id) != slot }
  proved require if detached is some(returning) { returning.id < @keys.size }
  spec was = old self
  claim identical(@keys, was.keys)
  claim every id: PinId {
    @slot(id) is none or @slot(id) == was.slot(id) or (detached?.id == id and @slot(id) == slot)
  }

  id = detached?.id else return
  pins = @absent.remove(id)
  if pins == 0 { return }
  if @rows.put(id, Row { slot, pins }) is not none { panic("a key has one slot") }
  @id_at[slot] = id
}

// Call this when a key will never come back.
pub fn PinTable.discard(edit self, detached: Detached?) {
  claim @is_within(old self)

  if detached is some(gone) { @absent.drop_holder(gone.id) }
}

// For claims: whether this table is `was`, less any number of ids.
pub spec fn PinTable.is_within(self, was: PinTable<K>) -> Bool {
  identical(@keys, was.keys) and every id: PinId { @slot(id) is none or @slot(id) == was.slot(id) }
}

// For claims: whether an id stands for that key.
pub spec fn PinTable.names(self, id: PinId, key: K) -> Bool {
  id < @keys.size and @keys[id].key == key
}

// For claims: whether each of the ids in `was` still stands for its key.
pub spec fn PinTable.keeps_ids(self, was: PinTable<K>) -> Bool {
  was.keys.size <= @keys.size and every id, key in was.keys { @keys[id] == key }
}

fn PinTable.shrink_if_sparse(edit self) {
  if not @peak.should_shrink(@rows.size) { return }
  @rows.shrink_to_fit()
  @id_at.shrink_to_fit()
}

// Counts what still holds the id of each key that's out of the map: its pins, and its Detached.
// Those may go in any order. The usual count isn't stored, so a run of removals takes no room here.
type AbsentIds { holders: Map<PinId, Int> = Map(), peak: Peak = Peak.new() }

// One pin, and the Detached.
const usual_holders = 2

// Starts to count for a key that leaves with that many pins.
fn AbsentIds.add(edit self, id: PinId, pins: Int) {
  holders = pins + 1
  if holders != usual_holders { @holders[id] = holders }
}

// Stops counting for a key whose Detached has brought it back, and returns how many pins it has.
fn AbsentIds.remove(edit self, id: PinId) -> Int {
  holders = @holders.get(id) else return usual_holders - 1
  pins = holders - 1
  @erase(id)
  pins
}

fn AbsentIds.drop_holder(edit self, id: PinId) {
  edit holders = @holders.get_or_insert(id, usual_holders)
  holders -= 1
  if holders == 0 or holders == usual_holders { @erase(id) }
}

fn AbsentIds.erase(edit self, id: PinId) {
  @holders.swap_remove(id)
  if @peak.should_shrink(@holders.size) { @holders.shrink_to_fit() }
}
