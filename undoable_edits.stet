// Editing a map that has a history. Each edit gives a plain map's answer or refusal, and is
// recorded unless it writes no value and leaves the keys and their order as they were.
// `rename_keys` is in undoable_renaming.stet.

part of ordered

pub fn UndoableMap.put(edit self, take key: K, take value: V) -> ignorable V? {
  previous: V? = copy @map.get(key)
  @write(key, value)
  previous
}

// This is `get_or_insert`, for reading. It has another name so that
// `get_or_insert(key, []).push(x)` doesn't build, since that would silently edit the copy.
pub fn UndoableMap.get_copy_or_insert(edit self, take key: K, take value: V) -> V {
  slot = @map.slot_of(key) else @size()
  if slot == @size() { @make(:insert(key, value, none)) }
  @map.slot_values[slot]
}

// Changes a key's value in place, or returns false if the key is missing. `change` edits a copy,
// which then takes the value's place, so if it fails, nothing has changed.
pub fn UndoableMap.update<K: Key + Copy, V: Copy, E>(
  edit self,
  key: K,
  change: fn(edit V) fails E,
) -> ignorable Bool fails E {
  @update_entry(@map.slot_of(key), change)
}

// Like `update`, for the value under a cursor. At the end, it returns false.
pub fn UndoableMap.update_at<K: Key + Copy, V: Copy, E>(
  edit self,
  cursor: Cursor,
  change: fn(edit V) fails E,
) -> ignorable Bool fails E {
  require @is_open(cursor)

  @update_entry(@map.cursors.place_of(cursor.id), change)
}

// Like `update`, but if the key is missing, `change` edits `value`, which is then added last.
pub fn UndoableMap.update_or_insert<K: Key + Copy, V: Copy, E>(
  edit self,
  take key: K,
  take value: V,
  change: fn(edit V) fails E,
) fails E {
  if @update(key, change) { return }
  change(edit value)
  @make(:insert(key, value, none))
}

pub fn UndoableMap.put_all(edit self, other: OrderedMap<K, V>) {
  from other

  for slot in other.chain.slots() {
    @write(other.slot_keys.key_at(slot), other.slot_values[slot])
  }
}

pub fn UndoableMap.rename(edit self, key: K, take new_key: K) fails Refusal {
  slot = @map.slot_of(key) else fail :missing_key
  if new_key == key { return }
  if @has(new_key) { fail :duplicate_key }
  @make(:rename(@map.slot_keys.key_at(slot), new_key))
}

pub fn UndoableMap.remove(edit self, key: K) -> ignorable V? { (try @pop(@map.slot_of(key))).1 }

pub fn UndoableMap.remove_at(edit self, cursor: Cursor) -> ignorable (K, V)? {
  require @is_open(cursor)

  @pop(@map.cursors.place_of(cursor.id))
}

pub fn UndoableMap.pop_first(edit self) -> ignorable (K, V)? { @pop(@map.chain.after(none)) }

pub fn UndoableMap.pop_last(edit self) -> ignorable (K, V)? { @pop(@map.chain.before(none)) }

// If `keep` fails, the entries that were removed so far stay removed, and are recorded.
pub fn UndoableMap.retain<K: Key + Copy, V: Copy, E>(edit self, keep: fn(K, V) -> Bool fails E)
    fails E {
  var place = @map.chain.after(none)
  while place is some(slot) {
    place = @map.chain.after(slot)
    if keep(@map.slot_keys.key_at(slot), @map.slot_values[slot]) { continue }
    place = @map.chain.renumbering(slot).follow(place)
    @make(:remove(@map.slot_keys.key_at(slot)))
  }
}

pub fn UndoableMap.clear(edit self) { @retain((_, _) => false) }

pub fn UndoableMap.insert_before(edit self, anchor: K, take key: K, take value: V) fails Refusal {
  @insert_entry(key, value, @map.anchor_slot(anchor))
}

pub fn UndoableMap.insert_after(edit self, anchor: K, take key: K, take value: V) fails Refusal {
  @insert_entry(key, value, @map.chain.after(@map.anchor_slot(anchor)))
}

pub fn UndoableMap.insert_at(edit self, cursor: Cursor, take key: K, take value: V) fails Refusal {
  require @is_open(cursor)

  @insert_entry(key, value, @map.cursors.place_of(cursor.id))
}

pub fn UndoableMap.move_before(edit self, anchor: K, key: K) fails Refusal {
  @move_entry(key, @map.anchor_slot(anchor))
}

pub fn UndoableMap.move_after(edit self, anchor: K, key: K) fails Refusal {
  @move_entry(key, @map.chain.after(@map.anchor_slot(anchor)))
}

pub fn UndoableMap.move_to_front(edit self, key: K) fails Refusal {
  @move_entry(key, @map.chain.after(none))
}

pub fn UndoableMap.move_to_back(edit self, key: K) fails Refusal { @move_entry(key, none) }

// This is `put`, without a copy of the old value to return.
fn UndoableMap.write(edit self, take key: K, take value: V) {
  @make(if @has(key) { :set(key, value) } else { :insert(key, value, none) })
}

fn UndoableMap.update_entry<K: Key + Copy, V: Copy, E>(
  edit self,
  place: Place,
  change: fn(edit V) fails E,
) -> Bool fails E {
  require @map.chain.has(place)

  slot = place else return false
  var value = copy @map.slot_values[slot]
  change(edit value)
  @make(:set(@map.slot_keys.key_at(slot), value))
  true
}

// The history keeps the entry, so the caller gets a copy.
fn UndoableMap.pop(edit self, place: Place) -> (K, V)? {
  require @map.chain.has(place)

  slot = try place
  entry: (K, V) = (@map.slot_keys.key_at(slot), @map.slot_values[slot])
  @make(:remove(entry.0))
  entry
}

fn UndoableMap.insert_entry(edit self, take key: K, take value: V, next: Place) {
  require @map.chain.has(next)

  if @has(key) { fail Refusal.duplicate_key }
  pin = @map.pin(next, edit @pins)
  @make(:insert(key, value, pin))
}

fn UndoableMap.move_entry(edit self, key: K, next: Place) {
  require @map.chain.has(next)

  slot = @map.slot_of(key) else fail Refusal.missing_key
  if next == slot or next == @map.chain.after(slot) { return }
  pin = @map.pin(next, edit @pins)
  @make(:move(@map.slot_keys.key_at(slot), pin))
}
