// Editing a map that has a history. Each edit gives a plain map's answer or refusal, and is
// recorded unless it writes no value and leaves the keys and their order as they were.

part of ordered

pub fn UndoableMap.put(edit self, take key: K, take value: V) -> ignorable V? {
  previous: V? = copy @map.get(key)
  @write(key, value)
  previous
}

pub fn UndoableMap.rename(edit self, key: K, take new_key: K) fails Refusal {
  slot = @map.slot_of(key) else fail :missing_key
  if new_key == key { return }
  if @has(new_key) { fail :duplicate_key }
  @make(:rename(@map.slot_keys.key_at(slot), new_key))
}

pub fn UndoableMap.remove(edit self, key: K) -> ignorable V? {
  slot = try @map.slot_of(key)
  value: V = copy @map.slot_values[slot]
  @make(:remove(@map.slot_keys.key_at(slot)))
  value
}

pub fn UndoableMap.insert_before(edit self, anchor: K, take key: K, take value: V) fails Refusal {
  @insert_entry(key, value, @map.anchor_slot(anchor))
}

pub fn UndoableMap.insert_after(edit self, anchor: K, take key: K, take value: V) fails Refusal {
  @insert_entry(key, value, @map.chain.after(@map.anchor_slot(anchor)))
}

pub fn UndoableMap.move_before(edit self, anchor: K, key: K) fails Refusal {
  @move_entry(key, @map.anchor_slot(anchor))
}

pub fn UndoableMap.move_after(edit self, anchor: K, key: K) fails Refusal {
  @move_entry(key, @map.chain.after(@map.anchor_slot(anchor)))
}

pub fn UndoableMap.move_to_front(edit self, key: K) fails Refusal {
  @move_entry(key, @map.chain.after(none))
}

pub fn UndoableMap.move_to_back(edit self, key: K) fails Refusal { @move_entry(key, none) }

// This is `put`, without a copy of the old value to return.
fn UndoableMap.write(edit self, take key: K, take value: V) {
  @make(if @has(key) { :set(key, value) } else { :insert(key, value, none) })
}

fn UndoableMap.insert_entry(edit self, take key: K, take value: V, next: Place) {
  require @map.chain.has(next)

  if @has(key) { fail Refusal.duplicate_key }
  @make(:insert(key, value, @map.key_in(next)))
}

fn UndoableMap.move_entry(edit self, key: K, next: Place) {
  require @map.chain.has(next)

  slot = @map.slot_of(key) else fail Refusal.missing_key
  if next == slot or next == @map.chain.after(slot) { return }
  @make(:move(@map.slot_keys.key_at(slot), @map.key_in(next)))
}
