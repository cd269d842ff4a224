// Changes to a map's entries, as data that a history can keep.

part of ordered

// A change to one entry, which it names by key. It names any other entry by a pin, since that one's
// key may be long. `next` is the entry to go just before, or none for the end.
//
// In a trade, the entries with those two keys exchange them. A long run of trades may pass the same
// key along, so that one is pinned.
type Change<K, V> =
  | insert(key: K, value: V, next: Pin<K>?)
  | remove(key: K)
  | set(key: K, value: V)
  | rename(key: K, new_key: K)
  | trade(passed: Pin<K>, key: K)
  | move(key: K, next: Pin<K>?)
  // These take back a removal and a rename. They're an insert and a rename whose key is coming
  // back, and `detached` is for any pins that it had when it left.
  | reinsert(key: K, value: V, next: Pin<K>?, detached: Detached?)
  | rename_back(key: K, new_key: K, detached: Detached?)

// A stack of changes, whose last is the first to apply.
type Step<K, V> = List<Change<K, V>>

// Makes a change, and returns the one that takes it back. Values pass between the map and the
// changes without being copied. This panics if the change doesn't fit the map.
fn OrderedMap.apply<K: Key + Copy, V>(
  edit self,
  take change: Change<K, V>,
  edit pins: PinTable<K>,
) -> Change<K, V> {
  proved require @has_pins(pins) and change.is_known_to(pins)
  claim identical(@contents(), after_change((old self).contents(), old change))
  claim identical(after_change(@contents(), result), (old self).contents())
  claim @keeps_handles(old self) and @has_rekeyed(old self, old change, old pins)
  claim @has_pins(pins) and result.is_known_to(pins) and pins.keeps_ids(old pins)

  spec was = old self
  match take change {
    :insert(key, value, next) => {
      spec new_value = value
      @add_entry(key, value, @unpin(next, edit pins))
      proof insert_is_reversed(was, self, key, new_value, next, none)
      :remove(key)
    }
    :reinsert(key, value, next, returning) => {
      spec new_value = value
      @bring_back(key, value, @unpin(next, edit pins), returning, edit pins)
      proof insert_is_reversed(was, self, key, new_value, next, returning)
      :remove(key)
    }
    :remove(key) => {
      slot = @known_slot(key)
      next = @pin(@chain.after(slot), edit pins)
      (value, detached) = @take_out(key, slot, edit pins)
      proof removal_is_reversed(was, self, key, value, next, detached)
      :reinsert(key, value, next, detached)
    }
    :set(key, value) => {
      slot = @known_slot(key)
      spec new_value = value
      old_value = replace(edit @slot_values[slot], value)
      proof set_is_reversed(was, self, key, old_value, new_value)
      :set(key, old_value)
    }
    :rename(key, new_key) => {
      detached = @exchange_key(key, new_key, none, edit pins)
      proof rename_is_reversed(was, self, key, new_key, none, detached)
      :rename_back(new_key, key, detached)
    }
    :rename_back(key, new_key, returning) => {
      detached = @exchange_key(key, new_key, returning, edit pins)
      proof rename_is_reversed(was, self, key, new_key, returning, detached)
      :rename_back(new_key, key, detached)
    }
    :trade(passed, key) => {
      (a, b) = (pinned_slot(pins, passed), @known_slot(key))
      @trade_keys(a, b)
      proof trade_is_reversed(was, self, passed, key, a, b)
      :trade(passed, key)
    }
    :move(key, next) => {
      old_next = @pin(@chain.after(@known_slot(key)), edit pins)
      @move_entry(key, @unpin(next, edit pins)) catch _ { panic("a change fits its map") }
      proof move_is_reversed(was, self, key, next, old_next)
      :move(key, old_next)
    }
  }
}

// Applies a step's changes, last first, and leaves in it those that take them back. So one call
// undoes it, and the next redoes it.
fn OrderedMap.flip<K: Key + Copy, V>(edit self, edit step: Step<K, V>, edit pins: PinTable<K>) {
  proved require @has_pins(pins) and knows(pins, step)
  claim leads(old step, old self, self) and leads(step, self, old self)
  claim @keeps_handles(old self)
  claim @has_pins(pins) and knows(pins, step) and pins.keeps_ids(old pins)

  var opposite = Step<K, V>()
  opposite.reserve(step.size)
  while step.pop() is some(change) {
    invariant identical(after_step(@contents(), step), after_step((old self).contents(), old step))

    // At every point, the changes that have been gathered lead back to the start.
    invariant leads(opposite, self, old self)
    invariant @has_pins(pins) and pins.keeps_ids(old pins)
    invariant knows(pins, step) and knows(pins, opposite)
    decreases step.size

    opposite.push(@apply(change, edit pins))
  }

  step = opposite
}

fn OrderedMap.known_slot(self, key: K) -> Slot { @slot_of(key) else panic("a change fits its map") }
