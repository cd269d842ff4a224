// Changes to a map's entries, as data that a history can keep.

part of ordered

// A change to one entry. It names entries by key, since a removal renumbers their slots. `next` is
// the key to go just before, or none for the end.
type Change<K, V> =
  | insert(key: K, value: V, next: K?)
  | remove(key: K)
  | set(key: K, value: V)
  | rename(key: K, new_key: K)
  | move(key: K, next: K?)

// A stack of changes, whose last is the first to apply.
type Step<K, V> = List<Change<K, V>>

// Makes a change, and returns the one that takes it back. Values pass between the map and the
// changes without being copied. This panics if the map would refuse the change.
fn OrderedMap.apply<K: Key + Copy, V>(edit self, take change: Change<K, V>) -> Change<K, V> {
  match take change {
    :insert(key, value, next) => {
      @add_entry(key, value, @place_of(next))
      :remove(key)
    }
    :remove(key) => {
      slot = @known_slot(key)
      next = @key_in(@chain.after(slot))
      value = @remove_entry(key, slot)
      :insert(key, value, next)
    }
    :set(key, value) => {
      slot = @known_slot(key)
      :set(key, replace(edit @slot_values[slot], value))
    }
    :rename(key, new_key) => {
      @rename(key, new_key) catch _ { panic("a change fits its map") }
      :rename(new_key, key)
    }
    :move(key, next) => {
      old_next = @key_in(@chain.after(@known_slot(key)))
      @move_entry(key, @place_of(next)) catch _ { panic("a change fits its map") }
      :move(key, old_next)
    }
  }
}

// Applies a step's changes, last first, and leaves in it those that take them back. So one call
// undoes it, and the next redoes it.
fn OrderedMap.flip<K: Key + Copy, V>(edit self, edit step: Step<K, V>) {
  var opposite = Step<K, V>()
  opposite.reserve(step.size)
  while step.pop() is some(change) { opposite.push(@apply(change)) }
  step = opposite
}

fn OrderedMap.known_slot(self, key: K) -> Slot { @slot_of(key) else panic("a change fits its map") }

fn OrderedMap.place_of(self, key: K?) -> Place { @known_slot(try key) }

fn OrderedMap.key_in<K: Key + Copy, V>(self, place: Place) -> K? { @slot_keys.key_at(try place) }
