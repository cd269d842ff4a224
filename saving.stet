// Writing a map in any format, as a Map is written, without copying its values.
//
// A stand-in has to own what it holds, so it would copy an inner map once for every level above it.
// The format gets a Map of borrowed values instead.

part of ordered

pub OrderedMap<K: Coded<F> + Key + Copy + Owned, V: Coded<F> + Copy + Owned> is Coded {
  // What a format refuses to build for a Map, it refuses for this too.
  flaw = flaw_of<Map<K, V>, F>

  unlined = if has_versions<Map<K, V>, F> and not is_seen_as_saved<K, V, F> {
    hides_versions
  } else {
    unlined_in<Map<K, V>, F>
  }

  is_saved = is_seen_as_saved<K, V, F>

  fn features() -> format.Features { features_of<Map<K, V>, F>() }

  fn put_to(self, edit out: F.Out, depth: Levels) {
    write<Map<K, Lent<V>>, F>(@lend(), edit out, depth)
  }

  fn get_from<I: Reader of F.In>(edit input: I, depth: Levels) -> Self? {
    _ = format.to_keep<SavedEntries<K, V>, F>
    Self.from_stand_in(try read_value<Map<K, V>, F, I>(edit input, depth))
  }
}

// A map with a history is written as its plain map is. No file has a limit, so one that's loaded
// keeps every step.
pub UndoableMap<K: Coded<F> + Key + Copy + Owned, V: Coded<F> + Copy + Owned> is Coded {
  flaw = flaw_of<OrderedMap<K, V>, F>
  unlined = unlined_in<OrderedMap<K, V>, F>
  is_saved = is_seen_as_saved<K, V, F>

  fn features() -> format.Features { features_of<OrderedMap<K, V>, F>() }

  fn put_to(self, edit out: F.Out, depth: Levels) {
    write<OrderedMap<K, V>, F>(@map, edit out, depth)
  }

  fn get_from<I: Reader of F.In>(edit input: I, depth: Levels) -> Self? {
    (try read_value<OrderedMap<K, V>, F, I>(edit input, depth)).with_history(Size.largest())
  }
}

// Stet refuses an `upgrade` that no saved type leads to, and can't see through a format that's
// written by hand. This shows it what a map holds. Nothing is read or written as one, so it has no
// say in whether a file has versions. Users' saved/ folders record its name.
type SavedEntries<K: Key, V> = distinct Map<K, V>

SavedEntries<K: Coded<F> + Key, V: Coded<F>> is Coded { is_saved = has_upgrades<Map<K, V>, F> }

const has_upgrades<T: Coded<F>, F: Format>: Bool =
  format.layout<T, F>.types.any(inner => inner.laid is :record(record) and record.version > 1)

// A borrowed value, which is written as that value is.
type Lent<V> { value: read V }

Lent<V: Coded<F>> is Coded {
  fn put_to(self, edit out: F.Out, depth: Levels) { write<V, F>(@value, edit out, depth) }

  // Nothing reads one.
  fn get_from<I: Reader of F.In>(edit _input: I, _depth: Levels) -> Self? { none }
}

fn OrderedMap.lend<K: Key + Copy, V>(self) -> Map<K, Lent<V>> {
  claim result.keys() == @order
  claim every key: K { is_lent(result.get(key), @get(key)) }

  var entries = Map<K, Lent<V>>()
  entries.reserve(@size())
  for done, slot in @chain.slots() {
    invariant entries.keys() == @order[..done]
    invariant every key: K {
      if @rank(key) < done { is_lent(entries.get(key), @get(key)) } else { not entries.has(key) }
    }

    spec next = @order[done]
    prove @slot_keys.key_at(slot) == next and @rank(next) == done and not entries.has(next)
    prove @order[..done + 1] == @order[..done] + [next]
    entries.put(@slot_keys.key_at(slot), Lent { value: @slot_values[slot] })
  }

  entries
}

spec fn is_lent<V>(lent: read Lent<V>?, value: read V?) -> Bool {
  if lent is some(held) {
    value is some(stored) and identical(held.value, stored)
  } else {
    value is none
  }
}

// A Map that's saved by itself has its records' versions if its keys or values say `is_saved`. Only
// a type's layout tells that, and asking for one that has a map in it could lead back to here. So
// for such a type, this goes by its own line, and doesn't see inside a List or a Frozen.
const is_seen_as_saved<K: Coded<F>, V: Coded<F>, F: Format>: Bool =
  is_saved_part<K, F> or is_saved_part<V, F>

const is_saved_part<T: Coded<F>, F: Format>: Bool = if T.facts.leads_to<IsOrderedMap>() {
  T.is_saved
} else {
  has_versions<T, F>
}

const has_versions<T: Coded<F>, F: Format>: Bool = format.layout<T, F>.has_versions

// Where that misses some versions, the map can't be saved by itself, since it wouldn't load back. A
// format's error says that the type with this name needs a line.
const hides_versions = "OrderedMap's value type (with is_saved = true)"

trait IsOrderedMap {}

OrderedMap<K: Key, V> is IsOrderedMap
UndoableMap<K: Key + Copy, V: Copy> is IsOrderedMap

// A type may have many formats, and these are the way to say which one's member is meant.

const flaw_of<T: Coded<F>, F: Format>: format.Flaw? = T.flaw
const unlined_in<T: Coded<F>, F: Format>: Text = T.unlined

fn features_of<T: Coded<F>, F: Format>() -> format.Features { T.features() }

fn write<T: Coded<F>, F: Format>(value: T, edit out: F.Out, depth: Levels) {
  value.put_to(edit out, depth)
}

fn read_value<T: Coded<F>, F: Format, I: Reader of F.In>(edit input: I, depth: Levels) -> T? {
  T.get_from(edit input, depth)
}
