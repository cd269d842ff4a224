// Telling Stet about the versions of the records inside a map. It can see into a Map by itself, but
// not through a format that's written by hand, as the one in saving.stet is.

part of ordered

// Letting a record in a map have an `upgrade`.

// Stet refuses an `upgrade` that no saved type leads to. Loading a map calls this, which does
// nothing at run time. But just naming `to_keep` makes Stet look at what the map holds, and without
// it the programs in test/upgrades.sh don't build.
fn show_entries_to_stet<K: Coded<F> + Key, V: Coded<F>, F: Format>() {
  _ = format.to_keep<SavedEntries<K, V>, F>
}

// What Stet is shown in a map's place. Nothing is read or written as one, so it has no say in
// whether a file has versions. Users' saved/ folders record its name, so don't change that.
type SavedEntries<K: Key, V> = distinct Map<K, V>

SavedEntries<K: Coded<F> + Key, V: Coded<F>> is Coded { is_saved = holds_an_upgrade<Map<K, V>, F> }

// Whether any record in a T, at any depth, is past its first version.
const holds_an_upgrade<T: Coded<F>, F: Format>: Bool =
  format.layout<T, F>.types.any(inner => inner.laid is :record(record) and record.version > 1)

// Deciding whether a map that's saved by itself is written with versions.

// Stet's own answer: whether a T that's saved by itself is written with its records' versions. A
// Map is if its keys or values say `is_saved`.
const is_written_with_versions<T: Coded<F>, F: Format>: Bool = format.layout<T, F>.has_versions

// This package's answer for a map, which is as near to Stet's for a Map as it can get.
const entries_ask_for_versions<K: Coded<F>, V: Coded<F>, F: Format>: Bool =
  asks_for_versions<K, F> or asks_for_versions<V, F>

// Stet's answer needs a type's layout, and asking for one that has a map in it could lead back to
// here. So for such a type, this goes by its own line, and doesn't see inside a List or a Frozen.
const asks_for_versions<T: Coded<F>, F: Format>: Bool = if T.facts.leads_to<IsOrderedMap>() {
  T.is_saved
} else {
  is_written_with_versions<T, F>
}

// Whether a map would leave out versions that a Map would write. It then can't be saved by itself,
// since it wouldn't load back.
const would_lose_versions<K: Coded<F> + Key, V: Coded<F>, F: Format>: Bool =
  is_written_with_versions<Map<K, V>, F> and not entries_ask_for_versions<K, V, F>

// To refuse such a map, a format's error says that the type with this name needs a line.
const unlined_value_type = "OrderedMap's value type (with is_saved = true)"

trait IsOrderedMap {}

OrderedMap<K: Key, V> is IsOrderedMap
UndoableMap<K: Key + Copy, V: Copy> is IsOrderedMap
