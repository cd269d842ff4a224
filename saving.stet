// Saving and loading, in any format. A map is written and read as a Map is, and a set as a Set is,
// without cursors or a history.
//
// lending.stet has how a map is written without copying its values, and versions.stet has what Stet
// is told about the records inside it.

part of ordered

pub OrderedMap<K: Coded<F> + Key + Copy + Owned, V: Coded<F> + Copy + Owned> is Coded {
  // What a format refuses to build for a Map, it refuses for this too.
  flaw = flaw_of<Map<K, V>, F>
  unlined = if would_lose_versions<K, V, F> { unlined_value_type } else { unlined_in<Map<K, V>, F> }
  is_saved = entries_ask_for_versions<K, V, F>

  fn features() -> format.Features { features_of<Map<K, V>, F>() }

  fn put_to(self, edit out: F.Out, depth: Levels) {
    write<Map<K, Lent<V>>, F>(@lend(), edit out, depth)
  }

  fn get_from<I: Reader of F.In>(edit input: I, depth: Levels) -> Self? {
    show_entries_to_stet<K, V, F>()
    Self.from_stand_in(try read_value<Map<K, V>, F, I>(edit input, depth))
  }
}

// A map with a history is written as its plain map is. No file has a limit, so one that's loaded
// keeps every step.
pub UndoableMap<K: Coded<F> + Key + Copy + Owned, V: Coded<F> + Copy + Owned> is Coded {
  flaw = flaw_of<OrderedMap<K, V>, F>
  unlined = unlined_in<OrderedMap<K, V>, F>
  is_saved = entries_ask_for_versions<K, V, F>

  fn features() -> format.Features { features_of<OrderedMap<K, V>, F>() }

  fn put_to(self, edit out: F.Out, depth: Levels) {
    write<OrderedMap<K, V>, F>(@map, edit out, depth)
  }

  fn get_from<I: Reader of F.In>(edit input: I, depth: Levels) -> Self? {
    (try read_value<OrderedMap<K, V>, F, I>(edit input, depth)).with_history(Size.largest())
  }
}

// A Map that has had nothing removed is in insertion order, which formats keep both ways. They load
// a map through `from_stand_in`, but `stand_in` copies every value, so `put_to` doesn't call it.
pub OrderedMap<K: Key + Copy + Owned, V: Copy + Owned> is StandIn {
  fn stand_in(self) -> Map<K, V> {
    claim result.keys() == @order
    claim every key: K { identical(result.get(key), @get(key)) }

    pairs = @pairs()
    prove every key: K {
      if @has(key) { pairs[@rank(key)].0 == key }
    }

    prove every index, pair in pairs { @rank(pair.0) == index }

    // No key repeats, so the Map has an entry for each pair, in the same position.
    prove pairs.all_distinct(pair => pair.0)
    Map.of_pairs(pairs)
  }

  fn from_stand_in(take entries: Map<K, V>) -> Self? {
    claim result is some(map) and map.order == (old entries).keys()
    claim result is some(map) and every key: K { identical(map.get(key), (old entries).get(key)) }

    spec given = old entries
    pairs = entries.into_list()
    spec listed = pairs
    prove pairs.all_distinct(pair => pair.0)
    map = OrderedMap.of_pairs(pairs)

    prove every key: K {
      if map.has(key) { listed[map.rank(key)].0 == key and given.has(key) }
    }

    map
  }
}

// A set has no values to copy, so this is all that saving and loading it take.
pub OrderedSet<K: Key + Copy + Owned> is StandIn {
  fn stand_in(self) -> Set<K> {
    claim result.keys() == @map.order

    Set.of(@keys())
  }

  fn from_stand_in(take keys: Set<K>) -> Self? {
    claim result is some(set) and set.map.order == (old keys).keys()

    OrderedSet.of(keys.into_list())
  }
}

// A type may have many formats, and these are the way to say which one's member is meant.

const flaw_of<T: Coded<F>, F: Format>: format.Flaw? = T.flaw
const unlined_in<T: Coded<F>, F: Format>: Text = T.unlined

fn features_of<T: Coded<F>, F: Format>() -> format.Features { T.features() }

fn write<T: Coded<F>, F: Format>(value: T, edit out: F.Out, depth: Levels) {
  value.put_to(edit out, depth)
}

fn read_value<T: Coded<F>, F: Format, I: Reader of F.In>(edit input: I, depth: Levels) -> T? {
  T.get_from(edit input, depth)
}
