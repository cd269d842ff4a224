// Comparing, printing and saving. Each covers the entries and their order, and leaves out the
// cursors and any history.

part of ordered

OrderedMap<K: Key, V: Equal> is Equal {
  fn equals(self, other: Self) -> Bool {
    if @size() != other.size() { return false }
    var others = other.iter()
    @iter().all(
      ours => others.next() is some(theirs)
        and ours.key == theirs.key
        and ours.value == theirs.value
    )
  }
}

OrderedSet is Equal

UndoableMap<K: Key + Copy, V: Copy + Equal> is Equal {
  fn equals(self, other: Self) -> Bool { @map == other.map }
}

OrderedMap<K: Key + Shown, V: Shown> is Shown {
  fn text(self) -> Text {
    braced(@iter().map(entry => "{as_item(entry.key)}: {as_item(entry.value)}"))
  }
}

OrderedSet<K: Key + Shown> is Shown {
  fn text(self) -> Text { braced(@iter().map(key => as_item(key))) }
}

UndoableMap<K: Key + Copy + Shown, V: Copy + Shown> is Shown {
  fn text(self) -> Text { "{@map}" }
}

// Prints a value as any of std's collections prints its items, which quotes and escapes text.
fn as_item<T: Shown>(item: read T) -> Text { "{[item]}".trim_prefix("[").trim_suffix("]") }

fn braced(items: [Text]) -> Text { "\{" + items.join(", ") + "}" }

// A Map that has had nothing removed is in insertion order, which formats keep both ways. They load
// a map through `from_stand_in`, but `stand_in` copies every value, so saving.stet doesn't call it.
pub OrderedMap<K: Key + Copy + Owned, V: Copy + Owned> is StandIn {
  fn stand_in(self) -> Map<K, V> {
    claim result.keys() == @order
    claim every key: K { identical(result.get(key), @get(key)) }

    pairs = @pairs()
    prove every key: K {
      if @has(key) { pairs[@rank(key)].0 == key }
    }

    prove every index, pair in pairs { @rank(pair.0) == index }

    // No key repeats, so the Map has an entry for each pair, in the same position.
    prove pairs.all_distinct(pair => pair.0)
    Map.of_pairs(pairs)
  }

  fn from_stand_in(take entries: Map<K, V>) -> Self? {
    claim result is some(map) and map.order == (old entries).keys()
    claim result is some(map) and every key: K { identical(map.get(key), (old entries).get(key)) }

    spec given = old entries
    pairs = entries.into_list()
    spec listed = pairs
    prove pairs.all_distinct(pair => pair.0)
    map = OrderedMap.of_pairs(pairs)

    prove every key: K {
      if map.has(key) { listed[map.rank(key)].0 == key and given.has(key) }
    }

    map
  }
}

pub OrderedSet<K: Key + Copy + Owned> is StandIn {
  fn stand_in(self) -> Set<K> {
    claim result.keys() == @map.order

    Set.of(@keys())
  }

  fn from_stand_in(take keys: Set<K>) -> Self? {
    claim result is some(set) and set.map.order == (old keys).keys()

    OrderedSet.of(keys.into_list())
  }
}
