// Comparing, printing and saving. Each covers the entries and their order, and leaves out the
// cursors.

part of ordered

OrderedMap<K: Key, V: Equal> is Equal {
  fn equals(self, other: Self) -> Bool {
    if @size() != other.size() { return false }
    var others = other.iter()
    @iter().all(
      ours => others.next() is some(theirs)
        and ours.key == theirs.key
        and ours.value == theirs.value
    )
  }
}

OrderedSet is Equal

OrderedMap<K: Key + Shown, V: Shown> is Shown {
  fn text(self) -> Text { braced(@iter().map(entry => "{entry.key}: {entry.value}")) }
}

OrderedSet<K: Key + Shown> is Shown {
  fn text(self) -> Text { braced(@iter().map(key => "{key}")) }
}

fn braced(items: [Text]) -> Text { "\{" + items.join(", ") + "}" }

// A Map that has had nothing removed is in insertion order, which formats keep both ways.
pub OrderedMap<K: Key + Copy + Owned, V: Copy + Owned> is StandIn {
  fn stand_in(self) -> Map<K, V> { Map.of_pairs(@pairs()) }

  fn from_stand_in(take entries: Map<K, V>) -> Self? { OrderedMap.of_pairs(entries.into_list()) }
}

pub OrderedSet<K: Key + Copy + Owned> is StandIn {
  fn stand_in(self) -> Set<K> { Set.of(@keys()) }

  fn from_stand_in(take keys: Set<K>) -> Self? { OrderedSet.of(keys.into_list()) }
}
