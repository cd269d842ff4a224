// Comparing, which goes by the entries and their order, and not by the cursors or any history.

part of ordered

OrderedMap<K: Key, V: Equal> is Equal {
  fn equals(self, other: Self) -> Bool {
    if @size() != other.size() { return false }
    var others = other.iter()
    @iter().all(
      ours => others.next() is some(theirs)
        and ours.key == theirs.key
        and ours.value == theirs.value
    )
  }
}

OrderedSet is Equal

UndoableMap<K: Key + Copy, V: Copy + Equal> is Equal {
  fn equals(self, other: Self) -> Bool { @map == other.map }
}
