// A map with a history, and reading it.

part of ordered

// An OrderedMap whose edits can be taken back. A method with no comment does what OrderedMap's
// method of that name does.
pub type UndoableMap<K: Key + Copy, V: Copy> {
  // The entries and the cursors, for anything that reads a plain map.
  pub readonly map: OrderedMap<K, V>,
  // What takes back each edit of the open step.
  open: List<Change<K, V>>,
}

// Gives this map a history. Its cursors stay open.
pub fn OrderedMap.with_history<K: Key + Copy, V: Copy>(take self) -> UndoableMap<K, V> {
  UndoableMap { map: self, open: [] }
}

// Drops the history, and returns the map as it is now, with its cursors.
pub fn UndoableMap.without_history(take self) -> OrderedMap<K, V> { take @map }

// Takes back the open step's edits.
pub fn UndoableMap.cancel_step(edit self) { _ = @map.take_back(replace(edit @open, [])) }

pub fn UndoableMap.size(self) -> Size { @map.size() }

pub fn UndoableMap.is_empty(self) -> Bool { @map.is_empty() }

pub fn UndoableMap.has(self, key: K) -> Bool { @map.has(key) }

// The value can only be read, or the history would miss a change to it.
pub fn UndoableMap.get(self, key: K) -> read V? {
  from self

  @map.get(key)
}

pub fn UndoableMap.first(self) -> Entry<K, V>? { @map.first() }

pub fn UndoableMap.last(self) -> Entry<K, V>? { @map.last() }

pub fn UndoableMap.iter(self) -> Entries<K, V> { @map.iter() }

pub fn UndoableMap.iter_reversed(self) -> Entries<K, V> { @map.iter_reversed() }

pub fn UndoableMap.keys(self) -> List<K> { @map.keys() }

pub fn UndoableMap.values(self) -> List<V> { @map.values() }

pub fn UndoableMap.pairs(self) -> List<(K, V)> { @map.pairs() }

// Every edit changes the entries through this, so the history misses none.
fn UndoableMap.make(edit self, take change: Change<K, V>) { @open.push(@map.apply(change)) }
