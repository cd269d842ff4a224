// A map with a history, with its lookups, walks and cursors.

part of ordered

// An OrderedMap whose edits can be taken back. A method with no comment does what OrderedMap's
// method of that name does.
pub type UndoableMap<K: Key + Copy, V: Copy> {
  // The entries and the cursors, for anything that reads a plain map.
  pub readonly map: OrderedMap<K, V>,
  // What takes back each edit since the last step ended.
  open: Step<K, V>,
  // The steps that have ended, oldest first. The first `done` can be undone, and the rest redone.
  steps: Deque<Step<K, V>>,
  pub readonly done: Size,
  // What `done` is at the latest mark, or none if no undo or redo can get back there.
  mark: Size?,
  pub readonly limit: Size,
  peak: Peak,
  // Finds the keys that the steps have pinned.
  pins: PinTable<K>,
  // For claims: the map before the oldest step and after each one, and at the latest mark.
  pub readonly points: ProofOnly<List<OrderedMap<K, V>>>,
  pub readonly saved: ProofOnly<OrderedMap<K, V>>,
}
  claim @done <= @steps.size <= @limit and @points.size == @steps.size + 1
  claim leads(@open, @map, @points[@done])
  claim every index in 0..@steps.size {
    if index < @done {
      leads(@steps[index], @points[index + 1], @points[index])
    } else {
      leads(@steps[index], @points[index], @points[index + 1])
    }
  }
  claim if @mark is some(at) { at < @points.size and @points[at].has_entries_of(@saved) }
  claim @map.has_pins(@pins) and knows(@pins, @open)
  claim every index in 0..@steps.size { knows(@pins, @steps[index]) }
  // Only these calls affect what can be undone or redone, or the mark.
  claim every pub method except [end_step, undo, redo, mark_saved, set_limit] {
    @keeps_history(old self)
  }

// For claims: whether the steps that have ended, and the mark, are as they were.
pub spec fn UndoableMap.keeps_history(self, was: UndoableMap<K, V>) -> Bool {
  identical(
    (@points, @done, @mark, @saved, @limit),
    (was.points, was.done, was.mark, was.saved, was.limit),
  )
}

// For claims: whether the open step has any recorded edits.
pub spec fn UndoableMap.has_open_edits(self) -> Bool { @open.size > 0 }

// Gives this map a history, which keeps at most `limit` steps. It starts marked as saved, and its
// cursors stay open.
pub fn OrderedMap.with_history<K: Key + Copy, V: Copy>(
  take self,
  limit: Size,
) -> UndoableMap<K, V> {
  claim identical(result.map, old self) and identical(result.saved, old self)
  claim result.limit == limit
    and not (result.is_modified() or result.can_undo() or result.can_redo())

  spec start = self
  UndoableMap {
    map: self,
    open: [],
    steps: Deque(),
    done: 0,
    mark: 0,
    limit,
    peak: Peak.new(),
    pins: PinTable.new(),
    points: proof_only([start]),
    saved: proof_only(start),
  }
}

// Drops the history, and returns the map as it is now, with its cursors.
pub fn UndoableMap.without_history(take self) -> OrderedMap<K, V> {
  claim identical(result, old @map)

  take @map
}

pub fn UndoableMap.size(self) -> Size { @map.size() }

pub fn UndoableMap.is_empty(self) -> Bool { @map.is_empty() }

pub fn UndoableMap.has(self, key: K) -> Bool { @map.has(key) }

// The value can only be read, or the history would miss a change to it. To change it, call
// `update`.
pub fn UndoableMap.get(self, key: K) -> read V? {
  from self

  @map.get(key)
}

pub fn UndoableMap.first(self) -> Entry<K, V>? { @map.first() }

pub fn UndoableMap.last(self) -> Entry<K, V>? { @map.last() }

pub fn UndoableMap.iter(self) -> Entries<K, V> { @map.iter() }

pub fn UndoableMap.iter_reversed(self) -> Entries<K, V> { @map.iter_reversed() }

pub fn UndoableMap.keys(self) -> List<K> { @map.keys() }

pub fn UndoableMap.values(self) -> List<V> { @map.values() }

pub fn UndoableMap.pairs(self) -> List<(K, V)> { @map.pairs() }

pub fn UndoableMap.cursor_at_start(edit self) -> Cursor { @map.cursor_at_start() }

pub fn UndoableMap.cursor_at_end(edit self) -> Cursor { @map.cursor_at_end() }

pub fn UndoableMap.cursor_at(edit self, key: K) -> Cursor? { @map.cursor_at(key) }

pub fn UndoableMap.close(edit self, cursor: Cursor) { @map.close(cursor) }

pub fn UndoableMap.is_open(self, cursor: Cursor) -> Bool { @map.is_open(cursor) }

pub fn UndoableMap.key_at(self, cursor: Cursor) -> K? {
  require @is_open(cursor)

  @map.key_at(cursor)
}

// The value can only be read. To change it, call `update_at`.
pub fn UndoableMap.value_at(self, cursor: Cursor) -> read V? {
  require @is_open(cursor)

  @map.value_at(cursor)
}

pub fn UndoableMap.advance(edit self, cursor: Cursor) -> ignorable Bool {
  require @is_open(cursor)

  @map.advance(cursor)
}

pub fn UndoableMap.retreat(edit self, cursor: Cursor) -> ignorable Bool {
  require @is_open(cursor)

  @map.retreat(cursor)
}

pub fn UndoableMap.seek(edit self, cursor: Cursor, key: K) fails Refusal {
  require @is_open(cursor)

  @map.seek(cursor, key)
}

// Every edit changes the entries through this, so the history misses none.
fn UndoableMap.make(edit self, take change: Change<K, V>) {
  proved require change.is_known_to(@pins)
  claim @keeps_history(old self) and @has_open_edits()
  claim @map.has_rekeyed(old @map, old change, old @pins)

  @open.push(@map.apply(change, edit @pins))
}
