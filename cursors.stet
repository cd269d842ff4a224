// Cursors, which keep their place in a map while it's edited.

part of ordered

// A handle to a place in a map: one of its entries, or the end. It stays with its entry through
// updates, renames and moves. If the entry is removed, it goes on to the next, or else to the end.
// A cursor at the end stays there.
//
// It borrows nothing, so it can be stored anywhere, and a copy is a handle to the same cursor. Use
// it only with the map that opened it, or with a copy of that map made while it was open. To go
// back to such a copy, call `restore`.
pub type Cursor { id: CursorId }

Cursor is Equal

// Opens a cursor on the first entry, or at the end if the map is empty.
pub fn OrderedMap.cursor_at_start(edit self) -> Cursor {
  claim @has_opened(old self, result, 0)

  @open_cursor(@chain.after(none))
}

// Opens a cursor at the end, which is after the last entry.
pub fn OrderedMap.cursor_at_end(edit self) -> Cursor {
  claim @has_opened(old self, result, @size())

  @open_cursor(none)
}

// Opens a cursor on `key`'s entry, or returns none if it's missing.
pub fn OrderedMap.cursor_at(edit self, key: K) -> Cursor? {
  claim (result is not none) == (old self).has(key)
  claim if result is some(cursor) {
    @has_opened(old self, cursor, @rank(key))
  } else {
    identical(self, old self)
  }

  slot = try @slot_of(key)
  @open_cursor(slot)
}

// Frees a cursor's memory, which otherwise lasts as long as the map. Closing it again does nothing.
pub fn OrderedMap.close(edit self, cursor: Cursor) {
  claim not @is_open(cursor) and @differs_only_in(old self, cursor)

  @cursors.close(cursor.id)
}

pub fn OrderedMap.is_open(self, cursor: Cursor) -> Bool { @cursors.is_open(cursor.id) }

// Returns the key under a cursor, or none at the end. It's a copy, so you can go on to edit the
// map.
pub fn OrderedMap.key_at<K: Key + Copy, V>(self, cursor: Cursor) -> K? {
  require @is_open(cursor)
  claim result == @key_under(cursor)

  @slot_keys.key_at(try @cursors.place_of(cursor.id))
}

// Returns the value under a cursor, or none at the end. As with `get`, it can be changed in place.
pub fn OrderedMap.value_at(self, cursor: Cursor) -> edit V? {
  require @is_open(cursor)

  @slot_values[try @cursors.place_of(cursor.id)]
}

// Steps to the next entry, or from the last one to the end. At the end, it stays and returns false.
pub fn OrderedMap.advance(edit self, cursor: Cursor) -> ignorable Bool {
  require @is_open(cursor)
  spec start = (old self).cursor_rank(cursor)
  claim result == (start < @size()) and @cursor_rank(cursor) == min(start + 1, @size())
  claim @is_open(cursor) and @differs_only_in(old self, cursor)

  slot = @cursors.place_of(cursor.id) else return false
  @cursors.move(cursor.id, @chain.after(slot))
  true
}

// Steps to the previous entry, or from the end to the last one. If there's none, it stays and
// returns false.
pub fn OrderedMap.retreat(edit self, cursor: Cursor) -> ignorable Bool {
  require @is_open(cursor)
  spec start = (old self).cursor_rank(cursor)
  claim result == (start > 0) and @cursor_rank(cursor) == max(start - 1, 0)
  claim @is_open(cursor) and @differs_only_in(old self, cursor)

  previous = @chain.before(@cursors.place_of(cursor.id)) else return false
  @cursors.move(cursor.id, previous)
  true
}

// Puts a cursor on `key`'s entry. It fails if the key is missing.
pub fn OrderedMap.seek(edit self, cursor: Cursor, key: K) fails Refusal {
  require @is_open(cursor)
  claim if (old self).has(key) { succeeds } else { fails :missing_key }
  claim if succeeds { @key_under(cursor) == key } else { identical(self, old self) }
  claim @is_open(cursor) and @differs_only_in(old self, cursor)

  slot = @slot_of(key) else fail :missing_key
  @cursors.move(cursor.id, slot)
}

// Adds a new entry just before a cursor. The cursor stays on its own entry, so a run of inserts
// comes out in order. This fails if the key is taken.
pub fn OrderedMap.insert_at(edit self, cursor: Cursor, take key: K, take value: V) fails Refusal {
  require @is_open(cursor)
  spec was = old self
  claim if was.has(old key) { fails :duplicate_key } else { succeeds }
  claim if succeeds { @is_with(was, was.cursor_rank(cursor), old key, old value) }
  claim if fails { identical(self, was) }

  @insert_entry(key, value, @cursors.place_of(cursor.id))
}

// Removes and returns the entry under a cursor, or returns none at the end. The cursor is then on
// the next entry, so advancing it as well would skip one.
pub fn OrderedMap.remove_at<K: Key + Copy, V>(edit self, cursor: Cursor) -> ignorable (K, V)? {
  require @is_open(cursor)
  claim @has_popped(old self, (old self).key_under(cursor), result)

  @pop(@cursors.place_of(cursor.id))
}

fn OrderedMap.open_cursor(edit self, place: Place) -> Cursor {
  require @chain.has(place)

  Cursor { id: @cursors.open(place) }
}

// For claims: whether a cursor has been handed out, even if it has since been closed.
pub spec fn OrderedMap.has_issued(self, cursor: Cursor) -> Bool { cursor.id < @cursors.next_cursor }

// For claims: how many entries come before a cursor.
pub spec fn OrderedMap.cursor_rank(self, cursor: Cursor) -> Int {
  @chain.rank(@cursors.place(cursor.id))
}

// For claims: the key that a cursor is on, or none if it's at the end or closed.
pub spec fn OrderedMap.key_under(self, cursor: Cursor) -> K? {
  if @cursors.place(cursor.id) is some(slot) and slot < @size() {
    @slot_keys.key_at(slot)
  } else {
    none
  }
}

// For claims: whether every cursor is on the key that it was on in `was`.
pub spec fn OrderedMap.keeps_cursors(self, was: OrderedMap<K, V>) -> Bool {
  every cursor: Cursor {
    @is_open(cursor) == was.is_open(cursor) and @key_under(cursor) == was.key_under(cursor)
  }
}

// For claims: whether the cursors that were on `key` are now on `heir`, and the rest have stayed.
pub spec fn OrderedMap.passes_cursors(self, was: OrderedMap<K, V>, key: K, heir: K?) -> Bool {
  every cursor: Cursor {
    @is_open(cursor) == was.is_open(cursor)
      and @key_under(cursor)
        == if was.key_under(cursor) == key { heir } else { was.key_under(cursor) }
  }
}

// For claims: whether the entries, and all the cursors but this one, are as they were in `was`.
pub spec fn OrderedMap.differs_only_in(self, was: OrderedMap<K, V>, cursor: Cursor) -> Bool {
  identical(
    (@slot_keys, @slot_values, @chain, @order),
    (was.slot_keys, was.slot_values, was.chain, was.order),
  ) and @cursors.differs_only_in(was.cursors, cursor.id)
}

// For claims: whether this map is `was` with a new cursor, which has `rank` entries before it.
pub spec fn OrderedMap.has_opened(self, was: OrderedMap<K, V>, cursor: Cursor, rank: Int) -> Bool {
  not was.is_open(cursor)
    and not was.has_issued(cursor)
    and @has_issued(cursor)
    and @is_open(cursor)
    and @cursor_rank(cursor) == rank
    and @differs_only_in(was, cursor)
}
