// Where each of a map's cursors is.
//
// The cursors at one place form a group, and only the group records that place. So removing an
// entry can hand all of its cursors to the next entry at once, however many there are.

import ./chain { Place }
import ./peak { Peak }

// Ids are never used twice, so a closed cursor can't be mistaken for a later one.
pub type CursorId = Int
type GroupId = Int

type Group { place: Place, members: Set<CursorId>, peak: Peak = Peak.new() }

pub type CursorTable {
  group_of: Map<CursorId, GroupId> = Map(),
  group_at: Map<Place, GroupId> = Map(),
  groups: Map<GroupId, Group> = Map(),
  pub readonly next_cursor: CursorId = 0,
  next_group: GroupId = 0,
  // Every group has a cursor, so the peak of `group_of` does for all three Maps.
  peak: Peak = Peak.new(),
}
  claim every cursor: CursorId {
    if @group_of.get(cursor) is some(id) {
      cursor < @next_cursor and @groups.get(id) is some(group) and group.members.has(cursor)
    }
  }
  claim every place: Place {
    if @group_at.get(place) is some(id) { @groups.get(id) is some(group) and group.place == place }
  }
  claim every id: GroupId {
    if @groups.get(id) is some(group) {
      id < @next_group and @group_at.get(group.place) == id and every cursor: CursorId {
        if group.members.has(cursor) { @group_of.get(cursor) == id }
      }
    }
  }

pub fn CursorTable.new() -> CursorTable {
  claim every cursor: CursorId { not result.is_open(cursor) }

  CursorTable {}
}

pub fn CursorTable.is_open(self, cursor: CursorId) -> Bool { @group_of.has(cursor) }

// For claims: what `place_of` returns, or none for a cursor that isn't open.
pub spec fn CursorTable.place(self, cursor: CursorId) -> Place {
  if @group_of.get(cursor) is some(id) and @groups.get(id) is some(group) {
    group.place
  } else {
    none
  }
}

pub fn CursorTable.place_of(self, cursor: CursorId) -> Place {
  require @is_open(cursor)
  claim result == @place(cursor)

  @groups[@group_of[cursor]].place
}

pub fn CursorTable.open(edit self, place: Place) -> CursorId {
  claim not (old self).is_open(result) and @is_open(result) and @place(result) == place
  claim @differs_only_in(old self, result)
  claim old @next_cursor <= result < @next_cursor

  cursor = @next_cursor
  @next_cursor += 1
  @join_group(cursor, place)
  cursor
}

// Makes sure that no later cursor gets an id below `limit`.
pub fn CursorTable.skip_ids_below(edit self, limit: CursorId) {
  @next_cursor = max(@next_cursor, limit)
}

pub fn CursorTable.close(edit self, cursor: CursorId) {
  claim not @is_open(cursor) and @differs_only_in(old self, cursor)
  claim @next_cursor == old @next_cursor

  id = @group_of.swap_remove(cursor) else return
  edit group = @groups[id]
  group.members.swap_remove(cursor)
  if group.members.is_empty() {
    @group_at.swap_remove(group.place)
    @groups.swap_remove(id)
  } else if group.peak.should_shrink(group.members.size) {
    group.members.shrink_to_fit()
  }

  if @peak.should_shrink(@group_of.size) {
    @group_of.shrink_to_fit()
    @group_at.shrink_to_fit()
    @groups.shrink_to_fit()
  }
}

pub fn CursorTable.move(edit self, cursor: CursorId, target: Place) {
  require @is_open(cursor)
  claim @is_open(cursor) and @place(cursor) == target and @differs_only_in(old self, cursor)

  @close(cursor)
  @join_group(cursor, target)
}

// Moves every cursor that's at `source`.
pub fn CursorTable.move_all(edit self, source: Place, target: Place) {
  claim every cursor: CursorId { @is_open(cursor) == (old self).is_open(cursor) }
  claim every cursor: CursorId {
    was = (old self).place(cursor)
    if @is_open(cursor) {
      @place(cursor) == if was == source { target } else { was }
    }
  }

  if source == target { return }
  var id = @group_at.swap_remove(source) else return
  if @group_at.get(target) is some(waiting) {
    // The smaller group joins the larger, or else a crowd that sweeps up single cursors would take
    // quadratic time.
    is_smaller = @groups[id].members.size < @groups[waiting].members.size
    (smaller, larger) = if is_smaller { (id, waiting) } else { (waiting, id) }
    joining = @groups.swap_remove(smaller) else panic("a place's group exists")
    reassign(edit @group_of, joining.members, larger)
    @groups[larger].members.add_all(joining.members)
    id = larger
  }

  @groups[id].place = target
  @group_at[target] = id
}

// Moves the cursors that are at each of two places to the other.
pub fn CursorTable.swap(edit self, a: Place, b: Place) {
  claim every cursor: CursorId { @is_open(cursor) == (old self).is_open(cursor) }
  claim every cursor: CursorId {
    was = (old self).place(cursor)
    if @is_open(cursor) {
      @place(cursor) == if was == a { b } else if was == b { a } else { was }
    }
  }

  (from_a, from_b) = (@group_at.swap_remove(a), @group_at.swap_remove(b))
  if from_a is some(id) {
    @groups[id].place = b
    @group_at[b] = id
  }

  if from_b is some(id) {
    @groups[id].place = a
    @group_at[a] = id
  }
}

// For claims: whether every other cursor is as it was.
pub spec fn CursorTable.differs_only_in(self, was: CursorTable, cursor: CursorId) -> Bool {
  every other: CursorId {
    other == cursor or (@is_open(other) == was.is_open(other) and @place(other) == was.place(other))
  }
}

fn CursorTable.join_group(edit self, cursor: CursorId, place: Place) {
  require not @is_open(cursor) and cursor < @next_cursor
  claim @is_open(cursor) and @place(cursor) == place and @differs_only_in(old self, cursor)

  id = @group_at.get(place) else @next_group
  if id == @next_group {
    @next_group += 1
    @groups[id] = Group { place, members: Set() }
    @group_at[place] = id
  }

  @groups[id].members.add(cursor)
  @group_of[cursor] = id
}

fn reassign(edit group_of: Map<CursorId, GroupId>, cursors: Set<CursorId>, id: GroupId) {
  claim every cursor: CursorId {
    group_of.get(cursor) == if cursors.has(cursor) { some(id) } else { (old group_of).get(cursor) }
  }

  for cursor in cursors { group_of[cursor] = id }
}
