// Gathering a map's edits in steps, undoing and redoing those, and telling whether it's saved.

part of ordered

// Closes the open step, and discards whatever could have been redone. If that passes the limit, the
// oldest step is forgotten. With no recorded edits, this does nothing.
pub fn UndoableMap.end_step(edit self) {
  spec was = old self
  claim identical((@map, @saved, @limit), (was.map, was.saved, was.limit))
  claim not @has_open_edits() and @has_ended(was, @done)
  claim @is_modified() == was.is_modified()

  if @open.is_empty() { return }
  @discard_redo()
  @open.shrink_to_fit()
  @steps.push_back(replace(edit @open, []))
  @points = proof_only(@points + [@map])
  if @done < @limit {
    @done += 1
  } else {
    spec all = @steps
    prove every index in 0..all.size { knows(@pins, all[index]) }
    if @steps.pop_front() is some(step) { forget(step, edit @pins) }
    prove every index in 0..@steps.size { identical(@steps[index], all[index + 1]) }
    prove every index in 0..all.size { knows(@pins, all[index]) }
    @points = proof_only(@points[1..])
    @mark = if @mark is some(at) { Size.of(at - 1) } else { none }
  }
}

// Takes back the open step's edits, and leaves undo and redo as they were before it.
pub fn UndoableMap.cancel_step(edit self) {
  claim @is_at_point() and @map.keeps_handles(old @map)

  @map.flip(edit @open, edit @pins)
  forget(replace(edit @open, []), edit @pins)
}

// Ends the open step, and then takes back the latest step. Returns false if there's none.
pub fn UndoableMap.undo(edit self) -> ignorable Bool {
  spec was = old self
  claim result == was.can_undo() and @has_ended(was, @done + if result { 1 } else { 0 })
  claim result or @done == 0
  claim @is_at_point() and @map.keeps_handles(was.map)
  claim identical((@saved, @limit), (was.saved, was.limit))

  @end_step()
  if @done == 0 { return false }
  @done -= 1
  @map.flip(edit @steps[@done], edit @pins)
  true
}

// Makes the latest undone step again. Returns false if there's none, or if the open step has edits.
pub fn UndoableMap.redo(edit self) -> ignorable Bool {
  spec was = old self
  claim result == (not was.has_open_edits() and was.done + 1 < was.points.size)
  claim result == was.can_redo() and @map.keeps_handles(was.map)
  claim if result { @done == was.done + 1 and @is_at_point() } else { identical(self, was) }
  claim identical((@points, @saved, @limit), (was.points, was.saved, was.limit))

  if not @can_redo() { return false }
  @map.flip(edit @steps[@done], edit @pins)
  @done += 1
  true
}

// Whether `undo` would return true.
pub fn UndoableMap.can_undo(self) -> Bool { @done > 0 or (not @open.is_empty() and @limit > 0) }

// Whether `redo` would return true.
pub fn UndoableMap.can_redo(self) -> Bool { @open.is_empty() and @done < @steps.size }

// Ends the open step, and marks that point in the history.
pub fn UndoableMap.mark_saved(edit self) {
  claim identical(@map, old @map) and identical(@saved, @map)
  claim not @is_modified() and @has_ended(old self, @done)

  @end_step()
  @mark = @done
  @saved = proof_only(@map)
}

// Returns true unless the map is at the latest mark with no open edits. It doesn't compare entries.
pub fn UndoableMap.is_modified(self) -> Bool {
  claim result or @map.has_entries_of(@saved)

  not @open.is_empty() or @mark != @done
}

// Keeps at most `limit` steps from now on, and forgets every step so far, even the open one. The
// entries, the cursors and whether the map is modified stay as they are.
pub fn UndoableMap.set_limit(edit self, limit: Size) {
  spec was = old self
  claim identical((@map, @saved), (was.map, was.saved)) and @is_modified() == was.is_modified()
  claim @limit == limit and not (@has_open_edits() or @can_undo() or @can_redo())

  @mark = if @is_modified() { none } else { 0 }
  @open = []
  @steps = Deque()
  @done = 0
  @limit = limit
  @peak = Peak.new()
  @pins = PinTable.new()
  @points = proof_only([@map])
}

// For claims: whether there are no open edits, and the entries are those after `done` steps.
pub spec fn UndoableMap.is_at_point(self) -> Bool {
  not @has_open_edits() and @done < @points.size and @map.has_entries_of(@points[@done])
}

// For claims: whether the points are those of `was` once its open step has ended, and `at` is the
// index of the one that it was then at.
pub spec fn UndoableMap.has_ended(self, was: UndoableMap<K, V>, at: Int) -> Bool {
  if not was.has_open_edits() { return identical(@points, was.points) and at == was.done }
  if was.done >= was.points.size { return false }
  all = was.points[..was.done + 1] + [was.map]
  at == min(was.done + 1, was.limit) and identical(@points, all[was.done + 1 - at..])
}

fn UndoableMap.discard_redo(edit self) {
  spec was = old self
  claim identical(@points, was.points[..@done + 1])

  if @mark is some(at) and at > @done { @mark = none }
  while @steps.size > @done {
    invariant identical(@steps.items(), was.steps.items()[..@steps.size])
    invariant @pins.is_within(was.pins)
    decreases @steps.size

    if @steps.pop_back() is some(step) { forget(step, edit @pins) }
    if @peak.should_shrink(@steps.size) { @steps.shrink_to_fit() }
  }

  @points = proof_only(@points[..@done + 1])
}
