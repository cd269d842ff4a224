// Gathering a map's edits in steps, undoing and redoing those, and telling whether it's saved.

part of ordered

// Closes the open step, and discards whatever could have been redone. If that passes the limit, the
// oldest step is forgotten. With no recorded edits, this does nothing.
pub fn UndoableMap.end_step(edit self) {
  if @open.is_empty() { return }
  @discard_redo()
  @open.shrink_to_fit()
  @steps.push_back(replace(edit @open, []))
  if @done < @limit {
    @done += 1
  } else {
    @steps.pop_front()
    @mark = if @mark is some(at) { Size.of(at - 1) } else { none }
  }
}

// Takes back the open step's edits, and leaves undo and redo as they were before it.
pub fn UndoableMap.cancel_step(edit self) {
  @map.flip(edit @open)
  @open = []
}

// Ends the open step, and then takes back the latest step. Returns false if there's none.
pub fn UndoableMap.undo(edit self) -> ignorable Bool {
  @end_step()
  if @done == 0 { return false }
  @done -= 1
  @map.flip(edit @steps[@done])
  true
}

// Makes the latest undone step again. Returns false if there's none, or if the open step has edits.
pub fn UndoableMap.redo(edit self) -> ignorable Bool {
  if not @can_redo() { return false }
  @map.flip(edit @steps[@done])
  @done += 1
  true
}

// Whether `undo` would return true.
pub fn UndoableMap.can_undo(self) -> Bool { @done > 0 or (not @open.is_empty() and @limit > 0) }

// Whether `redo` would return true.
pub fn UndoableMap.can_redo(self) -> Bool { @open.is_empty() and @done < @steps.size }

// Ends the open step, and marks that point in the history.
pub fn UndoableMap.mark_saved(edit self) {
  @end_step()
  @mark = @done
}

// Returns true unless the map is at the latest mark with no open edits. It doesn't compare entries.
pub fn UndoableMap.is_modified(self) -> Bool { not @open.is_empty() or @mark != @done }

fn UndoableMap.discard_redo(edit self) {
  if @mark is some(at) and at > @done { @mark = none }
  while @steps.size > @done {
    @steps.pop_back()
    if @peak.should_shrink(@steps.size) { @steps.shrink_to_fit() }
  }
}
