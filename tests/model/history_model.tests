// A model of a map with a history, which keeps whole copies of a list.

import ./calls { Call, Outcome, Rows, keys_of }
import ./list_model { Model }

// An edit, as whole copies of the entries.
pub data Recorded { before: Rows, after: Rows, is_rename: Bool }

// Each point that a step ends at has a number of its own, and the start's is 0.
pub data Ended { edits: List<Recorded>, start: Int, end: Int }

pub data History {
  model: Model,
  limit: Size,
  open: List<Recorded> = [],
  undos: List<Ended> = [],
  redos: List<Ended> = [],
  point: Int = 0,
  last_point: Int = 0,
  mark: Int = 0,
  saved_rows: Rows = [],
}

pub fn History.apply(edit self, call: Call, value: Int) -> Outcome {
  before = copy @model.rows
  writes = match call.action {
    :put | :update_or_insert => true
    :set => @model.has(call.key)
    :set_at => @model.cursors[call.cursor] is not none
    :put_all => not call.right.is_empty()
    else => false
  }

  outcome = @model.apply(call, value)
  if writes or keys_of(before) != keys_of(@model.rows) {
    is_rename = call.action is :rename | :rename_keys
    @open.push(Recorded { before, after: @model.rows, is_rename })
  }

  outcome
}

pub fn History.end(edit self) {
  if @open.is_empty() { return }
  @last_point += 1
  @undos.push(Ended { edits: replace(edit @open, []), start: @point, end: @last_point })
  @point = @last_point
  @redos = []
  if @undos.size > @limit { @undos.remove(0) }
}

fn History.reverse_edits(edit self, edits: [Recorded]) {
  for change in reverse edits { @model.become(change.before, change.is_rename) }
}

pub fn History.cancel(edit self) { @reverse_edits(replace(edit @open, [])) }

pub fn History.undo(edit self) -> Bool {
  @end()
  step = @undos.pop() else return false
  @reverse_edits(step.edits)
  @point = step.start
  @redos.push(step)
  true
}

pub fn History.redo(edit self) -> Bool {
  if not @open.is_empty() { return false }
  step = @redos.pop() else return false
  for change in step.edits { @model.become(change.after, change.is_rename) }
  @point = step.end
  @undos.push(step)
  true
}

pub fn History.mark_saved(edit self) {
  @end()
  @mark = @point
  @saved_rows = @model.rows
}

pub fn History.is_modified(self) -> Bool { @point != @mark or not @open.is_empty() }

pub fn History.set_limit(edit self, limit: Size) {
  @end()
  self = History { ..self, limit, undos: [], redos: [] }
}
