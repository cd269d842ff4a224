// Compares the map, the set and the map with a history with a plain list that is searched from the
// start.

import ordered { Cursor, Entry, OrderedMap, OrderedSet, Refusal, UndoableMap }
import random

// With so few keys, calls often name the same one.
const key_count = 7
const cursor_count = 4

type Name = Int where 0 <= it < key_count
type Which = Int where 0 <= it < cursor_count

type Action =
  | put
  | get_or_insert
  | update_or_insert
  | insert_before
  | insert_after
  | insert_at
  | rename
  | rename_keys
  | move_before
  | move_after
  | move_to_front
  | move_to_back
  | remove
  | remove_at
  | pop_first
  | pop_last
  | retain
  | clear
  | set
  | set_at
  | advance
  | retreat
  | seek
  | reopen
  | put_all
  | union
  | union_with
  | intersection
  | difference

// Each action uses only the fields that it needs. `right` has the keys of a map to combine with.
data Call { action: Action, key: Name, other: Name, cursor: Which, right: List<Name> }

// The entries of the map to combine with, in order.
fn right_rows(call: Call, value: Int) -> List<(Int, Int)> {
  var keys = List<Int>()
  for key in call.right { keys.push_unique(key) }
  keys.map(key => (key, value * key))
}

// Swapping any two arguments changes the answer.
fn blend(key: Int, left: Int, right: Int) -> Int { (key + 3 * left + 5 * right) % 10_007 }

// A rule that gives each key of `right` the one after it, and the last one `other`. That makes
// chains, cycles and clashes. Some of these rules fail at `key`, as `rename_keys` itself never
// does.
fn new_name(call: Call, name: Int) -> Int {
  if name == call.key and call.cursor == 0 { fail Refusal.missing_anchor }
  names = keys_of(right_rows(call, 0))
  index = names.find(name) else return name
  names.get(index + 1) else call.other
}

// What a call returned, or why it was refused.
type Outcome =
  | done
  | stepped(Bool)
  | value(Int?)
  | entry((Int, Int)?)
  | refused(Refusal)
  | no_such_method  // The type under test has no such call, so its model skips it too.

// A cursor is the key that it's on, or none at the end.
type Model { rows: List<(Int, Int)>, cursors: List<Int?> }

fn Model.index_of(self, key: Int?) -> Int { @rows.find_where(row => row.0 == key) else @rows.size }

fn Model.has(self, key: Int?) -> Bool { @index_of(key) < @rows.size }

fn Model.key_of(self, index: Int) -> Int? { @rows.get(index).map(row => row.0) }

fn Model.get(self, key: Int?) -> Int? { @rows.get(@index_of(key)).map(row => row.1) }

fn Model.insert(edit self, index: Int, key: Int, value: Int) {
  if @has(key) { fail Refusal.duplicate_key }
  @rows.insert(index, (key, value))
}

fn Model.put(edit self, key: Int, value: Int) -> ignorable Int? {
  previous = @get(key)
  if @has(key) { @rows[@index_of(key)].1 = value } else { @rows.push((key, value)) }
  previous
}

fn Model.redirect(edit self, source: Int?, target: Int?) {
  @cursors = @cursors.map(key => if key == source { target } else { key })
}

// Replaces the rows with as many others, and leaves each cursor at the index that it had.
fn Model.relabel(edit self, rows: [(Int, Int)]) {
  @cursors = @cursors.map(key => rows.get(@index_of(key)).map(row => row.0))
  @rows = copy rows
}

fn Model.remove(edit self, key: Int?) -> ignorable (Int, Int)? {
  if not @has(key) { return none }
  index = @index_of(key)
  row = @rows.remove(index)
  @redirect(key, @key_of(index))
  row
}

fn Model.apply(edit self, call: Call, value: Int) -> Outcome {
  Call { action, key, other, cursor, right } = call
  under = @cursors[cursor]
  match action {
    :put => return :value(@put(key, value))
    :get_or_insert => {
      if not @has(key) { @put(key, value) }
      return :value(@get(key))
    }
    :update_or_insert => @put(key, blend(key, @get(key) else other, value))
    :insert_before | :insert_after => {
      if not @has(other) { fail Refusal.missing_anchor }
      @insert(@index_of(other) + Int(action is :insert_after), key, value)
    }
    :insert_at => @insert(@index_of(under), key, value)
    :rename => {
      if not @has(key) { fail Refusal.missing_key }
      if other != key and @has(other) { fail Refusal.duplicate_key }
      @rows[@index_of(key)].0 = other
      @redirect(key, other)
    }
    :rename_keys => {
      rows = @rows.map(row => (new_name(call, row.0), row.1))
      if rows.any(row => rows.count(twin => twin.0 == row.0) > 1) { fail Refusal.duplicate_key }
      changed = @rows.count(row => new_name(call, row.0) != row.0)
      @relabel(rows)
      return :value(changed)
    }
    :move_before | :move_after => {
      if not @has(other) { fail Refusal.missing_anchor }
      if not @has(key) { fail Refusal.missing_key }
      if key == other { return :done }
      row = @rows.remove(@index_of(key))
      @rows.insert(@index_of(other) + Int(action is :move_after), row)
    }
    :move_to_front | :move_to_back => {
      if not @has(key) { fail Refusal.missing_key }
      row = @rows.remove(@index_of(key))
      @rows.insert(if action is :move_to_front { 0 } else { @rows.size }, row)
    }
    :remove => return :value(@remove(key).map(row => row.1))
    :remove_at => return :entry(@remove(under))
    :pop_first => return :entry(@remove(@key_of(0)))
    :pop_last => return :entry(@remove(@key_of(@rows.size - 1)))
    :retain => for row in @rows.filter(row => (row.0 + row.1) % 3 == other % 3) { @remove(row.0) }
    :clear => self = Model { rows: [], cursors: List.filled(cursor_count, none) }
    :set => if @has(key) { @put(key, value) }
    :set_at => if under is some(selected) { @put(selected, value) }
    :advance => {
      @cursors[cursor] = @key_of(@index_of(under) + 1)
      return :stepped(@cursors[cursor] != under)
    }
    :retreat => {
      @cursors[cursor] = @key_of(max(@index_of(under) - 1, 0))
      return :stepped(@cursors[cursor] != under)
    }
    :seek => if @has(key) { @cursors[cursor] = key } else { fail Refusal.missing_key }
    :reopen => @cursors[cursor] = if @has(key) { key } else { @key_of(0) }
    :put_all | :union => for (name, theirs) in right_rows(call, value) { @put(name, theirs) }
    :union_with => for (name, theirs) in right_rows(call, value) {
      @put(name, if @get(name) is some(ours) { blend(name, ours, theirs) } else { theirs })
    }
    :intersection => for row in @rows.filter(row => not right.has(row.0)) { @remove(row.0) }
    :difference => for name in right { @remove(name) }
  }

  :done
}

// It's built back to front, so that its order isn't the one it's stored in, and it has cursors of
// its own.
fn right_map(call: Call, value: Int) -> OrderedMap<Int, Int> {
  var map = OrderedMap<Int, Int>.new()
  for (key, stored) in right_rows(call, value).reversed() {
    map.insert_at(map.cursor_at_start(), key, stored) catch _ { panic("the keys are distinct") }
  }

  map
}

fn apply_to_map(
  edit map: OrderedMap<Int, Int>,
  edit cursor: Cursor,
  call: Call,
  value: Int,
) -> Outcome {
  Call { action, key, other, .. } = call
  match action {
    :put => return :value(map.put(key, value))
    :get_or_insert => return :value(map.get_or_insert(key, value))
    :update_or_insert => {
      edit ours = map.get_or_insert(key, other)
      ours = blend(key, ours, value)
    }
    :insert_before => map.insert_before(other, key, value)
    :insert_after => map.insert_after(other, key, value)
    :insert_at => map.insert_at(cursor, key, value)
    :rename => map.rename(key, other)
    :rename_keys => return :value(map.rename_keys(name => new_name(call, name)))
    :move_before => map.move_before(other, key)
    :move_after => map.move_after(other, key)
    :move_to_front => map.move_to_front(key)
    :move_to_back => map.move_to_back(key)
    :remove => return :value(map.remove(key))
    :remove_at => return :entry(map.remove_at(cursor))
    :pop_first => return :entry(map.pop_first())
    :pop_last => return :entry(map.pop_last())
    :retain => map.retain((name, stored) => (name + stored) % 3 != other % 3)
    :clear => map.clear()
    :set => if edit map.get(key) is some(stored) { stored = value }
    :set_at => if edit map.value_at(cursor) is some(stored) { stored = value }
    :advance => return :stepped(map.advance(cursor))
    :retreat => return :stepped(map.retreat(cursor))
    :seek => map.seek(cursor, key)
    :reopen => {
      map.close(cursor)
      cursor = map.cursor_at(key) else map.cursor_at_start()
    }
    :put_all => map.put_all(right_map(call, value))
    :union => map = map.union(right_map(call, value))
    :union_with => map = map.union_with(right_map(call, value), blend)
    :intersection => map = map.intersection(right_map(call, value))
    :difference => map = map.difference(right_map(call, value))
  }

  :done
}

fn row_of(entry: Entry<Int, Int>) -> (Int, Int) { (entry.key, entry.value) }

// Checks every way to read a map.
fn expect_map_shows(map: OrderedMap<Int, Int>, cursors: [Cursor], model: Model) {
  expect map.pairs() == model.rows and map.keys() == keys_of(model.rows)
  expect map.values() == model.rows.map(row => row.1)
  expect map.size() == model.rows.size and map.is_empty() == model.rows.is_empty()
  expect map.iter().map(entry => row_of(entry)) == model.rows
  expect map.iter_reversed().map(entry => row_of(entry)) == model.rows.reversed()
  expect map.first().map(row_of) == model.rows.first()
  expect map.last().map(row_of) == model.rows.last()
  expect cursors.map(cursor => map.key_at(cursor)) == model.cursors
  for which, cursor in cursors {
    expect map.value_at(cursor) == model.get(model.cursors[which])
  }

  for key in 0..key_count {
    expect map.get(key) == model.get(key) and map.has(key) == model.has(key)
  }
}

fn expect_map_agrees(calls: [Call]) {
  var map = OrderedMap<Int, Int>.new()
  var cursors = List.filled_by(cursor_count, _ => map.cursor_at_end())
  var model = Model { rows: [], cursors: List.filled(cursor_count, none) }
  for value, call in calls {
    outcome = apply_to_map(edit map, edit cursors[call.cursor], call, value) catch why {
      :refused(why)
    }

    expected = model.apply(call, value) catch why { :refused(why) }
    expect outcome == expected
    expect_map_shows(map, cursors, model)
  }
}

// The set answers as a map would whose values were all 0.
fn apply_to_set(edit set: OrderedSet<Int>, edit cursor: Cursor, call: Call) -> Outcome {
  Call { action, key, other, right, .. } = call
  match action {
    :put => return :value(if set.add(key) { none } else { 0 })
    :insert_before => set.insert_before(other, key)
    :insert_after => set.insert_after(other, key)
    :insert_at => set.insert_at(cursor, key)
    :rename => set.rename(key, other)
    :rename_keys => return :value(set.rename_keys(name => new_name(call, name)))
    :move_before => set.move_before(other, key)
    :move_after => set.move_after(other, key)
    :move_to_front => set.move_to_front(key)
    :move_to_back => set.move_to_back(key)
    :remove => return :value(if set.remove(key) { 0 } else { none })
    :remove_at => return :entry(set.remove_at(cursor).map(name => (name, 0)))
    :pop_first => return :entry(set.pop_first().map(name => (name, 0)))
    :pop_last => return :entry(set.pop_last().map(name => (name, 0)))
    :retain => set.retain(name => name % 3 != other % 3)
    :clear => set.clear()
    :advance => return :stepped(set.advance(cursor))
    :retreat => return :stepped(set.retreat(cursor))
    :seek => set.seek(cursor, key)
    :reopen => {
      set.close(cursor)
      expect not set.is_open(cursor)
      cursor = set.cursor_at(key) else set.cursor_at_start()
    }
    :put_all => set.add_all(set_of(right))
    :union => set = set.union(set_of(right))
    :intersection => set = set.intersection(set_of(right))
    :difference => set = set.difference(set_of(right))
    :get_or_insert | :update_or_insert | :set | :set_at | :union_with => return :no_such_method
  }

  :done
}

fn set_of(names: [Name]) -> OrderedSet<Int> { OrderedSet.of(names.map(name => Int(name))) }

fn expect_set_agrees(calls: [Call]) {
  var set = OrderedSet<Int>.new()
  var cursors = List.filled_by(cursor_count, _ => set.cursor_at_end())
  var model = Model { rows: [], cursors: List.filled(cursor_count, none) }
  for call in calls {
    outcome = apply_to_set(edit set, edit cursors[call.cursor], call) catch why { :refused(why) }
    if outcome is :no_such_method { continue }
    expected = model.apply(call, 0) catch why { :refused(why) }
    expect outcome == expected
    keys = model.rows.map(row => row.0)
    expect set.keys() == keys and set.size() == keys.size and set.is_empty() == keys.is_empty()
    expect set.iter().map(key => Int(key)) == keys
    expect set.iter_reversed().map(key => Int(key)) == keys.reversed()
    expect set.first() == keys.first() and set.last() == keys.last()
    expect cursors.map(cursor => set.key_at(cursor)) == model.cursors
    for key in 0..key_count { expect set.has(key) == model.has(key) }
  }
}

// Generated lists are short, and their maps are nearly empty. This keeps a map well filled.
fn long_run(seed: Int) -> List<Call> {
  var rng = random.new(seed)
  List.filled_by(3200, _ => Call {
    action: if rng.below(4) == 0 { :put } else { Action.all[rng.below(Action.all.size)] },
    key: rng.below(key_count),
    other: rng.below(key_count),
    cursor: rng.below(cursor_count),
    right: List.filled_by(rng.below(key_count + 1), _ => rng.below(key_count)),
  })
}

test "the map agrees with a plain list" (calls: List<Call>) { expect_map_agrees(calls) }
test "the map still agrees over a long run" { expect_map_agrees(long_run(each(1, 2, 3, 4))) }
test "the set agrees with a plain list" (calls: List<Call>) { expect_set_agrees(calls) }
test "the set still agrees over a long run" { expect_set_agrees(long_run(each(1, 2, 3, 4))) }

type Rows = List<(Int, Int)>

// An edit, as whole copies of the entries.
data Recorded { before: Rows, after: Rows, is_rename: Bool }

// Each point that a step ends at has a number of its own, and the start's is 0.
data Ended { edits: List<Recorded>, start: Int, end: Int }

type History {
  model: Model,
  limit: Size,
  open: List<Recorded> = [],
  undos: List<Ended> = [],
  redos: List<Ended> = [],
  point: Int = 0,
  last_point: Int = 0,
  mark: Int = 0,
  saved_rows: Rows = [],
}

fn keys_of(rows: [(Int, Int)]) -> List<Int> { rows.map(row => row.0) }

// Replaces the rows. A cursor follows a rename, or else finds the first survivor from where it was.
fn Model.become(edit self, rows: Rows, is_rename: Bool) {
  if is_rename { return @relabel(rows) }
  @cursors = @cursors.map(key => {
    keys_of(@rows[@index_of(key)..]).filter(later => keys_of(rows).has(later)).get(0)
  })

  @rows = rows
}

fn History.apply(edit self, call: Call, value: Int) -> Outcome {
  before = copy @model.rows
  writes = match call.action {
    :put | :update_or_insert => true
    :set => @model.has(call.key)
    :set_at => @model.cursors[call.cursor] is not none
    :put_all => not call.right.is_empty()
    else => false
  }

  outcome = @model.apply(call, value)
  if writes or keys_of(before) != keys_of(@model.rows) {
    is_rename = call.action is :rename | :rename_keys
    @open.push(Recorded { before, after: @model.rows, is_rename })
  }

  outcome
}

fn History.end(edit self) {
  if @open.is_empty() { return }
  @last_point += 1
  @undos.push(Ended { edits: replace(edit @open, []), start: @point, end: @last_point })
  @point = @last_point
  @redos = []
  if @undos.size > @limit { @undos.remove(0) }
}

fn History.reverse_edits(edit self, edits: [Recorded]) {
  for change in reverse edits { @model.become(change.before, change.is_rename) }
}

fn History.undo(edit self) -> Bool {
  @end()
  step = @undos.pop() else return false
  @reverse_edits(step.edits)
  @point = step.start
  @redos.push(step)
  true
}

fn History.redo(edit self) -> Bool {
  if not @open.is_empty() { return false }
  step = @redos.pop() else return false
  for change in step.edits { @model.become(change.after, change.is_rename) }
  @point = step.end
  @undos.push(step)
  true
}

fn apply_to_draft(
  edit draft: UndoableMap<Int, Int>,
  edit cursor: Cursor,
  call: Call,
  value: Int,
) -> Outcome {
  Call { action, key, other, .. } = call
  match action {
    :put => return :value(draft.put(key, value))
    :get_or_insert => return :value(draft.get_copy_or_insert(key, value))
    :update_or_insert =>
      draft.update_or_insert(key, other, ours => { ours = blend(key, ours, value) })
    :insert_before => draft.insert_before(other, key, value)
    :insert_after => draft.insert_after(other, key, value)
    :insert_at => draft.insert_at(cursor, key, value)
    :rename => draft.rename(key, other)
    :rename_keys => return :value(draft.rename_keys(name => new_name(call, name)))
    :move_before => draft.move_before(other, key)
    :move_after => draft.move_after(other, key)
    :move_to_front => draft.move_to_front(key)
    :move_to_back => draft.move_to_back(key)
    :remove => return :value(draft.remove(key))
    :remove_at => return :entry(draft.remove_at(cursor))
    :pop_first => return :entry(draft.pop_first())
    :pop_last => return :entry(draft.pop_last())
    :retain => draft.retain((name, stored) => (name + stored) % 3 != other % 3)
    :clear => draft.clear()
    :set => expect draft.update(key, stored => { stored = value }) == draft.has(key)
    :set_at => {
      is_updated = draft.update_at(cursor, stored => { stored = value })
      expect is_updated == (draft.key_at(cursor) is not none)
    }
    :advance => return :stepped(draft.advance(cursor))
    :retreat => return :stepped(draft.retreat(cursor))
    :seek => draft.seek(cursor, key)
    :reopen => {
      draft.close(cursor)
      expect not draft.is_open(cursor)
      cursor = draft.cursor_at(key) else draft.cursor_at_start()
    }
    :put_all => draft.put_all(right_map(call, value))
    :union | :union_with | :intersection | :difference => return :no_such_method
  }

  :done
}

type Command = change(Call) | end | cancel | undo | redo | mark_saved | set_limit(Limit)
type Limit = Int where 0 <= it <= 8

// A map with a history has lookups of its own, which have to give its plain map's answers.
fn expect_reads_as_its_map(draft: UndoableMap<Int, Int>, cursors: [Cursor]) {
  map = draft.map
  expect (draft.pairs(), draft.keys(), draft.values()) == (map.pairs(), map.keys(), map.values())
  expect (draft.size(), draft.is_empty()) == (map.size(), map.is_empty())
  expect draft.first() == map.first() and draft.last() == map.last()
  expect draft.iter().list() == map.iter().list()
  expect draft.iter_reversed().list() == map.iter_reversed().list()
  for cursor in cursors {
    expect draft.key_at(cursor) == map.key_at(cursor)
      and draft.value_at(cursor) == map.value_at(cursor)
  }

  for key in 0..key_count {
    expect draft.get(key) == map.get(key) and draft.has(key) == map.has(key)
  }
}

fn expect_draft_shows(draft: UndoableMap<Int, Int>, cursors: [Cursor], history: History) {
  expect_map_shows(draft.map, cursors, history.model)
  expect_reads_as_its_map(draft, cursors)
  expect draft.is_modified() == (history.point != history.mark or not history.open.is_empty())
  expect draft.is_modified() or draft.pairs() == history.saved_rows
}

fn expect_history_agrees(commands: [Command], limit: Limit) {
  rows: Rows = [(3, 1), (0, 2), (5, 3)]
  var draft = OrderedMap.of_pairs(rows).with_history(limit)
  var cursors = List.filled_by(cursor_count, _ => draft.cursor_at_end())
  model = Model { rows, cursors: List.filled(cursor_count, none) }
  var history = History { model, limit, saved_rows: rows }
  for value, command in commands {
    (could_undo, could_redo) = (draft.can_undo(), draft.can_redo())
    match command {
      :change(call) => {
        outcome = apply_to_draft(edit draft, edit cursors[call.cursor], call, value) catch why {
          :refused(why)
        }

        if outcome is :no_such_method { continue }
        expected = history.apply(call, value) catch why { :refused(why) }
        expect outcome == expected
      }
      :end => {
        draft.end_step()
        history.end()
      }
      :cancel => {
        draft.cancel_step()
        history.reverse_edits(replace(edit history.open, []))
      }
      :undo => expect draft.undo() == could_undo and history.undo() == could_undo
      :redo => expect draft.redo() == could_redo and history.redo() == could_redo
      :mark_saved => {
        draft.mark_saved()
        history.end()
        history.mark = history.point
        history.saved_rows = history.model.rows
      }
      :set_limit(new_limit) => {
        draft.set_limit(new_limit)
        history.end()
        history = History { ..history, limit: new_limit, undos: [], redos: [] }
      }
    }

    expect_draft_shows(draft, cursors, history)
  }
}

// Undos and redos come in runs, so that they reach both ends of the history.
fn long_session(seed: Int, limit: Limit) -> List<Command> {
  var rng = random.new(seed), commands = List<Command>()
  for call in long_run(seed) {
    commands.push(:change(call))
    match rng.below(20) {
      0..=4 => commands.push(:end)
      5 => commands.push(:cancel)
      6 => commands.push(:mark_saved)
      7..=9 => commands.grow_by(rng.below(6), :undo)
      10 if rng.below(10) == 0 => commands.push(:set_limit(limit))
      else => {}
    }

    if rng.below(2) == 0 { commands.grow_by(rng.below(4), :redo) }
  }

  commands
}

test "a history agrees with whole copies of a list" (commands: List<Command>, limit: Limit) {
  expect_history_agrees(commands, limit)
}

test "a history still agrees over a long session" {
  limit: Limit = each(0, 1, 3, 8)
  expect_history_agrees(long_session(each(1, 2, 3), limit), limit)
}
