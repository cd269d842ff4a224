// Compares the map with a plain list that's searched from the start.

import ordered { Cursor, OrderedMap }
import random

// With so few keys, steps often name the same one.
const key_count = 7
const cursor_count = 4

type Name = Int where 0 <= it < key_count
type Which = Int where 0 <= it < cursor_count

type Action =
  | put
  | get_or_insert
  | insert_before
  | insert_after
  | insert_at
  | rename
  | move_before
  | move_after
  | move_to_front
  | move_to_back
  | remove
  | remove_at
  | pop_first
  | pop_last
  | retain
  | clear
  | set_at
  | advance
  | retreat
  | seek
  | reopen

// Each action uses only the fields that it needs.
data Step { action: Action, key: Name, other: Name, cursor: Which }

// A cursor is the key that it's on, or none at the end.
type Model { rows: List<(Int, Int)>, cursors: List<Int?> }

fn Model.index_of(self, key: Int?) -> Int { @rows.find_where(row => row.0 == key) else @rows.size }

fn Model.has(self, key: Int?) -> Bool { @index_of(key) < @rows.size }

fn Model.key_of(self, index: Int) -> Int? { @rows.get(index).map(row => row.0) }

fn Model.insert(edit self, index: Int, key: Int, value: Int) -> Bool {
  if @has(key) { return false }
  @rows.insert(index, (key, value))
  true
}

fn Model.redirect(edit self, source: Int?, target: Int?) {
  @cursors = @cursors.map(key => if key == source { target } else { key })
}

fn Model.remove(edit self, key: Int?) {
  if not @has(key) { return }
  index = @index_of(key)
  _ = @rows.remove(index)
  @redirect(key, @key_of(index))
}

// Returns false if the step should be refused.
fn Model.apply(edit self, step: Step, value: Int) -> Bool {
  Step { action, key, other, cursor } = step
  under = @cursors[cursor]
  match action {
    :put => if not @insert(@rows.size, key, value) { @rows[@index_of(key)].1 = value }
    :get_or_insert => _ = @insert(@rows.size, key, value)
    :insert_before => return @has(other) and @insert(@index_of(other), key, value)
    :insert_after => return @has(other) and @insert(@index_of(other) + 1, key, value)
    :insert_at => return @insert(@index_of(under), key, value)
    :rename => {
      if not @has(key) or (other != key and @has(other)) { return false }
      @rows[@index_of(key)].0 = other
      @redirect(key, other)
    }
    :move_before | :move_after => {
      if not @has(key) or not @has(other) { return false }
      if key == other { return true }
      row = @rows.remove(@index_of(key))
      @rows.insert(@index_of(other) + Int(action is :move_after), row)
    }
    :move_to_front | :move_to_back => {
      if not @has(key) { return false }
      row = @rows.remove(@index_of(key))
      @rows.insert(if action is :move_to_front { 0 } else { @rows.size }, row)
    }
    :remove => @remove(key)
    :remove_at => @remove(under)
    :pop_first => @remove(@key_of(0))
    :pop_last => @remove(@key_of(@rows.size - 1))
    :retain => for row in @rows.filter(row => row.1 % 3 == 0) { @remove(row.0) }
    :clear => self = Model { rows: [], cursors: List.filled(cursor_count, none) }
    :set_at => if @has(under) { @rows[@index_of(under)].1 = value }
    :advance => @cursors[cursor] = @key_of(@index_of(under) + 1)
    :retreat => @cursors[cursor] = @key_of(max(@index_of(under) - 1, 0))
    :seek => if @has(key) { @cursors[cursor] = key } else { return false }
    :reopen => @cursors[cursor] = if @has(key) { key } else { @key_of(0) }
  }

  true
}

fn apply(edit map: OrderedMap<Int, Int>, edit cursor: Cursor, step: Step, value: Int) {
  Step { action, key, other, .. } = step
  match action {
    :put => map.put(key, value)
    :get_or_insert => _ = map.get_or_insert(key, value)
    :insert_before => map.insert_before(other, key, value)
    :insert_after => map.insert_after(other, key, value)
    :insert_at => map.insert_at(cursor, key, value)
    :rename => map.rename(key, other)
    :move_before => map.move_before(other, key)
    :move_after => map.move_after(other, key)
    :move_to_front => map.move_to_front(key)
    :move_to_back => map.move_to_back(key)
    :remove => map.remove(key)
    :remove_at => map.remove_at(cursor)
    :pop_first => map.pop_first()
    :pop_last => map.pop_last()
    :retain => map.retain((_, stored) => stored % 3 != 0)
    :clear => map.clear()
    :set_at => if edit map.value_at(cursor) is some(stored) { stored = value }
    :advance => map.advance(cursor)
    :retreat => map.retreat(cursor)
    :seek => map.seek(cursor, key)
    :reopen => {
      map.close(cursor)
      cursor = map.cursor_at(key) else map.cursor_at_start()
    }
  }
}

fn expect_agreement(steps: [Step]) {
  var map = OrderedMap<Int, Int>.new()
  var cursors = List.filled_by(cursor_count, _ => map.cursor_at_end())
  var model = Model { rows: [], cursors: List.filled(cursor_count, none) }
  for value, step in steps {
    var is_accepted = true
    apply(edit map, edit cursors[step.cursor], step, value) catch _ { is_accepted = false }
    expect is_accepted == model.apply(step, value)
    expect map.pairs() == model.rows and map.size() == model.rows.size
    expect map.iter().map(entry => (Int(entry.key), Int(entry.value))) == model.rows
    expect map.iter_reversed().map(entry => (Int(entry.key), Int(entry.value)))
      == model.rows.reversed()
    expect cursors.map(cursor => map.key_at(cursor)) == model.cursors
    for key in 0..key_count {
      expect map.get(key) == model.rows.get(model.index_of(key)).map(row => row.1)
    }
  }
}

test "the map agrees with a plain list" (steps: List<Step>) { expect_agreement(steps) }

// Generated lists are short, and their maps are nearly empty. This keeps a map well filled.
test "it still agrees over a long run" {
  var rng = random.new(each(1, 2, 3, 4))
  expect_agreement(List.filled_by(3000, _ => Step {
    action: if rng.below(4) == 0 { :put } else { Action.all[rng.below(Action.all.size)] },
    key: rng.below(key_count),
    other: rng.below(key_count),
    cursor: rng.below(cursor_count),
  }))
}
