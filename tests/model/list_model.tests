// A model of a map: a plain list that's searched from the start.

import ordered { Refusal }
import ./calls { Call, Outcome, Rows, blend, cursor_count, keys_of, new_name, right_rows }

// A cursor is the key that it's on, or none at the end.
pub data Model { rows: Rows, cursors: List<Int?> }

fn Model.index_of(self, key: Int?) -> Int { @rows.find_where(row => row.0 == key) else @rows.size }

pub fn Model.has(self, key: Int?) -> Bool { @index_of(key) < @rows.size }

fn Model.key_of(self, index: Int) -> Int? { @rows.get(index).map(row => row.0) }

pub fn Model.get(self, key: Int?) -> Int? { @rows.get(@index_of(key)).map(row => row.1) }

fn Model.insert(edit self, index: Int, key: Int, value: Int) {
  if @has(key) { fail Refusal.duplicate_key }
  @rows.insert(index, (key, value))
}

fn Model.put(edit self, key: Int, value: Int) -> ignorable Int? {
  previous = @get(key)
  if @has(key) { @rows[@index_of(key)].1 = value } else { @rows.push((key, value)) }
  previous
}

fn Model.redirect(edit self, source: Int?, target: Int?) {
  @cursors = @cursors.map(key => if key == source { target } else { key })
}

// Replaces the rows with as many others, and leaves each cursor at the index that it had.
fn Model.relabel(edit self, rows: [(Int, Int)]) {
  @cursors = @cursors.map(key => rows.get(@index_of(key)).map(row => row.0))
  @rows = copy rows
}

// Replaces the rows. A cursor follows a rename, or else finds the first survivor from where it was.
pub fn Model.become(edit self, rows: Rows, is_rename: Bool) {
  if is_rename { return @relabel(rows) }
  @cursors = @cursors.map(key => {
    keys_of(@rows[@index_of(key)..]).filter(later => keys_of(rows).has(later)).get(0)
  })

  @rows = rows
}

fn Model.remove(edit self, key: Int?) -> ignorable (Int, Int)? {
  if not @has(key) { return none }
  index = @index_of(key)
  row = @rows.remove(index)
  @redirect(key, @key_of(index))
  row
}

pub fn Model.apply(edit self, call: Call, value: Int) -> Outcome {
  Call { action, key, other, cursor, right } = call
  under = @cursors[cursor]
  match action {
    :put => return :value(@put(key, value))
    :get_or_insert => {
      if not @has(key) { @put(key, value) }
      return :value(@get(key))
    }
    :update_or_insert => @put(key, blend(key, @get(key) else other, value))
    :insert_before | :insert_after => {
      if not @has(other) { fail Refusal.missing_anchor }
      @insert(@index_of(other) + Int(action is :insert_after), key, value)
    }
    :insert_at => @insert(@index_of(under), key, value)
    :rename => {
      if not @has(key) { fail Refusal.missing_key }
      if other != key and @has(other) { fail Refusal.duplicate_key }
      @rows[@index_of(key)].0 = other
      @redirect(key, other)
    }
    :rename_keys => {
      rows = @rows.map(row => (new_name(call, row.0), row.1))
      if rows.any(row => rows.count(twin => twin.0 == row.0) > 1) { fail Refusal.duplicate_key }
      changed = @rows.count(row => new_name(call, row.0) != row.0)
      @relabel(rows)
      return :value(changed)
    }
    :move_before | :move_after => {
      if not @has(other) { fail Refusal.missing_anchor }
      if not @has(key) { fail Refusal.missing_key }
      if key == other { return :done }
      row = @rows.remove(@index_of(key))
      @rows.insert(@index_of(other) + Int(action is :move_after), row)
    }
    :move_to_front | :move_to_back => {
      if not @has(key) { fail Refusal.missing_key }
      row = @rows.remove(@index_of(key))
      @rows.insert(if action is :move_to_front { 0 } else { @rows.size }, row)
    }
    :remove => return :value(@remove(key).map(row => row.1))
    :remove_at => return :entry(@remove(under))
    :pop_first => return :entry(@remove(@key_of(0)))
    :pop_last => return :entry(@remove(@key_of(@rows.size - 1)))
    :retain => for row in @rows.filter(row => (row.0 + row.1) % 3 == other % 3) { @remove(row.0) }
    :clear => self = Model { rows: [], cursors: List.filled(cursor_count, none) }
    :set => if @has(key) { @put(key, value) }
    :set_at => if under is some(selected) { @put(selected, value) }
    :advance => {
      @cursors[cursor] = @key_of(@index_of(under) + 1)
      return :stepped(@cursors[cursor] != under)
    }
    :retreat => {
      @cursors[cursor] = @key_of(max(@index_of(under) - 1, 0))
      return :stepped(@cursors[cursor] != under)
    }
    :seek => if @has(key) { @cursors[cursor] = key } else { fail Refusal.missing_key }
    :reopen => @cursors[cursor] = if @has(key) { key } else { @key_of(0) }
    :put_all | :union => for (name, theirs) in right_rows(call, value) { @put(name, theirs) }
    :union_with => for (name, theirs) in right_rows(call, value) {
      @put(name, if @get(name) is some(ours) { blend(name, ours, theirs) } else { theirs })
    }
    :intersection => for row in @rows.filter(row => not right.has(row.0)) { @remove(row.0) }
    :difference => for name in right { @remove(name) }
  }

  :done
}
