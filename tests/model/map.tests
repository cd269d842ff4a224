// Compares the map with a plain list.

import ordered { Cursor, Entry, OrderedMap }
import ./calls {
  Call, Outcome, blend, cursor_count, key_count, keys_of, long_run, new_name, right_rows,
}
import ./list_model { Model }

// It's built back to front, so that its order isn't the one it's stored in, and it has cursors of
// its own.
pub fn right_map(call: Call, value: Int) -> OrderedMap<Int, Int> {
  var map = OrderedMap<Int, Int>.new()
  for (key, stored) in right_rows(call, value).reversed() {
    map.insert_at(map.cursor_at_start(), key, stored) catch _ { panic("the keys are distinct") }
  }

  map
}

fn apply_to_map(
  edit map: OrderedMap<Int, Int>,
  edit cursor: Cursor,
  call: Call,
  value: Int,
) -> Outcome {
  Call { action, key, other, .. } = call
  match action {
    :put => return :value(map.put(key, value))
    :get_or_insert => return :value(map.get_or_insert(key, value))
    :update_or_insert => {
      edit ours = map.get_or_insert(key, other)
      ours = blend(key, ours, value)
    }
    :insert_before => map.insert_before(other, key, value)
    :insert_after => map.insert_after(other, key, value)
    :insert_at => map.insert_at(cursor, key, value)
    :rename => map.rename(key, other)
    :rename_keys => return :value(map.rename_keys(name => new_name(call, name)))
    :move_before => map.move_before(other, key)
    :move_after => map.move_after(other, key)
    :move_to_front => map.move_to_front(key)
    :move_to_back => map.move_to_back(key)
    :remove => return :value(map.remove(key))
    :remove_at => return :entry(map.remove_at(cursor))
    :pop_first => return :entry(map.pop_first())
    :pop_last => return :entry(map.pop_last())
    :retain => map.retain((name, stored) => (name + stored) % 3 != other % 3)
    :clear => map.clear()
    :set => if edit map.get(key) is some(stored) { stored = value }
    :set_at => if edit map.value_at(cursor) is some(stored) { stored = value }
    :advance => return :stepped(map.advance(cursor))
    :retreat => return :stepped(map.retreat(cursor))
    :seek => map.seek(cursor, key)
    :reopen => {
      map.close(cursor)
      cursor = map.cursor_at(key) else map.cursor_at_start()
    }
    :put_all => map.put_all(right_map(call, value))
    :union => map = map.union(right_map(call, value))
    :union_with => map = map.union_with(right_map(call, value), blend)
    :intersection => map = map.intersection(right_map(call, value))
    :difference => map = map.difference(right_map(call, value))
  }

  :done
}

fn row_of(entry: Entry<Int, Int>) -> (Int, Int) { (entry.key, entry.value) }

// Checks every way to read a map.
pub fn expect_map_shows(map: OrderedMap<Int, Int>, cursors: [Cursor], model: Model) {
  expect map.pairs() == model.rows and map.keys() == keys_of(model.rows)
  expect map.values() == model.rows.map(row => row.1)
  expect map.size() == model.rows.size and map.is_empty() == model.rows.is_empty()
  expect map.iter().map(entry => row_of(entry)) == model.rows
  expect map.iter_reversed().map(entry => row_of(entry)) == model.rows.reversed()
  expect map.first().map(row_of) == model.rows.first()
  expect map.last().map(row_of) == model.rows.last()
  expect cursors.map(cursor => map.key_at(cursor)) == model.cursors
  for which, cursor in cursors {
    expect map.value_at(cursor) == model.get(model.cursors[which])
  }

  for key in 0..key_count {
    expect map.get(key) == model.get(key) and map.has(key) == model.has(key)
  }
}

fn expect_map_agrees(calls: [Call]) {
  var map = OrderedMap<Int, Int>.new()
  var cursors = List.filled_by(cursor_count, _ => map.cursor_at_end())
  var model = Model { rows: [], cursors: List.filled(cursor_count, none) }
  for value, call in calls {
    outcome = apply_to_map(edit map, edit cursors[call.cursor], call, value) catch why {
      :refused(why)
    }

    expected = model.apply(call, value) catch why { :refused(why) }
    expect outcome == expected
    expect_map_shows(map, cursors, model)
  }
}

test "the map agrees with a plain list" (calls: List<Call>) { expect_map_agrees(calls) }
test "the map still agrees over a long run" { expect_map_agrees(long_run(each(1, 2, 3, 4))) }
