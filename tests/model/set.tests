// Compares the set with a plain list.

import ordered { Cursor, OrderedSet }
import ./calls { Call, Name, Outcome, cursor_count, key_count, long_run, new_name }
import ./list_model { Model }

// The set answers as a map would whose values were all 0.
fn apply_to_set(edit set: OrderedSet<Int>, edit cursor: Cursor, call: Call) -> Outcome {
  Call { action, key, other, right, .. } = call
  match action {
    :put => return :value(if set.add(key) { none } else { 0 })
    :insert_before => set.insert_before(other, key)
    :insert_after => set.insert_after(other, key)
    :insert_at => set.insert_at(cursor, key)
    :rename => set.rename(key, other)
    :rename_keys => return :value(set.rename_keys(name => new_name(call, name)))
    :move_before => set.move_before(other, key)
    :move_after => set.move_after(other, key)
    :move_to_front => set.move_to_front(key)
    :move_to_back => set.move_to_back(key)
    :remove => return :value(if set.remove(key) { 0 } else { none })
    :remove_at => return :entry(set.remove_at(cursor).map(name => (name, 0)))
    :pop_first => return :entry(set.pop_first().map(name => (name, 0)))
    :pop_last => return :entry(set.pop_last().map(name => (name, 0)))
    :retain => set.retain(name => name % 3 != other % 3)
    :clear => set.clear()
    :advance => return :stepped(set.advance(cursor))
    :retreat => return :stepped(set.retreat(cursor))
    :seek => set.seek(cursor, key)
    :reopen => {
      set.close(cursor)
      expect not set.is_open(cursor)
      cursor = set.cursor_at(key) else set.cursor_at_start()
    }
    :put_all => set.add_all(set_of(right))
    :union => set = set.union(set_of(right))
    :intersection => set = set.intersection(set_of(right))
    :difference => set = set.difference(set_of(right))
    :get_or_insert | :update_or_insert | :set | :set_at | :union_with => return :no_such_method
  }

  :done
}

fn set_of(names: [Name]) -> OrderedSet<Int> { OrderedSet.of(names.map(name => Int(name))) }

fn expect_set_agrees(calls: [Call]) {
  var set = OrderedSet<Int>.new()
  var cursors = List.filled_by(cursor_count, _ => set.cursor_at_end())
  var model = Model { rows: [], cursors: List.filled(cursor_count, none) }
  for call in calls {
    outcome = apply_to_set(edit set, edit cursors[call.cursor], call) catch why { :refused(why) }
    if outcome is :no_such_method { continue }
    expected = model.apply(call, 0) catch why { :refused(why) }
    expect outcome == expected
    keys = model.rows.map(row => row.0)
    expect set.keys() == keys and set.size() == keys.size and set.is_empty() == keys.is_empty()
    expect set.iter().map(key => Int(key)) == keys
    expect set.iter_reversed().map(key => Int(key)) == keys.reversed()
    expect set.first() == keys.first() and set.last() == keys.last()
    expect cursors.map(cursor => set.key_at(cursor)) == model.cursors
    for key in 0..key_count { expect set.has(key) == model.has(key) }
  }
}

test "the set agrees with a plain list" (calls: List<Call>) { expect_set_agrees(calls) }
test "the set still agrees over a long run" { expect_set_agrees(long_run(each(1, 2, 3, 4))) }
