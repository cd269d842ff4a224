// Compares a map that has a history with whole copies of a list.

import ordered { Cursor, OrderedMap, UndoableMap }
import random
import ./calls { Call, Outcome, Rows, blend, cursor_count, key_count, long_run, new_name }
import ./history_model { History }
import ./list_model { Model }
import ./map { expect_map_shows, right_map }

fn apply_to_draft(
  edit draft: UndoableMap<Int, Int>,
  edit cursor: Cursor,
  call: Call,
  value: Int,
) -> Outcome {
  Call { action, key, other, .. } = call
  match action {
    :put => return :value(draft.put(key, value))
    :get_or_insert => return :value(draft.get_copy_or_insert(key, value))
    :update_or_insert =>
      draft.update_or_insert(key, other, ours => { ours = blend(key, ours, value) })
    :insert_before => draft.insert_before(other, key, value)
    :insert_after => draft.insert_after(other, key, value)
    :insert_at => draft.insert_at(cursor, key, value)
    :rename => draft.rename(key, other)
    :rename_keys => return :value(draft.rename_keys(name => new_name(call, name)))
    :move_before => draft.move_before(other, key)
    :move_after => draft.move_after(other, key)
    :move_to_front => draft.move_to_front(key)
    :move_to_back => draft.move_to_back(key)
    :remove => return :value(draft.remove(key))
    :remove_at => return :entry(draft.remove_at(cursor))
    :pop_first => return :entry(draft.pop_first())
    :pop_last => return :entry(draft.pop_last())
    :retain => draft.retain((name, stored) => (name + stored) % 3 != other % 3)
    :clear => draft.clear()
    :set => expect draft.update(key, stored => { stored = value }) == draft.has(key)
    :set_at => {
      is_updated = draft.update_at(cursor, stored => { stored = value })
      expect is_updated == (draft.key_at(cursor) is not none)
    }
    :advance => return :stepped(draft.advance(cursor))
    :retreat => return :stepped(draft.retreat(cursor))
    :seek => draft.seek(cursor, key)
    :reopen => {
      draft.close(cursor)
      expect not draft.is_open(cursor)
      cursor = draft.cursor_at(key) else draft.cursor_at_start()
    }
    :put_all => draft.put_all(right_map(call, value))
    :union | :union_with | :intersection | :difference => return :no_such_method
  }

  :done
}

type Command = change(Call) | end | cancel | undo | redo | mark_saved | set_limit(Limit)
type Limit = Int where 0 <= it <= 8

// A map with a history has lookups of its own, which have to give its plain map's answers.
fn expect_reads_as_its_map(draft: UndoableMap<Int, Int>, cursors: [Cursor]) {
  map = draft.map
  expect (draft.pairs(), draft.keys(), draft.values()) == (map.pairs(), map.keys(), map.values())
  expect (draft.size(), draft.is_empty()) == (map.size(), map.is_empty())
  expect draft.first() == map.first() and draft.last() == map.last()
  expect draft.iter().list() == map.iter().list()
  expect draft.iter_reversed().list() == map.iter_reversed().list()
  for cursor in cursors {
    expect draft.key_at(cursor) == map.key_at(cursor)
      and draft.value_at(cursor) == map.value_at(cursor)
  }

  for key in 0..key_count {
    expect draft.get(key) == map.get(key) and draft.has(key) == map.has(key)
  }
}

fn expect_draft_shows(draft: UndoableMap<Int, Int>, cursors: [Cursor], history: History) {
  expect_map_shows(draft.map, cursors, history.model)
  expect_reads_as_its_map(draft, cursors)
  expect draft.is_modified() == history.is_modified()
  expect draft.is_modified() or draft.pairs() == history.saved_rows
}

fn expect_history_agrees(commands: [Command], limit: Limit) {
  rows: Rows = [(3, 1), (0, 2), (5, 3)]
  var draft = OrderedMap.of_pairs(rows).with_history(limit)
  var cursors = List.filled_by(cursor_count, _ => draft.cursor_at_end())
  model = Model { rows, cursors: List.filled(cursor_count, none) }
  var history = History { model, limit, saved_rows: rows }
  for value, command in commands {
    (could_undo, could_redo) = (draft.can_undo(), draft.can_redo())
    match command {
      :change(call) => {
        outcome = apply_to_draft(edit draft, edit cursors[call.cursor], call, value) catch why {
          :refused(why)
        }

        if outcome is :no_such_method { continue }
        expected = history.apply(call, value) catch why { :refused(why) }
        expect outcome == expected
      }
      :end => {
        draft.end_step()
        history.end()
      }
      :cancel => {
        draft.cancel_step()
        history.cancel()
      }
      :undo => expect draft.undo() == could_undo and history.undo() == could_undo
      :redo => expect draft.redo() == could_redo and history.redo() == could_redo
      :mark_saved => {
        draft.mark_saved()
        history.mark_saved()
      }
      :set_limit(new_limit) => {
        draft.set_limit(new_limit)
        history.set_limit(new_limit)
      }
    }

    expect_draft_shows(draft, cursors, history)
  }
}

// Undos and redos come in runs, so that they reach both ends of the history.
fn long_session(seed: Int, limit: Limit) -> List<Command> {
  var rng = random.new(seed), commands = List<Command>()
  for call in long_run(seed) {
    commands.push(:change(call))
    match rng.below(20) {
      0..=4 => commands.push(:end)
      5 => commands.push(:cancel)
      6 => commands.push(:mark_saved)
      7..=9 => commands.grow_by(rng.below(6), :undo)
      10 if rng.below(10) == 0 => commands.push(:set_limit(limit))
      else => {}
    }

    if rng.below(2) == 0 { commands.grow_by(rng.below(4), :redo) }
  }

  commands
}

test "a history agrees with whole copies of a list" (commands: List<Command>, limit: Limit) {
  expect_history_agrees(commands, limit)
}

test "a history still agrees over a long session" {
  limit: Limit = each(0, 1, 3, 8)
  expect_history_agrees(long_session(each(1, 2, 3), limit), limit)
}
