// The random calls that are made both on the package and on its models. The models, in
// list_model.tests and history_model.tests, share no code with the package, so that one slip can't
// be in both. map.tests, set.tests and history.tests compare them with it.

import ordered { Refusal }
import random

// With so few keys, calls often name the same one.
pub const key_count = 7
pub const cursor_count = 4

pub type Name = Int where 0 <= it < key_count
pub type Which = Int where 0 <= it < cursor_count

pub type Action =
  | put
  | get_or_insert
  | update_or_insert
  | insert_before
  | insert_after
  | insert_at
  | rename
  | rename_keys
  | move_before
  | move_after
  | move_to_front
  | move_to_back
  | remove
  | remove_at
  | pop_first
  | pop_last
  | retain
  | clear
  | set
  | set_at
  | advance
  | retreat
  | seek
  | reopen
  | put_all
  | union
  | union_with
  | intersection
  | difference

// Each action uses only the fields that it needs. `right` has the keys of a map to combine with.
pub data Call { action: Action, key: Name, other: Name, cursor: Which, right: List<Name> }

pub type Rows = List<(Int, Int)>

pub fn keys_of(rows: [(Int, Int)]) -> List<Int> { rows.map(row => row.0) }

// The entries of the map to combine with, in order.
pub fn right_rows(call: Call, value: Int) -> Rows {
  var keys = List<Int>()
  for key in call.right { keys.push_unique(key) }
  keys.map(key => (key, value * key))
}

// Swapping any two arguments changes the answer.
pub fn blend(key: Int, left: Int, right: Int) -> Int { (key + 3 * left + 5 * right) % 10_007 }

// A rule that gives each key of `right` the one after it, and the last one `other`. That makes
// chains, cycles and clashes. Some of these rules fail at `key`, as `rename_keys` itself never
// does.
pub fn new_name(call: Call, name: Int) -> Int {
  if name == call.key and call.cursor == 0 { fail Refusal.missing_anchor }
  names = keys_of(right_rows(call, 0))
  index = names.find(name) else return name
  names.get(index + 1) else call.other
}

// What a call returned, or why it was refused.
pub type Outcome =
  | done
  | stepped(Bool)
  | value(Int?)
  | entry((Int, Int)?)
  | refused(Refusal)
  | no_such_method  // The type under test has no such call, so its model skips it too.

// Generated lists are short, and their maps are nearly empty. This keeps a map well filled.
pub fn long_run(seed: Int) -> List<Call> {
  var rng = random.new(seed)
  List.filled_by(3200, _ => Call {
    action: if rng.below(4) == 0 { :put } else { Action.all[rng.below(Action.all.size)] },
    key: rng.below(key_count),
    other: rng.below(key_count),
    cursor: rng.below(cursor_count),
    right: List.filled_by(rng.below(key_count + 1), _ => rng.below(key_count)),
  })
}
