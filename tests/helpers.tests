// Small maps for the tests to start from, and short ways to say what they hold.

import ordered { OrderedMap, UndoableMap }

pub type Draft = UndoableMap<Text, Int>

// What a test's closure fails with.
pub data Stop {}

// Makes a map with a key for each letter, whose values count up from `first_value`.
pub fn letters(keys: Str, first_value: Int = 0) -> OrderedMap<Text, Int> {
  var map = OrderedMap<Text, Int>.new()
  for index, letter in keys.char_list() { map.put("{letter}", first_value + index) }
  map
}

// Makes a map of letters with a history. Its values count from 1.
pub fn draft_of(keys: Str, limit: Size = 100) -> Draft { letters(keys, 1).with_history(limit) }

pub fn spelled(map: OrderedMap<Text, Int>) -> Text { map.keys().join("") }

pub fn listed(draft: Draft) -> Text {
  draft.iter().map(entry => "{entry.key} {entry.value}").join(", ")
}
