import ordered { OrderedMap }

// Makes a map with a key for each letter, whose value is its index.
pub fn letters(keys: Str) -> OrderedMap<Text, Int> {
  var map = OrderedMap<Text, Int>.new()
  for index, letter in keys.char_list() { map.put("{letter}", index) }
  map
}

pub fn spelled(map: OrderedMap<Text, Int>) -> Text { map.keys().join("") }
