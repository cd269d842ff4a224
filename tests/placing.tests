import ./helpers { letters, spelled }

test "an entry can be inserted on either side of a key" {
  var map = letters("ab")
  map.insert_before("a", "w", 10)
  map.insert_after("b", "z", 13)
  map.insert_after("a", "x", 11)
  map.insert_before("b", "y", 12)
  expect spelled(map) == "waxybz" and map.values() == [10, 0, 11, 12, 1, 13]
}

test "an entry takes its value along when it's moved" {
  var map = letters("abcd")
  map.move_before("b", "d")
  expect spelled(map) == "adbc"
  map.move_after("b", "a")
  expect spelled(map) == "dbac"
  map.move_to_front("c")
  map.move_to_back("b")
  expect spelled(map) == "cdab" and map.values() == [2, 3, 0, 1]
}

test "a move to where the entry already is changes nothing" {
  var map = letters("abc")
  map.move_before(each("b", "c"), "b")
  expect spelled(map) == "abc"
  map.move_after(each("a", "b"), "b")
  expect spelled(map) == "abc"
  map.move_to_front("a")
  map.move_to_back("c")
  expect spelled(map) == "abc"
}

test "a refusal says why, and changes nothing" {
  var map = letters("ab")
  expect map.insert_before("x", "y", 9) fails :missing_anchor
  expect map.insert_after("x", "a", 9) fails :missing_anchor
  expect map.insert_before("a", "b", 9) fails :duplicate_key
  expect map.insert_after("a", "a", 9) fails :duplicate_key
  expect map.move_before("x", "y") fails :missing_anchor
  expect map.move_after("a", "x") fails :missing_key
  expect map.move_to_front("x") fails :missing_key
  expect map.move_to_back("x") fails :missing_key
  expect map.pairs() == [("a", 0), ("b", 1)]
}

test "a refusal prints in plain words" {
  var map = letters("abcd", 1), reasons = List<Text>()
  map.move_to_front("x") catch why { reasons.push("{why}") }
  map.insert_after("x", "a", 0) catch why { reasons.push("{why}") }
  map.rename("a", "b") catch why { reasons.push("{why}") }
  expect reasons
    == ["there's no such key", "there's no such key to go beside", "the key is already in use"]
}
