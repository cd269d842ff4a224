import ordered { OrderedMap }
import ./helpers { letters, spelled }

test "a union has the left order, then the right's new keys, and the right's values" {
  left = letters("cab")
  expect left.union(letters("zbyc")).pairs() == [("c", 3), ("a", 1), ("b", 1), ("z", 0), ("y", 2)]
  expect spelled(left) == "cab"
}

test "a union goes by the orders that edits have left" {
  var left = letters("abc"), right = letters("wxyz")
  left.move_to_front("c")
  right.remove("w")
  right.move_after("y", "x")
  expect spelled(left.union(right)) == "cabyxz"
}

test "a union with itself or an empty map changes nothing" {
  map = letters("cab")
  expect map.union(letters(each("", "cab"))).pairs() == map.pairs()
  expect letters("").union(map).pairs() == map.pairs()
}

data Conflict { key: Text }

test "union_with settles each shared key, or fails" {
  summed = letters("ab").union_with(letters("xyb"), (_, left, right) => 10 * left + right)
  expect summed.pairs() == [("a", 0), ("b", 12), ("x", 0), ("y", 1)]
  expect summed.union_with(letters("zy"), (key, _, _) => fail Conflict { key }) fails Conflict {
    key: "y",
  }
}

test "the left map's cursors work in the result" {
  var map = letters("abc")
  cursor = try map.cursor_at("b")
  expect map.union(letters("xb")).key_at(cursor) == "b"
  expect map.difference(letters("xb")).key_at(cursor) == "c"
}

type Name = Int where 0 <= it < 8

test "combining maps agrees with filtering lists" (a: List<(Name, u8)>, b: List<(Name, u8)>) {
  left = OrderedMap.of_pairs(a)
  right = OrderedMap.of_pairs(b)
  added = right.pairs().filter(pair => not left.has(pair.0))
  expect left.union(right).keys() == left.keys() + added.map(pair => pair.0)
  expect left.union_with(right, (_, kept, _) => kept).pairs() == left.pairs() + added
  expect left.intersection(right).pairs() == left.pairs().filter(pair => right.has(pair.0))
  expect left.difference(right).pairs() == left.pairs().filter(pair => not right.has(pair.0))
}
