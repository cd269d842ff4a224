import ordered { OrderedMap }
import ./helpers { letters, spelled }

test "a union has the left order, then the right's new keys, and the right's values" {
  left = letters("cab")
  expect left.union(letters("zbyc")).pairs() == [("c", 3), ("a", 1), ("b", 1), ("z", 0), ("y", 2)]
  expect spelled(left) == "cab"
}

test "a union goes by the orders that edits have left" {
  var left = letters("abc"), right = letters("wxyz")
  left.move_to_front("c")
  right.remove("w")
  right.move_after("y", "x")
  expect spelled(left.union(right)) == "cabyxz"
}

test "a union with itself or an empty map changes nothing" {
  map = letters("cab")
  expect map.union(letters(each("", "cab"))).pairs() == map.pairs()
  expect letters("").union(map).pairs() == map.pairs()
}

data Conflict { key: Text }

test "union_with settles each shared key, or fails" {
  summed = letters("ab").union_with(letters("xyb"), (_, left, right) => 10 * left + right)
  expect summed.pairs() == [("a", 0), ("b", 12), ("x", 0), ("y", 1)]
  expect summed.union_with(letters("zy"), (key, _, _) => fail Conflict { key }) fails Conflict {
    key: "y",
  }
}

// By the time it reaches c, the union has added x and changed a.
fn sum_unless_c(key: Text, left: Int, right: Int) -> Int {
  if key == "c" { fail Conflict { key } }
  left + right
}

fn merge_into(edit map: OrderedMap<Text, Int>) {
  map = map.union_with(letters("xacy"), sum_unless_c)
}

test "when union_with fails, the caller's map and cursors are as they were" {
  var map = letters("abc")
  (middle, end) = (try map.cursor_at("b"), map.cursor_at_end())
  map = map.union_with(letters("xacy"), sum_unless_c) catch _ { map }
  expect merge_into(edit map) fails Conflict { key: "c" }
  expect map == letters("abc") and map.key_at(middle) == "b" and map.key_at(end) is none
}

test "union_with asks about each shared key once, in the right map's order" {
  var asked = ""
  _ = letters("abcd").union_with(letters("dxba"), (key, left, _) => {
    asked.add(key)
    left
  })

  expect asked == "dba"
}

test "an intersection or a difference takes a map with another type of value" {
  left = letters("abcd", 1)
  right = OrderedMap<Text, Text>.of_pairs([("d", "x"), ("q", "y"), ("b", "z")])
  expect left.intersection(right).pairs() == [("b", 2), ("d", 4)]
  expect left.difference(right).pairs() == [("a", 1), ("c", 3)]
}

test "the left map's cursors work in the result" {
  var map = letters("abc")
  cursor = try map.cursor_at("b")
  expect map.union(letters("xb")).key_at(cursor) == "b"
  expect map.union_with(letters("xb"), (_, _, right) => right).key_at(cursor) == "b"
  expect map.difference(letters("xb")).key_at(cursor) == "c"
  expect map.intersection(letters("cba")).key_at(cursor) == "b"
  expect map.intersection(letters("ca")).key_at(cursor) == "c"
  expect map.intersection(letters("a")).key_at(cursor) is none
}

test "the right map's cursors aren't in the result" {
  var right = letters("ab")
  cursor = right.cursor_at_start()
  left = letters("bc")
  expect not left.union(right).is_open(cursor)
  expect not left.union_with(right, (_, kept, _) => kept).is_open(cursor)
  expect not left.intersection(right).is_open(cursor) and not left.difference(right).is_open(cursor)
}

type Name = Int where 0 <= it < 8

test "combining maps agrees with filtering lists" (a: List<(Name, u8)>, b: List<(Name, u8)>) {
  left = OrderedMap.of_pairs(a)
  right = OrderedMap.of_pairs(b)
  added = right.pairs().filter(pair => not left.has(pair.0))
  expect left.union(right).keys() == left.keys() + added.map(pair => pair.0)
  expect left.union_with(right, (_, kept, _) => kept).pairs() == left.pairs() + added
  expect left.intersection(right).pairs() == left.pairs().filter(pair => right.has(pair.0))
  expect left.difference(right).pairs() == left.pairs().filter(pair => not right.has(pair.0))
}
