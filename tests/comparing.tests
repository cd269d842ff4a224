import ordered { OrderedMap, OrderedSet }
import ./helpers { letters }

test "equality goes by keys, values and order, and not by past edits or cursors" {
  var map = OrderedMap<Text, Int>.of_pairs([("b", 1), ("a", 0)])
  expect map != letters("ab") and map != letters("ba")
  map.move_to_front("a")
  _ = map.cursor_at_start()
  expect map == letters("ab") and map != letters(each("", "a", "ax", "abc"))
  expect OrderedSet.of([1, 2]) == OrderedSet.of([1, 2, 1])
  expect OrderedSet.of([1, 2]) != OrderedSet.of([2, 1])
}

type Bit = Int where 0 <= it <= 1

// Other tests lean on `==`.
test "maps are equal exactly when their pairs are" (a: List<(Bit, Bit)>, b: List<(Bit, Bit)>) {
  (left, right) = (OrderedMap.of_pairs(a), OrderedMap.of_pairs(b))
  expect (left == right) == (left.pairs() == right.pairs())
}
