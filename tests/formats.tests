import bytes { Bytes }
import json { Json }
import ordered { OrderedMap, OrderedSet }
import ./helpers { letters }

test "equality goes by keys, values and order, and not by history or cursors" {
  var map = OrderedMap<Text, Int>.of_pairs([("b", 1), ("a", 0)])
  expect map != letters("ab") and map != letters("ba")
  map.move_to_front("a")
  _ = map.cursor_at_start()
  expect map == letters("ab") and map != letters(each("", "a", "ax", "abc"))
  expect OrderedSet.of([1, 2]) == OrderedSet.of([1, 2, 1])
  expect OrderedSet.of([1, 2]) != OrderedSet.of([2, 1])
}

test "maps and sets print in order" {
  expect "{letters("ba")} {OrderedSet.of([2, 1])} {letters("")}" == `{b: 0, a: 1} {2, 1} {}`
}

data Document { sections: OrderedMap<Text, OrderedMap<Text, Int>>, tags: OrderedSet<Text> }

Document is Json, Bytes

test "a document keeps its order from loading to saving" {
  var document =
    json.decode<Document>(`{"sections":{"z":{"b":1,"10":2,"2":3},"a":{}},"tags":["y","x"]}`)
  edit section = try document.sections.get("z")
  section.rename("10", "ten")
  section.move_to_back("b")
  expect json.encode(document) == `{"sections":{"z":{"ten":2,"2":3,"b":1},"a":{}},"tags":["y","x"]}`
  expect bytes.try_decode<Document>(bytes.encode(document)) == document
}

test "a document that repeats a key is refused, since a value would be lost" {
  expect json.try_decode<OrderedMap<Text, Int>>(`{"a":1,"a":2}`) is none
  expect json.try_decode<OrderedMap<Int, Int>>("[[7,1],[8,2]]") is not none
  expect json.try_decode<OrderedMap<Int, Int>>("[[7,1],[7,2]]") is none
}

type Node = number(Int) | table(OrderedMap<Text, Node>)

test "a map can hold maps to any depth" {
  inner = Node.table(OrderedMap.of_pairs([("b", Node.number(1))]))
  outer = Node.table(OrderedMap.of_pairs([("a", inner)]))
  expect outer != inner and "{outer}" == `table({a: table({b: number(1)})})`
}

test "any map reads back as it was written" (pairs: List<(Int, Text)>) {
  map = OrderedMap.of_pairs(pairs)
  expect json.decode<OrderedMap<Int, Text>>(json.encode(map)) == map
}
