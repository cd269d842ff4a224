import bytes { Bytes }
import json { Json }
import ordered { OrderedMap, OrderedSet }
import random
import ./helpers { letters }

test "equality goes by keys, values and order, and not by past edits or cursors" {
  var map = OrderedMap<Text, Int>.of_pairs([("b", 1), ("a", 0)])
  expect map != letters("ab") and map != letters("ba")
  map.move_to_front("a")
  _ = map.cursor_at_start()
  expect map == letters("ab") and map != letters(each("", "a", "ax", "abc"))
  expect OrderedSet.of([1, 2]) == OrderedSet.of([1, 2, 1])
  expect OrderedSet.of([1, 2]) != OrderedSet.of([2, 1])
}

test "maps and sets print in order" {
  expect "{letters("ba")} {OrderedSet.of([2, 1])} {letters("")}" == `{"b": 0, "a": 1} {2, 1} {}`
}

fn printed_set(keys: List<Text>) -> Text { "{OrderedSet.of(keys)}" }

test "a set shows where each text ends" {
  expect printed_set([""]) == `{""}` and printed_set([]) == `{}`
  expect printed_set(["a, b"]) == `{"a, b"}` and printed_set(["a", "b"]) == `{"a", "b"}`
}

fn printed_with_value(value: Text) -> Text { "{OrderedMap<Text, Text>.of_pairs([("a", value)])}" }

test "a map shows where each text ends" {
  expect printed_with_value("1, b: 2") == `{"a": "1, b: 2"}`
  expect printed_with_value("say \"hi\"\n") == `{"a": "say \"hi\"\n"}`
}

// Turns `Map { a, b }` into `{a, b}`, and the same for a Set.
fn rebraced(printed: Str) -> Text {
  inside = printed.cut('{').1?.strip_suffix("}") else panic("a collection prints in braces")
  "\{" + inside.trim() + "}"
}

fn expect_prints_as_std<K: Key + Copy + Owned + Shown, V: Copy + Owned + Shown>(
  pairs: List<(K, V)>,
) {
  keys = pairs.map(pair => pair.0)
  expect "{OrderedMap.of_pairs(pairs)}" == rebraced("{Map.of_pairs(pairs)}")
  expect "{OrderedSet.of(keys)}" == rebraced("{Set.of(keys)}")
}

type Label = distinct Text

test "keys and values print as a Map's and a Set's do" (
  texts: List<(Text, Text)>,
  chars: List<(Char, Label)>,
  numbers: List<(u8, F64)>,
  compounds: List<((Int, Text?), List<Text>)>,
) {
  expect_prints_as_std(texts)
  expect_prints_as_std(chars)
  expect_prints_as_std(numbers)
  expect_prints_as_std(compounds)
}

data Document { sections: OrderedMap<Text, OrderedMap<Text, Int>>, tags: OrderedSet<Text> }

Document is Json, Bytes

test "a document keeps its order from loading to saving" {
  var document =
    json.decode<Document>(`{"sections":{"z":{"b":1,"10":2,"2":3},"a":{}},"tags":["y","x"]}`)
  edit section = try document.sections.get("z")
  section.rename("10", "ten")
  section.move_to_back("b")
  expect json.encode(document) == `{"sections":{"z":{"ten":2,"2":3,"b":1},"a":{}},"tags":["y","x"]}`
  expect bytes.try_decode<Document>(bytes.encode(document)) == document
}

test "a document that repeats a key is refused, since a value would be lost" {
  expect json.try_decode<OrderedMap<Text, Int>>(`{"a":1,"a":2}`) is none
  expect json.try_decode<OrderedMap<Int, Int>>("[[7,1],[8,2]]") is not none
  expect json.try_decode<OrderedMap<Int, Int>>("[[7,1],[7,2]]") is none
  expect json.try_decode<OrderedSet<Int>>("[7,8,7]") is none
}

type Node = number(Int) | table(OrderedMap<Text, Node>)

test "a map can hold maps to any depth" {
  inner = Node.table(OrderedMap.of_pairs([("b", Node.number(1))]))
  outer = Node.table(OrderedMap.of_pairs([("a", inner)]))
  expect outer != inner and "{outer}" == `table({"a": table({"b": number(1)})})`
}

test "any map reads back as it was written" (pairs: List<(Int, Text)>) {
  map = OrderedMap.of_pairs(pairs)
  expect json.decode<OrderedMap<Int, Text>>(json.encode(map)) == map
}

// The keys look like numbers, which some JSON writers sort. The sizes make the hash tables grow.
test "a large, edited map is saved and loaded in its own order" {
  var keys = List.filled_by(each(9, 17, 300, 5000), number => "{number}")
  var map = OrderedMap<Text, Int>.of_pairs(keys.map(key => (key, key.size)))
  var set = OrderedSet<Text>.of(keys)
  var rng = random.new(1)
  rng.shuffle(edit keys)
  for key in keys.split_off(keys.size * 2 / 3) {
    map.remove(key)
    set.remove(key)
  }

  for key in keys {
    map.move_to_back(key)
    set.move_to_back(key)
  }

  pairs = keys.map(key => (key, Int(key.size)))
  object = "\{" + keys.map(key => "\"{key}\":{key.size}").join(",") + "}"
  expect json.encode(map) == object
  expect json.decode<OrderedMap<Text, Int>>(object).pairs() == pairs
  expect bytes.try_decode<OrderedMap<Text, Int>>(bytes.encode(map))?.pairs() == pairs

  array = "[" + keys.map(key => "\"{key}\"").join(",") + "]"
  expect json.encode(set) == array and json.decode<OrderedSet<Text>>(array).keys() == keys
  expect bytes.try_decode<OrderedSet<Text>>(bytes.encode(set))?.keys() == keys
}

type Bit = Int where 0 <= it <= 1

// Other tests lean on `==`.
test "maps are equal exactly when their pairs are" (a: List<(Bit, Bit)>, b: List<(Bit, Bit)>) {
  (left, right) = (OrderedMap.of_pairs(a), OrderedMap.of_pairs(b))
  expect (left == right) == (left.pairs() == right.pairs())
}
