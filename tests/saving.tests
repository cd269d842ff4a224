// A map or a set is written and read just as a Map or a Set with the same entries in the same order
// is.

import bytes { Anywhere, Bytes }
import json { Json }
import ordered { OrderedMap, OrderedSet, UndoableMap }
import random
import time

data Document { sections: OrderedMap<Text, OrderedMap<Text, Int>>, tags: OrderedSet<Text> }

Document is Json, Bytes

test "a document keeps its order from loading to saving" {
  var document =
    json.decode<Document>(`{"sections":{"z":{"b":1,"10":2,"2":3},"a":{}},"tags":["y","x"]}`)
  edit section = try document.sections.get("z")
  section.rename("10", "ten")
  section.move_to_back("b")
  expect json.encode(document) == `{"sections":{"z":{"ten":2,"2":3,"b":1},"a":{}},"tags":["y","x"]}`
  expect bytes.try_decode<Document>(bytes.encode(document)) == document
}

test "a document that repeats a key is refused, since a value would be lost" {
  expect json.try_decode<OrderedMap<Text, Int>>(`{"a":1,"a":2}`) is none
  expect json.try_decode<OrderedMap<Int, Int>>("[[7,1],[8,2]]") is not none
  expect json.try_decode<OrderedMap<Int, Int>>("[[7,1],[7,2]]") is none
  expect json.try_decode<OrderedSet<Int>>("[7,8,7]") is none
}

test "any map reads back as it was written" (pairs: List<(Int, Text)>) {
  map = OrderedMap.of_pairs(pairs)
  expect json.decode<OrderedMap<Int, Text>>(json.encode(map)) == map
}

// The keys look like numbers, which some JSON writers sort. The sizes make the hash tables grow.
test "a large, edited map is saved and loaded in its own order" {
  var keys = List.filled_by(each(9, 17, 300, 5000), number => "{number}")
  var map = OrderedMap<Text, Int>.of_pairs(keys.map(key => (key, key.size)))
  var set = OrderedSet<Text>.of(keys)
  var rng = random.new(1)
  rng.shuffle(edit keys)
  for key in keys.split_off(keys.size * 2 / 3) {
    map.remove(key)
    set.remove(key)
  }

  for key in keys {
    map.move_to_back(key)
    set.move_to_back(key)
  }

  pairs = keys.map(key => (key, Int(key.size)))
  object = "\{" + keys.map(key => "\"{key}\":{key.size}").join(",") + "}"
  expect json.encode(map) == object
  expect json.decode<OrderedMap<Text, Int>>(object).pairs() == pairs
  expect bytes.try_decode<OrderedMap<Text, Int>>(bytes.encode(map))?.pairs() == pairs

  array = "[" + keys.map(key => "\"{key}\"").join(",") + "]"
  expect json.encode(set) == array and json.decode<OrderedSet<Text>>(array).keys() == keys
  expect bytes.try_decode<OrderedSet<Text>>(bytes.encode(set))?.keys() == keys
}

type Letters = OrderedMap<Text, Int>

test "an edited map is saved and printed in its order, alone or inside another" {
  var inner = Letters.of_pairs([("a", 1), ("b", 2), ("c", 3)])
  inner.move_to_front("c")
  inner.rename("a", "z")
  expect json.encode(inner) == `{"c":3,"z":1,"b":2}`

  var outer = OrderedMap<Text, Letters>.of_pairs([("p", inner), ("q", Letters.new())])
  outer.move_to_front("q")
  expect json.encode(outer) == `{"q":{},"p":{"c":3,"z":1,"b":2}}`
  expect json.decode<OrderedMap<Text, Letters>>(json.encode(outer)) == outer
  expect "{outer}" == `{"q": {}, "p": {"c": 3, "z": 1, "b": 2}}`
}

test "a map with Int keys is saved as a list of pairs" {
  var map = OrderedMap<Int, Text>.of_pairs([(1, "x"), (2, "y")])
  map.move_to_front(2)
  expect json.encode(map) == `[[2,"y"],[1,"x"]]` and "{map}" == `{2: "y", 1: "x"}`
}

fn json_error<T: Json + Owned>(written: Str) -> Text? {
  _ = json.decode<T>(written) catch e { return "{e}" }
  none
}

pub fn expect_saved_as_a_map<K: Json + Bytes<Anywhere> + Key + Copy + Owned, V: Json + Bytes<Anywhere> + Equal + Copy + Owned>(
  map: OrderedMap<K, V>,
) {
  plain = Map.of_pairs(map.pairs())
  expect json.encode(map) == json.encode(plain) and bytes.encode(map) == bytes.encode(plain)
  expect json.decode<OrderedMap<K, V>>(json.encode(plain)) == map
  expect bytes.try_decode<OrderedMap<K, V>>(bytes.encode(plain)) == map

  // A history leaves no trace.
  var draft = map.with_history(1)
  draft.clear()
  draft.undo()
  expect json.encode(draft) == json.encode(plain) and bytes.encode(draft) == bytes.encode(plain)
  expect json.decode<UndoableMap<K, V>>(json.encode(plain)) == draft
  expect bytes.try_decode<UndoableMap<K, V>>(bytes.encode(plain)) == draft
}

// Each of these makes the order differ from the one that the entries are stored in.
type Action = put | remove | rename | move_before | insert_before
type Pick = Int where 0 <= it < 5

data Edit { action: Action, key: Pick, other: Pick }

fn edited<K: Key + Copy, V: Copy>(entries: [(K, V)], edits: [Edit]) -> OrderedMap<K, V> {
  var map = OrderedMap.of_pairs(copy entries[..3])
  for change in edits {
    (key, value) = entries[change.key]
    other = entries[change.other].0
    {
      match change.action {
        :put => map.put(key, value)
        :remove => map.remove(key)
        :rename => map.rename(key, other)
        :move_before => map.move_before(other, key)
        :insert_before => map.insert_before(other, key, value)
      }
    } catch _ {}  // A refused edit still leaves a map to save.
  }

  map
}

type Name = Text where it.size > 0
type Color is Json, Bytes = red | green | blue
data Point is Json, Bytes { x: Int, label: Text? }

test "a map with keys that are written as text is saved as a Map is" (
  texts: [(Text, Text); 5],
  names: [(Name, Point); 5],
  optionals: [(Text, Int?); 5],
  days: [u16; 5],
  edits: List<Edit>,
) {
  expect_saved_as_a_map(edited(texts, edits))
  expect_saved_as_a_map(edited(names, edits))
  expect_saved_as_a_map(edited(optionals, edits))
  dates = days.map(day => (time.Date.from_day_number(Int(day)), day))
  expect_saved_as_a_map(edited(dates, edits))
}

test "a map with any other keys is saved as a Map is" (
  numbers: [(Int, u8); 5],
  chars: [(Char, Bool); 5],
  colors: [(Color, List<Point>); 5],
  points: [(Point, Color); 5],
  tuples: [((Int, Text), Text?); 5],
  blobs: [(List<u8>, List<u8>); 5],
  edits: List<Edit>,
) {
  expect_saved_as_a_map(edited(numbers, edits))
  expect_saved_as_a_map(edited(chars, edits))
  expect_saved_as_a_map(edited(colors, edits))
  expect_saved_as_a_map(edited(points, edits))
  expect_saved_as_a_map(edited(tuples, edits))
  expect_saved_as_a_map(edited(blobs, edits))
}

test "bad JSON is refused in a Map's words" {
  written = each(`{"a":1,"a":2}`, `{"a":"x"}`, `{"":1}`, `{"a":1`, "[[1,1],[1,2]]", "[[1]]", "null")
  expect json_error<OrderedMap<Name, Int>>(written) is not none
  expect json_error<OrderedMap<Name, Int>>(written) == json_error<Map<Name, Int>>(written)
  expect json_error<OrderedMap<Int, Int>>(written) == json_error<Map<Int, Int>>(written)
}

type SmallByte = u8 where it < 4

// The first byte says that there are `count` keys and values, and each of the rest is one of them.
test "bytes are read or refused as a Map's are" (count: Pick, items: List<SmallByte>) {
  written = [u8(96 + count)].list() + items.map(item => u8(item))
  expected = bytes.try_decode<Map<Int, Bool>>(written).map(plain => (copy plain).into_list())
  expect bytes.try_decode<OrderedMap<Int, Bool>>(written)?.pairs() == expected
}

type Node is Json, Bytes = leaf | table(OrderedMap<Text, Node>)
type PlainNode is Json, Bytes = leaf | table(Map<Text, PlainNode>)

// Whether JSON and bytes can be written for a document, and whether JSON of that depth is read.
fn fits<T: Json + Bytes<Anywhere> + Owned>(document: T, depth: Size) -> (Bool, Bool, Bool) {
  var out = List<u8>(), fits_bytes = true
  bytes.encode_deep_to(document, edit out) catch _ { fits_bytes = false }
  written = `{"table":{"a":`.repeat(depth) + `"leaf"` + "}}".repeat(depth)
  fits_json = (json.encode_deep(document) catch _ { "" }) == written
  (fits_json, fits_bytes, json.try_decode<T>(written) is not none)
}

test "maps can nest as deeply as Maps can, and no deeper" {
  depth = each(254..=257)
  var node = Node.leaf, plain = PlainNode.leaf
  for _ in 0..depth {
    node = :table(OrderedMap.of_pairs([("a", node)]))
    plain = :table(Map.of_pairs([("a", plain)]))
  }

  is_allowed = depth < 256
  expect fits(node, depth) == fits(plain, depth)
  expect fits(node, depth) == (is_allowed, is_allowed, is_allowed)
}

data Project is Json { name: Text, notes: UndoableMap<Text, Int> }
type Tree is Json = leaf | table(UndoableMap<Text, Tree>)

test "a map with a history is saved inside a record or its own kind" {
  written = `{"name":"p","notes":{"b":1,"a":2}}`
  expect json.encode(json.decode<Project>(written)) == written
  nested = `{"table":{"b":"leaf","a":{"table":{}}}}`
  expect json.encode_deep(json.decode<Tree>(nested)) == nested
}

// An untagged variant can hold a map this way too, though it's dear to save when it's deep.
type Value = number(Int) | table(Table)
type Table { map: OrderedMap<Text, Value> }

Value is Json { tag = :untagged }

Table is StandIn {
  fn stand_in(self) -> Map<Text, Value> { @map.stand_in() }

  fn from_stand_in(take entries: Map<Text, Value>) -> Table? {
    Table { map: try OrderedMap.from_stand_in(entries) }
  }
}

test "an untagged variant can hold a map through its stand-in" {
  written = `{"b":1,"a":{"d":2,"c":{}}}`
  expect json.encode_deep(json.decode<Value>(written)) == written
}
