import ordered { OrderedMap, OrderedSet }
import ./helpers { letters }

test "maps and sets print in order" {
  expect "{letters("ba")} {OrderedSet.of([2, 1])} {letters("")}" == `{"b": 0, "a": 1} {2, 1} {}`
}

fn printed_set(keys: List<Text>) -> Text { "{OrderedSet.of(keys)}" }

test "a set shows where each text ends" {
  expect printed_set([""]) == `{""}` and printed_set([]) == `{}`
  expect printed_set(["a, b"]) == `{"a, b"}` and printed_set(["a", "b"]) == `{"a", "b"}`
}

fn printed_with_value(value: Text) -> Text { "{OrderedMap<Text, Text>.of_pairs([("a", value)])}" }

test "a map shows where each text ends" {
  expect printed_with_value("1, b: 2") == `{"a": "1, b: 2"}`
  expect printed_with_value("say \"hi\"\n") == `{"a": "say \"hi\"\n"}`
}

// Turns `Map { a, b }` into `{a, b}`, and the same for a Set.
fn rebraced(printed: Str) -> Text {
  inside = printed.cut('{').1?.strip_suffix("}") else panic("a collection prints in braces")
  "\{" + inside.trim() + "}"
}

fn expect_prints_as_std<K: Key + Copy + Owned + Shown, V: Copy + Owned + Shown>(
  pairs: List<(K, V)>,
) {
  keys = pairs.map(pair => pair.0)
  expect "{OrderedMap.of_pairs(pairs)}" == rebraced("{Map.of_pairs(pairs)}")
  expect "{OrderedSet.of(keys)}" == rebraced("{Set.of(keys)}")
}

type Label = distinct Text

test "keys and values print as a Map's and a Set's do" (
  texts: List<(Text, Text)>,
  chars: List<(Char, Label)>,
  numbers: List<(u8, F64)>,
  compounds: List<((Int, Text?), List<Text>)>,
) {
  expect_prints_as_std(texts)
  expect_prints_as_std(chars)
  expect_prints_as_std(numbers)
  expect_prints_as_std(compounds)
}

type Node = number(Int) | table(OrderedMap<Text, Node>)

test "a map can hold maps to any depth" {
  inner = Node.table(OrderedMap.of_pairs([("b", Node.number(1))]))
  outer = Node.table(OrderedMap.of_pairs([("a", inner)]))
  expect outer != inner and "{outer}" == `table({"a": table({"b": number(1)})})`
}
