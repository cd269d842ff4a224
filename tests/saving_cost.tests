// The cost of saving goes by a document's size, and not by its depth.

import bytes { Bytes }
import json { Json }
import ordered { OrderedMap }
import sim

type Table = OrderedMap<Text, Node>
type Node = number(Int) | table(Table) | frozen_table(Frozen<Table>)
type PlainNode = number(Int) | table(Map<Text, PlainNode>)

Node is Json, Bytes
PlainNode is Json, Bytes

// A table of `size` numbers, inside `depth` others.
fn nested(size: Size, depth: Size, is_frozen: Bool = false) -> Node {
  var node = node_of(Table.of_pairs(List.filled_by(size, n => ("{n}", Node.number(n)))), is_frozen)
  for _ in 0..depth { node = node_of(Table.of_pairs([("inner", node)]), is_frozen) }
  node
}

fn node_of(take table: Table, is_frozen: Bool) -> Node {
  if is_frozen { :frozen_table(Frozen.of(table)) } else { :table(table) }
}

fn plain_nested(size: Size, depth: Size) -> PlainNode {
  var node = PlainNode.table(Map.of_pairs(List.filled_by(size, n => ("{n}", PlainNode.number(n)))))
  for _ in 0..depth { node = :table(Map.of_pairs([("inner", node)])) }
  node
}

fn as_bytes<T: Bytes<bytes.Anywhere>>(document: T) -> List<u8> {
  var out = List<u8>()
  bytes.encode_deep_to(document, edit out)
  out
}

fn json_cost<T: Json>(document: T) -> Int {
  sim.bytes_allocated(() => { _ = json.encode_deep(document) })
}

fn bytes_cost<T: Bytes<bytes.Anywhere>>(document: T) -> Int {
  sim.bytes_allocated(() => { _ = as_bytes(document) })
}

test "a large table costs no more to save inside 50 others" {
  (alone, deep, plain) = (nested(100_000, 0), nested(100_000, 50), plain_nested(100_000, 50))
  expect json.encode_deep(deep) == json.encode_deep(plain) and as_bytes(deep) == as_bytes(plain)
  expect json_cost(deep) <= 2 * json_cost(alone)
  expect bytes_cost(deep) <= 2 * bytes_cost(alone)
}

test "a frozen inner map isn't copied again for each level that's saved" {
  (alone, deep) = (nested(1000, 0, is_frozen: true), nested(1000, 50, is_frozen: true))
  expect json_cost(deep) <= 2 * json_cost(alone)
}

// The ways that one map can be inside another.
type Layer = by_text | by_number | by_pair | in_list | in_record | in_optional | in_plain_map

type Part =
  | numbers(OrderedMap<Text, Int>)
  | by_text(OrderedMap<Text, Part>)
  | by_number(OrderedMap<Int, Part>)
  | by_pair(OrderedMap<(Int, Text), Part>)
  | in_list(OrderedMap<Text, List<Part>>)
  | in_record(OrderedMap<Text, Section>)
  | in_optional(OrderedMap<Text, Part?>)
  | in_plain_map(OrderedMap<Text, Map<Text, Part>>)

data Section { body: Part }

Part is Json, Bytes

fn only<K: Key, V>(take key: K, take value: V) -> OrderedMap<K, V> {
  OrderedMap.of_pairs([(key, value)])
}

fn layered(size: Size, layers: [Layer]) -> Part {
  var part = Part.numbers(OrderedMap.of_pairs(List.filled_by(size, n => ("{n}", Int(n)))))
  for layer in layers {
    part = match layer {
      :by_text => :by_text(only("a", part))
      :by_number => :by_number(only(1, part))
      :by_pair => :by_pair(only((1, "a"), part))
      :in_list => :in_list(only("a", [part]))
      :in_record => :in_record(only("a", Section { body: part }))
      :in_optional => :in_optional(only("a", part))
      :in_plain_map => :in_plain_map(only("a", Map.of_pairs([("a", part)])))
    }
  }

  part
}

fn loading_cost(document: Part) -> Int {
  written = json.encode_deep(document)
  sim.bytes_allocated(() => { _ = json.decode<Part>(written) })
}

test "no way of nesting makes a table dearer to save or load" (layers: [Layer; 12]) {
  (alone, deep) = (layered(500, []), layered(500, layers))
  expect json_cost(deep) <= 2 * json_cost(alone)
  expect bytes_cost(deep) <= 2 * bytes_cost(alone)
  expect loading_cost(deep) <= 2 * loading_cost(alone)
}
