// The cost of saving goes by a document's size, and not by its depth.

import bytes { Bytes }
import json { Json }
import ordered { OrderedMap }
import sim

type Node = number(Int) | table(OrderedMap<Text, Node>)
type PlainNode = number(Int) | table(Map<Text, PlainNode>)

Node is Json, Bytes
PlainNode is Json, Bytes

// A table of `size` numbers, inside `depth` others.
fn nested(size: Size, depth: Size) -> Node {
  var node = Node.table(OrderedMap.of_pairs(List.filled_by(size, n => ("{n}", Node.number(n)))))
  for _ in 0..depth { node = :table(OrderedMap.of_pairs([("inner", node)])) }
  node
}

fn plain_nested(size: Size, depth: Size) -> PlainNode {
  var node = PlainNode.table(Map.of_pairs(List.filled_by(size, n => ("{n}", PlainNode.number(n)))))
  for _ in 0..depth { node = :table(Map.of_pairs([("inner", node)])) }
  node
}

fn as_bytes<T: Bytes<bytes.Anywhere>>(document: T) -> List<u8> {
  var out = List<u8>()
  bytes.encode_deep_to(document, edit out)
  out
}

fn json_cost<T: Json>(document: T) -> Int {
  sim.bytes_allocated(() => { _ = json.encode_deep(document) })
}

fn bytes_cost<T: Bytes<bytes.Anywhere>>(document: T) -> Int {
  sim.bytes_allocated(() => { _ = as_bytes(document) })
}

test "a large table costs no more to save inside 50 others" {
  (alone, deep, plain) = (nested(100_000, 0), nested(100_000, 50), plain_nested(100_000, 50))
  expect json.encode_deep(deep) == json.encode_deep(plain) and as_bytes(deep) == as_bytes(plain)
  expect json_cost(deep) <= 2 * json_cost(alone)
  expect bytes_cost(deep) <= 2 * bytes_cost(alone)
}
