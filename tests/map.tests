import ordered { OrderedMap }
import ./helpers { Stop, letters, spelled }

test "entries come back in the order they arrived" {
  map = letters("cab")
  expect map.keys() == ["c", "a", "b"] and map.values() == [0, 1, 2]
  expect map.pairs() == [("c", 0), ("a", 1), ("b", 2)]
  expect map.iter().map(entry => entry.value) == [0, 1, 2]
  expect map.iter_reversed().map(entry => entry.value) == [2, 1, 0]
  expect map.first()?.key == "c" and map.last()?.key == "b"
}

test "an empty map has nothing to find, walk or remove" {
  var map = letters("")
  expect map.is_empty() and map.first() is none and map.last() is none
  expect map.iter().count() == 0 and map.iter_reversed().count() == 0
  expect map.get("a") is none and map.remove("a") is none
}

test "updating a value keeps its place" {
  var map = letters("abc")
  expect map.put("a", 7) == 0
  if edit map.get("b") is some(value) { value += 7 }
  expect map.pairs() == [("a", 7), ("b", 8), ("c", 2)]
}

test "a repeated key has its first place and its last value" {
  expect OrderedMap.of_pairs([(5, 1), (3, 2), (5, 3)]).pairs() == [(5, 3), (3, 2)]
}

test "a removal closes the gap, and the key goes last if it comes back" {
  var map = letters("abcd")
  expect map.remove("b") == 1 and spelled(map) == "acd"
  map.put("b", 9)
  expect map.pairs() == [("a", 0), ("c", 2), ("d", 3), ("b", 9)]
}

test "a renamed entry keeps its place and its value" {
  var map = letters("abc")
  (key, order) = each(("a", "xbc"), ("b", "axc"), ("c", "abx"))
  map.rename(key, "x")
  expect spelled(map) == order and map.values() == [0, 1, 2] and not map.has(key)
}

test "a rename never overwrites another entry" {
  var map = letters("ab")
  expect map.rename("a", "b") fails :duplicate_key
  expect map.rename("x", each("a", "x", "y")) fails :missing_key
  map.rename("a", "a")
  expect map.pairs() == [("a", 0), ("b", 1)]
}

test "get_or_insert adds only a key that's missing" {
  var counts = OrderedMap<Text, Int>.new()
  for word in "to be or not to be".words() { counts.get_or_insert(word, 0) += 1 }
  expect counts.pairs() == [("to", 2), ("be", 2), ("or", 1), ("not", 1)]
}

test "entries can be popped from either end" {
  var map = letters("abc")
  expect map.pop_first() == ("a", 0) and map.pop_last() == ("c", 2) and map.pop_last() == ("b", 1)
  expect map.pop_first() is none and map.pop_last() is none
}

test "retain visits each entry once, in order" {
  var map = letters("abcde"), visited = ""
  map.retain((key, value) => {
    visited.add(key)
    value % 2 == 1
  })

  expect visited == "abcde" and spelled(map) == "bd"
}

test "retain stops at its closure's first failure" {
  var map = letters("abc")
  expect map.retain((key, _) => if key == "b" { fail Stop {} } else { false }) fails Stop {}
  expect spelled(map) == "bc"
}

data Seat { row: Text, number: Int }
unique type Ticket { serial: Int }

test "a key can be a record, and a value needn't be copyable" {
  var tickets = OrderedMap<Seat, Ticket>.new()
  seat = Seat { row: "F", number: 4 }
  expect tickets.put(seat, Ticket { serial: 1 }) is none
  expect tickets.first()?.value.serial == 1
  expect tickets.remove(seat)?.serial == 1
}

test "keys and values can borrow from a document's text" {
  var map = OrderedMap<Str, Str>.new()
  text: Text = "b=1 a=2"
  for word in text.words() { map.put(word[..1], word[2..]) }
  expect map.keys() == ["b", "a"] and map.get("a") == "2"
}
