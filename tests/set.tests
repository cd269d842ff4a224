import ordered { OrderedSet }

test "a set keeps each key where it first arrived" {
  var set = OrderedSet<Text>.of(["c", "a", "c"])
  expect set.add("b") and not set.add("c")
  expect set.keys() == ["c", "a", "b"] and set.size() == 3
  expect set.first() == "c" and set.last() == "b"
  expect set.remove("a") and not set.remove("a") and not set.has("a") and set.has("b")
}

test "a set can be walked both ways" {
  set = OrderedSet.of([3, 1, 2])
  expect set.iter().map(key => Int(key)) == [3, 1, 2]
  expect set.iter_reversed().map(key => Int(key)) == [2, 1, 3]
}

test "a set's keys can be placed and renamed" {
  var set = OrderedSet.of([1, 2])
  set.insert_before(2, 3)
  set.insert_after(1, 4)
  expect set.keys() == [1, 4, 3, 2]
  set.move_before(4, 2)
  set.move_after(4, 1)
  expect set.keys() == [2, 4, 1, 3]
  set.move_to_front(3)
  set.move_to_back(2)
  set.rename(4, 9)
  expect set.rename(9, 1) fails :duplicate_key
  expect set.keys() == [3, 9, 1, 2]
}

test "a set's refusal says why, and changes nothing" {
  var set = OrderedSet.of([1, 2])
  cursor = try set.cursor_at(2)
  expect set.insert_before(8, each(1, 9)) fails :missing_anchor
  expect set.insert_after(8, each(1, 9)) fails :missing_anchor
  expect set.insert_before(1, 2) fails :duplicate_key
  expect set.insert_after(2, 1) fails :duplicate_key
  expect set.insert_at(cursor, 1) fails :duplicate_key
  expect set.move_before(8, each(1, 9)) fails :missing_anchor
  expect set.move_after(8, each(1, 9)) fails :missing_anchor
  expect set.move_before(1, 9) fails :missing_key
  expect set.move_after(1, 9) fails :missing_key
  expect set.move_to_front(9) fails :missing_key
  expect set.move_to_back(9) fails :missing_key
  expect set.rename(9, each(1, 8, 9)) fails :missing_key
  expect set.rename(1, 2) fails :duplicate_key
  expect set.seek(cursor, 9) fails :missing_key
  expect set.keys() == [1, 2] and set.key_at(cursor) == 2
}

test "a set can be trimmed and emptied" {
  var set = OrderedSet.of([6, 5, 4, 3, 2, 1])
  expect set.pop_first() == 6 and set.pop_last() == 1
  set.retain(key => key % 2 == 0)
  expect set.keys() == [4, 2] and not set.is_empty()
  set.clear()
  expect set.is_empty() and set.pop_first() is none
}

test "a set's cursors survive edits" {
  var set = OrderedSet.of([1, 2, 3])
  (start, middle, end) = (set.cursor_at_start(), try set.cursor_at(2), set.cursor_at_end())
  expect set.remove_at(middle) == 2 and set.key_at(middle) == 3
  set.insert_at(middle, 7)
  expect set.advance(start) and set.key_at(start) == 7
  expect set.retreat(end) and set.key_at(end) == 3
  set.seek(end, 1)
  set.close(start)
  expect set.key_at(end) == 1 and not set.is_open(start)
}

test "combined sets keep the left order" {
  var left = OrderedSet.of([3, 1, 2, 0])
  right = OrderedSet.of([9, 2, 8, 3])
  expect left.union(right).keys() == [3, 1, 2, 0, 9, 8]
  expect left.intersection(right).keys() == [3, 2] and left.difference(right).keys() == [1, 0]
  left.add_all(right)
  expect left.keys() == [3, 1, 2, 0, 9, 8]
}
