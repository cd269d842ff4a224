test "cursors that have been gathered at one place can still part" {
  var table = CursorTable.new()
  crowd = List.filled_by(3, _ => table.open(0))
  single = table.open(1)
  bystander = table.open(2)
  (source, target) = each((Size(0), Size(1)), (Size(1), Size(0)))
  table.move_all(source, target)
  expect crowd.all(cursor => table.place_of(cursor) == target) and table.place_of(single) == target

  table.move(single, none)
  expect crowd.all(cursor => table.place_of(cursor) == target) and table.place_of(single) is none
  expect table.place_of(bystander) == 2
}

test "a cursor leaves nothing behind where it has been, or once it's closed" {
  var table = CursorTable.new()
  cursor = table.open(0)
  for slot in 1..100 {
    if slot % 2 == 0 { table.move(cursor, slot) } else { table.move_all(slot - 1, slot) }
    expect table.groups.size == 1 and table.group_at.size == 1
  }

  table.close(cursor)
  expect table.groups.is_empty() and table.group_at.is_empty() and table.group_of.is_empty()
  expect table.open(0) != cursor
}

test "two places swap their cursors, even if one has none or they're the same" {
  var table = CursorTable.new()
  places: List<Place> = [0, 0, 1, none]
  cursors = places.map(place => table.open(place))
  (a, b) = (Size(each(0..3)), Size(each(0..3)))
  table.swap(a, b)
  for index, was in places {
    expected: Place = if was == a { b } else if was == b { a } else { was }
    expect table.place_of(cursors[index]) == expected
  }
}
