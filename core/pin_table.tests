test "the pins on a slot follow its key together, until the last is released" {
  var table = PinTable<Int>.new()
  (first, second) = (table.pin(5, 0), table.pin(5, 0))
  detached = table.detach(5)
  expect table.slot(first.id) is none and table.detach(5) is none
  table.attach(detached, 2)
  table.release(first)
  expect table.slot(second.id) == 2
  table.release(second)
  expect table.rows.is_empty() and table.id_at.is_empty()
}

test "a pin can be released while its key is out of the map" {
  var table = PinTable<Int>.new()
  pin = table.pin(5, 0)
  detached = table.detach(5)
  table.release(pin)
  table.attach(detached, 5)
  expect table.rows.is_empty() and table.id_at.is_empty()
  expect table.pin(5, 0).id != pin.id
}
