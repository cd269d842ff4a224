fn PinTable.is_empty(self) -> Bool {
  @rows.is_empty() and @id_at.is_empty() and @absent.holders.is_empty()
}

test "the pins on a slot follow its key together, until the last is released" {
  var table = PinTable<Int>.new()
  (first, second) = (table.pin(5, 0), table.pin(5, 0))
  detached = table.detach(5)
  expect table.slot(first.id) is none and table.detach(5) is none
  table.attach(detached, 2)
  table.release(first)
  expect table.slot(second.id) == 2
  table.release(second)
  expect table.is_empty()
}

test "a pin can be released while its key is out of the map" {
  var table = PinTable<Int>.new()
  pin = table.pin(5, 0)
  detached = table.detach(5)
  table.release(pin)
  table.attach(detached, 5)
  expect table.is_empty()
  expect table.pin(5, 0).id != pin.id
}

test "a pin follows a key that's renumbered" {
  var table = PinTable<Int>.new()
  (moved, bystander) = (table.pin(5, 0), table.pin(4, 1))
  table.renumber(Renumbering { source: 5, target: 2 })
  expect table.slot(moved.id) == 2 and table.slot(bystander.id) == 4
  expect table.detach(5) is none and table.detach(2)?.id == moved.id
}

test "a key that leaves with one pin takes no room" {
  var table = PinTable<Int>.new()
  pin = table.pin(5, 0)
  detached = table.detach(5)
  expect table.is_empty()
  table.attach(detached, 2)
  expect table.slot(pin.id) == 2
}

test "however many pins are released while a key is out, nothing is left once the rest have gone" {
  var table = PinTable<Int>.new()
  pins = List.filled_by(each(1..=4), _ => table.pin(5, 0))
  (early, comes_back) = (each(0..=pins.size), each(false, true))
  detached = table.detach(5)
  for pin in pins[..early] { table.release(pin) }
  if comes_back { table.attach(detached, 2) } else { table.discard(detached) }
  for pin in pins[early..] {
    expect table.slot(pin.id) == if comes_back { some(2) } else { none }
    table.release(pin)
  }

  expect table.is_empty()
}
