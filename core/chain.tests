fn chain_of(size: Size) -> Chain {
  var chain = Chain.new()
  for _ in 0..size { chain.insert_before(none) }
  chain
}

test "a new slot goes before the given place" {
  var chain = chain_of(2)
  chain.insert_before(0)
  chain.insert_before(1)
  expect chain.slots() == [2, 0, 3, 1]
}

test "the highest slot takes a removed one's number, and not its place" {
  var chain = chain_of(4)
  chain.swap_remove(0)
  expect chain.slots() == [1, 2, 0]
  chain.swap_remove(1)
  expect chain.slots() == [1, 0]
  chain.swap_remove(1)
  expect chain.slots() == [0]
  chain.swap_remove(0)
  expect chain.slots().is_empty()
}

test "a renumbering says where each survivor of a removal will be" {
  var chain = chain_of(4)
  removed: Slot = each(0..4)
  renumbering = chain.renumbering(removed)
  survivors = chain.slots().filter(slot => slot != removed)
  chain.swap_remove(removed)
  expect chain.slots() == survivors.filter_map(slot => renumbering.follow(slot))
}

test "two slots swap places, even if they're neighbors or the same" {
  var chain = chain_of(4), expected = chain.slots()
  (a, b) = (each(0..4), each(0..4))
  chain.swap(a, b)
  expected.swap(a, b)
  expect chain.slots() == expected
}
