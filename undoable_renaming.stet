// Renaming all the keys of a map that has a history.
//
// A plain map takes its new keys all at once. A history has to keep only those that changed, so it
// gets there one change at a time: a rename if an entry's new key is free, and a trade if it's
// taken.

part of ordered

pub fn UndoableMap.rename_keys<K: Key + Copy, V: Copy, E>(
  edit self,
  rule: fn(take K) -> K fails E,
) -> ignorable Size fails E | Refusal {
  spec was = old @map
  claim succeeds == can_rename(was.keys(), rule)
  claim if fails { identical(self, old self) }
  claim if succeeds {
    is_renaming(was.keys(), @map.keys(), rule) and @map.differs_only_in_keys(was)
  }

  claim if succeeds { result == count_changes(was.order, @map.order) }

  Renaming { slot_keys, order, changed } = plan_renaming(@map.keys(), @map.chain, rule)
  @adopt_keys(slot_keys)
  prove @map.order == order
  changed
}

// Gives each entry the key that `new_keys` has in that entry's slot.
fn UndoableMap.adopt_keys(edit self, new_keys: Set<K>) {
  from new_keys
  proved require new_keys.size == @size()
  spec was = old @map
  claim @keeps_history(old self) and @map.differs_only_in_keys(was)
  claim every rank, slot in was.chain.order { @map.order[rank] == new_keys.key_at(slot) }

  // A trade sends an entry to the slot that has its new key, and brings another here. This has the
  // slot that each entry started in.
  var origins: List<Slot> = List.filled_by(@size(), slot => slot)
  for slot in 0..@size() {
    invariant @keeps_history(old self) and @map.is_partly_renamed(was, new_keys, origins, slot)

    // A rename ends this loop. A trade leaves one more entry with its new key, and no later trade
    // disturbs that one, since no two entries want the same key. So across all the slots, this runs
    // at most once for each entry whose key changes.
    while @map.slot_keys.key_at(slot) != new_keys.key_at(origins[slot]) {
      invariant @keeps_history(old self) and @map.is_partly_renamed(was, new_keys, origins, slot)

      new_key: K = copy new_keys.key_at(origins[slot])
      if @map.slot_of(new_key) is some(holder) {
        passed = @pins.pin(slot, @map.slot_keys.key_at(slot))
        @make(:trade(passed, new_key))
        origins.swap(slot, holder)
      } else {
        @make(:rename(@map.slot_keys.key_at(slot), new_key))
      }
    }
  }

  prove every rank, slot in @map.chain.order { origins[slot] == was.chain.order[rank] }
}

// Gives each of two entries the other's key. It's the entries that change slots, since a Set can
// only swap two keys by way of its last one, which may be long.
fn OrderedMap.trade_keys(edit self, a: Slot, b: Slot) {
  require a < @size() and b < @size()
  claim @has_traded(old self, a, b)

  @order = proof_only(swapped(@order, @chain.rank(a), @chain.rank(b)))
  @slot_values.swap(a, b)
  @chain.swap(a, b)
  @cursors.swap(a, b)
}

// Whether the keys in two slots have changed places in the order, and nothing else has.
spec fn OrderedMap.has_traded(self, was: OrderedMap<K, V>, a: Slot, b: Slot) -> Bool {
  identical(@slot_keys, was.slot_keys)
    and @chain.ranks == swapped(was.chain.ranks, a, b)
    and @order == swapped(was.order, was.chain.rank(a), was.chain.rank(b))
    and @differs_only_in_keys(was)
}

// What `adopt_keys` needs to know of the slots after a rename or a trade.
spec fn OrderedMap.has_rekeyed(
  self,
  was: OrderedMap<K, V>,
  change: Change<K, V>,
  pins: PinTable<K>,
) -> Bool {
  match change {
    :rename(key, new_key) | :rename_back(key, new_key, _) =>
      was.slot_of(key) is some(slot) and @has_renamed(was, slot, new_key)
    :trade(passed, key) =>
      pins.slot(passed.id) is some(a) and was.slot_of(key) is some(b) and @has_traded(was, a, b)
    else => true
  }
}

// Whether each slot's entry is the one that `was` had in its origin, and those below `done` have
// their new keys.
spec fn OrderedMap.is_partly_renamed(
  self,
  was: OrderedMap<K, V>,
  new_keys: Set<K>,
  origins: [Slot],
  done: Int,
) -> Bool {
  @differs_only_in_keys(was)
    and origins.size == @size()
    and new_keys.size == @size()
    and every slot, origin in origins {
      origin < @size()
        and @chain.ranks[slot] == was.chain.ranks[origin]
        and if slot < done { @slot_keys.key_at(slot) == new_keys.key_at(origin) }
    }
}
