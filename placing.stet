// Choosing where an entry goes.

part of ordered

// Adds a new entry just before `anchor`. It fails if the anchor is missing, or else if the key is
// taken.
pub fn OrderedMap.insert_before(edit self, anchor: K, take key: K, take value: V) fails Refusal {
  spec was = old self
  claim succeeds == (was.has(anchor) and not was.has(old key))
  claim if fails {
    if was.has(anchor) { fails :duplicate_key } else { fails :missing_anchor }
  }

  claim if succeeds { @is_with(was, was.rank(anchor), old key, old value) }
  claim if fails { identical(self, was) }

  @insert_entry(key, value, @anchor_slot(anchor))
}

// Adds a new entry just after `anchor`. It fails as `insert_before` does.
pub fn OrderedMap.insert_after(edit self, anchor: K, take key: K, take value: V) fails Refusal {
  spec was = old self
  claim succeeds == (was.has(anchor) and not was.has(old key))
  claim if fails {
    if was.has(anchor) { fails :duplicate_key } else { fails :missing_anchor }
  }

  claim if succeeds { @is_with(was, was.rank(anchor) + 1, old key, old value) }
  claim if fails { identical(self, was) }

  @insert_entry(key, value, @chain.after(@anchor_slot(anchor)))
}

// Moves `key`'s entry to just before `anchor`. It fails if the anchor is missing, or else if the
// key is. An entry that's moved beside itself stays where it is.
pub fn OrderedMap.move_before(edit self, anchor: K, key: K) fails Refusal {
  spec was = old self
  claim succeeds == (was.has(anchor) and was.has(key))
  claim if fails {
    if was.has(anchor) { fails :missing_key } else { fails :missing_anchor }
  }

  claim if succeeds { @has_moved(was, key, was.rank(anchor)) } else { identical(self, was) }
  claim if succeeds and key != anchor { @rank(key) == @rank(anchor) - 1 }

  next = @anchor_slot(anchor)
  @move_entry(key, next)
}

// Moves `key`'s entry to just after `anchor`. It's otherwise like `move_before`.
pub fn OrderedMap.move_after(edit self, anchor: K, key: K) fails Refusal {
  spec was = old self
  claim succeeds == (was.has(anchor) and was.has(key))
  claim if fails {
    if was.has(anchor) { fails :missing_key } else { fails :missing_anchor }
  }

  claim if succeeds { @has_moved(was, key, was.rank(anchor) + 1) } else { identical(self, was) }
  claim if succeeds and key != anchor { @rank(key) == @rank(anchor) + 1 }

  next = @chain.after(@anchor_slot(anchor))
  @move_entry(key, next)
}

// Makes `key`'s entry the first. It fails if the key is missing.
pub fn OrderedMap.move_to_front(edit self, key: K) fails Refusal {
  spec was = old self
  claim if was.has(key) { succeeds } else { fails :missing_key }
  claim if succeeds { @has_moved(was, key, 0) } else { identical(self, was) }
  claim if succeeds { @rank(key) == 0 }

  @move_entry(key, @chain.after(none))
}

// Makes `key`'s entry the last. It fails if the key is missing.
pub fn OrderedMap.move_to_back(edit self, key: K) fails Refusal {
  spec was = old self
  claim if was.has(key) { succeeds } else { fails :missing_key }
  claim if succeeds { @has_moved(was, key, was.size()) } else { identical(self, was) }
  claim if succeeds { @rank(key) == @size() - 1 }

  @move_entry(key, none)
}

// For claims: whether this map is `was` with `key` moved to just before what was at index `next`.
pub spec fn OrderedMap.has_moved(self, was: OrderedMap<K, V>, key: K, next: Int) -> Bool {
  is_moved(was.order, @order, was.rank(key), landing(was.rank(key), next))
    and @keeps_cursors(was)
    and every other: K { identical(@get(other), was.get(other)) }
}

fn OrderedMap.anchor_slot(self, anchor: K) -> Slot {
  @slot_of(anchor) else fail Refusal.missing_anchor
}

fn OrderedMap.insert_entry(edit self, take key: K, take value: V, next: Place) {
  require @chain.has(next)

  if @has(key) { fail Refusal.duplicate_key }
  @add_entry(key, value, next)
}

fn OrderedMap.move_entry(edit self, key: K, next: Place) {
  require @chain.has(next)
  spec was = old self
  claim if was.has(key) { succeeds } else { fails Refusal.missing_key }
  claim if succeeds { @has_moved(was, key, was.chain.rank(next)) } else { identical(self, was) }

  slot = @slot_of(key) else fail Refusal.missing_key
  spec source = @rank(key)
  spec target = landing(source, @chain.rank(next))
  spec others = @order.without(source)
  @order = proof_only(others[..target] + [@order[source]] + others[target..])
  @chain.move_before(slot, next)
}
