// Lending a map's values to a format, so that saving doesn't copy them.
//
// A stand-in has to own what it holds, so it would copy an inner map once for every level above it.
// The format gets a Map of borrowed values instead.

part of ordered

// A borrowed value, which is written as that value is.
type Lent<V> { value: read V }

Lent<V: Coded<F>> is Coded {
  fn put_to(self, edit out: F.Out, depth: Levels) { write<V, F>(@value, edit out, depth) }

  // Nothing reads one.
  fn get_from<I: Reader of F.In>(edit _input: I, _depth: Levels) -> Self? { none }
}

fn OrderedMap.lend<K: Key + Copy, V>(self) -> Map<K, Lent<V>> {
  claim result.keys() == @order
  claim every key: K { is_lent(result.get(key), @get(key)) }

  var entries = Map<K, Lent<V>>()
  entries.reserve(@size())
  for done, slot in @chain.slots() {
    invariant entries.keys() == @order[..done]
    invariant every key: K {
      if @rank(key) < done { is_lent(entries.get(key), @get(key)) } else { not entries.has(key) }
    }

    spec next = @order[done]
    prove @slot_keys.key_at(slot) == next and @rank(next) == done and not entries.has(next)
    prove @order[..done + 1] == @order[..done] + [next]
    entries.put(@slot_keys.key_at(slot), Lent { value: @slot_values[slot] })
  }

  entries
}

spec fn is_lent<V>(lent: read Lent<V>?, value: read V?) -> Bool {
  if lent is some(held) {
    value is some(stored) and identical(held.value, stored)
  } else {
    value is none
  }
}
