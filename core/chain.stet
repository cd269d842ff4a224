// The order of a map's entries, as a doubly linked list of their slots.
//
// The slots of n entries are always 0..n, so that keys and values can be stored without gaps.

// Where an entry is stored, which says nothing about where it comes in the order.
pub type Slot = Size

// A slot, or none for the end. The end closes the list into a ring: it comes after the last slot,
// and before the first.
pub type Place = Slot?

type Link { previous: Place = none, next: Place = none }

// The links have a type of their own so that a Chain can edit them in several steps.
type Ring { links: List<Link> = [], end: Link = Link {} }

fn Ring.link(self, place: Place) -> Link {
  if place is some(slot) { @links[slot] } else { @end }
}

fn Ring.join(edit self, left: Place, right: Place) {
  if left is some(slot) { @links[slot].next = right } else { @end.next = right }
  if right is some(slot) { @links[slot].previous = left } else { @end.previous = left }
}

// `order` lists the slots from first to last, and `ranks` gives each slot's index in that list.
pub type Chain {
  ring: Ring,
  pub readonly order: ProofOnly<List<Int>>,
  pub readonly ranks: ProofOnly<List<Int>>,
}
  claim @order.size == @ring.links.size and @ranks.size == @order.size
  claim every rank, slot in @order { 0 <= slot < @ranks.size and @ranks[slot] == rank }
  claim every slot, rank in @ranks { 0 <= rank < @order.size and @order[rank] == slot }
  claim every slot, link in @ring.links {
    is_at(@order, @ranks[slot] - 1, link.previous) and is_at(@order, @ranks[slot] + 1, link.next)
  }
  claim is_at(@order, 0, @ring.end.next) and is_at(@order, @order.size - 1, @ring.end.previous)

// Whether this is the place at that rank. Off either side of the order, there's only the end.
pub spec fn is_at(order: [Int], rank: Int, place: Place) -> Bool {
  if place is some(slot) {
    0 <= rank < order.size and order[rank] == slot
  } else {
    not 0 <= rank < order.size
  }
}

// How many slots come before a place.
pub spec fn Chain.rank(self, place: Place) -> Int {
  if place is some(slot) and slot < @ranks.size { @ranks[slot] } else { @order.size }
}

pub fn Chain.has(self, place: Place) -> Bool {
  if place is some(slot) { slot < @ring.links.size } else { true }
}

pub fn Chain.new() -> Chain {
  claim result.order.size == 0

  Chain { ring: Ring {}, order: proof_only([]), ranks: proof_only([]) }
}

pub fn Chain.after(self, place: Place) -> Place {
  require @has(place)
  claim @has(result)
  claim is_at(@order, if place is none { 0 } else { @rank(place) + 1 }, result)

  @ring.link(place).next
}

pub fn Chain.before(self, place: Place) -> Place {
  require @has(place)
  claim @has(result)
  claim is_at(@order, @rank(place) - 1, result)

  @ring.link(place).previous
}

// Lists the slots from first to last.
pub fn Chain.slots(self) -> List<Slot> {
  claim result.size == @order.size and every rank, slot in result { slot == @order[rank] }

  var slots = List<Slot>(), place = @after(none)
  while place is some(slot) {
    invariant @has(place) and slots.size == @rank(place)
    decreases @ring.links.size - slots.size

    slots.push(slot)
    place = @after(slot)
  }

  slots
}

// Lists how many slots come before each one.
pub fn Chain.slot_ranks(self) -> List<Size> {
  claim result.size == @ranks.size and every slot, rank in result { rank == @ranks[slot] }

  var ranks = List<Size>.filled(@ring.links.size, 0)
  for rank, slot in @slots() {
    invariant every other, found in ranks {
      if @ranks[other] < rank { found == @ranks[other] }
    }

    ranks[slot] = rank
  }

  ranks
}

// Adds the first unused slot, just before `next`.
pub fn Chain.insert_before(edit self, next: Place) {
  require @has(next)
  spec at = (old self).rank(next)
  claim @order == (old @order)[..at] + [old @order.size] + (old @order)[at..]

  slot = @ring.links.size
  previous = @before(next)
  @ring.links.push(Link {})
  @ring.join(previous, slot)
  @ring.join(slot, next)
  @order = proof_only(@order[..at] + [slot] + @order[at..])
  @ranks = proof_only(@ranks.map(rank => if rank < at { rank } else { rank + 1 }) + [at])
}

// Moves a slot to just before `next`. If that's the slot itself, it stays where it is.
pub fn Chain.move_before(edit self, slot: Slot, next: Place) {
  require @has(slot) and @has(next)
  spec source = (old self).rank(slot)
  spec target = landing(source, (old self).rank(next))
  claim is_moved(old @order, @order, source, target)

  if next == slot { return }
  gap = @ring.links[slot]
  @ring.join(gap.previous, gap.next)
  @ring.join(@ring.link(next).previous, slot)
  @ring.join(slot, next)

  spec others = @order.without(source)
  @order = proof_only(others[..target] + [slot] + others[target..])
  @ranks = proof_only(@ranks.map(rank => rank_after_move(rank, source, target)))
}

// Puts each of two slots where the other was.
pub fn Chain.swap(edit self, a: Slot, b: Slot) {
  require @has(a) and @has(b)
  claim @ranks == swapped(old @ranks, a, b)

  next = @after(a)
  @move_before(a, b)
  @move_before(b, if next == b { a } else { next })
}

pub spec fn swapped<T: Exact>(items: [T], a: Int, b: Int) -> [T] {
  if not (0 <= a < items.size and 0 <= b < items.size) { return items }
  items.with_item_at(a, items[b]).with_item_at(b, items[a])
}

// The index at which an item lands when it's moved from `source` to just before the item at `next`.
pub spec fn landing(source: Int, next: Int) -> Int {
  if source < next { next - 1 } else { next }
}

// Whether `now` is `was` with the item at `source` moved to `target`, and the rest in their order.
pub spec fn is_moved<T: Exact + Equal>(was: [T], now: [T], source: Int, target: Int) -> Bool {
  0 <= source < was.size
    and 0 <= target < was.size
    and now == was.without(source)[..target] + [was[source]] + was.without(source)[target..]
}

spec fn rank_after_move(rank: Int, source: Int, target: Int) -> Int {
  if rank == source { return target }
  if source < rank <= target { return rank - 1 }
  if target <= rank < source { return rank + 1 }
  rank
}

// How a removal keeps the slots free of gaps: the entry in `source` gets the slot `target`, which
// was the removed entry's. They're the same slot if no other entry has to move.
pub data Renumbering { source: Slot, target: Slot }

// What removing a slot would do. The highest slot takes its number, as in a List's `swap_remove`.
pub fn Chain.renumbering(self, removed: Slot) -> Renumbering {
  require @has(removed)

  Renumbering { source: @ring.links.size - 1, target: removed }
}

// Where an entry that survives the removal is afterwards.
pub fn Renumbering.follow(self, place: Place) -> Place {
  if place == @source { @target } else { place }
}

// Takes a slot out of the order. The slot that's renumbered keeps its own place in the order.
pub fn Chain.swap_remove(edit self, slot: Slot) {
  require @has(slot)
  spec at = (old self).rank(slot)
  claim @order.size == old @order.size - 1
  claim every rank, now in @order {
    was = (old @order)[if rank < at { rank } else { rank + 1 }]
    now == if was == @order.size { slot } else { was }
  }

  gap = @ring.links[slot]
  @ring.join(gap.previous, gap.next)
  _ = @ring.links.swap_remove(slot)
  if @ring.links.get(slot) is some(renumbered) {
    @ring.join(renumbered.previous, slot)
    @ring.join(slot, renumbered.next)
  }

  spec highest = @order.size - 1
  spec order = @order.with_item_at(@ranks[highest], slot)
  spec ranks = @ranks.with_item_at(slot, @ranks[highest])[..highest]
  @order = proof_only(order[..at] + order[at + 1..])
  @ranks = proof_only(ranks.map(rank => if rank < at { rank } else { rank - 1 }))
}

// Frees the room that removed slots took.
pub fn Chain.shrink_to_fit(edit self) {
  claim identical(self, old self)

  @ring.links.shrink_to_fit()
}
