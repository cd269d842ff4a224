# Notes

## Open questions about the spec
- **Whose value does a union keep for a key that both maps have?** The spec gives only the order.
  The right map's value wins, as an update would, and the key keeps the left map's place.
- **When is a cursor's "next surviving entry" decided?** At the removal. The cursor goes to the entry
  that follows at that moment, and belongs to it from then on. It doesn't go back for an entry that
  is later put in the gap, even one with the removed key.
- **What if no entry follows?** The cursor is at the end, and stays there when entries are added.
- **Does a cursor follow an entry that is moved?** Yes. Its "place" is its entry, and not a position.
- **What if an insert beside a key, or a rename, names a key that's taken?** It's refused, since going
  ahead would lose a value or move an entry.
- **What does an undo do to a cursor that was opened after the snapshot?** `restore` closes it, and no
  later cursor is taken for it.
- **Should cursors have random ids?** Today they're numbered, so an old cursor can be taken for another,
  and silently read or remove the wrong entry. That happens after an undo by `=`, in an inner map after
  the outer one's `restore`, and when a cursor is used with another map, as the right map's might be
  with a union. Only random ids would stop all three, and every importer would have to grant the
  package `Random`. Is that worth it?
- **Should a refused insert hand its value back?** It drops it, which loses a value that can't be
  copied. Handing it back would change what every insert fails with.
- **Should printing quote text, as a `Map` does?** It doesn't, so a set of one empty text prints as `{}`,
  and a set of `"a, b"` prints as one of `"a"` and `"b"` does.
- **Should saving maps inside maps be as cheap as it is for a `Map`?** It copies each inner map once for
  every level above it, unless the caller freezes them (README.md, Costs). Avoiding that means writing
  the map's format by hand, in place of handing over a `Map`, and giving up the proof about saving.

## Rules that must always hold
1. My entries stay in the order I put them in. An insert, a move or a removal affects only the entry
   that I named, and puts it exactly where I said.
2. A key finds the value that I last gave it. No entry is lost or appears twice.
3. Updating a value or renaming a key never changes its place.
4. A cursor stays on its entry whatever happens around it. If that entry is removed, it continues
   with the next surviving one.
5. A union keeps the left map's order, and then adds the right map's new keys in their own order.
6. An edit that is refused changes nothing.
7. A new cursor is never taken for an earlier one, even after that map's own `restore`.
8. A map and its snapshots take memory in proportion to the entries and open cursors that it has now.

## Other rules
- Moving an entry beside itself, or renaming a key to itself, succeeds and changes nothing.
- When an edit has two faults, a missing anchor is reported first, and a duplicate key last.
- A key that's repeated in `of_pairs` has its first place and its last value. JSON that repeats a key is
  refused.
- An intersection or a difference keeps the left map's order and values.
- A combined map has the left map's cursors, and none of the right's.
- `clear` leaves cursors open, at the end.
