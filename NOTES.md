# Notes

## Open questions about the spec
- **Is cheap saving worth two kinds of type that no longer build?** The owner asked both for saving that
  doesn't copy inner maps, and for every type to be saved as before. The first needs a format that's
  written by hand, and Stet only lets its own library tell a format all that a `Map` tells it. So an
  untagged variant can't hold a map directly, and one kind of map of versioned records can't be saved by
  itself. Each is refused at build time, and README.md (Saving) has a way to write the same data.

## Rules that must always hold
1. My entries stay in the order I put them in. An insert, a move or a removal affects only the entry
   that I named, and puts it exactly where I said.
2. A key finds the value that I last gave it. No entry is lost or appears twice.
3. Updating a value or renaming a key never changes its place.
4. A cursor stays on its entry whatever happens around it. If that entry is removed, it continues
   with the next surviving one.
5. A union keeps the left map's order, and then adds the right map's new keys in their own order.
6. An edit that is refused changes nothing.
7. A new cursor is never taken for an earlier one, even after that map's own `restore`.
8. A map and its snapshots take memory in proportion to the entries and open cursors that it has now.
9. The package needs no rights from its importers. So cursors are numbered, and have no random ids.
10. What I save has my entries in my order, as a `Map` of them would be written, and loads back equal.
11. The cost of saving goes by my document's size, and not by its depth.

## Other rules
- For a key that both maps have, a union keeps the right map's value, in the left map's place.
- A cursor's next surviving entry is decided at the removal. It belongs to that entry from then on, and
  doesn't go back for one that is later put in the gap, even with the removed key.
- A cursor with no entry to go to is at the end, and stays there when entries are added.
- A cursor follows an entry that is moved.
- An insert beside a key, or a rename, is refused if its new key is taken.
- A refused insert drops its value.
- `restore` closes the cursors that were opened after the snapshot.
- Moving an entry beside itself, or renaming a key to itself, succeeds and changes nothing.
- When an edit has two faults, a missing anchor is reported first, and a duplicate key last.
- A key that's repeated in `of_pairs` has its first place and its last value. JSON that repeats a key is
  refused.
- An intersection or a difference keeps the left map's order and values.
- A combined map has the left map's cursors, and none of the right's.
- `clear` leaves cursors open, at the end.
