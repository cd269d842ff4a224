# Notes

## Open questions about the spec
There are none.

## Rules that must always hold
1. My entries stay in the order I put them in. An insert, a move or a removal affects only the entry
   that I named, and puts it exactly where I said.
2. A key finds the value that I last gave it. No entry is lost or appears twice.
3. Updating a value or renaming a key never changes its place. When `rename_keys` succeeds, each entry has
   the key that my function gave it, with the value and the place that it had before.
4. A cursor stays on its entry whatever happens around it. If that entry is removed, it continues
   with the next surviving one.
5. A union keeps the left map's order, and then adds the right map's new keys in their own order.
6. An edit that is refused changes nothing, and nor does a `rename_keys` whose function fails.
7. A new cursor is never taken for an earlier one, even after that map's own `restore`.
8. A map and its snapshots take memory in proportion to the entries and open cursors that it has now.
   A history adds only the steps that it still keeps.
9. The package needs no rights from its importers. So cursors are numbered, and have no random ids.
10. What I save has my entries in my order, and loads back equal. A map or a set is written and read as a
    standard one is, apart from the limits that README.md gives.
11. The cost of saving goes by my document's size, and not by its depth. So does the cost of loading and
    saving JSON with no tags, in README.md's way.
12. Undo and cancel give back exactly the entries, values and order that I had before the step, and redo
    those that I had after it. There's no way to change an entry that the history misses.
13. Making, keeping, undoing and redoing a step cost memory and time by what it changed, on average, and
    not by my map's size or the length of keys that it didn't touch. That comes before speed with short
    keys. `retain` and `rename_keys` do visit every entry when I call them, but `rename_keys`, its undo and
    its redo pay for each key only a few times, besides what my function takes.
14. A map that isn't modified has exactly the entries, values and order that I last marked as saved.
    Setting a limit never changes whether it's modified.

## Other rules
- A cursor's next surviving entry is decided at the removal. It belongs to that entry from then on, and
  doesn't go back for one that is later put in the gap, even with the removed key.
- `clear` leaves cursors open, at the end.
- Moving an entry beside itself, or renaming a key to itself, succeeds and changes nothing.
- When an edit has two faults, a missing anchor is reported first, and a duplicate key last.
- A key that's repeated in `of_pairs` has its first place and its last value. JSON that repeats a key is
  refused.
- `rename_keys` stops calling my function at its first failure.
- What a `retain` removed before its closure failed stays removed, and a history records it.
- With a limit of 0, the open step can still be canceled.
- A map that's modified when its limit is set stays so until it's next marked. One that isn't can be undone
  back to that point, and is then not modified.
