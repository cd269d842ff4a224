# Notes

## Open questions about the spec
- Is a history with short keys still near enough to "about its speed and memory"? So that it never pays for
  a long neighbor (rule 13), it tracks each one in a table, and a package can't tell which keys are short.
  Against copying the neighbor's key, a step of a million scattered moves or removals, with its undo and redo,
  takes up to 1.6 times as long with Text keys, and 2.8 times with Int keys. With inserts too, the program's
  peak is up to 1.25 and 1.75 times as high, and was twice as high for 100,000 undone inserts of Ints. I took
  rule 13 to come first. A plain map pays nothing.

## Rules that must always hold
1. My entries stay in the order I put them in. An insert, a move or a removal affects only the entry
   that I named, and puts it exactly where I said.
2. A key finds the value that I last gave it. No entry is lost or appears twice.
3. Updating a value or renaming a key never changes its place.
4. A cursor stays on its entry whatever happens around it. If that entry is removed, it continues
   with the next surviving one.
5. A union keeps the left map's order, and then adds the right map's new keys in their own order.
6. An edit that is refused changes nothing.
7. A new cursor is never taken for an earlier one, even after that map's own `restore`.
8. A map and its snapshots take memory in proportion to the entries and open cursors that it has now.
   A history adds only the steps that it still keeps.
9. The package needs no rights from its importers. So cursors are numbered, and have no random ids.
10. What I save has my entries in my order, as a `Map` of them would be written, and loads back equal.
11. The cost of saving goes by my document's size, and not by its depth. So does the cost of loading and
    saving JSON with no tags, in README.md's way.
12. Undo and cancel give back exactly the entries, values and order that I had before the step, and redo
    those that I had after it. There's no way to change an entry that the history misses.
13. Making, keeping, undoing and redoing a step cost memory and time by what it changed, on average, and
    not by my map's size or the length of keys that it didn't touch. `retain` and `rename_keys` do
    visit every entry when I call them.
14. A map that isn't modified has exactly the entries, values and order that I last marked as saved.
15. When `rename_keys` succeeds, each entry has the key that my function gave it, with the value and the
    place that it had before. When it fails, no key has changed.
16. `rename_keys`, its undo and its redo pay for each key only a few times, besides what my function takes.
17. Setting a limit never changes whether my map is modified.
18. Wherever README.md says that a map or a set is saved and loaded as a standard one is, it is.

## Other rules
- For a key that both maps have, a union keeps the right map's value, in the left map's place.
- A cursor's next surviving entry is decided at the removal. It belongs to that entry from then on, and
  doesn't go back for one that is later put in the gap, even with the removed key.
- A cursor with no entry to go to is at the end, and stays there when entries are added.
- A cursor follows an entry that is moved.
- An insert beside a key, or a `rename`, is refused if its new key is taken.
- `rename_keys` renames all the entries at once, so one may take a key that another gives up, as in a swap.
  It's refused only if two entries would end up with the same key, and then changes nothing.
- `rename_keys` calls my function once for each entry, in order, with the key from before the call, and stops
  at its first failure. That's reported ahead of a duplicate key. The answer counts the keys that changed.
- A refused insert drops its value.
- `restore` closes the cursors that were opened after the snapshot.
- Moving an entry beside itself, or renaming a key to itself, succeeds and changes nothing.
- When an edit has two faults, a missing anchor is reported first, and a duplicate key last.
- A key that's repeated in `of_pairs` has its first place and its last value. JSON that repeats a key is
  refused.
- An intersection or a difference keeps the left map's order and values.
- A combined map has the left map's cursors, and none of the right's.
- `clear` leaves cursors open, at the end.
- For the sake of cheap saving, an untagged case that holds a map is refused at build time, and so is a map
  that would hide its records' versions. README.md (Saving) has those, and the limits that Stet sets.
- A map with a history gives a plain map's answers and refusals, and has no `restore`.
- An edit that writes no value, and leaves the keys and their order as they were, isn't recorded. Writing
  a value is recorded even if it's equal to the old one.
- An `update` whose closure fails changes nothing, and isn't recorded. What a `retain` removed before its
  closure failed stays removed, and is recorded.
- Ending a step discards what could have been redone, and forgets the oldest step if that passes the
  limit. With no recorded edits it does nothing.
- Cancel leaves undo and redo as they were before the open step. While that has edits, there's nothing to
  redo. Undo and marking as saved end it first.
- With a limit of 0, the open step can be canceled, and nothing can be undone.
- A map is modified unless it's at the latest mark with no open edits, whatever its entries are. The start
  is marked at first.
- A map that's modified when its limit is set stays so until it's next marked. One that isn't can be undone
  back to that point, and is then not modified.
- Undo and cancel move cursors as reversing the edits one at a time would, last first, and redo as making
  them again would. None opens or closes a cursor, and a cursor's own movements aren't recorded.
- The history is never saved, printed or compared. A copy has its own, equal history.
- A map that's loaded straight into a type with a history keeps every step.
