# ordered

A hash map and a hash set for Stet that remember their order, for programs that edit keyed documents
and have to save them the way their author wrote them. You can insert and move entries beside other
keys, rename keys in place, combine maps, and hold cursors that survive all of that.

Add it to your project with `stet add DIR you/ordered`, where DIR is this folder.

```stet
import you/ordered { OrderedMap }

fn main() {
  var recipe = OrderedMap<Text, Int>.of_pairs([("flour", 500), ("sugar", 20), ("water", 300)])
  cursor = recipe.cursor_at_start()
  recipe.advance(cursor)  // It's on sugar.

  recipe.insert_after("flour", "salt", 10)
  recipe.rename("flour", "rye")
  recipe.remove("sugar")  // The cursor goes on to water.
  if edit recipe.value_at(cursor) is some(grams) { grams += 50 }
  recipe.close(cursor)

  // This prints rye 500, salt 10 and water 350.
  for entry in recipe.iter() { Console.print("{entry.key} {entry.value}") }
}
```

[demo/main.stet](demo/main.stet) loads, edits and saves a JSON document. Build it with
`stet build demo/main.stet -o tmp/demo`, and run `tmp/demo`.

## OrderedMap<K, V>

| To | Call |
|-|-|
| Make one | `new()`, `of_pairs(pairs)` |
| Look up | `size()`, `is_empty()`, `has(key)`, `get(key)`, `first()`, `last()` |
| Walk in order | `iter()`, `iter_reversed()`, or for copies `keys()`, `values()`, `pairs()` |
| Add last, or update in place | `put(key, value)`, `get_or_insert(key, value)` |
| Add beside a key | `insert_before(anchor, key, value)`, `insert_after(anchor, key, value)` |
| Move | `move_before(anchor, key)`, `move_after(anchor, key)`, `move_to_front(key)`, `move_to_back(key)` |
| Rename in place | `rename(key, new_key)` |
| Remove | `remove(key)`, `pop_first()`, `pop_last()`, `retain(keep)`, `clear()` |
| Undo | `restore(snapshot)`, where the snapshot is an earlier `copy map` |
| Combine | `union(other)`, `union_with(other, combine)`, `intersection(other)`, `difference(other)`, `put_all(other)` |

- **The anchor always comes first,** so `move_before("a", "b")` reads "before a, put b".
- An insert, a move or a rename that can't be done fails with a `Refusal`, and changes nothing. That's
  `:missing_anchor`, `:missing_key` or `:duplicate_key`.
- A union has the left map's keys and then the right map's new ones. For a shared key, the right value
  wins, unless you choose with `union_with`. `put_all` is a union in place.
- `==` compares the order too, and ignores cursors. JSON and other formats write a map as they do a
  `Map`, in order and without its cursors.
- A key can be any type that a `Map` accepts, and a value needn't be copyable.

`OrderedSet<K>` works the same way without the values. It has `of`, `add` and `add_all` in place of
`of_pairs`, `put` and `put_all`.

## Cursors

A `Cursor` is a small plain value that you can store anywhere. It's on an entry, or at the end.

| To | Call, on the map |
|-|-|
| Open one | `cursor_at(key)`, `cursor_at_start()`, `cursor_at_end()` |
| Read | `key_at(cursor)`, `value_at(cursor)` |
| Step | `advance(cursor)`, `retreat(cursor)`, `seek(cursor, key)` |
| Edit | `insert_at(cursor, key, value)`, `remove_at(cursor)` |
| Finish | `close(cursor)`, `is_open(cursor)` |

- A cursor stays with its entry when that's updated, renamed or moved.
- When its entry is removed, it goes straight to the next one, so **don't also advance it.** If there's
  no next entry it goes to the end, where it stays even if entries are added.
- The map keeps a little memory for each cursor until you close it. Reading, stepping or editing with
  a closed one panics.
- Copying a `Cursor` gives another handle to the same cursor. Copying a map copies its open cursors,
  so a snapshot for undo keeps the selection.
- **Put a snapshot back with `map.restore(snapshot)`, and not with `=`.** Both close the cursors that were
  opened since the snapshot. But after `=` the map has forgotten them, and a new cursor can be equal to
  one of them, which then seems open again. The same goes for assigning a record that holds the map.
- Nothing ties a cursor to its map. With another map, it panics or names one of that map's cursors.

## Costs

An operation on one entry or cursor takes constant time on average. Removing an entry that has cursors
adds amortized time that's logarithmic in the number of cursors. Removed entries leave no tombstones.
A `Str` that's given for a `Text` key is copied for the call.

[bench/main.stet](bench/main.stet) times them. With a million Int keys, taken in order, a lookup or a
move took about 20 ns, and an insert, a rename, a removal or a cursor's step took 70 to 100 ns.

## What's proved, and what's tested

These are proved for maps of any size from Text to Text, for calls that return. Other types run the same
generic code.
- No key appears twice, and `keys`, `values` and `pairs` list every entry in order.
- `put`, the inserts, the moves, `remove`, `remove_at` and the pops give exactly the order that they
  describe, and leave every other entry's value and cursors alone.
- Updating a value with `put`, or renaming a key, never changes its place.
- A cursor stays with its entry through those edits. If they remove the entry, it's on the next one,
  or else at the end. Opening, stepping or closing a cursor disturbs no other.
- `union` and `put_all` keep the left order, and then add the right map's new keys in their own order.
- An edit is refused exactly when a key is missing or taken, and then changes nothing.

These are only tested: the iterators, `first` and `last`, `of_pairs`, `get_or_insert`, `value_at`, edits
through `get`, `retain`, `union_with`, `intersection`, `difference`, which `Refusal` is given, `==`,
printing, saving, and the set's calls to the map. Tests also run random edits and cursors against a
plain list, and a million entries through a built program. That a cursor is open is checked at run time.
