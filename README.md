# ordered

This package gives Stet a hash map and a hash set that remember their order. It's for programs that edit
keyed documents, such as settings or translations, and have to save them the way their author wrote them.
You can insert and move entries beside other keys, rename keys in place, combine maps, and hold cursors
that survive all of that. A map can also keep a history, for undo and redo.

Add it to your project with `stet add DIR you/ordered`, where DIR is this folder. This program then loads a
JSON document, edits it and saves it.

```stet
import json
import you/ordered { OrderedMap }

fn main() {
  var recipe = json.decode<OrderedMap<Text, Int>>(`{"flour":500,"sugar":20,"water":300}`)

  recipe.insert_after("flour", "salt", 10)
  recipe.rename("flour", "rye")
  recipe.put("water", 350)
  recipe.remove("sugar")

  saved = json.encode(recipe)
  Console.print(saved)
}
```

It prints `{"rye":500,"salt":10,"water":350}`. The renamed entry and the updated one have kept their places,
and the new one is where it was put. [demo/main.stet](demo/main.stet) is a longer example, with a cursor.
Build it with `stet build demo/main.stet -o tmp/demo`, and run `tmp/demo`.

The next sections cover [editing](#editing-a-map), [cursors](#cursors), [undo](#undo-and-redo),
[saving](#loading-and-saving) and [costs](#costs). After those come
[what's proved and what's tested](#whats-proved-and-whats-tested), a type for
[any JSON document](#any-json-document), and some [rarer limits](#rarer-limits).

## Editing a map

An `OrderedMap<K, V>` finds its entries by key, and walks them in order. A new key goes last, unless you say
where. Updating a value or renaming a key never changes its place.

| To | Call |
|-|-|
| Make one | `new()`, `of_pairs(pairs)` |
| Look up | `size()`, `is_empty()`, `has(key)`, `get(key)`, `first()`, `last()` |
| Walk in order | `iter()`, `iter_reversed()`, or for copies `keys()`, `values()`, `pairs()` |
| Add last, or update in place | `put(key, value)`, `get_or_insert(key, value)` |
| Add beside a key | `insert_before(anchor, key, value)`, `insert_after(anchor, key, value)` |
| Move | `move_before(anchor, key)`, `move_after(anchor, key)`, `move_to_front(key)`, `move_to_back(key)` |
| Rename in place | `rename(key, new_key)`, or `rename_keys(rule)` for all of them |
| Remove | `remove(key)`, `pop_first()`, `pop_last()`, `retain(keep)`, `clear()` |
| Undo | `with_history(limit)` (see [Undo and redo](#undo-and-redo)), or `restore(snapshot)` with an earlier `copy map` |
| Combine | `union(other)`, `union_with(other, combine)`, `intersection(other)`, `difference(other)`, `put_all(other)` |

- **The anchor always comes first,** so `move_before("a", "b")` reads "before a, put b".
- An insert, a move or a rename that can't be done fails with a `Refusal`, and changes nothing. That's
  `:missing_anchor`, `:missing_key` or `:duplicate_key`. A refused insert drops the value that you gave
  it, so ask `has` first if that can't be copied.
- `rename_keys(key => key.upper_ascii())` gives each entry the key that your rule returns for it, and
  returns how many keys changed. Entries keep their places, values and cursors. The rule is called once for
  each entry, in order, before any key changes, so it can swap keys, or add 1 to each. If it fails, you get
  its failure, and otherwise if two entries would have the same key, you get `:duplicate_key`. Either way,
  no key has changed. Keys have to be copyable.
- A union has the left map's keys and then the right map's new ones. For a shared key, the right value
  wins, unless you choose with `union_with`. If your `combine` fails, your map is as it was. `put_all` is
  a union in place.
- An intersection or a difference keeps the left map's order and values. Every combined map has the left
  map's cursors, and none of the right's.
- `==` compares the order too, and ignores cursors.
- A map prints as `{"a": 1, "b": 2}`, with each key and value quoted and escaped as in a `Map`.
- A key can be any type that a `Map` accepts, and a value needn't be copyable.

`OrderedSet<K>` works the same way without the values. It has `of`, `add` and `add_all` in place of
`of_pairs`, `put` and `put_all`.

## Cursors

A `Cursor` keeps a place in a map, such as an editor's selection. It's a small plain value that you can store
anywhere, and it's always on an entry or at the end.

| To | Call, on the map |
|-|-|
| Open one | `cursor_at(key)`, `cursor_at_start()`, `cursor_at_end()` |
| Read | `key_at(cursor)`, `value_at(cursor)` |
| Step | `advance(cursor)`, `retreat(cursor)`, `seek(cursor, key)` |
| Edit | `insert_at(cursor, key, value)`, `remove_at(cursor)` |
| Finish | `close(cursor)`, `is_open(cursor)` |

- A cursor stays with its entry when that's updated, renamed or moved.
- When its entry is removed, it goes straight to the next one, so **don't also advance it.** If there's
  no next entry it goes to the end, where it stays even if entries are added.
- The map keeps a little memory for each cursor until you close it. Reading, stepping or editing with
  a closed one panics.
- Copying a `Cursor` gives another handle to the same cursor. Copying a map copies its open cursors,
  so a snapshot keeps the selection.
- **Put a snapshot back with `map.restore(snapshot)`, and not with `=`,** and use a cursor only with the map
  that opened it. [Otherwise](#cursors-that-name-the-wrong-entry) it can silently name the wrong entry.

## Undo and redo

`map.with_history(limit)` turns a map into an `UndoableMap<K, V>`, whose keys and values have to be
copyable. `without_history()` turns it back, and both keep the cursors. Edits gather in an open step until
you end it, and a step is what gets undone. The map keeps at most `limit` steps, and forgets the oldest first.

```stet
var draft = OrderedMap<Text, Int>.of_pairs([("flour", 500), ("sugar", 20)]).with_history(100)
draft.rename("flour", "rye")
draft.update("rye", grams => { grams += 50 })
draft.end_step()

// These edits are all or nothing.
{
  draft.remove("sugar")
  draft.insert_after("water", "salt", 10)
} catch _ { draft.cancel_step() }

draft.undo()  // It's flour 500 and sugar 20, and isn't modified.
draft.redo()  // It's rye 550 and sugar 20.
```

| To | Call |
|-|-|
| Close the open step, and discard what could have been redone | `end_step()` |
| Take back the open step's edits, and leave undo and redo as they were | `cancel_step()` |
| End the open step, and take back the latest one | `undo()`, `can_undo()` |
| Make the latest undone step again, if the open step has no edits | `redo()`, `can_redo()` |
| End the open step, and mark that point as saved | `mark_saved()`, `is_modified()` |
| Set the limit, and forget every step, even the open one, whose edits stay | `set_limit(limit)` |
| Change a value in place | `update(key, change)`, `update_at(cursor, change)`, `update_or_insert(key, value, change)` |
| Read it as a plain map, as in `draft.map.union(other)` | `map` |

It has a plain map's lookups, walks, cursors and edits in place, with the same answers and refusals. There
are two differences.

- **`get` and `value_at` only read,** and `get_or_insert` is `get_copy_or_insert`. The `update` methods
  give your closure a copy of the value, and then store it. If the closure fails, nothing is changed or
  recorded. `update` and `update_at` return false if there's no such entry.
- There's no `restore`.

The history follows these rules.

- An edit isn't recorded if it writes no value, and leaves the keys and their order as they were. With
  no recorded edits, `end_step` does nothing. `put` and `update` write a value even if it's the same.
- `undo` and `redo` return whether they took back or made a step. With a limit of 0 they never do.
- A map is modified unless it's at the latest mark with no open edits, whatever its entries are. The
  start is marked at first.
- Cursors move as if undo and cancel reversed the edits one at a time, last first, and redo made them
  again. So a cursor follows an undone rename or move, goes on if its entry is taken away, and doesn't go
  back for an entry that returns. None is opened or closed, and their own movements aren't recorded.
- The history is never saved, printed or compared. A copy has its own, equal history.
- **An `UndoableMap` that's loaded directly, as a record's field is, has no limit.** Give it one with
  `set_limit`, which leaves its entries, its cursors and whether it's modified as they were. `with_history`
  always starts a map as saved, so don't use that to change a limit.

## Loading and saving

Load and save a map or a set as you would any other value, by itself or inside your own types. JSON and
bytes write and read a map's entries as they do a `Map`'s, and a set's keys as a `Set`'s, in order and without
cursors or a history. Other formats go through the same code, but aren't tested. Keys and values have to be
copyable, and can't be borrowed, as a `Str` is.

If you don't know a document's shape, use the type in [Any JSON document](#any-json-document). If a map is
a field of a record, or holds records that have versions, read the [limits on saving](#limits-on-saving).

## Costs

An operation on one entry or cursor takes constant time on average. Removing an entry that has cursors
adds amortized time that's logarithmic in the number of cursors. A `Str` that's given for a
`Text` key is copied for the call.

`rename_keys` takes time in proportion to the keys' total length, besides your rule's. While it runs, it
holds a few copies of each key, and none of a value. A history keeps only the keys that changed, and undo
and redo pay only for those.

A map gives memory back once three quarters of its entries, or of its cursors, have gone. So it and its
snapshots take memory in proportion to what it holds now, however large it has been.

A step takes memory and time by the entries that it changed, on average, and not by the map's size or the
length of any other key. Each change keeps its entry's key, or both for a rename, and a value only if one
was replaced or removed. `put` and the removals copy the value that they return, and `update` the one that it
changes. Undo, redo and cancel copy no value. A step's memory is freed once it's forgotten, discarded or
canceled.

Saving takes time and memory in proportion to the document's size, whatever its depth and its kinds of
key. It copies each key once, and no value, unless you give a record a stand-in.

Combining, `update` and a history with short keys [can cost more](#costs-that-can-surprise-you) than you'd
expect.

[bench/main.stet](bench/main.stet) times the calls. With a million Int keys, taken in order, a lookup or
a move took about 20 ns, and an insert, a rename, a removal or a cursor's step took 70 to 100 ns. A step
of one `put`, with its undo and its redo, took about 200 ns. `rename_keys` took about 50 ns an entry.

## What's proved, and what's tested

The main rules about order, values, cursors and undo are proved, and the lists below say exactly which. Time,
memory and what's written to a file are only tested. The proofs are for maps of any size from Text to Text,
and for calls that don't panic.

**Proved, for a map without a history:**
- No key appears twice. `keys`, `values`, `pairs` and both iterators give every entry once, in order or
  in reverse, and `first` and `last` give the two ends.
- `put`, the inserts, the moves, `remove`, `remove_at` and the pops give exactly the order that they
  describe, and leave every other entry's value and cursors alone.
- Renaming a key never changes its place. Nor does updating a value, with `put` or through `get`,
  `get_or_insert` or `value_at`.
- A cursor stays with its entry through those edits. If they remove the entry, it's on the next one,
  or else at the end. Opening, stepping or closing a cursor disturbs no other.
- `rename_keys` gives each entry the key that the rule returns for it, with the value, the place and the
  cursors that it had, and counts the keys that changed. It fails exactly when the rule fails or gives two
  entries the same key, and then changes nothing.
- `retain`, `intersection` and `difference` keep exactly the entries that they should, with their values
  and their order, and leave each cursor on its entry, or else on the next survivor or at the end.
- `union`, `put_all` and `union_with` keep the left order and cursors, add the right map's new keys in
  their own order, and give each key the value that they describe.
- Any other edit is refused exactly when a key is missing or taken, with the `Refusal` for that, and then
  changes nothing.
- `restore` brings back the snapshot's entries and cursors. A map never hands out the same cursor
  twice, even across a call of its own `restore`.
- Saving and loading go by way of a `Map`, and converting to it and back keeps every entry, in order.
  Writing and reading that `Map`, as JSON or in another format, is only tested.
- A set of Text keeps the same rules for its keys and cursors, except that which `Refusal` it gives is
  only tested.

**Proved, for a map with a history:**
- Undo and cancel give back exactly the entries, values and order from before the step, and redo those
  from after it. The history misses no edit.
- `can_undo` and `can_redo` give the answers that `undo` and `redo` will.
- Undo, redo and cancel never open or close a cursor.
- Ending a step that has edits discards what could have been redone, and keeps the newest steps that the
  limit allows. Edits and cancel leave the ended steps and the mark alone.
- A map that isn't modified has exactly the entries, values and order that were last marked as saved.
  It isn't modified at the start, or just after it's marked.
- `set_limit` leaves the entries, the cursors and whether the map is modified as they were, with nothing to
  undo, redo or cancel.
- `rename_keys` keeps its rule above. The other edits, such as `put`, `update` and the moves, are proved
  to be undoable, but that they make the right change is only tested.

**Where the proofs stop:**
- They say nothing about time or memory. That a call doesn't panic, even an undo, is only tested.
- Other key and value types run the same generic code, but aren't promised a proof.
  [test/proved_for_text.sh](test/proved_for_text.sh) checks that every public method is called with Text
  in [proved.stet](proved.stet), which is what gets it proved for Text.
- `retain`, `rename_keys`, `union_with` and the `update` methods are proved for the sample closures in
  proved.stet, and not for yours. The samples have no effects, and some of them fail. For `rename_keys`,
  they look each new key up in a table, which may be any table.
- The proofs take the standard library's claims about `Map`, `Set` and `List` as given.
- They don't cover a snapshot that's put back with `=` or by an outer map's `restore`, or a cursor that's
  used with another map.

**Only tested:**
- What JSON and bytes write and read is tested against exact JSON at up to thousands of entries, and by a
  JSON round trip of a million. After random edits, and for nine kinds of key, both are compared with a
  `Map`'s. So are some bad inputs, the deepest nesting, and records' versions.
  [test/upgrades.sh](test/upgrades.sh) builds programs that upgrade a record at various places in a map.
- The type for any JSON document is tested with each kind of value, bad input, the deepest nesting, and the
  memory that 100,000 numbers take inside 50 objects. The limits on a field, and the way round them, are
  tested too. [test/readme.sh](test/readme.sh) fails if the tested code isn't the code on this page, or if
  the first example doesn't print what this page says.
- Tests cover `==`, printing, a repeated key in `of_pairs` or `of`, how often and in what order your closure
  is called, which failure `rename_keys` gives, and what you're left with when `combine` fails.
- For a map with a history, tests check that its lookups, edits, refusals and cursors match a plain map's.
  They also check which edits it leaves unrecorded, where undo, redo and cancel leave its cursors, exactly
  when it counts as modified, and how it's saved, printed, compared and copied.
  [test/no_hidden_edits.sh](test/no_hidden_edits.sh) checks that the ways to change a value behind its back
  don't build.
- A history's memory is measured for 500 steps, for those that are gone, for remembering another entry and
  for a rule that renames few keys. Its time is measured for 100,000 steps in a map of a million keys.
- What long keys cost is tested by 100,000 edits beside one, under limits on time and memory, and by random
  sessions and rules, which are timed with huge keys and with short ones.
- The other times are tested by running a million entries and cursors through a built program under a time
  limit. The memory of a map and of its snapshots is measured after random growing and shrinking, and that
  of saving and loading for maps that are nested in random ways.

Tests also run random edits, combinations and cursors on the map and the set, and compare every answer
and refusal with a plain list's. Another restores random snapshots. For a map with a history, random edits,
steps, marks, limits and cursors are compared with a model that keeps whole copies of a list.

**Two things are checked at run time,** with a panic if they're false. A cursor has to be open when you read,
step or edit with it, and undo, redo and cancel have to find the keys that their step names.

## Any JSON document

Copy this type into your program. Load it with `json.decode<Value>(text)`, and save it with
`json.encode_deep(value)`. Each object is a map that you can edit, and no number is rounded. Loading and
saving cost the same however deep a value is. Both refuse more than 256 levels, as they do for any type.

```stet
import format { Coded, Kind, Levels, Reader }
import json { Json }
import you/ordered { OrderedMap }

type Value =
  | null
  | boolean(Bool)
  | number(json.Number)
  | text(Text)
  | list(List<Value>)
  | object(OrderedMap<Text, Value>)

Value is Json {
  null = :any

  fn features() -> format.Features { format.Features { nests: true } }

  fn put_to(self, edit out: json.Out, depth: Levels) {
    if depth == 0 { return out.too_far() }
    match self {
      :null => out.put_null()
      :boolean(flag) => write(flag, edit out, depth - 1)
      :number(number) => write(number, edit out, depth - 1)
      :text(text) => write(text, edit out, depth - 1)
      :list(items) => write(items, edit out, depth - 1)
      :object(map) => write(map, edit out, depth - 1)
    }
  }

  fn get_from<I: Reader of json.In>(edit input: I, depth: Levels) -> Value? {
    if depth == 0 {
      input.unfit(:too_deep)
      return none
    }

    if input.is_null() { return Value.null }
    match Kind.all[try input.case_by_kind([0, 1, 2, 3, 4], Kind.all)] {
      :boolean => :boolean(try load<Bool, I>(edit input, depth - 1))
      :number => :number(try load<json.Number, I>(edit input, depth - 1))
      :string => :text(try load<Text, I>(edit input, depth - 1))
      :list => :list(try load<List<Value>, I>(edit input, depth - 1))
      :map => :object(try load<OrderedMap<Text, Value>, I>(edit input, depth - 1))
    }
  }
}

fn write<T: Json>(value: T, edit out: json.Out, depth: Levels) { value.put_to(edit out, depth) }

fn load<T: Json, I: Reader of json.In>(edit input: I, depth: Levels) -> T? {
  T.get_from(edit input, depth)
}
```

Don't wrap the map in a type with a stand-in instead. That builds, but saving then copies each map once
for every level above it.

## Rarer limits

### Keys and values

- **A map of optionals or of byte lists can't be printed.** A program that prints an
  `OrderedMap<Text, Int?>` or an `OrderedMap<Text, List<u8>>` doesn't build. Print its `pairs()` instead.
- **Looking for a key that breaks its type's `where` panics,** though a `Map` would just find nothing. If the
  keys are of `type Name = Text where it.size > 0`, then `has`, `get` and `remove` panic on an empty text.
  So check text from outside with `Name.of(text)` first.

### Costs that can surprise you

- **Combining copies the whole left map if you use it afterwards,** even the values that the result drops.
  So an intersection of a large map with a small one costs as much as the large one. If you don't need the
  old map, edit it in place with `put_all` or `retain`.
- **Each `update` keeps a whole value, so many edits inside one large inner map are dear.** With 20,000
  translations under one key, 500 steps that each changed one line took 1.6 GB. A limit doesn't help within
  a step. Give the history to the inner map, or keep the lines in one flat map.
- **With short keys, a history pays in time as well as memory to remember a neighbor.** A removal, a move or
  an undone insert tracks the next entry in a table, so that it never pays for that entry's key, however
  long. That takes up to about 200 bytes, and so does each key that `rename_keys` passes from one entry to
  another. Copying a short key would be cheaper. A step of a million scattered moves or removals, with its
  undo and redo, takes up to about 1.6 times as long as that would with Text keys, and 2.8 times with Int
  keys. A plain map pays nothing for this.

### Cursors that name the wrong entry

- **Nothing ties a cursor to its map.** With another map, it panics or silently names one of that map's
  cursors. So don't use the right map's cursors with a combined map.
- **Putting a snapshot back with `=` can revive a cursor.** Both `=` and `restore` close the cursors that were
  opened since the snapshot. But after `=` the map has forgotten them, and a new cursor can be equal to one of
  them, which then seems open again. The same goes for assigning a record that holds the map.
- **`restore` puts inner maps back as `=` does.** If your values hold maps or sets, discard the cursors
  that you opened on those since the snapshot.
- **A history also puts a value back whole, as `=` does.** If your values hold maps or sets, their cursors
  are part of the value. So opening or stepping one takes an `update`, and is recorded. Discard those that
  you opened in a step once you undo or cancel it.

### Limits on saving

Stet knows less about these types than about its own collections. These limits go for a map with a history
too.

- **As a record's field, a map or a set can't be `null`, isn't left out by `omits_defaults`, and can't be
  flattened.** See [Fields](#fields-that-are-null-left-out-or-flattened) for the way round.
- **A case of a variant with `tag = :untagged` can't hold a map directly.** That doesn't build. Write the
  variant's format by hand, as in [Any JSON document](#any-json-document).
- **An `OrderedMap<K, List<Folder>>` can't be saved by itself** if Folder says `is_saved = true` and
  there's a map inside the values. The same goes with an optional or a `Frozen` in the List's place.
  That doesn't build either. Declare `type Folders = distinct List<Folder>`, and give it a line with
  `is_saved = true`. As a record's field, such a map needs nothing.
- If your program records its types in saved/, `stet check` can't compare a map's old format with its new
  one. It asks you to vouch with `stet accept … :same` when this package's saving code changes, or a type
  inside your map does, and you have to judge the second yourself. It may also ask about `SavedEntries`, which
  stands for a map's entries. No file is written as that, so give it up as `:lost` once its map has gone.
- **Vouching after you rename a field in a map's records can lose its saved value.** Stet asks the same
  question for that as for a harmless new field. If you vouch, an old file loads with the renamed field's
  default, and the next save drops the old value. Give the record a new `version` and an `upgrade` instead.
- A record inside a saved document's map can have a `version` and an `upgrade`. But **Stet won't tell you if
  you forget the document's `is_saved = true`,** as it would with a `Map`, and then nothing is upgraded.
- A `casing` on your record's line isn't checked against the records inside its maps, so give those
  their own lines.

### Fields that are null, left out or flattened

Stet lets only its own collections do these things, and a package can't opt in. So `null` for a map or a
set is refused even if the field's default is empty, whatever the error advises. An empty one is always
saved, and a `format.Flat` of a map doesn't build. A field that's missing does get its default.

If you need any of the three, describe the file with a record of `Map`s and `Set`s, and make that your
record's stand-in. The order is kept both ways. Options such as `omits_defaults` go on the file's line.

```stet
import format { Flat }
import json { Json }
import you/ordered { OrderedMap, OrderedSet, UndoableMap }

data Page { m: OrderedMap<Text, Int>, s: OrderedSet<Text>, rest: UndoableMap<Text, Int> }
data PageFile { m: Map<Text, Int> = Map(), s: Set<Text> = Set(), rest: Flat<Map<Text, Int>> }

PageFile is Json { omits_defaults = true }

Page is StandIn {
  fn stand_in(self) -> PageFile {
    PageFile { m: @m.stand_in(), s: @s.stand_in(), rest: Flat(@rest.map.stand_in()) }
  }

  fn from_stand_in(take file: PageFile) -> Page? {
    Page {
      m: try OrderedMap.from_stand_in(file.m),
      s: try OrderedSet.from_stand_in(file.s),
      rest: (try OrderedMap<Text, Int>.from_stand_in(file.rest.value)).with_history(100),
    }
  }
}
```

`json.decode<Page>` then loads `{"m":null,"z":1,"a":2}`, and `json.encode` saves that as `{"z":1,"a":2}`.
Saving copies all that such a record holds. So if they nest, a value is copied once for each that it's in.
