# Reviews

## 2027-01-06, at 21b55c9

I found two bugs, and no lost entry, wrong order or panic. These were right, in callers that I built:
- A random renaming of a million shuffled keys, with a cursor on each, and then undo, redo, `clear` and
  cancel. A refused `rename_keys` kept the redo. Long runs of pops, puts and renames took linear time.
- README.md's JSON type, with random documents, a million keys, odd numbers and keys, repeated keys, and
  254 to 257 levels.
- Saving and loading beside a `Map`, in JSON and bytes, with seven more kinds of value, and with versioned
  records nested in 13 ways. Each nesting gave a `Map`'s answer or didn't build.

### Bugs, worst first

**1. One long key multiplies the cost of `rename_keys`, when entries take keys that others give up.**

The map is an `OrderedMap<Text, Int>`. The rule turns `line.N` into `line.N+1`, which is README.md's "add 1
to each". The times are for the call alone, after `stet build`.

*Time.* Put `line.0` to `line.99999`, and then one long key, which the rule returns as it is.

| Short keys | The long key | Time |
|-|-|-|
| 100,000 | 10 bytes | 0.04 s |
| 100,000 | 100 KB | 3.2 s |
| 50,000 | 500 KB | 9 s |
| 100,000 | 1 MB | 39 s |
| 200,000 | 2 MB | stopped after 200 s |

Each should take about 0.1 s or less. The ticket and rule 16 say that the time is in proportion to the map's
size, but doubling this map at least quadruples it. The 39 s case takes 0.05 s if the long key is put first,
and 0.03 s if the rule gives `row.N`. With a history, the undo is as slow as the call.

*Memory.* Put one key of 35 KB, such as a license's text in a table of translations, and then `line.0` to
`line.99999`. Give the map a history, and have the rule also turn the long key into `line.0`.

The step should take a few MB, since the keys come to 1 MB. Rule 13 says that it costs by what it changed,
and README.md that the call "holds a few copies of each key". The program took **3.4 GB**, against 28 MB
when that one key has 10 bytes. With 20,000 short keys it took 680 MB.

**2. A record's field that's a map or a set isn't always read and written as a `Map` or a `Set` is.**

README.md (Saving) says that JSON writes and reads a map as it does a `Map`, and rule 10 says so of saving.
These aren't among its exceptions. In each, the right answer is the one that a `Map` gave.
- With `data B is Json { m: OrderedMap<Text, Int> = OrderedMap.new() }`, loading `{"m":null}` should give
  an empty map. It fails with `"m": is null (to read that as empty, give the field an empty default, …)`,
  though the field has one. So does an `OrderedSet`. A file that loaded stops loading once its field's type
  is changed from `Map`.
- With `omits_defaults = true` on such a record's line, an empty map should be left out. It's saved as
  `"m":{}`.
- A field `rest: format.Flat<OrderedMap<Text, Int>>` should keep a document's other members. It doesn't
  build ("This can't be flattened"), though NOTES.md names only two kinds of type that are refused.

### Known gaps that could hurt a user, for the owner to decide

- **A history keeps a whole value for each `update`, so nested documents are as dear as snapshots.** With
  20,000 translations under the one key `en`, 500 steps that each changed one line took 1.6 GB. A limit
  doesn't help within a step: 20,000 pushes to one key's list, by `update_or_insert`, took 3 GB.
- **A stale or foreign cursor can silently remove the wrong entry.** I opened a cursor on `a` in an inner
  map, undid that step, and opened one on `c`. Then `remove_at` with the first removed `c`. The same happened
  after the outer map's `restore`, and after `map = snapshot` the old cursor was on `c` too. The right map's
  cursor, used on a union, removed one of the left map's entries.
- **Opening a cursor in an inner map counts as an edit.** The map is then modified, with nothing to redo.
- **README.md's way to give a loaded map a limit also marks it as saved.** After a `put` and then
  `draft.without_history().with_history(100)`, `is_modified()` was false. It's only safe before any edit.
- **A record's `casing` doesn't reach the records in its maps.** With `:camel`, the record's own field was
  saved as `myMap`, and one inside the map as `line_width`, with no error.

## 2027-01-06, a second review, at 433f43b

The code is the same, so the findings above still stand. I looked elsewhere, and found three more bugs, none
of which loses an entry or gives a wrong order. These were right, in projects that used `stet add`:
- Random edits, steps and marks against a list, with limits of 0 to 1,000 and seven kinds of key, among them
  optionals, `()`, lists and the extreme Ints. Values that can't be copied, and a map that's a constant.
- 200,000 unions in a row, as many cursors swept into one place, and two million steps past a limit. Each
  took linear time.
- README.md's JSON type as a field, cut short at each byte, and with a fault 250 levels down.
- Saving beside a `Map` or a `Set`, with sets of versioned records, tags, optional fields and strict reading.
- README.md's first example, the demo and `stet release`. A web page's tests kept the order of keys such as
  `"10"` and `"2"`, though I had no real browser to try.

### Bugs, worst first

**3. With a history, each edit beside a long key costs as much as that key, though it's untouched.**

This is like bug 1, but nothing is renamed. The map is an `OrderedMap<Text, Int>` with `line.0` to
`line.99999`, and then one key of 35 KB, such as a license's text in a table of translations. Give it a
history with a limit of 100, and make one step. These are the program's peaks, after `stet build`.

| The step | The last key has 10 bytes | It has 35 KB |
|-|-|-|
| `remove` each line, first to last | 27 MB | 27 MB |
| `remove` each line, last to first | 27 MB | **3.5 GB** |
| Backspace over the lines, by `retreat` and `remove_at` with a cursor on the last key | 27 MB | **3.5 GB** |
| `move_to_front` each line, last to first | 28 MB | **3.5 GB** |
| Start with the last key alone, paste the lines before it by `insert_at`, and undo | 27 MB | **3.5 GB** |

Each should take about 27 MB. The keys come to 1 MB, and rule 13 says that a step costs by what it changed.
README.md does say that a change keeps "a key or two", but also that a step's memory goes "by the entries
that it changed", and the first two rows change the same entries. The paste took 26 MB until it was undone.
With 20,000 lines, the second and last rows took 710 MB.

**4. A record inside a saved document's map can't be given a new version in the usual way.**

```stet
data NoteV1 is Json { title: Text = "" }
data Note { heading: Text }
data Doc { m: OrderedMap<Text, Note> }

Note is Json {
  version = 2
  fn upgrade(take old: NoteV1) -> Note { Note { heading: old.title } }
}

Doc is Json { is_saved = true }
```

`json.decode<Doc>` of `{"m":{"a":{"title":"x"}}}` should give a Note whose heading is `x`, as it does with a
`Map`. README.md (Saving) says that a map is read as a `Map` is, and this isn't among its exceptions. It
doesn't build: "This type's `upgrade` would never be called". The error says to put `is_saved = true` on the
outermost type, which has it already. An `UndoableMap` is refused too, and an `OrderedSet` isn't. It works
once Note also says `is_saved = true`, but neither the error nor README.md says so.

**5. Some maps can't be printed or saved, though the same `Map` can.** These are small, and don't build.
- `"{map}"` of an `OrderedMap<Text, Int?>` should give `{"a": none}`, and of an `OrderedMap<Text, List<u8>>`
  `{"a": [1]}`, since README.md says that values print as in a `Map`. The error is "can't be interpolated".
- `json.encode(OrderedMap<Str, Str>.of_pairs([("z", "1")]))` should give `{"z":"1"}`, by rule 10. The error
  is that `Str` "has to be Owned", and it's the same for an `OrderedSet<Str>`. Borrowed keys and values are
  otherwise allowed.

### Gaps that could hurt a user, for the owner to decide

- **Looking for a key that breaks its type's `where` panics, where a `Map` finds nothing.** With
  `type Name = Text where it.size > 0` as the key, and an empty text from the user, `has`, `get` and `remove`
  each stopped the program with "not a valid Name". So did `has` on a set, or with a history. `stet check`
  warns at the call, but passes. README.md only says that a key can be any type that a `Map` accepts.
- **Vouching for a changed type can lose saved data.** `stet check` stops for a harmless new field in a
  map's records, as it does for a harmful change, so a user will get used to vouching. In a saved `Doc`, I
  renamed Note's `title: Text = ""` to `heading`, and ran the `stet accept … OrderedMap:same` that it printed.
  Then `{"m":{"a":{"title":"x"}}}` loaded and was saved as `{"m":{"a":{"heading":""}}}`. With a `Map`, check
  passes the new field, and says that `Note.title` would no longer be read.
- **`intersection` copies the whole left map if you go on using it, even the values that it drops.** Picking
  one of 500 values of 1 MB doubled the program's memory to 1 GB. 200 intersections of a set of 200,000 keys
  with a set of one took 12 s, against 0.1 s with a `Set`. README.md gives no cost for combining.
