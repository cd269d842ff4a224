# Reviews

## 2027-01-06, at 21b55c9

I found two bugs, and no lost entry, wrong order or panic. These were right, in callers that I built:
- A random renaming of a million shuffled keys, with a cursor on each, and then undo, redo, `clear` and
  cancel. A refused `rename_keys` kept the redo. Long runs of pops, puts and renames took linear time.
- README.md's JSON type, with random documents, a million keys, odd numbers and keys, repeated keys, and
  254 to 257 levels.
- Saving and loading beside a `Map`, in JSON and bytes, with seven more kinds of value, and with versioned
  records nested in 13 ways. Each nesting gave a `Map`'s answer or didn't build.

### Bugs, worst first

**1. One long key multiplies the cost of `rename_keys`, when entries take keys that others give up.**

The map is an `OrderedMap<Text, Int>`. The rule turns `line.N` into `line.N+1`, which is README.md's "add 1
to each". The times are for the call alone, after `stet build`.

*Time.* Put `line.0` to `line.99999`, and then one long key, which the rule returns as it is.

| Short keys | The long key | Time |
|-|-|-|
| 100,000 | 10 bytes | 0.04 s |
| 100,000 | 100 KB | 3.2 s |
| 50,000 | 500 KB | 9 s |
| 100,000 | 1 MB | 39 s |
| 200,000 | 2 MB | stopped after 200 s |

Each should take about 0.1 s or less. The ticket and rule 16 say that the time is in proportion to the map's
size, but doubling this map at least quadruples it. The 39 s case takes 0.05 s if the long key is put first,
and 0.03 s if the rule gives `row.N`. With a history, the undo is as slow as the call.

*Memory.* Put one key of 35 KB, such as a license's text in a table of translations, and then `line.0` to
`line.99999`. Give the map a history, and have the rule also turn the long key into `line.0`.

The step should take a few MB, since the keys come to 1 MB. Rule 13 says that it costs by what it changed,
and README.md that the call "holds a few copies of each key". The program took **3.4 GB**, against 28 MB
when that one key has 10 bytes. With 20,000 short keys it took 680 MB.

**2. A record's field that's a map or a set isn't always read and written as a `Map` or a `Set` is.**

README.md (Saving) says that JSON writes and reads a map as it does a `Map`, and rule 10 says so of saving.
These aren't among its exceptions. In each, the right answer is the one that a `Map` gave.
- With `data B is Json { m: OrderedMap<Text, Int> = OrderedMap.new() }`, loading `{"m":null}` should give
  an empty map. It fails with `"m": is null (to read that as empty, give the field an empty default, …)`,
  though the field has one. So does an `OrderedSet`. A file that loaded stops loading once its field's type
  is changed from `Map`.
- With `omits_defaults = true` on such a record's line, an empty map should be left out. It's saved as
  `"m":{}`.
- A field `rest: format.Flat<OrderedMap<Text, Int>>` should keep a document's other members. It doesn't
  build ("This can't be flattened"), though NOTES.md names only two kinds of type that are refused.

### Known gaps that could hurt a user, for the owner to decide

- **A history keeps a whole value for each `update`, so nested documents are as dear as snapshots.** With
  20,000 translations under the one key `en`, 500 steps that each changed one line took 1.6 GB. A limit
  doesn't help within a step: 20,000 pushes to one key's list, by `update_or_insert`, took 3 GB.
- **A stale or foreign cursor can silently remove the wrong entry.** I opened a cursor on `a` in an inner
  map, undid that step, and opened one on `c`. Then `remove_at` with the first removed `c`. The same happened
  after the outer map's `restore`, and after `map = snapshot` the old cursor was on `c` too. The right map's
  cursor, used on a union, removed one of the left map's entries.
- **Opening a cursor in an inner map counts as an edit.** The map is then modified, with nothing to redo.
- **README.md's way to give a loaded map a limit also marks it as saved.** After a `put` and then
  `draft.without_history().with_history(100)`, `is_modified()` was false. It's only safe before any edit.
- **A record's `casing` doesn't reach the records in its maps.** With `:camel`, the record's own field was
  saved as `myMap`, and one inside the map as `line_width`, with no error.
