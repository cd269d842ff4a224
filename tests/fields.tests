// The limits on a map or a set as a record's field, and README.md's way round them.

import format { Flat }
import json { Json }
import ordered { OrderedMap, OrderedSet, UndoableMap }

data Direct {
  m: OrderedMap<Text, Int> = OrderedMap.new(),
  s: OrderedSet<Text> = OrderedSet.new(),
  h: UndoableMap<Text, Int> = OrderedMap<Text, Int>.new().with_history(100),
}

Direct is Json { omits_defaults = true }

test "a field that's a map or a set may be missing, but can't be null, and is always saved" {
  expect json.encode(json.decode<Direct>(`{}`)) == `{"m":{},"s":[],"h":{}}`
  expect json.try_decode<Direct>(each(`{"m":null}`, `{"s":null}`, `{"h":null}`)) is none
}

data Page { m: OrderedMap<Text, Int>, s: OrderedSet<Text>, rest: UndoableMap<Text, Int> }
data PageFile { m: Map<Text, Int> = Map(), s: Set<Text> = Set(), rest: Flat<Map<Text, Int>> }

PageFile is Json { omits_defaults = true }

Page is StandIn {
  fn stand_in(self) -> PageFile {
    PageFile { m: @m.stand_in(), s: @s.stand_in(), rest: Flat(@rest.map.stand_in()) }
  }

  fn from_stand_in(take file: PageFile) -> Page? {
    Page {
      m: try OrderedMap.from_stand_in(file.m),
      s: try OrderedSet.from_stand_in(file.s),
      rest: (try OrderedMap<Text, Int>.from_stand_in(file.rest.value)).with_history(100),
    }
  }
}

test "through a stand-in, null loads as empty, and an empty default is left out" {
  var page = json.decode<Page>(`{"m":null,"s":null}`)
  expect page.m.is_empty() and page.s.is_empty() and json.encode(page) == `{}`
  page.m.put("a", 2)
  page.m.insert_before("a", "z", 1)
  expect json.encode(page) == `{"m":{"z":1,"a":2}}`
}

test "through a stand-in, a flattened map with a history keeps the other members in order" {
  written = `{"m":{"y":3,"b":4},"s":["x","c"],"z":1,"a":2}`
  var page = json.decode<Page>(written)
  expect not page.rest.is_modified()
  page.rest.move_to_front("a")
  expect json.encode(page).ends_with(`"a":2,"z":1}`)
  expect page.rest.undo() and json.encode(page) == written
  expect json.encode(json.decode<Page>(`{"m":null,"z":1,"a":2}`)) == `{"z":1,"a":2}`
}

// The same way round, for records with other lines and fields.

data Both { m: OrderedMap<Text, Int>, s: OrderedSet<Text> }
data BothFile is Json { m: Map<Text, Int> = Map(), s: Set<Text> = Set() }

Both is StandIn {
  fn stand_in(self) -> BothFile { BothFile { m: @m.stand_in(), s: @s.stand_in() } }

  fn from_stand_in(take file: BothFile) -> Both? {
    Both { m: try OrderedMap.from_stand_in(file.m), s: try OrderedSet.from_stand_in(file.s) }
  }
}

test "a stand-in that keeps its defaults saves a null as empty" {
  expect json.encode(json.decode<Both>(`{"m":null,"s":null}`)) == `{"m":{},"s":[]}`
}

data Needed is Json { m: OrderedMap<Text, Int> }
data Filled is Json { m: OrderedMap<Text, Int> = OrderedMap.of_pairs([("a", 1)]) }

test "null is refused for a map with no default, or one that isn't empty" {
  expect json.try_decode<Needed>(`{"m":null}`) is none
  expect json.try_decode<Filled>(`{"m":null}`) is none
}

data Named { name: Text, rest: OrderedMap<Text, Int> }
data NamedFile is Json { name: Text, rest: Flat<Map<Text, Int>> }

Named is StandIn {
  fn stand_in(self) -> NamedFile { NamedFile { name: @name, rest: Flat(@rest.stand_in()) } }

  fn from_stand_in(take file: NamedFile) -> Named? {
    Named { name: file.name, rest: try OrderedMap.from_stand_in(file.rest.value) }
  }
}

test "through a stand-in, a flattened map keeps the other members in order" {
  written = `{"name":"n","z":1,"a":2}`
  named = json.decode<Named>(written)
  expect named.rest.pairs() == [("z", 1), ("a", 2)] and json.encode(named) == written
}
