import json
import ordered { OrderedMap, OrderedSet, Refusal }
import ./helpers { Stop, letters, spelled }

fn menu_to_nav(key: Str) -> Text {
  if key.strip_prefix("menu.") is some(rest) { "nav.{rest}" } else { key }
}

test "renamed entries keep their values and their places, and only they are counted" {
  var map = OrderedMap<Text, Int>.of_pairs([("menu.open", 1), ("title", 2), ("menu.quit", 3)])
  expect map.rename_keys(menu_to_nav) == 2
  expect json.encode(map) == `{"nav.open":1,"title":2,"nav.quit":3}`
  expect map.get("nav.quit") == 3 and not map.has("menu.quit")
}

test "the rule is called once for each entry, in the map's order" {
  var map = OrderedMap<Text, Int>.of_pairs([("b", 1), ("a", 2), ("c", 3)]), noted = ""
  map.move_to_front("c")
  changed = map.rename_keys(key => {
    noted.add(key)
    key.upper_ascii()
  })

  expect noted == "cba" and changed == 3 and map.pairs() == [("C", 3), ("B", 1), ("A", 2)]
}

test "the rule isn't called for an empty map" {
  var map = letters(""), noted = ""
  changed = map.rename_keys(key => {
    noted.add(key)
    key.upper_ascii()
  })

  expect noted == "" and changed == 0
}

test "a rule that fails changes nothing" {
  var map = OrderedMap<Text, Int>.of_pairs([("a", 1), ("b", 2), ("c", 3)])
  expect map.rename_keys(key => if key == "c" {
    fail Stop {}
  } else {
    key.upper_ascii()
  }) fails Stop {}

  expect map.pairs() == [("a", 1), ("b", 2), ("c", 3)]
}

test "an entry can take a key that another gives up, and its cursors stay with it" {
  var map = letters("abcd")
  cursors = map.keys().filter_map(key => map.cursor_at(key))
  (wanted, changed) = each(("bacd", 2), ("dbca", 2), ("bcda", 4), ("bcde", 4), ("zabc", 4))
  expect map.rename_keys(key => "{wanted.char_list()[key[0] - 'a']}") == changed
  expect spelled(map) == wanted and map.values() == [0, 1, 2, 3]
  expect map.keys().filter_map(key => map.get(key)) == [0, 1, 2, 3]
  expect cursors.filter_map(cursor => map.key_at(cursor)).join("") == wanted
}

test "two entries can't end up with one key, even if one of them has it already" {
  var map = letters(each("xaA", "xAa", "aAx")), calls = 0
  before = map.pairs()
  expect map.rename_keys(key => {
    calls += 1
    key.upper_ascii()
  }) fails Refusal.duplicate_key

  expect map.rename_keys(_ => "new") fails Refusal.duplicate_key
  expect map.pairs() == before and calls == 3
}

test "the rule's own failure comes ahead of a duplicate key, even if it's a Refusal" {
  var map = letters("abc")
  expect map.rename_keys(key => if key == "c" { fail Stop {} } else { "same" }) fails Stop {}
  expect map.rename_keys(key => if key == "c" {
    fail Refusal.missing_key
  } else {
    "same"
  }) fails :missing_key

  expect spelled(map) == "abc"
}

unique type Ticket { serial: Int }

test "renaming copies no value" {
  var tickets = OrderedMap<Int, Ticket>.new()
  for serial in 0..2 { _ = tickets.put(serial, Ticket { serial }) }
  expect tickets.rename_keys(key => 1 - key) == 2
  expect tickets.get(1)?.serial == 0 and tickets.get(0)?.serial == 1
}

test "a new key can borrow from the old one, or from other text" {
  line: Text = "menu.open title"
  other: Text = "heading"
  var map = OrderedMap<Str, Int>.of_pairs([(line[..9], 1), (line[10..], 2)])
  expect map.rename_keys(key => key.trim_prefix("menu.")) == 1
  expect map.rename_keys(key => if key == "title" { other[..] } else { key }) == 1
  expect map.keys() == ["open", "heading"]
}

test "a set's keys can be renamed by a rule" {
  var set = OrderedSet<Text>.of(["pear", "FIG", "kiwi"])
  expect set.rename_keys(key => key.upper_ascii()) == 2 and set.keys() == ["PEAR", "FIG", "KIWI"]
  expect set.rename_keys(key => key[1..2]) fails :duplicate_key
  expect set.rename_keys(key => if key == "KIWI" { fail Stop {} } else { "{key}S" }) fails Stop {}
  expect set.keys() == ["PEAR", "FIG", "KIWI"]
}
