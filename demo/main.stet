// Loads a settings file, edits it as an editor would, and saves it in its author's order.

import json
import ordered { Cursor, OrderedMap }

type Settings = OrderedMap<Text, Text>

const file = `{"name":"atlas","colour":"teal","legacy":"yes","port":"8080"}`
const overrides = `{"tls":"on","port":"443","log":"quiet"}`

// Prints the keys, with brackets around the selected one.
fn show(action: Str, settings: Settings, selection: Cursor) {
  selected = settings.key_at(selection)
  keys = settings.keys().map(key => if key == selected { "[{key}]" } else { key })
  Console.print("{action.pad_end(8)}{keys.join(" ")}")
}

fn main() {
  var settings = json.decode<Settings>(file)
  selection = settings.cursor_at_start()
  settings.advance(selection)
  show("load", settings, selection)

  settings.rename("colour", "color")
  show("rename", settings, selection)

  settings.insert_before("port", "host", "example.org")
  show("insert", settings, selection)

  settings.remove("color")
  settings.remove("legacy")
  show("remove", settings, selection)

  settings.move_to_front("host")
  show("move", settings, selection)

  settings = settings.union(json.decode<Settings>(overrides))
  show("union", settings, selection)

  settings.close(selection)
  Console.print(json.encode(settings))
}
