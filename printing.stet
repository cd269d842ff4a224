// Printing, which shows the entries in their order, and leaves out the cursors and any history.

part of ordered

OrderedMap<K: Key + Shown, V: Shown> is Shown {
  fn text(self) -> Text {
    braced(@iter().map(entry => "{as_item(entry.key)}: {as_item(entry.value)}"))
  }
}

OrderedSet<K: Key + Shown> is Shown {
  fn text(self) -> Text { braced(@iter().map(key => as_item(key))) }
}

UndoableMap<K: Key + Copy + Shown, V: Copy + Shown> is Shown {
  fn text(self) -> Text { "{@map}" }
}

// Prints a value as any of std's collections prints its items, which quotes and escapes text.
fn as_item<T: Shown>(item: read T) -> Text { "{[item]}".trim_prefix("[").trim_suffix("]") }

fn braced(items: [Text]) -> Text { "\{" + items.join(", ") + "}" }
