// The records inside a map are saved with their versions wherever those inside a Map would be.
// test/upgrades.sh has the cases that each need a program of their own.

import bytes { Bytes }
import json { Json }
import ordered { OrderedMap, UndoableMap }
import ./saving { expect_saved_as_a_map }

data NoteV1 is Json, Bytes { text: Text }
data Note { title: Text }
data Folder { notes: OrderedMap<Text, Note>, folders: OrderedMap<Text, Folder> }

Note is Json, Bytes {
  version = 2
  is_saved = true
  fn upgrade(take old: NoteV1) -> Note { Note { title: old.text } }
}

Folder is Json, Bytes { is_saved = true }

// Without its version, a Note would be read back as a NoteV1.
test "a map of saved records is written with their versions" {
  note = Note { title: "a" }
  notes = OrderedMap<Text, Note>.of_pairs([("n", note)])
  expect json.encode(notes) == `{"n":{"stet_version":2,"title":"a"}}`
  expect json.decode<OrderedMap<Text, Note>>(`{"n":{"text":"a"}}`) == notes
  expect_saved_as_a_map(notes)
  expect_saved_as_a_map(OrderedMap<Note, Int>.of_pairs([(note, 1)]))
  expect_saved_as_a_map(OrderedMap<Text, List<Note>>.of_pairs([("l", [note])]))
  expect_saved_as_a_map(OrderedMap<Text, OrderedMap<Text, Note>>.of_pairs([("m", notes)]))

  folders = OrderedMap<Text, Folder>.of_pairs([("f", Folder { notes, folders: OrderedMap.new() })])
  expect json.encode_deep(folders) == `{"f":{"notes":` + json.encode(notes) + `,"folders":{}}}`
}

data MemoV1 is Json, Bytes { text: Text }
data Memo { title: Text }
data BoardV1 is Bytes { memos: Map<Text, MemoV1> }
data Board { memos: OrderedMap<Text, Memo> }
data Message is Json { memos: OrderedMap<Text, Memo> }

Memo is Json, Bytes {
  version = 2
  fn upgrade(take old: MemoV1) -> Memo { Memo { title: old.text } }
}

Board is Json, Bytes { is_saved = true }

test "a record that isn't itself saved has its version only inside a document that is" {
  memos = OrderedMap<Text, Memo>.of_pairs([("m", Memo { title: "a" })])
  old_board = BoardV1 { memos: Map.of_pairs([("m", MemoV1 { text: "a" })]) }
  expect bytes.try_decode<Board>(bytes.encode(old_board)) == Board { memos }
  expect bytes.try_decode<Board>(bytes.encode(Board { memos })) == Board { memos }
  expect json.encode(Board { memos }) == `{"memos":{"m":{"stet_version":2,"title":"a"}}}`

  sent = `{"memos":{"m":{"title":"a"}}}`
  expect json.encode(Message { memos }) == sent and json.decode<Message>(sent).memos == memos
  expect_saved_as_a_map(memos)
}

test "a map with a history keeps its records' versions inside another map" {
  notes = OrderedMap<Text, Note>.of_pairs([("n", Note { title: "a" })]).with_history(1)
  expect_saved_as_a_map(OrderedMap<Text, UndoableMap<Text, Note>>.of_pairs([("m", notes)]))
}
