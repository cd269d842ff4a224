// README.md's way to load and save any JSON, with each object as an OrderedMap.

import format { Coded, Kind, Levels, Reader }
import json { Json }
import ordered { OrderedMap }
import sim

type Value =
  | null
  | boolean(Bool)
  | number(json.Number)
  | text(Text)
  | list(List<Value>)
  | object(OrderedMap<Text, Value>)

Value is Json {
  null = :any

  fn features() -> format.Features { format.Features { nests: true } }

  fn put_to(self, edit out: json.Out, depth: Levels) {
    if depth == 0 { return out.too_far() }
    match self {
      :null => out.put_null()
      :boolean(flag) => write(flag, edit out, depth - 1)
      :number(number) => write(number, edit out, depth - 1)
      :text(text) => write(text, edit out, depth - 1)
      :list(items) => write(items, edit out, depth - 1)
      :object(map) => write(map, edit out, depth - 1)
    }
  }

  fn get_from<I: Reader of json.In>(edit input: I, depth: Levels) -> Value? {
    if depth == 0 {
      input.unfit(:too_deep)
      return none
    }

    if input.is_null() { return Value.null }
    match Kind.all[try input.case_by_kind([0, 1, 2, 3, 4], Kind.all)] {
      :boolean => :boolean(try load<Bool, I>(edit input, depth - 1))
      :number => :number(try load<json.Number, I>(edit input, depth - 1))
      :string => :text(try load<Text, I>(edit input, depth - 1))
      :list => :list(try load<List<Value>, I>(edit input, depth - 1))
      :map => :object(try load<OrderedMap<Text, Value>, I>(edit input, depth - 1))
    }
  }
}

fn write<T: Json>(value: T, edit out: json.Out, depth: Levels) { value.put_to(edit out, depth) }

fn load<T: Json, I: Reader of json.In>(edit input: I, depth: Levels) -> T? {
  T.get_from(edit input, depth)
}

fn resaved(written: Str) -> Text { json.encode_deep(json.decode<Value>(written)) }

test "each object is a map that can be edited, and the document saves as it was written" {
  written = `{"z":1,"a":{"y":"t","b":[1,{"q":2,"c":3}]}}`
  var document = json.decode<Value>(written)
  expect json.encode_deep(document) == written

  :object(outer) = edit document else panic("it's an object")
  :object(middle) = edit try outer.get("a") else panic("it's an object")
  :list(items) = edit try middle.get("b") else panic("it's a list")
  :object(inner) = edit items[1] else panic("it's an object")
  inner.move_to_front("c")
  middle.rename("y", "x")
  outer.insert_after("z", "n", :null)
  expect json.encode_deep(document) == `{"z":1,"n":null,"a":{"x":"t","b":[1,{"c":3,"q":2}]}}`
}

test "every kind of value is saved as it was written, and no number is rounded" {
  written = each("null", "true", `"7"`, `"a\"b"`, "[]", "\{}", "-0.10", "1e400", "9007199254740993")
  expect resaved(written) == written
  nested = `{"b":[` + written + `],"a":` + written + "}"
  expect resaved(nested) == nested
}

data Reply is Json { body: Value? }

test "a record's field tells a null from a value that's left out" {
  written = each("\{}", `{"body":null}`, `{"body":{"b":1,"a":[]}}`)
  expect json.encode_deep(json.decode<Reply>(written)) == written
}

test "bad JSON and a repeated key are refused" {
  expect json.try_decode<Value>(each("", "[1,", "nul", `{"a":}`, `[{"a":1,"a":2}]`)) is none
}

test "a document that's too deep is refused, and doesn't overflow the stack" {
  (opening, closing) = each(("[", "]"), (`{"a":`, "}"))
  deepest = opening.repeat(255) + "1" + closing.repeat(255)
  expect resaved(deepest) == deepest
  depth = each(256, 100_000)
  expect json.try_decode<Value>(opening.repeat(depth) + "1" + closing.repeat(depth)) is none
  expect json.encode_deep(Value.list([json.decode<Value>(deepest)])) fails _
}

// How many bytes it takes to load a document, and to save it again.
fn costs(written: Str) -> (Int, Int) {
  var document = Value.null, saved = ""
  loading = sim.bytes_allocated(() => { document = json.decode<Value>(written) })
  saving = sim.bytes_allocated(() => { saved = json.encode_deep(document) })
  expect saved == written
  (loading, saving)
}

test "a large object costs no more to load or save inside 50 others" {
  innermost = "\{" + List.filled_by(100_000, n => "\"{n}\":{n}").join(",") + "}"
  (opening, closing) = each((`{"inner":`, "}"), (`{"inner":[`, "]}"))
  (alone, deep) = (costs(innermost), costs(opening.repeat(50) + innermost + closing.repeat(50)))
  expect deep.0 <= 2 * alone.0 and deep.1 <= 2 * alone.1
}
