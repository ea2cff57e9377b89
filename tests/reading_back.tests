// Checks that a text which saving gives is one that loads, whatever the bag's values are like.

import format
import json { Json, RawJson, Tree }
import lotbag { Bag, LotId, LotPart, ReceiptId, SaveRefusal }
import time { Date }
import ./editing { edited }

fn raw(text: Str) -> RawJson {
  RawJson.read_json(text) else panic("the test's text is JSON")
}

type Unread = Bag<Text, RawJson, Int>

test "a name that's repeated in unread JSON loads, but not one among the save's own members" {
  var bag = Unread.new()
  bag.add("flour", 10, raw("1"), arrived: 1)
  bag.add("eggs", 6, raw(`{"a":1,"a":2}`), arrived: 1)
  text = bag.save()

  loaded = Unread.load(text)
  expect loaded.lot(LotId(1))?.data.text() == `{"a":1,"a":2}`
  expect loaded.available("eggs", 1) == 6 and loaded.save() == text
  expect Unread.load(edited(text, `"held":6`, `"held":6,"held":6`)) fails :malformed(_)
}

data Open is Json { name: Text, rest: json.Unknown = json.Unknown.empty() }
data Closed is Json { name: Text }

test "a name that's repeated inside an unknown member loads, if the record keeps those" {
  data = `{"name":"x","more":{"a":1,"a":2}}`
  var bag = Bag<Text, Open, Int>.new()
  bag.add("eggs", 6, json.decode<Open>(data), arrived: 1)
  text = bag.save()

  expect Bag<Text, Open, Int>.load(text).save() == text
  expect Bag<Text, Open, Int>.load(edited(text, data, `{"name":"x","name":"y"}`)) fails :malformed(
    _
  )
  expect Bag<Text, Closed, Int>.load(text) fails :malformed(_)
  expect Bag<Text, Closed, Int>.load(edited(text, `,"a":2`, "")) fails :malformed(_)
}

test "an unknown member that itself comes twice is refused, though the record keeps those" {
  var bag = Bag<Text, Open, Int>.new()
  bag.add("eggs", 6, Open { name: "x" }, arrived: 1)
  text = edited(bag.save(), `{"name":"x"}`, `{"name":"x","more":1,"more":2}`)
  expect Bag<Text, Open, Int>.load(text) fails :malformed(_)
}

data Stored { name: Text, shelf: Int = 0 }

Stored is Json { skip shelf }

test "data is saved without what its own JSON leaves out" {
  var bag = Bag<Text, Stored, Int>.new()
  bag.add("eggs", 6, Stored { name: "x", shelf: 7 }, arrived: 1)
  text = bag.save()
  expect text.contains(`"data":{"name":"x"},`)
  expect Bag<Text, Stored, Int>.load(text).all_lots()[0].data == Stored { name: "x", shelf: 0 }
  expect bag.all_lots()[0].data.shelf == 7
}

type Trees = Bag<Text, Tree, Int>

fn lists(depth: Int) -> Tree {
  var tree = Tree.list([])
  for _ in 1..depth { tree = :list([tree]) }
  tree
}

test "a tree that's too deep to load isn't saved" {
  var bag = Trees.new()
  bag.add("ore", 1, lists(100), arrived: 1)
  expect Trees.load(bag.save()).all_lots()[0].data == lists(100)

  bag.add("ore", 1, lists(101), arrived: 1)
  bag.add("ore", 1, lists(300), arrived: 1)
  expect bag.save() fails :unreadable_lot(1, :data)
  expect bag.all_lots().map(lot => lot.data) == [lists(100), lists(101), lists(300)]
}

// Returns whether a bag of these values is saved. If it is, the save has to give them all back.
fn is_saved<K: Key + Copy + Owned + Json, Data: Owned + Copy + Equal + Json, Time: Plain + Key + Ordered + Json>(
  key: K,
  data: Data,
  arrived: Time,
  expires: Time?,
  at: Time,
  note: Str = "",
) -> Bool {
  var bag = Bag<K, Data, Time>.new()
  id = bag.add(key, 1, data, arrived, expires)
  for quantity in [0, bag.available(key, at)] { bag.withdraw(key, quantity, at, note) }
  text = bag.save() catch _ { return false }

  loaded = Bag<K, Data, Time>.load(text)
  lot = loaded.lot(id) else panic("the lot was saved")
  expect lot.key == key and lot.data == data and lot.arrived == arrived and lot.expires == expires
  expect loaded.all_receipts() == bag.all_receipts() and loaded.save() == text
  true
}

test "any text and any moment is kept" (
  key: Text,
  data: Text?,
  at: Moment,
  end: Moment?,
  note: Text,
) {
  expect is_saved(key, data, at, end, at, note)
}

test "any number is kept" (key: Int?, data: Map<Int, u64>, at: Int, end: Int?) {
  expect is_saved(key, data, at, end, at)
}

data Recipe is Json { name: Text, parts: List<Recipe> }

test "any date and any record is kept" (key: (Text, Int), data: Recipe, at: Date, end: Date?) {
  expect is_saved(key, data, at, end, at)
}

fn is_saved_as_data<Data: Owned + Copy + Equal + Json>(data: Data) -> Bool {
  is_saved(0, data, 0, none, 0)
}

// Some of these are one name in two spellings, and some look like the JSON around them.
table Name  | written: Str {
  a         | `"a"`
  escaped_a | `"\u0061"`
  b         | `"b"`
  marks     | `"\":{\\"`
  high_half | `"\ud83d"`
  low_half  | `"\ude00"`
}

// One level of JSON, which goes around the levels before it.
type Layer = list | first_member(Name, Name) | last_member(Name, Name)

fn json_of(layers: [Layer]) -> Text {
  var text = "0"
  for layer in layers {
    text = match layer {
      :list => "[{text}]"
      :first_member(name, other) => "\{{name.written}:{text},{other.written}:1\}"
      :last_member(name, other) => "\{{other.written}:{name.written},{name.written}:{text}\}"
    }
  }

  text
}

data Parcel is Json { label: Tree, papers: Map<Text, RawJson> }

fn expect_saved_unread(text: Str) {
  expect is_saved_as_data(raw(text))
  expect is_saved_as_data(json.decode<Open>(`{"name":"x","more":` + text + "\}"))
  expect is_saved_as_data([Parcel { label: lists(2), papers: Map.of_pairs([("a", raw(text))]) }])
}

test "any JSON that's kept unread is saved, and loads as it was" (layers: List<Layer>) {
  expect_saved_unread(json_of(layers))
}

test "JSON that's kept unread may have any depth" {
  depth = each(100, 101, 257, 9_997, 9_998, 10_000, 10_001)
  inside = each("0", `{"a":1,"a":2}`)
  expect_saved_unread("[".repeat(depth) + inside + "]".repeat(depth))
}

test "a tree is saved just when it's no more than 100 levels deep" {
  depth = each(1..300)
  expect is_saved_as_data(lists(depth)) == (depth <= 100)
  expect is_saved_as_data(Parcel { label: lists(depth), papers: Map() }) == (depth <= 100)
}

// Its text reads back as another value if it has a space at an end, and not at all if it's blank.
data Code { letters: Text }

Code is Shown, FromText {
  fn text(self) -> Text { @letters }
  fn read(text: Str) -> Code? {
    if text.is_blank() { none } else { Code { letters: text.trim() } }
  }
}

test "a key or data that's written as its text is saved just when that reads back" (letters: Text) {
  code = Code { letters }
  reads_back = not letters.is_blank() and letters == letters.trim()
  expect is_saved(code, 0, 0, none, 0) == reads_back
  expect is_saved_as_data(code) == reads_back
}

type Bit = Int where 0 <= it <= 1

// Its JSON leaves out the hour.
data Tick { day: Bit, hour: Bit = 0 }

Tick is Ordered
Tick is Json { skip hour }

test "a key or a time is saved just when its JSON has all of it" (
  key: Tick,
  arrived: Tick,
  expires: Tick?,
  at: Tick,
) {
  hours = key.hour + arrived.hour + (expires?.hour else 0) + at.hour
  expect is_saved(key, 0, arrived, expires, at) == (hours == 0)
}

// Day 0 is written as null.
type Turn = distinct Int

Turn is Json {
  fn put_to(self, edit out: json.Out, depth: format.Levels) {
    Json.put_to(if Int(self) == 0 { none } else { some(Int(self)) }, edit out, depth)
  }

  fn get_from<I: format.Reader of json.In>(edit input: I, _: format.Levels) -> Turn? {
    Turn((try input.own(own => json.get<Int?>(edit own))) else 0)
  }
}

test "a time may be written as null, but not an expiry, which would load as none" (
  at: Bit,
  expires: Bit,
) {
  expect is_saved(0, 0, Turn(at), Turn(expires), Turn(at)) == (expires != 0)
}

test "a bag that can't be saved because of an expiry is mended by a correction" {
  var bag = Bag<Text, (), Turn>.new()
  eggs = bag.add("eggs", 6, (), arrived: Turn(1), expires: Turn(0))
  expect bag.save() fails :unreadable_lot(0, :expiry)

  bag.correct_expiry(eggs, Turn(5))
  loaded = Bag<Text, (), Turn>.load(bag.save())
  expect loaded.available("eggs", Turn(4)) == 6 and loaded.available("eggs", Turn(5)) == 0
}

test "a refusal names the first lot that can't be read back, or else the first receipt" {
  good = Tick { day: 0 }
  bad = Tick { day: 0, hour: 1 }
  code = Code { letters: "A7" }
  var bag = Bag<Tick, Code, Tick>.new()
  bag.add(good, 1, code, good)
  for at in [good, bad, bad] { bag.withdraw(good, 0, at) }
  expect bag.save() fails :unreadable_receipt(1)

  part = each(LotPart.all)
  match part {
    :key => bag.add(bad, 0, code, good)
    :data => bag.add(good, 0, Code { letters: "" }, good)
    :arrival => bag.add(good, 0, code, bad)
    :expiry => bag.add(good, 0, code, good, expires: bad)
  }

  bag.add(bad, 1, code, bad)
  expect bag.save() fails SaveRefusal.unreadable_lot(LotId(1), part)
}

test "a refusal to save says what couldn't be read back" {
  expect "{SaveRefusal.unreadable_lot(LotId(1), :data)}"
    == "lot 1: its data couldn't be read back from a save"
  expect "{SaveRefusal.unreadable_receipt(ReceiptId(2))}"
    == "receipt 2: its time couldn't be read back from a save"
}

test "unread JSON is saved without its spacing, but an unknown member keeps its own" {
  var bag = Bag<Text, (RawJson, Open), Int>.new()
  spaced = "\{ \"a\": 1,\n\t\"a\": 2 \}"
  bag.add("eggs", 6, (raw(spaced), json.decode<Open>(`{"name":"x","more":` + spaced + "\}")), 1)
  text = bag.save()
  expect text.contains(`"data":[{"a":1,"a":2},{"name":"x","more":{ "a": 1,  "a": 2 }}]`)
  expect Bag<Text, (RawJson, Open), Int>.load(text).save() == text
}
