// Checks that a text which saving gives is one that loads, whatever the bag's values are like.

import json { Json, RawJson, Tree }
import lotbag { Bag, LotId }

fn raw(text: Str) -> RawJson {
  RawJson.read_json(text) else panic("the test's text is JSON")
}

fn edited(text: Str, before: Str, after: Str) -> Text {
  expect text.count(before) == 1
  text.replace(before, after)
}

type Unread = Bag<Text, RawJson, Int>

test "a name that's repeated in unread JSON loads, but not one among the save's own members" {
  var bag = Unread.new()
  bag.add("flour", 10, raw("1"), arrived: 1)
  bag.add("eggs", 6, raw(`{"a":1,"a":2}`), arrived: 1)
  text = bag.save()

  loaded = Unread.load(text)
  expect loaded.lot(LotId(1))?.data.text() == `{"a":1,"a":2}`
  expect loaded.available("eggs", 1) == 6 and loaded.save() == text
  expect Unread.load(edited(text, `"held":6`, `"held":6,"held":6`)) fails :malformed(_)
}

data Open is Json { name: Text, rest: json.Unknown = json.Unknown.empty() }
data Closed is Json { name: Text }

test "a name that's repeated inside an unknown member loads, if the record keeps those" {
  data = `{"name":"x","more":{"a":1,"a":2}}`
  var bag = Bag<Text, Open, Int>.new()
  bag.add("eggs", 6, json.decode<Open>(data), arrived: 1)
  text = bag.save()

  expect Bag<Text, Open, Int>.load(text).save() == text
  expect Bag<Text, Open, Int>.load(edited(text, data, `{"name":"x","name":"y"}`)) fails :malformed(
    _
  )
  expect Bag<Text, Closed, Int>.load(text) fails :malformed(_)
  expect Bag<Text, Closed, Int>.load(edited(text, `,"a":2`, "")) fails :malformed(_)
}

type Trees = Bag<Text, Tree, Int>

fn lists(depth: Int) -> Tree {
  var tree = Tree.list([])
  for _ in 1..depth { tree = :list([tree]) }
  tree
}

test "a tree that's too deep to load isn't saved" {
  var bag = Trees.new()
  bag.add("ore", 1, lists(100), arrived: 1)
  expect Trees.load(bag.save()).all_lots()[0].data == lists(100)

  bag.add("ore", 1, lists(101), arrived: 1)
  bag.add("ore", 1, lists(300), arrived: 1)
  text = bag.save() catch _ { return }
  expect Trees.load(text).all_lots().map(lot => lot.data) == [lists(100), lists(101), lists(300)]
}
