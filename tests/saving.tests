// Checks the text that a bag is saved as.

import json { Json }
import lotbag { Bag }
import time { Date }
import ./kitchen { Pantry, kitchen, kitchen_text }

test "a save has every lot and every receipt, in a fixed form" {
  expect kitchen().save() == kitchen_text
}

test "a save has even the empty lots and receipts" {
  var pantry = Pantry.new()
  expect pantry.save() == `{"version":1,"lots":[],"receipts":[]}`

  pantry.add("salt", 0, "", arrived: 1)
  pantry.withdraw("salt", 0, now: 2)
  expect pantry.save()
    == `{"version":1,"lots":[{"id":0,"key":"salt","data":"","arrived":1,`
      + `"received":0,"held":0,"withdrawn":0,"discarded":0}],`
      + `"receipts":[{"id":0,"at":2,"note":"","lines":[]}]}`
}

fn save_of_one<K: Key + Copy + Owned + Json, Data: Owned + Json, Time: Plain + Key + Ordered + Json>(
  key: K,
  take data: Data,
  arrived: Time,
) -> Text {
  var bag = Bag<K, Data, Time>.new()
  bag.add(key, 1, data, arrived)
  bag.save()
}

test "keys, data and times are written as their own JSON" {
  expect save_of_one(7, (), Moment.epoch())
    .contains(`"key":7,"data":[],"arrived":"1970-01-01T00:00:00.000Z",`)
  expect save_of_one((4, 12), 0.5, try Date.of(2027, 3, 1))
    .contains(`"key":[4,12],"data":0.5,"arrived":"2027-03-01",`)
}

test "a key or data that's none isn't left out" {
  expect save_of_one<Text?, Int?, Int>(none, none, 1).contains(`"key":null,"data":null,`)
}

unique type Deed { number: Text }

Deed is Shown, FromText {
  fn text(self) -> Text { @number }
  fn read(text: Str) -> Deed? { Deed { number: text } }
}

test "data needn't be copyable to be saved and loaded" {
  text = save_of_one(0, Deed { number: "A7" }, 1)
  expect text.contains(`"data":"A7",`)
  expect Bag<Int, Deed, Int>.load(text).all_lots()[0].data.number == "A7"
}

data Crate is Json { inside: List<Crate> }

fn nested(depth: Int) -> Crate {
  var crate = Crate { inside: [] }
  for _ in 0..depth { crate = Crate { inside: [crate] } }
  crate
}

test "data may contain itself, but isn't saved if it's too deep to be read back" {
  expect save_of_one(0, nested(1), 1).contains(`"data":{"inside":[{"inside":[]}]},`)
  expect save_of_one(0, nested(300), 1) fails :unreadable_lot(0, :data)
}
