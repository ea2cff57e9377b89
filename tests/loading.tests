// Checks what a loaded bag holds, and what a caller is told of a text that's refused.

import lotbag { Bag, Destination, Excess, LoadRefusal, LotId, Portion, ReceiptId }
import time
import ./editing { edited }
import ./kitchen { Pantry, kitchen_text }

const most = Int.max_value()

test "a loaded bag carries on where the saved one stopped" {
  var pantry = Pantry.load(kitchen_text)
  cake = ReceiptId(0)
  brook = LotId(2)
  expect pantry.save() == kitchen_text
  expect pantry.keys() == ["flour", "eggs"]
  expect pantry.available("eggs", 5) == 13 and pantry.available("eggs", 6) == 12
  expect try pantry.destinations(brook)
    == [Destination { receipt: cake, at: 3, note: "cake", taken: 6, returned: 1 }]

  expect pantry.give_back(cake, "eggs", 6) fails :exceeds_receipt(Excess { quantity: 6, limit: 5 })
  expect pantry.give_back(cake, "eggs", 5) == [Portion { lot: brook, units: 5 }]
  expect pantry.discard_expired(6) == [Portion { lot: brook, units: 6 }]
  expect pantry.add("salt", 1, "", arrived: 7) == LotId(3)
  expect pantry.withdraw("salt", 1, now: 7).id == ReceiptId(1)
}

test "empty lots and receipts keep their ids" {
  var pantry = Pantry.load(`{"version":1,"lots":[],"receipts":[]}`)
  expect pantry.all_lots().is_empty() and pantry.all_receipts().is_empty()

  pantry.add("salt", 0, "", arrived: 1)
  pantry.withdraw("salt", 0, now: 1)
  pantry = Pantry.load(pantry.save())
  expect pantry.keys() == ["salt"] and pantry.receipt(ReceiptId(0))?.lines.size == 0
  expect pantry.add("salt", 1, "", arrived: 1) == LotId(1)
  expect pantry.withdraw("salt", 1, now: 1).id == ReceiptId(1)
}

test "the largest lot loads, though its receipts took more in all than fits in an Int" {
  var mine = Pantry.new()
  ore = mine.add("ore", most, "", arrived: 5, expires: 9)
  for day in [8, 2, 7] { mine.give_back_all(mine.withdraw("ore", most, day).id) }
  mine.discard(ore, most)
  expect mine.add("ore", 1, "", arrived: 5) fails :too_many_units("ore")

  mine = Pantry.load(mine.save())
  expect mine.counts("ore").discarded == most and mine.counts("ore").held == 0
  expect (try mine.destinations(ore)).map(to => (to.at, to.taken, to.returned))
    == [(8, most, most), (2, most, most), (7, most, most)]
  expect mine.add("ore", 1, "", arrived: 5) fails :too_many_units("ore")
}

test "moments keep their microseconds, and notes their every character" {
  expiry = try time.parse("2023-11-14T22:13:20.123456Z")
  note = "a \"café\"\norder"
  var bag = Bag<Text>.new()
  bag.add("milk", 2, (), arrived: Moment.epoch(), expires: expiry)
  bag.withdraw("milk", 1, expiry - 1us, note)

  loaded = Bag<Text>.load(bag.save())
  expect loaded.receipt(ReceiptId(0))?.note == note
  expect loaded.available("milk", expiry - 1us) == 1 and loaded.available("milk", expiry) == 0
}

fn expect_refused(text: Str, refusal: LoadRefusal, rule: Int, message: Str) {
  expect Pantry.load(text) fails refusal
  expect refusal.rule() == rule and "{refusal}" == message
}

test "a refusal names the lot at fault, and what's wrong with it" {
  expect_refused(
    edited(kitchen_text, `"id":1`, `"id":7`),
    :bad_lot(1, :wrong_id),
    3,
    "lot 1: its id isn't its place in the list",
  )
  expect_refused(
    edited(kitchen_text, `"held":12`, `"held":13`),
    :bad_lot(1, :unbalanced_counts),
    4,
    "lot 1: its held, withdrawn and discarded don't add up to its received",
  )
  expect_refused(
    edited(
      kitchen_text,
      `"received":12,"held":12`,
      `"received":9223372036854775807,"held":9223372036854775807`,
    ),
    :bad_lot(2, :too_many_units),
    4,
    "lot 2: the units received of its key would no longer fit in an Int",
  )
  expect_refused(
    Text(kitchen_text.cut_text(`"receipts":`).0) + `"receipts":[]}`,
    :bad_lot(0, :withdrawn_misstated),
    8,
    "lot 0: its withdrawn units aren't those still out on the receipts",
  )
}

test "a refusal names the receipt at fault, and what's wrong with it" {
  expect_refused(
    edited(kitchen_text, `"id":0,"at"`, `"id":4,"at"`),
    :wrong_receipt_id(0),
    3,
    "receipt 0: its id isn't its place in the list",
  )
  expect_refused(
    edited(kitchen_text, `"lot":0`, `"lot":3`),
    :bad_line(0, 2, :unknown_lot),
    5,
    "receipt 0, line 2: there's no such lot",
  )
  expect_refused(
    edited(kitchen_text, `"returned":2`, `"returned":3`),
    :bad_line(0, 1, :returned_out_of_range),
    5,
    "receipt 0, line 1: it has returned less than 0, or more than it took",
  )
  expect_refused(
    edited(kitchen_text, `"need":1`, `"need":0`),
    :bad_line(0, 2, :need_of_two_keys),
    6,
    "receipt 0, line 2: its need has lots of two keys",
  )
  expect_refused(
    edited(kitchen_text, `"taken":2,"returned":2`, `"taken":13,"returned":13`),
    :bad_line(0, 1, :more_than_received),
    7,
    "receipt 0, line 1: the receipt takes more from the lot than the lot received",
  )
  expect_refused(
    edited(kitchen_text, `"at":3`, `"at":6`),
    :bad_line(0, 0, :expired_lot),
    7,
    "receipt 0, line 0: the lot had expired at the receipt's time",
  )
  expect Pantry.load(edited(kitchen_text, `"at":3`, `"at":5`)).all_receipts()[0].at == 5
}

test "a text of another form or version is refused" {
  text: Text =
    each("", kitchen_text[..kitchen_text.size - 1], kitchen_text.replace("expires", "expiry"))
  expect Pantry.load(text) fails :malformed(_)
  expect_refused(
    `{"version":1}`,
    :malformed(`"lots": is needed`),
    1,
    `this isn't a saved bag: "lots": is needed`,
  )
  expect_refused(
    `{"version":2,"shelves":[]}`,
    :unknown_version("2"),
    2,
    "the save's version is 2, and only 1 can be loaded",
  )
}
