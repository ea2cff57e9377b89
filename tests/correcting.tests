// Checks what follows from correcting a lot's expiry.

import lotbag { Bag, Destination, LotId, Need, Portion, ReceiptId, Shortage }

type Eggs = Bag<Text, (), Int>

const lot_0 = LotId(0)
const lot_1 = LotId(1)
const lot_2 = LotId(2)

fn eggs_expiring(first: Int?, second: Int?, third: Int?) -> Eggs {
  var bag = Eggs.new()
  bag.add("eggs", 12, (), arrived: 1, expires: first)
  bag.add("eggs", 6, (), arrived: 2, expires: second)
  bag.add("eggs", 10, (), arrived: 3, expires: third)
  bag
}

fn eggs() -> Eggs { eggs_expiring(20, 6, none) }

fn by_expiry(bag: Eggs) -> List<Int> { bag.lots("eggs", :earliest_expiry).map(lot => Int(lot.id)) }

test "an expired lot that's given a later expiry can be used again, in its new place" {
  var bag = eggs()
  expect bag.available("eggs", 6) == 22 and by_expiry(bag) == [1, 0, 2]
  expect bag.correct_expiry(lot_1, 26) == 6
  expect bag.available("eggs", 6) == 28 and by_expiry(bag) == [0, 1, 2]

  preview = bag.preview([Need { key: "eggs", quantity: 14, order: :earliest_expiry }], now: 7)
  lines = bag.withdraw("eggs", 14, now: 7, order: :earliest_expiry).lines
  expect lines.map(line => (line.lot, Int(line.taken))) == [(lot_0, 12), (lot_1, 2)]
  expect lines == preview
}

test "a lot that had no expiry can be given one" {
  var bag = eggs()
  expect bag.correct_expiry(lot_2, 4) is none
  expect bag.available("eggs", 3) == 28 and bag.available("eggs", 4) == 18
  expect bag.withdraw("eggs", 19, now: 4) fails :not_enough(Shortage { available: 18, .. })
  expect bag.discard_expired(4) == [Portion { lot: lot_2, units: 10 }]
}

test "a corrected lot that ties goes by its arrival, and one with no expiry is never discarded" {
  var bag = eggs()
  bag.correct_expiry(lot_0, 6)
  expect by_expiry(bag) == [0, 1, 2]

  bag.correct_expiry(lot_1, none)
  expect bag.discard_expired(100) == [Portion { lot: lot_0, units: 12 }]
  expect bag.available("eggs", 100) == 16
}

test "an empty lot can be corrected, and units that come back have the new expiry" {
  var bag = eggs()
  receipt = bag.withdraw("eggs", 6, now: 3, order: :earliest_expiry).id
  bag.correct_expiry(lot_1, 10)
  expect by_expiry(bag) == [0, 2]

  bag.give_back(receipt, "eggs", 4)
  expect bag.available("eggs", 9) == 26 and bag.available("eggs", 10) == 22
  counts = (try bag.lot(lot_1)).counts
  expect counts.received == 6 and counts.held == 4 and counts.withdrawn == 2
  expect (try bag.destinations(lot_1))
    == [Destination { receipt: ReceiptId(0), at: 3, note: "", taken: 6, returned: 4 }]
}

test "discarded units stay discarded, whatever the new expiry" {
  var bag = eggs()
  bag.discard(lot_1, 2)
  expect bag.available("eggs", 8) == 22
  bag.correct_expiry(lot_1, 12)
  expect bag.available("eggs", 8) == 26
  expect bag.discard_expired(8).is_empty()
  expect bag.discard_expired(12) == [Portion { lot: lot_1, units: 4 }]

  expect bag.correct_expiry(lot_1, 30) == 12
  counts = (try bag.lot(lot_1)).counts
  expect counts.held == 0 and counts.discarded == 6 and bag.available("eggs", 12) == 22
}

test "an unknown lot is refused, and the expiry that a lot already has changes nothing" {
  var bag = eggs()
  expect bag.correct_expiry(LotId(3), 9) fails :unknown_lot(3)
  expect bag.correct_expiry(LotId(-1), none) fails :unknown_lot(-1)
  expect bag.correct_expiry(lot_0, 20) == 20
  expect bag.save() == eggs().save()
}

test "a corrected bag is saved as if its lots had been added that way" {
  var bag = eggs()
  bag.correct_expiry(lot_0, none)
  bag.correct_expiry(lot_2, 15)
  expect bag.save() == eggs_expiring(none, 6, 15).save()

  loaded = Eggs.load(bag.save())
  expect loaded.available("eggs", 14) == 22 and loaded.available("eggs", 15) == 12
}

// Otherwise the receipt would show units of an expired lot, and the save wouldn't load.
test "an expiry has to be after a withdrawal from its lot, even one that was returned" {
  var bag = eggs()
  receipt = bag.withdraw("eggs", 1, now: 5).id
  if each(false, true) { bag.give_back_all(receipt) }
  before = bag.save()
  expect bag.correct_expiry(lot_0, each(Int.min_value(), 4, 5)) fails :expiry_too_early(0, 0)
  expect bag.save() == before and bag.available("eggs", 5) == bag.counts("eggs").held

  expect bag.correct_expiry(lot_0, 6) == 20
  expect Eggs.load(bag.save()).available("eggs", 6) == 10
}

test "the refusal names the first receipt with the latest time, in whatever order they came" {
  var bag = eggs()
  for day in [4, 9, 9, 2] { bag.withdraw("eggs", 1, now: day) }
  expect bag.correct_expiry(lot_0, each(1, 3, 9)) fails :expiry_too_early(0, 1)
  expect bag.correct_expiry(lot_0, 10) == 20
}

test "neither its arrival nor another lot's withdrawal limits a lot's expiry" {
  var bag = eggs()
  bag.withdraw("eggs", 1, now: 5)
  bag.withdraw("eggs", 0, now: 5, choice: :only([lot_1]))
  expect bag.correct_expiry(lot_1, Int.min_value()) == 6
  expect Eggs.load(bag.save()).available("eggs", 0) == 21
}

test "a lot's latest receipt is still known after loading, and gives way only to a later one" {
  var bag = Eggs.new()
  bag.add("eggs", 10, (), arrived: 1)
  for day in [9, 4] { bag.withdraw("eggs", 1, now: day) }
  bag = Eggs.load(bag.save())
  bag.withdraw("eggs", 1, now: 9)
  expect bag.correct_expiry(lot_0, 9) fails :expiry_too_early(0, 0)

  bag.withdraw("eggs", 1, now: 12)
  expect bag.correct_expiry(lot_0, 10) fails :expiry_too_early(0, 3)
  expect bag.correct_expiry(lot_0, 13) is none
}

test "a loaded bag refuses, chooses and discards by a corrected expiry" {
  var bag = Bag<Text, (), Int>.new()
  bag.add("milk", 2, (), arrived: 1, expires: 8)
  bag.add("eggs", 3, (), arrived: 1, expires: 2)
  bag.add("milk", 4, (), arrived: 2, expires: 9)
  bag.add("tea", 5, (), arrived: 1, expires: 10)
  bag.correct_expiry(lot_2, 5)
  bag = Bag<Text, (), Int>.load(bag.save())

  expect bag.withdraw("milk", 1, now: 9) fails :not_enough(Shortage { available: 0, .. })
  lines = bag.withdraw("milk", 1, now: 4, order: :earliest_expiry).lines
  expect lines.map(line => line.lot) == [lot_2]
  expect bag.discard_expired(9).map(portion => (portion.lot, Int(portion.units)))
    == [(lot_2, 3), (lot_0, 2), (lot_1, 3)]
}
