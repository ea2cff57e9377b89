// Most tests tell the time by a day's number, and keep a label as each lot's data.
type Pantry = Bag<Text, Text, Int>

// The units held, withdrawn and discarded.
fn split(counts: Counts) -> (Int, Int, Int) { (counts.held, counts.withdrawn, counts.discarded) }

test "a lot keeps its details, and counts toward its key" {
  var pantry = Pantry.new()
  rye = pantry.add("flour", 10, "rye", arrived: 1, expires: 9)
  pantry.add("salt", 3, "sea", arrived: 1)
  pantry.add("flour", 5, "wheat", arrived: 2)

  lot = try pantry.lot(rye)
  expect lot.key == "flour" and lot.data == "rye" and lot.arrived == 1 and lot.expires == 9
  expect lot.counts.received == 10 and split(lot.counts) == (10, 0, 0)
  expect split(pantry.counts("flour")) == (15, 0, 0) and pantry.counts("sugar").received == 0
  expect pantry.keys() == ["flour", "salt"] and pantry.all_lots().size == 3
  expect pantry.lot(LotId(3)) is none and pantry.lot(LotId(-1)) is none
}

test "a lot is expired from the very time of its expiry" {
  var pantry = Pantry.new()
  milk = pantry.add("milk", 1, "", arrived: 1, expires: 9)
  salt = pantry.add("salt", 1, "", arrived: 1)
  expect not (try pantry.lot(milk)).is_expired(8) and (try pantry.lot(milk)).is_expired(9)
  expect not (try pantry.lot(salt)).is_expired(Int.max_value())
}

test "a quantity that's negative, or too large to count, adds nothing" {
  var pantry = Pantry.new()
  expect pantry.add("salt", -1, "", arrived: 1) fails :negative_quantity(-1)
  expect pantry.keys().is_empty()

  pantry.add("salt", Int.max_value() - 1, "", arrived: 1)
  expect pantry.add("salt", 2, "", arrived: 1) fails :too_many_units("salt")
  pantry.add("salt", 1, "", arrived: 1)
  pantry.add("sand", Int.max_value(), "", arrived: 1)
  expect pantry.all_lots().size == 3
}

test "the limit counts units that have left, too" {
  var pantry = Pantry.new()
  salt = pantry.add("salt", Int.max_value(), "", arrived: 1)
  if each(true, false) { pantry.withdraw("salt", 1, now: 1) } else { pantry.discard(salt, 1) }
  expect pantry.add("salt", 1, "", arrived: 1) fails :too_many_units("salt")
  expect pantry.all_lots().size == 1
}

test "a key is listed from its first lot on, even while it holds nothing" {
  var pantry = Pantry.new()
  pantry.add("salt", 2, "", arrived: 1)
  pantry.add("air", 0, "", arrived: 1)
  pantry.add("milk", 2, "", arrived: 1, expires: 2)
  pantry.withdraw("salt", 2, now: 1)
  pantry.withdraw("gold", 0, now: 1)
  pantry.discard_expired(2)
  expect pantry.keys() == ["salt", "air", "milk"]
}

// Four lots of milk, which were added in neither the order of their arrival nor of their expiry.
fn dairy() -> Pantry {
  var pantry = Pantry.new()
  pantry.add("milk", 4, "b", arrived: 2, expires: 10)
  pantry.add("milk", 3, "a", arrived: 1, expires: 20)
  pantry.add("milk", 2, "dried", arrived: 0)
  pantry.add("milk", 5, "c", arrived: 3, expires: 15)
  pantry
}

// Each line's lot by its label, with the units taken, as in "a:3 b:1".
fn items(pantry: Pantry, lines: [Line<Text>]) -> Text {
  lines.map(line => "{pantry.all_lots()[Int(line.lot)].data}:{line.taken}").join(" ")
}

test "the oldest lots go first, and the receipt itemizes them" {
  var pantry = dairy()
  receipt = pantry.withdraw("milk", 6, now: 5, note: "custard")
  expect items(pantry, receipt.lines) == "dried:2 a:3 b:1"
  expect receipt.at == 5 and receipt.note == "custard" and pantry.receipt(receipt.id) == receipt
  expect split(pantry.counts("milk")) == (8, 6, 0)
  expect pantry.lots("milk").map(lot => (copy lot.data, Int(lot.counts.held)))
    == [("b", 3), ("c", 5)]
}

test "by expiry, lots that never expire go last" {
  var pantry = dairy()
  receipt = pantry.withdraw("milk", 13, now: 5, order: :earliest_expiry)
  expect items(pantry, receipt.lines) == "b:4 c:5 a:3 dried:1"
}

test "ties go to the earlier arrival, and then to the lot that was added first" {
  var pantry = Pantry.new()
  pantry.add("egg", 1, "late", arrived: 2, expires: 9)
  pantry.add("egg", 1, "first", arrived: 1, expires: 9)
  pantry.add("egg", 1, "second", arrived: 1, expires: 9)
  receipt = pantry.withdraw("egg", 3, now: 2, order: each(Order.all))
  expect items(pantry, receipt.lines) == "first:1 second:1 late:1"
}

test "an expired lot is passed over, though it's still held" {
  var pantry = dairy()
  order = each(Order.all)
  expect pantry.available("milk", 9) == 14 and pantry.available("milk", 15) == 5
  expect pantry.withdraw("milk", 6, now: 15, order: order) fails :not_enough(Shortage {
    need: 0,
    key: "milk",
    wanted: 6,
    available: 5,
  })

  receipt = pantry.withdraw("milk", 5, now: 15, order: order)
  expect items(pantry, receipt.lines)
    == if order == :oldest { "dried:2 a:3" } else { "a:3 dried:2" }
  expect pantry.counts("milk").held == 9 and pantry.available("milk", 15) == 0
}

test "none of anything can be withdrawn, but not less" {
  var pantry = dairy()
  expect pantry.withdraw("gold", 0, now: 5).lines.is_empty()
  expect pantry.withdraw("gold", 1, now: 5) fails :not_enough(Shortage {
    need: 0,
    key: "gold",
    wanted: 1,
    available: 0,
  })

  expect pantry.withdraw("milk", -1, now: 5) fails :negative_quantity(-1)
  expect pantry.all_receipts().size == 1
}

test "a withdrawal across keys comes on one receipt, as its preview said" {
  var pantry = dairy()
  pantry.add("egg", 6, "brown", arrived: 1)
  needs: List<Need<Text>> = [
    Need { key: "egg", quantity: 2 },
    Need { key: "milk", quantity: 5, order: :earliest_expiry },
  ]

  preview = pantry.preview(needs, now: 5)
  receipt = pantry.withdraw_all(needs, now: 5)
  expect items(pantry, receipt.lines) == "brown:2 b:4 c:1" and receipt.lines == preview
  expect receipt.lines.map(line => line.need) == [0, 1, 1]
  expect pantry.counts("egg").held == 4 and pantry.counts("milk").held == 9
}

test "if one key is short, nothing is taken from any" {
  var pantry = dairy()
  pantry.add("egg", 1, "brown", arrived: 1)
  needs: List<Need<Text>> = [Need { key: "milk", quantity: 5 }, Need { key: "egg", quantity: 2 }]
  expect pantry.withdraw_all(needs, now: 5) fails :not_enough(Shortage {
    need: 1,
    key: "egg",
    wanted: 2,
    available: 1,
  })

  expect split(pantry.counts("milk")) == (14, 0, 0) and pantry.all_receipts().is_empty()
}

test "a refusal counts neither what has expired nor what the earlier needs take" {
  var purse = Pantry.new()
  purse.add("gold", 5, "", arrived: 1, expires: 4)
  purse.add("gold", 3, "", arrived: 2)
  purse.add("gold", 4, "", arrived: 3)
  first = Need<Text> { key: "gold", quantity: 2 }
  shortage = Shortage<Text> { need: 1, key: "gold", wanted: 6, available: 5 }
  expect purse.withdraw_all([first, Need { ..first, quantity: 6 }], now: 4) fails :not_enough(
    shortage
  )

  lines = purse.withdraw_all([first, Need { ..first, quantity: 5 }], now: 4).lines
  expect lines.map(line => (line.need, Int(line.lot), Int(line.taken)))
    == [(0, 1, 2), (1, 1, 1), (1, 2, 4)]
}

test "two needs of one key can't be given the same units" {
  var pantry = dairy()
  eight = Need<Text> { key: "milk", quantity: 8 }
  expect pantry.withdraw_all([eight, eight], now: 5) fails :not_enough(Shortage {
    need: 1,
    key: "milk",
    wanted: 8,
    available: 6,
  })

  receipt = pantry.withdraw_all([eight, Need { ..eight, quantity: 6 }], now: 5)
  expect items(pantry, receipt.lines) == "dried:2 a:3 b:3 b:1 c:5"
  expect pantry.lots("milk").is_empty()
}

test "a single lot is the first in order that has enough" {
  var pantry = dairy()
  oldest = pantry.withdraw("milk", 3, now: 5, single_lot: true)
  soonest = pantry.withdraw("milk", 2, now: 5, order: :earliest_expiry, single_lot: true)
  expect items(pantry, oldest.lines) == "a:3" and items(pantry, soonest.lines) == "b:2"
}

test "a need for a single lot is never split, or met from an expired one" {
  var pantry = dairy()
  expect pantry.withdraw("milk", 4, now: 15, single_lot: true) fails :no_lot_large_enough(Shortage {
    wanted: 4,
    available: 3,
    ..,
  })
}

test "needs are served as they're listed, so an earlier one can spoil a later one's single lot" {
  var pantry = Pantry.new()
  pantry.add("yarn", 5, "big", arrived: 1)
  pantry.add("yarn", 3, "small", arrived: 2)
  loose = Need<Text> { key: "yarn", quantity: 3 }
  matched = Need<Text> { key: "yarn", quantity: 5, single_lot: true }
  expect pantry.withdraw_all([loose, matched], now: 2) fails :no_lot_large_enough(_)
  expect items(pantry, pantry.preview([matched, loose], now: 2)) == "big:5 small:3"
}

// The ids of the lots of `dairy`.
const lot_b = LotId(0)
const lot_a = LotId(1)
const lot_c = LotId(3)

test "preferred lots go first, once each, and then the others in order" {
  var pantry = dairy()
  receipt = pantry.withdraw("milk", 13, now: 5, choice: :preferring([lot_c, lot_a, lot_c]))
  expect items(pantry, receipt.lines) == "c:5 a:3 dried:2 b:3"
}

test "after the preferred lots, the others go in the order that was asked for" {
  var pantry = dairy()
  receipt =
    pantry.withdraw("milk", 13, now: 5, order: :earliest_expiry, choice: :preferring([lot_c]))
  expect items(pantry, receipt.lines) == "c:5 b:4 a:3 dried:1"
}

test "a preference can be worked out from the lots' data" {
  var pantry = dairy()
  ranked = pantry.lots("milk").sorted_by(lot => lot.data[..]).map(lot => lot.id)
  receipt = pantry.withdraw("milk", 8, now: 5, choice: :preferring(ranked))
  expect items(pantry, receipt.lines) == "a:3 b:4 c:1"
}

test "preferring an expired lot doesn't get it chosen" {
  var pantry = dairy()
  receipt = pantry.withdraw("milk", 1, now: 10, choice: :preferring([lot_b]))
  expect items(pantry, receipt.lines) == "dried:1"
  expect pantry.withdraw("milk", 1, now: 10, choice: :only([lot_b])) fails :not_enough(Shortage {
    available: 0,
    ..,
  })
}

test "a need can rule out the lots that it doesn't list" {
  var pantry = dairy()
  expect pantry.withdraw("milk", 8, now: 5, choice: :only([lot_b, lot_a])) fails :not_enough(
    Shortage { available: 7, .. }
  )
  receipt = pantry.withdraw("milk", 4, now: 5, single_lot: true, choice: :only([lot_a, lot_c]))
  expect items(pantry, receipt.lines) == "c:4"
}

test "a wrong lot in a list is refused, even if it wouldn't be needed" {
  var pantry = dairy()
  egg = pantry.add("egg", 6, "brown", arrived: 1)
  expect pantry.withdraw("milk", 1, now: 5, choice: :preferring([
    lot_a,
    egg,
  ])) fails :lot_of_another_key(4)
  expect pantry.withdraw("milk", 1, now: 5, choice: :only([lot_a, LotId(9)])) fails :unknown_lot(9)
}

fn portions(pairs: [(LotId, Units)]) -> List<Portion> {
  pairs.map(((lot, units)) => Portion { lot, units })
}

test "a partial return goes to the lots that were taken from last" {
  var pantry = dairy()
  id = pantry.withdraw("milk", 6, now: 5).id
  expect pantry.give_back(id, "milk", 3) == portions([(lot_b, 1), (lot_a, 2)])
  expect (try pantry.receipt(id)).lines.map(line => Int(line.returned)) == [0, 2, 1]
  expect split((try pantry.lot(lot_a)).counts) == (2, 1, 0)
  expect split(pantry.counts("milk")) == (11, 3, 0)
}

test "a lot that was emptied gets its old place back" {
  var pantry = dairy()
  first = pantry.withdraw("milk", 14, now: 5)
  pantry.give_back_to_lot(first.id, lot_c, 1)
  pantry.give_back_to_lot(first.id, lot_a, 1)
  second = pantry.withdraw("milk", 2, now: 5)
  expect items(pantry, second.lines) == "a:1 c:1"
}

test "returns can't add up to more than their receipt" {
  var pantry = dairy()
  id = pantry.withdraw("milk", 6, now: 5).id
  pantry.withdraw("milk", 8, now: 5)  // Another receipt's units don't raise the limit.
  pantry.give_back(id, "milk", 4)
  expect pantry.give_back(id, "milk", 3) fails :exceeds_receipt(Excess { quantity: 3, limit: 2 })
  expect pantry.give_back(id, "egg", 1) fails :exceeds_receipt(Excess { quantity: 1, limit: 0 })
  expect pantry.give_back_to_lot(id, lot_a, 1) fails :exceeds_receipt(Excess { limit: 0, .. })
  expect pantry.give_back_to_lot(id, lot_c, 1) fails :exceeds_receipt(Excess { limit: 0, .. })
  expect pantry.give_back(id, "milk", -1) fails :negative_quantity(-1)
  expect pantry.give_back(ReceiptId(2), "milk", 1) fails :unknown_receipt(2)
  expect pantry.give_back_all(ReceiptId(-1)) fails :unknown_receipt(-1)
  expect pantry.counts("milk").held == 4
}

test "the rest of a receipt can be returned, and only once" {
  var pantry = Pantry.new()
  most = Int.max_value()  // The receipt's total doesn't fit in an Int.
  salt = pantry.add("salt", most, "", arrived: 1)
  sand = pantry.add("sand", most, "", arrived: 1)
  needs = pantry.keys().map(key => Need { key, quantity: most })
  id = pantry.withdraw_all(needs, now: 1).id
  pantry.give_back(id, "salt", 1)
  expect pantry.give_back_all(id) == portions([(sand, most), (salt, most - 1)])
  expect pantry.give_back_all(id).is_empty()
  expect split(pantry.counts("salt")) == (most, 0, 0)
}

test "a return doesn't make an expired lot usable" {
  var pantry = dairy()
  id = pantry.withdraw("milk", 4, now: 9, choice: :only([lot_b])).id
  pantry.give_back_all(id)
  expect pantry.counts("milk").held == 14 and pantry.available("milk", 10) == 10
}

test "only units that a lot holds can be discarded" {
  var pantry = dairy()
  pantry.withdraw("milk", 1, now: 5, choice: :only([lot_b]))
  pantry.discard(lot_b, 2)
  expect pantry.discard(lot_b, 2) fails :exceeds_lot(Excess { quantity: 2, limit: 1 })
  expect pantry.discard(lot_b, -1) fails :negative_quantity(-1)
  expect pantry.discard(LotId(4), 1) fails :unknown_lot(4)
  expect split((try pantry.lot(lot_b)).counts) == (1, 1, 2)
  expect split(pantry.counts("milk")) == (11, 1, 2)
}

test "discarding what has expired covers every key, and units that come back later" {
  var pantry = dairy()
  egg = pantry.add("egg", 6, "brown", arrived: 1, expires: 2)
  id = pantry.withdraw("milk", 1, now: 5, order: :earliest_expiry).id
  expect pantry.discard_expired(15) == portions([(lot_b, 3), (lot_c, 5), (egg, 6)])
  expect pantry.discard_expired(15).is_empty() and pantry.counts("milk").held == 5

  pantry.give_back_all(id)
  expect pantry.discard_expired(15) == portions([(lot_b, 1)])
}

test "a lot's units can be traced to the receipts that took them" {
  var pantry = dairy()
  custard = pantry.withdraw("milk", 3, now: 5, note: "custard").id
  pantry.withdraw("milk", 1, now: 6, note: "tea", choice: :only([lot_b]))
  soup = pantry.withdraw("milk", 3, now: 7, note: "soup").id
  pantry.give_back(soup, "milk", 2)

  expect (try pantry.destinations(lot_a)) == [
    Destination { receipt: custard, at: 5, note: "custard", taken: 1, returned: 0 },
    Destination { receipt: soup, at: 7, note: "soup", taken: 2, returned: 1 },
  ]
  expect (try pantry.destinations(lot_c)).is_empty() and pantry.destinations(LotId(4)) is none
}

test "an arrival only orders the lots, even if it's far ahead or after the expiry" {
  var pantry = Pantry.new()
  pantry.add("tea", 1, "ahead", arrived: Int.max_value())
  pantry.add("tea", 1, "stale", arrived: 9, expires: Int.min_value())
  pantry.add("tea", 0, "empty", arrived: 0)
  receipt = pantry.withdraw("tea", 1, now: 0, order: each(Order.all))
  expect items(pantry, receipt.lines) == "ahead:1" and pantry.available("tea", 0) == 0
}

test "a refusal names the largest lot, even one that an earlier need passed over" {
  var pantry = Pantry.new()
  pantry.add("yarn", 1, "small", arrived: 1)
  pantry.add("yarn", 2, "big", arrived: 2)
  matched = Need<Text> { key: "yarn", quantity: 2, single_lot: true }
  expect pantry.withdraw_all([matched, matched], now: 2) fails :no_lot_large_enough(Shortage {
    need: 1,
    available: 1,
    ..,
  })
}
