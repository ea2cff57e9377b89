// Most tests tell the time by a day's number, and keep a label as each lot's data.
type Pantry = Bag<Text, Text, Int>

// The units held, withdrawn and discarded.
fn split(counts: Counts) -> (Int, Int, Int) { (counts.held, counts.withdrawn, counts.discarded) }

test "a lot keeps its details, and counts toward its key" {
  var pantry = Pantry.new()
  rye = pantry.add("flour", 10, "rye", arrived: 1, expires: 9)
  pantry.add("salt", 3, "sea", arrived: 1)
  pantry.add("flour", 5, "wheat", arrived: 2)

  lot = try pantry.lot(rye)
  expect lot.key == "flour" and lot.data == "rye" and lot.arrived == 1 and lot.expires == 9
  expect lot.counts.received == 10 and split(lot.counts) == (10, 0, 0)
  expect split(pantry.counts("flour")) == (15, 0, 0) and pantry.counts("sugar").received == 0
  expect pantry.keys() == ["flour", "salt"] and pantry.all_lots().size == 3
  expect pantry.lot(LotId(3)) is none and pantry.lot(LotId(-1)) is none
}

test "a lot is expired from the very time of its expiry" {
  var pantry = Pantry.new()
  milk = pantry.add("milk", 1, "", arrived: 1, expires: 9)
  salt = pantry.add("salt", 1, "", arrived: 1)
  expect not (try pantry.lot(milk)).is_expired(8) and (try pantry.lot(milk)).is_expired(9)
  expect not (try pantry.lot(salt)).is_expired(Int.max_value())
}

test "a quantity that's negative, or too large to count, adds nothing" {
  var pantry = Pantry.new()
  expect pantry.add("salt", -1, "", arrived: 1) fails :negative_quantity(-1)
  expect pantry.keys().is_empty()

  pantry.add("salt", Int.max_value() - 1, "", arrived: 1)
  expect pantry.add("salt", 2, "", arrived: 1) fails :too_many_units("salt")
  pantry.add("salt", 1, "", arrived: 1)
  pantry.add("sand", Int.max_value(), "", arrived: 1)
  expect pantry.all_lots().size == 3
}
