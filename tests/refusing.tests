// Checks which refusal a withdrawal gets, when a shortage isn't its only fault.

import lotbag { Bag, LotId, Need, Refusal, Shortage }

type Mine = Bag<Text, (), Int>

const today = 5

// Lots 0 and 1 are ore, and lot 2 is gems.
fn mine() -> Mine {
  var bag = Mine.new()
  bag.add("ore", 3, (), arrived: 1)
  bag.add("ore", 2, (), arrived: 2)
  bag.add("gems", 4, (), arrived: 1)
  bag
}

fn ore(quantity: Int) -> Need<Text> { Need { key: "ore", quantity } }

fn gems(quantity: Int) -> Need<Text> { Need { key: "gems", quantity } }

fn short(need: Int, key: Str, wanted: Int, available: Int) -> Shortage<Text> {
  Shortage { need, key, wanted, available }
}

fn expect_refused(take bag: Mine, needs: [Need<Text>], refusal: Refusal<Text>) {
  expect bag.preview(needs, today) fails refusal
  expect bag.withdraw_all(needs, today) fails refusal
}

// Returns each line's need, lot and units.
fn withdrawn(take bag: Mine, needs: [Need<Text>]) -> List<(Int, Int, Int)> {
  preview = bag.preview(needs, today)
  expect bag.withdraw_all(needs, today).lines == preview
  preview.map(line => (line.need, Int(line.lot), Int(line.taken)))
}

test "a wrong lot or a negative quantity is reported, unless an earlier need is short" {
  misplaced = Need { ..ore(1), choice: :preferring([LotId(2)]) }
  expect_refused(mine(), [misplaced, ore(99)], :lot_of_another_key(LotId(2)))
  expect_refused(mine(), [ore(99), misplaced], :not_enough(short(0, "ore", 99, 5)))

  unknown = Need { ..ore(99), choice: :preferring([LotId(9)]) }
  expect_refused(mine(), [unknown], :unknown_lot(LotId(9)))
  expect_refused(mine(), [ore(-1), gems(99)], :negative_quantity(-1))
}

test "the want of a single lot is reported, unless an earlier need is short" {
  matched = Need { ..ore(4), single_lot: true }
  expect_refused(mine(), [matched, gems(99)], :no_lot_large_enough(short(0, "ore", 4, 3)))
  expect_refused(mine(), [gems(99), matched], :not_enough(short(0, "gems", 99, 4)))
}

test "a need for only some lots gets what the earlier needs left in them" {
  picky = Need { ..ore(2), choice: :only([LotId(0)]) }
  expect_refused(mine(), [ore(2), picky, gems(99)], :not_enough(short(1, "ore", 2, 1)))
  expect_refused(mine(), [picky, ore(2), gems(99)], :not_enough(short(2, "gems", 99, 4)))
  expect withdrawn(mine(), [picky, ore(2), gems(4)]) == [(0, 0, 2), (1, 0, 1), (1, 1, 1), (2, 2, 4)]
}

test "a key's needs may add up to the largest Int, or to more" {
  most = Int.max_value()
  var bag = Mine.new()
  bag.add("salt", most, (), arrived: 1)
  all = Need<Text> { key: "salt", quantity: most }
  expect_refused(bag, [all, all], :not_enough(short(1, "salt", most, 0)))
  expect withdrawn(bag, [Need { ..all, quantity: most - 1 }, Need { ..all, quantity: 1 }])
    == [(0, 0, most - 1), (1, 0, 1)]
}
