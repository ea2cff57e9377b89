// Runs large bags through each call, within the harness's time limit.

import lotbag { Bag, LotId, Need, Order, Portion, ReceiptId, Shortage }
import random
import /demo/cheapest { Ranking, rank, withdraw_cheapest }
import ./harness { check, timed, timed_turns }

const lot_count = 500_000

type Stock = Bag<Text, Int, Int>

fn use_many_lots_of_one_key() {
  var bag = Stock.new(), rng = random.new(1)
  timed("add {lot_count} lots under one key, out of order", () => {
    for n in 0..lot_count {
      bag.add("ore", 3, n, rng.below(lot_count), 1 + rng.below(lot_count))
    }
  })

  timed("withdraw {lot_count} times", () => {
    for n in 0..lot_count { bag.withdraw("ore", 2, now: 0, order: Order.all[n % 2]) }
  })

  check(bag.available("ore", 0) == lot_count, "what's left after the withdrawals")
  timed("return part of each receipt", () => {
    for n in 0..lot_count { bag.give_back(ReceiptId(n), "ore", 1) }
  })

  var traced = 0
  timed("trace every lot", () => {
    for n in 0..lot_count {
      destinations = bag.destinations(LotId(n)) else panic("the lot was added")
      traced += destinations.sum(to => to.taken - to.returned)
    }
  })

  check(traced == lot_count, "the units that were traced")
  timed("withdraw everything on one receipt, and return it", () => {
    bag.give_back_all(bag.withdraw("ore", 2 * lot_count, now: 0).id)
  })

  timed("discard everything", () => bag.discard_expired(lot_count))
  counts = bag.counts("ore")
  check(counts.held == 0 and counts.discarded == 2 * lot_count, "the counts at the end")
}

fn withdraw_from_many_keys() {
  var parts = Stock.new()
  timed("add {lot_count / 10} keys, and withdraw from them all at once", () => {
    for n in 0..lot_count / 10 { parts.add("part {n}", 2, n, arrived: 0) }
    needs = parts.keys().map(key => Need { key, quantity: 1 })
    check(parts.withdraw_all(needs, now: 0).lines.size == needs.size, "a line for each key")
  })
}

// This would be slow if each turn looked at all the keys so far.
fn discard_a_new_key_every_turn() {
  var bag = Stock.new()
  timed_turns("add a key and discard what has expired, by turns", 100_000, turn => {
    lot = bag.add("special {turn}", 1, 0, arrived: turn, expires: turn + 1)
    check(bag.discard_expired(turn + 1) == [Portion { lot, units: 1 }], "what had expired")
  })
}

// This would be slow if each need stepped over the lots that the earlier ones had used up.
fn withdraw_many_orders_together() {
  var bag = Stock.new()
  for n in 0..100_000 { bag.add("phone", 1, 0, arrived: n) }
  orders = List.filled(100_000, Need<Text> { key: "phone", quantity: 1 })
  receipt = timed("withdraw 100000 needs of one key", () => bag.withdraw_all(orders, now: 0))
  check(receipt.lines.size == orders.size, "a line for each order")
  check(receipt.lines.all(line => Int(line.lot) == line.need), "each order's lot")
}

fn correct_every_lot() {
  var bag = Stock.new()
  for n in 0..200_000 { bag.add("ore", 1, n, arrived: 0, expires: 10) }
  timed("correct the expiries of 200000 lots", () => {
    for n in 0..200_000 { bag.correct_expiry(LotId(n), 300_000 - n) }
  })

  check(bag.available("ore", 10) == 200_000, "what's available after the corrections")
  lines = bag.withdraw("ore", 1, now: 10, order: :earliest_expiry).lines
  check(lines.map(line => line.lot) == [LotId(199_999)], "the lot that now expires first")
}

fn correct_a_busy_lot() {
  var bag = Stock.new()
  lot = bag.add("ore", lot_count, 0, arrived: 0)
  for day in 0..lot_count { bag.withdraw("ore", 1, now: day) }
  timed("correct a lot that has {lot_count} receipts", () => bag.correct_expiry(lot, lot_count))
  check(bag.lot(lot)?.expires == lot_count, "the busy lot's expiry")
}

fn save_up_gold() {
  price = 100_000
  var bag = Stock.new()
  timed_turns("try each turn to withdraw {price}", price, turn => {
    bag.add("gold", 1, 0, arrived: turn)
    receipt = bag.withdraw("gold", price, now: turn) catch refusal {
      shortage = Shortage<Text> { need: 0, key: "gold", wanted: price, available: turn + 1 }
      return check(refusal == :not_enough(shortage), "the refusal on turn {turn}")
    }

    check(turn == price - 1 and receipt.id == ReceiptId(0), "the turn that's met")
  })

  check(bag.receipt(ReceiptId(0))?.lines.size == price, "the lines of the last try")
}

fn withdraw_and_correct_by_turns() {
  var bag = Stock.new()
  lot = bag.add("ore", 300_000, 0, arrived: 0)
  timed_turns("withdraw from a lot and correct it, by turns", 200_000, day => {
    bag.withdraw("ore", 1, now: day)
    bag.correct_expiry(lot, day + 10)
  })

  bag.withdraw("ore", 1, now: 199_999)
  bag.withdraw("ore", 1, now: 7)
  bag.give_back_all(ReceiptId(199_999))
  check_latest_use(edit bag, lot)

  bag = Stock.load(bag.save())
  check_latest_use(edit bag, lot)
  check(bag.correct_expiry(lot, 200_000) == 200_009, "the expiry that the lot had")
}

fn check_latest_use(edit bag: Stock, lot: LotId) {
  bag.correct_expiry(lot, 199_999) catch refusal {
    return check(refusal == :expiry_too_early(lot, ReceiptId(199_999)), "the receipt in the way")
  }

  panic("an expiry at the time of a withdrawal was accepted")
}

fn ranking_of(bag: Stock) -> Ranking {
  var ranking = Ranking.new()
  for lot in bag.lots("ore") { rank(edit ranking, lot) }
  ranking
}

fn use_the_cheapest_first() {
  var bag = Stock.new()
  for n in 0..40_000 { bag.add("ore", 2, 40_000 - n, arrived: n) }
  var ranking = ranking_of(bag)
  timed_turns("withdraw 3 at a time, cheapest first", 26_666, _ => {
    _ = withdraw_cheapest(edit bag, edit ranking, "ore", 3, now: 40_000)
  })

  taken = bag.all_receipts()
    .first_items(2)
    .map(receipt => receipt.lines.map(line => (Int(line.lot), Int(line.taken))))
  check(taken == [[(39_999, 2), (39_998, 1)], [(39_998, 1), (39_997, 2)]], "the first receipts")
  left = bag.lots("ore").map(lot => (Int(lot.id), Int(lot.counts.held)))
  check(left == [(0, 2)], "the lot that's left")
}

fn use_up_the_cheapest_one_by_one() {
  size = 100_000
  var bag = Stock.new(), rng = random.new(1)
  for n in 0..size { bag.add("ore", 1, rng.below(size), arrived: n) }
  var ranking = ranking_of(bag)
  timed_turns("withdraw {size} lots one by one, cheapest first", size, _ => {
    _ = withdraw_cheapest(edit bag, edit ranking, "ore", 1, now: size)
  })

  prices = bag.all_receipts().map(receipt => bag.all_lots()[Int(receipt.lines[0].lot)].data)
  check(prices.is_sorted(), "the order of the prices")
}

// What could make a withdrawal of the cheapest lots go through many others.
type Hindrance = equal_prices | one_large_lot | discarded_lots | wide_spans | refusals

fn use_the_cheapest_despite(hindrance: Hindrance) {
  size = 200_000
  var bag = Stock.new()
  if hindrance == :one_large_lot { bag.add("ore", 10 * size, -1, arrived: 0) }
  for n in 0..size {
    price = if hindrance == :equal_prices { 1 } else { n }
    bag.add("ore", 3, price, arrived: -n, expires: if n < size / 2 { 1 } else { none })
  }

  var ranking = ranking_of(bag)
  if hindrance == :discarded_lots { bag.discard_expired(1) }
  quantity = match hindrance {
    :wide_spans => 11
    :refusals => 3 * size + 1
    else => 2
  }

  turns = size / 4
  timed_turns("withdraw the cheapest, with {hindrance.name}", turns, _ => {
    _ = withdraw_cheapest(edit bag, edit ranking, "ore", quantity, now: 0) catch _ {}
  })

  check(bag.all_receipts().size == if hindrance == :refusals { 0 } else { turns }, "the receipts")
}

fn main() {
  use_many_lots_of_one_key()
  withdraw_from_many_keys()
  discard_a_new_key_every_turn()
  withdraw_many_orders_together()
  correct_every_lot()
  correct_a_busy_lot()
  save_up_gold()
  withdraw_and_correct_by_turns()
  use_the_cheapest_first()
  for hindrance in Hindrance.all { use_the_cheapest_despite(hindrance) }
  use_up_the_cheapest_one_by_one()
}
