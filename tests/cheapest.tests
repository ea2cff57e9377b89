// Checks that the README's quick way takes the lots that ranking them all each time would.

import lotbag { Bag, LotId, Receipt, ReceiptId, Refusal }
import random
import /demo/cheapest { Ranking, rank, withdraw_cheapest }

type Shop = Bag<Text, Int, Int>
type Few = Int where 0 <= it <= 5  // A lot or a receipt is counted back from the newest.

type Step =
  | add(quantity: Few, price: Few, arrived: Few, keeps_for: Few?)
  | withdraw(Few)
  | give_back(receipt: Few)
  | discard(lot: Few)
  | correct_expiry(lot: Few, keeps_for: Few)
  | next_day

fn expect_cheapest(edit shop: Shop, edit ranking: Ranking, quantity: Int, now: Int) {
  var plain = copy shop
  all = plain.lots("ore").sorted_by(lot => lot.data).map(lot => lot.id)
  expected = plain.withdraw("ore", quantity, now, choice: :preferring(all)) catch refusal {
    expect withdraw_cheapest(edit shop, edit ranking, "ore", quantity, now) fails refusal
    return
  }

  expect withdraw_cheapest(edit shop, edit ranking, "ore", quantity, now) == expected
}

// Takes one step, as a reader of the README would.
fn follow(edit shop: Shop, edit ranking: Ranking, edit now: Int, step: Step) {
  newest = shop.all_lots().size - 1
  var changed = List<LotId>()
  match step {
    :add(quantity, price, arrived, days) =>
      changed.push(shop.add("ore", quantity, price, arrived, days.map(n => now + n)))
    :withdraw(quantity) => expect_cheapest(edit shop, edit ranking, quantity, now)
    :give_back(back) => {
      portions = shop.give_back_all(ReceiptId(shop.all_receipts().size - 1 - back))
      changed = portions.map(portion => portion.lot)
    }
    :discard(back) => shop.discard(LotId(newest - back), 1)
    :correct_expiry(back, days) => {
      shop.correct_expiry(LotId(newest - back), now + days)
      changed.push(LotId(newest - back))
    }
    :next_day => now += 1
  }

  for id in changed { rank(edit ranking, shop.all_lots()[Int(id)]) }
}

fn follow_all(steps: [Step]) -> Shop {
  var shop = Shop.new(), ranking = Ranking.new(), now = 0
  for step in steps {
    follow(edit shop, edit ranking, edit now, step) catch _ {}
  }

  shop
}

test "the quick way gets the same receipts and refusals" (steps: List<Step>) {
  _ = follow_all(steps)
}

fn random_step(edit rng: random.Rng) -> Step {
  days: Few? = if rng.below(3) == 0 { none } else { rng.below(6) }
  match rng.below(12) {
    0..=2 => :add(rng.below(6), rng.below(6), rng.below(6), days)
    3..=7 => :withdraw(rng.below(6))
    8 => :give_back(rng.below(6))
    9 => :discard(rng.below(6))
    10 => :correct_expiry(rng.below(6), rng.below(6))
    else => :next_day
  }
}

test "the quick way gets the same receipts and refusals over long runs" {
  var rng = random.new(each(0..30))
  shop = follow_all(List.filled_by(200, _ => random_step(edit rng)))
  expect shop.all_receipts().any(receipt => receipt.lines.size > 1)
}
