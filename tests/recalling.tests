// Checks that the README's steps for a recall keep a lot out of use.

import lotbag { Bag, Destination, LotId, Need, ReceiptId, Refusal }
import /demo/recall { discard_recalled }

type Pantry = Bag<Text, Text, Int>
type Refused = Refusal<Text>

test "a recalled lot's units aren't handed out again when they come back" {
  var pantry = Pantry.new()
  eggs = pantry.add("eggs", 6, "", arrived: 1, expires: 20)
  receipt = pantry.withdraw("eggs", 2, now: 5).id
  expect pantry.correct_expiry(eggs, 4) fails :expiry_too_early(0, 0)

  recalled = Set.of([eggs])
  discard_recalled(edit pantry, recalled)
  pantry.give_back_to_lot(receipt, eggs, 2)
  discard_recalled(edit pantry, recalled)

  expect pantry.available("eggs", 5) == 0 and pantry.available("eggs", 6) == 0
  counts = (try pantry.lot(eggs)).counts
  expect counts.received == 6 and counts.held == 0 and counts.discarded == 6
  expect (try pantry.destinations(eggs))
    == [Destination { receipt: ReceiptId(0), at: 5, note: "", taken: 2, returned: 2 }]
}

type Pick = Int where 0 <= it <= 2  // One of the three lots, or of the last three receipts.
type Amount = Int where 1 <= it <= 4
type Day = Int where 0 <= it <= 9

type Step =
  | recall(Pick)
  | withdraw(Amount, Day, preferred: Pick)
  | give_back(Pick, Amount)
  | give_back_to_lot(Pick, Pick)
  | give_back_all(Pick)
  | correct_expiry(Pick, Day?)
  | save_and_load

fn recent(pantry: Pantry, pick: Pick) -> ReceiptId {
  ReceiptId(pantry.all_receipts().size - 1 - pick)
}

// Takes one step, as a reader of the README would.
fn follow(edit pantry: Pantry, edit recalled: Set<LotId>, step: Step) {
  match step {
    :recall(lot) => recalled.add(LotId(lot))
    :withdraw(amount, day, lot) =>
      pantry.withdraw("eggs", amount, day, choice: :preferring([LotId(lot)]))
    :give_back(receipt, amount) => pantry.give_back(recent(pantry, receipt), "eggs", amount)
    :give_back_to_lot(receipt, lot) =>
      pantry.give_back_to_lot(recent(pantry, receipt), LotId(lot), 1)
    :give_back_all(receipt) => pantry.give_back_all(recent(pantry, receipt))
    :correct_expiry(lot, expires) => pantry.correct_expiry(LotId(lot), expires)
    :save_and_load => pantry = Pantry.load(pantry.save())
  }

  if step is :recall(_) | :give_back(_, _) | :give_back_to_lot(_, _) | :give_back_all(_) {
    discard_recalled(edit pantry, recalled)
  }
}

test "whatever follows a recall, all of the other lots can be withdrawn, and none of that one" (
  steps: List<Step>,
) {
  var pantry = Pantry.new(), recalled = Set<LotId>()
  for day in 0..3 { pantry.add("eggs", 6, "", arrived: day, expires: 5 + day) }
  pantry.withdraw_all(
    pantry.all_lots().map(lot => Need { key: "eggs", quantity: 2, choice: :only([lot.id]) }),
    now: 3,
  )

  for step in steps {
    follow(edit pantry, edit recalled, step) catch Refused(_) {}
    everything: Need<Text> = Need { key: "eggs", quantity: pantry.available("eggs", -1) }
    expect pantry.preview([everything], now: -1).all(line => not recalled.has(line.lot))
    expect pantry.all_lots().all(lot => recalled.has(lot.id) or lot.counts.discarded == 0)
  }
}
