// Checks that the README's steps for a recall keep a lot out of use.

import lotbag { Bag, Destination, LotId, ReceiptId }
import /demo/recall { discard_held }

type Pantry = Bag<Text, Text, Int>

test "a recalled lot's units aren't handed out again when they come back" {
  var pantry = Pantry.new()
  eggs = pantry.add("eggs", 6, "", arrived: 1, expires: 20)
  receipt = pantry.withdraw("eggs", 2, now: 5).id
  expect pantry.correct_expiry(eggs, 4) fails :expiry_too_early(0, 0)

  discard_held(edit pantry, eggs)
  pantry.give_back(receipt, "eggs", 2)

  expect pantry.available("eggs", 5) == 0 and pantry.available("eggs", 6) == 0
  counts = (try pantry.lot(eggs)).counts
  expect counts.received == 6 and counts.held == 0 and counts.discarded == 6
  expect (try pantry.destinations(eggs))
    == [Destination { receipt: ReceiptId(0), at: 5, note: "", taken: 2, returned: 2 }]
}
