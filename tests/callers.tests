// Checks what a program that imports the package can put in a bag, and get from it.

import lotbag { Bag, Excess, LotId, Need, ReceiptId, Refusal, Shortage }

test "a bag needs only its key's type, and then tells the time by Moments" {
  var parts = Bag<(Text, Int)>.new()
  start = Moment.epoch()
  parts.add(("seal", 12), 3, (), arrived: start, expires: start + 1h)
  expect parts.available(("seal", 12), start + 1h - 1us) == 3
  expect parts.available(("seal", 12), start + 1h) == 0
}

unique type Certificate { purity: F64 }

test "a lot's data needn't be copyable or comparable" {
  var vault = Bag<Text, Certificate, Int>.new()
  id = vault.add("gold", 3, Certificate { purity: 0.999 }, arrived: 0)
  vault.withdraw("gold", 1, now: 0)
  vault.correct_expiry(id, 9)
  expect vault.lots("gold")[0].data.purity == 0.999 and vault.lot(id)?.counts.held == 2
}

test "editing a copy of a receipt doesn't allow a larger return" {
  var bag = Bag<Text, (), Int>.new()
  bag.add("ore", 10, (), arrived: 0)
  var receipt = bag.withdraw("ore", 2, now: 0)
  receipt.lines.push(receipt.lines[0])
  expect bag.give_back(receipt.id, "ore", 4) fails :exceeds_receipt(Excess {
    quantity: 4,
    limit: 2,
  })
}

fn message(refusal: Refusal<Text>) -> Text { "{refusal}" }

test "a refusal says what was wrong" {
  shortage = Shortage<Text> { need: 0, key: "ore", wanted: 5, available: 2 }
  excess = Excess { quantity: 5, limit: 2 }
  expect message(:negative_quantity(-1)) == "a quantity can't be negative, but this one is -1"
  expect message(:too_many_units("ore"))
    == "the units received of ore would no longer fit in an Int"
  expect message(:not_enough(shortage)) == "not enough ore: 5 wanted, 2 available"
  expect message(:no_lot_large_enough(shortage))
    == "no single usable lot of ore has 5 left: the largest has 2"
  expect message(:unknown_lot(LotId(7))) == "there's no lot 7"
  expect message(:lot_of_another_key(LotId(7))) == "lot 7 is under another key"
  expect message(:unknown_receipt(ReceiptId(7))) == "there's no receipt 7"
  expect message(:exceeds_receipt(excess)) == "can't return 5: the receipt has 2 outstanding"
  expect message(:exceeds_lot(excess)) == "can't discard 5: the lot holds 2"
  expect message(:expiry_too_early(LotId(7), ReceiptId(3)))
    == "lot 7 has to expire after the time of receipt 3, which took from it"
}

// Why a need can't have a lot that holds enough.
type Obstacle = unlisted | expired | wanted_earlier

test "a refusal doesn't deny that there's a large lot, when it only can't be used" {
  obstacle = each(Obstacle.all)
  var bag = Bag<Text, (), Int>.new()
  small = bag.add("ore", 3, (), arrived: 1)
  bag.add("ore", 50, (), arrived: 0, expires: if obstacle == :expired { 1 } else { 2 })

  matched = Need<Text> { key: "ore", quantity: 5, single_lot: true }
  needs: List<Need<Text>> = match obstacle {
    :unlisted => [Need { ..matched, choice: :only([small]) }]
    :expired => [matched]
    :wanted_earlier => [Need { key: "ore", quantity: 49 }, matched]
  }

  expect refusal_message(bag, needs) == "no single usable lot of ore has 5 left: the largest has 3"
}

fn refusal_message(bag: Bag<Text, (), Int>, needs: [Need<Text>]) -> Text {
  _ = bag.preview(needs, now: 1) catch refusal { return message(refusal) }
  "not refused"
}
