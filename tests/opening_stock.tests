// Writes saves as another program might, and checks `load` against a slow reading of its rules.

import json { Json }
import lotbag { Bag }
import random

pub data LotRow {
  id: Int,
  key: Text,
  data: Int,
  arrived: Int,
  expires: Int?,
  received: Int,
  held: Int,
  withdrawn: Int,
  discarded: Int,
}

pub data LineRow { need: Int, lot: Int, taken: Int, returned: Int }
pub data ReceiptRow { id: Int, at: Int, note: Text, lines: List<LineRow> }
pub data Stock { version: Int, lots: List<LotRow>, receipts: List<ReceiptRow> }

pub Stock is Json

// Books that are in order, but whose receipts use the lots in any order, and may name one twice.
pub fn random_stock(edit rng: random.Rng) -> Stock {
  var stock = Stock { version: 1, lots: [], receipts: [] }
  for id in 0..1 + rng.below(5) {
    key: Text = if rng.below(2) == 0 { "nut" } else { "bolt" }
    expires = if rng.below(3) == 0 { none } else { some(1 + rng.below(5)) }
    received = rng.below(9)
    discarded = rng.below(1 + received / 2)
    stock.lots.push(LotRow {
      id,
      key,
      data: id,
      arrived: rng.below(6),
      expires,
      received,
      held: received - discarded,
      withdrawn: 0,
      discarded,
    })
  }

  for id in 0..rng.below(4) {
    var receipt = ReceiptRow { id, at: rng.below(4), note: "job {id}", lines: [] }
    for _ in 0..rng.below(6) { add_random_line(edit receipt, edit stock.lots, edit rng) }
    stock.receipts.push(receipt)
  }

  stock
}

fn add_random_line(edit receipt: ReceiptRow, edit lots: List<LotRow>, edit rng: random.Rng) {
  id = rng.below(lots.size)
  var need = rng.below(2)
  if receipt.lines.last() is some(last) {
    need += last.need + (if lots[last.lot].key == lots[id].key { 0 } else { 1 })
  }

  edit lot = lots[id]
  room = lot.received - receipt.lines.sum(line => if line.lot == id { line.taken } else { 0 })
  if room == 0 or receipt.at >= (lot.expires else 99) { return }

  taken = 1 + rng.below(room)
  out = rng.below(1 + min(taken, lot.held))
  lot.held -= out
  lot.withdrawn += out
  receipt.lines.push(LineRow { need, lot: id, taken, returned: taken - out })
}

// Changes one number or key, or moves units so that a lot or a line still adds up.
fn damage(edit stock: Stock, edit rng: random.Rng) {
  numbers = [-1, 0, 1, 2, 3, 5, 9, Int.max_value(), Int.max_value() - 3, Int.min_value()]
  number = numbers[rng.below(numbers.size)]
  if stock.receipts.is_empty() or rng.below(3) == 0 {
    edit lot = stock.lots[rng.below(stock.lots.size)]
    match rng.below(9) {
      0 => lot.id = number
      1 => lot.key = "nut"
      2 => lot.expires = number
      3 => lot.received = number
      4 => lot.held = number
      5 => lot.withdrawn = number
      6 => lot.discarded = number
      7 => swap(edit lot.held, edit lot.withdrawn)
      else => lot = LotRow { ..lot, received: number, held: number, withdrawn: 0, discarded: 0 }
    }

    return
  }

  edit receipt = stock.receipts[rng.below(stock.receipts.size)]
  if receipt.lines.is_empty() or rng.below(6) == 0 {
    if rng.below(2) == 0 { receipt.id = number } else { receipt.at = number }
    return
  }

  edit line = receipt.lines[rng.below(receipt.lines.size)]
  match rng.below(5) {
    0 => line.need = number
    1 => line.lot = number
    2 => line.taken = number
    3 => line.returned = number
    else => line = LineRow { ..line, taken: number, returned: number }
  }
}

fn total(numbers: [Int]) -> i128 { numbers.sum(number => i128(number)) }

// The first rule that's broken, and the place of the lot or receipt that breaks it.
fn first_fault(stock: Stock) -> (Int, Int)? {
  for at, lot in stock.lots {
    if lot.id != at { return (3, at) }
    parts = [lot.held, lot.withdrawn, lot.discarded]
    of_key = stock.lots[..at + 1].filter(other => other.key == lot.key)
    if parts.any(part => part < 0)
        or total(parts) != lot.received
        or total(of_key.map(other => other.received)) > Int.max_value() {
      return (4, at)
    }
  }

  for at, receipt in stock.receipts {
    if receipt.id != at { return (3, at) }
    if rule_broken_by(receipt, stock.lots) is some(rule) { return (rule, at) }
  }

  lines = stock.receipts.flat_map(receipt => receipt.lines)
  for at, lot in stock.lots {
    out = lines.filter(line => line.lot == at).map(line => line.taken - line.returned)
    if total(out) != lot.withdrawn { return (8, at) }
  }

  none
}

fn rule_broken_by(receipt: ReceiptRow, lots: [LotRow]) -> Int? {
  lines = receipt.lines
  for line in lines {
    if lots.get(line.lot) is none or line.taken < 1 { return 5 }
    if line.returned < 0 or line.returned > line.taken { return 5 }
  }

  if lines.any(line => line.need < 0) or not lines.map(line => line.need).is_sorted() { return 6 }
  if lines.any(a => lines.any(b => a.need == b.need and lots[a.lot].key != lots[b.lot].key)) {
    return 6
  }

  for lot in lots {
    taken = lines.filter(line => line.lot == lot.id).map(line => line.taken)
    if total(taken) > lot.received { return 7 }
    if not taken.is_empty() and lot.expires is some(expiry) and receipt.at >= expiry { return 7 }
  }

  none
}

// A text that loads has to be saved just as it was.
fn fault_on_loading(stock: Stock) -> (Int, Int)? {
  text = json.encode(stock)
  bag = Bag<Text, Int, Int>.load(text) catch refusal {
    return match refusal {
      :bad_lot(at, _) | :wrong_receipt_id(at) | :bad_line(at, _, _) => (refusal.rule(), at)
      :malformed(_) | :unknown_version(_) => panic("the form is right, but {refusal}")
    }
  }

  expect bag.save() == text
  none
}

test "books load unless they break a rule, and then the first fault is reported" {
  var rng = random.new(1), rules_broken = Set<Int>()
  for _ in 0..5000 {
    var stock = random_stock(edit rng)
    expect fault_on_loading(stock) is none
    for _ in 0..3 {
      damage(edit stock, edit rng)
      expect fault_on_loading(stock) == first_fault(stock)
      if first_fault(stock) is some((rule, _)) { rules_broken.add(rule) }
    }
  }

  expect rules_broken == Set.of([3, 4, 5, 6, 7, 8])
}

type Few = Int where 0 <= it <= 3

test "a save with any bytes put in is refused, or loads as a bag whose own save loads" (
  seed: Int,
  place: Size,
  replaced: Few,
  inserted: List<u8>,
) {
  var rng = random.new(seed)
  text = json.encode(random_stock(edit rng)).into_bytes()
  at = place % (text.size - replaced)
  bag = Bag<Text, Int, Int>.load(concat([text[..at], inserted, text[at + replaced..]])) catch _ {
    return
  }

  expect Bag<Text, Int, Int>.load(bag.save()).save() == bag.save()
}
