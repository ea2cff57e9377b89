// Compares the bag, as its users see it, with a slow model that moves one unit at a time.

import json { Json }
import lotbag { Bag, Choice, Excess, LotId, Need, Order, Portion, ReceiptId, Refusal, Shortage }
import random
import ./opening_stock { random_stock }

// With so few values, steps often meet the same key and lot, and times often tie.
type Item = nut | bolt
Item is Json
type Amount = Int where -1 <= it <= 6
type Day = Int where 0 <= it <= 5
type Pick = Int where -1 <= it <= 7  // Counts back from the newest lot or receipt, and may miss.

type Listing = unlisted | preferring(List<Pick>) | only(List<Pick>)
data Ask { item: Item, amount: Amount, order: Order, single_lot: Bool, listing: Listing }

type Step =
  | add(Item, Amount, Day, Day?)
  | withdraw(Ask, Day)
  | withdraw_all(List<Ask>, Day)
  | give_back(Pick, Item, Amount)
  | give_back_to_lot(Pick, Pick, Amount)
  | give_back_all(Pick)
  | discard(Pick, Amount)
  | discard_expired(Day)
  | correct_expiry(Pick, Day?)

data Delivery { item: Item, arrived: Int, expires: Int?, held: Int, discarded: Int = 0 }
data Issued { receipt: Int, need: Int, lot: Int, is_back: Bool = false }  // One unit.

data Model {
  lots: List<Delivery> = [],
  issued: List<Issued> = [],
  receipt_days: List<Int> = [],
  reported: List<Int> = [],  // The lot of each unit that the last step should say that it moved.
}

// Each lot's data is its own number, and each receipt's note has the receipt's.
type Parts = Bag<Item, Int, Int>

fn note_of(receipt: Int) -> Text { "job {receipt}" }

fn is_fresh(lot: Delivery, day: Int) -> Bool { day < (lot.expires else Int.max_value()) }

// The lots that a need may use, best first.
fn Model.candidates(self, need: Need<Item>, day: Int) -> List<Int> fails Refusal<Item> {
  var others = List.filled_by(@lots.size, lot => lot).filter(lot => @lots[lot].item == need.key)
  others.sort_by(lot => @lots[lot].arrived)
  if need.order == :earliest_expiry { others.sort_by(lot => @lots[lot].expires else 99) }

  var listed = List<Int>()
  if need.choice is :preferring(ids) | :only(ids) { listed = ids.map(id => Int(id)) }
  for lot in listed {
    if not 0 <= lot < @lots.size { fail :unknown_lot(LotId(lot)) }
    if not others.has(lot) { fail :lot_of_another_key(LotId(lot)) }
  }

  if need.choice is not :only(_) { listed.extend(others) }
  listed.filter(lot => is_fresh(@lots[lot], day))
}

fn Model.withdraw(edit self, needs: [Need<Item>], day: Int) fails Refusal<Item> {
  for position, need in needs {
    if need.quantity < 0 { fail :negative_quantity(need.quantity) }
    var usable = @candidates(need, day)
    var shortage = Shortage { need: position, key: need.key, wanted: need.quantity, available: 0 }
    if need.single_lot {
      shortage.available = usable.map(lot => @lots[lot].held).max() else 0
      if shortage.available < need.quantity { fail :no_lot_large_enough(shortage) }
      usable.retain(lot => @lots[lot].held >= need.quantity)
    }

    for _ in 0..need.quantity {
      lot = usable.first_where(lot => @lots[lot].held > 0) else fail :not_enough(shortage)
      @lots[lot].held -= 1
      @issued.push(Issued { receipt: @receipt_days.size, need: position, lot })
      shortage.available += 1
    }
  }

  @receipt_days.push(day)
}

// With no amount, this returns every unit that matches.
fn Model.give_back(edit self, receipt: Int, lots: [Int], amount: Int?) fails Refusal<Item> {
  if amount is some(quantity) and quantity < 0 { fail :negative_quantity(quantity) }
  if not 0 <= receipt < @receipt_days.size { fail :unknown_receipt(ReceiptId(receipt)) }

  var count = 0
  for at in reverse 0..@issued.size {
    edit unit = @issued[at]
    if unit.receipt == receipt and lots.has(unit.lot) and not unit.is_back and amount != count {
      unit.is_back = true
      @lots[unit.lot].held += 1
      @reported.push(unit.lot)
      count += 1
    }
  }

  if amount is some(quantity) and count < quantity {
    fail :exceeds_receipt(Excess { quantity, limit: count })
  }
}

fn Model.discard(edit self, id: Int, quantity: Int) fails Refusal<Item> {
  if quantity < 0 { fail :negative_quantity(quantity) }
  edit lot = @lots.get(id) else fail :unknown_lot(LotId(id))
  if quantity > lot.held { fail :exceeds_lot(Excess { quantity, limit: lot.held }) }
  lot.held -= quantity
  lot.discarded += quantity
}

// No unit may turn out to have been issued from a lot that had expired.
fn Model.correct_expiry(edit self, id: Int, expires: Int?) fails Refusal<Item> {
  if not 0 <= id < @lots.size { fail :unknown_lot(LotId(id)) }
  @lots[id].expires = expires
  for day in reverse 0..=5 {
    for unit in @issued {
      if unit.lot == id and @receipt_days[unit.receipt] == day and not is_fresh(@lots[id], day) {
        fail :expiry_too_early(LotId(id), ReceiptId(unit.receipt))
      }
    }
  }
}

fn Model.lot_id(self, pick: Pick) -> LotId { LotId(@lots.size - 1 - pick) }

fn Model.receipt_id(self, pick: Pick) -> ReceiptId { ReceiptId(@receipt_days.size - 1 - pick) }

fn Model.need(self, ask: Ask) -> Need<Item> {
  choice: Choice = match ask.listing {
    :unlisted => :any_lot
    :preferring(picks) => :preferring(picks.map(pick => @lot_id(pick)))
    :only(picks) => :only(picks.map(pick => @lot_id(pick)))
  }

  Need { key: ask.item, quantity: ask.amount, order: ask.order, single_lot: ask.single_lot, choice }
}

// A refused step may leave the model half changed, so the caller tries it on a copy.
fn Model.apply(edit self, step: Step) fails Refusal<Item> {
  all = List.filled_by(@lots.size, lot => lot)
  @reported.clear()
  match step {
    :add(item, amount, arrived, expires) => {
      if amount < 0 { fail :negative_quantity(amount) }
      @lots.push(Delivery { item, arrived, expires, held: amount })
    }
    :withdraw(ask, day) => @withdraw([@need(ask)], day)
    :withdraw_all(asks, day) => @withdraw(asks.map(ask => @need(ask)), day)
    :give_back(receipt, item, amount) =>
      @give_back(Int(@receipt_id(receipt)), all.filter(lot => @lots[lot].item == item), amount)
    :give_back_to_lot(receipt, lot, amount) => {
      @give_back(Int(@receipt_id(receipt)), [Int(@lot_id(lot))], amount)
      @reported.clear()
    }
    :give_back_all(receipt) => @give_back(Int(@receipt_id(receipt)), all, none)
    :discard(lot, amount) => @discard(Int(@lot_id(lot)), amount)
    :discard_expired(day) => for lot in all {
      if is_fresh(@lots[lot], day) { continue }
      @reported.grow_by(@lots[lot].held, lot)
      @discard(lot, @lots[lot].held)
    }
    :correct_expiry(lot, expires) => @correct_expiry(Int(@lot_id(lot)), expires)
  }
}

// Returns the portions that the bag reported. The model is only used to work out ids.
fn apply(edit bag: Parts, step: Step, model: Model) -> List<Portion> fails Refusal<Item> {
  note = note_of(model.receipt_days.size)
  match step {
    :add(item, amount, arrived, expires) => {
      id = bag.add(item, amount, model.lots.size, arrived, expires)
      expect Int(id) == model.lots.size
    }
    :withdraw(ask, day) => {
      choice = model.need(ask).choice
      receipt = bag.withdraw(ask.item, ask.amount, day, note, ask.order, ask.single_lot, choice)
      expect bag.all_receipts().last() == receipt
    }
    :withdraw_all(asks, day) => {
      needs = asks.map(ask => model.need(ask))
      before = copy bag
      receipt = bag.withdraw_all(needs, day, note) catch refusal {
        expect refusal_of(() => _ = before.preview(needs, day)) == refusal
        fail refusal
      }

      expect bag.all_receipts().last() == receipt and before.preview(needs, day) == receipt.lines
    }
    :give_back(receipt, item, amount) =>
      return bag.give_back(model.receipt_id(receipt), item, amount)
    :give_back_to_lot(receipt, lot, amount) =>
      bag.give_back_to_lot(model.receipt_id(receipt), model.lot_id(lot), amount)
    :give_back_all(receipt) => return bag.give_back_all(model.receipt_id(receipt))
    :discard(lot, amount) => bag.discard(model.lot_id(lot), amount)
    :discard_expired(day) => return bag.discard_expired(day).sorted_by(portion => portion.lot)
    :correct_expiry(lot, expires) => {
      id = model.lot_id(lot)
      previous = bag.correct_expiry(id, expires)
      expect previous == model.lots[Int(id)].expires
    }
  }

  []
}

fn expect_same_lots(bag: Parts, model: Model) {
  expect bag.all_lots().size == model.lots.size
  for id, lot in bag.all_lots() {
    issued = model.issued.filter(unit => unit.lot == id)
    expect lot.key == model.lots[id].item and lot.data == id
    expect lot.arrived == model.lots[id].arrived and lot.expires == model.lots[id].expires
    expect lot.counts.held == model.lots[id].held
    expect lot.counts.discarded == model.lots[id].discarded
    expect lot.counts.withdrawn == issued.count(unit => not unit.is_back)

    destinations = bag.destinations(lot.id) else panic("the lot exists")
    expect destinations.flat_map(to => List.filled(to.taken, Int(to.receipt)))
      == issued.map(unit => unit.receipt)
    expect destinations.flat_map(to => List.filled_by(to.taken, n => n >= to.taken - to.returned))
      == issued.map(unit => unit.is_back)
    for to in destinations {
      expect to.at == model.receipt_days[Int(to.receipt)] and to.note == note_of(Int(to.receipt))
      expect 0 < to.taken and to.returned <= to.taken
    }
  }

  var keys = List<Item>()
  for lot in model.lots { keys.push_unique(lot.item) }
  expect bag.keys() == keys
}

fn issued_by(bag: Parts) -> List<Issued> {
  var issued = List<Issued>()
  for receipt in bag.all_receipts() {
    for line in receipt.lines {
      for n in 0..line.taken {
        is_back = n >= line.outstanding()
        issued.push(Issued {
          receipt: Int(receipt.id),
          need: line.need,
          lot: Int(line.lot),
          is_back,
        })
      }
    }
  }

  issued
}

fn expect_same_receipts(bag: Parts, model: Model) {
  for receipt in bag.all_receipts() {
    expect receipt.note == note_of(Int(receipt.id))
    for line in receipt.lines {
      expect line.taken > 0 and line.key == model.lots[Int(line.lot)].item
    }
  }

  expect issued_by(bag) == model.issued
  expect bag.all_receipts().map(receipt => receipt.at) == model.receipt_days
}

fn expect_same_stock(bag: Parts, model: Model, item: Item) {
  lots = model.lots.filter(lot => lot.item == item)
  counts = bag.counts(item)
  expect counts.held == lots.sum(lot => lot.held)
  expect counts.discarded == lots.sum(lot => lot.discarded)
  expect counts.withdrawn
    == model.issued.count(unit => model.lots[unit.lot].item == item and not unit.is_back)

  for day in 0..=5 {
    expect bag.available(item, day)
      == lots.sum(lot => if is_fresh(lot, day) { lot.held } else { 0 })
  }

  for order in Order.all {
    ranked = model.candidates(Need { key: item, quantity: 0, order }, -1)
    expect bag.lots(item, order).map(lot => Int(lot.id))
      == ranked.filter(lot => model.lots[lot].held > 0)
  }
}

fn refusal_of(call: fn() fails Refusal<Item>) -> Refusal<Item>? {
  call() catch refusal { return refusal }
  none
}

// The model of a bag's lots and receipts.
fn Model.of(bag: Parts) -> Model {
  lots = bag.all_lots().map(lot => Delivery {
    item: lot.key,
    arrived: lot.arrived,
    expires: lot.expires,
    held: lot.counts.held,
    discarded: lot.counts.discarded,
  })

  Model {
    lots,
    issued: issued_by(bag),
    receipt_days: bag.all_receipts().map(receipt => receipt.at),
  }
}

// Saves the bag and loads it again. This also compares what the model leaves open, which is how
// units are grouped into lines, and the order of the expired portions.
fn reloaded(bag: Parts) -> Parts {
  loaded = Parts.load(bag.save())
  expect loaded.all_receipts() == bag.all_receipts()

  var emptied = copy bag, emptied_loaded = copy loaded
  expect emptied_loaded.discard_expired(5) == emptied.discard_expired(5)
  loaded
}

// Takes the steps in both, and returns the model that they end with. They start empty, unless
// there's a save to start from.
fn compare(steps: [Step], save: Text? = none, reloads: Bool = false) -> Model {
  var bag = Parts.new(), model = Model {}
  if save is some(text) {
    bag = Parts.load(text)
    model = Model.of(bag)
  }

  for step in steps {
    if reloads { bag = reloaded(bag) }
    var next = copy model
    expected = refusal_of(() => next.apply(step))
    var portions = List<Portion>()
    expect refusal_of(() => portions = apply(edit bag, step, model)) == expected
    if expected is none {
      model = next
      expect portions.all(portion => portion.units > 0)
      expect portions.flat_map(portion => List.filled(portion.units, Int(portion.lot)))
        == model.reported
    }

    expect_same_lots(bag, model)
    expect_same_receipts(bag, model)
    for item in Item.all { expect_same_stock(bag, model, item) }
  }

  model
}

test "the bag agrees with the model" (steps: List<Step>) { _ = compare(steps) }

// A random list often names another key's lot, and so is refused before it can show an order.
test "every kind of need gets the model's lots, alone or after another need" {
  picks: List<Pick> = each([], [0], [1], [3], [0, 2], [2, 0], [1, 3], [3, 0, 3], [0, 1, 2, 3])
  ask = Ask {
    item: :nut,
    amount: each(0..7),
    order: each(Order.all),
    single_lot: each(false, true),
    listing: each(Listing.unlisted, :preferring(picks), :only(picks)),
  }

  day: Day = each(0, 3)
  other = Ask { item: :nut, amount: 2, order: :oldest, single_lot: false, listing: :unlisted }
  _ = compare([
    :add(:nut, 3, 2, 3),
    :add(:nut, 3, 1, 5),
    :add(:nut, 1, 0, none),
    :add(:nut, 4, 3, 4),
    each(Step.withdraw(ask, day), :withdraw_all([other, ask], day)),
  ])
}

fn random_ask(edit rng: random.Rng) -> Ask {
  picks = List<Pick>.filled_by(rng.below(3), _ => rng.below(8))
  Ask {
    item: Item.all[rng.below(2)],
    amount: rng.below(7),
    order: Order.all[rng.below(2)],
    single_lot: rng.below(4) == 0,
    listing: match rng.below(8) {
      0 | 1 => :preferring(picks)
      2 => :only(picks)
      else => :unlisted
    },
  }
}

fn random_step(edit rng: random.Rng) -> Step {
  item = Item.all[rng.below(2)]
  day: Day = rng.below(6)
  expires: Day? = if day == 0 { none } else { day }
  match rng.below(23) {
    0..=4 => :add(item, rng.below(7), rng.below(6), expires)
    5 | 6 => :withdraw(random_ask(edit rng), day)
    7..=11 => :withdraw_all(List.filled_by(1 + rng.below(3), _ => random_ask(edit rng)), day)
    12..=14 => :give_back(rng.below(3), item, rng.below(5))
    15 | 16 => :give_back_to_lot(rng.below(2), rng.below(5), 1)
    17 => :give_back_all(rng.below(8))
    18 => :discard(rng.below(8), rng.below(3))
    19 => :discard_expired(day)
    else => :correct_expiry(rng.below(8), expires)
  }
}

// Generated steps are few, and most are refused. These runs are longer, and get more done.
test "the bag agrees with the model over long runs" {
  var rng = random.new(each(0..40))
  model = compare(List.filled_by(150, _ => random_step(edit rng)))
  expect model.issued.count(unit => unit.is_back) > 0 and model.receipt_days.size > 5
}

test "the bag agrees with the model, though it's saved and loaded before every step" (
  steps: List<Step>,
) {
  _ = compare(steps, reloads: true)
}

test "the bag agrees with the model over long runs of saving and loading" {
  var rng = random.new(each(0..20))
  _ = compare(List.filled_by(100, _ => random_step(edit rng)), reloads: true)
}

test "a bag that another program wrote agrees with the model from then on" {
  var rng = random.new(each(0..200))
  save = json.encode(random_stock(edit rng))
  _ = compare(List.filled_by(20, _ => random_step(edit rng)), save, reloads: each(false, true))
}
