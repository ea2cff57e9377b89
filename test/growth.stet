// Checks that a call's time doesn't grow with what it has no need to look at. Each time is compared
// with another from the same run, so the machine's speed doesn't matter.

import lotbag { Bag, Choice, LotId, Need, Order, ReceiptId, Refusal }
import ./harness { check }

type Stock = Bag<Int, (), Int>

const ore = 0  // The key that the calls are about.
const clutter_size = 100_000
const repeats = 500
const need_count = 10_000

// What else a bag may have in it.
type Clutter =
  | used_up_keys
  | discarded_keys
  | stocked_keys
  | used_up_lots
  | discarded_lots
  | later_lots
  | receipts

// `keys` and `lots` are left out, since their answers grow with the clutter.
type Call =
  | add
  | withdraw
  | preview
  | give_back
  | give_back_to_lot
  | give_back_all
  | discard
  | discard_expired
  | correct_expiry
  | available
  | counts
  | destinations
  | look_up

// The calls use lot 1 and receipt 1, and trace or correct lot 0. No lot that holds units expires
// before 9.
fn new_stock() -> Stock {
  var bag = Stock.new()
  for quantity in [1, 1_000_000_000] {
    bag.add(ore, 2 * quantity, (), arrived: 1, expires: 9)
    bag.withdraw(ore, quantity + 1, now: 0)
  }

  bag
}

fn cluttered(clutter: Clutter) -> Stock {
  var bag = new_stock()
  for n in 1..=clutter_size {
    match clutter {
      :used_up_keys | :used_up_lots => {
        key = if clutter == :used_up_keys { n } else { ore }
        bag.add(key, 1, (), arrived: 0, expires: 1)
        bag.withdraw(key, 1, now: 0)
      }
      :discarded_keys => bag.add(n, 1, (), arrived: 0, expires: 1)
      :discarded_lots => bag.add(ore, 1, (), arrived: 0, expires: 1)
      :stocked_keys => bag.add(n, 1, (), arrived: 0, expires: 9)
      :later_lots => bag.add(ore, 1, (), arrived: 2, expires: 10)
      :receipts => bag.withdraw(ore, 1, now: 0)
    }
  }

  bag.discard_expired(1)
  bag
}

// A query's answer is checked, so that the compiler can't drop the call.
fn make(edit bag: Stock, call: Call, n: Int) {
  now = 1 + n % 8
  order = Order.all[n % 2]
  match call {
    :add => bag.add(ore, 1, (), arrived: 1, expires: 9)
    :withdraw => bag.withdraw(ore, 1, now, order: order, single_lot: n % 3 == 0)
    :preview =>
      check(bag.preview([Need { key: ore, quantity: 1, order }], now).size == 1, "a preview")
    :give_back => bag.give_back(ReceiptId(1), ore, 1)
    :give_back_to_lot => bag.give_back_to_lot(ReceiptId(1), LotId(1), 1)
    :give_back_all => bag.give_back_all(bag.withdraw(ore, 1, now).id)
    :discard => bag.discard(LotId(1), 1)
    :discard_expired => {
      bag.add(ore, 1, (), arrived: 0, expires: now)
      check(bag.discard_expired(now).size == 1, "what had expired")
    }
    :correct_expiry => {
      bag.correct_expiry(bag.add(ore, 1, (), arrived: 1, expires: 9), 9 + now)
      bag.correct_expiry(LotId(0), now)
    }
    :available => check(bag.available(ore, now) > 0, "what's available")
    :counts => check(bag.counts(ore).held > 0, "the counts")
    :destinations => check(bag.destinations(LotId(0))?.size == 1, "the destinations")
    :look_up =>
      check(bag.lot(LotId(1)) is not none and bag.receipt(ReceiptId(1)) is not none, "a lookup")
  }
}

// The best of a few tries, so that neither a pause of the machine nor a list's growing counts.
fn time_of<E>(work: fn() fails E) -> Duration fails E {
  var best = 24h
  for _ in 0..5 {
    start = Clock.monotonic()
    work()
    best = min(best, Clock.monotonic() - start)
  }

  best
}

fn time_of_calls(take bag: Stock, call: Call) -> Duration {
  time_of(() => {
    for n in 0..repeats { make(edit bag, call, n) }
  })
}

// The margin allows for deeper indexes, but not for a search.
fn keeps_pace(what: Str, time: Duration, usual: Duration) -> Bool {
  if time <= usual * 20 + 5ms { return true }
  Console.print("{what} took {time}, against {usual}")
  false
}

fn calls_ignore_clutter() -> Bool {
  var passes = true
  for clutter in Clutter.all {
    bag = cluttered(clutter)
    for call in Call.all {
      time = time_of_calls(copy bag, call)
      usual = time_of_calls(new_stock(), call)
      if not keeps_pace("{call.name} among {clutter.name}", time, usual) { passes = false }
    }
  }

  passes
}

// How the needs of one withdrawal differ from each other.
type Mix = alike | two_keys | two_orders | three_sizes | some_single | preferring | only

// The nth need of a withdrawal. `lot` is the one that's added for it.
fn need_of(mix: Mix, n: Int, order: Order, single_lot: Bool, lot: LotId) -> Need<Int> {
  need = Need<Int> { key: ore, quantity: 2, order, single_lot }
  match mix {
    :alike => need
    :two_keys => Need { ..need, key: n % 2 }
    :two_orders => Need { ..need, order: Order.all[n % 2] }
    :three_sizes => Need { ..need, quantity: 2 + n % 3 }
    :some_single => Need { ..need, single_lot: n % 2 == 0 }
    :preferring => Need { ..need, choice: if n % 2 == 0 { :preferring([lot]) } else { :any_lot } }
    :only => Need { ..need, choice: if n % 2 == 0 { :only([lot]) } else { :any_lot } }
  }
}

// Needs take about as long together as they do one at a time.
fn batch_keeps_pace(mix: Mix, order: Order, single_lot: Bool) -> Bool {
  var bag = Stock.new(), needs = List<Need<Int>>()
  bag.add(ore, 1, (), arrived: 0, expires: 1)  // Too small for a single lot, and always first.
  for n in 0..need_count {
    need = need_of(mix, n, order, single_lot, LotId(n + 1))
    bag.add(need.key, need.quantity, (), arrived: n, expires: 1 + n)
    needs.push(need)
  }

  time = time_of(() => bag.give_back_all(bag.withdraw_all(needs, now: 0).id))
  usual = time_of(() => {
    for receipt in needs.map(need => bag.withdraw_all([need], now: 0).id) {
      bag.give_back_all(receipt)
    }
  })

  keeps_pace("{mix.name} needs by {order.name}, single_lot: {single_lot}", time, usual)
}

const gem = 1   // A key with one lot, of 5.
const salt = 2  // A key with none.

// How a withdrawal comes to be short, though the ore has many lots.
type Shortfall =
  | more_than_is_held
  | more_than_an_int
  | preferring
  | only_with_the_expired
  | second_need
  | another_key
  | another_keys_listed_lot
  | before_a_negative_need
  | before_a_single_lot
  | after_a_listed_lot
  | after_another_keys_single_lot

// The ore has `usable` lots of 1, from lot 2 on, and lot 1 has expired.
fn needs_of(shortfall: Shortfall, usable: Int, order: Order) -> List<Need<Int>> {
  all = Need<Int> { key: ore, quantity: usable, order }
  one = Need<Int> { ..all, quantity: 1 }
  too_many = Need<Int> { ..all, quantity: usable + 101 }
  match shortfall {
    :more_than_is_held => [too_many]
    :more_than_an_int => [one, Need { ..all, quantity: Int.max_value() }]
    :preferring => [Need { ..too_many, choice: :preferring([LotId(2), LotId(1), LotId(2)]) }]
    :only_with_the_expired => [Need { ..all, quantity: usable + 1 }]
    :second_need => [all, one]
    :another_key => [all, Need { ..one, key: salt }]
    :another_keys_listed_lot => [all, Need { key: gem, quantity: 6, choice: :only([LotId(0)]) }]
    :before_a_negative_need => [too_many, Need { ..all, quantity: -usable - 101 }]
    :before_a_single_lot => [too_many, Need { ..one, single_lot: true }]
    :after_a_listed_lot => [Need { ..one, choice: :only([LotId(2)]) }, all]
    :after_another_keys_single_lot => [all, Need { key: gem, quantity: 2, single_lot: true }, one]
  }
}

fn time_of_refusals(shortfall: Shortfall, usable: Int, order: Order) -> Duration {
  var bag = Stock.new()
  bag.add(gem, 5, (), arrived: 0)
  bag.add(ore, 100, (), arrived: 0, expires: 1)
  for n in 0..usable {
    bag.add(ore, 1, (), arrived: n, expires: if n % 2 == 0 { 9 } else { none })
  }

  needs = needs_of(shortfall, usable, order)
  time_of(() => {
    for now in 1..9 {
      check(is_short(() => _ = bag.preview(needs, now)), "a preview's refusal")
      check(is_short(() => bag.withdraw_all(needs, now)), "a withdrawal's refusal")
    }
  })
}

fn is_short(call: fn() fails Refusal<Int>) -> Bool {
  call() catch refusal { return refusal is :not_enough(_) }
  false
}

fn refusals_ignore_usable_lots() -> Bool {
  var passes = true
  for shortfall in Shortfall.all {
    for order in Order.all {
      time = time_of_refusals(shortfall, clutter_size, order)
      usual = time_of_refusals(shortfall, 10, order)
      if not keeps_pace("refusing {shortfall.name} by {order.name}", time, usual) { passes = false }
    }
  }

  passes
}

// The need's lot comes before all of the expired ones, so a withdrawal has no cause to count them.
fn time_among_expired(expired: Int, choice: Choice) -> Duration {
  var bag = Stock.new()
  bag.add(ore, Int.max_value() / 2, (), arrived: 0)
  for _ in 0..expired { bag.add(ore, 1, (), arrived: 1, expires: 1) }
  time_of(() => {
    for _ in 0..repeats { bag.withdraw(ore, 1_000_000, now: 1, choice: choice) }
  })
}

fn withdrawals_ignore_later_expired_lots() -> Bool {
  choices: List<Choice> = [:any_lot, :preferring([LotId(0)]), :only([LotId(0)])]
  choices.all(choice => {
    time = time_among_expired(clutter_size, choice)
    keeps_pace("withdrawing among expired lots", time, time_among_expired(0, choice))
  })
}

// What a lot's earlier withdrawals were like.
type History = rising_times | falling_times | one_time | all_returned | one_receipt

// Lot 0's withdrawals are all before day 1.
fn with_history(history: History, size: Int) -> Stock {
  var bag = Stock.new()
  bag.add(ore, 1_000_000_000, (), arrived: 0)
  match history {
    :rising_times => for n in 0..size { bag.withdraw(ore, 1, now: n + 1 - size) }
    :falling_times => for n in 0..size { bag.withdraw(ore, 1, now: -n) }
    :one_time => for _ in 0..size { bag.withdraw(ore, 1, now: 0) }
    :all_returned => for n in 0..size { bag.give_back_all(bag.withdraw(ore, 1, now: -n).id) }
    :one_receipt => bag.withdraw_all(List.filled(size, Need { key: ore, quantity: 1 }), now: 0)
  }

  bag
}

// Half of them are refused. Without the withdrawals, the compiler could share one search among
// them.
fn time_of_corrections(take bag: Stock) -> Duration {
  time_of(() => {
    for n in 0..repeats {
      bag.withdraw(ore, 1, now: 0)
      _ = bag.correct_expiry(LotId(0), n % 2) catch _ {
        check(n % 2 == 0, "a correction's refusal")
      }
    }
  })
}

fn corrections_ignore_history() -> Bool {
  var passes = true
  for history in History.all {
    bag = with_history(history, clutter_size)
    usual = time_of_corrections(with_history(history, 1))
    what = "correcting after {history.name}"
    if not keeps_pace("{what}, once loaded,", time_of_corrections(Stock.load(bag.save())), usual) {
      passes = false
    }

    if not keeps_pace(what, time_of_corrections(bag), usual) { passes = false }
  }

  passes
}

fn main() -> u8 {
  var passes = calls_ignore_clutter()
  if not refusals_ignore_usable_lots() { passes = false }
  if not corrections_ignore_history() { passes = false }
  if not withdrawals_ignore_later_expired_lots() { passes = false }
  for mix in Mix.all {
    for order in Order.all {
      for single_lot in [false, true] {
        if not batch_keeps_pace(mix, order, single_lot) { passes = false }
      }
    }
  }

  if passes { 0 } else { 1 }
}
