// Saves and loads large bags of several shapes, and loads texts that are large in other ways, each
// within the harness's time limit.

import json { RawJson }
import lotbag { Bag, Need }
import ./harness { check, timed }

const size = 200_000

type Stock = Bag<Text, Text, Int>

type Shape = small_receipts | one_need | many_keys | one_lot

fn stock_of(shape: Shape) -> Stock {
  var bag = Stock.new()
  for n in 0..size {
    key: Text = if shape == :many_keys { "part {n}" } else { "ore" }
    match shape {
      :one_lot => if n == 0 { bag.add(key, 3 * size, "", arrived: 0) }
      else => bag.add(key, 3, "", arrived: size - n, expires: 1 + n)
    }
  }

  match shape {
    :small_receipts => for _ in 0..size { bag.withdraw("ore", 1, now: 0) }
    :one_need => bag.give_back(bag.withdraw("ore", 3 * size, now: 0).id, "ore", 2 * size)
    :many_keys => bag.withdraw_all(bag.keys().map(key => Need { key, quantity: 1 }), now: 0)
    :one_lot => bag.withdraw_all(List.filled(size, Need<Text> { key: "ore", quantity: 1 }), now: 0)
  }

  bag
}

fn rule_broken_by(text: Str) -> Int? {
  _ = Stock.load(text) catch refusal { return refusal.rule() }
  none
}

fn check_refused(what: Str, text: Str, rule: Int) {
  check(timed("refuse {what}", () => rule_broken_by(text)) == rule, "the rule for {what}")
}

// Its lots' data is unread JSON, in which every object repeats a name.
fn save_and_load_repeats(lot_count: Int, objects_each: Int) {
  text = `{"a":1,"a":`.repeat(objects_each) + "2" + "\}".repeat(objects_each)
  data = RawJson.read_json(text) else panic("it's JSON")
  var bag = Bag<Text, RawJson, Int>.new()
  for n in 0..lot_count { bag.add("ore", 1, data, arrived: n) }

  what = "save and load {lot_count} lots of {objects_each} repeats"
  loaded = timed(what, () => Bag<Text, RawJson, Int>.load(bag.save()))
  check(loaded.all_lots().count(lot => lot.data == data) == lot_count, "the unread data")
}

fn main() {
  for shape in Shape.all {
    bag = stock_of(shape)
    loaded = timed("save and load {shape.name}", () => Stock.load(bag.save()))
    check(loaded.keys().sum(key => loaded.available(key, 0)) == 2 * size, "what's available")
    check(loaded.save() == bag.save(), "the second save")
  }

  save_and_load_repeats(size, 1)
  save_and_load_repeats(1, 5 * size)

  digits = "9".repeat(10_000_000)
  check_refused("a long version", `{"version":` + digits + "\}", 2)
  check_refused("a long id", `{"version":1,"lots":[{"id":` + digits + "\}]\}", 1)
  deep = "[".repeat(5_000_000) + "]".repeat(5_000_000)
  check_refused("deep lists", `{"version":1,"lots":[{"id":` + deep + "\}]\}", 1)
}
