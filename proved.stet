// Generic code is proved for the types that it's used with, so this file makes every one of a
// bag's calls. Add each new one here. It has no "pub module" line, so the package's users can't
// import it, and the line below doesn't make their builds prove the package's guards.

must only panic explicitly

import json { Json }
import sorted
import ./lotbag { Bag, Choice, LotId, Need, Order, Receipt, ReceiptId, Refusal }

pub type Call<K: Owned, Time: Plain> =
  | add(K, Int, Text, Time, Time?)
  | withdraw(Need<K>, Time, Text)
  | withdraw_all(List<Need<K>>, Time, Text)
  | give_back(ReceiptId, K, Int)
  | give_back_to_lot(ReceiptId, LotId, Int)
  | give_back_all(ReceiptId)
  | discard(LotId, Int)
  | discard_expired(Time)
  | correct_expiry(LotId, Time?)
  | preview(List<Need<K>>, Time)
  | lot(LotId)
  | receipt(ReceiptId)
  | history
  | lots(K, Order)
  | keys
  | counts(K)
  | available(K, Time)
  | destinations(LotId)
  | save
  | load(List<u8>)

fn make<K: Key + Copy + Owned + Json, Time: Plain + Key + Ordered + Json>(
  edit bag: Bag<K, Text, Time>,
  call: Call<K, Time>,
) {
  // A queue can only panic when it gets to 2^48 lots.
  claim never panics except [sorted.SortedMap.count_one_more]
  claim terminates

  match call {
    :add(key, quantity, data, arrived, expires) => bag.add(key, quantity, data, arrived, expires)
    :withdraw(need, now, note) => _ = withdraw_one(edit bag, need, now, note)
    :withdraw_all(needs, now, note) => bag.withdraw_all(needs, now, note)
    :give_back(receipt, key, quantity) => bag.give_back(receipt, key, quantity)
    :give_back_to_lot(receipt, lot, quantity) => bag.give_back_to_lot(receipt, lot, quantity)
    :give_back_all(receipt) => bag.give_back_all(receipt)
    :discard(lot, quantity) => bag.discard(lot, quantity)
    :discard_expired(now) => bag.discard_expired(now)
    :correct_expiry(lot, expires) => bag.correct_expiry(lot, expires)
    :preview(needs, now) => _ = bag.preview(needs, now)
    :lot(lot) => _ = bag.lot(lot)
    :receipt(receipt) => _ = bag.receipt(receipt)
    :history => _ = (bag.all_lots(), bag.all_receipts())
    :lots(key, order) => _ = bag.lots(key, order)
    :keys => _ = bag.keys()
    :counts(key) => _ = bag.counts(key)
    :available(key, now) => _ = bag.available(key, now)
    :destinations(lot) => _ = bag.destinations(lot)
    :save => _ = bag.save()
    :load(text) => bag = Bag<K, Text, Time>.load(text)
  }
}

// `withdraw` is `withdraw_all` of one need: it has the same receipt or refusal, and leaves the same
// bag.
fn withdraw_one<K: Key + Copy + Owned, Time: Plain + Key + Ordered>(
  edit bag: Bag<K, Text, Time>,
  need: Need<K>,
  now: Time,
  note: Str,
) -> Receipt<K, Time> fails Refusal<K> {
  claim same as withdraw_list_of_one

  bag.withdraw(need.key, need.quantity, now, note, need.order, need.single_lot, need.choice)
}

fn withdraw_list_of_one<K: Key + Copy + Owned, Time: Plain + Key + Ordered>(
  edit bag: Bag<K, Text, Time>,
  need: Need<K>,
  now: Time,
  note: Str,
) -> Receipt<K, Time> fails Refusal<K> {
  bag.withdraw_all([need], now, note)
}

// After a correction, none of the lot is handed out at or after its new expiry.
pub fn correct_then_withdraw(
  edit bag: Bag<Int, Text, Int>,
  lot: LotId,
  expiry: Int,
  needs: [Need<Int>],
  now: Int,
) -> Receipt<Int, Int> fails Refusal<Int> {
  claim if succeeds and now >= expiry { result.lines.all(line => line.lot != lot) }

  bag.correct_expiry(lot, expiry)
  bag.withdraw_all(needs, now)
}

pub fn call_by_turns(edit bag: Bag<Int, Text, Int>, call: Call<Int, Int>) { make(edit bag, call) }

pub fn call_by_clock(edit bag: Bag<Text, Text>, call: Call<Text, Moment>) { make(edit bag, call) }
