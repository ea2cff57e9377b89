// Generic code is proved for the types that it's used with, so this file uses every call that has
// a claim. It has no "pub module" line, so the package's users can't import it.

import ./lotbag { Bag, LotId, Need, ReceiptId }

pub type Call<K: Owned, Time: Plain> =
  | add(K, Int, Time, Time?)
  | withdraw(Need<K>, Time)
  | withdraw_all(List<Need<K>>, Time)
  | give_back(ReceiptId, K, Int)
  | give_back_to_lot(ReceiptId, LotId, Int)
  | give_back_all(ReceiptId)
  | discard(LotId, Int)
  | discard_expired(Time)

fn make<K: Key + Copy + Owned, Time: Plain + Key + Ordered>(
  edit bag: Bag<K, Text, Time>,
  call: Call<K, Time>,
) {
  match call {
    :add(key, quantity, arrived, expires) => bag.add(key, quantity, "", arrived, expires)
    :withdraw(need, now) =>
      bag.withdraw(need.key, need.quantity, now, "", need.order, need.single_lot, need.choice)
    :withdraw_all(needs, now) => bag.withdraw_all(needs, now)
    :give_back(receipt, key, quantity) => bag.give_back(receipt, key, quantity)
    :give_back_to_lot(receipt, lot, quantity) => bag.give_back_to_lot(receipt, lot, quantity)
    :give_back_all(receipt) => bag.give_back_all(receipt)
    :discard(lot, quantity) => bag.discard(lot, quantity)
    :discard_expired(now) => bag.discard_expired(now)
  }
}

pub fn call_by_turns(edit bag: Bag<Int, Text, Int>, call: Call<Int, Int>) { make(edit bag, call) }

pub fn call_by_clock(edit bag: Bag<Text, Text>, call: Call<Text, Moment>) { make(edit bag, call) }
