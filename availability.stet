// What has expired at a given time, and so what's still available. Only expired lots are read.

import ./ledger { Ledger }
import ./lot { Lot, Portion, are_portions, expired_units, portions_add_up_by_lot, units_of }
import ./shelf { Queue, Shelves, are_by_expiry, is_among }

// The units that a key's unexpired lots hold.
internal fn available_units<K: Key + Copy + Owned, Data: Owned, Time: Plain + Key + Ordered>(
  key: K,
  ledger: Ledger<K, Data, Time>,
  shelves: Shelves<K, Time>,
  now: Time,
) -> Int {
  proved require shelves.agree_with(ledger.lots, pending: [])
  claim result == ledger.lots.sum(lot => if lot.key == key {
    lot.counts.held - expired_units(lot, now)
  } else {
    0
  })

  queue = shelves.queue(key, :earliest_expiry) else return 0
  expired = expired_portions(queue, ledger.lots, now)
  proof portions_add_up_by_lot(expired, ledger.lots)
  prove expired.sum(portion => portion.units) <= ledger.counts(key).held
  prove every at in 0..=expired.size {
    0 <= expired[..at].sum(portion => portion.units) <= expired.sum(portion => portion.units)
  }

  ledger.counts(key).held - expired.sum(portion => portion.units)
}

// What a queue's expired lots still hold, from the earliest expiry on.
internal fn expired_portions<K: Owned, Data: Owned, Time: Plain + Key + Ordered>(
  queue: Queue<Time>,
  lots: [Lot<K, Data, Time>],
  now: Time,
) -> List<Portion> {
  proved require every at, lot in lots { Int(lot.id) == at }
  proved require queue.is_valid() and are_by_expiry(queue.entries(), lots)
  claim are_portions(result, lots)
  claim every lot in lots {
    units_of(result, lot.id)
      == if is_among(lot, queue.entries(), :earliest_expiry) { expired_units(lot, now) } else { 0 }
  }

  var portions = List<Portion>()
  for entry in queue.iter() {
    invariant are_by_expiry(_rest.entries(), lots)
    invariant _rest.entries().all(later => queue.entries().any(each => each.key == later.key))
    invariant every lot in lots {
      units_of(portions, lot.id)
        == if is_among(lot, queue.entries(), :earliest_expiry)
            and not is_among(lot, _rest.entries(), :earliest_expiry) {
              expired_units(lot, now)
            } else {
              0
            }
    }

    lot = lots[Int(entry.key.lot)]
    if not lot.is_expired(now) { break }
    portions.push(Portion { lot: lot.id, units: lot.counts.held })
  }

  portions
}
