// Chooses the lots for a withdrawal. It only reads the bag, so a refusal has nothing to undo.

import ./lot { Lot, Units }
import ./receipt { Line }
import ./refusal { Refusal, Shortage }
import ./shelf { Order, Shelf }

// What a withdrawal needs of one key.
pub data Need<K: Owned> { key: K, quantity: Int, order: Order = :oldest }

internal fn plan<K: Key + Copy + Owned, Data: Owned, Time: Plain + Key + Ordered>(
  need: Need<K>,
  lots: [Lot<K, Data, Time>],
  shelves: Map<K, Shelf<Time>>,
  now: Time,
) -> List<Line<K>> fails Refusal<K> {
  var missing = Units.of(need.quantity) else fail :negative_quantity(need.quantity)
  var lines = List<Line<K>>()
  if shelves.get(need.key) is some(shelf) {
    for entry in shelf.queue(need.order).iter() {
      if missing == 0 { break }
      lot = lots[Int(entry.value)]
      if lot.is_expired(now) { continue }
      taken = min(missing, lot.counts.held)
      lines.push(Line { key: need.key, lot: lot.id, taken })
      missing -= taken
    }
  }

  if missing > 0 {
    available = need.quantity - missing
    fail :not_enough(Shortage { key: need.key, wanted: need.quantity, available })
  }

  lines
}
