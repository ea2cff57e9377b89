// Chooses the lots for a withdrawal. It only reads the bag, so a refusal has nothing to undo.

import ./lot { Lot, LotId, Units }
import ./receipt { Line }
import ./refusal { Refusal, Shortage }
import ./shelf { Order, Shelf }

// What a withdrawal needs of one key.
pub data Need<K: Owned> { key: K, quantity: Int, order: Order = :oldest }

// Returns the lines that would meet all the needs. Each need gets what the earlier ones have left.
internal fn plan<K: Key + Copy + Owned, Data: Owned, Time: Plain + Key + Ordered>(
  needs: [Need<K>],
  lots: [Lot<K, Data, Time>],
  shelves: Map<K, Shelf<Time>>,
  now: Time,
) -> List<Line<K>> fails Refusal<K> {
  var draft = Draft<K> { lines: [], reserved: Map() }
  for position, need in needs {
    var missing = Units.of(need.quantity) else fail :negative_quantity(need.quantity)
    if shelves.get(need.key) is some(shelf) {
      for entry in shelf.queue(need.order).iter() {
        if missing == 0 { break }
        missing -= draft.draw(lots[Int(entry.value)], position, missing, now)
      }
    }

    if missing > 0 {
      available = need.quantity - missing
      fail :not_enough(Shortage { need: position, key: need.key, wanted: need.quantity, available })
    }
  }

  take draft.lines
}

// The lines so far, and the units that they take from each lot.
type Draft<K: Copy + Owned> { lines: List<Line<K>>, reserved: Map<LotId, Units> }

// The units that a lot has left to give.
fn Draft.spare<K: Copy + Owned, Data: Owned, Time: Plain + Ordered>(
  self,
  lot: Lot<K, Data, Time>,
  now: Time,
) -> Units {
  if lot.is_expired(now) { 0 } else { lot.counts.held - (@reserved.get(lot.id) else 0) }
}

// Takes as many of the missing units as a lot can give, and returns how many that was.
fn Draft.draw<K: Copy + Owned, Data: Owned, Time: Plain + Ordered>(
  edit self,
  lot: Lot<K, Data, Time>,
  need: Int,
  missing: Units,
  now: Time,
) -> Units {
  taken = min(missing, @spare(lot, now))
  if taken > 0 {
    @lines.push(Line { need, key: lot.key, lot: lot.id, taken })
    @reserved.get_or_insert(lot.id, 0) += taken
  }

  taken
}
