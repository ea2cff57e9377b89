// The index of one key's lots. It lists only those that hold units, so that a withdrawal's cost
// doesn't grow with the bag's history.

import sorted { SortedMap }
import ./lot { Counts, Lot, LotId, Portion }

// The order in which a key's lots are used. Lots that tie go in the order that they were added.
pub type Order =
  | oldest           // By arrival.
  | earliest_expiry  // By expiry and then arrival. Lots that never expire go last.

// Lots with lower ranks are used first.
type Rank<Time> = (Bool, Time, Time, LotId)

fn rank<K: Owned, Data: Owned, Time: Plain + Ordered>(
  lot: Lot<K, Data, Time>,
  order: Order,
) -> Rank<Time> {
  match order {
    :oldest => (false, lot.arrived, lot.arrived, lot.id)
    :earliest_expiry => (lot.expires is none, lot.expires else lot.arrived, lot.arrived, lot.id)
  }
}

internal type Queue<Time: Plain + Key + Ordered> = SortedMap<Rank<Time>, LotId>

internal type Shelf<Time: Plain + Key + Ordered> {
  pub counts: Counts,  // Of all the key's lots, even those that aren't listed.
  by_arrival: Queue<Time>,
  by_expiry: Queue<Time>,
}

internal fn Shelf.new() -> Shelf<Time> {
  Shelf { counts: Counts.empty(), by_arrival: SortedMap.new(), by_expiry: SortedMap.new() }
}

internal fn Shelf.queue(self, order: Order) -> read Queue<Time> {
  match order {
    :oldest => @by_arrival
    :earliest_expiry => @by_expiry
  }
}

// What the expired lots still hold, from the earliest expiry on.
internal fn Shelf.expired<Time: Plain + Key + Ordered, K: Owned, Data: Owned>(
  self,
  lots: [Lot<K, Data, Time>],
  now: Time,
) -> List<Portion> {
  var portions = List<Portion>()
  for entry in @by_expiry.iter() {
    lot = lots[Int(entry.value)]
    if not lot.is_expired(now) { break }
    portions.push(Portion { lot: lot.id, units: lot.counts.held })
  }

  portions
}

// Lists a lot if it holds units, and otherwise drops it. This has to follow each change to a lot.
internal fn Shelf.refile<Time: Plain + Key + Ordered, K: Owned, Data: Owned>(
  edit self,
  lot: Lot<K, Data, Time>,
) {
  if lot.counts.held > 0 {
    _ = @by_arrival.put(rank(lot, :oldest), lot.id)
    _ = @by_expiry.put(rank(lot, :earliest_expiry), lot.id)
  } else {
    _ = @by_arrival.remove(rank(lot, :oldest))
    _ = @by_expiry.remove(rank(lot, :earliest_expiry))
  }
}
