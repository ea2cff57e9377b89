// Chooses the lots for a withdrawal. It only reads the bag, so a refusal has nothing to undo.

import ./lot { Lot, LotId, Units }
import ./receipt { Line }
import ./refusal { Refusal, Shortage }
import ./shelf { Order, Shelf }

// Which of a key's lots to use. A listed lot that's empty or expired is passed over.
pub type Choice =
  | any_lot
  | preferring(List<LotId>)  // These first, as they're listed, and then the others.
  | only(List<LotId>)        // These, as they're listed, and no others.

// What a withdrawal needs of one key.
pub data Need<K: Owned> {
  key: K,
  quantity: Int,
  order: Order = :oldest,
  single_lot: Bool = false,  // Take it all from the first lot that has enough.
  choice: Choice = :any_lot,
}

// Returns the lines that would meet all the needs. Each need gets what the earlier ones have left.
internal fn plan<K: Key + Copy + Owned, Data: Owned, Time: Plain + Key + Ordered>(
  needs: [Need<K>],
  lots: [Lot<K, Data, Time>],
  shelves: Map<K, Shelf<Time>>,
  now: Time,
) -> List<Line<K>> fails Refusal<K> {
  var draft = Draft<K> { lines: [], reserved: Map() }
  for position, need in needs { draft.meet(need, position, lots, shelves, now) }
  take draft.lines
}

// The lines so far, and the units that they take from each lot.
type Draft<K: Key + Copy + Owned> { lines: List<Line<K>>, reserved: Map<LotId, Units> }

// How far the search for one need's units has come.
data Search { position: Int, single_lot: Bool, missing: Units, largest_spare: Units = 0 }

fn Draft.meet<K: Key + Copy + Owned, Data: Owned, Time: Plain + Key + Ordered>(
  edit self,
  need: Need<K>,
  position: Int,
  lots: [Lot<K, Data, Time>],
  shelves: Map<K, Shelf<Time>>,
  now: Time,
) fails Refusal<K> {
  wanted = Units.of(need.quantity) else fail :negative_quantity(need.quantity)
  var search = Search { position, single_lot: need.single_lot, missing: wanted }

  // Every listed lot is checked, so that a wrong one is noticed before the day that it's needed.
  if need.choice is :preferring(listed) | :only(listed) {
    for id in listed {
      lot = lots.get(Int(id)) else fail :unknown_lot(id)
      if lot.key != need.key { fail :lot_of_another_key(id) }
      @draw(lot, edit search, now)
    }
  }

  if need.choice is not :only(_) and shelves.get(need.key) is some(shelf) {
    for entry in shelf.queue(need.order).iter() {
      if search.missing == 0 { break }
      @draw(lots[Int(entry.value)], edit search, now)
    }
  }

  if search.missing == 0 { return }
  available = if need.single_lot { search.largest_spare } else { wanted - search.missing }
  shortage = Shortage { need: position, key: need.key, wanted, available }
  fail if need.single_lot { :no_lot_large_enough(shortage) } else { :not_enough(shortage) }
}

// Takes what a lot can give toward the missing units.
fn Draft.draw<K: Key + Copy + Owned, Data: Owned, Time: Plain + Ordered>(
  edit self,
  lot: Lot<K, Data, Time>,
  edit search: Search,
  now: Time,
) {
  if lot.is_expired(now) { return }
  spare = lot.counts.held - (@reserved.get(lot.id) else 0)
  search.largest_spare = max(search.largest_spare, spare)
  taken = min(search.missing, spare)
  if taken == 0 or (search.single_lot and taken < search.missing) { return }

  @lines.push(Line.new(search.position, lot.key, lot.id, taken))
  @reserved.get_or_insert(lot.id, 0) += taken
  search.missing -= taken
}
