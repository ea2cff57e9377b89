// Chooses the lots for a withdrawal. It only reads the bag, so a refusal has nothing to undo.

import ./ledger { is_from_usable_lot }
import ./lot { Lot, LotId, Units }
import ./receipt { Line }
import ./refusal { Refusal, Shortage }
import ./shelf { Order, Shelves }

// Which of a key's lots to use. A listed lot that's empty or expired is passed over.
pub type Choice =
  | any_lot
  | preferring(List<LotId>)  // These first, as they're listed, and then the others.
  | only(List<LotId>)        // These, as they're listed, and no others.

// What a withdrawal needs of one key.
pub data Need<K: Owned> {
  key: K,
  quantity: Int,
  order: Order = :oldest,
  single_lot: Bool = false,  // Take it all from the first lot that has enough.
  choice: Choice = :any_lot,
}

// The units of each lot that are already promised to this withdrawal.
type Reserved = Map<LotId, Units>

// Returns the lines that would meet all the needs. Each need gets what the earlier ones have left.
internal fn plan<K: Key + Copy + Owned, Data: Owned, Time: Plain + Key + Ordered>(
  needs: [Need<K>],
  lots: [Lot<K, Data, Time>],
  shelves: Shelves<K, Time>,
  now: Time,
) -> List<Line<K>> fails Refusal<K> {
  proved require every at, lot in lots { Int(lot.id) == at }
  claim if succeeds {
    every line in result { line.returned == 0 and is_from_usable_lot(line, lots, now) }
  }

  var lines = List<Line<K>>(), reserved: Reserved = Map()
  for position, need in needs {
    lines.append(meet(need, position, lots, shelves, now, edit reserved))
  }

  lines
}

fn meet<K: Key + Copy + Owned, Data: Owned, Time: Plain + Key + Ordered>(
  need: Need<K>,
  position: Int,
  lots: [Lot<K, Data, Time>],
  shelves: Shelves<K, Time>,
  now: Time,
  edit reserved: Reserved,
) -> List<Line<K>> fails Refusal<K> {
  wanted = Units.of(need.quantity) else fail :negative_quantity(need.quantity)
  var search = Search { need, position, missing: wanted }

  // Every listed lot is checked, so that a wrong one is noticed before the day that it's needed.
  if need.choice is :preferring(listed) | :only(listed) {
    for id in listed {
      lot = lots.get(Int(id)) else fail :unknown_lot(id)
      if lot.key != need.key { fail :lot_of_another_key(id) }
      search.draw(lot, now, edit reserved)
    }
  }

  if need.choice is not :only(_) and shelves.queue(need.key, need.order) is some(queue) {
    for entry in queue.iter() {
      if search.missing == 0 { break }
      search.draw(lots[Int(entry.key.lot)], now, edit reserved)
    }
  }

  if search.missing > 0 { fail search.refusal() }
  take search.lines
}

// What has been found so far for one need.
type Search<K: Key + Copy + Owned> {
  need: read Need<K>,
  position: Int,
  lines: List<Line<K>> = [],
  missing: Units,
  largest_spare: Units = 0,
}

// Takes what a lot can give toward the missing units.
fn Search.draw<K: Key + Copy + Owned, Data: Owned, Time: Plain + Ordered>(
  edit self,
  lot: Lot<K, Data, Time>,
  now: Time,
  edit reserved: Reserved,
) {
  if lot.is_expired(now) { return }
  spare = lot.counts.held - (reserved.get(lot.id) else 0)
  @largest_spare = max(@largest_spare, spare)
  taken = min(@missing, spare)
  if taken == 0 or (@need.single_lot and taken < @missing) { return }

  @lines.push(Line.new(@position, lot.key, lot.id, taken))
  @missing -= taken
  reserved.get_or_insert(lot.id, 0) += taken
}

fn Search.refusal(self) -> Refusal<K> {
  available = if @need.single_lot { @largest_spare } else { @need.quantity - @missing }
  shortage = Shortage { need: @position, key: @need.key, wanted: @need.quantity, available }
  if @need.single_lot { :no_lot_large_enough(shortage) } else { :not_enough(shortage) }
}
