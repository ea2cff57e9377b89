// Chooses the lots for a withdrawal. It only reads the bag, so a refusal has nothing to undo.

part proofs/plan

import sorted
import ./ledger { is_from_usable_lot }
import ./lot { Lot, LotId, Units }
import ./receipt { Line, outstanding_from }
import ./refusal { Refusal, Shortage }
import ./shelf { Order, Rank, Shelves, goes_before, is_among, rank }

// Which of a key's lots to use. A listed lot that's empty or expired is passed over.
pub type Choice =
  | any_lot
  | preferring(List<LotId>)  // These first, as they're listed, and then the others.
  | only(List<LotId>)        // These, as they're listed, and no others.

// What a withdrawal needs of one key.
pub data Need<K: Owned> {
  key: K,
  quantity: Int,
  order: Order = :oldest,
  single_lot: Bool = false,  // Take it all from the first lot that has enough.
  choice: Choice = :any_lot,
}

// The units of each lot that are already promised to this withdrawal.
type Reserved = Map<LotId, Units>

// Returns the lines that would meet all the needs. Each need gets what the earlier ones have left.
internal fn plan<K: Key + Copy + Owned, Data: Owned, Time: Plain + Key + Ordered>(
  needs: [Need<K>],
  lots: [Lot<K, Data, Time>],
  shelves: Shelves<K, Time>,
  now: Time,
) -> List<Line<K>> fails Refusal<K> {
  proved require are_indexed(lots, shelves)
  claim if succeeds { meets(result, needs) }
  claim if succeeds { result.all(line => is_from_usable_lot(line, lots, now)) }
  claim if succeeds {
    lots.all(lot => outstanding_from(result, lot.id) <= lot.counts.held)
  }

  claim if are_in_stock(needs, lots, now) { succeeds }
  claim if fails { is_blocked(needs, lots, now) }
  claim if succeeds { needs.all(need => is_well_formed(need, lots)) }
  claim if succeeds { are_in_order(result, needs, lots, now) }

  var lines = List<Line<K>>(), reserved: Reserved = Map()
  for position, need in needs {
    // The needs so far are served in order, and just their units are reserved.
    invariant meets(lines, needs[..position])
    invariant are_in_order(lines, needs, lots, now)
    invariant are_reserved(lines, Map(), reserved, lots, now)
    invariant every key: K {
      stock(key, lots, reserved, now)
        == stock(key, lots, Map(), now) - demand(key, needs[..position])
    }

    proof is_blocked_unless_met(position, lines, needs, lots, reserved, now)
    more = meet(need, position, lots, shelves, now, edit reserved)
    proof stays_in_order(lines, more, position, needs, lots, reserved, now)
    lines.append(more)
  }

  lines
}

// Returns the lines for one need, and reserves their units.
fn meet<K: Key + Copy + Owned, Data: Owned, Time: Plain + Key + Ordered>(
  need: Need<K>,
  position: Int,
  lots: [Lot<K, Data, Time>],
  shelves: Shelves<K, Time>,
  now: Time,
  edit reserved: Reserved,
) -> List<Line<K>> fails Refusal<K> {
  proved require are_indexed(lots, shelves), is_covered(reserved, lots)
  claim if succeeds { result.sum(line => line.taken) == need.quantity }
  claim if succeeds {
    result.all(line => line.need == position and suits(line, need))
  }

  claim if succeeds { are_reserved(result, old reserved, reserved, lots, now) }
  claim if succeeds {
    has_stock_fallen(need.key, need.quantity, old reserved, reserved, lots, now)
  }

  claim if succeeds {
    result.all(line => is_in_turn(line, need, lots, reserved, now))
  }

  claim if is_plain(need) and need.quantity <= stock(need.key, lots, old reserved, now) { succeeds }
  claim if can_meet(need, lots, lot => spare(lot, old reserved, now)) { succeeds }
  claim if succeeds { is_well_formed(need, lots) }

  wanted = Units.of(need.quantity) else fail :negative_quantity(need.quantity)
  var search = Search { need, position, missing: wanted }

  // Every listed lot is checked, so that a wrong one is noticed before the day that it's needed.
  if need.choice is :preferring(listed) | :only(listed) {
    for at, id in listed {
      invariant search.need == need and search.position == position
      invariant are_reserved(search.lines, old reserved, reserved, lots, now)
      invariant search.lines.all(line => is_in_turn(line, need, lots, reserved, now))
      invariant if search.missing > 0 { has_tried(at, need, lots, reserved, now) }
      invariant listed[..at].all(seen => lots.get(Int(seen)) is some(lot) and lot.key == need.key)

      lot = lots.get(Int(id)) else fail :unknown_lot(id)
      if lot.key != need.key { fail :lot_of_another_key(id) }
      search.draw(lot, now, edit reserved)
    }
  }

  if need.choice is not :only(_) and shelves.queue(need.key, need.order) is some(queue) {
    for entry in queue.iter() {
      invariant search.need == need and search.position == position
      invariant are_reserved(search.lines, old reserved, reserved, lots, now)
      invariant search.lines.all(line => is_in_turn(line, need, lots, reserved, now))
      invariant shelves.are_queued(_rest.entries(), need.key, need.order)
      invariant if search.missing > 0 {
        has_tried(listed_lots(need).size, need, lots, reserved, now)
      }

      invariant if search.missing > 0 { has_all_spare(_rest.entries(), need, lots, reserved, now) }

      if search.missing == 0 { break }
      lot = lots[Int(entry.key.lot)]
      prove rank(lot, need.order) == entry.key
      prove every other in lots {
        if is_ahead(other, lot, need) { is_too_few(spare(other, reserved, now), need) }
      }

      search.draw(lot, now, edit reserved)
    }
  }

  proof stock_falls(need.key, search.lines, old reserved, reserved, lots, now)
  if search.missing > 0 {
    prove every lot in lots {
      if is_plain(need) and lot.key == need.key { spare(lot, reserved, now) == 0 }
    }

    prove if is_plain(need) { stock(need.key, lots, reserved, now) == 0 }
    proof cannot_be_met(need, search.lines, old reserved, reserved, lots, now)
    fail search.refusal()
  }

  take search.lines
}

// What has been found so far for one need.
type Search<K: Key + Copy + Owned> {
  need: read Need<K>,
  position: Int,
  lines: List<Line<K>> = [],
  missing: Units,
  largest_spare: Units = 0,
}
  claim @lines.sum(line => line.taken) + @missing == @need.quantity
  claim @lines.all(line => line.need == @position and suits(line, @need))
  claim if @need.single_lot { @missing == 0 or @missing == @need.quantity }

// Takes what a lot can give toward the missing units.
fn Search.draw<K: Key + Copy + Owned, Data: Owned, Time: Plain + Ordered>(
  edit self,
  lot: Lot<K, Data, Time>,
  now: Time,
  edit reserved: Reserved,
) {
  proved require allows(@need, lot.key, lot.id), (reserved.get(lot.id) else 0) <= lot.counts.held

  if lot.is_expired(now) { return }
  spare_units = lot.counts.held - (reserved.get(lot.id) else 0)
  @largest_spare = max(@largest_spare, spare_units)
  taken = min(@missing, spare_units)
  if taken == 0 or (@need.single_lot and taken < @missing) { return }

  @lines.push(Line.new(@position, lot.key, lot.id, taken))
  @missing -= taken
  reserved.get_or_insert(lot.id, 0) += taken
}

fn Search.refusal(self) -> Refusal<K> {
  available = if @need.single_lot { @largest_spare } else { @need.quantity - @missing }
  shortage = Shortage { need: @position, key: @need.key, wanted: @need.quantity, available }
  if @need.single_lot { :no_lot_large_enough(shortage) } else { :not_enough(shortage) }
}
