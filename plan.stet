// Chooses the lots for a withdrawal. It only reads the bag, so a refusal has nothing to undo.

import ./ledger { is_from_usable_lot }
import ./lot { Lot, LotId, Units }
import ./receipt { Line, outstanding_from }
import ./refusal { Refusal, Shortage }
import ./shelf { Order, Shelves, rank }

// Which of a key's lots to use. A listed lot that's empty or expired is passed over.
pub type Choice =
  | any_lot
  | preferring(List<LotId>)  // These first, as they're listed, and then the others.
  | only(List<LotId>)        // These, as they're listed, and no others.

// What a withdrawal needs of one key.
pub data Need<K: Owned> {
  key: K,
  quantity: Int,
  order: Order = :oldest,
  single_lot: Bool = false,  // Take it all from the first lot that has enough.
  choice: Choice = :any_lot,
}

// The units of each lot that are already promised to this withdrawal.
type Reserved = Map<LotId, Units>

// Returns the lines that would meet all the needs. Each need gets what the earlier ones have left.
internal fn plan<K: Key + Copy + Owned, Data: Owned, Time: Plain + Key + Ordered>(
  needs: [Need<K>],
  lots: [Lot<K, Data, Time>],
  shelves: Shelves<K, Time>,
  now: Time,
) -> List<Line<K>> fails Refusal<K> {
  proved require are_indexed(lots, shelves)
  claim if succeeds { meets(result, needs) }
  claim if succeeds { result.all(line => is_from_usable_lot(line, lots, now)) }
  claim if succeeds {
    lots.all(lot => outstanding_from(result, lot.id) <= lot.counts.held)
  }

  claim if are_in_stock(needs, lots, now) { succeeds }

  var lines = List<Line<K>>(), reserved: Reserved = Map()
  for position, need in needs {
    invariant meets(lines, needs[..position])
    invariant lines.all(line => is_from_usable_lot(line, lots, now))
    invariant are_reserved(lines, Map(), reserved, lots)
    invariant every key: K {
      stock(key, lots, reserved, now)
        == stock(key, lots, Map(), now) - demand(key, needs[..position])
    }

    lines.append(meet(need, position, lots, shelves, now, edit reserved))
  }

  lines
}

fn meet<K: Key + Copy + Owned, Data: Owned, Time: Plain + Key + Ordered>(
  need: Need<K>,
  position: Int,
  lots: [Lot<K, Data, Time>],
  shelves: Shelves<K, Time>,
  now: Time,
  edit reserved: Reserved,
) -> List<Line<K>> fails Refusal<K> {
  proved require are_indexed(lots, shelves),
    lots.all(lot => (reserved.get(lot.id) else 0) <= lot.counts.held)
  claim if succeeds { result.sum(line => line.taken) == need.quantity }
  claim if succeeds {
    result.all(line => line.need == position and suits(line, need))
  }

  claim if succeeds { result.all(line => is_from_usable_lot(line, lots, now)) }
  claim if succeeds { are_reserved(result, old reserved, reserved, lots) }
  claim if succeeds {
    has_stock_fallen(need.key, need.quantity, old reserved, reserved, lots, now)
  }

  claim if is_plain(need) and need.quantity <= stock(need.key, lots, old reserved, now) { succeeds }

  wanted = Units.of(need.quantity) else fail :negative_quantity(need.quantity)
  var search = Search { need, position, missing: wanted }

  // Every listed lot is checked, so that a wrong one is noticed before the day that it's needed.
  if need.choice is :preferring(listed) | :only(listed) {
    for id in listed {
      invariant search.need == need and search.position == position
      invariant search.lines.all(line => is_from_usable_lot(line, lots, now))
      invariant are_reserved(search.lines, old reserved, reserved, lots)
      invariant has_stock_fallen(
        need.key,
        wanted - search.missing,
        old reserved,
        reserved,
        lots,
        now,
      )

      lot = lots.get(Int(id)) else fail :unknown_lot(id)
      if lot.key != need.key { fail :lot_of_another_key(id) }
      spec before = reserved
      search.draw(lot, now, edit reserved)
      proof stock_falls(id, before, reserved, lots, now)
    }
  }

  if need.choice is not :only(_) and shelves.queue(need.key, need.order) is some(queue) {
    for entry in queue.iter() {
      invariant search.need == need and search.position == position
      invariant search.lines.all(line => is_from_usable_lot(line, lots, now))
      invariant are_reserved(search.lines, old reserved, reserved, lots)
      invariant has_stock_fallen(
        need.key,
        wanted - search.missing,
        old reserved,
        reserved,
        lots,
        now,
      )
      invariant _rest.entries().all(later => shelves.has(need.key, need.order, later.key))
      invariant if is_plain(need) and search.missing > 0 {
        every lot in lots {
          if lot.key == need.key and spare(lot, reserved, now) > 0 {
            _rest.entries().any(later => later.key == rank(lot, need.order))
          }
        }
      }

      if search.missing == 0 { break }
      spec before = reserved
      search.draw(lots[Int(entry.key.lot)], now, edit reserved)
      proof stock_falls(entry.key.lot, before, reserved, lots, now)
    }
  }

  if search.missing > 0 { fail search.refusal() }
  take search.lines
}

// What has been found so far for one need.
type Search<K: Key + Copy + Owned> {
  need: read Need<K>,
  position: Int,
  lines: List<Line<K>> = [],
  missing: Units,
  largest_spare: Units = 0,
}
  claim @lines.sum(line => line.taken) + @missing == @need.quantity
  claim @lines.all(line => line.need == @position and suits(line, @need))
  claim if @need.single_lot { @missing == 0 or @missing == @need.quantity }

// Takes what a lot can give toward the missing units.
fn Search.draw<K: Key + Copy + Owned, Data: Owned, Time: Plain + Ordered>(
  edit self,
  lot: Lot<K, Data, Time>,
  now: Time,
  edit reserved: Reserved,
) {
  proved require allows(@need, lot.key, lot.id)

  if lot.is_expired(now) { return }
  spare_units = lot.counts.held - (reserved.get(lot.id) else 0)
  @largest_spare = max(@largest_spare, spare_units)
  taken = min(@missing, spare_units)
  if taken == 0 or (@need.single_lot and taken < @missing) { return }

  @lines.push(Line.new(@position, lot.key, lot.id, taken))
  @missing -= taken
  reserved.get_or_insert(lot.id, 0) += taken
}

fn Search.refusal(self) -> Refusal<K> {
  available = if @need.single_lot { @largest_spare } else { @need.quantity - @missing }
  shortage = Shortage { need: @position, key: @need.key, wanted: @need.quantity, available }
  if @need.single_lot { :no_lot_large_enough(shortage) } else { :not_enough(shortage) }
}

// The claims above are written in terms of these definitions, which are never compiled.

// Each need gets exactly its quantity, on lines that suit it, and there are no other lines.
internal spec fn meets<K: Key + Owned>(lines: [Line<K>], needs: [Need<K>]) -> Bool {
  lines.all(line => 0 <= line.need < needs.size and suits(line, needs[line.need]))
    and every position, need in needs {
      lines.sum(line => if line.need == position { line.taken } else { 0 }) == need.quantity
    }
}

spec fn suits<K: Key + Owned>(line: Line<K>, need: Need<K>) -> Bool {
  allows(need, line.key, line.lot)
    and line.taken > 0
    and line.returned == 0
    and (if need.single_lot { line.taken == need.quantity })
}

spec fn allows<K: Key + Owned>(need: Need<K>, key: K, lot: LotId) -> Bool {
  key == need.key and (if need.choice is :only(listed) { listed.has(lot) })
}

spec fn are_indexed<K: Key + Copy + Owned, Data: Owned, Time: Plain + Key + Ordered>(
  lots: [Lot<K, Data, Time>],
  shelves: Shelves<K, Time>,
) -> Bool {
  (every at, lot in lots { Int(lot.id) == at })
    and shelves.list_only(lots)
    and shelves.list_all(lots)
}

// The lines' units have been added to those reserved, and each lot holds enough for them.
spec fn are_reserved<K: Owned, Data: Owned, Time: Plain + Ordered>(
  lines: [Line<K>],
  before: Reserved,
  after: Reserved,
  lots: [Lot<K, Data, Time>],
) -> Bool {
  every lot in lots {
    (after.get(lot.id) else 0) == (before.get(lot.id) else 0) + outstanding_from(lines, lot.id)
      and (after.get(lot.id) else 0) <= lot.counts.held
  }
}

// A need that any of its key's lots can go toward.
spec fn is_plain<K: Owned>(need: Need<K>) -> Bool {
  need.quantity >= 0 and not need.single_lot and need.choice is :any_lot
}

// The needs are all plain, and each key's unexpired lots hold all that's asked of that key.
internal spec fn are_in_stock<K: Key + Owned, Data: Owned, Time: Plain + Ordered>(
  needs: [Need<K>],
  lots: [Lot<K, Data, Time>],
  now: Time,
) -> Bool {
  needs.all(need => is_plain(need) and demand(need.key, needs) <= stock(need.key, lots, Map(), now))
}

spec fn demand<K: Key + Owned>(key: K, needs: [Need<K>]) -> Int {
  needs.sum(need => if need.key == key { need.quantity } else { 0 })
}

spec fn spare<K: Owned, Data: Owned, Time: Plain + Ordered>(
  lot: Lot<K, Data, Time>,
  reserved: Reserved,
  now: Time,
) -> Int {
  if lot.expires is some(expiry) and expiry <= now {
    0
  } else {
    lot.counts.held - (reserved.get(lot.id) else 0)
  }
}

spec fn stock<K: Key + Owned, Data: Owned, Time: Plain + Ordered>(
  key: K,
  lots: [Lot<K, Data, Time>],
  reserved: Reserved,
  now: Time,
) -> Int {
  lots.sum(lot => if lot.key == key { spare(lot, reserved, now) } else { 0 })
}

// One key's stock has fallen by this many units, and no other's has changed.
spec fn has_stock_fallen<K: Key + Owned, Data: Owned, Time: Plain + Ordered>(
  key: K,
  units: Int,
  before: Reserved,
  after: Reserved,
  lots: [Lot<K, Data, Time>],
  now: Time,
) -> Bool {
  every each_key: K {
    stock(each_key, lots, after, now)
      == stock(each_key, lots, before, now) - (if each_key == key { units } else { 0 })
  }
}

proof fn stock_falls<K: Key + Owned, Data: Owned, Time: Plain + Ordered>(
  id: LotId,
  before: Reserved,
  after: Reserved,
  lots: [Lot<K, Data, Time>],
  now: Time,
) {
  require 0 <= Int(id) < lots.size
  require every at, lot in lots {
    at == Int(id) or spare(lot, before, now) == spare(lot, after, now)
  }

  spec drawn = lots[Int(id)]
  claim has_stock_fallen(
    drawn.key,
    spare(drawn, before, now) - spare(drawn, after, now),
    before,
    after,
    lots,
    now,
  )
}
