// Plans a withdrawal: it chooses the lots, or says why it can't. It only reads the bag, so a
// refusal has nothing to undo.

part proofs/plan

import sorted
import ./availability { available_units }
import ./ledger { Ledger, is_from_usable_lot }
import ./lot { Lot, LotId, Units }
import ./receipt { Line, are_itemized, outstanding_from }
import ./refusal { Refusal, Shortage }
import ./shelf { Order, Rank, Shelves, goes_before, is_among, is_before_start, rank }

// Which of a key's lots to use. A listed lot that's empty or expired is passed over.
pub type Choice =
  | any_lot
  | preferring(List<LotId>)  // These first, as they're listed, and then the others.
  | only(List<LotId>)        // These, as they're listed, and no others.

// What a withdrawal needs of one key.
pub data Need<K: Owned> {
  key: K,
  quantity: Int,
  order: Order = :oldest,
  single_lot: Bool = false,  // Take it all from the first lot that has enough.
  choice: Choice = :any_lot,
}

// Whether only some of its key's lots will do, so that it can be refused though the key has enough.
fn Need.restricts_lots(self) -> Bool { @single_lot or @choice is :only(_) }

// Returns the lines that would meet all the needs, or fails for the first need that can't be met.
// `choose_lots` alone would give the same answer, but it only finds that a key has too little by
// going through all of its lots. So the keys' totals are asked first.
internal fn plan<K: Key + Copy + Owned, Data: Owned, Time: Plain + Key + Ordered>(
  needs: [Need<K>],
  ledger: Ledger<K, Data, Time>,
  shelves: Shelves<K, Time>,
  now: Time,
) -> List<Line<K>> fails Refusal<K> {
  proved require shelves.agree_with(ledger.lots, pending: [])

  if first_shortage(needs, ledger, shelves, now) is some(shortage) {
    earlier = refusal_before_shortage(needs[..=shortage.need], ledger.lots, shelves, now)
    fail earlier else :not_enough(shortage)
  }

  choose_lots(needs, ledger.lots, shelves, now)
}

// Looks for the first need that asks for more than its key has left, going by the keys' totals. It
// doesn't look where that would save no time.
fn first_shortage<K: Key + Copy + Owned, Data: Owned, Time: Plain + Key + Ordered>(
  needs: [Need<K>],
  ledger: Ledger<K, Data, Time>,
  shelves: Shelves<K, Time>,
  now: Time,
) -> Shortage<K>? {
  proved require shelves.agree_with(ledger.lots, pending: [])
  claim if result is some(shortage) { is_shortage(shortage, needs, ledger.lots, now) }

  if needs.all(need => need.restricts_lots()) { return none }

  var left_by_key = Map<K, Int>()
  for key, wanted in wanted_by_key(needs) {
    invariant every each: K {
      if left_by_key.get(each) is some(left) { left == stock(each, ledger.lots, Map(), now) }
    }

    if last_lots_cover(wanted, key, ledger.lots, shelves, now) { continue }
    left_by_key[key] = available_units(key, ledger, shelves, now)
  }

  for position, need in needs {
    invariant needs[..position].all(earlier => earlier.quantity >= 0)
    invariant every key: K {
      if left_by_key.get(key) is some(left) {
        left == stock(key, ledger.lots, Map(), now) - demand(key, needs[..position])
      }
    }

    if need.quantity < 0 { return none }
    edit left = left_by_key.get(need.key) else continue
    if need.quantity > left {
      return Shortage { need: position, key: need.key, wanted: need.quantity, available: left }
    }

    left -= need.quantity
  }

  none
}

// The units that the needs ask of each key. A total stops at the most that a key could hold.
fn wanted_by_key<K: Key + Copy + Owned>(needs: [Need<K>]) -> Map<K, Int> {
  var totals = Map<K, Int>()
  for need in needs {
    edit total = totals.get_or_insert(need.key, 0)
    if need.quantity > 0 { total = total.saturating_add(need.quantity) }
  }

  totals
}

// Says whether the few lots of a key that expire last hold all that's wanted. If not, the key may
// still have enough.
//
// This spares a call of `available_units`, which steps over every expired lot, though a withdrawal
// may reach none of them. So "few" is one more than have expired: past that, the call is quicker.
fn last_lots_cover<K: Key + Copy + Owned, Data: Owned, Time: Plain + Key + Ordered>(
  wanted: Int,
  key: K,
  lots: [Lot<K, Data, Time>],
  shelves: Shelves<K, Time>,
  now: Time,
) -> Bool {
  proved require are_indexed(lots, shelves)

  queue = shelves.queue(key, :earliest_expiry) else return false
  var missing = wanted, allowance = queue.iter()
  for entry in queue.iter().descending() {
    lot = lots[Int(entry.key.lot)]
    if lot.is_expired(now) { break }
    if missing <= lot.counts.held { return true }
    missing -= lot.counts.held

    // The expired lots are first in the queue, and each allows one more step. They're counted off
    // one at a time, since counting them beforehand is the very cost that's to be spared.
    counted = allowance.next() else break
    if not lots[Int(counted.key.lot)].is_expired(now) { break }
  }

  false
}

// The last of these needs is short by its key's total. Returns any refusal that comes before that
// one: for a wrong lot in a list, or for a need that restricts its lots.
fn refusal_before_shortage<K: Key + Copy + Owned, Data: Owned, Time: Plain + Key + Ordered>(
  needs: [Need<K>],
  lots: [Lot<K, Data, Time>],
  shelves: Shelves<K, Time>,
  now: Time,
) -> Refusal<K>? {
  proved require are_indexed(lots, shelves)

  // A need for 0 has its list checked, but goes through no other lots. So a need only keeps its
  // quantity if it restricts its lots, or could empty those of a later need that does.
  var trial = copy needs, restricted_keys = Set<K>()
  for edit need in reverse trial {
    if need.restricts_lots() { restricted_keys.add(need.key) }
    if not restricted_keys.has(need.key) { need.quantity = 0 }
  }

  _ = choose_lots(trial, lots, shelves, now) catch refusal { return refusal }
  none
}

// The units of each lot that are already promised to this withdrawal.
type Reserved = Map<LotId, Units>

// Needs of one kind go through the same lots in the same order, and can't use a lot that has fewer
// units to spare than the least.
data Kind<K: Owned> { key: K, order: Order, least: Int }

fn kind_of<K: Copy + Owned>(need: Need<K>) -> Kind<K> {
  Kind { key: need.key, order: need.order, least: if need.single_lot { need.quantity } else { 1 } }
}

// Goes through the lots for each need in turn, which gets what the earlier ones have left.
fn choose_lots<K: Key + Copy + Owned, Data: Owned, Time: Plain + Key + Ordered>(
  needs: [Need<K>],
  lots: [Lot<K, Data, Time>],
  shelves: Shelves<K, Time>,
  now: Time,
) -> List<Line<K>> fails Refusal<K> {
  proved require are_indexed(lots, shelves)
  claim if succeeds { meets(result, needs) and are_itemized(result) }
  claim if succeeds { result.all(line => is_from_usable_lot(line, lots, now)) }
  claim if succeeds {
    lots.all(lot => outstanding_from(result, lot.id) <= lot.counts.held)
  }

  claim if are_in_stock(needs, lots, now) { succeeds }
  claim if fails { is_blocked(needs, lots, now) }
  claim if succeeds { needs.all(need => is_well_formed(need, lots)) }
  claim if succeeds { are_in_order(result, needs, lots, now) }

  var lines = List<Line<K>>(), reserved: Reserved = Map()

  // Each need carries on where the last of its kind stopped, so they don't step over the same lots.
  var starts = Map<Kind<K>, Rank<Time>?>()
  for position, need in needs {
    // The needs so far are served in order, and just their units are reserved.
    invariant meets(lines, needs[..position]) and are_itemized(lines)
    invariant are_in_order(lines, needs, lots, now)
    invariant are_reserved(lines, Map(), reserved, lots, now)
    invariant every key: K {
      stock(key, lots, reserved, now)
        == stock(key, lots, Map(), now) - demand(key, needs[..position])
    }

    invariant every kind: Kind<K> {
      if starts.get(kind) is some(start) { is_spent_before(start, kind, lots, reserved, now) }
    }

    edit start = starts.get_or_insert(kind_of(need), none)
    proof is_blocked_unless_met(position, lines, needs, lots, reserved, now)
    more = meet(need, position, lots, shelves, now, edit reserved, edit start)
    proof stays_in_order(lines, more, position, needs, lots, reserved, now)
    lines.append(more)
  }

  lines
}

// Returns the lines for one need, and reserves their units. It reads its key's queue from `start`,
// and moves that up to the last lot that it read.
fn meet<K: Key + Copy + Owned, Data: Owned, Time: Plain + Key + Ordered>(
  need: Need<K>,
  position: Int,
  lots: [Lot<K, Data, Time>],
  shelves: Shelves<K, Time>,
  now: Time,
  edit reserved: Reserved,
  edit start: Rank<Time>?,
) -> List<Line<K>> fails Refusal<K> {
  proved require are_indexed(lots, shelves), is_covered(reserved, lots)
  proved require is_spent_before(start, kind_of(need), lots, reserved, now)
  claim if succeeds { is_spent_before(start, kind_of(need), lots, reserved, now) }
  claim if succeeds { result.sum(line => line.taken) == need.quantity }
  claim if succeeds {
    result.all(line => line.need == position and suits(line, need))
  }

  claim if succeeds { are_reserved(result, old reserved, reserved, lots, now) }
  claim if succeeds {
    has_stock_fallen(need.key, need.quantity, old reserved, reserved, lots, now)
  }

  claim if succeeds {
    result.all(line => is_in_turn(line, need, lots, reserved, now))
  }

  claim if can_meet(need, lots, lot => spare(lot, old reserved, now)) { succeeds }
  claim if succeeds { is_well_formed(need, lots) }

  wanted = Units.of(need.quantity) else fail :negative_quantity(need.quantity)
  var search = Search { need, position, missing: wanted }

  // Every listed lot is checked, so that a wrong one is noticed before the day that it's needed.
  if need.choice is :preferring(listed) | :only(listed) {
    for at, id in listed {
      invariant search.need == need and search.position == position
      invariant are_reserved(search.lines, old reserved, reserved, lots, now)
      invariant search.lines.all(line => is_in_turn(line, need, lots, reserved, now))
      invariant if search.missing > 0 { has_tried(at, need, lots, reserved, now) }
      invariant listed[..at].all(seen => lots.get(Int(seen)) is some(lot) and lot.key == need.key)

      lot = lots.get(Int(id)) else fail :unknown_lot(id)
      if lot.key != need.key { fail :lot_of_another_key(id) }
      search.draw(lot, now, edit reserved)
    }
  }

  if need.choice is not :only(_)
      and shelves.queue_from(need.key, need.order, start) is some(queue) {
    for entry in queue {
      invariant is_spent_before(start, kind_of(need), lots, reserved, now)
      invariant search.need == need and search.position == position
      invariant are_reserved(search.lines, old reserved, reserved, lots, now)
      invariant search.lines.all(line => is_in_turn(line, need, lots, reserved, now))
      invariant shelves.are_queued(_rest.entries(), need.key, need.order)
      invariant if search.missing > 0 {
        has_tried(listed_lots(need).size, need, lots, reserved, now)
      }

      invariant if search.missing > 0 { has_all_spare(_rest.entries(), need, lots, reserved, now) }

      if search.missing == 0 { break }
      lot = lots[Int(entry.key.lot)]
      prove rank(lot, need.order) == entry.key
      prove every other in lots {
        if is_ahead(other, lot, need) { is_too_few(spare(other, reserved, now), need) }
      }

      start = entry.key
      search.draw(lot, now, edit reserved)
    }
  }

  proof stock_falls(need.key, search.lines, old reserved, reserved, lots, now)
  if search.missing > 0 {
    proof cannot_be_met(need, search.lines, old reserved, reserved, lots, now)
    shortage = Shortage {
      need: position,
      key: need.key,
      wanted,
      available: wanted - search.missing,
    }

    if not need.single_lot { fail :not_enough(shortage) }

    // The search may have started after the largest lot.
    available = largest_spare(need, lots, shelves, now, reserved)
    fail :no_lot_large_enough(Shortage { ..shortage, available })
  }

  take search.lines
}

// What has been found so far for one need.
type Search<K: Key + Copy + Owned> {
  need: read Need<K>,
  position: Int,
  lines: List<Line<K>> = [],
  missing: Units,
}
  claim @lines.sum(line => line.taken) + @missing == @need.quantity
  claim @lines.all(line => line.need == @position and suits(line, @need))
  claim if @need.single_lot { @missing == 0 or @missing == @need.quantity }

// Takes what a lot can give toward the missing units.
fn Search.draw<K: Key + Copy + Owned, Data: Owned, Time: Plain + Ordered>(
  edit self,
  lot: Lot<K, Data, Time>,
  now: Time,
  edit reserved: Reserved,
) {
  proved require allows(@need, lot.key, lot.id), (reserved.get(lot.id) else 0) <= lot.counts.held

  taken = min(@missing, spare_units(lot, now, reserved))
  if taken == 0 or (@need.single_lot and taken < @missing) { return }

  @lines.push(Line.new(@position, lot.key, lot.id, taken))
  @missing -= taken
  reserved.get_or_insert(lot.id, 0) += taken
}

// The most that any one lot could still give to a need.
fn largest_spare<K: Key + Copy + Owned, Data: Owned, Time: Plain + Key + Ordered>(
  need: Need<K>,
  lots: [Lot<K, Data, Time>],
  shelves: Shelves<K, Time>,
  now: Time,
  reserved: Reserved,
) -> Int {
  proved require are_indexed(lots, shelves), is_covered(reserved, lots), is_well_formed(need, lots)

  var largest = 0
  if need.choice is :only(listed) {
    for id in listed {
      largest = max(largest, spare_units(lots[Int(id)], now, reserved))
    }
  } else if shelves.queue(need.key, need.order) is some(queue) {
    for entry in queue.iter() {
      largest = max(largest, spare_units(lots[Int(entry.key.lot)], now, reserved))
    }
  }

  largest
}

fn spare_units<K: Owned, Data: Owned, Time: Plain + Ordered>(
  lot: Lot<K, Data, Time>,
  now: Time,
  reserved: Reserved,
) -> Int {
  if lot.is_expired(now) { 0 } else { lot.counts.held - (reserved.get(lot.id) else 0) }
}
