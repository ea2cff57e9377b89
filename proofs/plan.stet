// The definitions that plan's claims are written in, and its lemmas. None of this is compiled.

part of plan

// Each need gets exactly its quantity, on lines that suit it, and there are no other lines.
internal spec fn meets<K: Key + Owned>(lines: [Line<K>], needs: [Need<K>]) -> Bool {
  lines.all(line => 0 <= line.need < needs.size and suits(line, needs[line.need]))
    and every position, need in needs {
      lines.sum(line => if line.need == position { line.taken } else { 0 }) == need.quantity
    }
}

spec fn suits<K: Key + Owned>(line: Line<K>, need: Need<K>) -> Bool {
  allows(need, line.key, line.lot)
    and line.taken > 0
    and line.returned == 0
    and (if need.single_lot { line.taken == need.quantity })
}

spec fn allows<K: Key + Owned>(need: Need<K>, key: K, lot: LotId) -> Bool {
  key == need.key and (if need.choice is :only(listed) { listed.has(lot) })
}

spec fn are_indexed<K: Key + Copy + Owned, Data: Owned, Time: Plain + Key + Ordered>(
  lots: [Lot<K, Data, Time>],
  shelves: Shelves<K, Time>,
) -> Bool {
  (every at, lot in lots { Int(lot.id) == at })
    and shelves.have_only(lots)
    and shelves.have_all(lots)
}

spec fn is_covered<K: Owned, Data: Owned, Time: Plain + Ordered>(
  reserved: Reserved,
  lots: [Lot<K, Data, Time>],
) -> Bool {
  lots.all(lot => (reserved.get(lot.id) else 0) <= lot.counts.held)
}

// The lines' units have been added to those reserved, from usable lots that hold enough for them.
spec fn are_reserved<K: Key + Owned, Data: Owned, Time: Plain + Ordered>(
  lines: [Line<K>],
  before: Reserved,
  after: Reserved,
  lots: [Lot<K, Data, Time>],
  now: Time,
) -> Bool {
  lines.all(line => is_from_usable_lot(line, lots, now))
    and is_covered(after, lots)
    and every lot in lots {
      (after.get(lot.id) else 0) == (before.get(lot.id) else 0) + outstanding_from(lines, lot.id)
    }
}

// Nothing but its key's stock could get the need refused: it lists no lots, and may span several.
spec fn is_plain<K: Owned>(need: Need<K>) -> Bool {
  need.quantity >= 0 and not need.single_lot and need.choice is :any_lot
}

// The needs are all plain, and each key's unexpired lots hold all that's asked of that key.
internal spec fn are_in_stock<K: Key + Owned, Data: Owned, Time: Plain + Ordered>(
  needs: [Need<K>],
  lots: [Lot<K, Data, Time>],
  now: Time,
) -> Bool {
  needs.all(need => is_plain(need) and demand(need.key, needs) <= stock(need.key, lots, Map(), now))
}

spec fn demand<K: Key + Owned>(key: K, needs: [Need<K>]) -> Int {
  needs.sum(need => if need.key == key { need.quantity } else { 0 })
}

spec fn spare<K: Owned, Data: Owned, Time: Plain + Ordered>(
  lot: Lot<K, Data, Time>,
  reserved: Reserved,
  now: Time,
) -> Int {
  usable_units(lot, reserved.get(lot.id) else 0, now)
}

// What a lot can still give, once some of its units are taken.
spec fn usable_units<K: Owned, Data: Owned, Time: Plain + Ordered>(
  lot: Lot<K, Data, Time>,
  taken: Int,
  now: Time,
) -> Int {
  if lot.expires is some(expiry) and expiry <= now { 0 } else { lot.counts.held - taken }
}

spec fn stock<K: Key + Owned, Data: Owned, Time: Plain + Ordered>(
  key: K,
  lots: [Lot<K, Data, Time>],
  reserved: Reserved,
  now: Time,
) -> Int {
  lots.sum(lot => if lot.key == key { spare(lot, reserved, now) } else { 0 })
}

// One key's stock has fallen by this many units, and no other's has changed.
spec fn has_stock_fallen<K: Key + Owned, Data: Owned, Time: Plain + Ordered>(
  key: K,
  units: Int,
  before: Reserved,
  after: Reserved,
  lots: [Lot<K, Data, Time>],
  now: Time,
) -> Bool {
  every each_key: K {
    stock(each_key, lots, after, now)
      == stock(each_key, lots, before, now) - (if each_key == key { units } else { 0 })
  }
}

proof fn stock_falls<K: Key + Owned, Data: Owned, Time: Plain + Ordered>(
  key: K,
  lines: [Line<K>],
  before: Reserved,
  after: Reserved,
  lots: [Lot<K, Data, Time>],
  now: Time,
) {
  require every at, lot in lots { Int(lot.id) == at }
  require are_reserved(lines, before, after, lots, now)
  require lines.all(line => line.key == key and line.returned == 0)
  claim has_stock_fallen(key, lines.sum(line => line.taken), before, after, lots, now)

  prove every lot in lots {
    if lot.key != key or lot.is_expired(now) { outstanding_from(lines, lot.id) == 0 }
  }

  lines_add_up_by_lot(lines, lots)
}

// Adding up what the lines take from each lot counts every line once.
proof fn lines_add_up_by_lot<K: Owned, Data: Owned, Time: Plain + Ordered>(
  lines: [Line<K>],
  lots: [Lot<K, Data, Time>],
) {
  require every at, lot in lots { Int(lot.id) == at }
  require lines.all(line => 0 <= Int(line.lot) < lots.size and line.returned == 0)
  claim lots.sum(lot => outstanding_from(lines, lot.id)) == lines.sum(line => line.taken)

  if lines.last() is some(last) {
    earlier = lines[..lines.size - 1]
    lines_add_up_by_lot(earlier, lots)
    sum_differs_at(
      lots,
      Int(last.lot),
      lot => outstanding_from(lines, lot.id),
      lot => outstanding_from(earlier, lot.id),
    )
  }
}

// A need takes from a lot only if each lot that's ahead of it has nothing more for that need. This
// is judged once that need is served, so a later need's taking a skipped lot is no excuse.
internal spec fn are_in_order<K: Key + Owned, Data: Owned, Time: Plain + Ordered>(
  lines: [Line<K>],
  needs: [Need<K>],
  lots: [Lot<K, Data, Time>],
  now: Time,
) -> Bool {
  every line in lines {
    every lot in lots {
      if is_ahead(lot, lots[Int(line.lot)], needs[line.need]) {
        is_too_few(usable_units(lot, taken_up_to(line.need, lines, lot.id), now), needs[line.need])
      }
    }
  }
}

// The units that are taken from a lot for the need at this position, and for those before it.
spec fn taken_up_to<K: Owned>(position: Int, lines: [Line<K>], lot: LotId) -> Int {
  lines.sum(line => if line.need <= position and line.lot == lot { line.taken } else { 0 })
}

// A lot that has this many units left is of no use to the need.
spec fn is_too_few<K: Owned>(units: Int, need: Need<K>) -> Bool {
  if need.single_lot { units < need.quantity } else { units == 0 }
}

// The need may use `lot`, and should before `other`: the listed lots first, and then by its order.
spec fn is_ahead<K: Key + Owned, Data: Owned, Time: Plain + Ordered>(
  lot: Lot<K, Data, Time>,
  other: Lot<K, Data, Time>,
  need: Need<K>,
) -> Bool {
  allows(need, lot.key, lot.id)
    and (place(need, lot.id) < place(need, other.id)
      or (place(need, lot.id) == place(need, other.id) and goes_before(lot, other, need.order)))
}

// Where a need first lists a lot. All the lots that it doesn't list tie for the last place.
spec fn place<K: Owned>(need: Need<K>, lot: LotId) -> Int {
  listed_lots(need).find(lot) else listed_lots(need).size
}

spec fn listed_lots<K: Owned>(need: Need<K>) -> [LotId] {
  match need.choice {
    :any_lot => []
    :preferring(listed) | :only(listed) => listed
  }
}

spec fn is_in_turn<K: Key + Owned, Data: Owned, Time: Plain + Ordered>(
  line: Line<K>,
  need: Need<K>,
  lots: [Lot<K, Data, Time>],
  reserved: Reserved,
  now: Time,
) -> Bool {
  every lot in lots {
    if is_ahead(lot, lots[Int(line.lot)], need) { is_too_few(spare(lot, reserved, now), need) }
  }
}

// The need can get nothing more from the lots in the first places of its list.
spec fn has_tried<K: Key + Owned, Data: Owned, Time: Plain + Ordered>(
  places: Int,
  need: Need<K>,
  lots: [Lot<K, Data, Time>],
  reserved: Reserved,
  now: Time,
) -> Bool {
  every lot in lots {
    if place(need, lot.id) < places { is_too_few(spare(lot, reserved, now), need) }
  }
}

// No lot before the start has enough to spare for a need of this kind.
spec fn is_spent_before<K: Key + Owned, Data: Owned, Time: Plain + Ordered>(
  start: Rank<Time>?,
  kind: Kind<K>,
  lots: [Lot<K, Data, Time>],
  reserved: Reserved,
  now: Time,
) -> Bool {
  every lot in lots {
    if lot.key == kind.key and is_before_start(rank(lot, kind.order), start) {
      spare(lot, reserved, now) < kind.least
    }
  }
}

// Every lot that the need could still draw on is among the entries.
spec fn has_all_spare<K: Key + Owned, Data: Owned, Time: Plain + Key + Ordered>(
  entries: [sorted.Entry<Rank<Time>, ()>],
  need: Need<K>,
  lots: [Lot<K, Data, Time>],
  reserved: Reserved,
  now: Time,
) -> Bool {
  every lot in lots {
    if lot.key == need.key and not is_too_few(spare(lot, reserved, now), need) {
      is_among(lot, entries, need.order)
    }
  }
}

// Serving the next need leaves the earlier ones in order.
proof fn stays_in_order<K: Key + Owned, Data: Owned, Time: Plain + Ordered>(
  lines: [Line<K>],
  more: [Line<K>],
  position: Int,
  needs: [Need<K>],
  lots: [Lot<K, Data, Time>],
  reserved: Reserved,
  now: Time,
) {
  require 0 <= position < needs.size
  require lines.all(
    line => 0 <= line.need < position and line.returned == 0 and 0 <= Int(line.lot) < lots.size
  )
  require more.all(
    line => line.need == position and line.returned == 0 and 0 <= Int(line.lot) < lots.size
  )
  require are_in_order(lines, needs, lots, now)
  require more.all(line => is_in_turn(line, needs[position], lots, reserved, now))
  require every lot in lots {
    (reserved.get(lot.id) else 0) == outstanding_from(lines + more, lot.id)
  }

  claim are_in_order(lines + more, needs, lots, now)

  prove every lot in lots {
    taken_up_to(position, lines + more, lot.id) == outstanding_from(lines + more, lot.id)
  }
}

// The first few needs can be served, in order, and what they leave can't meet the next one.
internal spec fn is_blocked<K: Key + Copy + Owned, Data: Owned, Time: Plain + Ordered>(
  needs: [Need<K>],
  lots: [Lot<K, Data, Time>],
  now: Time,
) -> Bool {
  opaque
  any position in 0..needs.size {
    any lines: List<Line<K>> { is_blocked_at(position, lines, needs, lots, now) }
  }
}

spec fn is_blocked_at<K: Key + Owned, Data: Owned, Time: Plain + Ordered>(
  position: Int,
  lines: [Line<K>],
  needs: [Need<K>],
  lots: [Lot<K, Data, Time>],
  now: Time,
) -> Bool {
  meets(lines, needs[..position])
    and lines.all(line => is_from_usable_lot(line, lots, now))
    and lots.all(lot => outstanding_from(lines, lot.id) <= lot.counts.held)
    and are_in_order(lines, needs, lots, now)
    and not can_meet(
      needs[position],
      lots,
      lot => usable_units(lot, outstanding_from(lines, lot.id), now),
    )
}

// The first few needs ask more of some key than its unexpired lots hold.
internal spec fn is_overdrawn<K: Key + Owned, Data: Owned, Time: Plain + Ordered>(
  needs: [Need<K>],
  lots: [Lot<K, Data, Time>],
  now: Time,
) -> Bool {
  any position, need in needs { need.quantity > left_for(position, needs, lots, now) }
}

// The need at a position can have no more than this, once those before it are served.
spec fn left_for<K: Key + Owned, Data: Owned, Time: Plain + Ordered>(
  position: Int,
  needs: [Need<K>],
  lots: [Lot<K, Data, Time>],
  now: Time,
) -> Int {
  stock(needs[position].key, lots, Map(), now) - demand(needs[position].key, needs[..position])
}

// The shortage is a real one, and its numbers are right.
spec fn is_shortage<K: Key + Owned, Data: Owned, Time: Plain + Ordered>(
  shortage: Shortage<K>,
  needs: [Need<K>],
  lots: [Lot<K, Data, Time>],
  now: Time,
) -> Bool {
  needs.get(shortage.need) is some(need)
    and shortage.key == need.key
    and shortage.wanted == need.quantity
    and shortage.available == left_for(shortage.need, needs, lots, now)
    and shortage.available < shortage.wanted
}

// The need makes sense, and the lots that it may use have enough left.
spec fn can_meet<K: Key + Owned, Data: Owned, Time: Plain + Ordered>(
  need: Need<K>,
  lots: [Lot<K, Data, Time>],
  left: fn(Lot<K, Data, Time>) -> Int,
) -> Bool {
  is_well_formed(need, lots)
    and if need.single_lot {
      need.quantity == 0
        or lots.any(lot => allows(need, lot.key, lot.id) and left(lot) >= need.quantity)
    } else {
      lots.sum(lot => if allows(need, lot.key, lot.id) { left(lot) } else { 0 }) >= need.quantity
    }
}

// The quantity isn't negative, and each listed lot is under the need's key.
internal spec fn is_well_formed<K: Key + Owned, Data: Owned, Time: Plain + Ordered>(
  need: Need<K>,
  lots: [Lot<K, Data, Time>],
) -> Bool {
  need.quantity >= 0
    and listed_lots(need).all(id => lots.get(Int(id)) is some(lot) and lot.key == need.key)
}

// The lines so far show that the withdrawal is blocked, if the next need can't be met.
proof fn is_blocked_unless_met<K: Key + Copy + Owned, Data: Owned, Time: Plain + Ordered>(
  position: Int,
  lines: List<Line<K>>,
  needs: [Need<K>],
  lots: [Lot<K, Data, Time>],
  reserved: Reserved,
  now: Time,
) {
  require 0 <= position < needs.size, meets(lines, needs[..position])
  require are_reserved(lines, Map(), reserved, lots, now), are_in_order(lines, needs, lots, now)
  claim can_meet(needs[position], lots, lot => spare(lot, reserved, now))
    or is_blocked(needs, lots, now)

  prove can_meet(needs[position], lots, lot => spare(lot, reserved, now))
    or is_blocked_at(position, lines, needs, lots, now)
}

// A search that has tried every lot, and is still short, was bound to be.
proof fn cannot_be_met<K: Key + Owned, Data: Owned, Time: Plain + Ordered>(
  need: Need<K>,
  lines: [Line<K>],
  before: Reserved,
  after: Reserved,
  lots: [Lot<K, Data, Time>],
  now: Time,
) {
  require every at, lot in lots { Int(lot.id) == at }
  require are_reserved(lines, before, after, lots, now)
  require lines.all(line => suits(line, need)), lines.sum(line => line.taken) < need.quantity
  require every lot in lots {
    if allows(need, lot.key, lot.id) { is_too_few(spare(lot, after, now), need) }
  }

  claim not can_meet(need, lots, lot => spare(lot, before, now))

  if not need.single_lot { lines_add_up_by_lot(lines, lots) }
}
