// The definitions that plan's claims are written in, and its lemmas. None of this is compiled.

part of plan

// Each need gets exactly its quantity, on lines that suit it, and there are no other lines.
internal spec fn meets<K: Key + Owned>(lines: [Line<K>], needs: [Need<K>]) -> Bool {
  lines.all(line => 0 <= line.need < needs.size and suits(line, needs[line.need]))
    and every position, need in needs {
      lines.sum(line => if line.need == position { line.taken } else { 0 }) == need.quantity
    }
}

spec fn suits<K: Key + Owned>(line: Line<K>, need: Need<K>) -> Bool {
  allows(need, line.key, line.lot)
    and line.taken > 0
    and line.returned == 0
    and (if need.single_lot { line.taken == need.quantity })
}

spec fn allows<K: Key + Owned>(need: Need<K>, key: K, lot: LotId) -> Bool {
  key == need.key and (if need.choice is :only(listed) { listed.has(lot) })
}

spec fn are_indexed<K: Key + Copy + Owned, Data: Owned, Time: Plain + Key + Ordered>(
  lots: [Lot<K, Data, Time>],
  shelves: Shelves<K, Time>,
) -> Bool {
  (every at, lot in lots { Int(lot.id) == at })
    and shelves.list_only(lots)
    and shelves.list_all(lots)
}

spec fn is_covered<K: Owned, Data: Owned, Time: Plain + Ordered>(
  reserved: Reserved,
  lots: [Lot<K, Data, Time>],
) -> Bool {
  lots.all(lot => (reserved.get(lot.id) else 0) <= lot.counts.held)
}

// The lines' units have been added to those reserved, from usable lots that hold enough for them.
spec fn are_reserved<K: Key + Owned, Data: Owned, Time: Plain + Ordered>(
  lines: [Line<K>],
  before: Reserved,
  after: Reserved,
  lots: [Lot<K, Data, Time>],
  now: Time,
) -> Bool {
  lines.all(line => is_from_usable_lot(line, lots, now))
    and is_covered(after, lots)
    and every lot in lots {
      (after.get(lot.id) else 0) == (before.get(lot.id) else 0) + outstanding_from(lines, lot.id)
    }
}

// A need that any of its key's lots can go toward.
spec fn is_plain<K: Owned>(need: Need<K>) -> Bool {
  need.quantity >= 0 and not need.single_lot and need.choice is :any_lot
}

// The needs are all plain, and each key's unexpired lots hold all that's asked of that key.
internal spec fn are_in_stock<K: Key + Owned, Data: Owned, Time: Plain + Ordered>(
  needs: [Need<K>],
  lots: [Lot<K, Data, Time>],
  now: Time,
) -> Bool {
  needs.all(need => is_plain(need) and demand(need.key, needs) <= stock(need.key, lots, Map(), now))
}

spec fn demand<K: Key + Owned>(key: K, needs: [Need<K>]) -> Int {
  needs.sum(need => if need.key == key { need.quantity } else { 0 })
}

spec fn spare<K: Owned, Data: Owned, Time: Plain + Ordered>(
  lot: Lot<K, Data, Time>,
  reserved: Reserved,
  now: Time,
) -> Int {
  if lot.expires is some(expiry) and expiry <= now {
    0
  } else {
    lot.counts.held - (reserved.get(lot.id) else 0)
  }
}

spec fn stock<K: Key + Owned, Data: Owned, Time: Plain + Ordered>(
  key: K,
  lots: [Lot<K, Data, Time>],
  reserved: Reserved,
  now: Time,
) -> Int {
  lots.sum(lot => if lot.key == key { spare(lot, reserved, now) } else { 0 })
}

// One key's stock has fallen by this many units, and no other's has changed.
spec fn has_stock_fallen<K: Key + Owned, Data: Owned, Time: Plain + Ordered>(
  key: K,
  units: Int,
  before: Reserved,
  after: Reserved,
  lots: [Lot<K, Data, Time>],
  now: Time,
) -> Bool {
  every each_key: K {
    stock(each_key, lots, after, now)
      == stock(each_key, lots, before, now) - (if each_key == key { units } else { 0 })
  }
}

proof fn stock_falls<K: Key + Owned, Data: Owned, Time: Plain + Ordered>(
  key: K,
  lines: [Line<K>],
  before: Reserved,
  after: Reserved,
  lots: [Lot<K, Data, Time>],
  now: Time,
) {
  require every at, lot in lots { Int(lot.id) == at }
  require are_reserved(lines, before, after, lots, now)
  require lines.all(line => line.key == key and line.returned == 0)
  claim has_stock_fallen(key, lines.sum(line => line.taken), before, after, lots, now)

  prove every lot in lots {
    if lot.key != key or lot.is_expired(now) { outstanding_from(lines, lot.id) == 0 }
  }

  lines_add_up_by_lot(lines, lots)
}

// Adding up what the lines take from each lot counts every line once.
proof fn lines_add_up_by_lot<K: Owned, Data: Owned, Time: Plain + Ordered>(
  lines: [Line<K>],
  lots: [Lot<K, Data, Time>],
) {
  require every at, lot in lots { Int(lot.id) == at }
  require lines.all(line => 0 <= Int(line.lot) < lots.size and line.returned == 0)
  claim lots.sum(lot => outstanding_from(lines, lot.id)) == lines.sum(line => line.taken)

  if lines.last() is some(last) {
    earlier = lines[..lines.size - 1]
    lines_add_up_by_lot(earlier, lots)
    sum_differs_at(
      lots,
      Int(last.lot),
      lot => outstanding_from(lines, lot.id),
      lot => outstanding_from(earlier, lot.id),
    )
  }
}

// A plain need takes from a lot only if each unexpired lot that goes before it is used up.
internal spec fn are_in_order<K: Key + Owned, Data: Owned, Time: Plain + Ordered>(
  lines: [Line<K>],
  needs: [Need<K>],
  lots: [Lot<K, Data, Time>],
  now: Time,
) -> Bool {
  every line in lines {
    every lot in lots {
      if is_ahead(lot, lots[Int(line.lot)], needs[line.need]) and not lot.is_expired(now) {
        outstanding_from(lines, lot.id) == lot.counts.held
      }
    }
  }
}

spec fn is_in_turn<K: Key + Owned, Data: Owned, Time: Plain + Ordered>(
  line: Line<K>,
  need: Need<K>,
  lots: [Lot<K, Data, Time>],
  reserved: Reserved,
  now: Time,
) -> Bool {
  every lot in lots {
    if is_ahead(lot, lots[Int(line.lot)], need) { spare(lot, reserved, now) == 0 }
  }
}

spec fn is_ahead<K: Key + Owned, Data: Owned, Time: Plain + Ordered>(
  lot: Lot<K, Data, Time>,
  other: Lot<K, Data, Time>,
  need: Need<K>,
) -> Bool {
  is_plain(need) and lot.key == need.key and goes_before(lot, other, need.order)
}

// For a plain need, every lot that has units to spare is among the entries.
spec fn has_all_spare<K: Key + Owned, Data: Owned, Time: Plain + Key + Ordered>(
  entries: [sorted.Entry<Rank<Time>, ()>],
  need: Need<K>,
  lots: [Lot<K, Data, Time>],
  reserved: Reserved,
  now: Time,
) -> Bool {
  every lot in lots {
    if is_plain(need) and lot.key == need.key and spare(lot, reserved, now) > 0 {
      entries.any(entry => entry.key == rank(lot, need.order))
    }
  }
}
