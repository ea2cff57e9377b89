// The definitions that ledger's claims are written in, and its lemmas. None of this is compiled.

part of ledger

// This spells out expiry for itself, so that a slip in `Lot.is_expired` would break a proof.
internal spec fn is_from_usable_lot<K: Owned + Equal, Data: Owned, Time: Plain + Ordered>(
  line: Line<K>,
  lots: [Lot<K, Data, Time>],
  now: Time,
) -> Bool {
  0 <= Int(line.lot) < lots.size
    and lots[Int(line.lot)].key == line.key
    and (if lots[Int(line.lot)].expires is some(expiry) { now < expiry })
}

spec fn are_within_received<K: Owned, Data: Owned, Time: Plain + Ordered>(
  lines: [Line<K>],
  lots: [Lot<K, Data, Time>],
) -> Bool {
  every lot in lots { taken_from(lines, lot.id) <= lot.counts.received }
}

// The lots and the receipts keep those of a ledger's rules that aren't about its indexes.
internal spec fn are_consistent<K: Key + Owned, Data: Owned, Time: Plain + Ordered>(
  lots: [Lot<K, Data, Time>],
  receipts: [Receipt<K, Time>],
) -> Bool {
  (every at, lot in lots {
    Int(lot.id) == at
      and lot.counts.withdrawn == receipts.sum(receipt => outstanding_from(receipt.lines, lot.id))
  })
    and (every at, receipt in receipts {
      Int(receipt.id) == at
        and receipt.lines.all(line => is_from_usable_lot(line, lots, receipt.at))
        and are_itemized(receipt.lines)
        and are_within_received(receipt.lines, lots)
    })
    and every key: K {
      lots.sum(lot => if lot.key == key { lot.counts.received } else { 0 }) <= Int.max_value()
    }
}

internal spec fn Ledger.has_outstanding(self, id: ReceiptId, position: Int, units: Int) -> Bool {
  @receipts.get(Int(id)) is some(receipt)
    and receipt.lines.get(position) is some(line)
    and units <= line.taken - line.returned
}

internal spec fn Ledger.holds(self, id: LotId, units: Int) -> Bool {
  @lots.get(Int(id)) is some(lot) and units <= lot.counts.held
}

// Each lot has given up just the units that these lines show.
internal spec fn are_withdrawn<K: Owned + Equal, Data: Owned, Time: Plain + Ordered>(
  lines: [Line<K>],
  before: [Lot<K, Data, Time>],
  after: [Lot<K, Data, Time>],
) -> Bool {
  after.size == before.size and every at, lot in after {
    lot.is_same_delivery(before[at])
      and lot.counts.held == before[at].counts.held - outstanding_from(lines, lot.id)
      and lot.counts.withdrawn == before[at].counts.withdrawn + outstanding_from(lines, lot.id)
  }
}

// Some units have come off one receipt, and each lot has gained just those that had come from it.
internal spec fn Ledger.is_after_return(
  self,
  before: Ledger<K, Data, Time>,
  id: ReceiptId,
) -> Bool {
  if not (0 <= Int(id) < @receipts.size == before.receipts.size) { return false }
  lines = @receipts[Int(id)].lines
  old_lines = before.receipts[Int(id)].lines

  (every at, receipt in @receipts { at == Int(id) or receipt == before.receipts[at] })
    and @receipts[Int(id)].at == before.receipts[Int(id)].at
    and @receipts[Int(id)].note == before.receipts[Int(id)].note
    and lines.size == old_lines.size
    and (every at, line in lines {
      line.is_after_return(old_lines[at], line.returned - old_lines[at].returned)
    })
    and @lots.size == before.lots.size
    and every at, lot in @lots {
      lot.is_same_delivery(before.lots[at])
        and lot.counts.discarded == before.lots[at].counts.discarded
        and lot.counts.held - before.lots[at].counts.held
          == outstanding_from(old_lines, lot.id) - outstanding_from(lines, lot.id)
    }
}

// Just these portions have been discarded, and no other count or receipt has changed.
internal spec fn Ledger.is_after_discarding(
  self,
  before: Ledger<K, Data, Time>,
  portions: [Portion],
) -> Bool {
  @receipts == before.receipts and @lots.size == before.lots.size and every at, lot in @lots {
    lot.is_same_delivery(before.lots[at])
      and lot.counts.withdrawn == before.lots[at].counts.withdrawn
      and lot.counts.discarded == before.lots[at].counts.discarded + units_of(portions, lot.id)
  }
}

// One lot has this expiry, and nothing else about any lot or receipt has changed.
internal spec fn Ledger.is_after_correction(
  self,
  before: Ledger<K, Data, Time>,
  id: LotId,
  expires: Time?,
) -> Bool {
  @receipts == before.receipts and @lots.size == before.lots.size and every at, lot in @lots {
    lot.id == before.lots[at].id
      and lot.key == before.lots[at].key
      and identical(lot.data, before.lots[at].data)
      and lot.arrived == before.lots[at].arrived
      and lot.counts == before.lots[at].counts
      and lot.expires == (if lot.id == id { expires } else { before.lots[at].expires })
  }
}

spec fn are_all_totals<K: Key + Owned, Data: Owned, Time: Plain + Ordered>(
  totals: Map<K, Counts>,
  lots: [Lot<K, Data, Time>],
) -> Bool {
  every key: K { are_totals(totals.get(key) else Counts.empty(), key, lots) }
}

// The discarded units follow from the other three.
internal spec fn are_totals<K: Owned + Equal, Data: Owned, Time: Plain + Ordered>(
  counts: Counts,
  key: K,
  lots: [Lot<K, Data, Time>],
) -> Bool {
  counts.received == lots.sum(lot => if lot.key == key { lot.counts.received } else { 0 })
    and counts.held == lots.sum(lot => if lot.key == key { lot.counts.held } else { 0 })
    and counts.withdrawn == lots.sum(lot => if lot.key == key { lot.counts.withdrawn } else { 0 })
}

// Each lot's usage is complete and right, up to a receipt's position.
spec fn are_usages<K: Owned, Time: Plain + Ordered>(
  usage_by_lot: [Usage],
  receipts: [Receipt<K, Time>],
  end: Int,
  end_position: Int,
) -> Bool {
  every at, usage in usage_by_lot {
    is_trail(usage.lines, LotId(at), receipts, end, end_position)
      and is_latest(usage.latest, LotId(at), receipts, end, end_position)
  }
}

// The addresses are those of the lot's lines, each once and in order, up to a receipt's position.
spec fn is_trail<K: Owned, Time: Plain>(
  addresses: [LineAddress],
  lot: LotId,
  receipts: [Receipt<K, Time>],
  end: Int,
  end_position: Int,
) -> Bool {
  (every at, address in addresses {
    0 <= Int(address.receipt) < receipts.size
      and 0 <= address.position < receipts[Int(address.receipt)].lines.size
      and receipts[Int(address.receipt)].lines[address.position].lot == lot
      and is_before(address, end, end_position)
      and every earlier in 0..at {
        is_before(addresses[earlier], Int(address.receipt), address.position)
      }
  })
    and every at, receipt in receipts {
      every position, line in receipt.lines {
        if line.lot == lot and (at < end or (at == end and position < end_position)) {
          addresses.any(address => Int(address.receipt) == at and address.position == position)
        }
      }
    }
}

spec fn is_before(address: LineAddress, receipt: Int, position: Int) -> Bool {
  Int(address.receipt) < receipt
    or (Int(address.receipt) == receipt and address.position < position)
}

// This receipt took from the lot, and none of the lines up to a receipt's position did so later.
// It's none only if none of them took from the lot.
spec fn is_latest<K: Owned, Time: Plain + Ordered>(
  latest: ReceiptId?,
  lot: LotId,
  receipts: [Receipt<K, Time>],
  end: Int,
  end_position: Int,
) -> Bool {
  (if latest is some(id) {
    0 <= Int(id) < receipts.size and receipts[Int(id)].lines.any(line => line.lot == lot)
  })
    and every at, receipt in receipts {
      every position, line in receipt.lines {
        if line.lot == lot and (at < end or (at == end and position < end_position)) {
          latest is some(id) and receipt.at <= receipts[Int(id)].at
        }
      }
    }
}

// Each destination shows the line at its address.
spec fn are_shown<K: Owned, Time: Plain + Equal>(
  destinations: [Destination<Time>],
  addresses: [LineAddress],
  receipts: [Receipt<K, Time>],
) -> Bool {
  destinations.size == addresses.size and every at, address in addresses {
    receipts.get(Int(address.receipt)) is some(receipt)
      and receipt.lines.get(address.position) is some(line)
      and destinations[at] == destination_of(receipt, line)
  }
}

// Following a lot's trail finds what a search of the receipts would.
proof fn trail_matches_search<K: Owned, Time: Plain + Equal>(
  destinations: [Destination<Time>],
  addresses: [LineAddress],
  lot: LotId,
  receipts: [Receipt<K, Time>],
  end: Int,
  end_position: Int,
) {
  require 0 <= end <= receipts.size
  require end_position == 0
    or (end < receipts.size and 0 < end_position <= receipts[end].lines.size)
  require is_trail(addresses, lot, receipts, end, end_position)
  require are_shown(destinations, addresses, receipts)
  claim if end_position == 0 { destinations == destinations_in(receipts[..end], lot) }
  claim if end < receipts.size {
    destinations
      == destinations_in(receipts[..end], lot)
        + destinations_on(receipts[end], receipts[end].lines[..end_position], lot)
  }

  decreases (end, end_position)

  if end_position > 0 {
    last = end_position - 1
    if receipts[end].lines[last].lot == lot {
      count = addresses.size - 1
      trail_matches_search(destinations[..count], addresses[..count], lot, receipts, end, last)
    } else {
      trail_matches_search(destinations, addresses, lot, receipts, end, last)
    }
  } else if end > 0 {
    trail_matches_search(
      destinations,
      addresses,
      lot,
      receipts,
      end - 1,
      receipts[end - 1].lines.size,
    )
  }
}

// What a return is for fits in an Int, since it's all of one key, and that key's total does.
internal proof fn Ledger.returnable_fits(self, id: ReceiptId, scope: Scope<K>) {
  require 0 <= Int(id) < @receipts.size
  claim outstanding_in(@receipts[Int(id)].lines, scope) <= Int.max_value()

  lines = @receipts[Int(id)].lines
  prove every lot in @lots { outstanding_from(lines, lot.id) <= lot.counts.withdrawn }
  match scope {
    :of_key(key) => {
      key_adds_up_by_lot(lines, key, @lots)
      prove outstanding_in(lines, scope) <= @counts(key).withdrawn
    }
    :of_lot(lot) => prove outstanding_in(lines, scope) == outstanding_from(lines, lot)
  }
}

proof fn key_adds_up_by_lot<K: Owned + Equal, Data: Owned, Time: Plain + Ordered>(
  lines: [Line<K>],
  key: K,
  lots: [Lot<K, Data, Time>],
) {
  require every at, lot in lots { Int(lot.id) == at }
  require lines.all(line => 0 <= Int(line.lot) < lots.size and lots[Int(line.lot)].key == line.key)
  claim outstanding_in(lines, :of_key(key))
    == lots.sum(lot => if lot.key == key { outstanding_from(lines, lot.id) } else { 0 })

  if lines.last() is some(last) {
    earlier = lines[..lines.size - 1]
    key_adds_up_by_lot(earlier, key, lots)
  }
}
