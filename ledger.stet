// The lots and the receipts, which together are all that a bag knows. Everything else in a bag is
// an index of these.

part proofs/ledger

import ./lot { Counts, Lot, LotId, Portion, Units, units_of }
import ./receipt {
  Destination, Line, Receipt, ReceiptId, Scope, destination_of, outstanding_from, outstanding_in,
  destinations_in, destinations_on, are_itemized, are_taken_before, taken_from,
}

internal type Ledger<K: Key + Copy + Owned, Data: Owned, Time: Plain + Ordered> {
  pub readonly lots: List<Lot<K, Data, Time>>,
  pub readonly receipts: List<Receipt<K, Time>>,
  pub readonly totals: Map<K, Counts>,  // The counts of each key's lots, added up.
  usage_by_lot: List<Usage>,
}
  claim every at, lot in @lots { Int(lot.id) == at }
  claim every at, receipt in @receipts { Int(receipt.id) == at }

  // No receipt has units of a lot that had expired, or that's under another key.
  claim every receipt in @receipts {
    every line in receipt.lines { is_from_usable_lot(line, @lots, receipt.at) }
  }

  // No receipt is one that a save would be refused for.
  claim every receipt in @receipts { are_itemized(receipt.lines) }
  claim every receipt in @receipts { are_within_received(receipt.lines, @lots) }

  // The receipts account for every unit that's out of a lot.
  claim every lot in @lots {
    lot.counts.withdrawn == @receipts.sum(receipt => outstanding_from(receipt.lines, lot.id))
  }

  // Each key's totals are those of its lots.
  claim are_all_totals(@totals, @lots)

  // A key has totals just when it has a lot.
  claim every key: K { @totals.has(key) == @lots.any(lot => lot.key == key) }

  // Each lot's usage has every line that took from it and no other, and its latest receipt.
  claim @usage_by_lot.size == @lots.size
  claim are_usages(@usage_by_lot, @receipts, @receipts.size, 0)

// Where one lot appears in the receipts, so that neither a trace nor a correction has to search.
data Usage {
  lines: List<LineAddress> = [],  // Those that took from it, in the order that they were issued.
  latest: ReceiptId? = none,      // Of their receipts, the first that has the latest time.
}

data LineAddress { receipt: ReceiptId, position: Int }

internal fn Ledger.new() -> Ledger<K, Data, Time> {
  Ledger { lots: [], receipts: [], totals: Map(), usage_by_lot: [] }
}

// Makes a ledger of lots and receipts that already agree, and works out its indexes.
internal fn Ledger.restore(
  take lots: List<Lot<K, Data, Time>>,
  take receipts: List<Receipt<K, Time>>,
) -> Ledger<K, Data, Time> {
  proved require are_consistent(lots, receipts)
  claim identical(result.lots, old lots) and result.receipts == old receipts

  var totals = Map<K, Counts>()
  for at, lot in lots {
    invariant are_all_totals(totals, lots[..at])
    invariant every key: K { totals.has(key) == lots[..at].any(each => each.key == key) }

    totals.get_or_insert(lot.key, Counts.empty()).include(lot.counts)
  }

  var usage_by_lot = List.filled(lots.size, Usage {})
  for id in 0..receipts.size {
    invariant usage_by_lot.size == lots.size
    invariant are_usages(usage_by_lot, receipts, id, 0)

    record_usage(edit usage_by_lot, receipts, ReceiptId(id))
  }

  Ledger { lots, receipts, totals, usage_by_lot }
}

internal fn Ledger.counts(self, key: K) -> Counts { @totals.get(key) else Counts.empty() }

internal fn Ledger.add(
  edit self,
  key: K,
  units: Units,
  take data: Data,
  arrived: Time,
  expires: Time?,
) -> LotId {
  proved require @counts(key).received + units <= Int.max_value()

  id = LotId(@lots.size)
  @lots.push(Lot.new(id, key, Counts.of(held: units), data, arrived, expires))
  @totals.get_or_insert(key, Counts.empty()).receive(units)
  @usage_by_lot.push(Usage {})
  id
}

// Takes each line's units from its lot, and files a receipt for them.
internal fn Ledger.withdraw(
  edit self,
  take lines: List<Line<K>>,
  now: Time,
  note: Str,
) -> ReceiptId {
  proved require every line in lines { line.returned == 0 and is_from_usable_lot(line, @lots, now) }
  proved require every lot in @lots { outstanding_from(lines, lot.id) <= lot.counts.held }
  proved require are_itemized(lines)

  claim Int(result) == old @receipts.size
  claim @receipts == old @receipts + [Receipt { id: result, at: now, note, lines: old lines }]
  claim are_withdrawn(old lines, old @lots, @lots)

  id = ReceiptId(@receipts.size)
  for position, line in lines {
    invariant are_withdrawn(lines[..position], old @lots, @lots)
    invariant every key: K { @totals.has(key) == (old @totals).has(key) }

    prove outstanding_from(lines[..position], line.lot) + line.taken
      <= outstanding_from(lines, line.lot)
    withdraw_line(edit @lots, edit @totals, line)
  }

  @receipts.push(Receipt { id, at: now, note, lines })
  record_usage(edit @usage_by_lot, @receipts, id)
  id
}

fn withdraw_line<K: Key + Copy + Owned, Data: Owned, Time: Plain + Ordered>(
  edit lots: List<Lot<K, Data, Time>>,
  edit totals: Map<K, Counts>,
  line: Line<K>,
) {
  spec at = Int(line.lot)

  proved require lots.get(at) is some(lot) and lot.key == line.key and line.taken <= lot.counts.held
  proved require totals.has(line.key), are_all_totals(totals, lots)
  claim identical(lots, (old lots).with_item_at(at, lots[at]))
  claim lots[at].is_same_delivery((old lots)[at])
  claim lots[at].counts.held == (old lots)[at].counts.held - line.taken
  claim lots[at].counts.withdrawn == (old lots)[at].counts.withdrawn + line.taken
  claim are_all_totals(totals, lots)
  claim every key: K { totals.has(key) == (old totals).has(key) }

  lots[Int(line.lot)].withdraw(line.taken)
  totals[line.key].withdraw(line.taken)
}

// Adds a receipt to the usage of each lot that it took from. The receipts before it are there.
fn record_usage<K: Owned, Time: Plain + Ordered>(
  edit usage_by_lot: List<Usage>,
  receipts: [Receipt<K, Time>],
  id: ReceiptId,
) {
  proved require 0 <= Int(id) < receipts.size
  proved require receipts[Int(id)].lines.all(line => 0 <= Int(line.lot) < usage_by_lot.size)
  proved require are_usages(usage_by_lot, receipts, Int(id), 0)
  claim usage_by_lot.size == old usage_by_lot.size
  claim are_usages(usage_by_lot, receipts, Int(id) + 1, 0)

  receipt = receipts[Int(id)]
  for position, line in receipt.lines {
    invariant are_usages(usage_by_lot, receipts, Int(id), position)

    edit usage = usage_by_lot[Int(line.lot)]
    usage.lines.push(LineAddress { receipt: id, position })
    if usage.latest is some(earlier) and receipts[Int(earlier)].at >= receipt.at { continue }
    usage.latest = id
  }
}

// Puts some of the units on one line of a receipt back in their lot.
internal fn Ledger.give_back(edit self, id: ReceiptId, position: Int, units: Units) {
  proved require @has_outstanding(id, position, units)

  edit line = @receipts[Int(id)].lines[position]
  line.give_back(units)
  @lots[Int(line.lot)].give_back(units)
  @totals[line.key].give_back(units)
}

internal fn Ledger.discard(edit self, id: LotId, units: Units) {
  proved require @holds(id, units)

  edit lot = @lots[Int(id)]
  lot.discard(units)
  @totals[lot.key].discard(units)
}

internal fn Ledger.set_expiry(edit self, id: LotId, expires: Time?) {
  proved require 0 <= Int(id) < @lots.size, are_taken_before(@receipts, id, expires)
  claim @is_after_correction(old self, id, expires)

  @lots[Int(id)].set_expiry(expires)
}

// The receipt with the latest time, of those that took from a lot. That needn't be the last one
// issued, since the bag trusts each time that it's given.
internal fn Ledger.latest_use(self, id: LotId) -> read Receipt<K, Time>? {
  proved require 0 <= Int(id) < @lots.size
  claim every expiry: Time {
    are_taken_before(@receipts, id, expiry) == (if result is some(latest) { latest.at < expiry })
  }

  @receipts[Int(try @usage_by_lot[Int(id)].latest)]
}

internal fn Ledger.destinations(self, id: LotId) -> List<Destination<Time>>? {
  claim (result is none) == (@lots.get(Int(id)) is none)
  claim if result is some(destinations) { destinations == destinations_in(@receipts, id) }

  addresses = (try @usage_by_lot.get(Int(id))).lines
  destinations = addresses.map(address => {
    receipt = @receipts[Int(address.receipt)]
    line = receipt.lines[address.position]
    Destination {
      receipt: receipt.id,
      at: receipt.at,
      note: receipt.note,
      taken: line.taken,
      returned: line.returned,
    }
  })

  proof trail_matches_search(destinations, addresses, id, @receipts, @receipts.size, 0)
  destinations
}
