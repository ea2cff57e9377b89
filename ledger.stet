// The lots and the receipts, which together are all that a bag knows. Everything else in a bag is
// an index of these.

import ./lot { Lot, LotId, Units }
import ./receipt { Destination, Line, Receipt, ReceiptId }

internal type Ledger<K: Key + Copy + Owned, Data: Owned, Time: Plain + Ordered> {
  pub readonly lots: List<Lot<K, Data, Time>>,
  pub readonly receipts: List<Receipt<K, Time>>,
  lines_by_lot: List<List<LineAddress>>,  // So that tracing a lot doesn't search every receipt.
}

data LineAddress { receipt: ReceiptId, position: Int }

internal fn Ledger.new() -> Ledger<K, Data, Time> {
  Ledger { lots: [], receipts: [], lines_by_lot: [] }
}

internal fn Ledger.add(
  edit self,
  key: K,
  units: Units,
  take data: Data,
  arrived: Time,
  expires: Time?,
) -> LotId {
  id = LotId(@lots.size)
  @lots.push(Lot.new(id, key, units, data, arrived, expires))
  @lines_by_lot.push([])
  id
}

// Takes each line's units from its lot, and files a receipt for them.
internal fn Ledger.withdraw(
  edit self,
  take lines: List<Line<K>>,
  now: Time,
  note: Str,
) -> ReceiptId {
  id = ReceiptId(@receipts.size)
  for position, line in lines {
    @lots[Int(line.lot)].withdraw(line.taken)
    @lines_by_lot[Int(line.lot)].push(LineAddress { receipt: id, position })
  }

  @receipts.push(Receipt { id, at: now, note, lines })
  id
}

// Puts some of the units on one line of a receipt back in their lot.
internal fn Ledger.give_back(edit self, id: ReceiptId, position: Int, units: Units) {
  edit line = @receipts[Int(id)].lines[position]
  line.give_back(units)
  @lots[Int(line.lot)].give_back(units)
}

internal fn Ledger.discard(edit self, id: LotId, units: Units) { @lots[Int(id)].discard(units) }

internal fn Ledger.destinations(self, id: LotId) -> List<Destination<Time>>? {
  addresses = try @lines_by_lot.get(Int(id))
  addresses.map(address => {
    receipt = @receipts[Int(address.receipt)]
    line = receipt.lines[address.position]
    Destination {
      receipt: receipt.id,
      at: receipt.at,
      note: receipt.note,
      taken: line.taken,
      returned: line.returned,
    }
  })
}
