// The lots and the receipts, which together are all that a bag knows. Everything else in a bag is
// an index of these.

import ./lot { Lot, LotId, Units }
import ./receipt { Line, Receipt, ReceiptId }

internal type Ledger<K: Key + Copy + Owned, Data: Owned, Time: Plain + Ordered> {
  pub readonly lots: List<Lot<K, Data, Time>>,
  pub readonly receipts: List<Receipt<K, Time>>,
}

internal fn Ledger.new() -> Ledger<K, Data, Time> { Ledger { lots: [], receipts: [] } }

internal fn Ledger.add(
  edit self,
  key: K,
  units: Units,
  take data: Data,
  arrived: Time,
  expires: Time?,
) -> LotId {
  id = LotId(@lots.size)
  @lots.push(Lot.new(id, key, units, data, arrived, expires))
  id
}

// Takes each line's units from its lot, and files a receipt for them.
internal fn Ledger.withdraw(
  edit self,
  take lines: List<Line<K>>,
  now: Time,
  note: Str,
) -> ReceiptId {
  id = ReceiptId(@receipts.size)
  for line in lines { @lots[Int(line.lot)].withdraw(line.taken) }
  @receipts.push(Receipt { id, at: now, note, lines })
  id
}

// Puts some of the units on one line of a receipt back in their lot.
internal fn Ledger.give_back(edit self, id: ReceiptId, position: Int, units: Units) {
  edit line = @receipts[Int(id)].lines[position]
  line.give_back(units)
  @lots[Int(line.lot)].give_back(units)
}

internal fn Ledger.discard(edit self, id: LotId, units: Units) { @lots[Int(id)].discard(units) }
