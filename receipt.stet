// The itemized record of one withdrawal.

part proofs/receipt

import ./lot { LotId, Units }

// Receipts are numbered from 0, in the order that their bag issued them.
pub type ReceiptId = distinct Int

// The units that were taken from one lot, for one need.
pub type Line<K: Owned> {
  pub readonly need: Int,  // The need's position in the withdrawal, from 0.
  pub readonly key: K,
  pub readonly lot: LotId,
  pub readonly taken: Units,
  pub readonly returned: Units = 0,
}
  // A return can't exceed its receipt.
  claim @returned <= @taken

Line is Equal

internal fn Line.new(need: Int, take key: K, lot: LotId, taken: Units) -> Line<K> {
  Line { need, key, lot, taken }
}

// The units that are still out, and so could be returned.
pub fn Line.outstanding(self) -> Units { @taken - @returned }

internal fn Line.give_back(edit self, units: Units) {
  require units <= @outstanding()

  @returned += units
}

// The lines of a receipt that a return is for.
internal type Scope<K: Owned> = of_key(K) | of_lot(LotId)

internal fn Scope.covers<K: Owned + Equal>(self, line: Line<K>) -> Bool {
  match self {
    :of_key(key) => line.key == key
    :of_lot(lot) => line.lot == lot
  }
}

internal fn Scope.returnable<K: Owned + Equal>(self, lines: [Line<K>]) -> Int {
  proved require outstanding_in(lines, self) <= Int.max_value()
  claim result == outstanding_in(lines, self)

  var total = 0
  for line in lines {
    if @covers(line) { total += line.outstanding() }
  }

  total
}

pub data Receipt<K: Owned, Time: Plain> {
  id: ReceiptId,
  at: Time,
  note: Text,            // The caller's words for where the units went, such as an order's number.
  lines: List<Line<K>>,  // In the order that the units were taken.
}

// Where some of a lot's units went. It's one line of a receipt, seen from the lot.
pub data Destination<Time: Plain> {
  receipt: ReceiptId,
  at: Time,
  note: Text,
  taken: Units,
  returned: Units,
}
