// The itemized record of one withdrawal.

import ./lot { LotId, Units }

// Receipts are numbered from 0, in the order that their bag issued them.
pub type ReceiptId = distinct Int

// The units that were taken from one lot, for one need.
pub data Line<K: Owned> {
  need: Int,  // The need's position in the withdrawal, from 0.
  key: K,
  lot: LotId,
  taken: Units,
}

pub data Receipt<K: Owned, Time: Plain> {
  id: ReceiptId,
  at: Time,
  note: Text,            // The caller's words for where the units went, such as an order's number.
  lines: List<Line<K>>,  // In the order that the units were taken.
}
