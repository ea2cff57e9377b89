// The reasons for which a bag refuses a call. A call that's refused changes nothing.

import ./lot { LotId }
import ./receipt { ReceiptId }

pub type Refusal<K: Owned> =
  | negative_quantity(Int)
  | too_many_units(K)  // The units ever received under this key would no longer fit in an Int.
  | not_enough(Shortage<K>)
  | no_lot_large_enough(Shortage<K>)  // For a need that insists on a single lot.
  | unknown_lot(LotId)
  | lot_of_another_key(LotId)
  | unknown_receipt(ReceiptId)
  | exceeds_receipt(Excess)
  | exceeds_lot(Excess)
  | expiry_too_early(lot: LotId, receipt: ReceiptId)  // It would have expired by this withdrawal.

// The first need of a withdrawal that couldn't be met.
pub data Shortage<K: Owned> {
  need: Int,  // Its position in the withdrawal, from 0.
  key: K,
  wanted: Int,
  available: Int,  // The most that it could have had, after the needs before it.
}

// A return or a discard of more units than there are.
pub data Excess { quantity: Int, limit: Int }

Refusal<K: Owned + Shown> is Shown {
  fn text(self) -> Text {
    match self {
      :negative_quantity(quantity) => "a quantity can't be negative, but this one is {quantity}"
      :too_many_units(key) => "the units received of {key} would no longer fit in an Int"
      :not_enough(short) =>
        "not enough {short.key}: {short.wanted} wanted, {short.available} available"
      :no_lot_large_enough(Shortage { key, wanted, available, .. }) =>
        "no single usable lot of {key} has {wanted} left: the largest has {available}"
      :unknown_lot(id) => "there's no lot {id}"
      :lot_of_another_key(id) => "lot {id} is under another key"
      :unknown_receipt(id) => "there's no receipt {id}"
      :exceeds_receipt(excess) =>
        "can't return {excess.quantity}: the receipt has {excess.limit} outstanding"
      :exceeds_lot(excess) => "can't discard {excess.quantity}: the lot holds {excess.limit}"
      :expiry_too_early(lot, receipt) =>
        "lot {lot} has to expire after the time of receipt {receipt}, which took from it"
    }
  }
}
