// The reasons for which a bag isn't saved.

import ./lot { LotId }
import ./receipt { ReceiptId }

// The first value that loading would refuse, or would take for another.
pub type SaveRefusal =
  | unreadable_lot(lot: LotId, part: LotPart)
  | unreadable_receipt(ReceiptId)  // Its time.

pub type LotPart = key | data | arrival | expiry

SaveRefusal is Shown {
  fn text(self) -> Text {
    match self {
      :unreadable_lot(lot, part) => "lot {lot}: its {part.name} couldn't be read back from a save"
      :unreadable_receipt(id) => "receipt {id}: its time couldn't be read back from a save"
    }
  }
}
