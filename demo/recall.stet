// The README's steps for a recall.

import lotbag { Bag, LotId }

type Pantry = Bag<Text, Text, Int>

// Call this when you recall a lot, and again after every return.
pub fn discard_recalled(edit pantry: Pantry, recalled: Set<LotId>) {
  for id in recalled {
    pantry.discard(id, pantry.lot(id)?.counts.held else panic("the id came from this pantry"))
  }
}
