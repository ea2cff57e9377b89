// The README's steps for a recall.

import lotbag { Bag, LotId }

type Pantry = Bag<Text, Text, Int>

pub fn discard_held(edit pantry: Pantry, id: LotId) {
  pantry.discard(id, pantry.lot(id)?.counts.held else panic("the id came from this pantry"))
}
