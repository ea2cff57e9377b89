// The README's way to use the cheapest lots first.

import lotbag { Bag, Receipt }

type Shop = Bag<Text, Int, Int>  // Each lot's data is its price.

pub fn withdraw_cheapest(edit shop: Shop, key: Str, quantity: Int, now: Int) -> Receipt<Text, Int> {
  ranked = shop.lots(key).sorted_by(lot => lot.data).map(lot => lot.id)
  shop.withdraw(key, quantity, now, choice: :preferring(ranked))
}
