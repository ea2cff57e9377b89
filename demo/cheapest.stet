// The README's way to use the cheapest lots first.

import lotbag { Bag, Lot, LotId, Receipt }
import sorted { SortedSet }

type Shop = Bag<Text, Int, Int>                  // Each lot's data is its price.
pub type Ranking = SortedSet<(Int, Int, LotId)>  // One key's lots, by price and then arrival.

pub fn rank(edit ranking: Ranking, lot: Lot<Text, Int, Int>) {
  _ = ranking.add((lot.data, lot.arrived, lot.id))
}

pub fn withdraw_cheapest(
  edit shop: Shop,
  edit ranking: Ranking,
  key: Str,
  quantity: Int,
  now: Int,
) -> Receipt<Text, Int> {
  var listed = List<LotId>()

  // A withdrawal that's going to be refused leaves the ranking alone.
  var missing = if quantity <= shop.available(key, now) { quantity } else { 0 }
  while missing > 0 and ranking.pop_first() is some((_, _, id)) {
    lot = shop.lot(id) else panic("the id came from this shop")
    if lot.is_expired(now) { continue }
    listed.push(id)
    missing -= lot.counts.held
    if missing < 0 { rank(edit ranking, lot) }  // It will have some left.
  }

  shop.withdraw(key, quantity, now, choice: :preferring(listed))
}
