// The definitions that claims about lots are written in, and a lemma. None of this is compiled.

part of lot

internal spec fn units_of(portions: [Portion], lot: LotId) -> Int {
  claim result >= 0

  portions.sum(portion => if portion.lot == lot { portion.units } else { 0 })
}

// Each is some units of a lot that exists.
internal spec fn are_portions<K: Owned, Data: Owned, Time: Plain + Ordered>(
  portions: [Portion],
  lots: [Lot<K, Data, Time>],
) -> Bool {
  portions.all(portion => portion.units > 0 and lots.get(Int(portion.lot)) is not none)
}

// The same delivery, of the same size, though its units may have moved.
internal spec fn Lot.is_same_delivery<K: Owned + Equal, Data: Owned, Time: Plain + Ordered>(
  self,
  before: Lot<K, Data, Time>,
) -> Bool {
  @id == before.id
    and @key == before.key
    and identical(@data, before.data)
    and @arrived == before.arrived
    and @expires == before.expires
    and @counts.received == before.counts.received
}

// This spells out expiry for itself, so that a slip in `is_expired` would break a proof.
internal spec fn expired_units<K: Owned, Data: Owned, Time: Plain + Ordered>(
  lot: Lot<K, Data, Time>,
  now: Time,
) -> Int {
  if lot.expires is some(expiry) and now >= expiry { lot.counts.held } else { 0 }
}

// Adding up each lot's portions counts every portion once.
internal proof fn portions_add_up_by_lot<K: Owned, Data: Owned, Time: Plain + Ordered>(
  portions: [Portion],
  lots: [Lot<K, Data, Time>],
) {
  require every at, lot in lots { Int(lot.id) == at }
  require portions.all(portion => 0 <= Int(portion.lot) < lots.size)
  claim lots.sum(lot => units_of(portions, lot.id)) == portions.sum(portion => portion.units)

  if portions.last() is some(last) {
    earlier = portions[..portions.size - 1]
    portions_add_up_by_lot(earlier, lots)
    sum_differs_at(
      lots,
      Int(last.lot),
      lot => units_of(portions, lot.id),
      lot => units_of(earlier, lot.id),
    )
  }
}
