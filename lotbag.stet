// A keyed bag of whole quantities that remembers which lot each unit came from.

pub module

import ./lot as lots
import ./refusal

pub type LotId = lots.LotId
pub type Units = lots.Units
pub type Counts = lots.Counts
pub type Lot<K: Owned, Data: Owned, Time: Plain + Ordered> = lots.Lot<K, Data, Time>
pub type Refusal<K: Owned> = refusal.Refusal<K>

// K is what things are counted by, and Data is whatever you keep about each lot. The bag has no
// clock, so Time is whatever you tell the time by, such as a Moment, a time.Date or a game's turn.
pub type Bag<K: Key + Copy + Owned, Data: Owned = (), Time: Plain + Key + Ordered = Moment> {
  lots: List<Lot<K, Data, Time>>,
  totals: Map<K, Counts>,
}

pub fn Bag.new() -> Bag<K, Data, Time> { Bag { lots: [], totals: Map() } }

// Adds a lot under a key. A lot with no expiry keeps forever.
pub fn Bag.add(
  edit self,
  key: K,
  quantity: Int,
  take data: Data,
  arrived: Time,
  expires: Time? = none,
) -> ignorable LotId fails Refusal<K> {
  units = Units.of(quantity) else fail :negative_quantity(quantity)
  if units > Int.max_value() - @counts(key).received { fail :too_many_units(key) }

  id = LotId(@lots.size)
  @totals.get_or_insert(key, Counts.empty()).receive(units)
  @lots.push(Lot.new(id, key, units, data, arrived, expires))
  id
}

pub fn Bag.lot(self, id: LotId) -> read Lot<K, Data, Time>? { @lots.get(Int(id)) }

// Every lot that was ever added, even those that are now empty, in the order of their ids.
pub fn Bag.all_lots(self) -> [Lot<K, Data, Time>] { @lots }

// Every key that has ever had a lot, in the order that they first did.
pub fn Bag.keys(self) -> List<K> { @totals.keys() }

// The counts of all the lots under a key, added up.
pub fn Bag.counts(self, key: K) -> Counts { @totals.get(key) else Counts.empty() }
