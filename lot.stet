// One delivery, and the count of where its units are.

part proofs/lot

// Lots are numbered from 0, in the order that they were added to their bag.
pub type LotId = distinct Int

// A number of units. Nothing in a bag is ever negative.
pub type Units = Int where it >= 0

// Says where the units of a lot, or of all the lots under a key, are now. A unit that has been
// returned counts as held again, and no longer as withdrawn.
pub type Counts {
  pub readonly received: Units = 0,
  pub readonly held: Units = 0,
  pub readonly withdrawn: Units = 0,
  pub readonly discarded: Units = 0,
}
  // No unit appears or vanishes.
  claim @held + @withdrawn + @discarded == @received

Counts is Equal

internal fn Counts.empty() -> Counts { Counts {} }

internal fn Counts.of(held: Units, withdrawn: Units = 0, discarded: Units = 0) -> Counts {
  proved require held + withdrawn + discarded <= Int.max_value()

  Counts { received: held + withdrawn + discarded, held, withdrawn, discarded }
}

internal fn Counts.include(edit self, more: Counts) {
  proved require @received + more.received <= Int.max_value()

  self = Counts.of(@held + more.held, @withdrawn + more.withdrawn, @discarded + more.discarded)
}

internal fn Counts.receive(edit self, units: Units) {
  proved require @received + units <= Int.max_value()

  @received += units
  @held += units
}

internal fn Counts.withdraw(edit self, units: Units) {
  proved require units <= @held

  @held -= units
  @withdrawn += units
}

internal fn Counts.give_back(edit self, units: Units) {
  proved require units <= @withdrawn

  @withdrawn -= units
  @held += units
}

internal fn Counts.discard(edit self, units: Units) {
  proved require units <= @held

  @held -= units
  @discarded += units
}

// Some of one lot's units.
pub data Portion { lot: LotId, units: Units }

pub type Lot<K: Owned, Data: Owned, Time: Plain + Ordered> {
  pub readonly id: LotId,
  pub readonly key: K,
  pub readonly data: Data,
  pub readonly arrived: Time,
  pub readonly expires: Time?,
  pub readonly counts: Counts,
}

internal fn Lot.new(
  id: LotId,
  take key: K,
  counts: Counts,
  take data: Data,
  arrived: Time,
  expires: Time?,
) -> Lot<K, Data, Time> {
  Lot { id, key, data, arrived, expires, counts }
}

// A lot is expired from the very time of its expiry.
pub fn Lot.is_expired(self, now: Time) -> Bool { @expires is some(expiry) and expiry <= now }

internal fn Lot.withdraw(edit self, units: Units) {
  proved require units <= @counts.held

  @counts.withdraw(units)
}

internal fn Lot.give_back(edit self, units: Units) {
  proved require units <= @counts.withdrawn

  @counts.give_back(units)
}

internal fn Lot.discard(edit self, units: Units) {
  proved require units <= @counts.held

  @counts.discard(units)
}

internal fn Lot.set_expiry(edit self, expires: Time?) { @expires = expires }
