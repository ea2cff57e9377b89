// A keyed bag of whole quantities that remembers which lot each unit came from. This file has
// the public calls, and then their private helpers.

pub module

part proofs/lotbag

import json { Json }
import ./audit as audit_rules { audit }
import ./availability { available_units, expired_portions }
import ./books as book_types { Books, are_sound, books_of, contents_of, show }
import ./form { read_books, write_books }
import ./ledger { Ledger, are_totals, are_withdrawn, is_from_usable_lot }
import ./load_refusal
import ./lot as lot_types { are_portions, expired_units, units_of }
import ./plan as plan_types {
  are_in_order, are_in_stock, is_blocked, is_overdrawn, is_well_formed, meets, plan,
}
import ./receipt as receipt_types {
  Scope, are_returned_last_first, are_taken_before, destinations_in, is_in, outstanding_in,
}
import ./refusal as refusal_types
import ./save_refusal
import ./shelf as shelf_types { Shelves, goes_before, is_among, rank }

pub type LotId = lot_types.LotId
pub type Units = lot_types.Units
pub type Counts = lot_types.Counts
pub type Portion = lot_types.Portion
pub type Lot<K: Owned, Data: Owned, Time: Plain + Ordered> = lot_types.Lot<K, Data, Time>
pub type Order = shelf_types.Order
pub type Choice = plan_types.Choice
pub type Need<K: Owned> = plan_types.Need<K>
pub type ReceiptId = receipt_types.ReceiptId
pub type Line<K: Owned> = receipt_types.Line<K>
pub type Receipt<K: Owned, Time: Plain> = receipt_types.Receipt<K, Time>
pub type Destination<Time: Plain> = receipt_types.Destination<Time>
pub type Refusal<K: Owned> = refusal_types.Refusal<K>
pub type Shortage<K: Owned> = refusal_types.Shortage<K>
pub type Excess = refusal_types.Excess
pub type SaveRefusal = save_refusal.SaveRefusal
pub type LotPart = save_refusal.LotPart
pub type LoadRefusal = load_refusal.LoadRefusal
pub type LotFault = load_refusal.LotFault
pub type LineFault = load_refusal.LineFault

// K is what things are counted by, and Data is whatever you keep about each lot. The bag has no
// clock, so Time is whatever you tell the time by, such as a Moment, a time.Date or a game's turn.
pub type Bag<K: Key + Copy + Owned, Data: Owned = (), Time: Plain + Key + Ordered = Moment> {
  ledger: Ledger<K, Data, Time>,
  shelves: Shelves<K, Time>,
}
  claim @shelves.agree_with(@ledger.lots, pending: [])

pub fn Bag.new() -> Bag<K, Data, Time> { Bag { ledger: Ledger.new(), shelves: Shelves.new() } }

// Adds a lot under a key. A lot with no expiry keeps forever.
pub fn Bag.add(
  edit self,
  key: K,
  quantity: Int,
  take data: Data,
  arrived: Time,
  expires: Time? = none,
) -> ignorable LotId fails Refusal<K> {
  claim succeeds == (0 <= quantity <= Int.max_value() - (old self).counts(key).received)
  claim if fails { identical(self, old self) }
  claim @all_receipts() == (old self).all_receipts()
  claim if succeeds { identical(@all_lots()[..Int(result)], (old self).all_lots()) }
  claim if succeeds { @all_lots().size == (old self).all_lots().size + 1 }
  claim if succeeds {
    @lot(result) is some(lot)
      and lot.key == key
      and identical(lot.data, old data)
      and lot.arrived == arrived
      and lot.expires == expires
      and lot.counts.received == quantity
      and lot.counts.held == quantity
  }

  units = Units.of(quantity) else fail :negative_quantity(quantity)
  if units > Int.max_value() - @counts(key).received { fail :too_many_units(key) }

  id = @ledger.add(key, units, data, arrived, expires)
  @shelves.reshelve(@ledger.lots[Int(id)])

  // The shelves' agreement is slow to prove in one piece.
  prove @shelves.have_only(@ledger.lots)
  prove @shelves.have_dated(@ledger.lots)
  id
}

// Withdraws units of one key, from lots that aren't expired at `now`. The note goes on the receipt,
// and the options after it are those of a Need.
pub fn Bag.withdraw(
  edit self,
  key: K,
  quantity: Int,
  now: Time,
  note: Str = "",
  order: Order = :oldest,
  single_lot: Bool = false,
  take choice: Choice = :any_lot,
) -> ignorable Receipt<K, Time> fails Refusal<K> {
  spec needs = [Need { key, quantity, order, single_lot, choice: old choice }]

  claim if fails { identical(self, old self) }
  claim if are_in_stock(needs, (old self).all_lots(), now) { succeeds }
  claim if succeeds {
    meets(result.lines, needs)
      and result.lines.all(line => is_from_usable_lot(line, @all_lots(), now))
      and are_in_order(result.lines, needs, (old self).all_lots(), now)
      and are_withdrawn(result.lines, (old self).all_lots(), @all_lots())
      and @has_filed(old self, result, now, note)
  }

  @withdraw_all([Need { key, quantity, order, single_lot, choice }], now, note)
}

// Meets all of the needs, on one receipt, or takes nothing. They're served in the order given.
pub fn Bag.withdraw_all(
  edit self,
  needs: [Need<K>],
  now: Time,
  note: Str = "",
) -> ignorable Receipt<K, Time> fails Refusal<K> {
  // A refusal takes nothing.
  claim if fails { identical(self, old self) }

  // Otherwise the receipt has exactly what was asked for, and none of it from an expired lot.
  claim if succeeds { meets(result.lines, needs) }
  claim if succeeds {
    result.lines.all(line => is_from_usable_lot(line, @all_lots(), now))
  }

  // It's refused only if a need can't be met from what the earlier ones leave, lot by lot or by
  // its key's total. So plain needs aren't refused while there's enough.
  claim if fails {
    is_blocked(needs, (old self).all_lots(), now) or is_overdrawn(needs, (old self).all_lots(), now)
  }

  claim if are_in_stock(needs, (old self).all_lots(), now) { succeeds }

  // A wrong lot in a list is always noticed.
  claim if succeeds {
    needs.all(need => is_well_formed(need, (old self).all_lots()))
  }

  // It uses the lots in the order that was asked for.
  claim if succeeds {
    are_in_order(result.lines, needs, (old self).all_lots(), now)
  }

  // The receipt is filed, and each lot gives up just what it shows.
  claim if succeeds { @has_filed(old self, result, now, note) }
  claim if succeeds {
    are_withdrawn(result.lines, (old self).all_lots(), @all_lots())
  }

  // It does what its preview said.
  claim if succeeds { (old self).preview(needs, now) == result.lines }
  claim if fails refusal { (old self).preview(needs, now) fails refusal }

  id = @ledger.withdraw(@preview(needs, now), now, note)
  receipt = @ledger.receipts[Int(id)]
  for position, line in receipt.lines {
    invariant @shelves.agree_with(@ledger.lots, pending: receipt.lines[position..])

    @shelves.reshelve(@ledger.lots[Int(line.lot)])
  }

  receipt
}

// Returns the lines that `withdraw_all` would put on its receipt, or fails as it would.
pub fn Bag.preview(self, needs: [Need<K>], now: Time) -> List<Line<K>> fails Refusal<K> {
  plan(needs, @ledger, @shelves, now)
}

// Returns units of a key to the lots that a receipt took them from, and says which those were. The
// last ones taken go back first, as if fewer had been withdrawn.
pub fn Bag.give_back(edit self, id: ReceiptId, key: K, quantity: Int) -> ignorable List<Portion>
    fails Refusal<K> {
  // A return is refused just when it's negative or exceeds its receipt, and then changes nothing.
  claim succeeds
    == ((old self).receipt(id) is not none
      and 0 <= quantity <= (old self).returnable(id, :of_key(key)))
  claim if fails { identical(self, old self) }

  // Otherwise that many units come off the receipt, and each goes back to its own lot.
  claim if succeeds { @has_returned(old self, id, :of_key(key), quantity) }
  claim if succeeds { @has_gained(old self, result) }

  @give_back_within(id, :of_key(key), quantity)
}

// Returns units to one of the lots on a receipt, for when you know which lot they came from.
pub fn Bag.give_back_to_lot(edit self, id: ReceiptId, lot: LotId, quantity: Int) fails Refusal<K> {
  claim succeeds
    == ((old self).receipt(id) is not none
      and 0 <= quantity <= (old self).returnable(id, :of_lot(lot)))
  claim if fails { identical(self, old self) }
  claim if succeeds { @has_returned(old self, id, :of_lot(lot), quantity) }

  _ = @give_back_within(id, :of_lot(lot), quantity)
}

// Returns all that's still outstanding on a receipt, and says which lots it went to.
pub fn Bag.give_back_all(edit self, id: ReceiptId) -> ignorable List<Portion> fails Refusal<K> {
  claim fails == ((old self).receipt(id) is none)
  claim if fails { identical(self, old self) }
  claim if succeeds { @lines(id).all(line => line.returned == line.taken) }
  claim if succeeds { @ledger.is_after_return(old @ledger, id) }
  claim if succeeds { @has_gained(old self, result) }

  line_count = @receipt(id)?.lines.size else fail :unknown_receipt(id)
  var portions = List<Portion>()
  for position in reverse 0..line_count {
    invariant @ledger.is_after_return(old @ledger, id)
    invariant @lines(id)[position..].all(line => line.returned == line.taken)
    invariant @has_gained(old self, portions)

    units = @lines(id)[position].outstanding()
    if units > 0 { portions.push(@give_back_line(id, position, units)) }
  }

  portions
}

// Writes off units that a lot holds, whether or not it has expired. This can't be undone.
pub fn Bag.discard(edit self, id: LotId, quantity: Int) fails Refusal<K> {
  claim succeeds == ((old self).lot(id) is some(lot) and 0 <= quantity <= lot.counts.held)
  claim if fails { identical(self, old self) }
  claim if succeeds {
    @ledger.is_after_discarding(old @ledger, [Portion { lot: id, units: quantity }])
  }

  units = Units.of(quantity) else fail :negative_quantity(quantity)
  limit = @lot(id)?.counts.held else fail :unknown_lot(id)
  if quantity > limit { fail :exceeds_lot(Excess { quantity, limit }) }

  @write_off(id, units)
}

// Discards all that the expired lots hold, and says what that was, key by key.
pub fn Bag.discard_expired(edit self, now: Time) -> ignorable List<Portion> {
  // Nothing that could still be used is thrown away.
  claim every at, before in (old self).all_lots() {
    before.is_expired(now) or @all_lots()[at].counts == before.counts
  }

  // Nothing is left in an expired lot.
  claim @all_lots().all(lot => not lot.is_expired(now) or lot.counts.held == 0)

  // The portions are the units that were written off, and nothing else has changed.
  claim are_portions(result, @all_lots()) and @ledger.is_after_discarding(old @ledger, result)

  proof @shelves.dated.is_ascending_when_valid()
  portions = @key_by_key(expired_portions(@shelves.dated, @ledger.lots, now))
  prove every lot in @all_lots() { units_of(portions, lot.id) == expired_units(lot, now) }

  for at, portion in portions {
    invariant @ledger.is_after_discarding(old @ledger, portions[..at])

    prove units_of(portions[..at], portion.lot) + portion.units <= units_of(portions, portion.lot)
    @write_off(portion.lot, portion.units)
  }

  portions
}

// Gives a lot a new expiry, or none if it keeps forever, and returns the one that it had. The new
// one has to be after each withdrawal from the lot, since no receipt may show an expired lot.
pub fn Bag.correct_expiry(edit self, id: LotId, expires: Time?) -> ignorable Time?
    fails Refusal<K> {
  // It's refused just when there's no such lot, or a receipt stands in the way.
  claim succeeds
    == ((old self).lot(id) is not none and are_taken_before((old self).all_receipts(), id, expires))
  claim if fails { identical(self, old self) }

  // Otherwise the lot has its new expiry, and nothing else has changed.
  claim if succeeds { @ledger.is_after_correction(old @ledger, id, expires) }
  claim if succeeds { (old self).lot(id) is some(lot) and result == lot.expires }

  if @lot(id) is none { fail :unknown_lot(id) }
  if expires is some(expiry) and @ledger.latest_use(id) is some(receipt) and expiry <= receipt.at {
    fail :expiry_too_early(id, receipt.id)
  }

  previous = @ledger.lots[Int(id)].expires
  @shelves.unshelve(@ledger.lots[Int(id)])
  @ledger.set_expiry(id, expires)
  @shelves.reshelve(@ledger.lots[Int(id)])
  prove @shelves.have_dated(@ledger.lots)  // The shelves' agreement is slow to prove in one piece.
  previous
}

pub fn Bag.lot(self, id: LotId) -> read Lot<K, Data, Time>? { @ledger.lots.get(Int(id)) }

// The lots under a key that hold units, even expired ones, in the order that they'd be used.
pub fn Bag.lots(self, key: K, order: Order = :oldest) -> List<read Lot<K, Data, Time>> {
  from self
  claim result.all(lot => @lot(lot.id) is some(stored) and identical(lot, stored))
  claim every lot in @all_lots() {
    result.any(each => each.id == lot.id) == (lot.key == key and lot.counts.held > 0)
  }

  claim every at, lot in result {
    every earlier in 0..at { goes_before(result[earlier], lot, order) }
  }

  var lots = List<read Lot<K, Data, Time>>()
  queue = @shelves.queue(key, order) else return lots
  for entry in queue.iter() {
    invariant @shelves.are_queued(_rest.entries(), key, order)
    invariant lots.all(lot => @lot(lot.id) is some(stored) and identical(lot, stored))
    invariant lots.all(lot => lot.key == key and lot.counts.held > 0)
    invariant lots.all(lot => _rest.entries().all(later => rank(lot, order) < later.key))
    invariant every at, lot in lots {
      every earlier in 0..at { goes_before(lots[earlier], lot, order) }
    }

    invariant every lot in @all_lots() {
      if lot.key == key and lot.counts.held > 0 {
        lots.any(each => each.id == lot.id) or is_among(lot, _rest.entries(), order)
      }
    }

    lots.push(@ledger.lots[Int(entry.key.lot)])
  }

  lots
}

// Every lot that was ever added, even those that are now empty, in the order of their ids.
pub fn Bag.all_lots(self) -> [Lot<K, Data, Time>] { @ledger.lots }

// Every key that has ever had a lot, in the order that they first did.
pub fn Bag.keys(self) -> List<K> {
  claim every key: K { result.has(key) == @all_lots().any(lot => lot.key == key) }
  claim every at, key in result { not result[..at].has(key) }

  @ledger.totals.keys()
}

// The counts of all the lots under a key, added up. Expired units are among those held.
pub fn Bag.counts(self, key: K) -> Counts {
  claim are_totals(result, key, @all_lots())

  @ledger.counts(key)
}

// The most that could be withdrawn under a key at `now`.
pub fn Bag.available(self, key: K, now: Time) -> Int {
  claim result == @all_lots()
    .sum(lot => if lot.key == key { lot.counts.held - expired_units(lot, now) } else { 0 })

  available_units(key, @ledger, @shelves, now)
}

pub fn Bag.receipt(self, id: ReceiptId) -> read Receipt<K, Time>? { @ledger.receipts.get(Int(id)) }

// Every receipt that was ever issued, in the order of their ids.
pub fn Bag.all_receipts(self) -> [Receipt<K, Time>] { @ledger.receipts }

// Says where a lot's units went, with an entry for each receipt's line that took some, in the order
// that they were issued. Returns none if there's no such lot.
pub fn Bag.destinations(self, id: LotId) -> List<Destination<Time>>? {
  claim (result is none) == (@lot(id) is none)

  // It finds just what reading every receipt would, so a recall leaves nothing out.
  claim if result is some(destinations) { destinations == destinations_in(@all_receipts(), id) }

  @ledger.destinations(id)
}

// Returns the bag as JSON text, for the caller to store. It's refused if a key, data or time
// couldn't be read back, so a text that it returns always loads.
pub fn Bag.save<K: Key + Copy + Owned + Json, Data: Owned + Json, Time: Plain + Key + Ordered + Json>(
  self,
) -> Text fails SaveRefusal {
  write_books(books_of(@ledger.lots, @ledger.receipts))
}

// Makes a bag from a save, or from any text of that form whose books are in order.
pub fn Bag.load<K: Key + Copy + Owned + Json, Data: Owned + Json, Time: Plain + Key + Ordered + Json>(
  text: [u8],
) -> Bag<K, Data, Time> fails LoadRefusal {
  Bag.restore(read_books<K, Data, Time>(text))
}

// Returns units from the lines of a receipt that are in scope, the last of them first.
fn Bag.give_back_within(edit self, id: ReceiptId, scope: Scope<K>, quantity: Int) -> List<Portion>
    fails Refusal<K> {
  claim succeeds
    == ((old self).receipt(id) is not none and 0 <= quantity <= (old self).returnable(id, scope))
  claim if fails { identical(self, old self) }
  claim if succeeds { @has_returned(old self, id, scope, quantity) }
  claim if succeeds { @has_gained(old self, result) }

  var left = Units.of(quantity) else fail :negative_quantity(quantity)
  receipt = @receipt(id) else fail :unknown_receipt(id)
  proof @ledger.returnable_fits(id, scope)
  limit = scope.returnable(receipt.lines)
  if quantity > limit { fail :exceeds_receipt(Excess { quantity, limit }) }

  var portions = List<Portion>()
  for position in reverse 0..receipt.lines.size {
    invariant @ledger.is_after_return(old @ledger, id)
    invariant every at, line in @lines(id) {
      is_in(line, scope) or line == (old self).lines(id)[at]
    }

    invariant @lines(id)[..position] == (old self).lines(id)[..position]
    invariant outstanding_in(@lines(id), scope) == limit - quantity + left
    invariant left <= outstanding_in((old self).lines(id)[..position], scope)
    invariant @has_gained(old self, portions)
    invariant are_returned_last_first((old self).lines(id), @lines(id), scope)
    invariant if left > 0 {
      every at in position..@lines(id).size {
        if is_in(@lines(id)[at], scope) { @lines(id)[at].returned == @lines(id)[at].taken }
      }
    }

    line = @lines(id)[position]
    units = if scope.covers(line) { min(left, line.outstanding()) } else { 0 }
    if units == 0 { continue }
    portions.push(@give_back_line(id, position, units))
    prove is_in(@lines(id)[position], scope)
    left -= units
  }

  // Without these steps, the claims above only pass by a long search.
  prove left == 0
  prove (old self).returnable(id, scope) == limit and @returnable(id, scope) == limit - quantity
  portions
}

fn Bag.give_back_line(edit self, id: ReceiptId, position: Int, units: Units) -> Portion {
  proved require @ledger.has_outstanding(id, position, units)
  claim @ledger.is_after_return(old @ledger, id)
  claim @lines(id)[position].is_after_return((old self).lines(id)[position], units)
  claim @lines(id) == (old self).lines(id).with_item_at(position, @lines(id)[position])
  claim if units > 0 { @has_gained(old self, [result]) }
  claim every scope: Scope<K> {
    outstanding_in(@lines(id), scope)
      == outstanding_in((old self).lines(id), scope)
        - (if is_in(@lines(id)[position], scope) { units } else { 0 })
  }

  lot = @lines(id)[position].lot
  @ledger.give_back(id, position, units)
  @shelves.reshelve(@ledger.lots[Int(lot)])
  Portion { lot, units }
}

fn Bag.lines(self, id: ReceiptId) -> [Line<K>] {
  proved require @receipt(id) is not none

  @ledger.receipts[Int(id)].lines
}

// Puts the portions in the order of `keys()`. Those of one key stay in the order that they had.
fn Bag.key_by_key(self, portions: [Portion]) -> List<Portion> {
  proved require are_portions(portions, @all_lots())
  claim are_portions(result, @all_lots())
  claim every lot in @all_lots() { units_of(result, lot.id) == units_of(portions, lot.id) }

  var placed = portions.map(portion => {
    key = @ledger.lots[Int(portion.lot)].key
    (@ledger.totals.position(key) else panic("a lot's key has totals"), portion)
  })

  placed.sort_by_int(((position, _)) => position)
  placed.map(((_, portion)) => portion)
}

fn Bag.write_off(edit self, id: LotId, units: Units) {
  proved require @ledger.holds(id, units)
  claim @ledger.is_after_discarding(old @ledger, [Portion { lot: id, units }])

  @ledger.discard(id, units)
  @shelves.reshelve(@ledger.lots[Int(id)])
}

fn Bag.restore(take books: Books<K, Data, Time>) -> Bag<K, Data, Time> fails LoadRefusal {
  // Books are refused just when they break a rule, and otherwise the bag has just what they show.
  claim succeeds == are_sound(old books)
  claim if succeeds { show(old books, result.all_lots(), result.all_receipts()) }
  claim if succeeds {
    every at, lot in result.all_lots() { identical(lot.data, (old books).lots[at].data) }
  }

  audit(books)
  (lots, receipts) = contents_of(books)
  ledger = Ledger.restore(lots, receipts)
  var shelves = Shelves<K, Time>.new()
  for at, lot in ledger.lots {
    invariant shelves.agree_with(ledger.lots[..at], pending: [])

    shelves.reshelve(lot)
  }

  Bag { ledger, shelves }
}
