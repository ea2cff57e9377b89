// The definitions that claims about receipts are written in. None of this is compiled.

part of receipt

// The same line, with this many more units returned.
internal spec fn Line.is_after_return<K: Owned + Equal>(self, before: Line<K>, units: Int) -> Bool {
  (@need, @lot, @taken) == (before.need, before.lot, before.taken)
    and @key == before.key
    and units >= 0
    and @returned == before.returned + units
}

// The units that these lines have taken from a lot, and not returned.
internal spec fn outstanding_from<K: Owned>(lines: [Line<K>], lot: LotId) -> Int {
  claim result >= 0

  lines.sum(line => if line.lot == lot { line.taken - line.returned } else { 0 })
}

// The units that these lines have taken from a lot, even if they've been returned since.
internal spec fn taken_from<K: Owned>(lines: [Line<K>], lot: LotId) -> Int {
  lines.sum(line => if line.lot == lot { line.taken } else { 0 })
}

// Each line took some units, and they go need by need, with one key for each need.
internal spec fn are_itemized<K: Owned + Equal>(lines: [Line<K>]) -> Bool {
  every at, line in lines {
    line.taken > 0 and line.need >= 0 and every earlier in 0..at {
      lines[earlier].need < line.need
        or (lines[earlier].need == line.need and lines[earlier].key == line.key)
    }
  }
}

internal spec fn outstanding_in<K: Owned + Equal>(lines: [Line<K>], scope: Scope<K>) -> Int {
  claim result >= 0

  lines.sum(line => if is_in(line, scope) { line.taken - line.returned } else { 0 })
}

// This is `covers` again, so that a slip there would break a proof.
internal spec fn is_in<K: Owned + Equal>(line: Line<K>, scope: Scope<K>) -> Bool {
  (if scope is :of_key(key) { line.key == key }) and (if scope is :of_lot(lot) { line.lot == lot })
}

// A return has come off a line only if nothing is left on the later lines that it was for.
internal spec fn are_returned_last_first<K: Owned + Equal>(
  before: [Line<K>],
  after: [Line<K>],
  scope: Scope<K>,
) -> Bool {
  after.size == before.size and every later, line in after {
    every earlier in 0..later {
      if is_in(line, scope) and after[earlier].returned != before[earlier].returned {
        line.returned == line.taken
      }
    }
  }
}

// Each receipt that took from the lot did so before this expiry.
internal spec fn are_taken_before<K: Owned, Time: Plain + Ordered>(
  receipts: [Receipt<K, Time>],
  lot: LotId,
  expires: Time?,
) -> Bool {
  every receipt in receipts {
    every line in receipt.lines {
      if line.lot == lot and expires is some(expiry) { receipt.at < expiry }
    }
  }
}

// Where a lot's units went, found by reading every line of every receipt.
internal spec fn destinations_in<K: Owned, Time: Plain>(
  receipts: [Receipt<K, Time>],
  lot: LotId,
) -> [Destination<Time>] {
  receipts.flat_map(receipt => destinations_on(receipt, receipt.lines, lot))
}

internal spec fn destinations_on<K: Owned, Time: Plain>(
  receipt: Receipt<K, Time>,
  lines: [Line<K>],
  lot: LotId,
) -> List<Destination<Time>> {
  lines.filter(line => line.lot == lot).map(line => destination_of(receipt, line))
}

internal spec fn destination_of<K: Owned, Time: Plain>(
  receipt: Receipt<K, Time>,
  line: Line<K>,
) -> Destination<Time> {
  Destination {
    receipt: receipt.id,
    at: receipt.at,
    note: receipt.note,
    taken: line.taken,
    returned: line.returned,
  }
}
