// What it means for books to be in order, and to be those of a ledger. None of this is compiled.

part of books

// The books break none of the rules of loading, from 3 to 8.
internal spec fn are_sound<K: Key, Data, Time: Plain + Ordered>(
  books: Books<K, Data, Time>,
) -> Bool {
  are_sound_lots(books.lots)
    and (every at, receipt in books.receipts {
      receipt.id == at
        and are_sound_lines(receipt.lines, books.lots.size)
        and are_sound_needs(receipt.lines, books.lots)
        and are_sound_sources(receipt, books.lots)
    })
    and are_accounted_for(books)
}

// Rules 3 and 4 of loading.
internal spec fn are_sound_lots<K: Key, Data, Time>(lots: [SavedLot<K, Data, Time>]) -> Bool {
  (every at, lot in lots { lot.id == at and is_balanced(lot) })
    and every key: K { received_under(key, lots) <= Int.max_value() }
}

internal spec fn is_balanced<K, Data, Time>(lot: SavedLot<K, Data, Time>) -> Bool {
  lot.held >= 0
    and lot.withdrawn >= 0
    and lot.discarded >= 0
    and lot.held + lot.withdrawn + lot.discarded == lot.received
}

internal spec fn received_under<K: Key, Data, Time>(
  key: K,
  lots: [SavedLot<K, Data, Time>],
) -> Int {
  lots.sum(lot => if lot.key == key { lot.received } else { 0 })
}

// Rule 5 of loading.
internal spec fn are_sound_lines(lines: [SavedLine], lot_count: Int) -> Bool {
  every line in lines {
    0 <= line.lot < lot_count and line.taken >= 1 and 0 <= line.returned <= line.taken
  }
}

// Rule 6 of loading.
internal spec fn are_sound_needs<K: Key, Data, Time>(
  lines: [SavedLine],
  lots: [SavedLot<K, Data, Time>],
) -> Bool {
  every at, line in lines {
    line.need >= 0 and every earlier in 0..at {
      lines[earlier].need < line.need
        or (lines[earlier].need == line.need and lots[lines[earlier].lot].key == lots[line.lot].key)
    }
  }
}

// Rule 7 of loading.
internal spec fn are_sound_sources<K, Data, Time: Plain + Ordered>(
  receipt: SavedReceipt<Time>,
  lots: [SavedLot<K, Data, Time>],
) -> Bool {
  (every at, lot in lots { shown_taken(receipt.lines, at) <= lot.received })
    and every line in receipt.lines {
      if lots[line.lot].expires is some(expiry) { receipt.at < expiry }
    }
}

internal spec fn shown_taken(lines: [SavedLine], lot: Int) -> Int {
  lines.sum(line => if line.lot == lot { line.taken } else { 0 })
}

// Rule 8 of loading.
internal spec fn are_accounted_for<K, Data, Time>(books: Books<K, Data, Time>) -> Bool {
  every at, lot in books.lots {
    lot.withdrawn == books.receipts.sum(receipt => shown_outstanding(receipt.lines, at))
  }
}

internal spec fn shown_outstanding(lines: [SavedLine], lot: Int) -> Int {
  lines.sum(line => if line.lot == lot { line.taken - line.returned } else { 0 })
}

// The books have these lots and receipts, and no others. This leaves out the lots' data.
internal spec fn show<K: Key + Owned, Saved, Data: Owned, Time: Plain + Key + Ordered>(
  books: Books<K, Saved, Time>,
  lots: [Lot<K, Data, Time>],
  receipts: [Receipt<K, Time>],
) -> Bool {
  books.lots.size == lots.size
    and (every at, lot in lots { shows_lot(books.lots[at], lot) })
    and books.receipts.size == receipts.size
    and every at, receipt in receipts { shows_receipt(books.receipts[at], receipt) }
}

spec fn shows_lot<K: Key + Owned, Saved, Data: Owned, Time: Plain + Key + Ordered>(
  saved: SavedLot<K, Saved, Time>,
  lot: Lot<K, Data, Time>,
) -> Bool {
  saved.id == Int(lot.id)
    and saved.key == lot.key
    and saved.arrived == lot.arrived
    and saved.expires == lot.expires
    and saved.received == lot.counts.received
    and saved.held == lot.counts.held
    and saved.withdrawn == lot.counts.withdrawn
    and saved.discarded == lot.counts.discarded
}

spec fn shows_receipt<K: Owned, Time: Plain + Key>(
  saved: SavedReceipt<Time>,
  receipt: Receipt<K, Time>,
) -> Bool {
  saved.id == Int(receipt.id)
    and saved.at == receipt.at
    and saved.note == receipt.note
    and shows_lines(saved.lines, receipt.lines)
}

spec fn shows_lines<K: Owned>(saved: [SavedLine], lines: [Line<K>]) -> Bool {
  saved.size == lines.size and every at, line in lines {
    saved[at].need == line.need
      and saved[at].lot == Int(line.lot)
      and saved[at].taken == line.taken
      and saved[at].returned == line.returned
  }
}

// Books and the lots and receipts that they show have the same sums.
internal proof fn sums_agree<K: Key + Owned, Saved, Data: Owned, Time: Plain + Key + Ordered>(
  books: Books<K, Saved, Time>,
  lots: [Lot<K, Data, Time>],
  receipts: [Receipt<K, Time>],
) {
  require show(books, lots, receipts)
  claim every key: K {
    received_under(key, books.lots)
      == lots.sum(lot => if lot.key == key { lot.counts.received } else { 0 })
  }

  claim every lot in lots {
    books.receipts.sum(saved => shown_outstanding(saved.lines, Int(lot.id)))
      == receipts.sum(receipt => outstanding_from(receipt.lines, lot.id))
  }

  claim every at, receipt in receipts {
    every lot in lots {
      shown_taken(books.receipts[at].lines, Int(lot.id)) == taken_from(receipt.lines, lot.id)
    }
  }
}
