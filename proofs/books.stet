// What it means for books to be in order, and to be those of a ledger. None of this is compiled.

part of books

// The books break none of the rules of loading, from 3 to 8.
internal spec fn are_sound<K: Key, Data, Time: Plain + Ordered>(
  books: Books<K, Data, Time>,
) -> Bool {
  are_sound_lots(books.lots)
    and (every at, receipt in books.receipts {
      Int(receipt.id) == at
        and are_sound_lines(receipt.lines, books.lots.size)
        and are_sound_needs(receipt.lines, books.lots)
        and are_sound_sources(receipt, books.lots)
    })
    and are_accounted_for(books)
}

// Rules 3 and 4.
internal spec fn are_sound_lots<K: Key, Data, Time>(lots: [SavedLot<K, Data, Time>]) -> Bool {
  (every at, lot in lots { Int(lot.id) == at and is_balanced(lot) })
    and every key: K { received_under(key, lots) <= Int.max_value() }
}

internal spec fn is_balanced<K, Data, Time>(lot: SavedLot<K, Data, Time>) -> Bool {
  lot.held >= 0
    and lot.withdrawn >= 0
    and lot.discarded >= 0
    and Int(lot.held) + Int(lot.withdrawn) + Int(lot.discarded) == Int(lot.received)
}

internal spec fn received_under<K: Key, Data, Time>(
  key: K,
  lots: [SavedLot<K, Data, Time>],
) -> Int {
  lots.sum(lot => if lot.key.value == key { Int(lot.received) } else { 0 })
}

// Rule 5.
internal spec fn are_sound_lines(lines: [SavedLine], lot_count: Int) -> Bool {
  every line in lines {
    0 <= Int(line.lot) < lot_count and line.taken >= 1 and 0 <= line.returned <= line.taken
  }
}

// Rule 6.
internal spec fn are_sound_needs<K: Key, Data, Time>(
  lines: [SavedLine],
  lots: [SavedLot<K, Data, Time>],
) -> Bool {
  every at, line in lines {
    line.need >= 0 and every earlier in 0..at {
      lines[earlier].need < line.need
        or (lines[earlier].need == line.need
          and lots[Int(lines[earlier].lot)].key.value == lots[Int(line.lot)].key.value)
    }
  }
}

// Rule 7.
internal spec fn are_sound_sources<K, Data, Time: Plain + Ordered>(
  receipt: SavedReceipt<Time>,
  lots: [SavedLot<K, Data, Time>],
) -> Bool {
  (every at, lot in lots { shown_taken(receipt.lines, at) <= Int(lot.received) })
    and every line in receipt.lines {
      if lots[Int(line.lot)].expires is some(expiry) { receipt.at < expiry }
    }
}

internal spec fn shown_taken(lines: [SavedLine], lot: Int) -> Int {
  lines.sum(line => if Int(line.lot) == lot { Int(line.taken) } else { 0 })
}

// Rule 8.
internal spec fn are_accounted_for<K, Data, Time>(books: Books<K, Data, Time>) -> Bool {
  every at, lot in books.lots {
    Int(lot.withdrawn) == books.receipts.sum(receipt => shown_outstanding(receipt.lines, at))
  }
}

internal spec fn shown_outstanding(lines: [SavedLine], lot: Int) -> Int {
  lines.sum(line => if Int(line.lot) == lot { Int(line.taken) - Int(line.returned) } else { 0 })
}
