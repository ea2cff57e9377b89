// Checks the books that were read from a text. Their numbers may be any Ints, so a sum can't be
// taken until it's known to fit.

part proofs/audit

import ./books {
  Books, SavedLine, SavedLot, SavedReceipt, are_accounted_for, are_sound, are_sound_lines,
  are_sound_lots, are_sound_needs, are_sound_sources, is_balanced, received_under,
  shown_outstanding, shown_taken,
}
import ./load_refusal { LoadRefusal }

// Fails with the first fault in the books, if they have one.
internal fn audit<K: Key + Copy + Owned, Data, Time: Plain + Ordered>(books: Books<K, Data, Time>)
    fails LoadRefusal {
  claim succeeds == are_sound(books)

  check_lots(books.lots)
  for at, receipt in books.receipts {
    if receipt.id != at { fail :wrong_receipt_id(at) }
    check_lines(at, receipt.lines, books.lots.size)
    check_needs(at, receipt.lines, books.lots)
    check_sources(at, receipt, books.lots)
  }

  check_withdrawn(books)
}

// Rules 3 and 4 of loading.
fn check_lots<K: Key + Copy + Owned, Data, Time>(lots: [SavedLot<K, Data, Time>])
    fails LoadRefusal {
  claim succeeds == are_sound_lots(lots)

  var received_by_key = Map<K, Int>()
  for at, lot in lots {
    invariant every key: K {
      (received_by_key.get(key) else 0) == received_under(key, lots[..at])
    }

    if lot.id != at { fail :bad_lot(at, :wrong_id) }
    if lot.received < 0 or lot.held < 0 or lot.withdrawn < 0 or lot.discarded < 0 {
      fail :bad_lot(at, :negative_count)
    }

    if lot.held > lot.received or lot.received - lot.held - lot.withdrawn != lot.discarded {
      fail :bad_lot(at, :unbalanced_counts)
    }

    edit received = received_by_key.get_or_insert(lot.key, 0)
    received = received.checked_add(lot.received) else fail :bad_lot(at, :too_many_units)
  }
}

// Rule 5 of loading.
fn check_lines(receipt: Int, lines: [SavedLine], lot_count: Int) fails LoadRefusal {
  claim succeeds == are_sound_lines(lines, lot_count)

  for at, line in lines {
    if not 0 <= line.lot < lot_count { fail :bad_line(receipt, at, :unknown_lot) }
    if line.taken < 1 { fail :bad_line(receipt, at, :nothing_taken) }
    if not 0 <= line.returned <= line.taken { fail :bad_line(receipt, at, :returned_out_of_range) }
  }
}

// Rule 6 of loading. A need's lines are together, so each is only compared with the one before it.
fn check_needs<K: Key, Data, Time>(
  receipt: Int,
  lines: [SavedLine],
  lots: [SavedLot<K, Data, Time>],
) fails LoadRefusal {
  proved require are_sound_lines(lines, lots.size)
  claim succeeds == are_sound_needs(lines, lots)

  for at, line in lines {
    if line.need < 0 { fail :bad_line(receipt, at, :negative_need) }
    before = lines.get(at - 1) else continue
    if line.need < before.need { fail :bad_line(receipt, at, :need_out_of_order) }
    if line.need == before.need and lots[line.lot].key != lots[before.lot].key {
      fail :bad_line(receipt, at, :need_of_two_keys)
    }
  }
}

// Rule 7 of loading.
fn check_sources<K, Data, Time: Plain + Ordered>(
  position: Int,
  receipt: SavedReceipt<Time>,
  lots: [SavedLot<K, Data, Time>],
) fails LoadRefusal {
  proved require are_sound_lines(receipt.lines, lots.size), lots.all(lot => lot.received >= 0)
  claim succeeds == are_sound_sources(receipt, lots)

  var taken_by_lot = Map<Int, Int>()
  for at, line in receipt.lines {
    invariant every id, lot in lots {
      (taken_by_lot.get(id) else 0) == shown_taken(receipt.lines[..at], id)
        and 0 <= shown_taken(receipt.lines[..at], id) <= lot.received
    }

    lot = lots[line.lot]
    edit taken = taken_by_lot.get_or_insert(line.lot, 0)
    if line.taken > lot.received - taken { fail :bad_line(position, at, :more_than_received) }

    taken += line.taken
    if lot.expires is some(expiry) and expiry <= receipt.at {
      fail :bad_line(position, at, :expired_lot)
    }
  }
}

// Rule 8 of loading.
fn check_withdrawn<K, Data, Time>(books: Books<K, Data, Time>) fails LoadRefusal {
  proved require books.receipts.all(receipt => are_sound_lines(receipt.lines, books.lots.size))
  claim succeeds == are_accounted_for(books)

  // What each lot has out on the receipts, or none once that's too much for an Int.
  var outstanding = List<Int?>.filled(books.lots.size, 0)
  for done, receipt in books.receipts {
    for at, line in receipt.lines {
      invariant every id, total in outstanding {
        is_total(
          total,
          books.receipts[..done].sum(each => shown_outstanding(each.lines, id))
            + shown_outstanding(receipt.lines[..at], id),
        )
      }

      edit total = outstanding[line.lot]
      total = total?.checked_add(line.taken - line.returned)
    }
  }

  for at, lot in books.lots {
    if outstanding[at] != lot.withdrawn { fail :bad_lot(at, :withdrawn_misstated) }
  }
}
