// A bag's books, as they're saved: its lots and its receipts, with none of its indexes. Until
// they've passed an audit, their numbers may be any Ints.

part proofs/books

import ./ledger { are_consistent }
import ./lot { Counts, Lot, LotId }
import ./receipt { Line, Receipt, ReceiptId, outstanding_from, taken_from }

internal data Books<K, Data, Time> {
  lots: List<SavedLot<K, Data, Time>>,
  receipts: List<SavedReceipt<Time>>,
}

internal data SavedLot<K, Data, Time> {
  id: Int,
  key: K,
  data: Data,
  arrived: Time,
  expires: Time?,
  received: Int,
  held: Int,
  withdrawn: Int,
  discarded: Int,
}

internal data SavedReceipt<Time> { id: Int, at: Time, note: Text, lines: List<SavedLine> }

internal data SavedLine { need: Int, lot: Int, taken: Int, returned: Int }

internal fn books_of<K: Key + Copy + Owned, Data: Owned, Time: Plain + Key + Ordered>(
  lots: [Lot<K, Data, Time>],
  receipts: [Receipt<K, Time>],
) -> Books<K, read Data, Time> {
  proved require are_consistent(lots, receipts)

  // A bag's own books have all that it does, and always pass their audit.
  claim show(result, lots, receipts) and are_sound(result)
  claim every at, lot in lots { identical(result.lots[at].data, lot.data) }

  books = Books {
    lots: lots.map(lot => saved_lot(lot)),
    receipts: receipts.map(receipt => saved_receipt(receipt)),
  }

  proof sums_agree(books, lots, receipts)
  books
}

fn saved_lot<K: Copy + Owned, Data: Owned, Time: Plain + Ordered>(
  lot: Lot<K, Data, Time>,
) -> SavedLot<K, read Data, Time> {
  SavedLot {
    id: Int(lot.id),
    key: lot.key,
    data: lot.data,
    arrived: lot.arrived,
    expires: lot.expires,
    received: lot.counts.received,
    held: lot.counts.held,
    withdrawn: lot.counts.withdrawn,
    discarded: lot.counts.discarded,
  }
}

fn saved_receipt<K: Owned, Time: Plain>(receipt: Receipt<K, Time>) -> SavedReceipt<Time> {
  lines = receipt.lines.map(line => saved_line(line))
  SavedReceipt { id: Int(receipt.id), at: receipt.at, note: receipt.note, lines }
}

fn saved_line<K: Owned>(line: Line<K>) -> SavedLine {
  SavedLine { need: line.need, lot: Int(line.lot), taken: line.taken, returned: line.returned }
}

// The reverse of `books_of`, for books that have passed their audit.
internal fn contents_of<K: Key + Copy + Owned, Data: Owned, Time: Plain + Key + Ordered>(
  take books: Books<K, Data, Time>,
) -> (List<Lot<K, Data, Time>>, List<Receipt<K, Time>>) {
  proved require are_sound(books)
  claim show(old books, result.0, result.1) and are_consistent(result.0, result.1)
  claim every at, lot in result.0 { identical(lot.data, (old books).lots[at].data) }

  var lots = List<Lot<K, Data, Time>>()
  for saved in take books.lots { lots.push(restored_lot(saved)) }
  receipts = books.receipts.map(saved => restored_receipt(saved, lots))
  proof sums_agree(old books, lots, receipts)
  (lots, receipts)
}

fn restored_lot<K: Owned, Data: Owned, Time: Plain + Ordered>(
  take saved: SavedLot<K, Data, Time>,
) -> Lot<K, Data, Time> {
  proved require is_balanced(saved)

  id = LotId(saved.id)
  counts = Counts.of(saved.held, saved.withdrawn, saved.discarded)
  Lot.new(id, take saved.key, counts, take saved.data, saved.arrived, saved.expires)
}

fn restored_receipt<K: Key + Copy + Owned, Data: Owned, Time: Plain + Key + Ordered>(
  saved: SavedReceipt<Time>,
  lots: [Lot<K, Data, Time>],
) -> Receipt<K, Time> {
  proved require are_sound_lines(saved.lines, lots.size)
  claim shows_receipt(saved, result)
  claim result.lines.all(line => line.key == lots[Int(line.lot)].key)

  var lines = List<Line<K>>()
  for line in saved.lines { lines.push(restored_line(line, lots[line.lot].key)) }
  Receipt { id: ReceiptId(saved.id), at: saved.at, note: saved.note, lines }
}

fn restored_line<K: Owned>(saved: SavedLine, take key: K) -> Line<K> {
  proved require 0 <= saved.returned <= saved.taken

  var line = Line.new(saved.need, key, LotId(saved.lot), saved.taken)
  line.give_back(saved.returned)
  line
}
