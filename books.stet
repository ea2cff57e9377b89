// A bag's books, as they're saved: its lots and its receipts, with none of its indexes. These
// records are the saved form, so a change to their fields needs a new version.

part proofs/books

import format
import json { Json }
import ./ledger { are_consistent }
import ./load_refusal { LoadRefusal }
import ./lot { Counts, Lot, LotId }
import ./receipt { Line, Receipt, ReceiptId, outstanding_from, taken_from }

const current_version = 1

internal data Books<K, Data, Time> {
  version: Whole,
  lots: List<SavedLot<K, Data, Time>>,
  receipts: List<SavedReceipt<Time>>,
}

Books<K: Json, Data: Json, Time: Json> is Json

internal data SavedLot<K, Data, Time> {
  id: Whole,
  key: Required<K>,
  data: Required<Data>,
  arrived: Time,
  expires: Time?,
  received: Whole,
  held: Whole,
  withdrawn: Whole,
  discarded: Whole,
}

internal data SavedReceipt<Time> { id: Whole, at: Time, note: Text, lines: List<SavedLine> }

internal data SavedLine { need: Whole, lot: Whole, taken: Whole, returned: Whole }

// An Int that's only read from a number. A plain one is also read from a string, if it's large.
internal type Whole = distinct Int

Whole is Json {
  fn put_to(self, edit out: json.Out, depth: format.Levels) {
    Json.put_to(Int(self), edit out, depth)
  }

  fn get_from<I: format.Reader of json.In>(edit input: I, _: format.Levels) -> Whole? {
    written = try input.own(own => json.get<json.RawJson>(edit own))
    Whole(
      try input.read_or_unfit(written.text().to_int(), "must be an integer that fits in an Int")
    )
  }
}

// A member that's always there. Without this, a key or data that's none would be left out.
internal type Required<T> = distinct T

Required<T: Json> is Json

// A borrow that's written as the value itself, so that saving needn't be able to copy a lot's data.
internal data Lent<T> { value: read T }

Lent<T: Json> is Json {
  // These pass on what the compiler knows of T, so that it refuses to save what json would refuse.
  carries = T.unlined
  flaw = T.flaw
  null = T.null

  fn features() -> format.Features { format.features_of<T, json.Format> }

  fn put_to(self, edit out: json.Out, depth: format.Levels) { Json.put_to(@value, edit out, depth) }

  // It's only ever written.
  fn get_from<I: format.Reader of json.In>(edit _input: I, _: format.Levels) -> Lent<T>? { none }
}

internal fn books_of<K: Key + Copy + Owned, Data: Owned, Time: Plain + Key + Ordered>(
  lots: [Lot<K, Data, Time>],
  receipts: [Receipt<K, Time>],
) -> Books<K, Lent<Data>, Time> {
  proved require are_consistent(lots, receipts)

  // A bag's own books have all that it does, and always pass their audit.
  claim show(result, lots, receipts) and are_sound(result)
  claim every at, lot in lots { identical(result.lots[at].data.value.value, lot.data) }

  books = Books {
    version: Whole(current_version),
    lots: lots.map(lot => saved_lot(lot)),
    receipts: receipts.map(receipt => saved_receipt(receipt)),
  }

  proof sums_agree(books, lots, receipts)
  books
}

fn saved_lot<K: Copy + Owned, Data: Owned, Time: Plain + Ordered>(
  lot: Lot<K, Data, Time>,
) -> SavedLot<K, Lent<Data>, Time> {
  SavedLot {
    id: Whole(Int(lot.id)),
    key: Required(lot.key),
    data: Required(Lent { value: lot.data }),
    arrived: lot.arrived,
    expires: lot.expires,
    received: Whole(lot.counts.received),
    held: Whole(lot.counts.held),
    withdrawn: Whole(lot.counts.withdrawn),
    discarded: Whole(lot.counts.discarded),
  }
}

fn saved_receipt<K: Owned, Time: Plain>(receipt: Receipt<K, Time>) -> SavedReceipt<Time> {
  lines = receipt.lines.map(line => saved_line(line))
  SavedReceipt { id: Whole(Int(receipt.id)), at: receipt.at, note: receipt.note, lines }
}

fn saved_line<K: Owned>(line: Line<K>) -> SavedLine {
  SavedLine {
    need: Whole(line.need),
    lot: Whole(Int(line.lot)),
    taken: Whole(line.taken),
    returned: Whole(line.returned),
  }
}

// The reverse of `books_of`, for books that have passed their audit.
internal fn contents_of<K: Key + Copy + Owned, Data: Owned, Time: Plain + Key + Ordered>(
  take books: Books<K, Data, Time>,
) -> (List<Lot<K, Data, Time>>, List<Receipt<K, Time>>) {
  proved require are_sound(books)
  claim show(old books, result.0, result.1) and are_consistent(result.0, result.1)
  claim every at, lot in result.0 { identical(lot.data, (old books).lots[at].data.value) }

  var lots = List<Lot<K, Data, Time>>()
  for saved in take books.lots { lots.push(restored_lot(saved)) }
  receipts = books.receipts.map(saved => restored_receipt(saved, lots))
  proof sums_agree(old books, lots, receipts)
  (lots, receipts)
}

fn restored_lot<K: Owned, Data: Owned, Time: Plain + Ordered>(
  take saved: SavedLot<K, Data, Time>,
) -> Lot<K, Data, Time> {
  proved require is_balanced(saved)

  id = LotId(Int(saved.id))
  counts = Counts.of(Int(saved.held), Int(saved.withdrawn), Int(saved.discarded))
  Lot.new(id, take saved.key.value, counts, take saved.data.value, saved.arrived, saved.expires)
}

fn restored_receipt<K: Key + Copy + Owned, Data: Owned, Time: Plain + Key + Ordered>(
  saved: SavedReceipt<Time>,
  lots: [Lot<K, Data, Time>],
) -> Receipt<K, Time> {
  proved require are_sound_lines(saved.lines, lots.size)
  claim shows_receipt(saved, result)
  claim result.lines.all(line => line.key == lots[Int(line.lot)].key)

  var lines = List<Line<K>>()
  for line in saved.lines { lines.push(restored_line(line, lots[Int(line.lot)].key)) }
  Receipt { id: ReceiptId(Int(saved.id)), at: saved.at, note: saved.note, lines }
}

fn restored_line<K: Owned>(saved: SavedLine, take key: K) -> Line<K> {
  proved require 0 <= saved.returned <= saved.taken

  var line = Line.new(Int(saved.need), key, LotId(Int(saved.lot)), Int(saved.taken))
  line.give_back(Int(saved.returned))
  line
}

internal fn write_books<K: Json, Data: Json, Time: Json>(books: Books<K, Lent<Data>, Time>) -> Text
    fails TooDeep {
  json.encode_deep(books)
}

// Refuses a text that's of another form or version. It doesn't look at what the books say.
internal fn read_books<K: Json + Owned, Data: Json + Owned, Time: Json + Owned>(
  text: [u8],
) -> Books<K, Data, Time> fails LoadRefusal {
  {
    // The version is read by itself, since another one may have any form.
    version = json.decode<Header>(text).version
    if version.compare(json.Number.from_int(current_version)) != 0 {
      fail LoadRefusal.unknown_version(version.source)
    }

    json.decode_strict<Books<K, Data, Time>>(text)
  } catch json.Error(error) {
    fail :malformed(error.public_message())
  }
}

data Header is Json { version: json.Number }
