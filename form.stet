// The JSON text that a bag's books are saved as.

import format
import json { Encoder, Json, RawJson }
import ./books { Books, SavedLine, SavedLot, SavedReceipt }
import ./load_refusal { LoadRefusal }
import ./lot { LotId }
import ./receipt { ReceiptId }
import ./save_refusal { SaveRefusal }
import ./strict { decode_excusing_unread }

const current_version = 1
const no_expiry = "null"

// Refuses books with a key, data or time that `read_books` wouldn't give back.
internal fn write_books<K: Json + Owned + Equal, Data: Json + Owned, Time: Json + Owned + Equal>(
  books: Books<K, read Data, Time>,
) -> Text fails SaveRefusal {
  var out = Encoder.new()
  out.open_object()
  write_int(edit out, "version", current_version)
  write_list(edit out, "lots", books.lots, (list, lot) => write_lot(edit list, lot))
  write_list(edit out, "receipts", books.receipts, (list, each) => write_receipt(edit list, each))
  out.close_object()
  out.finish()
}

fn write_lot<K: Json + Owned + Equal, Data: Json + Owned, Time: Json + Owned + Equal>(
  edit out: Encoder,
  lot: SavedLot<K, read Data, Time>,
) fails SaveRefusal {
  id = LotId(lot.id)
  key = json_read_back_equal(lot.key) else fail :unreadable_lot(id, :key)
  data = json_read_back_alike<Data>(lot.data) else fail :unreadable_lot(id, :data)
  arrived = json_read_back_equal(lot.arrived) else fail :unreadable_lot(id, :arrival)

  write_int(edit out, "id", lot.id)
  write_json(edit out, "key", key)
  write_json(edit out, "data", data)
  write_json(edit out, "arrived", arrived)
  if lot.expires is some(expiry) {
    written = json_read_back_equal(expiry) else fail :unreadable_lot(id, :expiry)
    if written == no_expiry { fail :unreadable_lot(id, :expiry) }
    write_json(edit out, "expires", written)
  }

  write_int(edit out, "received", lot.received)
  write_int(edit out, "held", lot.held)
  write_int(edit out, "withdrawn", lot.withdrawn)
  write_int(edit out, "discarded", lot.discarded)
}

fn write_receipt<Time: Json + Owned + Equal>(edit out: Encoder, receipt: SavedReceipt<Time>)
    fails SaveRefusal {
  id = ReceiptId(receipt.id)
  write_int(edit out, "id", receipt.id)
  write_json(edit out, "at", json_read_back_equal(receipt.at) else fail :unreadable_receipt(id))
  write_json(edit out, "note", json.encode(receipt.note))
  write_list(edit out, "lines", receipt.lines, (list, line) => {
    write_int(edit list, "need", line.need)
    write_int(edit list, "lot", line.lot)
    write_int(edit list, "taken", line.taken)
    write_int(edit list, "returned", line.returned)
  })
}

// Writes a list that has an object for each item.
fn write_list<T, E>(
  edit out: Encoder,
  name: Str,
  items: [T],
  write_members: fn(edit Encoder, T) fails E,
) fails E {
  out.add_name(name)
  out.open_list()
  for item in items {
    out.open_object()
    write_members(edit out, item)
    out.close_object()
  }

  out.close_list()
}

fn write_int(edit out: Encoder, name: Str, number: Int) {
  out.add_name(name)
  out.add_int(number)
}

fn write_json(edit out: Encoder, name: Str, value: Str) {
  out.add_name(name)
  out.add_value(value, (written, text) => text.add(written))
}

// A key's or a time's JSON, or none if that wouldn't load as an equal value.
fn json_read_back_equal<T: Json + Owned + Equal>(value: T) -> Text? {
  json_read_back(value, (loaded, _) => loaded == value)
}

// The same for a lot's data. That may have no `==`, so it's compared by its JSON.
fn json_read_back_alike<T: Json + Owned>(value: T) -> Text? {
  json_read_back(value, (loaded, written) => json.encode_deep(loaded) == written)
}

// Writes a value as JSON, and reads that back as loading would. Returns the JSON, or none if either
// step fails or what's read isn't the same.
fn json_read_back<T: Json + Owned, E>(value: T, is_same: fn(T, Str) -> Bool fails E) -> Text? {
  {
    written = json.encode_deep(value)
    if is_same(decode_excusing_unread<T>(written), written) { written } else { none }
  } catch _ {
    none
  }
}

// A text is first read into these records, and then each key, data and time is read by itself. In a
// generic record, a key or data that may be none could be missing, and `stet add` would report
// unproved guards in its reader.
data Header is Json { version: json.Number }
data Form is Json { version: Whole, lots: List<LotForm>, receipts: List<ReceiptForm> }

data LotForm {
  id: Whole,
  key: RawJson,
  data: RawJson,
  arrived: RawJson,
  expires: RawJson?,
  received: Whole,
  held: Whole,
  withdrawn: Whole,
  discarded: Whole,
}

data ReceiptForm { id: Whole, at: RawJson, note: Text, lines: List<LineForm> }
data LineForm { need: Whole, lot: Whole, taken: Whole, returned: Whole }

// An Int that's only read from a number. A plain one is also read from a string, if it's large.
type Whole = distinct Int

Whole is Json {
  fn put_to(self, edit out: json.Out, depth: format.Levels) {
    Json.put_to(Int(self), edit out, depth)
  }

  fn get_from<I: format.Reader of json.In>(edit input: I, _: format.Levels) -> Whole? {
    number = (try input.own(own => json.get<RawJson>(edit own))).text().to_int()
    Whole(try input.read_or_unfit(number, "must be an integer that fits in an Int"))
  }
}

// Refuses a text that's of another form or version. It doesn't look at what the books say.
internal fn read_books<K: Json + Owned, Data: Json + Owned, Time: Json + Owned>(
  text: [u8],
) -> Books<K, Data, Time> fails LoadRefusal {
  form = read_form(text)
  var books = Books<K, Data, Time> { lots: [], receipts: [] }
  for at, lot in form.lots { books.lots.push(read_lot(at, lot)) }
  for at, receipt in form.receipts { books.receipts.push(read_receipt(at, receipt)) }
  books
}

fn read_form(text: [u8]) -> Form fails LoadRefusal {
  {
    // The version is read by itself, since another one may have any form.
    version = json.decode<Header>(text).version
    if version.compare(json.Number.from_int(current_version)) != 0 {
      fail LoadRefusal.unknown_version(version.source)
    }

    decode_excusing_unread<Form>(text)
  } catch json.Error(error) {
    fail :malformed(error.public_message())
  }
}

fn read_lot<K: Json + Owned, Data: Json + Owned, Time: Json + Owned>(
  at: Int,
  lot: LotForm,
) -> SavedLot<K, Data, Time> fails LoadRefusal {
  SavedLot {
    id: Int(lot.id),
    key: read_value<K>(lot.key, "lots", at, "key"),
    data: read_value<Data>(lot.data, "lots", at, "data"),
    arrived: read_value<Time>(lot.arrived, "lots", at, "arrived"),
    expires: if lot.expires is some(expiry) and expiry.text() != no_expiry {
      some(read_value<Time>(expiry, "lots", at, "expires"))
    } else {
      none
    },
    received: Int(lot.received),
    held: Int(lot.held),
    withdrawn: Int(lot.withdrawn),
    discarded: Int(lot.discarded),
  }
}

fn read_receipt<Time: Json + Owned>(at: Int, receipt: ReceiptForm) -> SavedReceipt<Time>
    fails LoadRefusal {
  SavedReceipt {
    id: Int(receipt.id),
    at: read_value<Time>(receipt.at, "receipts", at, "at"),
    note: receipt.note,
    lines: receipt.lines.map(line => SavedLine {
      need: Int(line.need),
      lot: Int(line.lot),
      taken: Int(line.taken),
      returned: Int(line.returned),
    }),
  }
}

// The last three parameters say where the value is, for a refusal.
fn read_value<T: Json + Owned>(written: RawJson, list: Str, at: Int, name: Str) -> T
    fails LoadRefusal {
  decode_excusing_unread<T>(written.text()) catch error {
    fail :malformed("\"{list}[{at}].{name}\": {error.public_message()}")
  }
}
