const most = Int.max_value()

// A lot's key, and its units received, held, withdrawn and discarded. Every lot expires on day 9.
type LotRow = (Char, Int, Int, Int, Int)

// A line's need, lot, units taken and units returned.
type LineRow = (Int, Int, Int, Int)

// Every receipt is of day 8.
fn books_with(lots: [LotRow], receipts: [List<LineRow>] = []) -> Books<Char, (), Int> {
  var made = Books<Char, (), Int> { lots: [], receipts: [] }
  for id, (key, received, held, withdrawn, discarded) in lots {
    made.lots.push(SavedLot {
      id,
      key,
      data: (),
      arrived: 0,
      expires: 9,
      received,
      held,
      withdrawn,
      discarded,
    })
  }

  for id, rows in receipts {
    lines = rows.map(((need, lot, taken, returned)) => SavedLine { need, lot, taken, returned })

    made.receipts.push(SavedReceipt { id, at: 8, note: "", lines })
  }

  made
}

// Three lots of 5, with nothing out. The last is of another key.
const stock: [LotRow] = [('a', 5, 5, 0, 0), ('a', 5, 5, 0, 0), ('b', 5, 5, 0, 0)]

test "ids count up from 0" {
  var saved = books_with(stock, [[], []])
  audit(saved)

  saved.receipts[1].id = each(0, 2, -1)
  expect audit(saved) fails :wrong_receipt_id(1)

  saved.lots[2].id = each(1, 3)
  expect audit(saved) fails :bad_lot(2, :wrong_id)
}

test "no count is negative, even if they add up" {
  row: LotRow = each(('a', -1, 0, 0, 0), ('a', 1, -1, 1, 1), ('a', 1, 1, -1, 1), ('a', 1, 1, 1, -1))
  expect audit(books_with([row])) fails :bad_lot(0, :negative_count)
}

test "counts have to add up, and can't do it by wrapping round" {
  row: LotRow = each(('a', 3, 1, 0, 1), ('a', 3, 2, 0, 2), ('a', 0, most, most, 2))
  expect audit(books_with([row])) fails :bad_lot(0, :unbalanced_counts)
}

test "the limit on the units received is for each key, and counts those that have left" {
  full: List<LotRow> = [('a', most - 1, 0, 0, most - 1), ('b', most, most, 0, 0), ('a', 1, 1, 0, 0)]
  audit(books_with(full))
  expect audit(books_with(full + [('a', 1, 1, 0, 0)])) fails :bad_lot(3, :too_many_units)
}

fn fault_of(lines: [LineRow]) -> LoadRefusal? {
  audit(books_with(stock, [[], copy lines])) catch refusal { return refusal }
  none
}

test "a line takes some of a lot that exists, and returns no more than that" {
  expect fault_of([(0, each(-1, 3, most), 1, 1)]) == :bad_line(1, 0, :unknown_lot)
  expect fault_of([(0, 0, each(0, -most - 1), 0)]) == :bad_line(1, 0, :nothing_taken)
  expect fault_of([(0, 0, 1, each(-1, 2))]) == :bad_line(1, 0, :returned_out_of_range)
}

test "needs go in order, with gaps or not, and each has one key" {
  expect fault_of([(3, 1, 1, 1), (3, 0, 1, 1), (3, 1, 1, 1), (most, 2, 1, 1)]) is none
  expect fault_of([(-1, 0, 1, 1)]) == :bad_line(1, 0, :negative_need)
  expect fault_of([(1, 0, 1, 1), (0, 0, 1, 1)]) == :bad_line(1, 1, :need_out_of_order)
  expect fault_of([(0, 0, 1, 1), (0, 1, 1, 1), (0, 2, 1, 1)]) == :bad_line(1, 2, :need_of_two_keys)
}

test "a receipt's lines for one lot can't take more than it received, even if they returned it" {
  expect fault_of([(0, 0, 3, 3), (1, 1, 5, 5), (2, 0, 2, 2)]) is none
  taken = each(3, most)
  expect fault_of([(0, 0, 3, 3), (1, 1, 5, 5), (2, 0, taken, taken)])
    == :bad_line(1, 2, :more_than_received)
}

test "a receipt can't take from a lot at the time of its expiry" {
  var saved = books_with(stock, [[(0, 0, 1, 1)]])
  saved.receipts[0].at = 9
  expect audit(saved) fails :bad_line(0, 0, :expired_lot)

  saved.lots[0].expires = none
  audit(saved)
}

test "a lot's withdrawn units are those still out, however many the receipts show" {
  all: List<LineRow> = [(0, 0, most, 0)]
  audit(books_with([('a', most, 0, most, 0)], [[(0, 0, most, most)], all]))

  // Three of these come to `most - 2`, if they wrap round.
  withdrawn = each(most, most - 2)
  expect audit(
    books_with([('a', most, most - withdrawn, withdrawn, 0)], [all, all, all])
  ) fails :bad_lot(0, :withdrawn_misstated)
}

test "the first fault is that of the first lot, then receipt, then rule, then line" {
  expect audit(
    books_with([('a', 1, 0, 1, 0), ('a', 1, 0, 0, 0), ('a', -1, 0, 0, 0)], [[(0, 7, 1, 0)]])
  ) fails :bad_lot(1, :unbalanced_counts)
  expect audit(books_with(stock, [[(0, 0, 1, 0)], [(0, 0, 6, 0)], [(0, 7, 1, 0)]])) fails :bad_line(
    1,
    0,
    :more_than_received,
  )
  expect fault_of([(0, 0, 6, 0), (-1, 0, 1, 0), (0, 0, 0, 0), (0, 7, 1, 0)])
    == :bad_line(1, 2, :nothing_taken)
  expect fault_of([(0, 0, 6, 0), (-1, 0, 1, 0)]) == :bad_line(1, 1, :negative_need)
  expect fault_of([(0, 2, 1, 0), (1, 1, 1, 0)]) == :bad_lot(1, :withdrawn_misstated)
}
