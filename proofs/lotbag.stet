// The definitions that lotbag's claims are written in. None of this is compiled.

part of lotbag

// There's one more receipt, with this time and note, and the others are as they were.
spec fn Bag.has_filed(
  self,
  before: Bag<K, Data, Time>,
  receipt: Receipt<K, Time>,
  now: Time,
  note: Str,
) -> Bool {
  @all_receipts() == before.all_receipts() + [receipt]
    and receipt.at == now
    and receipt.note == note
}

// What a receipt still has outstanding, on the lines that a return is for.
spec fn Bag.returnable(self, id: ReceiptId, scope: Scope<K>) -> Int {
  if @receipt(id) is some(receipt) { outstanding_in(receipt.lines, scope) } else { 0 }
}

// This many units have gone back to their lots, all of them from the lines that the return was for.
spec fn Bag.has_returned(
  self,
  before: Bag<K, Data, Time>,
  id: ReceiptId,
  scope: Scope<K>,
  quantity: Int,
) -> Bool {
  @ledger.is_after_return(before.ledger, id)
    and @returnable(id, scope) == before.returnable(id, scope) - quantity
    and are_returned_last_first(before.lines(id), @lines(id), scope)
    and every position, line in @lines(id) {
      is_in(line, scope) or line == before.lines(id)[position]
    }
}

// The portions are the units that the lots have gained, and none of them is empty.
spec fn Bag.has_gained(self, before: Bag<K, Data, Time>, portions: [Portion]) -> Bool {
  are_portions(portions, @all_lots())
    and @all_lots().size == before.all_lots().size
    and every at, lot in @all_lots() {
      lot.counts.held == before.all_lots()[at].counts.held + units_of(portions, lot.id)
    }
}
