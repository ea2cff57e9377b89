// The reasons for which a text isn't loaded. The rules' numbers are those in the README.

// A lot, a receipt or a line is given by its place in the text, from 0, whatever its id says.
pub type LoadRefusal =
  | malformed(Text)        // It isn't JSON of the saved form. This says where and why.
  | unknown_version(Text)  // The version, as it was written.
  | bad_lot(lot: Int, fault: LotFault)
  | wrong_receipt_id(receipt: Int)
  | bad_line(receipt: Int, line: Int, fault: LineFault)

pub table LotFault    | rule: Int | words: Str {
  wrong_id            | 3         | "its id isn't its place in the list"
  negative_count      | 4         | "it has a negative count"
  unbalanced_counts   | 4         | "its held, withdrawn and discarded don't add up to its received"
  too_many_units      | 4         | "the units received of its key would no longer fit in an Int"
  withdrawn_misstated | 8         | "its withdrawn units aren't those still out on the receipts"
}

pub table LineFault     | rule: Int | words: Str {
  unknown_lot           | 5         | "there's no such lot"
  nothing_taken         | 5         | "it takes less than 1"
  returned_out_of_range | 5         | "it has returned less than 0, or more than it took"
  negative_need         | 6         | "its need's position is negative"
  need_out_of_order     | 6         | "its need's position is lower than that of the line before"
  need_of_two_keys      | 6         | "its need has lots of two keys"
  more_than_received    | 7         | "the receipt takes more from the lot than the lot received"
  expired_lot           | 7         | "the lot had expired at the receipt's time"
}

// The number of the rule that the text breaks.
pub fn LoadRefusal.rule(self) -> Int {
  match self {
    :malformed(_) => 1
    :unknown_version(_) => 2
    :bad_lot(_, fault) => fault.rule
    :wrong_receipt_id(_) => 3
    :bad_line(_, _, fault) => fault.rule
  }
}

LoadRefusal is Shown {
  fn text(self) -> Text {
    match self {
      :malformed(reason) => "this isn't a saved bag: {reason}"
      :unknown_version(version) => "the save's version is {version}, and only 1 can be loaded"
      :bad_lot(lot, fault) => "lot {lot}: {fault.words}"
      :wrong_receipt_id(receipt) => "receipt {receipt}: its id isn't its place in the list"
      :bad_line(receipt, line, fault) => "receipt {receipt}, line {line}: {fault.words}"
    }
  }
}
