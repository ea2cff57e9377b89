// The definition that audit's invariants are written in. None of this is compiled.

part of audit

spec fn is_total(total: Int?, exact: Int) -> Bool {
  if total is some(units) { units == exact } else { exact > Int.max_value() }
}
