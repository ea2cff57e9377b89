// The definitions that shelf's claims are written in, and its lemma. None of this is compiled.

part of shelf

// What each order means, in words of its own, so that a slip in `rank` would break a proof.
internal spec fn goes_before<K: Owned, Data: Owned, Time: Plain + Ordered>(
  a: Lot<K, Data, Time>,
  b: Lot<K, Data, Time>,
  order: Order,
) -> Bool {
  if order == :earliest_expiry and a.expires != b.expires {
    a.expires is some(first) and (if b.expires is some(second) { first < second })
  } else {
    a.arrived < b.arrived or (a.arrived == b.arrived and a.id < b.id)
  }
}

proof fn ranks_follow_order<K: Owned, Data: Owned, Time: Plain + Ordered>(
  a: Lot<K, Data, Time>,
  b: Lot<K, Data, Time>,
  order: Order,
) {
  about goes_before(a, b, order)
  claim goes_before(a, b, order) == (rank(a, order) < rank(b, order))
}

internal spec fn Shelves.has(self, key: K, order: Order, at: Rank<Time>) -> Bool {
  opaque
  @by_key.get(key) is some(shelf)
    and (if order == :oldest { shelf.by_arrival.has(at) } else { shelf.by_expiry.has(at) })
}

// The shelves have just the lots that hold units, and perhaps some that these lines have emptied.
internal spec fn Shelves.agree_with<K: Key + Copy + Owned, Time: Plain + Key + Ordered, Data: Owned>(
  self,
  lots: [Lot<K, Data, Time>],
  pending: [Line<K>],
) -> Bool {
  @have_only(lots) and @have_all(lots) and @have_no_empty(lots, pending) and @have_dated(lots)
}

// Whatever is shelved is a lot, under its own key and at its own rank.
internal spec fn Shelves.have_only<K: Key + Copy + Owned, Time: Plain + Key + Ordered, Data: Owned>(
  self,
  lots: [Lot<K, Data, Time>],
) -> Bool {
  every key: K {
    every order: Order {
      every at: Rank<Time> {
        if @has(key, order, at) {
          0 <= Int(at.lot) < lots.size
            and lots[Int(at.lot)].key == key
            and rank(lots[Int(at.lot)], order) == at
        }
      }
    }
  }
}

// Each lot that holds units is shelved.
internal spec fn Shelves.have_all<K: Key + Copy + Owned, Time: Plain + Key + Ordered, Data: Owned>(
  self,
  lots: [Lot<K, Data, Time>],
) -> Bool {
  every lot in lots {
    every order: Order {
      if lot.counts.held > 0 { @has(lot.key, order, rank(lot, order)) }
    }
  }
}

// No lot that's empty is shelved, unless it's on a pending line, and so is still to be reshelved.
spec fn Shelves.have_no_empty<K: Key + Copy + Owned, Time: Plain + Key + Ordered, Data: Owned>(
  self,
  lots: [Lot<K, Data, Time>],
  pending: [Line<K>],
) -> Bool {
  every lot in lots {
    every order: Order {
      if lot.counts.held == 0 and @has(lot.key, order, rank(lot, order)) {
        pending.any(line => line.lot == lot.id)
      }
    }
  }
}

internal spec fn is_before_start<Time: Plain + Ordered>(
  at: Rank<Time>,
  start: Rank<Time>?,
) -> Bool {
  start is some(first) and at < first
}

// The dated lots are just those on the keys' shelves that have an expiry.
internal spec fn Shelves.have_dated<K: Key + Copy + Owned, Time: Plain + Key + Ordered, Data: Owned>(
  self,
  lots: [Lot<K, Data, Time>],
) -> Bool {
  every at: Rank<Time> {
    @dated.has(at)
      == (0 <= Int(at.lot) < lots.size
        and not at.is_undated
        and @has(lots[Int(at.lot)].key, :earliest_expiry, at))
  }
}

// The entries are lots that hold units, from the earliest expiry on.
internal spec fn are_by_expiry<K: Owned, Data: Owned, Time: Plain + Key + Ordered>(
  entries: [Entry<Rank<Time>, ()>],
  lots: [Lot<K, Data, Time>],
) -> Bool {
  every at, entry in entries {
    lots.get(Int(entry.key.lot)) is some(lot)
      and lot.counts.held > 0
      and rank(lot, :earliest_expiry) == entry.key
      and every earlier in 0..at { entries[earlier].key < entry.key }
  }
}

// The entries come from one of a key's queues, in order.
internal spec fn Shelves.are_queued(
  self,
  entries: [Entry<Rank<Time>, ()>],
  key: K,
  order: Order,
) -> Bool {
  every at, entry in entries {
    @has(key, order, entry.key) and every earlier in 0..at { entries[earlier].key < entry.key }
  }
}

internal spec fn is_among<K: Owned, Data: Owned, Time: Plain + Key + Ordered>(
  lot: Lot<K, Data, Time>,
  entries: [Entry<Rank<Time>, ()>],
  order: Order,
) -> Bool {
  entries.any(entry => entry.key == rank(lot, order))
}
