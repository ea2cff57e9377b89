// The index of each key's lots. Only those that hold units are shelved, so that a withdrawal's cost
// doesn't grow with the bag's history.

part proofs/shelf

import sorted { Entry, Iter, SortedMap }
import ./lot { Lot, LotId }
import ./receipt { Line }

// The order in which a key's lots are used. Lots that tie go in the order that they were added.
pub type Order =
  | oldest           // By arrival.
  | earliest_expiry  // By expiry and then arrival. Lots that never expire go last.

// Lots with lower ranks are used first.
internal data Rank<Time: Plain> { is_undated: Bool, time: Time, arrived: Time, lot: LotId }

Rank is Ordered

internal fn rank<K: Owned, Data: Owned, Time: Plain + Ordered>(
  lot: Lot<K, Data, Time>,
  order: Order,
) -> Rank<Time> {
  time = match order {
    :oldest => some(lot.arrived)
    :earliest_expiry => lot.expires
  }

  Rank { is_undated: time is none, time: time else lot.arrived, arrived: lot.arrived, lot: lot.id }
}

internal type Queue<Time: Plain + Key + Ordered> = SortedMap<Rank<Time>, ()>

type Shelf<Time: Plain + Key + Ordered> { by_arrival: Queue<Time>, by_expiry: Queue<Time> }
  claim @by_arrival.is_valid() and @by_expiry.is_valid()

fn Shelf.new() -> Shelf<Time> {
  Shelf { by_arrival: SortedMap.new(), by_expiry: SortedMap.new() }
}

internal type Shelves<K: Key + Copy + Owned, Time: Plain + Key + Ordered> {
  by_key: Map<K, Shelf<Time>>,
  pub readonly dated: Queue<Time>,  // The lots of every key that have an expiry, by that expiry.
}
  claim @dated.is_valid()

internal fn Shelves.new() -> Shelves<K, Time> { Shelves { by_key: Map(), dated: SortedMap.new() } }

internal fn Shelves.queue(self, key: K, order: Order) -> read Queue<Time>? {
  from self
  claim if result is some(queue) {
    queue.is_valid() and @are_queued(queue.entries(), key, order)
  }

  claim every at: Rank<Time> {
    if @has(key, order, at) {
      result is some(queue) and queue.entries().any(entry => entry.key == at)
    }
  }

  shelf = try @by_key.get(key)
  proof shelf.by_arrival.is_ascending_when_valid()
  proof shelf.by_expiry.is_ascending_when_valid()
  match order {
    :oldest => shelf.by_arrival
    :earliest_expiry => shelf.by_expiry
  }
}

// A key's queue from a rank on, or all of it if there's no start.
internal fn Shelves.queue_from(
  self,
  key: K,
  order: Order,
  start: Rank<Time>?,
) -> Iter<Rank<Time>, ()>? {
  from self
  claim if result is some(rest) {
    rest.is_valid() and not rest.is_reversed() and @are_queued(rest.entries(), key, order)
  }

  claim every at: Rank<Time> {
    if @has(key, order, at) and not is_before_start(at, start) {
      result is some(rest) and rest.entries().any(entry => entry.key == at)
    }
  }

  all = (try @queue(key, order)).iter()
  if start is some(first) { all.at_least(first) } else { all }
}

// Shelves a lot if it holds units, and otherwise takes it off. This has to follow each change to
// it.
internal fn Shelves.reshelve<K: Key + Copy + Owned, Time: Plain + Key + Ordered, Data: Owned>(
  edit self,
  lot: Lot<K, Data, Time>,
) {
  @set_shelved(lot, lot.counts.held > 0)
}

// Takes a lot off, whatever it holds. This has to come before a change to the lot's rank.
internal fn Shelves.unshelve<K: Key + Copy + Owned, Time: Plain + Key + Ordered, Data: Owned>(
  edit self,
  lot: Lot<K, Data, Time>,
) {
  @set_shelved(lot, false)
}

fn Shelves.set_shelved<K: Key + Copy + Owned, Time: Plain + Key + Ordered, Data: Owned>(
  edit self,
  lot: Lot<K, Data, Time>,
  is_shelved: Bool,
) {
  claim every order: Order { @has(lot.key, order, rank(lot, order)) == is_shelved }

  claim every key: K {
    every order: Order {
      every at: Rank<Time> {
        (key == lot.key and at == rank(lot, order))
          or @has(key, order, at) == (old self).has(key, order, at)
      }
    }
  }

  claim every at: Rank<Time> {
    @dated.has(at)
      == if at == rank(lot, :earliest_expiry) and lot.expires is not none {
        is_shelved
      } else {
        (old self).dated.has(at)
      }
  }

  edit shelf = @by_key.get_or_insert(lot.key, Shelf.new())
  set_queued(edit shelf.by_arrival, rank(lot, :oldest), is_shelved)
  set_queued(edit shelf.by_expiry, rank(lot, :earliest_expiry), is_shelved)
  if lot.expires is not none {
    set_queued(edit @dated, rank(lot, :earliest_expiry), is_shelved)
  }
}

fn set_queued<Time: Plain + Key + Ordered>(
  edit queue: Queue<Time>,
  at: Rank<Time>,
  is_queued: Bool,
) {
  proved require queue.is_valid()
  claim queue.is_valid() and queue.has(at) == is_queued
  claim every other: Rank<Time> { other == at or queue.has(other) == (old queue).has(other) }

  _ = if is_queued { queue.put(at, ()) } else { queue.remove(at) }
}
