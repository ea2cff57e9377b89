// A bakery's week: deliveries, an order, a return, an order that can't be filled, and a recall.

import lotbag { Bag, LotId, Need, Receipt }
import time { Date }

data Delivery { supplier: Text, cents_each: Int }

type Pantry = Bag<Text, Delivery, Date>

fn march(day: Int) -> Date { Date.of(2027, 3, day) else panic("March has 31 days") }

fn supplier(pantry: Pantry, id: LotId) -> Text {
  pantry.lot(id)?.data.supplier else panic("the id came from this pantry")
}

fn print_receipt(pantry: Pantry, receipt: Receipt<Text, Date>) {
  Console.print("{receipt.at}, {receipt.note}:")
  for line in receipt.lines {
    Console.print("  {line.taken} {line.key} from {supplier(pantry, line.lot)}")
  }
}

fn main() {
  var pantry = Pantry.new()
  pantry.add("flour", 4, Delivery { supplier: "Old Mill", cents_each: 120 }, march(1))
  pantry.add("flour", 20, Delivery { supplier: "Windmill", cents_each: 95 }, march(2))
  pantry.add("eggs", 24, Delivery { supplier: "Hill Farm", cents_each: 30 }, march(1), march(20))
  brook =
    pantry.add("eggs", 12, Delivery { supplier: "Brook Farm", cents_each: 25 }, march(2), march(6))

  // The eggs that expire first go first, and the cake's flour all has to be of one kind.
  cake: List<Need<Text>> = [
    Need { key: "eggs", quantity: 8, order: :earliest_expiry },
    Need { key: "flour", quantity: 5, single_lot: true },
  ]

  cake_receipt = pantry.withdraw_all(cake, march(3), "wedding cake")
  print_receipt(pantry, cake_receipt)
  for portion in pantry.give_back(cake_receipt.id, "eggs", 2) {
    Console.print("  {portion.units} eggs went back to {supplier(pantry, portion.lot)}'s lot")
  }

  // A preference is a list of lots, which can be ranked by anything that's known about them. For
  // many lots, see cheapest.stet.
  cheapest = pantry.lots("flour").sorted_by(lot => lot.data.cents_each).map(lot => lot.id)
  bread_receipt = pantry.withdraw("flour", 17, march(4), "bread", choice: :preferring(cheapest))
  print_receipt(pantry, bread_receipt)

  // There's too little flour for a second cake, so no eggs are taken either.
  _ = pantry.withdraw_all(cake, march(5), "birthday cake") catch refusal {
    Console.print("No birthday cake: {refusal}")
  }

  for portion in pantry.discard_expired(march(6)) {
    Console.print("Discarded {portion.units} from {supplier(pantry, portion.lot)}")
  }

  Console.print("Brook Farm recalls its eggs, which went to:")
  for to in pantry.destinations(brook) else panic("the id came from this pantry") {
    Console.print("  {to.note}, on {to.at}: {to.taken} taken, {to.returned} returned")
  }
}
