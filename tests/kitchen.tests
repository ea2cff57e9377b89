// The bag that the tests of saving and loading start from.

import lotbag { Bag, Need }

pub type Pantry = Bag<Text, Text, Int>

pub fn kitchen() -> Pantry {
  var pantry = Pantry.new()
  pantry.add("flour", 10, "Old Mill", arrived: 1)
  pantry.add("eggs", 12, "Hill Farm", arrived: 1, expires: 20)
  pantry.add("eggs", 6, "Brook Farm", arrived: 2, expires: 6)
  cake: List<Need<Text>> = [
    Need { key: "eggs", quantity: 8, order: :earliest_expiry },
    Need { key: "flour", quantity: 5 },
  ]

  receipt = pantry.withdraw_all(cake, now: 3, note: "cake")
  pantry.give_back(receipt.id, "eggs", 3)
  pantry
}

pub const kitchen_text: Text = `{"version":1,"lots":[`
  + `{"id":0,"key":"flour","data":"Old Mill","arrived":1,`
  + `"received":10,"held":5,"withdrawn":5,"discarded":0},`
  + `{"id":1,"key":"eggs","data":"Hill Farm","arrived":1,"expires":20,`
  + `"received":12,"held":12,"withdrawn":0,"discarded":0},`
  + `{"id":2,"key":"eggs","data":"Brook Farm","arrived":2,"expires":6,`
  + `"received":6,"held":1,"withdrawn":5,"discarded":0}],`
  + `"receipts":[{"id":0,"at":3,"note":"cake","lines":[`
  + `{"need":0,"lot":2,"taken":6,"returned":1},`
  + `{"need":0,"lot":1,"taken":2,"returned":2},`
  + `{"need":1,"lot":0,"taken":5,"returned":0}]}]}`
