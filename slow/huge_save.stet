// Saves and loads a bag whose text is over 1 GiB, which is more than `json.parse` takes. It needs
// about 3 GB of memory, so the gate doesn't run it. Build it with `stet build`, and run it by hand.

import json { RawJson }
import lotbag { Bag }

type Stock = Bag<Text, RawJson, Int>

fn main() {
  for name in ["b", "a"] {  // The second is a repeat.
    text = "\{\"a\":1,\"{name}\":\"{"x".repeat(1_000_000)}\"\}"
    data = RawJson.read_json(text) else panic("it's JSON")
    var bag = Stock.new()
    for n in 0..1_100 { bag.add("ore", 1, data, arrived: n) }

    save = bag.save()
    if save.size <= json.max_size { panic("the save is too small to show anything") }
    if Stock.load(save).all_lots().count(lot => lot.data == data) != 1_100 {
      panic("data was lost")
    }
  }
}
