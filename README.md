# lotbag
This Stet package is a keyed bag of whole quantities that remembers which lot each unit came from. Use it for ingredients, spare parts or a game's resources, where things are counted by kind but each delivery has its own date and details. You add lots under a key, and withdraw units by age, expiry or preference. Each withdrawal gets a receipt, so you can return units to their lots, or trace where they went.

## A first program
Make a program and add the package to it. PATH/TO/LOTBAG is the folder that this file is in.
```sh
stet new pantry tool empty
cd pantry
stet add PATH/TO/LOTBAG local/lotbag
```
Put this in src/main.stet.
```stet
import local/lotbag { Bag, Need }

fn main() {
  // The keys are Texts, each lot's data is its supplier's name, and the time is a day's number.
  var pantry = Bag<Text, Text, Int>.new()
  pantry.add("flour", 10, "Old Mill", arrived: 1)
  pantry.add("eggs", 12, "Hill Farm", arrived: 1, expires: 20)
  brook = pantry.add("eggs", 6, "Brook Farm", arrived: 2, expires: 6)

  cake: List<Need<Text>> = [
    Need { key: "eggs", quantity: 8, order: :earliest_expiry },
    Need { key: "flour", quantity: 5, single_lot: true },
  ]

  // This takes 6 of Brook Farm's eggs, 2 of Hill Farm's and the flour, or fails and takes nothing.
  receipt = pantry.withdraw_all(cake, now: 3, note: "cake")
  pantry.give_back(receipt.id, "eggs", 3)  // 2 go back to Hill Farm's lot, and 1 to Brook Farm's.

  for to in pantry.destinations(brook) else panic("the lot was just added") {
    Console.print("{to.note}: {to.taken} taken, {to.returned} returned")
  }

  // Brook Farm's egg isn't counted, since it has expired by day 6.
  Console.print("{pantry.available("eggs", now: 6)} eggs")
}
```
Then run it.
```sh
stet run
```
It prints these lines.
```text
cake: 6 taken, 1 returned
12 eggs
```
For a longer program, with dates, a preference, a refusal and a recall, run `stet run demo/main.stet` in the package's folder.

## What's proved
- **No unit appears or vanishes.** For every lot, the units held, withdrawn and discarded add up to the units received. Its withdrawn units are exactly those still out on receipts, and a key's counts are the sums of its lots'. A lot keeps its key, data and arrival, and only a correction changes its expiry.
- **No expired lot is chosen.** No receipt has units of a lot that was expired at the withdrawal's time, even after a correction.
- **A withdrawal is whole, or takes nothing.** One that succeeds gives each need exactly its quantity, from lots of its key, keeping to `single_lot` and `:only`. Its receipt is filed with its time and note, and each lot gives up just what that shows. `withdraw`, `withdraw_all` and `preview` agree on the lines or the refusal.
- **Lots are used in order,** with the listed ones first. A need takes from a lot only when each one before it is expired, used up or, for `single_lot`, too small.
- **A withdrawal is refused only when a need can't be met:** its quantity is negative, it lists a lot that isn't under its key, or the earlier needs left too little in the lots that it may use.
- **A return can't exceed its receipt.** It's refused, and changes nothing, exactly when there's no such receipt, or its quantity is negative or more than the receipt has out of that key or lot. Otherwise the last units taken go back to their own lots, and those are the ones reported. The receipt keeps its time and note, and after `give_back_all` nothing is out on it.
- **Discards write off just what they should.** `discard` writes off what it's told to, if the lot holds that. `discard_expired` empties every expired lot and reports just those units. Neither changes another lot or a receipt.
- **A correction changes one expiry, and nothing else,** and returns the old one. It's refused, and changes nothing, exactly when there's no such lot, or a receipt took from the lot at or after the new expiry.
- **The queries agree with the lots and receipts.** `destinations` gives exactly what reading every receipt in order would. `available` is what a key's unexpired lots hold, `lots` gives just those that hold units, in order, and `keys` gives each key that has had a lot, once.
- **A loaded bag keeps all of these rules,** whatever text it came from. The lots and receipts that were read are refused exactly when they break one of rules 3 to 8 of loading, and otherwise the bag has just those. A bag's own lots and receipts never break those rules.
- **No call panics or runs forever,** whatever its arguments, unless the bag outgrows its memory or a key gets to 2^48 lots.

The proofs cover every call for `Bag<Int, Text, Int>` and `Bag<Text, Text, Moment>` (proved.stet). They rely on the claims of std and of the `sorted` package.

## What's only tested
**It isn't proved that a save gives you your bag back.** That each key, data and time reads back is checked on every save. The rest of that, and these other things, are only tested, mostly against a model that moves one unit at a time:
- that `save` writes every lot and receipt, that `load` reads just what the text says, and that a loaded bag answers as the original would
- rules 1 and 2 of loading, which of a text's faults is reported, and which savings are refused
- which refusal a call gives, and its numbers, ids and message
- the order of a receipt's lines, of the portions that are reported, and of `keys`
- the defaults for a need's options, and that a new bag is empty
- other types of key, data and time, for which indexes and sums are checked at run time
- the first program and the two recipes
- that calls stay quick in a large bag

## The calls
A `Bag<K, Data, Time>` has keys of type K, and keeps a Data of any type with each lot. It has no clock, so you pass it the time, as a `Moment`, a `time.Date`, a turn's number or anything else that's plain and ordered. `Bag<K>` has no data, and uses Moments. **A lot is expired from the very time of its expiry,** so one that's good through the 10th expires on the 11th.

| Call | What it does |
|-|-|
| `add(key, quantity, data, arrived, expires)` | Adds a lot, and returns its id. The expiry is optional. |
| `withdraw(key, quantity, now, note, …)` | Withdraws units of one key, and returns a receipt with a line for each lot. It takes a need's options too. |
| `withdraw_all(needs, now, note)` | Meets several needs on one receipt, or takes nothing. |
| `preview(needs, now)` | Returns the lines that `withdraw_all` would, or its refusal, and changes nothing. |
| `give_back(receipt, key, quantity)` | Returns units to their lots, the last taken first, and says which lots those were. |
| `give_back_to_lot(receipt, lot, quantity)` | Returns units to one lot. Use it when you know which lot they came from. |
| `give_back_all(receipt)` | Returns all that's still out on a receipt. |
| `discard(lot, quantity)`, `discard_expired(now)` | Write units off. An expired lot's units count as held until then. |
| `correct_expiry(lot, expires)` | Gives a lot a new expiry, or `none`, and returns the one that it had. |
| `destinations(lot)` | Says which receipts took a lot's units, and how many came back. |
| `available(key, now)` | Says how many units could be withdrawn. |
| `counts(key)` | Gives the units received, held, withdrawn and discarded. Each lot has `counts` too. |
| `lots(key, order)` | Lists a key's lots that hold units, even expired ones. |
| `lot(id)`, `receipt(id)`, `all_lots()`, `all_receipts()`, `keys()` | Look things up. |
| `save()`, `Bag.load(text)` | Turn a bag into JSON text, and back. |

A call that can't be done changes nothing, and fails with a `Refusal` that says why. The receipt that a withdrawal returns is a copy, so call `receipt(id)` to see later returns. Ids count from 0 in each bag, so only use one with the bag that gave it.

### Choosing lots
| A need's option | Which lots it uses |
|-|-|
| `order: :oldest` | The earliest arrival first. This is the default. |
| `order: :earliest_expiry` | The earliest expiry first, and then by arrival. Lots that never expire go last. |
| `choice: :preferring(ids)` | These lots first, as they're listed, and then the others in order. |
| `choice: :only(ids)` | These lots, as they're listed, and no others. |
| `single_lot: true` | The first of them that has enough by itself. |

Lots that tie go in the order that they were added. Needs are served as they're listed, each from what the earlier ones left. So if a key comes up twice, put the fussier need first, or it can be refused though another order would have worked.

### Correcting an expiry
You can give any lot an earlier expiry, a later one or none, even if it has expired or holds nothing. Its units then go by the new expiry, and so do those that are returned to it.

**The new expiry has to be after each withdrawal from that lot,** even one that has been returned, since no receipt may show an expired lot. The refusal, `:expiry_too_early(lot, receipt)`, names the lot's receipt with the latest time, so any expiry after that receipt's `at` will do. To stop a lot's use sooner, see "Recalling a lot".

So check the times that you pass. **A withdrawal with a mistyped late time bars every expiry up to that time, for good,** for each lot that it took from. After one on day 5000, those lots can't be made to expire before day 5001.

### Saving and loading
`save` returns JSON text for you to store, and changes nothing. `Bag<Text, Text, Int>.load(text)` makes a bag that carries on where the saved one stopped, with the same ids, and discards nothing. Both need the keys, data and times to be `Json`, as text, numbers, dates, moments and `()` are, and your own records can be. JSON that you keep unread, in a `RawJson` or among a record's `json.Unknown` members, may repeat names and have any depth, and loads just as the save has it.

A text that `save` returns loads as the same type of bag. If a value couldn't be read back, `save` fails with a `SaveRefusal` instead, which names the first such lot and its part, or else the first such receipt. These can't be saved:
- a `Tree` that's over 100 levels deep, or a value of a type that contains itself and is nested past JSON's limit of 256 levels
- a key or a time that doesn't read back as an equal value, such as one with a field that its JSON skips
- data that doesn't read back as a value with the same JSON (what that JSON leaves out is lost without a refusal)
- an expiry that's written as `null`, which would load as no expiry

If only a lot's expiry is at fault, a correction mends that. Any other such value bars every later save, since lots and receipts can't be removed. To try a doubtful value, first save a new bag that has only that.

## Costs
With half a million lots under one key, an add, a small withdrawal, a return or a correction takes a few microseconds. Keys and lots that hold nothing don't slow a call down, and nor do earlier receipts, even in a correction. A withdrawal or preview that asks for more than a key has is refused without going through the usable lots. Saving and loading take time in proportion to the text, which is about a second for both with 200,000 lots and 200,000 receipts.

The bag lives in memory, and never forgets a lot or a receipt. Half a million of each take about 320 MB.

### Accepted costs
The package's owner has accepted these costs, as well as that of a mistyped time (see "Correcting an expiry"). A job that keeps meeting one of the first five takes time that grows with the square of its size.
- **Expired lots.** A withdrawal and `available` step over their key's expired lots until those are discarded, which takes 4 to 10 seconds for 40,000 calls while they pile up. The quick way to use the cheapest lots calls `available`, so it's slowed too: with 20,000 expired lots, 13,000 withdrawals take 2.5 seconds. So call `discard_expired` now and then, which only looks at the lots that have expired.
- **Long lists.** Every lot that a need lists is checked on every call. Using up 40,000 lots one at a time takes 27 seconds if each call lists them all, and 46 if it ranks them too.
- **Single lots.** A `single_lot` need steps over the lots that are too small, or that earlier needs used up. So 40,000 withdrawals take 4 to 10 seconds if each leaves a remnant too small for the next, and 18 if they're refused. One withdrawal does that again for each different quantity, which takes 9 seconds for 40,000 quantities and 80 for 100,000.
- **Refusals after other needs.** A withdrawal that has a `single_lot` or `:only` need may go through the earlier needs' lots before it's refused. If some key has too little in all, it does so only for the earlier needs that share that need's key.
- **Large receipts.** A return looks at each line of its receipt, so returning 40,000 lines one key or one lot at a time takes 4 to 10 seconds.
- **Long keys.** A key's size has no limit, and each line of a receipt has its own copy. A key of 10 KB on 100,000 lines takes 1 GB, in a bag or when it's loaded, so a hostile text could use up the memory.
- **Long notes.** `destinations` copies a receipt's note for each of its lines, so a note of 10 KB on 100,000 lines takes 1 GB too.

## Recipes
### Recalling a lot
Discarding a lot once doesn't stop its use, since **units that are returned later are held again, and can be handed out.** So a recall has to go on for as long as units can come back.
1. Keep a `Set<LotId>` of the recalled lots, and add this one. The bag's save doesn't have that set, so store it with the save.
2. Call `discard_recalled`, below. `destinations(lot)` then says who has the rest.
3. When that lot's units come back, return them with `give_back_to_lot`. `give_back` goes by the receipt's last lines, and may put them in a lot that's still in use.
4. After **every** return, of any kind, call `discard_recalled` again before anything is withdrawn.

```stet
import local/lotbag { Bag, LotId }

type Pantry = Bag<Text, Text, Int>

// Call this when you recall a lot, and again after every return.
pub fn discard_recalled(edit pantry: Pantry, recalled: Set<LotId>) {
  for id in recalled {
    pantry.discard(id, pantry.lot(id)?.counts.held else panic("the id came from this pantry"))
  }
}
```

### Using the cheapest lots first
To prefer lots by their data, rank them yourself. For a few lots, you can list them all, as in `pantry.lots("flour").sorted_by(lot => lot.data.price).map(lot => lot.id)`. A long list is slow, so with many lots, keep a ranking for each key, and list just those that this withdrawal needs. That uses up 40,000 lots in well under a second, so long as you discard the expired ones (see "Accepted costs").
```stet
import local/lotbag { Bag, Lot, LotId, Receipt }
import sorted { SortedSet }

type Shop = Bag<Text, Int, Int>                  // Each lot's data is its price.
pub type Ranking = SortedSet<(Int, Int, LotId)>  // One key's lots, by price and then arrival.

pub fn rank(edit ranking: Ranking, lot: Lot<Text, Int, Int>) {
  _ = ranking.add((lot.data, lot.arrived, lot.id))
}

pub fn withdraw_cheapest(
  edit shop: Shop,
  edit ranking: Ranking,
  key: Str,
  quantity: Int,
  now: Int,
) -> Receipt<Text, Int> {
  var listed = List<LotId>()

  // A withdrawal that's going to be refused leaves the ranking alone.
  var missing = if quantity <= shop.available(key, now) { quantity } else { 0 }
  while missing > 0 and ranking.pop_first() is some((_, _, id)) {
    lot = shop.lot(id) else panic("the id came from this shop")
    if lot.is_expired(now) { continue }
    listed.push(id)
    missing -= lot.counts.held
    if missing < 0 { rank(edit ranking, lot) }  // It will have some left.
  }

  shop.withdraw(key, quantity, now, choice: :preferring(listed))
}
```
Start from `Ranking.new()`, and `rank` each of `shop.lots(key)`, as you also do after loading. From then on, `rank` a lot whenever you add it, return units to it or correct its expiry. Ranking one twice does no harm, and one that's missed is only used after the others. Lots drop out of the ranking once they've expired, so rank them all again if `now` ever goes back.

## The saved form
This is the save of the first program's pantry. The real one has no spaces or line breaks between its members.
```json
{"version":1,
 "lots":[
  {"id":0,"key":"flour","data":"Old Mill","arrived":1,"received":10,"held":5,"withdrawn":5,"discarded":0},
  {"id":1,"key":"eggs","data":"Hill Farm","arrived":1,"expires":20,"received":12,"held":12,"withdrawn":0,"discarded":0},
  {"id":2,"key":"eggs","data":"Brook Farm","arrived":2,"expires":6,"received":6,"held":1,"withdrawn":5,"discarded":0}],
 "receipts":[
  {"id":0,"at":3,"note":"cake","lines":[
   {"need":0,"lot":2,"taken":6,"returned":1},
   {"need":0,"lot":1,"taken":2,"returned":2},
   {"need":1,"lot":0,"taken":5,"returned":0}]}]}
```
- It has every lot and every receipt by id, even the empty ones.
- A line's `need` is the need's position in its withdrawal, and its key is that of its `lot`.
- Keys, data and times are written as their types' own JSON. A moment is `"2023-11-14T22:13:20.123456Z"`, a date is `"2027-03-01"`, no data is `[]`, and none is `null`.
- A lot that never expires has no `expires`. Every other member is needed.
- Ids, counts and a line's numbers are integers that fit in an Int, with no point, exponent or quotes.

When loading, members may come in any order, with any spacing, and `expires` may be null. A text that breaks one of these **rules of loading** fails with a `LoadRefusal`, and nothing is repaired. Anything else loads, so another program can write your opening stock. Its receipts needn't use the lots in any order, and its times may be out of order.

| `rule()` | A text is refused if | `LoadRefusal` |
|-|-|-|
| 1 | It isn't JSON of this form: it's cut short, or a member is missing, unknown, repeated or of the wrong type. That goes for a key's or data's members too, but not inside JSON that's kept unread. | `:malformed(reason)` |
| 2 | Its version isn't 1, whatever form the rest has. | `:unknown_version(version)` |
| 3 | The ids of its lots, or of its receipts, don't count up from 0. | `:bad_lot(lot, fault)`, `:wrong_receipt_id(receipt)` |
| 4 | A lot has a negative count, or its held, withdrawn and discarded don't add up to its received, or its key's received units no longer fit in an Int. | `:bad_lot(lot, fault)` |
| 5 | A line names an unknown lot, takes less than 1, or has returned less than 0 or more than it took. | `:bad_line(receipt, line, fault)` |
| 6 | A receipt has a negative need's position, or its positions go down, or one need has lots of two keys. | `:bad_line(receipt, line, fault)` |
| 7 | A receipt takes more from a lot than that lot received, or takes from a lot that had expired at the receipt's time. | `:bad_line(receipt, line, fault)` |
| 8 | A lot's withdrawn units aren't just those still out on the receipts. | `:bad_lot(lot, fault)` |

A lot, a receipt or a line is given by its place in the text, from 0, as in the message "receipt 0, line 2: there's no such lot". load_refusal.stet has a case for each fault. Of several you get the first, looking at the lots in order (rules 3 and 4), then the receipts in order (3, 5, 6 and 7), and then rule 8 by lot.

## Working on the package
lotbag.stet has the public calls, proofs/ has the definitions that each module's claims use, and NOTES.md has the finer rules.

Run `stet test --scripts` for the tests, and `stet prove` for the proofs. Where that says "Not proved" of lines that the demo doesn't call, it's only about the demo's kind of bag, and `stet prove proved.stet` covers those lines.
