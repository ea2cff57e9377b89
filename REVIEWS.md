# Reviews

## 2027-01-07, at cf8c656
One bug, which is about time. I found no wrong count, wrong lot or panic.

### Bug: a refused withdrawal is slowed by every lot of its key
**Input.** A game earns one gold each turn, and tries each turn to buy something that costs 80,000.
```stet
var bag = Bag<Text, (), Int>.new()
for turn in 0..80_000 {
  bag.add("gold", 1, (), arrived: turn)
  _ = bag.withdraw("gold", 80_000, now: turn) catch _ {}
}
```
**Right answer.** It takes well under a second. Asking `available` first, and withdrawing only when there's enough, ends with the same save in 49 ms. The need is a plain one, and no lot is expired, so it's none of the things that README.md lists as slowing a call, nor one of the three slow cases that NOTES.md accepts.

**What it did.** The answers were right, but an optimized build took 245 s. It took 2 s for 10,000 turns, 8 s for 20,000 and 42 s for 40,000. With half a million lots of 1, a single refusal of 500,001 takes 51 ms.

### For the owner to decide
README.md or NOTES.md names each of these gaps. I tried them, and they could hurt a user.
1. **A refused correction leaves bad stock in use.** The ticket allows any earlier expiry, and this is the open question in NOTES.md. One mistyped day is enough: add 6 eggs with no expiry, withdraw 1 on day 5000, and return it. Correcting the lot to 10 is then refused for good, and all 6 are handed out on day 11. Discarding them shows the waste that the ticket wanted to avoid.
2. **Some saves don't load, and `save` gives no warning.** If one lot's data is the `RawJson` `{"a":1,"a":2}`, or a `Tree` 101 levels deep, the whole bag is refused by rule 1. So is a record whose `json.Unknown` field holds that object, which README.md doesn't mention. For a repeated name, the refusal doesn't say which lot. A caller who keeps suppliers' JSON, and saves over yesterday's file, has to mend it by hand. NOTES.md's rule 7 says that every save loads.
3. **Two more cases grow with the square of the calls.** README.md's costs give the reason for each, but they aren't among the three that NOTES.md accepts. Withdrawing from one lot and correcting its expiry, by turns, took 2 s for 40,000 turns and 73 s for 200,000. Asking 40,000 times for a single lot of 2, among 40,000 lots of 1, took 18 s.

The gaps that the owner has accepted behave as NOTES.md says: an earlier `now`, another bag's id, a return by key, the order of needs, the three slow cases (4 to 10 s) and a very long key (1 GB).

### What else I tried
All of it was through throwaway tests, and a program that added the package.
- **Saving and loading:** NaN, infinity, -0, the ends of Int, u64, Moment and Date, nanosecond timestamps, decimals, sets, variants, records with defaults, odd characters, data on both sides of each depth limit, a save as another bag's key, data and note, and a save of 1.15 GB. All but those in gap 2 came back the same, or failed to save with `TooDeep`.
- **Edited texts:** repeated and escaped names, odd versions, two saves joined, a byte-order mark, half a surrogate pair, bad dates, and numbers with quotes, points or exponents. One oddity does no harm: an Int time of `"9007199254740993"`, in quotes, loads as that number, though `"10"` is refused.
- **Times:** long lists of preferred lots, 5 MB of data on a lot, correcting and tracing each lot of one huge receipt, and discarding every turn. None was slow.
- **Misuse:** a caller's changing a filed receipt, or setting a lot's expiry directly, doesn't compile.
- **What's called proved:** in a copy, I made `save` write an empty bag, and `load` swap the held and discarded counts. `stet prove proved.stet` still passed, so README.md shouldn't call those steps proved.
