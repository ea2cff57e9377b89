# Reviews

## 2027-01-07, at cf8c656
One bug, which is about time. I found no wrong count, wrong lot or panic.

### Bug: a refused withdrawal is slowed by every lot of its key
**Input.** A game earns one gold each turn, and tries each turn to buy something that costs 80,000.
```stet
var bag = Bag<Text, (), Int>.new()
for turn in 0..80_000 {
  bag.add("gold", 1, (), arrived: turn)
  _ = bag.withdraw("gold", 80_000, now: turn) catch _ {}
}
```
**Right answer.** It takes well under a second. Asking `available` first, and withdrawing only when there's enough, ends with the same save in 49 ms. The need is a plain one, and no lot is expired, so it's none of the things that README.md lists as slowing a call, nor one of the three slow cases that NOTES.md accepts.

**What it did.** The answers were right, but an optimized build took 245 s. It took 2 s for 10,000 turns, 8 s for 20,000 and 42 s for 40,000. With half a million lots of 1, a single refusal of 500,001 takes 51 ms.

### For the owner to decide
README.md or NOTES.md names each of these gaps. I tried them, and they could hurt a user.
1. **A refused correction leaves bad stock in use.** The ticket allows any earlier expiry, and this is the open question in NOTES.md. One mistyped day is enough: add 6 eggs with no expiry, withdraw 1 on day 5000, and return it. Correcting the lot to 10 is then refused for good, and all 6 are handed out on day 11. Discarding them shows the waste that the ticket wanted to avoid.
2. **Some saves don't load, and `save` gives no warning.** If one lot's data is the `RawJson` `{"a":1,"a":2}`, or a `Tree` 101 levels deep, the whole bag is refused by rule 1. So is a record whose `json.Unknown` field holds that object, which README.md doesn't mention. For a repeated name, the refusal doesn't say which lot. A caller who keeps suppliers' JSON, and saves over yesterday's file, has to mend it by hand. NOTES.md's rule 7 says that every save loads.
3. **Two more cases grow with the square of the calls.** README.md's costs give the reason for each, but they aren't among the three that NOTES.md accepts. Withdrawing from one lot and correcting its expiry, by turns, took 2 s for 40,000 turns and 73 s for 200,000. Asking 40,000 times for a single lot of 2, among 40,000 lots of 1, took 18 s.

The gaps that the owner has accepted behave as NOTES.md says: an earlier `now`, another bag's id, a return by key, the order of needs, the three slow cases (4 to 10 s) and a very long key (1 GB).

### What else I tried
All of it was through throwaway tests, and a program that added the package.
- **Saving and loading:** NaN, infinity, -0, the ends of Int, u64, Moment and Date, nanosecond timestamps, decimals, sets, variants, records with defaults, odd characters, data on both sides of each depth limit, a save as another bag's key, data and note, and a save of 1.15 GB. All but those in gap 2 came back the same, or failed to save with `TooDeep`.
- **Edited texts:** repeated and escaped names, odd versions, two saves joined, a byte-order mark, half a surrogate pair, bad dates, and numbers with quotes, points or exponents. One oddity does no harm: an Int time of `"9007199254740993"`, in quotes, loads as that number, though `"10"` is refused.
- **Times:** long lists of preferred lots, 5 MB of data on a lot, correcting and tracing each lot of one huge receipt, and discarding every turn. None was slow.
- **Misuse:** a caller's changing a filed receipt, or setting a lot's expiry directly, doesn't compile.
- **What's called proved:** in a copy, I made `save` write an empty bag, and `load` swap the held and discarded counts. `stet prove proved.stet` still passed, so README.md shouldn't call those steps proved.

## 2027-01-07, a second review, at 4836db4
No new bug. The code hasn't changed since the review above, so its bug and its three gaps still stand.

### For the owner to decide
Each of these follows from a rule that README.md or NOTES.md gives, but could hurt a user. The times are for an optimized build.
1. **Discarding a lot doesn't stop its use, though README.md advises it for that.** Add 6 eggs that expire on day 20, and withdraw 2 on day 5. You then learn that they expired on day 4, and that correction is refused. So, as advised, correct the lot to 6 and discard the 4 that it holds. None are available. But return the 2, and a withdrawal on day 5 hands them out again. A lot that's discarded for a recall comes back into use in the same way. README.md and NOTES.md don't say that it has to be discarded again after each return.
2. **Preferring lots by their data grows with the square of the calls.** Add 40,000 lots of 1 with prices, and withdraw them one at a time, cheapest first. With README.md's recipe for ranking before each withdrawal, that took 51 s. Ranking once and passing the same list each time took 30 s, and I stopped 100,000 lots after 100 s. Listing only the next lot takes them in the same order in 60 ms. Every listed lot is checked, as NOTES.md says, but a long list isn't among README.md's costs or the three slow cases that NOTES.md accepts.
3. **So does one withdrawal with single-lot needs of many sizes.** Add lots of 1, 2, … n, and ask for a single lot of each size in that order. One `withdraw_all` took 9 s for 40,000 needs and 80 s for 100,000, where 100,000 separate withdrawals took 80 ms. README.md's costs name this, but it isn't among those three cases.
4. **`destinations` copies a receipt's note for each of its lines.** A note of 10 KB, on a receipt with 100,000 lines from one lot, makes a save of 4.6 MB. Tracing that lot took 1 GB. NOTES.md accepts this cost for long keys, and doesn't mention notes.

### What I tried
All of it was in a copy of the package, and in throwaway programs that added it.
- **A second model,** written in Python: 297,000 random calls, on bags of up to 3,193 lots, with up to 30 needs at once, many ties, the ends of Int, corrections, and loading along the way. Every answer, refusal's message and save matched.
- **Other types through a save:** variants, records, tuples, Chars, bytes, i128s, decimals, durations, times of day and months as keys or times, and Maps, `Frozen` and fields that may be null as data. All came back the same. Data whose none could be taken for a null, such as `Int??`, doesn't compile.
- **Loading:** version 2 with repeated names or 5,000 levels of lists, data with 500,000 members, and faults at the very end of a 38 MB save. Each was loaded or refused as it should be, and the large ones took under half a second.
- **Other targets and a user's release:** the tests pass as JavaScript and as Wasm. `stet release` passes for the package and for a program that adds it, and so does `stet prove deps` there.
- **Times:** half a million keys, keys that are multiples of 2^32, lots discarded out of order, a preferred lot among expired ones, and refusals by `:only` or by another key's need. None was slow.
- **Misuse:** passing a bag its own keys, data and notes works, and a copy that's kept for undo stays as it was. Reordering `all_lots()`, or editing a lot through it or `lots`, doesn't compile.
