# Notes

## Open questions about the spec
- **May a refusal be slowed by the lots that earlier needs would take, when a later need has `:only`?** We say yes, as it may for `single_lot`. Whether that need is met, and the number in its refusal, depend on which lots those needs empty, and finding that means going through them. Avoiding it would take running totals in each key's queues, which every add and withdrawal would pay for. README.md's costs say when this happens.
- **Is data the same if only what its own JSON leaves out has changed?** We say yes, so it's saved: a `RawJson` loses its spacing, and a skipped field gets its default. Keeping the spacing would change the text of a save, and data needn't have `==`, so the bag can't see the loss. Keys and times are compared by `==`, since the bag's answers depend on them.

## Rules that must always hold
1. No unit appears or vanishes. For every lot, the units held, withdrawn and discarded add up to the units received.
2. I'm never handed anything from an expired lot.
3. A withdrawal gives me exactly what I asked for, under every key, or takes nothing.
4. I can't return more than my receipt shows, however many times I try, and each unit goes back to the lot that it came from.
5. The receipts account for every unit that's out of a lot.
6. Lots are used in the order that I asked for, and no need is refused while what's left of them can meet it.
7. If saving gives me a text, that text loads, and the loaded bag answers every later call as the original would. Saving is refused only for a key, data or time that can't be read back, and then changes nothing.
8. A loaded bag keeps every rule that any other bag does, whatever text it came from.
9. A correction of an expiry moves no units. The lot keeps its id, key, data, arrival and counts, and every other lot and every receipt stays as it was.
10. After a correction, I'm never handed a unit of that lot at or after its new expiry.
11. A lot's expiry can't be corrected to a time at or before a withdrawal that took from it. That's refused, and the refusal names the receipt.

## Other rules
- A lot isn't usable at the very time of its expiry.
- Withdrawing by preference means that the caller lists the lots that they prefer, best first, and says whether other lots will do.
- A quantity of 0 is accepted everywhere. A need for 0 gets no line, and its withdrawal still gets a receipt. A negative quantity is refused.
- A lot is refused if the units ever received under its key would no longer fit in an Int.
- An arrival only orders the lots. A lot can be used as soon as it's added, even if its arrival is later than `now`, and one that has already expired can be added.
- The bag trusts each `now` that it's given, even one that's earlier than the last. So a lot that was refused as expired on day 20 is handed out to a later call that says day 9.
- A return that names only a key goes to the lots that were taken from last, even if the units are older than those. A caller who is putting back older units has to name their lot, or they may be handed out after their real expiry.
- A withdrawal never rearranges its needs. One that names a key twice, with `single_lot` or a `choice`, can be refused though another order would have worked.
- A bag doesn't notice an id from another bag, and takes it for its own lot or receipt of that number.
- Three cases may take time that grows with the square of the calls, at 4 to 10 seconds for 40,000: `single_lot` withdrawals that each leave a remnant too small for the next, returning a huge receipt one key or one lot at a time, and withdrawing or calling `available` while expired lots pile up.
- So may refused `single_lot` withdrawals (18 seconds for 40,000), and one withdrawal with `single_lot` needs of many sizes (9 seconds for 40,000, and 80 for 100,000).
- `destinations` copies a receipt's note for each of its lines. So tracing a lot that has 100,000 lines on a receipt with a 10 KB note takes 1 GB.
- A returned unit counts as held again, with its lot's arrival and the expiry that its lot has now. A return to an expired lot is accepted, and those units can then only be discarded, unless the lot is given a later expiry.
- A listed lot that's unknown or under another key gets the withdrawal refused, even if it wouldn't have been needed. One that's empty, expired or listed twice is passed over.
- A refusal reports the first need that couldn't be met. Its numbers count only what the earlier needs left, in the lots that this need may use.
- `discard_expired` reports its portions in the order of `keys()`, and each key's by expiry.
- `keys()` lists a key from its first lot on, even while it holds nothing.
- A discard can't be undone.
- Loading refuses an unknown member inside a key or a lot's data too, by rule 1, unless its record keeps unknown members.
- A `Tree` counts as JSON that's read, so a name that's repeated in one is refused by rule 1. So is a record's unknown member that itself comes twice, which `json.decode` never lets into a record.
- What a receipt takes from a lot, for rule 7 of loading, is the sum of all its lines for that lot, whatever has been returned.
- A number in a save that doesn't fit in an Int is of the wrong type (rule 1 of loading), as are `10.0` and `"10"`.
- Of several faults in one receipt, the one with the lowest rule is reported, and then the earliest line. So rule 5 on its last line is reported before rule 7 on its first.
- A version that's missing, or isn't a number, is refused by rule 1, as is a text of any version that's cut short. Rule 2 is for a whole JSON object whose version is another number.
- A key's size has no limit, and each line of a receipt has its own copy of its key. So a text with one key of 10 KB and 100,000 lines takes 1 GB to load, as the bag that it came from did, and a hostile text could use up the memory.
- Any lot's expiry can be corrected, to an earlier one, a later one or none, even if the lot has expired or holds nothing. What it holds then goes by the new expiry, and discarded units stay discarded.
- A receipt stands in the way of a correction even if all its units have been returned. If several do, the refusal names the one with the latest time, and of those the first that was issued.
