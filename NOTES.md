# Notes

## Open questions about the spec
- **What if a save has a number that doesn't fit in an Int?** We say that it's of the wrong type (rule 1 of loading), as are `10.0` and `"10"`. The alternative is to blame its lot or receipt, but a need's position of that size would break no rule, and still couldn't be kept.
- **Which fault is first, when one receipt has several?** We say the one with the lowest rule, and then the earliest line. So rule 5 on its last line is reported before rule 7 on its first.
- **Is a version that's missing, or isn't a number, refused by rule 1 or rule 2?** We say rule 1, as is a text of any version that's cut short. Rule 2 is for a whole JSON object whose version is another number.
- **May loading take longer than its text suggests, if keys are very long?** Each line of a receipt has its own copy of its key, in any bag, but a save names the lot instead. So a text with one key of 10 KB and 100,000 lines takes 1 GB to load, as the bag that it came from did, and a hostile text could use up the memory. The cure is to change `Line.key`, which callers use, or to limit a key's size, so we've left it.

## Rules that must always hold
1. No unit appears or vanishes. For every lot, the units held, withdrawn and discarded add up to the units received.
2. I'm never handed anything from an expired lot.
3. A withdrawal gives me exactly what I asked for, under every key, or takes nothing.
4. I can't return more than my receipt shows, however many times I try, and each unit goes back to the lot that it came from.
5. The receipts account for every unit that's out of a lot.
6. Lots are used in the order that I asked for, and no need is refused while what's left of them can meet it.
7. Whatever I've done with a bag, its save loads, and the loaded bag answers every later call as the original would.
8. A loaded bag keeps every rule that any other bag does, whatever text it came from.

## Other rules
- A lot isn't usable at the very time of its expiry.
- Withdrawing by preference means that the caller lists the lots that they prefer, best first, and says whether other lots will do.
- A quantity of 0 is accepted everywhere. A need for 0 gets no line, and its withdrawal still gets a receipt. A negative quantity is refused.
- A lot is refused if the units ever received under its key would no longer fit in an Int.
- An arrival only orders the lots. A lot can be used as soon as it's added, even if its arrival is later than `now`, and one that has already expired can be added.
- The bag trusts each `now` that it's given, even one that's earlier than the last. So a lot that was refused as expired on day 20 is handed out to a later call that says day 9.
- A return that names only a key goes to the lots that were taken from last, even if the units are older than those. A caller who is putting back older units has to name their lot, or they may be handed out after their real expiry.
- A withdrawal never rearranges its needs. One that names a key twice, with `single_lot` or a `choice`, can be refused though another order would have worked.
- A bag doesn't notice an id from another bag, and takes it for its own lot or receipt of that number.
- Three cases may take time that grows with the square of the calls, at 4 to 10 seconds for 40,000: `single_lot` withdrawals that each leave a remnant too small for the next, returning a huge receipt one key or one lot at a time, and withdrawing or calling `available` while expired lots pile up.
- A returned unit counts as held again, and its lot keeps its arrival and its expiry. A return to an expired lot is accepted, and those units can then only be discarded.
- A listed lot that's unknown or under another key gets the withdrawal refused, even if it wouldn't have been needed. One that's empty, expired or listed twice is passed over.
- A refusal reports the first need that couldn't be met. Its numbers count only what the earlier needs left, in the lots that this need may use.
- `discard_expired` reports its portions in the order of `keys()`, and each key's by expiry.
- `keys()` lists a key from its first lot on, even while it holds nothing.
- A discard can't be undone.
- Loading refuses an unknown member inside a key or a lot's data too, by rule 1.
- What a receipt takes from a lot, for rule 7 of loading, is the sum of all its lines for that lot, whatever has been returned.
