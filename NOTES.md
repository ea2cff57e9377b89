# Notes

## Open questions about the spec
- **Is a lot usable at the very time of its expiry?** We say no, which is the safer reading. With dates, a lot that's good through the 10th is given the 11th as its expiry.
- **What is withdrawing by "preference"?** The spec names it once, and doesn't say more. Here the caller lists the lots that they prefer, best first, and says whether other lots will do.
- **Which lots get a partial return that names only a key?** We say those that were taken from last, as if fewer had been withdrawn. By expiry, those are the freshest, so a caller who is putting back older units has to name their lot. If they don't, an old unit is counted as fresh, and can be handed out after its real expiry. The alternative is to credit the lot that expires first.
- **Should a withdrawal rearrange its needs to make them fit?** We say no, since packing single-lot needs is a search whose result would be hard to predict. So a withdrawal that names a key twice, with `single_lot` or a `choice`, can be refused though another order would have worked.
- **Should the bag refuse a time that's out of order?** It trusts each `now`, so that entries can be backdated. So a lot that was refused as expired on day 20 is handed out to a later call that says day 9, and a lot can be withdrawn before its arrival. Refusing those would stop a wrong clock from doing harm, but would rule out backdating.
- **Should a bag notice an id from another bag?** Ids count from 0 in each, so returning another bag's receipt 0 silently returns this bag's own. To refuse that, each bag would need a name from its caller.
- **Are the slow cases under the README's Costs acceptable?** Each takes 4 to 10 seconds for 40,000 calls, and four times as long for twice as many. Each could be cured by another index, which every bag would pay for, so we've left them.
  - `single_lot` withdrawals, if each leaves a remnant that's too small for the next. Only using or discarding the remnants helps, so this is the likeliest to hurt.
  - Returning a receipt of 40,000 lines one key or one lot at a time.
  - Withdrawing or calling `available` while expired lots pile up, because they're never discarded.

## Rules that must always hold
1. No unit appears or vanishes. For every lot, the units held, withdrawn and discarded add up to the units received.
2. I'm never handed anything from an expired lot.
3. A withdrawal gives me exactly what I asked for, under every key, or takes nothing.
4. I can't return more than my receipt shows, however many times I try, and each unit goes back to the lot that it came from.
5. The receipts account for every unit that's out of a lot.
6. Lots are used in the order that I asked for, and no need is refused while what's left of them can meet it.

## Other rules
- A quantity of 0 is accepted everywhere. A need for 0 gets no line, and its withdrawal still gets a receipt. A negative quantity is refused.
- A lot is refused if the units ever received under its key would no longer fit in an Int.
- An arrival only orders the lots. A lot can be used as soon as it's added, even if its arrival is later than `now`, and one that has already expired can be added.
- The bag trusts each `now` that it's given, even one that's earlier than the last.
- A returned unit counts as held again, and its lot keeps its arrival and its expiry. A return to an expired lot is accepted, and those units can then only be discarded.
- A listed lot that's unknown or under another key gets the withdrawal refused, even if it wouldn't have been needed. One that's empty, expired or listed twice is passed over.
- A refusal reports the first need that couldn't be met. Its numbers count only what the earlier needs left, in the lots that this need may use.
- `discard_expired` reports its portions in the order of `keys()`, and each key's by expiry.
- `keys()` lists a key from its first lot on, even while it holds nothing.
- A discard can't be undone.
