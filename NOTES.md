# Notes

## Open questions about the spec
There are none.

## Rules that must always hold
- **No unit appears or vanishes.** For every lot, the units held, withdrawn and discarded add up to the units received, and the receipts account for every unit that's withdrawn.
- **I'm never handed anything from an expired lot,** going by the expiry that it has now. So an expiry can't be corrected to a time at or before a withdrawal that took from its lot. That's refused, and the refusal names the receipt.
- **A withdrawal gives me exactly what I asked for,** under every key, or takes nothing.
- **Lots are used in the order that I asked for,** and no need is refused while what's left of them can meet it.
- **I can't return more than my receipt shows,** however many times I try, and each unit goes back to the lot that it came from.
- **A correction of an expiry moves no units.** The lot keeps its id, key, data, arrival and counts, and every other lot and every receipt stays as it was.
- **If saving gives me a text, that text loads,** and the loaded bag answers every later call as the original would. Saving is refused only for a key, data or time that can't be read back, and then changes nothing.
- **A loaded bag keeps every rule that any other bag does,** whatever text it came from.

## Other rules
### Adding and withdrawing
- A quantity of 0 is accepted everywhere. A need for 0 gets no line, and its withdrawal still gets a receipt. A negative quantity is refused.
- A lot is refused if the units ever received under its key would no longer fit in an Int.
- An arrival only orders the lots. A lot can be used as soon as it's added, even if its arrival is later than `now`, and one that has already expired can be added.
- The bag trusts each `now` that it's given, even one that's earlier than the last. So a lot that was refused as expired on day 20 is handed out to a later call that says day 9.
- A bag doesn't notice an id from another bag, and takes it for its own lot or receipt of that number.
- A listed lot that's unknown or under another key gets the withdrawal refused, even if it wouldn't have been needed. One that's empty, expired or listed twice is passed over.
- A refusal reports the first need that couldn't be met. Its numbers count only what the earlier needs left, in the lots that this need may use.
- A refusal with `:only` may go through the earlier needs' lots, as one with `single_lot` may. Its answer depends on which lots those needs empty, and avoiding the search would take running totals that every add and withdrawal would pay for.

### Returning, discarding and correcting
- A returned unit has its lot's arrival. So older units that are returned by their key alone may join a newer lot, and be handed out after their real expiry.
- A return to an expired lot is accepted. Those units can then only be discarded, unless the lot is given a later expiry.
- A discard can't be undone, even by giving its lot a later expiry.
- `keys()` goes in the order of each key's first lot. `discard_expired` reports its portions in that order, and each key's by expiry.
- If several receipts with the latest time stand in the way of a correction, the refusal names the first that was issued.

### Saving and loading
The rules of loading are those numbered in README.md, under "The saved form".
- Data loses what its own JSON leaves out, and is saved all the same: a `RawJson` loses its spacing, and a skipped field gets its default. Data needn't have `==`, so the bag can't see the loss.
- A `Tree` counts as JSON that's read, so a name that's repeated in one is refused by rule 1 of loading. A record that keeps its unknown members may have any, but one of them that itself comes twice is refused by that rule too.
- An Int key, data or time is of the wrong type, by rule 1 of loading, if it doesn't fit in an Int or is written as `10.0` or `"10"`. Unlike a count, a very large one such as `"9007199254740993"` may be in quotes.
- A version that's missing, or isn't a number, is refused by rule 1 of loading, as is a text of any version that's cut short. Rule 2 of loading is for a whole JSON object whose version is another number.
- What a receipt takes from a lot, for rule 7 of loading, is the sum of all its lines for that lot, whatever has been returned.
- Of several lines in one receipt that break the same rule of loading, the earliest is reported. A lower rule comes first, even on a later line.
